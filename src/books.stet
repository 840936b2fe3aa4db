// The cooperative's records, with every invoice already shared.
import ./calendar { Day, Period }
import ./handover { is_read_at_handovers, missing_readings }
import ./occupancy { Occupancy, Payer }
import ./rounding { is_rounding }
import ./sharing { Apartment, Cents, Cost, Rule, Share, Split, can_be_shared, is_shared }

// Two households can have the same name, so it's the member number that tells them apart.
pub data Household { member: Text, name: Text }

// `unit` is what the rule's meter counts, and is empty if there's none.
pub data Category { name: Text, rule: Rule, unit: Text }

// What's written on an invoice, apart from its cost.
pub data Heading { number: Text, supplier: Text, description: Text, category: Size }

// An invoice was refused because `missing_readings` finds some.
pub data UnreadHandover {}

pub type Invoice {
  pub readonly heading: Heading,
  pub readonly cost: Cost,
  pub readonly split: Split,
}
  // The shares of an invoice add up to it exactly.
  claim @split.portions.sum(portion => portion.shares.sum(share => share.cents)) == @cost.amount
  claim @split.whole > 0

// There's an occupancy for each apartment. Records refer to each other by their positions here.
// Only invoices can be added, so none was shared by records that have changed since.
pub type Books {
  pub readonly apartments: List<Apartment>,
  pub readonly occupancies: List<Occupancy>,
  pub readonly households: List<Household>,
  pub readonly categories: List<Category>,
  pub readonly invoices: List<Invoice> = [],
}
  claim @occupancies.size == @apartments.size
  claim every occupancy in @occupancies {
    every stay in occupancy.stays { stay.household < @households.size }
  }

  // Each invoice is shared by its category's rule, among these apartments and those who had them.
  claim every invoice in @invoices {
    invoice.heading.category < @categories.size
      and invoice.cost.rule == @categories[invoice.heading.category].rule
      and is_shared(invoice.split, invoice.cost, @apartments, @occupancies)
  }

  // Each handover that an invoice's use could be estimated across has a reading.
  claim every invoice in @invoices {
    is_read_at_handovers(invoice.cost.rule, invoice.cost.period, @apartments, @occupancies)
  }

  // Its split is the very one that `neighbors_never_matter` is about.
  claim every invoice in @invoices {
    sharing.split(invoice.cost, @apartments, @occupancies) returns split and split == invoice.split
  }

pub fn Books.new(
  take apartments: List<Apartment>,
  take occupancies: List<Occupancy>,
  take households: List<Household>,
  take categories: List<Category>,
) -> Books {
  require occupancies.size == apartments.size
  require occupancies.all(each => each.stays.all(stay => stay.household < households.size))

  Books { apartments, occupancies, households, categories }
}

pub fn Books.add_invoice(edit self, take heading: Heading, amount: Cents, period: Period) {
  require heading.category < @categories.size
  spec wanted = Cost { amount, period, rule: (old @categories)[(old heading).category].rule }
  claim succeeds
    == (can_be_shared(wanted, @apartments)
      and is_read_at_handovers(wanted.rule, period, @apartments, @occupancies))
  claim identical(self, Books { ..old self, invoices: @invoices })
  claim if fails { @invoices == old @invoices }
  claim if succeeds {
    @invoices.last() is some(added)
      and @invoices == old @invoices + [added]
      and added.heading == old heading
      and added.cost == wanted
  }

  cost = Cost { amount, period, rule: @categories[heading.category].rule }
  split = sharing.split(cost, @apartments, @occupancies)
  missing = missing_readings(cost.rule, period, @apartments, @occupancies)
  if not missing.is_empty() { fail UnreadHandover {} }
  @invoices.push(Invoice { heading, cost, split })
}

// The year whose bills have this invoice.
pub fn Invoice.year(self) -> Int { calendar.date(@cost.period.last).year }

pub fn Books.payer_name(self, payer: Payer) -> Text {
  match payer {
    :household(id) => @households[id].name
    :cooperative => "The cooperative"
  }
}

// The fraction of the invoice that this weight stands for, without its part of a cent.
pub fn Invoice.whole_cents(self, weight: Size) -> Cents {
  spec exact = @cost.amount * weight
  claim is_rounding(result, exact, @split.whole) and result.abs() * @split.whole <= exact.abs()

  Int(i128(@cost.amount) * weight / @split.whole)
}

pub fn Invoice.is_exact(self, weight: Size) -> Bool {
  i128(@cost.amount) * weight % @split.whole == 0
}

pub fn Invoice.has_leftover_cent(self, weight: Size, charged: Cents) -> Bool {
  // Of the two ways to round a share, this is the one that's further from nothing.
  claim if is_rounding(charged, @cost.amount * weight, @split.whole) {
    result == (charged.abs() * @split.whole > @cost.amount.abs() * weight)
  }

  charged != @whole_cents(weight)
}

// Take any day of an invoice's period, and any apartment. One share has that day, and no other
// does. It's the share of whoever lived there then, and the cooperative's if nobody did.
pub proof fn each_day_falls_to_whoever_lived_there(books: Books, id: Size, at: Size, day: Int) {
  require id < books.invoices.size and at < books.apartments.size

  spec invoice = books.invoices[id]
  spec shares = invoice.split.portions[at].shares
  spec stays = books.occupancies[at].stays
  claim shares.count(share => share.period.includes(day))
    == if invoice.cost.period.includes(day) { 1 } else { 0 }
  claim every share in shares {
    if share.period.includes(day) {
      (share.payer is :cooperative) == stays.all(stay => not stay.includes(day))
        and every stay in stays {
          if stay.includes(day) { share.payer == :household(stay.household) }
        }
    }
  }

  calendar.each_day_is_in_one_tile(shares.map(share => share.period), invoice.cost.period, day)
  occupancy.one_stay_at_a_time(books.occupancies[at], day)
}

// Take any share by a meter, and any day on which another payer had that apartment. A real reading
// comes between that day and the share's days, and the share counts nothing from beyond it.
pub proof fn nobody_pays_for_anothers_use(
  books: Books,
  id: Size,
  at: Size,
  share: Share,
  day: Day,
) {
  require id < books.invoices.size and at < books.apartments.size
  require books.invoices[id].split.portions[at].shares.has(share)
  require books.occupancies[at].payer_on(day) != share.payer
  claim if books.invoices[id].cost.rule is :by_meter(name) {
    books.apartments[at].meters.get(name) is some(meter) and meter.keeps_apart(share.period, day)
  }

  spec cost = books.invoices[id].cost
  spec shares = books.invoices[id].split.portions[at].shares
  spec occupancy = books.occupancies[at]
  calendar.tiles_are_inside(shares.map(each => each.period), cost.period)
  prove cost.period.first <= share.period.first and share.period.last <= cost.period.last
  prove every each in share.period.first..=share.period.last {
    occupancy.payer_on(each) == share.payer
  }

  if cost.rule is :by_meter(name) and books.apartments[at].meters.get(name) is some(meter) {
    prove every each: Day {
      not handover.lacks_reading(meter, occupancy, cost.period, each)
    } by {
      prove not handover.is_missing(
        handover.MissingReading { apartment: at, meter: name, day: each },
        cost.rule,
        cost.period,
        books.apartments,
        books.occupancies,
      )
    }

    handover.readings_keep_payers_apart(meter, occupancy, cost.period, share.period, day)
  }
}
