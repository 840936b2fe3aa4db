// The cooperative's records, with every invoice already shared.
import ./calendar { Day, Period }
import ./handover { is_read_at_handovers, missing_readings }
import ./occupancy { Occupancy, Payer, answers_for_own_days }
import ./rounding { is_rounding }
import ./sharing { Apartment, Cents, Cost, Measure, Share, Split, can_be_shared, is_shared }
import ./years { all_have_weights, are_parts_of }

// Two households can have the same name, so it's the member number that tells them apart.
pub data Household { member: Text, name: Text }

// `unit` is what the measure's meter counts, and is empty if there's none.
pub data Category { name: Text, measure: Measure, unit: Text }

// What's written on an invoice, apart from its cost.
pub data Heading { number: Text, supplier: Text, description: Text, category: Size }

// An invoice was refused because `missing_readings` finds some.
pub data UnreadHandover {}

// What falls on one year's bills. It's shared as an invoice of this cost would be.
pub type Part { pub readonly cost: Cost, pub readonly measure: Measure, pub readonly split: Split }
  claim @split.portions.sum(portion => portion.shares.sum(share => share.cents)) == @cost.amount
  claim @split.whole > 0

// `cost` is the whole invoice's. The parts are in order of their years, and an invoice within one
// year has just one.
pub type Invoice {
  pub readonly heading: Heading,
  pub readonly cost: Cost,
  pub readonly divided_by: Measure,
  pub readonly parts: List<Part>,
}
  // Its shares, over all its years, add up to it exactly.
  claim @parts.sum(
    part => part.split.portions.sum(portion => portion.shares.sum(share => share.cents))
  ) == @cost.amount
  claim every j in 0..@parts.size {
    every i in 0..j { @parts[i].year() < @parts[j].year() }
  }

// There's an occupancy for each apartment. Records refer to each other by their positions here.
// Only invoices can be added, so none was shared by records that have changed since.
pub type Books {
  pub readonly apartments: List<Apartment>,
  pub readonly occupancies: List<Occupancy>,
  pub readonly households: List<Household>,
  pub readonly categories: List<Category>,
  pub readonly invoices: List<Invoice> = [],
}
  claim @occupancies.size == @apartments.size
  claim every occupancy in @occupancies {
    every stay in occupancy.stays { stay.household < @households.size }
  }

  // Each invoice is divided between its years by its category's rule.
  claim every invoice in @invoices {
    invoice.heading.category < @categories.size
      and invoice.divided_by == @categories[invoice.heading.category].measure
      and invoice.parts.all(part => part.measure == invoice.divided_by)
      and invoice.cost.period.by_year() returns _
      and are_parts_of(
        invoice.parts.map(part => part.cost),
        invoice.cost,
        invoice.divided_by,
        invoice.cost.period.by_year(),
        @apartments,
      )
  }

  // Each part is shared by that rule, among these apartments and those who had them.
  claim every invoice in @invoices {
    every part in invoice.parts {
      is_shared(part.split, part.cost, part.measure, @apartments, @occupancies)
    }
  }

  // The readings reach over each invoice, and there's one at each handover that its use could be
  // estimated across.
  claim every invoice in @invoices {
    all_have_weights(invoice.divided_by, @apartments, invoice.cost.period)
      and is_read_at_handovers(invoice.divided_by, invoice.cost.period, @apartments, @occupancies)
  }

  // Its parts depend on no occupancy, and their splits are the very ones that
  // `neighbors_never_matter` is about.
  claim every invoice in @invoices {
    years.divide(invoice.cost, invoice.divided_by, @apartments) returns costs
      and costs == invoice.parts.map(part => part.cost)
  }

  claim every invoice in @invoices {
    every part in invoice.parts {
      sharing.split(part.cost, part.measure, @apartments, @occupancies) returns split
        and split == part.split
    }
  }

pub fn Books.new(
  take apartments: List<Apartment>,
  take occupancies: List<Occupancy>,
  take households: List<Household>,
  take categories: List<Category>,
) -> Books {
  require occupancies.size == apartments.size
  require occupancies.all(each => each.stays.all(stay => stay.household < households.size))

  Books { apartments, occupancies, households, categories }
}

pub fn Books.add_invoice(edit self, take heading: Heading, amount: Cents, period: Period) {
  require heading.category < @categories.size
  spec wanted = Cost { amount, period }
  spec how = (old @categories)[(old heading).category].measure
  claim succeeds
    == (years.divide(wanted, how, @apartments) returns costs
      and costs.all(each => can_be_shared(each, how, @apartments))
      and is_read_at_handovers(how, period, @apartments, @occupancies))
  claim identical(self, Books { ..old self, invoices: @invoices })
  claim if fails { @invoices == old @invoices }
  claim if succeeds {
    @invoices.last() is some(added)
      and @invoices == old @invoices + [added]
      and added.heading == old heading
      and added.cost == wanted
  }

  cost = Cost { amount, period }
  measure = @categories[heading.category].measure
  by_year = years.divide(cost, measure, @apartments)
  var parts = List<Part>()
  for at, each in by_year {
    invariant parts.map(part => part.cost) == by_year[..at]
    invariant by_year[..at].all(one => can_be_shared(one, measure, @apartments))
    invariant parts.sum(
      part => part.split.portions.sum(portion => portion.shares.sum(share => share.cents))
    ) == by_year[..at].sum(one => one.amount)
    invariant every part in parts {
      is_shared(part.split, part.cost, part.measure, @apartments, @occupancies)
    }

    invariant every part in parts {
      sharing.split(part.cost, part.measure, @apartments, @occupancies) returns split
        and split == part.split
    }

    parts.push(Part {
      cost: each,
      measure,
      split: sharing.split(each, measure, @apartments, @occupancies),
    })
  }

  prove every at, part in parts { part.cost.period == by_year.map(each => each.period)[at] } by {
    prove parts.map(each => each.cost)[at] == by_year[at]
  }

  missing = missing_readings(measure, period, @apartments, @occupancies)
  if not missing.is_empty() { fail UnreadHandover {} }
  @invoices.push(Invoice { heading, cost, divided_by: measure, parts })
}

// The year whose bills have this part.
pub fn Part.year(self) -> Int { calendar.date(@cost.period.last).year }

// What the part counted for when its invoice was divided between the years.
pub fn Part.year_weight(self) -> Size {
  if @measure.basis is :by_meter(_) { @split.whole } else { @cost.period.days() }
}

pub fn Invoice.crosses_new_year(self) -> Bool { @parts[0].cost.period != @cost.period }

// Returns the position of that year's part.
pub fn Invoice.find_part(self, year: Int) -> Size? {
  @parts.find_where(part => part.year() == year)
}

pub fn Books.payer_name(self, payer: Payer) -> Text {
  match payer {
    :household(id) => @households[id].name
    :cooperative => "The cooperative"
  }
}

// The fraction of the part that this weight stands for, without what's less than a cent.
pub fn Part.whole_cents(self, weight: Size) -> Cents {
  spec exact = @cost.amount * weight
  claim is_rounding(result, exact, @split.whole) and result.abs() * @split.whole <= exact.abs()

  Int(i128(@cost.amount) * weight / @split.whole)
}

pub fn Part.is_exact(self, weight: Size) -> Bool { i128(@cost.amount) * weight % @split.whole == 0 }

pub fn Part.has_leftover_cent(self, weight: Size, charged: Cents) -> Bool {
  // Of the two ways to round a share, this is the one that's further from nothing.
  claim if is_rounding(charged, @cost.amount * weight, @split.whole) {
    result == (charged.abs() * @split.whole > @cost.amount.abs() * weight)
  }

  charged != @whole_cents(weight)
}

// A part's days are days of its invoice, and are all in its own year.
pub proof fn part_keeps_to_its_year(books: Books, id: Size, which: Size) {
  require id < books.invoices.size and which < books.invoices[id].parts.size

  spec whole = books.invoices[id].cost.period
  spec days = books.invoices[id].parts[which].cost.period
  claim whole.first <= days.first and days.last <= whole.last
  claim calendar.date(days.first).year == calendar.date(days.last).year

  prove books.invoices[id].parts.map(part => part.cost).map(cost => cost.period)[which] == days
  prove whole.by_year().has(days)
  calendar.tiles_are_inside(whole.by_year(), whole)
}

pub proof fn payers_answer_for_their_shares(books: Books, id: Size, which: Size, at: Size) {
  require id < books.invoices.size and which < books.invoices[id].parts.size
  require at < books.apartments.size

  spec part = books.invoices[id].parts[which]
  claim every share in part.split.portions[at].shares {
    occupancy.answers_for(share.payer, share.period, books.occupancies[at].stays)
  }
}

// Take any day of a part's period, and any apartment. One share has that day, and no other does.
// It's the share of whoever lived there then, and the cooperative's if nobody did.
pub proof fn each_day_falls_to_whoever_lived_there(
  books: Books,
  id: Size,
  which: Size,
  at: Size,
  day: Int,
) {
  require id < books.invoices.size and which < books.invoices[id].parts.size
  require at < books.apartments.size

  spec part = books.invoices[id].parts[which]
  spec shares = part.split.portions[at].shares
  spec stays = books.occupancies[at].stays
  claim shares.count(share => share.period.includes(day))
    == if part.cost.period.includes(day) { 1 } else { 0 }
  claim every share in shares {
    if share.period.includes(day) {
      (share.payer is :cooperative) == stays.all(stay => not stay.includes(day))
        and every stay in stays {
          if stay.includes(day) { share.payer == :household(stay.household) }
        }
    }
  }

  calendar.each_day_is_in_one_tile(shares.map(share => share.period), part.cost.period, day)
  payers_answer_for_their_shares(books, id, which, at)

  // No other stay has that day.
  occupancy.one_stay_at_a_time(books.occupancies[at], day)
}

// Take any share by a meter, and any day on which another payer had that apartment. A real reading
// comes between that day and the share's days, and the share counts nothing from beyond it.
pub proof fn nobody_pays_for_anothers_use(
  books: Books,
  id: Size,
  which: Size,
  at: Size,
  share: Share,
  day: Day,
) {
  require id < books.invoices.size and which < books.invoices[id].parts.size
  require at < books.apartments.size
  require books.invoices[id].parts[which].split.portions[at].shares.has(share)
  require books.occupancies[at].payer_on(day) != share.payer
  claim if books.invoices[id].divided_by.basis is :by_meter(name) {
    books.apartments[at].meters.get(name) is some(meter) and meter.keeps_apart(share.period, day)
  }

  spec cost = books.invoices[id].cost
  spec shares = books.invoices[id].parts[which].split.portions[at].shares
  spec occupancy = books.occupancies[at]
  part_keeps_to_its_year(books, id, which)
  calendar.tiles_are_inside(
    shares.map(each => each.period),
    books.invoices[id].parts[which].cost.period,
  )
  prove cost.period.first <= share.period.first and share.period.last <= cost.period.last

  // The share's days are all its payer's, so `day` is before or after them.
  payers_answer_for_their_shares(books, id, which, at)
  answers_for_own_days(occupancy, share.payer, share.period)

  if books.invoices[id].divided_by.basis is :by_meter(name)
      and books.apartments[at].meters.get(name) is some(meter) {
    prove every each: Day {
      not handover.lacks_reading(meter, occupancy, cost.period, each)
    } by {
      prove not handover.is_missing(
        handover.MissingReading { apartment: at, meter: name, day: each },
        books.invoices[id].divided_by,
        cost.period,
        books.apartments,
        books.occupancies,
      )
    }

    handover.readings_keep_payers_apart(meter, occupancy, cost.period, share.period, day)
  }
}
