// The cooperative's records, with every invoice already shared.
import ./calendar { Day, Period }
import ./handover { MissingReading, are_rows_read, is_read_at_handovers }
import ./occupancy { Occupancy, Payer, answers_for_own_days }
import ./parts { Part, Unshared, can_be_cut_and_shared, is_cut_and_shared }
import ./rules { Category, Rule }
import ./sharing { Apartment, Cents, Cost, Measure, Share }
import ./years { all_have_weights, are_parts_of, is_divider }

// Two households can have the same name, so it's the member number that tells them apart.
pub data Household { member: Text, name: Text }

// What's written on an invoice, apart from its cost.
pub data Heading { number: Text, supplier: Text, description: Text, category: Size }

// An invoice starts before its category's first rule.
pub data BeforeFirstRule {}

// An invoice was refused because `Books.missing_readings` finds some.
pub data UnreadHandover {}

// `cost` is the whole invoice's. The parts are in order of their years, and an invoice within one
// year has just one. `divided_by` is what they were weighed by.
pub type Invoice {
  pub readonly heading: Heading,
  pub readonly cost: Cost,
  pub readonly divided_by: Measure,
  pub readonly parts: List<Part>,
}
  // Its shares, over all its years and pieces, add up to it exactly.
  claim @parts.sum(part => part.charged()) == @cost.amount
  claim every j in 0..@parts.size {
    every i in 0..j { @parts[i].year() < @parts[j].year() }
  }

// There's an occupancy for each apartment. Records refer to each other by their positions here.
// Only invoices can be added, so none was shared by records that have changed since.
pub type Books {
  pub readonly apartments: List<Apartment>,
  pub readonly occupancies: List<Occupancy>,
  pub readonly households: List<Household>,
  pub readonly categories: List<Category>,
  pub readonly invoices: List<Invoice> = [],
}
  claim @occupancies.size == @apartments.size
  claim every occupancy in @occupancies {
    every stay in occupancy.stays { stay.household < @households.size }
  }

  // Each invoice is divided between its years as the rule for its first day says.
  claim every invoice in @invoices {
    invoice.heading.category < @categories.size
      and @categories[invoice.heading.category].rule_in(invoice.cost.period.first_year())
        is some(rule)
      and is_divider(invoice.divided_by, rule, @apartments, invoice.cost.period)
      and invoice.cost.period.by_year() returns _
      and are_parts_of(
        invoice.parts.map(part => part.cost),
        invoice.cost,
        invoice.divided_by,
        invoice.cost.period.by_year(),
        @apartments,
      )
  }

  // Each part is shared by its own year's rule, among these apartments and those who had them.
  claim every invoice in @invoices {
    every part in invoice.parts {
      invoice.heading.category < @categories.size
        and @categories[invoice.heading.category].rule_in(part.year()) == part.rule
        and is_cut_and_shared(part, @apartments, @occupancies)
    }
  }

  // The readings reach over each invoice, and there's one at each handover that its use could be
  // estimated across.
  claim every invoice in @invoices {
    all_have_weights(invoice.divided_by, @apartments, invoice.cost.period)
      and is_read_at_handovers(invoice.divided_by, invoice.cost.period, @apartments, @occupancies)
      and every part in invoice.parts {
        are_rows_read(part.rule, invoice.divided_by, part.cost.period, @apartments, @occupancies)
      }
  }

  // Its parts depend on no occupancy.
  claim every invoice in @invoices {
    years.divide(invoice.cost, invoice.divided_by, @apartments) returns costs
      and costs == invoice.parts.map(part => part.cost)
  }

pub fn Books.new(
  take apartments: List<Apartment>,
  take occupancies: List<Occupancy>,
  take households: List<Household>,
  take categories: List<Category>,
) -> Books {
  require occupancies.size == apartments.size
  require occupancies.all(each => each.stays.all(stay => stay.household < households.size))

  Books { apartments, occupancies, households, categories }
}

// Whether the cost can be divided by this measure, each part can be shared by its year's rule, and
// no handover lacks a reading.
pub spec fn can_be_added(
  cost: Cost,
  category: Category,
  divided_by: Measure,
  apartments: [Apartment],
  occupancies: [Occupancy],
) -> Bool {
  years.divide(cost, divided_by, apartments) returns by_year
    and is_read_at_handovers(divided_by, cost.period, apartments, occupancies)
    and every each in by_year {
      category.rule_in(each.period.last_year()) is some(rule)
        and can_be_cut_and_shared(each, rule, apartments)
        and are_rows_read(rule, divided_by, each.period, apartments, occupancies)
    }
}

pub fn Books.add_invoice(edit self, take heading: Heading, amount: Cents, period: Period) {
  require heading.category < @categories.size
  spec wanted = Cost { amount, period }
  spec category = (old @categories)[(old heading).category]
  claim succeeds
    == (category.rule_in(period.first_year()) is some(first)
      and can_be_added(
        wanted,
        category,
        years.divider(first, @apartments, period),
        @apartments,
        @occupancies,
      ))
  claim identical(self, Books { ..old self, invoices: @invoices })
  claim if fails { @invoices == old @invoices }
  claim if succeeds {
    @invoices.last() is some(added)
      and @invoices == old @invoices + [added]
      and added.heading == old heading
      and added.cost == wanted
  }

  cost = Cost { amount, period }
  first_rule = @categories[heading.category].rule_in(period.first_year())
    else fail BeforeFirstRule {}
  divided_by = years.divider(first_rule, @apartments, period)
  by_year = years.divide(cost, divided_by, @apartments) catch reason {
    fail Unshared { reason, measure: divided_by, period }
  }

  var parts = List<Part>()
  for at, each in by_year {
    invariant parts.map(part => part.cost) == by_year[..at]
    invariant parts.sum(part => part.charged()) == by_year[..at].sum(one => one.amount)

    parts.push(Part(each, rule_for(each, @categories[heading.category]), @apartments, @occupancies))
  }

  prove every at, part in parts { part.cost.period == by_year.map(each => each.period)[at] } by {
    prove parts.map(each => each.cost)[at] == by_year[at]
  }

  missing = @missing_for_parts(heading.category, period, divided_by, by_year)
  if not missing.is_empty() { fail UnreadHandover {} }
  @invoices.push(Invoice { heading, cost, divided_by, parts })
}

// Returns the readings at handovers that such an invoice needs and lacks, some perhaps twice.
pub fn Books.missing_readings(self, category: Size, cost: Cost) -> List<MissingReading> {
  first_rule = @categories[category].rule_in(cost.period.first_year()) else return []
  divided_by = years.divider(first_rule, @apartments, cost.period)

  // Until it can be divided, there's no telling which days its rows will share.
  by_year = years.divide(cost, divided_by, @apartments) catch _ { [] }
  @missing_for_parts(category, cost.period, divided_by, by_year)
}

fn Books.missing_for_parts(
  self,
  category: Size,
  period: Period,
  divided_by: Measure,
  by_year: [Cost],
) -> List<MissingReading> {
  var missing = handover.missing_readings(divided_by, period, @apartments, @occupancies)
  for each in by_year {
    rule = rule_for(each, @categories[category])
    missing.append(
      handover.missing_for_rows(rule, divided_by, each.period, @apartments, @occupancies)
    )
  }

  missing
}

fn rule_for(part: Cost, category: Category) -> read Rule {
  category.rule_in(part.period.last_year())
    else panic("there's a rule from the invoice's first day on")
}

pub fn Invoice.crosses_new_year(self) -> Bool { @parts[0].cost.period != @cost.period }

// Returns the position of that year's part.
pub fn Invoice.find_part(self, year: Int) -> Size? {
  @parts.find_where(part => part.year() == year)
}

pub fn Books.payer_name(self, payer: Payer) -> Text {
  match payer {
    :household(id) => @households[id].name
    :cooperative => "The cooperative"
  }
}

// A part's days are days of its invoice, and are all in its own year.
pub proof fn part_keeps_to_its_year(books: Books, id: Size, which: Size) {
  require id < books.invoices.size and which < books.invoices[id].parts.size

  spec whole = books.invoices[id].cost.period
  spec days = books.invoices[id].parts[which].cost.period
  claim whole.first <= days.first and days.last <= whole.last
  claim calendar.date(days.first).year == calendar.date(days.last).year

  prove books.invoices[id].parts.map(part => part.cost).map(cost => cost.period)[which] == days
  prove whole.by_year().has(days)
  calendar.tiles_are_inside(whole.by_year(), whole)
}

// Takes the positions of an invoice, one of its parts, and one of that part's pieces.
pub spec fn Books.has_piece(self, id: Size, which: Size, nth: Size) -> Bool {
  id < @invoices.size
    and which < @invoices[id].parts.size
    and nth < @invoices[id].parts[which].pieces.size
}

pub proof fn payers_answer_for_their_shares(
  books: Books,
  id: Size,
  which: Size,
  nth: Size,
  at: Size,
) {
  require books.has_piece(id, which, nth), at < books.apartments.size

  spec piece = books.invoices[id].parts[which].pieces[nth]
  claim every share in piece.split.portions[at].shares {
    occupancy.answers_for(share.payer, share.period, books.occupancies[at].stays)
  }
}

// Take any day of a part's period, any of its pieces, and any apartment in that piece's group. One
// share has that day, and no other does. It's the share of whoever lived there then, and the
// cooperative's if nobody did.
pub proof fn each_day_falls_to_whoever_lived_there(
  books: Books,
  id: Size,
  which: Size,
  nth: Size,
  at: Size,
  day: Int,
) {
  require books.has_piece(id, which, nth), at < books.apartments.size

  spec part = books.invoices[id].parts[which]
  spec is_in_group = part.pieces[nth].row.measure.covers(books.apartments[at])
  spec shares = part.pieces[nth].split.portions[at].shares
  spec stays = books.occupancies[at].stays
  claim shares.count(share => share.period.includes(day))
    == if is_in_group and part.cost.period.includes(day) { 1 } else { 0 }
  claim every share in shares {
    if share.period.includes(day) {
      (share.payer is :cooperative) == stays.all(stay => not stay.includes(day))
        and every stay in stays {
          if stay.includes(day) { share.payer == :household(stay.household) }
        }
    }
  }

  if is_in_group {
    calendar.each_day_is_in_one_tile(shares.map(share => share.period), part.cost.period, day)
  }

  payers_answer_for_their_shares(books, id, which, nth, at)

  // No other stay has that day.
  occupancy.one_stay_at_a_time(books.occupancies[at], day)
}

// Take any share by a meter, and any day on which another payer had that apartment. A real reading
// comes between that day and the share's days, and the share counts nothing from beyond it.
pub proof fn nobody_pays_for_anothers_use(
  books: Books,
  id: Size,
  which: Size,
  nth: Size,
  at: Size,
  share: Share,
  day: Day,
) {
  require books.has_piece(id, which, nth), at < books.apartments.size
  require books.invoices[id].parts[which].pieces[nth].split.portions[at].shares.has(share)
  require books.occupancies[at].payer_on(day) != share.payer

  spec invoice = books.invoices[id]
  spec measure = invoice.parts[which].pieces[nth].row.measure
  claim if measure.basis is :by_meter(name) {
    books.apartments[at].meters.get(name) is some(meter) and meter.keeps_apart(share.period, day)
  }

  // The meter was read at the handovers of these days, which include the share's.
  spec days = invoice.parts[which].cost.period
  spec period = if measure == invoice.divided_by { invoice.cost.period } else { days }
  spec shares = invoice.parts[which].pieces[nth].split.portions[at].shares
  spec occupancy = books.occupancies[at]
  part_keeps_to_its_year(books, id, which)
  calendar.tiles_are_inside(shares.map(each => each.period), days)
  prove period.first <= share.period.first and share.period.last <= period.last

  // The share's days are all its payer's, so `day` is before or after them.
  payers_answer_for_their_shares(books, id, which, nth, at)
  answers_for_own_days(occupancy, share.payer, share.period)

  if measure.basis is :by_meter(name) and books.apartments[at].meters.get(name) is some(meter) {
    prove every each: Day { not handover.lacks_reading(meter, occupancy, period, each) } by {
      prove not handover.is_missing(
        MissingReading { apartment: at, meter: name, day: each },
        measure,
        period,
        books.apartments,
        books.occupancies,
      )
    }

    handover.readings_keep_payers_apart(meter, occupancy, period, share.period, day)
  }
}
