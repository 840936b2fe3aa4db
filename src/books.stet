// The cooperative's records, with every invoice already shared.
import ./calendar { Day, Period, tile }
import ./handover { MissingReading, are_rows_read, is_read_at_handovers }
import ./occupancy { Occupancy, Payer, answers_for_own_days }
import ./parts {
  Part, Unshared, can_be_cut_and_shared, is_as_worked_out, is_cut_and_shared,
  portion_keeps_the_rules,
}
import ./pieces { NoRowLeft }
import ./rules { Category, Rule }
import ./sharing { Apartment, Cents, Cost, Measure, Share, is_shared }
import ./years { all_have_weights, are_parts_of, is_divider }

// Two households can have the same name, so it's the member number that tells them apart.
pub data Household { member: Text, name: Text }

// What's written on an invoice, apart from its cost. If it's charged to one apartment alone,
// `apartment` is that one's name, as the list of apartments spells it.
pub data Details {
  number: Text,
  supplier: Text,
  description: Text,
  category: Size,
  apartment: Text?,
}

// What keeps an invoice from being divided or shared.
pub type Obstacle = before_first_rule | unshared(Unshared) | no_row_left(days: Period)

// Why an invoice wasn't added. `missing` has the readings at handovers that it needs and lacks,
// some perhaps twice. They're given beside any obstacle, so that the clerk can mend both at once.
pub data Refusal { obstacle: Obstacle?, missing: List<MissingReading> = [] }
  where obstacle is not none or not missing.is_empty()

// `cost` is the whole invoice's. The parts are in order of their years, and an invoice within one
// year has just one. `divided_by` is what they were weighed by.
pub type Invoice {
  pub readonly details: Details,
  pub readonly cost: Cost,
  pub readonly divided_by: Measure,
  pub readonly parts: List<Part>,
}
  // Its shares, over all its years and pieces, add up to it exactly.
  claim @parts.sum(part => part.charged()) == @cost.amount
  claim every j in 0..@parts.size {
    every i in 0..j { @parts[i].year() < @parts[j].year() }
  }

// There's an occupancy for each apartment. Records refer to each other by their positions here.
// Only invoices can be added, so none was shared by records that have changed since.
pub type Books {
  pub readonly apartments: List<Apartment>,
  pub readonly occupancies: List<Occupancy>,
  pub readonly households: List<Household>,
  pub readonly categories: List<Category>,
  pub readonly invoices: List<Invoice> = [],
}
  claim @occupancies.size == @apartments.size
  claim every occupancy in @occupancies {
    every stay in occupancy.stays { stay.household < @households.size }
  }

  // Each invoice is divided between its years as the rule for its first day says.
  claim every invoice in @invoices {
    invoice.details.category < @categories.size
      and @categories[invoice.details.category].rule_for(
        invoice.details.apartment,
        invoice.cost.period.first_year(),
      ) is some(rule)
      and is_divider(invoice.divided_by, rule, @apartments, invoice.cost.period)
      and invoice.cost.period.by_year() returns _
      and are_parts_of(
        invoice.parts.map(part => part.cost),
        invoice.cost,
        invoice.divided_by,
        invoice.cost.period.by_year(),
        @apartments,
      )
  }

  // Each part is shared by its own year's rule, among these apartments and those who had them.
  claim every invoice in @invoices {
    invoice.details.category < @categories.size and every part in invoice.parts {
      @categories[invoice.details.category].rule_for(invoice.details.apartment, part.year())
        == part.rule
    }
  }

  claim every invoice in @invoices {
    every part in invoice.parts { is_cut_and_shared(part, @apartments, @occupancies) }
  }

  // The readings that divide an invoice reach over it, and there's one at each handover that its
  // use could be estimated across.
  claim every invoice in @invoices {
    all_have_weights(invoice.divided_by, @apartments, invoice.cost.period)
      and is_read_at_handovers(invoice.divided_by, invoice.cost.period, @apartments, @occupancies)
  }

  // So there is for each other row, in the days that it shares.
  claim every invoice in @invoices {
    every part in invoice.parts {
      are_rows_read(part.rule, invoice.divided_by, part.cost.period, @apartments, @occupancies)
    }
  }

  // Its parts depend on no occupancy.
  claim every invoice in @invoices {
    years.divide(invoice.cost, invoice.divided_by, @apartments) returns costs
      and costs == invoice.parts.map(part => part.cost)
  }

  claim every invoice in @invoices {
    every part in invoice.parts { is_as_worked_out(part, @apartments, @occupancies) }
  }

pub fn Books.new(
  take apartments: List<Apartment>,
  take occupancies: List<Occupancy>,
  take households: List<Household>,
  take categories: List<Category>,
) -> Books {
  require occupancies.size == apartments.size
  require occupancies.all(each => each.stays.all(stay => stay.household < households.size))

  Books { apartments, occupancies, households, categories }
}

// Whether the cost can be divided by this measure, each part can be shared by its year's rule, and
// no handover lacks a reading.
pub spec fn can_be_added(
  cost: Cost,
  category: Category,
  charged_to: Text?,
  divided_by: Measure,
  apartments: [Apartment],
  occupancies: [Occupancy],
) -> Bool {
  years.divide(cost, divided_by, apartments) returns by_year
    and is_read_at_handovers(divided_by, cost.period, apartments, occupancies)
    and are_parts_read(by_year, category, charged_to, divided_by, apartments, occupancies)
    and can_share_parts(by_year, category, charged_to, apartments)
}

pub spec fn can_share_parts(
  by_year: [Cost],
  category: Category,
  charged_to: Text?,
  apartments: [Apartment],
) -> Bool {
  every each in by_year {
    category.rule_for(charged_to, each.period.last_year()) is some(rule)
      and can_be_cut_and_shared(each, rule, apartments)
  }
}

pub spec fn are_parts_read(
  by_year: [Cost],
  category: Category,
  charged_to: Text?,
  divided_by: Measure,
  apartments: [Apartment],
  occupancies: [Occupancy],
) -> Bool {
  every each in by_year {
    category.rule_for(charged_to, each.period.last_year()) is some(rule)
      and are_rows_read(rule, divided_by, each.period, apartments, occupancies)
  }
}

pub fn Books.add_invoice(edit self, take details: Details, amount: Cents, period: Period) {
  require details.category < @categories.size
  spec wanted = Cost { amount, period }
  spec category = (old @categories)[(old details).category]
  spec charged_to = (old details).apartment
  claim succeeds
    == (category.rule_for(charged_to, period.first_year()) is some(first)
      and can_be_added(
        wanted,
        category,
        charged_to,
        years.divider(first, @apartments, period),
        @apartments,
        @occupancies,
      ))
  claim identical(self, Books { ..old self, invoices: @invoices })
  claim if fails { @invoices == old @invoices }
  claim if succeeds {
    @invoices.last() is some(last)
      and @invoices == old @invoices + [last]
      and last.details == old details
      and last.cost == wanted
  }

  cost = Cost { amount, period }
  first_rule = @categories[details.category].rule_for(details.apartment, period.first_year())
    else fail Refusal { obstacle: :before_first_rule }
  divided_by = years.divider(first_rule, @apartments, period)
  var missing = handover.missing_readings(divided_by, period, @apartments, @occupancies)

  // Until it can be divided, there's no telling which days its rows will share.
  by_year = years.divide(cost, divided_by, @apartments) catch reason {
    fail Refusal { obstacle: :unshared(Unshared { reason, measure: divided_by, period }), missing }
  }

  missing.append(@missing_for_parts(details, divided_by, by_year))
  parts = @share_parts(details, by_year) catch e {
    obstacle: Obstacle = match e {
      Unshared(unshared) => :unshared(unshared)
      NoRowLeft(part) => :no_row_left(part.period)
    }

    fail Refusal { obstacle, missing }
  }

  if not missing.is_empty() { fail Refusal { obstacle: none, missing } }
  prove every at, part in parts { part.cost.period == by_year.map(each => each.period)[at] } by {
    prove parts.map(each => each.cost)[at] == by_year[at]
  }

  added = Invoice { details: details, cost, divided_by, parts }
  prove every part in added.parts { is_cut_and_shared(part, @apartments, @occupancies) }
  prove every at, part in added.parts {
    are_rows_read(part.rule, added.divided_by, part.cost.period, @apartments, @occupancies)
  } by {
    prove added.parts.map(each => each.cost)[at] == by_year[at]
    prove category.rule_for(charged_to, by_year[at].period.last_year()) == part.rule
  }

  spec earlier = @invoices
  prove every invoice in earlier {
    every part in invoice.parts { is_cut_and_shared(part, @apartments, @occupancies) }
  }

  @invoices.push(added)
  prove every at, invoice in @invoices {
    every part in invoice.parts { is_cut_and_shared(part, @apartments, @occupancies) }
  } by {
    cases at < earlier.size
  }

  prove every at, invoice in @invoices {
    every part in invoice.parts {
      are_rows_read(part.rule, invoice.divided_by, part.cost.period, @apartments, @occupancies)
    }
  } by {
    cases at < earlier.size
  }
}

// Returns the readings that the parts' own rows still need, besides those of `divided_by`.
fn Books.missing_for_parts(
  self,
  details: Details,
  divided_by: Measure,
  by_year: [Cost],
) -> List<MissingReading> {
  require details.category < @categories.size
  claim result.is_empty() == are_parts_read(
    by_year,
    @categories[details.category],
    details.apartment,
    divided_by,
    @apartments,
    @occupancies,
  )

  var missing = List<MissingReading>()
  for each in by_year {
    rule = rule_of_part(each, @categories[details.category], details.apartment)
    missing.append(
      handover.missing_for_rows(rule, divided_by, each.period, @apartments, @occupancies)
    )
  }

  missing
}

// Shares each year's cost by that year's rule.
fn Books.share_parts(self, details: Details, by_year: [Cost]) -> List<Part> {
  require details.category < @categories.size
  spec category = @categories[details.category]
  claim succeeds == can_share_parts(by_year, category, details.apartment, @apartments)
  claim if succeeds {
    result.map(part => part.cost) == by_year
      and result.sum(part => part.charged()) == by_year.sum(each => each.amount)
  }

  claim if succeeds {
    every part in result {
      category.rule_for(details.apartment, part.year()) == part.rule
        and is_cut_and_shared(part, @apartments, @occupancies)
        and is_as_worked_out(part, @apartments, @occupancies)
    }
  }

  var parts = List<Part>()
  for at, each in by_year {
    invariant parts.map(part => part.cost) == by_year[..at]
    invariant parts.sum(part => part.charged()) == by_year[..at].sum(one => one.amount)
    invariant can_share_parts(by_year[..at], category, details.apartment, @apartments)
    invariant every part in parts {
      category.rule_for(details.apartment, part.year()) == part.rule
    }

    invariant every part in parts { is_cut_and_shared(part, @apartments, @occupancies) }
    invariant every part in parts { is_as_worked_out(part, @apartments, @occupancies) }

    rule = rule_of_part(each, @categories[details.category], details.apartment)
    parts.push(Part(each, rule, @apartments, @occupancies))
  }

  parts
}

fn rule_of_part(part: Cost, category: Category, charged_to: Text?) -> Rule {
  category.rule_for(charged_to, part.period.last_year())
    else panic("there's a rule from the invoice's first day on")
}

pub fn Invoice.crosses_new_year(self) -> Bool { @parts[0].cost.period != @cost.period }

// Returns the position of that year's part.
pub fn Invoice.find_part(self, year: Int) -> Size? {
  @parts.find_where(part => part.year() == year)
}

pub fn Books.payer_name(self, payer: Payer) -> Text {
  match payer {
    :household(id) => @households[id].name
    :cooperative => "The cooperative"
  }
}

// A part's days are days of its invoice, and are all in its own year.
pub proof fn part_keeps_to_its_year(books: Books, id: Size, which: Size) {
  require id < books.invoices.size and which < books.invoices[id].parts.size

  spec whole = books.invoices[id].cost.period
  spec days = books.invoices[id].parts[which].cost.period
  claim whole.first <= days.first and days.last <= whole.last
  claim calendar.date(days.first).year == calendar.date(days.last).year

  prove books.invoices[id].parts.map(part => part.cost).map(cost => cost.period)[which] == days
  prove whole.by_year().has(days)
  calendar.tiles_are_inside(whole.by_year(), whole)
}

// Takes the positions of an invoice, one of its parts, and one of that part's pieces.
pub spec fn Books.has_piece(self, id: Size, which: Size, nth: Size) -> Bool {
  id < @invoices.size
    and which < @invoices[id].parts.size
    and nth < @invoices[id].parts[which].pieces.size
}

// An apartment has shares of a piece just if it's in the group. Then they cover the part's days,
// and each payer answers for its own.
pub proof fn payers_answer_for_their_shares(
  books: Books,
  id: Size,
  which: Size,
  nth: Size,
  at: Size,
) {
  require books.has_piece(id, which, nth)

  spec part = books.invoices[id].parts[which]
  spec piece = part.pieces[nth]
  claim piece.split.portions.size == books.apartments.size
  claim if at < books.apartments.size {
    if piece.row.measure.covers(books.apartments[at]) {
      tile(piece.split.portions[at].shares.map(share => share.period), part.cost.period)
    } else {
      piece.split.portions[at].shares.is_empty()
    }
  }

  claim if at < books.apartments.size {
    every share in piece.split.portions[at].shares {
      occupancy.answers_for(share.payer, share.period, books.occupancies[at].stays)
    }
  }

  // The books claim this of each part, and the lemma spells it out for one portion.
  prove is_cut_and_shared(part, books.apartments, books.occupancies)
  if at < books.apartments.size {
    portion_keeps_the_rules(part, nth, at, books.apartments, books.occupancies)
  }
}

// An invoice that names an apartment is divided by days, and each part is one piece. In that
// apartment a share counts for its days, and no other apartment has one.
pub proof fn only_its_apartment_is_charged(
  books: Books,
  id: Size,
  which: Size,
  nth: Size,
  at: Size,
) {
  require books.has_piece(id, which, nth), at < books.apartments.size

  spec invoice = books.invoices[id]
  spec part = invoice.parts[which]
  spec piece = part.pieces[nth]
  claim if invoice.details.apartment is some(name) {
    invoice.divided_by.basis is :equally
      and part.pieces.size == 1
      and piece.row.measure.basis is :equally
      and piece.split.portions.size == books.apartments.size
      and piece.split.portions[at].shares.is_empty() == (books.apartments[at].name != name)
  }

  portion_keeps_the_rules(part, nth, at, books.apartments, books.occupancies)
  payers_answer_for_their_shares(books, id, which, nth, at)
}

// Take any day of a part's period, any of its pieces, and any apartment in that piece's group. One
// share has that day, and no other does. It's the share of whoever lived there then, and the
// cooperative's if nobody did.
pub proof fn each_day_falls_to_whoever_lived_there(
  books: Books,
  id: Size,
  which: Size,
  nth: Size,
  at: Size,
  day: Int,
) {
  require books.has_piece(id, which, nth), at < books.apartments.size

  spec part = books.invoices[id].parts[which]
  spec is_in_group = part.pieces[nth].row.measure.covers(books.apartments[at])
  spec shares = part.pieces[nth].split.portions[at].shares
  spec stays = books.occupancies[at].stays
  claim shares.count(share => share.period.includes(day))
    == if is_in_group and part.cost.period.includes(day) { 1 } else { 0 }
  claim every share in shares {
    if share.period.includes(day) {
      (share.payer is :cooperative) == stays.all(stay => not stay.includes(day))
        and every stay in stays {
          if stay.includes(day) { share.payer == :household(stay.household) }
        }
    }
  }

  payers_answer_for_their_shares(books, id, which, nth, at)
  if is_in_group {
    calendar.each_day_is_in_one_tile(shares.map(share => share.period), part.cost.period, day)
  }

  // No other stay has that day.
  occupancy.one_stay_at_a_time(books.occupancies[at], day)
}

// A piece's meter was read around its part's days, or around its invoice's if it divided those.
proof fn piece_is_read(books: Books, id: Size, which: Size, nth: Size, at: Size) {
  require books.has_piece(id, which, nth), at < books.apartments.size

  spec invoice = books.invoices[id]
  spec part = invoice.parts[which]
  spec measure = part.pieces[nth].row.measure
  spec period = if measure == invoice.divided_by { invoice.cost.period } else { part.cost.period }
  claim is_read_at_handovers(measure, period, books.apartments, books.occupancies)
  claim if measure.basis is :by_meter(name) and measure.covers(books.apartments[at]) {
    books.apartments[at].meters.get(name) is some(meter) and meter.reaches_over(period)
  }

  portion_keeps_the_rules(part, nth, at, books.apartments, books.occupancies)
  prove all_have_weights(invoice.divided_by, books.apartments, invoice.cost.period)
}

// Take any share by a meter, and any day on which another payer had that apartment. A real reading
// comes between that day and the share's days, and the share counts nothing from beyond it.
pub proof fn nobody_pays_for_anothers_use(
  books: Books,
  id: Size,
  which: Size,
  nth: Size,
  at: Size,
  share: Share,
  day: Day,
) {
  require books.has_piece(id, which, nth), at < books.apartments.size
  require books.invoices[id].parts[which].pieces[nth].split.portions[at].shares.has(share)
  require books.occupancies[at].payer_on(day) != share.payer

  spec invoice = books.invoices[id]
  spec measure = invoice.parts[which].pieces[nth].row.measure
  claim if measure.basis is :by_meter(name) {
    books.apartments[at].meters.get(name) is some(meter) and meter.keeps_apart(share.period, day)
  }

  // The meter was read at the handovers of these days, which include the share's.
  spec days = invoice.parts[which].cost.period
  spec period = if measure == invoice.divided_by { invoice.cost.period } else { days }
  spec shares = invoice.parts[which].pieces[nth].split.portions[at].shares
  spec occupancy = books.occupancies[at]
  part_keeps_to_its_year(books, id, which)
  payers_answer_for_their_shares(books, id, which, nth, at)
  piece_is_read(books, id, which, nth, at)
  calendar.tiles_are_inside(shares.map(each => each.period), days)

  // The share's days are all its payer's, so `day` is before or after them.
  answers_for_own_days(occupancy, share.payer, share.period)

  if measure.basis is :by_meter(name) and books.apartments[at].meters.get(name) is some(meter) {
    prove every each: Day { not handover.lacks_reading(meter, occupancy, period, each) } by {
      prove not handover.is_missing(
        MissingReading { apartment: at, meter: name, day: each },
        measure,
        period,
        books.apartments,
        books.occupancies,
      )
    }

    handover.readings_keep_payers_apart(meter, occupancy, period, share.period, day)
  }
}
