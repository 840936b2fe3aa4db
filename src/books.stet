// The cooperative's records, with every invoice already shared.
part promises/books, proofs/books

import ./calendar { Day, Period, tile }
import ./handover { MissingReading, are_rows_read, is_read_at_handovers }
import ./occupancy { Occupancy, Payer, answers_for_own_days }
import ./parts {
  Part, Unshared, can_be_cut_and_shared, is_as_worked_out, is_cut_and_shared,
  portion_keeps_the_rules,
}
import ./pieces { NoRowLeft }
import ./rules { Category, Rule }
import ./sharing { Apartment, Cents, Cost, Measure, Share, is_shared }
import ./years { all_have_weights, are_parts_of, is_divider }

// Two households can have the same name, so it's the member number that tells them apart.
pub data Household { member: Text, name: Text }

// What's written on an invoice, apart from its cost. If it's charged to one apartment alone,
// `apartment` is that one's name, as the list of apartments spells it.
pub data Details {
  number: Text,
  supplier: Text,
  description: Text,
  category: Size,
  apartment: Text?,
}

// What keeps an invoice from being divided or shared.
pub type Obstacle = before_first_rule | unshared(Unshared) | no_row_left(days: Period)

// Why an invoice wasn't added. `missing` has the readings at handovers that it needs and lacks,
// some perhaps twice. They're given beside any obstacle, so that the clerk can mend both at once.
pub data Refusal { obstacle: Obstacle?, missing: List<MissingReading> = [] }
  where obstacle is not none or not missing.is_empty()

// `cost` is the whole invoice's. The parts are in order of their years, and an invoice within one
// year has just one. `divided_by` is what they were weighed by.
pub type Invoice {
  pub readonly details: Details,
  pub readonly cost: Cost,
  pub readonly divided_by: Measure,
  pub readonly parts: List<Part>,
}
  // Its shares, over all its years and pieces, add up to it exactly.
  claim @parts.sum(part => part.charged()) == @cost.amount
  claim every j in 0..@parts.size {
    every i in 0..j { @parts[i].year() < @parts[j].year() }
  }

// There's an occupancy for each apartment, at the same position. A household or a category is known
// by its position here too, but an invoice's apartment, a group and a meter go by their names. Only
// invoices can be added, so none was shared by records that have changed since.
pub type Books {
  pub readonly apartments: List<Apartment>,
  pub readonly occupancies: List<Occupancy>,
  pub readonly households: List<Household>,
  pub readonly categories: List<Category>,
  pub readonly invoices: List<Invoice> = [],
}
  claim @occupancies.size == @apartments.size
  claim every occupancy in @occupancies {
    every stay in occupancy.stays { stay.household < @households.size }
  }

  // Each invoice is divided between its years as the rule for its first day says.
  claim every invoice in @invoices {
    invoice.details.category < @categories.size
      and @categories[invoice.details.category].rule_for(
        invoice.details.apartment,
        invoice.cost.period.first_year(),
      ) is some(rule)
      and is_divider(invoice.divided_by, rule, @apartments, invoice.cost.period)
      and invoice.cost.period.by_year() returns _
      and are_parts_of(
        invoice.parts.map(part => part.cost),
        invoice.cost,
        invoice.divided_by,
        invoice.cost.period.by_year(),
        @apartments,
      )
  }

  // Each part is shared by its own year's rule, among these apartments and those who had them.
  claim every invoice in @invoices {
    invoice.details.category < @categories.size and every part in invoice.parts {
      @categories[invoice.details.category].rule_for(invoice.details.apartment, part.year())
        == part.rule
    }
  }

  claim every invoice in @invoices {
    every part in invoice.parts { is_cut_and_shared(part, @apartments, @occupancies) }
  }

  // The readings that divide an invoice reach over it, and there's one at each handover that its
  // use could be estimated across.
  claim every invoice in @invoices {
    all_have_weights(invoice.divided_by, @apartments, invoice.cost.period)
      and is_read_at_handovers(invoice.divided_by, invoice.cost.period, @apartments, @occupancies)
  }

  // So there is for each other row, in the days that it shares.
  claim every invoice in @invoices {
    every part in invoice.parts {
      are_rows_read(part.rule, invoice.divided_by, part.cost.period, @apartments, @occupancies)
    }
  }

  // Its parts depend on no occupancy.
  claim every invoice in @invoices {
    years.divide(invoice.cost, invoice.divided_by, @apartments) returns costs
      and costs == invoice.parts.map(part => part.cost)
  }

  claim every invoice in @invoices {
    every part in invoice.parts { is_as_worked_out(part, @apartments, @occupancies) }
  }

pub fn Books.new(
  take apartments: List<Apartment>,
  take occupancies: List<Occupancy>,
  take households: List<Household>,
  take categories: List<Category>,
) -> Books {
  require occupancies.size == apartments.size
  require occupancies.all(each => each.stays.all(stay => stay.household < households.size))

  Books { apartments, occupancies, households, categories }
}

pub fn Books.add_invoice(edit self, take details: Details, amount: Cents, period: Period) {
  require details.category < @categories.size
  spec wanted = Cost { amount, period }
  spec category = (old @categories)[(old details).category]
  spec charged_to = (old details).apartment
  claim succeeds
    == (category.rule_for(charged_to, period.first_year()) is some(first)
      and can_be_added(
        wanted,
        category,
        charged_to,
        years.divider(first, @apartments, period),
        @apartments,
        @occupancies,
      ))
  claim identical(self, Books { ..old self, invoices: @invoices })
  claim if fails { @invoices == old @invoices }
  claim if succeeds {
    @invoices.last() is some(last)
      and @invoices == old @invoices + [last]
      and last.details == old details
      and last.cost == wanted
  }

  cost = Cost { amount, period }
  first_rule = @categories[details.category].rule_for(details.apartment, period.first_year())
    else fail Refusal { obstacle: :before_first_rule }
  divided_by = years.divider(first_rule, @apartments, period)
  var missing = handover.missing_readings(divided_by, period, @apartments, @occupancies)

  // Until it can be divided, there's no telling which days its rows will share.
  by_year = years.divide(cost, divided_by, @apartments) catch reason {
    fail Refusal { obstacle: :unshared(Unshared { reason, measure: divided_by, period }), missing }
  }

  missing.append(@missing_for_parts(details, divided_by, by_year))
  parts = @share_parts(details, by_year) catch e {
    obstacle: Obstacle = match e {
      Unshared(unshared) => :unshared(unshared)
      NoRowLeft(part) => :no_row_left(part.period)
    }

    fail Refusal { obstacle, missing }
  }

  if not missing.is_empty() { fail Refusal { obstacle: none, missing } }
  prove every part_at, part in parts {
    part.cost.period == by_year.map(each => each.period)[part_at]
  } by {
    prove parts.map(each => each.cost)[part_at] == by_year[part_at]
  }

  added = Invoice { details, cost, divided_by, parts }
  prove every part in added.parts { is_cut_and_shared(part, @apartments, @occupancies) }
  prove every part_at, part in added.parts {
    are_rows_read(part.rule, added.divided_by, part.cost.period, @apartments, @occupancies)
  } by {
    prove added.parts.map(each => each.cost)[part_at] == by_year[part_at]
    prove category.rule_for(charged_to, by_year[part_at].period.last_year()) == part.rule
  }

  spec earlier = @invoices
  prove every invoice in earlier {
    every part in invoice.parts { is_cut_and_shared(part, @apartments, @occupancies) }
  }

  @invoices.push(added)
  prove every invoice_at, invoice in @invoices {
    every part in invoice.parts { is_cut_and_shared(part, @apartments, @occupancies) }
  } by {
    cases invoice_at < earlier.size
  }

  prove every invoice_at, invoice in @invoices {
    every part in invoice.parts {
      are_rows_read(part.rule, invoice.divided_by, part.cost.period, @apartments, @occupancies)
    }
  } by {
    cases invoice_at < earlier.size
  }
}

// Returns the readings that the parts' own rows still need, besides those of `divided_by`.
fn Books.missing_for_parts(
  self,
  details: Details,
  divided_by: Measure,
  by_year: [Cost],
) -> List<MissingReading> {
  require details.category < @categories.size
  claim result.is_empty() == are_parts_read(
    by_year,
    @categories[details.category],
    details.apartment,
    divided_by,
    @apartments,
    @occupancies,
  )

  var missing = List<MissingReading>()
  for each in by_year {
    rule = rule_of_part(each, @categories[details.category], details.apartment)
    missing.append(
      handover.missing_for_rows(rule, divided_by, each.period, @apartments, @occupancies)
    )
  }

  missing
}

// Shares each year's cost by that year's rule.
fn Books.share_parts(self, details: Details, by_year: [Cost]) -> List<Part> {
  require details.category < @categories.size
  spec category = @categories[details.category]
  claim succeeds == can_share_parts(by_year, category, details.apartment, @apartments)
  claim if succeeds {
    result.map(part => part.cost) == by_year
      and result.sum(part => part.charged()) == by_year.sum(each => each.amount)
  }

  claim if succeeds {
    every part in result {
      category.rule_for(details.apartment, part.year()) == part.rule
        and is_cut_and_shared(part, @apartments, @occupancies)
        and is_as_worked_out(part, @apartments, @occupancies)
    }
  }

  var parts = List<Part>()
  for part_at, each in by_year {
    invariant parts.map(part => part.cost) == by_year[..part_at]
    invariant parts.sum(part => part.charged()) == by_year[..part_at].sum(one => one.amount)
    invariant can_share_parts(by_year[..part_at], category, details.apartment, @apartments)
    invariant every part in parts {
      category.rule_for(details.apartment, part.year()) == part.rule
    }

    invariant every part in parts { is_cut_and_shared(part, @apartments, @occupancies) }
    invariant every part in parts { is_as_worked_out(part, @apartments, @occupancies) }

    rule = rule_of_part(each, @categories[details.category], details.apartment)
    parts.push(Part(each, rule, @apartments, @occupancies))
  }

  parts
}

fn rule_of_part(part: Cost, category: Category, charged_to: Text?) -> Rule {
  category.rule_for(charged_to, part.period.last_year())
    else panic("there's a rule from the invoice's first day on")
}

pub fn Invoice.crosses_new_year(self) -> Bool { @parts[0].cost.period != @cost.period }

// Returns the position of that year's part.
pub fn Invoice.find_part(self, year: Int) -> Size? {
  @parts.find_where(part => part.year() == year)
}

pub fn Books.payer_name(self, payer: Payer) -> Text {
  match payer {
    :household(household) => @households[household].name
    :cooperative => "The cooperative"
  }
}
