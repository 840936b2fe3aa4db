// Divides a cost between the calendar years of its period, before each part is shared.
import ./calendar { Period, date }
import ./rounding { favors_largest_remainders, is_rounding, round_shares }
import ./rules { Rule }
import ./sharing {
  Apartment, Cost, Measure, Unshareable, counted_nothing, is_idle, weigh, weight_of,
}

const by_days = Measure { basis: :equally }

// Whether that's the measure of the rule's first meter row. If there's no such row, or it counted
// nothing in the whole period, it has to go by days.
pub spec fn is_divider(
  measure: Measure,
  rule: Rule,
  apartments: [Apartment],
  period: Period,
) -> Bool {
  metered = rule.rows.first_where(row => row.measure.basis is :by_meter(_))
  if metered is some(row) and not is_idle(row.measure, apartments, period) {
    measure == row.measure
  } else {
    measure == Measure { basis: :equally, among: :everyone }
  }
}

// Returns what an invoice is divided by, if this is the rule for its first day.
pub fn divider(rule: Rule, apartments: [Apartment], period: Period) -> Measure {
  claim is_divider(result, rule, apartments, period)

  row = rule.first_meter_row() else return by_days
  if counted_nothing(row.measure, apartments, period) { by_days } else { row.measure }
}

// A year's days count for their number, or under a meter for what its apartments used in them.
pub spec fn year_weight(measure: Measure, apartments: [Apartment], days: Period) -> Int {
  if measure.basis is not :by_meter(_) { return days.last - days.first + 1 }
  apartments.sum(each => weight_of(measure, each, days) else 0)
}

pub spec fn all_have_weights(measure: Measure, apartments: [Apartment], days: Period) -> Bool {
  apartments.all(each => weight_of(measure, each, days) is not none)
}

spec fn can_be_weighed(measure: Measure, apartments: [Apartment], days: Period) -> Bool {
  all_have_weights(measure, apartments, days)
    and year_weight(measure, apartments, days) <= Size.largest()
}

// Whether the parts keep all the rules for dividing this cost. `years` has its days in each year.
pub spec fn are_parts_of(
  parts: [Cost],
  cost: Cost,
  measure: Measure,
  years: [Period],
  apartments: [Apartment],
) -> Bool {
  weights = parts.map(part => year_weight(measure, apartments, part.period))
  amounts = parts.map(part => part.amount)
  parts.map(part => part.period) == years.filter(days => year_weight(measure, apartments, days) > 0)
    and amounts.sum() == cost.amount
    and favors_largest_remainders(amounts, cost.amount, weights, weights.sum())
    and every at, part in parts {
      is_rounding(part.amount, cost.amount * weights[at], weights.sum())
    }
}

pub spec fn are_in_order(years: [Period]) -> Bool {
  every j in 0..years.size {
    every i in 0..j { date(years[i].last).year < date(years[j].last).year }
  }
}

// Returns each year's part, in order. A year in which nothing was used has none.
pub fn divide(cost: Cost, measure: Measure, apartments: [Apartment]) -> List<Cost> {
  claim succeeds
    == (cost.period.by_year().all(days => can_be_weighed(measure, apartments, days))
      and 0
        < cost.period.by_year().sum(days => year_weight(measure, apartments, days))
        <= Size.largest())
  claim if succeeds {
    are_parts_of(result, cost, measure, cost.period.by_year(), apartments)
  }

  claim if succeeds { are_in_order(result.map(part => part.period)) }
  claim if succeeds { all_have_weights(measure, apartments, cost.period) }

  all_years = cost.period.by_year()
  var periods = List<Period>(), weights = List<Size>(), sum: i128 = 0
  for at, days in all_years {
    invariant periods == all_years[..at].filter(each => year_weight(measure, apartments, each) > 0)
    invariant are_in_order(periods)
    invariant weights.size == periods.size and sum == weights.sum()
    invariant every i in 0..periods.size {
      weights[i] == year_weight(measure, apartments, periods[i])
    }

    invariant sum == all_years[..at].sum(each => year_weight(measure, apartments, each))
    invariant all_years[..at].all(each => can_be_weighed(measure, apartments, each))

    weight = weigh_year(Cost { ..cost, period: days }, measure, apartments)
    if weight == 0 { continue }
    periods.push(days)
    weights.push(weight)
    sum += weight
  }

  if sum == 0 { fail Unshareable.nothing_used }
  whole = Size.of(sum) else fail Unshareable.too_large
  amounts = round_shares(cost.amount, weights, whole, cost.amount)
  parts = List.filled_by(periods.size, at => Cost { amount: amounts[at], period: periods[at] })

  prove parts.map(part => part.amount) == amounts
  prove parts.map(part => year_weight(measure, apartments, part.period)) == weights
  parts
}

pub fn weigh_year(cost: Cost, measure: Measure, apartments: [Apartment]) -> Size {
  claim succeeds == can_be_weighed(measure, apartments, cost.period)
  claim if succeeds { result == year_weight(measure, apartments, cost.period) }

  if measure.basis is not :by_meter(_) { return cost.period.days() }
  (_, used) = weigh(cost, measure, apartments) catch :nothing_used { return 0 }
  used
}
