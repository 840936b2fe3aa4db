// Shares a cost among those who pay for the apartments.
//
// It takes two rounds. The first shares the cost among the apartments, without knowing who lives in
// them. The second divides each apartment's portion among its own payers. In a single round, one
// household's move could shift a leftover cent to a neighbor.
import ./calendar { Period, tile }
import ./meter { Meter, Reading }
import ./occupancy { Occupancy, Payer, answers_for }
import ./rounding { favors_largest_remainders, is_rounding, round_shares }

pub type Cents = Int

// In hundredths of a square meter. The limit keeps an area times any number of days in range.
pub type Area = Int where 1 <= it < 10_000_000_000

// The meters are known by what they measure, such as "water".
pub data Apartment {
  name: Text,
  area: Area,
  groups: List<Text> = [],
  meters: Map<Text, Meter> = Map(),
}

pub type Basis = equally | by_area | by_meter(Text)

// A group or an apartment is known by its name.
pub type Among = everyone | group(Text) | apartment(Text)

// Which apartments share a cost, and what they count for.
pub data Measure { basis: Basis, among: Among = :everyone }

pub fn Measure.group(self) -> Text? {
  :group(name) = @among else return none
  name
}

pub fn Measure.covers(self, apartment: Apartment) -> Bool {
  // Nobody is spared a cost of the whole building, or of a group that they're in.
  claim if @among is :everyone or apartment.groups.any(group => @among == :group(group)) { result }

  // A cost of one apartment's falls on it, and on no other.
  claim if @among is :apartment(name) { result == (apartment.name == name) }

  match @among {
    :everyone => true
    :group(name) => apartment.groups.has(name)
    :apartment(name) => apartment.name == name
  }
}

pub data Cost { amount: Cents, period: Period }

// What one payer is charged for a run of days in one apartment.
pub data Share { payer: Payer, period: Period, weight: Size, cents: Cents }

// What falls on one apartment. If the measure doesn't cover it, that's nothing, and there are no
// shares.
pub data Portion { weight: Size, cents: Cents, shares: List<Share> }

// There's a portion for each apartment, in their order. A share's fraction is its weight over
// `whole`.
pub data Split { whole: Size, portions: List<Portion> }

pub type Unshareable = lacks_readings(apartment: Size) | nothing_used | too_large

// Returns how much the apartment counts for over the period: its days, its area times its days, or
// what its meter measured. It's none if the meter's readings don't reach over the period. An
// apartment that the measure doesn't cover counts for nothing, and needs no readings.
pub fn weight_of(measure: Measure, apartment: Apartment, period: Period) -> Int? {
  claim match measure.basis {
    _ if not measure.covers(apartment) => result == 0
    :equally => result == period.last - period.first + 1
    :by_area => result == apartment.area * (period.last - period.first + 1)
    :by_meter(name) => if apartment.meters.get(name) is some(meter)
        and meter.level_on(period.first - 1) is some(before)
        and meter.level_on(period.last) is some(after) {
      result == after - before
    } else {
      result is none
    }
  }

  claim if result is some(weight) { weight >= 0 }

  if not measure.covers(apartment) { return 0 }
  match measure.basis {
    :equally => period.days()
    :by_area => apartment.area * period.days()
    :by_meter(name) => {
      meter = try apartment.meters.get(name)
      (try meter.level_on(period.last)) - (try meter.level_on(period.first - 1))
    }
  }
}

// Whether it goes by a meter that was read in all its apartments, and rose in none.
pub spec fn is_idle(measure: Measure, apartments: [Apartment], period: Period) -> Bool {
  measure.basis is :by_meter(_)
    and every each in apartments { weight_of(measure, each, period) == 0 }
}

pub fn counted_nothing(measure: Measure, apartments: [Apartment], period: Period) -> Bool {
  claim result == is_idle(measure, apartments, period)

  measure.basis is :by_meter(_) and apartments.all(each => weight_of(measure, each, period) == 0)
}

// With a reading at each handover, a household counts for what the meter measured in its stay, and
// for nothing that was used before or after.
pub proof fn handover_readings_settle_use(
  measure: Measure,
  apartment: Apartment,
  period: Period,
  before: Reading,
  after: Reading,
) {
  require measure.covers(apartment)
  require measure.basis is :by_meter(name)
    and apartment.meters.get(name) is some(meter)
    and meter.readings.has(before)
    and meter.readings.has(after)
  require before.day == period.first - 1 and after.day == period.last
  claim weight_of(measure, apartment, period) == after.level - before.level
}

// `occupancies` says who lived in each of the apartments.
pub fn split(
  cost: Cost,
  measure: Measure,
  apartments: [Apartment],
  occupancies: [Occupancy],
) -> Split {
  require occupancies.size == apartments.size
  claim succeeds == can_be_shared(cost, measure, apartments)
  claim if succeeds { is_shared(result, cost, measure, apartments, occupancies) }

  // A portion depends on no occupancy but its own.
  claim if succeeds {
    weigh(cost, measure, apartments) returns weighed and every at, portion in result.portions {
      portion == divide(
        cost,
        measure,
        apartments[at],
        occupancies[at],
        weighed.0[at],
        weighed.1,
        round_shares(cost.amount, weighed.0, weighed.1, cost.amount)[at],
      )
    }
  }

  (weights, whole) = weigh(cost, measure, apartments)
  totals = round_shares(cost.amount, weights, whole, cost.amount)
  var portions = List<Portion>()
  for at, apartment in apartments {
    invariant portions.map(portion => portion.weight) == weights[..at]
      and portions.map(portion => portion.cents) == totals[..at]
    invariant portions.sum(portion => portion.shares.sum(share => share.cents))
      == totals[..at].sum()

    portions.push(divide(cost, measure, apartment, occupancies[at], weights[at], whole, totals[at]))
  }

  Split { whole, portions }
}

// Whoever moves in or out of the other apartments, an apartment's payers have the same shares.
pub proof fn neighbors_never_matter(
  cost: Cost,
  measure: Measure,
  apartments: [Apartment],
  before: [Occupancy],
  after: [Occupancy],
  at: Size,
) {
  require before.size == apartments.size and after.size == apartments.size
  require at < apartments.size and before[at] == after[at]
  claim if split(cost, measure, apartments, before) returns one
      and split(cost, measure, apartments, after) returns other {
    one.portions[at] == other.portions[at]
  }
}

// Whether every apartment has a weight, and their sum is above nothing and in range.
pub spec fn can_be_shared(cost: Cost, measure: Measure, apartments: [Apartment]) -> Bool {
  apartments.all(each => weight_of(measure, each, cost.period) is not none)
    and 0 < apartments.sum(each => weight_of(measure, each, cost.period) else 0) <= Size.largest()
}

// Whether the split keeps all the rules for sharing this cost.
pub spec fn is_shared(
  split: Split,
  cost: Cost,
  measure: Measure,
  apartments: [Apartment],
  occupancies: [Occupancy],
) -> Bool {
  split.portions.size == apartments.size
    and occupancies.size == apartments.size
    // The shares add up to the cost exactly.
    and split.portions.sum(portion => portion.shares.sum(share => share.cents)) == cost.amount
    // Each apartment has its fraction by the measure, and leftover cents go to the largest
    // remainders.
    and split.whole == split.portions.sum(portion => portion.weight)
    and favors_largest_remainders(
      split.portions.map(portion => portion.cents),
      cost.amount,
      split.portions.map(portion => portion.weight),
      split.whole,
    )
    and every at, portion in split.portions {
      weight_of(measure, apartments[at], cost.period) == portion.weight
        and is_rounding(portion.cents, cost.amount * portion.weight, split.whole)
        and (if measure.covers(apartments[at]) {
          is_divided(portion, cost, split.whole, occupancies[at])
        } else {
          portion.shares.is_empty() and portion.cents == 0
        })
        and every share in portion.shares {
          weight_of(measure, apartments[at], share.period) == share.weight
        }
    }
}

// Whether the portion is divided, without loss, among those who answer for its days.
pub spec fn is_divided(portion: Portion, cost: Cost, whole: Int, occupancy: Occupancy) -> Bool {
  portion.shares.sum(share => share.cents) == portion.cents
    and tile(portion.shares.map(share => share.period), cost.period)
    and favors_largest_remainders(
      portion.shares.map(share => share.cents),
      cost.amount,
      portion.shares.map(share => share.weight),
      whole,
    )
    and every share in portion.shares {
      answers_for(share.payer, share.period, occupancy.stays)
        and is_rounding(share.cents, cost.amount * share.weight, whole)
    }
}

// Returns each apartment's weight, and their sum.
pub fn weigh(cost: Cost, measure: Measure, apartments: [Apartment]) -> (List<Size>, Size) {
  claim succeeds == can_be_shared(cost, measure, apartments)
  claim if succeeds {
    result.0.size == apartments.size and 0 < result.1 == result.0.sum()
  }

  claim if succeeds {
    every at, weight in result.0 { weight_of(measure, apartments[at], cost.period) == weight }
  }

  var weights = List<Size>(), sum: i128 = 0
  for at, apartment in apartments {
    weight = weight_of(measure, apartment, cost.period) else fail Unshareable.lacks_readings(at)
    weights.push(weight)
    sum += weight
  }

  if sum == 0 { fail Unshareable.nothing_used }
  whole = Size.of(sum) else fail Unshareable.too_large
  (weights, whole)
}

fn divide(
  cost: Cost,
  measure: Measure,
  apartment: Apartment,
  occupancy: Occupancy,
  weight: Size,
  whole: Size,
  cents: Cents,
) -> Portion {
  proved require weight_of(measure, apartment, cost.period) == weight
  proved require 0 < whole and weight <= whole and is_rounding(cents, cost.amount * weight, whole)
  claim result.weight == weight and result.cents == cents
  claim if measure.covers(apartment) {
    is_divided(result, cost, whole, occupancy)
  } else {
    result.shares.is_empty() and result.cents == 0
  }

  claim every share in result.shares { weight_of(measure, apartment, share.period) == share.weight }

  if not measure.covers(apartment) { return Portion { weight, cents, shares: [] } }
  spells = occupancy.spells(cost.period)
  var weights = List<Size>()
  for at, spell in spells {
    invariant weights.size == at
    invariant every i in 0..at {
      weight_of(measure, apartment, spells[i].period) == weights[i]
    }

    invariant if at > 0 {
      cost.period.first <= spells[at - 1].period.last
        and weight_of(measure, apartment, Period {
          first: cost.period.first,
          last: spells[at - 1].period.last,
        }) == weights.sum()
    }

    weights.push(
      weight_of(measure, apartment, spell.period)
        else panic("readings that reach over a period reach over its spells")
    )
  }

  amounts = round_shares(cost.amount, weights, whole, cents)
  shares = List.filled_by(spells.size, i => Share {
    payer: spells[i].payer,
    period: spells[i].period,
    weight: weights[i],
    cents: amounts[i],
  })

  prove shares.map(share => share.cents) == amounts
  prove shares.map(share => share.weight) == weights
  prove shares.map(share => share.period) == spells.map(spell => spell.period)
  Portion { weight, cents, shares }
}
