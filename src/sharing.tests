import ./calendar { Day }
import ./occupancy { Stay }
import ./records { metered }

const ten_days = Period { first: 1, last: 10 }

fn plain(area: Area) -> Apartment { Apartment { name: "", area } }

fn lived_in(stays: [(Size, Day, Day?)]) -> Occupancy {
  var occupancy = Occupancy.new()
  for (household, moved_in, moved_out) in stays {
    occupancy.add(Stay { household, moved_in, moved_out })
  }

  occupancy
}

fn charges(
  amount: Cents,
  basis: Basis,
  apartments: [Apartment],
  occupancies: [Occupancy],
) -> List<(Payer, Cents)> {
  portions =
    split(Cost { amount, period: ten_days }, Measure { basis }, apartments, occupancies).portions
  portions.flat_map(portion => portion.shares.map(share => (share.payer, share.cents)))
}

test "a cost is shared equally or by floor area" {
  apartments = [plain(5000), plain(10_000)]
  occupancies = [lived_in([(0, 0, none)]), lived_in([(1, 0, none)])]
  expect charges(1001, :equally, apartments, occupancies)
    == [(:household(0), 501), (:household(1), 500)]
  expect charges(1000, :by_area, apartments, occupancies)
    == [(:household(0), 333), (:household(1), 667)]
}

test "the empty days of an apartment fall to the cooperative" {
  occupancies = [lived_in([(0, 0, 3), (1, 9, none)]), lived_in([(2, 0, none)])]
  expect charges(2000, :equally, [plain(1), plain(1)], occupancies)
    == [(:household(0), 300), (:cooperative, 500), (:household(1), 200), (:household(2), 1000)]
}

test "a cost of one apartment's falls on those who had it, and no other has a share" {
  apartments = [
    Apartment { name: "1A", area: 1, groups: ["1B"] },
    Apartment { name: "1B", area: 1 },
  ]
  occupancies = [lived_in([(0, 0, none)]), lived_in([(1, 0, 3)])]
  measure = Measure { basis: :equally, among: :apartment("1B") }
  portions =
    split(Cost { amount: 1001, period: ten_days }, measure, apartments, occupancies).portions
  expect portions.map(portion => portion.shares.map(share => (share.payer, share.cents)))
    == [[], [(:household(1), 300), (:cooperative, 701)]]
}

test "a reading on the day of a move divides the water exactly" {
  apartments = [metered([(0, 0), (5, 900), (10, 1000)]), metered([(0, 500), (20, 2500)])]
  occupancies = [lived_in([(0, 0, 5)]), lived_in([(1, 0, none)])]
  expect charges(2000, :by_meter("water"), apartments, occupancies)
    == [(:household(0), 900), (:cooperative, 100), (:household(1), 1000)]
}

test "a neighbor who moves out doesn't shift a leftover cent" {
  // In a single round, the first apartment's remainder of 0.6 would become two of 0.3, and the cent
  // would go to the neighbor's 0.4.
  apartments = [plain(3), plain(2)]
  neighbor = lived_in([(1, 0, none)])
  expect charges(1, :by_area, apartments, [lived_in([(0, 0, 5)]), neighbor])
    == [(:household(0), 1), (:cooperative, 0), (:household(1), 0)]
}

test "a cost isn't shared by a meter that some apartment lacks, or that wasn't read in time" {
  lacking = each(plain(1), metered([(1, 0), (10, 5)]), metered([(0, 0), (9, 5)]))
  apartments = [metered([(0, 0), (10, 5)]), lacking]
  expect charges(100, :by_meter("water"), apartments, [
    lived_in([]),
    lived_in([]),
  ]) fails :lacks_readings(1)
}

test "a cost isn't shared by use if nothing was used" {
  expect charges(
    100,
    :by_meter("water"),
    [metered([(0, 7), (10, 7)])],
    [lived_in([])],
  ) fails :nothing_used
}

test "weights that are too large to add up are refused" {
  huge = metered([(0, 0), (10, Size.largest())])
  expect charges(
    100,
    :by_meter("water"),
    [huge, huge],
    [lived_in([]), lived_in([])],
  ) fails :too_large
}

// An apartment for the model. On day d it's occupied if bit d of `occupied` is set, always by the
// same household, and its meter is read every day.
data Sample { area: u8, occupied: u8, used: [u8; 8] }

type SampleRule = equally | by_area | by_meter

fn Sample.is_occupied(self, day: Int) -> Bool { Int(@occupied) / 2.pow(day) % 2 == 1 }

fn Sample.counts_for(self, rule: SampleRule, day: Int) -> Int {
  match rule {
    :equally => 1
    :by_area => Int(@area) + 1
    :by_meter => @used[day]
  }
}

// Hands out cents one at a time, each to whoever is furthest below their exact share.
fn hand_out(total: Int, amount: Int, weights: [Int], whole: Int) -> List<Int> {
  var shares = weights.map(weight => amount * weight / whole)
  while shares.sum() < total {
    var neediest = 0
    for at in 0..shares.size {
      if amount * weights[at] - shares[at] * whole
          > amount * weights[neediest] - shares[neediest] * whole {
        neediest = at
      }
    }

    shares[neediest] += 1
  }

  shares
}

// Works from the spec, a day at a time. It returns whether each share is a household's, and its
// cents, or none if there's nothing to share by.
fn model(amount: Int, rule: SampleRule, samples: [Sample]) -> List<(Bool, Int)>? {
  days = [0, 1, 2, 3, 4, 5, 6, 7]
  weights = samples.map(sample => days.sum(day => sample.counts_for(rule, day)))
  whole = weights.sum()
  if whole == 0 { return none }
  var shares = List<(Bool, Int)>()
  for at, total in hand_out(amount.abs(), amount.abs(), weights, whole) {
    var runs = List<(Bool, Int)>()
    for day in days {
      is_occupied = samples[at].is_occupied(day)
      if runs.last()?.0 != is_occupied { runs.push((is_occupied, 0)) }
      runs[runs.size - 1].1 += samples[at].counts_for(rule, day)
    }

    for i, cents in hand_out(total, amount.abs(), runs.map(run => run.1), whole) {
      shares.push((runs[i].0, cents * amount.sign()))
    }
  }

  shares
}

test "the shares match a model that goes day by day" (
  amount: i32,
  rule: SampleRule,
  samples: List<Sample>,
) {
  var apartments = List<Apartment>(), occupancies = List<Occupancy>()
  for sample in samples {
    var readings: List<(Day, Size)> = [(-1, 0)], stays = List<(Size, Day, Day?)>()
    for day in 0..8 {
      readings.push((day, readings[day].1 + sample.used[day]))
      if not sample.is_occupied(day) { continue }
      if day == 0 or not sample.is_occupied(day - 1) { stays.push((0, day, none)) }
      stays[stays.size - 1].2 = day
    }

    apartments.push(Apartment { ..metered(readings), area: Int(sample.area) + 1 })
    occupancies.push(lived_in(stays))
  }

  cost = Cost { amount, period: Period { first: 0, last: 7 } }
  measure = Measure {
    basis: match rule {
      :equally => :equally
      :by_area => :by_area
      :by_meter => :by_meter("water")
    },
  }

  if model(amount, rule, samples) is some(expected) {
    shares =
      split(cost, measure, apartments, occupancies).portions.flat_map(portion => portion.shares)
    expect shares.map(share => (share.payer is :household(_), share.cents)) == expected
  } else {
    expect split(cost, measure, apartments, occupancies) fails :nothing_used
  }
}
