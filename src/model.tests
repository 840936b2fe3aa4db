// Works out every share of a generated cooperative, a day and a cent at a time. It follows SPEC.md
// and NOTES.md, and calls none of the program's code.
import ./generated { Cooperative, Flat, Mark, Paper, date_of }

// An exact share in whole cents, and what became of the cents that were left over in its round.
pub data Rounded { whole_cents: Int, has_cent: Bool, left_over: Int }

pub fn Rounded.cents(self, amount: Int) -> Int {
  (@whole_cents + if @has_cent { 1 } else { 0 }) * amount.sign()
}

// A paper's days in one year. `weight` over `whole` is that year's fraction of the paper.
pub data Part { year: Int, first: Int, last: Int, weight: Int, whole: Int = 0, cents: Int = 0 }

// A run of days in one flat. `member` is none if it was empty, and `whole` is the building's
// weight.
pub data Line {
  paper: Int,
  part: Part,
  flat: Int,
  member: Int?,
  first: Int,
  last: Int,
  weight: Int,
  whole: Int,
  cents: Int,
  rounded: Rounded,

  // The same for all of the flat's days.
  flat_weight: Int,
  flat_rounded: Rounded,
}

// Returns the nearest marks on or before the day, and on or after it.
pub fn marks_around(marks: [Mark], day: Int) -> (Mark, Mark) {
  before = marks.filter(mark => mark.day <= day).max_by(mark => mark.day) else panic("too early")
  after = marks.filter(mark => mark.day >= day).min_by(mark => mark.day) else panic("too late")
  (before, after)
}

pub fn level(marks: [Mark], day: Int) -> Int {
  (before, after) = marks_around(marks, day)
  if before == after { return before.level }
  mixed = i128(before.level) * (after.day - day) + i128(after.level) * (day - before.day)
  Int(mixed / (after.day - before.day))
}

// There are none if nothing was used.
pub fn parts(made: Cooperative, paper: Paper) -> List<Part> {
  var found = List<Part>()
  for day in paper.first..=paper.last {
    year: Int = date_of(day).year
    if found.last()?.year != year { found.push(Part { year, first: day, last: day, weight: 0 }) }
    edit part = found[found.size - 1]
    part.last = day
    part.weight += if made.topics[paper.topic].basis is :meter(at) {
      made.flats.sum(flat => level(flat.meters[at], day) - level(flat.meters[at], day - 1))
    } else {
      1
    }
  }

  found.retain(part => part.weight > 0)
  if found.is_empty() { return [] }
  weights = found.map(part => part.weight)
  for at, rounded in hand_out(paper.cents, paper.cents, weights, weights.sum()) {
    found[at].whole = weights.sum()
    found[at].cents = rounded.cents(paper.cents)
  }

  found
}

// Returns the position of each paper that has a part in that year, with that part.
pub fn parts_in(all: [Line], year: Int) -> List<(Int, Part)> {
  var found = all.filter(line => line.part.year == year).map(line => (line.paper, line.part))
  found.dedup()
  found
}

// Days in a row that belong to the same tenancy, or to none.
data Run { tenancy: Int?, first: Int, last: Int, weight: Int }

fn runs(made: Cooperative, paper: Paper, part: Part, flat: Flat) -> List<Run> {
  var found = List<Run>()
  for day in part.first..=part.last {
    tenancy: Int? = flat.tenancies.find_where(each => each.first <= day <= (each.last else day))
    if found.is_empty() or found[found.size - 1].tenancy != tenancy {
      found.push(Run { tenancy, first: day, last: day, weight: 0 })
    }

    edit run = found[found.size - 1]
    run.last = day
    run.weight += match made.topics[paper.topic].basis {
      :equal => 1
      :area => flat.area
      :meter(at) => level(flat.meters[at], day) - level(flat.meters[at], day - 1)
    }
  }

  found
}

// Gives each its whole cents, and then one more to whoever is furthest below their exact share,
// until they come to `total`. A credit is shared as a charge would be.
fn hand_out(total: Int, amount: Int, weights: [Int], whole: Int) -> List<Rounded> {
  exact = weights.map(weight => i128(amount.abs()) * weight)
  floors = exact.map(each => Int(each / whole))
  var given = copy floors
  while given.sum() < total.abs() {
    var neediest = 0
    for at in 0..given.size {
      if exact[at] - i128(given[at]) * whole > exact[neediest] - i128(given[neediest]) * whole {
        neediest = at
      }
    }

    given[neediest] += 1
  }

  List.filled_by(given.size, at => Rounded {
    whole_cents: floors[at],
    has_cent: given[at] > floors[at],
    left_over: total.abs() - floors.sum(),
  })
}

// They're in order of their invoices, then their years, then their flats, and then their days.
pub fn lines(made: Cooperative) -> List<Line> {
  var all = List<Line>()
  for id, paper in made.papers {
    for part in parts(made, paper) { all.append(lines_of(made, id, part)) }
  }

  all
}

fn lines_of(made: Cooperative, id: Int, part: Part) -> List<Line> {
  var all = List<Line>()
  by_flat = made.flats.map(flat => runs(made, made.papers[id], part, flat))
  weights = by_flat.map(own => own.sum(run => run.weight))
  whole = weights.sum()
  for flat, flat_rounded in hand_out(part.cents, part.cents, weights, whole) {
    own = by_flat[flat]
    total = flat_rounded.cents(part.cents)
    for at, rounded in hand_out(total, part.cents, own.map(run => run.weight), whole) {
      all.push(Line {
        paper: id,
        part,
        flat,
        member: own[at].tenancy.map(which => made.flats[flat].tenancies[which].member),
        first: own[at].first,
        last: own[at].last,
        weight: own[at].weight,
        whole,
        cents: rounded.cents(part.cents),
        rounded,
        flat_weight: weights[flat],
        flat_rounded,
      })
    }
  }

  all
}
