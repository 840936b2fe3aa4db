// Works out every share of a generated cooperative, a day and a cent at a time. It follows SPEC.md,
// README.md and NOTES.md, and calls none of the program's code.
import time
import ./generated { Clause, Cooperative, Flat, Mark, Paper, date_of }

// An exact share in whole cents, and what became of the cents that were left over in its round.
pub data Rounded { whole_cents: Int, has_cent: Bool, left_over: Int }

pub fn Rounded.cents(self, amount: Int) -> Int {
  (@whole_cents + if @has_cent { 1 } else { 0 }) * amount.sign()
}

// A paper's days in one year. `weight` over `whole` is that year's fraction of the paper.
pub data Part { year: Int, first: Int, last: Int, weight: Int, whole: Int = 0, cents: Int = 0 }

// What one clause has of a part. `percents` is the total of the clauses that have a piece.
pub data Piece { nth: Int, clause: Clause, percents: Int, cents: Int }

// A run of days in one flat. `member` is none if it was empty, and `whole` is the weight of all the
// clause's flats.
pub data Line {
  paper: Int,
  part: Part,
  piece: Piece,
  flat: Int,
  member: Int?,
  first: Int,
  last: Int,
  weight: Int,
  whole: Int,
  cents: Int,
  rounded: Rounded,

  // The same for all of the flat's days.
  flat_weight: Int,
  flat_rounded: Rounded,
}

// Returns the nearest marks on or before the day, and on or after it.
pub fn marks_around(marks: [Mark], day: Int) -> (Mark, Mark) {
  before = marks.filter(mark => mark.day <= day).max_by(mark => mark.day) else panic("too early")
  after = marks.filter(mark => mark.day >= day).min_by(mark => mark.day) else panic("too late")
  (before, after)
}

pub fn level(marks: [Mark], day: Int) -> Int {
  (before, after) = marks_around(marks, day)
  if before == after { return before.level }
  mixed = i128(before.level) * (after.day - day) + i128(after.level) * (day - before.day)
  Int(mixed / (after.day - before.day))
}

// Whether the clause goes by a meter whose marks show that its flats used nothing in these days.
pub fn is_idle(made: Cooperative, clause: Clause, first: Int, last: Int) -> Bool {
  :meter(at) = clause.basis else return false
  made.flats.filter(flat => clause.takes_in(flat)).all(flat => {
    marks = flat.meters[at]
    marks.any(mark => mark.day < first)
      and marks.any(mark => mark.day >= last)
      and level(marks, first - 1) == level(marks, last)
  })
}

// The bylaws play no part in one flat's paper, where each day counts the same.
pub fn clauses_for(made: Cooperative, paper: Paper, year: Int) -> List<Clause> {
  if paper.flat is not none { return [Clause { basis: :equal }] }
  made.topics[paper.topic].clauses_in(year)
}

pub fn first_meter_clause(made: Cooperative, paper: Paper) -> Clause? {
  clauses_for(made, paper, date_of(paper.first).year).first_where(each => each.basis is :meter(_))
}

// It's none if the paper is divided by days.
pub fn dividing_clause(made: Cooperative, paper: Paper) -> Clause? {
  clause = try first_meter_clause(made, paper)
  if is_idle(made, clause, paper.first, paper.last) { none } else { clause }
}

// Returns each clause that divides or shares the paper, with the first and last of those days.
pub fn days_by_clause(made: Cooperative, paper: Paper) -> List<(Clause, Int, Int)> {
  var found = List<(Clause, Int, Int)>()
  dividing = dividing_clause(made, paper)
  if dividing is some(clause) { found.push((clause, paper.first, paper.last)) }
  for year in date_of(paper.first).year..=date_of(paper.last).year {
    first = max(paper.first, time.Date { year, month: 1, day: 1 }.day_number())
    last = min(paper.last, time.Date { year, month: 12, day: 31 }.day_number())
    if dividing is some(clause) and is_idle(made, clause, first, last) { continue }
    for clause in clauses_for(made, paper, year) {
      if not is_idle(made, clause, first, last) { found.push((clause, first, last)) }
    }
  }

  found
}

pub fn parts(made: Cooperative, paper: Paper) -> List<Part> {
  dividing = dividing_clause(made, paper)
  var found = List<Part>()
  for day in paper.first..=paper.last {
    year: Int = date_of(day).year
    if found.last()?.year != year { found.push(Part { year, first: day, last: day, weight: 0 }) }
    edit part = found[found.size - 1]
    part.last = day
    part.weight += if dividing is some(clause) {
      made.flats.sum(flat => if clause.takes_in(flat) { counts_for(flat, clause, day) } else { 0 })
    } else {
      1
    }
  }

  found.retain(part => part.weight > 0)
  weights = found.map(part => part.weight)
  for at, rounded in hand_out(paper.cents, paper.cents, weights, weights.sum()) {
    found[at].whole = weights.sum()
    found[at].cents = rounded.cents(paper.cents)
  }

  found
}

fn counts_for(flat: Flat, clause: Clause, day: Int) -> Int {
  match clause.basis {
    :equal => 1
    :area => flat.area
    :meter(at) => level(flat.meters[at], day) - level(flat.meters[at], day - 1)
  }
}

pub fn pieces(made: Cooperative, paper: Paper, part: Part) -> List<Piece> {
  var clauses = clauses_for(made, paper, part.year)
  clauses.retain(clause => not is_idle(made, clause, part.first, part.last))
  percents = clauses.map(clause => clause.percent)
  amounts = hand_out(part.cents, part.cents, percents, percents.sum())
  List.filled_by(clauses.size, nth => Piece {
    nth,
    clause: clauses[nth],
    percents: percents.sum(),
    cents: amounts[nth].cents(part.cents),
  })
}

// Returns the position of each paper that has a part in that year, with that part.
pub fn parts_in(all: [Line], year: Int) -> List<(Int, Part)> {
  var found = all.filter(line => line.part.year == year).map(line => (line.paper, line.part))
  found.dedup()
  found
}

// Days in a row that belong to the same tenancy, or to none.
data Run { tenancy: Int?, first: Int, last: Int, weight: Int }

fn runs(clause: Clause, part: Part, flat: Flat) -> List<Run> {
  var found = List<Run>()
  for day in part.first..=part.last {
    tenancy: Int? = flat.tenancies.find_where(each => each.first <= day <= (each.last else day))
    if found.is_empty() or found[found.size - 1].tenancy != tenancy {
      found.push(Run { tenancy, first: day, last: day, weight: 0 })
    }

    edit run = found[found.size - 1]
    run.last = day
    run.weight += counts_for(flat, clause, day)
  }

  found
}

// Gives each its whole cents, and then one more to whoever is furthest below their exact share,
// until they come to `total`. A credit is shared as a charge would be.
fn hand_out(total: Int, amount: Int, weights: [Int], whole: Int) -> List<Rounded> {
  exact = weights.map(weight => i128(amount.abs()) * weight)
  floors = exact.map(each => Int(each / whole))
  var given = copy floors
  while given.sum() < total.abs() {
    var neediest = 0
    for at in 0..given.size {
      if exact[at] - i128(given[at]) * whole > exact[neediest] - i128(given[neediest]) * whole {
        neediest = at
      }
    }

    given[neediest] += 1
  }

  List.filled_by(given.size, at => Rounded {
    whole_cents: floors[at],
    has_cent: given[at] > floors[at],
    left_over: total.abs() - floors.sum(),
  })
}

// They're in order of their invoices, then their years, their pieces, their flats and their days.
pub fn lines(made: Cooperative) -> List<Line> {
  var all = List<Line>()
  for id, paper in made.papers {
    for part in parts(made, paper) {
      for piece in pieces(made, paper, part) { all.append(lines_of(made, id, part, piece)) }
    }
  }

  all
}

// Shares the piece in a building of only its clause's flats, or of only its paper's.
fn lines_of(made: Cooperative, id: Int, part: Part, piece: Piece) -> List<Line> {
  var all = List<Line>()
  flats: List<Int> = if made.papers[id].flat is some(only) {
    [only]
  } else {
    List.filled_by(made.flats.size, at => at).filter(at => piece.clause.takes_in(made.flats[at]))
  }

  by_flat = flats.map(at => runs(piece.clause, part, made.flats[at]))
  weights = by_flat.map(own => own.sum(run => run.weight))
  whole = weights.sum()
  for place, flat_rounded in hand_out(piece.cents, piece.cents, weights, whole) {
    flat = flats[place]
    own = by_flat[place]
    total = flat_rounded.cents(piece.cents)
    for at, rounded in hand_out(total, piece.cents, own.map(run => run.weight), whole) {
      all.push(Line {
        paper: id,
        part,
        piece,
        flat,
        member: own[at].tenancy.map(which => made.flats[flat].tenancies[which].member),
        first: own[at].first,
        last: own[at].last,
        weight: own[at].weight,
        whole,
        cents: rounded.cents(piece.cents),
        rounded,
        flat_weight: weights[place],
        flat_rounded,
      })
    }
  }

  all
}
