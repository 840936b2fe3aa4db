// These tests compare all that the pages say of generated books with what the model works out.
import ./generated { Clause, Cooperative, Mark, date_of, group_names, meter_names }
import ./load { load }
import ./model { Line }
import ./page { Place }
import ./written {
  cents_text, clause_text, days_text, fixed, payer_text, percent_text, rule_text, trimmed,
}

// The charges, in the order of the model's lines.
fn all_charges(books: Books) -> List<Charge> {
  var charges = List<Charge>()
  for id, invoice in books.invoices {
    for which, part in invoice.parts {
      for nth, piece in part.pieces {
        for apartment, portion in piece.split.portions {
          for share in 0..portion.shares.size {
            charges.push(Charge {
              invoice: id,
              part: u32(which),
              piece: u32(nth),
              apartment,
              share,
            })
          }
        }
      }
    }
  }

  charges
}

fn weight_places(line: Line) -> Int {
  match line.piece.clause.basis {
    :equal => 0
    :area => 2
    :meter(_) => 3
  }
}

fn expected_level(marks: [Mark], day: Int) -> Text {
  (before, after) = model.marks_around(marks, day)
  level = trimmed(model.level(marks, day), 3)
  if before == after { return "{level}, read on {date_of(day)}" }
  "{level}, estimated for {date_of(day)} between the readings of {trimmed(before.level, 3)} on "
    + "{date_of(before.day)} and {trimmed(after.level, 3)} on {date_of(after.day)}"
}

fn counted(count: Int, noun: Str) -> Text {
  "{fixed(count, 0)} {noun}{if count == 1 { "" } else { "s" }}"
}

fn expected_weights(made: Cooperative, line: Line) -> List<Text> {
  flat = made.flats[line.flat]
  own_days = counted(line.last - line.first + 1, "day")
  all_days = counted(line.part.last - line.part.first + 1, "day")
  if made.papers[line.paper].flat is not none {
    return ["This share: {own_days}", "Whole apartment: {flat.name} alone: {all_days}"]
  }

  own = trimmed(line.weight, weight_places(line))
  whole = trimmed(line.whole, weight_places(line))
  sharing = made.flats.filter(each => line.piece.clause.takes_in(each))
  all = line.piece.clause.group.map(at => "Whole group: {group_names[at]}") else "Whole building"
  match line.piece.clause.basis {
    :equal => [
      "This share: {own_days}",
      "{all}: {counted(sharing.size, "apartment")} × {all_days} = {whole}",
    ]
    :area => [
      "This share: {trimmed(flat.area, 2)} m² × {own_days} = {own}",
      "{all}: {trimmed(sharing.sum(each => each.area), 2)} m² × {all_days} = {whole}",
    ]
    :meter(at) => [
      "Meter before: {expected_level(flat.meters[at], line.first - 1)}",
      "Meter after: {expected_level(flat.meters[at], line.last)}",
      "This share: {own} {line.piece.clause.unit}".trim(),
      "{all}: {whole} {line.piece.clause.unit}".trim(),
    ]
  }
}

// Does long division, to the cent if that's exact, and otherwise up to four places further.
fn expected_product(amount: Int, weight: Int, whole: Int, places: Int) -> Text {
  exact = i128(amount.abs()) * weight
  var digits = cents_text(Int(exact / whole)), rest = exact % whole
  for _ in 0..4 {
    if rest == 0 { break }
    digits.add("{rest * 10 / whole}")
    rest = rest * 10 % whole
  }

  sign = if amount < 0 and exact > 0 { "-" } else { "" }
  fraction = "{trimmed(weight, places)} / {trimmed(whole, places)}"
  "{cents_text(amount)} × {fraction} = {sign}{digits}{if rest == 0 { "" } else { "…" }}"
}

fn expected_rounding(amount: Int, line: Line, is_whole_flat: Bool) -> Text {
  if i128(line.cents) * line.whole == i128(amount) * line.weight { return "None is needed." }
  round = if is_whole_flat { line.flat_rounded } else { line.rounded }
  among = if is_whole_flat { "the apartments" } else { "this apartment's shares" }
  start = "In whole cents it's {cents_text(round.whole_cents * amount.sign())}."
  if round.left_over == 0 { return "{start} No cent was left over among {among}." }
  outcome = if round.has_cent { "one" } else { "none" }
  "{start} That leaves {counted(round.left_over, "cent")} over among {among}, for the largest "
    + "remainders, or the first of equal ones. This share got {outcome}."
}

// The same, and then what it was rounded to.
fn expected_division(amount: Int, weight: Int, whole: Int, places: Int, cents: Int) -> Text {
  product = expected_product(amount, weight, whole, places)
  exact = i128(amount) * weight
  if exact % whole == 0 { return product }
  how = if exact / whole == cents { "in whole cents" } else { "with a leftover cent" }
  "{product}, or {cents_text(cents)} {how}"
}

fn clauses_of(made: Cooperative, line: Line) -> List<Clause> {
  model.clauses_for(made, made.papers[line.paper], line.part.year)
}

fn expected_no_use(clause: Clause) -> Text {
  :meter(at) = clause.basis else panic("only a meter can count nothing")
  "no {meter_names[at]} was used{clause.group.map(group => " by the group {group_names[group]}") else ""}"
}

fn expected_left_out(made: Cooperative, line: Line) -> List<Text> {
  days = days_text(line.part.first, line.part.last, line.part.year)
  clauses_of(made, line)
    .filter(clause => model.is_idle(made, clause, line.part.first, line.part.last))
    .map(clause => "Left out: {clause_text(clause)}, since {expected_no_use(clause)} in {days}.")
}

fn expected_piece(made: Cooperative, line: Line) -> List<Text> {
  if clauses_of(made, line).size == 1 { return [] }
  piece = line.piece
  var steps = expected_left_out(made, line)
  if piece.percents < 10_000 {
    steps.push(": The whole part goes to the remaining {trimmed(piece.percents, 2)}%.")
  }

  division =
    expected_division(line.part.cents, piece.clause.percent, piece.percents, 2, piece.cents)
  steps + ["Piece: {clause_text(piece.clause)}: {division}"]
}

fn expected_section(made: Cooperative, line: Line) -> Section? {
  if clauses_of(made, line).size == 1 { return none }
  piece = line.piece
  unit = match piece.clause.basis {
    :equal => " days"
    :area => " m² × days"
    :meter(_) => " {piece.clause.unit}".trim_end()
  }

  Section {
    title: "Piece {piece.nth + 1}, {clause_text(piece.clause)}",
    total: "{cents_text(piece.cents)} for {trimmed(line.whole, weight_places(line))}{unit}",
  }
}

fn expected_steps(made: Cooperative, line: Line) -> List<Text> {
  part = line.part
  flat = made.flats[line.flat].name
  places = weight_places(line)
  state = if line.member is none { "empty" } else { "lived in" }
  is_whole_flat = line.first == part.first and line.last == part.last
  amount = line.piece.cents
  var steps = expected_piece(made, line)
  steps.push("Days: Apartment {flat} was {state} {date_of(line.first)} – {date_of(line.last)}")
  steps.append(expected_weights(made, line))
  fraction = "{trimmed(line.weight, places)} / {trimmed(line.whole, places)}"
  steps.push("Fraction: {fraction} = {percent_text(line.weight, line.whole)}")
  steps.push("Exact share: {expected_product(amount, line.weight, line.whole, places)}")
  if not is_whole_flat and made.papers[line.paper].flat is none {
    product = expected_product(amount, line.flat_weight, line.whole, places)
    steps.push("All of {flat}: {product}, charged as {cents_text(line.flat_rounded.cents(amount))}")
  }

  steps.push("Rounding: {expected_rounding(amount, line, is_whole_flat)}")
  steps.push("Charged: {cents_text(line.cents)}")
  steps
}

// All that a page says of the whole paper and of this part, after its first note.
fn expected_notes(made: Cooperative, line: Line) -> List<Text> {
  paper = made.papers[line.paper]
  part = line.part
  rule = rule_text(clauses_of(made, line))
  var whole = "{cents_text(paper.cents)} for {date_of(paper.first)} – {date_of(paper.last)}"
  if paper.flat is some(at) {
    whole.add(", charged to apartment {made.flats[at].name} alone")
  } else if clauses_of(made, line).size == 1 {
    rules = model.parts(made, paper)
      .map(each => rule_text(made.topics[paper.topic].clauses_in(each.year)))
    whole.add(
      ", {if rules.all(each => each == rule) { "" } else { "in {part.year} " }}shared {rule}"
    )
  }

  if not paper.crosses_new_year() { return [whole] }
  dividing = model.dividing_clause(made, paper)
  places = if dividing is none { 0 } else { 3 }
  measure = dividing.map(clause => expected_use(clause, clauses_of(made, line))) else "days"
  var own = "The {part.year} part, {days_text(part.first, part.last, part.year)}, has "
    + "{trimmed(part.weight, places)} of the {trimmed(part.whole, places)} {measure}: "
    + "{expected_division(paper.cents, part.weight, part.whole, places, part.cents)}."
  if dividing is none and model.first_meter_clause(made, paper) is some(clause) {
    own.add(" It goes by days, since {expected_no_use(clause)} in the whole period.")
  }

  [whole, own]
}

fn expected_use(dividing: Clause, sharing: [Clause]) -> Text {
  :meter(at) = dividing.basis else panic("only a meter divides")
  unit = if dividing.unit.is_empty() { "" } else { "{dividing.unit} " }
  meter = if sharing.any(each => each.basis != :meter(at)) { "of {meter_names[at]} " } else { "" }
  users = dividing.group.map(group => "group {group_names[group]}") else "building"
  "{unit}{meter}that the {users} used"
}

fn expected_other_years(all: [Line], paper: generated.Paper, line: Line) -> Text {
  var others = List<Text>()
  for year in date_of(paper.first).year..=date_of(paper.last).year {
    if year == line.part.year { continue }
    found = all.first_where(each => each.paper == line.paper and each.part.year == year)
    others.push(
      "{found.map(each => cents_text(each.part.cents)) else "nothing was used"} in {year}"
    )
  }

  "Other years: {others.join("; ")}."
}

test "a charge's page works out the model's fraction, exact share and leftover cent" (seed: u64) {
  made = generated.of_each_kind(seed)
  ledger = Ledger(load(made.files(seed)))
  charges = all_charges(ledger.books)
  for at, line in model.lines(made) {
    paper = made.papers[line.paper]
    page = charge(ledger, charges[at])
    expect page.path == [
      payer_text(made, line.member),
      "{line.part.year}",
      made.topics[paper.topic].name,
      paper.number,
    ]
    expect page.notes[1..] == expected_notes(made, line)
    expect page.body is :steps(steps)
      and steps.map(step => "{step.label}: {step.text}") == expected_steps(made, line)
  }
}

test "an invoice's page lists the model's shares, and stars those with a leftover cent" (
  seed: u64,
) {
  made = generated.of_each_kind(seed)
  books = load(made.files(seed))
  all_lines = model.lines(made)
  for lines in all_lines.chunks_by(line => (line.paper, line.part.year)) {
    id = lines[0].paper
    part = lines[0].part
    page = sharers(books, id, part.year)
    :table(table) = page.body else panic("it's a table")
    expect table.rows.map(row => row.cells) == lines.map(
      line => [
        payer_text(made, line.member),
        made.flats[line.flat].name,
        days_text(line.first, line.last, part.year),
        fixed(line.weight, weight_places(line)),
        percent_text(line.weight, line.whole),
        cents_text(line.cents),
        if line.rounded.has_cent { "*" } else { "" },
      ].map(cell => Text(cell))
    )
    expect table.rows.map(row => row.link)
      == all_charges(books)
        .filter(
          each => each.invoice == id and books.invoices[id].parts[each.part].year() == part.year
        )
        .map(each => Place.charge(each))
    expect table.rows.map(row => row.section) == lines.map(line => expected_section(made, line))
    pieces = model.pieces(made, made.papers[id], part)
    (whole, all) = if pieces.size == 1 {
      (fixed(lines[0].whole, weight_places(lines[0])), "100.0000%")
    } else {
      (Text(), "")
    }

    expect table.totals == ["Total", "", "", whole, all, cents_text(part.cents), ""]
    var notes = expected_notes(made, lines[0])
    paper = made.papers[id]
    if paper.crosses_new_year() { notes.push(expected_other_years(all_lines, paper, lines[0])) }
    if pieces.size > 1 {
      notes.push("Pieces: {pieces.map(each => cents_text(each.cents)).join("; ")}.")
    }

    notes.append(expected_left_out(made, lines[0]))
    if lines.any(line => line.rounded.has_cent) {
      notes.push("A * marks a share that got a leftover cent.")
    }

    if lines.any(line => line.first > part.first) {
      notes.push(
        if paper.flat is none {
          "Leftover cents go first among the apartments, and then within each."
        } else {
          "It's divided by days among those who had the apartment."
        }
      )
    }

    expect page.notes[1..] == notes
  }
}

test "a year lists each of its invoices once, with that year's days and amount" (seed: u64) {
  made = generated.of_each_kind(seed)
  books = load(made.files(seed))
  all_lines = model.lines(made)
  for (id, part) in [2023, 2024, 2025, 2026, 2027].flat_map(
    year => model.parts_in(all_lines, year)
  ) {
    paper = made.papers[id]
    year = part.year
    :table(table) = invoices(books, year).body else panic("it's a table")
    expect table.rows.size == model.parts_in(all_lines, year).size
    expect table.rows.first_where(row => row.link == :invoice(id, year)) is some(row)
      and row.cells == [
        paper.number,
        paper.supplier,
        made.topics[paper.topic].name,
        days_text(part.first, part.last, year),
        cents_text(part.cents),
        if paper.crosses_new_year() { "part" } else { "" },
      ]
    kind = if paper.cents < 0 { "Credit note" } else { "Invoice" }
    expect sharers(books, id, year).notes[0]
      .starts_with("{kind} {paper.number} from {paper.supplier}")
  }
}
