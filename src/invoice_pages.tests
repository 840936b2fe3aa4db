// These tests compare all that the pages say of generated books with what the model works out.
import ./generated { Cooperative, Mark, date_of }
import ./load { load }
import ./model { Line }
import ./page { Place }
import ./written { cents_text, days_text, fixed, payer_text, percent_text, trimmed }

// The charges, in the order of the model's lines.
fn all_charges(books: Books) -> List<Charge> {
  var charges = List<Charge>()
  for id, invoice in books.invoices {
    for which, part in invoice.parts {
      for nth, piece in part.pieces {
        for apartment, portion in piece.split.portions {
          for share in 0..portion.shares.size {
            charges.push(Charge { invoice: id, part: which, piece: nth, apartment, share })
          }
        }
      }
    }
  }

  charges
}

fn weight_places(line: Line) -> Int {
  match line.piece.clause.basis {
    :equal => 0
    :area => 2
    :meter(_) => 3
  }
}

fn expected_level(marks: [Mark], day: Int) -> Text {
  (before, after) = model.marks_around(marks, day)
  level = trimmed(model.level(marks, day), 3)
  if before == after { return "{level}, read on {date_of(day)}" }
  "{level}, estimated for {date_of(day)} between the readings of {trimmed(before.level, 3)} on "
    + "{date_of(before.day)} and {trimmed(after.level, 3)} on {date_of(after.day)}"
}

fn counted(count: Int, noun: Str) -> Text {
  "{fixed(count, 0)} {noun}{if count == 1 { "" } else { "s" }}"
}

fn expected_weights(made: Cooperative, line: Line) -> List<Text> {
  flat = made.flats[line.flat]
  own_days = counted(line.last - line.first + 1, "day")
  all_days = counted(line.part.last - line.part.first + 1, "day")
  own = trimmed(line.weight, weight_places(line))
  whole = trimmed(line.whole, weight_places(line))
  match line.piece.clause.basis {
    :equal => [
      "This share: {own_days}",
      "Whole building: {counted(made.flats.size, "apartment")} × {all_days} = {whole}",
    ]
    :area => [
      "This share: {trimmed(flat.area, 2)} m² × {own_days} = {own}",
      "Whole building: {trimmed(made.flats.sum(each => each.area), 2)} m² × {all_days} = {whole}",
    ]
    :meter(at) => [
      "Meter before: {expected_level(flat.meters[at], line.first - 1)}",
      "Meter after: {expected_level(flat.meters[at], line.last)}",
      "This share: {own} {line.piece.clause.unit}".trim(),
      "Whole building: {whole} {line.piece.clause.unit}".trim(),
    ]
  }
}

// Does long division, to the cent if that's exact, and otherwise up to four places further.
fn expected_product(amount: Int, weight: Int, whole: Int, places: Int) -> Text {
  exact = i128(amount.abs()) * weight
  var digits = cents_text(Int(exact / whole)), rest = exact % whole
  for _ in 0..4 {
    if rest == 0 { break }
    digits.add("{rest * 10 / whole}")
    rest = rest * 10 % whole
  }

  sign = if amount < 0 and exact > 0 { "-" } else { "" }
  fraction = "{trimmed(weight, places)} / {trimmed(whole, places)}"
  "{cents_text(amount)} × {fraction} = {sign}{digits}{if rest == 0 { "" } else { "…" }}"
}

fn expected_rounding(amount: Int, line: Line, is_whole_flat: Bool) -> Text {
  if i128(line.cents) * line.whole == i128(amount) * line.weight { return "None is needed." }
  round = if is_whole_flat { line.flat_rounded } else { line.rounded }
  among = if is_whole_flat { "the apartments" } else { "this apartment's shares" }
  start = "In whole cents it's {cents_text(round.whole_cents * amount.sign())}."
  if round.left_over == 0 { return "{start} No cent was left over among {among}." }
  outcome = if round.has_cent { "one" } else { "none" }
  "{start} That leaves {counted(round.left_over, "cent")} over among {among}, for the largest "
    + "remainders, or the first of equal ones. This share got {outcome}."
}

fn expected_steps(made: Cooperative, line: Line) -> List<Text> {
  part = line.part
  flat = made.flats[line.flat].name
  places = weight_places(line)
  state = if line.member is none { "empty" } else { "lived in" }
  is_whole_flat = line.first == part.first and line.last == part.last
  var steps: List<Text> = [
    "Days: Apartment {flat} was {state} {date_of(line.first)} – {date_of(line.last)}",
  ]
  steps.append(expected_weights(made, line))
  fraction = "{trimmed(line.weight, places)} / {trimmed(line.whole, places)}"
  steps.push("Fraction: {fraction} = {percent_text(line.weight, line.whole)}")
  steps.push("Exact share: {expected_product(part.cents, line.weight, line.whole, places)}")
  if not is_whole_flat {
    product = expected_product(part.cents, line.flat_weight, line.whole, places)
    steps.push(
      "All of {flat}: {product}, charged as {cents_text(line.flat_rounded.cents(part.cents))}"
    )
  }

  steps.push("Rounding: {expected_rounding(part.cents, line, is_whole_flat)}")
  steps.push("Charged: {cents_text(line.cents)}")
  steps
}

// All that a page says of the whole paper and of this part, after its heading.
fn expected_notes(made: Cooperative, line: Line) -> List<Text> {
  paper = made.papers[line.paper]
  part = line.part
  topic = line.piece.clause
  rule = match topic.basis {
    :equal => "equally"
    :area => "by floor area"
    :meter(at) => "by {generated.meter_names[at]} used"
  }

  whole =
    "{cents_text(paper.cents)} for {date_of(paper.first)} – {date_of(paper.last)}, shared {rule}"
  if not paper.crosses_new_year() { return [whole] }
  places = if topic.basis is :meter(_) { 3 } else { 0 }
  unit = if topic.unit.is_empty() { "" } else { "{topic.unit} " }
  measure = if topic.basis is :meter(_) { "{unit}that the building used" } else { "days" }
  exact = i128(paper.cents) * part.weight
  ending = if exact % part.whole == 0 {
    ""
  } else if exact / part.whole == part.cents {
    ", or {cents_text(part.cents)} in whole cents"
  } else {
    ", or {cents_text(part.cents)} with a leftover cent"
  }

  own = "The {part.year} part, {days_text(part.first, part.last, part.year)}, has "
    + "{trimmed(part.weight, places)} of the {trimmed(part.whole, places)} {measure}: "
    + "{expected_product(paper.cents, part.weight, part.whole, places)}{ending}."
  [whole, own]
}

fn expected_other_years(all: [Line], paper: generated.Paper, line: Line) -> Text {
  var others = List<Text>()
  for year in date_of(paper.first).year..=date_of(paper.last).year {
    if year == line.part.year { continue }
    found = all.first_where(each => each.paper == line.paper and each.part.year == year)
    others.push(
      "{found.map(each => cents_text(each.part.cents)) else "nothing was used"} in {year}"
    )
  }

  "Other years: {others.join("; ")}."
}

test "a charge's page works out the model's fraction, exact share and leftover cent" (seed: u64) {
  made = generated.cooperative(seed)
  ledger = Ledger(load(made.files(seed)))
  charges = all_charges(ledger.books)
  for at, line in model.lines(made) {
    paper = made.papers[line.paper]
    page = charge(ledger, charges[at])
    expect page.path == [
      payer_text(made, line.member),
      "{line.part.year}",
      made.topics[paper.topic].name,
      paper.number,
    ]
    expect page.notes[1..] == expected_notes(made, line)
    expect page.body is :steps(steps)
      and steps.map(step => "{step.label}: {step.text}") == expected_steps(made, line)
  }
}

test "an invoice's page lists the model's shares, and stars those with a leftover cent" (
  seed: u64,
) {
  made = generated.cooperative(seed)
  books = load(made.files(seed))
  all_lines = model.lines(made)
  for lines in all_lines.chunks_by(line => (line.paper, line.part.year)) {
    id = lines[0].paper
    part = lines[0].part
    places = weight_places(lines[0])
    page = sharers(books, id, part.year)
    :table(table) = page.body else panic("it's a table")
    expect table.rows.map(row => row.cells) == lines.map(
      line => [
        payer_text(made, line.member),
        made.flats[line.flat].name,
        days_text(line.first, line.last, part.year),
        fixed(line.weight, places),
        percent_text(line.weight, line.whole),
        cents_text(line.cents),
        if line.rounded.has_cent { "*" } else { "" },
      ].map(cell => Text(cell))
    )
    expect table.rows.map(row => row.link)
      == all_charges(books)
        .filter(
          each => each.invoice == id and books.invoices[id].parts[each.part].year() == part.year
        )
        .map(each => Place.charge(each))
    expect table.totals
      == ["Total", "", "", fixed(lines[0].whole, places), "100.0000%", cents_text(part.cents), ""]
    var notes = expected_notes(made, lines[0])
    paper = made.papers[id]
    if paper.crosses_new_year() { notes.push(expected_other_years(all_lines, paper, lines[0])) }
    if lines.any(line => line.rounded.has_cent) {
      notes.push("A * marks a share that got a leftover cent.")
    }

    if lines.size > made.flats.size {
      notes.push("Leftover cents go first among the apartments, and then within each.")
    }

    expect page.notes[1..] == notes
  }
}

test "a year lists each of its invoices once, with that year's days and amount" (seed: u64) {
  made = generated.cooperative(seed)
  books = load(made.files(seed))
  all_lines = model.lines(made)
  for (id, part) in [2023, 2024, 2025, 2026, 2027].flat_map(
    year => model.parts_in(all_lines, year)
  ) {
    paper = made.papers[id]
    year = part.year
    :table(table) = invoices(books, year).body else panic("it's a table")
    expect table.rows.size == model.parts_in(all_lines, year).size
    expect table.rows.first_where(row => row.link == :invoice(id, year)) is some(row)
      and row.cells == [
        paper.number,
        paper.supplier,
        made.topics[paper.topic].name,
        days_text(part.first, part.last, year),
        cents_text(part.cents),
        if paper.crosses_new_year() { "part" } else { "" },
      ]
    kind = if paper.cents < 0 { "Credit note" } else { "Invoice" }
    expect sharers(books, id, year).notes[0]
      .starts_with("{kind} {paper.number} from {paper.supplier}")
  }
}
