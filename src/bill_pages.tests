// These tests compare the bills of generated books with sums of the model's shares.
import ./generated { Cooperative, date_of }
import ./load { load }
import ./model
import ./records { all_payers }
import ./written {
  cents_text, clause_text, days_text, payer_text, percent_text, rule_text, trimmed,
}

// A generated cooperative, as the program has it and as the model does.
data Case { made: Cooperative, lines: List<model.Line>, ledger: Ledger }

fn case_for(seed: u64) -> Case {
  made = generated.of_each_kind(seed)
  Case { lines: model.lines(made), ledger: Ledger(load(made.files(seed))), made }
}

fn Case.member(self, payer: Payer) -> Int? {
  :household(id) = payer else return none
  @made.members.find_where(each => each.number == @ledger.books.households[id].member)
    else panic("every household is a member")
}

// With no topic, it returns the whole bill.
fn Case.billed(self, payer: Payer, year: Int, topic: Int? = none) -> List<model.Line> {
  @lines.filter(line => {
    paper = @made.papers[line.paper]
    line.member == @member(payer)
      and line.part.year == year
      and (topic is none or topic == paper.topic)
  })
}

fn Case.is_alone(self, line: model.Line) -> Bool { @made.papers[line.paper].flat is not none }

fn Case.has_invoices(self, year: Int) -> Bool { @lines.any(line => line.part.year == year) }

fn total(lines: [model.Line]) -> Int { lines.sum(line => line.cents) }

fn total_text(lines: [model.Line]) -> Text {
  if lines.is_empty() { "–" } else { cents_text(total(lines)) }
}

fn change_text(cents: Int) -> Text { "{if cents > 0 { "+" } else { "" }}{cents_text(cents)}" }

// The figures at the right of a row.
fn Case.figures(self, payer: Payer, year: Int, topic: Int? = none) -> List<Text> {
  before = @billed(payer, year - 1, topic)
  now = @billed(payer, year, topic)
  if not @has_invoices(year - 1) { return [total_text(now)] }
  change = if before.is_empty() and now.is_empty() {
    ""
  } else {
    change_text(total(now) - total(before))
  }

  [total_text(before), total_text(now), change]
}

// How a bill says that a topic was shared.
fn Case.reason(self, payer: Payer, year: Int, topic: Int) -> Text {
  now = @billed(payer, year, topic)
  lines = if now.is_empty() { @billed(payer, year - 1, topic) } else { now }
  var reasons = List<Text>()
  if lines.any(line => not @is_alone(line)) {
    reasons.push(written.short_rule_text(@made.topics[topic].clauses_in(year)))
  }

  if lines.any(line => @is_alone(line)) { reasons.push("apartment alone") }
  reasons.join(" + ")
}

fn headline(change: Int, year: Int) -> Text {
  if change > 0 { return "Up {cents_text(change)} on {year - 1}" }
  if change < 0 { return "Down {cents_text(-change)} on {year - 1}" }
  "The same as in {year - 1}"
}

fn table_on(page: Page) -> Table {
  :table(table) = page.body else panic("it's a table")
  table
}

test "each payer is listed once, with the total of its own shares" (seed: u64) {
  case = case_for(seed)
  expect case.ledger.years == [2023, 2024, 2025, 2026, 2027].filter(year => case.has_invoices(year))
  for year in case.ledger.years {
    rows = table_on(households(case.ledger, year)).rows
    expect rows.size == all_payers(case.ledger.books).size
    for payer in all_payers(case.ledger.books) {
      member = case.member(payer)
      number = member.map(at => case.made.members[at].number) else ""
      expect rows.first_where(row => row.link == :bill(payer, year)) is some(row)
        and row.cells[0] == payer_text(case.made, member)
        and row.cells[1] == number
        and row.cells[3..] == case.figures(payer, year)
    }
  }
}

test "a bill has each category that the payer shared, and names the one that led its change" (
  seed: u64,
) {
  case = case_for(seed)
  for year in case.ledger.years {
    for payer in all_payers(case.ledger.books) {
      page = bill(case.ledger, payer, year)
      table = table_on(page)
      topics = List
        .filled_by(case.made.topics.size, id => id)
        .filter(
          id => not case.billed(payer, year - 1, id).is_empty()
            or not case.billed(payer, year, id).is_empty()
        )
      expect table.rows.map(row => row.link) == topics.map(id => Place.category(payer, year, id))
      for at, id in topics {
        expect table.rows[at].cells[0] == case.made.topics[id].name
        expect table.rows[at].cells[1] == case.reason(payer, year, id)
        expect table.rows[at].cells[2..] == case.figures(payer, year, id)
      }

      expect table.totals[2..] == case.figures(payer, year)
      if case.billed(payer, year - 1).is_empty() or case.billed(payer, year).is_empty() {
        expect page.notes.size == 1
        continue
      }

      changes = topics.map(
        id => total(case.billed(payer, year, id)) - total(case.billed(payer, year - 1, id))
      )
      start = headline(changes.sum(), year)
      furthest = if changes.sum() > 0 { changes.max() } else { changes.min() }
      leader = try changes.find(try furthest)
      led_by = ", led by {case.made.topics[topics[leader]].name} ({change_text(changes[leader])})"
      expect page.notes[0] == if changes.sum() == 0 { "{start}." } else { "{start}{led_by}." }
    }
  }
}

test "a category has the payer's own shares, and is explained from both years' invoices" (
  seed: u64,
) {
  case = case_for(seed)
  for year in case.ledger.years {
    for payer in all_payers(case.ledger.books) {
      for id in 0..case.made.topics.size {
        page = category(case.ledger, payer, year, id)
        clauses = case.made.topics[id].clauses_in(year)
        billed = case.billed(payer, year, id)
        shared = billed.filter(line => not case.is_alone(line))
        alone = billed.filter(line => case.is_alone(line))
        lines = shared.sorted_by(line => (clauses.find(line.piece.clause) else 0, line.first))
          + alone.sorted_by(line => (line.flat, line.first))
        expect table_on(page).rows.map(row => Text(row.section?.title else ""))
          == lines.map(line => if case.is_alone(line) {
            "Charged to apartment {case.made.flats[line.flat].name} alone"
          } else if clauses.size > 1 {
            clause_text(line.piece.clause)
          } else if not alone.is_empty() {
            "Shared {rule_text(clauses)}"
          } else {
            Text()
          })

        expect table_on(page).rows.map(row => row.cells)
          == lines.map(line => category_row(case.made, line, year))
        expect table_on(page).totals.last() == total_text(lines)
        var rules = rule_notes(case.made.topics[id], year, shared.size, alone.size)
        if not case.has_invoices(year - 1) {
          expect page.notes == rules
          continue
        }

        // The wording of the causes has its own tests. This one is about the figures they're given.
        before = case.year_of(payer, year - 1, id)
        now = case.year_of(payer, year, id)
        rules[0].add(" {headline(now.charged - before.charged, year)}.")
        expect page.notes == rules + causes.explain(before, now)
      }
    }
  }
}

fn rule_notes(topic: generated.Topic, year: Int, shared: Int, alone: Int) -> List<Text> {
  now = rule_text(topic.clauses_in(year))
  before = rule_text(topic.clauses_in(year - 1))
  var earlier = List<Text>()
  if before != now and not before.is_empty() {
    earlier.push("In {year - 1} it was shared {before}.")
  }

  if alone == 0 { return ["Shared {now}."] + earlier }
  if shared > 0 {
    return ["Partly charged to the apartment alone, and otherwise shared {now}."] + earlier
  }

  if earlier.is_empty() { return ["Charged to the apartment alone."] }
  ["Charged to the apartment alone.", "The rest of {topic.name} is shared {now}.", earlier[0]]
}

fn category_row(made: Cooperative, line: model.Line, year: Int) -> List<Text> {
  paper = made.papers[line.paper]
  [
    paper.number,
    paper.supplier,
    made.flats[line.flat].name,
    days_text(line.first, line.last, year),
    "{if paper.crosses_new_year() { "part " } else { "" }}{cents_text(line.piece.cents)}",
    percent_text(line.weight, line.whole),
    cents_text(line.cents),
  ]
}

fn Case.year_of(self, payer: Payer, year: Int, topic: Int) -> causes.Year {
  parts = model.parts_in(@lines, year)
    .filter(((id, _)) => @made.papers[id].topic == topic and @made.papers[id].flat is none)
  alone = @billed(payer, year, topic).filter(line => @is_alone(line))
  causes.Year {
    building: parts.sum(((_, part)) => part.cents),
    charged: total(@billed(payer, year, topic)),
    alone: if alone.is_empty() { none } else { some(total(alone)) },
  }
}

test "a household is shown with its own apartments and dates" (seed: u64) {
  case = case_for(seed)
  for payer in all_payers(case.ledger.books) {
    member = case.member(payer) else continue
    var stays = List<(Int, Text)>()
    for flat in case.made.flats {
      for own in flat.tenancies.filter(each => each.member == member) {
        first = date_of(own.first)
        dates = own.last.map(last => "from {first} to {date_of(last)}") else "since {first}"
        stays.push((own.first, "{flat.name} ({trimmed(flat.area, 2)} m²) {dates}"))
      }
    }

    homes = stays.sorted().map(stay => stay.1).join(", and ")
    for year in case.ledger.years {
      expect bill(case.ledger, payer, year).notes.last()
        == "Member {case.made.members[member].number}, in {homes}."
      recent = case.made.flats.filter(flat => flat.tenancies.any(each => {
        each.member == member
          and date_of(each.first).year <= year
          and (each.last is not some(last) or date_of(last).year >= year - 1)
      }))

      rows = table_on(households(case.ledger, year)).rows
      expect rows.first_where(row => row.link == :bill(payer, year)) is some(row)
        and row.cells[2] == recent.map(flat => flat.name).join(", ")
    }
  }
}
