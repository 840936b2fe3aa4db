// The pages that lead down from the list of households.
import ./calendar { date }
import ./causes
import ./display { money, money_if_any, percent, short_period, signed_money }
import ./grid { Column }
import ./ledger { Charge, Ledger, total_of }
import ./occupancy { Payer }
import ./page { Page, Place, Row, Section, Table, without_accents }
import ./rules { Category }
import ./sharing { Cents }

// A total in some year, and in the year before it.
data Totals { before: Cents?, now: Cents? }

data Line { labels: List<Text>, totals: Totals, link: Place }

fn Totals.change(self) -> Cents { (@now else 0) - (@before else 0) }

// Builds a table whose rows each have some labels and then their totals. The year before is left
// out if the books don't have it, since everything would seem to have gone up.
fn comparison(ledger: Ledger, year: Int, label_columns: [Column], lines: [Line]) -> Table {
  compares = ledger.years.has(year - 1)
  var columns = copy label_columns
  columns[0].is_essential = true
  if compares {
    columns.push(Column { title: "{year - 1}", content: :number })
  }

  columns.push(Column { title: "{year}", content: :number, is_essential: true })
  if compares { columns.push(Column { title: "Change", content: :change }) }

  rows =
    lines.map(line => Row { cells: line.labels + line.totals.cells(compares), link: line.link })
  var labels = List.filled(label_columns.size, Text())
  labels[0] = "Total"
  Table(columns, rows, labels + sum_of(lines).cells(compares))
}

fn Totals.cells(self, compares: Bool) -> List<Text> {
  if not compares { return [money_if_any(@now)] }
  change = if @before is none and @now is none { "" } else { signed_money(@change()) }
  [money_if_any(@before), money_if_any(@now), change]
}

fn sum_of(lines: [Line]) -> Totals {
  Totals {
    before: total_of(lines.map(line => line.totals.before)),
    now: total_of(lines.map(line => line.totals.now)),
  }
}

pub fn households(ledger: Ledger, year: Int) -> Page {
  books = ledger.books
  homes = apartments_by_household(ledger, year)
  by_name = List
    .filled_by(books.households.size, id => id)
    .sorted_by(id => without_accents(books.households[id].name))
  var lines = List<Line>()
  for payer in by_name.map(id => Payer.household(id)) + [Payer.cooperative] {
    totals = Totals {
      before: ledger.bill_total(payer, year - 1),
      now: ledger.bill_total(payer, year),
    }

    labels: List<Text> = match payer {
      :household(id) => [
        books.households[id].name,
        books.households[id].member,
        homes[id].join(", "),
      ]
      :cooperative => [books.payer_name(payer), "", "empty ones"]
    }

    lines.push(Line { labels, totals, link: :bill(payer, year) })
  }

  columns = ["Household", "Member", "Apartment"].map(title => Column { title, content: :name })
  Page { path: ["Households {year}"], body: :table(comparison(ledger, year, columns, lines)) }
}

// Returns the names of the apartments that each household had in the two years that are compared.
fn apartments_by_household(ledger: Ledger, year: Int) -> List<List<Text>> {
  var homes = List.filled(ledger.books.households.size, List<Text>())
  for at, occupancy in ledger.books.occupancies {
    for stay in occupancy.stays {
      had_left = stay.moved_out is some(last) and date(last).year < year - 1
      if not had_left and date(stay.moved_in).year <= year {
        homes[stay.household].push_unique(ledger.books.apartments[at].name)
      }
    }
  }

  homes
}

pub fn bill(ledger: Ledger, payer: Payer, year: Int) -> Page {
  var lines = List<Line>(), has_alone = false
  for id, each in ledger.books.categories {
    totals = category_totals(ledger, payer, year, id)
    if totals.before is none and totals.now is none { continue }
    rule = each.rule_in(year) else panic("there's a rule from a category's first charge on")
    charged_in = if totals.now is none { year - 1 } else { year }
    alone = alone_among(ledger, ledger.charges(payer, charged_in, id))
    if alone is not :no_charge { has_alone = true }
    reason: Text = match alone {
      :no_charge => display.short_rule(rule)
      :some_charges => "{display.short_rule(rule)} + apartment alone"
      :all_charges => "apartment alone"
    }

    lines.push(Line { labels: [each.name, reason], totals, link: :category(payer, year, id) })
  }

  // A brief reason is known by its first words, but longer ones have to be read to their end.
  wraps = ledger.books.categories.any(each => display.needs_room(each, has_alone))
  columns = [
    Column { title: "Category", content: :name },
    Column { title: "Shared", content: if wraps { :phrase } else { :name } },
  ]
  var notes: List<Text> = [describe_payer(ledger, payer)]
  if explain_bill(lines, year) is some(reason) { notes.insert(0, reason) }
  Page {
    path: [ledger.books.payer_name(payer), "{year}"],
    notes,
    body: :table(comparison(ledger, year, columns, lines)),
  }
}

// Names the category that did most to move the bill the way that it went. It's none unless there's
// a bill in both years.
fn explain_bill(lines: [Line], year: Int) -> Text? {
  total = sum_of(lines)
  if total.before is none or total.now is none { return none }
  headline = causes.headline(total.change(), year - 1)
  if total.change() == 0 { return "{headline}." }
  main = try lines.max_by(line => line.totals.change() * total.change().sign())
  "{headline}, led by {main.labels[0]} ({signed_money(main.totals.change())})."
}

fn category_totals(ledger: Ledger, payer: Payer, year: Int, id: Size) -> Totals {
  Totals {
    before: ledger.category_total(payer, year - 1, id),
    now: ledger.category_total(payer, year, id),
  }
}

fn describe_payer(ledger: Ledger, payer: Payer) -> Text {
  :household(id) = payer else return "The cooperative pays for the days when an apartment is empty."
  var stays = List<(Int, Text)>()
  for at, apartment in ledger.books.apartments {
    for stay in ledger.books.occupancies[at].stays.filter(each => each.household == id) {
      dates = if stay.moved_out is some(last) {
        "from {date(stay.moved_in)} to {date(last)}"
      } else {
        "since {date(stay.moved_in)}"
      }

      stays.push((stay.moved_in, "{apartment.name} ({display.area(apartment.area)} m²) {dates}"))
    }
  }

  homes = stays.sorted().map(((_, words)) => words).join(", and ")
  "Member {ledger.books.households[id].member}, in {homes}."
}

// How many of a payer's charges in a category are to one apartment alone.
type Alone = no_charge | some_charges | all_charges

fn alone_among(ledger: Ledger, charges: [Charge]) -> Alone {
  count = charges.count(charge => ledger.charged_to(charge) is not none)
  if count == 0 { :no_charge } else if count < charges.size { :some_charges } else { :all_charges }
}

pub fn category(ledger: Ledger, payer: Payer, year: Int, id: Size) -> Page {
  books = ledger.books
  charges = ledger.charges(payer, year, id)
  alone = alone_among(ledger, charges)
  has_pieces = alone is not :all_charges
    and books.categories[id].rule_in(year) is some(rule)
    and rule.rows.size > 1

  var rows = shared_rows(ledger, charges, alone)
  if alone is not :no_charge { rows.append(alone_rows(ledger, charges)) }
  columns = [
    Column { title: "Invoice", content: :name, is_essential: true },
    Column { title: "Supplier", content: :name },
    Column { title: "Apt", content: :name },
    Column { title: "Days", content: :dates },
    Column { title: if has_pieces { "Piece" } else { "Amount" }, content: :number },
    Column { title: "Fraction", content: :number },
    Column { title: "Charged", content: :number, is_essential: true },
  ]
  total = money_if_any(ledger.category_total(payer, year, id))

  // The causes of a change tell of the year before's charges too.
  tells_of_alone = alone is not :no_charge or ledger.alone_total(payer, year - 1, id) is not none
  Page {
    path: [books.payer_name(payer), "{year}", books.categories[id].name],
    notes: explain_category(ledger, payer, year, id, alone),
    notes_can_grow: display.needs_room(books.categories[id], tells_of_alone),
    body: :table(Table(columns, rows, ["Total", "", "", "", "", "", total])),
  }
}

// The rows of the invoices that are shared, in order of their rule's rows and then of their days.
fn shared_rows(ledger: Ledger, charges: [Charge], alone: Alone) -> List<Row> {
  var shared = charges.filter(charge => ledger.charged_to(charge) is none)
  shared.sort_by(charge => (place_in_rule(ledger, charge), ledger.share(charge).period.first))
  shared.map(charge => charge_row(ledger, charge, shared_section(ledger, charge, alone)))
}

fn place_in_rule(ledger: Ledger, charge: Charge) -> Size {
  ledger.part(charge).rule.rows.find(ledger.piece(charge).row) else panic("it's a row of that rule")
}

// Each piece has a title. A rule of one row needs one only above charges to the apartment alone.
fn shared_section(ledger: Ledger, charge: Charge, alone: Alone) -> Section? {
  rule = ledger.part(charge).rule
  if rule.rows.size > 1 {
    return Section { title: display.rule_row(ledger.piece(charge).row) }
  }

  if alone is :no_charge { none } else { Section { title: "Shared {display.rule(rule)}" } }
}

// The rows of the invoices that are charged to one apartment, under a title for each apartment.
fn alone_rows(ledger: Ledger, charges: [Charge]) -> List<Row> {
  charges
    .filter(charge => ledger.charged_to(charge) is not none)
    .sorted_by(charge => (charge.apartment, ledger.share(charge).period.first))
    .map(charge => {
      title = "Charged {display.alone(ledger.books.apartments[charge.apartment].name)}"
      charge_row(ledger, charge, Section { title })
    })
}

fn charge_row(ledger: Ledger, charge: Charge, take section: Section?) -> Row {
  invoice = ledger.books.invoices[charge.invoice]
  piece = ledger.piece(charge)
  share = ledger.share(charge)
  mark = display.part_mark(invoice)
  cells: List<Text> = [
    invoice.details.number,
    invoice.details.supplier,
    ledger.books.apartments[charge.apartment].name,
    short_period(share.period),
    if mark.is_empty() { money(piece.cost.amount) } else { "{mark} {money(piece.cost.amount)}" },
    percent(share.weight, piece.split.whole),
    money(share.cents),
  ]
  Row { cells, link: :charge(charge), section }
}

// Gives the year's rule, and then the year before's if that differs. A page with no shared invoice
// has them only for that difference, which may be why it has none.
fn describe_rules(category: Category, year: Int, alone: Alone) -> List<Text> {
  rule = category.rule_in(year) else return ["There's no rule for {year}."]
  var notes: List<Text> = [
    match alone {
      :no_charge => "Shared {display.rule(rule)}."
      :some_charges =>
        "Partly charged to the apartment alone, and otherwise shared {display.rule(rule)}."
      :all_charges => "Charged to the apartment alone."
    },
  ]
  if category.rule_in(year - 1) is some(earlier) and not earlier.shares_like(rule) {
    if alone is :all_charges {
      notes.push("The rest of {category.name} is shared {display.rule(rule)}.")
    }

    notes.push("In {year - 1} it was shared {display.rule(earlier)}.")
  }

  notes
}

fn explain_category(ledger: Ledger, payer: Payer, year: Int, id: Size, alone: Alone) -> List<Text> {
  var notes = describe_rules(ledger.books.categories[id], year, alone)
  if not ledger.years.has(year - 1) { return notes }
  before = category_year(ledger, payer, year - 1, id)
  now = category_year(ledger, payer, year, id)
  notes[0].add(" {causes.headline(now.charged - before.charged, year - 1)}.")
  notes + causes.explain(before, now)
}

fn category_year(ledger: Ledger, payer: Payer, year: Int, id: Size) -> causes.Year {
  causes.Year {
    building: ledger.building_total(year, id) else 0,
    charged: ledger.category_total(payer, year, id) else 0,
    alone: ledger.alone_total(payer, year, id),
  }
}
