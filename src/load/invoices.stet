// Reads invoices.csv, and adds each invoice to the books or says why it was refused.
part of load

// While all the invoices together stay below this, no total or difference of totals can overflow.
const max_turnover_cents = 1_000_000_000_000_000_000

// An invoice's period that touches more calendar years than this is likely to be a slip.
const max_years = 10

// A row of invoices.csv.
data ListedInvoice { details: Details, amount: Cents, period: Period }

fn add_invoices(edit books: Books, text: Str, apartment_ids: Ids, edit problems: List<Problem>) {
  var category_ids = Ids()
  for id, each in books.categories { category_ids[name_key(each.name)] = id }
  columns = Columns {
    needed: ["invoice", "supplier", "category", "from", "to", "amount"],
    optional: ["description", "apartment"],
  }

  var tally = Tally {}, needs = Needs {}
  _ = each_row("invoices.csv", text, columns, edit problems, row => {
    listed = read_invoice(row, books.apartments, apartment_ids, category_ids)
    tally.count(listed, row)
    books.add_invoice(listed.details, listed.amount, listed.period) catch refusal {
      needs.add(refusal.missing, row.line)
      if refusal.obstacle is some(obstacle) { fail row.problem(explain(obstacle, listed, books)) }
    }
  })

  problems.append(needs.problems(books.apartments))
  if books.invoices.is_empty() and problems.is_empty() {
    problems.push(Problem { file: "invoices.csv", line: 2, message: "there are no invoices" })
  }
}

fn read_invoice(
  row: Row,
  apartments: [Apartment],
  apartment_ids: Ids,
  category_ids: Ids,
) -> ListedInvoice {
  // This comes first, since such a comma also puts the later cells in the wrong columns.
  refuse_amount_cut_short(row)
  details = Details {
    number: row.text("invoice"),
    supplier: row.text("supplier"),
    description: row.optional_text("description"),
    category: look_up(category_ids, row, "category", "rules.csv"),
    apartment: if row.optional_text("apartment").is_empty() {
      none
    } else {
      some(apartments[look_up(apartment_ids, row, "apartment", "apartments.csv")].name)
    },
  }

  ListedInvoice { details, period: read_period(row), amount: row.number("amount", 2) }
}

// Nothing else would notice the rest of an amount in a description, or in a column of the clerk's
// own.
fn refuse_amount_cut_short(row: Row) {
  next = row.possible_spill("amount") else return
  if next != "description" and not is_clerks_own(next) { return }
  fail row.problem(
    "amount is \"{row.text("amount")}\" and the next cell is \"{row.text(next)}\", "
      + "so a comma may have cut it short. Write the amount like 1460.00"
  )
}

fn read_period(row: Row) -> Period {
  first = row.day("from")
  last = row.day("to")
  if last < first { fail row.problem("to is before from") }
  if date(last).year - date(first).year + 1 > max_years {
    fail row.problem("the period touches more than {max_years} calendar years. Check its dates")
  }

  Period { first, last }
}

// The suppliers and numbers of the rows so far, and the sum of their amounts without their signs.
type Tally { seen: Set<(Text, Text)> = Set(), turnover: Cents = 0 }

// Refuses an invoice that's listed twice, or that would make the turnover too large.
fn Tally.count(edit self, listed: ListedInvoice, row: Row) {
  Details { supplier, number, .. } = listed.details
  if not @seen.add((name_key(supplier), name_key(number))) {
    fail row.problem("invoice {number} from {supplier} is listed twice")
  }

  if listed.amount.abs() > max_turnover_cents - @turnover {
    fail row.problem("the invoices are too large to add up")
  }

  @turnover += listed.amount.abs()
}

// Each missing reading, with the line of the first invoice that needs it.
type Needs { first_lines: Map<MissingReading, Int> = Map() }

fn Needs.add(edit self, missing: [MissingReading], line: Int) {
  for each in missing { _ = @first_lines.get_or_insert(each, line) }
}

fn Needs.problems(self, apartments: [Apartment]) -> List<Problem> {
  @first_lines.map((missing, line) => Problem {
    file: "invoices.csv",
    line,
    message: "apartment {apartments[missing.apartment].name} needs a {missing.meter} "
      + "reading on {date(missing.day)}, the last day before it changed hands",
  })
}

fn explain(obstacle: Obstacle, listed: ListedInvoice, books: Books) -> Text {
  category = books.categories[listed.details.category]
  match obstacle {
    :before_first_rule =>
      "it starts on {date(listed.period.first)}, before the first rule for {category.name}"
    :unshared(unshared) => explain_unshared(unshared, books.apartments)
    :no_row_left(days) => explain_idle(days, listed.period, category, books.apartments)
  }
}

const nothing_used = "nothing was used in this period, so there's nothing to share it by"

// Names the part, unless its rule counted nothing in the rest of the period either.
fn explain_idle(part: Period, whole: Period, category: Category, apartments: [Apartment]) -> Text {
  rule = category.rule_in(part.last_year()) else panic("its rows were tried")
  if rule.rows.all(row => counted_nothing(row.measure, apartments, whole)) { return nothing_used }

  "nothing was used in {part}, so there's nothing to share its {part.last_year()} part by"
}

fn explain_unshared(unshared: Unshared, apartments: [Apartment]) -> Text {
  Unshared { reason, measure, period } = unshared
  match reason {
    :lacks_readings(at) => {
      :by_meter(meter) = measure.basis else panic("only a meter has readings")
      "apartment {apartments[at].name} needs a {meter} reading before {date(period.first)}, "
        + "and one on or after {date(period.last)}"
    }
    :nothing_used => nothing_used
    :too_large => "the areas or readings are too large to add up"
  }
}
