// Builds the books from the clerk's five files, or lists what's wrong with them.
import unicode { name_key }
import ./books { Books, Category, Heading, Household, Invoice }
import ./calendar { Period, date }
import ./meter { Meter, Reading }
import ./occupancy { Occupancy, Stay }
import ./sharing { Apartment, Area, Cost, Rule, Unshareable }
import ./sheet { Problem, Row, each_row }

// While all the invoices together stay below this, no total or difference of totals can overflow.
const max_turnover_cents = 1_000_000_000_000_000_000

// The text of each file.
pub data Files { apartments: Text, moves: Text, readings: Text, rules: Text, invoices: Text }

pub data Rejected { problems: List<Problem> }

pub fn load(files: Files) -> Books {
  // A row that was refused would cause false alarms in the rows that rely on it, so it stops after
  // each stage that has a problem.
  var books = Books {}, problems = List<Problem>()
  apartment_ids = add_apartments(edit books, files.apartments, edit problems)
  reject_if_any(problems)
  add_moves(edit books, files.moves, apartment_ids, edit problems)
  add_readings(edit books, files.readings, apartment_ids, edit problems)
  reject_if_any(problems)
  category_ids = add_rules(edit books, files.rules, edit problems)
  reject_if_any(problems)
  add_invoices(edit books, files.invoices, category_ids, edit problems)
  reject_if_any(problems)
  books
}

fn reject_if_any(problems: [Problem]) {
  if not problems.is_empty() {
    fail Rejected { problems: problems.sorted_by(each => (each.file[..], each.line)) }
  }
}

// The position of each record, by the `name_key` of its name.
type Ids = Map<Text, Size>

fn look_up(ids: Ids, row: Row, column: Str, file: Str) -> Size {
  name = row.text(column)
  ids.get(name_key(name)) else fail row.problem("{column} {name} isn't in {file}")
}

fn add_apartments(edit books: Books, text: Str, edit problems: List<Problem>) -> Ids {
  var ids = Ids()
  each_row("apartments.csv", text, ["apartment", "area"], edit problems, row => {
    name = row.text("apartment")
    area = Area.of(row.number("area", 2))
      else fail row.problem("area has to be above 0 and below 100 million")
    if ids.has(name_key(name)) { fail row.problem("apartment {name} is listed twice") }
    ids[name_key(name)] = books.apartments.size
    books.apartments.push(Apartment { name, area })
    books.occupancies.push(Occupancy.new())
  })

  ids
}

data Move { line: Int, apartment: Size, stay: Stay }

fn add_moves(edit books: Books, text: Str, apartment_ids: Ids, edit problems: List<Problem>) {
  file = "moves.csv"
  var ids = Ids(), moves = List<Move>()
  each_row(
    file,
    text,
    ["member", "name", "apartment", "moved_in", "moved_out"],
    edit problems,
    row => {
      household = find_or_add_household(edit books.households, edit ids, row)
      apartment = look_up(apartment_ids, row, "apartment", "apartments.csv")
      moved_in = row.day("moved_in")
      moved_out = if row.optional_text("moved_out").is_empty() {
        none
      } else {
        some(row.day("moved_out"))
      }

      if moved_out is some(last) and last < moved_in {
        fail row.problem("moved_out is before moved_in")
      }

      moves.push(Move { line: row.line, apartment, stay: Stay { household, moved_in, moved_out } })
    },
  )

  for move in moves.sorted_by(each => each.stay.moved_in) {
    books.occupancies[move.apartment].add(move.stay) catch overlap {
      other = books.households[overlap.earlier.household].name
      apartment = books.apartments[move.apartment].name
      message = "{other} still has apartment {apartment} on {date(move.stay.moved_in)}"
      problems.push(Problem { file, line: move.line, message })
    }
  }
}

fn find_or_add_household(edit households: List<Household>, edit ids: Ids, row: Row) -> Size {
  member = row.text("member")
  name = row.text("name")
  id = ids.get_or_insert(name_key(member), households.size)
  if id == households.size { households.push(Household { member, name }) }
  if name_key(households[id].name) != name_key(name) {
    fail row.problem("member {member} is named {households[id].name} in an earlier row")
  }

  id
}

data ListedReading { line: Int, apartment: Size, meter: Text, reading: Reading }

fn add_readings(edit books: Books, text: Str, apartment_ids: Ids, edit problems: List<Problem>) {
  file = "readings.csv"
  var listed = List<ListedReading>()
  each_row(file, text, ["apartment", "meter", "date", "reading"], edit problems, row => {
    apartment = look_up(apartment_ids, row, "apartment", "apartments.csv")
    meter = name_key(row.text("meter"))
    day = row.day("date")
    level = Size.of(row.number("reading", 3)) else fail row.problem("reading is negative")
    listed.push(ListedReading { line: row.line, apartment, meter, reading: Reading { day, level } })
  })

  listed.sort_by_int(each => each.reading.day)
  for each in listed {
    edit meter = books.apartments[each.apartment].meters.get_or_insert(each.meter, Meter.new())
    meter.add(each.reading) catch conflict {
      message = match conflict {
        :same_day => "this meter has two readings on {date(each.reading.day)}"
        :runs_backward(earlier) => "reading is lower than this meter's on {date(earlier.day)}"
      }

      problems.push(Problem { file, line: each.line, message })
    }
  }
}

fn add_rules(edit books: Books, text: Str, edit problems: List<Problem>) -> Ids {
  var ids = Ids()
  each_row("rules.csv", text, ["category", "shared_by"], edit problems, row => {
    name = row.text("category")
    rule = read_rule(row, books.apartments)
    if ids.has(name_key(name)) { fail row.problem("category {name} is listed twice") }
    ids[name_key(name)] = books.categories.size
    books.categories.push(Category { name, rule, unit: row.optional_text("unit") })
  })

  ids
}

fn read_rule(row: Row, apartments: [Apartment]) -> Rule {
  word = name_key(row.text("shared_by"))
  if word == "area" { return :by_area }
  if word == "equal" { return :equally }
  if apartments.any(apartment => apartment.meters.has(word)) { return :by_meter(word) }
  fail row.problem("shared_by is \"{word}\", which isn't area, equal or a meter in readings.csv")
}

fn add_invoices(edit books: Books, text: Str, category_ids: Ids, edit problems: List<Problem>) {
  columns = ["invoice", "supplier", "category", "from", "to", "amount"]
  var seen = Set<(Text, Text)>(), turnover = 0
  each_row("invoices.csv", text, columns, edit problems, row => {
    heading = Heading {
      number: row.text("invoice"),
      supplier: row.text("supplier"),
      description: row.optional_text("description"),
      category: look_up(category_ids, row, "category", "rules.csv"),
    }

    cost = read_cost(row, books.categories[heading.category].rule)
    if not seen.add((name_key(heading.supplier), name_key(heading.number))) {
      fail row.problem("invoice {heading.number} from {heading.supplier} is listed twice")
    }

    if cost.amount.abs() > max_turnover_cents - turnover {
      fail row.problem("the invoices are too large to add up")
    }

    turnover += cost.amount.abs()
    invoice = Invoice.new(heading, cost, books) catch reason {
      fail row.problem(explain(reason, cost, books.apartments))
    }

    books.invoices.push(invoice)
  })

  if books.invoices.is_empty() and problems.is_empty() {
    problems.push(Problem { file: "invoices.csv", line: 2, message: "there are no invoices" })
  }
}

fn read_cost(row: Row, rule: Rule) -> Cost {
  first = row.day("from")
  last = row.day("to")
  if last < first { fail row.problem("to is before from") }
  Cost { amount: row.number("amount", 2), period: Period { first, last }, rule }
}

fn explain(reason: Unshareable, cost: Cost, apartments: [Apartment]) -> Text {
  match reason {
    :lacks_readings(at) => {
      :by_meter(meter) = cost.rule else panic("only a meter has readings")
      "apartment {apartments[at].name} needs a {meter} reading before {date(cost.period.first)}, "
        + "and one on or after {date(cost.period.last)}"
    }
    :nothing_used => "nothing was used in this period, so there's nothing to share it by"
    :too_large => "the areas or readings are too large to add up"
  }
}
