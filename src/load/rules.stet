// Reads rules.csv, and gathers its rows into each category's rules.
part of load

// A row of rules.csv. Its percentage can be any size until its rule's total has been checked.
data ListedRow {
  line: Int,
  category: Text,
  from_year: Int?,
  measure: Measure,
  percent: Int,
  unit: Text,
}

fn read_rules(text: Str, apartments: [Apartment], edit problems: List<Problem>) -> List<ListedRow> {
  groups = Map.of(apartments.flat_map(each => each.groups), group => (name_key(group), group))
  var listed = List<ListedRow>(), refused = List<Text>()
  columns = Columns {
    needed: ["category", "shared_by"],
    optional: ["unit", "percent", "among", "from_year"],
  }

  saw_every_row = each_row("rules.csv", text, columns, edit problems, row => {
    listed.push(read_rule_row(row, apartments, groups) catch problem {
      refused.push(name_key(row.optional_text("category")))
      fail problem
    })
  })

  // Without a refused row, its rule's total would be a false alarm. So its category's other rows
  // are left out, and all rows are if there's no telling which category that was.
  if not saw_every_row or refused.has("") { return [] }
  listed.filter(each => not refused.has(name_key(each.category)))
}

fn read_rule_row(row: Row, apartments: [Apartment], groups: Map<Text, Text>) -> ListedRow {
  ListedRow {
    line: row.line,
    category: row.text("category"),
    measure: Measure { basis: read_basis(row, apartments), among: read_among(row, groups) },
    percent: read_percent(row),
    from_year: if row.optional_text("from_year").is_empty() {
      none
    } else {
      some(row.year("from_year"))
    },
    unit: row.optional_text("unit"),
  }
}

fn read_basis(row: Row, apartments: [Apartment]) -> Basis {
  word = name_key(row.text("shared_by"))
  if word == "area" { return :by_area }
  if word == "equal" { return :equally }
  if apartments.any(apartment => apartment.meters.has(word)) { return :by_meter(word) }
  fail row.problem("shared_by is \"{word}\", which isn't area, equal or a meter in readings.csv")
}

// `groups` has each group's name, by its `name_key`.
fn read_among(row: Row, groups: Map<Text, Text>) -> Among {
  name = row.optional_text("among")
  if name.is_empty() { return :everyone }
  group = groups.get(name_key(name))
    else fail row.problem("among is \"{name}\", which isn't a group in apartments.csv")
  :group(group)
}

fn read_percent(row: Row) -> Int {
  if row.optional_text("percent").is_empty() { return hundred_percent }
  percent = row.number("percent", 2)
  if percent <= 0 { fail row.problem("percent has to be above 0") }
  percent
}

// A category has the name and the place of its earliest rule's first row. That way a later rule
// doesn't even rearrange an earlier bill, wherever it's listed.
fn gather_categories(listed: [ListedRow], edit problems: List<Problem>) -> List<Category> {
  by_category = listed
    .sorted_by(each => (each.from_year is not none, each.from_year else 0))
    .group_by(each => name_key(each.category))
  by_category.values().sorted_by(own => own[0].line).map(own => Category {
    name: own[0].category,
    rules: own.chunks_by(each => each.from_year).filter_map(rows => make_rule(rows, edit problems)),
  })
}

// Lists a problem instead, unless the rows total 100%.
fn make_rule(listed: [ListedRow], edit problems: List<Problem>) -> Rule? {
  first = listed[0]
  total = listed.sum(each => i128(each.percent))
  if total != hundred_percent {
    found = "{total / 100}.{Int(total % 100).zero_pad(2)}".without_trailing_zeros()
    since = first.from_year.map(year => " from {year}") else ""
    message = "the percentages of {first.category}{since} total {found}, and not 100"
    problems.push(Problem { file: "rules.csv", line: first.line, message })
    return none
  }

  rows =
    listed.map(each => RuleRow { measure: each.measure, percent: each.percent, unit: each.unit })

  // allow(slow-guard): it adds up each rule once more.
  Rule { rows, from_year: first.from_year }
}
