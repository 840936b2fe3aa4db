// Reads apartments.csv.
part of load

// The apartment on this line is in this group.
data Membership { line: Int, group: Text }

fn read_apartments(
  text: Str,
  edit problems: List<Problem>,
) -> (List<Apartment>, Ids, List<Membership>) {
  var apartments = List<Apartment>(), ids = Ids(), memberships = List<Membership>()
  var spellings = Map<Text, Text>()
  columns = Columns { needed: ["apartment", "area"], optional: ["groups"] }
  _ = each_row("apartments.csv", text, columns, edit problems, row => {
    name = row.text("apartment")
    area = Area.of(row.number("area", 2))
      else fail row.problem("area has to be above 0 and below 100 million")
    if ids.has(name_key(name)) { fail row.problem("apartment {name} is listed twice") }
    ids[name_key(name)] = apartments.size
    groups = read_groups(row, edit spellings)
    memberships.append(groups.map(group => Membership { line: row.line, group }))
    apartments.push(Apartment { name, area, groups })
  })

  (apartments, ids, memberships)
}

// Each group keeps its first spelling, so that from here on its name can be compared as it is.
fn read_groups(row: Row, edit spellings: Map<Text, Text>) -> List<Text> {
  cell = row.optional_text("groups")
  if cell.is_empty() { return [] }
  var groups = List<Text>()
  for written in cell.split('+') {
    name = written.trim()
    if name.is_empty() {
      fail row.problem("groups has a + without a name on each side")
    }

    groups.push_unique(spellings.get_or_insert(name_key(name), name))
  }

  groups
}

// A group that no rule names may be a slip for one that a rule does, which would spare its
// apartment a cost.
fn refuse_unused_groups(
  memberships: [Membership],
  measures: [Measure],
  edit problems: List<Problem>,
) {
  named = Set.of(measures.filter_map(measure => measure.group()))
  for each in memberships {
    if named.has(each.group) { continue }
    message = "group {each.group} isn't the among of any row in rules.csv"
    problems.push(Problem { file: "apartments.csv", line: each.line, message })
  }
}
