// Writes what the pages should say, without the program's own display module.
import ./generated { Clause, Cooperative, date_of, group_names, meter_names }

// Writes a number that's counted in units of its last decimal place, as in 1,234.50.
pub fn fixed(units: Int, places: Int) -> Text {
  scale = 10.pow(places)
  whole = "{if units < 0 { "-" } else { "" }}{(units.abs() / scale).with_commas()}"
  if places == 0 { whole } else { "{whole}.{(units.abs() % scale).zero_pad(places)}" }
}

// The same with no more places than it needs.
pub fn trimmed(units: Int, places: Int) -> Text {
  if places > 0 and units % 10 == 0 {
    trimmed(units / 10, places - 1)
  } else {
    fixed(units, places)
  }
}

pub fn cents_text(cents: Int) -> Text { fixed(cents, 2) }

pub fn percent_text(part: Int, whole: Int) -> Text {
  "{fixed(Int((i128(part) * 2_000_000 + whole) / (i128(whole) * 2)), 4)}%"
}

const months = ["Jan", "Feb", "Mar", "Apr", "May", "Jun", "Jul", "Aug", "Sep", "Oct", "Nov", "Dec"]

pub fn days_text(first: Int, last: Int, page_year: Int) -> Text {
  ends: List<Int> = if first == last { [first] } else { [first, last] }
  ends
    .map(day => {
      date = date_of(day)
      year = if date.year == page_year { "" } else { " {date.year}" }
      "{date.day} {months[date.month - 1]}{year}"
    })
    .join("–")
}

pub fn payer_text(made: Cooperative, member: Int?) -> Text {
  if member is some(at) { made.members[at].name } else { "The cooperative" }
}

fn way_text(clause: Clause) -> Text {
  among = clause.group.map(at => " among {group_names[at]}") else ""
  match clause.basis {
    :equal => "equally{among}"
    :area => "by floor area{among}"
    :meter(at) => "by {meter_names[at]} used{among}"
  }
}

pub fn clause_text(clause: Clause) -> Text { "{trimmed(clause.percent, 2)}% {way_text(clause)}" }

// It's blank if there are no clauses.
pub fn rule_text(clauses: [Clause]) -> Text {
  if clauses.size == 1 { return way_text(clauses[0]) }
  var text = ""
  for at, clause in clauses {
    if at > 0 {
      text.add(if at == clauses.size - 1 { " and " } else { ", " })
    }

    text.add(clause_text(clause))
  }

  text
}

pub fn short_rule_text(clauses: [Clause]) -> Text {
  if clauses.size == 1 { return way_text(clauses[0]) }
  clauses
    .map(clause => {
      way = clause_text(Clause { ..clause, group: none }).replace("floor ", "").replace(" used", "")
      if clause.group is some(at) { "{way} ({group_names[at]})" } else { way }
    })
    .join(", ")
}
