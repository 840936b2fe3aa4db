// How the bylaws say that a category is shared.
import ./sharing { Measure }

// Percentages count in hundredths.
pub const hundred_percent = 10_000
pub type Percent = Int where 0 < it <= hundred_percent

// `unit` is what the row's meter counts, and is empty if there's none.
pub data RuleRow { measure: Measure, percent: Percent = hundred_percent, unit: Text = "" }

// The rows are in the file's order, which settles ties.
pub data Rule { rows: List<RuleRow> } where rows.sum(row => row.percent) == hundred_percent

pub data Category { name: Text, rule: Rule }

pub fn Rule.first_meter_row(self) -> read RuleRow? {
  @rows.first_where(row => row.measure.basis is :by_meter(_))
}
