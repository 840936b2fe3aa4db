// How the bylaws say that a category is shared.
import ./sharing { Measure }

// Percentages count in hundredths.
pub const hundred_percent = 10_000
pub type Percent = Int where 0 < it <= hundred_percent

// `unit` is what the row's meter counts, and is empty if there's none.
pub data RuleRow { measure: Measure, percent: Percent = hundred_percent, unit: Text = "" }

// The rows are in the file's order, which settles ties. With no `from_year`, it applies from the
// beginning.
pub data Rule { rows: List<RuleRow>, from_year: Int? = none }
  where rows.sum(row => row.percent) == hundred_percent

// The rules are in order of their years, and no two begin together.
pub data Category { name: Text, rules: List<Rule> }
  where every j in 0..rules.size {
    every i in 0..j { rules[i].begins_before(rules[j]) }
  }

pub fn Rule.has_begun_by(self, year: Int) -> Bool { @from_year is not some(first) or first <= year }

pub fn Rule.begins_before(self, other: Rule) -> Bool {
  other.from_year is some(later) and (@from_year is not some(first) or first < later)
}

// It's none before the category's first rule.
pub fn Category.rule_in(self, year: Int) -> read Rule? {
  claim (result is none) == @rules.all(rule => not rule.has_begun_by(year))

  // A rule applies in its from_year, and never before it.
  claim every rule in @rules {
    if rule.from_year == year { result == rule }
  }

  claim if result is some(rule) and rule.from_year is some(first) { first <= year }

  // A rule applies until the next one begins.
  claim if result is some(rule) {
    @rules.has(rule) and rule.has_begun_by(year) and every other in @rules {
      if other.has_begun_by(year) { other == rule or other.begins_before(rule) }
    }
  }

  @rules.last_where(rule => rule.has_begun_by(year))
}

// Returns what shares an invoice of this category in that year. If it's charged to one `apartment`,
// the category's rule only has to exist, and those who had the apartment pay by their days.
pub fn Category.rule_for(self, apartment: Text?, year: Int) -> Rule? {
  claim (result is none) == (@rule_in(year) is none)
  claim if apartment is none { result == @rule_in(year) }
  claim if apartment is some(name) and result is some(own) {
    own.rows is [row] and row.measure.basis is :equally and row.measure.among == :apartment(name)
  }

  rule = try @rule_in(year)
  name = apartment else return rule
  Rule { rows: [RuleRow { measure: Measure { basis: :equally, among: :apartment(name) } }] }
}

// Whether they have the same rules, apart from any that begin after that year.
pub spec fn Category.is_same_until(self, year: Int, other: Category) -> Bool {
  (every rule in @rules {
    if rule.has_begun_by(year) { other.rules.has(rule) }
  })
    and every rule in other.rules {
      if rule.has_begun_by(year) { @rules.has(rule) }
    }
}

pub proof fn later_rules_never_apply(one: Category, other: Category, last: Int, year: Int) {
  require one.is_same_until(last, other), year <= last
  claim one.rule_in(year) == other.rule_in(year)
}

// A unit is only a label, so it makes no difference.
pub fn Rule.shares_like(self, other: Rule) -> Bool {
  @rows.map(row => (row.measure, row.percent)) == other.rows.map(row => (row.measure, row.percent))
}

pub fn Rule.first_meter_row(self) -> read RuleRow? {
  @rows.first_where(row => row.measure.basis is :by_meter(_))
}

pub fn RuleRow.meter_name(self) -> Text {
  :by_meter(name) = @measure.basis else panic("it's asked only of a meter row")
  name
}
