// How amounts, fractions and days are written on the screen.
import zone
import ./books { Invoice }
import ./calendar { Day, Period, date }
import ./rules { Category, Rule, RuleRow }
import ./sharing { Basis, Cents, Measure }

type TwoPlaces = Decimal(2)
type ThreePlaces = Decimal(3)
type FourPlaces = Decimal(4)
type SixPlaces = Decimal(6)

pub fn money(cents: Cents) -> Text { TwoPlaces.units(cents).text().with_commas() }

// A dash means that there was nothing to charge, which isn't the same as 0.00.
pub fn money_if_any(cents: Cents?) -> Text { cents.map(amount => money(amount)) else "–" }

pub fn signed_money(cents: Cents) -> Text {
  if cents > 0 { "+{money(cents)}" } else { money(cents) }
}

pub fn percent(part: Int, whole: Int) -> Text {
  require 0 <= part <= whole and whole > 0

  units = 1_000_000.mul_div(part, whole, :half_up) else panic("a part is at most 100%")
  "{FourPlaces.units(units)}%"
}

// Shows enough places to compare remainders, and an ellipsis if there are more.
pub fn exact_share(amount: Cents, part: Size, whole: Size) -> Text {
  scaled = i128(amount.abs()) * 10_000 * part
  digits = SixPlaces.units(Int(scaled / whole)).text().with_commas()
  sign = if amount < 0 and part > 0 { "-" } else { "" }
  if scaled % whole != 0 { return "{sign}{digits}…" }
  if digits.strip_suffix("0000") is some(cents) { return "{sign}{cents}" }
  "{sign}{digits.without_trailing_zeros()}"
}

pub fn weight(how: Basis, units: Size) -> Text {
  weight_in_column(how, units).without_trailing_zeros()
}

// Keeps every decimal place, so that the points line up.
pub fn weight_in_column(how: Basis, units: Size) -> Text {
  match how {
    :equally => units.with_commas()
    :by_area => TwoPlaces.units(units).text().with_commas()
    :by_meter(_) => ThreePlaces.units(units).text().with_commas()
  }
}

pub fn metered(thousandths: Size) -> Text {
  ThreePlaces.units(thousandths).text().without_trailing_zeros().with_commas()
}

pub fn area(hundredths: Int) -> Text {
  TwoPlaces.units(hundredths).text().without_trailing_zeros().with_commas()
}

// Stands beside an amount in a table, if that's just one year's.
pub fn part_mark(invoice: Invoice) -> Text {
  if invoice.crosses_new_year() { "part" } else { "" }
}

// These words follow "shared".
pub fn rule(how: Rule) -> Text {
  if how.rows is [only] { return measure(only.measure) }
  rows = how.rows.map(row => rule_row(row))
  "{rows[..rows.size - 1].join(", ")} and {rows[rows.size - 1]}"
}

// The same in fewer words if it has several rows, for a table.
pub fn short_rule(how: Rule) -> Text {
  if how.rows.size == 1 { return rule(how) }
  rows = how.rows.map(row => {
    basis: Text = match row.measure.basis {
      :equally => "equally"
      :by_area => "by area"
      :by_meter(name) => "by {name}"
    }

    group = row.measure.group().map(name => " ({name})") else ""
    "{percentage(row.percent)}% {basis}{group}"
  })

  rows.join(", ")
}

// Whether a page may need more than its usual room to say who pays for this category. That takes
// only a word or two if the whole building has always shared it in one way, unless the page also
// tells of a charge to one apartment alone.
pub fn needs_room(category: Category, tells_of_alone: Bool) -> Bool {
  is_brief = category.rules is [only] and only.rows is [row] and row.measure.among is :everyone
  tells_of_alone or not is_brief
}

// These words follow "charged".
pub fn alone(apartment: Str) -> Text { "to apartment {apartment} alone" }

pub fn rule_row(row: RuleRow) -> Text { "{percentage(row.percent)}% {measure(row.measure)}" }

pub fn percentage(hundredths: Int) -> Text {
  TwoPlaces.units(hundredths).text().without_trailing_zeros()
}

fn measure(how: Measure) -> Text {
  basis: Text = match how.basis {
    :equally => "equally"
    :by_area => "by floor area"
    :by_meter(name) => "by {name} used"
  }

  if how.group() is some(group) { "{basis} among {group}" } else { basis }
}

// Leaves out the year, since a part's days are all in the one that its page is about.
pub fn short_period(period: Period) -> Text {
  first = short_date(period.first)
  if period.days() == 1 { first } else { "{first}–{short_date(period.last)}" }
}

fn short_date(day: Day) -> Text { zone.format("%-d %b", date(day).start_of_day()) }

expect money(123_456_789) == "1,234,567.89" and money(-5) == "-0.05"
expect money_if_any(0) == "0.00" and money_if_any(none) == "–"
expect signed_money(100) == "+1.00" and signed_money(0) == "0.00" and signed_money(-1) == "-0.01"
expect area(4850) == "48.5" and area(100_000) == "1,000"
expect exact_share(100, 2, 3) == "0.666666…" and exact_share(-1, 1, 3) == "-0.003333…"
expect exact_share(100, 1, 2) == "0.50" and exact_share(1, 1, 2) == "0.005"
expect exact_share(-100, 0, 2) == "0.00" and metered(1_234_500) == "1,234.5"
expect percent(2, 3) == "66.6667%" and percent(3, 3) == "100.0000%"
expect short_period(Period { first: 0, last: 31 }) == "1 Jan–1 Feb"
expect short_period(Period { first: 0, last: 0 }) == "1 Jan"
