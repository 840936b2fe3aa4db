// How amounts, fractions and days are written on the screen.
import zone
import ./calendar { Day, Period, date }
import ./sharing { Cents, Rule }

type TwoPlaces = Decimal(2)
type FourPlaces = Decimal(4)

pub fn money(cents: Cents) -> Text { TwoPlaces.units(cents).text().with_commas() }

// A dash means that there was nothing to charge, which isn't the same as 0.00.
pub fn money_if_any(cents: Cents?) -> Text { cents.map(amount => money(amount)) else "–" }

pub fn signed_money(cents: Cents) -> Text {
  if cents > 0 { "+{money(cents)}" } else { money(cents) }
}

pub fn percent(weight: Size, whole: Size) -> Text {
  require weight <= whole and whole > 0

  units = 1_000_000.mul_div(weight, whole, :half_up) else panic("a part is at most 100%")
  "{FourPlaces.units(units)}%"
}

pub fn area(hundredths: Int) -> Text {
  TwoPlaces.units(hundredths).text().without_trailing_zeros().with_commas()
}

// These words follow "shared".
pub fn rule(how: Rule) -> Text {
  match how {
    :equally => "equally"
    :by_area => "by floor area"
    :by_meter(name) => "by {name} used"
  }
}

// Leaves out the year where it's `year`, the one that the page is about.
pub fn short_period(period: Period, year: Int) -> Text {
  first = short_date(period.first, year)
  if period.days() == 1 { first } else { "{first}–{short_date(period.last, year)}" }
}

fn short_date(day: Day, year: Int) -> Text {
  pattern = if date(day).year == year { "%-d %b" } else { "%-d %b %Y" }
  zone.format(pattern, date(day).start_of_day())
}

expect money(123_456_789) == "1,234,567.89" and money(-5) == "-0.05"
expect money_if_any(0) == "0.00" and money_if_any(none) == "–"
expect signed_money(100) == "+1.00" and signed_money(0) == "0.00" and signed_money(-1) == "-0.01"
expect area(4850) == "48.5" and area(100_000) == "1,000"
expect percent(2, 3) == "66.6667%" and percent(3, 3) == "100.0000%"
expect short_period(Period { first: -1, last: 31 }, 1970) == "31 Dec 1969–1 Feb"
expect short_period(Period { first: 0, last: 0 }, 1970) == "1 Jan"
