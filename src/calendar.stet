// Days and runs of days.
import time

// A day, counted from 1 January 1970.
pub type Day = time.DayNumber

// The days from `first` to `last`, both included.
pub data Period { first: Day, last: Day } where first <= last

pub fn Period.days(self) -> Size { @last - @first + 1 }

Period is Shown {
  fn text(self) -> Text { "{date(@first)} – {date(@last)}" }
}

pub fn date(day: Day) -> time.Date { time.Date.from_day_number(day) }

pub fn Period.first_year(self) -> Int { date(@first).year }

pub fn Period.last_year(self) -> Int { date(@last).year }

// Returns 31 December of the day's year.
fn end_of_year(day: Day) -> Day {
  claim result >= day and date(result).year == date(day).year
  claim if Day.of(result + 1) is some(next) { date(next).year == date(day).year + 1 }

  time.Date { year: date(day).year, month: 12, day: 31 }.day_number()
}

// Cuts the period at each New Year.
pub fn Period.by_year(self) -> List<Period> {
  claim tile(result, self)
  claim every at, days in result {
    date(days.first).year == date(@first).year + at
      and date(days.last).year == date(@first).year + at
  }

  var years = List<Period>(), next: Int = @first
  while next <= @last {
    invariant if years.is_empty() {
      next == @first
    } else {
      years[0].first == @first and years[years.size - 1].last == next - 1
    }

    invariant if next <= @last { date(next).year == date(@first).year + years.size }

    last = min(end_of_year(next), @last)
    years.push(Period { first: next, last })
    next = last + 1
  }

  years
}

// Whether the periods follow one another so that each day of `whole` is in exactly one.
pub spec fn tile(periods: [Period], whole: Period) -> Bool {
  periods.size > 0
    and periods[0].first == whole.first
    and periods[periods.size - 1].last == whole.last
    and every i in 1..periods.size { periods[i].first == periods[i - 1].last + 1 }
}

pub spec fn Period.includes(self, day: Int) -> Bool { @first <= day <= @last }

// `tile` only compares each period with the next, and this is what that comes to.
pub proof fn each_day_is_in_one_tile(periods: [Period], whole: Period, day: Int) {
  require tile(periods, whole)
  claim periods.count(period => period.includes(day)) == if whole.includes(day) { 1 } else { 0 }

  if periods.size > 1 {
    rest = periods[..periods.size - 1]
    each_day_is_in_one_tile(
      rest,
      Period { first: whole.first, last: rest[rest.size - 1].last },
      day,
    )
  }
}

pub proof fn tiles_are_inside(periods: [Period], whole: Period) {
  require tile(periods, whole)
  claim every period in periods { whole.first <= period.first and period.last <= whole.last } by {
    // Each of its ends is in a tile, and so is a day of the whole.
    each_day_is_in_one_tile(periods, whole, period.first)
    each_day_is_in_one_tile(periods, whole, period.last)
  }
}

test "a period includes both of its ends" {
  january = Period { first: 0, last: 30 }
  expect january.days() == 31 and "{january}" == "1970-01-01 – 1970-01-31"
}
