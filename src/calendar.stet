// Days and runs of days.
import time

// A day, counted from 1 January 1970.
pub type Day = time.DayNumber

// The days from `first` to `last`, both included.
pub data Period { first: Day, last: Day } where first <= last

pub fn Period.days(self) -> Size { @last - @first + 1 }

Period is Shown {
  fn text(self) -> Text { "{date(@first)} – {date(@last)}" }
}

pub fn date(day: Day) -> time.Date { time.Date.from_day_number(day) }

// Whether the periods follow one another so that each day of `whole` is in exactly one.
pub spec fn tile(periods: [Period], whole: Period) -> Bool {
  periods.size > 0
    and periods[0].first == whole.first
    and periods[periods.size - 1].last == whole.last
    and every i in 1..periods.size { periods[i].first == periods[i - 1].last + 1 }
}

pub spec fn Period.includes(self, day: Int) -> Bool { @first <= day <= @last }

// `tile` only compares each period with the next, and this is what that comes to.
pub proof fn each_day_is_in_one_tile(periods: [Period], whole: Period, day: Int) {
  require tile(periods, whole)
  claim periods.count(period => period.includes(day)) == if whole.includes(day) { 1 } else { 0 }

  if periods.size > 1 {
    rest = periods[..periods.size - 1]
    each_day_is_in_one_tile(
      rest,
      Period { first: whole.first, last: rest[rest.size - 1].last },
      day,
    )
  }
}

pub proof fn tiles_are_inside(periods: [Period], whole: Period) {
  require tile(periods, whole)
  claim every period in periods { whole.first <= period.first and period.last <= whole.last } by {
    each_day_is_in_one_tile(periods, whole, period.first)
    each_day_is_in_one_tile(periods, whole, period.last)
  }
}

test "a period includes both of its ends" {
  january = Period { first: 0, last: 30 }
  expect january.days() == 31 and "{january}" == "1970-01-01 – 1970-01-31"
}
