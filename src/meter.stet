// A meter's readings, and what it showed on the days between them.
import ./calendar { Day, Period }

// What the meter showed at the end of a day, in thousandths of its unit.
pub data Reading { day: Day, level: Size }

pub type Conflict = same_day | runs_backward(earlier: Reading)

pub type Meter { pub readonly readings: List<Reading> = [] }
  // The readings are in order of their days, and never go down.
  claim every j in 0..@readings.size {
    every i in 0..j {
      @readings[i].day < @readings[j].day and @readings[i].level <= @readings[j].level
    }
  }

pub fn Meter.new() -> Meter { Meter {} }

// Adds the next reading. They have to come in order of their days.
pub fn Meter.add(edit self, reading: Reading) {
  require @readings.last() is not some(latest) or latest.day <= reading.day
  claim fails == (old @readings).any(each => each.day == reading.day or each.level > reading.level)
  claim @readings == if succeeds { old @readings + [reading] } else { old @readings }

  if @readings.last() is some(earlier) {
    if reading.day == earlier.day { fail Conflict.same_day }
    if reading.level < earlier.level { fail Conflict.runs_backward(earlier) }
  }

  @readings.push(reading)
}

pub fn Meter.was_read_on(self, day: Int) -> Bool {
  claim result == @readings.any(each => each.day == day)

  @readings.get(@count_before(day))?.day == day
}

// Whether `level` is on the straight line between the two readings, or less than a unit below it.
pub spec fn is_on_line(level: Int, day: Int, before: Reading, after: Reading) -> Bool {
  days = after.day - before.day
  exact = before.level * (after.day - day) + after.level * (day - before.day)
  level * days <= exact < (level + 1) * days
}

// Returns what the meter showed at the end of the day, or none if that's before its first reading
// or after its last. Use between two readings is spread evenly over the days, and rounded down.
pub fn Meter.level_on(self, day: Int) -> Size? {
  claim (result is not none)
    == (@readings.any(each => each.day <= day) and @readings.any(each => each.day >= day))

  // An estimate never contradicts a reading, so on the day of one it's that reading.
  claim if result is some(level) {
    every each in @readings {
      (each.day > day or each.level <= level) and (each.day < day or each.level >= level)
    }
  }

  // Use is spread evenly between one reading and the next.
  claim if result is some(level) {
    every i in 1..@readings.size {
      if @readings[i - 1].day <= day <= @readings[i].day {
        is_on_line(level, day, @readings[i - 1], @readings[i])
      }
    }
  }

  at = @count_before(day)
  next = try @readings.get(at)
  if next.day == day { return next.level }
  previous = try @readings.get(at - 1)
  used = i128(next.level - previous.level) * (day - previous.day) / (next.day - previous.day)
  previous.level + Int(used)
}

// No days are ever found to have used less than nothing, which would pay a household for them.
pub proof fn level_never_falls(meter: Meter, earlier: Int, later: Int) {
  require earlier <= later
  claim if meter.level_on(earlier) is some(low) and meter.level_on(later) is some(high) {
    low <= high
  }
}

pub spec fn Meter.reaches_over(self, period: Period) -> Bool {
  @readings.any(each => each.day < period.first) and @readings.any(each => each.day >= period.last)
}

// Whether the day is later than every reading before the period, and earlier than every reading on
// or after its last day.
pub spec fn Meter.is_within_reach(self, period: Period, day: Int) -> Bool {
  @readings.all(each => not (day <= each.day < period.first or period.last <= each.day <= day))
}

// Widens the period to the nearest readings, which gives the days that its use is worked out from.
pub fn Meter.reach(self, period: Period) -> Period? {
  claim (result is not none) == @reaches_over(period)
  claim if result is some(reach) {
    every day: Day {
      (reach.first <= day < reach.last) == @is_within_reach(period, day)
    }
  }

  before = try @readings.get(@count_before(period.first) - 1)
  after = try @readings.get(@count_before(period.last))
  Period { first: before.day + 1, last: after.day }
}

// Whether a reading has the day on one side of it, and all of the period's use on the other.
pub spec fn Meter.keeps_apart(self, period: Period, day: Int) -> Bool {
  @level_on(period.first - 1) is some(low)
    and @level_on(period.last) is some(high)
    and @readings.any(each => {
      (day <= each.day < period.first and each.level <= low)
        or (period.last <= each.day < day and high <= each.level)
    })
}

// Returns the two readings that the estimate for this day comes from.
pub fn Meter.readings_around(self, day: Int) -> (Reading, Reading) {
  require @level_on(day) is not none and not @was_read_on(day)
  claim result.0.day < day < result.1.day
  claim any i in 1..@readings.size { result == (@readings[i - 1], @readings[i]) }

  at = @count_before(day)
  (@readings[at - 1], @readings[at])
}

fn Meter.count_before(self, day: Int) -> Size { @readings.partition_point(each => each.day < day) }
