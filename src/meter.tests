import ./records { meter_of }

test "use is spread evenly between the two nearest readings" {
  meter = meter_of([(0, 1000), (10, 2000), (13, 2100)])
  expect meter.level_on(0) == 1000 and meter.level_on(10) == 2000 and meter.level_on(13) == 2100
  expect meter.level_on(4) == 1400 and meter.level_on(12) == 2066
  expect meter.was_read_on(10) and not meter.was_read_on(9) and not meter.was_read_on(14)
}

test "nothing is estimated outside the readings" {
  expect meter_of([(0, 1000), (10, 2000)]).level_on(each(-1, 11)) is none
  expect meter_of([]).level_on(0) is none
}

test "readings that contradict each other are refused" {
  expect meter_of([(0, 5), (0, 5)]) fails :same_day
  expect meter_of([(0, 5), (1, 4)]) fails :runs_backward(Reading { day: 0, level: 5 })
}

test "the level never goes down from one day to the next" (steps: List<(u8, u32)>) {
  var readings: List<(Day, Size)> = [(0, 0)], last_day: Day = 0, level: Size = 0
  for (days, used) in steps {
    last_day += Int(days) + 1
    level += used
    readings.push((last_day, level))
  }

  meter = meter_of(readings)
  for day in 0..last_day {
    expect meter.level_on(day) is some(today)
      and meter.level_on(day + 1) is some(tomorrow)
      and today <= tomorrow
  }
}
