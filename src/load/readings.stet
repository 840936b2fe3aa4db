// Reads readings.csv, and puts each reading on its meter.
part of load

// A reading whose year is further than this after its meter's previous one is likely to be a slip.
const max_years_between_readings = 10

// A row of readings.csv. `level` is none if that was refused.
data ListedReading { line: Int, apartment: Size, meter: Text, day: Day, level: Size? }

// Returns the apartments with their meters, and the first line that names each meter.
fn read_meters(
  text: Str,
  take apartments: List<Apartment>,
  apartment_ids: Ids,
  edit problems: List<Problem>,
) -> (List<Apartment>, Map<Text, Int>) {
  var listed = read_readings(text, apartment_ids, edit problems)
  meter_lines = first_line_of_each_meter(listed)
  listed.sort_by_int(each => each.day)
  refuse_late_readings(listed, edit problems)
  (place_readings(listed, apartments, edit problems), meter_lines)
}

fn read_readings(
  text: Str,
  apartment_ids: Ids,
  edit problems: List<Problem>,
) -> List<ListedReading> {
  var listed = List<ListedReading>()
  columns = Columns { needed: ["apartment", "meter", "date", "reading"] }
  _ = each_row("readings.csv", text, columns, edit problems, row => {
    // It's kept even if its level is refused, or the meter's next reading could seem too late.
    listed.push(ListedReading {
      line: row.line,
      apartment: look_up(apartment_ids, row, "apartment", "apartments.csv"),
      meter: name_key(row.text("meter")),
      day: row.day("date"),
      level: none,
    })

    level = Size.of(row.number("reading", 3)) else fail row.problem("reading is negative")
    listed[listed.size - 1].level = level
  })

  listed
}

// A slip in a year would spread a meter's use over years that have no invoices. `listed` is in
// order of its days.
fn refuse_late_readings(listed: [ListedReading], edit problems: List<Problem>) {
  var latest = Map<(Size, Text), Day>()
  for each in listed {
    edit day = latest.get_or_insert((each.apartment, each.meter), each.day)
    (previous, later) = (date(day), date(each.day))
    day = each.day
    if later.year - previous.year <= max_years_between_readings { continue }
    message = "the year of {later} is more than {max_years_between_readings} after that of this "
      + "meter's previous reading, on {previous}. Check both dates"
    problems.push(Problem { file: "readings.csv", line: each.line, message })
  }
}

fn first_line_of_each_meter(readings: [ListedReading]) -> Map<Text, Int> {
  var lines = Map<Text, Int>()
  for each in readings { _ = lines.get_or_insert(each.meter, each.line) }
  lines
}

spec fn ListedReading.is_of(self, apartment: Int, meter: Text, reading: Reading) -> Bool {
  @apartment == apartment and @meter == meter and @day == reading.day and @level == reading.level
}

spec fn has_reading(apartment: Apartment, name: Text, reading: Reading) -> Bool {
  apartment.meters.get(name) is some(meter) and meter.readings.has(reading)
}

// Returns the apartments with their meters. `listed` is in order of its days.
fn place_readings(
  listed: [ListedReading],
  take apartments: List<Apartment>,
  edit problems: List<Problem>,
) -> List<Apartment> {
  claim result.size == (old apartments).size and problems.size >= (old problems).size
  claim every at, apartment in old apartments {
    result[at].name == apartment.name and result[at].area == apartment.area
  }

  // Unless a problem is listed, each reading is added to its own apartment's meter, and no other
  // is.
  claim if problems.size == (old problems).size {
    every at in 0..result.size {
      every name: Text, reading: Reading {
        has_reading(result[at], name, reading)
          == (has_reading((old apartments)[at], name, reading)
            or listed.any(each => each.is_of(at, name, reading)))
      }
    }
  }

  for done, each in listed {
    invariant if problems.size == (old problems).size {
      every at in 0..apartments.size {
        every name: Text, reading: Reading {
          has_reading(apartments[at], name, reading)
            == (has_reading((old apartments)[at], name, reading)
              or listed[..done].any(one => one.is_of(at, name, reading)))
        }
      }
    }

    level = each.level else continue
    edit meter = apartments[each.apartment].meters.get_or_insert(each.meter, Meter.new())
    meter.add(Reading { day: each.day, level }) catch conflict {
      message = match conflict {
        :same_day => "this meter has two readings on {date(each.day)}"
        :runs_backward(earlier) => "reading is lower than this meter's on {date(earlier.day)}"
      }

      problems.push(Problem { file: "readings.csv", line: each.line, message })
    }
  }

  apartments
}

// A meter that no rule names may be a slip for one that a rule does. The bills would then have an
// estimate in place of its reading.
fn refuse_unused_meters(
  meter_lines: Map<Text, Int>,
  measures: [Measure],
  edit problems: List<Problem>,
) {
  for meter, line in meter_lines {
    if measures.any(measure => measure.basis == :by_meter(meter)) { continue }
    message = "meter {meter} isn't the shared_by of any row in rules.csv"
    problems.push(Problem { file: "readings.csv", line, message })
  }
}
