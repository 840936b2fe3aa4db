// Reads readings.csv, and puts each reading on its meter.
part of load

// A reading whose year is further than this after its meter's previous one is likely to be a slip.
const max_years_between_readings = 10

data ListedReading { line: Int, apartment: Size, meter: Text, reading: Reading }

fn read_readings(
  text: Str,
  apartment_ids: Ids,
  edit problems: List<Problem>,
) -> List<ListedReading> {
  var listed = List<ListedReading>(), dates = Map<(Size, Text), List<ListedDate>>()
  columns = Columns { needed: ["apartment", "meter", "date", "reading"] }
  _ = each_row("readings.csv", text, columns, edit problems, row => {
    apartment = look_up(apartment_ids, row, "apartment", "apartments.csv")
    meter = name_key(row.text("meter"))
    day = row.day("date")

    // The date counts even if the level is refused, or the next reading could seem too late.
    dates.get_or_insert((apartment, meter), []).push(ListedDate { line: row.line, day })
    level = Size.of(row.number("reading", 3)) else fail row.problem("reading is negative")
    listed.push(ListedReading { line: row.line, apartment, meter, reading: Reading { day, level } })
  })

  for _, own in dates { refuse_late_readings(own, edit problems) }
  listed
}

data ListedDate { line: Int, day: Day }

// `dates` are one meter's. A slip in a year would spread its use over years that have no invoices.
fn refuse_late_readings(dates: [ListedDate], edit problems: List<Problem>) {
  in_order = dates.sorted_by(each => each.day)
  for at in 1..in_order.size {
    (previous, later) = (date(in_order[at - 1].day), date(in_order[at].day))
    if later.year - previous.year <= max_years_between_readings { continue }
    message = "the year of {later} is more than {max_years_between_readings} after that of this "
      + "meter's previous reading, on {previous}. Check both dates"
    problems.push(Problem { file: "readings.csv", line: in_order[at].line, message })
  }
}

fn first_line_of_each_meter(readings: [ListedReading]) -> Map<Text, Int> {
  var lines = Map<Text, Int>()
  for each in readings { _ = lines.get_or_insert(each.meter, each.line) }
  lines
}

spec fn ListedReading.is_of(self, apartment: Int, meter: Text, reading: Reading) -> Bool {
  @apartment == apartment and @meter == meter and @reading == reading
}

spec fn has_reading(apartment: Apartment, name: Text, reading: Reading) -> Bool {
  apartment.meters.get(name) is some(meter) and meter.readings.has(reading)
}

// Returns the apartments with their meters.
fn place_readings(
  take listed: List<ListedReading>,
  take apartments: List<Apartment>,
  edit problems: List<Problem>,
) -> List<Apartment> {
  claim result.size == (old apartments).size and problems.size >= (old problems).size
  claim every at, apartment in old apartments {
    result[at].name == apartment.name and result[at].area == apartment.area
  }

  // Unless a problem is listed, each reading is added to its own apartment's meter, and no other
  // is.
  claim if problems.size == (old problems).size {
    every at in 0..result.size {
      every name: Text, reading: Reading {
        has_reading(result[at], name, reading)
          == (has_reading((old apartments)[at], name, reading)
            or (old listed).any(each => each.is_of(at, name, reading)))
      }
    }
  }

  listed.sort_by_int(each => each.reading.day)
  for done, each in listed {
    invariant if problems.size == (old problems).size {
      every at in 0..apartments.size {
        every name: Text, reading: Reading {
          has_reading(apartments[at], name, reading)
            == (has_reading((old apartments)[at], name, reading)
              or listed[..done].any(one => one.is_of(at, name, reading)))
        }
      }
    }

    edit meter = apartments[each.apartment].meters.get_or_insert(each.meter, Meter.new())
    meter.add(each.reading) catch conflict {
      message = match conflict {
        :same_day => "this meter has two readings on {date(each.reading.day)}"
        :runs_backward(earlier) => "reading is lower than this meter's on {date(earlier.day)}"
      }

      problems.push(Problem { file: "readings.csv", line: each.line, message })
    }
  }

  apartments
}

// A meter that no rule names may be a slip for one that a rule does. The bills would then have an
// estimate in place of its reading.
fn refuse_unused_meters(
  meter_lines: Map<Text, Int>,
  measures: [Measure],
  edit problems: List<Problem>,
) {
  for meter, line in meter_lines {
    if measures.any(measure => measure.basis == :by_meter(meter)) { continue }
    message = "meter {meter} isn't the shared_by of any row in rules.csv"
    problems.push(Problem { file: "readings.csv", line, message })
  }
}
