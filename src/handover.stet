// Finds the readings that have to be taken when an apartment changes hands. Without one, an
// estimate would spread one payer's use over another's days.
import ./calendar { Day, Period }
import ./meter { Meter }
import ./occupancy { Occupancy, payers_change_by_handovers }
import ./rules { Rule }
import ./sharing { Apartment, Measure, counted_nothing, is_idle }

pub data MissingReading { apartment: Size, meter: Text, day: Day }

// Whether there's a handover on that day with no reading, after the meter's last reading before the
// period, and before its first on or after the period's last day.
pub spec fn lacks_reading(meter: Meter, occupancy: Occupancy, period: Period, day: Int) -> Bool {
  occupancy.changes_hands_after(day)
    and meter.reaches_over(period)
    and meter.is_within_reach(period, day)
    and meter.readings.all(each => each.day != day)
}

pub spec fn is_missing(
  wanted: MissingReading,
  measure: Measure,
  period: Period,
  apartments: [Apartment],
  occupancies: [Occupancy],
) -> Bool {
  measure.basis == :by_meter(wanted.meter)
    and wanted.apartment < min(apartments.size, occupancies.size)
    and measure.covers(apartments[wanted.apartment])
    and apartments[wanted.apartment].meters.get(wanted.meter) is some(meter)
    and lacks_reading(meter, occupancies[wanted.apartment], period, wanted.day)
}

pub spec fn is_read_at_handovers(
  measure: Measure,
  period: Period,
  apartments: [Apartment],
  occupancies: [Occupancy],
) -> Bool {
  every wanted: MissingReading {
    not is_missing(wanted, measure, period, apartments, occupancies)
  }
}

// Returns the readings that a cost of this measure and period still needs. It passes over a meter
// whose readings don't reach over the period, since sharing refuses that.
pub fn missing_readings(
  measure: Measure,
  period: Period,
  apartments: [Apartment],
  occupancies: [Occupancy],
) -> List<MissingReading> {
  require occupancies.size == apartments.size
  claim every wanted: MissingReading {
    result.has(wanted) == is_missing(wanted, measure, period, apartments, occupancies)
  }

  claim result.is_empty() == is_read_at_handovers(measure, period, apartments, occupancies)

  :by_meter(name) = measure.basis else return []
  var missing = List<MissingReading>()
  for at, apartment in apartments {
    invariant every wanted: MissingReading {
      missing.has(wanted)
        == (wanted.apartment < at and is_missing(wanted, measure, period, apartments, occupancies))
    }

    if not measure.covers(apartment) { continue }
    meter = apartment.meters.get(name) else continue
    days = unread_handovers(meter, occupancies[at], period)
    missing.append(days.map(day => MissingReading { apartment: at, meter: name, day }))
  }

  prove if missing.first() is some(first) {
    is_missing(first, measure, period, apartments, occupancies)
  }

  missing
}

// Whether each row that shares these days has its readings, apart from any that goes by `divider`.
// That one has to have them for the invoice's whole period.
pub spec fn are_rows_read(
  rule: Rule,
  divider: Measure,
  days: Period,
  apartments: [Apartment],
  occupancies: [Occupancy],
) -> Bool {
  opaque
  every row in rule.rows {
    row.measure == divider
      or is_idle(row.measure, apartments, days)
      or is_read_at_handovers(row.measure, days, apartments, occupancies)
  }
}

// Returns the readings that a part of these days still needs, besides those of its `divider`.
pub fn missing_for_rows(
  rule: Rule,
  divider: Measure,
  days: Period,
  apartments: [Apartment],
  occupancies: [Occupancy],
) -> List<MissingReading> {
  require occupancies.size == apartments.size
  claim result.is_empty() == are_rows_read(rule, divider, days, apartments, occupancies)

  var missing = List<MissingReading>()
  for row in rule.rows {
    if row.measure == divider or counted_nothing(row.measure, apartments, days) { continue }
    missing.append(missing_readings(row.measure, days, apartments, occupancies))
  }

  missing
}

fn unread_handovers(meter: Meter, occupancy: Occupancy, period: Period) -> List<Day> {
  claim every day: Day {
    result.has(day) == lacks_reading(meter, occupancy, period, day)
  }

  reach = meter.reach(period) else return []
  occupancy.handovers(reach).filter(day => not meter.was_read_on(day))
}

// `own` has days of the period, and `day` is one on which another payer had the apartment.
pub proof fn readings_keep_payers_apart(
  meter: Meter,
  occupancy: Occupancy,
  period: Period,
  own: Period,
  day: Day,
) {
  require meter.reaches_over(period) and period.first <= own.first and own.last <= period.last
  require every each: Day { not lacks_reading(meter, occupancy, period, each) }
  require every each in own.first..=own.last { occupancy.payer_on(each) != occupancy.payer_on(day) }
  claim meter.keeps_apart(own, day)

  if day < own.first {
    payers_change_by_handovers(occupancy, day, own.first)
  } else {
    payers_change_by_handovers(occupancy, own.last, day)
  }
}
