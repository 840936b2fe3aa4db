import time
import ./calendar { Day }
import ./records { metered }
import ./sharing { Basis }

fn day(text: Str) -> Day {
  (time.Date.parse(text) else panic("it's a date")).day_number()
}

// It goes by water if there are apartments, and otherwise by days.
fn parts(amount: Int, first: Str, last: Str, apartments: [Apartment] = []) -> List<Text> {
  basis: Basis = if apartments.is_empty() { :by_area } else { :by_meter("water") }
  period = Period { first: day(first), last: day(last) }
  divide(Cost { amount, period }, Measure { basis }, apartments)
    .map(part => "{part.amount} for {part.period}")
}

test "a cost within one year is its own only part" {
  expect parts(7, "9999-01-01", "9999-12-31") == ["7 for 9999-01-01 – 9999-12-31"]
}

test "a cost is divided by its days, a leap day included" {
  expect parts(100_000, "2023-12-01", "2025-01-31") == [
    "7243 for 2023-12-01 – 2023-12-31",
    "85514 for 2024-01-01 – 2024-12-31",
    "7243 for 2025-01-01 – 2025-01-31",
  ]
}

test "the earlier year wins a tie for a cent, of a credit too" {
  sign = each(1, -1)
  expect parts(sign, "2025-12-31", "2026-01-01")
    == ["{sign} for 2025-12-31 – 2025-12-31", "0 for 2026-01-01 – 2026-01-01"]
}

test "a metered cost is divided by the building's use, with an estimate at New Year" {
  apartments = [
    metered([(day("2025-12-30"), 0), (day("2026-01-03"), 40)]),
    metered([(day("2025-12-30"), 0), (day("2025-12-31"), 60), (day("2026-01-03"), 60)]),
  ]
  expect parts(1000, "2025-12-31", "2026-01-03", apartments)
    == ["700 for 2025-12-31 – 2025-12-31", "300 for 2026-01-01 – 2026-01-03"]
}

test "a year in which nothing was used has no part, but some year has to have one" {
  apartments = [
    metered([
      (day("2024-12-30"), 0),
      (day("2024-12-31"), 1),
      (day("2026-12-31"), 1),
      (day("2027-01-01"), 4),
    ]),
  ]
  expect parts(100, "2024-12-31", "2027-01-01", apartments)
    == ["25 for 2024-12-31 – 2024-12-31", "75 for 2027-01-01 – 2027-01-01"]
  expect parts(100, "2025-01-01", "2026-12-31", apartments) fails :nothing_used
  expect parts(100, "2024-12-31", "2027-01-02", apartments) fails :lacks_readings(0)
}

test "years whose use is too large to add up are refused" {
  most = Size.largest()
  apartments = [
    metered([(day("2025-12-30"), 0), (day("2025-12-31"), most), (day("2026-01-01"), most)]),
    metered([(day("2025-12-30"), 0), (day("2025-12-31"), 0), (day("2026-01-01"), 1)]),
  ]
  expect parts(100, "2025-12-31", "2026-01-01", apartments) fails :too_large
}
