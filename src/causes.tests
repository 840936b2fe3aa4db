test "a change is divided between the building's cost and the payer's share" {
  before = Year { building: 100_000, charged: 10_000 }
  expect explain(before, Year { building: 120_000, charged: 18_000 }) == [
    "The building's cost went from 1,000.00 to 1,200.00, which adds 20.00.",
    "The share of it went from 10.0000% to 15.0000%, which adds 60.00.",
  ]
  expect explain(before, Year { building: 90_000, charged: 9000 }) == [
    "The building's cost went from 1,000.00 to 900.00, which takes off 10.00.",
    "The share of it stayed at 10.0000%.",
  ]
}

test "there's no share of a cost that's new, or that credit notes cancel" {
  now = Year { building: 5000, charged: 100 }
  expect explain(Year { building: 0, charged: 0 }, now)
    == ["The building's cost went from 0.00 to 50.00."]
  expect causes(Year { building: each(-100, 50), charged: 60 }, now) is none
}

test "no totals cause a panic" (a: i32, b: i32, c: i32, d: i32) {
  _ = explain(Year { building: a, charged: b }, Year { building: c, charged: d })
}

expect headline(-150, 2025) == "Down 1.50 on 2025" and headline(0, 2025) == "The same as in 2025"

test "a share that moved by less than is shown isn't said to have stayed" {
  before = Year { building: 100_000_000, charged: 10_000_000 }
  expect explain(before, Year { ..before, charged: 10_000_001 })[1]
    == "The share of it barely moved from 10.0000%, which adds 0.01."
}
