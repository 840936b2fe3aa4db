test "a change is divided between the building's cost and the payer's share" {
  before = Year { building: 100_000, charged: 10_000 }
  expect explain(before, Year { building: 120_000, charged: 18_000 }) == [
    "The building's cost went from 1,000.00 to 1,200.00, which adds 20.00.",
    "The share of it went from 10.0000% to 15.0000%, which adds 60.00.",
  ]
  expect explain(before, Year { building: 90_000, charged: 9000 }) == [
    "The building's cost went from 1,000.00 to 900.00, which takes off 10.00.",
    "The share of it stayed at 10.0000%.",
  ]
}

test "there's no share of a cost that's new, or that credit notes cancel" {
  now = Year { building: 5000, charged: 100 }
  expect explain(Year { building: 0, charged: 0 }, now)
    == ["The building's cost went from 0.00 to 50.00."]
  expect causes(Year { building: each(-100, 50), charged: 60 }, now) is none
}

test "no totals cause a panic" (a: i32, b: i32, c: i32, d: i32) {
  _ = explain(Year { building: a, charged: b }, Year { building: c, charged: d })
}

expect headline(-150, 2025) == "Down 1.50 on 2025" and headline(0, 2025) == "The same as in 2025"

test "a share that moved by less than is shown isn't said to have stayed" {
  before = Year { building: 100_000_000, charged: 10_000_000 }
  expect explain(before, Year { ..before, charged: 10_000_001 })[1]
    == "The share of it barely moved from 10.0000%, which adds 0.01."
}

test "charges to the apartment alone are a third cause, even if they stayed or came to nothing" {
  before = Year { building: 100_000, charged: 210_000, alone: 200_000 }
  expect explain(before, Year { building: 120_000, charged: 18_000 }) == [
    "The building's cost went from 1,000.00 to 1,200.00, which adds 20.00.",
    "The share of it went from 10.0000% to 15.0000%, which adds 60.00.",
    "Charges to the apartment alone went from 2,000.00 to 0.00, which takes off 2,000.00.",
  ]
  expect explain(before, before)[2] == "Charges to the apartment alone stayed at 2,000.00."
  plain = Year { building: 100, charged: 10 }
  expect explain(plain, Year { ..plain, alone: 0 })[2]
    == "Charges to the apartment alone stayed at 0.00."
}

test "beside charges to the apartment alone, a cost that's new says what it adds" {
  expect explain(
    Year { building: 0, charged: 0 },
    Year { building: 5000, charged: 3100, alone: 3000 },
  )
    == [
      "The building's cost went from 0.00 to 50.00.",
      "The charge for it went from 0.00 to 1.00, which adds 1.00.",
      "Charges to the apartment alone went from 0.00 to 30.00, which adds 30.00.",
    ]
}

// What a line says that it adds, in cents.
fn effect_in(line: Str) -> Int {
  (_, some(words)) = line.cut_text(", which ") else return 0
  digits = words.words().last() else panic("it ends with an amount")
  cents = digits.replace(",", "").replace(".", "").to_int() else panic("that's a number")
  if words.starts_with("adds") { cents } else { -cents }
}

test "with charges to the apartment alone, the causes add up to the change" (
  buildings: [i16; 2],
  shares: [i16; 2],
  earlier: i32?,
  later: i32,
) {
  one = Year {
    building: buildings[0],
    charged: Int(shares[0]) + (earlier else 0),
    alone: earlier.map(cents => Int(cents)),
  }

  other = Year { building: buildings[1], charged: Int(shares[1]) + later, alone: Int(later) }
  (before, now) = each((one, other), (other, one))
  expect explain(before, now).sum(line => effect_in(line)) == now.charged - before.charged
}
