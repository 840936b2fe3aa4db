test "leftover cents go to the largest remainders" {
  // The exact shares are 14.29, 28.57 and 57.14.
  expect round_shares(100, [1, 2, 4], 7, 100) == [14, 29, 57]
}

test "of equal remainders, the earliest gets the cent" {
  expect round_shares(101, [1, 1, 1], 3, 101) == [34, 34, 33]
}

test "a weight of nothing never gets a cent" {
  expect round_shares(1, [0, 1, 1], 2, 1) == [0, 1, 0]
}

test "a credit is shared as the charge was" {
  expect round_shares(-100, [1, 2, 4], 7, -100) == [-14, -29, -57]
}

test "a part of the whole is divided by its own exact remainders" {
  // The exact shares are 14.29 and 28.57, which together may have been rounded either way.
  expect round_shares(100, [1, 2], 7, 42) == [14, 28]
  expect round_shares(100, [1, 2], 7, 43) == [14, 29]
}

test "a huge amount and huge weights don't overflow" {
  amount = 1_000_000_000_000_000
  third = 10_000_000_000_000_000
  expect round_shares(amount, [third, 2 * third], 3 * third, amount)
    == [333_333_333_333_333, 666_666_666_666_667]
}

type Reference = Decimal(2)

test "the shares agree with the standard library's split by weights" (
  amount: i32,
  small_weights: List<u8>,
) {
  weights = small_weights.map(weight => Size(weight))
  expected =
    Reference.units(amount).split_by_weights(weights.map(weight => Int(weight))) else return
  expect round_shares(amount, weights, weights.sum(), amount) == expected.map(share => share.units)
}
