import ./records { metered }
import ./rules { Percent }
import ./sharing { Measure }

const by_area = Measure { basis: :by_area }
const by_heat = Measure { basis: :by_meter("heat") }
const by_heat_in_shop = Measure { ..by_heat, among: :group("shop") }

fn heated(used: Size, take groups: List<Text> = []) -> Apartment {
  Apartment { ..metered([(0, 7), (10, 7 + used)], "heat"), groups }
}

// Returns the percentage and the amount of each piece.
fn cuts(amount: Int, rows: [(Percent, Measure)], apartments: [Apartment] = []) -> List<(Int, Int)> {
  rule = Rule { rows: rows.map(((percent, measure)) => RuleRow { measure, percent }) }
  divide(Cost { amount, period: Period { first: 1, last: 10 } }, rule, apartments)
    .map(cut => (Int(cut.row.percent), cut.cost.amount))
}

test "a part is divided by the rows' percentages, and the largest remainder gets the cent" {
  expect cuts(113_974, [(3000, by_area), (7000, by_heat)], [heated(1)])
    == [(3000, 34_192), (7000, 79_782)]
}

test "the earlier row wins a tie, of a credit too, and a piece of nothing is still a piece" {
  sign = each(1, -1)
  expect cuts(sign, [(5000, by_area), (5000, by_area)]) == [(5000, sign), (5000, 0)]
}

test "a meter that counted nothing in its own group leaves the whole part to the other rows" {
  rows: List<(Percent, Measure)> = [(1000, by_area), (7000, by_heat_in_shop), (2000, by_heat)]
  expect cuts(100, rows, [heated(5), heated(0, ["shop"])]) == [(1000, 33), (2000, 67)]
  expect cuts(100, rows, [heated(0), heated(0, ["shop"])]) == [(1000, 100)]
}

test "a meter that wasn't read isn't taken to have counted nothing" {
  expect cuts(100, [(3000, by_area), (7000, by_heat)], [heated(0), Apartment { name: "", area: 1 }])
    == [(3000, 30), (7000, 70)]
}

test "a part is refused if every row's meter counted nothing" {
  expect cuts(
    100,
    [(5000, by_heat), (5000, by_heat_in_shop)],
    [heated(0, ["shop"])],
  ) fails NoRowLeft { .. }
}
