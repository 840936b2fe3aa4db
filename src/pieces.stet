// Divides a year's part of an invoice between the rows of that year's rule.
import ./calendar { Period }
import ./rounding { favors_largest_remainders, is_rounding, round_shares }
import ./rules { Rule, RuleRow }
import ./sharing { Apartment, Cost, counted_nothing, is_idle }

// A row's piece, before it's shared.
pub data Cut { row: RuleRow, cost: Cost }

// Every row of the rule goes by a meter that counted nothing in these days.
pub data NoRowLeft { period: Period }

// Whether the cuts keep all the rules for dividing this part.
pub spec fn are_pieces_of(cuts: [Cut], part: Cost, rule: Rule, apartments: [Apartment]) -> Bool {
  percents = cuts.map(cut => cut.row.percent)
  amounts = cuts.map(cut => cut.cost.amount)
  cuts.map(cut => cut.row)
      == rule.rows.filter(row => not is_idle(row.measure, apartments, part.period))
    and amounts.sum() == part.amount
    and favors_largest_remainders(amounts, part.amount, percents, percents.sum())
    and every cut in cuts {
      cut.cost.period == part.period
        and is_rounding(cut.cost.amount, part.amount * cut.row.percent, percents.sum())
    }
}

// Returns each row's piece, in order. A row whose meter counted nothing has none.
pub fn divide(part: Cost, rule: Rule, apartments: [Apartment]) -> List<Cut> {
  claim succeeds == rule.rows.any(row => not is_idle(row.measure, apartments, part.period))
  claim if succeeds { are_pieces_of(result, part, rule, apartments) }

  rows = rule.rows.filter(row => not counted_nothing(row.measure, apartments, part.period))
  if rows.is_empty() { fail NoRowLeft { period: part.period } }
  percents = rows.map(row => Size(row.percent))
  amounts = round_shares(part.amount, percents, percents.sum(), part.amount)
  cuts = List.filled_by(rows.size, at => Cut {
    row: rows[at],
    cost: Cost { ..part, amount: amounts[at] },
  })

  prove cuts.map(cut => cut.cost.amount) == amounts
  prove cuts.map(cut => cut.row.percent) == percents
  cuts
}
