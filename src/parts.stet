// A year's part of an invoice, with its pieces and their shares.
import ./calendar { Period }
import ./occupancy { Occupancy }
import ./pieces { Cut, are_pieces_of }
import ./rounding { is_rounding }
import ./rules { Rule, RuleRow }
import ./sharing {
  Apartment, Cents, Cost, Measure, Split, Unshareable, can_be_shared, is_divided, is_idle,
  is_shared, weight_of,
}

// Why these days couldn't be weighed by this measure.
pub data Unshared { reason: Unshareable, measure: Measure, period: Period }

// What one row of a rule shares. It's shared as an invoice of this cost would be.
pub type Piece { pub readonly row: RuleRow, pub readonly cost: Cost, pub readonly split: Split }
  claim @charged() == @cost.amount
  claim @split.whole > 0

// What falls on one year's bills, by that year's rule.
pub type Part { pub readonly cost: Cost, pub readonly rule: Rule, pub readonly pieces: List<Piece> }
  claim @charged() == @cost.amount

pub spec fn Piece.charged(self) -> Int {
  @split.portions.sum(portion => portion.shares.sum(share => share.cents))
}

pub spec fn Part.charged(self) -> Int { @pieces.sum(piece => piece.charged()) }

pub spec fn Piece.cut(self) -> Cut { Cut { row: @row, cost: @cost } }

// Whether some row counted something, and each row that did can share these days.
pub spec fn can_be_cut_and_shared(cost: Cost, rule: Rule, apartments: [Apartment]) -> Bool {
  rule.rows.any(row => not is_idle(row.measure, apartments, cost.period))
    and every row in rule.rows {
      is_idle(row.measure, apartments, cost.period) or can_be_shared(cost, row.measure, apartments)
    }
}

// Whether the part keeps all the rules for its pieces, and each piece those for its shares.
pub spec fn is_cut_and_shared(
  part: Part,
  apartments: [Apartment],
  occupancies: [Occupancy],
) -> Bool {
  opaque
  are_pieces_of(part.pieces.map(piece => piece.cut()), part.cost, part.rule, apartments)
    and every piece in part.pieces {
      is_shared(piece.split, piece.cost, piece.row.measure, apartments, occupancies)
    }
}

// Whether its pieces and splits are the very ones that these functions return. The pieces depend on
// no occupancy, and `neighbors_never_matter` is about the splits.
pub spec fn is_as_worked_out(
  part: Part,
  apartments: [Apartment],
  occupancies: [Occupancy],
) -> Bool {
  occupancies.size == apartments.size
    and pieces.divide(part.cost, part.rule, apartments) returns cuts
    and cuts == part.pieces.map(piece => piece.cut())
    and every piece in part.pieces {
      sharing.split(piece.cost, piece.row.measure, apartments, occupancies) returns split
        and split == piece.split
    }
}

pub fn Part.new(cost: Cost, rule: Rule, apartments: [Apartment], occupancies: [Occupancy]) -> Part {
  require occupancies.size == apartments.size
  claim succeeds == can_be_cut_and_shared(cost, rule, apartments)
  claim if succeeds {
    result.cost == cost
      and result.rule == rule
      and is_cut_and_shared(result, apartments, occupancies)
  }

  claim if succeeds { is_as_worked_out(result, apartments, occupancies) }

  cuts = pieces.divide(cost, rule, apartments)
  var done = List<Piece>()
  for at, cut in cuts {
    invariant done.map(piece => piece.cut()) == cuts[..at]
    invariant done.sum(piece => piece.charged()) == cuts[..at].sum(each => each.cost.amount)
    invariant every each in cuts[..at] { can_be_shared(cost, each.row.measure, apartments) }
    invariant every piece in done {
      is_shared(piece.split, piece.cost, piece.row.measure, apartments, occupancies)
    }

    invariant every piece in done {
      sharing.split(piece.cost, piece.row.measure, apartments, occupancies) returns split
        and split == piece.split
    }

    split = sharing.split(cut.cost, cut.row.measure, apartments, occupancies) catch reason {
      fail Unshared { reason, measure: cut.row.measure, period: cost.period }
    }

    done.push(Piece { row: cut.row, cost: cut.cost, split })
  }

  Part { cost, rule, pieces: done }
}

// What `is_cut_and_shared` comes to for one apartment's portion of one piece.
pub proof fn portion_keeps_the_rules(
  part: Part,
  piece_at: Size,
  apartment_at: Size,
  apartments: [Apartment],
  occupancies: [Occupancy],
) {
  require is_cut_and_shared(part, apartments, occupancies),
    piece_at < part.pieces.size,
    apartment_at < apartments.size

  spec piece = part.pieces[piece_at]
  spec measure = piece.row.measure
  claim part.rule.rows.has(piece.row) and not is_idle(measure, apartments, part.cost.period)
  claim part.pieces.size <= part.rule.rows.size
  claim piece.cost.period == part.cost.period
    and piece.split.portions.size == apartments.size
    and occupancies.size == apartments.size
  claim weight_of(measure, apartments[apartment_at], part.cost.period) is not none
  claim if measure.covers(apartments[apartment_at]) {
    is_divided(
      piece.split.portions[apartment_at],
      piece.cost,
      piece.split.whole,
      occupancies[apartment_at],
    )
  } else {
    piece.split.portions[apartment_at].shares.is_empty()
  }

  prove part.pieces.map(each => each.cut())[piece_at] == piece.cut()
}

// The year whose bills have this part.
pub fn Part.year(self) -> Int { @cost.period.last_year() }

// The fraction of the piece that this weight stands for, without what's less than a cent.
pub fn Piece.whole_cents(self, weight: Size) -> Cents {
  spec exact = @cost.amount * weight
  claim is_rounding(result, exact, @split.whole) and result.abs() * @split.whole <= exact.abs()

  Int(i128(@cost.amount) * weight / @split.whole)
}

pub fn Piece.is_exact(self, weight: Size) -> Bool {
  i128(@cost.amount) * weight % @split.whole == 0
}

pub fn Piece.has_leftover_cent(self, weight: Size, charged: Cents) -> Bool {
  // Of the two ways to round a share, this is the one that's further from nothing.
  claim if is_rounding(charged, @cost.amount * weight, @split.whole) {
    result == (charged.abs() * @split.whole > @cost.amount.abs() * weight)
  }

  charged != @whole_cents(weight)
}
