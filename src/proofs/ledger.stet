// The terms and lemmas that only the prover needs, to reach the claims in ledger.stet and
// promises/ledger.stet.
part of ledger

// Whether the bills have all the shares before this one, and no others.
spec fn is_gathered(
  bills: Map<Account, List<Charge>>,
  invoices: [Invoice],
  invoice_at: Int,
  part_at: Int,
  piece_at: Int,
  apartment_at: Int,
  share_at: Int,
) -> Bool {
  0 <= invoice_at <= invoices.size
    and (every _, charges in bills { not charges.is_empty() })
    and (every account: Account, charge: Charge {
      (bills.get(account) else []).count_of(charge)
        == if belongs_on(account, charge, invoices)
            and is_before(charge, invoice_at, part_at, piece_at, apartment_at, share_at) {
              1
            } else {
              0
            }
    })
    and every account: Account {
      listed_total(bills, account, invoices)
        == owed_on(account, invoices[..invoice_at])
          + owed_so_far(account, invoices, invoice_at, part_at, piece_at, apartment_at, share_at)
    }
}

spec fn is_before(
  charge: Charge,
  invoice_at: Int,
  part_at: Int,
  piece_at: Int,
  apartment_at: Int,
  share_at: Int,
) -> Bool {
  if charge.invoice != invoice_at { return charge.invoice < invoice_at }
  if charge.part != part_at { return charge.part < part_at }
  if charge.piece != piece_at { return charge.piece < piece_at }
  if charge.apartment != apartment_at { return charge.apartment < apartment_at }
  charge.share < share_at
}

// What's owed in the shares of one invoice that come before this one.
spec fn owed_so_far(
  account: Account,
  invoices: [Invoice],
  invoice_at: Int,
  part_at: Int,
  piece_at: Int,
  apartment_at: Int,
  share_at: Int,
) -> Int {
  invoice = invoices.get(invoice_at) else return 0
  if invoice.details.category != account.2 or part_at < 0 { return 0 }
  if part_at >= invoice.parts.size { return owed_in_parts(account.0, account.1, invoice.parts) }
  owed_in_parts(account.0, account.1, invoice.parts[..part_at])
    + owed_in_part_so_far(account, invoice.parts[part_at], piece_at, apartment_at, share_at)
}

spec fn owed_in_part_so_far(
  account: Account,
  part: Part,
  piece_at: Int,
  apartment_at: Int,
  share_at: Int,
) -> Int {
  if year_of(part) != account.1 or piece_at < 0 { return 0 }
  if piece_at >= part.pieces.size { return owed_in_pieces(account.0, part.pieces) }
  owed_in_pieces(account.0, part.pieces[..piece_at])
    + owed_in_piece_so_far(account.0, part.pieces[piece_at], apartment_at, share_at)
}

spec fn owed_in_piece_so_far(payer: Payer, piece: Piece, apartment_at: Int, share_at: Int) -> Int {
  portions = piece.split.portions
  if apartment_at < 0 { return 0 }
  if apartment_at >= portions.size { return owed_in_portions(payer, portions) }
  if not (0 <= share_at <= portions[apartment_at].shares.size) { return 0 }
  owed_in_portions(payer, portions[..apartment_at])
    + owed_in_shares(payer, portions[apartment_at].shares[..share_at])
}

// Going past a share adds its cents to its own account, and to no other.
proof fn one_more_share(
  invoices: [Invoice],
  invoice_at: Size,
  part_at: Size,
  piece_at: Size,
  apartment_at: Size,
  share_at: Size,
) {
  require invoice_at < invoices.size and part_at < invoices[invoice_at].parts.size
  require piece_at < invoices[invoice_at].parts[part_at].pieces.size
  require apartment_at < invoices[invoice_at].parts[part_at].pieces[piece_at].split.portions.size
  require share_at
    < invoices[invoice_at].parts[part_at].pieces[piece_at].split.portions[apartment_at].shares.size

  spec part = invoices[invoice_at].parts[part_at]
  spec share = part.pieces[piece_at].split.portions[apartment_at].shares[share_at]
  claim every account: Account {
    owed_so_far(account, invoices, invoice_at, part_at, piece_at, apartment_at, share_at + 1)
      == owed_so_far(account, invoices, invoice_at, part_at, piece_at, apartment_at, share_at)
        + if account == (share.payer, year_of(part), invoices[invoice_at].details.category) {
          share.cents
        } else {
          0
        }
  }
}

proof fn categories_add_up(payer: Payer, year: Int, count: Size, invoices: [Invoice]) {
  claim owed_in_categories(payer, year, count, invoices)
    == invoices.sum(invoice => if invoice.details.category < count {
      owed_in_parts(payer, year, invoice.parts)
    } else {
      0
    })

  if count > 0 { categories_add_up(payer, year, count - 1, invoices) }
}

// Whether the payer is the cooperative or one of the first `count` households.
spec fn is_among(payer: Payer, count: Int) -> Bool {
  payer is not :household(household) or household < count
}

proof fn invoices_add_up(count: Size, year: Int, invoices: [Invoice]) {
  claim range_list(0, count).sum(household => owed_for_year(:household(household), year, invoices))
      + owed_for_year(:cooperative, year, invoices)
    == invoices.sum(each => parts_of_first(count, year, each.parts))

  if count > 0 {
    invoices_add_up(count - 1, year, invoices)
    prove every invoice in invoices {
      parts_of_first(count, year, invoice.parts)
        == parts_of_first(count - 1, year, invoice.parts)
          + owed_in_parts(:household(count - 1), year, invoice.parts)
    } by {
      prove every part in invoice.parts {
        pieces_of_first(count, part.pieces)
          == pieces_of_first(count - 1, part.pieces)
            + owed_in_pieces(:household(count - 1), part.pieces)
      } by {
        one_more_household_in_pieces(count - 1, part.pieces)
      }
    }
  } else {
    prove every invoice in invoices {
      parts_of_first(0, year, invoice.parts) == owed_in_parts(:cooperative, year, invoice.parts)
    } by {
      prove every part in invoice.parts {
        pieces_of_first(0, part.pieces) == owed_in_pieces(:cooperative, part.pieces)
      } by {
        prove every piece in part.pieces {
          owed_by_first(0, piece.split.portions)
            == owed_in_portions(:cooperative, piece.split.portions)
        }
      }
    }
  }
}

proof fn one_more_household_in_pieces(household: Size, pieces: [Piece]) {
  claim pieces_of_first(household + 1, pieces)
    == pieces_of_first(household, pieces) + owed_in_pieces(:household(household), pieces)

  prove every piece in pieces {
    owed_by_first(household + 1, piece.split.portions)
      == owed_by_first(household, piece.split.portions)
        + owed_in_portions(:household(household), piece.split.portions)
  }
}

proof fn every_payer_is_listed(books: Books, invoice_at: Size, part_at: Size, piece_at: Size) {
  require books.has_piece(invoice_at, part_at, piece_at)

  spec piece = books.invoices[invoice_at].parts[part_at].pieces[piece_at]
  spec count = books.households.size
  claim owed_by_first(count, piece.split.portions) == piece.charged()

  prove every apartment_at, portion in piece.split.portions {
    shares_of_first(count, portion.shares) == portion.shares.sum(share => share.cents)
  } by {
    // A share's payer had a stay there, and each stay's household is listed.
    payers_answer_for_their_shares(books, invoice_at, part_at, piece_at, apartment_at)
    prove every share in portion.shares { is_among(share.payer, count) }
  }
}

// What the cooperative and the first `count` households owe.
spec fn parts_of_first(count: Int, year: Int, parts: [Part]) -> Int {
  parts.sum(part => if year_of(part) == year { pieces_of_first(count, part.pieces) } else { 0 })
}

spec fn pieces_of_first(count: Int, pieces: [Piece]) -> Int {
  pieces.sum(piece => owed_by_first(count, piece.split.portions))
}

spec fn owed_by_first(count: Int, portions: [Portion]) -> Int {
  portions.sum(portion => shares_of_first(count, portion.shares))
}

spec fn shares_of_first(count: Int, shares: [Share]) -> Int {
  shares.sum(share => if is_among(share.payer, count) { share.cents } else { 0 })
}

// Whether the books differ only in what can't matter to this payer in this year.
spec fn are_alike_for(payer: Payer, year: Int, one: Books, other: Books) -> Bool {
  have_same_invoices(one, other)
    and have_same_rules_until(year, one, other)
    and sharing_finishes(one)
    and sharing_finishes(other)
    and every apartment_at, occupancy in one.occupancies {
      occupancy == other.occupancies[apartment_at]
        or (payer is :household(household)
          and (occupancy.stays + other.occupancies[apartment_at].stays).all(
            stay => stay.household != household
          ))
    }
}

proof fn owes_the_same(one: Books, other: Books, payer: Payer, year: Int) {
  require are_alike_for(payer, year, one, other)
  claim every invoice_at in 0..one.invoices.size {
    owed_in_parts(payer, year, one.invoices[invoice_at].parts)
      == owed_in_parts(payer, year, other.invoices[invoice_at].parts)
  } by {
    if one.invoices[invoice_at].cost.period.first_year() <= year {
      owes_the_same_of_an_invoice(one, other, payer, year, invoice_at)
    } else {
      // A later rule may divide it otherwise, but neither has a part in this year.
      owes_nothing_before_an_invoice(one, payer, year, invoice_at)
      owes_nothing_before_an_invoice(other, payer, year, invoice_at)
    }
  }
}

proof fn owes_nothing_before_an_invoice(books: Books, payer: Payer, year: Int, invoice_at: Size) {
  require invoice_at < books.invoices.size,
    year < books.invoices[invoice_at].cost.period.first_year()
  claim owed_in_parts(payer, year, books.invoices[invoice_at].parts) == 0

  prove every part_at, part in books.invoices[invoice_at].parts { year_of(part) != year } by {
    part_keeps_to_its_year(books, invoice_at, part_at)
  }
}

// The rule for its first day is the same in both, and so its parts are too.
proof fn has_the_same_parts(one: Books, other: Books, year: Int, invoice_at: Size) {
  require have_same_invoices(one, other), have_same_rules_until(year, one, other)
  require sharing_finishes(one), sharing_finishes(other)
  require invoice_at < one.invoices.size, one.invoices[invoice_at].cost.period.first_year() <= year

  spec parts = one.invoices[invoice_at].parts
  spec other_parts = other.invoices[invoice_at].parts
  claim parts.size == other_parts.size
    and every part_at in 0..parts.size { parts[part_at].cost == other_parts[part_at].cost }

  spec category = one.invoices[invoice_at].details.category
  later_rules_never_apply(
    one.categories[category],
    other.categories[category],
    year,
    one.invoices[invoice_at].cost.period.first_year(),
  )

  // The same rule divides it by the same measure.
  prove one.invoices[invoice_at].divided_by == other.invoices[invoice_at].divided_by

  // That gives the same parts.
  prove parts.map(part => part.cost) == other_parts.map(part => part.cost)
}

proof fn owes_the_same_of_an_invoice(
  one: Books,
  other: Books,
  payer: Payer,
  year: Int,
  invoice_at: Size,
) {
  require are_alike_for(payer, year, one, other)
  require invoice_at < one.invoices.size, one.invoices[invoice_at].cost.period.first_year() <= year

  spec parts = one.invoices[invoice_at].parts
  spec other_parts = other.invoices[invoice_at].parts
  claim owed_in_parts(payer, year, parts) == owed_in_parts(payer, year, other_parts)

  has_the_same_parts(one, other, year, invoice_at)

  spec category = one.invoices[invoice_at].details.category
  later_rules_never_apply(one.categories[category], other.categories[category], year, year)
  prove every part_at in 0..parts.size {
    if year_of(parts[part_at]) == year {
      owed_in_pieces(payer, parts[part_at].pieces)
        == owed_in_pieces(payer, other_parts[part_at].pieces)
    }
  } by {
    if year_of(parts[part_at]) == year {
      prove parts[part_at].rule == other_parts[part_at].rule
      owes_the_same_of_a_part(one, other, payer, year, invoice_at, part_at)
    }
  }
}

proof fn owes_the_same_of_a_part(
  one: Books,
  other: Books,
  payer: Payer,
  year: Int,
  invoice_at: Size,
  part_at: Size,
) {
  require are_alike_for(payer, year, one, other), invoice_at < one.invoices.size
  require part_at < one.invoices[invoice_at].parts.size
    and part_at < other.invoices[invoice_at].parts.size
  require one.invoices[invoice_at].parts[part_at].cost
    == other.invoices[invoice_at].parts[part_at].cost
  require one.invoices[invoice_at].parts[part_at].rule
    == other.invoices[invoice_at].parts[part_at].rule

  spec own = one.invoices[invoice_at].parts[part_at].pieces
  spec others = other.invoices[invoice_at].parts[part_at].pieces
  claim owed_in_pieces(payer, own) == owed_in_pieces(payer, others)

  prove own.map(piece => piece.cut()) == others.map(piece => piece.cut())
  prove every piece_at in 0..own.size {
    owed_in_portions(payer, own[piece_at].split.portions)
      == owed_in_portions(payer, others[piece_at].split.portions)
  } by {
    owes_the_same_of_a_piece(one, other, payer, year, invoice_at, part_at, piece_at)
  }
}

proof fn owes_the_same_of_a_piece(
  one: Books,
  other: Books,
  payer: Payer,
  year: Int,
  invoice_at: Size,
  part_at: Size,
  piece_at: Size,
) {
  require are_alike_for(payer, year, one, other)
  require one.has_piece(invoice_at, part_at, piece_at),
    other.has_piece(invoice_at, part_at, piece_at)
  require one.invoices[invoice_at].parts[part_at].pieces[piece_at].cut()
    == other.invoices[invoice_at].parts[part_at].pieces[piece_at].cut()

  spec piece = one.invoices[invoice_at].parts[part_at].pieces[piece_at]
  spec portions = piece.split.portions
  spec other_portions = other.invoices[invoice_at].parts[part_at].pieces[piece_at].split.portions
  claim owed_in_portions(payer, portions) == owed_in_portions(payer, other_portions)

  spec measure = piece.row.measure
  prove sharing.split(piece.cost, measure, one.apartments, one.occupancies) returns _
  prove sharing.split(piece.cost, measure, one.apartments, other.occupancies) returns _
  prove every apartment_at in 0..portions.size {
    owed_in_shares(payer, portions[apartment_at].shares)
      == owed_in_shares(payer, other_portions[apartment_at].shares)
  } by {
    if one.occupancies[apartment_at] == other.occupancies[apartment_at] {
      // The same stays give the same portion.
      sharing.neighbors_never_matter(
        piece.cost, measure, one.apartments, one.occupancies, other.occupancies, apartment_at,
      )
      prove portions[apartment_at] == other_portions[apartment_at]
    } else if payer is :household(household) {
      // The household never had this apartment, in either of the books.
      stranger_owes_nothing(other, household, invoice_at, part_at, piece_at, apartment_at)
      stranger_owes_nothing(one, household, invoice_at, part_at, piece_at, apartment_at)
    }
  }
}

proof fn stranger_owes_nothing(
  books: Books,
  household: Size,
  invoice_at: Size,
  part_at: Size,
  piece_at: Size,
  apartment_at: Size,
) {
  require books.has_piece(invoice_at, part_at, piece_at), apartment_at < books.apartments.size
  require books.occupancies[apartment_at].stays.all(stay => stay.household != household)

  spec shares =
    books.invoices[invoice_at].parts[part_at].pieces[piece_at].split.portions[apartment_at].shares
  claim owed_in_shares(:household(household), shares) == 0

  payers_answer_for_their_shares(books, invoice_at, part_at, piece_at, apartment_at)
}
