// The terms and lemmas that only the prover needs, to reach the claims in ledger.stet and
// promises/ledger.stet.
part of ledger

// Whether the bills have all the shares before this one, and no others.
spec fn is_gathered(
  bills: Map<Account, List<Charge>>,
  invoices: [Invoice],
  id: Int,
  which: Int,
  nth: Int,
  apartment: Int,
  at: Int,
) -> Bool {
  0 <= id <= invoices.size
    and (every _, charges in bills { not charges.is_empty() })
    and (every account: Account, charge: Charge {
      (bills.get(account) else []).count_of(charge)
        == if belongs_on(account, charge, invoices)
            and is_before(charge, id, which, nth, apartment, at) {
              1
            } else {
              0
            }
    })
    and every account: Account {
      listed_total(bills, account, invoices)
        == owed_on(account, invoices[..id])
          + owed_so_far(account, invoices, id, which, nth, apartment, at)
    }
}

spec fn is_before(charge: Charge, id: Int, which: Int, nth: Int, apartment: Int, at: Int) -> Bool {
  if charge.invoice != id { return charge.invoice < id }
  if charge.part != which { return charge.part < which }
  if charge.piece != nth { return charge.piece < nth }
  if charge.apartment != apartment { return charge.apartment < apartment }
  charge.share < at
}

// What's owed in the shares of one invoice that come before this one.
spec fn owed_so_far(
  account: Account,
  invoices: [Invoice],
  id: Int,
  which: Int,
  nth: Int,
  apartment: Int,
  at: Int,
) -> Int {
  invoice = invoices.get(id) else return 0
  if invoice.details.category != account.2 or which < 0 { return 0 }
  if which >= invoice.parts.size { return owed_in_parts(account.0, account.1, invoice.parts) }
  owed_in_parts(account.0, account.1, invoice.parts[..which])
    + owed_in_part_so_far(account, invoice.parts[which], nth, apartment, at)
}

spec fn owed_in_part_so_far(
  account: Account,
  part: Part,
  nth: Int,
  apartment: Int,
  at: Int,
) -> Int {
  if year_of(part) != account.1 or nth < 0 { return 0 }
  if nth >= part.pieces.size { return owed_in_pieces(account.0, part.pieces) }
  owed_in_pieces(account.0, part.pieces[..nth])
    + owed_in_piece_so_far(account.0, part.pieces[nth], apartment, at)
}

spec fn owed_in_piece_so_far(payer: Payer, piece: Piece, apartment: Int, at: Int) -> Int {
  portions = piece.split.portions
  if apartment < 0 { return 0 }
  if apartment >= portions.size { return owed_in_portions(payer, portions) }
  if not (0 <= at <= portions[apartment].shares.size) { return 0 }
  owed_in_portions(payer, portions[..apartment])
    + owed_in_shares(payer, portions[apartment].shares[..at])
}

// Going past a share adds its cents to its own account, and to no other.
proof fn one_more_share(
  invoices: [Invoice],
  id: Size,
  which: Size,
  nth: Size,
  apartment: Size,
  at: Size,
) {
  require id < invoices.size and which < invoices[id].parts.size
  require nth < invoices[id].parts[which].pieces.size
  require apartment < invoices[id].parts[which].pieces[nth].split.portions.size
  require at < invoices[id].parts[which].pieces[nth].split.portions[apartment].shares.size

  spec part = invoices[id].parts[which]
  spec share = part.pieces[nth].split.portions[apartment].shares[at]
  claim every account: Account {
    owed_so_far(account, invoices, id, which, nth, apartment, at + 1)
      == owed_so_far(account, invoices, id, which, nth, apartment, at)
        + if account == (share.payer, year_of(part), invoices[id].details.category) {
          share.cents
        } else {
          0
        }
  }
}

proof fn categories_add_up(payer: Payer, year: Int, count: Size, invoices: [Invoice]) {
  claim owed_in_categories(payer, year, count, invoices)
    == invoices.sum(invoice => if invoice.details.category < count {
      owed_in_parts(payer, year, invoice.parts)
    } else {
      0
    })

  if count > 0 { categories_add_up(payer, year, count - 1, invoices) }
}

// Whether the payer is the cooperative or one of the first `count` households.
spec fn is_among(payer: Payer, count: Int) -> Bool { payer is not :household(id) or id < count }

proof fn invoices_add_up(count: Size, year: Int, invoices: [Invoice]) {
  claim range_list(0, count).sum(id => owed_for_year(:household(id), year, invoices))
      + owed_for_year(:cooperative, year, invoices)
    == invoices.sum(each => parts_of_first(count, year, each.parts))

  if count > 0 {
    invoices_add_up(count - 1, year, invoices)
    prove every invoice in invoices {
      parts_of_first(count, year, invoice.parts)
        == parts_of_first(count - 1, year, invoice.parts)
          + owed_in_parts(:household(count - 1), year, invoice.parts)
    } by {
      prove every part in invoice.parts {
        pieces_of_first(count, part.pieces)
          == pieces_of_first(count - 1, part.pieces)
            + owed_in_pieces(:household(count - 1), part.pieces)
      } by {
        one_more_household_in_pieces(count - 1, part.pieces)
      }
    }
  } else {
    prove every invoice in invoices {
      parts_of_first(0, year, invoice.parts) == owed_in_parts(:cooperative, year, invoice.parts)
    } by {
      prove every part in invoice.parts {
        pieces_of_first(0, part.pieces) == owed_in_pieces(:cooperative, part.pieces)
      } by {
        prove every piece in part.pieces {
          owed_by_first(0, piece.split.portions)
            == owed_in_portions(:cooperative, piece.split.portions)
        }
      }
    }
  }
}

proof fn one_more_household_in_pieces(id: Size, pieces: [Piece]) {
  claim pieces_of_first(id + 1, pieces)
    == pieces_of_first(id, pieces) + owed_in_pieces(:household(id), pieces)

  prove every piece in pieces {
    owed_by_first(id + 1, piece.split.portions)
      == owed_by_first(id, piece.split.portions)
        + owed_in_portions(:household(id), piece.split.portions)
  }
}

proof fn every_payer_is_listed(books: Books, at: Size, which: Size, nth: Size) {
  require books.has_piece(at, which, nth)

  spec piece = books.invoices[at].parts[which].pieces[nth]
  spec count = books.households.size
  claim owed_by_first(count, piece.split.portions) == piece.charged()

  prove every i, portion in piece.split.portions {
    shares_of_first(count, portion.shares) == portion.shares.sum(share => share.cents)
  } by {
    // A share's payer had a stay there, and each stay's household is listed.
    payers_answer_for_their_shares(books, at, which, nth, i)
    prove every share in portion.shares { is_among(share.payer, count) }
  }
}

// What the cooperative and the first `count` households owe.
spec fn parts_of_first(count: Int, year: Int, parts: [Part]) -> Int {
  parts.sum(part => if year_of(part) == year { pieces_of_first(count, part.pieces) } else { 0 })
}

spec fn pieces_of_first(count: Int, pieces: [Piece]) -> Int {
  pieces.sum(piece => owed_by_first(count, piece.split.portions))
}

spec fn owed_by_first(count: Int, portions: [Portion]) -> Int {
  portions.sum(portion => shares_of_first(count, portion.shares))
}

spec fn shares_of_first(count: Int, shares: [Share]) -> Int {
  shares.sum(share => if is_among(share.payer, count) { share.cents } else { 0 })
}

// Whether the books differ only in what can't matter to this payer in this year.
spec fn are_alike_for(payer: Payer, year: Int, one: Books, other: Books) -> Bool {
  have_same_invoices(one, other)
    and have_same_rules_until(year, one, other)
    and sharing_finishes(one)
    and sharing_finishes(other)
    and every at, occupancy in one.occupancies {
      occupancy == other.occupancies[at]
        or (payer is :household(id)
          and (occupancy.stays + other.occupancies[at].stays).all(stay => stay.household != id))
    }
}

proof fn owes_the_same(one: Books, other: Books, payer: Payer, year: Int) {
  require are_alike_for(payer, year, one, other)
  claim every at in 0..one.invoices.size {
    owed_in_parts(payer, year, one.invoices[at].parts)
      == owed_in_parts(payer, year, other.invoices[at].parts)
  } by {
    if one.invoices[at].cost.period.first_year() <= year {
      owes_the_same_of_an_invoice(one, other, payer, year, at)
    } else {
      // A later rule may divide it otherwise, but neither has a part in this year.
      owes_nothing_before_an_invoice(one, payer, year, at)
      owes_nothing_before_an_invoice(other, payer, year, at)
    }
  }
}

proof fn owes_nothing_before_an_invoice(books: Books, payer: Payer, year: Int, at: Size) {
  require at < books.invoices.size, year < books.invoices[at].cost.period.first_year()
  claim owed_in_parts(payer, year, books.invoices[at].parts) == 0

  prove every which, part in books.invoices[at].parts { year_of(part) != year } by {
    part_keeps_to_its_year(books, at, which)
  }
}

// The rule for its first day is the same in both, and so its parts are too.
proof fn has_the_same_parts(one: Books, other: Books, year: Int, at: Size) {
  require have_same_invoices(one, other), have_same_rules_until(year, one, other)
  require sharing_finishes(one), sharing_finishes(other)
  require at < one.invoices.size, one.invoices[at].cost.period.first_year() <= year

  spec parts = one.invoices[at].parts
  spec other_parts = other.invoices[at].parts
  claim parts.size == other_parts.size
    and every which in 0..parts.size { parts[which].cost == other_parts[which].cost }

  spec category = one.invoices[at].details.category
  later_rules_never_apply(
    one.categories[category],
    other.categories[category],
    year,
    one.invoices[at].cost.period.first_year(),
  )

  // The same rule divides it by the same measure, which gives the same parts.
  prove one.invoices[at].divided_by == other.invoices[at].divided_by
  prove parts.map(part => part.cost) == other_parts.map(part => part.cost)
}

proof fn owes_the_same_of_an_invoice(one: Books, other: Books, payer: Payer, year: Int, at: Size) {
  require are_alike_for(payer, year, one, other)
  require at < one.invoices.size, one.invoices[at].cost.period.first_year() <= year

  spec parts = one.invoices[at].parts
  spec other_parts = other.invoices[at].parts
  claim owed_in_parts(payer, year, parts) == owed_in_parts(payer, year, other_parts)

  has_the_same_parts(one, other, year, at)

  spec category = one.invoices[at].details.category
  later_rules_never_apply(one.categories[category], other.categories[category], year, year)
  prove every which in 0..parts.size {
    if year_of(parts[which]) == year {
      owed_in_pieces(payer, parts[which].pieces) == owed_in_pieces(payer, other_parts[which].pieces)
    }
  } by {
    if year_of(parts[which]) == year {
      prove parts[which].rule == other_parts[which].rule
      owes_the_same_of_a_part(one, other, payer, year, at, which)
    }
  }
}

proof fn owes_the_same_of_a_part(
  one: Books,
  other: Books,
  payer: Payer,
  year: Int,
  at: Size,
  which: Size,
) {
  require are_alike_for(payer, year, one, other), at < one.invoices.size
  require which < one.invoices[at].parts.size and which < other.invoices[at].parts.size
  require one.invoices[at].parts[which].cost == other.invoices[at].parts[which].cost
  require one.invoices[at].parts[which].rule == other.invoices[at].parts[which].rule

  spec own = one.invoices[at].parts[which].pieces
  spec others = other.invoices[at].parts[which].pieces
  claim owed_in_pieces(payer, own) == owed_in_pieces(payer, others)

  prove own.map(piece => piece.cut()) == others.map(piece => piece.cut())
  prove every nth in 0..own.size {
    owed_in_portions(payer, own[nth].split.portions)
      == owed_in_portions(payer, others[nth].split.portions)
  } by {
    owes_the_same_of_a_piece(one, other, payer, year, at, which, nth)
  }
}

proof fn owes_the_same_of_a_piece(
  one: Books,
  other: Books,
  payer: Payer,
  year: Int,
  at: Size,
  which: Size,
  nth: Size,
) {
  require are_alike_for(payer, year, one, other)
  require one.has_piece(at, which, nth), other.has_piece(at, which, nth)
  require one.invoices[at].parts[which].pieces[nth].cut()
    == other.invoices[at].parts[which].pieces[nth].cut()

  spec piece = one.invoices[at].parts[which].pieces[nth]
  spec portions = piece.split.portions
  spec other_portions = other.invoices[at].parts[which].pieces[nth].split.portions
  claim owed_in_portions(payer, portions) == owed_in_portions(payer, other_portions)

  spec measure = piece.row.measure
  prove sharing.split(piece.cost, measure, one.apartments, one.occupancies) returns _
  prove sharing.split(piece.cost, measure, one.apartments, other.occupancies) returns _
  prove every i in 0..portions.size {
    owed_in_shares(payer, portions[i].shares) == owed_in_shares(payer, other_portions[i].shares)
  } by {
    if one.occupancies[i] == other.occupancies[i] {
      // The same stays give the same portion.
      sharing.neighbors_never_matter(
        piece.cost, measure, one.apartments, one.occupancies, other.occupancies, i,
      )
      prove portions[i] == other_portions[i]
    } else if payer is :household(id) {
      // The household never had this apartment, in either of the books.
      stranger_owes_nothing(other, id, at, which, nth, i)
      stranger_owes_nothing(one, id, at, which, nth, i)
    }
  }
}

proof fn stranger_owes_nothing(
  books: Books,
  id: Size,
  at: Size,
  which: Size,
  nth: Size,
  apartment: Size,
) {
  require books.has_piece(at, which, nth), apartment < books.apartments.size
  require books.occupancies[apartment].stays.all(stay => stay.household != id)

  spec shares = books.invoices[at].parts[which].pieces[nth].split.portions[apartment].shares
  claim owed_in_shares(:household(id), shares) == 0

  payers_answer_for_their_shares(books, at, which, nth, apartment)
}
