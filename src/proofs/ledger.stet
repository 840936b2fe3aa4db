// The terms and lemmas that the ledger's proofs work with.
part of ledger

// Whether the bills have all the shares before this one, and no others.
spec fn is_gathered(
  bills: Map<Account, List<Charge>>,
  invoices: [Invoice],
  id: Int,
  which: Int,
  nth: Int,
  apartment: Int,
  at: Int,
) -> Bool {
  0 <= id <= invoices.size
    and (every _, charges in bills { not charges.is_empty() })
    and (every account: Account, charge: Charge {
      (bills.get(account) else []).count_of(charge)
        == if belongs_on(account, charge, invoices)
            and is_before(charge, id, which, nth, apartment, at) {
              1
            } else {
              0
            }
    })
    and every account: Account {
      listed_total(bills, account, invoices)
        == owed_on(account, invoices[..id])
          + owed_so_far(account, invoices, id, which, nth, apartment, at)
    }
}

spec fn is_before(charge: Charge, id: Int, which: Int, nth: Int, apartment: Int, at: Int) -> Bool {
  if charge.invoice != id { return charge.invoice < id }
  if charge.part != which { return charge.part < which }
  if charge.piece != nth { return charge.piece < nth }
  if charge.apartment != apartment { return charge.apartment < apartment }
  charge.share < at
}

// What's owed in the shares of one invoice that come before this one.
spec fn owed_so_far(
  account: Account,
  invoices: [Invoice],
  id: Int,
  which: Int,
  nth: Int,
  apartment: Int,
  at: Int,
) -> Int {
  invoice = invoices.get(id) else return 0
  if invoice.heading.category != account.2 or which < 0 { return 0 }
  if which >= invoice.parts.size { return owed_in_parts(account.0, account.1, invoice.parts) }
  owed_in_parts(account.0, account.1, invoice.parts[..which])
    + owed_in_part_so_far(account, invoice.parts[which], nth, apartment, at)
}

spec fn owed_in_part_so_far(
  account: Account,
  part: Part,
  nth: Int,
  apartment: Int,
  at: Int,
) -> Int {
  if year_of(part) != account.1 or nth < 0 { return 0 }
  if nth >= part.pieces.size { return owed_in_pieces(account.0, part.pieces) }
  owed_in_pieces(account.0, part.pieces[..nth])
    + owed_in_piece_so_far(account.0, part.pieces[nth], apartment, at)
}

spec fn owed_in_piece_so_far(payer: Payer, piece: Piece, apartment: Int, at: Int) -> Int {
  portions = piece.split.portions
  if apartment < 0 { return 0 }
  if apartment >= portions.size { return owed_in_portions(payer, portions) }
  if not (0 <= at <= portions[apartment].shares.size) { return 0 }
  owed_in_portions(payer, portions[..apartment])
    + owed_in_shares(payer, portions[apartment].shares[..at])
}

proof fn categories_add_up(payer: Payer, year: Int, count: Size, invoices: [Invoice]) {
  claim owed_in_categories(payer, year, count, invoices)
    == invoices.sum(invoice => if invoice.heading.category < count {
      owed_in_parts(payer, year, invoice.parts)
    } else {
      0
    })

  if count > 0 { categories_add_up(payer, year, count - 1, invoices) }
}

// Whether the payer is the cooperative or one of the first `count` households.
spec fn is_among(payer: Payer, count: Int) -> Bool { payer is not :household(id) or id < count }

proof fn invoices_add_up(count: Size, year: Int, invoices: [Invoice]) {
  claim range_list(0, count).sum(id => owed_for_year(:household(id), year, invoices))
      + owed_for_year(:cooperative, year, invoices)
    == invoices.sum(each => parts_of_first(count, year, each.parts))

  if count > 0 {
    invoices_add_up(count - 1, year, invoices)
    prove every invoice in invoices {
      parts_of_first(count, year, invoice.parts)
        == parts_of_first(count - 1, year, invoice.parts)
          + owed_in_parts(:household(count - 1), year, invoice.parts)
    } by {
      prove every part in invoice.parts {
        pieces_of_first(count, part.pieces)
          == pieces_of_first(count - 1, part.pieces)
            + owed_in_pieces(:household(count - 1), part.pieces)
      } by {
        one_more_household_in_pieces(count - 1, part.pieces)
      }
    }
  } else {
    prove every invoice in invoices {
      parts_of_first(0, year, invoice.parts) == owed_in_parts(:cooperative, year, invoice.parts)
    } by {
      prove every part in invoice.parts {
        pieces_of_first(0, part.pieces) == owed_in_pieces(:cooperative, part.pieces)
      } by {
        prove every piece in part.pieces {
          owed_by_first(0, piece.split.portions)
            == owed_in_portions(:cooperative, piece.split.portions)
        }
      }
    }
  }
}

proof fn one_more_household_in_pieces(id: Size, pieces: [Piece]) {
  claim pieces_of_first(id + 1, pieces)
    == pieces_of_first(id, pieces) + owed_in_pieces(:household(id), pieces)

  prove every piece in pieces {
    owed_by_first(id + 1, piece.split.portions)
      == owed_by_first(id, piece.split.portions)
        + owed_in_portions(:household(id), piece.split.portions)
  } by {
    one_more_household(id, piece.split.portions)
  }
}

proof fn one_more_household(id: Size, portions: [Portion]) {
  claim owed_by_first(id + 1, portions)
    == owed_by_first(id, portions) + owed_in_portions(:household(id), portions)
}

proof fn every_payer_is_listed(books: Books, at: Size, which: Size, nth: Size) {
  require books.has_piece(at, which, nth)

  spec piece = books.invoices[at].parts[which].pieces[nth]
  spec count = books.households.size
  claim owed_by_first(count, piece.split.portions) == piece.charged()

  prove every i, portion in piece.split.portions {
    shares_of_first(count, portion.shares) == portion.shares.sum(share => share.cents)
  } by {
    prove every share in portion.shares {
      occupancy.answers_for(share.payer, share.period, books.occupancies[i].stays)
    }

    prove every share in portion.shares { is_among(share.payer, count) }
  }
}

// What the cooperative and the first `count` households owe.
spec fn parts_of_first(count: Int, year: Int, parts: [Part]) -> Int {
  parts.sum(part => if year_of(part) == year { pieces_of_first(count, part.pieces) } else { 0 })
}

spec fn pieces_of_first(count: Int, pieces: [Piece]) -> Int {
  pieces.sum(piece => owed_by_first(count, piece.split.portions))
}

spec fn owed_by_first(count: Int, portions: [Portion]) -> Int {
  portions.sum(portion => shares_of_first(count, portion.shares))
}

spec fn shares_of_first(count: Int, shares: [Share]) -> Int {
  shares.sum(share => if is_among(share.payer, count) { share.cents } else { 0 })
}

proof fn neighbors_never_change_an_invoice(
  one: Books,
  other: Books,
  id: Size,
  at: Size,
  year: Int,
) {
  require differ_only_in_neighbors(one, other, id), at < one.invoices.size
  require sharing_finishes(one), sharing_finishes(other)

  spec parts = one.invoices[at].parts
  spec other_parts = other.invoices[at].parts
  claim owed_in_parts(:household(id), year, parts)
    == owed_in_parts(:household(id), year, other_parts)

  prove parts.map(part => part.cost) == other_parts.map(part => part.cost)
  prove every which in 0..parts.size { parts[which].cost == other_parts[which].cost }

  prove every which in 0..parts.size {
    owed_in_pieces(:household(id), parts[which].pieces)
      == owed_in_pieces(:household(id), other_parts[which].pieces)
  } by {
    prove every nth in 0..parts[which].pieces.size {
      owed_in_portions(:household(id), parts[which].pieces[nth].split.portions)
        == owed_in_portions(:household(id), other_parts[which].pieces[nth].split.portions)
    } by {
      neighbors_never_change_a_piece(one, other, id, at, which, nth)
    }
  }
}

proof fn neighbors_never_change_a_piece(
  one: Books,
  other: Books,
  id: Size,
  at: Size,
  which: Size,
  nth: Size,
) {
  require differ_only_in_neighbors(one, other, id)
  require one.has_piece(at, which, nth), other.has_piece(at, which, nth)
  require one.invoices[at].parts[which].pieces[nth].cut()
    == other.invoices[at].parts[which].pieces[nth].cut()
  require sharing_finishes(one), sharing_finishes(other)

  spec piece = one.invoices[at].parts[which].pieces[nth]
  spec portions = piece.split.portions
  spec other_portions = other.invoices[at].parts[which].pieces[nth].split.portions
  claim owed_in_portions(:household(id), portions)
    == owed_in_portions(:household(id), other_portions)

  spec measure = piece.row.measure
  prove sharing.split(piece.cost, measure, one.apartments, one.occupancies) returns _
  prove sharing.split(piece.cost, measure, one.apartments, other.occupancies) returns _
  prove every i in 0..portions.size {
    owed_in_shares(:household(id), portions[i].shares)
      == owed_in_shares(:household(id), other_portions[i].shares)
  } by {
    if one.occupancies[i] == other.occupancies[i] {
      // The same stays give the same portion.
      sharing.neighbors_never_matter(
        piece.cost, measure, one.apartments, one.occupancies, other.occupancies, i,
      )
      prove portions[i] == other_portions[i]
    } else {
      prove other.occupancies[i].stays.all(stay => stay.household != id)

      // The household never had this apartment, in either of the books.
      stranger_owes_nothing(other, id, at, which, nth, i)
      stranger_owes_nothing(one, id, at, which, nth, i)
    }
  }
}

proof fn stranger_owes_nothing(
  books: Books,
  id: Size,
  at: Size,
  which: Size,
  nth: Size,
  apartment: Size,
) {
  require books.has_piece(at, which, nth), apartment < books.apartments.size
  require books.occupancies[apartment].stays.all(stay => stay.household != id)

  spec shares = books.invoices[at].parts[which].pieces[nth].split.portions[apartment].shares
  claim owed_in_shares(:household(id), shares) == 0

  payers_answer_for_their_shares(books, at, which, nth, apartment)
}
