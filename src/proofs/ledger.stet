// The terms and lemmas that the ledger's proofs work with.
part of ledger

// Whether the bills have all the shares before this one, and no others.
spec fn is_gathered(
  bills: Map<Account, List<Charge>>,
  invoices: [Invoice],
  id: Int,
  which: Int,
  apartment: Int,
  at: Int,
) -> Bool {
  0 <= id <= invoices.size
    and (every _, charges in bills { not charges.is_empty() })
    and (every account: Account, charge: Charge {
      (bills.get(account) else []).count_of(charge)
        == if belongs_on(account, charge, invoices)
            and is_before(charge, id, which, apartment, at) {
              1
            } else {
              0
            }
    })
    and every account: Account {
      listed_total(bills, account, invoices)
        == owed_on(account, invoices[..id])
          + owed_so_far(account, invoices, id, which, apartment, at)
    }
}

spec fn is_before(charge: Charge, id: Int, which: Int, apartment: Int, at: Int) -> Bool {
  if charge.invoice != id { return charge.invoice < id }
  if charge.part != which { return charge.part < which }
  if charge.apartment != apartment { return charge.apartment < apartment }
  charge.share < at
}

// What's owed in the shares of one invoice that come before this one.
spec fn owed_so_far(
  account: Account,
  invoices: [Invoice],
  id: Int,
  which: Int,
  apartment: Int,
  at: Int,
) -> Int {
  invoice = invoices.get(id) else return 0
  if invoice.heading.category != account.2 or which < 0 { return 0 }
  if which >= invoice.parts.size { return owed_in_parts(account.0, account.1, invoice.parts) }
  owed_in_parts(account.0, account.1, invoice.parts[..which])
    + owed_in_part_so_far(account, invoice.parts[which], apartment, at)
}

spec fn owed_in_part_so_far(account: Account, part: Part, apartment: Int, at: Int) -> Int {
  portions = part.split.portions
  if year_of(part) != account.1 or apartment < 0 { return 0 }
  if apartment >= portions.size { return owed_in_portions(account.0, portions) }
  if not (0 <= at <= portions[apartment].shares.size) { return 0 }
  owed_in_portions(account.0, portions[..apartment])
    + owed_in_shares(account.0, portions[apartment].shares[..at])
}

proof fn categories_add_up(payer: Payer, year: Int, count: Size, invoices: [Invoice]) {
  claim owed_in_categories(payer, year, count, invoices)
    == invoices.sum(invoice => if invoice.heading.category < count {
      owed_in_parts(payer, year, invoice.parts)
    } else {
      0
    })

  if count > 0 { categories_add_up(payer, year, count - 1, invoices) }
}

// Whether the payer is the cooperative or one of the first `count` households.
spec fn is_among(payer: Payer, count: Int) -> Bool { payer is not :household(id) or id < count }

proof fn invoices_add_up(count: Size, year: Int, invoices: [Invoice]) {
  claim range_list(0, count).sum(id => owed_for_year(:household(id), year, invoices))
      + owed_for_year(:cooperative, year, invoices)
    == invoices.sum(each => parts_of_first(count, year, each.parts))

  if count > 0 {
    invoices_add_up(count - 1, year, invoices)
    prove every invoice in invoices {
      parts_of_first(count, year, invoice.parts)
        == parts_of_first(count - 1, year, invoice.parts)
          + owed_in_parts(:household(count - 1), year, invoice.parts)
    } by {
      prove every part in invoice.parts {
        owed_by_first(count, part.split.portions)
          == owed_by_first(count - 1, part.split.portions)
            + owed_in_portions(:household(count - 1), part.split.portions)
      } by {
        one_more_household(count - 1, part.split.portions)
      }
    }
  } else {
    prove every invoice in invoices {
      parts_of_first(0, year, invoice.parts) == owed_in_parts(:cooperative, year, invoice.parts)
    } by {
      prove every part in invoice.parts {
        owed_by_first(0, part.split.portions) == owed_in_portions(:cooperative, part.split.portions)
      }
    }
  }
}

proof fn one_more_household(id: Size, portions: [Portion]) {
  claim owed_by_first(id + 1, portions)
    == owed_by_first(id, portions) + owed_in_portions(:household(id), portions)
}

proof fn every_payer_is_listed(books: Books, at: Size, which: Size) {
  require at < books.invoices.size and which < books.invoices[at].parts.size

  spec part = books.invoices[at].parts[which]
  spec count = books.households.size
  claim owed_by_first(count, part.split.portions) == part.cost.amount

  prove every i, portion in part.split.portions {
    shares_of_first(count, portion.shares) == portion.shares.sum(share => share.cents)
  } by {
    prove every share in portion.shares {
      occupancy.answers_for(share.payer, share.period, books.occupancies[i].stays)
    }

    prove every share in portion.shares { is_among(share.payer, count) }
  }
}

// What the cooperative and the first `count` households owe.
spec fn parts_of_first(count: Int, year: Int, parts: [Part]) -> Int {
  parts.sum(part => if year_of(part) == year {
    owed_by_first(count, part.split.portions)
  } else {
    0
  })
}

spec fn owed_by_first(count: Int, portions: [Portion]) -> Int {
  portions.sum(portion => shares_of_first(count, portion.shares))
}

spec fn shares_of_first(count: Int, shares: [Share]) -> Int {
  shares.sum(share => if is_among(share.payer, count) { share.cents } else { 0 })
}

proof fn neighbors_never_change_an_invoice(
  one: Books,
  other: Books,
  id: Size,
  at: Size,
  year: Int,
) {
  require differ_only_in_neighbors(one, other, id), at < one.invoices.size
  require sharing_finishes(one), sharing_finishes(other)

  spec parts = one.invoices[at].parts
  spec other_parts = other.invoices[at].parts
  claim owed_in_parts(:household(id), year, parts)
    == owed_in_parts(:household(id), year, other_parts)

  prove parts.map(part => part.cost) == other_parts.map(part => part.cost)
  prove every which in 0..parts.size { parts[which].cost == other_parts[which].cost }

  prove every which in 0..parts.size {
    owed_in_portions(:household(id), parts[which].split.portions)
      == owed_in_portions(:household(id), other_parts[which].split.portions)
  } by {
    neighbors_never_change_a_part(one, other, id, at, which)
  }
}

proof fn neighbors_never_change_a_part(one: Books, other: Books, id: Size, at: Size, which: Size) {
  require differ_only_in_neighbors(one, other, id), at < one.invoices.size
  require which < one.invoices[at].parts.size and which < other.invoices[at].parts.size
  require one.invoices[at].parts[which].cost == other.invoices[at].parts[which].cost
  require sharing_finishes(one), sharing_finishes(other)

  spec portions = one.invoices[at].parts[which].split.portions
  spec other_portions = other.invoices[at].parts[which].split.portions
  claim owed_in_portions(:household(id), portions)
    == owed_in_portions(:household(id), other_portions)

  spec cost = one.invoices[at].parts[which].cost
  spec measure = one.invoices[at].parts[which].measure
  prove sharing.split(cost, measure, one.apartments, one.occupancies) returns _
  prove sharing.split(cost, measure, one.apartments, other.occupancies) returns _
  prove every i in 0..portions.size {
    owed_in_shares(:household(id), portions[i].shares)
      == owed_in_shares(:household(id), other_portions[i].shares)
  } by {
    if one.occupancies[i] == other.occupancies[i] {
      // The same stays give the same portion.
      sharing.neighbors_never_matter(
        cost, measure, one.apartments, one.occupancies, other.occupancies, i,
      )
      prove portions[i] == other_portions[i]
    } else {
      prove other.occupancies[i].stays.all(stay => stay.household != id)

      // The household never had this apartment, in either of the books.
      stranger_owes_nothing(other, id, at, which, i)
      stranger_owes_nothing(one, id, at, which, i)
    }
  }
}

proof fn stranger_owes_nothing(books: Books, id: Size, at: Size, which: Size, apartment: Size) {
  require at < books.invoices.size and which < books.invoices[at].parts.size
  require apartment < books.apartments.size
  require books.occupancies[apartment].stays.all(stay => stay.household != id)

  spec shares = books.invoices[at].parts[which].split.portions[apartment].shares
  claim owed_in_shares(:household(id), shares) == 0

  payers_answer_for_their_shares(books, at, which, apartment)
}
