// The terms and lemmas that the ledger's proofs work with.
part of ledger

// Whether the bills have all the shares before this one, and no others.
spec fn is_gathered(
  bills: Map<Account, List<Charge>>,
  invoices: [Invoice],
  id: Int,
  apartment: Int,
  at: Int,
) -> Bool {
  0 <= id <= invoices.size
    and (every _, charges in bills { not charges.is_empty() })
    and (every account: Account, charge: Charge {
      (bills.get(account) else []).count_of(charge)
        == if belongs_on(account, charge, invoices) and is_before(charge, id, apartment, at) {
          1
        } else {
          0
        }
    })
    and every account: Account {
      listed_total(bills, account, invoices)
        == owed_on(account, invoices[..id]) + owed_so_far(account, invoices, id, apartment, at)
    }
}

spec fn is_before(charge: Charge, id: Int, apartment: Int, at: Int) -> Bool {
  if charge.invoice != id { return charge.invoice < id }
  if charge.apartment != apartment { return charge.apartment < apartment }
  charge.share < at
}

// What's owed in the shares of one invoice that come before this one.
spec fn owed_so_far(
  account: Account,
  invoices: [Invoice],
  id: Int,
  apartment: Int,
  at: Int,
) -> Int {
  invoice = invoices.get(id) else return 0
  portions = invoice.split.portions
  if not is_of(invoice, account.1, account.2) or apartment < 0 { return 0 }
  if apartment >= portions.size { return owed_in_portions(account.0, portions) }
  if not (0 <= at <= portions[apartment].shares.size) { return 0 }
  owed_in_portions(account.0, portions[..apartment])
    + owed_in_shares(account.0, portions[apartment].shares[..at])
}

proof fn categories_add_up(payer: Payer, year: Int, count: Size, invoices: [Invoice]) {
  claim owed_in_categories(payer, year, count, invoices)
    == invoices.sum(invoice => if year_of(invoice) == year and invoice.heading.category < count {
      owed_in_portions(payer, invoice.split.portions)
    } else {
      0
    })

  if count > 0 { categories_add_up(payer, year, count - 1, invoices) }
}

// Whether the payer is the cooperative or one of the first `count` households.
spec fn is_among(payer: Payer, count: Int) -> Bool { payer is not :household(id) or id < count }

proof fn invoices_add_up(count: Size, year: Int, invoices: [Invoice]) {
  claim range_list(0, count).sum(id => owed_for_year(:household(id), year, invoices))
      + owed_for_year(:cooperative, year, invoices)
    == invoices.sum(each => if year_of(each) == year {
      owed_by_first(count, each.split.portions)
    } else {
      0
    })

  if count > 0 {
    invoices_add_up(count - 1, year, invoices)
    prove every invoice in invoices {
      owed_by_first(count, invoice.split.portions)
        == owed_by_first(count - 1, invoice.split.portions)
          + owed_in_portions(:household(count - 1), invoice.split.portions)
    } by {
      one_more_household(count - 1, invoice.split.portions)
    }
  } else {
    prove every invoice in invoices {
      owed_by_first(0, invoice.split.portions)
        == owed_in_portions(:cooperative, invoice.split.portions)
    }
  }
}

proof fn one_more_household(id: Size, portions: [Portion]) {
  claim owed_by_first(id + 1, portions)
    == owed_by_first(id, portions) + owed_in_portions(:household(id), portions)
}

proof fn every_payer_is_listed(books: Books, at: Size) {
  require at < books.invoices.size

  spec invoice = books.invoices[at]
  spec count = books.households.size
  claim owed_by_first(count, invoice.split.portions) == invoice.cost.amount

  prove every i, portion in invoice.split.portions {
    shares_of_first(count, portion.shares) == portion.shares.sum(share => share.cents)
  } by {
    prove every share in portion.shares {
      occupancy.answers_for(share.payer, share.period, books.occupancies[i].stays)
    }

    prove every share in portion.shares { is_among(share.payer, count) }
  }
}

// What the cooperative and the first `count` households owe.
spec fn owed_by_first(count: Int, portions: [Portion]) -> Int {
  portions.sum(portion => shares_of_first(count, portion.shares))
}

spec fn shares_of_first(count: Int, shares: [Share]) -> Int {
  shares.sum(share => if is_among(share.payer, count) { share.cents } else { 0 })
}

proof fn neighbors_never_change_an_invoice(one: Books, other: Books, id: Size, at: Size) {
  require differ_only_in_neighbors(one, other, id), at < one.invoices.size
  require sharing_finishes(one), sharing_finishes(other)

  spec portions = one.invoices[at].split.portions
  spec other_portions = other.invoices[at].split.portions
  claim owed_in_portions(:household(id), portions)
    == owed_in_portions(:household(id), other_portions)

  spec cost = one.invoices[at].cost
  prove identical(cost, other.invoices[at].cost)
  prove sharing.split(cost, one.apartments, one.occupancies) returns _
  prove sharing.split(cost, one.apartments, other.occupancies) returns _
  prove every i in 0..portions.size {
    owed_in_shares(:household(id), portions[i].shares)
      == owed_in_shares(:household(id), other_portions[i].shares)
  } by {
    if one.occupancies[i] == other.occupancies[i] {
      sharing.neighbors_never_matter(cost, one.apartments, one.occupancies, other.occupancies, i)
      prove portions[i] == other_portions[i]
    } else {
      prove one.occupancies[i].stays.all(stay => stay.household != id)
      prove other.occupancies[i].stays.all(stay => stay.household != id)
      stranger_owes_nothing(one, id, at, i)
      stranger_owes_nothing(other, id, at, i)
    }
  }
}

proof fn stranger_owes_nothing(books: Books, id: Size, at: Size, apartment: Size) {
  require at < books.invoices.size and apartment < books.apartments.size
  require books.occupancies[apartment].stays.all(stay => stay.household != id)

  spec shares = books.invoices[at].split.portions[apartment].shares
  claim owed_in_shares(:household(id), shares) == 0

  prove every share in shares { share.payer != :household(id) }
}
