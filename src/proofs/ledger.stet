// The terms and lemmas that the ledger's proofs work with.
part of ledger

spec fn cents_of(charge: Charge, invoices: [Invoice]) -> Int {
  if share_of(charge, invoices) is some(share) { share.cents } else { 0 }
}

spec fn listed_total(
  bills: Map<Account, List<Charge>>,
  account: Account,
  invoices: [Invoice],
) -> Int {
  (bills.get(account) else []).sum(charge => cents_of(charge, invoices))
}

// Whether the bills have all the shares before this one, and no others.
spec fn is_gathered(
  bills: Map<Account, List<Charge>>,
  invoices: [Invoice],
  id: Int,
  apartment: Int,
  at: Int,
) -> Bool {
  0 <= id <= invoices.size
    and (every _, charges in bills { not charges.is_empty() })
    and (every account: Account, charge: Charge {
      (bills.get(account) else []).count_of(charge)
        == if belongs_on(account, charge, invoices) and is_before(charge, id, apartment, at) {
          1
        } else {
          0
        }
    })
    and every account: Account {
      listed_total(bills, account, invoices)
        == owed_on(account, invoices[..id]) + owed_so_far(account, invoices, id, apartment, at)
    }
}

spec fn is_before(charge: Charge, id: Int, apartment: Int, at: Int) -> Bool {
  if charge.invoice != id { return charge.invoice < id }
  if charge.apartment != apartment { return charge.apartment < apartment }
  charge.share < at
}

// What's owed in the shares of one invoice that come before this one.
spec fn owed_so_far(
  account: Account,
  invoices: [Invoice],
  id: Int,
  apartment: Int,
  at: Int,
) -> Int {
  invoice = invoices.get(id) else return 0
  parts = invoice.split.parts
  if not is_of(invoice, account.1, account.2) or apartment < 0 { return 0 }
  if apartment >= parts.size { return owed_in_parts(account.0, parts) }
  if not (0 <= at <= parts[apartment].shares.size) { return 0 }
  owed_in_parts(account.0, parts[..apartment])
    + owed_in_shares(account.0, parts[apartment].shares[..at])
}

spec fn owed_in_categories(payer: Payer, year: Int, count: Size, invoices: [Invoice]) -> Int {
  range_list(0, count).sum(id => owed_on((payer, year, id), invoices))
}

proof fn categories_add_up(payer: Payer, year: Int, count: Size, invoices: [Invoice]) {
  claim owed_in_categories(payer, year, count, invoices)
    == invoices.sum(invoice => if year_of(invoice) == year and invoice.heading.category < count {
      owed_in_parts(payer, invoice.split.parts)
    } else {
      0
    })

  if count > 0 { categories_add_up(payer, year, count - 1, invoices) }
}
