// Gathers the invoices' shares into a bill for each payer and year.
part proofs/ledger

import ./books { Books, Invoice }
import ./calendar { Day, date }
import ./occupancy { Payer }
import ./sharing { Cents, Portion, Share }

// A line of a bill. It holds no amount of its own, only where its share is in an invoice's split,
// so a bill can't disagree with an invoice.
pub data Charge { invoice: Size, apartment: Size, share: Size }

// A payer, a year and a category.
type Account = (Payer, Int, Size)

pub type Ledger {
  pub readonly books: Books,
  pub readonly years: List<Int>,
  bills: Map<Account, List<Charge>>,
}
  // The years are those that have invoices, in order.
  claim every year: Int {
    @years.has(year) == @books.invoices.any(invoice => year_of(invoice) == year)
  }

  claim every i in 1..@years.size { @years[i - 1] < @years[i] }

  // Each share is listed once, under its own payer, year and category, and nothing else is listed.
  claim every account: Account, charge: Charge {
    (@bills.get(account) else []).count_of(charge)
      == if belongs_on(account, charge, @books.invoices) { 1 } else { 0 }
  }

  claim every _, charges in @bills { not charges.is_empty() }
  claim every account: Account {
    listed_total(@bills, account, @books.invoices) == owed_on(account, @books.invoices)
  }

// An invoice is billed in the year in which its period ends.
pub spec fn year_of(invoice: Invoice) -> Int { date(invoice.cost.period.last).year }

pub spec fn is_of(invoice: Invoice, year: Int, category: Int) -> Bool {
  year_of(invoice) == year and invoice.heading.category == category
}

// It's none if the charge names no share.
pub spec fn share_of(charge: Charge, invoices: [Invoice]) -> Share? {
  invoice = try invoices.get(charge.invoice)
  portion = try invoice.split.portions.get(charge.apartment)
  portion.shares.get(charge.share)
}

spec fn cents_of(charge: Charge, invoices: [Invoice]) -> Int {
  if share_of(charge, invoices) is some(share) { share.cents } else { 0 }
}

spec fn listed_total(
  bills: Map<Account, List<Charge>>,
  account: Account,
  invoices: [Invoice],
) -> Int {
  (bills.get(account) else []).sum(charge => cents_of(charge, invoices))
}

// Whether the charge names a share of that payer's, in an invoice of that year and category.
spec fn belongs_on(account: Account, charge: Charge, invoices: [Invoice]) -> Bool {
  share_of(charge, invoices) is some(share)
    and share.payer == account.0
    and is_of(invoices[charge.invoice], account.1, account.2)
}

// These say what a payer owes, straight from the invoices' splits.
pub spec fn owed_in_shares(payer: Payer, shares: [Share]) -> Int {
  shares.sum(share => if share.payer == payer { share.cents } else { 0 })
}

pub spec fn owed_in_portions(payer: Payer, portions: [Portion]) -> Int {
  portions.sum(portion => owed_in_shares(payer, portion.shares))
}

spec fn owed_on(account: Account, invoices: [Invoice]) -> Int {
  invoices.sum(invoice => if is_of(invoice, account.1, account.2) {
    owed_in_portions(account.0, invoice.split.portions)
  } else {
    0
  })
}

spec fn owed_in_categories(payer: Payer, year: Int, count: Size, invoices: [Invoice]) -> Int {
  range_list(0, count).sum(id => owed_on((payer, year, id), invoices))
}

pub spec fn owed_for_year(payer: Payer, year: Int, invoices: [Invoice]) -> Int {
  invoices.sum(invoice => if year_of(invoice) == year {
    owed_in_portions(payer, invoice.split.portions)
  } else {
    0
  })
}

pub fn Ledger.new(take books: Books) -> Ledger {
  claim identical(result.books, old books)

  var bills = Map<Account, List<Charge>>(), years = Set<Int>()
  for id, invoice in books.invoices {
    invariant every each: Int {
      years.has(each) == books.invoices[..id].any(one => year_of(one) == each)
    }

    invariant is_gathered(bills, books.invoices, id, 0, 0)

    year = invoice.year()
    _ = years.add(year)
    for apartment, portion in invoice.split.portions {
      invariant is_gathered(bills, books.invoices, id, apartment, 0)

      for at, share in portion.shares {
        invariant is_gathered(bills, books.invoices, id, apartment, at)

        edit charges = bills.get_or_insert((share.payer, year, invoice.heading.category), [])
        charges.push(Charge { invoice: id, apartment, share: at })
      }
    }
  }

  Ledger { books, years: years.keys().sorted(), bills }
}

pub fn Ledger.share(self, charge: Charge) -> read Share {
  claim share_of(charge, @books.invoices) == result

  @books.invoices[charge.invoice].split.portions[charge.apartment].shares[charge.share]
}

pub fn Ledger.charges(self, payer: Payer, year: Int, category: Size) -> [Charge] {
  claim every charge: Charge {
    result.count_of(charge)
      == if belongs_on((payer, year, category), charge, @books.invoices) { 1 } else { 0 }
  }

  @bills.get((payer, year, category)) else []
}

// It's none if the payer shared no invoice of that category and year.
pub fn Ledger.category_total(self, payer: Payer, year: Int, category: Size) -> Cents? {
  claim (result is none) == @charges(payer, year, category).is_empty()
  claim (result else 0)
    == @charges(payer, year, category).sum(each => cents_of(each, @books.invoices))
  claim (result else 0) == owed_on((payer, year, category), @books.invoices)

  charges = try @bills.get((payer, year, category))
  prove every charge in charges { charges.count_of(charge) > 0 }
  prove every charge in charges { belongs_on((payer, year, category), charge, @books.invoices) }
  prove charges.sum(each => cents_of(each, @books.invoices))
    == owed_on((payer, year, category), @books.invoices)
  charges.sum(charge => @share(charge).cents)
}

// It's none if the payer has no bill for that year.
pub fn Ledger.bill_total(self, payer: Payer, year: Int) -> Cents? {
  spec count = @books.categories.size
  claim (result is none) == every id in 0..count { @charges(payer, year, id).is_empty() }
  claim (result else 0) == owed_in_categories(payer, year, count, @books.invoices)
  claim (result else 0) == owed_for_year(payer, year, @books.invoices)

  proof categories_add_up(payer, year, count, @books.invoices)
  total_of(List.filled_by(@books.categories.size, id => @category_total(payer, year, id)))
}

// What the whole building was invoiced, or none if there's no such invoice.
pub fn Ledger.building_total(self, year: Int, category: Size) -> Cents? {
  claim (result is not none) == @books.invoices.any(each => is_of(each, year, category))
  claim (result else 0)
    == @books.invoices.sum(each => if is_of(each, year, category) { each.cost.amount } else { 0 })

  total_of(@books.invoices.map(invoice => {
    is_counted = invoice.heading.category == category and invoice.year() == year
    if is_counted { some(invoice.cost.amount) } else { none }
  }))
}

// Adds up the amounts that are there. It's none if none is.
pub fn total_of(amounts: [Cents?]) -> Cents? {
  claim (result is none) == amounts.all(amount => amount is none)
  claim (result else 0) == amounts.sum(amount => amount else 0)

  present = amounts.filter_map(amount => amount)
  if present.is_empty() { none } else { present.sum() }
}

// Between them, the households and the cooperative are billed for a year's invoices exactly.
// `owed_for_year` is what `bill_total` returns.
pub proof fn bills_add_up_to_invoices(books: Books, year: Int) {
  claim range_list(0, books.households.size)
        .sum(id => owed_for_year(:household(id), year, books.invoices))
      + owed_for_year(:cooperative, year, books.invoices)
    == books.invoices.sum(each => if year_of(each) == year { each.cost.amount } else { 0 })

  invoices_add_up(books.households.size, year, books.invoices)
  prove every at, invoice in books.invoices {
    owed_by_first(books.households.size, invoice.split.portions) == invoice.cost.amount
  } by {
    every_payer_is_listed(books, at)
  }
}

// A year's bill charges only for days in that year.
pub proof fn bills_keep_to_their_year(
  ledger: Ledger,
  payer: Payer,
  year: Int,
  category: Size,
  charge: Charge,
  day: Day,
) {
  require ledger.charges(payer, year, category).has(charge)
  claim share_of(charge, ledger.books.invoices) is some(share)
    and (not share.period.includes(day) or date(day).year == year)
}

// A household's bill stays the same, to the cent, whoever moves in or out of the apartments that
// it never had.
pub proof fn neighbors_never_change_a_bill(one: Ledger, other: Ledger, id: Size, year: Int) {
  require differ_only_in_neighbors(one.books, other.books, id)
  require sharing_finishes(one.books), sharing_finishes(other.books)
  claim (one.bill_total(:household(id), year) else 0)
    == (other.bill_total(:household(id), year) else 0)

  prove every at in 0..one.books.invoices.size {
    owed_in_portions(:household(id), one.books.invoices[at].split.portions)
      == owed_in_portions(:household(id), other.books.invoices[at].split.portions)
  } by {
    neighbors_never_change_an_invoice(one.books, other.books, id, at)
  }
}

pub spec fn differ_only_in_neighbors(one: Books, other: Books, id: Size) -> Bool {
  identical(one.apartments, other.apartments)
    and one.invoices.size == other.invoices.size
    and (every at, invoice in one.invoices { invoice.cost == other.invoices[at].cost })
    and every at, occupancy in one.occupancies {
      occupancy == other.occupancies[at]
        or (occupancy.stays + other.occupancies[at].stays).all(stay => stay.household != id)
    }
}

// Books that exist meet this, since each of these calls was made as its invoice was added.
pub spec fn sharing_finishes(books: Books) -> Bool {
  every invoice in books.invoices {
    sharing.split(invoice.cost, books.apartments, books.occupancies) returns _
  }
}
