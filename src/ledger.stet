// Gathers the invoices' shares into a bill for each payer and year.
import ./books { Books }
import ./occupancy { Payer }
import ./sharing { Cents, Share }

// A line of a bill. It holds no amount of its own, only where its share is in an invoice's split,
// so a bill can't disagree with an invoice.
pub data Charge { invoice: Size, apartment: Size, share: Size }

pub type Ledger {
  pub readonly books: Books,

  // The years that have invoices, in order.
  pub readonly years: List<Int>,

  // The charges by payer, year and category.
  bills: Map<(Payer, Int, Size), List<Charge>>,
}

pub fn Ledger.new(take books: Books) -> Ledger {
  var bills = Map<(Payer, Int, Size), List<Charge>>(), years = Set<Int>()
  for id, invoice in books.invoices {
    year = invoice.year()
    _ = years.add(year)
    for apartment, part in invoice.split.parts {
      for at, share in part.shares {
        edit charges = bills.get_or_insert((share.payer, year, invoice.heading.category), [])
        charges.push(Charge { invoice: id, apartment, share: at })
      }
    }
  }

  Ledger { books, years: years.keys().sorted(), bills }
}

pub fn Ledger.share(self, charge: Charge) -> read Share {
  @books.invoices[charge.invoice].split.parts[charge.apartment].shares[charge.share]
}

pub fn Ledger.charges(self, payer: Payer, year: Int, category: Size) -> [Charge] {
  @bills.get((payer, year, category)) else []
}

// It's none if the payer shared no invoice of that category and year.
pub fn Ledger.category_total(self, payer: Payer, year: Int, category: Size) -> Cents? {
  charges = try @bills.get((payer, year, category))
  charges.sum(charge => @share(charge).cents)
}

// It's none if the payer has no bill for that year.
pub fn Ledger.bill_total(self, payer: Payer, year: Int) -> Cents? {
  total_of(List.filled_by(@books.categories.size, id => @category_total(payer, year, id)))
}

// What the whole building was invoiced, or none if there's no such invoice.
pub fn Ledger.building_total(self, year: Int, category: Size) -> Cents? {
  total_of(@books.invoices.map(invoice => {
    is_counted = invoice.heading.category == category and invoice.year() == year
    if is_counted { some(invoice.cost.amount) } else { none }
  }))
}

// Adds up the amounts that are there. It's none if none is.
pub fn total_of(amounts: [Cents?]) -> Cents? {
  present = amounts.filter_map(amount => amount)
  if present.is_empty() { none } else { present.sum() }
}
