// The cooperative's records, with every invoice already shared.
import ./calendar
import ./occupancy { Occupancy, Payer }
import ./sharing { Apartment, Cents, Cost, Rule, Split }

// Two households can have the same name, so it's the member number that tells them apart.
pub data Household { member: Text, name: Text }

// `unit` is what the rule's meter counts, and is empty if there's none.
pub data Category { name: Text, rule: Rule, unit: Text }

// What's written on an invoice, apart from its cost.
pub data Heading { number: Text, supplier: Text, description: Text, category: Size }

pub type Invoice {
  pub readonly heading: Heading,
  pub readonly cost: Cost,
  pub readonly split: Split,
}
  // The shares of an invoice add up to it exactly.
  claim @split.parts.sum(part => part.shares.sum(share => share.cents)) == @cost.amount

// There's an occupancy for each apartment. Records refer to each other by their positions here.
pub data Books {
  apartments: List<Apartment> = [],
  occupancies: List<Occupancy> = [],
  households: List<Household> = [],
  categories: List<Category> = [],
  invoices: List<Invoice> = [],
}

pub fn Invoice.new(take heading: Heading, take cost: Cost, books: Books) -> Invoice {
  Invoice { heading, cost, split: sharing.split(cost, books.apartments, books.occupancies) }
}

// The year whose bills have this invoice.
pub fn Invoice.year(self) -> Int { calendar.date(@cost.period.last).year }

pub fn Books.payer_name(self, payer: Payer) -> Text {
  match payer {
    :household(id) => @households[id].name
    :cooperative => "The cooperative"
  }
}

// The fraction of the invoice that this weight stands for, without its part of a cent.
pub fn Invoice.whole_cents(self, weight: Size) -> Cents {
  Int(i128(@cost.amount) * weight / @split.whole)
}

pub fn Invoice.is_exact(self, weight: Size) -> Bool {
  i128(@cost.amount) * weight % @split.whole == 0
}

pub fn Invoice.has_leftover_cent(self, weight: Size, charged: Cents) -> Bool {
  charged != @whole_cents(weight)
}
