// Gathers the invoices' shares into a bill for each payer and year.
part promises/ledger, proofs/ledger

import ./books {
  Books, Invoice, only_its_apartment_is_charged, part_keeps_to_its_year,
  payers_answer_for_their_shares,
}
import ./calendar { Day, date }
import ./occupancy { Payer, answers_for }
import ./parts { Part, Piece }
import ./pieces
import ./rules { later_rules_never_apply }
import ./sharing { Cents, Portion, Share }
import ./years

// A line of a bill. It holds no amount of its own, only where its share is in an invoice,
// so a bill can't disagree with an invoice. There can be millions, so the small positions are u32s.
pub data Charge { invoice: Size, part: u32, piece: u32, apartment: Size, share: Size }

// A payer, a year and a category.
type Account = (Payer, Int, Size)

pub type Ledger {
  pub readonly books: Books,
  pub readonly years: List<Int>,
  bills: Map<Account, List<Charge>>,
}
  // The years are those that have a part of some invoice, in order.
  claim every year: Int {
    @years.has(year) == @books.invoices.any(invoice => has_year(invoice.parts, year))
  }

  claim every i in 1..@years.size { @years[i - 1] < @years[i] }

  // Each share is listed once, under its own payer, year and category, and nothing else is listed.
  claim every account: Account, charge: Charge {
    (@bills.get(account) else []).count_of(charge)
      == if belongs_on(account, charge, @books.invoices) { 1 } else { 0 }
  }

  claim every _, charges in @bills { not charges.is_empty() }
  claim every account: Account {
    listed_total(@bills, account, @books.invoices) == owed_on(account, @books.invoices)
  }

pub fn Ledger.new(take books: Books) -> Ledger {
  claim identical(result.books, old books)

  var bills = Map<Account, List<Charge>>(), years = Set<Int>()
  for invoice_at, invoice in books.invoices {
    invariant every each: Int {
      years.has(each) == books.invoices[..invoice_at].any(one => has_year(one.parts, each))
    }

    invariant is_gathered(bills, books.invoices, invoice_at, 0, 0, 0, 0)

    for part_at, part in invoice.parts {
      invariant every each: Int {
        years.has(each)
          == (books.invoices[..invoice_at].any(one => has_year(one.parts, each))
            or has_year(invoice.parts[..part_at], each))
      }

      invariant is_gathered(bills, books.invoices, invoice_at, part_at, 0, 0, 0)

      year = part.year()
      _ = years.add(year)
      for piece_at, piece in part.pieces {
        invariant is_gathered(bills, books.invoices, invoice_at, part_at, piece_at, 0, 0)

        for apartment_at, portion in piece.split.portions {
          invariant is_gathered(
            bills,
            books.invoices,
            invoice_at,
            part_at,
            piece_at,
            apartment_at,
            0,
          )

          for share_at, share in portion.shares {
            invariant is_gathered(
              bills, books.invoices, invoice_at, part_at, piece_at, apartment_at, share_at,
            )

            proof one_more_share(
              books.invoices, invoice_at, part_at, piece_at, apartment_at, share_at,
            )
            edit charges = bills.get_or_insert((share.payer, year, invoice.details.category), [])
            charges.push(Charge {
              invoice: invoice_at,
              part: u32(part_at),
              piece: u32(piece_at),
              apartment: apartment_at,
              share: share_at,
            })
          }
        }
      }
    }
  }

  Ledger { books, years: years.keys().sorted(), bills }
}

// The apartment that the charge's invoice is charged to alone, or none if that's shared.
pub fn Ledger.charged_to(self, charge: Charge) -> read Text? {
  @books.invoices[charge.invoice].details.apartment
}

pub fn Ledger.part(self, charge: Charge) -> read Part {
  @books.invoices[charge.invoice].parts[charge.part]
}

pub fn Ledger.piece(self, charge: Charge) -> read Piece { @part(charge).pieces[charge.piece] }

pub fn Ledger.share(self, charge: Charge) -> read Share {
  claim share_of(charge, @books.invoices) == result

  @piece(charge).split.portions[charge.apartment].shares[charge.share]
}

pub fn Ledger.charges(self, payer: Payer, year: Int, category: Size) -> [Charge] {
  claim every charge: Charge {
    result.count_of(charge)
      == if belongs_on((payer, year, category), charge, @books.invoices) { 1 } else { 0 }
  }

  @bills.get((payer, year, category)) else []
}

// It's none if the payer shared no invoice of that category and year.
pub fn Ledger.category_total(self, payer: Payer, year: Int, category: Size) -> Cents? {
  claim (result is none) == @charges(payer, year, category).is_empty()
  claim (result else 0)
    == @charges(payer, year, category).sum(each => cents_of(each, @books.invoices))
  claim (result else 0) == owed_on((payer, year, category), @books.invoices)

  charges = try @bills.get((payer, year, category))
  prove every charge in charges { charges.count_of(charge) > 0 }
  charges.sum(charge => @share(charge).cents)
}

// How much of that total is charged to one apartment alone. It's none if no invoice is.
pub fn Ledger.alone_total(self, payer: Payer, year: Int, category: Size) -> Cents? {
  spec own = @charges(payer, year, category)
  claim (result is not none) == own.any(each => is_alone(each, @books.invoices))
  claim (result else 0) == own.sum(each => if is_alone(each, @books.invoices) {
    cents_of(each, @books.invoices)
  } else {
    0
  })

  total_of(@charges(payer, year, category)
    .map(charge => if @charged_to(charge) is none { none } else { some(@share(charge).cents) }))
}

// It's none if the payer has no bill for that year.
pub fn Ledger.bill_total(self, payer: Payer, year: Int) -> Cents? {
  spec count = @books.categories.size
  claim (result is none)
    == every category in 0..count { @charges(payer, year, category).is_empty() }
  claim (result else 0) == owed_in_categories(payer, year, count, @books.invoices)
  claim (result else 0) == owed_for_year(payer, year, @books.invoices)

  proof categories_add_up(payer, year, count, @books.invoices)
  total_of(
    List.filled_by(@books.categories.size, category => @category_total(payer, year, category))
  )
}

// What the whole building was invoiced for that year, or none if no invoice has such a part. It
// leaves out those that are charged to one apartment.
pub fn Ledger.building_total(self, year: Int, category: Size) -> Cents? {
  claim (result is not none)
    == @books.invoices.any(each => is_shared_in(category, each) and has_year(each.parts, year))
  claim (result else 0) == @books.invoices.sum(each => if is_shared_in(category, each) {
    amount_in(year, each.parts)
  } else {
    0
  })

  total_of(
    @books.invoices.map(
      invoice => if invoice.details.category == category and invoice.details.apartment is none {
        year_total(invoice, year)
      } else {
        none
      }
    )
  )
}

fn year_total(invoice: Invoice, year: Int) -> Cents? {
  claim (result is not none) == has_year(invoice.parts, year)
  claim (result else 0) == amount_in(year, invoice.parts)

  invoice.parts[try invoice.find_part(year)].cost.amount
}

// Adds up the amounts that are there. It's none if none is.
pub fn total_of(amounts: [Cents?]) -> Cents? {
  claim (result is none) == amounts.all(amount => amount is none)
  claim (result else 0) == amounts.sum(amount => amount else 0)

  present = amounts.filter_map(amount => amount)
  if present.is_empty() { none } else { present.sum() }
}
