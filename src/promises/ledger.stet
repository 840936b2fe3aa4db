// What's proved of all bills, and the terms that the claims in ledger.stet use. None of it runs.
part of ledger

// The terms

// A part is billed in the year of its days.
pub spec fn year_of(part: Part) -> Int { date(part.cost.period.last).year }

pub spec fn has_year(parts: [Part], year: Int) -> Bool { parts.any(part => year_of(part) == year) }

pub spec fn amount_in(year: Int, parts: [Part]) -> Int {
  parts.sum(part => if year_of(part) == year { part.cost.amount } else { 0 })
}

// It's none if the charge names no share.
pub spec fn share_of(charge: Charge, invoices: [Invoice]) -> Share? {
  invoice = try invoices.get(charge.invoice)
  part = try invoice.parts.get(charge.part)
  piece = try part.pieces.get(charge.piece)
  portion = try piece.split.portions.get(charge.apartment)
  portion.shares.get(charge.share)
}

spec fn cents_of(charge: Charge, invoices: [Invoice]) -> Int {
  if share_of(charge, invoices) is some(share) { share.cents } else { 0 }
}

spec fn is_alone(charge: Charge, invoices: [Invoice]) -> Bool {
  invoices.get(charge.invoice) is some(invoice) and invoice.details.apartment is not none
}

spec fn is_shared_in(category: Size, invoice: Invoice) -> Bool {
  invoice.details.category == category and invoice.details.apartment is none
}

spec fn listed_total(
  bills: Map<Account, List<Charge>>,
  account: Account,
  invoices: [Invoice],
) -> Int {
  (bills.get(account) else []).sum(charge => cents_of(charge, invoices))
}

// Whether the charge names a share of that payer's, in a part of that year and category.
spec fn belongs_on(account: Account, charge: Charge, invoices: [Invoice]) -> Bool {
  share_of(charge, invoices) is some(share)
    and share.payer == account.0
    and year_of(invoices[charge.invoice].parts[charge.part]) == account.1
    and invoices[charge.invoice].details.category == account.2
}

// These say what a payer owes, straight from the invoices' splits.
pub spec fn owed_in_shares(payer: Payer, shares: [Share]) -> Int {
  shares.sum(share => if share.payer == payer { share.cents } else { 0 })
}

pub spec fn owed_in_portions(payer: Payer, portions: [Portion]) -> Int {
  portions.sum(portion => owed_in_shares(payer, portion.shares))
}

pub spec fn owed_in_pieces(payer: Payer, pieces: [Piece]) -> Int {
  pieces.sum(piece => owed_in_portions(payer, piece.split.portions))
}

pub spec fn owed_in_parts(payer: Payer, year: Int, parts: [Part]) -> Int {
  parts.sum(part => if year_of(part) == year { owed_in_pieces(payer, part.pieces) } else { 0 })
}

spec fn owed_on(account: Account, invoices: [Invoice]) -> Int {
  invoices.sum(invoice => if invoice.details.category == account.2 {
    owed_in_parts(account.0, account.1, invoice.parts)
  } else {
    0
  })
}

spec fn owed_in_categories(payer: Payer, year: Int, count: Size, invoices: [Invoice]) -> Int {
  range_list(0, count).sum(category => owed_on((payer, year, category), invoices))
}

pub spec fn owed_for_year(payer: Payer, year: Int, invoices: [Invoice]) -> Int {
  invoices.sum(invoice => owed_in_parts(payer, year, invoice.parts))
}

// Whether the same costs were invoiced to the same apartments.
pub spec fn have_same_invoices(one: Books, other: Books) -> Bool {
  identical(one.apartments, other.apartments)
    and one.invoices.size == other.invoices.size
    and every invoice_at, invoice in one.invoices {
      invoice.cost == other.invoices[invoice_at].cost
        and invoice.details.category == other.invoices[invoice_at].details.category
        and invoice.details.apartment == other.invoices[invoice_at].details.apartment
    }
}

pub spec fn have_same_rules_until(year: Int, one: Books, other: Books) -> Bool {
  one.categories.size == other.categories.size and every category_at, category in one.categories {
    category.is_same_until(year, other.categories[category_at])
  }
}

pub spec fn differ_only_in_neighbors(one: Books, other: Books, household: Size) -> Bool {
  have_same_invoices(one, other)
    and one.categories == other.categories
    and every apartment_at, occupancy in one.occupancies {
      occupancy == other.occupancies[apartment_at]
        or (occupancy.stays + other.occupancies[apartment_at].stays).all(
          stay => stay.household != household
        )
    }
}

// Books that exist meet this, since each of these calls was made as its invoice was added.
pub spec fn sharing_finishes(books: Books) -> Bool {
  every invoice in books.invoices {
    years.divide(invoice.cost, invoice.divided_by, books.apartments) returns _
      and every part in invoice.parts {
        pieces.divide(part.cost, part.rule, books.apartments) returns _
          and every piece in part.pieces {
            sharing.split(
              piece.cost, piece.row.measure, books.apartments, books.occupancies,
            ) returns _
          }
      }
  }
}

// The promises

// Between them, the households and the cooperative are billed for a year's parts exactly.
// `owed_for_year` is what `bill_total` returns.
pub proof fn bills_add_up_to_invoices(books: Books, year: Int) {
  claim range_list(0, books.households.size)
        .sum(household => owed_for_year(:household(household), year, books.invoices))
      + owed_for_year(:cooperative, year, books.invoices)
    == books.invoices.sum(each => amount_in(year, each.parts))

  invoices_add_up(books.households.size, year, books.invoices)
  prove every invoice_at, invoice in books.invoices {
    parts_of_first(books.households.size, year, invoice.parts) == amount_in(year, invoice.parts)
  } by {
    prove every part_at, part in invoice.parts {
      pieces_of_first(books.households.size, part.pieces) == part.cost.amount
    } by {
      prove every piece_at, piece in part.pieces {
        owed_by_first(books.households.size, piece.split.portions) == piece.charged()
      } by {
        every_payer_is_listed(books, invoice_at, part_at, piece_at)
      }
    }
  }
}

// A year's bill charges only for days in that year.
pub proof fn bills_keep_to_their_year(
  ledger: Ledger,
  payer: Payer,
  year: Int,
  category: Size,
  charge: Charge,
  day: Day,
) {
  require ledger.charges(payer, year, category).has(charge)
  claim share_of(charge, ledger.books.invoices) is some(share)
    and (not share.period.includes(day) or date(day).year == year)

  prove belongs_on((payer, year, category), charge, ledger.books.invoices)

  spec part = ledger.books.invoices[charge.invoice].parts[charge.part]
  spec periods =
    part.pieces[charge.piece].split.portions[charge.apartment].shares.map(share => share.period)
  part_keeps_to_its_year(ledger.books, charge.invoice, charge.part)
  payers_answer_for_their_shares(
    ledger.books, charge.invoice, charge.part, charge.piece, charge.apartment,
  )
  calendar.tiles_are_inside(periods, part.cost.period)
}

// Whatever is on a bill is for the payer's own days, in an apartment of its piece's group.
pub proof fn nobody_pays_outside_the_group(
  ledger: Ledger,
  payer: Payer,
  year: Int,
  category: Size,
  charge: Charge,
) {
  require ledger.charges(payer, year, category).has(charge)

  spec books = ledger.books
  claim share_of(charge, books.invoices) is some(share)
    and charge.apartment < books.apartments.size
    and answers_for(payer, share.period, books.occupancies[charge.apartment].stays)
    and (books.invoices[charge.invoice].parts[charge.part].pieces[charge.piece].row.measure.among
        is not :group(group)
      or books.apartments[charge.apartment].groups.has(group))

  prove belongs_on((payer, year, category), charge, books.invoices)
  payers_answer_for_their_shares(books, charge.invoice, charge.part, charge.piece, charge.apartment)
}

// If a bill has any of an invoice that's charged to one apartment, that's for days on which its
// payer had that very apartment.
pub proof fn nobody_pays_for_anothers_apartment(
  ledger: Ledger,
  payer: Payer,
  year: Int,
  category: Size,
  charge: Charge,
) {
  require ledger.charges(payer, year, category).has(charge)

  spec books = ledger.books
  claim share_of(charge, books.invoices) is some(share)
    and charge.apartment < books.apartments.size
    and answers_for(payer, share.period, books.occupancies[charge.apartment].stays)
    and (books.invoices[charge.invoice].details.apartment is not some(name)
      or books.apartments[charge.apartment].name == name)

  prove belongs_on((payer, year, category), charge, books.invoices)
  payers_answer_for_their_shares(books, charge.invoice, charge.part, charge.piece, charge.apartment)
  only_its_apartment_is_charged(books, charge.invoice, charge.part, charge.piece, charge.apartment)
}

// An invoice has the same parts, pieces and shares, wherever it's listed and whatever other
// invoices there are.
pub proof fn other_invoices_never_change_a_share(
  one: Books,
  other: Books,
  invoice_at: Size,
  other_invoice_at: Size,
) {
  require identical(one.apartments, other.apartments)
  require one.occupancies == other.occupancies, one.categories == other.categories
  require invoice_at < one.invoices.size, other_invoice_at < other.invoices.size
  require one.invoices[invoice_at].details == other.invoices[other_invoice_at].details
  require one.invoices[invoice_at].cost == other.invoices[other_invoice_at].cost
  require sharing_finishes(one), sharing_finishes(other)

  spec parts = one.invoices[invoice_at].parts
  spec other_parts = other.invoices[other_invoice_at].parts
  claim parts == other_parts

  // The same rule divides it by the same measure.
  prove one.invoices[invoice_at].divided_by == other.invoices[other_invoice_at].divided_by

  // That gives the same parts.
  prove parts.map(part => part.cost) == other_parts.map(part => part.cost)
  prove every part_at in 0..parts.size { parts[part_at] == other_parts[part_at] } by {
    prove parts[part_at].cost == other_parts[part_at].cost
    prove parts[part_at].rule == other_parts[part_at].rule
    prove parts[part_at].pieces.map(piece => piece.cut())
      == other_parts[part_at].pieces.map(piece => piece.cut())
    prove every piece_at in 0..parts[part_at].pieces.size {
      parts[part_at].pieces[piece_at] == other_parts[part_at].pieces[piece_at]
    }
  }
}

// A household's bill stays the same, to the cent, whoever moves in or out of the apartments that
// it never had.
pub proof fn neighbors_never_change_a_bill(one: Ledger, other: Ledger, household: Size, year: Int) {
  require differ_only_in_neighbors(one.books, other.books, household)
  require sharing_finishes(one.books), sharing_finishes(other.books)
  claim (one.bill_total(:household(household), year) else 0)
    == (other.bill_total(:household(household), year) else 0)

  owes_the_same(one.books, other.books, :household(household), year)
}

// A year's bills stay the same, to the cent and in each category, whatever rules there are from
// later years.
pub proof fn later_rules_never_change_a_bill(
  one: Ledger,
  other: Ledger,
  payer: Payer,
  year: Int,
  category: Size,
) {
  require have_same_invoices(one.books, other.books),
    one.books.occupancies == other.books.occupancies
  require have_same_rules_until(year, one.books, other.books)
  require sharing_finishes(one.books), sharing_finishes(other.books)
  claim (one.bill_total(payer, year) else 0) == (other.bill_total(payer, year) else 0)
  claim (one.category_total(payer, year, category) else 0)
    == (other.category_total(payer, year, category) else 0)

  owes_the_same(one.books, other.books, payer, year)
}
