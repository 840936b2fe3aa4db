import ./fixture
import ./load { load }

const heating = 0
const muller = Payer.household(1)
const chen = Payer.household(2)

test "a bill is the sum of its categories, and a category of its charges" {
  ledger = Ledger.new(load(fixture.files()))
  expect ledger.years == [2025, 2026]
  expect ledger.charges(muller, 2026, heating).map(charge => ledger.share(charge).cents)
    == [125_000, -2500]
  expect ledger.category_total(muller, 2026, heating) == 122_500
  expect ledger.bill_total(muller, 2026) == 122_500 + 15_000 + 3334
}

test "there's no bill for a year before moving in" {
  ledger = Ledger.new(load(fixture.files()))
  expect ledger.bill_total(chen, 2025) is none and ledger.charges(chen, 2025, heating).is_empty()
}

test "the bills of a year add up to its invoices" {
  ledger = Ledger.new(load(fixture.files()))
  payers = List.filled_by(4, id => Payer.household(id)) + [Payer.cooperative]
  expect total_of(payers.map(payer => ledger.bill_total(payer, 2025))) == 430_000
  expect total_of(payers.map(payer => ledger.bill_total(payer, 2026))) == 550_000
  expect ledger.building_total(2026, heating) == 490_000
    and ledger.building_total(2024, heating) is none
}

// Adds an invoice to the sample. Returns each part's year and amount, and that member's share of
// it.
fn parts_of(row: Str, member: Str) -> List<(Int, Int, Int)> {
  var files = fixture.sample()
  files.invoices += "X,Supplier,{row},"
  ledger = Ledger.new(load(files))
  id = ledger.books.invoices.size - 1
  invoice = ledger.books.invoices[id]
  household =
    ledger.books.households.find_where(each => each.member == member) else panic("it's a member")
  invoice.parts.map(part => {
    charges = ledger.charges(:household(household), part.year(), invoice.heading.category)
    own = charges.filter(charge => charge.invoice == id).sum(charge => ledger.share(charge).cents)
    (part.year(), part.cost.amount, own)
  })
}

test "an invoice is divided between its years by days, and each part is on its own year's bills" {
  expect parts_of("Insurance,2026-07-01,2027-06-30,2000.00", "106")
    == [(2026, 100_822, 3901), (2027, 99_178, 0)]
  expect parts_of("Repairs,2023-12-01,2025-01-31,1000.00", "107")
    == [(2023, 7243, 0), (2024, 85_514, 0), (2025, 7243, 0)]
}

test "water is divided between its years by the building's use" {
  expect parts_of("Water,2025-07-01,2026-06-30,1000.00", "102")
    == [(2025, 48_923, 13_095), (2026, 51_077, 17_183)]
}

test "a credit note is divided likewise, with its sign turned round" {
  expect parts_of("Cleaning,2025-12-31,2026-01-01,-100.01", "103")
    == [(2025, -5001, -834), (2026, -5000, -833)]
}
