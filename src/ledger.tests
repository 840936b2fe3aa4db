import ./fixture
import ./load { load }

const heating = 0
const muller = Payer.household(1)
const chen = Payer.household(2)

test "a bill is the sum of its categories, and a category of its charges" {
  ledger = Ledger.new(load(fixture.files()))
  expect ledger.years == [2025, 2026]
  expect ledger.charges(muller, 2026, heating).map(charge => ledger.share(charge).cents)
    == [125_000, -2500]
  expect ledger.category_total(muller, 2026, heating) == 122_500
  expect ledger.bill_total(muller, 2026) == 122_500 + 15_000 + 3334
}

test "there's no bill for a year before moving in" {
  ledger = Ledger.new(load(fixture.files()))
  expect ledger.bill_total(chen, 2025) is none and ledger.charges(chen, 2025, heating).is_empty()
}

test "the bills of a year add up to its invoices" {
  ledger = Ledger.new(load(fixture.files()))
  payers = List.filled_by(4, id => Payer.household(id)) + [Payer.cooperative]
  expect total_of(payers.map(payer => ledger.bill_total(payer, 2025))) == 430_000
  expect total_of(payers.map(payer => ledger.bill_total(payer, 2026))) == 550_000
  expect ledger.building_total(2026, heating) == 490_000
    and ledger.building_total(2024, heating) is none
}
