import ./fixture { adding, all_read }
import ./load { Files, load }
import ./records { all_payers }

// Positions in the fixture's small building.
const heating = 0
const muller = Payer.household(1)
const chen = Payer.household(2)

// Positions in the sample.
const water = 1
const repairs = 3
const cleaning = 4
const ingrid = Payer.household(0)
const okafors = Payer.household(1)
const hanna = Payer.household(4)
const haddads = Payer.household(5)

const water_over_new_year = "X,Waterworks,Water,2025-07-01,2026-06-30,1000.00,"

// Returns the households' bills in their order, and then the cooperative's.
fn bills_of(ledger: Ledger, year: Int) -> List<Int?> {
  all_payers(ledger.books).map(payer => ledger.bill_total(payer, year))
}

// Adds an invoice to the sample. Returns each part's year and amount, and that member's share of
// it.
fn parts_of(row: Str, member: Str) -> List<(Int, Int, Int)> {
  files = adding(fixture.sample(), invoices: "X,Supplier,{row},")
  ledger = Ledger.new(load(files))
  id = ledger.books.invoices.size - 1
  invoice = ledger.books.invoices[id]
  household =
    ledger.books.households.find_where(each => each.member == member) else panic("it's a member")
  invoice.parts.map(part => {
    charges = ledger.charges(:household(household), part.year(), invoice.details.category)
    own = charges.filter(charge => charge.invoice == id).sum(charge => ledger.share(charge).cents)
    (part.year(), part.cost.amount, own)
  })
}

// Returns the amounts of an invoice's pieces in that year, and then that payer's shares of them.
fn pieces_of(
  files: Files,
  number: Str,
  year: Int,
  payer: Payer = okafors,
) -> (List<Int>, List<Int>) {
  ledger = Ledger.new(load(files))
  id = ledger.books.invoices.find_where(each => each.details.number == number)
    else panic("it's listed")
  invoice = ledger.books.invoices[id]
  which = invoice.find_part(year) else return ([], [])
  own = ledger.charges(payer, year, invoice.details.category).filter(charge => charge.invoice == id)
  (
    invoice.parts[which].pieces.map(piece => piece.cost.amount),
    own.map(charge => ledger.share(charge).cents),
  )
}

// Totals

test "a bill is the sum of its categories, and a category of its charges" {
  ledger = Ledger.new(load(fixture.files()))
  expect ledger.years == [2025, 2026]
  expect ledger.charges(muller, 2026, heating).map(charge => ledger.share(charge).cents)
    == [125_000, -2500]
  expect ledger.category_total(muller, 2026, heating) == 122_500
  expect ledger.bill_total(muller, 2026) == 122_500 + 15_000 + 3334
}

test "there's no bill for a year before moving in" {
  ledger = Ledger.new(load(fixture.files()))
  expect ledger.bill_total(chen, 2025) is none and ledger.charges(chen, 2025, heating).is_empty()
}

test "the bills of a year add up to its invoices" {
  ledger = Ledger.new(load(fixture.files()))
  expect total_of(bills_of(ledger, 2025)) == 430_000
  expect total_of(bills_of(ledger, 2026)) == 550_000
  expect ledger.building_total(2026, heating) == 490_000
    and ledger.building_total(2024, heating) is none
}

// Invoices that cross New Year

test "an invoice is divided between its years by days, and each part is on its own year's bills" {
  expect parts_of("Insurance,2026-07-01,2027-06-30,2000.00", "106")
    == [(2026, 100_822, 3901), (2027, 99_178, 0)]
  expect parts_of("Repairs,2023-12-01,2025-01-31,1000.00", "107")
    == [(2023, 7243, 0), (2024, 85_514, 0), (2025, 7243, 0)]
}

test "water is divided between its years by the building's use" {
  expect parts_of("Water,2025-07-01,2026-06-30,1000.00", "102")
    == [(2025, 48_923, 13_095), (2026, 51_077, 17_183)]
}

test "a credit note is divided between its years as an invoice is, with its sign turned round" {
  expect parts_of("Cleaning,2025-12-31,2026-01-01,-100.01", "103")
    == [(2025, -5001, -834), (2026, -5000, -833)]
}

// Rules of several rows

test "a new rule shares its own year by percentages, and leaves the year before as it was" {
  files = fixture.with_bylaws(fixture.new_water_rule)
  expect pieces_of(files, "W-8206", 2026) == ([34_192, 79_782], [5699, 26_839])
  ledger = Ledger.new(load(files))
  expect ledger.category_total(okafors, 2026, water) == 70_430
  expect ledger.bill_total(okafors, 2026) == 287_179 and ledger.bill_total(okafors, 2025) == 230_651
  expect total_of(bills_of(ledger, 2026)) == 1_429_511
}

test "a credit note's pieces each go to their own apartments" {
  files = fixture.with_lift_credit()
  expect pieces_of(files, "L-2", 2025) == ([-5001, -5000], [-834])
  expect pieces_of(files, "L-2", 2025, haddads).1 == [-833, -1650]
}

test "the rule for an invoice's first day divides it, and each year's rule shares its part" {
  files = fixture.with_bylaws(fixture.new_water_rule, water_over_new_year)
  expect pieces_of(files, "X", 2025) == ([48_923], [13_095])
  expect pieces_of(files, "X", 2026) == ([15_323, 35_754], [2554, 12_028])
}

test "a meter row divides an invoice between its years, even if it isn't the first row" {
  rules = fixture.new_water_rule.replace("2026", "")
  files = fixture.with_bylaws(rules, water_over_new_year, without: ["Water,"])
  expect pieces_of(files, "X", 2025).0 == [14_677, 34_246]
  expect pieces_of(files, "X", 2026).0 == [15_323, 35_754]
}

test "if a rule's meter counted nothing, its other row has the whole part" {
  files = adding(
    fixture.with_bylaws(fixture.new_water_rule),
    readings: all_read("2027-01-31"),
    invoices: "X,Waterworks,Water,2027-01-01,2027-01-31,100.00,\nY,Waterworks,Water,2026-12-01,2027-01-31,100.00,",
  )
  expect pieces_of(files, "X", 2027) == ([10_000], [1667])
  expect pieces_of(files, "X", 2027, :cooperative).1 == [1667]
  expect pieces_of(files, "X", 2027, hanna).1 == [1666]
  expect pieces_of(files, "Y", 2026).0 == [3000, 7000] and pieces_of(files, "Y", 2027).0.is_empty()
}

test "an invoice is divided by days if its meter counted nothing in the whole period" {
  files = adding(
    fixture.with_bylaws(fixture.new_water_rule),
    readings: all_read("2028-01-31"),
    invoices: "X,Waterworks,Water,2027-12-31,2028-01-03,100.00,",
  )
  expect pieces_of(files, "X", 2027).0 == [2500] and pieces_of(files, "X", 2028).0 == [7500]
}

// Invoices for one apartment

test "an invoice that names an apartment is on that household's bill, and on no other" {
  ledger = Ledger.new(load(fixture.with_charges(fixture.sink)))
  expect ledger.category_total(okafors, 2026, repairs) == 50_529
  var expected = bills_of(Ledger.new(load(fixture.sample())), 2026)
  expected[1] = 325_499
  expect bills_of(ledger, 2026) == expected and total_of(expected) == 1_453_511
}

test "a credit note that names an apartment goes to that household, whatever its capitals and spaces" {
  credit = "413,Lund Plumbing,Repairs,2026-03-20,2026-03-20,-40.00,,{each("1b", " 1B ")}"
  ledger = Ledger.new(load(fixture.with_charges(fixture.sink + credit)))
  expect ledger.category_total(okafors, 2026, repairs) == 46_529
  expect ledger.bill_total(okafors, 2026) == 321_499
}

test "one apartment's invoice needs no readings, and isn't cut into pieces" {
  files = fixture.with_charges(fixture.leak, fixture.with_bylaws(each("", fixture.new_water_rule)))
  expect bills_of(Ledger.new(load(files)), 2027) == [none, none, none, none, 8500, none, none, none]
  expect pieces_of(files, "X", 2027, hanna) == ([8500], [8500])
}

test "an apartment can be charged in a category whose group it isn't in" {
  files = fixture.with_charges("X,Lifts Ltd,Lift,2026-05-04,2026-05-04,60,,1B", fixture.with_lift())
  expect pieces_of(files, "X", 2026) == ([6000], [6000])
}

test "one apartment's invoice is divided between its years by days, whatever its category" {
  row = "X,Bright Stairs,Cleaning,2025-12-01,2026-01-30,100.00,,1A"
  files = fixture.with_charges(row.replace("Cleaning", each("Cleaning", "Water")))
  expect pieces_of(files, "X", 2025, ingrid) == ([5082], [5082])
  expect pieces_of(files, "X", 2026, ingrid) == ([4918], [4918])
  ledger = Ledger.new(load(fixture.with_charges(row)))
  expect [2025, 2026].map(year => ledger.category_total(ingrid, year, cleaning)) == [35_416, 34_252]
}

test "if a charged apartment changes hands, each payer has its own days, and needs no reading" {
  files = fixture.with_charges(
    "X,Waterworks,Water,2026-03-22,2026-06-29,100.00,,2A",
    fixture.sample(without: ["2A,water,2026-03-31", "2A,water,2026-05-31", "W-8"]),
  )
  payers = [Payer.household(2), :cooperative, :household(6)]
  expect payers.map(payer => pieces_of(files, "X", 2026, payer).1) == [[1000], [6100], [2900]]
}
