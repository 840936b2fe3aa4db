// These tests visit every page, and check the numbers as the clerk would read them.
import ./calendar { date }
import ./fixture
import ./generated
import ./load { load }
import ./model

const new_year_2026: Int = 20_454

type Kind = heating | water | internet

data ExtraInvoice { kind: Kind, start: u8, length: u8, cents: i32 }

// Adds invoices to the fixture, and has Levi take apartment 1B too while it's empty.
fn ledger_with(invoices: [ExtraInvoice], stay_days: u8) -> Ledger {
  var files = fixture.files()
  moved_out = date(new_year_2026 + 91 + stay_days % 60)
  files.moves += "104,Levi,1B,2026-04-02,{moved_out}"
  files.readings += "1B,water,2026-04-01,210.1\n"
  if "{moved_out}" != "2026-05-31" { files.readings += "1B,water,{moved_out},215" }
  for at, invoice in invoices.first_items(6) {
    first = new_year_2026 + invoice.start

    // The readings end with 2026, but other invoices may run into the next year.
    last = first + (if invoice.kind is :water { invoice.length % 100 } else { invoice.length })
    amount = Printed.units(invoice.cents)
    files.invoices += "{at},Extra,{invoice.kind.name},{date(first)},{date(last)},{amount},\n"
  }

  Ledger(load(files))
}

type Printed = Decimal(2)

fn read_cents(cell: Str) -> Int {
  if cell == "–" or cell == "" { return 0 }
  (Printed.read(cell.replace(",", "")) else panic("{cell} isn't an amount")).units
}

// Checks that the page adds up, and that each row shows what the page behind it comes to. Returns
// what this page comes to.
fn check_page(ledger: Ledger, place: Place, year: Int) -> Int {
  match visit_to(ledger, place).page.body {
    :steps(steps) => read_cents(steps[steps.size - 1].text)
    :table(table) => {
      columns = table.grid.columns
      own = columns.find_last_where(column => ["{year}"[..], "Charged", "Amount"].has(column.title))
        else panic("every table has amounts")
      for at, column in columns {
        if at == own or column.title == "{year - 1}" or column.title == "Change" {
          expect table.rows.sum(row => read_cents(row.cells[at])) == read_cents(table.totals[at])
        }
      }

      for row in table.rows {
        expect check_page(ledger, row.link, year) == read_cents(row.cells[own])
      }

      read_cents(table.totals[own])
    }
  }
}

test "every total is the sum of what's below it, from the bills and from the invoices" (
  invoices: List<ExtraInvoice>,
  stay_days: u8,
) {
  ledger = ledger_with(invoices, stay_days)
  for year in ledger.years {
    expect check_page(ledger, :households(year), year) == check_page(ledger, :invoices(year), year)
  }
}

test "every page adds up, whatever the apartments, moves, readings and rules" (seed: u64) {
  made = generated.of_each_kind(seed)
  ledger = Ledger(load(made.files(seed)))
  parts = made.papers.flat_map(paper => model.parts(made, paper))
  for year in ledger.years {
    total = parts.filter(part => part.year == year).sum(part => part.cents)
    expect check_page(ledger, :households(year), year) == total
    expect check_page(ledger, :invoices(year), year) == total
  }
}
