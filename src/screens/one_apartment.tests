// The screens of an invoice that's charged to one apartment alone.
import extra/term_ui as ui
import ../app { App }
import ../fixture { replacing }
import ../generated
import ../ledger { Ledger }
import ../load { Files, load }
import ../view { down, frame_after, render, screen_after, totals_after, words_after }

// Cleaning is shared by 2B alone, apart from one invoice for 1A that ends on this day.
fn with_cleaning_for_1a(last_day: Str) -> Files {
  files = replacing(
    fixture.with_bylaws("", "", [("2B", "garage")]),
    :rules,
    "Cleaning,equal,,,",
    "Cleaning,equal,,,garage",
  )
  fixture.with_charges("C-9,Bright Stairs,Cleaning,2025-12-01,{last_day},100.00,,1A", files)
}

// The bill

test "a bill doesn't give a rule that played no part" {
  files = with_cleaning_for_1a("2026-01-30")
  expect words_after("/ingrid\r", files).contains("Cleaning apartment alone 50.82 49.18 -1.64")
  expect words_after("/chen\r", files).contains("Cleaning equally among garage 1,820.00 1,176.52")
}

test "a bill goes by the year before if it has no shares of a category" {
  expect words_after("/ingrid\r", with_cleaning_for_1a("2025-12-01"))
    .contains("Cleaning apartment alone 100.00 – -100.00")
}

test "a bill adds to the rule if some of the payer's shares in its year are its apartment's alone" {
  files = fixture.with_charges(fixture.sink)
  expect screen_after("/okafor\r", files)
    .contains("Repairs    by floor area + apartment alone     70.23    505.29  +435.06\n")
  expect words_after("p/okafor\r", files).contains("Repairs by floor area 70.23")
  expect words_after("/ingrid\r", files).contains("Repairs by floor area 47.31 178.70")

  earlier = fixture.with_charges(fixture.sink.replace("2026-03-10", "2025-05-05"))
  expect words_after("p/okafor\r", earlier)
    .contains("Repairs by floor area + apartment alone 310.23")
  expect words_after("/okafor\r", earlier).contains("Repairs by floor area 310.23 265.29")
}

test "on 40 columns or more, no bill gives only a rule for charges to the apartment alone" (
  seed: u64,
  extra_columns: u8,
) {
  made = generated.cooperative(seed, has_bylaws: each(false, true), has_charges: true)
  ledger = Ledger(load(made.files(seed)))
  var app = App(ledger), session = ui.Session.new((40 + extra_columns % 80, 24))
  _ = render(edit session, edit app)
  for nth in 0..=ledger.books.households.size {
    session.send_keys("h\x1b[H{down.repeat(nth)}\r")
    _ = render(edit session, edit app)
    page = copy app.visit.page
    :table(table) = page.body else panic("it's a table")
    for row in table.rows {
      :category(payer, year, id) = row.link else panic("it's a bill")
      frame = render(edit session, edit app)

      // A narrow screen may leave out the whole column.
      if frame.text().contains(" Shared ") and ledger.alone_total(payer, year, id) is not none {
        selected = ui.highlighted_text(frame)
        expect selected.words().has("apartment") and selected.words().has("alone")
      }

      session.send_keys(down)
    }
  }
}

test "a neighbor's bill and category are just as they are without one apartment's invoice" {
  files = fixture.with_charges(fixture.sink)
  keys = "/ingrid\r{each("", "/repairs\r")}"
  expect frame_after(keys, files).text() == frame_after(keys, fixture.sample()).text()
  expect totals_after("", files).contains(" 14,535.11 ") and totals_after("i", files) == "14,535.11"
}

// The category

test "a category lists what's charged to the apartment alone apart from what's shared" {
  expect screen_after("/okafor\r/repairs\r", fixture.with_charges(fixture.sink)) == """
    The Okafors › 2026 › Repairs
    Partly charged to the apartment alone, and otherwise shared by floor area. Up
    435.06 on 2025.
    The building's cost went from 386.50 to 1,460.00, which adds 195.06.
    The share of it went from 18.1708% to 18.1705%.
    Charges to the apartment alone went from 0.00 to 240.00, which adds 240.00.
    Invoice  Supplier       Apt  Days             Amount   Fraction  Charged
    Shared by floor area
    R-58     Top Roofing    1B   13 Apr–24 Apr  1,460.00   18.1703%   265.29
    Charged to apartment 1B alone
    412      Lund Plumbing  1B   10 Mar           240.00  100.0000%   240.00
    Total                                                             505.29
    """
}

test "a category with only charges to the apartment alone doesn't give its rule" {
  files = fixture.with_charges(fixture.leak, fixture.with_bylaws(each("", fixture.new_water_rule)))
  screen = screen_after("/hanna\r/water\r", files)
  expect screen.starts_with("Hanna Müller › 2027 › Water\nCharged to the apartment alone. Down ")
  expect not screen.contains("used") and screen.ends_with("""
    Invoice  Supplier    Apt  Days         Amount   Fraction  Charged
    Charged to apartment 3A alone
    X        Waterworks  3A   4 Jan–5 Jan   85.00  100.0000%    85.00
    Total                                                       85.00
    """)
}

test "a category gives the change in its charges to the apartment alone as a cause" {
  files = fixture.with_charges(
    fixture.sink + "350,Lund Plumbing,Repairs,2025-05-05,2025-05-05,300.00,,1B"
  )
  expect words_after("/okafor\r", files)
    .contains("Repairs by floor area + apartment alone 370.23 505.29 +135.06")
  expect words_after("/okafor\r/repairs\r", files).contains(
    "Up 135.06 on 2025. The building's cost went from 386.50 to 1,460.00, which adds 195.06. "
      + "The share of it went from 18.1708% to 18.1705%. "
      + "Charges to the apartment alone went from 300.00 to 240.00, which takes off 60.00."
  )
}

// The invoice and its working

test "who shared one apartment's invoice has just that apartment, and says why" {
  expect screen_after("i/412\r", fixture.with_charges(fixture.sink)) == """
    Invoices 2026 › Repairs › 412
    Invoice 412 from Lund Plumbing: Blocked sink
    240.00 for 2026-03-10 – 2026-03-10, charged to apartment 1B alone
    Paid by      Apt  Days    Day count   Fraction  Charged
    The Okafors  1B   10 Mar          1  100.0000%   240.00
    Total                             1  100.0000%   240.00
    """
}

test "the working of one apartment's invoice goes by days, and says nothing of its category's rule" {
  files = fixture.with_charges(
    "X,Waterworks,Water,2025-12-01,2026-04-30,100.00,,2A",
    fixture.with_bylaws(each("", fixture.new_water_rule)),
  )
  expect screen_after("i/x\r\r", files) == """
    Tomás Reyes › 2026 › Water › X
    Invoice X from Waterworks
    100.00 for 2025-12-01 – 2026-04-30, charged to apartment 2A alone
    The 2026 part, 1 Jan–30 Apr, has 120 of the 151 days: 100.00 × 120 / 151 =
    79.470198…, or 79.47 in whole cents.
    Days            Apartment 2A was lived in 2026-01-01 – 2026-03-31
    This share      90 days
    Whole apartment 2A alone: 120 days
    Fraction        90 / 120 = 75.0000%
    Exact share     79.47 × 90 / 120 = 59.6025
    Rounding        In whole cents it's 59.60. That leaves 1 cent over among this
    apartment's shares, for the largest remainders, or the first
    of equal ones. This share got none.
    Charged         59.60
    """
  expect screen_after("i/x\r", files).ends_with("""
    Other years: 20.53 in 2025.
    A * marks a share that got a leftover cent.
    It's divided by days among those who had the apartment.
    Paid by          Apt  Days          Day count   Fraction  Charged
    Tomás Reyes      2A   1 Jan–31 Mar         90   75.0000%    59.60
    The cooperative  2A   1 Apr–30 Apr         30   25.0000%    19.87  *
    Total                                     120  100.0000%    79.47
    """)
}
