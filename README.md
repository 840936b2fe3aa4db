# Service Charge Explorer

Opens a housing cooperative member's annual bill, line by line, down to the invoices and sharing
rules behind every cent. It's a full-screen terminal program for the clerk at the office. It only
reads her files, and never changes them.

    stet build
    tmp/main sample

Type `/okafor` and Enter, then Down and Enter, to see why the Okafors' water went up:

    The Okafors › 2026 › Water
    ────────────────────────────────────────────────────────────────────────────
    Shared by water used. Up 267.38 on 2025.
    The building's cost went from 2,167.29 to 2,220.84, which adds 14.33.
    The share of it went from 26.7671% to 38.1612%, which adds 253.05.

    Invoice  Supplier    Apt  Days            Amount  Fraction  Charged
    W-8206   Waterworks  1B   1 Jan–30 Jun  1,139.74  33.6410%   383.42
    W-8619   Waterworks  1B   1 Jul–31 Dec  1,081.10  42.9272%   464.08
    Total                                                        847.50

Enter again works out that fraction from the meter readings, and `s` shows everyone who shared the
invoice.

| Key | What it does |
|-|-|
| ↑ ↓, Page Up, Page Down, Home, End | Choose a row |
| Enter or → | Go down: household, category, invoice and its fraction |
| Esc, ← or Backspace | Go back |
| `/` | Find a row by a name or a number |
| `s` | See who shared this invoice |
| `b` | See the bill that this share is on |
| `p`, `n` | Go to the previous or the next year |
| `h`, `i` | List the households or the invoices |
| `q` | Quit |

## The files
The folder has five CSV files in UTF-8, as in sample/. Their first rows name these columns, in any
order, and the ones in brackets can be left out.

| File | Columns | |
|-|-|-|
| apartments.csv | apartment, area | The area is in m². |
| moves.csv | member, name, apartment, moved_in, moved_out | A row for each stay. Leave moved_out blank while it lasts. |
| readings.csv | apartment, meter, date, reading | A reading counts as taken at the end of its day, so date a newcomer's first one the day before they move in. |
| rules.csv | category, shared_by, [unit] | shared_by is `area`, `equal` or a meter's name, such as `water`. |
| invoices.csv | invoice, supplier, category, from, to, amount, [description] | The period includes both days. A credit note has a negative amount. |

Dates are written 2026-12-31, and numbers 1234.50, or 1234,50 in a file with semicolons. If the
files have mistakes, the program lists them by line, and shows no bills until they're mended.

## What's proved
For every invoice that's shared, whatever the apartments, moves and readings:

- Its shares add up to it exactly.
- Each share is its exact fraction of the invoice, rounded to the cent below or above. Leftover
  cents go to the largest remainders, first among the apartments and then within each one.
- Each day of each apartment is in exactly one share. That's a household's only if it lived there
  on that day, and the cooperative's only if nobody did.
- Who lives in the other apartments, or whether anyone does, never changes an apartment's shares.

An estimated meter level never contradicts a reading, and none is made outside the readings. The
proofs are about calls that finish. Overflow is checked as the program runs, and would stop it
rather than give a wrong amount.

## What's only tested
- How much an apartment counts for under each rule, which is compared with a day-by-day model.
- Reading the files, and refusing those that are wrong.
- Gathering shares into bills, and all that's on the screen. One test opens every page of generated
  books, and checks that each total is the sum of its rows and agrees with the page behind it.
- The built program, on the sample and on 1,000 apartments with 5,000 invoices. That many take about
  a second to load, and 650 MB.
