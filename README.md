# Service Charge Explorer

Opens a housing cooperative member's annual bill, line by line, down to the invoices and sharing
rules behind every cent. It's a full-screen terminal program for the clerk at the office. It only
reads her files, and never changes them.

    stet build
    tmp/main sample

Type `/okafor` and Enter, then Down and Enter, to see why the Okafors' water went up:

    The Okafors › 2026 › Water
    ────────────────────────────────────────────────────────────────────────────
    Shared by water used. Up 267.38 on 2025.
    The building's cost went from 2,167.29 to 2,220.84, which adds 14.33.
    The share of it went from 26.7671% to 38.1612%, which adds 253.05.

    Invoice  Supplier    Apt  Days            Amount  Fraction  Charged
    W-8206   Waterworks  1B   1 Jan–30 Jun  1,139.74  33.6410%   383.42
    W-8619   Waterworks  1B   1 Jul–31 Dec  1,081.10  42.9272%   464.08
    Total                                                        847.50

Enter again works out that fraction from the meter readings, and `s` shows everyone who shared the
invoice.

An invoice that crosses New Year is first divided between its years, by days or, if it's shared by a
meter, by what that meter counted. Each part goes on its own year's bills, and is marked "part". Its
pages show how it follows from the whole invoice.

| Key | What it does |
|-|-|
| ↑ ↓, Page Up, Page Down, Home, End | Choose a row |
| Enter or → | Go down: household, category, invoice and its fraction |
| Esc, ← or Backspace | Go back |
| `/` | Find a row by a name in it, or a member, apartment or invoice number |
| `s` | See who shared this invoice |
| `b` | See the bill that this share is on |
| `p`, `n` | Go to the previous or the next year, or from who shared an invoice, to its neighboring parts |
| `h`, `i` | List the households or the invoices |
| `q` | Quit |

## The files
The folder has five CSV files in UTF-8, as in sample/. Their first rows name these columns, in any
order, and the ones in brackets can be left out. To keep a column of your own, begin its heading with
`#`, as in `# remarks`.

| File | Columns | |
|-|-|-|
| apartments.csv | apartment, area, [groups] | The area is in m². Groups are names joined by `+`, such as `lift + stair B`. |
| moves.csv | member, name, apartment, moved_in, moved_out | A row for each stay. Leave moved_out blank while it lasts. |
| readings.csv | apartment, meter, date, reading | A reading counts as taken at the end of its day. Each meter has to be named in rules.csv. |
| rules.csv | category, shared_by, [unit], [percent], [among], [from_year] | shared_by is `area`, `equal` or a meter's name, such as `water`. See below for the last three. |
| invoices.csv | invoice, supplier, category, from, to, amount, [description], [apartment] | The period includes both days, and can touch up to ten calendar years. A credit note has a negative amount. See below for apartment. |

Dates are written 2026-12-31, and numbers 1234.50, or 1234,50 in a file with semicolons. If the
files have mistakes, the program lists them by line, and shows no bills until they're mended. It
can't tell that a whole row is missing: without its row in moves.csv, a stay counts as empty.

These slips in typing are refused too:

- **A cell with a line break,** even in quotes, since two ditto marks (`"`) would otherwise make one
  row of two. It's listed at the line where its row begins. A cell in quotes can still have commas,
  and doubled quotes, as in `"Gutters, 5"" wide"`.
- **A heading that the file doesn't know,** such as `appartment`, unless it begins with `#`. A column
  with a blank heading is refused too, unless all its cells are blank.
- **An amount that a comma may have cut short.** In a file separated by commas, `1,460.00` is two
  cells. So an amount with no decimal point is refused if the next cell is a description, or in a `#`
  column, and holds just a number. Write it like `1460.00`. Other amounts need no point. Nor do
  areas, readings and percentages, so a comma can cut those short unnoticed: before a `#` column,
  `1A,48,5` is an area of 48 m².
- **A reading whose year is more than ten after that of the same meter's previous reading,** by date,
  such as 2062 for 2026. It's listed at the later reading's line, with both dates. A smaller slip, or
  one in an invoice's or a move's year, can go unnoticed.

**Give a credit note the period of the invoice that it corrects.** It's shared by its own dates, so
with other dates it can go to households that never paid that invoice.

Read the meters whenever an apartment changes hands, which includes falling empty and being let
again. Date the reading on the outgoing payer's last day: the day that a household moves out, or the
day before one moves into an empty apartment. If an invoice needs such a reading and it isn't there,
the program names the apartment, the meter and the date. At the edges of an invoice's period, a level
is estimated from the readings on either side.

The files have two limits:

- **A replaced meter has to count on from the old one.** Add the old meter's last reading to each of
  the new one's. A reading that's lower than an earlier one is refused, but if you forget, and the
  new meter has already passed the old one, nothing notices.
- **There's one list of apartments, areas and groups for all years.** Adding or removing an
  apartment, or changing its area or its groups, still changes past bills, without a warning. To
  keep those as they were sent, save a copy of the folder first.

## Sharing by percentage, group and year
A category can have several rows in rules.csv. Here the ground floor is spared half of the lift, and
Water gets a new rule in 2026:

    apartment,area,groups
    1A,48.5,
    2A,48.5,lift
    2B,72,lift + garage

    category,shared_by,unit,percent,among,from_year
    Lift,equal,,50,,
    Lift,area,,50,lift,
    Garage,equal,,,garage,
    Water,water,m³,,,
    Water,equal,,30,,2026
    Water,water,m³,70,,2026

| Column | What it says | If it's blank |
|-|-|-|
| percent | How much of the cost the row shares: above 0, with at most two decimals | 100 |
| among | The one group that shares it. Other apartments get no share | Every apartment |
| from_year | The row applies from 1 January of this year | From the beginning |

A category's rows with the same from_year are one rule, and have to total 100. It applies until the
category's next rule. **To change a rule, add rows from a later year.** Editing the old rows changes
past bills. Each group has to have an apartment, and be named by a rule.

1. An invoice is divided between its years by what the first meter row of its first day's rule
   counted, in that row's apartments. With no such row, or no use in the whole period, it goes by
   days.
2. Each year's part is divided into a piece for each row of that year's rule, by their percentages.
3. A meter row that counted nothing in the part's days, such as heat in summer, gets no piece. The
   other rows divide the whole part. If none is left, the invoice is refused.
4. Each piece is shared as an invoice would be in a building of only its row's apartments.

A meter row needs readings only from its own apartments, for the days that it divides or shares.

## Charging an invoice to one apartment
Name the apartment in invoices.csv, or leave the cell blank to share the invoice as usual:

    invoice,supplier,category,from,to,amount,description,apartment
    R-58,Top Roofing,Repairs,2026-04-13,2026-04-24,1460.00,Gutters after the storm,
    412,Lund Plumbing,Repairs,2026-03-10,2026-03-10,240.00,Blocked sink,1B

The household that lives there pays all of it, or gets all of a credit note. With that sink added to
the sample, the Okafors' Repairs reads:

    The Okafors › 2026 › Repairs
    ────────────────────────────────────────────────────────────────────────────
    Partly charged to the apartment alone, and otherwise shared by floor area. Up
    435.06 on 2025.
    The building's cost went from 386.50 to 1,460.00, which adds 195.06.
    The share of it went from 18.1708% to 18.1705%.
    Charges to the apartment alone went from 0.00 to 240.00, which adds 240.00.

    Invoice  Supplier       Apt  Days             Amount   Fraction  Charged
    Shared by floor area
    R-58     Top Roofing    1B   13 Apr–24 Apr  1,460.00   18.1703%   265.29
    Charged to apartment 1B alone
    412      Lund Plumbing  1B   10 Mar           240.00  100.0000%   240.00
    Total                                                             505.29

The invoice needs a category that has a rule for its first day, and counts in that category's total
and the year's. But no percentages, groups or readings apply, and it isn't in "the building's cost".
If it crosses New Year, it's divided between its years by days.

A bill says "apartment alone" in place of the rule if all of the payer's shares in a category are
charged that way. If only some are, it gives both, as in "by floor area + apartment alone". It goes by
the shares in the bill's year, or by the year before's if there are none.

**The dates decide who pays.** If the apartment changes hands in the invoice's period, each
household pays for its own days, and the cooperative for any empty ones. So to charge a key to a
household that has left, date it within their stay.

## What's proved
An invoice has a *part* for each year, and a part has a *piece* for each row of that year's rule. A
*share* is what one household, or the cooperative, pays of a piece for its days in one apartment.

For every invoice that the program accepts:

- Its shares, over all its years and pieces, add up to it exactly.
- It's divided between its years by the first meter row of its first day's rule, or by days if
  there's none or that counted nothing in the whole period.
- It has a part for each calendar year of its period, except one in which that meter counted
  nothing. A part is its exact fraction by days, or by that row's use, rounded to the cent below or
  above. Leftover cents go to the largest remainders, and the earlier year wins a tie.
- A part has a piece for each row of its own year's rule, except a meter row that counted nothing in
  its days. A piece is its exact fraction by those rows' percentages, rounded in the same way, and
  the earlier row wins a tie.
- Each piece is shared as its row says. A share counts for its days, its area times its days, or the
  rise of its meter over those days. An apartment outside the row's group counts for nothing, and
  has no share.
- Each share is its exact fraction of the piece, rounded to the cent below or above. Leftover cents
  go to the largest remainders, first among the apartments and then within each one.
- For each piece and each apartment in its group, each day of the part is in exactly one share.
  That's the share of the household that lived there on that day, or the cooperative's if nobody
  did.
- With the same readings, who lives in the other apartments, or whether anyone does, never changes
  an apartment's shares.
- If it's charged to one apartment, only that apartment has shares, and its category's rule plays no
  part. It's divided by days, between its years and then among those who had the apartment.
- Its shares are the same whatever other invoices there are, so adding one changes no other.

For the bills:

- Each share is on exactly one bill: its own payer's, for its part's year, under the invoice's
  category. Nothing else is on a bill.
- A year's bill charges only for days in that year.
- Nobody pays any of a piece for an apartment outside its group.
- Nobody pays any of an invoice that's charged to one apartment, except for days on which they had
  that apartment.
- With the same apartments, moves, readings and invoices, a category's rules from later years never
  change what anyone is billed for an earlier year, in that category or in all.
- A category's total is the sum of its shares, and a bill's is the sum of its categories.
- A year's bills, with the cooperative's, add up to that year's invoices and parts.
- With the same readings, a household's total stays the same, to the cent, whoever moves in or out
  of the apartments that it never had.
- "The building's cost" leaves out the invoices that are charged to one apartment. "Charges to the
  apartment alone" is the sum of the payer's shares of those.
- Where a category's change is put down to the building's cost and the share of it, its causes add
  up to it. The first is last year's share of the change in that cost, to the nearest cent. Any
  third is the change in charges to the apartment alone, and the second is the rest. That they start
  from the right totals is only tested.

For the meters and the files:

- An estimated level is on the straight line between the readings on either side, rounded down to a
  thousandth. It never falls from one day to the next, and none is made outside the readings.
- If a meter was read at both ends of a share's days, the share counts for just the difference.
- No share counts use from a day when another payer had the apartment. A real reading comes between
  that day and the share's days, and no estimate reaches past it.
- An invoice is refused if a meter that divides or shares it wasn't read when one of that row's
  apartments changed hands. That goes for every handover between the nearest readings around the
  days that it divides or shares, and no other handover needs a reading.
- The books never have two stays in one apartment on one day, or a meter that runs backward.
- Once the rows of moves.csv and readings.csv have been read, each is put with its own apartment and
  meter, and nothing else is, unless a problem is listed.

The proofs leave these out:

- **Reading the files and drawing the pages,** which are only tested. That includes finding which
  apartment an invoice names.
- **A change in the readings.** A neighbor's move brings a new reading, and an empty apartment uses
  less. Either can change what everyone else pays of a cost that's shared by a meter.

The proofs are about calls that finish, and trust the standard library, including its calendar.

## What's checked as it runs
A failed check stops the program or the key that was pressed, rather than give a wrong amount.

- No amount overflows, and every record that's referred to exists.
- Each rule totals 100%, and a category's rules are in order of their years.
- Each stay in the books belongs to a listed household, which the sum of a year's bills relies on.

## What's only tested
Most of these tests make up cooperatives of up to five apartments, with handovers, vacancies,
estimates, credit notes, invoices over several years, groups, rules of up to four rows that change
from year to year, invoices for one apartment, and amounts as large as the files allow. They write
each one's files, and compare the program with a model that goes a day and a cent at a time, and
shares no code with it.

- Reading the files: that each row's names, dates and figures become the right record, whatever the
  order of the rows and columns, that rows are gathered into the right rules and groups, and that
  the stages of loading are joined up rightly.
- That the mistakes in percentages, years and groups are each listed at the right line.
- That good records are accepted, and that no bill is shown if some are incomplete or clash, if a
  name that refers to another file is misspelled, or if stray quotes have joined two rows.
- That a row is refused once, at its first line, if any of its cells has a line break.
- That a misspelled heading is named, and that no column is passed over unless it's marked with `#`
  or is wholly blank.
- That an amount is refused if a comma may have cut it short, and otherwise needs no point.
- That a reading is refused if its year is more than ten after the previous one's.
- That each missing reading is listed, and only once, and that a period of more than ten calendar
  years is refused.
- That an invoice's apartment is matched with the one listed apartment of that name, and that such
  an invoice is accepted with no readings.
- That a change's causes still add up where the first two are given as one amount, as when the
  building's cost was nothing in one of the years.
- That a stay is one share, and isn't cut into several.
- What's on the pages: every share and total, each year's rule, how a part follows from its invoice
  and a piece from its part, and each line of a charge's working, down to what it says of the
  leftover cent. Two tests open every page, and check that each total is the sum of its rows and
  agrees with the page behind it.
- That a bill says "apartment alone" just where it should, and never cuts that off a rule.
- That no table runs off a screen of 40 columns or more.
- The year that it opens at, the keys, the layout and the wording of a change's causes, mostly on
  fixed examples.
- The built program, on the sample and on 1,000 apartments with 5,000 invoices. That many take a
  second or two to load, and 660 MB. Each piece of each year's part costs up to as much as an
  invoice does, and so does an invoice for one apartment.
