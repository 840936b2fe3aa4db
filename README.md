# Service Charge Explorer

This program helps the clerk of a housing cooperative to answer a member who asks why a bill went
up. It works out each household's annual bill from five spreadsheet files, and lets her go down from
the total to a category, an invoice and the fraction that was charged. From any invoice she can turn
around and see everyone who shared it. It fills the terminal, and never changes her files.

## Running it
Build it in this folder, and give it the folder that has the files. The one in sample/ is made up.

    stet build
    tmp/main sample

It opens at the list of households. To see why the Okafors' water went up, type `/okafor` and press
Enter, and then press Down and Enter:

    The Okafors › 2026 › Water
    ──────────────────────────────────────────────────────────────────────────────
    Shared by water used. Up 267.38 on 2025.
    The building's cost went from 2,167.29 to 2,220.84, which adds 14.33.
    The share of it went from 26.7671% to 38.1612%, which adds 253.05.

    Invoice  Supplier    Apt  Days            Amount  Fraction  Charged
    W-8206   Waterworks  1B   1 Jan–30 Jun  1,139.74  33.6410%   383.42
    W-8619   Waterworks  1B   1 Jul–31 Dec  1,081.10  42.9272%   464.08
    Total                                                        847.50

Enter again works out the first fraction from the meter readings, and `s` shows everyone who shared
that invoice.

| Key | What it does |
|-|-|
| ↑ ↓, Page Up, Page Down, Home, End | Choose a row |
| Enter or → | Go down: household, category, invoice and its fraction |
| Esc, ← or Backspace | Go back |
| `/` | Find a row by a name in it, or a member, apartment or invoice number |
| `s` | See who shared this invoice |
| `b` | See the bill that this share is on |
| `p`, `n` | Go to the previous or the next year, or from who shared an invoice, to its neighboring parts |
| `h`, `i` | List the households or the invoices |
| `q` | Quit |

## How an invoice is shared
A *share* is what one household pays for its days in one apartment, or what the cooperative pays for
the days when that apartment is empty. Each category of cost has a *rule*, such as "by floor area",
which is one or more rows of rules.csv. An invoice becomes shares in three steps.

1. **It's divided into a *part* for each calendar year,** which goes on that year's bills. The parts
   go by what the first meter row of its first day's rule counted, in that row's apartments, and a
   year in which that counted nothing has no part. With no such row, or no use in the whole period,
   they go by days.
2. **Each part is divided into a *piece* for each row of its own year's rule,** by their
   percentages. A meter row that counted nothing in the part's days, such as heat in summer, gets no
   piece, and the other rows divide the whole part.
3. **Each piece is shared among its row's apartments,** and the others have no share, not even 0.00.
   A share counts for its days, its area times its days, or the rise of its meter over those days,
   as the row says.

Each part, piece and share is its exact fraction, rounded to the cent below or above, and is kept
even if that's 0.00. Leftover cents go to the largest remainders, and the earlier year or row wins a
tie. A piece's cents go first among the apartments, and then among the shares within each one.

## The files
The folder has five CSV files in UTF-8, separated by commas, semicolons or tabs. Their first rows
name these columns, in any order, and the ones in brackets can be left out or blank. To keep a
column of your own, begin its heading with `#`, as in `# remarks`.

| File | Columns | |
|-|-|-|
| apartments.csv | apartment, area, [groups] | The area is in m². Groups are names joined by `+`, such as `lift + stair B`. |
| moves.csv | member, name, apartment, moved_in, moved_out | Each stay has a row, and is paid for on both of its dates. Leave moved_out blank while it lasts. A member number has one bill for all of its apartments. |
| readings.csv | apartment, meter, date, reading | A reading counts as taken at the end of its day. |
| rules.csv | category, shared_by, [unit], [percent], [among], [from_year] | shared_by is `area`, `equal` or a meter's name, such as `water`, and unit is what that row's meter counts. See below for the last three. |
| invoices.csv | invoice, supplier, category, from, to, amount, [description], [apartment] | The period includes both days. A credit note has a negative amount. See below for apartment. |

Dates are written 2026-12-31, and numbers 1234.50, or 1234,50 in a file with semicolons. Amounts and
areas have at most two decimal places, and readings three. A number has at most 12 digits before its
point, and an area 8. Names match whatever their capitals and extra spaces.

**Give a credit note the period of the invoice that it corrects.** It's shared by its own dates, so
with other dates it can go to households that never paid that invoice.

**Read the meters whenever an apartment changes hands,** which includes falling empty and being let
again. Date the reading on the outgoing payer's last day: the day that a household moves out, or the
day before one moves into an empty apartment.

A meter row needs readings only from its own apartments, for the days that it divides or shares.
Each of them, even an empty one, needs a reading before those days and one on or after the last, and
the levels at the edges are estimated from the readings on either side. Each change of hands between
the nearest two needs its reading too, and no other does. If one is missing, the program names the
apartment, the meter and the date.

### What's refused
If the files have mistakes, the program lists them by line, and shows no bills until they're mended.
In any file, it refuses these slips in typing:

- **A cell can't be blank if it's needed,** or name an apartment, a category, a group or a meter
  that the other files don't have. Each row has as many cells as the first.
- **A cell can't have a line break,** even in quotes, since two ditto marks (`"`) would otherwise
  make one row of two. It's listed at the line where its row begins. A cell in quotes can still have
  commas, and doubled quotes, as in `"Gutters, 5"" wide"`.
- **A heading has to be one that the file knows,** so `appartment` is refused, unless it begins with
  `#`. No two can be the same, even with a `#`. A column with a blank heading is refused too, unless
  all its cells are blank.

Each file also has refusals of its own:

| File | It's refused if |
|-|-|
| apartments.csv | An apartment is listed twice, or its area isn't above 0. A `+` lacks a name on one side. No rule names one of its groups. |
| moves.csv | A stay ends before it begins, or shares a day with another in that apartment. One member number has two names. |
| readings.csv | A reading is negative, is lower than an earlier one, or is its meter's second that day. Its year is more than ten after that of the meter's previous reading by date, such as 2062 for 2026, which is listed at the later one's line, with both dates. No rule names its meter. To keep such a meter's readings, give it a category that has no invoices. |
| rules.csv | A rule's percentages don't total 100. |
| invoices.csv | There are no invoices, or a supplier's number is listed twice. To divide an invoice between categories, give each row a number of its own. A period ends before it begins, touches more than ten calendar years, or starts before its category's first rule. A reading that it needs is missing, or every row of a part's rule goes by a meter that counted nothing. The amounts, areas or readings are too large to add up. |

In a file separated by commas, `1,460.00` is two cells. So an amount with no decimal point is
refused if the next cell is a description, or in a `#` column, and holds just a number. Write it
like `1460.00`. Other amounts need no point.

### What can go unnoticed
- **A comma can cut an area, a reading or a percentage short.** Those need no point, even before a
  number in a `#` column, so there `1A,48,5` is an area of 48 m².
- **A whole row can be missing.** Without its row in moves.csv, a stay counts as empty.
- **A year can be mistyped,** in an invoice or a move, or by a smaller slip in a reading.
- **A replaced meter has to count on from the old one.** Add the old meter's last reading to each of
  the new one's. If you forget, and the new meter has already passed the old one, nothing notices.
- **There's one list of apartments, areas and groups for all years.** Adding or removing an
  apartment, or changing its area or its groups, changes past bills without a warning. To keep those
  as they were sent, save a copy of the folder first.

## Sharing by percentage, group and year
A category can have several rows in rules.csv. Here the ground floor is spared half of the lift, and
Water gets a new rule in 2026:

    apartment,area,groups
    1A,48.5,
    2A,48.5,lift
    2B,72,lift + garage

    category,shared_by,unit,percent,among,from_year
    Lift,equal,,50,,
    Lift,area,,50,lift,
    Garage,equal,,,garage,
    Water,water,m³,,,
    Water,equal,,30,,2026
    Water,water,m³,70,,2026

| Column | What it says | If it's blank |
|-|-|-|
| percent | How much of the cost the row shares: above 0, with at most two decimals | 100 |
| among | The one group that shares it. Other apartments get no share | Every apartment |
| from_year | The row applies from 1 January of this year, which has four digits | From the beginning |

A category's rows with the same from_year are one rule, wherever they're listed, and have to
total 100. It applies until the category's next rule. **To change a rule, add rows from a later
year.** Editing the old rows changes past bills.

## Charging an invoice to one apartment
Name the apartment in invoices.csv, or leave the cell blank to share the invoice as usual:

    invoice,supplier,category,from,to,amount,description,apartment
    R-58,Top Roofing,Repairs,2026-04-13,2026-04-24,1460.00,Gutters after the storm,
    412,Lund Plumbing,Repairs,2026-03-10,2026-03-10,240.00,Blocked sink,1B

The household that lives there pays all of it, or gets all of a credit note. If you give the sample
that column and add the sink, the Okafors' Repairs reads:

    The Okafors › 2026 › Repairs
    ──────────────────────────────────────────────────────────────────────────────
    Partly charged to the apartment alone, and otherwise shared by floor area. Up
    435.06 on 2025.
    The building's cost went from 386.50 to 1,460.00, which adds 195.06.
    The share of it went from 18.1708% to 18.1705%.
    Charges to the apartment alone went from 0.00 to 240.00, which adds 240.00.

    Invoice  Supplier       Apt  Days             Amount   Fraction  Charged
    Shared by floor area
    R-58     Top Roofing    1B   13 Apr–24 Apr  1,460.00   18.1703%   265.29
    Charged to apartment 1B alone
    412      Lund Plumbing  1B   10 Mar           240.00  100.0000%   240.00
    Total                                                             505.29

The invoice needs a category that has a rule for its first day, and counts in that category's total
and the year's. But no percentages, groups or readings apply, and it isn't in "the building's cost".
If it crosses New Year, it's divided between its years by days.

A bill says "apartment alone" in place of the rule if all of the payer's shares in a category are
charged that way. If only some are, it gives both, as in "by floor area + apartment alone". It goes
by the shares in the bill's year, or by the year before's if there are none.

**The dates decide who pays.** If the apartment changes hands in the invoice's period, each
household pays for its own days, and the cooperative for any empty ones. So to charge a key to a
household that has left, date it within their stay.

## What's proved
The compiler proves the following for all records, once they've been read from the files.

**Each invoice is shared as described above.** Every accepted invoice follows the three steps and
their rounding, and its shares add up to it exactly. For each piece and each apartment in its group,
each day of the part is in exactly one share: that of the household that lived there, or the
cooperative's if nobody did. An invoice for one apartment goes by days in place of its category's
rule, and only that apartment has shares. Adding an invoice changes no share of any other.

**The bills add up.** Each share is on exactly one bill, which is its own payer's for its part's
year, under its invoice's category, and nothing else is on a bill. A category's total is the sum of
its shares, and a bill's is the sum of its categories. A year's bills, with the cooperative's, add
up to that year's invoices and parts.

**Nobody is billed for what isn't theirs.** A year's bill charges only for days in that year. Nobody
pays any of a piece for an apartment outside its group, or any of one apartment's invoice except for
days on which they had that apartment.

**Neighbors' moves and later rules change nothing.** With the same readings, an apartment's shares
don't depend on who lives in the others, so a household's total is the same to the cent, whoever
moves in or out of the apartments that it never had. The readings do have to be the same. A
neighbor's move brings a new reading, and an empty apartment uses less, and either can change what
everyone pays of a metered cost. With the same other records, a category's rules from later years
never change what anyone is billed for an earlier year, in that category or in all.

**Nobody pays for another's use.** No share counts use from a day when another payer had the
apartment, since an invoice is refused if it lacks a reading at one of the changes of hands
described above. No other change of hands needs one. If a meter was read at both ends of a share's
days, the share counts for just the difference. An estimated level is on the straight line between
the readings on either side, rounded down to a thousandth. It never falls from one day to the next,
and none is made outside the readings.

**The records agree with each other.** The books never have two stays in one apartment on one day,
or a meter that runs backward. Unless a problem is listed, each stay and reading that was read is
put with its own apartment and meter, and nothing else is.

**The causes of a change add up to it,** where it's put down to the building's cost and the share of
it. The first is last year's share of the change in that cost, to the nearest cent. Any third is the
change in charges to the apartment alone, and the second is the rest. "The building's cost" leaves
out the invoices for one apartment, and "Charges to the apartment alone" is the sum of the payer's
shares of those. That the page gives the causes the right totals to start from is only tested.

The proofs are about calls that finish, and trust the standard library, including its calendar. A
few things are checked as the program runs instead: no amount overflows, every record that's
referred to exists, each stay belongs to a listed household, each rule totals 100%, and a category's
rules are in order of their years. A failed check stops the program or the key that was pressed,
rather than give a wrong amount.

## What's only tested
Most tests make up small cooperatives, with moves, vacancies, credit notes, groups, changing rules
and amounts as large as the files allow. They write each one's files, and compare the program with a
model that goes a day and a cent at a time, and shares no code with it.

**Reading the files is only tested.** The tests check that each row becomes the right record,
whatever the order of the rows and columns, which includes gathering rules and groups, and finding
the apartment that an invoice names. They check that good files are accepted, that the mistakes
above are refused at the right lines, and that each missing reading is listed just once.

**The pages and the keys are only tested.** Every share, total, rule and line of a working is
compared with the model's, which also shows that a stay isn't cut into several shares. Two tests
open every page, and check that each total is the sum of its rows and agrees with the page behind
it. Others check that a bill says "apartment alone" just where it should, that a change's causes add
up where the first two are given as one amount, and that no table runs off a screen of 40 columns or
more. The opening year, the keys, the layout and the wording of the causes are mostly tested on
fixed examples.

The built program is also run on the sample, and on 1,000 apartments with 5,000 invoices. That many
take a second or two to load, and 660 MB. Each piece of each year's part costs up to as much as an
invoice does, and so does an invoice for one apartment.

To check all of this, run `stet prove --thorough` and then `stet test --thorough --scripts`.
