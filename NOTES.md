# Notes

## Open questions
SPEC.md is silent on these. Each says what the program does until the owner decides.

- **Should a reading be required at each handover?** It isn't. Use between the two nearest readings
  is spread evenly over the days, at a move as at the edge of an invoice's period, so a household
  may pay for use from outside its stay. If one is away all January and then leaves, and the next
  uses 200 m³ by December, the first pays for 17 m³. Only the page that works out the fraction says
  that it's an estimate. The alternative is to show no bills until the clerk enters a reading.
- **Can a sharing rule, a floor area or the list of apartments change from one year to the next?**
  No. The files give one of each, and it applies to every year in them, so a change rewrites past
  bills without warning. Add an apartment of 60 m² to the sample from 2026, and the Okafors' 2025
  bill falls from 2,306.51 to 2,076.02. The alternative is to give each of those a date.
- **Which year's bill has an invoice whose period crosses New Year?** All of it is on the bill of
  the year in which its period ends. It's still shared among those who lived there in that period.
  So one premium that runs into 2027 makes the program open at 2027, where the bills seem to have
  fallen. The alternative is to divide it between the years by its days.
- **Are leftover cents given out in one round or two?** In one round among all payers, a
  household that moves out could shift a cent to a neighbor, which SPEC.md forbids. So there are
  two: first among the apartments, whoever lives there, and then among those who had each
  apartment. Both go by the largest remainders, but a household's may lose to a smaller one in
  another apartment. If two households halve one of two equal apartments, 100.01 is shared as
  25.01, 25.00 and 50.00, where one round would give 25.00, 25.00 and 50.01.
- **Who pays for the day of a move?** A household pays for the day it moves in and the day it moves
  out, so the next one can move in on the day after at the earliest.
- **What if a meter is replaced?** A reading lower than an earlier one is refused, so the clerk has
  to add the old meter's last reading to the new one's. If she doesn't, and the new meter has
  already passed the old one, nothing notices.

## Rules that must always hold
1. The shares of an invoice add up to it exactly.
2. My share is my exact fraction of the invoice, rounded to the cent below or above, and leftover
   cents go to the largest remainders, first among the apartments and then within mine.
3. I never pay for a day before I moved in or after I moved out.
4. An empty apartment's share falls to the cooperative. My bill is the same, to the cent, whether or
   not my neighbors' apartments are empty.
5. Every total that I'm shown is the sum of the lines below it, and an invoice shows the same share
   for me as my bill does.
6. I'm never shown a bill made from records that contradict each other or lack a cell or a reading
   that's needed, and no row of the files is passed over without a word.

## Other rules
- Of equal remainders, the apartment that's listed first gets the cent, and within an apartment, the
  earlier days do.
- A credit note is shared just as an invoice of the same size would be, with the sign turned round.
- An invoice that's shared by a meter is refused unless every apartment, even an empty one, has
  readings from before its period to its end, and something was used.
- A meter that no rule names is refused at its first reading, since it may be misspelled. To keep
  its readings, give it a category that has no invoices.
- No meter's level is estimated before its first reading or after its last.
- A supplier's invoice number can be listed only once. To divide an invoice between categories or
  years, give each part a number of its own.
- A household is known by its member number, and has one bill for all of its apartments.
- Names in the files match whatever their capitals and extra spaces. Finding also ignores accents.
- A quoted cell may have line breaks. But it's refused if two of its row's lines each have as many
  separators as the file's first line, since stray quotes may have joined them.
- Amounts and areas have at most two decimal places, and readings three. So that sums can't
  overflow, a number has at most 12 digits before its point, and an area 8.
- The program starts at the latest year that has an invoice, and compares a year with the one before
  only if that has invoices too.
- The list of households shows the apartments that each had in that year or the year before.
- A category's change is explained in two parts: what the building's new cost would have done at
  last year's share, and the rest, which is put down to the change in share.
- If a table is too wide for the screen, its names are shortened, and if that isn't enough, its
  widest columns are left out. The first column and the amount that a row comes to always stay.
- While a search hides some rows, their total is hidden too.
