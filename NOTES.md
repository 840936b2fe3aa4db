# Notes

## Rules that must always hold
1. An invoice's shares, over all its years and pieces, add up to it exactly, and a year's bills add
   up to that year's list of invoices.
2. My share is my exact fraction of its piece of the invoice, rounded to the cent below or above,
   and leftover cents go to the largest remainders, first among the apartments and then within mine.
3. I never pay for a day before I moved in or after I moved out.
4. An empty apartment's share falls to the cooperative. With the same readings, my bill is the same,
   to the cent, whether or not my neighbors move or their apartments are empty.
5. Every total that I'm shown is the sum of the lines below it, and an invoice shows the same share
   for me as my bill does.
6. I'm never shown a bill made from records that contradict each other or lack a cell or a reading
   that's needed, and no row of the files is passed over without a word.
7. I never pay for use that my apartment's meter counted before I moved in or after I moved out.
8. A year's bill charges me only for days in that year.
9. I never pay any of a piece for an apartment outside its group.
10. Adding a rule from a later year never changes an earlier year's bills.
11. I never pay any of an invoice that's charged to an apartment that I never had.
12. Adding an invoice that's charged to one apartment changes no share of any other invoice.
13. No line that I typed is swallowed by another, and no column that I filled in is passed over
    unless I marked it with `#`.
14. My bill never gives a rule as the only reason for its year's charges to my apartment alone.

## Other rules
- A household pays for the day it moves in and the day it moves out.
- A handover is when an apartment passes from one payer to another, the cooperative included.
  Back-to-back stays of one member in one apartment aren't one, though each has its own share.
- A meter row needs readings only from its own apartments, and only for the days that it divides
  (the whole period) or shares (a part's). Each of them, even an empty one, needs a reading before
  those days and one on or after the last. Every handover between the nearest two needs a reading,
  dated the outgoing payer's last day. Other handovers need none.
- A meter row that's left out of a part needs no readings at the handovers in those days. It still
  needs readings that reach over them, to show that it counted nothing.
- A missing reading is listed once, at the line of the first invoice that needs it.
- A category's rows with the same from_year are one rule, wherever they're listed. It applies from
  1 January of that year until the next. An invoice that starts before the first rule is refused.
- An invoice is first divided between its calendar years, by what the first meter row of its first
  day's rule counted in that row's apartments. With no such row, or if it counted nothing in the
  whole period, it goes by days. Of equal remainders, the earlier year gets the cent.
- A year in which the dividing meter counted nothing has no part, whatever that year's rule. One
  whose part rounds to 0.00 still has it, and so does a row whose piece does.
- A part is divided into a piece for each row of its year's rule, by their percentages. Of equal
  remainders, the earlier row gets the cent. A meter row that counted nothing in the part's days is
  left out, and the others divide the whole part. If none is left, the invoice is refused.
- A piece is shared as an invoice of that amount would be in a building of only its row's
  apartments. The others have no share of it, not even 0.00.
- An invoice that names an apartment is charged to it alone, and no other has a share, not even
  0.00. Its category needs a rule for its first day, but no percentages, groups or readings apply.
  It's divided by days, first between its years and then among those who had the apartment. The
  cooperative pays for the empty days.
- A rule whose percentages don't total 100 is listed once, at its first row. Its total isn't judged
  while a row of that category is refused.
- A from_year has four digits, so that 26 can't pass for 2026.
- A group that no apartment has is refused at its rule, and one that no rule names at each apartment
  that has it. A blank name beside a + is refused too.
- A group is spelled as the first apartment that has it spells it. Each row has its own unit.
- Two years' rules differ unless they have the same percentages, ways of sharing and groups, in the
  same order.
- A period that touches more than ten calendar years is refused.
- A category has the spelling and the place of its earliest rule's first row.
- Wherever a table lists an invoice that crosses New Year, it has the year's amount and the mark
  "part", even if no other year has one. A category's page has the piece's amount instead.
- Under a rule of several rows, tables list shares under the titles of their pieces, and the title
  of the top rows stays in sight. Who shared then totals only the cents.
- A bill gives a rule of several rows in fewer words. If that doesn't fit, it goes on below, and so
  does "apartment alone".
- Any rule on a bill is that of the bill's year, even if the payer has no shares that year.
- A category's page gives the year before's rule if it differs, even if that year has no invoices.
- Where an apartment has several shares, the page of who shared tells of the two rounds of cents,
  or, if the invoice is charged to that apartment alone, says that it's divided by days.
- Of equal remainders, the apartment that's listed first gets the cent, and within an apartment, the
  earlier days do.
- A credit note is shared just as an invoice of the same size would be, with the sign turned round.
- A meter that no rule names is refused at its first reading, since it may be misspelled. To keep
  its readings, give it a category that has no invoices.
- A reading that's refused for its level or its year still counts as the next one's previous reading,
  when their years are compared.
- No meter's level is estimated before its first reading or after its last.
- A supplier's invoice number can be listed only once. To divide an invoice between categories,
  give each row a number of its own.
- A household is known by its member number, and has one bill for all of its apartments.
- Names in the files match whatever their capitals and extra spaces. Finding also ignores accents.
- Each unknown heading is a mistake of its own, and its file's rows aren't read until it's mended. A
  column with no heading is listed once, with the first line that fills it in.
- No two columns can have the same heading, even if it begins with `#`.
- A line break is LF, CR LF or CR. A quote that's never closed is listed as that, and the rest of
  its file isn't read.
- The number that makes an amount need its point can have a minus sign, and any number of digits.
- Amounts and areas have at most two decimal places, and readings three. So that sums can't
  overflow, a number has at most 12 digits before its point, and an area 8.
- The program starts at the latest year that holds some invoice's first or only part. It compares a
  year with the one before only if that has an invoice or a part of one too.
- The list of households shows the apartments that each had in that year or the year before.
- A category's change is explained in two parts: what the building's new cost would have done at
  last year's share, and the rest, which is put down to the change in share. Both leave out what's
  charged to one apartment. If the payer has any of that in either year, its change is a third part.
- If the building's cost is nothing in either year, or credit notes leave the share without a
  meaning, the first two parts aren't told apart. Beside a third, they're then given as one amount.
- A category's page lists what's charged to one apartment last, under a title for each apartment,
  and gives the rule as that of the rest. If it lists nothing else, it leaves the rule out, unless
  that differs from the year before's.
- If a table is too wide for the screen, its names are shortened, and if that isn't enough, its
  widest columns are left out. The first column and the amount that a row comes to always stay.
- Going to another part of an invoice keeps the same payer selected, if it has a share there.
- A page's notes are cut off at a third of the screen. On the page of who shared, and on the pages
  of a category with groups or several rows, they can grow until the table is down to three rows. So
  can those that tell of a charge to one apartment.
- While a search hides some rows, their total is hidden too, and so are the pieces'.
