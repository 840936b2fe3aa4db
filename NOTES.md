# Notes

## Rules that must always hold
1. An invoice's shares, over all its years and pieces, add up to it exactly, and a year's bills add
   up to that year's list of invoices.
2. My share is my exact fraction of its piece of the invoice, rounded to the cent below or above,
   and leftover cents go to the largest remainders, first among the apartments and then within mine.
3. I never pay for a day before I moved in or after I moved out, or for use that my apartment's
   meter counted then.
4. An empty apartment's share falls to the cooperative. With the same readings, my bill is the same,
   to the cent, whether or not my neighbors move or their apartments are empty.
5. Every total that I'm shown is the sum of the lines below it, and an invoice shows the same share
   for me as my bill does.
6. I'm never shown a bill made from records that contradict each other or lack a cell or a reading
   that's needed. No line of the files is swallowed by another or passed over without a word, and
   nor is a column that's filled in, unless it's marked with `#`.
7. A year's bill charges me only for days in that year.
8. I never pay any of a piece for an apartment outside its group, or any of an invoice that's
   charged to an apartment that I never had.
9. Adding a rule from a later year never changes an earlier year's bills.
10. Adding an invoice that's charged to one apartment changes no share of any other invoice.
11. My bill never gives a rule as the only reason for its year's charges to my apartment alone.

## Other rules
These are the ones that neither SPEC.md nor README.md gives.

### Sharing
- Of equal remainders, the apartment that's listed first gets the cent, and within an apartment, the
  earlier days do.
- A credit note is shared just as an invoice of the same size would be, with the sign turned round.
- Back-to-back stays of one member in one apartment each have their own share, but the apartment
  doesn't change hands between them.
- A meter row that divides an invoice between its years needs readings for the whole period, and any
  other for just its own part's days. One that's left out of a part needs none at the changes of
  hands in those days, but still needs readings that reach over them, to show that it counted
  nothing.

### Reading the files
- A category has the spelling and the place of its earliest rule's first row. A group is spelled as
  the first apartment that has it spells it.
- A mistake that several rows show is listed once: a missing reading at the first invoice that needs
  it, a meter that no rule names at its first reading, a rule's wrong total at its first row, and a
  column with no heading with the first line that fills it in.
- A group that no apartment has is listed at its rule, and one that no rule names at each apartment
  that has it.
- A rule's total isn't judged while a row of that category is refused.
- Each unknown heading is a mistake of its own, and its file's rows aren't read until it's mended.
- A line break is LF, CR LF or CR. A quote that's never closed is listed as that, and the rest of
  its file isn't read.
- A reading that's refused for its level or its year still counts as the next one's previous
  reading, when their years are compared.
- The number that makes an amount need its point can have a minus sign, and any number of digits.

### The pages
- The program starts at the latest year that holds some invoice's first or only part. It compares a
  year with the one before only if that has an invoice or a part of one too.
- The list of households shows the apartments that each had in that year or the year before.
- Any rule on a bill is that of the bill's year, even if the payer has no shares that year. A rule
  of several rows is given in fewer words. If that doesn't fit, it goes on below, and so does
  "apartment alone".
- A category's page gives the year before's rule if it differs, even if that year has no invoices.
  Two rules differ unless they have the same percentages, ways of sharing and groups, in the same
  order.
- A category's page lists what's charged to one apartment last, under a title for each apartment,
  and gives the rule as that of the rest. If it lists nothing else, it leaves the rule out, unless
  that differs from the year before's.
- A category's change has a third cause if the payer has a charge to the apartment alone in either
  year. If the building's cost is nothing in either year, or credit notes leave the share without a
  meaning, the first two aren't told apart. Beside a third, they're then given as one amount.
- Wherever a table lists an invoice that crosses New Year, it has the year's amount and the mark
  "part", even if no other year has one. A category's page has the piece's amount instead. The
  invoice's own pages show how the part follows from the whole.
- Under a rule of several rows, tables list shares under the titles of their pieces, and the title
  of the top rows stays in sight. Who shared then totals only the cents.
- Where an apartment has several shares, the page of who shared tells of the two rounds of cents,
  or, if the invoice is charged to that apartment alone, says that it's divided by days.
- Going to another part of an invoice keeps the same payer selected, if it has a share there.
- Finding ignores capitals, extra spaces and accents. While it hides some rows, their total is
  hidden too, and so are the pieces'.
- If a table is too wide for the screen, its names are shortened, and if that isn't enough, its
  widest columns are left out. The first column and the amount that a row comes to always stay.
- A page's notes are cut off at a third of the screen. On the page of who shared, and on the pages
  of a category with groups or several rows, they can grow until the table is down to three rows. So
  can those that tell of a charge to one apartment.
