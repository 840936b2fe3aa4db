# Reviews

## 2027-01-07, at 1cd79c1
**No bug found.**

### What I tried
All of it was typed into the built program, on 80 × 24 unless it says otherwise.

- 120 made-up cooperatives, with groups, percentages, yearly rules, meters, vacancies, ties, credit
  notes and invoices for one apartment. Random keys led to 6,000 screens of bills and categories,
  whose totals and causes agreed with a model that I wrote for this review. Resizing the screen,
  down to one cell, caused no panic. In 75 more, Enter opened the selected share, under its title.
- One apartment's invoice: across a handover and New Year, as a credit note, outside its category's
  group, beside a rule of four rows, with a very long description, and on 40 columns.
- The files: semicolons, tabs, a byte-order mark, CR and CR LF, ditto marks, control characters, a
  column or an invoice twice, the years 0000 and 9999, and a file that's empty, cut short, not UTF-8
  or linked to from outside its folder (which is refused).
- 1,000 apartments with 5,000 shared invoices. With 30,000 more for single apartments, loading took
  3 s and 1.9 GB. With 5,000 and daily readings it took 7 s. No key took much over 0.1 s.

### For the owner to decide
Each could hurt a user, and comes with no warning. The worst is first. Each starts from the sample,
and "the sink" is the ticket's invoice of 240.00 for 1B.

1. **If the apartment column has another name, the neighbors pay.** Add the sink, but head its
   column `apartments`, `appartment` or `Apt`, or leave the heading blank. The files are accepted,
   and the sink is shared by area: the Okafors pay 43.61, and five other households 196.39. I don't
   count it as a bug, since other columns, such as remarks, are ignored on purpose, and the ticket
   has files without the column keep their figures. But a misspelled meter or group is refused, and
   README.md doesn't say that unknown columns are ignored. Should they be refused, or pointed out?
2. **A neighbor's move can change my water bill.** Let Hanna Müller leave 3A on 2026-03-31, and add
   the reading that the program then asks for, 212.000. The Okafors' Water for 2026 goes from 847.50
   to 871.77, since 3A's level on 30 June is an estimate. If instead 3A's meter stops at 178.000,
   it's 918.59, since the same invoices are shared by less water. Both follow from sharing by use,
   but rule 4 in NOTES.md promises the same bill to the cent, which holds only with the same
   readings. Is that what's meant?
3. **A new household can pay for the last one's key.** A lost key for 2A, dated 2026-06-03, is all
   charged to Priya Nair, who moved in two days before. Of 100.00 for 2026-03-30 to 2026-06-02,
   Tomás Reyes and she pay 3.08 each, and the cooperative 93.84. This is the open question in
   NOTES.md.
4. **Changing an area changes past bills.** With 1B at 80 m², the Okafors' 2025 goes from 2,306.51 to
   2,433.32, and every neighbor's falls. README.md warns of this, and of the next two.
5. **A replaced meter that has passed the old one goes unnoticed.** With 1B's last reading at 1050,
   the Okafors' Water for 2026 is 48.98, and the other payers share the missing 798.52.
6. **A missing row of moves.csv counts as an empty apartment.** Without the Okafors' row, the
   cooperative pays their 2,306.51 for 2025.
7. **A bill can give a rule that played no part.** Share Cleaning among a group `garage` that 1A
   isn't in, and add the ticket's case 6. Ingrid Åberg's bill says that her 49.18 of Cleaning was
   shared "equally among garage". Only the page below it says that it was charged to 1A alone.
8. **One early invoice makes the program open at a year that has hardly begun.** With the ticket's
   case 5, it opens at 2027, where every bill seems to have fallen by all or most of 2026's. Each
   spring, the clerk has to press `p` first.

## 2027-01-07, a second review, at 2d23f35
**One bug found.** It loses an invoice, but it takes two slips together in a file that's typed by hand.

### Bug: ditto marks and a missing last comma make two invoices into one, without a word
Add these lines to the sample's invoices.csv. Each has a ditto mark for the supplier. The first has
no description, and lacks the comma that would come before it.

    C-260,",Cleaning,2026-11-02,2026-11-02,500.00
    C-261,",Cleaning,2026-12-01,2026-12-01,60.00,Windows

- **The right answer** is a mistake at line 20, and no bills. Rule 6 in NOTES.md says that no row is
  passed over without a word, and README.md that no bill is shown if stray quotes have joined two
  rows. Typed in full, the two invoices bring 2026 to 14,855.11.
- **The program** shows bills, and 2026 totals 14,355.11. There's no C-261, and C-260 has C-261's
  day and its 60.00, so nobody pays the 500.00. The only sign is C-260's garbled supplier.

It can also put an invoice on the wrong household. Give the sample's invoices a blank `apartment`
column, and add these, where 413 lacks its last comma:

    412,Lund Plumbing,Repairs,2026-03-10,2026-03-10,90.00,Blocked drain,
    413,Lund Plumbing,Repairs,2026-03-11,2026-03-11,1000.00,"
    414,Lund Plumbing,Repairs,2026-03-12,2026-03-12,240.00,",1B

This should be refused too. Instead 414 is gone, and the building's 1,000.00 is charged to 1B alone.
The Okafors' Repairs for 2026 is 1,281.64, where the rows typed in full give 703.34.

Ditto marks alone are refused, and so is a short row alone. These files are valid CSV, and they pass
the test that NOTES.md gives for quoted line breaks. I count it since rule 6 must always hold.

### What else I tried
I typed into the built program, where the first review hadn't looked, and found nothing else wrong.

- Keys: several sent at once, a paste, a click, paging across pieces' titles, finding within pieces,
  finding nothing, and scrolling a long working. Finding Søren, Wałęsa, Işık, Đức, Strauß, O’Brien
  and 李小龙. Long names and invoice numbers on 80 × 24.
- The files: blank columns and lines, separators in a description, no-break spaces, an accent typed
  as two characters, no moves, no apartments, a move in on the day of a move out, and a stay that
  ends in 9999. A linked folder, and a file emptied while the program runs.
- Ctrl-C, SIGTERM, SIGHUP, and no terminal at all.
- The cooperative's own pages, with 100 of 1,000 apartments empty and 5,000 invoices. Its category's
  page, of 500,000 rows, opens in under a second, and a key takes up to 0.2 s while finding.

### For the owner to decide
These go on from the first review's eight. Each starts from the sample, and comes with no warning.

9. **A credit note goes to whoever is there on its own dates.** Cancel R-58, of April, with a credit
   of -1,460.00 dated 2026-10-01. The Haddads, who left in July, still pay 335.29, and Priya Nair,
   who paid none of it, gets 178.70. The Haddads' page says that they're up 246.53 while the
   building's cost fell to 0.00, and gives no cause. README.md doesn't say to give a credit note the
   period of its invoice.
10. **A slip in a date's year is believed.** With 1B's last reading dated 2062-12-31, its use is spread
    over 37 years. The Okafors' Water for 2026 is 36.91, not 847.50, and the others pay the rest.
    With R-58 dated 0026, its 1,460.00 leaves 2026 and falls to the cooperative in the year 26.
    Should readings in the future, or a year far from all the others, be pointed out?
11. **A thousands comma can pass for the end of the amount.** A hand-typed row that ends in
    `1,460.00`, with no description, is an invoice of 1.00 that's described as "460.00".
12. **The same record can be listed twice under names that look alike.** A copy of R-58 with a
    zero-width space after its number is charged again. With `0104` in one of the Chens' rows, they
    get two bills, of 1,728.75 and 1,009.25, and the first seems to have fallen.
13. **A cent can go to a smaller remainder.** On W-8206, the cooperative's 1.844… gets a leftover
    cent and Ingrid Åberg's 75.766… doesn't. That follows from the two rounds in NOTES.md, which keep
    a neighbor's move from shifting a cent, and the page says so. SPEC.md tells of just one round.
