# Reviews

## 2027-01-07, at 1cd79c1
**No bug found.**

### What I tried
All of it was typed into the built program, on 80 × 24 unless it says otherwise.

- 120 made-up cooperatives, with groups, percentages, yearly rules, meters, vacancies, ties, credit
  notes and invoices for one apartment. Random keys led to 6,000 screens of bills and categories,
  whose totals and causes agreed with a model that I wrote for this review. Resizing the screen,
  down to one cell, caused no panic. In 75 more, Enter opened the selected share, under its title.
- One apartment's invoice: across a handover and New Year, as a credit note, outside its category's
  group, beside a rule of four rows, with a very long description, and on 40 columns.
- The files: semicolons, tabs, a byte-order mark, CR and CR LF, ditto marks, control characters, a
  column or an invoice twice, the years 0000 and 9999, and a file that's empty, cut short, not UTF-8
  or linked to from outside its folder (which is refused).
- 1,000 apartments with 5,000 shared invoices. With 30,000 more for single apartments, loading took
  3 s and 1.9 GB. With 5,000 and daily readings it took 7 s. No key took much over 0.1 s.

### For the owner to decide
Each could hurt a user, and comes with no warning. The worst is first. Each starts from the sample,
and "the sink" is the ticket's invoice of 240.00 for 1B.

1. **If the apartment column has another name, the neighbors pay.** Add the sink, but head its
   column `apartments`, `appartment` or `Apt`, or leave the heading blank. The files are accepted,
   and the sink is shared by area: the Okafors pay 43.61, and five other households 196.39. I don't
   count it as a bug, since other columns, such as remarks, are ignored on purpose, and the ticket
   has files without the column keep their figures. But a misspelled meter or group is refused, and
   README.md doesn't say that unknown columns are ignored. Should they be refused, or pointed out?
2. **A neighbor's move can change my water bill.** Let Hanna Müller leave 3A on 2026-03-31, and add
   the reading that the program then asks for, 212.000. The Okafors' Water for 2026 goes from 847.50
   to 871.77, since 3A's level on 30 June is an estimate. If instead 3A's meter stops at 178.000,
   it's 918.59, since the same invoices are shared by less water. Both follow from sharing by use,
   but rule 4 in NOTES.md promises the same bill to the cent, which holds only with the same
   readings. Is that what's meant?
3. **A new household can pay for the last one's key.** A lost key for 2A, dated 2026-06-03, is all
   charged to Priya Nair, who moved in two days before. Of 100.00 for 2026-03-30 to 2026-06-02,
   Tomás Reyes and she pay 3.08 each, and the cooperative 93.84. This is the open question in
   NOTES.md.
4. **Changing an area changes past bills.** With 1B at 80 m², the Okafors' 2025 goes from 2,306.51 to
   2,433.32, and every neighbor's falls. README.md warns of this, and of the next two.
5. **A replaced meter that has passed the old one goes unnoticed.** With 1B's last reading at 1050,
   the Okafors' Water for 2026 is 48.98, and the other payers share the missing 798.52.
6. **A missing row of moves.csv counts as an empty apartment.** Without the Okafors' row, the
   cooperative pays their 2,306.51 for 2025.
7. **A bill can give a rule that played no part.** Share Cleaning among a group `garage` that 1A
   isn't in, and add the ticket's case 6. Ingrid Åberg's bill says that her 49.18 of Cleaning was
   shared "equally among garage". Only the page below it says that it was charged to 1A alone.
8. **One early invoice makes the program open at a year that has hardly begun.** With the ticket's
   case 5, it opens at 2027, where every bill seems to have fallen by all or most of 2026's. Each
   spring, the clerk has to press `p` first.
