// The screens of an invoice that crosses New Year.
import extra/term_ui as ui
import ../fixture { adding, all_read }
import ../ledger { Ledger }
import ../load { Files, load }
import ../view { escape, frame_after, screen_after, totals_after, words_after }

const premium = "P-27,Harbor Mutual,Insurance,2026-07-01,2027-06-30,2000.00,"

// Nothing is used in January 2027.
fn sample_with_idle_january() -> Files {
  adding(
    fixture.sample(),
    readings: all_read("2027-01-31"),
    invoices: "W-9,Waterworks,Water,2026-12-01,2027-01-31,100.00,",
  )
}

// Its parts

test "a premium that crosses New Year is on each year's bills for that year's days" {
  files = adding(fixture.sample(), invoices: premium)
  expect screen_after("", files).starts_with("Households 2026\n")
  expect totals_after("", files) == "11,818.95 15,303.33 +3,484.38"
  expect totals_after("i", files) == "15,303.33" and totals_after("in", files) == "991.78"
  expect totals_after("n/okafor\r", files) == "3,198.19 180.21 -3,017.98"
  expect totals_after("n/haddad\r", files) == "2,162.80 – -2,162.80"
}

test "a year's tables show its part of an invoice, marked as one" {
  files = adding(fixture.sample(), invoices: premium)
  expect screen_after("in", files) == """
    Invoices 2027
    Invoice  Supplier       Category   Period        Amount
    P-27     Harbor Mutual  Insurance  1 Jan–30 Jun  991.78  part
    Total                                            991.78
    """
  expect screen_after("/okafor\r/insurance\r", files).ends_with("""
    Invoice  Supplier       Apt  Days                 Amount  Fraction  Charged
    P-2026   Harbor Mutual  1B   1 Jan–31 Dec       1,975.00  18.1703%   358.86
    P-27     Harbor Mutual  1B   1 Jul–31 Dec  part 1,008.22  18.1703%   183.20
    Total                                                                542.06
    """)
}

test "who shared a part, and the working of a share, say how it follows from the whole invoice" {
  keys = "i/p-27\r{each("", "\r")}"
  expect words_after(keys, adding(fixture.sample(), invoices: premium)).contains(
    "2,000.00 for 2026-07-01 – 2027-06-30, shared by floor area The 2026 part, 1 Jul–31 Dec, has "
      + "184 of the 365 days: 2,000.00 × 184 / 365 = 1,008.219178…, or 1,008.22 with a leftover cent."
  )
  water = "P-27,Waterworks,Water,2025-07-01,2026-06-30,1000.00,"
  expect words_after(keys, adding(fixture.sample(), invoices: water)).contains(
    "has 278.125 of the 544.522 m³ that the building used: 1,000.00 × 278.125 / 544.522 = 510.769"
  )
}

// A year in which nothing was used

test "there's no year for days in which nothing was used" {
  files = sample_with_idle_january()
  expect Ledger(load(files)).years == [2025, 2026]
    and totals_after("i/w-9\r", files).ends_with(" 100.00")
}

test "an invoice says why one of its years has no part" {
  expect words_after("i/w-9\r", sample_with_idle_january())
    .contains("= 100.00. Other years: nothing was used in 2027.")
}

test "it opens at the year of an invoice's first part, even if the period begins before that" {
  files = adding(
    fixture.sample(),
    readings: all_read("2027-12-31") + all_read("2029-01-31", "9000"),
    invoices: "W-9,Waterworks,Water,2027-12-01,2029-01-31,100.00,",
  )
  expect screen_after("", files).starts_with("Households 2028\n")
}

// Going from one part to another

test "p and n go between the parts of an invoice, and no further" {
  files = adding(fixture.sample(), invoices: premium)
  expect screen_after("i/p-27\r{each("n", "nn")}", files) == """
    Invoices 2027 › Insurance › P-27
    Invoice P-27 from Harbor Mutual
    2,000.00 for 2026-07-01 – 2027-06-30, shared by floor area
    The 2027 part, 1 Jan–30 Jun, has 181 of the 365 days: 2,000.00 × 181 / 365 =
    991.780821…, or 991.78 in whole cents.
    Other years: 1,008.22 in 2026.
    A * marks a share that got a leftover cent.
    Paid by           Apt  Days          m² × days   Fraction  Charged
    Ingrid Åberg      1A   1 Jan–30 Jun   8,778.50   12.2397%   121.39
    The Okafors       1B   1 Jan–30 Jun  13,032.00   18.1703%   180.21  *
    Priya Nair        2A   1 Jan–30 Jun   8,778.50   12.2397%   121.39
    The cooperative   2B   1 Jan–30 Jun  13,032.00   18.1703%   180.21  *
    Hanna Müller      3A   1 Jan–30 Jun  11,629.25   16.2145%   160.81
    Mei and Jun Chen  3B   1 Jan–30 Jun  16,471.00   22.9653%   227.77  *
    Total                                71,721.25  100.0000%   991.78
    """
  expect screen_after("i/p-27\r{each("p", "np")}", files) == screen_after("i/p-27\r", files)
  expect screen_after("i/w-8206\r{each("p", "n")}", files) == screen_after("i/w-8206\r", files)
}

test "going to an invoice's next part keeps the household selected, and leads to that year's bill" {
  files = adding(fixture.sample(), invoices: premium)
  expect screen_after("i/p-27\r/chen{escape}nb", files).starts_with("Mei and Jun Chen › 2027\n")
  selected = ui.highlighted_text(frame_after("in\r/chen{escape}p", files))
  expect selected.contains("Chen") and selected.contains("3B")
}

test "n passes over a year in which an invoice has no part" {
  files = adding(
    fixture.sample(),
    readings: all_read("2027-12-31") + all_read("2028-01-31", "9000"),
    invoices: "W-9,Waterworks,Water,2026-12-01,2028-01-31,100.00,\n{premium}",
  )
  expect screen_after("i/w-9\rn", files).starts_with("Invoices 2028 › Water › W-9\n")
}
