// What each page shows under plain rules, from the list of households down to a share's working.
import extra/term_ui as ui
import ../fixture { adding, replacing, with_column }
import ../view { down, frame_after, screen_after, totals_after, words_after }

test "it starts with every household's bill for the latest year" {
  expect screen_after("") == """
    Households 2026
    Household        Member  Apartment       2025      2026     Change
    Chen             103     1B                 –  1,152.57  +1,152.57
    Levi             104     2A          1,700.00  2,155.83    +455.83
    Müller           101     1A          1,100.00  1,408.34    +308.34
    Okafor           102     1B          1,500.00    454.73  -1,045.27
    The cooperative          empty ones         –    328.53    +328.53
    Total                                4,300.00  5,500.00  +1,200.00
    """
}

test "a household opens to its categories" {
  expect screen_after("{down}{down}\r") == """
    Müller › 2026
    Up 308.34 on 2025, led by Heating (+225.00).
    Member 101, in 1A (50 m²) since 2020-05-01.
    Category  Shared             2025      2026   Change
    Heating   by floor area  1,000.00  1,225.00  +225.00
    Water     by water used         –    150.00  +150.00
    Internet  equally          100.00     33.34   -66.66
    Total                    1,100.00  1,408.34  +308.34
    """
}

test "the cooperative's bill says what it pays for" {
  expect screen_after("/cooperative\r", fixture.sample()) == """
    The cooperative › 2026
    The cooperative pays for the days when an apartment is empty.
    Category   Shared         2025      2026     Change
    Heating    by floor area     –    649.37    +649.37
    Water      by water used     –      8.44      +8.44
    Insurance  by floor area     –    198.87    +198.87
    Repairs    by floor area     –    178.70    +178.70
    Cleaning   equally           –    171.39    +171.39
    Total                        –  1,206.77  +1,206.77
    """
}

test "a bill shows an area as it was read, even if a comma cut it short before a # column" {
  floors = with_column(fixture.sample(), :apartments, "# floor")
  files = replacing(floors, :apartments, "1A,48.5,", "1A,48,5")
  expect screen_after("/ingrid\r", files).contains("1A (48 m²)")
  expect totals_after("/ingrid\r", files).words().get(1) == "1,711.81"
}

test "the first year has nothing to be compared with" {
  expect screen_after("/levi\rp") == """
    Levi › 2025
    Member 104, in 2A (80 m²) since 2021-01-01.
    Category  Shared             2025
    Heating   by floor area  1,600.00
    Internet  equally          100.00
    Total                    1,700.00
    """
}

test "a year with no invoices isn't compared with, and p passes over it" {
  premium = "P-2028,Harbor Mutual,Insurance,2028-01-01,2028-12-31,2100.00,"
  files = adding(fixture.sample(), invoices: premium)
  words = words_after("", files)
  expect words.starts_with("Households 2028 Household Member Apartment 2028 Hanna")
  expect words.contains("The Okafors 102 1B 381.58 ")
  expect words.ends_with("The cooperative empty ones 381.58 Total 2,100.00")
  expect screen_after("p", files).starts_with("Households 2026\n")
  expect totals_after("p", files) == "11,818.95 14,295.11 +2,476.16"
}

test "a category opens to its invoices, for just the days that the household lived there" {
  expect screen_after("{down}{down}{down}\r\r") == """
    Okafor › 2026 › Heating
    Shared by floor area. Down 1,003.49 on 2025.
    The building's cost went from 4,000.00 to 4,900.00, which adds 315.00.
    The share of it went from 35.0000% to 8.0920%, which takes off 1,318.49.
    Invoice  Supplier   Apt  Days            Amount  Fraction  Charged
    H-26     City Heat  1B   1 Jan–31 Mar  5,000.00   8.6301%   431.51
    H-26c    City Heat  1B   1 Jan–31 Jan   -100.00  35.0000%   -35.00
    Total                                                       396.51
    """
}

test "a charge shows its fraction, down to the leftover cent" {
  expect screen_after("{down}{down}{down}\r\r\r") == """
    Okafor › 2026 › Heating › H-26
    Invoice H-26 from City Heat: District heating
    5,000.00 for 2026-01-01 – 2026-12-31, shared by floor area
    Days            Apartment 1B was lived in 2026-01-01 – 2026-03-31
    This share      70 m² × 90 days = 6,300
    Whole building  200 m² × 365 days = 73,000
    Fraction        6,300 / 73,000 = 8.6301%
    Exact share     5,000.00 × 6,300 / 73,000 = 431.506849…
    All of 1B       5,000.00 × 25,550 / 73,000 = 1,750.00, charged as 1,750.00
    Rounding        In whole cents it's 431.50. That leaves 2 cents over among
    this apartment's shares, for the largest remainders, or the
    first of equal ones. This share got one.
    Charged         431.51
    """
}

test "a metered charge says which levels were read, and which were estimated" {
  files = adding(fixture.files(), invoices: "X,Waterworks,Water,2026-06-11,2026-12-31,553.32,")
  estimated = screen_after("\r{down}\r{down}\r", files)
  expect estimated.contains(
    "Meter before    217.1, estimated for 2026-06-10 between the readings of 216.1"
  )
  expect estimated.contains("on 2026-05-31 and 237.5 on 2026-12-31")
  screen = screen_after("\r{down}\r\r", files)
  expect screen.contains("Meter before    216.1, read on 2026-05-31")
  expect screen.contains("Meter after     237.5, read on 2026-12-31")
  expect screen.contains("This share      21.4 m³") and screen.contains("Whole building  100 m³")
  expect screen.contains("None is needed.") and screen.contains("Charged         107.00")
}

test "an equal share says that it missed the leftover cent" {
  screen = screen_after("{down}\r{down}{down}\r\r")
  expect screen.contains("3 apartments × 365 days = 1,095")
  expect screen.contains("That leaves 1 cent over") and screen.contains("got none")
}

test "an invoice turns around to everyone who shared it" {
  keys = "{down}{down}{down}\r\r{each("s", "\rs")}"
  expect screen_after(keys) == """
    Invoices 2026 › Heating › H-26
    Invoice H-26 from City Heat: District heating
    5,000.00 for 2026-01-01 – 2026-12-31, shared by floor area
    A * marks a share that got a leftover cent.
    Leftover cents go first among the apartments, and then within each.
    Paid by          Apt  Days          m² × days   Fraction   Charged
    Müller           1A   1 Jan–31 Dec  18,250.00   25.0000%  1,250.00
    Okafor           1B   1 Jan–31 Mar   6,300.00    8.6301%    431.51  *
    The cooperative  1B   1 Apr–31 May   4,270.00    5.8493%    292.46
    Chen             1B   1 Jun–31 Dec  14,980.00   20.5205%  1,026.03  *
    Levi             2A   1 Jan–31 Dec  29,200.00   40.0000%  2,000.00
    Total                               73,000.00  100.0000%  5,000.00
    """
  expect ui.highlighted_text(frame_after(keys)).contains("Okafor")
}

test "who shared tells of the two rounds, which can star more shares than a working has cents" {
  files = fixture.sample()
  expect words_after("i/w-8206\r/okafor\r", files)
    .contains("That leaves 5 cents over among the apartments")
  screen = screen_after("i/w-8206\r", files)
  expect screen.lines().count(line => line.ends_with("*")) == 6
  expect screen.contains("Leftover cents go first among the apartments, and then within each.")
}

test "the year's invoices add up to what the bills do" {
  expect screen_after("i") == """
    Invoices 2026
    Invoice  Supplier    Category  Period          Amount
    H-26     City Heat   Heating   1 Jan–31 Dec  5,000.00
    H-26c    City Heat   Heating   1 Jan–31 Jan   -100.00
    W-26     Waterworks  Water     1 Jan–31 Dec    500.00
    N-26     Fibernet    Internet  1 Jan–31 Dec    100.00
    Total                                        5,500.00
    """
}
