// The screens of a category that's shared by groups, by years' own rules or by percentages.
import ../fixture { adding, all_read }
import ../view { down, screen_after, words_after }

// Groups

test "only a group's apartments share its invoice" {
  files = fixture.with_lift()
  expect screen_after("i/l-1\r", files) == """
    Invoices 2026 › Lift › L-1
    Invoice L-1 from Lifts Ltd
    1,000.01 for 2026-01-01 – 2026-12-31, shared equally among lift
    A * marks a share that got a leftover cent.
    Leftover cents go first among the apartments, and then within each.
    Paid by           Apt  Days          Day count   Fraction   Charged
    Tomás Reyes       2A   1 Jan–31 Mar         90    6.1644%     61.65  *
    The cooperative   2A   1 Apr–31 May         61    4.1781%     41.78
    Priya Nair        2A   1 Jun–31 Dec        214   14.6575%    146.58  *
    Mei and Jun Chen  2B   1 Jan–31 Aug        243   16.6438%    166.44
    The cooperative   2B   1 Sep–31 Dec        122    8.3562%     83.56
    Hanna Müller      3A   1 Jan–31 Dec        365   25.0000%    250.00
    The Haddads       3B   1 Jan–31 Jul        212   14.5205%    145.21  *
    The cooperative   3B   1 Aug–31 Aug         31    2.1233%     21.23
    Mei and Jun Chen  3B   1 Sep–31 Dec        122    8.3562%     83.56
    Total                                    1,460  100.0000%  1,000.01
    """
  expect words_after("/hanna\r", files).contains("Lift equally among lift – 250.00 +250.00")
  expect not screen_after("/{each("ingrid", "okafor")}\r", files).contains("Lift")
}

test "a working calls a group's total by its name" {
  screen = screen_after("i/l-1\r/hanna\r", fixture.with_lift())
  expect screen.contains("Whole group     lift: 4 apartments × 365 days = 1,460")
  expect not screen.contains("building")
}

// Rules that change from year to year

test "a bill has its own year's rule, and a category's page gives both if they differ" {
  files = fixture.with_garage()
  expect words_after("p/okafor\r", files).contains("Garage equally among garage 184.00")
  expect words_after("/okafor\r", files).contains("Garage by power used among garage 184.00 271.50")
  expect screen_after("/okafor\r/garage\r", files).lines()[1..5].join("\n") == """
    Shared by power used among garage. Up 87.50 on 2025.
    In 2025 it was shared equally among garage.
    The building's cost went from 368.00 to 362.00, which takes off 3.00.
    The share of it went from 50.0000% to 75.0000%, which adds 90.50.
    """
  expect words_after("i/g-1\r", files).contains(
    "2026-06-30, in 2026 shared by power used among garage The 2026 part, 1 Jan–30 Jun, has 181 of the 365 days"
  )
}

test "a rule that's only repeated isn't given twice" {
  keys = "/okafor\r/water\r"
  expect screen_after(keys, fixture.with_bylaws("Water,WATER,,,,2026"))
    == screen_after(keys, fixture.sample())
}

test "a category's page for a year before its first rule says so" {
  files = fixture.with_bylaws("Roof,area,,,,2026", "X,Top Roofing,Roof,2026-01-01,2026-01-31,10,")
  expect screen_after("/okafor\r/roof\rp", files)
    .starts_with("The Okafors › 2025 › Roof\nThere's no rule for 2025.\n")
}

test "a part names the meter that divided it, if its own rule goes by something else" {
  files =
    fixture.with_bylaws("Water,equal,,,,2026", "X,Waterworks,Water,2025-07-01,2026-06-30,1000,")
  expect words_after("i/x\r", files)
    .contains("278.125 of the 544.522 m³ of water that the building used")
}

// Rules of several rows

test "a bill has one line for a category, and the whole of its rule" {
  files = fixture.with_bylaws(
    fixture.new_water_rule
      + "Lift,equal,,50,,\nLift,area,,50,lift,\nHeating,area,,12.5,lift,2026\n"
      + "Heating,equal,,20.83,,2026\nHeating,water,,66.67,lift,2026",
    "L-2,Lifts Ltd,Lift,2025-03-01,2025-03-31,-100.01,",
    fixture.lift,
  )
  expect screen_after("/okafor\r", files).lines()[3..].join("\n") == """
    Category   Shared                                     2025      2026   Change
    Heating    12.5% by area (lift), 20.83% equally,  1,018.48    238.82  -779.66
    66.67% by water (lift)
    Water      30% equally, 70% by water                580.12    704.30  +124.18
    Insurance  by floor area                            334.34    358.86   +24.52
    Repairs    by floor area                             70.23    265.29  +195.06
    Cleaning   equally                                  303.34    293.34   -10.00
    Lift       50% equally, 50% by area (lift)           -8.34         –    +8.34
    Total                                             2,298.17  1,860.61  -437.56
    """
  expect screen_after("/okafor\r{down}\r", files).starts_with("The Okafors › 2026 › Water\n")
}

test "a category lists each share under its piece" {
  expect screen_after("/okafor\r/water\r", fixture.with_bylaws(fixture.new_water_rule)) == """
    The Okafors › 2026 › Water
    Shared 30% equally and 70% by water used. Up 124.18 on 2025.
    In 2025 it was shared by water used.
    The building's cost went from 2,167.29 to 2,220.84, which adds 14.33.
    The share of it went from 26.7671% to 31.7132%, which adds 109.85.
    Invoice  Supplier    Apt  Days           Piece  Fraction  Charged
    30% equally
    W-8206   Waterworks  1B   1 Jan–30 Jun  341.92  16.6667%    56.99
    W-8619   Waterworks  1B   1 Jul–31 Dec  324.33  16.6667%    54.06
    70% by water used
    W-8206   Waterworks  1B   1 Jan–30 Jun  797.82  33.6410%   268.39
    W-8619   Waterworks  1B   1 Jul–31 Dec  756.77  42.9272%   324.86
    Total                                                      704.30
    """
}

test "an invoice is one row of its year, and who shared it has each piece and the part's total" {
  files = fixture.with_lift_credit()
  expect screen_after("pi", files).lines().count(line => line.starts_with("L-2")) == 1
  expect screen_after("pi/l-2\r", files) == """
    Invoices 2025 › Lift › L-2
    Credit note L-2 from Lifts Ltd
    -100.01 for 2025-03-01 – 2025-03-31
    Pieces: -50.01; -50.00.
    A * marks a share that got a leftover cent.
    Paid by           Apt  Days          Counts for  Fraction  Charged
    Piece 1, 50% equally: -50.01 for 186 days
    Ingrid Åberg      1A   1 Mar–31 Mar          31  16.6667%    -8.34  *
    The Okafors       1B   1 Mar–31 Mar          31  16.6667%    -8.34  *
    Tomás Reyes       2A   1 Mar–31 Mar          31  16.6667%    -8.34  *
    Mei and Jun Chen  2B   1 Mar–31 Mar          31  16.6667%    -8.33
    Hanna Müller      3A   1 Mar–31 Mar          31  16.6667%    -8.33
    The Haddads       3B   1 Mar–31 Mar          31  16.6667%    -8.33
    Piece 2, 50% by floor area among lift: -50.00 for 8,548.25 m² × days
    Tomás Reyes       2A   1 Mar–31 Mar    1,503.50  17.5884%    -8.79
    Mei and Jun Chen  2B   1 Mar–31 Mar    2,232.00  26.1106%   -13.06  *
    Hanna Müller      3A   1 Mar–31 Mar    1,991.75  23.3001%   -11.65
    The Haddads       3B   1 Mar–31 Mar    2,821.00  33.0009%   -16.50
    Total                                                      -100.01
    """
}

test "a working goes from the invoice to its part, its piece and the share" {
  files =
    fixture.with_bylaws(fixture.new_water_rule, "X,Waterworks,Water,2025-07-01,2026-06-30,1000.00,")
  expect screen_after("i/x\rn/okafor{down}\r", files) == """
    The Okafors › 2026 › Water › X
    Invoice X from Waterworks
    1,000.00 for 2025-07-01 – 2026-06-30
    The 2026 part, 1 Jan–30 Jun, has 278.125 of the 544.522 m³ of water that the
    building used: 1,000.00 × 278.125 / 544.522 = 510.769078…, or 510.77 with a
    leftover cent.
    Piece           70% by water used: 510.77 × 70 / 100 = 357.539, or 357.54
    with a leftover cent
    Days            Apartment 1B was lived in 2026-01-01 – 2026-06-30
    Meter before    1,043.2, read on 2025-12-31
    Meter after     1,136.764, estimated for 2026-06-30 between the readings of
    1,043.2 on 2025-12-31 and 1,231.88 on 2026-12-31
    This share      93.564 m³
    Whole building  278.125 m³
    Fraction        93.564 / 278.125 = 33.6410%
    Exact share     357.54 × 93.564 / 278.125 = 120.279991…
    Rounding        In whole cents it's 120.27. That leaves 4 cents over among
    the apartments, for the largest remainders, or the first of
    equal ones. This share got one.
    Charged         120.28
    """
}

test "a working says which row was left out, and why" {
  files = adding(
    fixture.with_bylaws(fixture.new_water_rule),
    readings: all_read("2027-01-31"),
    invoices: "X,Waterworks,Water,2027-01-01,2027-01-31,100.00,",
  )
  expect screen_after("/okafor\r/water\r\r", files) == """
    The Okafors › 2027 › Water › X
    Invoice X from Waterworks
    100.00 for 2027-01-01 – 2027-01-31
    Left out        70% by water used, since no water was used in 1 Jan–31 Jan.
    The whole part goes to the remaining 30%.
    Piece           30% equally: 100.00 × 30 / 30 = 100.00
    Days            Apartment 1B was lived in 2027-01-01 – 2027-01-31
    This share      31 days
    Whole building  6 apartments × 31 days = 186
    Fraction        31 / 186 = 16.6667%
    Exact share     100.00 × 31 / 186 = 16.666666…
    Rounding        In whole cents it's 16.66. That leaves 4 cents over among the
    apartments, for the largest remainders, or the first of equal
    ones. This share got one.
    Charged         16.67
    """
  expect screen_after("i\r", files)
    .contains("Left out: 70% by water used, since no water was used in 1 Jan–31 Jan.")
}

test "a part says why its invoice wasn't divided by the meter" {
  files = adding(
    fixture.with_bylaws(fixture.new_water_rule),
    readings: all_read("2028-01-31"),
    invoices: "X,Waterworks,Water,2027-12-31,2028-01-03,100.00,",
  )
  expect words_after("i\r\r", files).contains(
    "100.00 × 1 / 4 = 25.00. It goes by days, since no water was used in the whole period."
  )
}
