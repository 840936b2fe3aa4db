import random
import ../fixture { adding, replacing }
import ../written

// Mistakes in an invoice

test "bad invoices are refused" {
  invoices = """
    h-26,city heat,Heating,2026-01-01,2026-12-31,5000.00,
    A,Gardeners,Garden,2026-01-01,2026-12-31,1,
    B,City Heat,Heating,2026-02-01,2026-01-31,1,
    C,Waterworks,Water,2025-12-31,2026-12-31,1,
    """
  expect problems_in(adding(fixture.files(), invoices: invoices)) == [
    "invoices.csv, line 8: invoice h-26 from city heat is listed twice",
    "invoices.csv, line 9: category Garden isn't in rules.csv",
    "invoices.csv, line 10: to is before from",
    "invoices.csv, line 11: apartment 1A needs a water reading before 2025-12-31, and one on or after 2026-12-31",
  ]
}

test "there has to be an invoice" {
  files = Files { ..fixture.files(), invoices: "invoice,supplier,category,from,to,amount\n" }
  expect problems_in(files) == ["invoices.csv, line 2: there are no invoices"]
  emptied = Files { ..fixture.sample(), invoices: fixture.sample().invoices.lines()[0] }
  expect problems_in(emptied) == ["invoices.csv, line 2: there are no invoices"]
}

test "invoices that couldn't be added up are refused" {
  var invoices = ""
  for number in 0..10_001 {
    invoices.add("{number},X,Internet,2026-01-01,2026-01-01,-999999999999.99,\n")
  }

  expect problems_in(adding(fixture.files(), invoices: invoices)) == [
    "invoices.csv, line 10007: the invoices are too large to add up",
    "invoices.csv, line 10008: the invoices are too large to add up",
  ]
}

// An invoice's period

test "an invoice is billed in each year that its period touches" {
  files = adding(fixture.files(), invoices: "X,Fibernet,internet,2026-07-01,2027-06-30,10,")
  expect load(files).invoices.map(invoice => invoice.parts.map(part => "{part.year()}").join(" "))
    == ["2025", "2025", "2026", "2026", "2026", "2026", "2026 2027"]
}

test "a period can touch ten calendar years, and no more" {
  files =
    adding(fixture.sample(), invoices: "A,Harbor Mutual,Insurance,2026-01-01,2035-12-31,2000.00,\n")
  expect load(files) succeeds
  period = each("2026-07-01,2062-06-30", "2026-12-31,2036-01-01", "0001-01-01,9999-12-31")
  row = "B,Harbor Mutual,{each("Insurance", "Water")},{period},2000.00,"
  expect problems_in(adding(files, invoices: row))
    == ["invoices.csv, line 21: the period touches more than 10 calendar years. Check its dates"]
}

test "an invoice can't start before its category's first rule" {
  files = fixture.with_bylaws(
    "Cleaning,equal,,,,2026",
    "X,Bright Stairs,Cleaning,2025-12-31,2026-06-30,1,",
    without: ["Cleaning"],
  )
  expect problems_in(files) == [
    "invoices.csv, line 8: it starts on 2025-01-01, before the first rule for Cleaning",
    "invoices.csv, line 9: it starts on 2025-07-01, before the first rule for Cleaning",
    "invoices.csv, line 20: it starts on 2025-12-31, before the first rule for Cleaning",
  ]
}

// Periods in which nothing was used

test "an invoice that can't be shared by its meter says why" {
  readings = "1A,water,2027-12-31,130\n1B,water,2027-12-31,237.5\n2A,water,2027-12-31,32.5"
  files = adding(
    fixture.files(),
    readings: readings,
    invoices: "X,Waterworks,Water,2027-01-01,2027-12-31,1,",
  )
  expect problems_in(files)
    == ["invoices.csv, line 8: nothing was used in this period, so there's nothing to share it by"]
}

test "a part that can't be shared by its own year's meter is named" {
  half_idle = replacing(fixture.with_garage(), :readings, "06-30,300", "06-30,0")
  files = replacing(half_idle, :readings, "06-30,100", "06-30,0")
  expect problems_in(files) == [
    "invoices.csv, line 20: nothing was used in 2026-01-01 – 2026-06-30, so there's nothing to share its 2026 part by",
  ]
  expect problems_in(fixture.with_garage([("1A", "garage")])) == [
    "invoices.csv, line 20: apartment 1A needs a power reading before 2026-01-01, and one on or after 2026-06-30",
  ]
}

// Invoices for one apartment

test "an invoice's apartment has to be one that's listed" {
  name = each("4C", "1A + 1B")
  expect problems_in(fixture.with_charges(fixture.sink.replace("1B", name)))
    == ["invoices.csv, line 20: apartment {name} isn't in apartments.csv"]
}

test "one apartment's invoice needs a category that has a rule for its first day" {
  rows = "K-1,Locks Ltd,Keys,2025-12-31,2026-01-01,30,,1B\nK-2,Locks Ltd,Kyes,2026-01-01,2026-01-01,30,,1B"
  expect problems_in(fixture.with_charges(rows, fixture.with_bylaws("Keys,water,,,,2026"))) == [
    "invoices.csv, line 20: it starts on 2025-12-31, before the first rule for Keys",
    "invoices.csv, line 21: category Kyes isn't in rules.csv",
  ]
}

// Amounts that a comma may have cut short

fn cut_short(line: Int, amount: Str, next: Str) -> Text {
  "invoices.csv, line {line}: amount is \"{amount}\" and the next cell is \"{next}\", "
    + "so a comma may have cut it short. Write the amount like 1460.00"
}

// The sample with just one invoice, which has `cells` under `headings`, among its other columns.
fn with_one_invoice(seed: u64, separator: Str, headings: [Str], cells: Str) -> Files {
  var rng = random.new(seed)
  var columns: List<(Text, Text)> = [
    ("invoice", "7"),
    ("supplier", "8"),
    ("category", "Repairs"),
    ("from", "2026-04-13"),
    ("to", "2026-04-24"),
    (headings.join(separator), cells),
  ]
  rng.shuffle(edit columns)
  rows = [columns.map(column => column.0), columns.map(column => column.1)]
  Files { ..fixture.sample(), invoices: rows.map(row => row.join(separator)).join("\n") }
}

test "a comma doesn't cut an amount short" {
  roof = replacing(fixture.sample(), :invoices, "1460.00,Gutters after the storm", "1,460.00")
  expect problems_in(roof) == [cut_short(17, "1", "460.00")]
  pipe = replacing(fixture.sample(), :invoices, "386.50,Burst pipe in the cellar", "386,50")
  expect problems_in(pipe) == [cut_short(7, "386", "50")]
}

test "a comma in an amount is blamed, and not the description that it pushed into the next column" {
  files = fixture.with_charges("X,Top Roofing,Repairs,2026-04-13,2026-04-24,1,460.00,Gutters")
  expect problems_in(files) == [cut_short(20, "1", "460.00")]
}

test "an amount needs no point before words, and one with a point can come before a number" {
  cells = each("1460,3 gutters", "1460.00,4471")
  files = replacing(fixture.sample(), :invoices, "1460.00,Gutters after the storm", cells)
  expect total_for(2026, files) == 1_429_511
}

test "an amount that's typed with commas is billed in full or refused" (seed: u64, cents: i32) {
  plain = written.cents_text(cents).replace(",", "")
  typed = each(
    written.cents_text(cents),
    written.trimmed(cents, 2),
    plain.replace(".", ","),
    plain.replace(".", ", "),
  )

  // The cells after it are left off, so that its commas make the row the right length.
  spare = each(["description"[..], "# a", "# b"], ["# a"[..], "#b", "description"])
  headings = ["amount"[..]] + spare[..typed.count(",")]
  files = with_one_invoice(seed, ",", headings, typed)
  if typed.has(',') {
    expect places_at_fault(files) == ["invoices.csv:2"]
  } else {
    expect total_for(2026, files) == cents
  }
}

test "an amount needs a point just between commas, before a number that's only a remark" (
  seed: u64,
) {
  var rng = random.new(seed)
  separator = each(",", ";", "\t")
  (heading, is_remark) = each(("Description", true), (" # paid", true), ("apartment", false))
  (cell, is_number) = try rng.choice([
    ("50", true),
    (" 460.00 ", true),
    ("0.125", true),
    ("-5", true),
    ("12345678901234567890", true),
    ("3 gutters", false),
    ("1.2.3", false),
    ("2026-04-13", false),
  ])
  has_point = rng.chance(0.3)
  sign = if rng.chance(0.3) { "-" } else { "" }
  mark = if separator == ";" { "," } else { "." }
  amount = "{sign}1460{if has_point { "{mark}0" } else { "" }}"
  typed = with_one_invoice(seed, separator, ["amount", heading], "{amount}{separator}{cell}")
  files = adding(typed, apartments: "{cell},50\n")
  if separator == "," and is_remark and is_number and not has_point {
    expect problems_in(files) == [cut_short(2, amount, cell.trim())]
  } else {
    expect total_for(2026, files) == if sign == "-" { -146_000 } else { 146_000 }
  }
}
