// The files that tests start from, and the ways to edit them.
import ./load { Files }

const sample_folder = embed "../sample/"

// The files in sample/, without the rows that begin with any of these texts.
pub fn sample(without: [Str] = []) -> Files {
  Files {
    apartments: sample_file("apartments.csv", without),
    moves: sample_file("moves.csv", without),
    readings: sample_file("readings.csv", without),
    rules: sample_file("rules.csv", without),
    invoices: sample_file("invoices.csv", without),
  }
}

fn sample_file(name: Str, without: [Str]) -> Text {
  (_, contents) = sample_folder.first_where(file => file.0 == name) else panic("it's in sample/")
  text = contents.utf8() else panic("the sample is UTF-8")
  text.lines().filter(row => not without.any(start => row.starts_with(start))).join("\n") + "\n"
}

// A building that's small enough to check by hand. Apartment 1B is empty in April and May of 2026.
pub fn files() -> Files {
  Files {
    apartments: """
      apartment,area
      1A,50
      1B,70
      2A,80

      """,
    moves: """
      member,name,apartment,moved_in,moved_out
      104,Levi,2A,2021-01-01,
      101,Müller,1A,2020-05-01,
      103,Chen,1B,2026-06-01,
      102,Okafor,1B,2019-02-01,2026-03-31

      """,
    readings: """
      apartment,meter,date,reading
      1A,water,2026-12-31,130
      1A,water,2025-12-31,100
      1B,water,2025-12-31,200
      1B,water,2026-03-31,210
      1B,water,2026-05-31,216.1
      1B,water,2026-12-31,237.5
      2A,water,2025-12-31,0
      2A,water,2026-12-31,32.5

      """,
    rules: """
      category,shared_by,unit
      Heating,area,
      Water,water,m³
      Internet,equal,

      """,
    invoices: """
      invoice,supplier,category,from,to,amount,description
      H-25,City Heat,Heating,2025-01-01,2025-12-31,4000.00,
      N-25,Fibernet,Internet,2025-01-01,2025-12-31,300.00,
      H-26,City Heat,Heating,2026-01-01,2026-12-31,5000.00,District heating
      H-26c,City Heat,Heating,2026-01-01,2026-01-31,-100.00,Credit for an outage
      W-26,Waterworks,Water,2026-01-01,2026-12-31,500.00,
      N-26,Fibernet,Internet,2026-01-01,2026-12-31,100.00,

      """,
  }
}

pub type File = apartments | moves | readings | rules | invoices

pub fn text_of(files: Files, file: File) -> edit Text {
  match file {
    :apartments => files.apartments
    :moves => files.moves
    :readings => files.readings
    :rules => files.rules
    :invoices => files.invoices
  }
}

pub fn with_text(take files: Files, file: File, text: Str) -> Files {
  text_of(edit files, file) = text
  files
}

// Adds rows to the ends of the files, just as they're written.
pub fn adding(
  files: Files,
  apartments: Str = "",
  moves: Str = "",
  readings: Str = "",
  rules: Str = "",
  invoices: Str = "",
) -> Files {
  Files {
    apartments: files.apartments + apartments,
    moves: files.moves + moves,
    readings: files.readings + readings,
    rules: files.rules + rules,
    invoices: files.invoices + invoices,
  }
}

pub fn replacing(files: Files, file: File, before: Str, after: Str) -> Files {
  text = text_of(files, file)
  if not text.contains(before) { panic("{file.name}.csv has no {before}") }
  with_text(files, file, text.replace(before, after))
}

// Gives that file a last column, with the same cell in each row.
pub fn with_column(files: Files, file: File, heading: Str, cell: Str = "") -> Files {
  lines = text_of(files, file).lines()
  rows = lines[1..].map(row => "{row},{cell}\n")
  with_text(files, file, "{lines[0]},{heading}\n{rows.join("")}")
}

// Returns rows that read each meter in the sample again. It's as it was at the end of 2026, unless
// there's a `level`.
pub fn all_read(date: Str, level: Str? = none) -> Text {
  var rows = ""
  for row in sample().readings.lines() {
    (meter, some(latest)) = row.cut_text(",2026-12-31,") else continue
    rows.add("{meter},{date},{level else latest}\n")
  }

  rows
}

// The sample with columns for groups and bylaws. `groups` has some apartments' cells, and the rows
// of `rules` have category, shared_by, unit, percent, among and from_year.
pub fn with_bylaws(
  rules: Str,
  invoices: Str = "",
  groups: [(Str, Str)] = [],
  without: [Str] = [],
) -> Files {
  var files = sample(without)
  files.apartments = "apartment,area,groups\n"
    + files.apartments.lines()[1..]
      .map(row => "{row},{groups.first_where(each => row.starts_with(each.0))?.1 else ""}\n")
      .join("")
  for heading in ["percent", "among", "from_year"] { files = with_column(files, :rules, heading) }
  adding(files, rules: rules, invoices: invoices)
}

pub const lift: List<(Str, Str)> = [("2A", "lift"), ("2B", "lift"), ("3A", "lift"), ("3B", "lift")]

// The ground floor is spared the lift.
pub fn with_lift(groups: [(Str, Str)] = lift) -> Files {
  with_bylaws("Lift,equal,,,lift,", "L-1,Lifts Ltd,Lift,2026-01-01,2026-12-31,1000.01,", groups)
}

// The garage is shared equally, and from 2026 by its own meters.
pub fn with_garage(more_groups: [(Str, Str)] = []) -> Files {
  groups: List<(Str, Str)> = [("1B", "garage"), ("3A", "garage")]
  files = with_bylaws(
    "Garage,equal,,,garage,\nGarage,power,kWh,,garage,2026\n",
    "G-1,Grid,Garage,2025-07-01,2026-06-30,730.00,\n",
    groups + more_groups,
  )
  readings = "1B,power,2025-12-31,0\n1B,power,2026-06-30,300\n"
    + "3A,power,2025-12-31,0\n3A,power,2026-06-30,100\n"
  adding(files, readings: readings)
}

// From 2026, Water is shared 30% equally and 70% by its meter.
pub const new_water_rule = "Water,equal,,30,,2026\nWater,water,m³,70,,2026\n"

// Everyone has half of the credit, and those who use the lift have the other half too.
pub fn with_lift_credit() -> Files {
  with_bylaws(
    "Lift,equal,,50,,\nLift,area,,50,lift,\n",
    "L-2,Lifts Ltd,Lift,2025-03-01,2025-03-31,-100.01,\n",
    lift,
  )
}

// Gives the invoices a column for the apartment, and adds these rows, which end with it.
pub fn with_charges(rows: Str, files: Files = sample()) -> Files {
  adding(with_column(files, :invoices, "apartment"), invoices: rows)
}

pub const sink = "412,Lund Plumbing,Repairs,2026-03-10,2026-03-10,240.00,Blocked sink,1B\n"

// No meter has been read in 2027.
pub const leak = "X,Waterworks,Water,2027-01-04,2027-01-05,85.00,,3A\n"
