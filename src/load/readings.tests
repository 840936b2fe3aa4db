import random
import time
import ../fixture { adding, all_read, replacing }
import ../generated { Mark, meter_names }

// Mistakes in a reading

test "bad readings are refused" {
  readings = "1A,Water,2026-12-31,131\n1A,water,2026-06-30,99\n1A,heat,2026-06-30,-1"
  expect problems_in(adding(fixture.files(), readings: readings)) == [
    "readings.csv, line 10: this meter has two readings on 2026-12-31",
    "readings.csv, line 11: reading is lower than this meter's on 2025-12-31",
    "readings.csv, line 12: reading is negative",
  ]
}

test "one more reading is refused just if it contradicts another" (seed: u64, when: u8, level: u8) {
  var made = generated.cooperative(seed)

  // Another reading could leave nothing used in some period, which is refused for its own reason.
  for edit topic in made.topics { topic.share_by(:equal) }
  marks = copy made.flats[0].meters[0]
  added = Mark {
    day: near(marks.map(mark => mark.day), when),
    level: near(marks.map(mark => mark.level), level),
  }

  made.flats[0].meters[0].push(added)
  clashes = added.level < 0
    or marks.any(
      mark => mark.day == added.day
        or (mark.day < added.day and mark.level > added.level)
        or (mark.day > added.day and mark.level < added.level)
    )
  expect files_at_fault(made.files(seed)).join(" ") == if clashes { "readings.csv" } else { "" }
}

test "a reading whose meter is misspelled isn't passed over for an estimate" {
  files = adding(fixture.files(), readings: "1B,watr,2026-05-31,211\n2A,Watr,2026-01-31,3")
  expect problems_in(files)
    == ["readings.csv, line 10: meter watr isn't the shared_by of any row in rules.csv"]
}

// Slips in a reading's year

fn too_late(line: Int, date: Str, previous: Str) -> Text {
  "readings.csv, line {line}: the year of {date} is more than 10 after that of this meter's "
    + "previous reading, on {previous}. Check both dates"
}

test "a reading's year can be ten after the previous one's, and no more" {
  date = each("2062-12-31", "2036-01-01")
  late = replacing(fixture.sample(), :readings, "1B,water,2026-12-31", "1B,water,{date}")
  expect problems_in(late) == [too_late(20, date, "2025-12-31")]
  expect okafors_total(replacing(late, :readings, date, "2035-12-31"), "Water") == 13_055
}

data Typed { meter: Text, date: time.Date, level: Text }

test "just the readings that are over ten years after their meter's previous one are listed" (
  seed: u64,
) {
  var rng = random.new(seed)
  var typed = List<Typed>()
  for meter in ["1A,heat", "1B,heat", "1A,power"] {
    var year = try rng.choice([26, 1990, 2026]), dates = List<time.Date>()
    for _ in 0..rng.between(1, 4) {
      year += try rng.choice([0, 1, 9, 10, 10, 11, 36, 1800])
      (month, day) = try rng.choice([(1, 1), (6, 30), (12, 31)])
      dates.push_unique(time.Date { year, month, day })
    }

    // A reading that's refused for its level still has its date.
    for date in dates {
      level = if rng.chance(0.9) { "{date.year}" } else { try rng.choice([Text("0"), "?"]) }
      typed.push(Typed { meter, date, level })
    }
  }

  rng.shuffle(edit typed)
  var files = adding(fixture.files(), rules: "Heat,heat,\nPower,power,\n")
  var expected = List<Text>()
  for one in typed {
    line = files.readings.lines().size + 1
    meter = if rng.chance(0.5) { one.meter.upper_ascii() } else { one.meter }
    files.readings += "{meter},{one.date},{one.level}\n"
    previous = typed
        .filter(each => each.meter == one.meter and each.date < one.date)
        .max_by(each => each.date)
      else continue
    if one.date.year > previous.date.year + 10 {
      expected.push(too_late(line, "{one.date}", "{previous.date}"))
    }
  }

  expect problems_in(files).filter(problem => problem.contains("previous reading")) == expected
  if expected.is_empty() and typed.all(each => each.level == "{each.date.year}") {
    expect load(files) succeeds
  }
}

test "no bill is shown if any reading's year is typed a century out" (seed: u64, choice: u16) {
  made = generated.cooperative(seed, has_bylaws: each(false, true))
  var opened = Spreadsheet(made.files(seed), :readings)
  (row, column) = try opened.filled_cell("date", choice)
  edit date = opened.rows[row][column]
  date = "{each("19", "21")}{date.trim()[2..]}"
  expect files_at_fault(opened.saved()) == ["readings.csv"]
}

// The readings that reach over an invoice

test "an empty apartment without readings doesn't pass its water to the neighbors" {
  expect problems_in(adding(fixture.files(), apartments: "3A,40")) == [
    "invoices.csv, line 6: apartment 3A needs a water reading before 2026-01-01, and one on or after 2026-12-31",
  ]
}

test "a metered invoice is refused just if the readings don't reach over it" (
  seed: u64,
  flat: u8,
  start: u8,
  end: u8,
) {
  var made = generated.cooperative(seed)
  paper = copy made.papers[0]
  made.papers = [paper]
  made.topics[paper.topic].share_by(:meter(0))
  first = paper.first - 2 + start % 3
  last = max(paper.last - 1 + end % 3, first + 1)
  made.flats[flat % made.flats.size].meters[0] = [
    Mark { day: first, level: 0 },
    Mark { day: last, level: 1_000_000 },
  ]
  made.read_at_handovers(seed)
  is_covered = first < paper.first and last >= paper.last
  expect files_at_fault(made.files(seed)).join(" ") == if is_covered { "" } else { "invoices.csv" }
}

test "a meter needs readings only from its own group" {
  garage = fixture.with_bylaws(
    "Garage,power,kWh,,garage,",
    "G-1,Grid,Garage,2026-01-01,2026-06-30,100,",
    [("1B", "garage"), ("3A", "garage")],
  )

  // 2A changes hands between its two readings.
  readings = "2A,power,2025-12-31,0\n2A,power,2026-06-30,50\n"
    + "1B,power,2025-12-31,0\n1B,power,2026-06-30,300\n3A,power,2025-12-31,0\n"
  files = adding(garage, readings: readings)
  expect problems_in(files) == [
    "invoices.csv, line 20: apartment 3A needs a power reading before 2026-01-01, and one on or after 2026-06-30",
  ]
  complete = adding(files, readings: "3A,power,2026-06-30,100")
  expect shares_of(load(complete).invoices[18]) == [(:household(1), 7500), (:household(4), 2500)]
}

// The readings at handovers

test "a move without a reading is refused, and each missing reading is listed once" {
  expect problems_in(fixture.sample(without: ["2A,water,2026-03-31", "2A,water,2026-05-31"])) == [
    "invoices.csv, line 14: apartment 2A needs a water reading on 2026-03-31, the last day before it changed hands",
    "invoices.csv, line 14: apartment 2A needs a water reading on 2026-05-31, the last day before it changed hands",
  ]
}

test "a move after an invoice's period needs a reading if the period's estimate reaches past it" {
  expect problems_in(fixture.sample(without: ["3B,water,2026-07-31", "W-8619"])) == [
    "invoices.csv, line 14: apartment 3B needs a water reading on 2026-07-31, the last day before it changed hands",
  ]
  expect load(fixture.sample(without: ["3B,water,2026-07-31", "W-8619", "W-8206"])) succeeds
}

test "a move just before an invoice's period needs a reading, whatever else the invoice lacks" {
  files = fixture.sample(without: ["2A,water,2026-05-31", "1A,water,2026-12-31", "W-8206"])
  expect problems_in(files) == [
    "invoices.csv, line 14: apartment 1A needs a water reading before 2026-07-01, and one on or after 2026-12-31",
    "invoices.csv, line 14: apartment 2A needs a water reading on 2026-05-31, the last day before it changed hands",
  ]
}

test "back-to-back stays of one member need no reading between them" {
  files = adding(
    fixture.sample(without: ["102,"]),
    moves: "102,The Okafors,1B,2018-03-01,2026-05-15\n102,The Okafors,1B,2026-05-16,",
  )
  expect load(files) succeeds
}

test "a later rule's meter needs readings at its own apartments' handovers" {
  files = adding(
    fixture.with_garage([("2A", "garage")]),
    readings: "2A,power,2025-12-31,0\n2A,power,2026-06-30,50\n",
  )
  expect problems_in(files) == [
    "invoices.csv, line 20: apartment 2A needs a power reading on 2026-03-31, the last day before it changed hands",
    "invoices.csv, line 20: apartment 2A needs a power reading on 2026-05-31, the last day before it changed hands",
  ]
}

test "a handover's reading is asked for even if another apartment keeps the part from being shared" {
  garage = fixture.with_garage([("1A", "garage"), ("2A", "garage")])
  files =
    adding(garage, readings: "2A,power,2025-12-31,0\n2A,power,2026-03-31,9\n2A,power,2026-06-30,50")
  expect problems_in(files) == [
    "invoices.csv, line 20: apartment 1A needs a power reading before 2026-01-01, and one on or after 2026-06-30",
    "invoices.csv, line 20: apartment 2A needs a power reading on 2026-05-31, the last day before it changed hands",
  ]
}

test "a row that's left out needs no reading at a handover, and one that shares does" {
  files = adding(
    fixture.with_bylaws(fixture.new_water_rule),
    moves: "108,Park,2B,2027-01-16,",
    readings: all_read("2027-01-31"),
    invoices: "X,Waterworks,Water,2027-01-01,2027-01-31,100.00,",
  )
  expect load(files) succeeds
  expect problems_in(replacing(files, :readings, "2027-01-31,488.105", "2027-01-31,488.106")) == [
    "invoices.csv, line 20: apartment 2B needs a water reading on 2027-01-15, the last day before it changed hands",
  ]
}

test "whichever readings are left out, just those that a handover needs are asked for" (
  seed: u64,
  lost: u8,
) {
  var made = generated.of_each_kind(seed)
  var rng = random.new(seed)
  for edit flat in made.flats {
    for edit marks in flat.meters {
      marks.retain(
        mark => [generated.first_read, generated.last_read].has(mark.day) or rng.below(3) > lost % 3
      )
    }
  }

  expected = made.gaps().map(
    gap => "apartment {made.flats[gap.flat].name} needs a {meter_names[gap.meter]} reading on "
      + "{generated.date_of(gap.day)}, the last day before it changed hands"
  )
  if expected.is_empty() {
    expect load(made.files(seed)) succeeds
  } else {
    expect load(made.files(seed)) fails Rejected { problems }
      and problems.map(problem => problem.message).sorted() == expected.sorted()
  }
}
