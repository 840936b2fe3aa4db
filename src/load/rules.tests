import ../fixture { adding, replacing }

test "bad rules are refused" {
  expect problems_in(adding(fixture.files(), rules: "water,area,\nLift,aera,")) == [
    "rules.csv, line 3: the percentages of Water total 200, and not 100",
    `rules.csv, line 6: shared_by is "aera", which isn't area, equal or a meter in readings.csv`,
  ]
}

test "a rule that doesn't total 100 is refused once, at its first row, with its total" {
  (percent, total) = each(("60", "90"), ("70.01", "100.01"), ("", "130"), ("170.5", "200.5"))
  expect problems_in(
    fixture.with_bylaws("Water,equal,,30,,2026\nRoof,area,,,,\nwater,water,,{percent},,2026")
  ) == ["rules.csv, line 7: the percentages of Water from 2026 total {total}, and not 100"]
}

test "a bad percentage is refused at its row, and its rule's total isn't judged" {
  (percent, message) = each(
    ("0", "percent has to be above 0"),
    ("-70", "percent has to be above 0"),
    ("33.333", "percent has more than 2 decimal places"),
    ("70%", `percent is "70%", which isn't a number written like 1234.5`),
  )
  expect problems_in(fixture.with_bylaws(fixture.new_water_rule.replace("70", percent)))
    == ["rules.csv, line 8: {message}"]
}

test "a row with a bad year, category, group or quote raises no false alarm about its rule's total" {
  row = each(
    "Water,water,,70,,next",
    ",water,,70,,2026",
    "Water,water,,70,lift,2026",
    `Water,"water`,
  )
  expect load(fixture.with_bylaws("Water,equal,,30,,2026\n{row}")) fails Rejected { problems }
    and problems.map(problem => problem.line) == [8]
}

test "a from_year that isn't a year of four digits is refused" {
  year = each("next", "26", "20266", "2026.0", "-2026", "2026-01-01")
  expect problems_in(fixture.with_bylaws("Water,equal,,,,{year}"))
    == ["rules.csv, line 7: from_year is \"{year}\", which isn't a year written like 2026"]
}

test "rules can be listed in any order, and a later one doesn't move or rename its category" {
  files = replacing(
    fixture.with_bylaws("Water,area,,,,2026"),
    :rules,
    "Heating,",
    "WATER,equal,,,,2028\nHeating,",
  )
  categories = load(files).categories
  expect categories.map(each => each.name)
    == load(fixture.sample()).categories.map(each => each.name)
  expect [2025, 2026, 2027, 2028, 9999].map(year => categories[1].rule_in(year)?.from_year else 0)
    == [0, 2026, 2026, 2028, 2028]
}

test "each part is shared by its own year's rule, which needs readings only for those days" {
  parts = load(fixture.with_garage()).invoices[18].parts
  expect parts.map(part => part.cost.amount) == [36_800, 36_200]
  expect parts.map(part => part.pieces[0].split.portions.map(portion => portion.cents))
    == [[0, 18_400, 0, 0, 18_400, 0], [0, 27_150, 0, 0, 9050, 0]]
}
