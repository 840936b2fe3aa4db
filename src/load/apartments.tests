import ../fixture { adding }

test "bad apartments are refused" {
  expect problems_in(adding(fixture.files(), apartments: "1a,40\n3A,0\n")) == [
    "apartments.csv, line 5: apartment 1a is listed twice",
    "apartments.csv, line 6: area has to be above 0 and below 100 million",
  ]
}

test "areas that couldn't be added up are refused" {
  apartments = List.filled_by(20_000, number => "{number},99999999\n").join("")
  invoices = "invoice,supplier,category,from,to,amount\nX,City Heat,Heating,2026-01-01,2026-12-31,1"
  files = adding(Files { ..fixture.files(), invoices }, apartments: apartments)
  expect problems_in(files)
    == ["invoices.csv, line 2: the areas or readings are too large to add up"]
}

test "a group's name can't be blank" {
  expect problems_in(fixture.with_lift([("1A", each("lift +", "+", "lift + + lift"))]))
    == ["apartments.csv, line 2: groups has a + without a name on each side"]
}

test "groups match whatever their capitals and spaces" {
  groups = [("1A", "Stair B"), ("2A", " lift+stair   b ")]
  books = load(fixture.with_bylaws("Lift,equal,,,LIFT,\nStairs,area,,, STAIR  B,", "", groups))
  expect books.apartments.map(each => each.groups.join("|"))
    == ["Stair B", "", "lift|Stair B", "", "", ""]
  expect books.categories[5..].map(each => each.rules[0].rows[0].measure.group() else "")
    == ["lift", "Stair B"]
}

test "a group that no rule names is refused at each apartment that has it" {
  expect problems_in(fixture.with_lift([("3A", "lfit")] + fixture.lift))
    == ["apartments.csv, line 6: group lfit isn't the among of any row in rules.csv"]
  expect problems_in(fixture.with_lift([("1A", "Roof + roof"), ("1B", "ROOF+lift")])) == [
    "apartments.csv, line 2: group Roof isn't the among of any row in rules.csv",
    "apartments.csv, line 3: group Roof isn't the among of any row in rules.csv",
  ]
}

test "a group that no apartment has is refused at its rule" {
  expect problems_in(fixture.with_lift([]))
    == [`rules.csv, line 7: among is "lift", which isn't a group in apartments.csv`]
}
