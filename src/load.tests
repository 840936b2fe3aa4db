// The helpers for all the tests of loading, and the tests that aren't about just one file. Those
// that are stand beside its code, in load/.
import csv
import random
import ./books { Invoice }
import ./fixture { File, adding, replacing, text_of, with_column, with_text }
import ./generated { Paper, group_names, meter_names }
import ./ledger { Ledger }
import ./occupancy { Payer }
import ./records { all_payers }

const line_break = "a cell has a line break. Take it out, or the stray quote that caused it"

const invoice_headings = "The headings allowed are invoice, supplier, category, from, to, amount, "
  + "description, apartment. To keep a column of your own, begin its heading with #"

// There are none if the files are accepted.
fn problems_of(files: Files) -> List<Problem> {
  _ = load(files) catch rejected { return rejected.problems }
  []
}

// The problems, as the clerk reads them.
fn problems_in(files: Files) -> List<Text> { problems_of(files).map(problem => "{problem}") }

// Each file that has a problem, once.
fn files_at_fault(files: Files) -> List<Text> {
  Set.of(problems_of(files).map(problem => problem.file)).keys()
}

// Each file and line that has a problem, once.
fn places_at_fault(files: Files) -> List<Text> {
  Set.of(problems_of(files).map(problem => "{problem.file}:{problem.line}")).keys()
}

fn shares_of(invoice: Invoice) -> List<(Payer, Int)> {
  invoice.parts[0].pieces[0].split.portions.flat_map(
    portion => portion.shares.map(share => (share.payer, share.cents))
  )
}

// What all the bills for that year come to, in cents.
fn total_for(year: Int, files: Files) -> Int {
  ledger = Ledger(load(files))
  all_payers(ledger.books).sum(payer => ledger.bill_total(payer, year) else 0)
}

// What the sample's Okafors pay of a category for 2026, in cents.
fn okafors_total(files: Files, category: Str) -> Int? {
  ledger = Ledger(load(files))
  household = try ledger.books.households.find_where(each => each.name == "The Okafors")
  id = try ledger.books.categories.find_where(each => each.name == category)
  ledger.category_total(:household(household), 2026, id)
}

// Chooses one of these numbers or its neighbor, since that's where a comparison would slip.
fn near(numbers: [Int], choice: u8) -> Int { numbers[choice / 3 % numbers.size] + choice % 3 - 1 }

// One of the files, opened so that a test can edit its cells. The first row has the headings.
data Spreadsheet { files: Files, file: File, separator: csv.Separator, rows: List<List<Text>> }

fn Spreadsheet.new(take files: Files, file: File) -> Spreadsheet {
  separator = csv.guess_separator(text_of(files, file))
  rows = csv.rows(text_of(files, file), separator)
  Spreadsheet { files, file, separator, rows }
}

// Chooses a cell that's filled in under that heading, and returns its row and its column.
fn Spreadsheet.filled_cell(self, heading: Str, choice: Int) -> (Int, Int)? {
  column = @rows[0].find_where(each => each.lower_ascii() == heading) else panic("it's a heading")
  filled =
    List.filled_by(@rows.size, row => row).filter(row => row > 0 and @rows[row][column] != "")
  if filled.is_empty() { none } else { (filled[choice % filled.size], column) }
}

// Returns all the files, with the edits to this one.
fn Spreadsheet.saved(self) -> Files {
  var writer = csv.Writer.for_programs(@separator)
  for cells in @rows { writer.write_row(cells) }
  with_text(@files, @file, writer.take_text())
}

// Good files

fn row_for(clause: generated.Clause) -> RuleRow {
  basis: Basis = match clause.basis {
    :equal => :equally
    :area => :by_area
    :meter(at) => :by_meter(meter_names[at])
  }

  among: Among = if clause.group is some(at) { :group(group_names[at]) } else { :everyone }
  measure = Measure { basis, among }
  RuleRow { measure, percent: clause.percent, unit: clause.unit }
}

test "the files can be in any order, and each invoice is shared by its category's rule" {
  books = load(fixture.files())
  expect books.households.map(household => household.name) == ["Levi", "Müller", "Chen", "Okafor"]
  expect shares_of(books.invoices[0])
    == [(:household(1), 100_000), (:household(3), 140_000), (:household(0), 160_000)]
  expect shares_of(books.invoices[4]) == [
    (:household(1), 15_000),
    (:household(3), 5000),
    (:cooperative, 3050),
    (:household(2), 10_700),
    (:household(0), 16_250),
  ]
}

test "the cells can be separated by tabs" {
  var files = fixture.sample()
  for file in File.all { files = replacing(files, file, ",", "\t") }
  expect total_for(2025, files) == 1_181_895 and total_for(2026, files) == 1_429_511
}

test "every row reaches its own record, with its own dates and figures" (seed: u64, style: u64) {
  made = generated.of_each_kind(seed)
  books = load(made.files(style))
  expect books.apartments.size == made.flats.size
  for at, flat in made.flats {
    apartment = books.apartments[at]
    expect apartment.name == flat.name and apartment.area == flat.area
    expect apartment.groups == flat.groups.map(which => group_names[which])
    expect apartment.meters.size == flat.meters.size
    for which, marks in flat.meters {
      expect apartment.meters[meter_names[which]].readings.map(
        each => (Int(each.day), Int(each.level))
      ) == marks.map(mark => (mark.day, mark.level))
    }

    stays = books.occupancies[at].stays
    expect stays.size == flat.tenancies.size
    for which, tenancy in flat.tenancies {
      member = made.members[tenancy.member]
      expect books.households[stays[which].household]
        == Household { member: member.number, name: member.name }
      expect stays[which].moved_in == tenancy.first
        and stays[which].moved_out.map(day => Int(day)) == tenancy.last
    }
  }

  members = Set.of(made.flats.flat_map(flat => flat.tenancies.map(each => each.member)))
  expect books.households.size == members.size
  expect books.categories == made.listed_topics().map(topic => Category {
    name: topic.name,
    rules: topic.bylaws.map(each => Rule {
      rows: each.clauses.map(clause => row_for(clause)),
      from_year: each.from_year,
    }),
  })

  expect made.papers == books.invoices.map(invoice => Paper {
    number: invoice.details.number,
    supplier: invoice.details.supplier,
    description: invoice.details.description,
    topic: invoice.details.category,
    first: invoice.cost.period.first,
    last: invoice.cost.period.last,
    cents: invoice.cost.amount,
    flat: made.flats.find_where(flat => invoice.details.apartment == flat.name),
  })
}

// A bad cell in any file

test "a cell that's blank or makes no sense is refused at its line, and never skipped" {
  spoiled = each("", "?")
  file = each(File.all)
  good = Spreadsheet(fixture.files(), file)
  for row in 1..good.rows.size {
    for column, title in good.rows[0] {
      may_be_blank = title is "moved_out" | "unit" | "description"
      is_free_text = title is "member" | "name" | "invoice" | "supplier" | "unit" | "description"
        or (file, title[..]) is (:apartments, "apartment") | (:rules, "category")
      is_allowed = if spoiled.is_empty() { may_be_blank } else { is_free_text }
      if is_allowed { continue }
      var opened = copy good
      opened.rows[row][column] = spoiled
      expect problems_of(opened.saved()).map(problem => (problem.file, problem.line))
        == [("{file.name}.csv", row + 1)]
    }
  }
}

test "a name that refers to another file is refused at its line if it's misspelled" (
  seed: u64,
  choice: u16,
) {
  (file, heading) = each(
    (File.moves, "apartment"),
    (File.readings, "apartment"),
    (File.readings, "meter"),
    (File.rules, "shared_by"),
    (File.invoices, "category"),
    (File.invoices, "apartment"),
  )
  made = generated.cooperative(seed, has_charges: (file, heading) is (:invoices, "apartment"))
  var opened = Spreadsheet(made.files(seed), file)
  (row, column) = opened.filled_cell(heading, choice) else return  // Nobody ever lived there.
  opened.rows[row][column].add("x")
  expect problems_of(opened.saved()).map(problem => (problem.file, problem.line))
    == [("{file.name}.csv", row + 1)]
}

// Ditto marks and other quotes

test "an invoice isn't lost between two ditto marks" {
  invoices = """
    A,City Heat,Heating,2026-01-01,2026-06-30,100,"
    B,City Heat,Heating,2026-07-01,2026-12-31,200,"
    """
  expect problems_in(adding(fixture.files(), invoices: invoices))
    == ["invoices.csv, line 8: {line_break}"]
}

test "ditto marks and a missing last comma don't lose an invoice" {
  rows = """
    C-260,",Cleaning,2026-11-02,2026-11-02,500.00
    C-261,",Cleaning,2026-12-01,2026-12-01,60.00,Windows
    """
  expect problems_in(adding(fixture.sample(), invoices: rows))
    == ["invoices.csv, line 20: {line_break}"]
  in_full = rows.replace("\"", "Bright Stairs").replace(",500.00", ",500.00,")
  expect total_for(2026, adding(fixture.sample(), invoices: in_full)) == 1_485_511
}

test "ditto marks don't charge the building's invoice to the next row's apartment" {
  rows = """
    412,Lund Plumbing,Repairs,2026-03-10,2026-03-10,90.00,Blocked drain,
    413,Lund Plumbing,Repairs,2026-03-11,2026-03-11,1000.00,"
    414,Lund Plumbing,Repairs,2026-03-12,2026-03-12,240.00,",1B
    """
  expect problems_in(fixture.with_charges(rows)) == ["invoices.csv, line 21: {line_break}"]
  in_full = rows.replace("\"\n", "\",\n").replace("\"", "Blocked drain")
  expect okafors_total(fixture.with_charges(in_full), "Repairs") == 70_334
}

test "a description in quotes can have commas and quotes, but no line break" {
  ending = each("\n", "\r\n")
  files = replacing(fixture.sample(), :invoices, "\n", ending)
  broken =
    replacing(files, :invoices, "Gutters after the storm", "\"Gutters{ending}after the storm\"")
  expect problems_in(broken) == ["invoices.csv, line 17: {line_break}"]
  quoted = replacing(files, :invoices, "Gutters after the storm", `"Gutters, 5"" wide"`)
  expect load(quoted).invoices[15].details.description == `Gutters, 5" wide`
}

test "after a quote that isn't closed, the rest of its file isn't read" {
  var files = replacing(fixture.sample(), :invoices, "Plumbing,Repairs", "Plumbing,Repiars")
  files =
    replacing(files, :invoices, "C-251,Bright Stairs,Cleaning", "C-251,Bright Stairs,Claening")
  files = replacing(files, :invoices, "Gutters", "\"Gutters")
  expect problems_in(files) == [
    "invoices.csv, line 7: category Repiars isn't in rules.csv",
    "invoices.csv, line 17: a quote isn't closed",
  ]
}

// Headings

test "a misspelled or blank heading doesn't make the neighbors pay for one apartment's invoice" {
  (heading, mistake) = each(
    ("appartment", `the heading "appartment" is unknown`),
    ("Apt", `the heading "Apt" is unknown`),
    ("", "column 8 has no heading, but isn't blank at line 20"),
  )
  files = fixture.with_charges(fixture.sink)
  expect problems_in(replacing(files, :invoices, ",apartment", ",{heading}"))
    == ["invoices.csv, line 1: {mistake}. {invoice_headings}"]
  expect okafors_total(replacing(files, :invoices, ",apartment", ",Apartment"), "Repairs") == 50_529
}

test "whichever heading is misspelled, it's named, with those that are allowed" (
  seed: u64,
  choice: u8,
) {
  (file, allowed) = each(
    (File.apartments, "apartment, area, groups"),
    (File.moves, "member, name, apartment, moved_in, moved_out"),
    (File.readings, "apartment, meter, date, reading"),
    (File.rules, "category, shared_by, unit, percent, among, from_year"),
    (File.invoices, "invoice, supplier, category, from, to, amount, description, apartment"),
  )
  made = generated.cooperative(seed, has_bylaws: true, has_charges: true)
  var opened = Spreadsheet(made.files(seed), file)
  column = choice % opened.rows[0].size
  heading = copy opened.rows[0][column]
  typed = Text(each("{heading}s", heading[1..], "x{heading}").trim())
  if typed.starts_with("#") { return }  // It's still her own.
  opened.rows[0][column] = typed
  files = opened.saved()
  expect places_at_fault(files) == ["{file.name}.csv:1"]
  expect problems_in(files)
      .count(problem => problem.contains("\"{typed}\"") and problem.contains(" are {allowed}. "))
    == 1
}

test "the clerk's own column has to be marked with #" {
  expect problems_in(with_column(fixture.sample(), :invoices, "remarks", "paid"))
    == ["invoices.csv, line 1: the heading \"remarks\" is unknown. {invoice_headings}"]
  expect total_for(2026, with_column(fixture.sample(), :invoices, "# remarks", "paid")) == 1_429_511
}

test "two of the clerk's own columns can't have the same heading" {
  paid = with_column(fixture.sample(), :invoices, "# paid")
  expect problems_in(with_column(paid, :invoices, "# Paid"))
    == ["invoices.csv, line 1: two columns have the same name"]
}

test "columns that are wholly blank are accepted" {
  files = replacing(fixture.sample(), :apartments, "\n", ",,\n")
  expect total_for(2026, files) == 1_429_511
}

test "more columns are accepted just if each is marked with # or is wholly blank" (seed: u64) {
  file = each(File.all)
  var rng = random.new(seed)
  files = generated.cooperative(seed, has_bylaws: true, has_charges: true).files(seed)
  var opened = Spreadsheet(files, file), is_allowed = true
  edit rows = opened.rows
  records = List.filled_by(rows.size, row => row).filter(row => rows[row].join("") != "")[1..]
  for nth in 0..rng.between(1, 3) {
    at = rng.between(0, rows[0].size)
    for edit cells in rows { cells.insert(at, try rng.choice(["", " "])) }
    heading = try rng.choice([Text(""), "", " ", "#{nth}", " # note {nth}", "note #{nth}"])
    rows[0][at] = heading
    if heading.starts_with("note") { is_allowed = false }
    if rng.chance(0.5) { continue }

    // A cell with no heading may even be alone in its row.
    if heading.is_blank() and rows.size > 1 {
      rows[rng.between(1, rows.size - 1)][at] = "paid"
      is_allowed = false
    } else if rng.choice(records) is some(row) {
      rows[row][at] = "paid"
    }
  }

  if is_allowed {
    expect total_for(2026, opened.saved()) == total_for(2026, files)
  } else {
    expect places_at_fault(opened.saved()) == ["{file.name}.csv:1"]
  }
}
