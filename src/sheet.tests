import random

const advice = "The headings allowed are name, amount, note. "
  + "To keep a column of your own, begin its heading with #"

// Returns the amounts that were read, in cents, and the problems.
fn read_amounts(text: Str) -> (List<Int>, List<Text>) {
  var amounts = List<Int>(), problems = List<Problem>()
  _ = each_row(
    "a.csv",
    text,
    Columns { needed: ["name", "amount"], optional: ["note"] },
    edit problems,
    row => amounts.push(row.number("amount", 2)),
  )
  (amounts, problems.map(problem => "{problem}"))
}

test "columns are found by name, and blank rows are skipped" {
  expect read_amounts("\u{feff}Note, Amount ,NAME\r\nx, 12.5 ,a\r\n,,\r\n\r\n,-3,b\r\n")
    == ([1250, -300], [])
}

test "a file with semicolons has decimal commas" {
  expect read_amounts("name;amount\na;12,50\nb;1.500\n")
    == ([1250], [`a.csv, line 3: amount is "1.500", which isn't a number written like 1234,5`])
}

test "a number that could be misread is refused" {
  cell = each("", "1.500", `"1,500"`, "1.5E+11", "--1", "-", "1.", "€5", "1 500", "1000000000000")
  (amounts, problems) = read_amounts("name,amount\na,{cell}\n")
  expect amounts.is_empty() and problems.size == 1
}

test "a date has to exist" {
  var days = List<Day>(), problems = List<Problem>()
  _ = each_row(
    "a.csv",
    "on\n1970-01-03\n2026-02-29\n1/2/2026\n",
    Columns { needed: ["on"] },
    edit problems,
    row => days.push(row.day("on")),
  )
  expect days == [2] and problems.map(problem => problem.line) == [3, 4]
}

test "no cell causes a panic" (cell: Text) { _ = read_amounts("name,amount\na,{cell}\n") }

test "every bad row is reported with its line" {
  expect read_amounts("name,amount\na,\nb,1\nc,0.001\nd,1,2\n").1 == [
    "a.csv, line 2: amount is blank",
    "a.csv, line 4: amount has more than 2 decimal places",
    "a.csv, line 5: a row has a different number of cells than the header",
  ]
}

test "each column that has cells but no heading is reported once, at the first row" {
  expect read_amounts("\nname,,amount, , \na,,1,,\nb,x,2,,\n,,,y,\nc,x,3,y,\nd,,,,\n").1 == [
    "a.csv, line 2: column 2 has no heading, but isn't blank at line 4. {advice}",
    "a.csv, line 2: column 4 has no heading, but isn't blank at line 5. {advice}",
    "a.csv, line 7: amount is blank",
  ]
}

test "it says whether every row was handled, whatever became of each" {
  (rows, is_every_row) = each(
    ("a,1,\n,,\nb,?,", true),
    ("a,1,\nb,2,stray", false),
    ("a,1,\n\"b\nc\",2,", false),
    ("a,1,\nb,2", false),
    ("a,1,\n\"b,2,", false),
  )
  var problems = List<Problem>()
  columns = Columns { needed: ["name", "amount"] }
  expect is_every_row == each_row("a.csv", "name,amount,\n{rows}", columns, edit problems, row => {
    _ = row.number("amount", 2)
  })

  expect problems.size == 1
}

test "a missing column is reported once" {
  expect read_amounts("name,amuont\na,1\nb,2\n").1 == [
    "a.csv, line 1: the heading \"amuont\" is unknown. {advice}",
    "a.csv, line 1: the first row has no column named amount",
  ]
  expect read_amounts("").1 == ["a.csv, line 1: the first row has no column named name or amount"]
}

test "two columns with one name are refused, since they could disagree" {
  (amounts, problems) = read_amounts("name,amount,{each("amount", " Amount")}\na,1,2\n")
  expect amounts.is_empty() and problems.size == 1
}

// What someone who types a file by hand might put in a cell, without escaping it.
table Typed | text: Str {
  plain     | "pipe"
  blank     | ""
  ditto     | `"`
  unclosed  | `"pipe`
  inches    | `12"`
  quoted    | `"pipe"`
}

test "whatever quotes are typed, each line is read as a row or a problem is listed" (seed: u64) {
  var rng = random.new(seed)
  separator = each(",", ";")
  width = rng.between(2, 5)
  var rows: List<List<Text>> = [List.filled_by(width, at => "column {at}")]
  for _ in 0..rng.between(1, 4) { rows.push(List.filled(width, Text("x"))) }

  // Quotes in one column are the likeliest to pair up. The first row's may have one too.
  usual = rng.below(width)
  for edit row in rows {
    at = if rng.chance(0.9) { usual } else { rng.below(width) }
    if rng.chance(0.7) { row[at] = (try rng.choice(Typed.all)).text }
  }

  // A later row may also lack its last cell, or have one too many.
  for edit row in rows[1..] {
    if rng.chance(0.2) { _ = row.pop() } else if rng.chance(0.1) { row.push("x") }
  }

  var lines = List<Int>(), problems = List<Problem>()
  text = rows.map(row => row.join(separator)).join(each("\n", "\r\n"))
  optional = List.filled_by(width, at => "column {at}") + ["pipe"]
  columns = Columns { needed: [], optional }
  _ = each_row("a.csv", text, columns, edit problems, row => lines.push(row.line))
  filled = List.filled_by(rows.size - 1, at => at + 2).filter(line => rows[line - 1] != [""])
  expect not problems.is_empty() or lines == filled
}

test "a row is refused just if a cell has a line break, once, at the line where it begins" (
  seed: u64,
) {
  var rng = random.new(seed)
  separator = each(",", ";")
  ending = each("\n", "\r\n")
  names = List.filled_by(rng.between(2, 5), at => "column {at}")
  var text = ending.repeat(rng.below(3)) + names.join(separator) + ending
  var whole = List<Int>(), broken = List<Int>()
  for _ in 0..rng.between(1, 6) {
    if rng.chance(0.2) { text.add(ending) }
    line = text.count("\n") + 1
    var cells = List.filled(names.size, Text(if rng.chance(0.5) { "x" } else { `"x, 5"""` }))
    if rng.chance(0.5) {
      whole.push(line)
    } else {
      broken.push(line)
      cells = List.filled(rng.between(1, names.size + 1), Text(try rng.choice(["x", ""])))
      for _ in 0..rng.between(1, 3) {
        inside = try rng.choice(["\n", "\r", "a\r\nb", "a\n\nb", "a\n{names.join(separator)}\n"])
        cells[rng.below(cells.size)] = "\"{inside}\""
      }
    }

    text.add(cells.join(separator) + ending)
  }

  var lines = List<Int>(), problems = List<Problem>()
  _ = each_row("a.csv", text, Columns { needed: names }, edit problems, row => lines.push(row.line))
  expect lines == whole and problems.map(problem => problem.line) == broken
}

test "a quote in the first row can't turn the second into names of columns" {
  expect read_amounts("name,amount,\"note\n12\",1,x\n").1 == ["a.csv, line 1: {line_break}"]
}

test "a cell in quotes can't have a line break, whichever column it's in" {
  note = "\"Pipes, taps\nand drains\n\nPaid, late\""
  (text, line) = each(
    ("note,name,amount\n{note},a,1\n,b,2\n", 2),
    ("name,note,amount\na,\"Pipes\nand taps, drains\",1\nb,,2\n", 2),
    ("name,amount,note\na,1,{note}\nb,2,\n", 2),
    ("name,amount,\"a\nnote\"\na,1,\nb,2,\n", 1),
  )
  expect read_amounts(text).1 == ["a.csv, line {line}: {line_break}"]
}

test "a stray quote is listed at its own row, and not at a later quote that it runs into" {
  (text, line) = each(
    ("name,amount\n\",1\nb,2\n\"c, d\",3\n", 2),
    ("\nname,amount,\"\na,1,\"b, c\"\n", 2),
    ("name,amount\na,1\n\"b\nc\",\"\n", 3),
  )
  expect read_amounts(text).1 == ["a.csv, line {line}: {line_break}"]
}
