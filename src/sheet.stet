// Reads the CSV files that a spreadsheet saves, and says where a cell is wrong.
import csv
import time
import unicode
import ./calendar { Day }

// This keeps a number in range even when it's counted in thousandths.
const max_whole_digits = 12

// Something for the clerk to mend, at a line of a file.
pub data Problem { file: Text, line: Int, message: Text }

pub Problem is Shown {
  fn text(self) -> Text { "{@file}, line {@line}: {@message}" }
}

// `names` has the columns in the file's order.
pub type Row {
  file: Text,
  pub readonly line: Int,
  names: [Text],
  cells: Map<Text, Text>,
  separator: csv.Separator,
}

const line_break = "a cell has a line break. Take it out, or the stray quote that caused it"

// The headings that a file has to have, and those that it can leave out.
pub data Columns { needed: List<Text>, optional: List<Text> = [] }

// Calls `handle` with each row that isn't blank. It goes on after a row fails, so that the clerk
// hears of all her mistakes at once, and stops only where the headings are wrong or the text isn't
// CSV.
pub fn each_row(
  file: Str,
  text: Str,
  columns: Columns,
  edit problems: List<Problem>,
  handle: fn(Row) fails Problem,
) {
  separator = csv.guess_separator(text)

  // A reader with names would stop at a row's length, before its line breaks were seen.
  var reader = csv.reader(text, separator)
  {
    _ = reader.next()
    first_line = reader.line
    mistakes = columns.mistakes_in(reader.row)
    problems.append(mistakes.map(message => Problem { file, line: first_line, message }))
    if not mistakes.is_empty() { return }
    names = reader.row.map(heading => unicode.name_key(heading))
    unheaded = List.filled_by(names.size, at => at).filter(at => names[at].is_empty())
    var reported = Set<Int>()
    while reader.next() {
      if has_line_break(reader.row) {
        problems.push(Problem { file, line: reader.line, message: line_break })
        continue
      }

      if reader.row.size != names.size {
        fail csv.ParseError { line: reader.line, kind: :wrong_cell_count }
      }

      strays = unheaded.filter(at => not tidy(reader.row[at]).is_empty())
      for at in strays {
        if not reported.add(at) { continue }
        mistake = "column {at + 1} has no heading, but isn't blank at line {reader.line}"
        problems.push(Problem { file, line: first_line, message: columns.with_advice(mistake) })
      }

      var cells = Map<Text, Text>()
      for at, name in names { cells[name] = tidy(reader.row[at]) }
      if not strays.is_empty() or cells.all((_, cell) => cell.is_empty()) { continue }
      handle(Row { file, line: reader.line, names, cells, separator }) catch problem {
        problems.push(problem)
      }
    }
  } catch e {
    // Only a line break in a cell can take a row past the line where it began.
    message = if e.line > reader.line { Text(line_break) } else { "{e.kind.message()}" }
    problems.push(Problem { file, line: reader.line, message })
  }
}

// Says what's wrong with a file's first row. A blank heading is judged by the cells below it.
fn Columns.mistakes_in(self, headings: [Text]) -> List<Text> {
  if has_line_break(headings) { return [line_break] }
  var mistakes = List<Text>(), names = Set<Text>()
  for heading in headings {
    name = unicode.name_key(heading)
    if name.is_empty() { continue }
    if not names.add(name) { return ["{csv.ErrorKind.duplicate_column.message()}"] }
    if not (@needed.has(name) or @optional.has(name) or is_clerks_own(name)) {
      mistakes.push(@with_advice("the heading \"{tidy(heading)}\" is unknown"))
    }
  }

  missing = @needed.filter(column => not names.has(column))
  if not missing.is_empty() {
    mistakes.push("the first row has no column named {missing.join(" or ")}")
  }

  mistakes
}

fn Columns.with_advice(self, mistake: Str) -> Text {
  "{mistake}. The headings allowed are {(@needed + @optional).join(", ")}. "
    + "To keep a column of your own, begin its heading with #"
}

fn is_clerks_own(column: Str) -> Bool { column.starts_with("#") }

// Takes out extra spaces. Most cells have no space at all, and are much quicker to copy.
fn tidy(cell: Str) -> Text {
  if cell.bytes.all(byte => byte is '!'..='~') { return cell }
  unicode.words(cell).join(" ")
}

// Two stray quotes, such as ditto marks, make one cell of all the rows between them. There's no
// telling that from a line break that was meant, so none is allowed.
fn has_line_break(cells: [Text]) -> Bool { cells.any(cell => cell.has('\n') or cell.has('\r')) }

pub fn Row.problem(self, message: Str) -> Problem { Problem { file: @file, line: @line, message } }

// Returns the cell, which is empty if the file has no such column.
pub fn Row.optional_text(self, column: Str) -> Text { @cells.get(column) else "" }

pub fn Row.text(self, column: Str) -> Text {
  cell = @optional_text(column)
  if cell.is_empty() { fail @problem("{column} is blank") }
  cell
}

pub fn Row.day(self, column: Str) -> Day {
  cell = @text(column)
  date = time.Date.parse(cell)
    else fail @problem("{column} is \"{cell}\", which isn't a date written like 2026-12-31")
  date.day_number()
}

// It has four digits, as in a date, so that 26 can't pass for 2026.
pub fn Row.year(self, column: Str) -> Int {
  cell = @text(column)
  new_year = time.Date.parse("{cell}-01-01")
    else fail @problem("{column} is \"{cell}\", which isn't a year written like 2026")
  new_year.year
}

// Returns the number in units of its last decimal place. Thousands can't be marked, since 1.500
// could then mean two things.
pub fn Row.number(self, column: Str, places: Size) -> Int {
  cell = @text(column)

  // Spreadsheets use semicolons where a comma is the decimal mark.
  mark = if @separator == ';' { "," } else { "." }
  (whole, fraction) = split_number(cell, mark)
    else fail @problem("{column} is \"{cell}\", which isn't a number written like 1234{mark}5")
  if fraction.size > places {
    fail @problem("{column} has more than {places} decimal places")
  }

  if whole.size > max_whole_digits { fail @problem("{column} is too large") }
  units = "{whole}{fraction.pad_end(places, '0')}".to_int() else panic("these digits fit an Int")
  if cell.starts_with("-") { -units } else { units }
}

// Between commas, 1,460.00 is two cells, and nothing else would notice the second in a description
// or in a column of the clerk's own.
pub fn Row.refuse_amount_cut_short(self) {
  amount = @optional_text("amount")
  if @separator != ',' or not is_digits(amount.trim_prefix("-")) { return }
  at = @names.find("amount") else panic("it has a cell")
  next = @names.get(at + 1) else return
  cell = @optional_text(next)
  if (next == "description" or is_clerks_own(next)) and split_number(cell, ".") is not none {
    fail @problem(
      "amount is \"{amount}\" and the next cell is \"{cell}\", so a comma may have cut it short. "
        + "Write the amount like 1460.00"
    )
  }
}

// Returns the digits before and after the decimal mark, or none if it isn't a number.
fn split_number(cell: Str, mark: Str) -> (Str, Str)? {
  (whole, after_mark) = cell.trim_prefix("-").cut_text(mark)
  fraction = after_mark else "0"
  if is_digits(whole) and is_digits(fraction) { (whole, fraction) } else { none }
}

fn is_digits(text: Str) -> Bool {
  not text.is_empty() and text.bytes.all(byte => byte.is_digit())
}
