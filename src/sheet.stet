// Reads the CSV files that a spreadsheet saves, and says where a cell is wrong.
import csv
import time
import unicode
import ./calendar { Day }

// This keeps a number in range even when it's counted in thousandths.
const max_whole_digits = 12

// Something for the clerk to mend, at a line of a file.
pub data Problem { file: Text, line: Int, message: Text }

pub Problem is Shown {
  fn text(self) -> Text { "{@file}, line {@line}: {@message}" }
}

// `names` has the columns in the file's order, and there's a cell for each.
pub type Row {
  file: Str,
  pub readonly line: Int,
  names: [Text],
  cells: List<Text>,
  separator: csv.Separator,
}

const line_break = "a cell has a line break. Take it out, or the stray quote that caused it"

// The headings that a file has to have, and those that it can leave out.
pub data Columns { needed: List<Text>, optional: List<Text> = [] }

// Calls `handle` with each row that isn't blank. It goes on after a row fails, so that the clerk
// hears of all her mistakes at once, and stops only where the headings are wrong or the text isn't
// CSV. Returns whether `handle` saw every row, which it didn't if one was badly laid out.
pub fn each_row(
  file: Str,
  text: Str,
  columns: Columns,
  edit problems: List<Problem>,
  handle: fn(Row) fails Problem,
) -> Bool {
  var sheet = Sheet(file, text, columns)
  while sheet.next_cells() is some(cells) {
    row = Row {
      file,
      line: sheet.reader.line,
      names: sheet.names,
      cells,
      separator: sheet.separator,
    }

    handle(row) catch problem { sheet.problems.push(problem) }
  }

  problems.append(sheet.problems)
  sheet.is_well_formed
}

// A file that's being read, with its problems so far. It judges how the file is laid out, and knows
// nothing of what the cells mean.
type Sheet {
  file: Str,
  columns: read Columns,
  separator: csv.Separator,
  reader: csv.Reader,

  // The first row's line, and the `name_key` of each of its headings.
  headings_line: Int = 1,
  names: List<Text> = [],

  // The positions of the columns with no heading that have been listed as a problem.
  listed_strays: Set<Int> = Set(),

  problems: List<Problem> = [],
  is_well_formed: Bool = true,
  has_stopped: Bool = false,
}

// Reads as far as the headings.
fn Sheet.new(file: Str, text: Str, columns: Columns) -> Sheet {
  separator = csv.guess_separator(text)

  // A reader with names would stop at a row's length, before its line breaks were seen.
  var sheet = Sheet { file, columns, separator, reader: csv.reader(text, separator) }
  sheet.read_headings()
  sheet
}

fn Sheet.read_headings(edit self) {
  _ = @advance()  // An empty file lacks every heading.
  if @has_stopped { return }
  @headings_line = @reader.line
  @names = @reader.row.map(heading => unicode.name_key(heading))
  for mistake in @columns.mistakes_in(@reader.row) { @stop(mistake) }
}

// Returns the cells of the next row that's well formed and isn't blank.
fn Sheet.next_cells(edit self) -> List<Text>? {
  while @advance() {
    if has_line_break(@reader.row) {
      @list(@reader.line, line_break)
    } else if @reader.row.size != @names.size {
      @stop("{csv.ErrorKind.wrong_cell_count.message()}")
    } else {
      cells = @reader.row.map(cell => tidy(cell))
      if not @list_strays(cells) and cells.any(cell => not cell.is_empty()) { return cells }
    }
  }

  none
}

// Moves the reader to the next row. Returns false if there's none, or if reading has stopped.
fn Sheet.advance(edit self) -> Bool {
  if @has_stopped { return false }
  @reader.next() catch e {
    // Only a line break in a cell can take a row past the line where it began.
    @stop(if e.line > @reader.line { Text(line_break) } else { "{e.kind.message()}" })
    false
  }
}

// A stray is a cell that's filled in under a blank heading. Lists each column's first, and returns
// whether this row has any.
fn Sheet.list_strays(edit self, cells: [Text]) -> Bool {
  var has_any = false
  for at, cell in cells {
    if cell.is_empty() or not @names[at].is_empty() { continue }
    has_any = true
    if not @listed_strays.add(at) { continue }
    mistake = "column {at + 1} has no heading, but isn't blank at line {@reader.line}"
    @list(@headings_line, @columns.with_advice(mistake))
  }

  has_any
}

// Lists a problem in the layout, which keeps some row from being read.
fn Sheet.list(edit self, line: Int, message: Str) {
  @is_well_formed = false
  @problems.push(Problem { file: @file, line, message })
}

// Lists a problem at the reader's row, and leaves the rest of the file unread.
fn Sheet.stop(edit self, message: Str) {
  @list(@reader.line, message)
  @has_stopped = true
}

// Says what's wrong with a file's first row. A blank heading is judged by the cells below it.
fn Columns.mistakes_in(self, headings: [Text]) -> List<Text> {
  if has_line_break(headings) { return [line_break] }
  var mistakes = List<Text>(), names = Set<Text>()
  for heading in headings {
    name = unicode.name_key(heading)
    if name.is_empty() { continue }
    if not names.add(name) { return ["{csv.ErrorKind.duplicate_column.message()}"] }
    if not (@needed.has(name) or @optional.has(name) or is_clerks_own(name)) {
      mistakes.push(@with_advice("the heading \"{tidy(heading)}\" is unknown"))
    }
  }

  missing = @needed.filter(column => not names.has(column))
  if not missing.is_empty() {
    mistakes.push("the first row has no column named {missing.join(" or ")}")
  }

  mistakes
}

fn Columns.with_advice(self, mistake: Str) -> Text {
  "{mistake}. The headings allowed are {(@needed + @optional).join(", ")}. "
    + "To keep a column of your own, begin its heading with #"
}

pub fn is_clerks_own(column: Str) -> Bool { column.starts_with("#") }

// Takes out extra spaces. Most cells have no space at all, and are much quicker to copy.
fn tidy(cell: Str) -> Text {
  if cell.bytes.all(byte => byte is '!'..='~') { return cell }
  unicode.words(cell).join(" ")
}

// Two stray quotes, such as ditto marks, make one cell of all the rows between them. There's no
// telling that from a line break that was meant, so none is allowed.
fn has_line_break(cells: [Text]) -> Bool { cells.any(cell => cell.has('\n') or cell.has('\r')) }

pub fn Row.problem(self, message: Str) -> Problem { Problem { file: @file, line: @line, message } }

// Returns the cell, which is empty if the file has no such column.
pub fn Row.optional_text(self, column: Str) -> Text {
  at = @names.find(column) else return ""
  @cells[at]
}

pub fn Row.text(self, column: Str) -> Text {
  cell = @optional_text(column)
  if cell.is_empty() { fail @problem("{column} is blank") }
  cell
}

pub fn Row.day(self, column: Str) -> Day {
  cell = @text(column)
  date = time.Date.parse(cell)
    else fail @problem("{column} is \"{cell}\", which isn't a date written like 2026-12-31")
  date.day_number()
}

// It has four digits, as in a date, so that 26 can't pass for 2026.
pub fn Row.year(self, column: Str) -> Int {
  cell = @text(column)
  new_year = time.Date.parse("{cell}-01-01")
    else fail @problem("{column} is \"{cell}\", which isn't a year written like 2026")
  new_year.year
}

// Returns the number in units of its last decimal place. Thousands can't be marked, since 1.500
// could then mean two things.
pub fn Row.number(self, column: Str, places: Size) -> Int {
  cell = @text(column)

  // Spreadsheets use semicolons where a comma is the decimal mark.
  mark = if @separator == ';' { "," } else { "." }
  (whole, fraction) = split_number(cell, mark)
    else fail @problem("{column} is \"{cell}\", which isn't a number written like 1234{mark}5")
  if fraction.size > places {
    fail @problem("{column} has more than {places} decimal places")
  }

  if whole.size > max_whole_digits { fail @problem("{column} is too large") }
  units = "{whole}{fraction.pad_end(places, '0')}".to_int() else panic("these digits fit an Int")
  if cell.starts_with("-") { -units } else { units }
}

// Between commas, 1,460.00 is two cells. Returns the next column, if this one has a number with no
// point, and that one has what could be the rest of it.
pub fn Row.possible_spill(self, column: Str) -> Text? {
  at = try @names.find(column)
  if @separator != ',' or not is_digits(@cells[at].trim_prefix("-")) { return none }
  next = try @cells.get(at + 1)
  if split_number(next, ".") is none { none } else { @names[at + 1] }
}

// Returns the digits before and after the decimal mark, or none if it isn't a number.
fn split_number(cell: Str, mark: Str) -> (Str, Str)? {
  (whole, after_mark) = cell.trim_prefix("-").cut_text(mark)
  fraction = after_mark else "0"
  if is_digits(whole) and is_digits(fraction) { (whole, fraction) } else { none }
}

fn is_digits(text: Str) -> Bool {
  not text.is_empty() and text.bytes.all(byte => byte.is_digit())
}
