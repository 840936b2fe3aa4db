// Builds the books from the clerk's five files, or lists what's wrong with them. Each file is read
// by its own part, which has that file's tests beside it.
part load/apartments, load/moves, load/readings, load/rules, load/invoices

import unicode { name_key }
import ./books { Books, Details, Household, Obstacle }
import ./calendar { Day, Period, date }
import ./handover { MissingReading }
import ./meter { Meter, Reading }
import ./occupancy { Occupancy, Stay }
import ./parts { Unshared }
import ./rules { Category, Rule, RuleRow, hundred_percent }
import ./sharing { Among, Apartment, Area, Basis, Cents, Measure, counted_nothing }
import ./sheet { Columns, Problem, Row, each_row, is_clerks_own }

// The text of each file.
pub data Files { apartments: Text, moves: Text, readings: Text, rules: Text, invoices: Text }

pub data Rejected { problems: List<Problem> }

pub fn load(files: Files) -> Books {
  // A row that was refused would cause false alarms in the rows that rely on it, so it stops after
  // each stage that has a problem.
  var problems = List<Problem>()
  (listed, apartment_ids, memberships) = read_apartments(files.apartments, edit problems)
  reject_if_any(problems)
  (households, moves) = read_moves(files.moves, apartment_ids, edit problems)
  occupancies = place_moves(moves, listed, households, edit problems)
  (apartments, meter_lines) = read_meters(files.readings, listed, apartment_ids, edit problems)
  reject_if_any(problems)
  rule_rows = read_rules(files.rules, apartments, edit problems)
  categories = gather_categories(rule_rows, edit problems)
  reject_if_any(problems)
  measures = rule_rows.map(row => row.measure)
  refuse_unused_meters(meter_lines, measures, edit problems)
  refuse_unused_groups(memberships, measures, edit problems)
  reject_if_any(problems)
  var books = Books(apartments, occupancies, households, categories)
  add_invoices(edit books, files.invoices, apartment_ids, edit problems)
  reject_if_any(problems)
  books
}

fn reject_if_any(problems: [Problem]) {
  claim succeeds == problems.is_empty()

  if not problems.is_empty() {
    fail Rejected { problems: problems.sorted_by(each => (each.file[..], each.line)) }
  }
}

// The position of each record, by the `name_key` of its name.
type Ids = Map<Text, Size>

fn look_up(ids: Ids, row: Row, column: Str, file: Str) -> Size {
  name = row.text(column)
  ids.get(name_key(name)) else fail row.problem("{column} {name} isn't in {file}")
}
