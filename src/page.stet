// What one screen says, apart from how it's drawn.
import text_search
import unicode
import ./grid { Column, Grid }
import ./ledger { Charge }
import ./occupancy { Payer }

// Names a page.
pub type Place =
  | households(year: Int)
  | bill(payer: Payer, year: Int)
  | category(payer: Payer, year: Int, category: Size)
  | charge(Charge)
  | invoices(year: Int)
  | invoice(id: Size, year: Int)

// Returns the same page for another year, or none if it's about one charge.
pub fn Place.in_year(self, year: Int) -> Place? {
  match self {
    :households(_) => :households(year)
    :bill(payer, _) => :bill(payer, year)
    :category(payer, _, id) => :category(payer, year, id)
    :invoices(_) => :invoices(year)
    :invoice(id, _) => :invoice(id, year)
    :charge(_) => none
  }
}

// Stands over a run of rows. `total` is what they come to, or is empty.
pub data Section { title: Text, total: Text = "" }

// A row has a cell for each column, and opens the page that `link` names. Either all of a table's
// rows are in sections, or none is.
pub data Row { cells: List<Text>, link: Place, section: Section? = none }

// `totals` is a last row, which adds up the others.
pub type Table {
  pub readonly grid: Grid,
  pub readonly rows: List<Row>,
  pub readonly totals: List<Text>,
}

// One step of a calculation. The last is its result.
pub data Step { label: Text, text: Text }

pub type Body = table(Table) | steps(List<Step>)

// `path` leads from the widest title down to this page, and `notes` are paragraphs at its top.
pub data Page { path: List<Text>, notes: List<Text> = [], notes_can_grow: Bool = false, body: Body }

pub fn Table.new(columns: [Column], take rows: List<Row>, take totals: List<Text>) -> Table {
  var grid = Grid(copy columns)
  for row in rows { grid.make_room_for(row.cells) }
  grid.make_room_for(totals)
  Table { grid, rows, totals }
}

// Returns the positions of the rows whose names have every word of the query.
pub fn Table.find(self, query: Str) -> List<Size> {
  all = List.filled_by(@rows.size, at => Size(at))
  wanted = without_accents(query)
  if wanted.is_empty() { return all }
  all.filter(at => {
    var names = ""
    for column, cell in @rows[at].cells {
      if @grid.columns[column].content is :name | :phrase { names.add("{without_accents(cell)} ") }
    }

    wanted.words().all(word => names.contains(word))
  })
}

// Also drops capitals, so that "muller" finds Müller.
pub fn without_accents(name: Str) -> Text { text_search.fold(unicode.name_key(name)) }
