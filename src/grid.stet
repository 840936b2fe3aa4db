// Lays out rows of text in columns, for a screen of a given width.
import unicode { display_width }
import extra/tui { Run, Style }

pub const gap = "  "

// However little room there is, this much of a name is shown.
const min_name_width = 6

// A phrase would take too many lines in a column that's narrower than this.
const min_phrase_width = 16

// Only names are shortened on a narrow screen, since a part of a number or a date would mislead. A
// phrase goes on to further lines instead.
pub type Content = name | phrase | dates | number | change

// A column that isn't essential is left out if there's no room for it.
pub data Column { title: Text, content: Content, is_essential: Bool = false }

// The columns, with the width of the widest cell in each. `shown` has the positions of those that
// aren't left out.
pub type Grid {
  pub readonly columns: List<Column>,
  pub readonly shown: List<Size>,
  widths: List<Int>,
}

pub fn Grid.new(take columns: List<Column>) -> Grid {
  shown = List.filled_by(columns.size, at => Size(at))
  Grid { widths: columns.map(column => display_width(column.title)), shown, columns }
}

pub fn Grid.make_room_for(edit self, cells: [Text]) {
  require cells.size == @columns.size

  for at, cell in cells { @widths[at] = max(@widths[at], display_width(cell)) }
}

// Narrows the widest names until a row fits in `room`, or none can be narrowed further. If that
// wouldn't be enough, it first leaves out the widest columns that aren't essential. A column with
// nothing in it takes no room.
pub fn Grid.narrowed(self, room: Int) -> Grid {
  least = List.filled_by(@columns.size, at => @least_width(at))
  var shown = @shown.filter(at => @widths[at] > 0), widths = @widths
  while row_width(least, shown) > room {
    widest = shown.filter(at => not @columns[at].is_essential).max_by(at => least[at]) else break
    shown.retain(at => at != widest)
  }

  while row_width(widths, shown) > room {
    widest = shown.filter(at => widths[at] > least[at]).max_by(at => widths[at]) else break
    widths[widest] -= 1
  }

  Grid { columns: @columns, shown, widths }
}

fn Grid.least_width(self, at: Size) -> Int {
  match @columns[at].content {
    :name => min(@widths[at], min_name_width)
    :phrase => min(@widths[at], min_phrase_width)
    :dates | :number | :change => @widths[at]
  }
}

fn row_width(widths: [Int], shown: [Size]) -> Int {
  shown.sum(at => widths[at]) + gap.size * (shown.size - 1)
}

// Returns the cells of each line that a row takes. That's one, unless a phrase doesn't fit.
pub fn Grid.lines(self, cells: [Text]) -> List<List<Text>> {
  var lines: List<List<Text>> = [copy cells]
  for at in @shown.filter(each => @columns[each].content is :phrase) {
    for line, text in wrapped(cells[at], @widths[at]) {
      lines.grow_to(line + 1, List.filled(cells.size, Text()))
      lines[line][at] = text
    }
  }

  lines
}

pub fn wrapped(text: Str, width: Int) -> List<Text> {
  tui.wrap([Run { text, style: Style {} }], max(width, 1))
    .map(runs => Text(runs.map(run => run.text).join("").trim()))
}

// Pads or cuts the text to the width of that column.
pub fn Grid.cell(self, column: Size, text: Str) -> Text {
  match @columns[column].content {
    :name | :phrase | :dates => unicode.fit(text, @widths[column])
    :number | :change => unicode.pad_start(text, @widths[column])
  }
}
