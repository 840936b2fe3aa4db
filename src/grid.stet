// Lays out rows of text in columns, for a screen of a given width.
import unicode { display_width }

pub const gap = "  "

// However little room there is, this much of a name is shown.
const min_name_width = 6

// Only names are shortened on a narrow screen, since a part of a number or a date would mislead.
pub type Content = name | dates | number | change

// A column that isn't essential is left out if there's no room for it.
pub data Column { title: Text, content: Content, is_essential: Bool = false }

// The columns, with the width of the widest cell in each. `shown` has the positions of those that
// aren't left out.
pub type Grid {
  pub readonly columns: List<Column>,
  pub readonly shown: List<Size>,
  widths: List<Int>,
}

pub fn Grid.new(take columns: List<Column>) -> Grid {
  shown = List.filled_by(columns.size, at => Size(at))
  Grid { widths: columns.map(column => display_width(column.title)), shown, columns }
}

pub fn Grid.make_room_for(edit self, cells: [Text]) {
  require cells.size == @columns.size

  for at, cell in cells { @widths[at] = max(@widths[at], display_width(cell)) }
}

// Narrows the widest names until a row fits in `room`, or none can be narrowed further. If that
// wouldn't be enough, it first leaves out the widest columns that aren't essential. A column with
// nothing in it takes no room.
pub fn Grid.narrowed(self, room: Int) -> Grid {
  least = List.filled_by(@columns.size, at => @least_width(at))
  var shown = @shown.filter(at => @widths[at] > 0), widths = @widths
  while row_width(least, shown) > room {
    widest = shown.filter(at => not @columns[at].is_essential).max_by(at => least[at]) else break
    shown.retain(at => at != widest)
  }

  while row_width(widths, shown) > room {
    widest = shown.filter(at => widths[at] > least[at]).max_by(at => widths[at]) else break
    widths[widest] -= 1
  }

  Grid { columns: @columns, shown, widths }
}

fn Grid.least_width(self, at: Size) -> Int {
  if @columns[at].content is :name { min(@widths[at], min_name_width) } else { @widths[at] }
}

fn row_width(widths: [Int], shown: [Size]) -> Int {
  shown.sum(at => widths[at]) + gap.size * (shown.size - 1)
}

// Pads or cuts the text to the width of that column.
pub fn Grid.cell(self, column: Size, text: Str) -> Text {
  match @columns[column].content {
    :name | :dates => unicode.fit(text, @widths[column])
    :number | :change => unicode.pad_start(text, @widths[column])
  }
}
