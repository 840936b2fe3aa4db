// Lays out rows of text in columns, for a screen of a given width.
import unicode { display_width }

pub const gap = "  "

// However little room there is, this much of a name is shown.
const min_name_width = 6

// Only names give way on a narrow screen, since a part of a number or a date would mislead.
pub type Content = name | dates | number | change

pub data Column { title: Text, content: Content }

// The columns, with the width of the widest cell in each.
pub type Grid { pub readonly columns: List<Column>, widths: List<Int> }

pub fn Grid.new(take columns: List<Column>) -> Grid {
  Grid { widths: columns.map(column => display_width(column.title)), columns }
}

pub fn Grid.make_room_for(edit self, cells: [Text]) {
  require cells.size == @columns.size

  for at, cell in cells { @widths[at] = max(@widths[at], display_width(cell)) }
}

// Narrows the widest names until a row fits in `room`, or none can be narrowed further.
pub fn Grid.narrowed(self, room: Int) -> Grid {
  names = List.filled_by(@columns.size, at => at).filter(at => @columns[at].content is :name)
  var widths = @widths
  while widths.sum() + gap.size * (widths.size - 1) > room {
    widest = names.max_by(at => widths[at]) else break
    if widths[widest] <= min_name_width { break }
    widths[widest] -= 1
  }

  Grid { columns: @columns, widths }
}

// Pads or cuts the text to the width of that column.
pub fn Grid.cell(self, column: Size, text: Str) -> Text {
  match @columns[column].content {
    :name | :dates => unicode.fit(text, @widths[column])
    :number | :change => unicode.pad_start(text, @widths[column])
  }
}
