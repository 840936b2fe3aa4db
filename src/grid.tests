fn row_at(room: Int, cells: [Text]) -> Text {
  var grid = Grid([
    Column { title: "Name", content: :name, is_essential: true },
    Column { title: "Supplier", content: :name },
    Column { title: "Amount", content: :number, is_essential: true },
  ])
  grid.make_room_for(cells)
  narrowed = grid.narrowed(room)
  narrowed.shown.map(at => narrowed.cell(at, cells[at])).join(gap)
}

test "names go to the left and numbers to the right" {
  expect row_at(80, ["Li", "Gas", "1.00"]) == "Li    Gas         1.00"
}

test "the widest name gives way first" {
  expect row_at(30, ["Okafor", "Northern Heat and Power", "1.00"])
    == "Okafor  Northern Heat…    1.00"
}

test "a number is never narrowed" {
  expect row_at(28, ["Okafor-Smith", "Gas", "1,000,000.00"]) == "Okafo…  Gas     1,000,000.00"
  expect row_at(0, ["Okafor-Smith", "Gas", "1,000,000.00"]) == "Okafo…  1,000,000.00"
}

test "a column is left out only when narrowing isn't enough, and the names get its room" {
  expect row_at(27, ["Okafor-Smith", "Gas", "1,000,000.00"]) == "Okafor-Smith  1,000,000.00"
}

test "wide characters are measured in columns" {
  expect row_at(80, ["田中太郎", "Gas", "1.00"]) == "田中太郎  Gas         1.00"
}
