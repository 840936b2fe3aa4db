// Whatever a page has to say, its figures can be read on the screen.
import extra/term_ui as ui
import ../app { App }
import ../fixture { adding, all_read, replacing }
import ../generated
import ../ledger { Ledger }
import ../load { load }
import ../view { down, render, screen_after, up, words_after }

// Wide tables

test "what's charged is whole on 80 columns, beside a large invoice that crosses New Year" {
  moved = replacing(fixture.files(), :moves, "2019-02-01,2026-03-31", "2019-02-01,2025-11-30")
  files = adding(moved, invoices: "2026-000417,City Heat,Heating,2025-07-15,2026-07-14,1843250.75,")
  expect screen_after("p/okafor\r\r", files).lines().last() is some(total)
    and total.ends_with(" 246,963.70")
  expect screen_after("pi/000417\r", files).contains(" 245,682.60")
}

test "a narrow bill leaves out its whole Shared column, and keeps its figures" {
  lines = screen_after("/okafor\r", fixture.with_charges(fixture.sink), 50)
    .lines()
    .map(line => line.words().list().join(" "))
  expect lines.has("Category 2025 2026 Change") and lines.has("Repairs 70.23 505.29 +435.06")
  expect lines.last() == "Total 2,306.51 3,254.99 +948.48"
}

test "on 40 columns or more, no row runs off the screen, and each shows what it comes to" (
  seed: u64,
  extra_columns: u8,
) {
  ledger = Ledger(load(generated.cooperative(seed).files(seed)))
  var app = App(ledger), session = ui.Session.new((40 + extra_columns % 80, 20))
  :households(year) = copy app.visit.place else panic("it starts at the households")
  _ = render(edit session, edit app)

  // These go through every kind of table.
  for keys in ["", "\r", "\r", "i", "\r"] {
    session.send_keys(keys)
    lines = render(edit session, edit app).text().lines().map(line => Text(line.trim()))
    :table(table) = app.visit.page.body else panic("it's a table")
    columns = table.grid.columns
    own = try columns.find_last_where(each => ["{year}"[..], "Charged", "Amount"].has(each.title))
    last = try lines.find_where(line => line.starts_with("Total "))
    titles = try lines[..last].find_last_where(line => line.starts_with(columns[0].title[..5]))
    for at, line in lines[titles + 1..=last] {
      cells = if titles + 1 + at == last { table.totals } else { table.rows[at].cells }
      figures = line.trim_suffix("┃").trim()
      expect not figures.ends_with("…") and figures.words().has(cells[own])
    }
  }
}

test "under any bylaws and on 40 columns or more, every row can be reached, and shows its amount" (
  seed: u64,
  extra_columns: u8,
) {
  ledger = Ledger(
    load(generated.cooperative(seed, has_bylaws: true, has_charges: each(false, true)).files(seed))
  )
  var app = App(ledger), session = ui.Session.new((40 + extra_columns % 80, 24))
  :households(year) = copy app.visit.place else panic("it starts at the households")
  _ = render(edit session, edit app)
  for keys in ["", "\r", "\r", "i", "\r"] {
    session.send_keys(keys)
    _ = render(edit session, edit app)
    page = copy app.visit.page
    :table(table) = page.body else panic("it's a table")
    columns = table.grid.columns
    own = try columns.find_last_where(each => ["{year}"[..], "Charged", "Amount"].has(each.title))
    for row in table.rows {
      frame = render(edit session, edit app)
      expect ui.highlighted_text(frame).words().has(row.cells[own])
      expect frame.text()
        .lines()
        .any(line => line.starts_with(" Total ") and line.words().has(table.totals[own]))
      session.send_keys(down)
    }
  }
}

test "a name can't send commands to the terminal" {
  files = adding(fixture.files(), moves: "105,\x1b[2JPark,1A,2010-01-01,2010-12-31")
  expect screen_after("", files).contains("?[2JPark")
}

// Long notes

test "a household with very many stays still has its bill on the screen" {
  var moves = ""
  for year in 1950..2000 { moves.add("104,Levi,1A,{year}-06-01,{year}-08-31\n") }
  screen = screen_after("/levi\r", adding(fixture.files(), moves: moves))
  expect screen.contains("Up 455.83 on 2025")
    and screen.contains("Internet")
    and screen.contains("2,155.83")
}

test "all nine other years of a long invoice are on the screen, with its shares" {
  files = adding(
    fixture.sample(),
    invoices: "L-1,Harbor Mutual,Insurance,2026-01-01,2035-12-31,3652000.01,{"Long lease. ".repeat(8)}",
  )
  words = words_after("i/l-1\r", files)
  expect words.contains("Other years: 365,000.00 in 2027; 366,000.01 in 2028; ")
  expect words.contains("; 365,000.00 in 2035.") and words.contains("A * marks a share")
  expect words.contains("and then within each.")
  expect words.contains("Ingrid") and words.ends_with("100.0000% 365,000.00")
}

test "a part of four rows, with two left out, has all its notes on 80 by 24" {
  rows = [
    "area,,12.5,stair A",
    "area,,17.5,stair B",
    "water,m³,33.33,stair A",
    "water,m³,36.67,stair B",
  ]
  stairs = fixture.with_bylaws(
    rows.map(row => "Heating,{row},2027\n").join(""),
    "X,City Heat,Heating,2026-12-01,2027-01-31,1000.01,",
    [("1A", "stair A"), ("2A", "stair A"), ("1B", "stair B"), ("2B", "stair B"), ("3B", "stair B")],
  )
  files = adding(stairs, moves: "108,Park,2B,2027-01-16,", readings: all_read("2027-01-31"))
  words = words_after("ni\r", files)
  expect words.contains(
    "Other years: 500.01 in 2026. Pieces: 208.33; 291.67. "
      + "Left out: 33.33% by water used among stair A, since no water was used by the group stair A in 1 Jan–31 Jan. "
      + "Left out: 36.67% by water used among stair B, since no water was used by the group stair B in 1 Jan–31 Jan. "
      + "A * marks a share that got a leftover cent. "
      + "Leftover cents go first among the apartments, and then within each."
  )
  expect words.contains("Piece 1, 12.5% by floor area among stair A: 208.33")
    and words.ends_with("Total 500.00")
}

test "a long description leaves room to say that it's one apartment's invoice" {
  files = fixture.with_charges(fixture.sink.replace("Blocked sink", "Blocked sink. ".repeat(50)))
  expect words_after("i/lund\r{each("", "\r")}", files).contains("charged to apartment 1B alone")
}

test "two long rules, three causes and a charge to the apartment alone all fit on 80 by 24" {
  rows = [
    "area,,12.5,stair A",
    "area,,17.5,stair B",
    "equal,,33.33,stair A",
    "water,m³,36.67,stair B",
  ]
  rules =
    rows.map(row => "Repairs,{row},2026\n") + rows.reversed().map(row => "Repairs,{row},2025\n")
  files = fixture.with_charges(
    fixture.sink + "350,Lund Plumbing,Repairs,2025-05-05,2025-05-05,123456.78,,1B",
    fixture.with_bylaws(rules.join(""), "", [
      ("1A", "stair A"),
      ("1B", "stair B"),
      ("2B", "stair B"),
    ]),
  )
  words = words_after("/okafor\r/repairs\r\x1b[F", files)
  expect words.contains("from 123,456.78 to 240.00, which takes off 123,216.78.")
  expect words.contains("Charged to apartment 1B alone 412 Lund Plumbing")
}

// Scrolling

test "the arrows reach every share, and the title above the selected one is always its own" {
  // The second piece's title takes two lines.
  group = "those who use the lift in the east wing of the building"
  files = fixture.with_bylaws(
    "Lift,equal,,20,,\nLift,area,,50,{group},\nLift,water,m³,30,,",
    "L-1,Lifts Ltd,Lift,2026-01-01,2026-12-31,1000.00,",
    fixture.lift.map(((apartment, _)) => (apartment, group[..])),
  )
  var app = App(Ledger(load(files))), session = ui.Session.new((80, 24))
  _ = render(edit session, edit app)
  session.send_keys("i/l-1\r")
  rows = List.filled_by(31, at => at)
  for step, row in rows + rows.reversed()[1..] {
    frame = render(edit session, edit app)
    expect app.visit.selected == row
    lines = frame.text().lines().map(line => Text(line.trim()))
    at = try lines.find_where(line => line.starts_with(ui.highlighted_text(frame).trim()))
    piece = if row < 11 { 1 } else if row < 20 { 2 } else { 3 }
    expect lines[..at].last_where(line => line.starts_with("Piece ")) is some(title)
      and title.starts_with("Piece {piece},")
    expect lines.any(line => line.starts_with("Total") and line.ends_with("1,000.00"))
    session.send_keys(if step < 30 { down } else { up })
  }
}

test "the working of a part's share can be read to its end" {
  files = adding(
    fixture.sample(),
    invoices: "W-9,Waterworks,Water,2025-07-01,2026-06-30,1000.00,{"Long lease. ".repeat(20)}",
  )
  keys = "i/w-9\r/nair\r{down.repeat(5)}"
  expect screen_after(keys, files).lines().last() is some(last) and last.starts_with("Charged")
}
