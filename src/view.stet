// What the screen shows, and what each key does.
import extra/term_ui as ui
import extra/tui { Run, Style }
import ./app { App, Move }
import ./grid { Grid, gap, wrapped }
import ./page { Step, Table }

const title_style = Style { color: :cyan, bold: true }
const section_style = Style { color: :cyan }
const strong = Style { bold: true }

const step_label_width = 16

// This is enough for the title, the help, and a table that shows three rows at a time.
const min_rows_without_notes = 11

// A list that scrolls takes a column for its scrollbar.
const scrollbar_width = 1

// This runs again after every key, so the state changes only inside a handler.
pub fn show(edit app: App) {
  page = copy app.visit.page
  ui.with_size((_, screen_rows) => ui.column(height: :fill, padding: (1, 0), () => {
    ui.label(page.path.join(" › "), style: title_style)
    ui.separator()
    if not page.notes.is_empty() {
      show_notes(page.notes, room_for_notes(page.notes_can_grow, screen_rows))
    }

    // Each page scrolls by itself.
    ui.component("{app.visit.place}", () => match page.body {
      :table(table) => show_table(edit app, table)
      :steps(steps) => show_steps(steps)
    })

    if app.visit.query is none { handle_keys(edit app) } else { show_search(edit app) }
  }))
}

fn show_search(edit app: App) {
  var query: Text = copy app.visit.query else "", is_submitted = false
  ui.row(gap: 1, () => {
    ui.label("Find:", style: title_style)
    is_submitted = ui.text_input("query", edit query, placeholder: "a name or a number")
  })

  ui.autofocus("query")
  if app.visit.query != query { app.search(query) }
  if is_submitted { app.go(:open) }
  if ui.is_pressed(:escape) { app.end_search() }
  show_help([("enter", "open"), ("escape", "stop finding")])
}

fn handle_keys(edit app: App) {
  offer(edit app, :open, :enter, "open")
  offer(edit app, :open, :right)
  if app.can_go_back() and is_back_pressed() { app.go_back() }
  if app.visit.page.body is :table(_) and ui.is_pressed(:char('/'), help: "find") { app.search("") }
  offer(edit app, :to_sharers, :char('s'), "who shared")
  offer(edit app, :to_bill, :char('b'), "bill")
  offer(edit app, :to_earlier_year, :char('p'), "earlier")
  offer(edit app, :to_later_year, :char('n'), "later")
  offer(edit app, :to_households, :char('h'))
  offer(edit app, :to_invoices, :char('i'))
  if ui.is_pressed(:char('q')) { ui.quit() }

  // The keys that are the same on every page have a line of their own, so that the help fits.
  ui.key_help()
  show_help([("h", "households"), ("i", "invoices"), ("q", "quit")])
}

// The key works, and is listed in the help, only while the move leads somewhere.
fn offer(edit app: App, move: Move, key: tui.Key, help: Str = "") {
  if app.destination(move) is not none and ui.is_pressed(key, help: help) { app.go(move) }
}

fn show_help(keys: [(Str, Str)]) {
  ui.row(
    gap: 2,
    () => for (key, help) in keys {
      ui.styled_text(
        [Run { text: key, style: strong }, Run { text: " {help}", style: ui.theme().muted }],
        wraps: false,
      )
    },
  )
}

fn is_back_pressed() -> Bool {
  ui.is_pressed(:escape, help: "back") or ui.is_pressed(:left) or ui.is_pressed(:backspace)
}

// However long the notes are, they leave room for the figures. Those that can grow can have all but
// a few rows.
fn room_for_notes(can_grow: Bool, screen_rows: Size) -> Size {
  usual = screen_rows / 3
  if can_grow { max(usual, screen_rows - min_rows_without_notes) } else { usual }
}

fn show_notes(notes: [Text], room: Size) {
  ui.column(height: :at_most(room), () => for note in notes { ui.text(note) })
  ui.label("")
}

fn show_table(edit app: App, table: Table) {
  ui.with_size((width, height) => {
    grid_width = width - scrollbar_width
    grid = table.grid.narrowed(grid_width)
    show_row(grid, grid.columns.map(column => column.title), Style { underline: true })

    // The totals come right under the rows, unless those fill the screen.
    shown = copy app.visit.shown
    items = list_items(table, shown.value, grid_width)
    var pinned = pinned_title(table, shown.value, items, grid_width)
    pinned.truncate(max(height - 3, 0))  // A row and the totals come first.
    for line in pinned { ui.label(line, style: section_style) }

    // A pinned title takes the place of the blank line at the bottom.
    room = max(height - 2 - max(pinned.size, 1), 1)
    needed = items.first_items(room).sum(item => if item is :row(row) {
      grid.lines(table.rows[shown.value[row]].cells).size
    } else {
      1
    })

    current = items.find(:row(app.visit.selected)) else 0
    chosen = ui.list(
      "rows",
      items.size,
      current,
      takes_focus: false,
      height: :fixed(min(needed, room)),
      at => match items[at] {
        :row(row) => show_row(grid, table.rows[shown.value[row]].cells, Style {})
        :title(_, line) => ui.label(line, style: section_style)
      },
    )

    // The selection passes over a title, in the direction that it was going.
    app.select(match items.get(chosen) else :row(0) {
      :row(row) => row
      :title(row, _) => if chosen < current { row - 1 } else { row }
    })

    // A total under only some of its rows wouldn't add up.
    if shown.value.size == table.rows.size {
      show_row(grid, table.totals, strong)
    } else {
      ui.label("{shown.value.size} of {table.rows.size} found", style: ui.theme().muted)
    }
  })
}

// What a table's list holds: a row, or a line of the title over one. A row is known by its position
// among those that are shown.
type Item = row(Size) | title(row: Size, line: Text)

// The first section's title isn't an item, since it's pinned above the list.
fn list_items(table: Table, shown: [Size], width: Int) -> List<Item> {
  var items = List<Item>()
  for at, row in shown {
    if at > 0 and table.rows[row].section != table.rows[shown[at - 1]].section {
      items.append(title_lines(table, shown, at, width).map(line => Item.title(at, line)))
    }

    items.push(:row(at))
  }

  items
}

// However far the list has scrolled, its top rows have their title in sight.
fn pinned_title(table: Table, shown: [Size], items: [Item], width: Int) -> List<Text> {
  (top, _) = ui.visible_items("rows")

  // It's the title of what has just scrolled off. A search may have shortened the list since then.
  item = items.get(max(top - 1, 0)) else items.last() else return []
  var lines = match item {
    :row(row) | :title(row, _) => title_lines(table, shown, row, width)
  }

  // It's as tall as any title, or scrolling would resize the list, which would scroll it again.
  starts =
    [Size(0)] + items.filter_map(each => if each is :title(row, _) { some(row) } else { none })
  for row in starts {
    lines.grow_to(title_lines(table, shown, row, width).size, "")
  }

  lines
}

// A section's total is left out while a search hides some rows, as the table's is.
fn title_lines(table: Table, shown: [Size], at: Size, width: Int) -> List<Text> {
  section = table.rows[shown[at]].section else return []
  has_total = shown.size == table.rows.size and not section.total.is_empty()
  wrapped(if has_total { "{section.title}: {section.total}" } else { section.title }, width)
}

fn show_steps(steps: [Step]) {
  ui.scroll(
    "steps",
    () => for at, step in steps {
      ui.row(style: Style { bold: at == steps.size - 1 }, () => {
        ui.label(step.label, style: Style { color: :cyan }, width: :fixed(step_label_width))
        ui.text(step.text, width: :fill)
      })
    },
  )
}

fn show_row(grid: Grid, cells: [Text], style: Style) {
  for line in grid.lines(cells) { show_line(grid, line, style) }
}

fn show_line(grid: Grid, cells: [Text], style: Style) {
  var runs = List<Run>()
  for at in grid.shown {
    cell = cells[at]
    if not runs.is_empty() { runs.push(Run { text: gap, style }) }
    color = if grid.columns[at].content is :change { change_color(cell) } else { style.color }
    runs.push(Run { text: grid.cell(at, cell), style: Style { ..style, color } })
  }

  ui.styled_text(runs, wraps: false)
}

fn change_color(cell: Str) -> tui.Color {
  if cell.starts_with("+") { :red } else if cell.starts_with("-") { :green } else { :usual }
}
