// What the screen shows, and what each key does.
import extra/term_ui as ui
import extra/tui { Run, Style }
import ./app { App, Move }
import ./grid { Grid, gap }
import ./page { Step, Table }

const title_style = Style { color: :cyan, bold: true }
const strong = Style { bold: true }

const step_label_width = 16

// This is enough for the title, the help, and a table that shows three rows at a time.
const min_rows_without_notes = 11

// A list that scrolls takes a column for its scrollbar.
const scrollbar_width = 1

// This runs again after every key, so the state changes only inside a handler.
pub fn show(edit app: App) {
  page = copy app.visit.page
  ui.with_size((_, screen_rows) => ui.column(height: :fill, padding: (1, 0), () => {
    ui.label(page.path.join(" › "), style: title_style)
    ui.separator()
    if not page.notes.is_empty() {
      show_notes(page.notes, room_for_notes(page.notes_can_grow, screen_rows))
    }

    // Each page scrolls by itself.
    ui.component("{app.visit.place}", () => match page.body {
      :table(table) => show_table(edit app, table)
      :steps(steps) => show_steps(steps)
    })

    if app.visit.query is none { handle_keys(edit app) } else { show_search(edit app) }
  }))
}

fn show_search(edit app: App) {
  var query: Text = copy app.visit.query else "", is_submitted = false
  ui.row(gap: 1, () => {
    ui.label("Find:", style: title_style)
    is_submitted = ui.text_input("query", edit query, placeholder: "a name or a number")
  })

  ui.autofocus("query")
  if app.visit.query != query { app.search(query) }
  if is_submitted { app.go(:open) }
  if ui.is_pressed(:escape) { app.end_search() }
  show_help([("enter", "open"), ("escape", "stop finding")])
}

fn handle_keys(edit app: App) {
  offer(edit app, :open, :enter, "open")
  offer(edit app, :open, :right)
  if app.can_go_back() and is_back_pressed() { app.go_back() }
  if app.visit.page.body is :table(_) and ui.is_pressed(:char('/'), help: "find") { app.search("") }
  offer(edit app, :to_sharers, :char('s'), "who shared")
  offer(edit app, :to_bill, :char('b'), "bill")
  offer(edit app, :to_earlier_year, :char('p'), "earlier")
  offer(edit app, :to_later_year, :char('n'), "later")
  offer(edit app, :to_households, :char('h'))
  offer(edit app, :to_invoices, :char('i'))
  if ui.is_pressed(:char('q')) { ui.quit() }

  // The keys that are the same on every page have a line of their own, so that the help fits.
  ui.key_help()
  show_help([("h", "households"), ("i", "invoices"), ("q", "quit")])
}

// The key works, and is listed in the help, only while the move leads somewhere.
fn offer(edit app: App, move: Move, key: tui.Key, help: Str = "") {
  if app.destination(move) is not none and ui.is_pressed(key, help: help) { app.go(move) }
}

fn show_help(keys: [(Str, Str)]) {
  ui.row(
    gap: 2,
    () => for (key, help) in keys {
      ui.styled_text(
        [Run { text: key, style: strong }, Run { text: " {help}", style: ui.theme().muted }],
        wraps: false,
      )
    },
  )
}

fn is_back_pressed() -> Bool {
  ui.is_pressed(:escape, help: "back") or ui.is_pressed(:left) or ui.is_pressed(:backspace)
}

// However long the notes are, they leave room for the figures. Those that can grow can have all but
// a few rows.
fn room_for_notes(can_grow: Bool, screen_rows: Size) -> Size {
  usual = screen_rows / 3
  if can_grow { max(usual, screen_rows - min_rows_without_notes) } else { usual }
}

fn show_notes(notes: [Text], room: Size) {
  ui.column(height: :at_most(room), () => for note in notes { ui.text(note) })
  ui.label("")
}

fn show_table(edit app: App, table: Table) {
  ui.with_size((width, height) => {
    grid = table.grid.narrowed(width - scrollbar_width)
    show_row(grid, grid.columns.map(column => column.title), Style { underline: true })

    // The totals come right under the rows, unless those fill the screen.
    shown = copy app.visit.shown
    list_height = min(shown.value.size, max(height - 3, 1))
    selected = ui.list(
      "rows",
      shown.value.size,
      app.visit.selected,
      takes_focus: false,
      height: :fixed(list_height),
      at => show_row(grid, table.rows[shown.value[at]].cells, Style {}),
    )
    app.select(selected)

    // A total under only some of its rows wouldn't add up.
    if shown.value.size == table.rows.size {
      show_row(grid, table.totals, strong)
    } else {
      ui.label("{shown.value.size} of {table.rows.size} found", style: ui.theme().muted)
    }
  })
}

fn show_steps(steps: [Step]) {
  ui.scroll(
    "steps",
    () => for at, step in steps {
      ui.row(style: Style { bold: at == steps.size - 1 }, () => {
        ui.label(step.label, style: Style { color: :cyan }, width: :fixed(step_label_width))
        ui.text(step.text, width: :fill)
      })
    },
  )
}

fn show_row(grid: Grid, cells: [Text], style: Style) {
  var runs = List<Run>()
  for at in grid.shown {
    cell = cells[at]
    if not runs.is_empty() { runs.push(Run { text: gap, style }) }
    color = if grid.columns[at].content is :change { change_color(cell) } else { style.color }
    runs.push(Run { text: grid.cell(at, cell), style: Style { ..style, color } })
  }

  ui.styled_text(runs, wraps: false)
}

fn change_color(cell: Str) -> tui.Color {
  if cell.starts_with("+") { :red } else if cell.starts_with("-") { :green } else { :usual }
}
