// The helpers for the tests in screens/. A Session runs the view with no terminal.
import ./fixture
import ./ledger { Ledger }
import ./load { Files, load }

pub const down = "\x1b[B"
pub const up = "\x1b[A"
pub const left = "\x1b[D"
pub const right = "\x1b[C"
pub const escape = "\x1b"

pub fn render(edit session: ui.Session, edit app: App) -> tui.Frame {
  session.render((edit provider) => with ui.View = edit provider { show(edit app) })
}

pub fn frame_after(keys: Str, files: Files = fixture.files(), columns: Int = 80) -> tui.Frame {
  var app = App(Ledger(load(files))), session = ui.Session.new((columns, 24))
  _ = render(edit session, edit app)
  session.send_keys(keys, uses_alt: false)
  render(edit session, edit app)
}

// Returns what's on the screen after these keys, without its rule, its blank lines and its help.
pub fn screen_after(keys: Str, files: Files = fixture.files(), columns: Int = 80) -> Text {
  lines = frame_after(keys, files, columns).text().lines().map(line => Text(line.trim()))
  lines[..lines.size - 2]
    .filter(line => not line.is_empty() and not line.starts_with("─"))
    .join("\n")
}

// The figures in the last row of the table that these keys lead to.
pub fn totals_after(keys: Str, files: Files) -> Text {
  row = screen_after(keys, files).lines().map(line => Text(line)).last() else panic("it's blank")
  row.trim_prefix("Total").words().list().join(" ")
}

// The screen's words, wherever its lines happen to break.
pub fn words_after(keys: Str, files: Files) -> Text {
  screen_after(keys, files).words().list().join(" ")
}
