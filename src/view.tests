// A Session runs the view with no terminal.
import ./fixture
import ./ledger { Ledger }
import ./load { Files, load }

fn render(edit session: ui.Session, edit app: App) -> tui.Frame {
  session.render((edit provider) => with ui.View = edit provider { show(edit app) })
}

fn frame_after(keys: Str, files: Files = fixture.files()) -> tui.Frame {
  var app = App(Ledger(load(files))), session = ui.Session.new((80, 24))
  _ = render(edit session, edit app)
  session.send_keys(keys, uses_alt: false)
  render(edit session, edit app)
}

// Returns what's on the screen after these keys, without its rule, its blank lines and its help.
fn screen_after(keys: Str, files: Files = fixture.files()) -> Text {
  lines = frame_after(keys, files).text().lines().map(line => Text(line.trim()))
  lines
    .filter(line => not (line.is_empty() or line.starts_with("─") or line.contains("quit")))
    .join("\n")
}

test "it starts with every household's bill for the latest year" {
  expect screen_after("") == """
    Households 2026
    Household        Member  Apartment       2025      2026     Change
    Chen             103     1B                 –  1,152.57  +1,152.57
    Levi             104     2A          1,700.00  2,155.83    +455.83
    Müller           101     1A          1,100.00  1,408.34    +308.34
    Okafor           102     1B          1,500.00    454.73  -1,045.27
    The cooperative          empty ones         –    328.53    +328.53
    Total                                4,300.00  5,500.00  +1,200.00
    """
}
