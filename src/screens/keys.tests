// Moving between the pages, and finding a row.
import extra/term_ui as ui
import ../app { App }
import ../fixture { replacing }
import ../ledger { Ledger }
import ../load { load }
import ../view { down, escape, frame_after, left, render, right, screen_after }

// Moving

test "the right arrow goes down a page, and the left one goes back" {
  keys = "{right}{down}{right}"
  screen = screen_after(keys, fixture.sample())
  expect screen.starts_with("Hanna Müller › 2026 › Water\n")
  expect screen.lines()
      .last_items(3)
      .map(line => line.words().list())
      .map(words => "{words[0]} {words[words.size - 1]}")
    == ["W-8206 94.18", "W-8619 113.99", "Total 208.17"]
  expect screen_after("{keys}{left}{left}", fixture.sample()).starts_with("Households 2026\n")
}

test "going back returns to the row that was opened" {
  frame = frame_after("{down}{down}\r{down}\r\x7f{escape}")
  expect ui.highlighted_text(frame).contains("Müller")
}

test "there's no going back from the first page" { expect screen_after(escape) == screen_after("") }

test "an invoice leads on to the charge and the bill of anyone who shared it" {
  expect screen_after("i\r{down}{down}\r")
    .contains("Apartment 1B was empty 2026-04-01 – 2026-05-31")
  expect screen_after("i\r{down}{down}b").starts_with("The cooperative › 2026\n")
  expect screen_after("i\rbh") == screen_after("")
}

test "changing the year keeps the selection, and stops at the first year and the last" {
  expect screen_after("{down}p\r").starts_with("Levi › 2025")
  expect screen_after("ppnn") == screen_after("")
}

test "the year of an invoice goes along to the bills that it leads to" {
  expect screen_after("ip\rb").starts_with("Müller › 2025")
}

test "no keys on a screen of any size lose the selection" (
  choices: List<u8>,
  columns: u8,
  rows: u8,
) {
  var app = App(Ledger(load(fixture.files()))), session = ui.Session.new((Int(columns), Int(rows)))
  _ = render(edit session, edit app)
  for choice in choices.first_items(60) {
    events = session.active_events().filter(event => event is not :key(:char('q'), _))
    session.send_event(events[choice % events.size])
    _ = render(edit session, edit app)
    expect app.visit.selected < max(app.visit.shown.value.size, 1)
  }
}

// Finding

test "a household is found by its name, member number or apartment" {
  query = each("muller", "MÜL", "101", "1a", "1A mü")
  expect screen_after("/{query}\r").starts_with("Müller › 2026")
}

test "an invoice is found by its supplier" {
  expect screen_after("i/waterworks\r").starts_with("Invoices 2026 › Water › W-26")
}

test "a name is found without its accents, even those that are a part of the letter" {
  (name, query) = each(
    ("Søren", "soren"),
    ("Łukasz", "lukasz"),
    ("Yılmaz", "YILMAZ"),
    ("Đặng", "dang"),
    ("O’Brien", "o'brien"),
  )
  files = replacing(fixture.files(), :moves, "Levi", name)
  expect screen_after("/{query}\r", files).starts_with("{name} › 2026")
}

test "a name's vowels aren't taken for accents" {
  with_kang = replacing(fixture.files(), :moves, "Levi", "강문석")
  files = replacing(with_kang, :moves, "Chen", "김민수")
  expect screen_after("/김민수\r", files).starts_with("김민수 › 2026")
}

test "a search hides the other rows, and the total that includes them" {
  expect screen_after("/1b") == """
    Households 2026
    Household        Member  Apartment       2025      2026     Change
    Chen             103     1B                 –  1,152.57  +1,152.57
    Okafor           102     1B          1,500.00    454.73  -1,045.27
    2 of 5 found
    """
}

test "a search keeps the pieces' titles, and hides their totals" {
  expect screen_after("pi/l-2\r/haddad", fixture.with_lift_credit()).ends_with("""
    Piece 1, 50% equally
    The Haddads       3B   1 Mar–31 Mar          31  16.6667%    -8.33
    Piece 2, 50% by floor area among lift
    The Haddads       3B   1 Mar–31 Mar    2,821.00  33.0009%   -16.50
    2 of 10 found
    """)
}

test "the arrows choose among the rows that were found" {
  expect screen_after("/1b{down}\r").starts_with("Okafor › 2026")
}

test "after a search, every row is back and the one that was found is selected" {
  keys = "/1b{down}{each("", "\r")}{escape}"
  expect screen_after(keys) == screen_after("")
  expect ui.highlighted_text(frame_after(keys)).contains("Okafor")
}

test "letters in a search aren't commands, and there's nothing to open if nothing is found" {
  expect screen_after("/qih\r").ends_with("0 of 5 found")
}
