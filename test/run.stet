// Types into the built program, PROGRAM, on a terminal of its own, and checks what it draws. It
// runs once on the sample, and then on a cooperative with five million shares: without bylaws, with
// them, and with invoices for single apartments too.
import exec
import io
import net
import settings
import tasks
import extra/tui

const sample = embed "../sample/"

// Plays the program's output on `screen`, which is a terminal emulator, until that shows `text`.
fn wait_for(terminal: net.Conn, edit screen: tui.Pane, text: Str) {
  while not screen.frame(0).text().contains(text) {
    output = tasks.limit_waits(60s, () => terminal.next()) catch _ { none }
    _ = screen.push(output else panic("it didn't show {text}, but {screen.frame(0).text()}"))
  }
}

// Each step has some keys, and a text that they should bring to the screen.
fn explore(folder: Str, steps: [(Str, Str)]) {
  program = settings.program("PROGRAM") else panic("PROGRAM isn't set")
  options = exec.Start {
    input: :terminal,
    output: :terminal,
    rows: 24,
    columns: 80,
    input_permit: exec.any_input(),
  }

  :started(child) =
    exec.start("{program} {exec.any_argument(folder)}", options) else panic("it didn't start")
  terminal = Exec.stream(child, :input) else panic("it has no terminal")
  var screen = tui.Pane.new(80, 24, 0)
  wait_for(terminal, edit screen, "Households 2026")
  for (keys, text) in steps {
    terminal.add(keys.bytes)
    wait_for(terminal, edit screen, text)
  }

  terminal.add("q".bytes)

  // Read to the end, since it can't end while the terminal's buffer is full.
  while tasks.limit_waits(60s, () => terminal.next()) is not none {}
  if not exec.wait_for_end(child) is :exited(0) { panic("it didn't end cleanly") }
}

// Writes 1,000 apartments, 1,000 invoices of 1,234.56 for each of five years, and a lease that
// comes to 1.00 a day for ten.
fn save_large_cooperative() {
  var apartments = "apartment,area\n", readings = "apartment,meter,date,reading\n"
  var moves = "member,name,apartment,moved_in,moved_out\n"
  for id in 0..1000 {
    apartments.add("A{id},{30 + id % 90}.25\n")
    moved_out = if id % 5 == 0 { "2026-03-15" } else { "" }
    moves.add("{id},Family {id},A{id},2000-01-01,{moved_out}\n")
    if id % 5 == 0 {
      readings.add("A{id},water,{moved_out},{2025 * (1 + id % 7)}.5\n")
    }

    for year in 2021..=2026 {
      readings.add("A{id},water,{year}-12-31,{year * (1 + id % 7)}\n")
    }
  }

  var invoices = "invoice,supplier,category,from,to,amount\n"
  categories = ["Heating", "Cleaning", "Water"]
  for id in 0..5000 {
    year = 2022 + id / 1000
    invoices.add("{id},Supplier,{categories[id % 3]},{year}-01-01,{year}-12-31,1234.56\n")
  }

  invoices.add("lease,Supplier,Heating,2022-01-01,2031-12-31,3652.00\n")
  io.make_folders("large")
  io.save("large/apartments.csv", apartments)
  io.save("large/moves.csv", moves)
  io.save("large/readings.csv", readings)
  io.save("large/rules.csv", "category,shared_by\nHeating,area\nCleaning,equal\nWater,water\n")
  io.save("large/invoices.csv", invoices)
}

// From 2026, Heating has three pieces, and one of them spares every tenth apartment.
fn add_bylaws_to_large_cooperative() {
  var apartments = "apartment,area,groups\n"
  for id in 0..1000 {
    apartments.add("A{id},{30 + id % 90}.25,{if id % 10 == 1 { "" } else { "lift" }}\n")
  }

  io.save("large/apartments.csv", apartments)
  io.save(
    "large/rules.csv",
    """
      category,shared_by,percent,among,from_year
      Heating,area,,,
      Cleaning,equal,,,
      Water,water,,,
      Heating,area,30,,2026
      Heating,equal,20,lift,2026
      Heating,area,50,lift,2026
      """,
  )
}

// In each of the five years, each apartment is charged 10.00 for three days around a move.
fn add_charges_to_large_cooperative() {
  rows = io.read_text("large/invoices.csv").lines().map(row => Text(row))
  var invoices = "{rows[0]},apartment\n" + rows[1..].map(row => "{row},\n").join("")
  for id in 0..5000 {
    year = 2022 + id / 1000
    invoices.add("K{id},Locks,Water,{year}-03-14,{year}-03-16,10.00,a{id % 1000}\n")
  }

  io.save("large/invoices.csv", invoices)
}

fn main() {
  io.make_folders("sample")
  for (name, contents) in sample { io.save("sample/{name}", contents) }
  explore("sample", [
    ("/okafor\r", "Up 708.48 on 2025, led by Water"),
    ("\x1b[B\r", "W-8619"),
    ("\r", "1,139.74 × 93.564 / 278.125 = 383.419805…"),
    ("s", "100.0000%  1,139.74"),
  ])

  save_large_cooperative()
  explore("large", [
    ("", "1,234,925.00  1,234,925.00"),
    ("/cooperative\r\r", "The cooperative › 2026 › Heating"),
    ("s", "100.0000%  1,234.56"),
    ("i/lease\rnn", "The 2028 part, 1 Jan–31 Dec, has 366 of the 3,652 days"),
  ])

  add_bylaws_to_large_cooperative()
  explore("large", [
    ("", "1,234,925.00  1,234,925.00"),
    ("/cooperative\r\r", "In 2025 it was shared by floor area."),
    ("i/4002\r", "Pieces: 370.37; 246.91; 617.28."),
    ("\x1b[F", "Piece 3, 50% by floor area among lift: 617.28"),
  ])

  add_charges_to_large_cooperative()
  explore("large", [
    ("", "1,244,925.00  1,244,925.00"),
    ("/cooperative\r", "by water used + apartment alone"),
    ("/water\r", "Charges to the apartment alone went from 0.00 to 666.00"),
    ("\x1b[F", "Charged to apartment A995 alone"),
    ("s", "10.00 for 2026-03-14 – 2026-03-16, charged to apartment A995 alone"),
  ])
}
