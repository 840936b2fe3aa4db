// These tests run the real main on a fake terminal. Time is simulated, so waiting takes no time.
import sockets { FakeSignals }
import system { FakeDisk, FakeEnv, FakeLog, FakeStdin, FakeStdout }
import unix { FakeTerminal }
import ./fixture

fn disk_with_books() -> FakeDisk {
  files = fixture.files()
  var disk = FakeDisk.new()
  disk.files["books/apartments.csv"] = copy files.apartments.bytes
  disk.files["books/moves.csv"] = copy files.moves.bytes
  disk.files["books/readings.csv"] = copy files.readings.bytes
  disk.files["books/rules.csv"] = copy files.rules.bytes
  disk.files["books/invoices.csv"] = copy files.invoices.bytes
  disk
}

with Env = FakeEnv { vars: Map(), arguments: ["books"] },
  Fs, Disk = disk_with_books(),
  Log = FakeLog.new(),
  Signals = FakeSignals.new(),
  Stdin = FakeStdin { input: [], stays_open: true },
  Stdout, Console = FakeStdout.new(),
  Terminal = FakeTerminal.new()

test "q quits, and the terminal is put back" {
  // If the q were lost, the program would rightly keep running.
  run_as_written()
  Stdin.after(2s, "q")
  expect main() == 0 and Terminal.mode is :normal
  expect Stdout.out.contains("Okafor")
}

test "Esc and a key that comes right after it both count" {
  run_as_written()
  Stdin.after(1s, "/")
  Stdin.after(2s, "\x1bq")  // The q only quits if the Esc has ended the search.
  Stdin.after(3s, "\x03")
  expect main() == 0
}

test "Ctrl-C isn't a success" {
  run_as_written()
  Stdin.after(1s, "\x03")
  expect main() == 130
}

test "the terminal is put back after SIGTERM" {
  run_as_written()  // If the signal were lost, the program would rightly keep running.
  Signals.after(1s, :term)
  _ = main()
  expect Terminal.mode is :normal and Signals.exit_signal == :term
}

test "it says so if there's no terminal" {
  Terminal.attached = false
  expect main() == 1 and Log.lines.any(line => line.contains("can't use the terminal"))
}

test "a file that's missing is named" {
  _ = Fs.files.swap_remove("books/moves.csv")
  expect main() == 1 and Log.lines.any(line => line.contains("moves.csv"))
}

test "a file in another encoding is refused, with advice" {
  Fs.files["books/moves.csv"].push(0xfc)
  expect main() == 1 and Log.lines.any(line => line.contains("Save it as CSV UTF-8"))
}

test "no bill is shown while the records have a problem" {
  Fs.files["books/moves.csv"].extend("105,Park,1A,2026-01-01,")
  expect main() == 1 and Stdout.out.is_empty()
  expect Log.lines == ["moves.csv, line 6: Müller still has apartment 1A on 2026-01-01"]
}
