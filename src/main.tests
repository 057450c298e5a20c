// These tests run the real main on a fake terminal. Time is simulated, so waiting takes no time.
import sockets { FakeSignals }
import system { FakeDisk, FakeEnv, FakeLog, FakeStdin, FakeStdout }
import unix { FakeTerminal }

with Env = FakeEnv { vars: Map.of_pairs([("HOME", "home")]), arguments: [] },
  Fs, Disk, FileInfo, FileControl = FakeDisk.new(),
  Log = FakeLog.new(),
  Signals = FakeSignals.new(),
  Stdin = FakeStdin { input: [], stays_open: true },
  Stdout, Console = FakeStdout.new(),
  Terminal = FakeTerminal.new()

test "q quits, and the terminal is put back" {
  // If the q were lost, the program would rightly keep running.
  run_as_written()
  Stdin.after(2s, "q")
  expect main() == 0 and Terminal.mode is :normal
  expect Stdout.out.contains("Ropesight")
}

test "Ctrl-C isn't a success" {
  run_as_written()
  Stdin.after(1s, "\x03")
  expect main() == 130
}

test "the terminal is put back after SIGTERM" {
  run_as_written()  // If the signal were lost, the program would rightly keep running.
  Signals.after(1s, :term)
  _ = main()
  expect Terminal.mode is :normal and Signals.exit_signal == :term
}

test "it says so if there's no terminal" {
  Terminal.attached = false
  expect main() == 1 and Log.lines.any(line => line.contains("can't use the terminal"))
}

const saved_path = "home/.local/state/ropesight/logbook.json"

// Starts a go after 1 s, and holds her place at 7 s, which is wrong for any bell in row 1 here.
fn ring_one_wrong_row(choices: Str = "") {
  run_as_written()
  Stdin.after(1s, "{choices}\r")
  Stdin.after(7s, "k")
}

test "the next run has her method, bell, pace and slips" {
  ring_one_wrong_row("nx14x36\r\x1b[D-")
  Stdin.after(7500ms, "\x1b")
  Stdin.after(8s, "q")
  expect main() == 0

  next = App.new(LogbookFile.for_this_user().load())
  expect next.listing().name == "6 bells: x14x36" and next.bell == 0 and next.pace.gap == 425
  expect next.next_drill()?.first == 1
}

test "a go that's cut short by a signal is saved" {
  ring_one_wrong_row()
  Signals.after(7100ms, each(:term, :hup))
  _ = main()
  expect App.new(LogbookFile.for_this_user().load()).next_drill()?.first == 1
}

test "a save that fails is reported on the screen and at the end" {
  Fs.free_bytes = 0
  ring_one_wrong_row()
  Stdin.after(7500ms, "\x1b")
  Stdin.after(8s, "q")
  expect main() == 1 and Stdout.out.contains("Progress isn't saved")
  expect Log.lines.any(line => line.contains("progress wasn't saved"))
}

test "it won't start on a damaged logbook, and says where that is" {
  run_as_written()
  Fs.files[saved_path] = copy "shopping list".bytes
  expect main() == 1 and Log.lines.any(line => line.contains(saved_path))
  expect Fs.files[saved_path] == "shopping list"
}

test "it won't start with nowhere to keep a logbook" {
  Env.vars.clear()
  expect main() == 2 and Log.lines.any(line => line.contains("HOME"))
}
