// These tests run whole copies of the program on one simulated machine, and look at what they save.
import json { Json }
import extra/tui
import server/scenarios { HostProcess, main_host, read_file, start_command, wait, write_file }
import ./logbook { Line, Logbook }
import ./main

fn start_trainer() -> HostProcess {
  trainer = start_command("", has_terminal: true)
  wait(100ms)
  trainer
}

fn screen(trainer: HostProcess) -> Text {
  var pane = tui.Pane.new(80, 24, 0)
  _ = pane.push(trainer.terminal_output().bytes)
  pane.frame(0).text()
}

// Starts a touch in each trainer, and rings row 1 of Plain Bob Minor cleanly on the 2.
fn ring_one_clean_row(trainers: [HostProcess]) {
  for trainer in trainers { trainer.type_text("\r") }
  wait(5400ms)
  for trainer in trainers { trainer.type_text("j") }
  wait(100ms)
}

fn ring_and_stand(trainers: [HostProcess]) {
  ring_one_clean_row(trainers)
  for trainer in trainers { trainer.type_text("\x1b") }
  wait(1s)
}

const state_setting = "XDG_STATE_HOME=state"
const state_path = "state/ropesight/logbook.json"

data Contents is Json { logbook: Logbook }

// Each clean try fades the row by one, so this counts the touches that were saved.
fn saved_tries() -> Int {
  text = read_file(state_path) else return 0
  line = Line { stage: 6, notation: "x16x16x16x16x16x12", bell: 1 }
  json.decode<Contents>(text).logbook.progress(line).fade(1)
}

test "each touch is saved as it ends, so a kill loses none of them" with scenarios {
  scenarios.run(main.main, autostart: false, settings: [state_setting], () => {
    trainer = start_trainer()
    for count in 1..=2 {
      ring_and_stand([trainer])
      expect saved_tries() == count
    }

    trainer.signal(:kill)
    ring_and_stand([start_trainer()])
    expect saved_tries() == 3
  })
}

test "copies that ring at the same time all keep their touches" with scenarios {
  scenarios.run(main.main, autostart: false, settings: [state_setting], () => {
    trainers = [start_trainer(), start_trainer(), start_trainer()]
    ring_and_stand(trainers)
    for trainer in trainers { trainer.type_text("q") }
    for trainer in trainers { expect trainer.wait_for_exit(1s) == 0 }
    expect saved_tries() == 3
  })
}

test "a touch is saved if she presses Ctrl-C in it" with scenarios {
  scenarios.run(main.main, autostart: false, settings: [state_setting], () => {
    trainer = start_trainer()
    ring_one_clean_row([trainer])
    trainer.type_text("\x03")
    expect trainer.wait_for_exit(1s) == 130 and saved_tries() == 1
  })
}

type Suspension = ctrl_z | space_then_ctrl_z | stop_signal

test "however it's suspended, the band pauses, and no miss is saved" with scenarios {
  (suspension, ringing_on) = (each(Suspension.all), each(0s, 1s, 2s))
  scenarios.run(main.main, autostart: false, settings: [state_setting], () => {
    trainer = start_trainer()
    ring_one_clean_row([trainer])
    wait(ringing_on)
    match suspension {
      :ctrl_z => trainer.type_text("\x1a")
      :space_then_ctrl_z => trainer.type_text(" \x1a")
      :stop_signal => trainer.signal(:stop)
    }

    wait(5s)
    trainer.signal(:cont)
    wait(5s)
    expect screen(trainer).contains("Paused")

    trainer.type_text("\x03")
    expect trainer.wait_for_exit(1s) == 130
    expect read_file(state_path) is some(text) and not text.contains("lost")
  })
}

test "a save that failed is made up after the next touch, or at the end" with scenarios {
  rings_again = each(true, false)
  scenarios.run(main.main, autostart: false, settings: [state_setting], () => {
    trainer = start_trainer()
    main_host().edit_disk((edit disk) => disk.free_bytes = 0)
    ring_and_stand([trainer])
    expect saved_tries() == 0 and screen(trainer).contains("Progress isn't saved")

    main_host().edit_disk((edit disk) => disk.free_bytes = 1_000_000)
    if rings_again {
      ring_and_stand([trainer])
      expect saved_tries() == 2 and not screen(trainer).contains("Progress isn't saved")
    }

    trainer.type_text("q")
    expect trainer.wait_for_exit(1s) == 0 and saved_tries() == if rings_again { 2 } else { 1 }
  })
}

test "a logbook that's damaged while she rings isn't overwritten" with scenarios {
  scenarios.run(main.main, autostart: false, settings: [state_setting], () => {
    trainer = start_trainer()
    write_file(state_path, "shopping list")
    ring_and_stand([trainer])
    trainer.type_text("q")
    expect trainer.wait_for_exit(1s) == 1 and read_file(state_path) == "shopping list"
  })
}

fn type_keys(trainer: HostProcess, keys: Str) -> Text {
  trainer.type_text(keys)
  wait(200ms)
  screen(trainer)
}

// Starts a touch of Plain Bob Minor on the 2, makes a wrong move in row 1, and stops.
fn slip_in_row_1(trainer: HostProcess) {
  trainer.type_text("\r")
  wait(5400ms)
  _ = type_keys(trainer, "l")
  _ = type_keys(trainer, "\x1b")
}

test "the next run has her touch and its drill, and the arrows bring it back" with scenarios {
  scenarios.run(main.main, autostart: false, settings: [state_setting], () => {
    first = start_trainer()
    _ = type_keys(first, "cbbb\r")
    slip_in_row_1(first)
    first.type_text("q")
    expect first.wait_for_exit(1s) == 0

    next = start_trainer()
    opening = screen(next)
    for shown in ["╭ Plain Bob Minor ─", "[2]", "36 changes", "Calling c    b ", "rows 1 to 8"] {
      expect opening.contains(shown)
    }

    plain = type_keys(next, "\x1b[B\x1b[A")
    for shown in ["60 changes", "plain course", "no recent slips"] { expect plain.contains(shown) }
    expect type_keys(next, "c\x1b[A\r") == opening
  })
}

test "copies that ring different touches at the same time keep them apart" with scenarios {
  scenarios.run(main.main, autostart: false, settings: [state_setting], () => {
    trainers = [start_trainer(), start_trainer(), start_trainer()]
    for at, typed in ["b", "s", ""] { _ = type_keys(trainers[at], "c{typed}\r") }
    ring_and_stand(trainers)
    lines = json.decode<Contents>(read_file(state_path) else "").logbook.lines
    expect saved_tries() == 1 and lines.values().map(each => each.fade(1)) == [1, 1, 1]
  })
}

test "a logbook from before there were calls opens at the plain course" with scenarios {
  scenarios.run(main.main, autostart: false, settings: [state_setting], () => {
    line = `{"stage":6,"notation":"x16x16x16x16x16x12","bell":1}`
    write_file(
      state_path,
      `{"logbook":{"lines":[[`
        + line
        + `,{"rows":[[11,{"latest":"clean","previous":"clean","fade":2}],`
        + `[12,{"latest":"lost","fade":0}]]}]],"last_line":`
        + line
        + `,"pace":{"gap":400,"tolerance":"fair"}},"entries_by_run":{"0123456789abcdef":2}}`,
    )
    opening = screen(start_trainer())
    for shown in ["plain course", "60 changes", "[2]", " 1% faded", "rows 9 to 16"] {
      expect opening.contains(shown)
    }
  })
}
