// These tests run whole copies of the program on one simulated machine, and look at what they save.
import json { Json }
import extra/tui
import server/scenarios { HostProcess, main_host, read_file, start_command, wait, write_file }
import ./app { App }
import ./line { Line }
import ./logbook { Logbook }
import ./main
import ./progress { History, Outcome }

fn start_trainer() -> HostProcess {
  trainer = start_command("", has_terminal: true)
  wait(100ms)
  trainer
}

fn screen(trainer: HostProcess) -> Text {
  var pane = tui.Pane.new(80, 24, 0)
  _ = pane.push(trainer.terminal_output().bytes)
  pane.frame(0).text()
}

// Starts a go in each trainer, and rings row 1 of Plain Bob Minor cleanly on the 2.
fn ring_one_clean_row(trainers: [HostProcess]) {
  for trainer in trainers { trainer.type_text("\r") }
  wait(5400ms)
  for trainer in trainers { trainer.type_text("j") }
  wait(100ms)
}

fn ring_and_stand(trainers: [HostProcess]) {
  ring_one_clean_row(trainers)
  for trainer in trainers { trainer.type_text("\x1b") }
  wait(1s)
}

const state_setting = "XDG_STATE_HOME=state"
const state_path = "state/ropesight/logbook.json"

data Contents is Json { logbook: Logbook }

// Each clean try fades the row by one, so this counts the goes that were saved.
fn saved_tries() -> Int {
  text = read_file(state_path) else return 0
  line = Line { stage: 6, notation: "x16x16x16x16x16x12", bell: 1 }
  json.decode<Contents>(text).logbook.progress(line).fade(1)
}

test "each go is saved as it ends, so a kill loses none of them" with scenarios {
  scenarios.run(main.main, autostart: false, settings: [state_setting], () => {
    trainer = start_trainer()
    for count in 1..=2 {
      ring_and_stand([trainer])
      expect saved_tries() == count
    }

    trainer.signal(:kill)
    ring_and_stand([start_trainer()])
    expect saved_tries() == 3
  })
}

test "a course that she only watches gives no drill, and writes no logbook" with scenarios {
  scenarios.run(main.main, autostart: false, settings: [state_setting], () => {
    trainer = start_trainer()
    _ = type_keys(trainer, "n\x1b[B\x1b[Bx14\r\r")
    wait(20s)
    results = screen(trainer)
    expect results.contains("8 missed") and results.contains("You didn't strike.")
    expect not results.contains("drill")
    trainer.type_text("q")
    expect trainer.wait_for_exit(1s) == 0 and read_file(state_path) is none
  })
}

test "copies that ring at the same time all keep their goes" with scenarios {
  scenarios.run(main.main, autostart: false, settings: [state_setting], () => {
    trainers = [start_trainer(), start_trainer(), start_trainer()]
    ring_and_stand(trainers)
    for trainer in trainers { trainer.type_text("q") }
    for trainer in trainers { expect trainer.wait_for_exit(1s) == 0 }
    expect saved_tries() == 3
  })
}

test "a go is saved if she presses Ctrl-C in it" with scenarios {
  scenarios.run(main.main, autostart: false, settings: [state_setting], () => {
    trainer = start_trainer()
    ring_one_clean_row([trainer])
    trainer.type_text("\x03")
    expect trainer.wait_for_exit(1s) == 130 and saved_tries() == 1
  })
}

type Suspension = ctrl_z | space_then_ctrl_z | stop_signal

test "however it's suspended, the band pauses, and no miss is saved" with scenarios {
  (suspension, ringing_on) = (each(Suspension.all), each(0s, 1s, 2s))
  scenarios.run(main.main, autostart: false, settings: [state_setting], () => {
    trainer = start_trainer()
    ring_one_clean_row([trainer])
    wait(ringing_on)
    match suspension {
      :ctrl_z => trainer.type_text("\x1a")
      :space_then_ctrl_z => trainer.type_text(" \x1a")
      :stop_signal => trainer.signal(:stop)
    }

    wait(5s)
    trainer.signal(:cont)
    wait(5s)
    expect screen(trainer).contains("Paused")

    trainer.type_text("\x03")
    expect trainer.wait_for_exit(1s) == 130
    expect read_file(state_path) is some(text) and not text.contains("lost")
  })
}

test "a save that failed is made up after the next go, or at the end" with scenarios {
  rings_again = each(true, false)
  scenarios.run(main.main, autostart: false, settings: [state_setting], () => {
    trainer = start_trainer()
    main_host().edit_disk((edit disk) => disk.free_bytes = 0)
    ring_and_stand([trainer])
    expect saved_tries() == 0 and screen(trainer).contains("Progress isn't saved")

    main_host().edit_disk((edit disk) => disk.free_bytes = 1_000_000)
    if rings_again {
      ring_and_stand([trainer])
      expect saved_tries() == 2 and not screen(trainer).contains("Progress isn't saved")
    }

    trainer.type_text("q")
    expect trainer.wait_for_exit(1s) == 0 and saved_tries() == if rings_again { 2 } else { 1 }
  })
}

test "a logbook that's damaged while she rings isn't overwritten" with scenarios {
  scenarios.run(main.main, autostart: false, settings: [state_setting], () => {
    trainer = start_trainer()
    write_file(state_path, "shopping list")
    ring_and_stand([trainer])
    trainer.type_text("q")
    expect trainer.wait_for_exit(1s) == 1 and read_file(state_path) == "shopping list"
  })
}

fn type_keys(trainer: HostProcess, keys: Str) -> Text {
  trainer.type_text(keys)
  wait(200ms)
  screen(trainer)
}

// Starts a go of Plain Bob Minor on the 2, makes a wrong move in row 1, and stops.
fn slip_in_row_1(trainer: HostProcess) {
  trainer.type_text("\r")
  wait(5400ms)
  _ = type_keys(trainer, "l")
  _ = type_keys(trainer, "\x1b")
}

test "the next run has her touch and its drill, and the arrows bring it back" with scenarios {
  scenarios.run(main.main, autostart: false, settings: [state_setting], () => {
    first = start_trainer()
    _ = type_keys(first, "cbbb\r")
    slip_in_row_1(first)
    first.type_text("q")
    expect first.wait_for_exit(1s) == 0

    next = start_trainer()
    opening = screen(next)
    for shown in ["╭ Plain Bob Minor ─", "[2]", "36 changes", "Calling c    b ", "rows 1 to 8"] {
      expect opening.contains(shown)
    }

    plain = type_keys(next, "\x1b[B\x1b[A")
    for shown in ["60 changes", "plain course", "no recent slips"] { expect plain.contains(shown) }
    expect type_keys(next, "c\x1b[A\r") == opening
  })
}

test "copies that ring different touches at the same time keep them apart" with scenarios {
  scenarios.run(main.main, autostart: false, settings: [state_setting], () => {
    trainers = [start_trainer(), start_trainer(), start_trainer()]
    for at, typed in ["b", "s", ""] { _ = type_keys(trainers[at], "c{typed}\r") }
    ring_and_stand(trainers)
    lines = json.decode<Contents>(read_file(state_path) else "").logbook.lines
    expect saved_tries() == 1 and lines.values().map(each => each.fade(1)) == [1, 1, 1]
  })
}

test "a logbook from before there were calls opens at the plain course" with scenarios {
  scenarios.run(main.main, autostart: false, settings: [state_setting], () => {
    line = `{"stage":6,"notation":"x16x16x16x16x16x12","bell":1}`
    write_file(
      state_path,
      `{"logbook":{"lines":[[`
        + line
        + `,{"rows":[[11,{"latest":"clean","previous":"clean","fade":2}],`
        + `[12,{"latest":"lost","fade":0}]]}]],"last_line":`
        + line
        + `,"pace":{"gap":400,"tolerance":"fair"}},"entries_by_run":{"0123456789abcdef":2}}`,
    )
    opening = screen(start_trainer())
    for shown in ["plain course", "60 changes", "[2]", " 1% faded", "rows 9 to 16"] {
      expect opening.contains(shown)
    }
  })
}

// The keys for rows 1 to 8 of Plain Bob Minor on the 2, with her place in each.
const first_strikes: List<(Text, Int)> = [
  ("j", 0),
  ("k", 0),
  ("l", 1),
  ("l", 2),
  ("l", 3),
  ("l", 4),
  ("l", 5),
  ("k", 5),
]

// Rings those rows cleanly, but for those given, stops promptly and goes back to the first screen.
fn have_a_go(trainer: HostProcess, late: Int? = none, wrong: Int? = none) {
  trainer.type_text("\r")
  var elapsed = 0
  for at, (key, place) in first_strikes {
    beat = 5400 + 400 * (6 * at + at / 2 + place) + if late == at + 1 { 250 } else { 0 }
    wait(Duration.from_ms(beat - elapsed))
    elapsed = beat
    trainer.type_text(if wrong == at + 1 { "j" } else { key })
  }

  for _ in 0..2 { _ = type_keys(trainer, "\x1b") }
}

fn saved_logbook() -> Logbook { json.decode<Contents>(read_file(state_path) else "").logbook }

// The guide in rows 1 to 8 of the touch that the next run would start with.
fn saved_guide() -> List<Int> {
  guide = App.new(saved_logbook()).guide()
  List.filled_by(8, at => guide.fade(at + 1))
}

test "her first tries in a touch are the same when she quits and starts again" with scenarios {
  scenarios.run(main.main, autostart: false, settings: [state_setting], () => {
    first = start_trainer()
    have_a_go(first)
    _ = type_keys(first, "cpbp\r")
    have_a_go(first, late: 3, wrong: 5)
    before = screen(first)
    first.type_text("q")
    expect first.wait_for_exit(1s) == 0 and saved_guide() == [2, 2, 1, 2, 0, 2, 2, 2]

    next = start_trainer()
    expect screen(next) == before and before.contains(" 6% faded")
    plain = type_keys(next, "c\r")
    expect plain.contains(" 4% faded") and plain.contains("no recent slips")
  })
}

test "another copy's plain course doesn't change a first try that's saved late" with scenarios {
  scenarios.run(main.main, autostart: false, settings: [state_setting], () => {
    first = start_trainer()
    have_a_go(first)
    _ = type_keys(first, "cpbp\r")
    main_host().edit_disk((edit disk) => disk.free_bytes = 0)
    have_a_go(first)
    expect screen(first).contains("Progress isn't saved")

    main_host().edit_disk((edit disk) => disk.free_bytes = 1_000_000)
    have_a_go(start_trainer(), wrong: 5)
    expect saved_guide() == [2, 2, 2, 2, 0, 2, 2, 2]
    first.type_text("q")
    expect first.wait_for_exit(1s) == 0 and saved_guide() == [2, 2, 2, 2, 2, 2, 2, 2]
  })
}

test "copies that try a row of a touch at the same time get its credit once" with scenarios {
  scenarios.run(main.main, autostart: false, settings: [state_setting], () => {
    ring_and_stand([start_trainer()])
    trainers = [start_trainer(), start_trainer()]
    for trainer in trainers { _ = type_keys(trainer, "cpbp\r") }
    for trainer in trainers { trainer.type_text("\r") }
    wait(5650ms)
    for trainer in trainers { trainer.type_text("j") }
    wait(100ms)
    for trainer in trainers { trainer.type_text("\x1b") }
    wait(1s)
    expect App.new(saved_logbook()).progress().rows[1]
      == History { latest: :mistimed, previous: :mistimed, fade: 1 }
  })
}

// This is as the program saved it, after three clean goes in the plain course and one at pbp.
test "a touch keeps the guide that it had before touches got credit" with scenarios {
  scenarios.run(main.main, autostart: false, settings: [state_setting], () => {
    line = `{"stage":6,"notation":"x16x16x16x16x16x12","bell":1`
    touch = line + `,"calls":["plain","bob","plain","plain","bob","plain"]}`
    thrice =
      List.filled_by(8, at => "[{at + 1}," + `{"latest":"clean","previous":"clean","fade":3}]`)
    once = List.filled_by(4, at => "[{at + 1}," + `{"latest":"clean","fade":1}]`)
    write_file(
      state_path,
      `{"logbook":{"lines":[[`
        + line
        + `},{"rows":[`
        + thrice.join(",")
        + "]}],"
        + "["
        + touch
        + `,{"rows":[`
        + once.join(",")
        + `]}]],"last_line":`
        + touch
        + `,"pace":{"gap":400,"tolerance":"fair"}},"entries_by_run":{"1c90f56e2957c53f":4}}`,
    )
    trainer = start_trainer()
    expect screen(trainer).contains(" 7% faded") and saved_guide() == [1, 1, 1, 1, 3, 3, 3, 3]
    have_a_go(trainer)
    expect saved_guide() == [2, 2, 2, 2, 3, 3, 3, 3]
    expect type_keys(trainer, "c\r").contains("13% faded")
  })
}

// This is as the program saved it, after rows 1 to 14 of b with a wrong move in row 13.
test "a touch of Grandsire Minor with the wrong calls is kept, but isn't used" with scenarios {
  scenarios.run(main.main, autostart: false, settings: [state_setting], () => {
    line =
      `{"stage":6,"notation":"36.16x16x16x16x16x16","bell":1,"calls":["bob","bob","bob","bob"]}`
    rows = List.filled_by(14, at => {
      "[{at + 1},"
        + if at == 12 { `{"latest":"lost","fade":0}]` } else { `{"latest":"clean","fade":1}]` }
    })

    old_touch = "[" + line + `,{"rows":[` + rows.join(",") + "]}]"
    write_file(
      state_path,
      `{"logbook":{"lines":[`
        + old_touch
        + `],"last_line":`
        + line
        + `,"pace":{"gap":400,"tolerance":"fair"}},"entries_by_run":{"1c90f56e2957c53f":1}}`,
    )
    first = start_trainer()
    for shown in ["╭ 6 bells: 36.16x16x16x16x16x16 ─", "plain course", "[2]"] {
      expect screen(first).contains(shown)
    }

    expect type_keys(first, "c\x1b[A\r").contains("Calling c    plain course")
    bobbed = type_keys(first, "cb\r")
    expect bobbed.contains(" 0% faded") and bobbed.contains("no recent slips")
    ring_and_stand([first])
    first.type_text("q")
    expect first.wait_for_exit(1s) == 0

    next = start_trainer()
    opening = screen(next)
    expect opening.contains("Calling c    b ") and opening.contains("60 changes")
    expect App.new(saved_logbook()).progress().rows.keys() == [1] and saved_guide()[0] == 1
    expect read_file(state_path) is some(text) and text.contains(old_touch)
    _ = type_keys(next, "c\r")
    expect type_keys(next, "c\x1b[A\r") == opening
  })
}

// Rings rows 1 and 2 cleanly, and returns on row 2's beat. Row 3's is 3.2 s later.
fn ring_two_rows() -> HostProcess {
  trainer = start_trainer()
  ring_one_clean_row([trainer])
  wait(2300ms)
  trainer.type_text("k")
  trainer
}

// Her latest try at each row that's been saved.
fn saved_rows() -> List<(Int, Outcome)> {
  App.new(saved_logbook()).progress().rows.map((row, history) => (row, history.latest))
}

test "Esc stops the band, though she strikes just after it" with scenarios {
  (lead_time, key) = (each(10ms, 30ms), each("l", "\x1b[C", "\x1b[B"))
  scenarios.run(main.main, autostart: false, settings: [state_setting], () => {
    trainer = ring_two_rows()
    wait(3200ms - lead_time)
    trainer.type_text("\x1b")
    wait(lead_time)
    expect type_keys(trainer, key).contains("ring it again")
    expect saved_rows() == [(1, :clean), (2, :clean)]
  })
}

test "an arrow isn't taken for Esc" with scenarios {
  scenarios.run(main.main, autostart: false, settings: [state_setting], () => {
    trainer = ring_two_rows()
    wait(3200ms)
    expect type_keys(trainer, each("\x1b[C", "\x1bOC")).contains("Row 3 of 60")
    _ = type_keys(trainer, "\x1b")
    expect saved_rows() == [(1, :clean), (2, :clean), (3, :clean)]
  })
}

test "Space in a hold-up leaves the band paused, until she presses it again" with scenarios {
  carries_on = each(false, true)
  scenarios.run(main.main, autostart: false, settings: [state_setting], () => {
    trainer = ring_two_rows()
    wait(100ms)
    trainer.signal(:stop)
    wait(1s)
    trainer.type_text(" ")
    wait(500ms)
    trainer.signal(:cont)
    wait(12s)
    expect screen(trainer).contains("Paused")
    if carries_on {
      expect not type_keys(trainer, " ").contains("Paused")
      wait(9s)
      expect screen(trainer).contains("Row 3 of 60")
    } else {
      _ = type_keys(trainer, "\x1b")
      expect saved_rows() == [(1, :clean), (2, :clean)]
    }
  })
}

test "Space that's typed ahead doesn't carry on after Ctrl-Z" with scenarios {
  scenarios.run(main.main, autostart: false, settings: [state_setting], () => {
    trainer = ring_two_rows()
    _ = type_keys(trainer, each("\x1a", " \x1a", "\x1a "))
    _ = type_keys(trainer, " ")
    trainer.signal(:cont)
    wait(1s)
    expect screen(trainer).contains("Paused") and not type_keys(trainer, " ").contains("Paused")
  })
}
