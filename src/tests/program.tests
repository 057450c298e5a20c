// Helpers that run whole copies of the program on one simulated machine, and read what they save.
import json { Json }
import extra/tui
import server/scenarios { HostProcess, read_file, start_command, wait }
import /src/app { App }
import /src/line { Line }
import /src/logbook { Logbook }
import /src/main
import /src/progress { Outcome }

pub const state_path = "state/ropesight/logbook.json"

// Runs a story on a new machine, which has no logbook.
pub fn on_machine(story: fn()) {
  scenarios.run(main.main, autostart: false, settings: ["XDG_STATE_HOME=state"], () => story())
}

pub fn start_trainer() -> HostProcess {
  trainer = start_command("", has_terminal: true)
  wait(100ms)
  trainer
}

pub fn screen(trainer: HostProcess) -> Text {
  var pane = tui.Pane.new(80, 24, 0)
  _ = pane.push(trainer.terminal_output().bytes)
  pane.frame(0).text()
}

pub fn type_keys(trainer: HostProcess, keys: Str) -> Text {
  trainer.type_text(keys)
  wait(200ms)
  screen(trainer)
}

// Ringing

// Plain Bob Minor on the 2, at the default pace: her key and her place in each of rows 1 to 8.
const strikes: List<(Text, Int)> = [
  ("j", 0),
  ("k", 0),
  ("l", 1),
  ("l", 2),
  ("l", 3),
  ("l", 4),
  ("l", 5),
  ("k", 5),
]

const gap = 400ms

// The time from Enter to her beat in this row. The band starts half a gap before the count-in,
// which is two rows of six blows, and leaves a silent blow before each handstroke.
pub fn beat(row: Int) -> Duration {
  rows_before = row + 1
  gap / 2 + gap * (6 * rows_before + rows_before / 2 + strikes[row - 1].1)
}

// Starts a go in each trainer, rings it cleanly but for the rows that are given, and returns as she
// strikes row `last`.
pub fn ring(trainers: [HostProcess], last: Int = 1, wrong: Int? = none, late: Int? = none) {
  for trainer in trainers { trainer.type_text("\r") }
  var elapsed = 0s
  for row in 1..=last {
    strike_time = beat(row) + if late == row { 250ms } else { 0s }
    wait(strike_time - elapsed)
    elapsed = strike_time
    right_key = strikes[row - 1].0
    wrong_key = if right_key == "l" { "j" } else { "l" }
    for trainer in trainers {
      trainer.type_text(if wrong == row { wrong_key } else { right_key })
    }
  }
}

// Rings row 1, and stops at the results.
pub fn ring_and_stand(trainers: [HostProcess], wrong: Int? = none, late: Int? = none) {
  ring(trainers, 1, wrong, late)
  wait(100ms)
  for trainer in trainers { trainer.type_text("\x1b") }
  wait(1s)
}

// Rings rows 1 to 8, stops promptly and goes back to the first screen.
pub fn have_a_go(trainer: HostProcess, wrong: Int? = none, late: Int? = none) {
  ring([trainer], 8, wrong, late)
  for _ in 0..2 { _ = type_keys(trainer, "\x1b") }
}

// Reading the logbook

data Contents is Json { logbook: Logbook }

pub fn saved_logbook() -> Logbook { json.decode<Contents>(read_file(state_path) else "").logbook }

// Each clean try fades the row by one, so this counts the goes that were saved.
pub fn saved_tries() -> Int {
  if read_file(state_path) is none { return 0 }
  line = Line { stage: 6, notation: "x16x16x16x16x16x12", bell: 1 }
  saved_logbook().progress(line).fade(1)
}

// Her latest try at each row that's been saved.
pub fn saved_rows() -> List<(Int, Outcome)> {
  App.new(saved_logbook()).progress().rows.map((row, history) => (row, history.latest))
}

// The guide in rows 1 to 8 of the touch that the next run would start with.
pub fn saved_guide() -> List<Int> {
  guide = App.new(saved_logbook()).guide()
  List.filled_by(8, at => guide.fade(at + 1))
}
