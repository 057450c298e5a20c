// Stopping the band before the end of a go.
import server/scenarios { wait }
import ./program { beat, on_machine, ring, saved_rows, screen, start_trainer, type_keys }
import ./ringer { Ringer, brisk_bob, right_key }
import ./trainer { Trainer, down, escape, left, right, up }

test "stopping in the count-in goes back to the list" {
  var trainer = Trainer.new()
  _ = trainer.press("\r")
  expect trainer.press(escape).contains("Stedman Doubles")
}

test "stopping early reports just the rows that were rung" {
  var trainer = Trainer.new()
  _ = trainer.press("\r")
  trainer.strike(1, error: 40)
  trainer.strike(2, error: 60)
  screen = trainer.press(escape)
  expect screen.contains("2 clean") and screen.contains("0 missed") and screen.contains("No slips")
  expect screen.contains("50 ms after the beat")
}

test "a very late press doesn't count against the next row if she stops before striking that" {
  var trainer = Trainer.new()
  _ = trainer.press(up + "\r")
  trainer.ring_through()
  _ = trainer.press("\r")
  trainer.strike(1)
  trainer.strike(2, error: 1700)
  trainer.wait_until(trainer.go().card.beats[3].time + each(-1000, 500))
  expect not trainer.press(escape).contains("Row 3 ")
  expect trainer.line_with("clean").contains("1 clean 0 wrong 0 early 0 late 1 missed")
  expect [1, 2, 3].map(row => trainer.app.progress().fade(row)) == [2, 0, 1]
}

test "eight early strikes are all counted, though she stops in the last one's row" {
  var ringer = Ringer.new(brisk_bob)
  for row in 1..=8 { ringer.press_at(ringer.beat(row) - 264, right_key(row)) }
  expect ringer.stop_in_row_8() == "0 clean 0 wrong 8 early 0 late 0 missed"
}

// Esc, and the keys that a terminal sends with it

// What a terminal sends for the keys that aren't one ASCII byte, and for a click and a paste.
const longer_keys: List<Text> = [up, down, right, left, "\x1bOC", "\x1b[1;2C", "\x1b[1;5D"]
  + ["\x1b[H", "\x1b[3~", "\x1b[Z", "\x1bOP", "\x1b[E", "é", "\x1b[<0;3;3M", "\x1b[200~l\x1b[201~"]

test "Esc stops a go whatever follows it at once, and that makes no mark" {
  is_paused = each(false, true)
  var ringing = Trainer.new()
  _ = ringing.press("\r")
  for row in 1..=2 { ringing.strike(row) }
  ringing.wait_until(ringing.go().card.beats[3].time)
  if is_paused { _ = ringing.press(" ") }
  for key in List.filled_by(128, byte => "{Char(u8(byte))}") + longer_keys {
    var trainer = copy ringing
    screen = trainer.press(escape + key)

    // A second Esc goes back from the results.
    expect screen.contains(if key == escape { "Ropesight" } else { "ring it again" })
    expect trainer.logged() == Map.of_pairs([(1, :clean), (2, :clean)])
    expect not trainer.session.has_quit()
  }
}

test "Esc stops the band, though she strikes just after it" with scenarios {
  (lead_time, key) = (each(10ms, 30ms), each("l", "\x1b[C", "\x1b[B"))
  on_machine(() => {
    trainer = start_trainer()
    ring([trainer], last: 2)
    wait(beat(3) - beat(2) - lead_time)
    trainer.type_text("\x1b")
    wait(lead_time)
    expect type_keys(trainer, key).contains("ring it again")
    expect saved_rows() == [(1, :clean), (2, :clean)]
  })
}

test "an arrow isn't taken for Esc" with scenarios {
  on_machine(() => {
    trainer = start_trainer()
    ring([trainer], last: 2)
    wait(beat(3) - beat(2))
    expect type_keys(trainer, each("\x1b[C", "\x1bOC")).contains("Row 3 of 60")
    _ = type_keys(trainer, "\x1b")
    expect saved_rows() == [(1, :clean), (2, :clean), (3, :clean)]
  })
}
