// What holds on every screen, for any key and any size of terminal.
import ./ringer { Ringer, brisk_bob, right_key }
import ./trainer { Trainer, down, escape, left, right, up }

test "she can ring and quit with Caps Lock on" {
  var ringer = Ringer.new(brisk_bob)
  for row in 1..=8 {
    ringer.press_at(ringer.beat(row), right_key(row).upper_ascii())
  }

  expect ringer.stop_in_row_8() == "8 clean 0 wrong 0 early 0 late 0 missed"
  _ = ringer.trainer.press("Q")
  expect ringer.trainer.session.has_quit()
}

type CommandScreen = home | ringing | results

// Returns what comes of that key, on a screen where she has a slip to drill.
fn after_key(screen: CommandScreen, key: Str) -> (Text, Bool) {
  var trainer = Trainer.new()
  _ = trainer.press("\r")
  trainer.strike(1, key: right)
  _ = trainer.press(escape)
  match screen {
    :home => _ = trainer.press(escape)
    :results => {}
    :ringing => {
      _ = trainer.press("\r")
      trainer.wait_until(trainer.go().card.beats[1].time)
    }
  }

  shown = trainer.press(key)
  (shown, trainer.session.has_quit())
}

test "on every screen but the typing ones, a capital does just what its small letter does" {
  screen = each(CommandScreen.all)
  for letter in "abcdefghijklmnopqrstuvwxyz".chars {
    expect after_key(screen, "{letter}".upper_ascii()) == after_key(screen, "{letter}")
  }
}

test "Alt with a letter doesn't leave the screen where she's typing" {
  var trainer = Trainer.new()
  expect trainer.press(each("nx14", "cb") + escape + "q").contains("Comes round in")
  expect not trainer.session.has_quit()
}

test "no keys panic, at any size of terminal" (columns: u8, rows: u8, steps: List<(u8, u16)>) {
  keys: List<Text> = ["\r", escape, up, down, left, right, " ", "d", "n", "t", "+", "x", "14", "k"]
    + ["c", "b", "ps", "cb\r"]
  var trainer = Trainer.new((columns, rows % 64))
  for (key, wait_ms) in steps.first_items(30) {
    _ = trainer.press(keys[key % keys.size])
    if trainer.app.screen is :ringing(ringing) and not ringing.band.is_paused() {
      trainer.wait_until(ringing.band.time + wait_ms % 8000)
    }
  }
}

test "every screen can be drawn in a tiny terminal" {
  var trainer = Trainer.new(each((1, 1), (12, 4), (40, 10)))
  _ = trainer.press(each("nx14\r\r", "cb\r\r"))
  trainer.ring_through(wrong: [1])
  expect trainer.app.screen is :results(_)
}
