// Which passage she's offered to drill, and ringing it.
import ./trainer { Trainer, escape, right, shouts }

test "she drills the passage that she missed until it's clean twice" {
  var trainer = Trainer.new()
  expect trainer.press("d").contains("no recent slips")
  _ = trainer.press("\r")
  trainer.ring_through(wrong: [24, 25])
  expect trainer.press(escape).contains("rows 21 to 28")

  // The count-in is the two rows that come before the passage.
  _ = trainer.press("d")
  trainer.wait_until(trainer.go().rhythm.blow_time(21, 0))
  expect trainer.screen().contains("19 H") and trainer.screen().contains("Drilling")
  trainer.ring_through()
  expect trainer.screen().contains("8 clean") and trainer.screen().contains("drill rows 21 to 28")
  _ = trainer.press("d")
  trainer.ring_through()
  expect not trainer.screen().contains("drill rows")
}

test "a drill from the results is of the worst slip, and Enter rings that drill again" {
  var trainer = Trainer.new()
  _ = trainer.press("\r")
  trainer.ring_through(wrong: [30])
  for key in ["d", "\r"] {
    _ = trainer.press(key)
    expect (trainer.go().passage.first, trainer.go().passage.last) == (27, 34)
    trainer.ring_through(wrong: [30])
  }

  expect trainer.line_with("clean").contains("7 clean 1 wrong 0 early 0 late 0 missed")

  // Only the drill's own rows were recorded again.
  learned = trainer.app.progress()
  expect [26, 27, 30, 34, 35].map(row => learned.fade(row)) == [1, 3, 0, 3, 1]
}

// Which slip comes first

test "a fresh wrong move is drilled before any number that she has since put right" {
  var trainer = Trainer.new()
  trainer.have_a_go(last: 24, wrong: [2, 3, 4, 5, 20])
  expect trainer.drill_shown() == "rows 1 to 8"
  trainer.have_a_go(last: 24, wrong: [20])
  expect trainer.drill_shown() == "rows 17 to 24"
  _ = trainer.press("d")
  trainer.ring_through()
  expect trainer.screen().contains("drill rows 1 to 8")
}

test "fresh bad timing is drilled before older bad timing, but after an older wrong move" {
  var mistimed = Trainer.new(), lost = Trainer.new()
  mistimed.have_a_go(last: 24, late: [2, 3, 4])
  mistimed.have_a_go(last: 24, late: [20])
  expect mistimed.drill_shown() == "rows 17 to 24"
  lost.have_a_go(last: 24, wrong: [3])
  lost.have_a_go(last: 24, late: [20])
  expect lost.drill_shown() == "rows 1 to 8"
}

test "beside a fresh wrong move, an older one counts for more than seven rows of bad timing" {
  var trainer = Trainer.new()
  late = [1, 2, 3, 5, 6, 7, 8]
  trainer.have_a_go(last: 24, wrong: [21], late: late)
  trainer.have_a_go(last: 24, wrong: [4, 20], late: late)
  expect trainer.drill_shown() == "rows 17 to 24"
}

test "of two passages that are as bad as each other, the earlier is drilled" {
  var trainer = Trainer.new()
  trainer.have_a_go(last: 24, wrong: [4, 20])
  expect trainer.drill_shown() == "rows 1 to 8"
}

// Drills in a touch with calls

// With three bobs, she rings 16 rows cleanly but for two wrong moves, and stops.
fn slipped_at_bob() -> Trainer {
  var trainer = Trainer.new()
  _ = trainer.press("cb\r\r")
  for row in 1..=16 {
    trainer.strike(row, key: if row is 12 | 14 { "l" } else { none })
  }

  _ = trainer.press(escape)
  trainer
}

test "a slip names the call that replaced its row, and its drill has that call" {
  var trainer = slipped_at_bob()
  expect trainer.line_with("clean").contains("14 clean 2 wrong 0 early 0 late 0 missed")
  expect trainer.slip_in(12).ends_with("✓ on time 2nds place bell, bob")
  expect trainer.slip_in(14).ends_with("✓ on time 2nds place bell")
  _ = trainer.press("d")
  passage = trainer.go().passage
  expect passage.first <= 12 <= passage.last
  expect trainer.calls_heard(passage.last) == shouts("Bob!", [10, 11, 12])
}

test "a drill stops short of a bob that it won't reach, and never calls it" {
  var trainer = Trainer.new()
  _ = trainer.press("cb\r")
  trainer.have_a_go(wrong: [6])
  expect trainer.line_with("Drill").contains("rows 3 to 9")
  _ = trainer.press("d")
  expect trainer.calls_heard(10).is_empty()
}

test "a drill is offered just for the touch and the bell that she slipped in" {
  var trainer = slipped_at_bob()
  _ = trainer.press(escape)
  offer = trainer.line_with("Drill")
  expect offer.contains("rows 9 to 16")
  for typed in ["s", "bb", "", "B B B", "pp", "b"] {
    screen = trainer.press("c{typed}\r")
    if typed is "s" | "" | "pp" {
      expect screen.contains("no recent slips") and screen.contains(" 0% faded")
    } else {
      expect trainer.line_with("Drill") == offer and screen.contains("12% faded")
    }
  }

  expect trainer.press(right).contains("no recent slips")
}
