// How her presses are marked, and what's logged for them.
import /src/progress { Outcome }
import ./ringer { Choices, Ringer, Try, brisk_bob, right_key }
import ./trainer { Trainer, escape, left }

type Tries = List<Try> where it.size <= 8

fn check_ringing(choices: Choices, tries: [Try]) {
  var ringer = Ringer.new(choices), struck = Map<Int, Outcome>()
  for at, attempt in tries {
    if ringer.ring(at + 1, attempt) is some(outcome) { struck[at + 1] = outcome }
  }

  // She stops just before the next row's beat.
  ringer.wait_until(ringer.beat(tries.size + 1) - ringer.tolerance - 1)
  _ = ringer.trainer.press(escape)
  var expected = copy struck
  for row in 1..=tries.size {
    is_between = struck.any((other, _) => other < row) and struck.any((other, _) => other > row)
    if not struck.has(row) and (is_between or struck.has(row - 1) or struck.has(row + 1)) {
      expected[row] = :lost
    }
  }

  app = ringer.trainer.app
  expect ringer.trainer.logged() == expected
  expect app.logbook.lines.size == min(struck.size, 1)
  expect (app.next_drill() is none) == expected.all((_, outcome) => outcome is :clean)
}

test "any ringing is marked and logged as the notes say" (choices: Choices, tries: Tries) {
  check_ringing(choices, tries)
}

test "a beat that falls between two frames still flashes" {
  choices = Choices { method: 0, bell: 2, pace: 5, tolerance: 0 }
  check_ringing(choices, [:press(:later, :too_late, uses_letters: false), :silent])
}

test "a wrong move, a late strike and a missed row each get their own mark" {
  var trainer = Trainer.new()
  _ = trainer.press("\r")
  trainer.strike(1, key: "l")
  trainer.strike(2, error: 250, key: "k")
  trainer.strike(4)
  expect trainer.line_with("1 H").ends_with("✗ wrong move ✓ on time")
  expect trainer.line_with("2 B").ends_with("✓ move » late 250 ms")
  expect trainer.line_with("3 H").ends_with("– missed")
  expect trainer.line_with("4 B").ends_with("✓ move ✓ on time")
  expect trainer.line_with("clean").ends_with("1 clean 1 wrong 0 early 1 late 1 missed")
}

test "a very late strike doesn't make the next row's late strike a wrong move" {
  var trainer = Trainer.new()
  _ = trainer.press("\r")
  trainer.strike(1, error: 1700)
  trainer.strike(2, error: 800)
  expect trainer.line_with("2 B").ends_with("✓ move » late 800 ms")
}

// The right keys for rows 11 to 14, in each of these callings of Plain Bob Minor on the 2.
test "she's marked against the touch that she called" {
  (typed, keys) = each(("b", "jjjk"), ("s", "jkll"), ("", "jljj"))
  var trainer = Trainer.new()
  _ = trainer.press("c{typed}\r\r")
  for at in 0..4 { trainer.strike(11 + at, key: keys[at..at + 1]) }
  expect trainer.line_with("clean").contains("4 clean 0 wrong")
}

test "of the silence before her first strike and after her last, one row each is saved" {
  var ringer = Ringer.new(brisk_bob)
  for row in [4, 5] { ringer.press_at(ringer.beat(row), right_key(row)) }
  _ = ringer.stop_in_row_8()
  expect ringer.trainer.logged() == Map.of_pairs([(3, :lost), (4, :clean), (5, :clean), (6, :lost)])
}

// Keys that are held down

test "a press is a repeat just if it's for the same move, in under 100 ms" {
  (first, wait) = (each("j", left, "k"), each(99, 100))
  var ringer = Ringer.new(brisk_bob)
  ringer.press_at(ringer.beat(1) - wait, first)
  ringer.press_at(ringer.beat(1), "j")
  timing = if first != "k" and wait == 99 { "« early 99 ms" } else { "✓ on time" }
  expect ringer.trainer.line_with("1 H").ends_with("✓ move {timing}")
}

test "a key that's held until her move changes doesn't spoil the next row" {
  var ringer = Ringer.new(brisk_bob)
  for row in 1..=8 {
    ringer.press_at(ringer.beat(row), right_key(row))
    if row is 1 | 2 | 7 {
      ringer.repeat_key(right_key(row), ringer.beat(row) + 400, ringer.beat(row + 1) - 1)
    }
  }

  expect ringer.stop_in_row_8() == "8 clean 0 wrong 0 early 0 late 0 missed"
  expect ringer.trainer.app.next_drill() is none
}

test "a key that's held across the beat is as early as its first press" {
  var ringer = Ringer.new(brisk_bob)
  for row in 1..=8 {
    ringer.repeat_key(right_key(row), ringer.beat(row) - 264, ringer.beat(row) + 264)
  }

  expect ringer.stop_in_row_8() == "0 clean 0 wrong 8 early 0 late 0 missed"
}
