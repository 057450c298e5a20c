// The screen after a go.
import ./trainer { Trainer, escape, left }

test "a finished course lists its slips, and can be rung again" {
  var trainer = Trainer.new()
  _ = trainer.press("\r")
  trainer.ring_through(wrong: [2, 12])
  expect trainer.line_with("clean").contains("58 clean 2 wrong 0 early 0 late 0 missed")
  expect trainer.line_with("Row 2 ").contains("hold, place 1 ✗")
  expect trainer.line_with("Row 12").contains("later, place 3 to 4 ✗ wrong move ✓ on time")
  expect trainer.press("\r").contains("Look to!")
}

test "the results list an early strike and a missed row, but no clean one" {
  var trainer = Trainer.new()
  _ = trainer.press("\r")
  trainer.strike(1, error: -200)
  trainer.strike(3)
  screen = trainer.press(escape)
  expect trainer.line_with("Row 1 ").contains("earlier, place 2 to 1 ✓ move « early 200 ms")
  expect trainer.line_with("Row 2 ").contains("hold, place 1 – missed")
  expect not screen.contains("Row 3 ") and screen.contains("100 ms before the beat")
}

test "each slip names the place bell of its lead, in a narrow terminal or a wide one" {
  var trainer = Trainer.new((each(80, 95, 96, 120), 24))
  _ = trainer.press("\r")
  trainer.ring_through(wrong: [12, 13, 60])
  expect trainer.slip_in(12) == "later, place 3 to 4 ✗ wrong move ✓ on time 2nds place bell"
  expect trainer.slip_in(13).ends_with("✓ on time 4ths place bell")
  expect trainer.slip_in(60).ends_with("✓ on time 3rds place bell")
}

test "on twelve bells, the diagram and the results use ringers' names for bells and places" {
  var trainer = Trainer.new()
  trainer.choose("Cambridge Surprise Maximus")
  expect trainer.line_with("…").ends_with("│ 2 0 0 5 4 … │")
  expect trainer.press(left.repeat(3)).contains("[E]")
  _ = trainer.press("\r")
  trainer.strike(1, key: "j")
  expect trainer.press(escape).lines()[0].contains("Bell E in Cambridge Surprise Maximus")
  expect trainer.slip_in(1) == "later, place 11 to 12 ✗ wrong move ✓ on time 11ths place bell"
}

test "a slip in either row of a Grandsire call names it" {
  var trainer = Trainer.new()
  trainer.choose("Grandsire Doubles")
  _ = trainer.press("cs\r\r")
  trainer.ring_through(wrong: [8, 9, 10, 11])
  expect [8, 9, 10, 11].map(row => trainer.slip_in(row).ends_with("place bell, single"))
    == [false, true, true, false]
}
