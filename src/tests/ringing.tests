// What the screen shows as the band rings: the bells, her line and the calls.
import extra/term_ui as ui
import /src/change { row_text }
import ./trainer { Trainer, down, escape, is_braille, right, shouts, up }

test "each bell flashes in turn, and isn't shown until it strikes" {
  var trainer = Trainer.new()
  expect trainer.press("\r").contains("Look to!")
  for place, bell in ["2", "1", "4", "3", "6", "5"] {
    trainer.wait_until(2800 + place * 400)
    expect ui.highlighted_text(trainer.frame()).trim() == bell
    expect trainer.line_with("▸").count("·") == 5 - place
  }
}

test "the status line follows the band from the count-in to the last row" {
  var trainer = Trainer.new()
  _ = trainer.press("n{down}{down}x14\r\r")
  for (row, status) in [
    (-1, "Look to! Watch two rows for the beat."),
    (0, "Go next row! Press your move as your bell strikes."),
    (1, "Row 1 of 8"),
    (7, "Row 7 of 8"),
    (8, "That's all"),
  ] {
    for place in [0, 3] {
      trainer.wait_until(trainer.go().rhythm.blow_time(row, place))
      expect trainer.screen().lines()[22].trim() == status
    }
  }
}

test "the whole course is shown, and the guide follows whichever bell is hers" {
  var trainer = Trainer.new()
  _ = trainer.press(right.repeat(each(0..6)) + "\r")
  (touch, bell) = (trainer.app.touch, trainer.app.bell)
  for row in 1..60 {
    place = touch.rows[row].find(bell) else panic("her bell rings in every row")
    next_place = touch.rows[row + 1].find(bell) else panic("her bell rings in every row")

    // Places are four columns apart, so halfway to the next row the line is two columns across.
    trainer.wait_until(trainer.go().rhythm.blow_time(row, 0) - 50)
    (cells, below) = trainer.current_cells()
    expect cells.find('○') == 4 * place and is_braille(below[2 * (place + next_place)])

    trainer.wait_until(trainer.go().rhythm.blow_time(row, 5) + 50)
    (rung, _) = trainer.current_cells()
    expect List.filled_by(6, at => "{rung[4 * at]}").join("") == row_text(touch.rows[row])
  }
}

test "her bell is named while she rings a method with a long name" {
  var trainer = Trainer.new()
  expect trainer.press("nx36x14x12x36x14x56,16\r\r").lower_ascii().contains("bell 2")
}

test "the headings of any go and its results name her bell" (length: u8, steps: u8) {
  var trainer = Trainer.new()
  _ = trainer.press("n" + "x16".repeat(length % 40) + "x12\r" + right.repeat(steps % 6) + "\r")
  her_bell = "bell {(Int(steps) + 1) % 6 + 1}"
  trainer.strike(1)
  expect trainer.screen().lines()[0].lower_ascii().contains(her_bell)
  expect trainer.press(escape).lines()[0].lower_ascii().contains(her_bell)
}

// Calls

test "a bob is called two rows ahead, until its lead ends" {
  var trainer = Trainer.new()
  _ = trainer.press("cb\r\r")
  expect trainer.calls_heard(37) == shouts("Bob!", [10, 11, 12, 22, 23, 24, 34, 35, 36])
}

test "a call in Grandsire comes a row sooner, and a plain lead has none" {
  var trainer = Trainer.new()
  trainer.choose("Grandsire Doubles")
  _ = trainer.press("cpbpbps\r\r")
  expect trainer.calls_heard(70)
    == shouts("Bob!", [17, 18, 19, 20, 37, 38, 39, 40]) + shouts("Single!", [57, 58, 59, 60])
}

test "calls in the shortest leads don't run together" {
  var trainer = Trainer.new()
  _ = trainer.press("nx1x1\rcbs\r\r")
  expect trainer.calls_heard(9) == shouts("Bob!", [2, 3, 4]) + shouts("Single!", [6, 7, 8])
}

test "a call stands out, and is heard again in the count-in after a pause" {
  var trainer = Trainer.new()
  _ = trainer.press("cb\r\r")
  trainer.wait_until(trainer.go().rhythm.blow_time(13, 0))
  expect not trainer.press(" ").contains("Bob!")
  _ = trainer.press(" ")
  expect ui.highlighted_text(trainer.frame()).trim() == "Bob!"
  expect trainer.calls_heard(14) == shouts("Bob!", [11, 12])
}

test "a call that has been rung stays marked beside its lead's last row" {
  var trainer = Trainer.new()
  _ = trainer.press("cb\r\r")
  trainer.strike(11)
  expect not trainer.screen().contains("bob")
  for row in 12..=15 {
    trainer.strike(row)
    expect trainer.line_with("bob").starts_with("bob 12 B") and trainer.screen().count("bob") == 1
    if row == 12 {
      trainer.wait_until(trainer.go().rhythm.blow_time(13, 0))
      expect trainer.press("  ").contains("bob 12 B")
    }
  }
}

test "a call and the marks both fit beside sixteen bells" {
  var trainer = Trainer.new()
  _ = trainer.press("n" + up.repeat(10) + "x1x2\rcs\r\r")
  trainer.strike(4, error: -1000)
  expect trainer.calls_heard(4) == shouts("Single!", [3, 4])
  expect trainer.line_with("single").starts_with("single 4 B ▸")
  expect trainer.line_with("single").ends_with("« early 1000 ms")
}
