// Choosing a method, a bell and a pace on the first screen.
import /src/app { App }
import ./trainer { Trainer, down, escape, left, right, up }

test "it opens at Plain Bob Minor, with the place bells of the 2" {
  var trainer = Trainer.new()
  screen = trainer.screen()
  expect screen.contains("x16x16x16,12") and screen.contains("6 bells, 60 changes")
  expect screen.contains("[2]") and screen.contains("2         4         6      5     3")
}

test "the arrows pick a method and a bell that it has" {
  var trainer = Trainer.new()
  expect trainer.press(right).contains("[3]")
  expect trainer.press(left.repeat(3)).contains("[6]")
  expect trainer.press(down).contains("6 bells, 40 changes")
  screen = trainer.press(up.repeat(3))
  expect screen.contains("5 bells, 60 changes") and screen.contains("[5]")
}

test "the pace and the tolerance can be changed, within their ranges" {
  var trainer = Trainer.new()
  expect trainer.press("--").contains("450 ms between bells")
  expect trainer.press("+".repeat(40)).contains("150 ms between bells")
  expect trainer.press("t").contains("strict, within 30 ms")
}

test "= is faster too, the slowest pace is 1000 ms, and t goes round the tolerances" {
  var trainer = Trainer.new()
  expect trainer.press("=").contains("375 ms between bells")
  expect trainer.press("-".repeat(30)).contains("1000 ms between bells")
  expect trainer.press("tt").contains("relaxed, within 450 ms")
  expect trainer.press("t").contains("fair, within 350 ms")
}

test "every method that she has struck a row of is listed next time, and no other" {
  var trainer = Trainer.new()
  for typed in ["x14x36", "x12x36", "x56x14"] {
    _ = trainer.press("n{typed}\r\r")
    if typed == "x12x36" { trainer.wait_until(8000) } else { trainer.strike(1) }
    _ = trainer.press(escape)
    _ = trainer.press(escape)
  }

  next = App.new(trainer.app.logbook)
  expect next.listings[18..].map(each => each.name) == ["6 bells: x14x36", "6 bells: x56x14"]
}
