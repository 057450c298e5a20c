// These tests use the whole interface, with no terminal.
import extra/tui { Frame }

const up = "\x1b[A"
const down = "\x1b[B"
const right = "\x1b[C"
const left = "\x1b[D"

type Trainer { app: App, session: ui.Session }

fn Trainer.new(size: (Int, Int) = (80, 24)) -> Trainer {
  var trainer = Trainer { app: App.new(), session: ui.Session.new(size) }
  _ = trainer.frame()
  trainer
}

fn Trainer.frame(edit self) -> Frame {
  @session.render((edit provider) => with ui.View = edit provider { show(edit @app) })
}

fn Trainer.screen(edit self) -> Text { @frame().text() }

// Types the keys, and returns the text on the screen.
fn Trainer.press(edit self, keys: Str) -> Text {
  @session.send_keys(keys)
  @screen()
}

test "it opens at Plain Bob Minor, with the place bells of the 2" {
  var trainer = Trainer.new()
  screen = trainer.screen()
  expect screen.contains("x16x16x16,12") and screen.contains("6 bells, 60 changes")
  expect screen.contains("[2]") and screen.contains("2         4         6      5     3")
}

test "the arrows pick a method and a bell that it has" {
  var trainer = Trainer.new()
  expect trainer.press(right).contains("[3]")
  expect trainer.press(left.repeat(3)).contains("[6]")
  expect trainer.press(down).contains("6 bells, 40 changes")
  screen = trainer.press(up.repeat(3))
  expect screen.contains("5 bells, 60 changes") and screen.contains("[5]")
}

test "typed notation joins the list" {
  var trainer = Trainer.new()
  expect trainer.press("nx16x14x36,12").contains("Comes round in")
  expect trainer.press("\r").contains("6 bells: x16x14x36x14x16x12")
}

test "typing a standard method selects it" {
  var trainer = Trainer.new()
  _ = trainer.press("n-16-14-16-12\r")
  expect trainer.app.listing().name == "Little Bob Minor"
}

test "notation that can't work stays on the screen with the reason, until it's mended" {
  var trainer = Trainer.new()
  expect trainer.press("nx18x12\r")
    .contains("There's no place 8 on 6 bells. It would work on 8 bells.")
  expect trainer.press(up + up).contains("Comes round in")
  expect trainer.press("\r").contains("8 bells: x18x12")
}

test "a false method is pointed out" {
  var trainer = Trainer.new()
  expect trainer.press("nxx12").contains("it's false")
}
