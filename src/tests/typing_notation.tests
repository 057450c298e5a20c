// Typing a method's place notation.
import ./trainer { Trainer, down, escape, up }

test "typed notation joins the list" {
  var trainer = Trainer.new()
  expect trainer.press("nx16x14x36,12").contains("Comes round in")
  expect trainer.press("\r").contains("6 bells: x16x14x36x14x16x12")
}

test "typing a standard method selects it" {
  var trainer = Trainer.new()
  _ = trainer.press("n-16-14-16-12\r")
  expect trainer.app.listing().name == "Little Bob Minor"
}

test "notation as ringers print it selects the listed method" {
  (typed, bells, changes, name) = each(
    ("x3x4x2x3x4x5,2", Text(), 120, "Cambridge Surprise Minor"),
    ("-5-4.5-5.36.4-4.5-4-1,1", up + up, 224, "Bristol Surprise Major"),
    ("5.1.5.1.5,2", Text(down), 40, "Plain Bob Doubles"),
    ("x1x1x1,2", Text(), 60, "Plain Bob Minor"),
  )
  var trainer = Trainer.new()
  expect trainer.press("n{bells}{typed}").contains("Comes round in {changes} changes.")
  _ = trainer.press("\r")
  expect trainer.app.listing().name == name and trainer.app.listings.size == 18
}

test "a typed method has one entry and one guide, however its places are written" {
  var trainer = Trainer.new()
  _ = trainer.press("nx4x3\r\r")
  trainer.strike(1)
  _ = trainer.press(escape)
  _ = trainer.press(escape)
  _ = trainer.press("nx14x36\r")
  expect trainer.app.listings[18..].map(each => each.name) == ["6 bells: x14x36"]
  expect trainer.app.progress().fade(1) == 1
}

test "a false method is pointed out" {
  var trainer = Trainer.new()
  expect trainer.press("nxx12").contains("it's false")
}

test "notation that can't work stays on the screen with the reason, until it's mended" {
  var trainer = Trainer.new()
  expect trainer.press("nx18x12\r")
    .contains("There's no place 8 on 6 bells. It would work on 8 bells.")
  expect trainer.press(up + up).contains("Comes round in")
  expect trainer.press("\r").contains("8 bells: x18x12")
}

test "letters are typed into notation as they are" {
  var trainer = Trainer.new()
  _ = trainer.press("nXx1tTdDnNqQ")
  expect trainer.line_with("Notation").contains(" Xx1tTdDnNqQ ") and not trainer.session.has_quit()
}

test "implied places are shown written in, for the number of bells that she has set" {
  var trainer = Trainer.new()
  expect trainer.press("nx1x1x1,2").contains("Comes round in 60 changes")
  expect trainer.line_with("In full") == "│ In full x16x16x16,12 │"
  _ = trainer.press(up + up)
  expect trainer.line_with("In full") == "│ In full x18x18x18,12 │"
}

test "notation that names all of its places isn't shown twice" {
  var trainer = Trainer.new()
  screen = trainer.press("n-16-16-16 , 12")
  expect screen.contains("Comes round in") and not screen.contains("In full")
}

test "long notation is written in as far as it fits, and hides nothing" {
  var trainer = Trainer.new()
  expect trainer.press("n" + "x1".repeat(200) + "x2").contains("Press Enter")
  expect trainer.line_with("In full") == "│ In full {"x16".repeat(21)}x1… │"
}

test "the number of bells stays as she set it while she types" {
  var trainer = Trainer.new()
  expect trainer.press("n" + up + up + "x14x36\r").contains("8 bells: x14x36")
}

test "the number of bells goes from 2 to 16, and Esc leaves her method as it was" {
  var trainer = Trainer.new()
  _ = trainer.press("n" + up.repeat(12))
  expect trainer.line_with("Bells") == "│ Bells 16 │"
  _ = trainer.press(down.repeat(20))
  expect trainer.line_with("Bells") == "│ Bells 2 │"
  expect trainer.press("x").contains("Comes round in 2 changes.")
  expect trainer.press(escape).contains("╭ Plain Bob Minor ─") and trainer.app.screen is :home
}

test "Up changes the bells even when the notation is wider than the screen" {
  var trainer = Trainer.new()
  expect trainer.press("n" + "x18".repeat(40) + up + up).contains("Comes round in")
}
