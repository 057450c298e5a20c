// Typing a calling, and going back to one that she has rung.
import /src/app { App }
import /src/calling { Call }
import /src/change { row_text }
import ./trainer { Trainer, down, escape, left, right, shouts, up }

test "as she types a calling, she sees its length, its calls and how many affect her" {
  var trainer = Trainer.new()
  expect trainer.press("c").contains("Comes round in 60 changes.")
  screen = trainer.press("b")
  expect screen.contains("Comes round in 36 changes.") and screen.contains("bob 14, single 1234")
  expect screen.contains("3 of 3 calls affect bell 2.")
  _ = trainer.press(escape)
  expect trainer.press(right.repeat(3) + "cb").contains("1 of 3 calls affects bell 5.")
}

test "a call doesn't affect the bell that it leaves where a plain lead would" {
  var trainer = Trainer.new()
  trainer.choose("Plain Bob Doubles")
  screen = trainer.press(right.repeat(3) + "cpppb")
  expect screen.contains("120 changes.") and screen.contains("0 of 3 calls affect bell 5.")
}

test "a Grandsire bob affects all but the treble and the bell that makes thirds anyway" {
  // A plain lead gives 12534 and a bobbed one 14523, so 5ths place bell is left alone.
  var counts = List<Text>()
  for bell in 0..5 {
    var trainer = Trainer.new()
    trainer.choose("Grandsire Doubles")
    expect trainer.press(left + right.repeat(bell) + "cb").contains("bob 3.1, single 3.123")
    counts.push(trainer.line_with(" of 2 calls")[4..5])
  }

  expect counts == ["0", "2", "1", "2", "1"]
}

test "a typed method's calls are shown with their outside places" {
  var trainer = Trainer.new()
  screen = trainer.press("n{up}7.1.7.1.7.1.7,2\rcb")
  expect screen.contains("bob 147, single 12347") and screen.contains("56 changes")
}

test "typed Grandsire Minor is rung with Grandsire's calls" {
  var trainer = Trainer.new()
  expect trainer.press("n36,16x16x16x\rcs").contains("Comes round in 72 changes")
  screen = trainer.press("\x7fb")
  expect screen.contains("bob 36.16, single 36.1236")
  expect screen.contains("Comes round in 60 changes.")
  expect screen.contains("4 of 5 calls affect bell 2.")
  _ = trainer.press("\r\r")
  expect [11, 12].map(row => row_text(trainer.app.touch.rows[row])) == ["156423", "165243"]
  expect trainer.calls_heard(13) == shouts("Bob!", [9, 10, 11, 12])
}

test "typed Grandsire Major and Cinques have them too" {
  (more_bells, typed, letters, changes) = each(
    (2, "3,1x1x1x1x", "b", 112),
    (5, "3,1.E.1.E.1.E.1.E.1.E.1", "b", 110),
    (5, "3,1.E.1.E.1.E.1.E.1.E.1", "s", 220),
  )
  var trainer = Trainer.new()
  screen = trainer.press("n{up.repeat(more_bells)}{typed}\rc{letters}")
  expect screen.contains("Comes round in {changes} changes")
}

test "c says when a method has no calls, until she moves on" {
  var trainer = Trainer.new()
  trainer.choose(each("Stedman Triples", "Plain Hunt on 6"))
  expect trainer.press("c").contains("This method has no calls.") and trainer.app.screen is :home
  expect not trainer.press(down).contains("no calls")
}

test "Enter selects a calling, which the first screen shows with its length" {
  var trainer = Trainer.new()
  expect trainer.calling_shown() == "plain course"
  expect trainer.press("cB s").contains("108 changes, but it's false")
  expect trainer.press("\r").contains("6 bells, 108 changes") and trainer.calling_shown() == "bs"
  _ = trainer.press("\r")
  trainer.ring_through()
  expect trainer.screen().contains("108 clean")
}

test "Esc leaves the calling as it was, and one with no calls selects the plain course" {
  var trainer = Trainer.new()
  _ = trainer.press("cb\rcs")
  expect trainer.press(escape).contains("36 changes") and trainer.calling_shown() == "b"
  expect trainer.press(each("c\r", "cpp\r")).contains("60 changes")
  expect trainer.calling_shown() == "plain course"
}

test "a refused calling stays on the screen with the reason, and isn't selected" {
  (name, typed, reason) = each(
    ("Plain Bob Minor", "bbbp", "It comes round after lead 3,"),
    ("Plain Bob Minor", "pppppb", "It comes round after lead 5,"),
    ("Plain Bob Minor", "pbx", `"x" isn't p for plain`),
    ("Cambridge Surprise Maximus", "pppbss", "too long: it runs to over 6,000 changes"),
  )
  var trainer = Trainer.new()
  trainer.choose(name)
  expect trainer.press("c{typed}\r").contains(reason)
  _ = trainer.press(escape)
  expect trainer.calling_shown() == "plain course"
}

test "changing bell keeps the calling, and changing method drops it" {
  var trainer = Trainer.new()
  expect trainer.press("cb\r" + right).contains("[3]") and trainer.calling_shown() == "b"
  _ = trainer.press(each(down + up, Text("nx1x1x1,2\r")))
  expect trainer.calling_shown() == "plain course"
}

test "the arrows go through this method's callings, from the one that she last struck a row of" {
  var trainer = Trainer.new()
  for typed in ["bbb", "s", "", "bs"] { trainer.try_calling(typed) }
  _ = trainer.press(right)
  trainer.try_calling("s")
  _ = trainer.press(left)
  trainer.try_calling("b")

  // She only watches this touch, and rings the next in another method.
  _ = trainer.press("cpb\r\r")
  trainer.wait_until(8000)
  _ = trainer.press(escape)
  _ = trainer.press(escape)
  _ = trainer.press(down)
  trainer.try_calling("sp")
  _ = trainer.press(up)
  expect trainer.recalled([up, up, up, up, down, down, down])
    == ["b", "s", "bs", "bs", "s", "b", ""]
}

test "the arrows work in a calling that's wider than the screen" {
  var trainer = Trainer.new()
  trainer.try_calling("s")
  expect trainer.recalled(["b".repeat(200), up, down]) == ["b".repeat(200), "s", "b".repeat(200)]
}

type Calling = List<Call> where it.size <= 12

test "the trainer starts with the touch that she last rang, whatever its calling" (asked: Calling) {
  var trainer = Trainer.new()
  _ = trainer.press("c{calling.letters(asked)}\r")
  if trainer.app.screen is :calling(_) { return }
  trainer.try_calling(calling.letters(asked))
  next = App.new(trainer.app.logbook)
  expect next.touch.rows == trainer.app.touch.rows and next.progress().fade(1) == 1
}
