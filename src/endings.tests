import ./change { max_stage, symbol }

// The bob and the single, with their implied places written in.
fn calls_of(typed: Str, stage: Stage) -> Text {
  endings = Endings.of(notation.parse(typed, stage), stage) else return "none"
  "{notation.spell_out(endings.bob)} {notation.spell_out(endings.single)}"
}

test "each listed method has the calls that ringers use in it" {
  expect library.standard.map(each => "{each.name}: {calls_of(each.notation, each.stage)}") == [
    "Plain Hunt on 5: none",
    "Plain Bob Doubles: 145 123",
    "Grandsire Doubles: 3.1 3.123",
    "Stedman Doubles: none",
    "Plain Hunt on 6: none",
    "Plain Bob Minor: 14 1234",
    "Little Bob Minor: 14 1234",
    "St Clement's Bob Minor: 14 1234",
    "Kent Treble Bob Minor: 14 1234",
    "Cambridge Surprise Minor: 14 1234",
    "Grandsire Triples: 3.1 3.123",
    "Stedman Triples: none",
    "Plain Bob Major: 14 1234",
    "Cambridge Surprise Major: 14 1234",
    "Yorkshire Surprise Major: 14 1234",
    "Bristol Surprise Major: 14 1234",
    "Grandsire Caters: 3.1 3.123",
    "Cambridge Surprise Maximus: 14 1234",
  ]
}

test "a typed method's calls go by its last change, and have their outside places implied" {
  expect calls_of("7.1.7.1.7.1.7,2", 7) == "147 12347"
  expect calls_of("3.1.5.2", 5) == "145 123"
  expect calls_of("x1x1x1x1,1", 8) == "14 1234" and calls_of("x1x1", 6) == "14 1234"
  for stage in 6..=max_stage { expect calls_of("3.1.3.2", stage) != "none" }
}

test "a listed method has its own calls, or none, however it's typed" {
  expect calls_of("3.1.5.1.5.1.5.1.5.1", 5) == "3.1 3.123"
  expect calls_of("x1".repeat(6), 6) == "none"
}

test "Grandsire has its own calls on any number of bells, however it's typed" {
  stage = each(5..=max_stage)
  last = symbol(stage - 1)
  (cross, behind) = if stage % 2 == 0 { ("x", last) } else { (last, "") }
  typed = each(
    "3{behind}.1{behind}" + ".{cross}.1{behind}".repeat(stage - 1),
    "3" + " 1 {cross.replace("x", "-")}".repeat(stage - 1) + " 1",
    "3," + "1.{cross}.".repeat(stage / 2) + if stage % 2 == 0 { "" } else { "1" },
  )
  expect calls_of(typed, stage) == "3{behind}.1{behind} 3{behind}.123{behind}"
}

test "a method that's only like Grandsire goes by its last change" {
  (typed, stage, calls) = each(
    ("3,1x1x", 6, "14 1234"),
    ("3.1x1x1x1x1x1.3.1x1x1x1x1x1", 6, "14 1234"),
    ("5,1x1x1x", 6, "14 1234"),
    ("3,1x1x1.3", 6, "14 1234"),
    ("1x1x1x1x1x1.3", 6, "none"),
    ("3,1x1x", 4, "none"),
  )
  expect calls_of(typed, stage) == calls
}

test "no other method has calls" {
  (typed, stage) = each(
    ("x14x2", 4),
    ("x14x1", 4),
    ("5.1.5.145", 5),
    ("1x2", 6),
    ("x1x4", 6),
    ("x1x1256", 6),
    ("7.1.7.1", 7),
    ("3,1.E.1.E.1.E.1.E.1", 11),
  )
  expect calls_of(typed, stage) == "none"
}
