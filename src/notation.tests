fn in_full(notation: Str, stage: Stage) -> Text { spell_out(parse(notation, stage)) }

fn reason_for(notation: Str, stage: Stage) -> Text {
  _ = parse(notation, stage) catch e { return e.reason() }
  "accepted"
}

test "the usual ways to write Plain Bob Minor all mean the same" {
  typed = each("x16x16x16x16x16x12", "-16-16-16,12", " X.16.X.16 x 16 , 12 ")
  expect in_full(typed, 6) == "x16x16x16x16x16x12"
}

test "each side of a comma is mirrored" {
  expect in_full("3,1.5.1.5.1", 5) == "3.1.5.1.5.1.5.1.5.1"
  expect in_full("3.1.5.3.1.3,1", 5) == "3.1.5.3.1.3.1.3.5.1.3.1"
}

test "an outside place is implied where an odd number of places lie beyond those named" {
  expect in_full("1.2.3.4.5.6.23.34.45", 6) == "16.12.36.14.56.16.1236.34.1456"
  expect in_full("1.2.3.4.5", 5) == "1.125.3.145.5" and in_full("x3x0xE", 12) == "x3Tx10xET"
}

test "places past 9 are 0, E, T and A to D" { expect in_full("x10xetx1d", 16) == "x10xETx1D" }

test "notation that can't work is refused with its reason" {
  expect reason_for(each("", " ", ".."), 6) == "There are no changes to ring."
  expect reason_for(each("x16,", ",12"), 6) == "A comma needs changes on both sides of it."
  expect reason_for("x1é", 6) == `"é" isn't a place, an x, a dot or a comma.`
  expect reason_for("&x1x1x1,2", 6) == `"&" isn't a place, an x, a dot or a comma.`
  expect reason_for("x1x1x1,+2", 6) == `"+" isn't a place, an x, a dot or a comma.`
  expect reason_for("x\x1b", 6) == "A control character isn't a place, an x, a dot or a comma."
  expect reason_for("x18", 6) == "There's no place 8 on 6 bells."
  expect reason_for("x1T", 10) == "There's no place T (12) on 10 bells."
  expect reason_for("x1612", 6) == "1612 names place 1 twice. Is a dot missing?"
  expect reason_for("x3614", 6) == "The places in 3614 are out of order. Is a dot missing?"
  expect reason_for("x61", 6) == "The places in 61 are out of order. Is a dot missing?"
  expect reason_for("x1", 5) == "x swaps every pair, but on 5 bells one is left over."
  expect reason_for("x13", 6) == "In 13 on 6 bells, the bell in place 2 has nobody to swap with."
  expect reason_for("x24", 6) == "In 24 on 6 bells, the bell in place 3 has nobody to swap with."
  expect reason_for(each("1234", "23"), 4) == "Every bell stays put, so there's nothing to ring."
}

test "any text is read or refused" (notation: Text, stage: Stage) {
  expect not reason_for(notation, stage).is_empty()
}

// Each number is a change, whose bits say where a swap starts.
pub fn lead_from(swaps: [u16], stage: Stage) -> List<Change> {
  var lead = List<Change>()
  for bits in swaps {
    var made = List<Place>(), place = 0
    while place < stage {
      is_swap = place + 1 < stage and ((bits >> place) & 1) == 1
      if not is_swap { made.push(place) }
      place += if is_swap { 2 } else { 1 }
    }

    lead.push(Change.new(stage, made))
  }

  lead
}

// Progress is saved under a method's full spelling, so that has to name the same method again.
test "a lead reads back from its full spelling" (stage: Stage, swaps: List<u16>) {
  lead = lead_from(swaps + [1], stage)
  expect parse(spell_out(lead), stage) == lead
}

test "just the places that were left out are written in" (stage: Stage, swaps: List<u16>) {
  (drops_first, drops_last) = (each(false, true), each(false, true))
  changes = lead_from(swaps + [1], stage)
  short = changes.map(step => {
    var places = spell_out([step])
    if drops_first and step.moves[1] is not :hold and places.size > 1 {
      places = places.trim_prefix("1")
    }

    if drops_last and step.moves[stage - 2] is not :hold and places.size > 1 {
      places = places.trim_suffix(symbol(stage - 1))
    }

    places
  })

  is_short = short != changes.map(step => spell_out([step]))
  (typed, full) = (short.join("."), spell_out(changes))
  expect write_in_places("{typed},{full}", stage) == if is_short { "{full},{full}" } else { none }
}

// True if what the refusal says about the notation is so. This only knows places 1 to 9.
fn is_true_of(refusal: Refusal, notation: Str, stage: Stage) -> Bool {
  parts = notation.split(',').list()
  lists = notation.split_in(ascii_set("x.,")).list()
  match refusal {
    :empty => notation.trim_chars(".").is_empty()
    :empty_beside_comma => parts.size > 1 and parts.any(part => part.trim_chars(".").is_empty())
    :unknown_symbol(char) => char == '?' and notation.has('?')
    :beyond_stage(place, told) => told == stage <= place and notation.contains("{place + 1}")
    :repeated_place(typed, place) => lists.has(typed) and typed.count("{place + 1}") > 1
    :out_of_order(typed) => lists.has(typed) and not typed.bytes.is_sorted()
    :cross_on_odd_stage(told) => told == stage and stage % 2 == 1 and notation.has('x')
    :unpaired(typed, place, told) => {
      // It's the last of an odd number of bells in a row that should swap, between two named
      // places.
      picture =
        List.filled_by(stage, at => if typed.contains("{at + 1}") { "|" } else { "." }).join("")
      run = picture[..place + 1].split('|').last() else ""
      is_inside = run.size <= place and picture.get(place + 1) == '|'
      told == stage and lists.has(typed) and run.size % 2 == 1 and is_inside
    }
    :nothing_moves => {
      // Every inside place is named, which leaves the outside ones nobody to swap with.
      inside = "12345"[1..stage - 1]
      not notation.has('x') and lists.all(typed => typed.is_empty() or typed.contains(inside))
    }
  }
}

test "every refusal of short notation gives a reason that's true" {
  var notations: List<Text> = [""]
  for _ in 0..5 {
    notations =
      [""] + notations.flat_map(start => "1234x.,?".char_list().map(char => "{start}{char}"))
  }

  stage = Stage(each(2..=5))
  for notation in notations {
    _ = parse(notation, stage) catch refusal {
      expect is_true_of(refusal, notation, stage)
      continue
    }
  }
}
