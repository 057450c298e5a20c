// Reads place notation, such as x16x16x16x16x16x12, into the changes of one lead.
part notation_proofs

import ./change { Change, Place, Stage, symbol }
import ./meaning {
  are_written_as, changes_in, changes_rung, ends_places, has_movement, whole_lead, is_cross,
  is_written_as, is_written_in_full, place_named, stands_for, stands_in_full_for,
}

// Why notation can't work. A Text is the change at fault, as it was typed.
pub type Refusal =
  | empty
  | empty_beside_comma
  | unknown_symbol(Char)
  | beyond_stage(Place, Stage)
  | repeated_place(Text, Place)
  | out_of_order(Text)
  | cross_on_odd_stage(Stage)
  | unpaired(Text, Place, Stage)
  | nothing_moves

pub fn Refusal.reason(self) -> Text {
  claim result.size > 0

  match self {
    :empty => "There are no changes to ring."
    :empty_beside_comma => "A comma needs changes on both sides of it."
    :unknown_symbol(char) => "{quoted(char)} isn't a place, an x, a dot or a comma."
    :beyond_stage(place, stage) => "There's no place {place_name(place)} on {stage} bells."
    :repeated_place(typed, place) =>
      "{typed} names place {place_name(place)} twice. Is a dot missing?"
    :out_of_order(typed) => "The places in {typed} are out of order. Is a dot missing?"
    :cross_on_odd_stage(stage) => "x swaps every pair, but on {stage} bells one is left over."
    :unpaired(typed, place, stage) =>
      "In {typed} on {stage} bells, the bell in place {place_name(place)} has nobody to swap with."
    :nothing_moves => "Every bell stays put, so there's nothing to ring."
  }
}

pub fn quoted(char: Char) -> Text {
  if char.is_unsafe_to_print() { "A control character" } else { "\"{char}\"" }
}

fn place_name(place: Place) -> Text {
  if place < 9 { "{place + 1}" } else { "{symbol(place)} ({place + 1})" }
}

// With commas, each part is rung forward and then back from its last change, so x16x16x16,12 is
// x16x16x16x16x16x12.
pub fn parse(notation: Str, stage: Stage) -> List<Change> {
  claim if succeeds {
    every each in result { each.moves.size == stage }
  }

  // The lead is the one that was typed, and notation that can work is never refused.
  claim if succeeds { stands_for(notation, stage, result) }
  claim every meant: List<Change> {
    if stands_for(notation, stage, meant) { succeeds and result == meant }
  }

  is_mirrored = notation.has(',')
  var lead = List<Change>()

  spec whole = whole_lead(notation)
  for part in notation.split(',') {
    // `lead` is always what the start of `whole` stands for, and the parts that are left make up
    // the rest.
    invariant lead.size <= whole.size and are_written_as(lead, whole[..lead.size], stage)
    invariant whole[lead.size..]
      == _rest.remaining().flat_map(each => changes_rung(each, is_mirrored))
    invariant every each in notation.parts(',') {
      changes_in(each).size > 0 or _rest.remaining().has(each)
    }

    invariant every each in _rest.remaining() { notation.parts(',').has(each) }

    written = split_changes(part)
    if written.is_empty() {
      fail if is_mirrored { Refusal.empty_beside_comma } else { Refusal.empty }
    }

    spec start = lead.size
    spec rung = changes_rung(part, is_mirrored)
    prove start + rung.size <= whole.size and whole[start..start + rung.size] == rung
    prove every at in 0..written.size { whole[start + at] == written[at].bytes }

    for at, typed in written {
      invariant lead.size == start + at and are_written_as(lead, whole[..lead.size], stage)

      lead.push(parse_change(typed, stage))
    }

    if is_mirrored {
      for at in reverse 0..written.size - 1 {
        invariant lead.size == start + 2 * written.size - 1 - at

        lead.push(parse_change(written[at], stage))
      }
    }
  }

  prove every meant: List<Change> {
    if are_written_as(meant, whole, stage) { meant == lead }
  } by {
    proof has_one_meaning(meant, lead, whole, stage)
  }

  if lead.all(each => each.moves.all(move => move is :hold)) { fail Refusal.nothing_moves }
  lead
}

// Dots and spaces separate changes, and an x or a dash is a change by itself.
fn split_changes(part: Str) -> List<Text> {
  claim result.map(word => word.bytes) == changes_in(part)

  proof spacing_finds_changes(part)
  spaced = part.replace(".", " ").replace("X", "x").replace("-", "x").replace("x", " x ")
  spaced.words().map(word => Text(word))
}

fn parse_change(typed: Str, stage: Stage) -> Change {
  claim if succeeds { is_written_as(result, typed, stage) }
  claim every step: Change {
    if is_written_as(step, typed, stage) { succeeds and result == step }
  }

  if typed == "x" {
    return Change.new(stage, []) catch _ { fail Refusal.cross_on_odd_stage(stage) }
  }

  var made = List<Place>()
  for char in typed.chars {
    invariant made.size <= typed.size and _rest == typed.bytes[made.size..]
    invariant every at, place in made { place_named(typed[at]) == place and place < stage }
    invariant made.all_distinct(place => place)

    place = parse_place(char) else fail Refusal.unknown_symbol(char)
    if place >= stage { fail Refusal.beyond_stage(place, stage) }
    if made.has(place) { fail Refusal.repeated_place(typed, place) }
    made.push(place)
  }

  if not made.is_sorted() { fail Refusal.out_of_order(typed) }
  Change.new(stage, with_outside_places(made, stage)) catch e {
    fail Refusal.unpaired(typed, e.place, stage)
  }
}

// Ringers leave out the first or the last place where its bell would have nobody to swap with.
fn with_outside_places(named: [Place], stage: Stage) -> List<Place> {
  var made = copy named
  if named.first() is some(lowest) and lowest % 2 == 1 { made.push(0) }
  if named.last() is some(highest) and (stage - 1 - highest) % 2 == 1 { made.push(stage - 1) }
  made
}

fn parse_place(char: Char) -> Place? {
  claim result == place_named(Int(char))

  Place(try change.symbols.char_list().find_where(each => each.lower_ascii() == char.lower_ascii()))
}

// Writes a lead out in full. However its changes were typed, it has just one such spelling.
pub fn spell_out(lead: [Change]) -> Text {
  claim every stage: Stage {
    if has_movement(lead) and every each in lead { each.moves.size == stage } {
      stands_in_full_for(result, stage, lead) and stands_for(result, stage, lead)
    }
  }

  var notation = "", follows_places = false
  for at, each in lead {
    invariant not notation.has(',')
    invariant follows_places == (notation.size > 0 and not ends_places(notation[notation.size - 1]))
    invariant changes_in(notation).size == at
    invariant every done in 0..at {
      is_written_in_full(lead[done], changes_in(notation)[done], lead[done].moves.size)
    }

    places = places_made(each)
    proof adds_change(notation, places)
    if follows_places and not places.is_empty() { notation.add(".") }
    notation.add(if places.is_empty() { "x" } else { places })
    follows_places = not places.is_empty()
  }

  proof full_notation_implies_nothing(notation, lead.first()?.moves.size else 0, lead)
  notation
}

// Returns the notation with its implied places written in, or none if it leaves none out. It keeps
// its commas, so that she can compare it with what she typed.
pub fn write_in_places(notation: Str, stage: Stage) -> Text? {
  var parts = List<Text>(), has_implied = false
  for part in notation.split(',') {
    var changes = List<Change>()
    for typed in split_changes(part) {
      step = parse_change(typed, stage)
      if places_made(step).size > typed.size { has_implied = true }
      changes.push(step)
    }

    parts.push(spell_out(changes))
  }

  if has_implied { parts.join(",") } else { none }
}

fn places_made(step: Change) -> Text {
  claim every byte in result.bytes { place_named(byte) is not none }
  claim is_written_in_full(step, if result.is_empty() { "x" } else { result }, step.moves.size)

  var places = ""
  for place, move in step.moves {
    invariant every byte in places.bytes { place_named(byte) is some(named) and named < place }

    if move is :hold { places.add(symbol(place)) }
  }

  places
}
