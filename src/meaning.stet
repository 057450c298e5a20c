// What place notation means, for claims. None of this is built, and it calls none of the code that
// reads or writes notation, so that a slip there can't be shared.
import ./change { Change }

// The place that a character stands for, given its code.
pub spec fn place_named(code: Int) -> Int? {
  match code {
    '1'..='9' => code - '1'
    '0' => 9
    'E' | 'e' => 10
    'T' | 't' => 11
    'A'..='D' => 12 + code - 'A'
    'a'..='d' => 12 + code - 'a'
    else => none
  }
}

spec fn lists_places_in_order(typed: [u8], stage: Int) -> Bool {
  (every byte in typed { place_named(byte) is some(place) and place < stage })
    and every later in 0..typed.size {
      every earlier in 0..later {
        (place_named(typed[earlier]) else 0) < (place_named(typed[later]) else 0)
      }
    }
}

spec fn is_named(place: Int, typed: [u8]) -> Bool {
  any byte in typed { place_named(byte) == place }
}

// The first place is implied if an odd number of places lie below the lowest one that's named, and
// the last if an odd number lie above the highest.
spec fn is_implied(place: Int, typed: [u8], stage: Int) -> Bool {
  if typed.size == 0 { return false }
  below = place_named(typed[0]) else 0
  above = stage - 1 - (place_named(typed[typed.size - 1]) else 0)
  (place == 0 and below % 2 == 1) or (place == stage - 1 and above % 2 == 1)
}

// x swaps every pair. Anything else lists the places that stay put, in order, but may leave out the
// outside ones.
pub spec fn is_written_as(step: Change, typed: [u8], stage: Int) -> Bool {
  opaque

  claim if result { step.moves.size == stage }

  if step.moves.size != stage { return false }
  if typed == "x" {
    return every move in step.moves { move is not :hold }
  }

  lists_places_in_order(typed, stage) and every place in 0..stage {
    (step.moves[place] is :hold) == (is_named(place, typed) or is_implied(place, typed, stage))
  }
}

// The same, with no place left out.
pub spec fn is_written_in_full(step: Change, typed: [u8], stage: Int) -> Bool {
  opaque

  if step.moves.size != stage { return false }
  if typed == "x" {
    return every move in step.moves { move is not :hold }
  }

  lists_places_in_order(typed, stage)
    and every place in 0..stage { (step.moves[place] is :hold) == is_named(place, typed) }
}

pub spec fn is_cross(byte: u8) -> Bool { byte is 'x' | 'X' | '-' }

pub spec fn is_separator(byte: u8) -> Bool { byte is '.' | ' ' | '\t' | '\n' | '\r' | 12 }

pub spec fn ends_places(byte: u8) -> Bool { is_cross(byte) or is_separator(byte) }

// The changes that are written in text with no commas. A cross is a change by itself, and a list of
// places runs up to the next cross or separator.
pub spec fn changes_in(part: [u8]) -> [[u8]] {
  decreases part.size

  first = part.first() else return []
  if is_separator(first) { return changes_in(part[1..]) }
  if is_cross(first) { return [['x']] + changes_in(part[1..]) }
  end = part.find_where(byte => ends_places(byte)) else part.size
  [part[..end]] + changes_in(part[end..])
}

// With commas, each part is rung forward and then back from its last change.
pub spec fn changes_rung(part: [u8], is_mirrored: Bool) -> [[u8]] {
  written = changes_in(part)
  if is_mirrored and written.size > 0 {
    written + written[..written.size - 1].reversed()
  } else {
    written
  }
}

pub spec fn whole_lead(notation: [u8]) -> [[u8]] {
  notation.parts(',').flat_map(part => changes_rung(part, notation.has(',')))
}

pub spec fn are_written_as(lead: [Change], written: [[u8]], stage: Int) -> Bool {
  lead.size == written.size
    and every at in 0..lead.size { is_written_as(lead[at], written[at], stage) }
}

pub spec fn has_movement(lead: [Change]) -> Bool {
  any step in lead {
    any move in step.moves { move is not :hold }
  }
}

// True if `notation` stands for `lead` on this many bells. Notation can work if it stands for some
// lead.
pub spec fn stands_for(notation: [u8], stage: Int, lead: [Change]) -> Bool {
  (every part in notation.parts(',') { changes_in(part).size > 0 })
    and are_written_as(lead, whole_lead(notation), stage)
    and has_movement(lead)
}

// The same, for notation that leaves out no place. The logbook only holds this kind.
pub spec fn stands_in_full_for(notation: [u8], stage: Int, lead: [Change]) -> Bool {
  written = whole_lead(notation)
  (every part in notation.parts(',') { changes_in(part).size > 0 })
    and lead.size == written.size
    and (every at in 0..lead.size { is_written_in_full(lead[at], written[at], stage) })
    and has_movement(lead)
}
