// Lemmas for the claims in notation.stet.
part of notation

// What `split_changes` does to a part before it takes the words.
spec fn spaced_out(part: [u8]) -> [u8] {
  part.replace(".", " ").replace("X", "x").replace("-", "x").replace("x", " x ")
}

proof fn replaces_first_byte(first: u8, rest: [u8], byte: u8, by: [u8]) {
  claim ([first] + rest).replace([byte], by)
    == (if first == byte { by } else { [first] }) + rest.replace([byte], by)

  text = [first] + rest
  finds_one_byte(text, byte)
}

proof fn finds_one_byte(text: [u8], byte: u8) { claim text.find_bytes([byte]) == text.find(byte) }

proof fn spaces_first_byte(part: [u8]) {
  require part.size > 0

  claim spaced_out(part)
    == (if is_cross(part[0]) { " x ".bytes } else if part[0] == '.' { [' '] } else { [part[0]] })
      + spaced_out(part[1..])

  a = part[0]
  b: u8 = if a == '.' { ' ' } else { a }
  c: u8 = if b == 'X' { 'x' } else { b }
  d: u8 = if c == '-' { 'x' } else { c }
  rest = part[1..]

  // Each of the four replacements acts on the first byte by itself.
  replaces_first_byte(a, rest, '.', " ")
  replaces_first_byte(b, rest.replace(".", " "), 'X', "x")                    // A capital cross.
  replaces_first_byte(c, rest.replace(".", " ").replace("X", "x"), '-', "x")  // A dash.
  replaces_first_byte(d, rest.replace(".", " ").replace("X", "x").replace("-", "x"), 'x', " x ")
}

proof fn leaves_places_alone(part: [u8], end: Int) {
  require 0 <= end <= part.size, every at in 0..end { not ends_places(part[at]) }
  decreases end

  claim spaced_out(part) == part[..end] + spaced_out(part[end..])

  if end > 0 {
    spaces_first_byte(part)
    leaves_places_alone(part[1..], end - 1)
  }
}

proof fn skips_space(space: u8, rest: [u8]) {
  require space.is_space()

  claim ([space] + rest).word_list() == rest.word_list()
}

proof fn takes_word(word: [u8], rest: [u8]) {
  require word.size > 0, every byte in word { not byte.is_space() }
  require rest.size == 0 or rest[0].is_space()

  claim (word + rest).word_list() == [word] + rest.word_list()
}

proof fn spacing_finds_changes(part: [u8]) {
  decreases part.size

  claim spaced_out(part).word_list() == changes_in(part)

  if part.size == 0 { return }
  if ends_places(part[0]) {
    rest = spaced_out(part[1..])
    spaces_first_byte(part)
    spacing_finds_changes(part[1..])
    if is_cross(part[0]) {
      skips_space(' ', rest)
      takes_word(['x'], [' '] + rest)
      skips_space(' ', ['x'] + ([' '] + rest))
    }
  } else {
    end = part.find_where(byte => ends_places(byte)) else part.size
    leaves_places_alone(part, end)
    spacing_finds_changes(part[end..])
  }
}

// No notation stands for two leads.
pub proof fn is_unambiguous(notation: [u8], stage: Int, a: [Change], b: [Change]) {
  claim if stands_for(notation, stage, a) and stands_for(notation, stage, b) { a == b }

  if stands_for(notation, stage, a) and stands_for(notation, stage, b) {
    has_one_meaning(a, b, whole_lead(notation), stage)
  }
}

proof fn has_one_meaning(a: [Change], b: [Change], written: [[u8]], stage: Int) {
  require are_written_as(a, written, stage), are_written_as(b, written, stage)

  claim a == b

  prove every at in 0..a.size { a[at] == b[at] } by { same_places_same_change(a[at], b[at], stage) }
}

proof fn same_places_same_change(a: Change, b: Change, end: Int) {
  require 0 <= end <= a.moves.size, a.moves.size == b.moves.size
  require every place in 0..end { (a.moves[place] is :hold) == (b.moves[place] is :hold) }
  decreases end

  claim every place in 0..end { a.moves[place] == b.moves[place] }

  if end > 0 { same_places_same_change(a, b, end - 1) }
}

// Notation that names all of its places stands for just those.
pub proof fn full_notation_implies_nothing(notation: [u8], stage: Int, lead: [Change]) {
  claim if stands_in_full_for(notation, stage, lead) { stands_for(notation, stage, lead) }

  if stands_in_full_for(notation, stage, lead) {
    written = whole_lead(notation)
    prove every at in 0..lead.size { is_written_as(lead[at], written[at], stage) } by {
      full_change_implies_nothing(lead[at], written[at], stage)
    }
  }
}

proof fn full_change_implies_nothing(step: Change, typed: [u8], stage: Int) {
  require is_written_in_full(step, typed, stage)

  claim is_written_as(step, typed, stage)

  if typed != "x" and typed.size > 0 {
    swaps_come_in_pairs(step, 0, place_named(typed[0]) else 0)
    swaps_come_in_pairs(step, (place_named(typed[typed.size - 1]) else 0) + 1, stage)
  }
}

// A run of bells that all swap, with no swap across either end, is of an even number.
proof fn swaps_come_in_pairs(step: Change, from: Int, to: Int) {
  require 0 <= from <= to <= step.moves.size
  require every place in from..to { step.moves[place] is not :hold }
  require step.moves.get(from - 1) is not some(:later), step.moves.get(to) is not some(:earlier)
  decreases to - from

  claim (to - from) % 2 == 0

  if from < to { swaps_come_in_pairs(step, from + 2, to) }
}

// A list of places can't run on past a cross or a separator.
proof fn joins_changes(a: [u8], b: [u8]) {
  require a.size == 0 or b.size == 0 or ends_places(a[a.size - 1]) or ends_places(b[0])
  decreases a.size

  claim changes_in(a + b) == changes_in(a) + changes_in(b)

  if a.size == 0 or b.size == 0 { return }
  end = if ends_places(a[0]) { 1 } else { a.find_where(byte => ends_places(byte)) else a.size }
  prove ends_places(a[0]) or (a + b).find_where(byte => ends_places(byte)) == end
  joins_changes(a[end..], b)
}

// The three ways in which `spell_out` adds a change.
proof fn adds_change(text: [u8], places: [u8]) {
  require every byte in places { place_named(byte) is not none }

  claim changes_in(text + ['x']) == changes_in(text) + [['x']]
  claim if places.size > 0 {
    changes_in(text + ['.'] + places) == changes_in(text) + [places]
  }

  claim if places.size > 0 and (text.size == 0 or ends_places(text[text.size - 1])) {
    changes_in(text + places) == changes_in(text) + [places]
  }

  prove if places.size > 0 { changes_in(places) == [places] }

  joins_changes(text, ['.'])
}
