import ./calling { Call }

const plain_bob = "x16x16x16,12"
const grandsire = "3,1.5.1.5.1"

// Bells count from 1 here, as they do on the screen.
fn plain_rows(typed: Str, stage: Int, letters: Str, bell: Int, rows: [Int]) -> List<Int?> {
  plain_course = Touch.plain_course(typed, stage)
  touch = Touch.called(plain_course.lead, stage, calling.parse(letters))
  rows.map(row => plain_row(plain_course, touch, bell - 1, row))
}

test "a row goes by its place bell, even past the end of the plain course" {
  // In pbp the 2 rings place bells 2, 4, 6, 5, 3 and 3, and with three bobs it rings just 2.
  expect plain_rows(plain_bob, 6, "pbp", 2, [1, 12, 13, 25, 49, 61, 72])
    == [1, 12, 13, 25, 49, 49, 60]
  expect plain_rows(plain_bob, 6, "b", 2, [11, 13, 35]) == [11, 1, 11]
}

test "the plain course has no row for a call, whether or not it affects her, or for a count-in" {
  expect plain_rows(plain_bob, 6, "b", each(1..=6), [-1, 0, 12, 37]) == [none, none, none, none]
  expect plain_rows(grandsire, 5, "b", each(1..=5), [8, 9, 10]) == [8, none, none]
}

test "it has none for a place bell that she doesn't ring in it" {
  // A Grandsire bob takes the 2 out of the hunt, and puts the 4 in.
  expect plain_rows(grandsire, 5, "b", each(2, 4), [1, 11, 18]) == [1, none, none]
}

test "a place bell that it has several times goes by the lead's number, or else the next lead" {
  expect plain_rows(plain_bob, 6, "pbp", 1, [1, 13, 49, 61]) == [1, 13, 49, 1]

  // The 2 rings place bells 2, 4, 2, 4, 2 and 4 in this plain course, and just 2 with bobs.
  expect plain_rows("x34.16.12", 6, "b", 2, [1, 5, 9, 13]) == [1, 9, 9, 17]
}

// Lists the plain course's row for each row of a touch, a lead at a time, as a ringer would.
fn matched_by_place_bell(plain_course: Touch, touch: Touch, bell: Bell) -> List<Int?> {
  size = touch.lead.size
  starts = List.filled_by(plain_course.change_count() / size, at => at * size)
  var rows = List<Int?>()
  for lead_number, call in touch.calls() else [] {
    from = lead_number % starts.size
    place_bell = touch.rows[lead_number * size].find(bell)
    in_turn = copy starts[from..] + starts[..from]
    found = in_turn.filter(start => plain_course.rows[start].find(bell) == place_bell).first()
    replaced = touch.endings?.for_call(call).size else 0
    for at in 1..=size {
      rows.push(if at <= size - replaced and found is some(start) { start + at } else { none })
    }
  }

  rows
}

type Calling = List<Call> where it.size <= 4

test "any touch's rows are matched by place bell" (asked: Calling, any_bell: u8) {
  (typed, stage) = each((plain_bob, 6), (grandsire, 5), ("x34.16.12", 6), ("3.1.5.1.2", 5))
  plain_course = Touch.plain_course(typed, stage)
  touch = Touch.called(plain_course.lead, stage, copy asked + [Call.bob]) catch _ { return }
  bell = Int(any_bell) % stage
  expect List.filled_by(touch.change_count(), at => plain_row(plain_course, touch, bell, at + 1))
    == matched_by_place_bell(plain_course, touch, bell)
}
