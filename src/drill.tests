import ./go { Go }
import ./notation
import ./rhythm { Pace }

fn after(tries: [(Int, Outcome)]) -> Progress {
  var learned = Progress.new()
  for (row, outcome) in tries { learned.record(row, outcome) }
  learned
}

fn picked(tries: [(Int, Outcome)]) -> (Int, Int)? {
  pick(after(tries), Touch.plain_course("x16x16x16,12", 6))
    .map(passage => (passage.first, passage.last))
}

test "there's nothing to drill until she slips" {
  expect picked([]) is none and picked([(5, :clean)]) is none
}

test "a passage leads up to the slip from a handstroke, and stays inside the course" {
  expect picked([(12, :lost)]) == (9, 16) and picked([(13, :lost)]) == (9, 16)
  expect picked([(1, :lost)]) == (1, 8) and picked([(60, :lost)]) == (57, 60)
  expect picked([(61, :lost)]) is none
}

test "two clean tries running clear a slip" {
  expect picked([(12, :lost), (12, :clean)]) == (9, 16)
  expect picked([(12, :lost), (12, :clean), (12, :clean)]) is none
}

test "repeated, clustered and fresh slips come first" {
  expect picked([(12, :lost), (40, :lost), (40, :lost)]) == (37, 44)
  expect picked([(12, :lost), (40, :lost), (41, :lost)]) == (37, 44)
  expect picked([(12, :lost), (12, :clean), (40, :lost)]) == (37, 44)
}

test "of the passages that have her worst kind of slip, the one with the most trouble is drilled" {
  var tries = List<(Int, Outcome)>()
  for row in [2, 3, 4, 5, 6, 7, 14, 15, 16] { tries.append([(row, :lost), (row, :clean)]) }
  expect picked(tries) == (1, 8)
  tries.append([(40, :lost), (20, :lost)])
  expect picked(tries) == (13, 20)
}

type CourseRow = Int where 1 <= it <= 60

test "a wrong move is drilled before any amount of bad timing" (lost: CourseRow) {
  var tries = List<(Int, Outcome)>()
  for row in 1..=60 { tries.append([(row, :mistimed), (row, :mistimed)]) }
  tries.append([(lost, :lost), (lost, :clean)])
  expect picked(tries) is some((first, last)) and first <= lost <= last
}

fn called(typed: Str, stage: Int, letters: Str) -> Touch {
  Touch.called(notation.parse(typed, stage), stage, calling.parse(letters))
}

test "a drill doesn't end between a call and its change" {
  bobs = called("x16x16x16,12", 6, "b")
  expect [5, 6, 8].map(row => pick(after([(row, :lost)]), bobs)?.last else 0) == [8, 9, 12]
  expect picked([(6, :lost)]) == (3, 10)
}

// Returns what the conductor is calling when the band is in this row of the passage.
fn call_in_row(made: Touch, passage: Passage, row: Int) -> calling.Call? {
  var ringing = Go.new(Frozen.of(made), 1, passage, Pace { gap: 150 }, 0s), now = 0s
  while ringing.current_row() < row {
    now += 500ms
    ringing.tick(now)
  }

  ringing.call_heard()
}

test "wherever she slipped, each row of her drill has the call that it has in the whole touch" {
  made = each(
    called("x16x16x16,12", 6, "b"),
    called("3,1.5.1.5.1", 5, "bs"),
    called("x1x1", 6, "bs"),
    called("3.1.5.1.2", 5, "s"),
  )
  whole = List.filled_by(made.rows.size, row => call_in_row(made, go.whole_course(made), row))
  for slip in 1..=made.change_count() {
    passage = pick(after([(slip, :lost)]), made) else panic("she has slipped")
    expect passage.first <= slip <= passage.last
    for row in max(passage.first - 2, 0)..=passage.last {
      expect call_in_row(made, passage, row) == whole[row]
    }

    expect call_in_row(made, passage, passage.last + 1) is none
  }
}
