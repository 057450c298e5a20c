fn after(tries: [(Int, Outcome)]) -> Progress {
  var learned = Progress.new()
  for (row, outcome) in tries { learned.record(row, outcome) }
  learned
}

fn picked(tries: [(Int, Outcome)]) -> (Int, Int)? {
  pick(after(tries), 60).map(passage => (passage.first, passage.last))
}

test "there's nothing to drill until she slips" {
  expect picked([]) is none and picked([(5, :clean)]) is none
}

test "a passage leads up to the slip from a handstroke, and stays inside the course" {
  expect picked([(12, :lost)]) == (9, 16) and picked([(13, :lost)]) == (9, 16)
  expect picked([(1, :lost)]) == (1, 8) and picked([(60, :lost)]) == (57, 60)
  expect picked([(61, :lost)]) is none
}

test "two clean tries running clear a slip" {
  expect picked([(12, :lost), (12, :clean)]) == (9, 16)
  expect picked([(12, :lost), (12, :clean), (12, :clean)]) is none
}

test "repeated, clustered and fresh slips come first" {
  expect picked([(12, :lost), (40, :lost), (40, :lost)]) == (37, 44)
  expect picked([(12, :lost), (40, :lost), (41, :lost)]) == (37, 44)
  expect picked([(12, :lost), (12, :clean), (40, :lost)]) == (37, 44)
}

type CourseRow = Int where 1 <= it <= 60

test "a wrong move is drilled before any amount of bad timing" (lost: CourseRow) {
  var tries = List<(Int, Outcome)>()
  for row in 1..=60 { tries.append([(row, :mistimed), (row, :mistimed)]) }
  tries.append([(lost, :lost), (lost, :clean)])
  expect picked(tries) is some((first, last)) and first <= lost <= last
}
