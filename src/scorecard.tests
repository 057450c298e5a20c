// The 2 in Plain Bob Minor leads at 2.8 s and 5.2 s, and strikes in seconds place at 8.4 s.
fn bob_card() -> Scorecard {
  Scorecard.new(Touch.plain_course("x16x16x16,12", 6), 1, Pace {})
}

fn Scorecard.verdict(self, row: Int) -> (Bool, Timing)? {
  @marks.get(row).map(mark => (mark.is_right_move, mark.timing))
}

test "her beats follow her bell's place" {
  expect bob_card().beats[1..4] == [
    Beat { time: 2800, move: :earlier },
    Beat { time: 5200, move: :hold },
    Beat { time: 8400, move: :later },
  ]
}

test "the move and the timing are marked separately" {
  (steered, is_right) = each((Move.earlier, true), (Move.hold, false), (Move.later, false))
  (time, timing) =
    each((2659, Timing.early), (2660, Timing.on_time), (2940, Timing.on_time), (2941, Timing.late))
  var card = bob_card()
  card.press(time, steered)
  expect card.verdict(1) == some((is_right, timing)) and card.marks.size == 1
}

test "a press so late that it's nearer the next beat doesn't spoil that row" {
  var card = bob_card()
  card.press(4300, :earlier)
  card.press(5210, :hold)
  expect card.verdict(1) is none and card.verdict(2) == some((true, Timing.on_time))
}

test "a wrong move on the beat can't be taken back" {
  var card = bob_card()
  card.press(2700, :later)
  card.press(2800, :earlier)
  expect card.verdict(1) == some((false, Timing.on_time))
}

test "of two presses off the beat, the nearer stands" {
  var card = bob_card()
  card.press(2000, :hold)
  card.press(3000, :earlier)
  card.press(3500, :later)
  expect card.verdict(1) == some((true, Timing.late))
}

test "after a clean row, an early wrong move isn't taken back by a press that's further off" {
  var card = bob_card()
  card.press(2800, :earlier)
  card.press(5000, :later)
  card.press(5600, :hold)
  expect card.verdict(2) == some((false, Timing.early))
}

test "after any muddle, good ringing scores in full" (pace: Pace, muddle: List<(u16, Move)>) {
  var card = Scorecard.new(Touch.plain_course("x16x16x16,12", 6), 3, pace)
  recovery = card.beats[10].time - card.tolerance
  for (time, steered) in muddle { card.press(recovery - 1 - time, steered) }
  for row in 10..=60 { card.press(card.beats[row].time, card.beats[row].move) }
  for row in 10..=60 { expect card.verdict(row) == some((true, Timing.on_time)) }
}

// How far a press is through the times at which it could come.
type Percent = Int where 0 <= it <= 100
data Press { when: Percent, steered: Move }

fn Press.time(self, from: Int, to: Int) -> Int { from + (to - from) * @when / 100 }

test "the row after a slip is marked as if she hadn't slipped" (
  pace: Pace,
  slip: Press,
  next: Press,
) {
  var slipped = Scorecard.new(Touch.plain_course("x14x14,12", 4), 1, pace)
  var clean = copy slipped
  row = each(1..=8)
  (beat, next_beat) = (clean.beats[row].time, clean.beats[row + 1].time)
  next_time = next.time((beat + next_beat) / 2 + 1, (next_beat + clean.beats[row + 2].time) / 2)

  // A press that's on time for the next row can't be told from her press for that row.
  slipped.press(slip.time(beat, min(next_time, next_beat - clean.tolerance) - 1), slip.steered)
  clean.press(beat, clean.beats[row].move)

  slipped.press(next_time, next.steered)
  clean.press(next_time, next.steered)
  expect clean.marks.has(row + 1) and slipped.marks.get(row + 1) == clean.marks.get(row + 1)
}
