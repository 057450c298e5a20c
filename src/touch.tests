import ./earnings { outcomes }
import ./progress { Outcome }
import ./tally { Tally }

// The band's clock in these tests starts with the program's.
fn bob_touch(bell: Bell = 1, pace: Pace = Pace {}) -> Touch {
  bob = Method.new("x16x16x16,12", 6)
  Touch.new(Frozen.of(bob), bell, whole_course(bob), pace, 0s)
}

fn Touch.now(self) -> Duration {
  :running(last_tick, _) = @band.state else panic("it's paused")
  last_tick
}

fn Touch.run_until(edit self, time: Int) {
  while @band.time < time {
    @tick(@now() + Duration.from_ms(min(time - @band.time, 500)))
  }
}

fn Touch.strike(edit self, row: Int, error: Int = 0, steered: Move? = none) {
  beat = @card.beats[row]
  @run_until(beat.time + error)
  @press(steered else beat.move, @now())
}

test "a course that's rung perfectly is clean, for any bell and pace" (pace: Pace) {
  var touch = bob_touch(each(0..6), pace)
  for row in 1..=60 {
    touch.strike(row)
    expect not touch.is_over()
  }

  touch.run_until(touch.rhythm.blow_time(62, 0))
  expect touch.is_over() and Tally.of(touch) == Tally { clean: 60 }
}

test "each kind of slip costs just its own row" {
  var touch = bob_touch()
  touch.strike(1, steered: :later)
  touch.strike(2, error: 300)
  touch.strike(3, error: -300, steered: :hold)
  for row in 5..=60 { touch.strike(row) }
  expect Tally.of(touch) == Tally { clean: 56, wrong: 2, early: 1, late: 1, missed: 1 }
}

test "presses in the rounds at each end aren't marked" {
  var touch = bob_touch()
  touch.strike(0)
  touch.strike(61)
  expect Tally.of(touch) == Tally { missed: 60 }
}

test "after a pause, two rows are rung again without being marked again" {
  var touch = bob_touch()
  for row in 1..=4 { touch.strike(row) }
  touch.run_until(touch.card.beats[6].time - 500)
  touch.toggle_pause(touch.now())
  touch.press(:hold, 30s)
  touch.carry_on(60s)
  expect touch.current_row() == 4
  for row in 4..=6 { touch.strike(row) }
  expect touch.is_missed(5) and Tally.of(touch) == Tally { clean: 5, missed: 1 }
}

test "rows aren't missed while the program is suspended" {
  var touch = bob_touch()
  touch.strike(1)
  touch.tick(10m)
  expect touch.band.is_paused() and Tally.of(touch) == Tally { clean: 1 }
}

test "all of a long silence counts against her, if she finds the line again" {
  var touch = bob_touch()
  touch.strike(1)
  touch.strike(9, error: 200)
  var expected: Map<Int, Outcome> = Map.of_pairs([(1, :clean), (9, :mistimed)])
  for row in 2..=8 { expected[row] = :lost }
  expect outcomes(touch) == expected
}

test "whichever rows of a drill she strikes, it's logged from just before them to just after" {
  var touch = Touch.new(bob_touch().method, 1, Passage { first: 9, last: 16 }, Pace {}, 0s)
  bits = each(1..256)
  struck = List.filled_by(8, at => at + 9).filter(row => ((bits >> (row - 9)) & 1) == 1)
  for row in struck { touch.strike(row) }
  touch.run_until(touch.rhythm.blow_time(18, 0))

  var expected = Map<Int, Outcome>()
  for row in max(struck[0] - 1, 9)..=min(struck[struck.size - 1] + 1, 16) {
    expected[row] = if struck.has(row) { :clean } else { :lost }
  }

  expect outcomes(touch) == expected
}

test "an early strike that follows no slip counts, however soon she stops" {
  var touch = Touch.new(bob_touch().method, 1, Passage { first: 9, last: 16 }, Pace {}, 0s)
  row = each(9, 10)
  for clean in 9..row { touch.strike(clean) }
  touch.strike(row, error: -200)
  touch.run_until(touch.card.beats[row].time + each(-200, 140, 141))
  expect outcomes(touch.stopped()).get(row) is some(:mistimed)
}

test "after a slip, an early strike counts at a stop only once it's surely for that row" {
  var touch = bob_touch()
  (before, steered) = (each(none, Move.later, Move.hold), each(Move.later, Move.hold))
  since_beat = each(140, 141)

  // Rows 3 and 4 both take her later.
  if before is not none { touch.strike(3, error: 200, steered: before) }
  touch.strike(4, error: -200, steered: steered)
  touch.run_until(touch.card.beats[4].time + since_beat)
  counts = before == :later and steered == :later and since_beat == 141
  expect outcomes(touch.stopped()).get(4) == if counts { Outcome.mistimed } else { none }
}

test "after a slip, an early press is dropped when she carries on, even once its beat has gone by" {
  var touch = bob_touch()
  touch.strike(3, error: 200)
  touch.strike(4, error: -200)
  touch.run_until(touch.card.beats[4].time + each(-100, 141))
  touch.toggle_pause(touch.now())
  touch.carry_on(60s)
  expect touch.card.marks.keys() == [3] and touch.open_row == 4
  touch.strike(4)
  expect outcomes(touch).get(4) is some(:clean)
}

test "an early press ends a long silence, unless it's dropped because she stops in its row" {
  var touch = bob_touch()
  stops_in = each(8, 9)
  touch.strike(2)
  touch.strike(8, error: -200)
  touch.run_until(touch.card.beats[stops_in].time + 200)
  lost = outcomes(touch.stopped())
    .filter_map((row, outcome) => if outcome is :lost { row } else { none })
  expect lost == if stops_in == 8 { [1, 3] } else { [1, 3, 4, 5, 6, 7] }
}

test "watching a course says nothing about her ringing" {
  var touch = bob_touch()
  touch.run_until(touch.rhythm.blow_time(62, 0))
  expect touch.is_over() and outcomes(touch).is_empty()
}

// She waits, and presses a key. While she holds it, the keyboard repeats it after each of
// `repeats`.
type Wait = Int where 0 <= it <= 3000
type RepeatWait = Int where 0 <= it < 100
data Hold { wait: Wait, steered: Move, repeats: List<RepeatWait> }

test "however long she holds her keys, just her own presses are marked" (
  pace: Pace,
  holds: List<Hold>,
) {
  var touch = bob_touch(pace: pace), previous: Move? = none
  var expected = copy touch.card

  // She starts in the count-in, just before row 1 can be marked.
  touch.run_until(touch.card.beats[0].time + pace.gap * 2)
  for hold in holds {
    // A finger takes 100 ms to press the same key again, but another key can follow at once.
    touch.run_until(touch.band.time + hold.wait + if hold.steered == previous { 100 } else { 0 })
    touch.press(hold.steered, touch.now())
    if 1 <= expected.nearest_row(touch.band.time) <= 60 {
      expected.press(touch.band.time, hold.steered)
    }

    for wait in hold.repeats {
      touch.press(hold.steered, touch.now() + Duration.from_ms(wait))
    }

    expect touch.card.marks == expected.marks
    previous = hold.steered
  }
}
