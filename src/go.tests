import ./earnings { outcomes }
import ./progress { Outcome }
import ./tally { Tally }

// The band's clock in these tests starts with the program's.
fn bob_go(bell: Bell = 1, pace: Pace = Pace {}) -> Go {
  bob = Touch.plain_course("x16x16x16,12", 6)
  Go.new(Frozen.of(bob), bell, whole_course(bob), pace, 0s)
}

fn Go.now(self) -> Duration {
  :running(last_tick, _) = @band.state else panic("it's paused")
  last_tick
}

fn Go.run_until(edit self, time: Int) {
  while @band.time < time {
    @tick(@now() + Duration.from_ms(min(time - @band.time, 500)))
  }
}

fn Go.strike(edit self, row: Int, error: Int = 0, steered: Move? = none) {
  beat = @card.beats[row]
  @run_until(beat.time + error)
  @press(steered else beat.move, @now())
}

test "a course that's rung perfectly is clean, for any bell and pace" (pace: Pace) {
  var go = bob_go(each(0..6), pace)
  for row in 1..=60 {
    go.strike(row)
    expect not go.is_over()
  }

  go.run_until(go.rhythm.blow_time(62, 0))
  expect go.is_over() and Tally.of(go) == Tally { clean: 60 }
}

test "each kind of slip costs just its own row" {
  var go = bob_go()
  go.strike(1, steered: :later)
  go.strike(2, error: 300)
  go.strike(3, error: -300, steered: :hold)
  for row in 5..=60 { go.strike(row) }
  expect Tally.of(go) == Tally { clean: 56, wrong: 2, early: 1, late: 1, missed: 1 }
}

test "presses in the rounds at each end aren't marked" {
  var go = bob_go()
  go.strike(0)
  go.strike(61)
  expect Tally.of(go) == Tally { missed: 60 }
}

test "after a pause, two rows are rung again without being marked again" {
  var go = bob_go()
  for row in 1..=4 { go.strike(row) }
  go.run_until(go.card.beats[6].time - 500)
  go.toggle_pause(go.now())
  go.press(:hold, 30s)
  go.carry_on(60s)
  expect go.current_row() == 4
  for row in 4..=6 { go.strike(row) }
  expect go.is_missed(5) and Tally.of(go) == Tally { clean: 5, missed: 1 }
}

test "rows aren't missed while the program is suspended" {
  var go = bob_go()
  go.strike(1)
  go.tick(10m)
  expect go.band.is_paused() and Tally.of(go) == Tally { clean: 1 }
}

test "all of a long silence counts against her, if she finds the line again" {
  var go = bob_go()
  go.strike(1)
  go.strike(9, error: 200)
  var expected: Map<Int, Outcome> = Map.of_pairs([(1, :clean), (9, :mistimed)])
  for row in 2..=8 { expected[row] = :lost }
  expect outcomes(go) == expected
}

test "whichever rows of a drill she strikes, it's logged from just before them to just after" {
  var go = Go.new(bob_go().touch, 1, Passage { first: 9, last: 16 }, Pace {}, 0s)
  bits = each(1..256)
  struck = List.filled_by(8, at => at + 9).filter(row => ((bits >> (row - 9)) & 1) == 1)
  for row in struck { go.strike(row) }
  go.run_until(go.rhythm.blow_time(18, 0))

  var expected = Map<Int, Outcome>()
  for row in max(struck[0] - 1, 9)..=min(struck[struck.size - 1] + 1, 16) {
    expected[row] = if struck.has(row) { :clean } else { :lost }
  }

  expect outcomes(go) == expected
}

test "an early strike that follows no slip counts, however soon she stops" {
  var go = Go.new(bob_go().touch, 1, Passage { first: 9, last: 16 }, Pace {}, 0s)
  row = each(9, 10)
  for clean in 9..row { go.strike(clean) }
  go.strike(row, error: -200)
  go.run_until(go.card.beats[row].time + each(-200, 140, 141))
  expect outcomes(go.stopped()).get(row) is some(:mistimed)
}

test "after a slip, an early strike counts at a stop only once it's surely for that row" {
  var go = bob_go()
  (before, steered) = (each(none, Move.later, Move.hold), each(Move.later, Move.hold))
  since_beat = each(140, 141)

  // Rows 3 and 4 both take her later.
  if before is not none { go.strike(3, error: 200, steered: before) }
  go.strike(4, error: -200, steered: steered)
  go.run_until(go.card.beats[4].time + since_beat)
  counts = before == :later and steered == :later and since_beat == 141
  expect outcomes(go.stopped()).get(4) == if counts { Outcome.mistimed } else { none }
}

test "after a slip, an early press is dropped when she carries on, even once its beat has gone by" {
  var go = bob_go()
  go.strike(3, error: 200)
  go.strike(4, error: -200)
  go.run_until(go.card.beats[4].time + each(-100, 141))
  go.toggle_pause(go.now())
  go.carry_on(60s)
  expect go.card.marks.keys() == [3] and go.open_row == 4
  go.strike(4)
  expect outcomes(go).get(4) is some(:clean)
}

test "an early press ends a long silence, unless it's dropped because she stops in its row" {
  var go = bob_go()
  stops_in = each(8, 9)
  go.strike(2)
  go.strike(8, error: -200)
  go.run_until(go.card.beats[stops_in].time + 200)
  lost =
    outcomes(go.stopped()).filter_map((row, outcome) => if outcome is :lost { row } else { none })
  expect lost == if stops_in == 8 { [1, 3] } else { [1, 3, 4, 5, 6, 7] }
}

test "watching a course says nothing about her ringing" {
  var go = bob_go()
  go.run_until(go.rhythm.blow_time(62, 0))
  expect go.is_over() and outcomes(go).is_empty()
}

// She waits, and presses a key. While she holds it, the keyboard repeats it after each of
// `repeats`.
type Wait = Int where 0 <= it <= 3000
type RepeatWait = Int where 0 <= it < 100
data Hold { wait: Wait, steered: Move, repeats: List<RepeatWait> }

test "however long she holds her keys, just her own presses are marked" (
  pace: Pace,
  holds: List<Hold>,
) {
  var go = bob_go(pace: pace), previous: Move? = none
  var expected = copy go.card

  // She starts in the count-in, just before row 1 can be marked.
  go.run_until(go.card.beats[0].time + pace.gap * 2)
  for hold in holds {
    // A finger takes 100 ms to press the same key again, but another key can follow at once.
    go.run_until(go.band.time + hold.wait + if hold.steered == previous { 100 } else { 0 })
    go.press(hold.steered, go.now())
    if 1 <= expected.nearest_row(go.band.time) <= 60 { expected.press(go.band.time, hold.steered) }

    for wait in hold.repeats { go.press(hold.steered, go.now() + Duration.from_ms(wait)) }

    expect go.card.marks == expected.marks
    previous = hold.steered
  }
}
