// Picks the passage that she most needs to practice.
import ./calling { rows_of_notice }
import ./go { Passage }
import ./progress { Outcome, Progress }
import ./rhythm { is_handstroke }
import ./slip { has_any_slip, has_worst_kind, is_around_slip, slip_count }
import ./touch { Touch }

const passage_rows = 8
const least_run_up = 3

// Each row where she has slipped has a passage around it. The one that's drilled is chosen by:
// 1. its urgency, which is that of the worst slip in it
// 2. its trouble, which adds up all of its slips
// 3. coming first in the touch
pub fn pick(learned: Progress, touch: Touch) -> Passage? {
  claim if result is some(passage) { is_around_slip(passage, learned, touch.change_count()) }
  claim has_worst_kind(result, learned, touch.change_count())

  worst = try worst_row(learned, touch)
  passage_around(worst, touch)
}

// Returns the row to build the drill around.
fn worst_row(learned: Progress, touch: Touch) -> Int? {
  claim if result is some(found) {
    1 <= found <= touch.change_count() and has_any_slip(learned, found)
  }

  claim every row in 1..=touch.change_count() {
    if has_any_slip(learned, row) {
      result is some(found)
        and urgency(learned, row) <= passage_urgency(learned, passage_around(found, touch))
    }
  }

  change_count = touch.change_count()
  rows = List.filled_by(change_count, at => at + 1)
  troubled = rows.filter(row => trouble(learned, row) > 0)
  prove every row in 1..=change_count {
    if has_any_slip(learned, row) { troubled.has(row) }
  } by {
    prove rows[row - 1] == row
  }

  troubled.max_by(row => {
    passage = passage_around(row, touch)
    (passage_urgency(learned, passage), passage_trouble(learned, passage))
  })
}

// How soon a row should be drilled, by her last two tries at it. It's 0 if she has no slip there.
table urgency_of(latest: Outcome, previous: Outcome?) -> Int {
  :lost     | _               => 4
  _         | some(:lost)     => 3
  :mistimed | _               => 2
  _         | some(:mistimed) => 1
  _         | _               => 0
}

fn urgency(learned: Progress, row: Int) -> Int {
  history = learned.rows.get(row) else return 0
  urgency_of(history.latest, history.previous)
}

fn passage_urgency(learned: Progress, passage: Passage) -> Int {
  claim every row in passage.first..=passage.last { urgency(learned, row) <= result }
  claim any row in passage.first..=passage.last { urgency(learned, row) == result }

  var most = urgency(learned, passage.first)
  for row in passage.first..=passage.last { most = max(most, urgency(learned, row)) }
  most
}

// What one try adds to a passage's trouble. This only decides between passages that are as urgent
// as each other.
table weight(outcome: Outcome) -> Int {
  :clean    => 0
  :mistimed => 1
  :lost     => 25
}

// A slip counts until she has rung that row cleanly twice running, and a fresh one counts double.
fn trouble(learned: Progress, row: Int) -> Int {
  history = learned.rows.get(row) else return 0
  2 * weight(history.latest) + if history.previous is some(outcome) { weight(outcome) } else { 0 }
}

spec fn trouble_meant(learned: Progress, first: Int, end: Int) -> Int {
  50 * slip_count(learned, first, end, :lost_at_latest)
    + 25 * slip_count(learned, first, end, :lost_at_previous)
    + 2 * slip_count(learned, first, end, :mistimed_at_latest)
    + slip_count(learned, first, end, :mistimed_at_previous)
}

fn passage_trouble(learned: Progress, passage: Passage) -> Int {
  claim result == trouble_meant(learned, passage.first, passage.last + 1)

  var total = 0
  for row in passage.first..=passage.last {
    invariant total == trouble_meant(learned, passage.first, row)

    total += trouble(learned, row)
  }

  total
}

// The passage starts at handstroke, as ringing always does.
fn passage_around(row: Int, touch: Touch) -> Passage {
  require 1 <= row <= touch.change_count()

  claim result.first <= row <= result.last <= touch.change_count()
    and result.last - result.first < 8

  start = max(row - least_run_up, 1)
  first = if is_handstroke(start) { start } else { start - 1 }
  Passage { first, last: short_of_call(min(first + passage_rows - 1, touch.change_count()), touch) }
}

// If a drill that ended at `last` would stop between a call and its first change, returns the row
// before that call is made. Otherwise she'd be told of a call that she doesn't get to ring.
fn short_of_call(last: Int, touch: Touch) -> Int {
  claim last - 2 <= result <= last and (last < touch.change_count() or result == last)
  claim if touch.calling.is_empty() { result == last }

  if touch.call_replacing(last) is not none { return last }
  for row in last + 1..=last + rows_of_notice {
    if touch.call_replacing(row) is not none { return row - rows_of_notice - 1 }
  }

  last
}
