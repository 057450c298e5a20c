// Picks the passage that she most needs to practice.
import ./calling { rows_of_notice }
import ./method { Method }
import ./progress { Outcome, Progress, has_slip }
import ./rhythm { is_handstroke }
import ./touch { Passage }

const passage_rows = 8
const least_run_up = 3

// How soon a row should be drilled, by her last two tries at it. It's 0 if she has no slip there.
table urgency_of(latest: Outcome, previous: Outcome?) -> Int {
  :lost     | _               => 4
  _         | some(:lost)     => 3
  :mistimed | _               => 2
  _         | some(:mistimed) => 1
  _         | _               => 0
}

fn urgency(learned: Progress, row: Int) -> Int {
  claim every kind in 1..=4 {
    (result >= 5 - kind) == any worst in 1..=kind { has_slip(learned.rows.get(row), worst) }
  }

  history = learned.rows.get(row) else return 0
  urgency_of(history.latest, history.previous)
}

fn passage_urgency(learned: Progress, passage: Passage) -> Int {
  claim every row in passage.first..=passage.last { urgency(learned, row) <= result }
  claim any row in passage.first..=passage.last { urgency(learned, row) == result }

  var most = urgency(learned, passage.first)
  for row in passage.first..=passage.last { most = max(most, urgency(learned, row)) }
  most
}

// One lost row outweighs a whole passage of bad timing.
table weight(outcome: Outcome) -> Int {
  :clean    => 0
  :mistimed => 1
  :lost     => 25
}

// A slip counts until she has rung that row cleanly twice running, and a fresh one counts double.
fn trouble(learned: Progress, row: Int) -> Int {
  history = learned.rows.get(row) else return 0
  2 * weight(history.latest) + if history.previous is some(outcome) { weight(outcome) } else { 0 }
}

fn passage_trouble(learned: Progress, passage: Passage) -> Int {
  // Eight rows of bad timing come to 24 at most, so a lost row always outweighs them.
  claim if has_lost_row(learned, passage) {
    result >= 25
  } else {
    result <= 3 * (passage.last - passage.first + 1)
  }

  var total = 0
  for row in passage.first..=passage.last {
    invariant if any done in passage.first..row { was_lost_lately(learned, done) } {
      total >= 25
    } else {
      total <= 3 * (row - passage.first)
    }

    total += trouble(learned, row)
  }

  total
}

// The passage starts at handstroke, as ringing always does.
fn passage_around(row: Int, method: Method) -> Passage {
  require 1 <= row <= method.change_count()

  claim result.first <= row <= result.last <= method.change_count()
    and result.last - result.first < 8

  start = max(row - least_run_up, 1)
  first = if is_handstroke(start) { start } else { start - 1 }
  Passage {
    first,
    last: short_of_call(min(first + passage_rows - 1, method.change_count()), method),
  }
}

// If a drill that ended at `last` would stop between a call and its first change, returns the row
// before that call is made. Otherwise she'd be told of a call that she doesn't get to ring.
fn short_of_call(last: Int, method: Method) -> Int {
  claim last - 2 <= result <= last and (last < method.change_count() or result == last)
  claim if method.calling.is_empty() { result == last }

  if method.call_replacing(last) is not none { return last }
  for row in last + 1..=last + rows_of_notice {
    if method.call_replacing(row) is not none { return row - rows_of_notice - 1 }
  }

  last
}

spec fn has_slipped_lately(learned: Progress, row: Int) -> Bool {
  learned.rows.get(row) is some(history)
    and (history.latest is not :clean or history.previous is some(:mistimed | :lost))
}

spec fn was_lost_lately(learned: Progress, row: Int) -> Bool {
  learned.rows.get(row) is some(history)
    and (history.latest is :lost or history.previous is some(:lost))
}

spec fn has_lost_row(learned: Progress, passage: Passage) -> Bool {
  any row in passage.first..=passage.last { was_lost_lately(learned, row) }
}

// Returns the slip to build a drill around. Of the passages that have her worst kind of slip, its
// own has the most trouble.
fn worst_row(learned: Progress, method: Method) -> Int? {
  claim if result is some(found) {
    1 <= found <= method.change_count() and has_slipped_lately(learned, found)
  }

  claim every row in 1..=method.change_count() {
    if has_slipped_lately(learned, row) {
      result is some(found)
        and urgency(learned, row) <= passage_urgency(learned, passage_around(found, method))
    }
  }

  change_count = method.change_count()
  rows = List.filled_by(change_count, at => at + 1)
  troubled = rows.filter(row => trouble(learned, row) > 0)
  prove every row in 1..=change_count {
    if has_slipped_lately(learned, row) { troubled.has(row) }
  } by {
    prove rows[row - 1] == row
  }

  troubled.max_by(row => {
    passage = passage_around(row, method)
    (passage_urgency(learned, passage), passage_trouble(learned, passage))
  })
}

pub fn pick(learned: Progress, method: Method) -> Passage? {
  // She's only ever sent to a row where she slipped in one of her last two tries.
  claim if result is some(passage) {
    passage.last <= method.change_count()
      and passage.last - passage.first < 8
      and any row in passage.first..=passage.last { has_slipped_lately(learned, row) }
  }

  // While there's such a row, there's something to drill.
  claim if result is none {
    every row in 1..=method.change_count() { not has_slipped_lately(learned, row) }
  }

  // She's never sent to polish her timing while there's a row where she got lost.
  claim every row in 1..=method.change_count() {
    if was_lost_lately(learned, row) { result is some(passage) and has_lost_row(learned, passage) }
  }

  // Whatever slip she has, the drill has one that's at least as bad.
  claim every slipped in 1..=method.change_count() {
    every kind in 1..=4 {
      if has_slip(learned.rows.get(slipped), kind) {
        result is some(passage) and any row in passage.first..=passage.last {
          any worst in 1..=kind { has_slip(learned.rows.get(row), worst) }
        }
      }
    }
  }

  worst = try worst_row(learned, method)
  passage_around(worst, method)
}
