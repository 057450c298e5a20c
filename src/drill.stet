// Picks the passage that she most needs to practice.
import ./progress { Outcome, Progress }
import ./rhythm { is_handstroke }
import ./touch { Passage }

const passage_rows = 8
const least_run_up = 3

// One lost row outweighs a whole passage of bad timing.
table weight(outcome: Outcome) -> Int {
  :clean    => 0
  :mistimed => 1
  :lost     => 25
}

// A slip counts until she has rung that row cleanly twice running, and a fresh one counts double.
fn trouble(learned: Progress, row: Int) -> Int {
  history = learned.rows.get(row) else return 0
  2 * weight(history.latest) + if history.previous is some(outcome) { weight(outcome) } else { 0 }
}

fn passage_trouble(learned: Progress, passage: Passage) -> Int {
  // Eight rows of bad timing come to 24 at most, so a lost row always outweighs them.
  claim if has_lost_row(learned, passage) {
    result >= 25
  } else {
    result <= 3 * (passage.last - passage.first + 1)
  }

  var total = 0
  for row in passage.first..=passage.last {
    invariant if any done in passage.first..row { was_lost_lately(learned, done) } {
      total >= 25
    } else {
      total <= 3 * (row - passage.first)
    }

    total += trouble(learned, row)
  }

  total
}

// The passage starts at handstroke, as ringing always does.
fn passage_around(row: Int, change_count: Int) -> Passage {
  require 1 <= row <= change_count

  claim result.first <= row <= result.last <= change_count and result.last - result.first < 8

  start = max(row - least_run_up, 1)
  first = if is_handstroke(start) { start } else { start - 1 }
  Passage { first, last: min(first + passage_rows - 1, change_count) }
}

spec fn has_slipped_lately(learned: Progress, row: Int) -> Bool {
  learned.rows.get(row) is some(history)
    and (history.latest is not :clean or history.previous is some(:mistimed | :lost))
}

spec fn was_lost_lately(learned: Progress, row: Int) -> Bool {
  learned.rows.get(row) is some(history)
    and (history.latest is :lost or history.previous is some(:lost))
}

spec fn has_lost_row(learned: Progress, passage: Passage) -> Bool {
  any row in passage.first..=passage.last { was_lost_lately(learned, row) }
}

pub fn pick(learned: Progress, change_count: Size) -> Passage? {
  // She's only ever sent to a row where she slipped in one of her last two tries.
  claim if result is some(passage) {
    passage.last <= change_count
      and passage.last - passage.first < 8
      and any row in passage.first..=passage.last { has_slipped_lately(learned, row) }
  }

  // While there's such a row, there's something to drill.
  claim if result is none {
    every row in 1..=change_count { not has_slipped_lately(learned, row) }
  }

  // She's never sent to polish her timing while there's a row where she got lost.
  claim every row in 1..=change_count {
    if was_lost_lately(learned, row) { result is some(passage) and has_lost_row(learned, passage) }
  }

  rows = List.filled_by(change_count, at => at + 1)
  troubled = rows.filter(row => trouble(learned, row) > 0)
  prove every row in 1..=change_count {
    if has_slipped_lately(learned, row) { troubled.has(row) }
  } by {
    prove rows[row - 1] == row
  }

  worst = try troubled.max_by(row => passage_trouble(learned, passage_around(row, change_count)))
  passage_around(worst, change_count)
}
