// What each row of a go earned, for the logbook.
import ./go { Go }
import ./progress { Outcome }

pub fn outcomes(rung: Go) -> Map<Int, Outcome> {
  claim every row: Int { result.get(row) == earned(rung, row) }

  // No row that she struck is left out, and a go that she only watched says nothing.
  claim every row, _ in rung.card.marks { result.has(row) }
  claim result.is_empty() == rung.card.marks.is_empty()

  var found = Map<Int, Outcome>()
  struck = rung.card.marks.keys()
  (some(first), some(last)) = (struck.min(), struck.max()) else return found
  for row in rung.passage.first..rung.rung_end() {
    invariant every done: Int {
      found.get(done) == if done < row { earned(rung, done) } else { none }
    }

    was_ringing = first - 1 <= row <= last + 1
    if outcome_of(rung, row, was_ringing) is some(outcome) { found[row] = outcome }
  }

  found
}

// Returns what a row says about her ringing. A silent row says something only if she was ringing
// then, and not just watching, or away from the keyboard.
fn outcome_of(rung: Go, row: Int, was_ringing: Bool) -> Outcome? {
  proved require rung.card.marks.has(row) or was_ringing == was_ringing_at(rung, row)

  claim if rung.passage.first <= row <= rung.passage.last { result == earned(rung, row) }
  claim if rung.mark(row) is some(mark) {
    result is some(outcome)
      and (outcome is :lost) == not mark.is_right_move
      and (outcome is :clean) == (mark.is_right_move and mark.timing is :on_time)
  } else {
    result is none
      or (result is some(:lost) and row < rung.open_row and not rung.card.marks.is_empty())
  }

  if rung.mark(row) is some(mark) {
    return if not mark.is_right_move { :lost } else if mark.is_clean() { :clean } else { :mistimed }
  }

  if rung.is_missed(row) and was_ringing { :lost } else { none }
}

// What the logbook should be told about a row, going by what she pressed and when.
pub spec fn earned(rung: Go, row: Int) -> Outcome? {
  if not (rung.passage.first <= row <= rung.passage.last) { return none }
  mark = rung.card.marks.get(row) else {
    return if row < rung.open_row and was_ringing_at(rung, row) { :lost } else { none }
  }

  if mark.steered != rung.card.beats[row].move { return :lost }
  if mark.error.abs() > rung.card.tolerance { :mistimed } else { :clean }
}

// True if this row is between two that she struck, or next to one.
spec fn was_ringing_at(rung: Go, row: Int) -> Bool {
  has_begun = any struck, _ in rung.card.marks { struck < row }
  has_rung_on = any struck, _ in rung.card.marks { struck > row }
  (has_begun and has_rung_on) or rung.card.marks.has(row - 1) or rung.card.marks.has(row + 1)
}
