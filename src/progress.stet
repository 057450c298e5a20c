// How well she has lately rung each row of one bell's line through one touch.
import json { Json }

// A row is `lost` if she made the wrong move or none, and `mistimed` if only her timing was off.
pub type Outcome = clean | mistimed | lost

// How far the guide line has faded at a row. At `fully_faded`, it isn't drawn.
pub const fully_faded = 3
pub type Fade = Int where 0 <= it <= fully_faded

// Her last two tries at a row.
pub data History { latest: Outcome, previous: Outcome? = none, fade: Fade }

pub type Progress { pub readonly rows: Map<Int, History> = Map() }

pub Progress is Json

pub fn Progress.new() -> Progress { Progress {} }

pub fn Progress.fade(self, row: Int) -> Fade { @rows.get(row)?.fade else 0 }

// A row's history after a go, which has an `outcome` for it if it says anything about that row.
// Her first try goes on from `credit`.
pub spec fn after_try(before: History?, outcome: Outcome?, credit: Fade) -> History? {
  latest = outcome else return before
  fade = before?.fade else credit
  History {
    latest,
    previous: before?.latest,
    fade: if latest is :lost { 0 } else if latest is :clean and fade < 3 { fade + 1 } else { fade },
  }
}

pub fn Progress.record(edit self, row: Int, outcome: Outcome, credit: Fade = 0) {
  claim @rows.get(row) == after_try((old @rows).get(row), outcome, credit)
  claim @rows.get(row) is some(history)
    and history.latest == outcome
    and history.previous == (old @rows).get(row)?.latest
  claim every other: Int { other == row or @rows.get(other) == (old @rows).get(other) }

  // The guide is never taken away for a slip, and it's all there again where she got lost.
  spec shown = if (old @rows).has(row) { (old self).fade(row) } else { credit }
  claim (@fade(row) > shown) == (outcome is :clean and shown < fully_faded)
  claim if outcome is :lost { @fade(row) == 0 } else { @fade(row) >= shown }

  before = @rows.get(row)?.fade else credit
  fade = match outcome {
    :clean => min(before + 1, fully_faded)
    :mistimed => before
    :lost => 0
  }

  @rows[row] = History { latest: outcome, previous: @rows.get(row)?.latest, fade }
}

test "three clean tries fade a row, a late one leaves it, and a wrong one brings it back" {
  var progress = Progress.new()
  tries: List<Outcome> = [:clean, :mistimed, :clean, :clean, :clean, :lost]
  var fades = List<Int>()
  for outcome in tries {
    progress.record(7, outcome)
    fades.push(progress.fade(7))
  }

  expect fades == [1, 1, 2, 3, 3, 0]
}
