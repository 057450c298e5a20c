// Notation that's being typed, and what it means so far.
import ./change { Stage, max_stage, min_stage }
import ./method { Method }
import ./notation

pub type Reading = works(Frozen<Method>, is_true: Bool) | refused(Text)

// `reading` is kept because a long course is too slow to work out for every frame.
pub type Draft {
  pub readonly typed: Text,
  pub readonly stage: Stage,
  pub readonly reading: Reading,
}

pub fn Draft.new(typed: Str, stage: Stage) -> Draft {
  Draft { typed, stage, reading: read_notation(typed, stage) }
}

fn read_notation(typed: Str, stage: Stage) -> Reading {
  made = Method.new(typed, stage) catch refusal {
    hint = if stage_that_works(typed) is some(other) {
      " It would work on {other} bells."
    } else {
      ""
    }

    return :refused(refusal.reason() + hint)
  }

  is_true = made.is_true()
  :works(Frozen.of(made), is_true: is_true)
}

fn stage_that_works(typed: Str) -> Stage? {
  for stage in min_stage..=max_stage {
    _ = notation.parse(typed, stage) catch _ { continue }
    return stage
  }

  none
}
