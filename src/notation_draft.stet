// Notation that's being typed, and what it means so far.
import ./change { Change, Stage, max_stage, min_stage }
import ./meaning { stands_for }
import ./notation
import ./touch { Touch }

// `in_full` is the notation with its implied places written in, if it has any.
pub type Reading = works(Frozen<Touch>, is_true: Bool, in_full: Text?) | refused(Text)

// `reading` is kept because a long course is too slow to work out for every frame.
pub type NotationDraft {
  pub readonly typed: Text,
  pub readonly stage: Stage,
  pub readonly reading: Reading,
}
  claim is_reading_of(@reading, @typed, @stage)

// It's the method that was typed, or else no method fits what was typed, and there's a reason.
spec fn is_reading_of(reading: Reading, typed: [u8], stage: Int) -> Bool {
  match reading {
    :works(made, is_true, _) => made.stage == stage
      and stands_for(typed, stage, made.lead)
      and is_true == made.repeats_no_row()
    :refused(reason) => reason.size > 0
      and every lead: List<Change> { not stands_for(typed, stage, lead) }
  }
}

pub fn NotationDraft.new(typed: Str, stage: Stage) -> NotationDraft {
  claim result.typed == typed and result.stage == stage

  NotationDraft { typed, stage, reading: read_notation(typed, stage) }
}

fn read_notation(typed: Str, stage: Stage) -> Reading {
  claim is_reading_of(result, typed, stage)

  made = Touch.plain_course(typed, stage) catch refusal {
    hint = if stage_that_works(typed) is some(other) {
      " It would work on {other} bells."
    } else {
      ""
    }

    return :refused(refusal.reason() + hint)
  }

  is_true = made.is_true()
  in_full = notation.write_in_places(typed, stage) catch _ { panic("it has just been read") }
  :works(Frozen.of(made), is_true: is_true, in_full: in_full)
}

fn stage_that_works(typed: Str) -> Stage? {
  claim if result is some(stage) {
    any lead: List<Change> { stands_for(typed, stage, lead) }
  }

  for stage in min_stage..=max_stage {
    _ = notation.parse(typed, stage) catch _ { continue }
    return stage
  }

  none
}
