// A calling that's being typed, and the touch that it gives so far.
import ./calling { Call, spells }
import ./change { Bell }
import ./touch { Touch, has_calls }

pub data Preview { made: Frozen<Touch>, is_true: Bool, call_count: Int, affecting_count: Int }

pub type Reading = works(Preview) | refused(Text)

// `reading` is kept because a long touch is too slow to work out for every frame.
pub type CallingDraft { pub readonly typed: Text, pub readonly reading: Reading }
  claim match @reading {
    :works(preview) =>
      rings(preview.made, @typed) and preview.is_true == preview.made.repeats_no_row()
    :refused(reason) => reason.size > 0
  }

// True if this is the touch that she typed, which is the plain course if she typed no calls.
pub spec fn rings(made: Touch, typed: [u8]) -> Bool {
  any asked: List<Call> {
    spells(typed, asked)
      and if has_calls(asked) { made.calling == asked } else { made.calling.is_empty() }
  }
}

pub fn CallingDraft.new(touch: Touch, bell: Bell, typed: Str) -> CallingDraft {
  claim result.typed == typed
  claim if result.reading is :works(preview) {
    preview.made.lead == touch.lead and preview.made.stage == touch.stage
  }

  // It's refused only if no touch of this method has that calling.
  claim every other: Touch {
    if other.lead == touch.lead and other.stage == touch.stage and spells(typed, other.calling) {
      result.reading is :works(_)
    }
  }

  made = Touch.called(touch.lead, touch.stage, calling.parse(typed)) catch refusal {
    return CallingDraft { typed, reading: :refused(refusal.reason()) }
  }

  calls = made.calls() else []
  preview = Preview {
    is_true: made.is_true(),
    call_count: calls.count(call => call is not :plain),
    affecting_count: made.affecting_call_count(bell),
    made: Frozen.of(made),
  }

  CallingDraft { typed, reading: :works(preview) }
}
