// A line is one bell's path through a touch, and is what her progress is saved under.
//
// Grandsire's old calls are dealt with here, and nowhere else. On an even number of bells, earlier
// versions rang Grandsire with bob 14 and single 1234, which aren't its calls. A line says which
// leads are called but not with what changes, so those touches would pass for today's, though their
// rows differ. To tell them apart, a touch of that method with calls now names its `bob` as well.
// One that doesn't is an old one, with the wrong calls. It stays in the logbook, but:
// - it's never the line of a touch that's rung today, so it gives no guide or drill (`Line.of`)
// - its calling isn't offered (`callings_rung`) or carried on with (`Line.calls_to_ring`)
// - it needn't come round with today's calls (`Line.could_have_been_saved`)
import ./calling { Call }
import ./change { Bell, Change, Stage }
import ./endings { is_grandsire }
import ./meaning { stands_for, stands_in_full_for }
import ./notation as place_notation
import ./progress { Progress }
import ./touch { Touch }

// `notation` is spelled out in full. `calls` has one for every lead, however the calling was typed,
// and is none for the plain course.
pub data Line {
  stage: Stage,
  notation: Text,
  bell: Bell,
  calls: List<Call>? = none,
  bob: Text? = none,
} where bell < stage

pub fn Line.of(touch: Touch, bell: Bell) -> Line {
  claim result.stage == touch.stage and result.bell == bell and result.calls == touch.calls()
  claim stands_for(result.notation, touch.stage, touch.lead)
  claim stands_in_full_for(result.notation, touch.stage, touch.lead)

  // What she rang with the wrong calls is never taken for her progress in any touch.
  claim not result.has_wrong_calls()

  bob = if touch.calling.is_empty() { none } else { bob_to_name(touch) }
  Line { stage: touch.stage, notation: touch.notation(), bell, calls: touch.calls(), bob }
}

// Two methods, touches or bells never share their progress, and one never has it in two places.
pub proof fn lines_are_told_apart(a: Touch, a_bell: Bell, b: Touch, b_bell: Bell) {
  require a_bell < a.stage, b_bell < b.stage

  claim if Line.of(a, a_bell) returns first and Line.of(b, b_bell) returns second {
    (first == second) == (a.lead == b.lead and a.calls() == b.calls() and a_bell == b_bell)
  }

  if Line.of(a, a_bell) returns first {
    place_notation.is_unambiguous(first.notation, a.stage, a.lead, b.lead)
  }
}

// Returns the calls to ring if she goes back to this line, or none for its plain course.
pub fn Line.calls_to_ring(self) -> List<Call>? {
  // App.new's claim on her calling rests on this one.
  claim if @has_wrong_calls() { result is none } else { result == @calls }

  if @has_wrong_calls() { none } else { @calls }
}

// Returns the callings that these lines have in this touch's method, with the latest last.
pub fn callings_rung(lines: Map<Line, Progress>, touch: Touch) -> List<Text> {
  (notation, bob) = (touch.notation(), bob_to_name(touch))
  var callings = List<Text>()
  for line, _ in lines {
    if line.stage == touch.stage
        and line.notation == notation
        and line.bob == bob
        and line.calls is some(calls) {
      letters = calling.letters(calling.shortest_for(calls))
      callings.retain(each => each != letters)
      callings.push(letters)
    }
  }

  callings
}

// False if no version of the program would save these calls and this `bob`, so the file is damaged.
pub fn Line.could_have_been_saved(self) -> Bool {
  calls = @calls else return @bob is none
  if @has_wrong_calls() { return true }
  touch = Touch.called(place_notation.parse(@notation, @stage), @stage, calls) catch _ {
    return false
  }

  is_whole_touch = touch.calls() == calls
  is_whole_touch and @bob == bob_to_name(touch)
}

fn had_wrong_calls(lead: [Change], stage: Stage) -> Bool {
  stage % 2 == 0 and is_grandsire(lead, stage)
}

// Returns the `bob` that's saved with any calls in this touch's method.
fn bob_to_name(touch: Touch) -> Text? {
  if not had_wrong_calls(touch.lead, touch.stage) { return none }
  endings = touch.endings else panic("it has calls")
  place_notation.spell_out(endings.bob)
}

fn Line.has_wrong_calls(self) -> Bool {
  if @calls is none or @bob is not none { return false }
  lead = place_notation.parse(@notation, @stage) catch _ { return false }
  had_wrong_calls(lead, @stage)
}
