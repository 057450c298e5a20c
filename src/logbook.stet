// Her progress on every line that she has rung.
import json { Json }
import ./calling { Call }
import ./change { Bell, Stage }
import ./endings { had_wrong_calls }
import ./meaning { stands_for, stands_in_full_for }
import ./notation as place_notation
import ./progress { Fade, History, Outcome, Progress, after_try }
import ./rhythm { Pace }
import ./touch { Touch }

// One bell's path through a touch of a method, whose notation is spelled out in full. `calls` has
// one for every lead, however the calling was typed, and is none for the plain course. In a
// method that once had the wrong calls, a touch with the right ones names its `bob` too.
pub data Line {
  stage: Stage,
  notation: Text,
  bell: Bell,
  calls: List<Call>? = none,
  bob: Text? = none,
} where bell < stage

pub fn Line.of(touch: Touch, bell: Bell) -> Line {
  claim result.stage == touch.stage and result.bell == bell and result.calls == touch.calls()
  claim stands_for(result.notation, touch.stage, touch.lead)
  claim stands_in_full_for(result.notation, touch.stage, touch.lead)

  // What she rang with the wrong calls is never taken for her progress in any touch.
  claim not result.has_wrong_calls()

  bob = if touch.calling.is_empty() { none } else { bob_to_name(touch) }
  Line { stage: touch.stage, notation: touch.notation(), bell, calls: touch.calls(), bob }
}

fn bob_to_name(touch: Touch) -> Text? {
  if not had_wrong_calls(touch.lead, touch.stage) { return none }
  endings = touch.endings else panic("it has calls")
  place_notation.spell_out(endings.bob)
}

// True if this touch was rung with calls that aren't its method's. It's kept, but never used.
pub fn Line.has_wrong_calls(self) -> Bool {
  if @calls is none or @bob is not none { return false }
  lead = place_notation.parse(@notation, @stage) catch _ { return false }
  had_wrong_calls(lead, @stage)
}

// Two methods, touches or bells never share their progress, and one never has it in two places.
pub proof fn lines_are_told_apart(a: Touch, a_bell: Bell, b: Touch, b_bell: Bell) {
  require a_bell < a.stage, b_bell < b.stage

  claim if Line.of(a, a_bell) returns first and Line.of(b, b_bell) returns second {
    (first == second) == (a.lead == b.lead and a.calls() == b.calls() and a_bell == b_bell)
  }

  if Line.of(a, a_bell) returns first {
    place_notation.is_unambiguous(first.notation, a.stage, a.lead, b.lead)
  }
}

// What one go adds to the logbook. `outcomes` goes by row number. `credits` has how far the
// plain course had faded those rows as she rang, since it may change before the entry is saved.
pub data Entry {
  line: Line,
  pace: Pace,
  outcomes: Map<Int, Outcome>,
  credits: Map<Int, Fade> = Map(),
}

pub fn Entry.credit(self, row: Int) -> Fade { @credits.get(row) else 0 }

// `last_line` and `pace` are those of her latest go, so that she can carry on from there.
pub type Logbook {
  pub readonly lines: Map<Line, Progress> = Map(),
  pub readonly last_line: Line? = none,
  pub readonly pace: Pace = Pace {},
}

pub Logbook is Json

pub fn Logbook.new() -> Logbook { Logbook {} }

pub spec fn Logbook.history(self, line: Line, row: Int) -> History? {
  (try @lines.get(line)).rows.get(row)
}

pub fn Logbook.progress(self, line: Line) -> Progress {
  claim every row: Int { result.rows.get(row) == @history(line, row) }

  @lines.get(line) else Progress.new()
}

// Returns the callings in which she has struck a row of this method, with the latest last.
pub fn Logbook.callings(self, touch: Touch) -> List<Text> {
  (notation, bob) = (touch.notation(), bob_to_name(touch))
  var callings = List<Text>()
  for line, _ in @lines {
    if line.stage == touch.stage
        and line.notation == notation
        and line.bob == bob
        and line.calls is some(calls) {
      letters = calling.letters(calling.shortest_for(calls))
      callings.retain(each => each != letters)
      callings.push(letters)
    }
  }

  callings
}

// True if `after` is `before` with each of the entry's outcomes recorded once, and nothing else.
pub spec fn adds_entry(before: Logbook, after: Logbook, entry: Entry) -> Bool {
  after.last_line == entry.line and after.pace == entry.pace and every line: Line {
    every row: Int {
      outcome = if line == entry.line { entry.outcomes.get(row) } else { none }
      after.history(line, row) == after_try(before.history(line, row), outcome, entry.credit(row))
    }
  }
}

pub fn Logbook.add(edit self, entry: Entry) {
  claim adds_entry(old self, self, entry)

  // Ringing one line never changes her progress on another.
  claim every other: Line {
    other == entry.line or identical(@lines.get(other), (old @lines).get(other))
  }

  @last_line = entry.line
  @pace = entry.pace

  // A touch with calls moves to the end, so that her callings are in the order that she last rang
  // them.
  if entry.line.calls is not none and copy @lines.get(entry.line) is some(earlier) {
    @lines.retain((line, _) => line != entry.line)
    @lines[entry.line] = earlier
  }

  edit progress = @lines.get_or_insert(entry.line, Progress.new())
  for row, outcome in entry.outcomes {
    invariant every each: Int {
      done = if _rest.has(each) { none } else { entry.outcomes.get(each) }
      progress.rows.get(each)
        == after_try((old self).history(entry.line, each), done, entry.credit(each))
    }

    progress.record(row, outcome, entry.credit(row))
  }
}
