// Her progress on every line that she has rung.
import json { Json }
import ./change { Bell, Stage }
import ./method { Method }
import ./progress { Outcome, Progress }
import ./rhythm { Pace }

// One bell's path through a method, whose notation is spelled out in full.
pub data Line { stage: Stage, notation: Text, bell: Bell } where bell < stage

pub fn Line.of(method: Method, bell: Bell) -> Line {
  Line { stage: method.stage, notation: method.notation(), bell }
}

// What one touch adds to the logbook.
pub data Entry { line: Line, pace: Pace, outcomes: List<(Int, Outcome)> }

// `last_line` and `pace` are those of her latest touch, so that she can carry on from there.
pub type Logbook {
  pub readonly lines: Map<Line, Progress> = Map(),
  pub readonly last_line: Line? = none,
  pub readonly pace: Pace = Pace {},
}

pub Logbook is Json

pub fn Logbook.new() -> Logbook { Logbook {} }

pub fn Logbook.progress(self, line: Line) -> Progress { @lines.get(line) else Progress.new() }

pub fn Logbook.add(edit self, entry: Entry) {
  // Ringing one line never changes her progress on another.
  claim every other: Line {
    other == entry.line or identical(@lines.get(other), (old @lines).get(other))
  }

  @last_line = entry.line
  @pace = entry.pace
  edit progress = @lines.get_or_insert(entry.line, Progress.new())
  for (row, outcome) in entry.outcomes { progress.record(row, outcome) }
}
