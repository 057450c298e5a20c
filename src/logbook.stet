// Her progress on every line that she has rung.
import ./change { Bell, Stage }
import ./method { Method }
import ./progress { Outcome, Progress }

// One bell's path through a method, whose notation is spelled out in full.
pub data Line { stage: Stage, notation: Text, bell: Bell }

pub fn Line.of(method: Method, bell: Bell) -> Line {
  Line { stage: method.stage, notation: method.notation(), bell }
}

// What one touch adds to the logbook.
pub data Entry { line: Line, outcomes: List<(Int, Outcome)> }

pub type Logbook { pub readonly lines: Map<Line, Progress> = Map() }

pub fn Logbook.new() -> Logbook { Logbook {} }

pub fn Logbook.progress(self, line: Line) -> Progress { @lines.get(line) else Progress.new() }

pub fn Logbook.add(edit self, entry: Entry) {
  // Ringing one line never changes her progress on another.
  claim every other: Line {
    other == entry.line or identical(@lines.get(other), (old @lines).get(other))
  }

  edit progress = @lines.get_or_insert(entry.line, Progress.new())
  for (row, outcome) in entry.outcomes { progress.record(row, outcome) }
}
