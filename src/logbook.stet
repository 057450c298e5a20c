// Her progress on every line that she has rung.
import json { Json }
import ./line { Line, callings_rung }
import ./progress { Fade, History, Outcome, Progress, after_try }
import ./rhythm { Pace }
import ./touch { Touch }

// What one go adds to the logbook. `outcomes` goes by row number. `credits` has how far the
// plain course had faded those rows as she rang, since it may change before the entry is saved.
pub data Entry {
  line: Line,
  pace: Pace,
  outcomes: Map<Int, Outcome>,
  credits: Map<Int, Fade> = Map(),
}

pub fn Entry.credit(self, row: Int) -> Fade { @credits.get(row) else 0 }

// `last_line` and `pace` are those of her latest go, so that she can carry on from there.
pub type Logbook {
  pub readonly lines: Map<Line, Progress> = Map(),
  pub readonly last_line: Line? = none,
  pub readonly pace: Pace = Pace {},
}

pub Logbook is Json

pub fn Logbook.new() -> Logbook { Logbook {} }

pub spec fn Logbook.history(self, line: Line, row: Int) -> History? {
  (try @lines.get(line)).rows.get(row)
}

pub fn Logbook.progress(self, line: Line) -> Progress {
  claim every row: Int { result.rows.get(row) == @history(line, row) }

  @lines.get(line) else Progress.new()
}

// Returns the callings in which she has struck a row of this touch's method, with the latest last.
pub fn Logbook.callings(self, touch: Touch) -> List<Text> { callings_rung(@lines, touch) }

// True if `after` is `before` with each of the entry's outcomes recorded once, and nothing else.
pub spec fn adds_entry(before: Logbook, after: Logbook, entry: Entry) -> Bool {
  after.last_line == entry.line and after.pace == entry.pace and every line: Line {
    every row: Int {
      outcome = if line == entry.line { entry.outcomes.get(row) } else { none }
      after.history(line, row) == after_try(before.history(line, row), outcome, entry.credit(row))
    }
  }
}

pub fn Logbook.add(edit self, entry: Entry) {
  claim adds_entry(old self, self, entry)

  // Ringing one line never changes her progress on another.
  claim every other: Line {
    other == entry.line or identical(@lines.get(other), (old @lines).get(other))
  }

  @last_line = entry.line
  @pace = entry.pace

  // A touch with calls moves to the end, so that her callings are in the order that she last rang
  // them.
  if entry.line.calls is not none and copy @lines.get(entry.line) is some(earlier) {
    @lines.retain((line, _) => line != entry.line)
    @lines[entry.line] = earlier
  }

  edit progress = @lines.get_or_insert(entry.line, Progress.new())
  for row, outcome in entry.outcomes {
    invariant every each: Int {
      done = if _rest.has(each) { none } else { entry.outcomes.get(each) }
      progress.rows.get(each)
        == after_try((old self).history(entry.line, each), done, entry.credit(each))
    }

    progress.record(row, outcome, entry.credit(row))
  }
}
