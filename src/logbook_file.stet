// Keeps the logbook in a file, which several copies of the program may share.
import io
import json { Json }
import settings
import ./line { Line }
import ./logbook { Entry, Logbook }
import ./notation
import ./progress { History, after_try }

// A save can report a failure after it has taken effect. `entries_by_run` says how many of each
// run's entries the logbook has, so that trying again never counts a go twice.
data Saved { logbook: Logbook, entries_by_run: Map<Text, Size> }

Saved is Json { is_saved = true }

pub data Damaged { reason: LogLine }

pub Damaged is Shown {
  fn text(self) -> LogLine { "it isn't a logbook that this version can read: {@reason}" }
}

// `run` is a name that no other run of the program has.
pub data LogbookFile { folder: Path, run: Text }

pub fn LogbookFile.for_this_user() -> LogbookFile {
  folder = settings.path("XDG_STATE_HOME/ropesight")
    else settings.path("HOME/.local/state/ropesight")
    else fail settings.invalid("HOME", "it isn't set")
  LogbookFile { folder, run: Random.below(1 << 62).hex(16) }
}

pub fn LogbookFile.path(self) -> Path { "{@folder}/logbook.json" }

pub fn LogbookFile.load(self) -> Logbook {
  contents = io.read(@path()) catch io.Error { reason: :missing, .. } { return Logbook.new() }
  decode(contents).logbook
}

// Takes all of this run's entries so far, and adds those that the file doesn't have.
pub fn LogbookFile.save(self, entries: [Frozen<Entry>]) {
  // The file is only replaced whole, during this run's turn, and not if it can't be read.
  claim never uses files except [io.make_folders, io.update]
  claim if succeeds { io.update returned _ }

  io.make_folders(@folder)
  io.update(@path(), contents => json.encode(updated(contents, @run, entries)).into_bytes())
}

// A row's history once each of these entries has been recorded, in order.
spec fn after_entries(
  before: History?,
  entries: [Frozen<Entry>],
  line: Line,
  row: Int,
) -> History? {
  claim before is none or result is not none

  last = entries.last() else return before
  earlier = after_entries(before, entries[..entries.size - 1], line, row)
  if last.line == line {
    after_try(earlier, last.outcomes.get(row), last.credit(row))
  } else {
    earlier
  }
}

// True if `now` has all that `was` has, and each of this run's entries once.
spec fn is_caught_up(was: Saved, now: Saved, run: Str, entries: [Frozen<Entry>]) -> Bool {
  unsaved = entries[min(was.entries_by_run.get(run) else 0, entries.size)..]
  now.entries_by_run.get(run) == entries.size
    and (every other: Text {
      other == run or now.entries_by_run.get(other) == was.entries_by_run.get(other)
    })
    and every line: Line {
      every row: Int {
        now.logbook.history(line, row)
          == after_entries(was.logbook.history(line, row), unsaved, line, row)
      }
    }
}

// Returns what the file should hold, given what it holds now.
fn updated(contents: [u8]?, run: Str, entries: [Frozen<Entry>]) -> Saved {
  claim if contents is some(bytes) {
    if decode(bytes) returns was { succeeds and is_caught_up(was, result, run, entries) }
  } else {
    succeeds and is_caught_up(nothing_saved(), result, run, entries)
  }

  claim if contents is some(bytes) and succeeds { decode(bytes) succeeds }

  var saved = if contents is some(bytes) { decode(bytes) } else { nothing_saved() }
  spec was = saved
  already_saved = saved.entries_by_run.get(run) else 0
  for at in already_saved..entries.size {
    invariant identical(saved.entries_by_run, was.entries_by_run)
    invariant every line: Line {
      every row: Int {
        done = if already_saved <= entries.size { entries[already_saved..at] } else { [] }
        saved.logbook.history(line, row)
          == after_entries(was.logbook.history(line, row), done, line, row)
      }
    }

    saved.logbook.add(entries[at])
  }

  saved.entries_by_run[run] = entries.size
  saved
}

fn nothing_saved() -> Saved { Saved { logbook: Logbook.new(), entries_by_run: Map() } }

fn decode(contents: [u8]) -> Saved {
  saved = json.decode_saved<Saved>(contents) catch e { fail Damaged { reason: "{e}" } }
  var lines = saved.logbook.lines.keys()
  if saved.logbook.last_line is some(line) { lines.push(line) }
  for line in lines {
    in_full = {
      _ = notation.parse(line.notation, line.stage)
      notation.write_in_places(line.notation, line.stage)
    } catch e {
      fail Damaged { reason: "{e.reason()}" }
    }

    // Progress is looked up by the full spelling, so she'd never see what's under a short one.
    if in_full is not none {
      fail Damaged { reason: "a method's notation leaves out places" }
    }

    if not line.could_have_been_saved() {
      fail Damaged { reason: "a touch's calls don't bring it round" }
    }
  }

  saved
}
