// Keeps the logbook in a file, which several copies of the program may share.
import io
import json { Json }
import settings
import ./logbook { Entry, Logbook }
import ./notation

// A save can report a failure after it has taken effect. `entries_by_run` says how many of each
// run's entries the logbook has, so that trying again never counts a touch twice.
data Saved { logbook: Logbook, entries_by_run: Map<Text, Size> }

Saved is Json { is_saved = true }

pub data Damaged { reason: LogLine }

pub Damaged is Shown {
  fn text(self) -> LogLine { "it isn't a logbook that this version can read: {@reason}" }
}

// `run` is a name that no other run of the program has.
pub data LogbookFile { folder: Path, run: Text }

pub fn LogbookFile.for_this_user() -> LogbookFile {
  folder = settings.path("XDG_STATE_HOME/ropesight")
    else settings.path("HOME/.local/state/ropesight")
    else fail settings.invalid("HOME", "it isn't set")
  LogbookFile { folder, run: Random.below(1 << 62).hex(16) }
}

pub fn LogbookFile.path(self) -> Path { "{@folder}/logbook.json" }

pub fn LogbookFile.load(self) -> Logbook {
  contents = io.read(@path()) catch io.Error { reason: :missing, .. } { return Logbook.new() }
  decode(contents).logbook
}

// Takes all of this run's entries so far, and adds those that the file doesn't have.
pub fn LogbookFile.save(self, entries: [Frozen<Entry>]) {
  io.make_folders(@folder)
  io.update(@path(), contents => {
    var saved = if contents is some(bytes) {
      decode(bytes)
    } else {
      Saved { logbook: Logbook.new(), entries_by_run: Map() }
    }

    already_saved = saved.entries_by_run.get(@run) else 0
    for at in already_saved..entries.size { saved.logbook.add(entries[at]) }
    saved.entries_by_run[@run] = entries.size
    json.encode(saved).into_bytes()
  })
}

fn decode(contents: [u8]) -> Saved {
  saved = json.decode_saved<Saved>(contents) catch e { fail Damaged { reason: "{e}" } }
  var lines = saved.logbook.lines.keys()
  if saved.logbook.last_line is some(line) { lines.push(line) }
  for line in lines {
    _ = notation.parse(line.notation, line.stage) catch e {
      fail Damaged { reason: "{e.reason()}" }
    }
  }

  saved
}
