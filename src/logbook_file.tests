import sim
import system { FakeDisk }
import tasks
import ./calling
import ./change
import ./progress { Outcome }
import ./rhythm { Pace }
import ./touch { Touch }

with Fs, Disk, FileInfo, FileControl = FakeDisk.new()

fn file_for(run: Str) -> LogbookFile { LogbookFile { folder: "state", run } }

fn hunting() -> Line { Line { stage: 4, notation: "x14", bell: 1 } }

fn entry(row: Int, outcome: Outcome = :clean) -> Frozen<Entry> {
  Frozen.of(Entry {
    line: hunting(),
    pace: Pace { gap: 300 },
    outcomes: Map.of_pairs([(row, outcome)]),
  })
}

fn saved_fade(row: Int) -> Int { file_for("reader").load().progress(hunting()).fade(row) }

test "what's saved is read back" {
  entries = [entry(1), entry(2, :lost), entry(2, :mistimed)]
  var expected = Logbook.new()
  for added in entries { expected.add(added) }
  file_for("a").save(entries)
  expect file_for("b").load() == expected
}

test "copies that save at the same time all keep their goes" {
  _ = tasks.map(["a", "b", "c"], run => file_for(run).save([entry(1)]))
  expect saved_fade(1) == 3
}

test "wherever a save fails, trying again counts each go once" {
  file = file_for("a")
  Fs.failing_changes = [each(0..12)]
  file.save([entry(1)]) catch _ {}
  Fs.failing_changes = []
  file.save([entry(1), entry(1)])
  expect saved_fade(1) == 2
}

test "a power cut in a save keeps what was saved before" {
  file = file_for("a")
  file.save([entry(1)])
  Disk.power_loss_after = each(0..10)
  file.save([entry(1), entry(2)]) catch _ {}
  Disk.restart(each(0..10))
  expect saved_fade(1) == 1
}

test "whatever fails, a save that succeeded is kept, and no go counts twice" {
  file_for("earlier").save([entry(1)])
  is_saved = simulate(() => sim.with_crashes(() => {
    file_for("a").save([entry(1), entry(2)]) catch _ { return false }
    true
  }))

  Disk.restart(Sim.below(9))
  fades = (saved_fade(1), saved_fade(2))
  expect fades == (2, 1) or (not is_saved and fades == (1, 0))
}

test "a logbook from the first version is still read" {
  io.make_folders("state")
  io.save(
    file_for("a").path(),
    `{"logbook":{"lines":[[{"stage":4,"notation":"x14","bell":1},{"rows":[`
      + `[1,{"latest":"clean","previous":"mistimed","fade":2}],[2,{"latest":"lost","fade":0}]]}]],`
      + `"last_line":{"stage":4,"notation":"x14","bell":1},`
      + `"pace":{"gap":300,"tolerance":"strict"}},"entries_by_run":{"0123456789abcdef":3}}`,
  )
  loaded = file_for("a").load()
  expect loaded.last_line == hunting() and loaded.pace == Pace { gap: 300, tolerance: :strict }
  expect loaded.progress(hunting()).rows == Map.of_pairs([
    (1, History { latest: :clean, previous: :mistimed, fade: 2 }),
    (2, History { latest: :lost, fade: 0 }),
  ])
}

test "a damaged file is refused and left alone" {
  file = file_for("a")
  file.save([entry(1)])
  good = io.read_text(file.path())
  damaged = each(
    Text(""),
    good.replace("x14", "x13"),
    good.replace("x14", "x1"),
    good.replace(`"last_line":{"stage":4`, `"last_line":{"stage":5`),
    good.replace(`"bell":1`, `"bell":4`),
    good.replace(`"fade":1`, `"fade":1,"newer":1`),
  )
  io.save(file.path(), damaged)
  expect file.load() fails Damaged { .. }
  expect file.save([entry(1), entry(2)]) fails Damaged { .. }
  expect io.read_text(file.path()) == damaged
}

test "a logbook that she may not read isn't taken for an empty one" {
  file = file_for("a")
  file.save([entry(1)])
  Fs.denied = ["state/logbook.json"]
  expect file.load() fails io.Error { reason: :denied, .. }
  expect file.save([entry(1), entry(2)]) fails io.Error { reason: :denied, .. }
  Fs.denied = []
  expect saved_fade(1) == 1 and saved_fade(2) == 0
}

// A clean first row on the 2, in a touch of Plain Bob Minor.
fn called(typed: Str) -> Frozen<Entry> {
  made = Touch.called(notation.parse("x16x16x16,12", 6), 6, calling.parse(typed))
  Frozen.of(Entry { ..entry(1), line: Line.of(made, 1) })
}

test "callings that ring the same calls share their progress, and no others do" {
  file_for("a").save(["b", "bb", "B B B", "bs", "", "pp"].map(typed => called(typed)))
  loaded = file_for("b").load()
  expect ["b", "bs", "sb", "s", ""].map(typed => loaded.progress(called(typed).line).fade(1))
    == [3, 1, 0, 0, 2]
}

test "a touch is saved with a call for each lead, and a plain course with none" {
  file = file_for("a")
  file.save([called(""), called("b")])
  saved = io.read_text(file.path())
  expect saved.contains(`"bell":1},`) and saved.contains(`"bell":1,"calls":["bob","bob","bob"]},`)
}

test "a file is refused and left alone if its calls aren't a whole touch" {
  file = file_for("a")
  file.save([called("b")])
  (good, bobs) = (io.read_text(file.path()), `"bob","bob","bob"`)
  damaged = each(
    good.replace(bobs, ""),
    good.replace(bobs, `"bob"`),
    good.replace(bobs, `"bob","bob","bob","bob"`),
    good.replace(bobs, `"plain","plain","plain","plain","plain"`),
    good.replace(bobs, `"bob","bob","extreme"`),
    good.replace("x12", "x16"),
  )
  io.save(file.path(), damaged)
  expect file.load() fails Damaged { .. }
  expect file.save([called("b"), called("s")]) fails Damaged { .. }
  expect io.read_text(file.path()) == damaged
}

fn grandsire_touch(stage: Int, typed: Str) -> Touch {
  cross = if stage % 2 == 0 { "x" } else { change.symbol(stage - 1) }
  lead = notation.parse("3.1" + ".{cross}.1".repeat(stage - 1), stage)
  Touch.called(lead, stage, calling.parse(typed))
}

// It's saved as it used to be, and with the very calls that it has now, lead for lead.
test "an old touch of Grandsire counts just if it was rung with the right calls" {
  stage = each(5, 6, 7, 8, 9, 10, 12, 14, 16)
  made = grandsire_touch(stage, each("b", "s", "pb"))
  line = Line { stage, notation: made.notation(), bell: 1, calls: made.calls() }
  file_for("old").save([Frozen.of(Entry { ..entry(1), line })])
  loaded = file_for("new").load()
  count = if stage is 5 | 7 | 9 { 1 } else { 0 }
  expect loaded.progress(Line.of(made, 1)).rows.size == count
    and loaded.callings(made).size == count

  file_for("new").save([Frozen.of(Entry { ..entry(1), line: Line.of(made, 1) })])
  again = file_for("new").load()
  expect again.progress(line).fade(1) == 1 + count and again.callings(made).size == 1
}

test "a file is refused if a touch names a bob that it shouldn't" {
  file = file_for("a")
  grandsire = Frozen.of(Entry { ..entry(1), line: Line.of(grandsire_touch(6, "b"), 1) })
  file.save([called(""), called("b"), grandsire])
  good = io.read_text(file.path())
  damaged = each(
    good.replace(`"bob":"36.16"`, `"bob":"14"`),
    good.replace(`"bell":1}`, `"bell":1,"bob":"14"}`),
    good.replace(`"bob"]}`, `"bob"],"bob":"14"}`),
  )
  io.save(file.path(), damaged)
  expect file.load() fails Damaged { .. }
}
