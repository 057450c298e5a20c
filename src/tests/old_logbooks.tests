// Logbooks that earlier versions wrote. Leave their text as it is.
import server/scenarios { read_file, write_file }
import /src/app { App }
import ./program {
  have_a_go, on_machine, ring_and_stand, saved_guide, saved_logbook, screen, start_trainer,
  state_path, type_keys,
}

test "a logbook from before there were calls opens at the plain course" with scenarios {
  on_machine(() => {
    line = `{"stage":6,"notation":"x16x16x16x16x16x12","bell":1}`
    write_file(
      state_path,
      `{"logbook":{"lines":[[`
        + line
        + `,{"rows":[[11,{"latest":"clean","previous":"clean","fade":2}],`
        + `[12,{"latest":"lost","fade":0}]]}]],"last_line":`
        + line
        + `,"pace":{"gap":400,"tolerance":"fair"}},"entries_by_run":{"0123456789abcdef":2}}`,
    )
    opening = screen(start_trainer())
    for shown in ["plain course", "60 changes", "[2]", " 1% faded", "rows 9 to 16"] {
      expect opening.contains(shown)
    }
  })
}

// This is as the program saved it, after three clean goes in the plain course and one at pbp.
test "a touch keeps the guide that it had before touches got credit" with scenarios {
  on_machine(() => {
    line = `{"stage":6,"notation":"x16x16x16x16x16x12","bell":1`
    touch = line + `,"calls":["plain","bob","plain","plain","bob","plain"]}`
    thrice =
      List.filled_by(8, at => "[{at + 1}," + `{"latest":"clean","previous":"clean","fade":3}]`)
    once = List.filled_by(4, at => "[{at + 1}," + `{"latest":"clean","fade":1}]`)
    write_file(
      state_path,
      `{"logbook":{"lines":[[`
        + line
        + `},{"rows":[`
        + thrice.join(",")
        + "]}],"
        + "["
        + touch
        + `,{"rows":[`
        + once.join(",")
        + `]}]],"last_line":`
        + touch
        + `,"pace":{"gap":400,"tolerance":"fair"}},"entries_by_run":{"1c90f56e2957c53f":4}}`,
    )
    trainer = start_trainer()
    expect screen(trainer).contains(" 7% faded") and saved_guide() == [1, 1, 1, 1, 3, 3, 3, 3]
    have_a_go(trainer)
    expect saved_guide() == [2, 2, 2, 2, 3, 3, 3, 3]
    expect type_keys(trainer, "c\r").contains("13% faded")
  })
}

// This is as the program saved it, after rows 1 to 14 of b with a wrong move in row 13.
test "a touch of Grandsire Minor with the wrong calls is kept, but isn't used" with scenarios {
  on_machine(() => {
    line =
      `{"stage":6,"notation":"36.16x16x16x16x16x16","bell":1,"calls":["bob","bob","bob","bob"]}`
    rows = List.filled_by(14, at => {
      "[{at + 1},"
        + if at == 12 { `{"latest":"lost","fade":0}]` } else { `{"latest":"clean","fade":1}]` }
    })

    old_touch = "[" + line + `,{"rows":[` + rows.join(",") + "]}]"
    write_file(
      state_path,
      `{"logbook":{"lines":[`
        + old_touch
        + `],"last_line":`
        + line
        + `,"pace":{"gap":400,"tolerance":"fair"}},"entries_by_run":{"1c90f56e2957c53f":1}}`,
    )
    first = start_trainer()
    for shown in ["╭ 6 bells: 36.16x16x16x16x16x16 ─", "plain course", "[2]"] {
      expect screen(first).contains(shown)
    }

    expect type_keys(first, "c\x1b[A\r").contains("Calling c    plain course")
    bobbed = type_keys(first, "cb\r")
    expect bobbed.contains(" 0% faded") and bobbed.contains("no recent slips")
    ring_and_stand([first])
    first.type_text("q")
    expect first.wait_for_exit(1s) == 0

    next = start_trainer()
    opening = screen(next)
    expect opening.contains("Calling c    b ") and opening.contains("60 changes")
    expect App.new(saved_logbook()).progress().rows.keys() == [1] and saved_guide()[0] == 1
    expect read_file(state_path) is some(text) and text.contains(old_touch)
    _ = type_keys(next, "c\r")
    expect type_keys(next, "c\x1b[A\r") == opening
  })
}
