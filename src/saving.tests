// These tests run whole copies of the program on one simulated machine, and look at what they save.
import server/scenarios { main_host, read_file, wait, write_file }
import ./app { App }
import ./progress { History }
import ./tests/program {
  have_a_go, on_machine, ring, ring_and_stand, saved_guide, saved_logbook, saved_tries, screen,
  start_trainer, state_path, type_keys,
}

test "each go is saved as it ends, so a kill loses none of them" with scenarios {
  on_machine(() => {
    trainer = start_trainer()
    for count in 1..=2 {
      ring_and_stand([trainer])
      expect saved_tries() == count
    }

    trainer.signal(:kill)
    ring_and_stand([start_trainer()])
    expect saved_tries() == 3
  })
}

test "a course that she only watches gives no drill, and writes no logbook" with scenarios {
  on_machine(() => {
    trainer = start_trainer()
    _ = type_keys(trainer, "n\x1b[B\x1b[Bx14\r\r")
    wait(20s)
    results = screen(trainer)
    expect results.contains("8 missed") and results.contains("You didn't strike.")
    expect not results.contains("drill")
    trainer.type_text("q")
    expect trainer.wait_for_exit(1s) == 0 and read_file(state_path) is none
  })
}

test "copies that ring at the same time all keep their goes" with scenarios {
  on_machine(() => {
    trainers = [start_trainer(), start_trainer(), start_trainer()]
    ring_and_stand(trainers)
    for trainer in trainers { trainer.type_text("q") }
    for trainer in trainers { expect trainer.wait_for_exit(1s) == 0 }
    expect saved_tries() == 3
  })
}

test "a go is saved if she presses Ctrl-C in it" with scenarios {
  on_machine(() => {
    trainer = start_trainer()
    ring([trainer])
    wait(100ms)
    trainer.type_text("\x03")
    expect trainer.wait_for_exit(1s) == 130 and saved_tries() == 1
  })
}

test "a save that failed is made up after the next go, or at the end" with scenarios {
  rings_again = each(true, false)
  on_machine(() => {
    trainer = start_trainer()
    main_host().edit_disk((edit disk) => disk.free_bytes = 0)
    ring_and_stand([trainer])
    expect saved_tries() == 0 and screen(trainer).contains("Progress isn't saved")

    main_host().edit_disk((edit disk) => disk.free_bytes = 1_000_000)
    if rings_again {
      ring_and_stand([trainer])
      expect saved_tries() == 2 and not screen(trainer).contains("Progress isn't saved")
    }

    trainer.type_text("q")
    expect trainer.wait_for_exit(1s) == 0 and saved_tries() == if rings_again { 2 } else { 1 }
  })
}

test "a logbook that's damaged while she rings isn't overwritten" with scenarios {
  on_machine(() => {
    trainer = start_trainer()
    write_file(state_path, "shopping list")
    ring_and_stand([trainer])
    trainer.type_text("q")
    expect trainer.wait_for_exit(1s) == 1 and read_file(state_path) == "shopping list"
  })
}

test "the next run has her touch and its drill, and the arrows bring it back" with scenarios {
  on_machine(() => {
    first = start_trainer()
    _ = type_keys(first, "cbbb\r")
    ring_and_stand([first], wrong: 1)
    first.type_text("q")
    expect first.wait_for_exit(1s) == 0

    next = start_trainer()
    opening = screen(next)
    for shown in ["╭ Plain Bob Minor ─", "[2]", "36 changes", "Calling c    b ", "rows 1 to 8"] {
      expect opening.contains(shown)
    }

    plain = type_keys(next, "\x1b[B\x1b[A")
    for shown in ["60 changes", "plain course", "no recent slips"] { expect plain.contains(shown) }
    expect type_keys(next, "c\x1b[A\r") == opening
  })
}

test "copies that ring different touches at the same time keep them apart" with scenarios {
  on_machine(() => {
    trainers = [start_trainer(), start_trainer(), start_trainer()]
    for at, typed in ["b", "s", ""] { _ = type_keys(trainers[at], "c{typed}\r") }
    ring_and_stand(trainers)
    lines = saved_logbook().lines
    expect saved_tries() == 1 and lines.values().map(each => each.fade(1)) == [1, 1, 1]
  })
}

test "a logbook from before there were calls opens at the plain course" with scenarios {
  on_machine(() => {
    line = `{"stage":6,"notation":"x16x16x16x16x16x12","bell":1}`
    write_file(
      state_path,
      `{"logbook":{"lines":[[`
        + line
        + `,{"rows":[[11,{"latest":"clean","previous":"clean","fade":2}],`
        + `[12,{"latest":"lost","fade":0}]]}]],"last_line":`
        + line
        + `,"pace":{"gap":400,"tolerance":"fair"}},"entries_by_run":{"0123456789abcdef":2}}`,
    )
    opening = screen(start_trainer())
    for shown in ["plain course", "60 changes", "[2]", " 1% faded", "rows 9 to 16"] {
      expect opening.contains(shown)
    }
  })
}

test "her first tries in a touch are the same when she quits and starts again" with scenarios {
  on_machine(() => {
    first = start_trainer()
    have_a_go(first)
    _ = type_keys(first, "cpbp\r")
    have_a_go(first, wrong: 5, late: 3)
    before = screen(first)
    first.type_text("q")
    expect first.wait_for_exit(1s) == 0 and saved_guide() == [2, 2, 1, 2, 0, 2, 2, 2]

    next = start_trainer()
    expect screen(next) == before and before.contains(" 6% faded")
    plain = type_keys(next, "c\r")
    expect plain.contains(" 4% faded") and plain.contains("no recent slips")
  })
}

test "another copy's plain course doesn't change a first try that's saved late" with scenarios {
  on_machine(() => {
    first = start_trainer()
    have_a_go(first)
    _ = type_keys(first, "cpbp\r")
    main_host().edit_disk((edit disk) => disk.free_bytes = 0)
    have_a_go(first)
    expect screen(first).contains("Progress isn't saved")

    main_host().edit_disk((edit disk) => disk.free_bytes = 1_000_000)
    have_a_go(start_trainer(), wrong: 5)
    expect saved_guide() == [2, 2, 2, 2, 0, 2, 2, 2]
    first.type_text("q")
    expect first.wait_for_exit(1s) == 0 and saved_guide() == [2, 2, 2, 2, 2, 2, 2, 2]
  })
}

test "copies that try a row of a touch at the same time get its credit once" with scenarios {
  on_machine(() => {
    ring_and_stand([start_trainer()])
    trainers = [start_trainer(), start_trainer()]
    for trainer in trainers { _ = type_keys(trainer, "cpbp\r") }
    ring_and_stand(trainers, late: 1)
    expect App.new(saved_logbook()).progress().rows[1]
      == History { latest: :mistimed, previous: :mistimed, fade: 1 }
  })
}

// This is as the program saved it, after three clean goes in the plain course and one at pbp.
test "a touch keeps the guide that it had before touches got credit" with scenarios {
  on_machine(() => {
    line = `{"stage":6,"notation":"x16x16x16x16x16x12","bell":1`
    touch = line + `,"calls":["plain","bob","plain","plain","bob","plain"]}`
    thrice =
      List.filled_by(8, at => "[{at + 1}," + `{"latest":"clean","previous":"clean","fade":3}]`)
    once = List.filled_by(4, at => "[{at + 1}," + `{"latest":"clean","fade":1}]`)
    write_file(
      state_path,
      `{"logbook":{"lines":[[`
        + line
        + `},{"rows":[`
        + thrice.join(",")
        + "]}],"
        + "["
        + touch
        + `,{"rows":[`
        + once.join(",")
        + `]}]],"last_line":`
        + touch
        + `,"pace":{"gap":400,"tolerance":"fair"}},"entries_by_run":{"1c90f56e2957c53f":4}}`,
    )
    trainer = start_trainer()
    expect screen(trainer).contains(" 7% faded") and saved_guide() == [1, 1, 1, 1, 3, 3, 3, 3]
    have_a_go(trainer)
    expect saved_guide() == [2, 2, 2, 2, 3, 3, 3, 3]
    expect type_keys(trainer, "c\r").contains("13% faded")
  })
}

// This is as the program saved it, after rows 1 to 14 of b with a wrong move in row 13.
test "a touch of Grandsire Minor with the wrong calls is kept, but isn't used" with scenarios {
  on_machine(() => {
    line =
      `{"stage":6,"notation":"36.16x16x16x16x16x16","bell":1,"calls":["bob","bob","bob","bob"]}`
    rows = List.filled_by(14, at => {
      "[{at + 1},"
        + if at == 12 { `{"latest":"lost","fade":0}]` } else { `{"latest":"clean","fade":1}]` }
    })

    old_touch = "[" + line + `,{"rows":[` + rows.join(",") + "]}]"
    write_file(
      state_path,
      `{"logbook":{"lines":[`
        + old_touch
        + `],"last_line":`
        + line
        + `,"pace":{"gap":400,"tolerance":"fair"}},"entries_by_run":{"1c90f56e2957c53f":1}}`,
    )
    first = start_trainer()
    for shown in ["╭ 6 bells: 36.16x16x16x16x16x16 ─", "plain course", "[2]"] {
      expect screen(first).contains(shown)
    }

    expect type_keys(first, "c\x1b[A\r").contains("Calling c    plain course")
    bobbed = type_keys(first, "cb\r")
    expect bobbed.contains(" 0% faded") and bobbed.contains("no recent slips")
    ring_and_stand([first])
    first.type_text("q")
    expect first.wait_for_exit(1s) == 0

    next = start_trainer()
    opening = screen(next)
    expect opening.contains("Calling c    b ") and opening.contains("60 changes")
    expect App.new(saved_logbook()).progress().rows.keys() == [1] and saved_guide()[0] == 1
    expect read_file(state_path) is some(text) and text.contains(old_touch)
    _ = type_keys(next, "c\r")
    expect type_keys(next, "c\x1b[A\r") == opening
  })
}
