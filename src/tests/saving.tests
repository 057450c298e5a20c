// What whole copies of the program save, and what the next run starts with.
import server/scenarios { main_host, read_file, wait, write_file }
import /src/app { App }
import /src/progress { History }
import ./program {
  have_a_go, on_machine, ring, ring_and_stand, saved_guide, saved_logbook, saved_tries, screen,
  start_trainer, state_path, type_keys,
}

test "each go is saved as it ends, so a kill loses none of them" with scenarios {
  on_machine(() => {
    trainer = start_trainer()
    for count in 1..=2 {
      ring_and_stand([trainer])
      expect saved_tries() == count
    }

    trainer.signal(:kill)
    ring_and_stand([start_trainer()])
    expect saved_tries() == 3
  })
}

test "a course that she only watches gives no drill, and writes no logbook" with scenarios {
  on_machine(() => {
    trainer = start_trainer()
    _ = type_keys(trainer, "n\x1b[B\x1b[Bx14\r\r")
    wait(20s)
    results = screen(trainer)
    expect results.contains("8 missed") and results.contains("You didn't strike.")
    expect not results.contains("drill")
    trainer.type_text("q")
    expect trainer.wait_for_exit(1s) == 0 and read_file(state_path) is none
  })
}

test "a go is saved if she presses Ctrl-C in it" with scenarios {
  on_machine(() => {
    trainer = start_trainer()
    ring([trainer])
    wait(100ms)
    trainer.type_text("\x03")
    expect trainer.wait_for_exit(1s) == 130 and saved_tries() == 1
  })
}

test "the next run has her touch and its drill, and the arrows bring it back" with scenarios {
  on_machine(() => {
    first = start_trainer()
    _ = type_keys(first, "cbbb\r")
    ring_and_stand([first], wrong: 1)
    first.type_text("q")
    expect first.wait_for_exit(1s) == 0

    next = start_trainer()
    opening = screen(next)
    for shown in ["╭ Plain Bob Minor ─", "[2]", "36 changes", "Calling c    b ", "rows 1 to 8"] {
      expect opening.contains(shown)
    }

    plain = type_keys(next, "\x1b[B\x1b[A")
    for shown in ["60 changes", "plain course", "no recent slips"] { expect plain.contains(shown) }
    expect type_keys(next, "c\x1b[A\r") == opening
  })
}

test "her first tries in a touch are the same when she quits and starts again" with scenarios {
  on_machine(() => {
    first = start_trainer()
    have_a_go(first)
    _ = type_keys(first, "cpbp\r")
    have_a_go(first, wrong: 5, late: 3)
    before = screen(first)
    first.type_text("q")
    expect first.wait_for_exit(1s) == 0 and saved_guide() == [2, 2, 1, 2, 0, 2, 2, 2]

    next = start_trainer()
    expect screen(next) == before and before.contains(" 6% faded")
    plain = type_keys(next, "c\r")
    expect plain.contains(" 4% faded") and plain.contains("no recent slips")
  })
}

// When a save fails

test "a save that failed is made up after the next go, or at the end" with scenarios {
  rings_again = each(true, false)
  on_machine(() => {
    trainer = start_trainer()
    main_host().edit_disk((edit disk) => disk.free_bytes = 0)
    ring_and_stand([trainer])
    expect saved_tries() == 0 and screen(trainer).contains("Progress isn't saved")

    main_host().edit_disk((edit disk) => disk.free_bytes = 1_000_000)
    if rings_again {
      ring_and_stand([trainer])
      expect saved_tries() == 2 and not screen(trainer).contains("Progress isn't saved")
    }

    trainer.type_text("q")
    expect trainer.wait_for_exit(1s) == 0 and saved_tries() == if rings_again { 2 } else { 1 }
  })
}

test "a logbook that's damaged while she rings isn't overwritten" with scenarios {
  on_machine(() => {
    trainer = start_trainer()
    write_file(state_path, "shopping list")
    ring_and_stand([trainer])
    trainer.type_text("q")
    expect trainer.wait_for_exit(1s) == 1 and read_file(state_path) == "shopping list"
  })
}

// Several copies at once

test "copies that ring at the same time all keep their goes" with scenarios {
  on_machine(() => {
    trainers = [start_trainer(), start_trainer(), start_trainer()]
    ring_and_stand(trainers)
    for trainer in trainers { trainer.type_text("q") }
    for trainer in trainers { expect trainer.wait_for_exit(1s) == 0 }
    expect saved_tries() == 3
  })
}

test "copies that ring different touches at the same time keep them apart" with scenarios {
  on_machine(() => {
    trainers = [start_trainer(), start_trainer(), start_trainer()]
    for at, typed in ["b", "s", ""] { _ = type_keys(trainers[at], "c{typed}\r") }
    ring_and_stand(trainers)
    lines = saved_logbook().lines
    expect saved_tries() == 1 and lines.values().map(each => each.fade(1)) == [1, 1, 1]
  })
}

test "copies that try a row of a touch at the same time get its credit once" with scenarios {
  on_machine(() => {
    ring_and_stand([start_trainer()])
    trainers = [start_trainer(), start_trainer()]
    for trainer in trainers { _ = type_keys(trainer, "cpbp\r") }
    ring_and_stand(trainers, late: 1)
    expect App.new(saved_logbook()).progress().rows[1]
      == History { latest: :mistimed, previous: :mistimed, fade: 1 }
  })
}

test "another copy's plain course doesn't change a first try that's saved late" with scenarios {
  on_machine(() => {
    first = start_trainer()
    have_a_go(first)
    _ = type_keys(first, "cpbp\r")
    main_host().edit_disk((edit disk) => disk.free_bytes = 0)
    have_a_go(first)
    expect screen(first).contains("Progress isn't saved")

    main_host().edit_disk((edit disk) => disk.free_bytes = 1_000_000)
    have_a_go(start_trainer(), wrong: 5)
    expect saved_guide() == [2, 2, 2, 2, 0, 2, 2, 2]
    first.type_text("q")
    expect first.wait_for_exit(1s) == 0 and saved_guide() == [2, 2, 2, 2, 2, 2, 2, 2]
  })
}
