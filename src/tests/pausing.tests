// Pausing the band, by Space, Ctrl-Z or a hold-up, and carrying on.
import server/scenarios { read_file, wait }
import /src/progress { Outcome }
import ./program { on_machine, ring, saved_rows, screen, start_trainer, state_path, type_keys }
import ./trainer { Trainer, escape }

test "Space pauses the band" {
  var trainer = Trainer.new()
  _ = trainer.press("\r")
  trainer.strike(1, key: "j")
  expect trainer.press(" ").contains("Paused")
  trainer.session.advance(1m)
  expect not trainer.press(" ").contains("Paused")
  trainer.strike(2)
  expect trainer.line_with("clean").ends_with("2 clean 0 wrong 0 early 0 late 0 missed")
}

// What a pause does to her marks

test "a pause doesn't wipe out the wrong move that she has just made" {
  var trainer = Trainer.new()
  _ = trainer.press("\r")
  trainer.strike(1)
  trainer.strike(2, error: each(-200, 0, 200), key: "l")
  trainer.wait_until(trainer.go().card.beats[2].time + 700)
  _ = trainer.press("  ")
  trainer.strike(2)
  _ = trainer.press(escape)
  expect trainer.line_with("clean").contains("1 clean 1 wrong")
  expect trainer.app.progress().fade(2) == 0 and trainer.app.next_drill() is not none
}

test "a very late press isn't a strike in the row where she pauses, though she carries on" {
  var trainer = Trainer.new()
  _ = trainer.press("\r")
  trainer.strike(1)
  trainer.strike(2, error: 1900, key: "k")
  trainer.pause_and_carry_on(3, since_beat: -700)
  trainer.wait_until(trainer.go().card.beats[6].time)
  _ = trainer.press(escape)
  expect trainer.logged() == Map.of_pairs([(1, :clean), (2, :lost)])
}

test "a very late press doesn't hide a miss in the row where she pauses" {
  var trainer = Trainer.new()
  _ = trainer.press("\r")
  for row in [1, 2] { trainer.strike(row) }
  trainer.strike(3, error: 1800, key: "l")
  trainer.pause_and_carry_on(4, since_beat: -700)
  for row in [5, 6] { trainer.strike(row) }
  _ = trainer.press(escape)
  for row in [3, 4] { expect trainer.slip_in(row).contains("– missed") }
  expect trainer.logged()
    == Map.of_pairs([(1, :clean), (2, :clean), (3, :lost), (4, :lost), (5, :clean), (6, :clean)])
}

test "an early strike after a late one counts if she pauses after its beat, and then stops" {
  since_beat = each(400, -100)
  var trainer = Trainer.new()
  _ = trainer.press("\r")
  for row in [1, 2] { trainer.strike(row) }
  trainer.strike(3, error: 250)
  trainer.strike(4, error: -250)
  trainer.wait_until(trainer.go().card.beats[4].time + since_beat)
  expect trainer.press(" ").contains("Paused")
  _ = trainer.press(escape)
  var expected: Map<Int, Outcome> = Map.of_pairs([(1, :clean), (2, :clean), (3, :mistimed)])
  if since_beat > 0 { expected[4] = :mistimed }
  expect trainer.logged() == expected
}

// Hold-ups and Ctrl-Z

// The program runs for a moment, and is then held up while she presses Space. It may go on to its
// next frame before it reads her keys.
type FrameCount = Int where 0 <= it <= 7
type HoldUpMs = Int where 100 < it <= 3000
type SpaceCount = Int where 0 <= it <= 3
data HoldUp { frames_before: FrameCount, ms: HoldUpMs, spaces: SpaceCount, is_frame_first: Bool }
type HoldUps = List<HoldUp> where it.size <= 4

fn check_hold_ups(hold_ups: [HoldUp]) {
  var trainer = Trainer.new(), is_paused = false
  _ = trainer.press("\r")
  for hold_up in hold_ups {
    if trainer.run_frames(hold_up.frames_before).contains("Paused") { break }
    trainer.session.advance(Duration.from_ms(hold_up.ms))
    if hold_up.is_frame_first { _ = trainer.frame() }
    _ = trainer.press(" ".repeat(hold_up.spaces))
    if hold_up.spaces > 0 or hold_up.ms > 1000 { is_paused = true }
    expect trainer.go().band.is_paused() == is_paused
  }

  // As soon as the screen says that it's paused, Space carries on.
  for _ in 0..10 {
    if not trainer.screen().contains("Paused") { _ = trainer.run_frames(1) }
  }

  expect trainer.screen().contains("Paused") == is_paused
  _ = trainer.press(" ")
  expect trainer.go().band.is_paused() != is_paused
}

test "Space never carries on from a hold-up until the screen says Paused" (hold_ups: HoldUps) {
  check_hold_ups(hold_ups)
}

test "Space in a hold-up carries on if the screen already said Paused" {
  var trainer = Trainer.new()
  expect trainer.press("\r ").contains("Paused")
  trainer.session.advance(1500ms)
  _ = trainer.frame()
  _ = trainer.press(" ")
  expect not trainer.go().band.is_paused()
}

test "Space in a hold-up leaves the band paused, until she presses it again" with scenarios {
  carries_on = each(false, true)
  on_machine(() => {
    trainer = start_trainer()
    ring([trainer], last: 2)
    wait(100ms)
    trainer.signal(:stop)
    wait(1s)
    trainer.type_text(" ")
    wait(500ms)
    trainer.signal(:cont)
    wait(12s)
    expect screen(trainer).contains("Paused")
    if carries_on {
      expect not type_keys(trainer, " ").contains("Paused")
      wait(9s)
      expect screen(trainer).contains("Row 3 of 60")
    } else {
      _ = type_keys(trainer, "\x1b")
      expect saved_rows() == [(1, :clean), (2, :clean)]
    }
  })
}

type Suspension = ctrl_z | space_then_ctrl_z | stop_signal

test "however it's suspended, the band pauses, and no miss is saved" with scenarios {
  (suspension, ringing_on) = (each(Suspension.all), each(0s, 1s, 2s))
  on_machine(() => {
    trainer = start_trainer()
    ring([trainer])
    wait(100ms + ringing_on)
    match suspension {
      :ctrl_z => trainer.type_text("\x1a")
      :space_then_ctrl_z => trainer.type_text(" \x1a")
      :stop_signal => trainer.signal(:stop)
    }

    wait(5s)
    trainer.signal(:cont)
    wait(5s)
    expect screen(trainer).contains("Paused")

    trainer.type_text("\x03")
    expect trainer.wait_for_exit(1s) == 130
    expect read_file(state_path) is some(text) and not text.contains("lost")
  })
}

test "Space that's typed ahead doesn't carry on after Ctrl-Z" with scenarios {
  on_machine(() => {
    trainer = start_trainer()
    ring([trainer], last: 2)
    _ = type_keys(trainer, each("\x1a", " \x1a", "\x1a "))
    _ = type_keys(trainer, " ")
    trainer.signal(:cont)
    wait(1s)
    expect screen(trainer).contains("Paused") and not type_keys(trainer, " ").contains("Paused")
  })
}
