// These tests use the whole interface, with no terminal.
import ./styles
import ./tests/ringer { Ringer, brisk_bob, right_key }
import ./tests/trainer { Trainer, dots_in, escape, left, right, shouts, up }

test "the guide fades with each clean course, and comes back where she goes wrong" {
  var trainer = Trainer.new(), dots = List<Int>()
  _ = trainer.press(up)
  for _ in 0..4 {
    _ = trainer.press("\r")
    dots.push(trainer.guide_dots_at(1))
    trainer.ring_through()
  }

  expect dots[0] > dots[1] > dots[2] > dots[3] and dots[3] == 0
  expect trainer.press(escape).contains("100% faded")
  _ = trainer.press("\r")
  trainer.ring_through(wrong: [3])
  _ = trainer.press("\r")
  expect trainer.guide_dots_at(1) > dots[3] and trainer.line_with("3 H").contains("○")
  expect not trainer.line_with("2 B").contains("○")
}

test "each bell has its own guide" {
  var trainer = Trainer.new()
  _ = trainer.press(up + "\r")
  trainer.ring_through()
  expect trainer.press(escape).contains("33% faded")
  expect trainer.press(right).contains(" 0% faded")
}

test "she drills the passage that she missed until it's clean twice" {
  var trainer = Trainer.new()
  expect trainer.press("d").contains("no recent slips")
  _ = trainer.press("\r")
  trainer.ring_through(wrong: [24, 25])
  expect trainer.press(escape).contains("rows 21 to 28")

  // The count-in is the two rows that come before the passage.
  _ = trainer.press("d")
  trainer.wait_until(trainer.go().rhythm.blow_time(21, 0))
  expect trainer.screen().contains("19 H") and trainer.screen().contains("Drilling")
  trainer.ring_through()
  expect trainer.screen().contains("8 clean") and trainer.screen().contains("drill rows 21 to 28")
  _ = trainer.press("d")
  trainer.ring_through()
  expect not trainer.screen().contains("drill rows")
}

test "a drill from the results is of the worst slip, and Enter rings that drill again" {
  var trainer = Trainer.new()
  _ = trainer.press("\r")
  trainer.ring_through(wrong: [30])
  for key in ["d", "\r"] {
    _ = trainer.press(key)
    expect (trainer.go().passage.first, trainer.go().passage.last) == (27, 34)
    trainer.ring_through(wrong: [30])
  }

  expect trainer.line_with("clean").contains("7 clean 1 wrong 0 early 0 late 0 missed")

  // Only the drill's own rows were recorded again.
  learned = trainer.app.progress()
  expect [26, 27, 30, 34, 35].map(row => learned.fade(row)) == [1, 3, 0, 3, 1]
}

test "her guide comes back at every row of a long silence, if she rings on" {
  var ringer = Ringer.new(brisk_bob)
  for _ in 0..3 {
    for row in 1..=8 { ringer.press_at(ringer.beat(row), right_key(row)) }
    _ = ringer.stop_in_row_8()
    _ = ringer.trainer.press("\r")
    ringer.hear_count_in(1)
  }

  for row in [1, 2, 8] { ringer.press_at(ringer.beat(row), right_key(row)) }
  expect ringer.stop_in_row_8() == "3 clean 0 wrong 0 early 0 late 5 missed"
  expect List.filled_by(8, at => ringer.trainer.app.progress().fade(at + 1))
    == [3, 3, 0, 0, 0, 0, 0, 3]
  for row in 3..=7 { expect ringer.trainer.logged()[row] is :lost }
}

// With three bobs, she rings 16 rows cleanly but for two wrong moves, and stops.
fn slipped_at_bob() -> Trainer {
  var trainer = Trainer.new()
  _ = trainer.press("cb\r\r")
  for row in 1..=16 {
    trainer.strike(row, key: if row is 12 | 14 { "l" } else { none })
  }

  _ = trainer.press(escape)
  trainer
}

test "a slip names the call that replaced its row, and its drill has that call" {
  var trainer = slipped_at_bob()
  expect trainer.line_with("clean").contains("14 clean 2 wrong 0 early 0 late 0 missed")
  expect trainer.slip_in(12).ends_with("✓ on time 2nds place bell, bob")
  expect trainer.slip_in(14).ends_with("✓ on time 2nds place bell")
  _ = trainer.press("d")
  passage = trainer.go().passage
  expect passage.first <= 12 <= passage.last
  expect trainer.calls_heard(passage.last) == shouts("Bob!", [10, 11, 12])
}

test "a drill is offered just for the touch and the bell that she slipped in" {
  var trainer = slipped_at_bob()
  _ = trainer.press(escape)
  offer = trainer.line_with("Drill")
  expect offer.contains("rows 9 to 16")
  for typed in ["s", "bb", "", "B B B", "pp", "b"] {
    screen = trainer.press("c{typed}\r")
    if typed is "s" | "" | "pp" {
      expect screen.contains("no recent slips") and screen.contains(" 0% faded")
    } else {
      expect trainer.line_with("Drill") == offer and screen.contains("12% faded")
    }
  }

  expect trainer.press(right).contains("no recent slips")
}

test "a fresh wrong move is drilled before any number that she has since put right" {
  var trainer = Trainer.new()
  trainer.have_a_go(last: 24, wrong: [2, 3, 4, 5, 20])
  expect trainer.drill_shown() == "rows 1 to 8"
  trainer.have_a_go(last: 24, wrong: [20])
  expect trainer.drill_shown() == "rows 17 to 24"
  _ = trainer.press("d")
  trainer.ring_through()
  expect trainer.screen().contains("drill rows 1 to 8")
}

test "fresh bad timing is drilled before older bad timing, but after an older wrong move" {
  var mistimed = Trainer.new(), lost = Trainer.new()
  mistimed.have_a_go(last: 24, late: [2, 3, 4])
  mistimed.have_a_go(last: 24, late: [20])
  expect mistimed.drill_shown() == "rows 17 to 24"
  lost.have_a_go(last: 24, wrong: [3])
  lost.have_a_go(last: 24, late: [20])
  expect lost.drill_shown() == "rows 1 to 8"
}

test "of two passages that are as bad as each other, the earlier is drilled" {
  var trainer = Trainer.new()
  trainer.have_a_go(last: 24, wrong: [4, 20])
  expect trainer.drill_shown() == "rows 1 to 8"
}

test "beside a fresh wrong move, an older one counts for more than seven rows of bad timing" {
  var trainer = Trainer.new()
  late = [1, 2, 3, 5, 6, 7, 8]
  trainer.have_a_go(last: 24, wrong: [21], late: late)
  trainer.have_a_go(last: 24, wrong: [4, 20], late: late)
  expect trainer.drill_shown() == "rows 17 to 24"
}

test "a drill stops short of a bob that it won't reach, and never calls it" {
  var trainer = Trainer.new()
  _ = trainer.press("cb\r")
  trainer.have_a_go(wrong: [6])
  expect trainer.line_with("Drill").contains("rows 3 to 9")
  _ = trainer.press("d")
  expect trainer.calls_heard(10).is_empty()
}

fn after_clean_goes(count: Int) -> Trainer {
  var trainer = Trainer.new()
  for _ in 0..count { trainer.have_a_go() }
  trainer
}

test "a new touch has the guide that she has earned in the plain course, and no drill" {
  (goes, percent, drawn) = each((1, 3, "11111111000"), (3, 11, "33333333000"))
  var trainer = after_clean_goes(goes)
  expect trainer.standing_in("pbp") == "{percent}% faded, no recent slips"
  expect trainer.drawn_guide(11) == drawn
}

test "another bell or another method gets no credit" {
  var trainer = after_clean_goes(3)
  _ = trainer.press(right)
  expect trainer.standing_in("pbp") == "0% faded, no recent slips"
  _ = trainer.press(left)
  trainer.choose("Little Bob Minor")
  expect trainer.standing_in("b") == "0% faded, no recent slips"
}

test "a slip in the plain course brings back a touch's guide, but isn't drilled or colored there" {
  var trainer = after_clean_goes(3)
  trainer.have_a_go(wrong: [5])
  expect trainer.standing_in("") == "11% faded, rows 1 to 8"
  expect trainer.standing_in("pbp") == "9% faded, no recent slips"
  expect trainer.drawn_guide(8) == "33330333"
  diagram = trainer.frame().runs().flat_map(line => line.filter(run => dots_in(run.text) > 0))
  expect not diagram.is_empty() and diagram.all(run => run.style == styles.line)
}

test "once she knows the plain course, a new touch has its guide just at the calls" {
  var trainer = Trainer.new()
  for _ in 0..3 { trainer.have_a_go(last: 60) }
  expect trainer.standing_in("b") == "91% faded, no recent slips"
  expect trainer.drawn_guide(36) == "333333333330".repeat(3)
}

test "after a call, she has credit for the place bell that she knows, and not for the row number" {
  var trainer = Trainer.new()
  trainer.have_a_go(last: 24)

  // She has rung 2nds and 4ths place bells, and singles give her 2nds, 3rds and 2nds again.
  _ = trainer.standing_in("s")
  expect trainer.drawn_guide(32) == "111111111110" + "000000000000" + "11111111"
}

test "a drill has the plain course's guide in the rows that she hasn't tried" {
  var trainer = after_clean_goes(2)
  _ = trainer.standing_in("pbp")
  trainer.have_a_go(last: 1, wrong: [1])
  expect trainer.drawn_guide(8, start_key: "d") == "02222222"
}

// After one clean go in the plain course, she rings pbp with a late row 3 and a wrong row 5.
fn after_first_tries() -> Trainer {
  var trainer = after_clean_goes(1)
  _ = trainer.standing_in("pbp")
  trainer.have_a_go(wrong: [5], late: [3])
  trainer
}

test "her first try at a row in a touch goes on from the plain course's guide" {
  var trainer = after_first_tries()
  if each(false, true) { trainer.start_again() }
  expect trainer.standing_in("pbp") == "6% faded, rows 1 to 8"
  expect trainer.drawn_guide(9) == "221202220"
  expect trainer.standing_in("") == "4% faded, no recent slips"
  expect trainer.drawn_guide(9) == "111111110"
}

test "the plain course no longer changes a row that she has tried in a touch" {
  var trainer = after_first_tries()
  _ = trainer.standing_in("")
  for _ in 0..2 { trainer.have_a_go() }
  expect trainer.standing_in("") == "13% faded, no recent slips"
  expect trainer.standing_in("pbp") == "6% faded, rows 1 to 8"
  expect trainer.drawn_guide(9) == "221202220"
  expect trainer.standing_in("ps") == "8% faded, no recent slips"
  expect trainer.drawn_guide(9) == "333333330"

  _ = trainer.standing_in("")
  trainer.have_a_go(wrong: [1, 2, 3])
  _ = trainer.standing_in("pbp")
  expect trainer.drawn_guide(9) == "221202220"
}

test "a miss that counts is a try, and any other silent row still follows the plain course" {
  var trainer = after_clean_goes(2)
  _ = trainer.press("cpbp\r\r")
  trainer.strike(4)
  trainer.wait_until(trainer.go().rhythm.blow_time(9, 0))
  _ = trainer.press(escape)
  _ = trainer.press(escape)
  expect trainer.drawn_guide(8) == "22030222"
  _ = trainer.standing_in("")
  trainer.have_a_go()
  _ = trainer.standing_in("pbp")
  expect trainer.drawn_guide(8) == "33030333"
}

test "a first try in a drill goes on from the plain course too, and changes no other lead" {
  var trainer = after_clean_goes(1)
  _ = trainer.standing_in("b")
  trainer.have_a_go(last: 1, wrong: [1])
  _ = trainer.press("d")
  trainer.ring_through()
  _ = trainer.press(escape)
  expect trainer.drawn_guide(20) == "122222220000" + "11111111"
}
