// How her guide line fades and comes back.
import /src/styles
import ./ringer { Ringer, brisk_bob, right_key }
import ./trainer { Trainer, dots_in, escape, left, right, up }

test "the guide fades with each clean course, and comes back where she goes wrong" {
  var trainer = Trainer.new(), dots = List<Int>()
  _ = trainer.press(up)
  for _ in 0..4 {
    _ = trainer.press("\r")
    dots.push(trainer.guide_dots_at(1))
    trainer.ring_through()
  }

  expect dots[0] > dots[1] > dots[2] > dots[3] and dots[3] == 0
  expect trainer.press(escape).contains("100% faded")
  _ = trainer.press("\r")
  trainer.ring_through(wrong: [3])
  _ = trainer.press("\r")
  expect trainer.guide_dots_at(1) > dots[3] and trainer.line_with("3 H").contains("○")
  expect not trainer.line_with("2 B").contains("○")
}

test "each bell has its own guide" {
  var trainer = Trainer.new()
  _ = trainer.press(up + "\r")
  trainer.ring_through()
  expect trainer.press(escape).contains("33% faded")
  expect trainer.press(right).contains(" 0% faded")
}

test "her guide comes back at every row of a long silence, if she rings on" {
  var ringer = Ringer.new(brisk_bob)
  for _ in 0..3 {
    for row in 1..=8 { ringer.press_at(ringer.beat(row), right_key(row)) }
    _ = ringer.stop_in_row_8()
    _ = ringer.trainer.press("\r")
    ringer.hear_count_in(1)
  }

  for row in [1, 2, 8] { ringer.press_at(ringer.beat(row), right_key(row)) }
  expect ringer.stop_in_row_8() == "3 clean 0 wrong 0 early 0 late 5 missed"
  expect List.filled_by(8, at => ringer.trainer.app.progress().fade(at + 1))
    == [3, 3, 0, 0, 0, 0, 0, 3]
  for row in 3..=7 { expect ringer.trainer.logged()[row] is :lost }
}

// A touch with calls follows the plain course until she tries it

fn after_clean_goes(count: Int) -> Trainer {
  var trainer = Trainer.new()
  for _ in 0..count { trainer.have_a_go() }
  trainer
}

test "a new touch has the guide that she has earned in the plain course, and no drill" {
  (goes, percent, drawn) = each((1, 3, "11111111000"), (3, 11, "33333333000"))
  var trainer = after_clean_goes(goes)
  expect trainer.standing_in("pbp") == "{percent}% faded, no recent slips"
  expect trainer.drawn_guide(11) == drawn
}

test "another bell or another method gets no credit" {
  var trainer = after_clean_goes(3)
  _ = trainer.press(right)
  expect trainer.standing_in("pbp") == "0% faded, no recent slips"
  _ = trainer.press(left)
  trainer.choose("Little Bob Minor")
  expect trainer.standing_in("b") == "0% faded, no recent slips"
}

test "a slip in the plain course brings back a touch's guide, but isn't drilled or colored there" {
  var trainer = after_clean_goes(3)
  trainer.have_a_go(wrong: [5])
  expect trainer.standing_in("") == "11% faded, rows 1 to 8"
  expect trainer.standing_in("pbp") == "9% faded, no recent slips"
  expect trainer.drawn_guide(8) == "33330333"
  diagram = trainer.frame().runs().flat_map(line => line.filter(run => dots_in(run.text) > 0))
  expect not diagram.is_empty() and diagram.all(run => run.style == styles.line)
}

test "once she knows the plain course, a new touch has its guide just at the calls" {
  var trainer = Trainer.new()
  for _ in 0..3 { trainer.have_a_go(last: 60) }
  expect trainer.standing_in("b") == "91% faded, no recent slips"
  expect trainer.drawn_guide(36) == "333333333330".repeat(3)
}

test "after a call, she has credit for the place bell that she knows, and not for the row number" {
  var trainer = Trainer.new()
  trainer.have_a_go(last: 24)

  // She has rung 2nds and 4ths place bells, and singles give her 2nds, 3rds and 2nds again.
  _ = trainer.standing_in("s")
  expect trainer.drawn_guide(32) == "111111111110" + "000000000000" + "11111111"
}

test "a drill has the plain course's guide in the rows that she hasn't tried" {
  var trainer = after_clean_goes(2)
  _ = trainer.standing_in("pbp")
  trainer.have_a_go(last: 1, wrong: [1])
  expect trainer.drawn_guide(8, start_key: "d") == "02222222"
}

// Her first tries in a touch with calls

// After one clean go in the plain course, she rings pbp with a late row 3 and a wrong row 5.
fn after_first_tries() -> Trainer {
  var trainer = after_clean_goes(1)
  _ = trainer.standing_in("pbp")
  trainer.have_a_go(wrong: [5], late: [3])
  trainer
}

test "her first try at a row in a touch goes on from the plain course's guide" {
  var trainer = after_first_tries()
  if each(false, true) { trainer.start_again() }
  expect trainer.standing_in("pbp") == "6% faded, rows 1 to 8"
  expect trainer.drawn_guide(9) == "221202220"
  expect trainer.standing_in("") == "4% faded, no recent slips"
  expect trainer.drawn_guide(9) == "111111110"
}

test "the plain course no longer changes a row that she has tried in a touch" {
  var trainer = after_first_tries()
  _ = trainer.standing_in("")
  for _ in 0..2 { trainer.have_a_go() }
  expect trainer.standing_in("") == "13% faded, no recent slips"
  expect trainer.standing_in("pbp") == "6% faded, rows 1 to 8"
  expect trainer.drawn_guide(9) == "221202220"
  expect trainer.standing_in("ps") == "8% faded, no recent slips"
  expect trainer.drawn_guide(9) == "333333330"

  _ = trainer.standing_in("")
  trainer.have_a_go(wrong: [1, 2, 3])
  _ = trainer.standing_in("pbp")
  expect trainer.drawn_guide(9) == "221202220"
}

test "a miss that counts is a try, and any other silent row still follows the plain course" {
  var trainer = after_clean_goes(2)
  _ = trainer.press("cpbp\r\r")
  trainer.strike(4)
  trainer.wait_until(trainer.go().rhythm.blow_time(9, 0))
  _ = trainer.press(escape)
  _ = trainer.press(escape)
  expect trainer.drawn_guide(8) == "22030222"
  _ = trainer.standing_in("")
  trainer.have_a_go()
  _ = trainer.standing_in("pbp")
  expect trainer.drawn_guide(8) == "33030333"
}

test "a first try in a drill goes on from the plain course too, and changes no other lead" {
  var trainer = after_clean_goes(1)
  _ = trainer.standing_in("b")
  trainer.have_a_go(last: 1, wrong: [1])
  _ = trainer.press("d")
  trainer.ring_through()
  _ = trainer.press(escape)
  expect trainer.drawn_guide(20) == "122222220000" + "11111111"
}
