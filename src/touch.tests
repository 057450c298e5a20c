import ./change { row_text }
import ./library

test "Plain Bob Minor comes round after five leads" {
  bob = Touch.plain_course("x16x16x16x16x16x12", 6)
  expect bob.rows[..13].map(row => row_text(row)).join(" ")
    == "123456 214365 241635 426153 462513 645231 654321 563412 536142 351624 315264 132546 135264"
  expect [24, 36, 48, 60].map(number => row_text(bob.rows[number])).join(" ")
    == "156342 164523 142635 123456"
  expect bob.change_count() == 60 and bob.is_true()
}

test "the 2 leads, hunts up, lies behind and hunts down to dodge" {
  bob = Touch.plain_course("x16x16x16,12", 6)
  expect List.filled_by(13, at => bob.move_into(1, at + 1).offset)
    == [-1, 0, 1, 1, 1, 1, 1, 0, -1, -1, -1, 1, -1]
}

test "the band holds its places in rounds before and after the course" {
  expect Touch.plain_course("x16x16x16,12", 6).move_into(3, each(-1, 0, 61)) is :hold
}

test "rounds in the middle of a lead makes a method false, and doesn't end it" {
  false_method = Touch.plain_course("xx12", 4)
  expect false_method.change_count() == 6 and not false_method.is_true()
}

test "the longest course on 16 bells has 140 leads" {
  // These two changes hunt groups of 4, 5 and 7 bells among themselves.
  expect Touch.plain_course("9D.1450", 16).change_count() == 280
}

// The proofs are about the calls of `Touch.plain_course` that return, and this checks that they do.
test "any lead comes round within 140 leads" (stage: Stage, swaps: List<u16>) {
  lead = notation.lead_from(swaps.first_items(20) + [1], stage)
  expect Touch.plain_course(notation.spell_out(lead), stage).change_count() <= 140 * lead.size
}

fn touch_of(name: Str, typed: Str) -> Touch {
  listing = library.standard.first_where(each => each.name == name) else panic("it's listed")
  Touch.called(listing.lead(), listing.stage, callings.parse(typed))
}

fn Touch.lead_ends(self) -> List<Text> {
  List.filled_by(@change_count() / @lead.size, at => row_text(@rows[(at + 1) * @lead.size]))
}

test "three bobs bring Plain Bob Minor round" {
  bobbed = touch_of("Plain Bob Minor", "b")
  expect bobbed.lead_ends() == ["123564", "123645", "123456"]
  expect bobbed.change_count() == 36 and bobbed.is_true()
  expect touch_of("Plain Bob Minor", "s").change_count() == 72
}

test "the extents of Doubles are true" {
  (grandsire, bob) =
    (touch_of("Grandsire Doubles", "pbpbps"), touch_of("Plain Bob Doubles", "pppb"))
  expect grandsire.change_count() == 120 and grandsire.is_true()
  expect grandsire.lead_ends()[..2] == ["12534", "13425"]
  expect bob.change_count() == 120 and bob.is_true()
}

test "bobs work in Bristol, and in a typed method on an odd number of bells" {
  bristol = touch_of("Bristol Surprise Major", "b")
  expect bristol.change_count() == 96 and bristol.lead_ends()[0] == "14235678"
  expect Touch.called(notation.parse("7.1.7.1.7.1.7,2", 7), 7, [:bob]).change_count() == 56
}

test "a touch can end partway through its calling, and can be false" {
  mixed = touch_of("Plain Bob Minor", "bs")
  expect mixed.change_count() == 108 and not mixed.is_true()
}

test "a calling with no calls is the plain course" {
  expect touch_of("Plain Bob Minor", each("", "pp", "ppppp"))
    == Touch.plain_course("x16x16x16,12", 6)
}

test "a calling that can't be rung is refused" {
  expect touch_of("Plain Bob Minor", "bbbp") fails Refusal.comes_round_early(lead: 3)
  expect touch_of("Plain Bob Minor", each("pppppb", "pppppp")) fails Refusal.comes_round_early(
    lead: 5
  )
  expect touch_of("Cambridge Surprise Maximus", "pppbss") fails Refusal.too_long
  expect touch_of("Stedman Triples", "b") fails Refusal.no_calls
}

test "a touch may have 6,000 changes and no more, but a plain course has no limit" {
  // Pairs of x's lengthen the lead of Plain Bob Minor, and leave its lead ends as they were.
  bob = "x16x16x16x16x16x12"
  expect Touch.called(notation.parse("xx".repeat(994) + bob, 6), 6, [:bob]).change_count() == 6000
  longer = notation.parse("xx".repeat(995) + bob, 6)
  expect Touch.called(longer, 6, [:bob]) fails Refusal.too_long
  expect Touch.called(longer, 6, [:plain]).change_count() == 10_010
}

// Rings a calling as a ringer would prick it out on paper, a lead at a time, and stops once it's
// over 6,000 changes. The calls are given, so that it shares no table with the program.
fn pricked(lead: [Change], stage: Stage, bob: Str, single: Str, asked: [Call]) -> List<Row> {
  var rows: List<Row> = [rounds(stage)]
  loop {
    for call in asked {
      ending = if call is :plain {
        []
      } else {
        notation.parse(if call is :bob { bob } else { single }, stage)
      }

      for step in copy lead[..lead.size - ending.size] + ending {
        rows.push(step.apply(rows[rows.size - 1]))
      }

      if rows[rows.size - 1] == rounds(stage) or rows.size > 6001 { return rows }
    }
  }
}

type Calling = List<Call> where 1 <= it.size <= 12

test "any calling gives the rows that are pricked out for it, or the right refusal" (
  asked: Calling,
) {
  (typed, stage, bob, single) = each(
    ("3,1.5.1.5.1", 5, "3.1", "3.123"),
    ("5.1.5.1.5,125", 5, "145", "123"),
    ("x1x1", 6, "14", "1234"),
    ("7.1.7.1.7.1.7,2", 7, "147", "12347"),
    ("x3x4x25x36x47x58x69x70x8x9x0xE,2", 12, "14", "1234"),
  )
  lead = notation.parse(typed, stage)
  rows = pricked(lead, stage, bob, single, asked)
  lead_count = (rows.size - 1) / lead.size
  if rows.size > 6001 {
    expect Touch.called(lead, stage, asked) fails Refusal.too_long
  } else if lead_count < asked.size {
    expect Touch.called(lead, stage, asked) fails Refusal.comes_round_early(lead: lead_count)
  } else {
    expect Touch.called(lead, stage, asked).rows == rows
  }
}
