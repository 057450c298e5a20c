import ./change { row_text }

test "Plain Bob Minor comes round after five leads" {
  bob = Method.new("x16x16x16x16x16x12", 6)
  expect bob.rows[..13].map(row => row_text(row)).join(" ")
    == "123456 214365 241635 426153 462513 645231 654321 563412 536142 351624 315264 132546 135264"
  expect [24, 36, 48, 60].map(number => row_text(bob.rows[number])).join(" ")
    == "156342 164523 142635 123456"
  expect bob.change_count() == 60 and bob.is_true()
}

test "the 2 leads, hunts up, lies behind and hunts down to dodge" {
  bob = Method.new("x16x16x16,12", 6)
  expect List.filled_by(13, at => bob.move_into(1, at + 1).offset)
    == [-1, 0, 1, 1, 1, 1, 1, 0, -1, -1, -1, 1, -1]
}

test "the band holds its places in rounds before and after the course" {
  expect Method.new("x16x16x16,12", 6).move_into(3, each(-1, 0, 61)) is :hold
}

test "rounds in the middle of a lead makes a method false, and doesn't end it" {
  false_method = Method.new("xx12", 4)
  expect false_method.change_count() == 6 and not false_method.is_true()
}

test "the longest course on 16 bells has 140 leads" {
  // These two changes hunt groups of 4, 5 and 7 bells among themselves.
  expect Method.new("9D.1450", 16).change_count() == 280
}

// The proofs are about the calls of `Method.new` that return, and this checks that they do.
test "any lead comes round within 140 leads" (stage: Stage, swaps: List<u16>) {
  lead = notation.lead_from(swaps.first_items(20) + [1], stage)
  expect Method.new(notation.spell_out(lead), stage).change_count() <= 140 * lead.size
}
