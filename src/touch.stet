// A touch is a method with a calling: its lead, repeated with any calls until the bells are back in
// rounds. The plain course is the touch that has no calls.
import ./calling as callings { Call, Refusal }
import ./change { Bell, Change, Move, Place, Row, Stage, rounds }
import ./endings { Endings }
import ./meaning { has_movement, stands_for, stands_in_full_for }
import ./notation

// `rows` begins with the rounds that's rung before the first change, which is row 0. `calling` is
// empty for the plain course.
pub type Touch {
  pub readonly stage: Stage,
  pub readonly lead: List<Change>,
  pub readonly endings: Endings?,
  pub readonly calling: List<Call>,
  pub readonly rows: List<Row>,
}
  claim @rows.size >= 2 and @lead.size >= 1
  claim has_movement(@lead) and every step in @lead { step.moves.size == @stage }
  claim every row in @rows { has_every_bell_once(row, @stage) }
  claim is_rounds(@rows[0]) and is_rounds(@rows[@rows.size - 1])

  // No bell moves more than one place between rows.
  claim every number in 1..@rows.size { has_no_jump(@rows[number - 1], @rows[number]) }

  // Any calls are the method's own. A touch with calls uses all of its calling, and isn't too long.
  claim @endings == Endings.of(@lead, @stage)
  claim @calling.is_empty() or (has_calls(@calling) and @endings is not none)
  claim @calling.is_empty() or @calling.size <= (@rows.size - 1) / @lead.size
  claim @calling.is_empty() or @rows.size - 1 <= 6000

  // The rows are those of the notation, rung whole each time, but for what the calls replace.
  claim (@rows.size - 1) % @lead.size == 0
  claim every number in 1..@rows.size {
    is_made_by(change_meant(@lead, @endings, @calling, number), @rows[number - 1], @rows[number])
  }

  // The course stops at the first lead end that's rounds.
  claim every number in 1..@rows.size - 1 {
    number % @lead.size != 0 or not is_rounds(@rows[number])
  }

pub spec fn has_calls(calling: [Call]) -> Bool {
  any call in calling { call is not :plain }
}

// The calling has a letter for each lead, and repeats.
pub spec fn call_meant(calling: [Call], lead_number: Int) -> Call {
  if calling.size == 0 { :plain } else { calling[lead_number.floor_mod(calling.size)] }
}

spec fn ending_meant(endings: Endings?, call: Call) -> [Change] {
  if endings is some(known) and call is :bob { return known.bob }
  if endings is some(known) and call is :single { return known.single }
  []
}

// The change into row `number`. A call's changes take the place of the last ones of its lead.
spec fn change_meant(lead: [Change], endings: Endings?, calling: [Call], number: Int) -> Change {
  require lead.size >= 1, number >= 1

  ending = ending_meant(endings, call_meant(calling, (number - 1) / lead.size))
  at = (number - 1) % lead.size
  if at < lead.size - ending.size { lead[at] } else { ending[at - (lead.size - ending.size)] }
}

spec fn is_made_by(step: Change, before: [Bell], after: [Bell]) -> Bool {
  step.moves.size == before.size and every place in 0..before.size {
    after.get(place + step.moves[place].offset) == some(before[place])
  }
}

spec fn is_rounds(row: [Bell]) -> Bool {
  every place in 0..row.size { row[place] == place }
}

spec fn has_every_bell_once(row: [Bell], stage: Int) -> Bool {
  row.size == stage
    and (every place in 0..row.size { row[place] < stage })
    and (every bell in 0..stage {
      any place in 0..row.size { row[place] == bell }
    })
    and every a in 0..row.size {
      every b in 0..row.size { a == b or row[a] != row[b] }
    }
}

spec fn has_no_jump(before: [Bell], after: [Bell]) -> Bool {
  every from in 0..before.size {
    every to in 0..after.size { before[from] != after[to] or -1 <= to - from <= 1 }
  }
}

// Fails with a `notation.Refusal` if the notation can't work.
pub fn Touch.plain_course(typed: Str, stage: Stage) -> Touch {
  claim if succeeds {
    result.stage == stage and stands_for(typed, stage, result.lead) and result.calling.is_empty()
  }

  claim every meant: List<Change> {
    if stands_for(typed, stage, meant) { succeeds and result.lead == meant }
  }

  lead = notation.parse(typed, stage)
  Touch.called(lead, stage, []) catch _ { panic("nothing was called") }
}

// Returns the touch that this calling gives. Fails with a `calling.Refusal` if it can't be rung.
pub fn Touch.called(lead: [Change], stage: Stage, asked: [Call]) -> Touch {
  proved require has_movement(lead) and every step in lead { step.moves.size == stage }

  claim if succeeds {
    result.stage == stage
      and result.lead == lead
      and if has_calls(asked) { result.calling == asked } else { result.calling.is_empty() }
  }

  // A calling is never refused if some touch has it.
  claim every other: Touch {
    if other.stage == stage and other.lead == lead and other.calling == asked {
      succeeds and result == other
    }
  }

  endings = Endings.of(lead, stage)
  calling = if asked.any(call => call is not :plain) { asked } else { [] }
  if endings is none and not calling.is_empty() { fail Refusal.no_calls }
  var rows: List<Row> = [rounds(stage)]

  // Every plain lead reorders the bells in the same way, so rounds has to come back. On 16 bells,
  // that takes at most 140 leads.
  loop {
    // `next_row` needs this of each row, and passes it on to the next.
    invariant every row in rows { has_every_bell_once(row, stage) }
    invariant every other: Touch {
      if other.stage == stage and other.lead == lead and other.calling == asked {
        rows.size < other.rows.size and every at, row in rows { row == other.rows[at] }
      }
    }

    number = rows.size
    if number > callings.max_changes and not calling.is_empty() { fail Refusal.too_long }
    rows.push(next_row(rows[number - 1], change_into(lead, endings, calling, number)))
    if number % lead.size == 0 and rows[number] == rounds(stage) { break }
  }

  lead_count = (rows.size - 1) / lead.size
  if lead_count < asked.size { fail Refusal.comes_round_early(lead: lead_count) }
  Touch { stage, lead, endings, calling, rows }
}

// Leads count from 0.
fn call_in(calling: [Call], lead_number: Size) -> Call {
  if calling.is_empty() { :plain } else { calling[lead_number % calling.size] }
}

fn change_into(lead: [Change], endings: Endings?, calling: [Call], number: Int) -> read Change {
  require lead.size >= 1, number >= 1

  claim result == change_meant(lead, endings, calling, number)

  at = (number - 1) % lead.size
  known = endings else return lead[at]
  ending = known.for_call(call_in(calling, (number - 1) / lead.size))
  changes_left = lead.size - at
  if changes_left <= ending.size { ending[ending.size - changes_left] } else { lead[at] }
}

fn next_row(row: [Bell], step: Change) -> Row {
  proved require has_every_bell_once(row, step.moves.size)
  claim has_every_bell_once(result, step.moves.size) and has_no_jump(row, result)
  claim is_made_by(step, row, result)
  claim every other: Row {
    if other.size == row.size and is_made_by(step, row, other) { other == result }
  }

  step.apply(row)
}

pub fn Touch.notation(self) -> Text {
  claim stands_for(result, @stage, @lead) and stands_in_full_for(result, @stage, @lead)

  notation.spell_out(@lead)
}

pub fn Touch.change_count(self) -> Size { @rows.size - 1 }

// Returns what's called in each lead, or none for the plain course.
pub fn Touch.calls(self) -> List<Call>? {
  claim (result is none) == @calling.is_empty()
  claim if result is some(calls) {
    calls.size == @change_count() / @lead.size
      and every at, call in calls { call == call_meant(@calling, at) }
  }

  if @calling.is_empty() { return none }
  List.filled_by(@change_count() / @lead.size, at => call_in(@calling, at))
}

// True if the change into row `number` is one of this call's, in place of the method's own.
pub spec fn Touch.is_replaced_by(self, call: Call, number: Int) -> Bool {
  1 <= number < @rows.size
    and call == call_meant(@calling, (number - 1) / @lead.size)
    and (number - 1) % @lead.size >= @lead.size - ending_meant(@endings, call).size
}

// Returns the bob or the single that replaces the change into row `number`, if one does.
pub fn Touch.call_replacing(self, number: Int) -> Call? {
  claim every call: Call { (result == call) == @is_replaced_by(call, number) }

  if not (1 <= number < @rows.size) { return none }
  call = call_in(@calling, (number - 1) / @lead.size)
  changes_left = @lead.size - (number - 1) % @lead.size
  if changes_left <= (try @endings).for_call(call).size { call } else { none }
}

pub spec fn Touch.repeats_no_row(self) -> Bool {
  every later in 1..@rows.size {
    every earlier in 1..later { @rows[earlier] != @rows[later] }
  }
}

// A touch is true if no row is rung twice.
pub fn Touch.is_true(self) -> Bool {
  claim result == @repeats_no_row()

  var seen = Set<Row>()
  for at, row in @rows[1..] {
    invariant every each in seen {
      any earlier in 1..=at { @rows[earlier] == each }
    }

    if seen.has(row) { return false }
    seen.add(row)
  }

  true
}

// The band rings rounds before the course and after it, so any number has a row.
pub fn Touch.row(self, number: Int) -> [Bell] {
  @rows[if 0 <= number < @rows.size { number } else { 0 }]
}

pub fn Touch.place_of(self, bell: Bell, number: Int) -> Place {
  require bell < @stage

  claim never panics
  claim result < @stage and @row(number)[result] == bell

  Place(@row(number).find(bell) else panic("the bell is one of this method's"))
}

// Returns the move that takes `bell` into row `number`.
pub fn Touch.move_into(self, bell: Bell, number: Int) -> Move {
  require bell < @stage

  claim @place_of(bell, number) == @place_of(bell, number - 1) + result.offset

  from = @place_of(bell, number - 1)
  to = @place_of(bell, number)
  if to < from { :earlier } else if to > from { :later } else { :hold }
}

// Returns the place from which `bell` started the lead that row `number` is in.
pub fn Touch.place_bell(self, bell: Bell, number: Int) -> Place {
  require bell < @stage, number >= 1

  claim every start in 0..number {
    if start % @lead.size == 0 and number <= start + @lead.size { @row(start)[result] == bell }
  }

  @place_of(bell, (number - 1) / @lead.size * @lead.size)
}

// Counts the calls that leave `bell` in another place than a plain lead would have.
pub fn Touch.affecting_call_count(self, bell: Bell) -> Int {
  require bell < @stage

  var count = 0
  for at, call in @calls() else [] {
    if call is :plain { continue }
    var place: Int = @place_of(bell, at * @lead.size)
    for step in @lead { place += step.moves[place].offset }
    if place != @place_of(bell, (at + 1) * @lead.size) { count += 1 }
  }

  count
}
