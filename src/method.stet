// A method and its plain course: the lead, repeated until the bells are back in rounds.
import ./change { Bell, Change, Move, Place, Row, Stage, rounds }
import ./meaning { has_movement, stands_for, stands_in_full_for }
import ./notation

// `rows` begins with the rounds that's rung before the first change, which is row 0.
pub type Method {
  pub readonly stage: Stage,
  pub readonly lead: List<Change>,
  pub readonly rows: List<Row>,
}
  claim @rows.size >= 2 and @lead.size >= 1
  claim has_movement(@lead) and every step in @lead { step.moves.size == @stage }
  claim every row in @rows { has_every_bell_once(row, @stage) }
  claim is_rounds(@rows[0]) and is_rounds(@rows[@rows.size - 1])

  // No bell moves more than one place between rows.
  claim every number in 1..@rows.size { has_no_jump(@rows[number - 1], @rows[number]) }

  // The rows are those of the notation, rung whole each time.
  claim (@rows.size - 1) % @lead.size == 0
  claim every number in 1..@rows.size {
    is_made_by(@lead[(number - 1) % @lead.size], @rows[number - 1], @rows[number])
  }

  // The course stops at the first lead end that's rounds.
  claim every number in 1..@rows.size - 1 {
    number % @lead.size != 0 or not is_rounds(@rows[number])
  }

spec fn is_made_by(step: Change, before: [Bell], after: [Bell]) -> Bool {
  step.moves.size == before.size and every place in 0..before.size {
    after.get(place + step.moves[place].offset) == some(before[place])
  }
}

spec fn is_rounds(row: [Bell]) -> Bool {
  every place in 0..row.size { row[place] == place }
}

spec fn has_every_bell_once(row: [Bell], stage: Int) -> Bool {
  row.size == stage
    and (every place in 0..row.size { row[place] < stage })
    and (every bell in 0..stage {
      any place in 0..row.size { row[place] == bell }
    })
    and every a in 0..row.size {
      every b in 0..row.size { a == b or row[a] != row[b] }
    }
}

spec fn has_no_jump(before: [Bell], after: [Bell]) -> Bool {
  every from in 0..before.size {
    every to in 0..after.size { before[from] != after[to] or -1 <= to - from <= 1 }
  }
}

// Fails with a `notation.Refusal` if the notation can't work.
pub fn Method.new(typed: Str, stage: Stage) -> Method {
  claim if succeeds {
    result.stage == stage and stands_for(typed, stage, result.lead)
  }

  claim every meant: List<Change> {
    if stands_for(typed, stage, meant) { succeeds and result.lead == meant }
  }

  lead = notation.parse(typed, stage)
  var rows: List<Row> = [rounds(stage)]

  // Every lead reorders the bells in the same way, so rounds has to come back. On 16 bells, that
  // takes at most 140 leads.
  loop {
    // `next_row` needs this of each row, and passes it on to the next.
    invariant every row in rows { has_every_bell_once(row, stage) }

    last = rows.size - 1
    rows.push(next_row(rows[last], lead[last % lead.size]))
    if (last + 1) % lead.size == 0 and rows[last + 1] == rounds(stage) { break }
  }

  Method { stage, lead, rows }
}

fn next_row(row: [Bell], step: Change) -> Row {
  proved require has_every_bell_once(row, step.moves.size)
  claim has_every_bell_once(result, step.moves.size) and has_no_jump(row, result)
  claim is_made_by(step, row, result)

  step.apply(row)
}

pub fn Method.notation(self) -> Text {
  claim stands_for(result, @stage, @lead) and stands_in_full_for(result, @stage, @lead)

  notation.spell_out(@lead)
}

pub fn Method.change_count(self) -> Size { @rows.size - 1 }

pub spec fn Method.repeats_no_row(self) -> Bool {
  every later in 1..@rows.size {
    every earlier in 1..later { @rows[earlier] != @rows[later] }
  }
}

// A method is true if no row is rung twice.
pub fn Method.is_true(self) -> Bool {
  claim result == @repeats_no_row()

  var seen = Set<Row>()
  for at, row in @rows[1..] {
    invariant every each in seen {
      any earlier in 1..=at { @rows[earlier] == each }
    }

    if seen.has(row) { return false }
    seen.add(row)
  }

  true
}

// The band rings rounds before the course and after it, so any number has a row.
pub fn Method.row(self, number: Int) -> [Bell] {
  @rows[if 0 <= number < @rows.size { number } else { 0 }]
}

pub fn Method.place_of(self, bell: Bell, number: Int) -> Place {
  require bell < @stage

  claim never panics
  claim result < @stage and @row(number)[result] == bell

  Place(@row(number).find(bell) else panic("the bell is one of this method's"))
}

// Returns the move that takes `bell` into row `number`.
pub fn Method.move_into(self, bell: Bell, number: Int) -> Move {
  require bell < @stage

  claim @place_of(bell, number) == @place_of(bell, number - 1) + result.offset

  from = @place_of(bell, number - 1)
  to = @place_of(bell, number)
  if to < from { :earlier } else if to > from { :later } else { :hold }
}

// Returns the place from which `bell` started the lead that row `number` is in.
pub fn Method.place_bell(self, bell: Bell, number: Int) -> Place {
  require bell < @stage, number >= 1

  claim every start in 0..number {
    if start % @lead.size == 0 and number <= start + @lead.size { @row(start)[result] == bell }
  }

  @place_of(bell, (number - 1) / @lead.size * @lead.size)
}
