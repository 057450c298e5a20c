// Marks her key presses against her bell's beats.
//
// A press belongs to the row whose beat is nearest in time. Presses are never counted off in order,
// and her bell never leaves its true path, so a slip has no way to reach another row's mark.
import ./change { Bell, Move }
import ./rhythm { Gap, Pace, Rhythm }
import ./touch { Touch }

// When her bell should strike in a row, and the move that takes it there.
pub data Beat { time: Int, move: Move }

pub type Timing = early | on_time | late

// `error` is the milliseconds after the beat, and is negative before it.
pub data Mark { steered: Move, is_right_move: Bool, error: Int, timing: Timing }

pub fn Mark.is_clean(self) -> Bool { @is_right_move and @timing is :on_time }

// `beats` and `marks` go by row number. There's a beat for the rounds at each end too, so that a
// press there isn't taken for part of the course. She isn't asked to ring before `first_row`.
pub type Scorecard {
  pub readonly beats: Frozen<List<Beat>>,
  pub readonly tolerance: Int,
  pub readonly first_row: Int,
  pub readonly marks: Map<Int, Mark>,
}
  claim @beats.size > 0 and @tolerance > 0

  // No moment is on time for two rows.
  claim every later in 0..@beats.size {
    every earlier in 0..later { @beats[later].time - @beats[earlier].time > 2 * @tolerance }
  }

  // The key alone decides whether the move was right, and the time alone decides the timing.
  claim every row, mark in @marks {
    0 <= row < @beats.size
      and mark.is_right_move == (mark.steered == @beats[row].move)
      and (mark.timing is :late) == (mark.error > @tolerance)
      and (mark.timing is :early) == (mark.error < -@tolerance)
  }

// Each row's beat is the blow at which `bell` strikes in it, and has the move that took it there.
pub spec fn are_beats_of(beats: [Beat], touch: Touch, bell: Bell, gap: Gap) -> Bool {
  bell < touch.stage and beats.size == touch.rows.size + 1 and every row in 0..beats.size {
    place = touch.place_of(bell, row)
    beats[row].time == Rhythm { stage: touch.stage, gap }.blow_time(row, place)
      and beats[row].move.offset == place - touch.place_of(bell, row - 1)
  }
}

pub fn Scorecard.new(touch: Touch, bell: Bell, pace: Pace, first_row: Int = 1) -> Scorecard {
  require bell < touch.stage

  claim result.marks.is_empty() and result.tolerance == pace.tolerance_ms()
  claim are_beats_of(result.beats, touch, bell, pace.gap) and result.first_row == first_row

  rhythm = Rhythm { stage: touch.stage, gap: pace.gap }
  var beats = List<Beat>()
  for row in 0..touch.rows.size + 1 {
    // Beats are at least a gap apart, which is more than twice the tolerance.
    invariant every beat in beats { beat.time + pace.gap <= rhythm.blow_time(row, 0) }

    time = rhythm.blow_time(row, touch.place_of(bell, row))
    beats.push(Beat { time, move: touch.move_into(bell, row) })
  }

  Scorecard { beats: Frozen.of(beats), tolerance: pace.tolerance_ms(), first_row, marks: Map() }
}

pub fn Scorecard.nearest_row(self, time: Int) -> Size {
  claim result < @beats.size
  claim every beat in @beats { distance(time, @beats[result]) <= distance(time, beat) }

  @beats.find_min_by(beat => (time - beat.time).abs()) else panic("there's always a beat")
}

spec fn distance(time: Int, beat: Beat) -> Int { max(time - beat.time, beat.time - time) }

pub spec fn is_settled(marks: Map<Int, Mark>, row: Int) -> Bool {
  marks.get(row) is some(mark) and mark.timing is :on_time
}

pub spec fn follows_slip(marks: Map<Int, Mark>, first_row: Int, row: Int) -> Bool {
  row > first_row
    and not (marks.get(row - 1) is some(mark) and mark.is_right_move and mark.timing is :on_time)
}

spec fn is_struck_since_beat(card: Scorecard, row: Int) -> Bool {
  card.marks.get(row) is some(mark) and mark.error >= -card.tolerance
}

// What a press at `time` does to a card's marks, which were `before` and are now `card.marks`.
pub spec fn marks_press(before: Map<Int, Mark>, card: Scorecard, time: Int, steered: Move) -> Bool {
  row = card.nearest_row(time)
  error = time - card.beats[row].time
  stands = before.get(row) is some(earlier)
    and (earlier.timing is :on_time or earlier.error.abs() <= error.abs())
    and (earlier.timing is not :early or not follows_slip(before, card.first_row, row))
  (every other: Int {
    (other == row and not stands) or card.marks.get(other) == before.get(other)
  })
    and card.marks.get(row) is some(mark)
    and (stands or (mark.steered == steered and mark.error == error))
}

// True if this row's mark may really be a very late press for the row before.
pub fn Scorecard.may_be_left_over(self, row: Int) -> Bool {
  @marks.get(row)?.timing is some(:early)
    and row > @first_row
    and not (@marks.get(row - 1) is some(previous) and previous.is_clean())
}

// The first press that's on time settles a row. Until then the nearest one stands, unless it may be
// left over, since a slip mustn't take the place of her real press for the next row.
pub fn Scorecard.press(edit self, time: Int, steered: Move) {
  claim identical(self, Scorecard { ..old self, marks: @marks })
  claim marks_press(old @marks, self, time, steered)

  // Whatever she did before, her first press on a row's beat is the one that's marked.
  claim every row in 0..@beats.size {
    if distance(time, @beats[row]) <= @tolerance and not is_settled(old @marks, row) {
      @marks.get(row) is some(mark) and mark.steered == steered and mark.timing is :on_time
    }
  }

  // After a slip, nothing that she pressed before the next beat keeps her press for that row from
  // being marked, however badly it's timed.
  spec struck = (old self).nearest_row(time)
  claim if follows_slip(old @marks, @first_row, struck)
      and not is_struck_since_beat(old self, struck) {
    @marks.get(struck) is some(mark)
      and mark.steered == steered
      and mark.error == time - @beats[struck].time
  }

  // Whatever she does afterward, a mark that's on time stays.
  claim every row: Int {
    if is_settled(old @marks, row) { @marks.get(row) == (old @marks).get(row) }
  }

  // A press changes no mark but the nearest row's, and only to say what she pressed and when.
  claim every row in 0..@beats.size {
    @marks.get(row) == (old @marks).get(row)
      or (row == (old self).nearest_row(time)
        and @marks.get(row) is some(mark)
        and mark.steered == steered
        and mark.error == time - @beats[row].time)
  }

  // A row that she struck, however badly, has a mark.
  claim @marks.has((old self).nearest_row(time))

  row = @nearest_row(time)
  error = time - @beats[row].time
  if @marks.get(row) is some(mark)
      and (mark.timing is :on_time or mark.error.abs() <= error.abs())
      and not @may_be_left_over(row) {
    return
  }

  timing: Timing = if error > @tolerance {
    :late
  } else if error < -@tolerance {
    :early
  } else {
    :on_time
  }

  @marks[row] = Mark { steered, is_right_move: steered == @beats[row].move, error, timing }
}

pub fn Scorecard.erase(edit self, row: Int) { _ = @marks.swap_remove(row) }
