// One go at ringing a touch, or a passage of it: how far the band has got, and her marks so far.
import ./band { Band, has_just_started, is_running, waits_for_keys }
import ./calling { Call, rows_of_notice }
import ./change { Bell, Move }
import ./key_press { KeyPress, is_repeat }
import ./rhythm { Pace, Rhythm }
import ./scorecard { Mark, Scorecard, are_beats_of, follows_slip, is_settled, marks_press }
import ./touch { Touch }

// The band rings this many rows to set the beat, before any that's marked.
pub const count_in_rows = 2

// The rows that are marked, including both ends.
pub data Passage { first: Int, last: Int } where 1 <= first <= last

pub fn whole_course(touch: Touch) -> Passage { Passage { first: 1, last: touch.change_count() } }

pub type Go {
  pub readonly touch: Frozen<Touch>,
  pub readonly bell: Bell,
  pub readonly pace: Pace,
  pub readonly rhythm: Rhythm,
  pub readonly passage: Passage,
  pub readonly card: Scorecard,
  pub readonly band: Band,
  // The first row whose mark can still change.
  pub readonly open_row: Int,
  // Her latest steering press, even if it was a repeat or marked nothing.
  pub readonly last_press: KeyPress? = none,
}
  // She's marked against her own bell's blows, as the band rings them at her pace.
  claim @rhythm == Rhythm { stage: @touch.stage, gap: @pace.gap }
  claim are_beats_of(@card.beats, @touch, @bell, @pace.gap)
  claim @card.tolerance == @pace.tolerance_ms() and @card.first_row == @passage.first

  // Only rows of the passage are marked, and none that the band has yet to reach.
  claim @passage.first <= @open_row <= @passage.last + 1 <= @touch.rows.size
  claim every row, _ in @card.marks { @passage.first <= row <= min(@open_row, @passage.last) }
  claim every method { is_same_go(old self, self) }

pub spec fn is_same_go(a: Go, b: Go) -> Bool {
  a.touch == b.touch and a.bell == b.bell and a.pace == b.pace and a.passage == b.passage
}

pub fn Go.new(
  take touch: Frozen<Touch>,
  bell: Bell,
  passage: Passage,
  pace: Pace,
  now: Duration,
) -> Go {
  require bell < touch.stage and passage.last <= touch.change_count()

  claim result.touch == touch and result.bell == bell and result.pace == pace
  claim result.passage == passage and result.open_row == passage.first
  claim result.card.marks.is_empty() and result.last_press is none
  claim has_just_started(result.band, now) and gives_count_in(result)

  card = Scorecard.new(touch, bell, pace, passage.first)
  rhythm = Rhythm { stage: touch.stage, gap: pace.gap }
  band = Band.new(count_in_time(rhythm, passage.first), now)
  Go { touch, bell, pace, rhythm, passage, card, band, open_row: passage.first }
}

// When the band starts, so that she can pick up the beat before she's marked in `row`.
fn count_in_time(rhythm: Rhythm, row: Int) -> Int {
  rhythm.blow_time(row - count_in_rows, 0) - rhythm.gap / 2
}

// She sees two whole rows before the first that can be marked.
spec fn gives_count_in(go: Go) -> Bool {
  go.rhythm.blow_time(go.open_row - 3, go.touch.stage - 1) < go.band.time
    and go.band.time < go.rhythm.blow_time(go.open_row - 2, 0)
}

pub fn Go.is_drill(self) -> Bool { @passage != whole_course(@touch) }

// Does what Space does.
pub fn Go.toggle_pause(edit self, now: Duration) {
  claim toggles_pause(old self, self, now)

  if @band.is_ready() { @carry_on(now) } else { @band.pause(now) }
}

// The band carries on if it was ready to, and is otherwise paused, with her marks as they were.
pub spec fn toggles_pause(before: Go, after: Go, now: Duration) -> Bool {
  waits_for_keys(before.band, after.band, now)
    and after.last_press == before.last_press
    and closes_only_struck_rows(before, after)
    and if before.band.state is :ready {
      has_just_started(after.band, now) and keeps_just_strikes(before, after)
    } else {
      after.band.state is not :running(_, _) and identical(after, Go { ..before, band: after.band })
    }
}

// Pauses for a hold-up that the clock won't show.
pub fn Go.suspend(edit self, now: Duration) {
  claim identical(self, Go { ..old self, band: @band })
  claim @band.time == old @band.time and @band.state == :catching_up(woke_at: now)

  @band.suspend(now)
}

// True if it's too late to strike this row on time.
fn Go.has_beat_gone_by(self, row: Int) -> Bool {
  @band.time > @card.beats[row].time + @card.tolerance
}

pub spec fn Go.is_past_beat(self, row: Int) -> Bool {
  @band.time > @card.beats[row].time + @card.tolerance
}

// True if this row's mark is surely for her try at it. Until the row is closed, an early press may
// be left over from a slip in the row before.
pub spec fn Go.has_struck(self, row: Int) -> Bool {
  mark = @card.marks.get(row) else return false
  row < @open_row or mark.timing is not :early or not follows_slip(@card.marks, @passage.first, row)
}

// A pause never costs her a row that she has yet to strike, or could still strike on time.
pub spec fn closes_only_struck_rows(before: Go, after: Go) -> Bool {
  before.open_row <= after.open_row and every row in before.open_row..after.open_row {
    before.has_struck(row) and before.is_past_beat(row)
  }
}

// She keeps every row that she has struck, and no other press can become a strike later.
pub spec fn keeps_just_strikes(before: Go, after: Go) -> Bool {
  every row: Int {
    after.card.marks.get(row)
      == if before.has_struck(row) { before.card.marks.get(row) } else { none }
  }
}

// Goes back a little, so that she can pick up the beat before she's marked again.
pub fn Go.carry_on(edit self, now: Duration) {
  claim identical(self, Go { ..old self, card: @card, band: @band, open_row: @open_row })
  claim has_just_started(@band, now) and gives_count_in(self)
  claim closes_only_struck_rows(old self, self)
  claim keeps_just_strikes(old self, self)

  // Going back never gives her a second try at a beat that she has had her try at.
  claim every row in @open_row..=@passage.last {
    not ((old self).has_struck(row) and (old self).is_past_beat(row))
  }

  if @card.may_be_left_over(@open_row) { @card.erase(@open_row) }
  if @card.marks.has(@open_row) and @has_beat_gone_by(@open_row) { @open_row += 1 }
  @band = Band.new(count_in_time(@rhythm, @open_row), now)
}

// True if she has made the right move in this row and in the one before, and its beat has gone by.
// She then owes the row before no press, and can no longer strike this one on time.
pub spec fn Go.has_kept_to_line(self, row: Int) -> Bool {
  (@card.marks.get(row - 1) is some(previous) and previous.is_right_move)
    and (@card.marks.get(row) is some(mark) and mark.is_right_move)
    and @is_past_beat(row)
}

// Returns the go as it counts if it ends now.
pub fn Go.stopped(self) -> Go {
  claim is_same_go(self, result) and result.open_row == @open_row

  // Bad timing alone never loses her a row that she has rung.
  claim every row: Int {
    is_kept = @has_struck(row) or @has_kept_to_line(row)
    result.card.marks.get(row) == if is_kept { @card.marks.get(row) } else { none }
  }

  var rung = self
  if @card.may_be_left_over(@open_row) {
    is_on_line = [@open_row - 1, @open_row].all(row => @mark(row)?.is_right_move else false)
    if not (is_on_line and @has_beat_gone_by(@open_row)) { rung.card.erase(@open_row) }
  }

  rung
}

// The band keeps time. A row is closed only while it's running, once it's too late to strike that
// row on time, and is never opened again.
pub spec fn rings_on(before: Go, after: Go, now: Duration) -> Bool {
  band.keeps_time(before.band, after.band, now)
    and waits_for_keys(before.band, after.band, now)
    and before.open_row <= after.open_row
    and every row in before.open_row..after.open_row {
      is_running(before.band, now) and after.is_past_beat(row)
    }
}

// Brings the band up to a frame at `now`.
pub fn Go.tick(edit self, now: Duration) {
  claim identical(@card, old @card) and @last_press == old @last_press
  claim rings_on(old self, self, now)

  // Every row of the passage is closed once a later beat is nearer.
  claim if is_running(old @band, now) {
    @open_row == min(max(old @open_row, @card.nearest_row(@band.time)), @passage.last + 1)
  }

  @band.tick(now)
  @close_past_rows()
}

fn Go.close_past_rows(edit self) {
  if @band.is_paused() { return }
  @open_row = min(max(@open_row, @card.nearest_row(@band.time)), @passage.last + 1)
}

// A press reaches the scorecard at the band's time. It doesn't count during a pause or a count-in,
// after the passage, or if it's a repeat.
pub spec fn takes_press(before: Go, after: Go, steered: Move, now: Duration) -> Bool {
  row = after.card.nearest_row(after.band.time)
  is_open = is_running(before.band, now) and before.open_row <= row <= before.passage.last
  rings_on(before, after, now)
    and after.last_press == KeyPress { steered, when: now }
    and if is_open and not is_repeat(before.last_press, steered, now) {
      marks_press(before.card.marks, after.card, after.band.time, steered)
    } else {
      identical(after.card.marks, before.card.marks)
    }
}

pub fn Go.press(edit self, steered: Move, now: Duration) {
  claim takes_press(old self, self, steered, now)

  // Whatever she did before, the right key as her bell strikes makes a clean row, unless she has
  // already struck that row on time or let it go by, or is just holding the key down.
  claim every row in old @open_row..=@passage.last {
    place = @touch.place_of(@bell, row)
    if is_running(old @band, now)
        and not is_repeat(old @last_press, steered, now)
        and (@band.time - @rhythm.blow_time(row, place)).abs() <= @pace.tolerance_ms()
        and not is_settled(old @card.marks, row) {
      @card.marks.get(row) is some(mark)
        and mark.timing is :on_time
        and mark.is_right_move == (steered == @touch.move_into(@bell, row))
    }
  }

  // A row that's been closed keeps its mark, even when it's rung again after a pause.
  claim every row in 0..min(old @open_row, @card.beats.size) {
    @card.marks.get(row) == (old @card.marks).get(row)
  }

  press = KeyPress { steered, when: now }
  is_held = press.repeats(@last_press)
  @last_press = press
  @band.advance(now)
  @close_past_rows()
  if not is_held
      and not @band.is_paused()
      and @open_row <= @card.nearest_row(@band.time) <= @passage.last {
    @card.press(@band.time, steered)
  }
}

pub fn Go.current_row(self) -> Int { @rhythm.row_at(@band.time) }

// Returns the bob or the single that the conductor is calling in the current row.
pub fn Go.call_heard(self) -> Call? {
  // She's told of each call from two rows before it takes effect until its last change, and never
  // of one that isn't about to be rung.
  spec now = @current_row()
  claim every call: Call {
    (result == call)
      == any row in now..=now + 2 { row <= @passage.last and @touch.is_replaced_by(call, row) }
  }

  current = @current_row()
  for row in current..=min(current + rows_of_notice, @passage.last) {
    if @touch.call_replacing(row) is some(call) { return call }
  }

  none
}

pub fn Go.is_over(self) -> Bool {
  // A go doesn't end by itself while she can still strike a row of it.
  claim if result { @open_row > @passage.last }

  // After that, it ends by the time that the band starts the next row.
  claim if @open_row > @passage.last and @band.time >= @rhythm.blow_time(@passage.last + 1, 0) {
    result
  }

  @open_row > @passage.last and @current_row() > @passage.last
}

pub fn Go.mark(self, row: Int) -> Mark? { @card.marks.get(row) }

// True if her beat in this row has gone by with no press.
pub fn Go.is_missed(self, row: Int) -> Bool {
  @passage.first <= row < @open_row and @mark(row) is none
}

// The end of the rows that have been marked or missed, which start at the passage's first.
pub fn Go.rung_end(self) -> Int {
  if @mark(@open_row) is none { @open_row } else { @open_row + 1 }
}
