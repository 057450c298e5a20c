// How faded her guide is in each row. A touch follows the plain course until she tries a row in it.
import ./calling { Call }
import ./change { Bell }
import ./line { Line }
import ./logbook { Entry, Logbook, adds_entry }
import ./progress { Fade, Progress, fully_faded }
import ./touch as touch { Touch }

// `own` has her tries in `touch`, and `plain` has those in its plain course, if it has calls.
pub type Guide {
  touch: Frozen<Touch>,
  plain_course: Frozen<Touch>,
  bell: Bell,
  own: Progress,
  plain: Progress,
}

// This runs for every row, so it leaves it to App to see that the leads have the same changes.
fn is_plain_course_of(plain_course: Touch, touch: Touch) -> Bool {
  plain_course.calling.is_empty()
    and plain_course.stage == touch.stage
    and plain_course.lead.size == touch.lead.size
}

pub spec fn credit_meant(
  logbook: Logbook,
  plain_course: Touch,
  touch: Touch,
  bell: Bell,
  row: Int,
) -> Fade {
  if touch.calling.is_empty() { return 0 }
  same_work = plain_row(plain_course, touch, bell, row) else return 0
  logbook.history(Line.of(plain_course, bell), same_work)?.fade else 0
}

// A row that she has tried has its own guide, and any other has the plain course's.
pub spec fn fade_meant(
  logbook: Logbook,
  plain_course: Touch,
  touch: Touch,
  bell: Bell,
  row: Int,
) -> Fade {
  logbook.history(Line.of(touch, bell), row)?.fade
    else credit_meant(logbook, plain_course, touch, bell, row)
}

pub fn Guide.new(
  logbook: Logbook,
  plain_course: Frozen<Touch>,
  touch: Frozen<Touch>,
  bell: Bell,
) -> Guide {
  require is_plain_course_of(plain_course, touch)

  claim every row: Int {
    result.credit(row) == credit_meant(logbook, plain_course, touch, bell, row)
      and result.fade(row) == fade_meant(logbook, plain_course, touch, bell, row)
  }

  own = logbook.progress(Line.of(touch, bell))
  plain = if touch.calling.is_empty() {
    Progress.new()
  } else {
    logbook.progress(Line.of(plain_course, bell))
  }

  Guide { touch, plain_course, bell, own, plain }
}

pub fn Guide.fade(self, row: Int) -> Fade { @own.rows.get(row)?.fade else @credit(row) }

// How far the plain course has faded this row's work.
pub fn Guide.credit(self, row: Int) -> Fade {
  if @plain.rows.is_empty() { return 0 }
  same_work = plain_row(@plain_course, @touch, @bell, row) else return 0
  @plain.fade(same_work)
}

// How much of the guide has faded, which is 100 only once all of it has gone.
pub fn Guide.percent_faded(self) -> Int {
  claim (result == 100) == every row in 1..=@touch.change_count() { @fade(row) == fully_faded }

  var total = 0
  for row in 1..=@touch.change_count() { total += @fade(row) }
  100 * total / (fully_faded * @touch.change_count())
}

// Ringing one line changes another's guide only where that's an untried row of a touch, and what
// she rang was its plain course, on the same bell.
pub proof fn guides_are_kept_apart(
  before: Logbook,
  after: Logbook,
  entry: Entry,
  plain_course: Touch,
  touch: Touch,
  bell: Bell,
  row: Int,
) {
  require adds_entry(before, after, entry)
  require is_plain_course_of(plain_course, touch) and bell < touch.stage

  claim if Line.of(touch, bell) returns line and Line.of(plain_course, bell) returns plain_line {
    entry.line == line
      or (entry.line == plain_line
        and plain_line.calls is none
        and before.history(line, row) is none)
      or fade_meant(after, plain_course, touch, bell, row)
        == fade_meant(before, plain_course, touch, bell, row)
  }
}

// True if the two rows are as far into their leads, she comes to both from the same place, and no
// call replaces the touch's.
spec fn is_same_work(plain_course: Touch, other: Int, touch: Touch, row: Int, bell: Bell) -> Bool {
  1 <= other < plain_course.rows.size
    and 1 <= row < touch.rows.size
    and (other - 1) % touch.lead.size == (row - 1) % touch.lead.size
    and (every call: Call { not touch.is_replaced_by(call, row) })
    and plain_course.rows[other - 1].find(bell) == touch.rows[row - 1].find(bell)
}

// Returns the row of the plain course in which `bell` does the work of this row of a touch. If
// several do, it's the one with the same number or else the next, counting on round the course.
fn plain_row(plain_course: Touch, touch: Touch, bell: Bell, row: Int) -> Int? {
  require is_plain_course_of(plain_course, touch) and bell < touch.stage

  claim if result is some(found) {
    is_same_work(plain_course, found, touch, row, bell)
  } else {
    every other: Int { not is_same_work(plain_course, other, touch, row, bell) }
  }

  claim if is_same_work(plain_course, row, touch, row, bell) { result == row }

  // She never loses the guide to a move for having learned a different one.
  claim if result is some(found) and plain_course.lead == touch.lead {
    plain_course.place_of(bell, found) == touch.place_of(bell, row)
  }

  if not (1 <= row <= touch.change_count()) or touch.call_replacing(row) is not none { return none }

  // Calls come at the end of a lead, so she's the same place bell if she's in the same place here.
  place = touch.place_of(bell, row - 1)
  lead_count = plain_course.change_count() / touch.lead.size
  at = (row - 1) % touch.lead.size
  alike = List.filled_by(lead_count, lead_number => lead_number * touch.lead.size + at + 1)
  prove every other in alike {
    1 <= other < plain_course.rows.size and (other - 1) % touch.lead.size == at
  }

  same_work = alike.filter(other => plain_course.place_of(bell, other - 1) == place)
  prove every other in same_work { is_same_work(plain_course, other, touch, row, bell) }
  prove every other: Int {
    if is_same_work(plain_course, other, touch, row, bell) { same_work.has(other) }
  } by {
    prove alike[(other - 1) / touch.lead.size] == other
  }

  from = (row - 1) % plain_course.change_count() + 1
  same_work.filter(other => other >= from).min() else same_work.min()
}
