// How faded her guide is in each row. A touch follows the plain course until she tries a row in it.
import ./change { Bell }
import ./logbook { Line, Logbook }
import ./method { Method }
import ./progress { Fade, Progress, fully_faded }

// `own` has her tries in `method`, and `plain` has those in its plain course, if it's a touch.
pub type Guide {
  method: Frozen<Method>,
  plain_course: Frozen<Method>,
  bell: Bell,
  own: Progress,
  plain: Progress,
}

pub fn Guide.new(
  logbook: Logbook,
  plain_course: Frozen<Method>,
  method: Frozen<Method>,
  bell: Bell,
) -> Guide {
  own = logbook.progress(Line.of(method, bell))
  plain = if method.calling.is_empty() {
    Progress.new()
  } else {
    logbook.progress(Line.of(plain_course, bell))
  }

  Guide { method, plain_course, bell, own, plain }
}

pub fn Guide.fade(self, row: Int) -> Fade { @own.rows.get(row)?.fade else @credit(row) }

// How far the plain course has faded this row's work.
pub fn Guide.credit(self, row: Int) -> Fade {
  if @plain.rows.is_empty() { return 0 }
  same_work = plain_row(@plain_course, @method, @bell, row) else return 0
  @plain.fade(same_work)
}

// How much of the guide has faded, which is 100 only once all of it has gone.
pub fn Guide.percent_faded(self) -> Int {
  claim (result == 100) == every row in 1..=@method.change_count() { @fade(row) == fully_faded }

  var total = 0
  for row in 1..=@method.change_count() { total += @fade(row) }
  100 * total / (fully_faded * @method.change_count())
}

// Returns the row of the plain course in which `bell` does the work of this row of a touch.
fn plain_row(plain_course: Method, touch: Method, bell: Bell, row: Int) -> Int? {
  require plain_course.calling.is_empty()
  require plain_course.stage == touch.stage and bell < touch.stage

  if not (1 <= row <= touch.change_count()) or touch.call_replacing(row) is not none { return none }

  // Calls come at the end of a lead, so she's the same place bell if she's in the same place here.
  place = touch.place_of(bell, row - 1)
  lead_count = plain_course.change_count() / touch.lead.size
  (lead_number, at) = ((row - 1) / touch.lead.size, (row - 1) % touch.lead.size)
  for step in 0..lead_count {
    before = (lead_number + step) % lead_count * touch.lead.size + at
    if plain_course.place_of(bell, before) == place { return before + 1 }
  }

  none
}
