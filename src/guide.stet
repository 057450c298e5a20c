// How faded her guide is in each row. A touch follows the plain course until she tries a row in it.
import ./change { Bell }
import ./method { Method }

// Returns the row of the plain course in which `bell` does the work of this row of a touch.
pub fn plain_row(plain_course: Method, touch: Method, bell: Bell, row: Int) -> Int? {
  require plain_course.calling.is_empty()
  require plain_course.stage == touch.stage and bell < touch.stage

  if not (1 <= row <= touch.change_count()) or touch.call_replacing(row) is not none { return none }

  // Calls come at the end of a lead, so she's the same place bell if she's in the same place here.
  place = touch.place_of(bell, row - 1)
  lead_count = plain_course.change_count() / touch.lead.size
  (lead_number, at) = ((row - 1) / touch.lead.size, (row - 1) % touch.lead.size)
  for step in 0..lead_count {
    before = (lead_number + step) % lead_count * touch.lead.size + at
    if plain_course.place_of(bell, before) == place { return before + 1 }
  }

  none
}
