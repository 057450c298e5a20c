// Draws the rows of a go as they climb the screen, with her line through them and her marks.
import extra/tui { Frame, Run, Style }
import ./change { symbol }
import ./go { Go, count_in_rows }
import ./guide { Guide }
import ./plot { Plot, dots_across, dots_down }
import ./progress { Fade }
import ./rhythm { is_handstroke }
import ./styles
import ./wording

// Every other line is left clear for her line to cross.
const lines_per_row = 2

// The columns beside the bells, for a row's number, for its call and for its marks.
const label_width = 9
const call_width = 8
const marks_width = 34

// `left` is the column of the first place, and `pitch` is the columns from one place to the next.
data Grid { left: Int, pitch: Int, current_row: Int, current_line: Int }

fn Grid.new(frame: Frame, ringing: Go) -> Grid {
  stage = ringing.touch.stage
  margin = label_width + if ringing.touch.calling.is_empty() { 0 } else { call_width }
  pitch = ((frame.columns - margin - marks_width) / stage).clamp(2, 4)
  width = (stage - 1) * pitch + 1
  Grid {
    left: max(min((frame.columns - width) / 2, frame.columns - width - marks_width), margin),
    pitch,
    current_row: ringing.current_row(),
    current_line: frame.rows * 3 / 5,
  }
}

fn Grid.column(self, place: Int) -> Int { @left + place * @pitch }

fn Grid.line(self, row: Int) -> Int { @current_line + (row - @current_row) * lines_per_row }

fn Grid.dot(self, row: Int, place: Int) -> (Int, Int) {
  (@column(place) * dots_across, @line(row) * dots_down + 1)
}

// A fading line has fewer dots as well as less light, for terminals that can't dim it.
data Pen { style: Style, spacing: Int }

table guide_pen(fade: Fade) -> Pen? {
  0    => Pen { style: styles.her_bell, spacing: 1 }
  1    => Pen { style: styles.line, spacing: 2 }
  2    => Pen { style: styles.faint_line, spacing: 4 }
  else => none
}

pub fn draw(edit frame: Frame, ringing: Go, guide: Guide) {
  grid = Grid.new(frame, ringing)
  reach = frame.rows / lines_per_row + 1
  first = max(grid.current_row - reach, ringing.passage.first - count_in_rows)
  last = min(grid.current_row + reach, ringing.passage.last)
  var path = Plot.new()
  for row in first + 1..=last {
    if row > 0 and row % ringing.touch.lead.size == 0 {
      draw_lead_end(edit frame, grid, ringing, row)
    }

    if row > 0 { plot_move(edit path, grid, ringing, row, guide.fade(row)) }
  }

  path.paint(edit frame)
  for row in first..=last {
    draw_label(edit frame, grid, ringing, row)
    for place in 0..ringing.touch.stage { draw_blow(edit frame, grid, ringing, row, place) }
    draw_target(edit frame, grid, ringing, row, guide.fade(row))
    frame.put_row(grid.column(ringing.touch.stage - 1) + 3, grid.line(row), marks(ringing, row))
  }

  // This is on the clear line above the current row, where she's already looking.
  if ringing.call_heard() is some(call) {
    shout = " {wording.shout(call)} "
    frame.put(grid.left - 2 - shout.size, grid.current_line - 1, shout, styles.shout)
  }
}

// Ringers rule a line above the row that starts a new lead.
fn draw_lead_end(edit frame: Frame, grid: Grid, ringing: Go, row: Int) {
  width = (ringing.touch.stage - 1) * grid.pitch + 3
  frame.put(grid.left - 1, grid.line(row) - 1, "─".repeat(width), styles.muted)
}

fn plot_move(edit path: Plot, grid: Grid, ringing: Go, row: Int, fade: Fade) {
  from = grid.dot(row - 1, ringing.touch.place_of(ringing.bell, row - 1))
  to = grid.dot(row, ringing.touch.place_of(ringing.bell, row))
  if ringing.mark(row) is some(mark) and not mark.is_right_move {
    path.line(from, to, styles.wrong)
  } else if guide_pen(fade) is some(pen) {
    path.line(from, to, pen.style, pen.spacing)
  }
}

// Rings the place where her bell has yet to strike. This is the first part of the guide to fade.
fn draw_target(edit frame: Frame, grid: Grid, ringing: Go, row: Int, fade: Fade) {
  place = ringing.touch.place_of(ringing.bell, row)
  if fade == 0 and ringing.band.time < ringing.rhythm.blow_time(row, place) {
    frame.put(grid.column(place), grid.line(row), "○", styles.her_bell)
  }
}

fn draw_label(edit frame: Frame, grid: Grid, ringing: Go, row: Int) {
  number = if row > 0 { "{row}" } else { "" }
  label = "{number} {if is_handstroke(row) { "H" } else { "B" }}"
  is_current = row == grid.current_row
  style = if is_current { styles.strong } else { styles.muted }
  frame.put(grid.left - 4 - label.size, grid.line(row), label, style)
  if is_current { frame.put(grid.left - 3, grid.line(row), "▸", style) }

  // After a pause, the band goes back over rows that have been rung.
  is_rung = row <= grid.current_row or ringing.passage.first <= row < ringing.open_row
  if is_rung
      and row % ringing.touch.lead.size == 0
      and ringing.touch.call_replacing(row) is some(call) {
    frame.put(grid.left - 5 - label.size - call.name.size, grid.line(row), call.name, styles.call)
  }
}

// A bell isn't shown until it strikes, or the row would give her move away.
fn draw_blow(edit frame: Frame, grid: Grid, ringing: Go, row: Int, place: Int) {
  (column, line) = (grid.column(place), grid.line(row))
  bell = ringing.touch.row(row)[place]
  is_hers = bell == ringing.bell
  since_blow = ringing.band.time - ringing.rhythm.blow_time(row, place)
  if since_blow < 0 { return frame.put(column, line, "·", styles.muted) }

  style = if is_hers { styles.her_bell } else { styles.plain }
  if since_blow < ringing.rhythm.gap / 2 {
    margin = if grid.pitch > 2 { " " } else { "" }
    flash = Style { ..style, bold: true, reverse: true }
    frame.put(column - margin.size, line, "{margin}{symbol(bell)}{margin}", flash)
  } else {
    frame.put(column, line, symbol(bell), style)
  }
}

fn marks(ringing: Go, row: Int) -> List<Run> {
  if ringing.mark(row) is some(mark) { return wording.mark(mark) }
  if ringing.is_missed(row) { [wording.missed()] } else { [] }
}
