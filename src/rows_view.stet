// Draws the rows of a touch as they climb the screen, with her line through them and her marks.
import extra/tui { Frame, Run, Style }
import ./change { symbol }
import ./plot { Plot, dots_across, dots_down }
import ./rhythm { is_handstroke }
import ./styles
import ./touch { Touch, count_in_rows }
import ./wording

// Every other line is left clear for her line to cross.
const lines_per_row = 2

// The columns beside the bells, for a row's number and for its marks.
const label_width = 9
const marks_width = 34

// `left` is the column of the first place, and `pitch` is the columns from one place to the next.
data Grid { left: Int, pitch: Int, current_row: Int, current_line: Int }

fn Grid.new(frame: Frame, ringing: Touch) -> Grid {
  stage = ringing.method.stage
  pitch = ((frame.columns - label_width - marks_width) / stage).clamp(2, 4)
  width = (stage - 1) * pitch + 1
  Grid {
    left: max(min((frame.columns - width) / 2, frame.columns - width - marks_width), label_width),
    pitch,
    current_row: ringing.current_row(),
    current_line: frame.rows * 3 / 5,
  }
}

fn Grid.column(self, place: Int) -> Int { @left + place * @pitch }

fn Grid.line(self, row: Int) -> Int { @current_line + (row - @current_row) * lines_per_row }

fn Grid.dot(self, row: Int, place: Int) -> (Int, Int) {
  (@column(place) * dots_across, @line(row) * dots_down + 1)
}

pub fn draw(edit frame: Frame, ringing: Touch) {
  grid = Grid.new(frame, ringing)
  reach = frame.rows / lines_per_row + 1
  first = max(grid.current_row - reach, ringing.passage.first - count_in_rows)
  last = min(grid.current_row + reach, ringing.passage.last)
  var path = Plot.new()
  for row in first + 1..=last {
    if row > 0 and row % ringing.method.lead.size == 0 {
      draw_lead_end(edit frame, grid, ringing, row)
    }

    plot_move(edit path, grid, ringing, row)
  }

  path.paint(edit frame)
  for row in first..=last {
    draw_label(edit frame, grid, row)
    for place in 0..ringing.method.stage { draw_blow(edit frame, grid, ringing, row, place) }
    frame.put_row(grid.column(ringing.method.stage - 1) + 3, grid.line(row), marks(ringing, row))
  }
}

// Ringers rule a line above the row that starts a new lead.
fn draw_lead_end(edit frame: Frame, grid: Grid, ringing: Touch, row: Int) {
  width = (ringing.method.stage - 1) * grid.pitch + 3
  frame.put(grid.left - 1, grid.line(row) - 1, "─".repeat(width), styles.muted)
}

fn plot_move(edit path: Plot, grid: Grid, ringing: Touch, row: Int) {
  from = grid.dot(row - 1, ringing.method.place_of(ringing.bell, row - 1))
  to = grid.dot(row, ringing.method.place_of(ringing.bell, row))
  is_wrong = ringing.mark(row) is some(mark) and not mark.is_right_move
  path.line(from, to, if is_wrong { styles.wrong } else { styles.her_bell })
}

fn draw_label(edit frame: Frame, grid: Grid, row: Int) {
  number = if row > 0 { "{row}" } else { "" }
  label = "{number} {if is_handstroke(row) { "H" } else { "B" }}"
  is_current = row == grid.current_row
  style = if is_current { styles.strong } else { styles.muted }
  frame.put(grid.left - 4 - label.size, grid.line(row), label, style)
  if is_current { frame.put(grid.left - 3, grid.line(row), "▸", style) }
}

// A bell isn't shown until it strikes, or the row would give her move away.
fn draw_blow(edit frame: Frame, grid: Grid, ringing: Touch, row: Int, place: Int) {
  (column, line) = (grid.column(place), grid.line(row))
  bell = ringing.method.row(row)[place]
  is_hers = bell == ringing.bell
  since_blow = ringing.time - ringing.rhythm.blow_time(row, place)
  if since_blow < 0 {
    if is_hers {
      frame.put(column, line, "○", styles.her_bell)
    } else {
      frame.put(column, line, "·", styles.muted)
    }

    return
  }

  style = if is_hers { styles.her_bell } else { styles.plain }
  if since_blow < ringing.rhythm.gap / 2 {
    margin = if grid.pitch > 2 { " " } else { "" }
    flash = Style { ..style, bold: true, reverse: true }
    frame.put(column - margin.size, line, "{margin}{symbol(bell)}{margin}", flash)
  } else {
    frame.put(column, line, symbol(bell), style)
  }
}

fn marks(ringing: Touch, row: Int) -> List<Run> {
  if ringing.mark(row) is some(mark) { return wording.mark(mark) }
  if ringing.is_missed(row) { [wording.missed()] } else { [] }
}
