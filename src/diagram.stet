// The "blue line" of ringers' books: one bell's path through the course, a lead to a column.
import extra/tui { Frame, Style }
import ./change { Bell, symbol }
import ./plot { Plot, dots_across, dots_down }
import ./touch { Touch }

// `scale` is the dots from one row or place to the next, and `column_width` is in cells.
data Layout { scale: Int, rows_per_column: Int, column_width: Int, column_count: Int }

fn layout_at(scale: Int, touch: Touch, height: Int) -> Layout {
  capacity = max((height - 1) * dots_down / scale, 1)
  rows_per_column = min(touch.lead.size, capacity)
  Layout {
    scale,
    rows_per_column,
    column_width: ((touch.stage - 1) * scale + 1).ceil_div(dots_across) + 2,
    column_count: touch.change_count().ceil_div(rows_per_column),
  }
}

// Returns the largest layout that shows the whole course, or else the smallest.
fn best_layout(touch: Touch, width: Int, height: Int) -> Layout {
  for scale in [4, 2] {
    layout = layout_at(scale, touch, height)
    if layout.rows_per_column == touch.lead.size
        and layout.column_count * layout.column_width <= width + 2 {
      return layout
    }
  }

  layout_at(1, touch, height)
}

// `style_of` gives the style of the path into each row. Each column is headed by the place that
// the bell starts it from.
pub fn draw(edit frame: Frame, touch: Touch, bell: Bell, style_of: fn(Int) -> Style) {
  layout = best_layout(touch, frame.columns, frame.rows)
  shown = min(layout.column_count, (frame.columns + 2) / layout.column_width)
  var path = Plot.new()
  for column in 0..shown {
    start = column * layout.rows_per_column
    left = column * layout.column_width * dots_across
    place = touch.place_of(bell, start)
    heading_column = (left + place * layout.scale) / dots_across
    frame.put(heading_column, 0, symbol(place), Style { dim: true })

    // Rows can share a cell, so the bold ones are drawn last, to be sure that they show.
    for is_bold in [false, true] {
      for number in start + 1..=min(start + layout.rows_per_column, touch.change_count()) {
        style = style_of(number)
        if style.bold != is_bold { continue }
        y = dots_down + (number - start) * layout.scale
        from = (left + touch.place_of(bell, number - 1) * layout.scale, y - layout.scale)
        path.line(from, (left + touch.place_of(bell, number) * layout.scale, y), style)
      }
    }
  }

  path.paint(edit frame)
  if shown < layout.column_count { frame.put(frame.columns - 1, 0, "…", Style { dim: true }) }
}
