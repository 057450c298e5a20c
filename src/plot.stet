// Draws fine lines with Braille characters, which have two dots across and four down in each cell.
import extra/tui { Frame, Style }

pub const dots_across = 2
pub const dots_down = 4

const blank_pattern = 0x2800

// The bit for each dot of a Braille pattern, by its column and then its row.
const dot_bits: [[u32; 4]; 2] = [[0x01, 0x02, 0x04, 0x40], [0x08, 0x10, 0x20, 0x80]]

data Cell { dots: u32, style: Style }

pub type Plot { cells: Map<(Int, Int), Cell> }

pub fn Plot.new() -> Plot { Plot { cells: Map() } }

// A cell has one style, which is that of the last dot drawn in it.
fn Plot.dot(edit self, x: Int, y: Int, style: Style) {
  position = (x.floor_div(dots_across), y.floor_div(dots_down))
  edit cell = @cells.get_or_insert(position, Cell { dots: 0, style })
  cell.dots |= dot_bits[x.floor_mod(dots_across)][y.floor_mod(dots_down)]
  cell.style = style
}

// Draws from one dot up to another, leaving that one out. A `spacing` above 1 makes it dotted.
pub fn Plot.line(edit self, from: (Int, Int), to: (Int, Int), style: Style, spacing: Int = 1) {
  (across, down) = (to.0 - from.0, to.1 - from.1)
  length = max(across.abs(), down.abs())
  for step in 0..length {
    if step % spacing == 0 {
      @dot(from.0 + across * step / length, from.1 + down * step / length, style)
    }
  }
}

pub fn Plot.paint(self, edit frame: Frame) {
  for (column, row), cell in @cells {
    pattern = Char.of(blank_pattern + cell.dots) else panic("every Braille pattern is a character")
    frame.put(column, row, "{pattern}", cell.style)
  }
}

test "lines are solid or dotted, and are clipped to the frame" {
  var plot = Plot.new(), frame = Frame.new((4, 1))
  plot.line((-4, -4), (8, 8), Style {})
  plot.line((6, 0), (6, 4), Style {}, spacing: 2)
  plot.paint(edit frame)
  expect frame.text().trim() == "⠑⢄ ⠅"
}
