// Draws lines with braille characters, each of which is a grid of two dots by four.
import extra/tui { Frame, Style }

pub const dots_across = 2
pub const dots_down = 4

const blank_braille = 0x2800

// The bit for each dot of a character, by its row and then its column.
const dot_bits: [[u8; 2]; 4] = [[0x01, 0x08], [0x02, 0x10], [0x04, 0x20], [0x40, 0x80]]

data Cell { dots: u8 = 0, style: Style = Style {} }

// `low` and `high` are the values at its bottom and its top.
pub type Plot { columns: Size, rows: Size, low: F64, high: F64, cells: List<Cell> }

pub fn Plot.new(columns: Size, rows: Size, low: F64, high: F64) -> Plot {
  require rows > 0, low < high

  Plot { columns, rows, low, high, cells: List.filled(columns * rows, Cell {}) }
}

// `values` has one for each column of dots, and none where the line doesn't reach. A character has
// only one style, so a later line takes over those that it passes through.
pub fn Plot.add_line(edit self, values: [F64?], style: Style, is_dotted: Bool = false) {
  var previous: Int? = none
  for x, value in values {
    y = value.map(known => @row_of_dots(known))
    if y is some(here) and not (is_dotted and x % 2 == 1) {
      // A steep line is filled in, so that it has no gaps.
      from = if is_dotted { here } else { previous else here }
      step = (here - from).sign()
      for filled in min(from + step, here)..=max(from + step, here) { @set_dot(x, filled, style) }
    }

    previous = y
  }
}

pub fn Plot.draw(self, edit frame: Frame, left: Int, top: Int) {
  for index, cell in @cells {
    if cell.dots == 0 { continue }
    char = Char.of(u32(blank_braille + Int(cell.dots))) else panic("all 256 patterns exist")
    frame.put(left + index % @columns, top + index / @columns, "{char}", cell.style)
  }
}

// The row of characters in which a line passes through this value.
pub fn Plot.row_of(self, value: F64) -> Int { @row_of_dots(value) / dots_down }

fn Plot.row_of_dots(self, value: F64) -> Int {
  bottom = @rows * dots_down - 1
  ((@high - value) / (@high - @low) * F64(bottom)).round().to_int_clamped(0, bottom)
}

fn Plot.set_dot(edit self, x: Int, y: Int, style: Style) {
  edit cell = @cells[y / dots_down * @columns + x / dots_across]
  if cell.style != style { cell = Cell { style } }
  cell.dots |= dot_bits[y % dots_down][x % dots_across]
}

test "a line rises from the bottom left, and a dotted one skips every other dot" {
  var plot = Plot.new(3, 1, 0.0, 3.0), frame = Frame.new((3, 1))
  plot.add_line([0.0, 1.0, 3.0, 3.0, none, none], Style {})
  plot.add_line([none, none, none, none, 0.0, 0.0], Style {}, is_dotted: true)
  plot.draw(edit frame, 0, 0)
  expect frame.text().trim() == "⡠⠋⡀"
}
