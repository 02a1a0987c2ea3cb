// A picture made of braille dots, like an engraved plate. A cell holds two dots across and four
// down, so the dots are nearly square, and it takes the style of the last dot put in it.
import extra/tui { Frame, Style }

pub const dots_across = 2
pub const dots_down = 4

const blank_braille: u32 = 0x2800
const dot_bits: [[u8; dots_across]; dots_down] = [[1, 8], [2, 16], [4, 32], [64, 128]]

// The limit on a coordinate, far outside any screen.
const far = 1_000_000

pub type Point = (F64, F64)

data Cell { dots: u8 = 0, style: Style = Style {} }

pub type Plate { pub readonly columns: Size, pub readonly rows: Size, cells: List<Cell> }

pub fn Plate.new(columns: Size, rows: Size) -> Plate {
  Plate { columns, rows, cells: List.filled(columns * rows, Cell {}) }
}

// A dot outside the plate is left out.
pub fn Plate.dot(edit self, x: Int, y: Int, style: Style) {
  if not (0 <= x < @columns * dots_across and 0 <= y < @rows * dots_down) { return }
  edit cell = @cells[@cell_at(x, y)]
  cell.dots |= bit_at(x, y)
  cell.style = style
}

// Rubs out each dot for which this returns true.
pub fn Plate.erase(edit self, is_erased: fn(Int, Int) -> Bool) {
  for y in 0..@rows * dots_down {
    for x in 0..@columns * dots_across {
      if is_erased(x, y) { @cells[@cell_at(x, y)].dots &= ~bit_at(x, y) }
    }
  }
}

fn Plate.cell_at(self, x: Int, y: Int) -> Int { y / dots_down * @columns + x / dots_across }
fn bit_at(x: Int, y: Int) -> u8 { dot_bits[y % dots_down][x % dots_across] }

pub fn Plate.line(edit self, from: Point, to: Point, style: Style) {
  (x, y) = (nearest(from.0), nearest(from.1))
  (across, down) = (nearest(to.0) - x, nearest(to.1) - y)
  steps = max(max(across.abs(), down.abs()), 1)
  for step in 0..=steps {
    part = F64(step) / F64(steps)
    @dot(x + nearest(F64(across) * part), y + nearest(F64(down) * part), style)
  }
}

fn nearest(coordinate: F64) -> Int { coordinate.round().to_int_clamped(-far, far) }

// Copies the cells that have dots onto a frame, with the plate's corner at this column and row.
pub fn Plate.print(self, edit frame: Frame, column: Int, row: Int) {
  for at, cell in @cells {
    if cell.dots == 0 { continue }
    glyph = Char.of(blank_braille + cell.dots) else panic("all 256 patterns are characters")
    frame.put(column + at % @columns, row + at / @columns, "{glyph}", cell.style)
  }
}

test "a line is drawn in braille, and clipped at the edges" {
  var plate = Plate(2, 1), frame = Frame.new((4, 1))
  plate.line((-2.0, -2.0), (9.0, 9.0), Style {})
  plate.print(edit frame, 1, 0)
  expect frame.text().trim_end() == " ⠑⢄"
}
