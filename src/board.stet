// Draws the lagoon. Every mark differs in shape as well as in color, so it works under NO_COLOR.
import extra/tui { Color, Frame, Style }
import ./chart { Square }

const cell_width = 5
const cell_height = 2
pub const width = chart.columns * cell_width
pub const height = chart.rows * cell_height

// What one square looks like.
data Cell { top: Text, bottom: Text, style: Style }

const land_style = Style { color: :rgb(120, 170, 90), background: :rgb(58, 104, 56) }
const mud_style = Style { color: :rgb(150, 122, 84), background: :rgb(112, 86, 56) }
const pier_style = Style { color: :rgb(40, 26, 12), background: :rgb(214, 178, 122), bold: true }

table water_color(depth: Int) -> Color {
  1    => :rgb(62, 142, 150)
  2    => :rgb(38, 114, 148)
  3    => :rgb(26, 88, 138)
  4    => :rgb(20, 66, 120)
  5    => :rgb(16, 50, 102)
  else => :rgb(12, 36, 82)
}

fn water_cell(depth: Int) -> Cell {
  if depth == 0 {
    return Cell { top: "░░░░░", bottom: "░░░░░", style: mud_style }
  }

  style = Style { color: :rgb(176, 210, 226), background: water_color(depth) }
  Cell { top: "     ", bottom: "{depth}".pad_start(3).pad_end(cell_width), style }
}

fn ground_cell(square: Square) -> Cell {
  if chart.pier_at(square) is some(pier) {
    return Cell { top: "  {pier.letter}  ", bottom: "╥═╥═╥", style: pier_style }
  }

  depth = chart.seabed(square) else return Cell { top: " ♣ ♣ ", bottom: "♣ ♣ ♣", style: land_style }
  water_cell(depth)
}

fn put_cell(edit frame: Frame, square: Square, cell: Cell) {
  left = chart.column_of(square) * cell_width
  top = chart.row_of(square) * cell_height
  frame.put(left, top, cell.top, cell.style)
  frame.put(left, top + 1, cell.bottom, cell.style)
}

pub fn draw() -> Frame {
  var frame = Frame.new((width, height))
  for square in 0..chart.square_count { put_cell(edit frame, square, ground_cell(square)) }
  frame
}
