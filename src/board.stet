// Draws the lagoon. Every mark differs in shape as well as in color, so it works under NO_COLOR.
import colors { ColorSupport }
import extra/tui { Color, Frame, Style }
import ./app { App }
import ./chart { Square }
import ./fleet { Boat, BoatId, Side }
import ./marks
import ./scene { Scene }

const cell_width = 5
const cell_height = 2
pub const width = chart.columns * cell_width
pub const height = chart.rows * cell_height

// What one square looks like. Each line is three columns wide, and `edge` is on both sides of it.
data Cell { top: Text, bottom: Text, style: Style, edge: Text = " " }

// These are from the 256 numbered colors, since a terminal without true color would run the shades
// of blue together.
const mud_style = Style { color: :numbered(137), background: :numbered(94) }
const pier_style = Style { color: :numbered(234), background: :numbered(180), bold: true }
const target_color: Color = :numbered(220)

const bright_green: Color = :numbered(10)
const bright_white: Color = :numbered(15)

pub table side_style(side: Side) -> Style {
  :player => Style { color: :numbered(234), background: :numbered(255), bold: true }
  :master => Style { color: :numbered(231), background: :numbered(124), bold: true }
}

table water_color(depth: Int) -> Color {
  1    => :numbered(67)
  2    => :numbered(31)
  3    => :numbered(25)
  4    => :numbered(19)
  5    => :numbered(18)
  else => :numbered(17)
}

table highlight_color(depth: Int) -> Color {
  1    => :numbered(194)
  2    => :numbered(158)
  3    => :numbered(115)
  else => :numbered(79)
}

// The nearest of 16 colors would run land, water and destinations together, so each gets a hue of
// its own there, whatever the depth.
table land_style(palette: ColorSupport) -> Style {
  :ansi16 => Style { color: :green, background: :black }
  else    => Style { color: :numbered(71), background: :numbered(22) }
}

fn water_style(palette: ColorSupport, depth: Int) -> Style {
  if palette is :ansi16 { return Style { color: bright_white, background: :blue } }
  Style { color: :numbered(195), background: water_color(depth) }
}

fn highlight_style(palette: ColorSupport, depth: Int) -> Style {
  if palette is :ansi16 { return Style { color: :black, background: bright_green } }
  Style { color: :numbered(234), background: highlight_color(depth) }
}

fn ground_cell(app: App, scene: Scene, square: Square, palette: ColorSupport) -> Cell {
  if chart.pier_at(square) is some(pier) {
    is_target = app.is_players_turn() and scene.boat(app.boat).bound_for == pier
    return Cell {
      top: if is_target { "»{pier.letter}«" } else { "═{pier.letter}═" },
      bottom: "■→{app.game.waiting_cargo(pier).letter}",
      edge: "║",
      style: if is_target { Style { ..pier_style, background: target_color } } else { pier_style },
    }
  }

  if chart.seabed(square) is none {
    return Cell { top: "♣ ♣", bottom: " ♣ ", style: land_style(palette) }
  }

  depth = scene.depth(square)
  if depth == 0 {
    return Cell { top: "░░░", bottom: "░░░", edge: "░", style: mud_style }
  }

  Cell {
    top: if app.shows_wake(square) { "~~~" } else { "   " },
    bottom: "{depth}".pad_start(2) + " ",
    style: water_style(palette, depth),
  }
}

// A destination is marked ★ if it delivers the cargo. The route to the cursor has larger dots.
fn highlighted(
  cell: Cell,
  app: App,
  square: Square,
  is_on_route: Bool,
  palette: ColorSupport,
) -> Cell {
  boat = app.game.boats[app.boat]
  dot = if fleet.is_berth(square, boat.bound_for) { "★" } else if is_on_route { "●" } else { "·" }
  mark = marks.on_square(app, app.boat, square)?.symbol() else " "
  style = highlight_style(palette, app.game.depth(square))
  Cell { ..cell, top: " {dot}{mark}", style }
}

// A forecast's destinations are hollow, and keep the water's color, so they can't pass for real
// ones.
fn outlined(cell: Cell, boat: Boat, square: Square) -> Cell {
  Cell { ..cell, top: if fleet.is_berth(square, boat.bound_for) { " ☆ " } else { " ○ " } }
}

// A boat's hull has the depth that it needs, and its sail has the pier that it's bound for. A ! or
// a ? takes the place of the mast.
fn boat_cell(app: App, scene: Scene, id: BoatId) -> Cell {
  boat = scene.boat(id)
  (sail, mast) = if boat.stranded_turns > 0 {
    ("×", "×")
  } else if scene.is_afloat(id) {
    ("◢", "▌")
  } else {
    (" ", "×")
  }

  is_selected = app.is_players_turn() and id == app.boat
  style = side_style(boat.side)
  Cell {
    top: "{sail}{marks.on_boat(app, id)?.symbol() else mast}{boat.bound_for.letter}",
    bottom: hull(boat),
    style: if is_selected { Style { ..style, background: target_color } } else { style },
  }
}

fn hull(boat: Boat) -> Text {
  if boat.side is :player { "\\{boat.kind.draft}/" } else { "<{boat.kind.draft}>" }
}

fn corner_of(square: Square) -> (Int, Int) {
  (chart.column_of(square) * cell_width, chart.row_of(square) * cell_height)
}

fn put_middle(edit frame: Frame, square: Square, cell: Cell) {
  (left, top) = corner_of(square)
  frame.put(left + 1, top, cell.top, cell.style)
  frame.put(left + 1, top + 1, cell.bottom, cell.style)
}

fn put_edges(edit frame: Frame, square: Square, corners: [Str; 4], style: Style) {
  (left, top) = corner_of(square)
  for at, corner in corners {
    frame.put(left + at % 2 * (cell_width - 1), top + at / 2, corner, style)
  }
}

pub fn draw(app: App, palette: ColorSupport) -> Frame {
  var frame = Frame.new((width, height))
  scene = app.scene()
  (highlights, outlines) = (app.highlights(), app.forecast_destinations())
  route = app.game.route(app.boat, app.cursor) else []
  for square in 0..chart.square_count {
    var cell = ground_cell(app, scene, square, palette)
    if highlights.has(square) {
      cell = highlighted(cell, app, square, route.has(square), palette)
    } else if outlines.has(square) {
      cell = outlined(cell, scene.boat(app.boat), square)
    }

    put_middle(edit frame, square, cell)
    if square == app.cursor and app.is_players_turn() {
      put_edges(edit frame, square, ["▛", "▜", "▙", "▟"], Style {
        ..cell.style,
        color: :numbered(199),
      })
    } else {
      put_edges(edit frame, square, [cell.edge[..]; 4], cell.style)
    }
  }

  for id in 0..fleet.boat_count {
    put_middle(edit frame, app.position(id), boat_cell(app, scene, id))
  }

  frame
}
