// Checks a screen against the game that it shows. Nothing here calls the code that draws.
import extra/tui { Color, Frame }
import ./app { App }
import ./chart { Pier, Square }
import ./fleet { BoatId }

// A screen, as a character and a background for each row and column.
data Screen { chars: List<List<Char>>, backgrounds: List<List<Color>> }

fn Screen.new(frame: Frame) -> Screen {
  chars = frame.text().lines().map(line => line.pad_end(80).char_list())
  backgrounds = frame.runs().map(runs => {
    runs.flat_map(run => List.filled(run.text.char_count(), run.style.background))
  })

  Screen { chars, backgrounds }
}

fn Screen.text(self, row: Int, from: Int, to: Int) -> Text {
  var text = ""
  for char in @chars[row][from..to] { text.push_char(char) }
  text
}

const greens: [Color; 4] = [:numbered(194), :numbered(158), :numbered(115), :numbered(79)]

fn letter(pier: Pier) -> Text { pier.name.upper_ascii() }

fn touches(square: Square, pier: Pier) -> Bool {
  (square % 11 - pier.square % 11).abs() <= 1 and (square / 11 - pier.square / 11).abs() <= 1
}

// Returns the two lines of a boat.
fn boat_lines(app: App, id: BoatId) -> (Text, Text) {
  boat = app.game.boats[id]
  is_aground = app.game.depth(boat.square) < id % 3 + 1
  sail = if boat.stranded_turns > 0 { "××" } else if is_aground { " ×" } else { "◢▌" }
  ("{sail}{letter(boat.bound_for)}", [`\1/`, `\2/`, `\3/`, "<1>", "<2>", "<3>"][id])
}

// Returns the two lines of a square that isn't a destination and has no boat on it.
fn ground_lines(app: App, square: Square) -> (Text, Text) {
  if Pier.all.first_where(pier => pier.square == square) is some(pier) {
    is_target = app.is_players_turn() and app.game.boats[app.boat].bound_for == pier
    name = if is_target { "»{letter(pier)}«" } else { "═{letter(pier)}═" }
    return (name, "■→{letter(app.game.waiting_cargo(pier))}")
  }

  if chart.seabed(square) is none { return ("♣ ♣", " ♣ ") }
  depth = app.game.depth(square)
  if depth == 0 { return ("░░░", "░░░") }
  (if app.wake.has(square) { "~~~" } else { "   " }, "{depth} ".pad_start(3))
}

fn destination_mark(app: App, square: Square, route: [Square]) -> Text {
  boat = app.game.boats[app.boat]
  mark = if touches(square, boat.bound_for) { "★" } else if route.has(square) { "●" } else { "·" }
  if app.game.stranding_threat(boat, square) is none { " {mark} " } else { " {mark}!" }
}

// Checks what's on each square, whether it's green, and whether it has the cursor.
pub fn expect_true_board(frame: Frame, app: App) {
  screen = Screen(frame)
  destinations = app.game.destinations(app.boat)
  route = app.game.route(app.boat, app.cursor) else []
  positions = List.filled_by(6, id => app.position(id))
  for square in 0..99 {
    var lines = ground_lines(app, square)
    if destinations.has(square) { lines.0 = destination_mark(app, square, route) }
    if positions.find(square) is some(id) { lines = boat_lines(app, id) }

    (left, top) = (square % 11 * 5, 1 + square / 11 * 2)
    drawn = (screen.text(top, left + 1, left + 4), screen.text(top + 1, left + 1, left + 4))
    expect (square, drawn) == (square, lines)
    is_green = screen.backgrounds[top].get(left) is some(color) and greens.has(color)
    expect (square, is_green) == (square, destinations.has(square))
    expect (screen.chars[top][left] == '▛') == (app.is_players_turn() and square == app.cursor)
  }
}
