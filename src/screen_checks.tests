// Checks a screen against the game that it shows. Nothing here calls the code that draws.
import extra/tui { Color, Frame, Style }
import ./app { App, Forecast }
import ./cards { Slot }
import ./chart { Pier, Square }
import ./fleet { BoatId }
import ./game { Game }
import ./wind { Card }

// A screen, as a character and a background for each row and column.
data Screen { chars: List<List<Char>>, backgrounds: List<List<Color>> }

fn Screen.new(frame: Frame) -> Screen {
  chars = frame.text().lines().map(line => line.pad_end(80).char_list())
  backgrounds = frame.runs().map(runs => {
    runs.flat_map(run => List.filled(run.text.char_count(), run.style.background))
  })

  Screen { chars, backgrounds }
}

fn Screen.text(self, row: Int, from: Int, to: Int) -> Text {
  var text = ""
  for char in @chars[row][from..to] { text.push_char(char) }
  text
}

fn Screen.words(self, row: Int, from: Int, to: Int) -> Text {
  @text(row, from, to).words().list().join(" ")
}

const greens: [Color; 4] = [:numbered(194), :numbered(158), :numbered(115), :numbered(79)]
const side_colors: [Color; 2] = [:numbered(255), :numbered(124)]
const selection_color: Color = :numbered(220)

fn letter(pier: Pier) -> Text { pier.name.upper_ascii() }

fn touches(square: Square, pier: Pier) -> Bool {
  (square % 11 - pier.square % 11).abs() <= 1 and (square / 11 - pier.square / 11).abs() <= 1
}

// Ends the turn, and plays one of the other side's cards.
fn after_next_card(take game: Game, slot: Slot) -> Game {
  game.end_turn() catch _ { panic("the turn has its card") }
  game.play(slot) catch _ { panic("any card can begin a turn") }
  game
}

// Returns the game that has to be on show. In a forecast, this plays its cards out.
fn game_to_show(app: App) -> Game {
  forecast = app.forecast else return app.game
  answered = after_next_card(app.game, forecast.answer)
  next = forecast.next else return answered
  expect next != app.game.slot
  after_next_card(answered, next)
}

// A stranding is only worth a ! if the player has another turn to lose.
fn has_turn_to_lose(game: Game) -> Bool { game.turn + 2 < 32 }

fn stranding_card(game: Game, id: BoatId, square: Square) -> Card? {
  if has_turn_to_lose(game) { game.stranding_threat(game.boats[id], square) } else { none }
}

// A boat has to show ! if ending the turn now would let the master strand it. This plays that out.
fn needs_stranding_mark(app: App, id: BoatId) -> Bool {
  if id >= 3 or not app.is_players_turn() or not has_turn_to_lose(app.game) { return false }
  if app.forecast is not none { return false }
  var ended = copy app.game
  ended.end_turn() catch _ { return false }  // No card is selected.
  for answer in 0..4 {
    var answered = copy ended
    answered.play(answer) catch _ { panic("the master may play any of its cards") }
    if answered.boats[id].stranded_turns > ended.boats[id].stranded_turns { return true }
  }

  false
}

// Returns the card behind the ? that a boat has to show on this square, if it has to show one. This
// plays out each of the master's cards with each of the player's.
fn stuck_card(app: App, id: BoatId, square: Square) -> Card? {
  game = app.game
  if id >= 3 or not app.is_players_turn() or not has_turn_to_lose(game) { return none }
  if app.forecast is not none or game.slot is none { return none }
  if game.boats[id].stranded_turns > 0 or game.depth(game.boats[id].square) < id + 1 { return none }
  if stranding_card(game, id, square) is not none { return none }
  for answer, card in game.hand(:master) {
    answered = after_next_card(game, answer)
    kept = [0, 1, 2, 3].filter(slot => game.slot != slot)
    if kept.all(slot => after_next_card(answered, slot).depth(square) < id + 1) { return card }
  }

  none
}

fn needs_stuck_mark(app: App, id: BoatId) -> Bool {
  stuck_card(app, id, app.game.boats[id].square) is not none
}

// Returns the two lines of a boat.
fn boat_lines(app: App, game: Game, id: BoatId) -> (Text, Text) {
  boat = game.boats[id]
  is_aground = game.depth(boat.square) < id % 3 + 1
  sail = if needs_stranding_mark(app, id) {
    if boat.stranded_turns > 0 { "×!" } else { "◢!" }
  } else if needs_stuck_mark(app, id) {
    "◢?"
  } else if boat.stranded_turns > 0 {
    "××"
  } else if is_aground {
    " ×"
  } else {
    "◢▌"
  }

  ("{sail}{letter(boat.bound_for)}", [`\1/`, `\2/`, `\3/`, "<1>", "<2>", "<3>"][id])
}

// Returns the two lines of a square that isn't a destination and has no boat on it.
fn ground_lines(app: App, game: Game, square: Square) -> (Text, Text) {
  if Pier.all.first_where(pier => pier.square == square) is some(pier) {
    is_target = app.is_players_turn() and app.game.boats[app.boat].bound_for == pier
    name = if is_target { "»{letter(pier)}«" } else { "═{letter(pier)}═" }
    return (name, "■→{letter(app.game.waiting_cargo(pier))}")
  }

  if chart.seabed(square) is none { return ("♣ ♣", " ♣ ") }
  depth = game.depth(square)
  if depth == 0 { return ("░░░", "░░░") }
  has_card = app.is_players_turn() and app.game.slot is not none
  (if app.wake.has(square) and not has_card { "~~~" } else { "   " }, "{depth} ".pad_start(3))
}

fn destination_mark(app: App, square: Square, route: [Square]) -> Text {
  boat = app.game.boats[app.boat]
  mark = if touches(square, boat.bound_for) { "★" } else if route.has(square) { "●" } else { "·" }
  if stuck_card(app, app.boat, square) is not none { return " {mark}?" }
  if stranding_card(app.game, app.boat, square) is none { " {mark} " } else { " {mark}!" }
}

// Checks what's on each square, its color, and whether it has the cursor.
fn expect_true_board(screen: Screen, app: App) {
  game = game_to_show(app)
  destinations = if app.forecast is none { app.game.destinations(app.boat) } else { [] }
  outlines = if app.forecast?.next is none { [] } else { game.destinations(app.boat) }
  route = app.game.route(app.boat, app.cursor) else []
  positions = List.filled_by(6, id => app.position(id))
  for square in 0..99 {
    var lines = ground_lines(app, game, square)
    if destinations.has(square) { lines.0 = destination_mark(app, square, route) }
    if outlines.has(square) {
      lines.0 = if touches(square, game.boats[app.boat].bound_for) { " ☆ " } else { " ○ " }
    }

    (left, top) = (square % 11 * 5, 1 + square / 11 * 2)
    if positions.find(square) is some(id) {
      lines = boat_lines(app, game, id)
      is_selected = app.is_players_turn() and id == app.boat
      color = if is_selected { selection_color } else { side_colors[id / 3] }
      expect screen.backgrounds[top][left + 2] == color
    }

    drawn = (screen.text(top, left + 1, left + 4), screen.text(top + 1, left + 1, left + 4))
    expect (square, drawn) == (square, lines)
    is_green = screen.backgrounds[top].get(left) is some(color) and greens.has(color)
    expect (square, is_green) == (square, destinations.has(square))
    expect (screen.chars[top][left] == '▛') == (app.is_players_turn() and square == app.cursor)
  }
}

fn arrows(card: Card) -> Text {
  arrow = match card.direction {
    :north => "↑"
    :east => "→"
    :south => "↓"
    :west => "←"
  }

  arrow.repeat(match card.strength {
    :breeze => 1
    :wind => 2
    :gale => 3
  })
}

fn title(card: Card) -> Text {
  "{["Breeze", "Wind", "Gale"][Int(card.strength)]} {arrows(card)}"
}

// Returns the last three cards, with brackets around the one that's blowing.
fn tide_line(game: Game) -> Text {
  if game.played.is_empty() { return "calm" }
  var words = List<Text>()
  for at, card in game.played {
    if at < game.played.size - 3 { continue }
    words.push(if at == game.turn { "[{arrows(card)}]" } else { arrows(card) })
  }

  words.join(" ")
}

fn flood_line(game: Game) -> Text {
  tide = game.tide()
  shore = ["north", "", "south"][tide.south.sign() + 1] + ["west", "", "east"][tide.east.sign() + 1]
  if shore.is_empty() { "Level water" } else { "High in the {shore}" }
}

// Every range pays for one step, even a tack, so a boat can leave just if it can take a first step.
fn has_way_out(game: Game, from: Square, draft: Int, card: Card) -> Bool {
  for to in 0..99 {
    (dx, dy) = (to % 11 - from % 11, to / 11 - from / 11)
    if max(dx.abs(), dy.abs()) != 1 or (-dx, -dy) == (card.direction.dx, card.direction.dy) {
      continue
    }

    if game.depth(to) >= draft and game.boats.all(boat => boat.square != to) { return true }
  }

  false
}

fn boat_line(app: App, game: Game, id: BoatId) -> Text {
  boat = game.boats[id]
  (name, draft, speed) = [("Skiff", 1, 3), ("Cutter", 2, 2), ("Barge", 3, 1)][id % 3]
  state = if boat.stranded_turns > 0 {
    " stranded {boat.stranded_turns}"
  } else if game.depth(boat.square) < draft {
    " aground"
  } else if boat.has_sailed {
    " sailed"
  } else if boat.side == game.mover() and game.played.get(game.turn) is some(card) {
    range = speed + arrows(card).char_count()
    if has_way_out(game, boat.square, draft, card) { " range {range}" } else { " hemmed in" }
  } else {
    ""
  }

  pointer = if app.is_players_turn() and id == app.boat { "▸" } else { "" }
  line = "{pointer}{name} to {letter(boat.bound_for)}{state}"

  // The mark has the last column, which is right behind the longest state.
  if needs_stuck_mark(app, id) { return "{line} ?" }
  if not needs_stranding_mark(app, id) { return line }
  if boat.stranded_turns > 0 { "{line}!" } else { "{line} !" }
}

// Returns the depths under the three boats that start at this id, wherever they're drawn.
fn depths_line(app: App, game: Game, first: BoatId) -> Text {
  depths = List.filled_by(3, at => game.depth(app.position(first + at)))
  "In depths {depths[0]}, {depths[1]} and {depths[2]}"
}

// This is always the hand that the master really holds.
fn holds_line(app: App) -> Text {
  var line = "Holds"
  for slot, card in app.game.hand(:master) {
    line.add(if app.forecast?.answer == slot { " [{arrows(card)}]" } else { " {arrows(card)}" })
  }

  line
}

// Returns the sidebar's lines, with one space between words.
fn sidebar_lines(app: App) -> List<Text> {
  game = game_to_show(app)
  var lines: List<Text> = ["Tide oldest first", tide_line(game), flood_line(game), ""]
  lines.push("You {game.score(:player)}")
  for id in 0..3 { lines.push(boat_line(app, game, id)) }
  lines.append([depths_line(app, game, 0), "Harbor master {game.score(:master)}"])
  for id in 3..6 { lines.push(boat_line(app, game, id)) }
  lines.append([depths_line(app, game, 3), holds_line(app), "Log"])
  for line in app.log().last_items(6) { lines.push(line.trim()) }
  lines.grow_to(22, "")
  lines
}

// Returns the advice on sailing to the cursor, for a boat that's free to sail.
fn advice_line(app: App) -> Text {
  (boat, to, game) = (app.game.boats[app.boat], app.cursor, app.game)
  (name, draft, points) = [("skiff", 1, 2), ("cutter", 2, 3), ("barge", 3, 5)][app.boat]
  depth = "Depth {game.depth(to)}."
  if not game.destinations(app.boat).has(to) {
    if game.depth(to) < draft { return "{depth} There isn't enough water there." }
    if game.boats.any(other => other.square == to) { return "{depth} Another boat is there." }
    return "{depth} That square is out of reach in this wind."
  }

  outcome = if touches(to, boat.bound_for) {
    "delivers for {points} points"
  } else {
    "{if to == boat.square { "keeps" } else { "sails" }} the {name} here"
  }

  if stuck_card(app, app.boat, to) is some(card) {
    return "{depth} Enter {outcome}. The master's {arrows(card)} could leave it stuck."
  }

  threat = stranding_card(game, app.boat, to) else return "{depth} Enter {outcome}."
  "{depth} Enter {outcome}. The master's {title(threat)} would strand it!"
}

// Returns the advice on a boat that shows ?, with the cursor on it, unless Enter would keep it
// there.
fn stuck_boat_line(app: App) -> Text? {
  game = app.game
  id = try game.boats.find_where(boat => boat.square == app.cursor)
  card = try stuck_card(app, id, app.cursor)
  if id == app.boat and not game.boats[id].has_sailed { return none }
  has_boat_left = [0, 1, 2].any(other => game.hindrance(other) is none)
  start = if has_boat_left {
    "Depth {game.depth(app.cursor)}."
  } else {
    "Press Enter to end your turn."
  }

  "{start} The master's {arrows(card)} could leave your {["skiff", "cutter", "barge"][id]} stuck."
}

fn forecast_advice_line(app: App, forecast: Forecast) -> Text {
  (game, to) = (game_to_show(app), app.cursor)
  depth = "Depth {game.depth(to)}."
  if forecast.next is none {
    answer = title(app.game.hand(:master)[forecast.answer])
    return "{depth} If the master plays {answer}. Press 1 to 4 to add your next card."
  }

  if game.refusal(app.boat, to) is some(reason) { return "{depth} {reason.message}" }
  boat = game.boats[app.boat]
  (name, points) = [("skiff", 2), ("cutter", 3), ("barge", 5)][app.boat]
  if touches(to, boat.bound_for) {
    return "{depth} The {name} could deliver here for {points} points."
  }

  "{depth} The {name} could {if to == boat.square { "stay" } else { "sail" }} here."
}

// Checks the round, the sidebar, the player's hand and the advice.
fn expect_true_panels(screen: Screen, app: App) {
  game = app.game
  round = "Round {min(game.turn / 2 + 1, 16)} of 16"
  expect screen.words(0, 20, 55) == if app.forecast is none { round } else { "Forecast {round}" }
  expect List.filled_by(22, row => screen.words(row, 56, 80)) == sidebar_lines(app)
  expect [screen.backgrounds[4][57], screen.backgrounds[9][57]] == side_colors
  for slot, card in game.hand(:player) {
    marked = if app.forecast is some(forecast) { forecast.next } else { game.slot }
    edge = if app.is_players_turn() and marked == slot { "┃" } else { "│" }
    face = if app.forecast is not none and game.slot == slot { "▒▒▒▒▒▒▒▒▒" } else { title(card) }
    expect screen.words(19, slot * 14, slot * 14 + 13).contains(" {slot + 1} ")
    expect screen.words(20, slot * 14, slot * 14 + 13) == "{edge} {face} {edge}"
  }

  advice = screen.words(22, 0, 80)
  if app.notice is some(:refusal(reason)) {
    expect advice == reason
  } else if app.notice is some(:moves_kept(_)) {
    names = app.dropped_boats().map(id => ["skiff", "cutter", "barge"][id]).join(", ")
    dropped = if names.is_empty() { "" } else { " Not with this card: {names}." }
    expect advice == "Moves kept: {game.boats.count(boat => boat.has_sailed)}.{dropped}"
  } else if app.forecast is some(forecast) {
    expect advice == forecast_advice_line(app, forecast)
  } else if game.is_over() {
    expect advice.contains("{game.score(:player)}") and advice.contains("{game.score(:master)}")
  } else if game.slot is none {
    expect advice.contains(if app.is_players_turn() { "Press 1 to 4" } else { "studies the sky" })
  } else if app.is_masters_turn() and game.played.get(game.turn) is some(card) {
    expect advice == "The harbor master plays {title(card)}"
  } else if stuck_boat_line(app) is some(line) {
    expect advice == line
  } else if game.hindrance(app.boat) is none {
    expect advice == advice_line(app)
  } else {
    has_boat_left = [0, 1, 2].any(id => game.hindrance(id) is none)
    expect advice.starts_with(
      if has_boat_left { "Depth {game.depth(app.cursor)}. That boat" } else { "No boat is left" }
    )
  }
}

// There must be no dialog or page in front of the game. Once it's over, the closing box may cover
// part of the board, and nothing else.
pub fn expect_true_screen(frame: Frame, app: App) {
  screen = Screen(frame)
  if not app.game.is_over() { expect_true_board(screen, app) }
  expect_true_panels(screen, app)
}

// Returns the ordinary form of one of the 16 colors.
fn hue(color: Color) -> Color {
  hues: [Color; 8] = [:black, :red, :green, :yellow, :blue, :magenta, :cyan, :white]
  if color is :numbered(number) and number < 16 { return hues[number % 8] }
  expect hues.has(color)
  color
}

// Returns the style of each square's depth.
pub fn styles_of_squares(frame: Frame) -> List<Style> {
  styles = frame.runs().map(runs => {
    runs.flat_map(run => List.filled(run.text.char_count(), run.style))
  })

  List.filled_by(99, square => styles[2 + square / 11 * 2][square % 11 * 5 + 2])
}

// Returns the hue of each square's depth and of its background, on a terminal with 16 colors.
pub fn hues_of_squares(frame: Frame) -> List<(Color, Color)> {
  styles_of_squares(frame).map(style => (hue(style.color), hue(style.background)))
}
