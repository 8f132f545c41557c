// The text around the board: the header, the hand, the sidebar and the advice.
import colors { ColorSupport }
import extra/tui { Frame, Style }
import ./app { App, Forecast }
import ./board
import ./fleet { BoatId, Side }
import ./game as rules { Game }
import ./marks { Mark }
import ./scene { Scene }
import ./wind { Tide }

pub const width = 80
pub const height = 24

const card_width = 14
const hand_row = 1 + board.height
const sidebar_column = board.width + 1
const log_row = 16
const log_size = 6
const box_width = 42
const box_row = 8

const plain = Style {}
const muted = Style { dim: true }
const heading = Style { bold: true }
const alarm = Style { color: :red, bold: true }
const mild_alarm = Style { color: :magenta, bold: true }
const chosen = Style { color: :yellow, bold: true }

// Returns the whole screen.
pub fn draw(app: App, palette: ColorSupport) -> Frame {
  var frame = Frame.new((width, height))
  frame.put(0, 0, "Harbor of Wind Tides", Style { color: :cyan, bold: true })
  round = "Round {app.game.round()} of {rules.rounds}"
  frame.put(board.width - round.size - 2, 0, round, plain)
  if app.forecast is not none {
    frame.put(24, 0, " Forecast ", Style { ..chosen, reverse: true })
  }

  frame.put_frame(0, 1, board.draw(app, palette))
  draw_hand(edit frame, app)
  scene = app.scene()
  draw_tide(edit frame, scene)
  draw_side(edit frame, app, scene, :player, 4)
  draw_side(edit frame, app, scene, :master, 9)
  draw_masters_hand(edit frame, app)

  frame.put(sidebar_column, log_row - 1, "Log", heading)
  for at, line in app.log().last_items(log_size) {
    frame.put(sidebar_column, log_row + at, line, plain)
  }

  frame.put(
    0,
    height - 2,
    advice(app),
    if app.notice is some(:refusal(_)) { alarm } else { heading },
  )
  frame.put(0, height - 1, keys(app), muted)
  if app.game.is_over() { draw_closing_box(edit frame, app) }
  frame
}

// This is centered on the board, which keeps it clear of the sidebar as a `ui.dialog` wouldn't.
fn draw_closing_box(edit frame: Frame, app: App) {
  lines: List<(Text, Style)> = [
    (verdict(app.game), heading),
    ("", plain),
    ("To play the same cards again, start", plain),
    ("with --seed {app.seed}", plain),
    ("", plain),
    ("n new game  ? rules  q quit", muted),
  ]

  left = (board.width - box_width) / 2
  border = Style { color: :cyan, bold: true }
  rule = "─".repeat(box_width - 2)
  frame.put(left, box_row, "╭{rule}╮", border)
  frame.put(left + 1, box_row, " The harbor closes ", border)
  for at, (line, style) in lines {
    frame.put(left, box_row + 1 + at, "│ ", border)
    frame.append(line.pad_end(box_width - 4), style)
    frame.append(" │", border)
  }

  frame.put(left, box_row + 1 + lines.size, "╰{rule}╯", border)
}

fn draw_hand(edit frame: Frame, app: App) {
  for slot, card in app.game.hand(:player) {
    is_played = app.is_players_turn() and app.game.slot == slot

    // By the time that a forecast shows, the card that's being played has been replaced.
    is_face_down = is_played and app.forecast is not none
    is_selected = if app.forecast is some(forecast) { forecast.next == slot } else { is_played }
    face =
      (if is_face_down { "▒".repeat(card_width - 5) } else { card.title() }).pad_end(card_width - 4)
    lines = if is_selected {
      ["┏━ {slot + 1} ━━━━━━━┓", "┃ {face}┃", "┗━━━━━━━━━━━┛"]
    } else {
      ["╭─ {slot + 1} ───────╮", "│ {face}│", "╰───────────╯"]
    }

    style = if is_selected { chosen } else { Style { dim: not app.is_players_turn() } }
    for at, line in lines { frame.put(slot * card_width, hand_row + at, line, style) }
  }
}

// The card that a forecast is trying is in brackets.
fn draw_masters_hand(edit frame: Frame, app: App) {
  frame.put(sidebar_column + 1, 14, "Holds", muted)
  for slot, card in app.game.hand(:master) {
    if app.forecast?.answer == slot {
      frame.append(" [{card.arrows()}]", chosen)
    } else {
      frame.append(" {card.arrows()}", plain)
    }
  }
}

// The wind that's blowing is in brackets. Before a card is played, the one that it will push out is
// dim.
fn draw_tide(edit frame: Frame, scene: Scene) {
  frame.put(sidebar_column, 0, "Tide", heading)
  frame.append("  oldest first", muted)
  frame.put(sidebar_column, 1, if scene.played().is_empty() { " calm" } else { "" }, plain)
  latest = scene.played().last_items(3)
  for at, card in latest {
    if at == latest.size - 1 and scene.wind() is not none {
      frame.append(" [{card.arrows()}]", chosen)
    } else {
      frame.append(" {card.arrows()} ", Style {
        dim: at == 0 and latest.size == 3 and scene.wind() is none,
      })
    }
  }

  frame.put(sidebar_column + 1, 2, flood(scene.tide()), plain)
}

fn flood(tide: Tide) -> Text {
  north_south = if tide.south < 0 { "north" } else if tide.south > 0 { "south" } else { "" }
  east_west = if tide.east < 0 { "west" } else if tide.east > 0 { "east" } else { "" }
  if tide.east == 0 and tide.south == 0 {
    "Level water"
  } else {
    "High in the {north_south}{east_west}"
  }
}

fn draw_side(edit frame: Frame, app: App, scene: Scene, side: Side, top: Int) {
  name = if side is :player { " You" } else { " Harbor master" }
  frame.put(
    sidebar_column,
    top,
    name.pad_end(19) + "{app.game.score(side)} ".pad_start(5),
    board.side_style(side),
  )
  for at, id in fleet.boats_of(side) {
    boat = scene.boat(id)
    is_selected = app.is_players_turn() and id == app.boat
    line = "{if is_selected { "▸" } else { " " }}{boat.kind.title.pad_end(6)} to {boat.bound_for.letter} "
    frame.put(sidebar_column, top + 1 + at, line, if is_selected { chosen } else { plain })
    (state, style) = condition(scene, id)
    frame.append(state, style)
    if marks.on_boat(app, id) is some(mark) {
      frame.put(width - 1, top + 1 + at, mark.symbol(), mark_style(mark))
    }
  }

  // A boat hides its square's number, and its own row has no room for it.
  depths = fleet.boats_of(side).map(id => scene.depth(app.position(id)))
  frame.put(sidebar_column + 1, top + 4, "In depths ", muted)
  frame.append("{depths[0]}, {depths[1]} and {depths[2]}", plain)
}

table mark_style(mark: Mark) -> Style {
  :stranding(_) => alarm
  :stuck(_)     => mild_alarm
}

fn condition(scene: Scene, id: BoatId) -> (Text, Style) {
  boat = scene.boat(id)
  if boat.stranded_turns > 0 { return ("stranded {boat.stranded_turns}", alarm) }
  if not scene.is_afloat(id) { return ("aground", alarm) }
  if boat.has_sailed { return ("sailed", muted) }
  if scene.is_hemmed_in(id) { return ("hemmed in", mild_alarm) }
  range = scene.range(id) else return ("", plain)
  ("range {range}", plain)
}

fn advice(app: App) -> Text {
  if app.notice is some(notice) {
    return match notice {
      :refusal(reason) => reason
      :moves_kept(count) => moves_kept_advice(app, count)
    }
  }

  if app.forecast is some(forecast) { return forecast_advice(app, forecast) }
  if app.game.is_over() { return verdict(app.game) }
  if app.is_masters_turn() {
    card = app.game.wind() else return "The harbor master studies the sky..."
    return "The harbor master plays {card.title()}"
  }

  if app.game.slot is none {
    return "Your turn. Press 1 to 4 to try a wind card, and see what it does to the water."
  }

  stuck_boat = stuck_boat_advice(app)
  if app.has_finished_sailing() {
    if stuck_boat is some(line) { return "Press Enter to end your turn. {line}" }
    return "No boat is left to sail. Press Enter to end your turn, or try another card."
  }

  depth = "Depth {app.game.depth(app.cursor)}."
  refusal = app.game.refusal(app.boat, app.cursor) else return "{depth} {prospect(app)}"
  "{depth} {stuck_boat else refusal.message}"
}

fn moves_kept_advice(app: App, count: Size) -> Text {
  dropped = app.dropped_boats().map(id => app.game.boats[id].kind.name)
  if dropped.is_empty() { return "Moves kept: {count}." }
  "Moves kept: {count}. Not with this card: {dropped.join(", ")}."
}

// Explains the ? on the boat that's under the cursor, whether or not it's selected or has sailed.
fn stuck_boat_advice(app: App) -> Text? {
  id = try fleet.boats_of(:player).first_where(id => app.game.boats[id].square == app.cursor)
  some(:stuck(card)) = marks.on_boat(app, id) else return none
  "The master's {card.arrows()} could leave your {app.game.boats[id].kind.name} stuck."
}

fn forecast_advice(app: App, forecast: Forecast) -> Text {
  scene = app.scene()
  boat = scene.boat(app.boat)
  outlook = if forecast.next is none {
    answer = app.game.hand(:master)[forecast.answer]
    "If the master plays {answer.title()}. Press 1 to 4 to add your next card."
  } else if scene.refusal(app.boat, app.cursor) is some(reason) {
    reason.message
  } else if fleet.is_berth(app.cursor, boat.bound_for) {
    "The {boat.kind.name} could deliver here for {boat.kind.points} points."
  } else {
    "The {boat.kind.name} could {if app.cursor == boat.square { "stay" } else { "sail" }} here."
  }

  "Depth {scene.depth(app.cursor)}. {outlook}"
}

pub fn verdict(game: Game) -> Text {
  (mine, theirs) = (game.score(:player), game.score(:master))
  if mine > theirs { return "You win, {mine} to {theirs}!" }
  if mine < theirs {
    "The harbor master wins, {theirs} to {mine}."
  } else {
    "It's a draw, {mine} each."
  }
}

// Says what would come of sailing to the cursor.
fn prospect(app: App) -> Text {
  boat = app.game.boats[app.boat]
  outcome = if fleet.is_berth(app.cursor, boat.bound_for) {
    "Enter delivers for {boat.kind.points} points."
  } else if app.cursor == boat.square {
    "Enter keeps the {boat.kind.name} here."
  } else {
    "Enter sails the {boat.kind.name} here."
  }

  match marks.on_square(app, app.boat, app.cursor) {
    some(:stranding(gale)) => "{outcome} The master's {gale.title()} would strand it!"
    some(:stuck(card)) => "{outcome} The master's {card.arrows()} could leave it stuck."
    none => outcome
  }
}

fn keys(app: App) -> Str {
  if app.game.is_over() { return "" }
  if app.is_masters_turn() { return "Enter hurry  ? rules  q quit" }
  if app.forecast is not none {
    return "f master's card  1-4 yours  Tab boat  arrows aim  s ☆  Esc back  ? rules  q quit"
  }

  // There's no room for Enter here, and the advice says what it would do.
  "1-4 card  Tab boat  arrows aim  s ★  f forecast  u undo  e end  ? rules  q quit"
}
