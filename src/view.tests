import extra/tui { Color, Frame }
import ./cards { Slot }
import ./chart { Square }
import ./game { Game }
import ./master { Move }
import ./plans
import ./screen_checks
import ./screen_tests/keyboard {
  ctrl_c, down, game_keys, keys_except, left, right, shift_tab, steering, up,
}
import ./screen_tests/playing { Player }
import ./screen_tests/reading { drawn_on, marked, place, sailed, sidebar, tide_on, tops, troubles }
import ./screen_tests/stages { Stage, at_stage, in_each_situation, on_each_page }

test "the screen shows the lagoon, with each side's boats" {
  var player = Player.new()
  screen = player.press("")
  expect screen.contains(`\3/   3    2    1    2    1    2    3   <3>`)
  expect drawn_on(screen, place(3, 8), 1) == `\1/`
}

test "the sidebar gives the depth under each boat" {
  var player = Player.new(6)
  screen = player.press("1")
  expect sidebar(screen, 8) == "In depths 3, 3 and 3"
  expect sidebar(screen, 13) == "In depths 5, 5 and 7"
  expect sidebar(player.press("k\r"), 8) == "In depths 1, 3 and 3"
}

test "the depths and the highlights are those of the card that's selected" {
  var player = Player.new(u64(each(0..3)))
  for slot in [0, 1, 2, 3, 0] {
    _ = player.press("{slot + 1}")
    expect player.app.game.played == [player.app.game.hand(:player)[slot]]
    for _ in 0..3 { _ = player.checked("\t") }
  }
}

// Random keys seldom deliver anything, so here the player takes the master's advice.
test "the screen is true at every step of a close game" {
  set_time_limit(120s)
  var player = Player.new(u64(each(0..3)))
  while not player.app.game.is_over() {
    plan = master.plan_turn(player.app.game)
    _ = player.checked("")
    for slot in [0, 1, 2, 3, plan.slot] { _ = player.checked("{slot + 1}\t") }
    for move in plan.moves {
      while player.app.boat != move.boat { _ = player.checked("\t") }
      _ = player.checked(steering(player.app.cursor, move.to))
      _ = player.checked("\r")
      expect player.app.game.boats[move.boat].square == move.to
    }

    _ = player.press("\r")
    while player.app.is_masters_turn() {
      _ = player.checked("")
      player.wait(card_pause)
    }
  }

  _ = player.checked("")
  expect player.app.game.score(:player) > 0 and player.app.game.score(:master) > 0
}

// Returns what a terminal with 16 colors makes of a frame.
fn in_16_colors(frame: Frame) -> Frame {
  var display = tui.Display.new(tui.Modes { palette: :ansi16 }), pane = tui.Pane.new(80, 24, 0)
  _ = pane.push(display.draw(frame).bytes)
  pane.frame(0)
}

test "with 16 colors every depth is legible, and no two kinds of square share a hue" {
  var kinds = Map<Color, Text>(), depths = Set<(Text, Int)>()
  var player = Player { ..Player.new(u64(each(0..3))), palette: :ansi16 }
  while not player.app.game.is_over() {
    // A forecast's ○ and ☆ count as water.
    for keys in ["", "1", "2\t", "3\t", "4\t", "f", "1", "f\t"] {
      _ = player.press(keys)
      (game, destinations) = (player.app.shown_game(), player.app.highlights())
      for square, (ink, background) in screen_checks.hues_of_squares(in_16_colors(player.look())) {
        if game.boats.any(boat => boat.square == square) { continue }
        depth = game.depth(square)
        kind = if chart.pier_at(square) is not none
            or chart.seabed(square) is not none and depth == 0 {
          "pier or mud"
        } else if depth == 0 {
          "land"
        } else if destinations.has(square) {
          "destination"
        } else {
          "water"
        }

        expect kinds.get_or_insert(background, kind) == kind
        if depth > 0 {
          is_light = background is :green | :yellow | :cyan | :white
          expect (kind, depth, ink) == (kind, depth, if is_light { :black } else { :white })
          depths.add((kind, depth))
        }
      }
    }

    _ = player.press("\x1b")
    _ = player.press("u")
    player.play_round_well()
  }

  for depth in 1..=6 {
    expect depths.has_all(Set.of([("water", depth), ("destination", depth)]))
  }
}

// With seed 6 the player holds →→, ↑, →→ and ←←. This sails the skiff and the cutter with the
// first.
fn with_two_moves() -> Player {
  var player = Player.new(6)
  _ = player.press("1")
  player.sail_to(place(4, 7))
  player.sail_to(place(4, 3))
  player
}

test "another card keeps the moves, with its own depths, marks and log" {
  var player = with_two_moves()
  expect player.warned_boats("") == ([1, 2], [1, 2])
  screen = player.checked("2")
  expect player.advice() == "Moves kept: 2."
  expect player.squares() == [place(4, 7), place(4, 3), place(2, 5)]
  expect sailed(screen) == [true, true, false] and sidebar(screen, 8) == "In depths 2, 4 and 5"
  expect player.squares().all(square => drawn_on(screen, square, 0).starts_with("◢▌"))
  expect player.app.boat == 2
  expect marked(screen, "·") == [place(3, 3), place(2, 4), place(3, 5), place(3, 6)]
  expect player.app.log() == ["You play Breeze ↑"]
}

test "changing the card leaves the selected boat and the cursor where they are" {
  var player = with_two_moves()
  _ = player.checked("lk2")
  expect player.app.boat == 2 and player.app.cursor == place(3, 4)
}

test "the count of kept moves lasts until the next action, and is no alarm" {
  var player = with_two_moves()
  expect player.advice("2") == "Moves kept: 2."
  expect player.look().runs()[22].all(run => run.style.color == :usual)
  expect player.advice("?\r") == "Moves kept: 2."
  action = each("h", up, "\t", shift_tab, "s", "\r", "u", "e", "e\r", "2", "f", "f\r")
  expect not player.advice(action).contains("Moves kept")
}

test "u takes back a carried move, which isn't carried over again" {
  var player = with_two_moves()
  expect sailed(player.checked("24")) == [true, true, false] and player.advice() == "Moves kept: 2."
  expect tide_on(player.checked("u")) == "←←" and player.app.boat == 1
  expect player.squares()[..2] == [place(4, 7), place(3, 2)]
  expect sailed(player.checked("2")) == [true, false, false] and player.advice() == "Moves kept: 1."
  expect player.squares()[..2] == [place(4, 7), place(3, 2)]
  expect tide_on(player.checked("u")) == "↑" and player.squares()[0] == place(3, 8)
  expect tide_on(player.checked("u")) == "calm" and player.app.game == Game.new(6)
}

test "staying put is carried over too, and only the last card is forecast and spent" {
  var player = with_two_moves()
  expect sailed(player.checked("\r4")) == [true, true, true] and player.advice() == "Moves kept: 3."
  forecast = player.checked("f")
  expect tide_on(forecast) == "←← →→→" and sidebar(forecast, 8) == "In depths 3, 3 and 4"
  expect tide_on(player.checked("2")) == "←← →→→ ↑"
  expect player.checked("\r").contains("┃ Wind ←←   ┃")

  next = player.checked("\r\r")
  expect next.contains("Round 2 of") and tide_on(next) == "←← →→→"
  expect player.app.game.hand(:player).map(card => card.arrows()) == ["→→", "↑", "→→", "←"]
}

test "the selected card's own number takes the moves back, and its twin's keeps them" {
  var player = Player.new(6)
  expect not player.advice("12").contains("Moves kept")
  player.sail_to(place(4, 7))
  for key in ["2", "1"] {
    expect sailed(player.checked(key)) == [false, false, false]
    expect player.squares()[0] == place(3, 8) and not player.advice().contains("Moves kept")
  }

  // Starting afresh leaves the cutter selected.
  _ = player.press(shift_tab)
  player.sail_to(place(4, 7))
  expect sailed(player.checked("3")) == [true, false, false] and player.advice() == "Moves kept: 1."
}

test "a carried delivery stands, and the strandings are the new card's" {
  var player = Player.new(10)
  _ = player.press("1")
  player.sail_to(place(3, 4))
  _ = player.press("e\r3")
  player.sail_to(place(4, 2))
  for (key, rivals_cutter) in [("4", "stranded 2"), ("2", "")] {
    screen = player.checked(key)
    expect player.advice() == "Moves kept: 1."
    expect sidebar(screen, 4) == "You 2" and sidebar(screen, 5).contains("Skiff to D sailed")
    expect drawn_on(screen, place(3, 1), 1) == "■→E" and troubles(screen)[4] == rivals_cutter
  }

  expect player.app.game.boats.all(boat => boat.stranded_turns == 0)
  expect player.app.log().last_items(2) == ["You play Wind →→", " Your skiff +2 at A"]
  expect player.app.log().count(line => line.starts_with("You play")) == 2
}

test "a new card that hinders the selected boat selects the next, or leaves the turn to end" {
  var player = Player.new(21)
  _ = player.press("1")
  player.sail_to(place(8, 3))
  _ = player.press("e\r1")
  player.sail_to(place(10, 4))
  expect player.app.boat == 1 and player.warned_boats("").0.has(0)
  expect troubles(player.checked("2"))[1] == "aground" and player.app.boat == 2
  expect player.advice() == "Moves kept: 1."

  screen = player.checked("4")
  expect player.squares()[0] == place(10, 4) and not player.warned_boats("").0.has(0)
  expect sidebar(screen, 4) == "You 2" and troubles(screen)[2] == "stranded 2"
  _ = player.checked("\r")
  expect player.app.is_masters_turn()
}

test "a move that the new card doesn't allow is dropped, with its delivery, until its card is back" {
  (seed, first, square, second) = each(
    (0, "1", place(3, 5), "4"),   // upwind of ↓↓
    (0, "2", place(1, 2), "3"),   // too far for a breeze
    (6, "4", place(2, 9), "1"),   // mud under →→
    (10, "4", place(4, 2), "1"),  // a delivery
  )

  var player = Player.new(u64(seed)), idle = Player.new(u64(seed))
  _ = player.press(first)
  player.sail_to(square)
  expect player.squares()[0] == square
  before = copy player.app
  expect player.advice(second) == "Moves kept: 0. Not with this card: skiff."
  _ = idle.press(second)
  expect player.app.game == idle.app.game and player.app.log() == idle.app.log()
  expect player.advice(first) == "Moves kept: 1."
  expect player.app.game == before.game and player.app.log() == before.log()
}

test "a dropped move comes back with its card, and so does its delivery, until it's taken back" {
  var player = Player.new(10)
  _ = player.press("4s\r")
  for key in ["1", "2"] {
    expect player.advice(key) == "Moves kept: 0. Not with this card: skiff."
    expect player.squares()[0] == place(3, 8) and player.app.game.score(:player) == 0
  }

  screen = player.checked("4")
  expect player.advice() == "Moves kept: 1." and player.squares()[0] == place(2, 2)
  expect sidebar(screen, 4) == "You 2" and sidebar(screen, 5).contains("Skiff to D sailed")
  expect drawn_on(screen, place(3, 1), 1) == "■→E"
  expect player.app.log() == ["You play Gale ↑↑↑", " Your skiff +2 at A"]
  expect not player.advice("u14").contains("Moves kept") and player.squares()[0] == place(3, 8)
}

test "sailing a boat replaces its dropped move, and the card's own number forgets the new one" {
  var player = Player.new(10)
  _ = player.press("4s\r1{shift_tab}")
  player.sail_to(place(3, 7))
  expect player.advice("4") == "Moves kept: 0. Not with this card: skiff."
  expect player.squares()[0] == place(3, 8) and player.app.game.score(:player) == 0
  expect player.advice("1") == "Moves kept: 1." and player.squares()[0] == place(3, 7)
  expect not player.advice("441").contains("Moves kept") and player.squares()[0] == place(3, 8)
}

test "u doesn't forget a dropped move that was made before the one that it takes back" {
  var player = Player.new()
  _ = player.press("1")
  player.sail_to(place(1, 4))
  _ = player.press("\t")
  player.sail_to(place(3, 4))
  expect player.advice("4") == "Moves kept: 0. Not with this card: skiff, barge."
  expect player.advice("3") == "Moves kept: 1. Not with this card: skiff."
  _ = player.checked("u")
  expect player.squares()[2] == place(2, 5)
  expect player.advice("1") == "Moves kept: 1."
  expect player.squares() == [place(1, 4), place(3, 2), place(2, 5)]
}

test "a dropped move outlasts a forecast, but not taking back an earlier move" {
  var player = Player.new(6)
  _ = player.press("1\t")
  player.sail_to(place(4, 3))
  _ = player.press("\t")
  player.sail_to(place(8, 3))
  expect player.advice("4") == "Moves kept: 1. Not with this card: skiff."
  expect player.advice("f\r1") == "Moves kept: 2."
  expect sailed(player.checked("4u1")) == [false, false, false]
  expect not player.advice().contains("Moves kept")
}

type OwnBoat = Int where 0 <= it < 3

// `choice` picks one of the boat's destinations.
type TurnStep = card(Slot) | sail(boat: OwnBoat, choice: u8) | undo | look_ahead | end_turn

// A plain model of what a turn remembers, written from README.md's rules.
type TurnModel { start: Game, slot: Slot? = none, moves: List<Move> = [] }

// Returns the game, and the moves that are kept in it.
fn TurnModel.outcome(self) -> (Game, List<Move>) {
  var game = copy @start, kept = List<Move>()
  if @slot is some(slot) { game.play(slot) }
  for move in @moves {
    if game.destinations(move.boat).has(move.to) {
      game.sail(move.boat, move.to)
      kept.push(move)
    }
  }

  (game, kept)
}

fn TurnModel.advice(self) -> Text? {
  if @moves.is_empty() { return none }
  (_, kept) = @outcome()
  dropped = @moves.filter(move => not kept.has(move)).map(move => move.boat).sorted()
  if dropped.is_empty() { return "Moves kept: {kept.size}." }
  names = dropped.map(id => ["skiff", "cutter", "barge"][id])
  "Moves kept: {kept.size}. Not with this card: {names.join(", ")}."
}

// Takes a step both at the keyboard and in the model, and compares the two.
fn Player.take_step(edit self, edit model: TurnModel, step: TurnStep) {
  (game, kept) = model.outcome()
  match step {
    :card(slot) => {
      if model.slot == slot { model.moves.clear() }
      model.slot = slot
      advice = @advice("{slot + 1}")
      expect model.advice() == if advice.contains("Moves kept") { advice } else { none }
    }
    :sail(boat, choice) => {
      squares = game.destinations(boat)
      if squares.is_empty() { return }
      to = squares[choice % squares.size]
      model.moves = model.moves.filter(move => move.boat != boat) + [Move { boat, to }]
      while @app.boat != boat { _ = @press("\t") }
      @sail_to(to)
    }
    :undo => {
      if kept.last() is some(latest) {
        while model.moves.pop() != latest {}
      } else {
        model = TurnModel { start: model.start }
      }

      _ = @checked("u")
    }
    :look_ahead => if @press("f").contains("Forecast") { _ = @press("f2\x1b") }
    :end_turn => if model.slot is not none and game.round() < 16 {
      _ = @press("e\r")
      model = TurnModel { start: @app.game }
    }
  }

  expect @app.game == model.outcome().0
}

test "a turn remembers just the moves that weren't taken back or replaced" (
  seed: u64,
  choices: [u8; 3],
  steps: List<TurnStep>,
) {
  set_time_limit(120s)
  var player = Player.new(seed), model = TurnModel { start: Game.new(seed) }

  // Every boat sails first, so that even a short run has moves to drop.
  player.take_step(edit model, :card(0))
  for boat, choice in choices { player.take_step(edit model, :sail(boat, choice)) }
  for step in steps {
    player.take_step(edit model, step)

    // A move that's wrongly remembered or forgotten shows under some other card.
    for slot in 0..4 {
      if model.slot == slot { continue }
      var app = copy player.app
      app.select_card(slot)
      expect app.game == TurnModel { ..model, slot }.outcome().0
    }
  }
}

test "whatever I do in a turn, u brings back the whole screen that it began with" (
  seed: u64,
  steps: List<TurnStep>,
) {
  set_time_limit(120s)
  var player = Player.new(seed)
  screen = player.press("1e\r")
  var model = TurnModel { start: player.app.game }
  for step in steps.filter(step => step is not :end_turn) { player.take_step(edit model, step) }
  _ = player.press("uuuu")
  expect player.press(shift_tab.repeat(player.app.boat)) == screen
}

test "a move onto a square that another boat left is kept only if that boat's is" {
  (barge, are_kept) = each((place(1, 6), true), (place(1, 2), false))
  var player = Player.new()
  _ = player.press("2{shift_tab}")
  for square in [barge, place(2, 5), place(3, 3)] { player.sail_to(square) }
  expect player.squares() == [place(2, 5), place(3, 3), barge]

  expect sailed(player.checked("3")) == [are_kept, true, are_kept]
  if not are_kept {
    expect player.squares() == [place(3, 8), place(3, 3), place(2, 5)]
  }
}

test "a boat that the new card grounds or strands where it began loses its move, even to stay" {
  var player = Player.new(21)
  _ = player.press("1")
  player.sail_to(place(8, 3))
  expect sailed(player.press("e\r1\r\r\r")) == [true, true, true]

  (key, id, trouble, start) =
    each(("2", 1, "aground", place(3, 2)), ("4", 2, "stranded 2", place(2, 5)))
  expect troubles(player.checked(key))[id] == trouble
  expect player.squares()[id] == start and not player.app.game.boats[id].has_sailed
}

test "the arrows and hjkl both steer, and Enter and Space both sail" {
  var player = Player.new()
  keys = each("1{up}\r", "1k ", "1hjlkk\r")
  expect drawn_on(player.press(keys), place(3, 7), 1) == `\1/`
  expect drawn_on(player.press("u"), place(3, 8), 1) == `\1/`
}

test "each arrow and its letter move the cursor one square that way" {
  (arrow, letter, column, row) =
    each((left, "h", 2, 8), (down, "j", 3, 9), (up, "k", 3, 7), (right, "l", 4, 8))
  var player = Player.new()
  _ = player.press(each(arrow, letter))
  expect player.app.cursor == place(column, row)
}

test "s goes round the selected boat's ★s, and says so if it has none" {
  var player = Player.new(10)
  expect player.press("s").contains("The skiff has no ★ to go to.")
  _ = player.press("4")
  for square in [place(2, 2), place(4, 2), place(2, 2)] {
    expect drawn_on(player.press("s"), square, 0).contains("★") and player.app.cursor == square
  }

  expect player.press("\ts").contains("The cutter has no ★ to go to.")
  expect player.app.cursor == place(3, 2)
}

test "s goes to the next ★ in reading order, wherever the cursor is" {
  var player = Player.new(10)
  _ = player.press("4")
  for from in 0..99 {
    _ = player.press(steering(player.app.cursor, from) + "s")
    is_between = place(2, 2) <= from < place(4, 2)
    expect player.app.cursor == if is_between { place(4, 2) } else { place(2, 2) }
  }
}

test "Backspace takes back a move too" {
  var player = Player.new()
  expect drawn_on(player.press("1k\r\x7f"), place(3, 8), 1) == `\1/`
}

test "Backspace works as ^H, and Shift-Tab as Esc and Tab" {
  var player = Player.new(6)
  expect tide_on(player.checked("1\x08")) == "calm" and player.app.game.slot is none
  expect sidebar(player.checked("1\x1b\t"), 7).starts_with("▸Barge")
  forecast = player.checked("f\x1b\t")
  expect forecast.contains("Forecast") and sidebar(forecast, 6).starts_with("▸Cutter")
  expect player.press("?\x1b\t").contains("Tab turns back to page 1.")
}

test "each form of a key does what its usual form does, at every stage" {
  player = in_each_situation()
  for (form, usual) in [
    ("\x08", "\x7f"),
    ("\x1b\t", shift_tab),
    ("\x1bOA", up),
    ("\x1bOB", down),
    ("\x1bOC", right),
    ("\x1bOD", left),
  ] {
    expect (form, player.outcome_of([form]) == player.outcome_of([usual])) == (form, true)
  }
}

test "Esc and a quick digit close the forecast or the question, and select a card" {
  var player = Player.new(6)
  screen = player.checked("1f\x1b2")
  expect not screen.contains("Forecast") and screen.contains("┃ Breeze ↑  ┃")
  expect player.press("1e\rq").contains("Abandon")
  expect player.checked("\x1b1").contains("┃ Breeze ←  ┃") and not player.app.is_asking_to_quit
}

test "Esc and any key but Tab do the same together as apart, at every stage" {
  set_time_limit(120s)
  player = in_each_situation()
  for key in game_keys().filter(key => key != "\t") {
    expect (key, player.outcome_of(["\x1b{key}"]) == player.outcome_of(["\x1b", key]))
      == (key, true)
  }
}

test "a refusal stays on show until the cursor moves" {
  var player = Player.new()
  expect player.press("\r").contains("Pick a wind card first.")
  expect player.press("k").contains("Your turn. Press 1 to 4")
}

test "Enter ends the turn after the last boat, and the master takes its time" {
  var player = Player.new()
  _ = player.press("3\r\r\r\r")
  expect player.app.is_masters_turn() and player.app.game.wind() is none
  player.wait(card_pause)
  expect player.app.game.wind() is not none
  for _ in 0..60 { player.wait(step_pause) }
  expect player.app.is_players_turn() and player.app.game.round() == 2
  expect player.press("").contains("~~~")
  expect not player.press("1").contains("~~~")
}

test "taking back the card brings back the wake, which is only of the master's latest turn" {
  var player = Player.new(6)
  wake = [(8, 1), (7, 2), (9, 2), (10, 5), (9, 6), (7, 8), (9, 8), (8, 9)].map(
    ((column, row)) => place(column, row)
  )
  expect marked(player.checked("1e\r"), "~~~") == wake
  expect marked(player.checked("1"), "~~~").is_empty()
  expect marked(player.checked("2u"), "~~~") == wake
  expect marked(player.checked("1e"), "~~~").is_empty()
  next = marked(player.checked("\r"), "~~~")
  expect next.size == 12 and wake.filter(square => next.has(square)) == [place(7, 8)]
}

test "the player's keys do nothing in the master's turn, apart from hurrying it" {
  var player = Player.new(), patient = Player.new()
  _ = player.press("3e1uk\teu\r")
  _ = patient.press("3e")
  for _ in 0..60 { patient.wait(card_pause) }
  expect player.app.game == patient.app.game and player.app.is_players_turn()
}

test "no key plays for the master, or takes back what it has done, at any moment of its turn" {
  var player = Player.new()
  _ = player.press("3e")
  while player.app.is_masters_turn() {
    before = copy player.app
    for key in keys_except(["\r", " ", "?", "q", ctrl_c]) {
      _ = player.press(key)
      expect player.app == before
    }

    player.wait(card_pause)
  }
}

test "the selected card is marked in the hand and in the tide" {
  var player = Player.new()
  expect not player.press("").contains("┃")
  screen = player.press("2")
  expect screen.contains("┃ Gale ←←←  ┃") and screen.contains("┏━ 2 ━") and screen.count("┃") == 2
  expect screen.contains("[←←←]") and screen.contains("High in the west")
}

test "the advice says what Enter would do" {
  var player = Player.new()
  expect player.press("1").contains("Depth 2. Enter keeps the skiff here.")
  expect player.press("j").contains("Depth 0. There isn't enough water there.")
  expect player.press("{shift_tab}k")
    .contains("Enter sails the barge here. The master's Gale →→→ would strand it!")
  expect player.press("\re\r").contains("stranded 2")
}

test "a screen of any size can be drawn, and a small one says so" (columns: u8, rows: u8) {
  var player = Player.new()
  player.set_size((Int(columns), Int(rows)))
  screen = player.press("1")
  expect screen.contains("Round 1 of 16") == (columns >= 80 and rows >= 24)
  if columns >= 30 and rows >= 2 {
    expect screen.contains("enlarge") == (columns < 80 or rows < 24)
  }
}

test "keys do nothing while the terminal is too small, then or later" {
  var player = Player.new(7)
  before = player.press("")
  _ = player.resize(60, 20)
  expect player.press("1e\r").contains("Please enlarge the terminal")
  player.wait(5s)
  screen = player.resize(80, 24)
  expect screen.contains("Round 1 of 16") and screen.contains("calm") and not screen.contains("┃")
  expect screen == before
}

test "the master waits while the terminal is too small, and then plays on" {
  var player = Player.new(7)
  before = player.press("1e")
  _ = player.resize(60, 20)
  for _ in 0..50 { player.wait(100ms) }
  expect player.resize(80, 24) == before and before.contains("studies the sky")
  for _ in 0..60 { player.wait(card_pause) }
  expect player.app.is_players_turn() and player.app.game.round() == 2
}

test "on any page and at any stage, nothing changes while the terminal is too small" {
  set_time_limit(120s)
  var player = on_each_page(each(Stage.all))
  for _ in 0..each(0, 1, 3) { player.wait(card_pause) }
  (app, screen) = (copy player.app, player.look().text())

  // The first key and the master's next step are already due when the new size is seen.
  player.set_size(each((79, 24), (80, 23), (200, 5), (0, 0)))
  for key in keys_except(["q", ctrl_c]) {
    player.session.advance(card_pause)
    _ = player.press(key)
    expect (key, player.app == app) == (key, true)
  }

  expect player.resize(80, 24) == screen and player.app == app
}

test "quitting works as usual while the terminal is too small" {
  stage = each(Stage.all)
  var player = at_stage(stage)
  before = copy player.app
  _ = player.resize(60, 20)
  if stage.has_game_to_lose() {
    expect player.press("q").contains("Abandon") and not player.session.has_quit()
    expect not player.press(each("n", "\x1b")).contains("Abandon")
    player.wait(5s)
    expect player.app == before
  }

  _ = player.press(each(if stage.has_game_to_lose() { "qy" } else { "q" }, ctrl_c))
  expect player.session.has_quit()
}

test "? shows the rules, and the game waits behind them" {
  var player = Player.new()
  expect player.press("1e?").contains("the master's gale could strand it.")
  for _ in 0..5 { player.wait(card_pause) }
  expect player.press(each("\r", "?")).contains("studies the sky")
}

test "the page of rules has README.md's numbers" {
  var player = Player.new()
  page = player.press("?")
  expect page.contains(`\1/ Skiff   needs depth 1, has speed 3, earns 2 points`)
  expect page.contains(`\2/ Cutter  needs depth 2, has speed 2, earns 3 points`)
  expect page.contains(`\3/ Barge   needs depth 3, has speed 1, earns 5 points`)
  expect page.contains("in 16 rounds") and page.contains("for 2 turns")
  expect page.contains("in the half that the gale blows away from")
  expect page.contains("~~~ is the wake where the master last sailed.")
}

test "Tab turns to the page about looking ahead, and the rules always open on the first" {
  var player = at_stage(each(Stage.all))
  screen = player.press("")
  first = player.press("?")
  second = player.press(each("\t", shift_tab))
  for words in [
    "Select another card, and this turn's moves are kept, in order, if it",
    "The rest come back with a card that does",
    "own number takes back all of your moves.",
    "f shows a forecast",
    "sail to ○, and deliver at ☆",
    "shows ?",
    "afloat and unstranded, and no more.",
    `"hemmed in": it can reach no square but its own.`,
    "next ★",
    "in order.",
    "Esc with Tab is Shift-Tab.",
  ] {
    expect second.contains(words)
  }

  expect player.press("\t") == first and player.press("\t") == second
  expect player.press(each("\r", " ", "?", "\x1b")) == screen and player.press("?") == first
}

test "the line of keys is whole, in the forecast and out of it" {
  var player = Player.new()
  expect player.press("1").lines()[23]
    == "1-4 card  Tab boat  arrows aim  s ★  f forecast  u undo  e end  ? rules  q quit"
  expect player.press("f").lines()[23]
    == "f master's card  1-4 yours  Tab boat  arrows aim  s ☆  Esc back  ? rules  q quit"
}

test "before a card is played, the one that it will push out of the tide is dim" {
  var player = Player.new()
  _ = player.press("1e\r".repeat(2))
  oldest = player.app.game.played[1].arrows()
  dim = player.look().runs()[1].filter(run => run.style.dim)
  expect dim.size == 1 and dim[0].text.trim() == oldest
  expect player.app.game.played[2..].all(card => card.arrows() != oldest)
  _ = player.press("1")
  expect not player.look().runs()[1].any(run => run.style.dim)
}

test "q asks first if there's a game to lose" {
  var player = Player.new()
  expect player.press("1e\rq").contains("Abandon") and not player.session.has_quit()
  expect not player.press("n").contains("Abandon") and not player.session.has_quit()
  _ = player.press("qy")
  expect player.session.has_quit()
}

test "backing out of quitting returns to the page that it was asked on" {
  var player = on_each_page(each(Stage.all.filter(stage => stage.has_game_to_lose())))
  screen = player.press("")
  before = copy player.app
  expect player.press("q").contains("Abandon")
  expect player.press(each("n", "\x1b")) == screen and player.app == before
}

test "q asks from the moment that the first turn ends, and until the game does" {
  stage = each(Stage.all)
  var player = at_stage(stage)
  is_asked = player.press("q").contains("Abandon")
  expect is_asked == stage.has_game_to_lose() and player.session.has_quit() == not is_asked
}

test "the game ends with a verdict, and n deals another" {
  var player = Player.new(7)
  screen = player.press("1e\r".repeat(16))
  expect screen.contains("The harbor master wins, {player.app.game.score(:master)} to 0.")
  expect screen.contains("--seed 7") and screen.contains("Round 16 of 16")
  expect player.press("n").contains("Round 1 of 16") and player.app.game == App.new(8).game
}

test "the closing box leaves the master's panel clear" {
  var player = Player.new(7)
  screen = player.press("1e\r".repeat(16))
  expect screen.contains("The harbor closes")
  expect screen.contains(" Harbor master ") and screen.contains(" Holds ")
}

test "? shows the rules after the game, and closing them brings the verdict back" {
  var player = Player.new(7)
  verdict = player.press("1e\r".repeat(16))
  page = player.press("?")
  expect page.contains("the master's gale could strand it.") and not page.contains("closes")
  expect player.press(each("\r", " ", "?", "\x1b")) == verdict
  expect player.press("n").contains("Round 1 of 16") and player.app == App.new(8)
}

test "any game ends with the panels and the box whole, on a terminal of any size" (
  seed: u64,
  spare_columns: u8,
  spare_rows: u8,
) {
  var player = Player.new(seed)
  screen = player.checked("1e\r".repeat(16))
  expect screen.count(panels.verdict(player.app.game)) == 2 and screen.contains("--seed {seed} ")

  // A larger terminal only adds a margin.
  larger = player.resize(80 + Int(spare_columns), 24 + Int(spare_rows)).lines()
  for row, line in screen.trim_end().lines() {
    expect larger[spare_rows / 2 + row] == " ".repeat(spare_columns / 2) + line
  }
}

test "? shows the rules at any stage, and closing them goes back to it" {
  var player = at_stage(each(Stage.all))
  screen = player.press("")
  before = copy player.app
  expect player.press("?").contains("the master's gale could strand it.")
  expect player.press("\r") == screen and player.app == before
}

test "the verdict follows the score when the player wins or draws too" {
  var verdicts = Set<Text>(), seed: u64 = 0
  while verdicts.size < 3 {
    var game = Game.new(seed)
    for _ in 0..6 { plans.play_planned_turn(edit game) }
    (mine, theirs) = (game.score(:player), game.score(:master))
    verdict = panels.verdict(game)
    expect (verdict == "You win, {mine} to {theirs}!") == (mine > theirs)
    expect (verdict == "It's a draw, {mine} each.") == (mine == theirs)
    verdicts.add(verdict.first_bytes(3))
    seed += 1
  }
}

test "whatever keys are pressed, the screen is true" (seed: u64, choices: List<u8>) {
  var player = Player.new(seed)
  _ = player.look()
  for choice in choices.first_items(60) {
    inputs: List<Text> = if player.app.is_asking_to_quit {
      ["y", "n", "\x1b", "\t"]
    } else {
      game_keys()
    }

    player.session.send_keys(inputs[choice % inputs.size])
    frame = player.look()
    if player.session.has_quit() { return }
    if player.app.page is :lagoon and not player.app.is_asking_to_quit {
      screen_checks.expect_true_screen(frame, player.app)
    }
  }
}
