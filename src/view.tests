import extra/tui { Color, Frame }
import ./chart { Square }
import ./game { Game }
import ./master { Move }
import ./plans
import ./screen_checks
import ./screen_tests/keyboard {
  ctrl_c, down, game_keys, keys_except, left, right, shift_tab, steering, up,
}
import ./screen_tests/playing { Player }
import ./screen_tests/reading { drawn_on, marked, place, sailed, sidebar, tide_on, tops, troubles }
import ./screen_tests/stages { Stage, at_stage, in_each_situation, on_each_page }

test "the screen shows the lagoon, with each side's boats" {
  var player = Player.new()
  screen = player.press("")
  expect screen.contains(`\3/   3    2    1    2    1    2    3   <3>`)
  expect drawn_on(screen, place(3, 8), 1) == `\1/`
}

test "the sidebar gives the depth under each boat" {
  var player = Player.new(6)
  screen = player.press("1")
  expect sidebar(screen, 8) == "In depths 3, 3 and 3"
  expect sidebar(screen, 13) == "In depths 5, 5 and 7"
  expect sidebar(player.press("k\r"), 8) == "In depths 1, 3 and 3"
}

test "the depths and the highlights are those of the card that's selected" {
  var player = Player.new(u64(each(0..3)))
  for slot in [0, 1, 2, 3, 0] {
    _ = player.press("{slot + 1}")
    expect player.app.game.played == [player.app.game.hand(:player)[slot]]
    for _ in 0..3 { _ = player.checked("\t") }
  }
}

// Random keys seldom deliver anything, so here the player takes the master's advice.
test "the screen is true at every step of a close game" {
  set_time_limit(120s)
  var player = Player.new(u64(each(0..3)))
  while not player.app.game.is_over() {
    plan = master.plan_turn(player.app.game)
    _ = player.checked("")
    for slot in [0, 1, 2, 3, plan.slot] { _ = player.checked("{slot + 1}\t") }
    for move in plan.moves {
      while player.app.boat != move.boat { _ = player.checked("\t") }
      _ = player.checked(steering(player.app.cursor, move.to))
      _ = player.checked("\r")
      expect player.app.game.boats[move.boat].square == move.to
    }

    _ = player.press("\r")
    while player.app.is_masters_turn() {
      _ = player.checked("")
      player.wait(card_pause)
    }
  }

  _ = player.checked("")
  expect player.app.game.score(:player) > 0 and player.app.game.score(:master) > 0
}

// Returns what a terminal with 16 colors makes of a frame.
fn in_16_colors(frame: Frame) -> Frame {
  var display = tui.Display.new(tui.Modes { palette: :ansi16 }), pane = tui.Pane.new(80, 24, 0)
  _ = pane.push(display.draw(frame).bytes)
  pane.frame(0)
}

test "with 16 colors every depth is legible, and no two kinds of square share a hue" {
  var kinds = Map<Color, Text>(), depths = Set<(Text, Int)>()
  var player = Player { ..Player.new(u64(each(0..3))), palette: :ansi16 }
  while not player.app.game.is_over() {
    // A forecast's ○ and ☆ count as water.
    for keys in ["", "1", "2\t", "3\t", "4\t", "f", "1", "f\t"] {
      _ = player.press(keys)
      (game, destinations) = (player.app.shown_game(), player.app.highlights())
      for square, (ink, background) in screen_checks.hues_of_squares(in_16_colors(player.look())) {
        if game.boats.any(boat => boat.square == square) { continue }
        depth = game.depth(square)
        kind = if chart.pier_at(square) is not none
            or chart.seabed(square) is not none and depth == 0 {
          "pier or mud"
        } else if depth == 0 {
          "land"
        } else if destinations.has(square) {
          "destination"
        } else {
          "water"
        }

        expect kinds.get_or_insert(background, kind) == kind
        if depth > 0 {
          is_light = background is :green | :yellow | :cyan | :white
          expect (kind, depth, ink) == (kind, depth, if is_light { :black } else { :white })
          depths.add((kind, depth))
        }
      }
    }

    _ = player.press("\x1b")
    _ = player.press("u")
    player.play_round_well()
  }

  for depth in 1..=6 {
    expect depths.has_all(Set.of([("water", depth), ("destination", depth)]))
  }
}

test "a refusal stays on show until the cursor moves" {
  var player = Player.new()
  expect player.press("\r").contains("Pick a wind card first.")
  expect player.press("k").contains("Your turn. Press 1 to 4")
}

test "Enter ends the turn after the last boat, and the master takes its time" {
  var player = Player.new()
  _ = player.press("3\r\r\r\r")
  expect player.app.is_masters_turn() and player.app.game.wind() is none
  player.wait(card_pause)
  expect player.app.game.wind() is not none
  for _ in 0..60 { player.wait(step_pause) }
  expect player.app.is_players_turn() and player.app.game.round() == 2
  expect player.press("").contains("~~~")
  expect not player.press("1").contains("~~~")
}

test "taking back the card brings back the wake, which is only of the master's latest turn" {
  var player = Player.new(6)
  wake = [(8, 1), (7, 2), (9, 2), (10, 5), (9, 6), (7, 8), (9, 8), (8, 9)].map(
    ((column, row)) => place(column, row)
  )
  expect marked(player.checked("1e\r"), "~~~") == wake
  expect marked(player.checked("1"), "~~~").is_empty()
  expect marked(player.checked("2u"), "~~~") == wake
  expect marked(player.checked("1e"), "~~~").is_empty()
  next = marked(player.checked("\r"), "~~~")
  expect next.size == 12 and wake.filter(square => next.has(square)) == [place(7, 8)]
}

test "the player's keys do nothing in the master's turn, apart from hurrying it" {
  var player = Player.new(), patient = Player.new()
  _ = player.press("3e1uk\teu\r")
  _ = patient.press("3e")
  for _ in 0..60 { patient.wait(card_pause) }
  expect player.app.game == patient.app.game and player.app.is_players_turn()
}

test "no key plays for the master, or takes back what it has done, at any moment of its turn" {
  var player = Player.new()
  _ = player.press("3e")
  while player.app.is_masters_turn() {
    before = copy player.app
    for key in keys_except(["\r", " ", "?", "q", ctrl_c]) {
      _ = player.press(key)
      expect player.app == before
    }

    player.wait(card_pause)
  }
}

test "the selected card is marked in the hand and in the tide" {
  var player = Player.new()
  expect not player.press("").contains("┃")
  screen = player.press("2")
  expect screen.contains("┃ Gale ←←←  ┃") and screen.contains("┏━ 2 ━") and screen.count("┃") == 2
  expect screen.contains("[←←←]") and screen.contains("High in the west")
}

test "the advice says what Enter would do" {
  var player = Player.new()
  expect player.press("1").contains("Depth 2. Enter keeps the skiff here.")
  expect player.press("j").contains("Depth 0. There isn't enough water there.")
  expect player.press("{shift_tab}k")
    .contains("Enter sails the barge here. The master's Gale →→→ would strand it!")
  expect player.press("\re\r").contains("stranded 2")
}

test "a screen of any size can be drawn, and a small one says so" (columns: u8, rows: u8) {
  var player = Player.new()
  player.set_size((Int(columns), Int(rows)))
  screen = player.press("1")
  expect screen.contains("Round 1 of 16") == (columns >= 80 and rows >= 24)
  if columns >= 30 and rows >= 2 {
    expect screen.contains("enlarge") == (columns < 80 or rows < 24)
  }
}

test "keys do nothing while the terminal is too small, then or later" {
  var player = Player.new(7)
  before = player.press("")
  _ = player.resize(60, 20)
  expect player.press("1e\r").contains("Please enlarge the terminal")
  player.wait(5s)
  screen = player.resize(80, 24)
  expect screen.contains("Round 1 of 16") and screen.contains("calm") and not screen.contains("┃")
  expect screen == before
}

test "the master waits while the terminal is too small, and then plays on" {
  var player = Player.new(7)
  before = player.press("1e")
  _ = player.resize(60, 20)
  for _ in 0..50 { player.wait(100ms) }
  expect player.resize(80, 24) == before and before.contains("studies the sky")
  for _ in 0..60 { player.wait(card_pause) }
  expect player.app.is_players_turn() and player.app.game.round() == 2
}

test "on any page and at any stage, nothing changes while the terminal is too small" {
  set_time_limit(120s)
  var player = on_each_page(each(Stage.all))
  for _ in 0..each(0, 1, 3) { player.wait(card_pause) }
  (app, screen) = (copy player.app, player.look().text())

  // The first key and the master's next step are already due when the new size is seen.
  player.set_size(each((79, 24), (80, 23), (200, 5), (0, 0)))
  for key in keys_except(["q", ctrl_c]) {
    player.session.advance(card_pause)
    _ = player.press(key)
    expect (key, player.app == app) == (key, true)
  }

  expect player.resize(80, 24) == screen and player.app == app
}

test "quitting works as usual while the terminal is too small" {
  stage = each(Stage.all)
  var player = at_stage(stage)
  before = copy player.app
  _ = player.resize(60, 20)
  if stage.has_game_to_lose() {
    expect player.press("q").contains("Abandon") and not player.session.has_quit()
    expect not player.press(each("n", "\x1b")).contains("Abandon")
    player.wait(5s)
    expect player.app == before
  }

  _ = player.press(each(if stage.has_game_to_lose() { "qy" } else { "q" }, ctrl_c))
  expect player.session.has_quit()
}

test "? shows the rules, and the game waits behind them" {
  var player = Player.new()
  expect player.press("1e?").contains("the master's gale could strand it.")
  for _ in 0..5 { player.wait(card_pause) }
  expect player.press(each("\r", "?")).contains("studies the sky")
}

test "the page of rules has README.md's numbers" {
  var player = Player.new()
  page = player.press("?")
  expect page.contains(`\1/ Skiff   needs depth 1, has speed 3, earns 2 points`)
  expect page.contains(`\2/ Cutter  needs depth 2, has speed 2, earns 3 points`)
  expect page.contains(`\3/ Barge   needs depth 3, has speed 1, earns 5 points`)
  expect page.contains("in 16 rounds") and page.contains("for 2 turns")
  expect page.contains("in the half that the gale blows away from")
  expect page.contains("~~~ is the wake where the master last sailed.")
}

test "Tab turns to the page about looking ahead, and the rules always open on the first" {
  var player = at_stage(each(Stage.all))
  screen = player.press("")
  first = player.press("?")
  second = player.press(each("\t", shift_tab))
  for words in [
    "Select another card, and this turn's moves are kept, in order, if it",
    "The rest come back with a card that does",
    "own number takes back all of your moves.",
    "f shows a forecast",
    "sail to ○, and deliver at ☆",
    "shows ?",
    "afloat and unstranded, and no more.",
    `"hemmed in": it can reach no square but its own.`,
    "next ★",
    "in order.",
    "Esc with Tab is Shift-Tab.",
  ] {
    expect second.contains(words)
  }

  expect player.press("\t") == first and player.press("\t") == second
  expect player.press(each("\r", " ", "?", "\x1b")) == screen and player.press("?") == first
}

test "the line of keys is whole, in the forecast and out of it" {
  var player = Player.new()
  expect player.press("1").lines()[23]
    == "1-4 card  Tab boat  arrows aim  s ★  f forecast  u undo  e end  ? rules  q quit"
  expect player.press("f").lines()[23]
    == "f master's card  1-4 yours  Tab boat  arrows aim  s ☆  Esc back  ? rules  q quit"
}

test "before a card is played, the one that it will push out of the tide is dim" {
  var player = Player.new()
  _ = player.press("1e\r".repeat(2))
  oldest = player.app.game.played[1].arrows()
  dim = player.look().runs()[1].filter(run => run.style.dim)
  expect dim.size == 1 and dim[0].text.trim() == oldest
  expect player.app.game.played[2..].all(card => card.arrows() != oldest)
  _ = player.press("1")
  expect not player.look().runs()[1].any(run => run.style.dim)
}

test "q asks first if there's a game to lose" {
  var player = Player.new()
  expect player.press("1e\rq").contains("Abandon") and not player.session.has_quit()
  expect not player.press("n").contains("Abandon") and not player.session.has_quit()
  _ = player.press("qy")
  expect player.session.has_quit()
}

test "backing out of quitting returns to the page that it was asked on" {
  var player = on_each_page(each(Stage.all.filter(stage => stage.has_game_to_lose())))
  screen = player.press("")
  before = copy player.app
  expect player.press("q").contains("Abandon")
  expect player.press(each("n", "\x1b")) == screen and player.app == before
}

test "q asks from the moment that the first turn ends, and until the game does" {
  stage = each(Stage.all)
  var player = at_stage(stage)
  is_asked = player.press("q").contains("Abandon")
  expect is_asked == stage.has_game_to_lose() and player.session.has_quit() == not is_asked
}

test "the game ends with a verdict, and n deals another" {
  var player = Player.new(7)
  screen = player.press("1e\r".repeat(16))
  expect screen.contains("The harbor master wins, {player.app.game.score(:master)} to 0.")
  expect screen.contains("--seed 7") and screen.contains("Round 16 of 16")
  expect player.press("n").contains("Round 1 of 16") and player.app.game == App.new(8).game
}

test "the closing box leaves the master's panel clear" {
  var player = Player.new(7)
  screen = player.press("1e\r".repeat(16))
  expect screen.contains("The harbor closes")
  expect screen.contains(" Harbor master ") and screen.contains(" Holds ")
}

test "? shows the rules after the game, and closing them brings the verdict back" {
  var player = Player.new(7)
  verdict = player.press("1e\r".repeat(16))
  page = player.press("?")
  expect page.contains("the master's gale could strand it.") and not page.contains("closes")
  expect player.press(each("\r", " ", "?", "\x1b")) == verdict
  expect player.press("n").contains("Round 1 of 16") and player.app == App.new(8)
}

test "any game ends with the panels and the box whole, on a terminal of any size" (
  seed: u64,
  spare_columns: u8,
  spare_rows: u8,
) {
  var player = Player.new(seed)
  screen = player.checked("1e\r".repeat(16))
  expect screen.count(panels.verdict(player.app.game)) == 2 and screen.contains("--seed {seed} ")

  // A larger terminal only adds a margin.
  larger = player.resize(80 + Int(spare_columns), 24 + Int(spare_rows)).lines()
  for row, line in screen.trim_end().lines() {
    expect larger[spare_rows / 2 + row] == " ".repeat(spare_columns / 2) + line
  }
}

test "? shows the rules at any stage, and closing them goes back to it" {
  var player = at_stage(each(Stage.all))
  screen = player.press("")
  before = copy player.app
  expect player.press("?").contains("the master's gale could strand it.")
  expect player.press("\r") == screen and player.app == before
}

test "the verdict follows the score when the player wins or draws too" {
  var verdicts = Set<Text>(), seed: u64 = 0
  while verdicts.size < 3 {
    var game = Game.new(seed)
    for _ in 0..6 { plans.play_planned_turn(edit game) }
    (mine, theirs) = (game.score(:player), game.score(:master))
    verdict = panels.verdict(game)
    expect (verdict == "You win, {mine} to {theirs}!") == (mine > theirs)
    expect (verdict == "It's a draw, {mine} each.") == (mine == theirs)
    verdicts.add(verdict.first_bytes(3))
    seed += 1
  }
}

test "whatever keys are pressed, the screen is true" (seed: u64, choices: List<u8>) {
  var player = Player.new(seed)
  _ = player.look()
  for choice in choices.first_items(60) {
    inputs: List<Text> = if player.app.is_asking_to_quit {
      ["y", "n", "\x1b", "\t"]
    } else {
      game_keys()
    }

    player.session.send_keys(inputs[choice % inputs.size])
    frame = player.look()
    if player.session.has_quit() { return }
    if player.app.page is :lagoon and not player.app.is_asking_to_quit {
      screen_checks.expect_true_screen(frame, player.app)
    }
  }
}
