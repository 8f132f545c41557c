// The chart and the panels around it, and that they're true of the game throughout.
import extra/tui { Color, Frame }
import ../chart
import ../master
import ../screen_checks
import ../view { card_pause }
import ./keyboard { game_keys, shift_tab, steering }
import ./playing { Player }
import ./reading { drawn_on, marked, place, sidebar }

// Returns what a terminal with 16 colors makes of a frame.
fn in_16_colors(frame: Frame) -> Frame {
  var display = tui.Display.new(tui.Modes { palette: :ansi16 }), pane = tui.Pane.new(80, 24, 0)
  _ = pane.push(display.draw(frame).bytes)
  pane.frame(0)
}

test "the screen shows the lagoon, with each side's boats" {
  var player = Player.new()
  screen = player.press("")
  expect screen.contains(`\3/   3    2    1    2    1    2    3   <3>`)
  expect drawn_on(screen, place(3, 8), 1) == `\1/`
}

test "the depths and the highlights are those of the card that's selected" {
  var player = Player.new(u64(each(0..3)))
  for slot in [0, 1, 2, 3, 0] {
    _ = player.press("{slot + 1}")
    expect player.app.game.played == [player.app.game.hand(:player)[slot]]
    for _ in 0..3 { _ = player.checked("\t") }
  }
}

test "with 16 colors every depth is legible, and no two kinds of square share a hue" {
  var kinds = Map<Color, Text>(), depths = Set<(Text, Int)>()
  var player = Player { ..Player.new(u64(each(0..3))), palette: :ansi16 }
  while not player.app.game.is_over() {
    // A forecast's ○ and ☆ count as water.
    for keys in ["", "1", "2\t", "3\t", "4\t", "f", "1", "f\t"] {
      _ = player.press(keys)
      (scene, destinations) = (player.app.scene(), player.app.highlights())
      for square, (ink, background) in screen_checks.hues_of_squares(in_16_colors(player.look())) {
        if [0, 1, 2, 3, 4, 5].any(id => scene.boat(id).square == square) { continue }
        depth = scene.depth(square)
        kind = if chart.pier_at(square) is not none
            or chart.seabed(square) is not none and depth == 0 {
          "pier or mud"
        } else if depth == 0 {
          "land"
        } else if destinations.has(square) {
          "destination"
        } else {
          "water"
        }

        expect kinds.get_or_insert(background, kind) == kind
        if depth > 0 {
          is_light = background is :green | :yellow | :cyan | :white
          expect (kind, depth, ink) == (kind, depth, if is_light { :black } else { :white })
          depths.add((kind, depth))
        }
      }
    }

    _ = player.press("\x1b")
    _ = player.press("u")
    player.play_round_well()
  }

  for depth in 1..=6 {
    expect depths.has_all(Set.of([("water", depth), ("destination", depth)]))
  }
}

test "the sidebar gives the depth under each boat" {
  var player = Player.new(6)
  screen = player.press("1")
  expect sidebar(screen, 8) == "In depths 3, 3 and 3"
  expect sidebar(screen, 13) == "In depths 5, 5 and 7"
  expect sidebar(player.press("k\r"), 8) == "In depths 1, 3 and 3"
}

test "the selected card is marked in the hand and in the tide" {
  var player = Player.new()
  expect not player.press("").contains("┃")
  screen = player.press("2")
  expect screen.contains("┃ Gale ←←←  ┃") and screen.contains("┏━ 2 ━") and screen.count("┃") == 2
  expect screen.contains("[←←←]") and screen.contains("High in the west")
}

test "before a card is played, the one that it will push out of the tide is dim" {
  var player = Player.new()
  _ = player.press("1e\r".repeat(2))
  oldest = player.app.game.played[1].arrows()
  dim = player.look().runs()[1].filter(run => run.style.dim)
  expect dim.size == 1 and dim[0].text.trim() == oldest
  expect player.app.game.played[2..].all(card => card.arrows() != oldest)
  _ = player.press("1")
  expect not player.look().runs()[1].any(run => run.style.dim)
}

test "the advice says what Enter would do" {
  var player = Player.new()
  expect player.press("1").contains("Depth 2. Enter keeps the skiff here.")
  expect player.press("j").contains("Depth 0. There isn't enough water there.")
  expect player.press("{shift_tab}k")
    .contains("Enter sails the barge here. The master's Gale →→→ would strand it!")
  expect player.press("\re\r").contains("stranded 2")
}

test "a refusal stays on show until the cursor moves" {
  var player = Player.new()
  expect player.press("\r").contains("Pick a wind card first.")
  expect player.press("k").contains("Your turn. Press 1 to 4")
}

test "the line of keys is whole, in the forecast and out of it" {
  var player = Player.new()
  expect player.press("1").lines()[23]
    == "1-4 card  Tab boat  arrows aim  s ★  f forecast  u undo  e end  ? rules  q quit"
  expect player.press("f").lines()[23]
    == "f master's card  1-4 yours  Tab boat  arrows aim  s ☆  Esc back  ? rules  q quit"
}

// Random keys seldom deliver anything, so here the player takes the master's advice.
test "the screen is true at every step of a close game" {
  set_time_limit(120s)
  var player = Player.new(u64(each(0..3)))
  while not player.app.game.is_over() {
    plan = master.plan_turn(player.app.game)
    _ = player.checked("")
    for slot in [0, 1, 2, 3, plan.slot] { _ = player.checked("{slot + 1}\t") }
    for move in plan.moves {
      while player.app.boat != move.boat { _ = player.checked("\t") }
      _ = player.checked(steering(player.app.cursor, move.to))
      _ = player.checked("\r")
      expect player.app.game.boats[move.boat].square == move.to
    }

    _ = player.press("\r")
    while player.app.is_masters_turn() {
      _ = player.checked("")
      player.wait(card_pause)
    }
  }

  _ = player.checked("")
  expect player.app.game.score(:player) > 0 and player.app.game.score(:master) > 0
}

test "whatever keys are pressed, the screen is true" (seed: u64, choices: List<u8>) {
  var player = Player.new(seed)
  _ = player.look()
  for choice in choices.first_items(60) {
    inputs: List<Text> = if player.app.is_asking_to_quit {
      ["y", "n", "\x1b", "\t"]
    } else {
      game_keys()
    }

    player.session.send_keys(inputs[choice % inputs.size])
    frame = player.look()
    if player.session.has_quit() { return }
    if player.app.page is :lagoon and not player.app.is_asking_to_quit {
      screen_checks.expect_true_screen(frame, player.app)
    }
  }
}

test "README.md's first turn runs as shown" {
  var player = Player.new(10)
  expect sidebar(player.checked(""), 5) == "▸Skiff to A"
  gale = player.checked("4")
  expect gale.contains("┃ Gale ↑↑↑  ┃") and marked(gale, "★") == [place(2, 2), place(4, 2)]
  expect player.advice("s") == "Depth 5. Enter delivers for 2 points."

  delivered = player.checked("\r")
  expect delivered.contains("Your skiff +2 at A") and sidebar(delivered, 5) == "Skiff to D sailed"
  expect sidebar(delivered, 6).starts_with("▸Cutter")

  next = player.checked("e\r")
  expect next.contains("Master plays Wind ←←") and next.contains("Round 2 of")
  expect (sidebar(next, 4), sidebar(next, 9)) == ("You 2", "Harbor master 0")
}
