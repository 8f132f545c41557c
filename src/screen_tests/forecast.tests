// The forecast that f opens.
import colors { ColorSupport }
import ../fleet { Side }
import ../plans
import ../screen_checks
import ./keyboard { ctrl_c, keys_except, shift_tab, steering }
import ./playing { Player }
import ./reading { drawn_on, marked, place, sidebar, tide_on, troubles }
import ./stages { Stage, at_stage }

test "f shows what each of the master's cards would do, in turn" {
  var player = Player.new(6)
  expect player.press("f").contains("Pick a wind card first.")
  first = player.press("1f")
  expect first.contains("Forecast") and tide_on(first) == "→→ →→→"
  expect sidebar(first, 14).starts_with("Holds [→→→] ↓↓") and first.contains("│ ▒▒▒▒▒▒▒▒▒ │")
  expect sidebar(first, 8) == "In depths 1, 1 and 1"
  expect troubles(first)[..3] == ["", "stranded 2", "stranded 2"]
  for mark in ["·", "●", "★", "○", "☆", "!", "?"] { expect marked(first, mark).is_empty() }

  second = player.press("f")
  expect tide_on(second) == "→→ ↓↓" and sidebar(second, 14).starts_with("Holds →→→ [↓↓]")
  expect troubles(second)[1] == "aground" and sidebar(second, 8).contains(", 1 and")
  expect not second.contains("stranded")
  expect player.press("fff") == first
}

test "1 to 4 add the player's next card to the forecast, and ○ shows where a boat could sail" {
  var player = Player.new(6)
  screen = player.press("1ff4")
  expect tide_on(screen) == "→→ ↓↓ ←←" and screen.contains("┏━ 4 ━") and screen.count("┏") == 1
  expect troubles(screen)[1] == "" and sidebar(screen, 8).contains(", 2 and")
  expect marked(player.press("\t"), "○") == [place(4, 2), place(4, 3)]

  refused = player.press("1")
  expect refused.contains("That card isn't drawn yet.") and tide_on(refused) == "→→ ↓↓ ←←"

  aground = player.press("3")
  expect tide_on(aground) == "→→ ↓↓ →→" and troubles(aground)[1..3] == ["aground", "aground"]
  expect marked(aground, "○").is_empty()

  kept = player.press("f")
  expect tide_on(kept) == "→→ ↑↑ →→" and troubles(kept)[..3] == ["aground", "", "aground"]
  expect sidebar(kept, 8).contains(", 3 and")
  expect tide_on(player.press("3")) == "→→ ↑↑"
}

test "the master's turn has passed once a card is added, and the forecast always opens afresh" {
  var player = Player.new(6)
  answered = player.press("2ffff")
  expect tide_on(answered) == "↑ ↑↑↑" and troubles(answered)[4] == "stranded 2"
  screen = player.press("1")
  expect troubles(screen)[4] == "stranded 1" and not screen.contains("stranded!")
  expect not player.press("?").contains("Round 1 of")
  expect player.press(each("\r", " ", "?", "\x1b")) == screen

  _ = player.press("\x1b")
  afresh = player.press("f")
  expect tide_on(afresh) == "↑ →→→" and not afresh.contains("┃")
}

test "○ and ☆ keep the water's color" {
  var player = Player { ..Player.new(6), palette: each(ColorSupport.ansi16, ColorSupport.ansi256) }
  _ = player.press("1" + steering(place(3, 8), place(8, 3)) + "\rff2")
  of_cutter = player.look()
  _ = player.press(shift_tab)
  of_skiff = player.look()
  outlined = marked(of_skiff.text(), "○") + marked(of_skiff.text(), "☆")
  expect outlined.any(square => drawn_on(of_cutter.text(), square, 0) == "   ")
  (with_marks, without) =
    (screen_checks.styles_of_squares(of_skiff), screen_checks.styles_of_squares(of_cutter))
  for square in outlined { expect with_marks[square] == without[square] }
}

test "☆ shows where a boat could deliver next turn, and s goes there" {
  var player = Player.new(6)
  before = player.press("1" + steering(place(3, 8), place(8, 3)) + "\r")
  expect player.app.boat == 1
  expect player.press("fs").contains("The cutter has no ☆ to go to.")

  screen = player.press("f2{shift_tab}")
  expect tide_on(screen) == "→→ ↓↓ ↑" and marked(screen, "☆") == [place(10, 4), place(11, 4)]
  aimed = player.press("s")
  expect player.app.cursor == place(10, 4) and aimed.contains("could deliver here for 2 points.")
  expect player.press("e") == aimed and player.press("u") == aimed

  expect player.press("\r") == before
  expect player.app.boat == 1 and not player.app.game.boats[1].has_sailed
  expect drawn_on(player.press("u"), place(3, 8), 1) == `\1/`
}

test "trying every pair of cards in every round shows true screens, and changes nothing" {
  set_time_limit(120s)
  seed = u64(each(0..3))
  var curious = Player.new(seed), plain = Player.new(seed)
  while not plain.app.game.is_over() {
    plans.make_planned_moves(edit curious.app)
    plans.make_planned_moves(edit plain.app)
    if plain.app.game.round() < 16 {
      for _ in 0..4 {
        for keys in ["f", "1\t", "2\ts", "3\t", "4\tl"] { _ = curious.checked(keys) }
      }

      expect curious.app.forecast is not none
      _ = curious.press("\x1b")
    }

    expect curious.press("e\r") == plain.press("e\r") and curious.app == plain.app
  }
}

test "two deals that differ only in their piles have the same forecasts" {
  (seed, twin_seed) = each((1975, 61626), (48018, 93936))
  var player = Player.new(u64(seed)), twin = Player.new(u64(twin_seed))
  card = "{each(1..=4)}"
  expect player.press(card) == twin.press(card)
  for _ in 0..4 {
    for keys in ["f", "1\t", "2\t", "3\t", "4\t"] { expect player.press(keys) == twin.press(keys) }
  }

  _ = player.press("\re\r")
  _ = twin.press("\re\r")
  expect Side.all.any(side => player.app.game.hand(side) != twin.app.game.hand(side))
}

test "Esc, Enter and Space close the forecast, and leave all as it was" {
  var player = at_stage(each(Stage.all.filter(stage => stage.can_open_forecast())), seed: 6)
  screen = player.press("")
  before = copy player.app
  for keys in ["f", "f", "4", "\t", "l", "k", shift_tab, "s", "1"] { _ = player.checked(keys) }
  expect player.press(each("\x1b", "\r", " ")) == screen and player.app == before
}

test "no other key does anything in the forecast" {
  var player = Player.new(6)
  _ = player.press("1k\rff")
  before = copy player.app
  listening = "1234fhjkls?q\t\r \x1b{ctrl_c}"
  for key in keys_except([]).filter(key => key.size == 1 and not listening.contains(key)) {
    _ = player.press(key)
    expect (key, player.app == before) == (key, true)
  }
}

test "round 15 has a forecast, which waits behind a small terminal and q, and round 16 has none" {
  var player = Player.new(u64(each(0..3)))
  _ = player.press("1e\r".repeat(14) + "1")
  tide = player.app.game.played.last_items(2).map(card => card.arrows())
  screen = player.press("f")
  expect tide_on(screen) == "{tide.join(" ")} {player.app.game.hand(:master)[0].arrows()}"

  _ = player.resize(60, 20)
  _ = player.press("f2\x1b")
  expect player.resize(80, 24) == screen
  expect player.press("q").contains("Abandon") and player.press("n") == screen

  last = player.press("\re\r" + each("", "1") + "f")
  expect last.contains("You have no next turn.") and not last.contains("Forecast")
  expect last.contains("Round 16 of") and marked(last, "?").is_empty()
  for row in 5..8 { expect not sidebar(last, row).contains("?") }
}

test "f does nothing once the game is over" {
  var player = Player.new()
  screen = player.press("1e\r".repeat(16))
  expect player.press("f") == screen
}
