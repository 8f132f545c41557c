// Quitting, and the end of a game.
import ../app { App }
import ../game { Game }
import ../panels
import ../plans
import ./playing { Player }
import ./stages { Stage, at_stage, on_each_page }

test "q asks first if there's a game to lose" {
  var player = Player.new()
  expect player.press("1e\rq").contains("Abandon") and not player.session.has_quit()
  expect not player.press("n").contains("Abandon") and not player.session.has_quit()
  _ = player.press("qy")
  expect player.session.has_quit()
}

test "backing out of quitting returns to the page that it was asked on" {
  var player = on_each_page(each(Stage.all.filter(stage => stage.has_game_to_lose())))
  screen = player.press("")
  before = copy player.app
  expect player.press("q").contains("Abandon")
  expect player.press(each("n", "\x1b")) == screen and player.app == before
}

test "q asks from the moment that the first turn ends, and until the game does" {
  stage = each(Stage.all)
  var player = at_stage(stage)
  is_asked = player.press("q").contains("Abandon")
  expect is_asked == stage.has_game_to_lose() and player.session.has_quit() == not is_asked
}

test "the game ends with a verdict, and n deals another" {
  var player = Player.new(7)
  screen = player.press("1e\r".repeat(16))
  expect screen.contains("The harbor master wins, {player.app.game.score(:master)} to 0.")
  expect screen.contains("--seed 7") and screen.contains("Round 16 of 16")
  expect player.press("n").contains("Round 1 of 16") and player.app.game == App.new(8).game
}

test "the closing box leaves the master's panel clear" {
  var player = Player.new(7)
  screen = player.press("1e\r".repeat(16))
  expect screen.contains("The harbor closes")
  expect screen.contains(" Harbor master ") and screen.contains(" Holds ")
}

test "any game ends with the panels and the box whole, on a terminal of any size" (
  seed: u64,
  spare_columns: u8,
  spare_rows: u8,
) {
  var player = Player.new(seed)
  screen = player.checked("1e\r".repeat(16))
  expect screen.count(panels.verdict(player.app.game)) == 2 and screen.contains("--seed {seed} ")

  // A larger terminal only adds a margin.
  larger = player.resize(80 + Int(spare_columns), 24 + Int(spare_rows)).lines()
  for row, line in screen.trim_end().lines() {
    expect larger[spare_rows / 2 + row] == " ".repeat(spare_columns / 2) + line
  }
}

test "the verdict follows the score when the player wins or draws too" {
  var verdicts = Set<Text>(), seed: u64 = 0
  while verdicts.size < 3 {
    var game = Game.new(seed)
    for _ in 0..6 { plans.play_planned_turn(edit game) }
    (mine, theirs) = (game.score(:player), game.score(:master))
    verdict = panels.verdict(game)
    expect (verdict == "You win, {mine} to {theirs}!") == (mine > theirs)
    expect (verdict == "It's a draw, {mine} each.") == (mine == theirs)
    verdicts.add(verdict.first_bytes(3))
    seed += 1
  }
}

test "the closing box has room for the largest seed, and n then deals seed 0" {
  var player = Player.new(18446744073709551615)
  screen = player.checked("1e\r".repeat(16))
  for line in ["The harbor master wins, 44 to 0.", "with --seed 18446744073709551615"] {
    expect screen.contains("│ {line.pad_end(38)} │")
  }

  var fresh = Player.new(0)
  expect player.checked("n") == fresh.press("")
  expect player.app.game.hand(:player).map(card => card.arrows()) == ["↑↑", "←←←", "←", "↓↓"]
}

test "the master wins by known scores against a player who never sails" {
  (seed, score) = each((1, 42), (2, 36), (3, 45), (4, 51), (5, 44))
  var player = Player.new(u64(seed))
  expect player.checked("1e ".repeat(16)).contains("The harbor master wins, {score} to 0.")
}
