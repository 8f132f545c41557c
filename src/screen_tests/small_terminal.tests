// The game pauses while the terminal is too small.
import ../view { card_pause }
import ./keyboard { ctrl_c, keys_except }
import ./playing { Player }
import ./stages { Stage, at_stage, on_each_page }

test "a screen of any size can be drawn, and a small one says so" (columns: u8, rows: u8) {
  var player = Player.new()
  player.set_size((Int(columns), Int(rows)))
  screen = player.press("1")
  expect screen.contains("Round 1 of 16") == (columns >= 80 and rows >= 24)
  if columns >= 30 and rows >= 2 {
    expect screen.contains("enlarge") == (columns < 80 or rows < 24)
  }
}

test "keys do nothing while the terminal is too small, then or later" {
  var player = Player.new(7)
  before = player.press("")
  _ = player.resize(60, 20)
  expect player.press("1e\r").contains("Please enlarge the terminal")
  player.wait(5s)
  screen = player.resize(80, 24)
  expect screen.contains("Round 1 of 16") and screen.contains("calm") and not screen.contains("┃")
  expect screen == before
}

test "the master waits while the terminal is too small, and then plays on" {
  var player = Player.new(7)
  before = player.press("1e")
  _ = player.resize(60, 20)
  for _ in 0..50 { player.wait(100ms) }
  expect player.resize(80, 24) == before and before.contains("studies the sky")
  for _ in 0..60 { player.wait(card_pause) }
  expect player.app.is_players_turn() and player.app.game.round() == 2
}

test "on any page and at any stage, nothing changes while the terminal is too small" {
  set_time_limit(120s)
  var player = on_each_page(each(Stage.all))
  for _ in 0..each(0, 1, 3) { player.wait(card_pause) }
  (app, screen) = (copy player.app, player.look().text())

  // The first key and the master's next step are already due when the new size is seen.
  player.set_size(each((79, 24), (80, 23), (200, 5), (0, 0)))
  for key in keys_except(["q", ctrl_c]) {
    player.session.advance(card_pause)
    _ = player.press(key)
    expect (key, player.app == app) == (key, true)
  }

  expect player.resize(80, 24) == screen and player.app == app
}

test "quitting works as usual while the terminal is too small" {
  stage = each(Stage.all)
  var player = at_stage(stage)
  before = copy player.app
  _ = player.resize(60, 20)
  if stage.has_game_to_lose() {
    expect player.press("q").contains("Abandon") and not player.session.has_quit()
    expect not player.press(each("n", "\x1b")).contains("Abandon")
    player.wait(5s)
    expect player.app == before
  }

  _ = player.press(each(if stage.has_game_to_lose() { "qy" } else { "q" }, ctrl_c))
  expect player.session.has_quit()
}
