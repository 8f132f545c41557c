// The keys that aim and sail, and the forms in which a terminal can send a key.
import ./keyboard { ctrl_c, down, game_keys, left, right, shift_tab, steering, up }
import ./playing { Player }
import ./reading { drawn_on, place, sidebar, tide_on }
import ./stages { in_each_situation }

test "the arrows and hjkl both steer, and Enter and Space both sail" {
  var player = Player.new()
  keys = each("1{up}\r", "1k ", "1hjlkk\r")
  expect drawn_on(player.press(keys), place(3, 7), 1) == `\1/`
  expect drawn_on(player.press("u"), place(3, 8), 1) == `\1/`
}

test "each arrow and its letter move the cursor one square that way" {
  (arrow, letter, column, row) =
    each((left, "h", 2, 8), (down, "j", 3, 9), (up, "k", 3, 7), (right, "l", 4, 8))
  var player = Player.new()
  _ = player.press(each(arrow, letter))
  expect player.app.cursor == place(column, row)
}

test "s goes round the selected boat's ★s, and says so if it has none" {
  var player = Player.new(10)
  expect player.press("s").contains("The skiff has no ★ to go to.")
  _ = player.press("4")
  for square in [place(2, 2), place(4, 2), place(2, 2)] {
    expect drawn_on(player.press("s"), square, 0).contains("★") and player.app.cursor == square
  }

  expect player.press("\ts").contains("The cutter has no ★ to go to.")
  expect player.app.cursor == place(3, 2)
}

test "s goes to the next ★ in reading order, wherever the cursor is" {
  var player = Player.new(10)
  _ = player.press("4")
  for from in 0..99 {
    _ = player.press(steering(player.app.cursor, from) + "s")
    is_between = place(2, 2) <= from < place(4, 2)
    expect player.app.cursor == if is_between { place(4, 2) } else { place(2, 2) }
  }
}

test "Backspace takes back a move too" {
  var player = Player.new()
  expect drawn_on(player.press("1k\r\x7f"), place(3, 8), 1) == `\1/`
}

test "Backspace works as ^H, and Shift-Tab as Esc and Tab" {
  var player = Player.new(6)
  expect tide_on(player.checked("1\x08")) == "calm" and player.app.game.slot is none
  expect sidebar(player.checked("1\x1b\t"), 7).starts_with("▸Barge")
  forecast = player.checked("f\x1b\t")
  expect forecast.contains("Forecast") and sidebar(forecast, 6).starts_with("▸Cutter")
  expect player.press("?\x1b\t").contains("Tab turns back to page 1.")
}

test "each form of a key does what its usual form does, at every stage" {
  player = in_each_situation()
  for (form, usual) in [
    ("\x08", "\x7f"),
    ("\x1b\t", shift_tab),
    ("\x1bOA", up),
    ("\x1bOB", down),
    ("\x1bOC", right),
    ("\x1bOD", left),
  ] {
    expect (form, player.outcome_of([form]) == player.outcome_of([usual])) == (form, true)
  }
}

test "Esc and a quick digit close the forecast or the question, and select a card" {
  var player = Player.new(6)
  screen = player.checked("1f\x1b2")
  expect not screen.contains("Forecast") and screen.contains("┃ Breeze ↑  ┃")
  expect player.press("1e\rq").contains("Abandon")
  expect player.checked("\x1b1").contains("┃ Breeze ←  ┃") and not player.app.is_asking_to_quit
}

test "Esc and any key but Tab do the same together as apart, at every stage" {
  set_time_limit(120s)
  player = in_each_situation()
  for key in game_keys().filter(key => key != "\t") {
    expect (key, player.outcome_of(["\x1b{key}"]) == player.outcome_of(["\x1b", key]))
      == (key, true)
  }
}

test "Esc together with Ctrl-C, or with a key that the game has no use for, does nothing" {
  var player = Player.new(6)
  screen = player.checked("1f")
  for key in ["x", ctrl_c] {
    expect player.checked("\x1b{key}") == screen and not player.session.has_quit()
  }

  _ = player.press(ctrl_c)
  expect player.session.has_quit()
}
