// The showing of the master's turn, and the wake that it leaves.
import ../view { card_pause, step_pause }
import ./keyboard { ctrl_c, keys_except }
import ./playing { Player }
import ./reading { marked, place }

test "Enter ends the turn after the last boat, and the master takes its time" {
  var player = Player.new()
  _ = player.press("3\r\r\r\r")
  expect player.app.is_masters_turn() and player.app.game.wind() is none
  player.wait(card_pause)
  expect player.app.game.wind() is not none
  for _ in 0..60 { player.wait(step_pause) }
  expect player.app.is_players_turn() and player.app.game.round() == 2
  expect player.press("").contains("~~~")
  expect not player.press("1").contains("~~~")
}

test "taking back the card brings back the wake, which is only of the master's latest turn" {
  var player = Player.new(6)
  wake = [(8, 1), (7, 2), (9, 2), (10, 5), (9, 6), (7, 8), (9, 8), (8, 9)].map(
    ((column, row)) => place(column, row)
  )
  expect marked(player.checked("1e\r"), "~~~") == wake
  expect marked(player.checked("1"), "~~~").is_empty()
  expect marked(player.checked("2u"), "~~~") == wake
  expect marked(player.checked("1e"), "~~~").is_empty()
  next = marked(player.checked("\r"), "~~~")
  expect next.size == 12 and wake.filter(square => next.has(square)) == [place(7, 8)]
}

test "the player's keys do nothing in the master's turn, apart from hurrying it" {
  var player = Player.new(), patient = Player.new()
  _ = player.press("3e1uk\teu\r")
  _ = patient.press("3e")
  for _ in 0..60 { patient.wait(card_pause) }
  expect player.app.game == patient.app.game and player.app.is_players_turn()
}

test "no key plays for the master, or takes back what it has done, at any moment of its turn" {
  var player = Player.new()
  _ = player.press("3e")
  while player.app.is_masters_turn() {
    before = copy player.app
    for key in keys_except(["\r", " ", "?", "q", ctrl_c]) {
      _ = player.press(key)
      expect player.app == before
    }

    player.wait(card_pause)
  }
}

test "a forecast shows no wake, which is back once the card is taken back" {
  var player = Player.new(6)
  wake = marked(player.checked("1e\r"), "~~~")
  forecast = player.checked("1f")
  expect wake.size == 8 and forecast.contains("Forecast") and marked(forecast, "~~~").is_empty()
  expect marked(player.checked("\ru"), "~~~") == wake
}
