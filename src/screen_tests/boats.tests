// What a boat's row says of it, as it's hemmed in or stranded.
import ../view { card_pause }
import ./playing { Player }
import ./reading { place, sailed, sidebar }

test "a boat that can reach no square but its own is hemmed in, and Enter keeps it there" {
  var player = Player.new(18)
  expect sidebar(player.checked("1"), 7).ends_with("range 3")
  expect sidebar(player.checked("f2"), 7).ends_with("hemmed in")
  _ = player.press("\re\r")
  for card in 1..=4 {
    expect sidebar(player.checked("{card}"), 7).contains("hemmed in")
  }

  // One of those cards hindered the skiff, which left the cutter selected.
  screen = player.checked("\t")
  expect sidebar(screen, 5).contains("range 4") and sidebar(screen, 6).contains("range 3")
  expect player.app.boat == 2
  expect sailed(player.checked("\r"))[2] and player.squares()[2] == place(2, 5)

  // It still comes after the cutter.
  _ = player.checked("u\t\r\r")
  expect player.app.boat == 2 and not player.app.has_finished_sailing()
}

test "a row shows a range just if its boat has a way out, for either side and in a forecast" {
  set_time_limit(120s)
  var hemmed_in = Set<Text>()
  for seed in [18, 21, 22] {
    var player = Player.new(u64(seed))
    while player.app.game.round() < 16 {
      if player.checked("1").contains("hemmed in") { hemmed_in.add("player") }
      if player.checked("f2").contains("hemmed in") { hemmed_in.add("forecast") }
      _ = player.press("\re")
      player.wait(card_pause)
      if player.checked("").contains("hemmed in") { hemmed_in.add("master") }
      _ = player.press("\r")
    }
  }

  expect hemmed_in.keys().sorted() == ["forecast", "master", "player"]
}
