// Boats that are hemmed in, stranded or among shoals.
import ../view { card_pause }
import ./keyboard { shift_tab }
import ./playing { Player }
import ./reading { drawn_on, marked, place, sailed, sidebar, tide_on, troubles }

test "a boat that can reach no square but its own is hemmed in, and Enter keeps it there" {
  var player = Player.new(18)
  expect sidebar(player.checked("1"), 7).ends_with("range 3")
  expect sidebar(player.checked("f2"), 7).ends_with("hemmed in")
  _ = player.press("\re\r")
  for card in 1..=4 {
    expect sidebar(player.checked("{card}"), 7).contains("hemmed in")
  }

  // One of those cards hindered the skiff, which left the cutter selected.
  screen = player.checked("\t")
  expect sidebar(screen, 5).contains("range 4") and sidebar(screen, 6).contains("range 3")
  expect player.app.boat == 2
  expect sailed(player.checked("\r"))[2] and player.squares()[2] == place(2, 5)

  // It still comes after the cutter.
  _ = player.checked("u\t\r\r")
  expect player.app.boat == 2 and not player.app.has_finished_sailing()
}

test "a row shows a range just if its boat has a way out, for either side and in a forecast" {
  set_time_limit(120s)
  var hemmed_in = Set<Text>()
  for seed in [18, 21, 22] {
    var player = Player.new(u64(seed))
    while player.app.game.round() < 16 {
      if player.checked("1").contains("hemmed in") { hemmed_in.add("player") }
      if player.checked("f2").contains("hemmed in") { hemmed_in.add("forecast") }
      _ = player.press("\re")
      player.wait(card_pause)
      if player.checked("").contains("hemmed in") { hemmed_in.add("master") }
      _ = player.press("\r")
    }
  }

  expect hemmed_in.keys().sorted() == ["forecast", "master", "player"]
}

test "a boat can slip diagonally between two squares that are too shallow for it" {
  var player = Player.new(20)
  screen = player.checked("1e\r3{shift_tab}")
  expect player.app.boat == 2 and player.squares()[2] == place(2, 5)
  expect marked(screen, "·") == [place(3, 6)]
  depths = [place(3, 6), place(2, 6), place(3, 5)].map(square => drawn_on(screen, square, 1))
  expect depths == [" 3 ", " 2 ", " 2 "]
  player.sail_to(place(3, 6))
  expect player.squares()[2] == place(3, 6)
}

test "a boat is hemmed in by another that takes its only way out, until that's taken back" {
  var player = Player.new(20)
  expect sidebar(player.checked("1e\r3"), 7).contains("range 3")
  player.sail_to(place(3, 6))
  expect player.squares()[0] == place(3, 6) and sidebar(player.checked(""), 7).contains("hemmed in")
  expect sidebar(player.checked("u"), 7).contains("range 3")
}

test "a boat that's afloat again can be stranded anew while it waits, and its wait starts over" {
  var player = Player.new(145)
  first = player.checked("1e\r")
  expect tide_on(first).ends_with(" →→→") and troubles(first)[1] == "stranded 2"
  afloat = player.checked("1")
  expect tide_on(afloat).ends_with(" ↑↑") and sidebar(afloat, 8).contains(", 2 and")
  expect sidebar(afloat, 6).ends_with("stranded 2!")

  again = player.checked("e\r")
  expect tide_on(again).ends_with(" ↓↓↓") and again.contains("Your cutter stranded!")
  expect player.app.log().count(line => line == " Your cutter stranded!") == 2
  for (round, trouble) in [(3, "stranded 2"), (4, "stranded 1"), (5, "")] {
    screen = player.checked(if round == 3 { "" } else { "1e\r" })
    expect screen.contains("Round {round} of") and troubles(screen)[1] == trouble
  }
}
