// Changing the card in the middle of a turn, and the moves that are kept or dropped.
import ../game { Game }
import ./keyboard { shift_tab, up }
import ./playing { Player }
import ./reading { drawn_on, marked, place, sailed, sidebar, tide_on, troubles }

// With seed 6 the player holds →→, ↑, →→ and ←←. This sails the skiff and the cutter with the
// first.
fn with_two_moves() -> Player {
  var player = Player.new(6)
  _ = player.press("1")
  player.sail_to(place(4, 7))
  player.sail_to(place(4, 3))
  player
}

test "another card keeps the moves, with its own depths, marks and log" {
  var player = with_two_moves()
  expect player.stranding_marks("") == ([1, 2], [1, 2])
  screen = player.checked("2")
  expect player.advice() == "Moves kept: 2."
  expect player.squares() == [place(4, 7), place(4, 3), place(2, 5)]
  expect sailed(screen) == [true, true, false] and sidebar(screen, 8) == "In depths 2, 4 and 5"
  expect player.squares().all(square => drawn_on(screen, square, 0).starts_with("◢▌"))
  expect player.app.boat == 2
  expect marked(screen, "·") == [place(3, 3), place(2, 4), place(3, 5), place(3, 6)]
  expect player.app.log() == ["You play Breeze ↑"]
}

test "changing the card leaves the selected boat and the cursor where they are" {
  var player = with_two_moves()
  _ = player.checked("lk2")
  expect player.app.boat == 2 and player.app.cursor == place(3, 4)
}

test "the count of kept moves lasts until the next action, and is no alarm" {
  var player = with_two_moves()
  expect player.advice("2") == "Moves kept: 2."
  expect player.look().runs()[22].all(run => run.style.color == :usual)
  expect player.advice("?\r") == "Moves kept: 2."
  action = each("h", up, "\t", shift_tab, "s", "\r", "u", "e", "e\r", "2", "f", "f\r")
  expect not player.advice(action).contains("Moves kept")
}

test "u takes back a carried move, which isn't carried over again" {
  var player = with_two_moves()
  expect sailed(player.checked("24")) == [true, true, false] and player.advice() == "Moves kept: 2."
  expect tide_on(player.checked("u")) == "←←" and player.app.boat == 1
  expect player.squares()[..2] == [place(4, 7), place(3, 2)]
  expect sailed(player.checked("2")) == [true, false, false] and player.advice() == "Moves kept: 1."
  expect player.squares()[..2] == [place(4, 7), place(3, 2)]
  expect tide_on(player.checked("u")) == "↑" and player.squares()[0] == place(3, 8)
  expect tide_on(player.checked("u")) == "calm" and player.app.game == Game.new(6)
}

test "staying put is carried over too, and only the last card is forecast and spent" {
  var player = with_two_moves()
  expect sailed(player.checked("\r4")) == [true, true, true] and player.advice() == "Moves kept: 3."
  forecast = player.checked("f")
  expect tide_on(forecast) == "←← →→→" and sidebar(forecast, 8) == "In depths 3, 3 and 4"
  expect tide_on(player.checked("2")) == "←← →→→ ↑"
  expect player.checked("\r").contains("┃ Wind ←←   ┃")

  next = player.checked("\r\r")
  expect next.contains("Round 2 of") and tide_on(next) == "←← →→→"
  expect player.app.game.hand(:player).map(card => card.arrows()) == ["→→", "↑", "→→", "←"]
}

test "the selected card's own number takes the moves back, and its twin's keeps them" {
  var player = Player.new(6)
  expect not player.advice("12").contains("Moves kept")
  player.sail_to(place(4, 7))
  for key in ["2", "1"] {
    expect sailed(player.checked(key)) == [false, false, false]
    expect player.squares()[0] == place(3, 8) and not player.advice().contains("Moves kept")
  }

  // Starting afresh leaves the cutter selected.
  _ = player.press(shift_tab)
  player.sail_to(place(4, 7))
  expect sailed(player.checked("3")) == [true, false, false] and player.advice() == "Moves kept: 1."
}

test "a carried delivery stands, and the strandings are the new card's" {
  var player = Player.new(10)
  _ = player.press("1")
  player.sail_to(place(3, 4))
  _ = player.press("e\r3")
  player.sail_to(place(4, 2))
  for (key, rivals_cutter) in [("4", "stranded 2"), ("2", "")] {
    screen = player.checked(key)
    expect player.advice() == "Moves kept: 1."
    expect sidebar(screen, 4) == "You 2" and sidebar(screen, 5).contains("Skiff to D sailed")
    expect drawn_on(screen, place(3, 1), 1) == "■→E" and troubles(screen)[4] == rivals_cutter
  }

  expect player.app.game.boats.all(boat => boat.stranded_turns == 0)
  expect player.app.log().last_items(2) == ["You play Wind →→", " Your skiff +2 at A"]
  expect player.app.log().count(line => line.starts_with("You play")) == 2
}

test "a new card that hinders the selected boat selects the next, or leaves the turn to end" {
  var player = Player.new(21)
  _ = player.press("1")
  player.sail_to(place(8, 3))
  _ = player.press("e\r1")
  player.sail_to(place(10, 4))
  expect player.app.boat == 1 and player.stranding_marks("").0.has(0)
  expect troubles(player.checked("2"))[1] == "aground" and player.app.boat == 2
  expect player.advice() == "Moves kept: 1."

  screen = player.checked("4")
  expect player.squares()[0] == place(10, 4) and not player.stranding_marks("").0.has(0)
  expect sidebar(screen, 4) == "You 2" and troubles(screen)[2] == "stranded 2"
  _ = player.checked("\r")
  expect player.app.is_masters_turn()
}

test "a move that the new card doesn't allow is dropped, with its delivery, until its card is back" {
  (seed, first, square, second) = each(
    (0, "1", place(3, 5), "4"),   // upwind of ↓↓
    (0, "2", place(1, 2), "3"),   // too far for a breeze
    (6, "4", place(2, 9), "1"),   // mud under →→
    (10, "4", place(4, 2), "1"),  // a delivery
  )

  var player = Player.new(u64(seed)), idle = Player.new(u64(seed))
  _ = player.press(first)
  player.sail_to(square)
  expect player.squares()[0] == square
  before = copy player.app
  expect player.advice(second) == "Moves kept: 0. Not with this card: skiff."
  _ = idle.press(second)
  expect player.app.game == idle.app.game and player.app.log() == idle.app.log()
  expect player.advice(first) == "Moves kept: 1."
  expect player.app.game == before.game and player.app.log() == before.log()
}

test "a move onto a square that another boat left is kept only if that boat's is" {
  (barge, are_kept) = each((place(1, 6), true), (place(1, 2), false))
  var player = Player.new()
  _ = player.press("2{shift_tab}")
  for square in [barge, place(2, 5), place(3, 3)] { player.sail_to(square) }
  expect player.squares() == [place(2, 5), place(3, 3), barge]

  expect sailed(player.checked("3")) == [are_kept, true, are_kept]
  if not are_kept {
    expect player.squares() == [place(3, 8), place(3, 3), place(2, 5)]
  }
}

test "a boat that the new card grounds or strands where it began loses its move, even to stay" {
  var player = Player.new(21)
  _ = player.press("1")
  player.sail_to(place(8, 3))
  expect sailed(player.press("e\r1\r\r\r")) == [true, true, true]

  (key, id, trouble, start) =
    each(("2", 1, "aground", place(3, 2)), ("4", 2, "stranded 2", place(2, 5)))
  expect troubles(player.checked(key))[id] == trouble
  expect player.squares()[id] == start and not player.app.game.boats[id].has_sailed
}

test "a dropped move comes back with its card, and so does its delivery, until it's taken back" {
  var player = Player.new(10)
  _ = player.press("4s\r")
  for key in ["1", "2"] {
    expect player.advice(key) == "Moves kept: 0. Not with this card: skiff."
    expect player.squares()[0] == place(3, 8) and player.app.game.score(:player) == 0
  }

  screen = player.checked("4")
  expect player.advice() == "Moves kept: 1." and player.squares()[0] == place(2, 2)
  expect sidebar(screen, 4) == "You 2" and sidebar(screen, 5).contains("Skiff to D sailed")
  expect drawn_on(screen, place(3, 1), 1) == "■→E"
  expect player.app.log() == ["You play Gale ↑↑↑", " Your skiff +2 at A"]
  expect not player.advice("u14").contains("Moves kept") and player.squares()[0] == place(3, 8)
}

test "sailing a boat replaces its dropped move, and the card's own number forgets the new one" {
  var player = Player.new(10)
  _ = player.press("4s\r1{shift_tab}")
  player.sail_to(place(3, 7))
  expect player.advice("4") == "Moves kept: 0. Not with this card: skiff."
  expect player.squares()[0] == place(3, 8) and player.app.game.score(:player) == 0
  expect player.advice("1") == "Moves kept: 1." and player.squares()[0] == place(3, 7)
  expect not player.advice("441").contains("Moves kept") and player.squares()[0] == place(3, 8)
}

test "u doesn't forget a dropped move that was made before the one that it takes back" {
  var player = Player.new()
  _ = player.press("1")
  player.sail_to(place(1, 4))
  _ = player.press("\t")
  player.sail_to(place(3, 4))
  expect player.advice("4") == "Moves kept: 0. Not with this card: skiff, barge."
  expect player.advice("3") == "Moves kept: 1. Not with this card: skiff."
  _ = player.checked("u")
  expect player.squares()[2] == place(2, 5)
  expect player.advice("1") == "Moves kept: 1."
  expect player.squares() == [place(1, 4), place(3, 2), place(2, 5)]
}

test "a dropped move outlasts a forecast, but not taking back an earlier move" {
  var player = Player.new(6)
  _ = player.press("1\t")
  player.sail_to(place(4, 3))
  _ = player.press("\t")
  player.sail_to(place(8, 3))
  expect player.advice("4") == "Moves kept: 1. Not with this card: skiff."
  expect player.advice("f\r1") == "Moves kept: 2."
  expect sailed(player.checked("4u1")) == [false, false, false]
  expect not player.advice().contains("Moves kept")
}
