// The ! and ? marks, on the chart, in the sidebar and in the advice.
import ../app { App }
import ../cards { Slot }
import ../fleet { BoatId }
import ./keyboard { shift_tab, steering }
import ./playing { Player }
import ./reading { drawn_on, marked, place, sidebar, tide_on, tops, troubles }

// Selects the card with these arrows, for whichever side is to move.
fn Player.blow(edit self, arrows: Str) {
  slot = @app.game.hand(@app.game.mover()).find_where(card => card.arrows() == arrows)
  @app.select_card(slot else panic("that card isn't in the hand"))
}

// Returns true if, once the master has played this card, one that the player kept leaves the boat
// afloat and unstranded.
fn is_unhindered_after(take app: App, id: BoatId, answer: Slot) -> Bool {
  kept = [0, 1, 2, 3].filter(slot => app.game.slot != slot)
  app.end_turn()
  app.select_card(answer)
  app.end_turn()
  for slot in kept {
    app.select_card(slot)
    if app.game.hindrance(id) is none { return true }
  }

  false
}

test "a square that the master could strand a boat on is marked" {
  var player = Player.new()
  screen = player.press("1{shift_tab}")
  expect drawn_on(screen, place(2, 4), 0) == " ·!"
  expect drawn_on(player.press("e\r"), place(2, 4), 0) != " ·!"
}

test "a boat that the master could strand where it stands is marked" {
  var player = Player.new(6)
  expect player.stranding_marks("") == ([], [])
  expect player.stranding_marks("1") == ([1, 2], [1, 2])
  expect player.stranding_marks("k\r") == ([0, 1, 2], [0, 1, 2])
  expect player.app.game.boats[0].square == place(3, 7)
  expect player.stranding_marks("u") == ([1, 2], [1, 2])
  expect player.stranding_marks("e") == ([], []) and player.app.is_masters_turn()
}

// Boats that stay put are often stranded, which they seldom are in a close game.
test "the ! is true of boats that are aground, or still waiting out a stranding" {
  var seen = Set<(Bool, Bool, Bool)>()
  for seed in [0, 1, 2, 3, 13, 22] {
    var player = Player.new(u64(seed))
    while not player.app.game.is_over() {
      for slot in [3, 2, 1, 0] {
        _ = player.checked("{slot + 1}")
        (on_chart, _) = player.stranding_marks("")
        game = player.app.game
        for id in 0..3 {
          seen.add((game.boats[id].stranded_turns > 0, game.is_afloat(id), on_chart.has(id)))
        }
      }

      _ = player.press("e\r")
    }
  }

  // Stranded or not, some boats were aground, some afloat and safe, and some afloat and marked.
  expect seen.size == 6 and seen.all(((_, is_afloat, is_marked)) => is_afloat or not is_marked)
}

test "there's no ! for a gale that would only leave the boat aground" {
  var player = Player.new(335)
  square = place(4, 3)
  player.blow("↑↑↑")
  _ = player.press("{shift_tab}llkkk\re")
  player.blow("↓↓")
  player.app.end_turn()
  player.blow("→→")
  gales = player.app.game.hand(:master).filter(card => card.strength is :gale)
  expect gales.map(card => card.arrows()) == ["←←←"]

  screen = player.press("{shift_tab}j")
  expect drawn_on(screen, square, 0) == " ●?" and not screen.contains("would strand it")
  expect drawn_on(player.press("\r"), square, 0).starts_with("◢?")
  expect [0, 1, 2, 3].any(answer => not is_unhindered_after(player.app, 2, answer))
  _ = player.press("e")
  player.blow("←←←")
  screen_after = player.press("")
  expect drawn_on(screen_after, square, 0).starts_with(" ×")
  expect not screen_after.contains("stranded")
}

test "a position that has ! in round 15 has none in round 16" {
  var player = Player.new(127)
  for _ in 0..13 { player.play_round_well() }

  // No boat moves from here on, and these cards give rounds 15 and 16 the same wind and tide.
  var screens = List<Text>()
  player.app.select_card(1)
  for masters_slot in [3, 2] {
    player.app.end_turn()
    player.app.select_card(masters_slot)
    player.app.end_turn()
    screens.push(player.press("3"))
  }

  (earlier, last) = (screens[0], screens[1])
  expect earlier.contains("Round 15 of") and earlier.contains("would strand it")
  expect tops(earlier).has(" ·!") and tops(earlier).any(top => top.starts_with("◢!"))
  expect last.contains("Round 16 of") and not last.contains("would strand it")
  expect tops(last) == tops(earlier).map(top => top.replace("◢!", "◢▌").replace("!", " "))
  expect player.stranding_marks("") == ([], [])

  // A gale would still strand the skiff, where it stands and where it could deliver.
  (game, berth) = (player.app.game, place(2, 9))
  expect drawn_on(last, berth, 0) == " ★ "
  for square in [game.boats[0].square, berth] {
    expect game.stranding_threat(game.boats[0], square) is not none
  }
}

test "? marks where a boat could be stuck next turn, and the advice names the card" {
  var player = Player.new(21)
  (cutter, barge) = (place(3, 2), place(2, 5))
  screen = player.press("1")
  expect sidebar(screen, 14) == "Holds ↓↓ ↓ →→ ←←←"
  expect [5, 6, 7].map(row => sidebar(screen, row).ends_with("?")) == [false, true, true]
  expect [place(3, 8), cutter, barge].map(square => drawn_on(screen, square, 0).char_list()[1])
    == ['▌', '?', '?']
  expect player.press(shift_tab).contains("The master's →→ could leave it stuck.")

  selected = player.press(shift_tab)
  expect selected.contains("Enter keeps the cutter here. The master's ↓↓ could leave it stuck.")
  others = marked(selected, "·") + marked(selected, "★")
  expect others.size == 9 and others.count(square => marked(selected, "?").has(square)) == 7
  for square in [place(6, 3), place(7, 3)] { expect drawn_on(selected, square, 0) == " · " }

  sailed = player.press(steering(cutter, place(6, 3)) + "\r")
  expect drawn_on(sailed, place(6, 3), 0).starts_with("◢▌") and not sidebar(sailed, 6).contains("?")
  forecast = player.press("f4")
  expect tide_on(forecast) == "→→ ↓↓ →→→" and troubles(forecast)[2] == "stranded 2"
}

test "the advice names the card for a boat that isn't selected, or has sailed" {
  var player = Player.new(21)
  line = "The master's →→ could leave your barge stuck."
  expect player.press("1" + steering(place(3, 8), place(2, 5))).contains("Depth 3. {line}")
  expect player.press("\r").contains("Another boat is there.")
  expect player.press("\t\r\t\r\r").contains("Press Enter to end your turn. {line}")
}

// The boats stay put here, so they're often aground or stranded.
test "a boat that's afloat and unmarked can be kept afloat and unstranded, whatever the master plays" {
  var player = Player.new(u64(each(0, 1, 2, 13, 21, 22))), checked = 0
  while player.app.game.round() < 16 {
    for slot in [3, 2, 1, 0] {
      screen = player.press("{slot + 1}")
      for id in 0..3 {
        if not drawn_on(screen, player.app.game.boats[id].square, 0).starts_with("◢▌") { continue }
        for answer in 0..4 { expect is_unhindered_after(player.app, id, answer) }
        checked += 1
      }
    }

    _ = player.press("e\r")
  }

  expect checked > 0
}
