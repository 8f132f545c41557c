import ./plans { make_planned_moves, play_planned_turn, sail_by_hand }

// With this seed the player holds a north wind, a west gale, a west breeze and a south wind.
const seed = 0

fn with_card(slot: Slot) -> App {
  var app = App.new(seed)
  app.select_card(slot)
  app
}

test "nothing is highlighted until a card is selected" {
  var app = App.new(seed)
  app.sail()
  expect app.highlights().is_empty() and app.notice == :refusal("Pick a wind card first.")
}

test "the highlights follow the card, whatever was selected before" (first: Slot, second: Slot) {
  var app = with_card(first)
  app.move_cursor(0, -1)
  app.sail()
  app.select_card(second)
  if first != second and app.game.boats[0].has_sailed { app.undo() }
  app.cycle_boat(-app.boat)
  expect app.game == with_card(second).game and app.highlights() == with_card(second).highlights()
}

test "the square behind a boat is highlighted in one wind and not in the opposite one" {
  var north = with_card(0), south = with_card(3)
  north.cycle_boat(2)
  south.cycle_boat(2)
  expect north.highlights().has(chart.square_at(1, 3))
  expect not south.highlights().has(chart.square_at(1, 3))
}

test "sailing moves on to the next boat, until none is left" {
  var app = with_card(2)
  for id in own_boats {
    expect app.boat == id and app.cursor == app.game.boats[id].square
    expect not app.has_finished_sailing()
    app.sail()
  }

  expect app.has_finished_sailing()
}

test "sailing skips a boat that has already sailed" {
  var app = with_card(2)
  app.cycle_boat(1)
  app.sail()
  app.cycle_boat(1)
  app.sail()
  expect app.boat == 2
}

test "undo takes back each move, and then the card" {
  var app = with_card(0)
  app.move_cursor(0, -1)
  app.sail()
  expect app.game.boats[0].square == chart.square_at(2, 6)
  app.undo()
  expect app.game == with_card(0).game and app.boat == 0
  app.undo()
  expect app.game == App.new(seed).game
}

test "the cursor stops at the edges" {
  var app = App.new(seed)
  for _ in 0..20 { app.move_cursor(-1, 0) }
  for _ in 0..20 { app.move_cursor(0, 1) }
  expect app.cursor == chart.square_at(0, 8)
}

test "a turn can't end without a card" {
  var app = App.new(seed)
  app.end_turn()
  expect app.is_players_turn() and app.notice == :refusal("Pick a wind card first.")
}

test "the master's boats go a square at a time, through water that's deep enough" (
  deal: u64,
  slot: Slot,
) {
  var app = App.new(deal)
  app.select_card(slot)
  app.end_turn()
  while app.is_masters_turn() {
    before = copy app
    app.advance_master()
    for id, boat in app.game.boats {
      (from, to) = (before.position(id), app.position(id))
      expect (chart.column_of(to) - chart.column_of(from)).abs() <= 1
      expect (chart.row_of(to) - chart.row_of(from)).abs() <= 1
      if from != to {
        expect app.game.depth(to) >= boat.kind.draft and app.wake.has(from)
      }
    }
  }

  expect app.is_players_turn() and app.game.round() == 2
}

test "the master's turn is shown as it was planned, and each step keeps the sailing rule" {
  var app = App.new(u64(each(0..6)))
  while not app.game.is_over() {
    make_planned_moves(edit app)
    app.end_turn()

    var planned = copy app.game
    play_planned_turn(edit planned)
    wind = planned.played[app.game.turn].direction

    while app.is_masters_turn() {
      before = copy app
      app.advance_master()
      for id, boat in app.game.boats {
        (from, to) = (before.position(id), app.position(id))
        if from == to { continue }
        step = (chart.column_of(to) - chart.column_of(from), chart.row_of(to) - chart.row_of(from))
        expect boat.side == :master and max(step.0.abs(), step.1.abs()) == 1
        expect step != (-wind.dx, -wind.dy) and app.game.depth(to) >= boat.kind.draft
        for other in 0..6 { expect other == id or app.position(other) != to }
      }
    }

    expect app.game == planned
  }
}

test "selecting a card twice takes back a whole turn, with its deliveries and strandings" {
  var app = App.new(u64(each(0..6)))
  while not app.game.is_over() {
    start = copy app.game
    for slot in 0..4 {
      make_planned_moves(edit app)
      if app.game.slot != slot { app.select_card(slot) }
      app.select_card(slot)
      var expected = copy start
      expected.play(slot)
      expect app.game == expected
      app.undo()
      expect app.game == start
    }

    make_planned_moves(edit app)
    app.end_turn()
    app.finish_masters_turn()
  }
}

test "changing the card is like selecting it first and trying the same moves by hand" {
  var app = App.new(u64(each(0..6))), kept = 0, dropped = 0
  while not app.game.is_over() {
    (start, plan) = (copy app, master.plan_turn(app.game))
    for step in [1, 3] {
      var changed = copy start
      make_planned_moves(edit changed)
      for change in 1..=4 {
        slot = (plan.slot + step * change) % 4
        changed.select_card(slot)

        var by_hand = copy start
        by_hand.select_card(slot)
        sail_by_hand(edit by_hand, plan.moves)
        made = plan.moves.filter(move => by_hand.game.boats[move.boat].has_sailed)
        kept += made.size
        dropped += plan.moves.size - made.size

        var undone = copy changed
        for _ in 0..=made.size {
          expect undone.game == by_hand.game and undone.log() == by_hand.log()
          undone.undo()
          by_hand.undo()
        }

        expect undone.game == start.game and undone.log() == start.log()
      }
    }

    make_planned_moves(edit app)
    app.end_turn()
    app.finish_masters_turn()
  }

  expect kept > 0 and dropped > 0
}

test "undo doesn't reach back into a turn that's over" {
  var app = with_card(0)
  app.sail()
  app.end_turn()
  app.finish_masters_turn()
  game = copy app.game
  app.undo()
  expect app.game == game
}

test "the log has each card and each delivery, and forgets what's taken back" {
  var app = with_card(1)
  expect app.log() == ["You play Gale ←←←"]
  app.undo()
  expect app.log().is_empty()

  while not app.game.is_over() {
    app.select_card(0)
    app.end_turn()
    app.finish_masters_turn()
  }

  log = app.log()
  expect log.count(line => line.contains(" play")) == 32
  points = fleet.Kind.all.sum(kind => {
    kind.points * log.count(line => line.starts_with(" Rival {kind.name} +{kind.points} at "))
  })

  expect points == app.game.score(:master) and points > 0
}

test "the log names the boat, its owner and the pier in each delivery and stranding" {
  var app = App.new(u64(each(0..6))), expected = List<Text>()
  while not app.game.is_over() {
    start = copy app.game
    plan = master.plan_turn(start)
    var struck = copy start
    struck.play(plan.slot)
    actor = if app.is_players_turn() { "You play" } else { "Master plays" }
    expected.push("{actor} {start.hand(start.mover())[plan.slot].title()}")
    for id, boat in start.boats {
      name = " {["Your", "Rival"][id / 3]} {["skiff", "cutter", "barge"][id % 3]}"
      (column, row) = (boat.square % 11 + 1, boat.square / 11 + 1)
      is_exposed = match start.hand(start.mover())[plan.slot].arrows() {
        "→→→" => column <= 5
        "←←←" => column >= 7
        "↓↓↓" => row <= 4
        "↑↑↑" => row >= 6
        else => false
      }

      if is_exposed and start.is_afloat(id) and not struck.is_afloat(id) {
        expected.push("{name} stranded!")
      }

      if plan.moves.any(move => move.boat == id and fleet.is_berth(move.to, boat.bound_for)) {
        expected.push("{name} +{[2, 3, 5][id % 3]} at {boat.bound_for.letter}")
      }
    }

    if app.is_players_turn() {
      make_planned_moves(edit app)
      app.end_turn()
    } else {
      app.finish_masters_turn()
    }

    expect app.log() == expected
  }
}

test "the log tells of a stranding" {
  var app = with_card(0)
  app.cycle_boat(2)
  app.move_cursor(0, -1)
  app.sail()
  app.end_turn()
  app.finish_masters_turn()
  expect app.log()[..3] == ["You play Wind ↑↑", "Master plays Gale →→→", " Your barge stranded!"]
}

test "the log has no stranding for a boat that a gale blows the water toward" {
  var app = App.new(188)
  for _ in 0..2 {
    app.select_card(0)
    app.end_turn()
    app.finish_masters_turn()
  }

  // In round 3 the master is made to leave its barge in the west.
  barge = fleet.boats_of(:master)[2]
  app.select_card(0)
  app.end_turn()
  app.select_card(1)
  app.game.sail(barge, chart.square_at(3, 2))
  app.end_turn()
  expect app.game.played[3..].map(card => card.arrows()) == ["↑↑↑", "↓↓", "→→"]
  expect app.game.is_afloat(barge)

  gale = app.game.hand(:player).find_where(card => card.arrows() == "←←←")
  app.select_card(gale else panic("the player holds that gale"))
  expect not app.game.is_afloat(barge) and app.game.boats[barge].stranded_turns == 0
  expect app.log().last() == "You play Gale ←←←"
}
