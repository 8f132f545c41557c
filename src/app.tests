// With this seed the player holds a north wind, a west gale, a west breeze and a south wind.
const seed = 0

fn with_card(slot: Slot) -> App {
  var app = App.new(seed)
  app.select_card(slot)
  app
}

test "nothing is highlighted until a card is selected" {
  var app = App.new(seed)
  app.sail()
  expect app.highlights().is_empty() and app.notice == "Pick a wind card first."
}

test "the highlights follow the card, whatever was selected before" (first: Slot, second: Slot) {
  var app = with_card(first)
  app.move_cursor(0, -1)
  app.sail()
  app.select_card(second)
  app.cycle_boat(-app.boat)
  expect app.game == with_card(second).game and app.highlights() == with_card(second).highlights()
}

test "the square behind a boat is highlighted in one wind and not in the opposite one" {
  var north = with_card(0), south = with_card(3)
  north.cycle_boat(2)
  south.cycle_boat(2)
  expect north.highlights().has(chart.square_at(1, 3))
  expect not south.highlights().has(chart.square_at(1, 3))
}

test "sailing moves on to the next boat, until none is left" {
  var app = with_card(2)
  for id in own_boats {
    expect app.boat == id and app.cursor == app.game.boats[id].square
    expect not app.has_finished_sailing()
    app.sail()
  }

  expect app.has_finished_sailing()
}

test "undo takes back each move, and then the card" {
  var app = with_card(0)
  app.move_cursor(0, -1)
  app.sail()
  expect app.game.boats[0].square == chart.square_at(2, 6)
  app.undo()
  expect app.game == with_card(0).game and app.boat == 0
  app.undo()
  expect app.game == App.new(seed).game
}

test "the cursor stops at the edges" {
  var app = App.new(seed)
  for _ in 0..20 { app.move_cursor(-1, 0) }
  for _ in 0..20 { app.move_cursor(0, 1) }
  expect app.cursor == chart.square_at(0, 8)
}
