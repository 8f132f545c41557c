// Helpers that follow the master's plans, for either side. Unlike random moves, these deliver cargo
// and strand boats.
import ./app { App }
import ./chart { column_of, row_of }
import ./game { Game }
import ./master
import ./steps { Move }

// Plays the mover's whole turn as the master would, by the rules alone.
pub fn play_planned_turn(edit game: Game) {
  plan = master.plan_turn(game)
  game.play(plan.slot)
  for move in plan.moves { game.sail(move.boat, move.to) }
  game.end_turn()
}

// Selects the card and makes the moves that the master would, and leaves the player's turn open.
pub fn make_planned_moves(edit app: App) {
  plan = master.plan_turn(app.game)
  app.select_card(plan.slot)
  sail_by_hand(edit app, plan.moves)
}

// Tries each move as the player would.
pub fn sail_by_hand(edit app: App, moves: [Move]) {
  for move in moves {
    app.cycle_boat(move.boat - app.boat)
    app.move_cursor(
      column_of(move.to) - column_of(app.cursor),
      row_of(move.to) - row_of(app.cursor),
    )
    app.sail()
  }
}
