// Follows the master's planning a step at a time: through the game's last turn, and through two
// games that look alike.
part of master

// Nothing comes after the last turn, so the master gives up no points in it. No other card would
// have earned it more, and nor would any one move under any card.
pub proof fn last_turn_is_for_points(game: Game, slot: Slot, move: Move) {
  require game.turn == 31 and game.slot is none

  spec plan = plan_turn(game)
  claim outcome(game, plan.slot, plan.moves) is some(end)
    and end.score(:master) >= best_moves(game, slot).game.score(:master)
    and if outcome(game, slot, [move]) is some(other) { end.score(:master) >= other.score(:master) }

  if outcome(game, slot, [move]) is some(other) { no_move_beats_the_best(game, slot, move, other) }
}

proof fn no_move_beats_the_best(game: Game, slot: Slot, move: Move, other: Game) {
  require game.turn == 31 and game.slot is none, outcome(game, slot, [move]) == other
  claim best_moves(game, slot).game.score(:master) >= other.score(:master)

  start = Trial(game, slot)
  prove outcome(game, slot, []) == start.game
  prove steps.after_move(start.game, move) == other

  // Until a boat delivers nothing moves, and each boat earns more than those that go after it.
  after_barge = start.with_best_move(5)
  after_cutter = after_barge.with_best_move(4)
  prove best_moves(game, slot) == after_cutter.with_best_move(3)
  only_deliveries(start, 5)
  only_deliveries(after_barge, 4)
  only_deliveries(after_cutter, 3)
}

proof fn only_deliveries(trial: Trial, id: BoatId) {
  require trial.game.turn == 31, trial.moves.size < 3
  claim trial.with_best_move(id).game.turn == 31
  claim can_deliver(trial.game, id) or trial.with_best_move(id) == trial
}

// The master knows nothing that the player can't see: the order of the piles can't change its plan.
pub proof fn plan_ignores_the_piles(game: Game, other: Game) {
  require game.looks_like(other), not game.is_over() and game.slot is none
  claim plan_turn(game) == plan_turn(other)

  prove every slot: Slot { plan_with(game, slot) == plan_with(other, slot) } by {
    option_ignores_the_piles(game, other, slot)
  }
}

proof fn option_ignores_the_piles(game: Game, other: Game, slot: Slot) {
  require game.looks_like(other), not game.is_over() and game.slot is none
  claim plan_with(game, slot) == plan_with(other, slot)

  moves_ignore_the_piles(game, other, slot)
  worth_ignores_the_piles(game, other, best_moves(game, slot).game, best_moves(other, slot).game)
}

proof fn moves_ignore_the_piles(game: Game, other: Game, slot: Slot) {
  require game.looks_like(other), not game.is_over() and game.slot is none
  claim best_moves(game, slot).looks_like(best_moves(other, slot))

  [skiff, cutter, barge] = fleet.boats_of(game.mover())
  card_ignores_the_piles(game, other, slot)
  (a, b) = (Trial(game, slot), Trial(other, slot))

  // The two trials still look alike after the barge's move,
  move_ignores_the_piles(a, b, barge)
  (c, d) = (a.with_best_move(barge), b.with_best_move(barge))

  // and so after the cutter's and the skiff's.
  move_ignores_the_piles(c, d, cutter)
  move_ignores_the_piles(c.with_best_move(cutter), d.with_best_move(cutter), skiff)
}

spec fn Trial.looks_like(self, other: Trial) -> Bool {
  @game.looks_like(other.game) and @moves == other.moves
}

proof fn card_ignores_the_piles(game: Game, other: Game, slot: Slot) {
  require game.looks_like(other), not game.is_over() and game.slot is none
  claim Trial(game, slot).looks_like(Trial(other, slot))
}

proof fn worth_ignores_the_piles(game: Game, other: Game, end: Game, other_end: Game) {
  require game.looks_like(other), end.looks_like(other_end)
  claim turn_worth(game, end) == turn_worth(other, other_end)

  prove every id: BoatId {
    square_worth(end, game.boats[id], end.boats[id].square)
      == square_worth(other_end, other.boats[id], other_end.boats[id].square)
  }
}

proof fn move_ignores_the_piles(trial: Trial, other: Trial, id: BoatId) {
  require trial.looks_like(other), trial.moves.size < 3
  claim trial.with_best_move(id).looks_like(other.with_best_move(id))

  boat = trial.game.boats[id]
  prove trial.game.passage(id) == other.game.passage(id)
  prove trial.game.destinations(id) == other.game.destinations(id)
  prove every square: Square {
    square_worth(trial.game, boat, square) == square_worth(other.game, boat, square)
  } by {
    square_ignores_the_piles(trial.game, other.game, boat, square)
  }

  prove best_square(trial.game, id) == best_square(other.game, id)
}

proof fn square_ignores_the_piles(game: Game, other: Game, boat: Boat, square: Square) {
  require game.looks_like(other)
  claim square_worth(game, boat, square) == square_worth(other, boat, square)
}
