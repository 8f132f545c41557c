// Shows that a move can be replaced or taken back without disturbing the others.
part of replay

// Forgetting a move that was dropped changes nothing for the others.
pub proof fn dropped_move_is_idle(game: Game, moves: [Move], id: BoatId) {
  require not after_trying(game, moves).boats[id].has_sailed
  claim after_trying(game, moves.filter(move => move.boat != id)) == after_trying(game, moves)

  if moves.size > 0 { dropped_move_is_idle(game, moves[..moves.size - 1], id) }
}

// The last move that's kept is the last to change the game.
pub proof fn last_kept_move_is_final(game: Game, moves: [Move], at: Int) {
  spec end = after_trying(game, moves)

  require 0 <= at < moves.size and are_of_different_boats(moves)
  require end.boats[moves[at].boat].has_sailed and not game.boats[moves[at].boat].has_sailed
  require every later in at + 1..moves.size { not end.boats[moves[later].boat].has_sailed }

  claim steps.after_move(after_trying(game, moves[..at]), moves[at]) == end

  if at + 1 < moves.size { last_kept_move_is_final(game, moves[..moves.size - 1], at) }
}
