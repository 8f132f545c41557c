// Plays a turn again from its start, which is how a card is changed and a move is taken back.
part replay_proofs

import ./cards { Slot }
import ./fleet { BoatId }
import ./game as rules { Game }
import ./steps { Move }

// Plays the card, and then makes each move in turn, unless the rules refuse it.
pub fn replay(start: Game, slot: Slot, moves: [Move]) -> Game {
  claim succeeds == (steps.after_card(start, slot) is not none)
  claim if succeeds {
    steps.after_card(start, slot) is some(fresh) and result == after_trying(fresh, moves)
  }

  var game = copy start
  game.play(slot)
  for move in moves {
    game.sail(move.boat, move.to) catch _ { continue }
  }

  game
}

// The rule for carrying moves over: each is tried in order, and a refused one changes nothing.
pub spec fn after_trying(game: Game, moves: [Move]) -> Game {
  claim every id: BoatId {
    result.boats[id] == game.boats[id] or moves.any(move => move.boat == id)
  }

  move = moves.last() else return game
  before = after_trying(game, moves[..moves.size - 1])
  steps.after_move(before, move) else before
}

pub spec fn are_of_different_boats(moves: [Move]) -> Bool {
  every later in 0..moves.size {
    every earlier in 0..later { moves[earlier].boat != moves[later].boat }
  }
}
