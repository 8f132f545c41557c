// The three steps of a turn, for either side. Each returns the game that follows, or none if the
// rules refuse.
import ./cards { Slot }
import ./chart { Square }
import ./fleet { BoatId }
import ./game as rules { Game }

pub data Move { boat: BoatId, to: Square }

pub fn after_card(take game: Game, slot: Slot) -> Game? {
  game.play(slot) catch _ { return none }
  game
}

pub fn after_move(take game: Game, move: Move) -> Game? {
  game.sail(move.boat, move.to) catch _ { return none }
  game
}

pub fn after_turn(take game: Game) -> Game? {
  game.end_turn() catch _ { return none }
  game
}
