// What the cards that are face up could do by the player's next turn.
part lookahead_proofs

import ./cards { Slot }
import ./chart { Square }
import ./fleet { BoatId }
import ./game as rules { Game }
import ./sailing { Draft }
import ./steps { Move }
import ./wind { Card, Tide }

// Returns true if the player has selected a card, and has another turn to come.
pub fn is_possible(game: Game) -> Bool {
  claim result == (game.turn % 2 == 0 and game.slot is not none and game.turn + 2 < 32)

  game.mover() is :player and game.slot is not none and game.round() < rules.rounds
}

// Returns the game as it would be if the player ended their turn and the master played `answer`.
// With `next`, the master's turn passes too, and the player plays that card. No boat moves.
//
// The turns really end on this copy, so its hands have cards that nobody has seen. Only draw it
// through a Scene, which hides them.
pub fn game_after(game: Game, answer: Slot, next: Slot?) -> Game {
  require is_possible(game) and next != game.slot
  claim never panics
  claim every id: BoatId { result.boats[id].square == game.boats[id].square }

  // The cards that are added to the tide are face up now.
  spec answered = game.played + [game.hand(:master)[answer]]
  claim result.played
    == if next is some(slot) { answered + [game.hand(:player)[slot]] } else { answered }

  first = next_turn(game, answer)
  if next is some(slot) { next_turn(first, slot) } else { first }
}

// Ends the turn, and begins the other side's with this card.
fn next_turn(take game: Game, slot: Slot) -> Game {
  require game.slot is not none and game.turn < 31
  claim never panics

  spec mover = (old game).mover()
  claim result.turn == old game.turn + 1 and result.slot == slot
  claim result.played == old game.played + [(old game).hand(mover.rival())[slot]]
  claim every other: Slot {
    old game.slot == other or result.hand(mover)[other] == (old game).hand(mover)[other]
  }

  game.end_turn() catch _ { panic("a turn that has a card can end") }
  game.play(slot) catch _ { panic("there's another turn to come") }
  game
}

// Returns the master's first card after which none of the cards that the player keeps would float a
// boat of this draft on `square`.
pub fn stuck_threat(game: Game, draft: Draft, square: Square) -> Card? {
  claim result
    == game.hand(:master).first_where(answer => leaves_stuck(game, answer, draft, square))

  game.hand(:master).first_where(answer => not can_float(game, answer, draft, square))
}

// The rule for ?: after this card of the master's, each card that the player keeps leaves too
// little water.
pub spec fn leaves_stuck(game: Game, answer: Card, draft: Int, square: Square) -> Bool {
  every next: Slot {
    game.slot == next
      or wind.depth_by_rule(game.played + [answer, game.hand(:player)[next]], square) < draft
  }
}

fn can_float(game: Game, answer: Card, draft: Draft, square: Square) -> Bool {
  claim result == not leaves_stuck(game, answer, draft, square)

  slots: [Slot; cards.hand_size] = [0, 1, 2, 3]
  slots.any(slot => game.slot != slot and depth_after(game, answer, slot, square) >= draft)
}

fn depth_after(game: Game, answer: Card, next: Slot, square: Square) -> Int {
  spec played = game.played + [answer, game.hand(:player)[next]]
  claim result == wind.depth_by_rule(played, square) by {
    wind.depths_follow_the_rule(played, square)
  }

  Tide.after(game.played + [answer, game.hand(:player)[next]]).depth(square)
}
