// What the cards that are face up could do by the player's next turn.
import ./cards { Slot }
import ./chart { Square }
import ./game as rules { Game }
import ./sailing { Draft }
import ./wind { Card, Tide }

// Returns true if the player has selected a card, and has another turn to come.
pub fn is_possible(game: Game) -> Bool {
  claim result == (game.turn % 2 == 0 and game.slot is not none and game.turn + 2 < 32)

  game.mover() is :player and game.slot is not none and game.round() < rules.rounds
}

// Returns the game as it would be if the player ended their turn and the master played `answer`.
// With `next`, the master's turn passes too, and the player plays that card. No boat moves.
//
// The turns really end on this copy, so its hands have cards that nobody has seen. Never show them.
pub fn game_after(take game: Game, answer: Slot, next: Slot?) -> Game {
  require is_possible(game) and next != game.slot

  begin_next_turn(edit game, answer)
  if next is some(slot) { begin_next_turn(edit game, slot) }
  game
}

fn begin_next_turn(edit game: Game, slot: Slot) {
  game.end_turn() catch _ { panic("a turn that has a card can end") }
  game.play(slot) catch _ { panic("there's another turn to come") }
}

// Returns the master's first card after which none of the cards that the player keeps would float a
// boat of this draft on `square`.
pub fn sticking_threat(game: Game, draft: Draft, square: Square) -> Card? {
  game.hand(:master).first_where(answer => not can_float(game, answer, draft, square))
}

fn can_float(game: Game, answer: Card, draft: Draft, square: Square) -> Bool {
  slots: [Slot; cards.hand_size] = [0, 1, 2, 3]
  slots.any(slot => {
    tide = Tide.after((copy game.played) + [answer, game.hand(:player)[slot]])
    game.slot != slot and tide.depth(square) >= draft
  })
}
