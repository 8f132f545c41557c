// The ! and ? marks, which say what the master's next card could do to one of the player's boats.
part marks_proofs

import ./app { App }
import ./cards { Slot }
import ./chart { Square }
import ./fleet { BoatId }
import ./lookahead
import ./steps { Move }
import ./wind { Card }

// A mark holds the master's card that's the threat.
pub type Mark = stranding(Card) | stuck(Card)

pub table Mark.symbol(self) -> Str {
  :stranding(_) => "!"
  :stuck(_)     => "?"
}

// Returns the mark that this boat would have, if it were to end the turn on `square`.
pub fn on_square(app: App, id: BoatId, square: Square) -> Mark? {
  // Only the player's boats are marked, once a card is selected, and while there's another turn to
  // lose. A forecast has no marks.
  spec has_next_turn =
    app.game.turn % 2 == 0 and app.game.slot is not none and app.game.turn + 2 < 32
  spec has_marks = id < 3 and app.forecast is none and has_next_turn
  spec gale = app.game.stranding_threat(app.game.boats[id], square)

  // ! shows every threat of stranding, and nothing else.
  claim every card: Card { (result == :stranding(card)) == (has_marks and gale == card) }

  // ? gives way to !, and isn't for a boat that's aground or stranded already.
  spec is_free = app.game.boats[id].stranded_turns == 0 and app.game.is_afloat(id)
  claim every card: Card {
    (result == :stuck(card))
      == (has_marks
        and is_free
        and gale is none
        and lookahead.stuck_threat(app.game, id + 1, square) == card)
  }

  boat = app.game.boats[id]
  if boat.side is :master or not lookahead.is_possible(app.game) or app.forecast is not none {
    return none
  }

  if app.game.stranding_threat(boat, square) is some(card) { return :stranding(card) }
  if boat.stranded_turns > 0 or not app.game.is_afloat(id) { return none }
  :stuck(try lookahead.stuck_threat(app.game, boat.kind.draft, square))
}

// Returns the mark that this boat has where it stands.
pub fn on_boat(app: App, id: BoatId) -> Mark? { on_square(app, id, app.game.boats[id].square) }
