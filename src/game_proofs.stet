// What follows from the rules over several turns. Only the prover uses these.
part of game

// Neither side ever plays the same gale twice, or any other card three times.
pub proof fn no_card_is_played_again(game: Game, side: Side, card: Card) {
  claim times_played(game.played, side, card) <= if card.strength is :gale { 1 } else { 2 }
}

// Makes a move and lets the rival answer with any card: a boat that's under no threat is never
// stranded, and one that's under a gale's is stranded by that gale.
pub fn stranding_threat_comes_true(take game: Game, id: BoatId, to: Square, answer: Slot) -> Bool {
  claim result

  threat = game.stranding_threat(game.boats[id], to)
  game.sail(id, to) catch _ { return true }
  game.end_turn() catch _ { return false }
  if game.is_over() { return true }
  hand = game.hand(game.mover())
  game.play(answer) catch _ { return false }
  is_stranded = game.boats[id].stranded_turns > 0
  card = threat else return not is_stranded
  hand.has(card) and (is_stranded or hand[answer] != card)
}
