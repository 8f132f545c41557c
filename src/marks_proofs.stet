// Plays on from the end of the player's turn, to show that the marks come true. Only the prover
// uses these.
part of marks

// Ends the player's turn and lets the master answer with any card: a boat with no ! is never
// stranded, and one with ! is stranded by a card that the master holds. That covers boats that
// haven't sailed, are aground or are stranded already.
pub fn stranding_mark_comes_true(app: App, id: BoatId, answer: Slot) -> Bool {
  require app.is_players_turn() and app.game.slot is not none and id < 3
  require app.game.round() < 16 and app.forecast is none
  claim result

  mark = on_boat(app, id)
  var game = steps.after_turn(app.game) else return false
  (hand, wait) = (game.hand(:master), game.boats[id].stranded_turns)
  game.play(answer) catch _ { return false }
  is_stranded = game.boats[id].stranded_turns > wait
  some(:stranding(gale)) = mark else return not is_stranded
  hand.has(gale) and (is_stranded or hand[answer] != gale)
}

// If the turn ends with a boat afloat, unstranded and unmarked, then whatever card the master plays
// and wherever it sails, a card that the player kept leaves that boat afloat and unstranded. It may
// still be hemmed in.
pub proof fn unmarked_boat_is_unhindered(app: App, id: BoatId, answer: Slot, moves: [Move]) {
  require app.is_players_turn() and app.game.slot is not none and id < 3
  require app.game.round() < 16 and app.forecast is none
  require app.game.is_afloat(id) and app.game.boats[id].stranded_turns == 0
  require on_boat(app, id) is none
  claim any next: Slot {
    app.game.slot != next
      and lookahead.played_on(app.game, answer, moves, next) is some(later)
      and later.hindrance(id) is none
  }

  lookahead.unthreatened_boat_is_unhindered(app.game, id, answer, moves)
}
