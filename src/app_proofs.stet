// Follows the player through several actions. Only the prover uses these.
part of app

// After any change of card, one undo for each move that was kept and one for the card bring back
// the game and the wake as they were when the turn began.
pub fn undo_restores_the_turn(take app: App, slot: Slot) -> Bool {
  require app.is_players_turn() and app.forecast is none
  claim result

  start = (copy app.turn_start, copy app.wake)
  app.select_card(slot) catch _ { return false }
  kept = app.kept_count()
  for undone in 0..kept {
    invariant app.kept_count() == kept - undone

    app.undo()
  }

  app.undo()
  (app.game, app.wake) == start
}

// Looking at other cards costs nothing: back at the card that the player had, all is as they left
// it but for the selected boat, the cursor and the advice.
pub fn returning_restores_the_moves(take app: App, others: [Slot], slot: Slot) -> Bool {
  require app.is_players_turn() and app.forecast is none and app.game.slot == slot
  require others.size > 0 and others.first() != slot and others.last() != slot
  require every at in 1..others.size { others[at - 1] != others[at] }
  claim result

  left = copy app
  for at, other in others {
    invariant app.game.slot == if at == 0 { slot } else { others[at - 1] }
    invariant app
      == App { ..left, game: app.game, boat: app.boat, cursor: app.cursor, notice: app.notice }

    app.select_card(other) catch _ { return false }
  }

  app.select_card(slot) catch _ { return false }
  app == App { ..left, boat: app.boat, cursor: app.cursor, notice: app.notice }
}

// Ends the player's turn and lets the master answer with any card: a boat that wasn't shown in
// danger is never stranded, and one that was is stranded by a card that the master holds. That
// covers boats that haven't sailed, are aground or are stranded already.
pub fn danger_comes_true(app: App, id: BoatId, answer: Slot) -> Bool {
  require app.is_players_turn() and app.game.slot is not none and id < 3
  require app.game.round() < 16 and app.forecast is none
  claim result

  (was_shown, warning) = (app.is_in_danger(id), app.warning(id, app.game.boats[id].square))
  var game = steps.after_turn(app.game) else return false
  (hand, wait) = (game.hand(:master), game.boats[id].stranded_turns)
  game.play(answer) catch _ { return false }
  is_stranded = game.boats[id].stranded_turns > wait
  if not was_shown { return not is_stranded }
  gale = warning else return false
  hand.has(gale) and (is_stranded or hand[answer] != gale)
}

// If the turn ends with a boat afloat, unstranded and unmarked, then whatever card the master plays
// and wherever it sails, a card that the player kept leaves that boat afloat and unstranded. It may
// still be hemmed in.
pub proof fn unmarked_boat_can_sail(app: App, id: BoatId, answer: Slot, moves: [Move]) {
  require app.is_players_turn() and app.game.slot is not none and id < 3
  require app.game.round() < 16 and app.forecast is none
  require app.game.is_afloat(id) and app.game.boats[id].stranded_turns == 0
  require not app.is_in_danger(id) and not app.could_be_stuck(id)
  claim any next: Slot {
    app.game.slot != next
      and lookahead.played_on(app.game, answer, moves, next) is some(later)
      and later.hindrance(id) is none
  }

  lookahead.unthreatened_boat_can_sail(app.game, id, answer, moves)
}
