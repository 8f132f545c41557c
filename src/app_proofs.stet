// Follows the player through several actions. Only the prover uses these.
part of app

// After any change of card, one undo for each move that was kept and one for the card bring back
// the game and the wake as they were when the turn began.
pub fn undo_restores_the_turn(take app: App, slot: Slot) -> Bool {
  require app.is_players_turn() and app.forecast is none
  claim result

  start = (copy app.turn_start, copy app.wake)
  app.select_card(slot) catch _ { return false }
  kept = app.kept_count()
  for undone in 0..kept {
    invariant app.kept_count() == kept - undone

    app.undo()
  }

  app.undo()
  (app.game, app.wake) == start
}

// Looking at other cards costs nothing: back at the card that the player had, all is as they left
// it but for the selected boat, the cursor and the advice.
pub fn returning_restores_the_moves(take app: App, others: [Slot], slot: Slot) -> Bool {
  require app.is_players_turn() and app.forecast is none and app.game.slot == slot
  require others.size > 0 and others.first() != slot and others.last() != slot
  require every at in 1..others.size { others[at - 1] != others[at] }
  claim result

  left = copy app
  for at, other in others {
    invariant app.game.slot == if at == 0 { slot } else { others[at - 1] }
    invariant app
      == App { ..left, game: app.game, boat: app.boat, cursor: app.cursor, notice: app.notice }

    app.select_card(other) catch _ { return false }
  }

  app.select_card(slot) catch _ { return false }
  app == App { ..left, boat: app.boat, cursor: app.cursor, notice: app.notice }
}
