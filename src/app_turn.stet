// The player's turn: its card, its remembered moves, and taking them back.
//
// Selecting a card really plays it, on the game that the screen shows. So there's no separate
// preview that could disagree with the rules, and changing one's mind plays the turn again.
part of app

// Starts the turn again with this card, and carries over the moves that the rules allow with it.
// The card that's selected already takes them all back.
pub fn App.select_card(edit self, slot: Slot) {
  require @forecast is none
  claim succeeds == not @game.is_over()
  claim if succeeds {
    @game.slot == slot
      and @game.played == @turn_start.played + [@turn_start.hand(@turn_start.mover())[slot]]
  }

  claim @turn_start == old @turn_start

  // With the same card, every move is taken back, with its points and its cargo.
  claim if succeeds and (old @game.slot == slot or (old @moves).is_empty()) {
    @moves.is_empty() and is_unmoved(@game, @turn_start)
  }

  // With another, it's as if it had come first and the same moves been tried. None is forgotten.
  claim if succeeds and old @game.slot != slot {
    steps.after_card(@turn_start, slot) is some(fresh)
      and @game == after_trying(fresh, old @moves)
      and @moves == old @moves
  }

  // No boat ends up where the player didn't send it, or sails off the mud or onto it.
  claim every id: BoatId {
    (boat, start) = (@game.boats[id], @turn_start.boats[id])
    if succeeds and boat.has_sailed {
      (old @moves).has(Move { boat: id, to: boat.square })
        and boat.stranded_turns == 0
        and min(@game.depth(start.square), @game.depth(boat.square)) >= boat.kind.draft
    } else if succeeds {
      boat == Boat { ..start, stranded_turns: boat.stranded_turns }
    }
  }

  if @game.slot == slot { @moves.clear() }
  @game = replay(@turn_start, slot, @moves)
  @skip_hindered_boat()
  @notice = if @moves.is_empty() { none } else { :moves_kept(@kept_count()) }
}

spec fn is_unmoved(game: Game, start: Game) -> Bool {
  every side: Side { game.score(side) == start.score(side) }
    and every pier: Pier { game.waiting_cargo(pier) == start.waiting_cargo(pier) }
    and every id: BoatId {
      game.boats[id] == Boat { ..start.boats[id], stranded_turns: game.boats[id].stranded_turns }
    }
}

// Sails the selected boat to the cursor, or says why it can't.
pub fn App.sail(edit self) {
  require @forecast is none

  // The move is made if its square is highlighted, and nothing happens otherwise.
  claim if (old self).highlights().has(old @cursor) {
    @game.boats[old @boat].square == old @cursor and @game.boats[old @boat].has_sailed
  } else {
    identical(@game, old @game)
  }

  // A move that's made goes last, in place of any dropped move of that boat. The others stand.
  claim @moves
    == if (old self).highlights().has(old @cursor) {
      (old @moves).filter(move => move.boat != old @boat)
        + [Move { boat: old @boat, to: old @cursor }]
    } else {
      old @moves
    }

  @game.sail(@boat, @cursor) catch refusal {
    @notice = :refusal(refusal.message)
    return
  }

  proof if @game.slot is some(slot) and steps.after_card(@turn_start, slot) is some(fresh) {
    replay.dropped_move_is_idle(fresh, @moves, @boat)
  }

  @moves.retain(move => move.boat != @boat)
  @moves.push(Move { boat: @boat, to: @cursor })
  @notice = none
  @skip_hindered_boat()
}

// Takes back the last move that's kept, or else the card, and forgets the moves made after it.
pub fn App.undo(edit self) {
  require @forecast is none
  claim @turn_start == old @turn_start
  claim if (old self).last_kept() is some(at) {
    steps.after_move(@game, old @moves[at]) == old @game
      and @boat == old @moves[at].boat
      and @moves == (old @moves)[..at]
  } else {
    @game == @turn_start and @moves.is_empty()
  }

  claim @kept_count() == max((old self).kept_count() - 1, 0)

  if @game.slot is some(slot) and @last_kept() is some(at) {
    proof if steps.after_card(@turn_start, slot) is some(fresh) {
      replay.last_kept_move_is_final(fresh, @moves, at)
    }

    @boat = @moves[at].boat
    @moves.truncate(at)
    @game = replay(@turn_start, slot, @moves) catch _ { panic("the card began this turn") }
  } else {
    @moves.clear()
    @game = @turn_start
  }

  @select_boat(@boat)
}

// Returns the position of the last remembered move that the selected card allows.
fn App.last_kept(self) -> Int? {
  claim (result is none) == (@kept_count() == 0)

  @moves.find_last_where(move => @game.boats[move.boat].has_sailed)
}

fn App.kept_count(self) -> Size { own_boats.count(id => @game.boats[id].has_sailed) }

// Returns the boats whose remembered moves the selected card doesn't allow.
pub fn App.dropped_boats(self) -> List<BoatId> {
  own_boats.filter(id => not @game.boats[id].has_sailed and @moves.any(move => move.boat == id))
}

// Returns true if a card is selected and no boat is left to sail.
pub fn App.has_finished_sailing(self) -> Bool {
  @game.slot is not none and own_boats.all(id => @game.hindrance(id) is not none)
}

// Ends the player's turn, or says why it can't end yet.
pub fn App.end_turn(edit self) {
  require @forecast is none

  // Once a card is selected the turn always ends, and what's on the board is what counts.
  claim if old @game.slot is none {
    @game == old @game
  } else {
    @game.turn == old @game.turn + 1
      and @turn_start == @game
      and @moves.is_empty()
      and (old @game.turn % 2 == 1 or @wake.is_empty())
      and @game.played == old @game.played
      and every side: Side { @game.score(side) == (old @game).score(side) }
      and every id: BoatId { @game.boats[id].square == old @game.boats[id].square }
  }

  claim if old @game.slot is not none { steps.after_turn(old @game) == @game }

  @pass_the_turn() catch refusal { @notice = :refusal(refusal.message) }
}
