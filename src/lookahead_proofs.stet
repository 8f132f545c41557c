// Follows the real game to the player's next turn, to show that what was foreseen comes true.
part of lookahead

// Only the prover uses this. It makes those of the moves that the rules accept.
fn after_masters_moves(take game: Game, moves: [Move]) -> Game {
  require game.mover() is :master
  claim is_as_shown(result, old game) and result.hand(:player) == (old game).hand(:player)

  for move in moves {
    invariant is_as_shown(game, old game) and game.hand(:player) == (old game).hand(:player)

    game.sail(move.boat, move.to) catch _ {}
  }

  game
}

// Says that two games have the same depths, which follow from the cards, and the same player's
// boats.
spec fn is_as_shown(game: Game, shown: Game) -> Bool {
  game.played == shown.played
    and game.turn == shown.turn
    and game.slot == shown.slot
    and every id in 0..3 { game.boats[id] == shown.boats[id] }
}

// Only the prover uses this. It plays on by the rules, with any moves of the master's, as far as
// the player's next card. It returns none if the rules refuse.
pub fn played_on(take game: Game, answer: Slot, moves: [Move], next: Slot) -> Game? {
  require is_possible(game)
  claim result == next_turn(after_masters_moves(next_turn(old game, answer), moves), next)

  game.end_turn() catch _ { return none }
  game.play(answer) catch _ { return none }
  game = after_masters_moves(game, moves)
  game.end_turn() catch _ { return none }
  game.play(next) catch _ { return none }
  game
}

// If the cards are played as forecast, the depths and the player's boats are as they were shown,
// all through the master's turn and as the player's next begins.
pub proof fn forecast_comes_true(game: Game, answer: Slot, moves: [Move], next: Slot) {
  require is_possible(game) and game.slot != next

  spec answered = next_turn(game, answer)
  spec sailed = after_masters_moves(answered, moves)
  claim is_as_shown(sailed, game_after(game, answer, none))
  claim played_on(game, answer, moves, next) is some(real)
    and is_as_shown(real, game_after(game, answer, next))

  prove every id in 0..3 {
    next_turn(sailed, next).boats[id] == next_turn(answered, next).boats[id]
  } by {
    boat_fares_alike(sailed, answered, next, id)
  }
}

// The order of the piles can't change a forecast's tide or its boats.
pub proof fn forecast_ignores_the_piles(game: Game, other: Game, answer: Slot, next: Slot?) {
  require game.looks_like(other), is_possible(game) and next != game.slot

  spec shown = game_after(game, answer, next)
  spec twin = game_after(other, answer, next)
  claim shown.played == twin.played
  claim every id: BoatId { shown.boats[id] == twin.boats[id] } by {
    boat_fares_alike(game, other, answer, id)
    if next is some(slot) {
      boat_fares_alike(next_turn(game, answer), next_turn(other, answer), slot, id)
    }
  }
}

// What the next card does to a boat depends on just that boat, that card and the tide.
proof fn boat_fares_alike(game: Game, other: Game, slot: Slot, id: BoatId) {
  require game.slot is not none and other.slot is not none and game.turn < 31
  require game.turn == other.turn
    and game.played == other.played
    and game.boats[id] == other.boats[id]
  require game.hand(game.mover().rival())[slot] == other.hand(game.mover().rival())[slot]
  claim next_turn(game, slot).boats[id] == next_turn(other, slot).boats[id]
}

// A boat that's under neither threat is afloat and unstranded with a card that the player kept.
pub proof fn unthreatened_boat_is_unhindered(game: Game, id: BoatId, answer: Slot, moves: [Move]) {
  require is_possible(game) and id < 3 and game.boats[id].stranded_turns == 0
  require game.stranding_threat(game.boats[id], game.boats[id].square) is none
  require stuck_threat(game, id + 1, game.boats[id].square) is none
  claim any next: Slot {
    game.slot != next
      and played_on(game, answer, moves, next) is some(later)
      and later.hindrance(id) is none
  }

  spec card = game.hand(:master)[answer]
  spec square = game.boats[id].square
  prove not leaves_stuck(game, card, id + 1, square)
  prove every next: Slot {
    if game.slot != next
        and wind.depth_by_rule(game.played + [card, game.hand(:player)[next]], square) > id {
      played_on(game, answer, moves, next) is some(later) and later.hindrance(id) is none
    }
  } by {
    if game.slot != next
        and wind.depth_by_rule(game.played + [card, game.hand(:player)[next]], square) > id {
      floated_boat_is_unhindered(game, id, answer, moves, next)
    }
  }
}

proof fn floated_boat_is_unhindered(
  game: Game,
  id: BoatId,
  answer: Slot,
  moves: [Move],
  next: Slot,
) {
  require is_possible(game) and id < 3 and game.boats[id].stranded_turns == 0 and game.slot != next
  require game.stranding_threat(game.boats[id], game.boats[id].square) is none
  require wind.depth_by_rule(
    game.played + [game.hand(:master)[answer], game.hand(:player)[next]],
    game.boats[id].square,
  ) > id
  claim played_on(game, answer, moves, next) is some(later) and later.hindrance(id) is none

  spec answered = next_turn(game, answer)
  spec sailed = after_masters_moves(answered, moves)
  spec later = next_turn(sailed, next)
  unthreatened_boat_is_spared(game, id, answer)
  prove later.played == game.played + [game.hand(:master)[answer], game.hand(:player)[next]]
  prove later.is_afloat(id)
}

proof fn unthreatened_boat_is_spared(game: Game, id: BoatId, answer: Slot) {
  require is_possible(game) and id < 3 and game.boats[id].stranded_turns == 0
  require game.stranding_threat(game.boats[id], game.boats[id].square) is none
  claim next_turn(game, answer).boats[id].stranded_turns == 0

  spec card = game.hand(:master)[answer]
  spec boat = game.boats[id]
  spec answered = next_turn(game, answer)
  prove answered.boats[id].square == boat.square and answered.boats[id].kind == boat.kind
  prove answered.tide() == game.tide_with(card)
  prove not (card.strength is :gale
    and card.blows_away_from(boat.square)
    and game.is_afloat(id)
    and not answered.is_afloat(id))
}
