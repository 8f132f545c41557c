// The harbor master's judgment. It tries each card on a copy of the game, and looks no further than
// the cards that its rival could answer with. Worth is counted in points times squares gained.
part master_proofs

import ./cards { Slot }
import ./chart { Pier, Square }
import ./fleet { Boat, BoatId, Kind, Side }
import ./game as rules { Game }
import ./sailing { Heading }
import ./steps { Move }

pub data Plan { slot: Slot, moves: List<Move> }

// These weights are in squares of progress.
const delivery_bonus = 2
const lost_turn = 3
const shoal_detour = 2

// What a gale has to gain over the other cards before it's worth spending.
const gale_reserve = 6

// Longer than any voyage.
const far = 999
type Distance = Int where 0 <= it <= far

// Returns the mover's turn. The game must be waiting for a card.
pub fn plan_turn(game: Game) -> Plan {
  require not game.is_over() and game.slot is none
  claim never panics
  claim terminates

  // The rules accept its card, and then each of its moves in order.
  claim outcome(game, result.slot, result.moves) is not none

  // Drawing is the only way to learn what's in a pile, and the master doesn't, even on its copies.
  claim cards.Cards.replace never called

  options = List.filled_by(cards.hand_size, slot => plan_with(game, slot))
  (plan, _) = options.max_by(option => option.1) else panic("a hand is never empty")
  plan
}

// Returns the game after a card and some moves, or none if the rules refuse any of them.
spec fn outcome(game: Game, slot: Slot, moves: [Move]) -> Game? {
  move = moves.last() else return steps.after_card(game, slot)
  steps.after_move(try outcome(game, slot, moves[..moves.size - 1]), move)
}

// A copy of the game, with the moves that have been tried on it.
data Trial { game: Game, moves: List<Move> = [] }

fn Trial.new(game: Game, slot: Slot) -> Trial {
  require not game.is_over() and game.slot is none
  claim never panics
  claim terminates

  Trial { game: steps.after_card(game, slot) else panic("the game was waiting for a card") }
}

// A boat that can't sail is left where it is.
fn Trial.with_best_move(take self, id: BoatId) -> Trial {
  require @moves.size < 3
  claim never panics
  claim terminates
  claim result.moves.size <= old @moves.size + 1

  // In the game's last turn, a boat that can reach its pier delivers.
  claim if old @game.turn == 31 and can_deliver(old @game, id) {
    result.game.score(:master) == (old @game).score(:master) + old @game.boats[id].kind.points
  }

  if best_square(@game, id) is some(to) {
    move = Move { boat: id, to }
    @game = steps.after_move(@game, move) else panic("a boat can sail to any of its destinations")
    @moves.push(move)
  }

  self
}

spec fn can_deliver(game: Game, id: BoatId) -> Bool {
  any square: Square {
    game.may_sail(id, square) and fleet.is_berth(square, game.boats[id].bound_for)
  }
}

// In the last turn a boat only sails to deliver, so that it can't get in another's way for nothing.
fn best_square(game: Game, id: BoatId) -> Square? {
  (boat, squares) = (game.boats[id], game.destinations(id))
  if game.is_last_turn() {
    return squares.first_where(square => fleet.is_berth(square, boat.bound_for))
  }

  squares.max_by(square => square_worth(game, boat, square))
}

// The barge goes first, since it earns the most and has the fewest squares to choose from.
fn best_moves(game: Game, slot: Slot) -> Trial {
  require not game.is_over() and game.slot is none
  claim outcome(game, slot, result.moves) == result.game

  [skiff, cutter, barge] = fleet.boats_of(game.mover())
  Trial(game, slot).with_best_move(barge).with_best_move(cutter).with_best_move(skiff)
}

// Returns the best moves under one card, and what the turn is worth.
fn plan_with(game: Game, slot: Slot) -> (Plan, Int) {
  require not game.is_over() and game.slot is none
  claim never panics
  claim terminates
  claim outcome(game, result.0.slot, result.0.moves) is not none

  trial = best_moves(game, slot)
  plan = Plan { slot, moves: trial.moves }

  // No turn follows the last, so only the score counts then.
  if game.is_last_turn() { return (plan, trial.game.score(game.mover())) }
  var worth = turn_worth(game, trial.game)

  // A gale is worth keeping for a better chance, until the last few rounds.
  is_early = game.round() < rules.rounds - 2
  if is_early and game.hand(game.mover())[slot].strength is :gale { worth -= gale_reserve }
  (plan, worth)
}

// Returns what the mover's squares are worth, and how much more the tide costs the rival.
fn turn_worth(start: Game, end: Game) -> Int {
  fleet_worth(start, end, :player) + fleet_worth(start, end, :master)
}

fn fleet_worth(start: Game, end: Game, side: Side) -> Int {
  [skiff, cutter, barge] = fleet.boats_of(side)
  boat_worth(start, end, skiff) + boat_worth(start, end, cutter) + boat_worth(start, end, barge)
}

fn boat_worth(start: Game, end: Game, id: BoatId) -> Int {
  claim result.abs() <= 10 * far

  boat = start.boats[id]
  loss = delay(end, id) * boat.kind.points
  if boat.side == start.mover() {
    square_worth(end, boat, end.boats[id].square) - loss
  } else {
    loss
  }
}

// Returns about how much progress a boat will lose to the tide that this turn leaves.
fn delay(game: Game, id: BoatId) -> Int {
  stranded_turns = game.boats[id].stranded_turns
  if stranded_turns > 0 { stranded_turns * lost_turn } else if game.is_afloat(id) { 0 } else { 1 }
}

fn square_worth(game: Game, boat: Boat, square: Square) -> Int {
  distance = distances[Int(boat.kind)][Int(boat.bound_for)][square]
  progress = if fleet.is_berth(square, boat.bound_for) { delivery_bonus } else { -distance }
  (progress - exposure_cost(game, boat, square)) * boat.kind.points
}

// Returns about how much progress the rival's next card could cost a boat on this square.
fn exposure_cost(game: Game, boat: Boat, square: Square) -> Int {
  if game.stranding_threat(boat, square) is not none { return lost_turn + 1 }
  answers = game.hand(boat.side.rival())
  if answers.any(card => game.tide_with(card).depth(square) < boat.kind.draft) { 1 } else { 0 }
}

// For each kind of boat and each pier, how far each square is from a berth.
const distances: List<List<List<Distance>>> =
  Kind.all.map(kind => Pier.all.map(pier => distances_to(pier, kind)))

// A square that's too shallow in a calm counts as a detour, since a tide may yet open it.
fn distances_to(pier: Pier, kind: Kind) -> List<Distance> {
  var found: List<Distance> =
    List.filled_by(chart.square_count, square => if fleet.is_berth(square, pier) { 0 } else { far })
  var has_changed = true
  while has_changed {
    has_changed = false
    for square in 0..chart.square_count {
      seabed = chart.seabed(square) else continue
      through = found[square] + 1 + max(kind.draft - seabed, 0) * shoal_detour
      for heading in Heading.all {
        from = sailing.step_back(square, heading) else continue
        if through < found[from] { (found[from], has_changed) = (through, true) }
      }
    }
  }

  found
}
