// The harbor master's judgment. It tries each card on a copy of the game, and looks no further than
// the cards that its rival could answer with. Worth is counted in points times squares gained.
import ./cards { Slot }
import ./chart { Pier, Square }
import ./fleet { Boat, BoatId, Kind }
import ./game as rules { Game }
import ./sailing { Heading }

pub data Move { boat: BoatId, to: Square }
pub data Plan { slot: Slot, moves: List<Move> }

// These weights are in squares of progress.
const delivery_bonus = 2
const lost_turn = 3
const shoal_detour = 2

// What a gale has to gain over the other cards before it's worth spending.
const gale_reserve = 6

// Longer than any voyage.
const far = 999

// Returns the mover's turn. The game must be waiting for a card.
pub fn plan_turn(game: Game) -> Plan {
  require not game.is_over() and game.slot is none

  // Drawing is the only way to learn what's in a pile, and the master doesn't, even on its copies.
  claim cards.Cards.replace never called

  options = List.filled_by(cards.hand_size, slot => plan_with(game, slot))
  (plan, _) = options.max_by(option => option.1) else panic("a hand is never empty")
  plan
}

// Returns the best moves under one card, and what the turn is worth.
fn plan_with(game: Game, slot: Slot) -> (Plan, Int) {
  var trial = copy game, moves = List<Move>(), worth = 0
  trial.play(slot) catch _ { panic("the game was waiting for a card") }

  // The barge goes first, since it earns the most and has the fewest squares to choose from.
  for id in reverse fleet.boats_of(game.mover()) {
    boat = trial.boats[id]
    best = trial.destinations(id).max_by(square => square_worth(trial, boat, square))
    worth += square_worth(trial, boat, best else boat.square)
    if best is some(to) {
      trial.sail(id, to) catch _ { panic("a boat can sail to any of its destinations") }
      moves.push(Move { boat: id, to })
    }
  }

  for id in 0..fleet.boat_count {
    loss = delay(trial, id) * trial.boats[id].kind.points
    worth += if trial.boats[id].side == game.mover() { -loss } else { loss }
  }

  // A gale is worth keeping for a better chance, until the last few rounds.
  is_early = game.round() < rules.rounds - 2
  if is_early and game.hand(game.mover())[slot].strength is :gale { worth -= gale_reserve }
  (Plan { slot, moves }, worth)
}

// Returns about how much progress a boat will lose to the tide that this turn leaves.
fn delay(game: Game, id: BoatId) -> Int {
  stranded_turns = game.boats[id].stranded_turns
  if stranded_turns > 0 { stranded_turns * lost_turn } else if game.is_afloat(id) { 0 } else { 1 }
}

fn square_worth(game: Game, boat: Boat, square: Square) -> Int {
  distance = distances[Int(boat.kind)][Int(boat.bound_for)][square]
  progress = if fleet.is_berth(square, boat.bound_for) { delivery_bonus } else { -distance }
  (progress - danger(game, boat, square)) * boat.kind.points
}

// Returns about how much progress the rival's next card could cost a boat on this square.
fn danger(game: Game, boat: Boat, square: Square) -> Int {
  if game.stranding_threat(boat, square) is not none { return lost_turn + 1 }
  answers = game.hand(boat.side.rival())
  if answers.any(card => game.tide_with(card).depth(square) < boat.kind.draft) { 1 } else { 0 }
}

// For each kind of boat and each pier, how far each square is from a berth.
const distances: List<List<List<Int>>> =
  Kind.all.map(kind => Pier.all.map(pier => distances_to(pier, kind)))

// A square that's too shallow in a calm counts as a detour, since a tide may yet open it.
fn distances_to(pier: Pier, kind: Kind) -> List<Int> {
  var found =
    List.filled_by(chart.square_count, square => if fleet.is_berth(square, pier) { 0 } else { far })
  var has_changed = true
  while has_changed {
    has_changed = false
    for square in 0..chart.square_count {
      seabed = chart.seabed(square) else continue
      through = found[square] + 1 + max(kind.draft - seabed, 0) * shoal_detour
      for heading in Heading.all {
        from = sailing.step_back(square, heading) else continue
        if through < found[from] { (found[from], has_changed) = (through, true) }
      }
    }
  }

  found
}
