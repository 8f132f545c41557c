// The rules of a game. Both sides act only through `play`, `sail` and `end_turn`.
part game_proofs

import random
import ./cards { Cards, Slot }
import ./chart { Pier, Square }
import ./fleet { Boat, BoatId, Lane, Side, boat_count }
import ./sailing { Passage }
import ./wind { Card, Tide }

pub const rounds = 16
const turns = 2 * rounds

pub type Game {
  pub readonly boats: [Boat; boat_count],
  // Every card so far, with the latest last.
  pub readonly played: List<Card> = [],
  // How many turns are over.
  pub readonly turn: Size = 0,
  // Which of the mover's cards is blowing, once they've played one.
  pub readonly slot: Slot? = none,
  scores: [Size; 2] = [0, 0],
  cards: [Cards; 2],
  lanes: [Lane; 6],
}
  // Each side always has its skiff, its cutter and its barge.
  claim every id: BoatId {
    (id, @boats[id].side) is (0..=2, :player) | (3..=5, :master)
      and (id, @boats[id].kind) is (0 | 3, :skiff) | (1 | 4, :cutter) | (2 | 5, :barge)
  }
  // Every turn begins with all the boats free to sail, and none is stranded for over two turns.
  claim every boat in @boats {
    boat.stranded_turns <= 2
      and (not boat.has_sailed or (@slot is not none and Int(boat.side) == @turn % 2))
  }
  // No side has more than it would if each of its boats had delivered in each of its turns.
  claim @scores[0]
    <= 10 * ((@turn + 1) / 2)
      + most_earned(@boats[0])
      + most_earned(@boats[1])
      + most_earned(@boats[2])
  claim @scores[1]
    <= 10 * (@turn / 2) + most_earned(@boats[3]) + most_earned(@boats[4]) + most_earned(@boats[5])
  // Only sailing moves a boat, earns points or shifts cargo.
  claim every method except [sail] {
    @scores == old @scores and @lanes == old @lanes and every id: BoatId {
      @boats[id].square == old @boats[id].square
        and @boats[id].bound_for == old @boats[id].bound_for
    }
  }
  // Two boats never share a square.
  claim every a in 0..boat_count {
    every b in 0..a { @boats[a].square != @boats[b].square }
  }
  // No cargo stays aboard at its pier, where it could be paid for again.
  claim every boat in @boats { not fleet.is_berth(boat.square, boat.bound_for) }
  // Each turn has exactly one card, and there's none after the last turn.
  claim @played.size == @turn + (if @slot is none { 0 } else { 1 }) and @played.size <= turns
  // The wind that's blowing is the card that the mover picked.
  claim if @slot is some(slot) { @played.last() == @cards[@turn % 2].hand[slot] }
  // Each side has a card left to draw for each of its turns to come.
  claim @cards[0].draws_left() == rounds - (@turn + 1) / 2
    and @cards[1].draws_left() == rounds - @turn / 2
  // Each card of a side's deck has been played or is still held. The one that's blowing is both.
  claim every side: Side, card: Card {
    is_blowing = @slot is not none and @turn % 2 == Int(side) and @played.last() == card
    times_played(@played, side, card) + @cards[Int(side)].copies_held(card)
      == cards.copies_dealt(card) + if is_blowing { 1 } else { 0 }
  }

// The most that a boat can have earned in the present turn.
spec fn most_earned(boat: Boat) -> Int {
  if boat.has_sailed { boat.kind.points } else { 0 }
}

// The player's cards are the first, the third and so on.
spec fn times_played(played: [Card], side: Side, card: Card) -> Int {
  latest = played.last() else return 0
  is_match = latest == card and (side is :player) == (played.size % 2 == 1)
  times_played(played[..played.size - 1], side, card) + if is_match { 1 } else { 0 }
}

pub table Refusal | message: Str {
  game_over       | "The game is over."
  card_played     | "A card has already been played."
  no_card         | "Pick a wind card first."
  not_yours       | "That boat isn't yours."
  has_sailed      | "That boat has already sailed this turn."
  stranded        | "That boat is stranded, and misses this turn."
  aground         | "That boat is aground. Another card might float it."
  too_shallow     | "There isn't enough water there."
  occupied        | "Another boat is there."
  out_of_reach    | "That square is out of reach in this wind."
}

pub fn Game.new(seed: u64) -> Game {
  claim result.turn == 0 and result.played.is_empty() and result.scores == [0, 0]
  claim every boat in result.boats { boat.stranded_turns == 0 }

  var rng = random.new(seed)
  cards = [Cards.deal(edit rng), Cards.deal(edit rng)]
  (a, b, c) = (rng.below(3), rng.below(3), rng.below(3))
  Game { boats: fleet.starting_boats([a, b, c]), cards, lanes: [c, a, b, c, a, b] }
}

pub fn Game.is_over(self) -> Bool {
  claim result == (@turn == 32)

  @turn == turns
}

pub fn Game.mover(self) -> Side {
  claim (result is :player) == (@turn % 2 == 0)

  if @turn % 2 == 0 { :player } else { :master }
}

pub fn Game.is_last_turn(self) -> Bool { @turn == turns - 1 }
pub fn Game.round(self) -> Int { min(@turn / 2 + 1, rounds) }
pub fn Game.score(self, side: Side) -> Size { @scores[Int(side)] }
pub fn Game.hand(self, side: Side) -> [Card; cards.hand_size] { @cards[Int(side)].hand }
pub fn Game.wind(self) -> Card? { @played.get(@turn) }
pub fn Game.tide(self) -> Tide { Tide.after(@played) }

// Says that two games differ at most in the cards that are still to be drawn.
pub spec fn Game.looks_like(self, other: Game) -> Bool {
  @boats == other.boats
    and @played == other.played
    and @turn == other.turn
    and @slot == other.slot
    and @scores == other.scores
    and @lanes == other.lanes
    and @cards[0].hand == other.cards[0].hand
    and @cards[1].hand == other.cards[1].hand
}

// Says that two games have the same hands and the same piles.
pub spec fn Game.has_same_cards(self, other: Game) -> Bool { @cards == other.cards }

// Returns the tide that there would be if this card were the next.
pub fn Game.tide_with(self, card: Card) -> Tide { Tide.after(@played + [card]) }

pub fn Game.depth(self, square: Square) -> Int {
  claim result == wind.depth_by_rule(@played, square) by {
    wind.depths_follow_the_rule(@played, square)
  }

  @tide().depth(square)
}

pub fn Game.is_afloat(self, id: BoatId) -> Bool {
  @depth(@boats[id].square) >= @boats[id].kind.draft
}

// Returns where the cargo that's waiting on a pier has to go.
pub fn Game.waiting_cargo(self, pier: Pier) -> Pier { fleet.destination(pier, @lanes[Int(pier)]) }

// Begins the turn with a card from the mover's hand. A gale may strand boats of either side.
pub fn Game.play(edit self, slot: Slot) {
  claim never panics
  claim succeeds == (not (old self).is_over() and old @slot is none)
  claim if fails { identical(self, old self) }
  claim if succeeds {
    @slot == slot and @played == old @played + [(old self).hand(@mover())[slot]]
  }

  claim @turn == old @turn and @scores == old @scores and @cards == old @cards
  claim every id: BoatId {
    @boats[id] == Boat { ..old @boats[id], stranded_turns: @boats[id].stranded_turns }
  }

  // A boat is stranded just when it runs aground as a gale is played, in the half of the chart that
  // the gale blows away from.
  claim every id: BoatId {
    is_exposed = succeeds and @played.last() is some(card) and can_strand(card, @boats[id].square)
    is_struck = is_exposed and (old self).is_afloat(id) and not @is_afloat(id)
    @boats[id].stranded_turns == if is_struck { 2 } else { old @boats[id].stranded_turns }
  }

  // No boat loses a turn to a card that raises its water, or leaves it as it is.
  claim every id: BoatId {
    if @boats[id].stranded_turns != old @boats[id].stranded_turns {
      @played.last() is some(card) and wind.lift(card, @boats[id].square) < 0
    }
  }

  if @is_over() { fail Refusal.game_over }
  if @slot is not none { fail Refusal.card_played }

  card = @hand(@mover())[slot]
  before = @tide()
  @played.push(card)
  @slot = slot
  if card.strength is :gale {
    after = Tide.after(@played)
    for edit boat in @boats { boat = after_gale(boat, card, before, after) }
  }
}

// The rule for where a card can strand a boat. Columns and rows count from 1 here.
spec fn can_strand(card: Card, square: Square) -> Bool {
  (column, row) = (square % 11 + 1, square / 11 + 1)
  card.strength is :gale and match card.direction {
    :east => 1 <= column <= 5
    :west => 7 <= column <= 11
    :south => 1 <= row <= 4
    :north => 6 <= row <= 9
  }
}

fn after_gale(boat: Boat, gale: Card, before: Tide, after: Tide) -> Boat {
  is_struck = strands(gale, before, after, boat.kind.draft, boat.square)
  if is_struck { Boat { ..boat, stranded_turns: fleet.stranding_turns } } else { boat }
}

// Returns true if a gale that changes the tide from `before` to `after` strands a boat of this
// draft.
fn strands(gale: Card, before: Tide, after: Tide, draft: Int, square: Square) -> Bool {
  gale.blows_away_from(square) and after.depth(square) < draft <= before.depth(square)
}

// Returns a gale in the rival's hand that would strand this boat if it stood on `square`.
pub fn Game.stranding_threat(self, boat: Boat, square: Square) -> Card? {
  @hand(boat.side.rival()).first_where(card => {
    card.strength is :gale and strands(card, @tide(), @tide_with(card), boat.kind.draft, square)
  })
}

// Returns why this boat can't sail at all just now, or none if it can.
pub fn Game.hindrance(self, id: BoatId) -> Refusal? {
  boat = @boats[id]
  if @slot is none { return :no_card }
  if boat.side != @mover() { return :not_yours }
  if boat.has_sailed { return :has_sailed }
  if boat.stranded_turns > 0 { return :stranded }
  if not @is_afloat(id) { return :aground }
  none
}

// Returns the conditions that this boat sails in, or none if it can't sail.
pub fn Game.passage(self, id: BoatId) -> Passage? {
  claim (result is not none) == @is_ready(@boats[id])
  claim if result is some(passage) { @is_sailing_in(@boats[id], passage) }

  if @hindrance(id) is not none { return none }
  boat = @boats[id]
  card = @played[@turn]
  Passage {
    start: boat.square,
    draft: boat.kind.draft,
    range: boat.kind.speed + card.strength.force,
    wind: card.direction,
    tide: @tide(),
    other_boats: @boats.map(other => other.square).filter(square => square != boat.square),
  }
}

spec fn Game.is_ready(self, boat: Boat) -> Bool {
  @slot is not none
    and boat.side == @mover()
    and not boat.has_sailed
    and boat.stranded_turns == 0
    and wind.depth_by_rule(@played, boat.square) >= boat.kind.draft
}

// Says that a passage has this boat, the latest card, the present depths and every other boat.
spec fn Game.is_sailing_in(self, boat: Boat, passage: Passage) -> Bool {
  card = @played.last() else return false
  passage.start == boat.square
    and passage.draft == boat.kind.draft
    and passage.wind == card.direction
    and passage.range == boat.kind.speed + card.strength.force
    and passage.tide == Tide.after(@played)
    and every square: Square {
      passage.other_boats.has(square)
        == (square != boat.square and @boats.any(other => other.square == square))
    }
}

pub spec fn Game.may_sail(self, id: BoatId, to: Square) -> Bool {
  @passage(id) is some(passage) and sailing.can_reach(passage, to, passage.range)
}

pub fn Game.destinations(self, id: BoatId) -> List<Square> {
  claim every square: Square { result.has(square) == @may_sail(id, square) }

  passage = @passage(id) else return []
  passage.destinations()
}

// Returns true if nothing hinders this boat, and yet it can reach no square but its own.
pub fn Game.is_hemmed_in(self, id: BoatId) -> Bool {
  claim result
    == (@hindrance(id) is none
      and every square: Square { square == @boats[id].square or not @may_sail(id, square) })

  @hindrance(id) is none and @destinations(id).all(square => square == @boats[id].square)
}

// Returns the squares of a cheapest route, or none if the move isn't allowed.
pub fn Game.route(self, id: BoatId, to: Square) -> List<Square>? {
  claim (result is not none) == @may_sail(id, to)
  claim if result is some(route) {
    @passage(id) is some(passage) and sailing.is_safe_route(passage, route, to)
  }

  (try @passage(id)).route(to)
}

// Returns why this move isn't allowed, or none if it is.
pub fn Game.refusal(self, id: BoatId, to: Square) -> Refusal? {
  claim (result is none) == @may_sail(id, to)

  if @destinations(id).has(to) { return none }
  if @hindrance(id) is some(reason) { return reason }
  if @depth(to) < @boats[id].kind.draft { return :too_shallow }
  if @boats.any(boat => boat.square == to) { :occupied } else { :out_of_reach }
}

// Moves a boat, which may also stay where it is. At its pier it delivers its cargo, and loads
// what's waiting there.
pub fn Game.sail(edit self, id: BoatId, to: Square) {
  claim never panics
  claim succeeds == (old self).may_sail(id, to)
  claim if fails { identical(self, old self) }

  // The boat keeps its side and its kind, and its cargo too unless it delivers that.
  claim if succeeds {
    boat = old @boats[id]
    is_delivery = fleet.is_berth(to, boat.bound_for)
    bound_for = if is_delivery { (old self).waiting_cargo(boat.bound_for) } else { boat.bound_for }
    @boats[id] == Boat { ..boat, square: to, bound_for, has_sailed: true }
  }

  // The pier that was loaded from puts out its next cargo, and the others keep theirs.
  claim every pier: Pier {
    (before, after) = ((old self).waiting_cargo(pier), @waiting_cargo(pier))
    is_loaded = succeeds and pier == old @boats[id].bound_for and fleet.is_berth(to, pier)
    if is_loaded { fleet.ships_in_turn(pier, before, after) } else { after == before }
  }

  claim every other: BoatId {
    if other != id { @boats[other] == old @boats[other] }
  }

  claim @played == old @played and @turn == old @turn and @slot == old @slot
  claim @cards == old @cards

  // No boat ends its move on the mud, or sails off it.
  claim if succeeds { (old self).is_afloat(id) and @is_afloat(id) }

  // Only the boat's owner is paid, and only for a delivery.
  claim every side: Side {
    @score(side) - (old self).score(side)
      == if succeeds and side == @boats[id].side and fleet.is_berth(to, old @boats[id].bound_for) {
        @boats[id].kind.points
      } else {
        0
      }
  }

  if @refusal(id, to) is some(reason) { fail reason }

  var boat = Boat { ..@boats[id], square: to, has_sailed: true }
  pier = boat.bound_for
  if fleet.is_berth(to, pier) {
    boat.bound_for = @waiting_cargo(pier)
    @lanes[Int(pier)] = (@lanes[Int(pier)] + 1) % 3
    @scores[Int(boat.side)] += boat.kind.points
  }

  @boats[id] = boat
}

// Boats that haven't sailed stay where they are.
pub fn Game.end_turn(edit self) {
  claim never panics
  claim succeeds == (old @slot is not none)
  claim if fails { identical(self, old self) }
  claim if succeeds { @turn == old @turn + 1 and @slot is none }
  claim @played == old @played and @scores == old @scores

  // Each boat stays where it is with its cargo, and may sail again.
  claim if succeeds {
    every id: BoatId {
      @boats[id]
        == Boat { ..old @boats[id], has_sailed: false, stranded_turns: @boats[id].stranded_turns }
    }
  }

  // Whoever moved draws a card in place of the one that they played, and the rival draws nothing.
  claim if old @slot is some(slot) {
    mover = Int((old self).mover())
    @cards[mover].is_after_draw(old @cards[mover], slot)
      and @cards[1 - mover] == old @cards[1 - mover]
  }

  // Nobody stays stranded: each of the owner's turns takes one off the wait.
  claim every id: BoatId {
    waited = if succeeds and @boats[id].side == (old self).mover() { 1 } else { 0 }
    @boats[id].stranded_turns == max(old @boats[id].stranded_turns - waited, 0)
  }

  slot = @slot else fail Refusal.no_card
  side = @mover()
  @cards[Int(side)].replace(slot)
  for edit boat in @boats {
    if boat.side == side { boat = rested(boat) }
  }

  @slot = none
  @turn += 1
}

fn rested(boat: Boat) -> Boat {
  Boat { ..boat, has_sailed: false, stranded_turns: max(boat.stranded_turns - 1, 0) }
}
