import ./chart { square_at }
import ./wind { Direction, Strength }

const my_skiff = 0
const my_cutter = 1
const my_barge = 2
const their_cutter = 4
const their_barge = 5

// Returns the first deal in which each side holds these cards.
fn dealt(mine: [Card], theirs: [Card]) -> Game {
  var seed: u64 = 0
  loop {
    game = Game.new(seed)
    holds_mine = mine.all(card => game.hand(:player).has(card))
    if holds_mine and theirs.all(card => game.hand(:master).has(card)) { return game }
    seed += 1
  }
}

fn card(direction: Direction, strength: Strength) -> Card { Card { direction, strength } }

fn Game.blow(edit self, wanted: Card) {
  @play(@hand(@mover()).find(wanted) else panic("that card isn't in the hand"))
}

fn Game.pass_with(edit self, wanted: Card) {
  @blow(wanted)
  @end_turn()
}

test "a turn is one card, then at most one move for each of the mover's boats" {
  var game = dealt([card(:north, :breeze)], [])
  expect game.sail(my_skiff, square_at(2, 6)) fails :no_card
  expect game.end_turn() fails :no_card
  game.blow(card(:north, :breeze))
  expect game.play(0) fails :card_played
  expect game.sail(their_barge, square_at(9, 3)) fails :not_yours
  game.sail(my_skiff, square_at(2, 6))
  expect game.sail(my_skiff, square_at(2, 5)) fails :has_sailed
  game.end_turn()
  expect game.mover() == :master and game.round() == 1 and game.wind() is none
}

test "a move that's refused says why" {
  var game = dealt([card(:north, :breeze)], [])
  game.blow(card(:north, :breeze))
  expect game.sail(my_barge, square_at(2, 3)) fails :too_shallow
  expect game.sail(my_barge, square_at(1, 5)) fails :out_of_reach
  expect game.sail(my_skiff, square_at(1, 4)) fails :occupied
}

test "a delivery is paid once, and the boat takes the pier's next cargo" {
  var game = dealt([card(:east, :wind)], [])
  game.boats[my_barge] = Boat { ..game.boats[my_barge], square: square_at(7, 4), bound_for: :c }
  waiting = game.waiting_cargo(:c)
  game.blow(card(:east, :wind))
  game.sail(my_barge, square_at(9, 3))
  expect (game.score(:player), game.score(:master)) == (5, 0)
  expect game.boats[my_barge].bound_for == waiting and game.waiting_cargo(:c) != waiting
}

test "a pier ships to each of its three piers in turn, whoever loads" {
  var game = dealt([card(:east, :breeze)], [card(:east, :breeze)]), loaded = List<Pier>()
  waiting = Pier.all.map(pier => game.waiting_cargo(pier))

  // Each side's skiff and cutter start just short of pier C, with cargo for it.
  starts = [(0, square_at(8, 3)), (1, square_at(8, 5)), (3, square_at(9, 2)), (4, square_at(9, 6))]
  for (id, square) in starts {
    game.boats[id] = Boat { ..game.boats[id], square, bound_for: :c }
  }

  for berths in [[square_at(9, 3), square_at(9, 5)], [square_at(10, 3), square_at(10, 5)]] {
    game.blow(card(:east, :breeze))
    for at, berth in berths {
      id = fleet.boats_of(game.mover())[at]
      game.sail(id, berth)
      loaded.push(game.boats[id].bound_for)
    }

    game.end_turn()
  }

  expect loaded[..3].sorted_by(pier => Int(pier)) == [:a, :e, :f] and loaded[3] == loaded[0]
  expect Pier.all.all(pier => pier == :c or game.waiting_cargo(pier) == waiting[Int(pier)])
  expect (game.score(:player), game.score(:master)) == (2 + 3, 2 + 3)
}

test "a boat's range is its speed plus the wind's force" {
  (strength, ranges) = each((Strength.breeze, [4, 3, 2]), (:wind, [5, 4, 3]), (:gale, [6, 5, 4]))
  var game = dealt([card(:north, strength)], [])
  game.blow(card(:north, strength))
  for id, range in ranges { expect game.passage(id)?.range == range }
}

test "another pier doesn't take the cargo" {
  var game = dealt([card(:east, :wind)], [])
  game.boats[my_barge] = Boat { ..game.boats[my_barge], square: square_at(7, 4), bound_for: :b }
  game.blow(card(:east, :wind))
  game.sail(my_barge, square_at(9, 3))
  expect game.score(:player) == 0 and game.boats[my_barge].bound_for == :b
}

test "a gale strands a rival for two turns, even if the water comes back" {
  var game = dealt([card(:west, :gale)], [card(:east, :gale)])
  game.boats[their_barge].square = square_at(9, 3)
  game.pass_with(card(:west, :gale))
  expect not game.is_afloat(their_barge) and game.boats[their_cutter].stranded_turns == 0

  game.blow(card(:east, :gale))
  expect game.is_afloat(their_barge) and game.hindrance(their_barge) == :stranded
  game.end_turn()
  for left in [1, 0] {
    game.play(0)
    game.end_turn()
    expect game.boats[their_barge].stranded_turns == left
    game.play(0)
    expect (game.hindrance(their_barge) == :stranded) == (left > 0)
    game.end_turn()
  }
}

test "a gale strands its owner's boats too" {
  var game = dealt([card(:east, :gale)], [])
  game.boats[my_barge].square = square_at(1, 3)
  game.blow(card(:east, :gale))
  expect game.hindrance(my_barge) == :stranded
}

test "a lesser wind only grounds a boat until the water comes back" {
  var game = dealt([card(:west, :wind)], [card(:east, :wind), card(:north, :breeze)])
  game.boats[their_barge].square = square_at(9, 3)
  game.pass_with(card(:west, :wind))

  var left_dry = copy game
  left_dry.blow(card(:north, :breeze))
  expect left_dry.hindrance(their_barge) == :aground
  game.blow(card(:east, :wind))
  expect game.hindrance(their_barge) is none
}

test "a gale doesn't strand a boat that was already aground" {
  var game = dealt([card(:west, :gale)], [])
  game.boats[their_barge].square = square_at(10, 2)
  game.blow(card(:west, :gale))
  expect game.boats[their_barge].stranded_turns == 0
}

// Moves a boat, and plays a gale after these cards. Returns the boat's depth before and after, and
// how many turns it's stranded for.
fn meet_gale(played: [Card], id: BoatId, square: Square, direction: Direction) -> (Int, Int, Int) {
  gale = card(direction, :gale)
  var game = dealt([], [gale])
  (game.played, game.turn) = (copy played, played.size)
  game.boats[id].square = square
  before = game.depth(square)
  game.blow(gale) catch _ { panic("it's the master's turn") }
  (before, game.depth(square), game.boats[id].stranded_turns)
}

test "a gale doesn't strand a boat that it blows the water toward" {
  played = [card(:north, :gale), card(:south, :wind), card(:east, :wind)]
  expect meet_gale(played, each(my_barge, their_barge), square_at(3, 2), :west) == (3, 2, 0)
}

test "a gale doesn't strand a boat in the middle row" {
  played = [card(:west, :breeze), card(:east, :gale), card(:south, :breeze)]
  expect meet_gale(played, each(my_cutter, their_cutter), square_at(2, 4), :north) == (2, 1, 0)
}

test "a gale strands a boat in the half that it blows away from" {
  expect meet_gale([card(:east, :wind)], my_barge, square_at(1, 4), :east) == (3, 1, 2)
}

test "any game can be played to its end, which is after sixteen turns each" (seed: u64) {
  var game = Game.new(seed), rng = random.new(seed), movers = List<Side>()
  while not game.is_over() {
    movers.push(game.mover())
    game.play(rng.below(cards.hand_size))
    for id in fleet.boats_of(game.mover()) {
      if rng.choice(game.destinations(id)) is some(to) { game.sail(id, to) }
    }

    game.end_turn()
  }

  expect movers.size == 32 and movers.count(side => side == :player) == 16
  expect game.play(0) fails :game_over
}

test "the first card of a game can't ground a boat" {
  game = Game.new(0)
  tide = game.tide_with(card(each(Direction.all), each(Strength.all)))
  expect game.boats.all(boat => tide.depth(boat.square) >= boat.kind.draft)
}

test "a boat is under threat of a gale just when one would strand it" (seed: u64, slot: Slot) {
  var game = Game.new(seed), rng = random.new(seed)
  game.play(slot)
  id = fleet.boats_of(:player)[rng.below(3)]
  to = rng.choice(game.destinations(id)) else panic("the first card grounds no boat")
  is_threatened = game.stranding_threat(game.boats[id], to) is not none
  game.sail(id, to)
  game.end_turn()

  var is_stranded = false
  for answer in 0..cards.hand_size {
    var next = copy game
    next.play(answer)
    if next.boats[id].stranded_turns > 0 { is_stranded = true }
  }

  expect is_threatened == is_stranded
}

test "each side plays its own deck, and draws in place of the card that it played" (seed: u64) {
  var game = Game.new(seed), rng = random.new(seed), seen = [List<Card>(), List<Card>()]
  while not game.is_over() {
    (before, mover, slot) = (copy game, game.mover(), rng.below(4))
    game.play(slot)
    game.end_turn()
    seen[Int(mover)].push(before.hand(mover)[slot])
    expect game.hand(mover.rival()) == before.hand(mover.rival())
    for kept in 0..4 {
      expect kept == slot or game.hand(mover)[kept] == before.hand(mover)[kept]
    }
  }

  for side in Side.all {
    deck = seen[Int(side)] + game.hand(side)[..]
    for direction in Direction.all {
      counts = Strength.all.map(strength => deck.count(held => held == card(direction, strength)))
      expect counts == [2, 2, 1]
    }
  }
}

test "the cargo that's waiting at the start is the same upside down" (seed: u64) {
  game = Game.new(seed)
  for pier in Pier.all {
    across = chart.pier_at(chart.opposite(pier.square)) else panic("the chart is symmetric")
    expect game.waiting_cargo(across).square == chart.opposite(game.waiting_cargo(pier).square)
  }
}

test "every bit of the seed counts toward the deal" {
  expect Game.new(u64(1) << each(0..64)).cards != Game.new(0).cards
}
