import random
import ./chart { square_at }
import ./plans { play_planned_turn }
import ./wind { Card }

// Plays any card, and sails each boat to the square that's nearest its pier as the gull flies.
fn play_carelessly(edit game: Game, edit rng: random.Rng) {
  game.play(rng.below(cards.hand_size))
  for id in fleet.boats_of(game.mover()) {
    pier = game.boats[id].bound_for.square
    nearest = game.destinations(id).min_by(square => {
      (chart.column_of(square) - chart.column_of(pier)).pow(2)
        + (chart.row_of(square) - chart.row_of(pier)).pow(2)
    })

    if nearest is some(to) { game.sail(id, to) }
  }

  game.end_turn()
}

test "the master's moves are all allowed, and it beats a careless player" {
  seed = each(0..8)
  var game = Game.new(u64(seed)), rng = random.new(seed)
  while not game.is_over() {
    play_carelessly(edit game, edit rng)
    play_planned_turn(edit game)
  }

  expect game.score(:master) > game.score(:player) > 0
}

test "the master plays a gale that strands a barge" {
  gale = Card { direction: :east, strength: :gale }
  breeze = Card { direction: :north, strength: :breeze }
  var seed: u64 = 0
  while not (Game.new(seed).hand(:master).has(gale) and Game.new(seed).hand(:player).has(breeze)) {
    seed += 1
  }

  var game = Game.new(seed)
  game.play(game.hand(:player).find(breeze) else panic("it was dealt"))
  game.sail(2, square_at(1, 3))
  game.end_turn()
  play_planned_turn(edit game)
  expect game.boats[2].stranded_turns == 2
}

test "the master only fears a stranding where the player's gale could cause one" {
  var game = Game.new(188)
  for slot in [0, 3, 0, 2, 0] {
    game.play(slot)
    game.end_turn()
  }

  // The master plays →→ after ↑↑↑ and ↓↓, and the player's gales are ←←← and →→→.
  game.play(1)
  gales = game.hand(:player).filter(card => card.strength is :gale)
  expect gales.map(card => card.arrows()) == ["←←←", "→→→"]

  for square in 0..chart.square_count {
    grounds = gales.map(gale => game.tide_with(gale).depth(square) < 3 <= game.depth(square))
    column = square % 11 + 1
    is_feared = exposure_cost(game, game.boats[5], square) > lost_turn
    expect (square, is_feared)
      == (square, (grounds[0] and column >= 7) or (grounds[1] and column <= 5))
  }
}

// Returns the master's best score under the card that's blowing, by trying every order of
// deliveries.
fn best_score(game: Game) -> Int {
  var best = Int(game.score(:master))
  for id in fleet.boats_of(:master) {
    for to in game.destinations(id) {
      if not fleet.is_berth(to, game.boats[id].bound_for) { continue }
      var next = copy game
      next.sail(id, to)
      best = max(best, best_score(next))
    }
  }

  best
}

test "the master takes a win that's there in its last turn" {
  // With 200, 226 and 267, it would miss the win if it weighed the turns to come.
  seed = each(50, 170, 183, 200, 226, 267)
  var game = Game.new(u64(seed))
  while game.turn < 31 { play_planned_turn(edit game) }

  var best = 0
  for slot in 0..cards.hand_size {
    var trial = copy game
    trial.play(slot)
    best = max(best, best_score(trial))
  }

  play_planned_turn(edit game)
  expect game.score(:master) == best
  expect (best - game.score(:player)).sign() == if seed is 50 | 183 { 0 } else { 1 }
}

test "every pier can be reached from all the water" {
  kind = each(Kind.all)
  pier = each(Pier.all)
  for square, distance in distances[Int(kind)][Int(pier)] {
    expect chart.seabed(square) is none or distance < far
  }
}
