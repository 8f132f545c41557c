import ./master

// Sails each boat that can sail as near to its pier as it can get.
fn sail_well(edit game: Game) {
  for id, boat in copy game.boats {
    nearest = game.destinations(id).min_by(square => {
      pier = boat.bound_for.square
      max((square % 11 - pier % 11).abs(), (square / 11 - pier / 11).abs())
    })

    if nearest is some(square) { game.sail(id, square) }
  }
}

test "a forecast comes true for the depths and the player's boats, wherever the master sails" {
  var game = Game.new(u64(each(0..4)))
  while game.round() < 16 {
    game.play(master.plan_turn(game).slot)
    sail_well(edit game)
    for answer in 0..4 {
      var answered = copy game
      answered.end_turn()
      answered.play(answer)
      expect game_after(game, answer, none) == answered

      sail_well(edit answered)
      answered.end_turn()
      for next in 0..4 {
        if next == game.slot { continue }
        var real = copy answered
        real.play(next)
        shown = game_after(game, answer, next)
        expect shown.tide() == real.tide() and shown.boats[..3] == real.boats[..3]
        expect shown.boats.map(boat => boat.square) == game.boats.map(boat => boat.square)
      }
    }

    game.end_turn()
    game.play(master.plan_turn(game).slot)
    sail_well(edit game)
    game.end_turn()
  }
}

test "the player can look ahead once they've played a card, until the last round" {
  var game = Game.new(0), turns = List<Int>()
  while not game.is_over() {
    expect not is_possible(game)
    game.play(0)
    if is_possible(game) { turns.push(game.turn) }
    game.end_turn()
  }

  expect turns == List.filled_by(15, round => 2 * round) and not is_possible(game)
}
