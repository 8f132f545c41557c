// Shows the master's turn a step at a time, and the wake that it leaves.
part of app

// A move of the master's that's being shown. The boat is drawn at `route[at]`, and it only moves in
// the game when it gets to the end.
data Voyage { boat: BoatId, route: List<Square>, at: Size = 0 }

// Shows the next moment of the master's turn: its card, one step of a boat, or the turn's end.
pub fn App.advance_master(edit self) {
  require @is_masters_turn()

  @take_masters_step() catch refusal { panic("the master broke a rule: {refusal.message}") }
}

fn App.take_masters_step(edit self) {
  proved require @is_masters_turn()

  if @game.slot is none {
    plan = master.plan_turn(@game)
    @game.play(plan.slot)
    @planned = plan.moves
  } else if @voyage.take() is some(voyage) {
    square = voyage.route[voyage.at]
    if voyage.at + 1 == voyage.route.size { return @game.sail(voyage.boat, square) }
    @wake.push(square)
    @voyage = Voyage { ..voyage, at: voyage.at + 1 }
  } else if not @planned.is_empty() {
    move = @planned.remove(0)
    route = @game.route(move.boat, move.to) else panic("the master's move has a route")
    @voyage = Voyage { boat: move.boat, route }
  } else {
    @pass_the_turn()
  }
}

pub fn App.finish_masters_turn(edit self) {
  while @is_masters_turn() { @advance_master() }
}

pub fn App.has_master_set_sail(self) -> Bool {
  @voyage is not none or @game.boats.any(boat => boat.has_sailed)
}

// The wake is hidden while the player has a card selected.
pub fn App.shows_wake(self, square: Square) -> Bool {
  @wake.has(square) and (@game.slot is none or @is_masters_turn())
}

// Returns where to draw a boat.
pub fn App.position(self, id: BoatId) -> Square {
  if @voyage is some(voyage) and voyage.boat == id { return voyage.route[voyage.at] }
  @game.boats[id].square
}
