// Compares random turns with a plain model, which shares no code with the app.
import ../cards { Slot }
import ../game { Game }
import ../steps { Move }
import ./keyboard { shift_tab }
import ./playing { Player }

type OwnBoat = Int where 0 <= it < 3

// `choice` picks one of the boat's destinations.
type TurnStep = card(Slot) | sail(boat: OwnBoat, choice: u8) | undo | look_ahead | end_turn

// A plain model of what a turn remembers, written from README.md's rules.
type TurnModel { start: Game, slot: Slot? = none, moves: List<Move> = [] }

// Returns the game, and the moves that are kept in it.
fn TurnModel.outcome(self) -> (Game, List<Move>) {
  var game = copy @start, kept = List<Move>()
  if @slot is some(slot) { game.play(slot) }
  for move in @moves {
    if game.destinations(move.boat).has(move.to) {
      game.sail(move.boat, move.to)
      kept.push(move)
    }
  }

  (game, kept)
}

fn TurnModel.advice(self) -> Text? {
  if @moves.is_empty() { return none }
  (_, kept) = @outcome()
  dropped = @moves.filter(move => not kept.has(move)).map(move => move.boat).sorted()
  if dropped.is_empty() { return "Moves kept: {kept.size}." }
  names = dropped.map(id => ["skiff", "cutter", "barge"][id])
  "Moves kept: {kept.size}. Not with this card: {names.join(", ")}."
}

// Takes a step both at the keyboard and in the model, and compares the two.
fn Player.take_step(edit self, edit model: TurnModel, step: TurnStep) {
  (game, kept) = model.outcome()
  match step {
    :card(slot) => {
      if model.slot == slot { model.moves.clear() }
      model.slot = slot
      advice = @advice("{slot + 1}")
      expect model.advice() == if advice.contains("Moves kept") { advice } else { none }
    }
    :sail(boat, choice) => {
      squares = game.destinations(boat)
      if squares.is_empty() { return }
      to = squares[choice % squares.size]
      model.moves = model.moves.filter(move => move.boat != boat) + [Move { boat, to }]
      while @app.boat != boat { _ = @press("\t") }
      @sail_to(to)
    }
    :undo => {
      if kept.last() is some(latest) {
        while model.moves.pop() != latest {}
      } else {
        model = TurnModel { start: model.start }
      }

      _ = @checked("u")
    }
    :look_ahead => if @press("f").contains("Forecast") { _ = @press("f2\x1b") }
    :end_turn => if model.slot is not none and game.round() < 16 {
      _ = @press("e\r")
      model = TurnModel { start: @app.game }
    }
  }

  expect @app.game == model.outcome().0
}

test "a turn remembers just the moves that weren't taken back or replaced" (
  seed: u64,
  choices: [u8; 3],
  steps: List<TurnStep>,
) {
  set_time_limit(120s)
  var player = Player.new(seed), model = TurnModel { start: Game.new(seed) }

  // Every boat sails first, so that even a short run has moves to drop.
  player.take_step(edit model, :card(0))
  for boat, choice in choices { player.take_step(edit model, :sail(boat, choice)) }
  for step in steps {
    player.take_step(edit model, step)

    // A move that's wrongly remembered or forgotten shows under some other card.
    for slot in 0..4 {
      if model.slot == slot { continue }
      var app = copy player.app
      app.select_card(slot)
      expect app.game == TurnModel { ..model, slot }.outcome().0
    }
  }
}

test "whatever I do in a turn, u brings back the whole screen that it began with" (
  seed: u64,
  steps: List<TurnStep>,
) {
  set_time_limit(120s)
  var player = Player.new(seed)
  screen = player.press("1e\r")
  var model = TurnModel { start: player.app.game }
  for step in steps.filter(step => step is not :end_turn) { player.take_step(edit model, step) }
  _ = player.press("uuuu")
  expect player.press(shift_tab.repeat(player.app.boat)) == screen
}
