// The state of the interface, and what the player can do to it.
//
// Selecting a card really plays it, on the game that the screen shows. So there's no separate
// preview that could disagree with the rules, and changing one's mind plays the turn again.
// A forecast really plays its cards too, but on a copy that's only drawn.
part app_proofs

import ./cards { Slot }
import ./chart { Pier, Square }
import ./fleet { Boat, BoatId, Side }
import ./game as rules { Game }
import ./lookahead
import ./master
import ./news
import ./replay { after_trying, are_of_different_boats, replay }
import ./steps { Move }

// A move of the master's that's being shown. The boat is drawn at `route[at]`, and it only moves in
// the game when it gets to the end.
data Voyage { boat: BoatId, route: List<Square>, at: Size = 0 }

// What the advice says of the last key: why it did nothing, or how many moves it carried over.
pub type Notice = refusal(Text) | moves_kept(Size)

pub type Forecast {
  // Which of the master's cards is being tried.
  pub readonly answer: Slot = 0,
  // Which of the player's cards follows it, if they've added one.
  pub readonly next: Slot? = none,
  // The selected boat, the cursor and the refusal that closing the forecast brings back.
  left_off: (BoatId, Square, Notice?),
}

pub type Page = lagoon | rules | more_rules

pub type App {
  pub page: Page = :lagoon,
  // The question about quitting is over the page, which is still there afterward.
  pub is_asking_to_quit: Bool = false,
  pub readonly seed: u64,
  pub readonly game: Game,
  // The game before this turn's card.
  turn_start: Game,
  // The player's moves in this turn, in order, including those that the selected card drops.
  moves: List<Move> = [],
  pub readonly boat: BoatId,
  pub readonly cursor: Square,
  pub readonly notice: Notice? = none,
  pub readonly forecast: Forecast? = none,
  // The master's moves that are still to be shown.
  planned: List<Move> = [],
  voyage: Voyage? = none,
  // The squares that the master's boats passed over in its last turn.
  pub readonly wake: List<Square> = [],
  // The news of the turns that are over.
  old_news: List<Text> = [],
}
  // Nothing that the player can go back to is from an earlier turn.
  claim @turn_start.slot is none and @turn_start.turn == @game.turn
  claim if @game.slot is none or @game.turn % 2 == 1 { @moves.is_empty() }
  // The start of a turn is the game as it was before the card, and stays so until the turn ends.
  claim if @game.slot is none { @game == @turn_start }
  claim every method except [finish_masters_turn] {
    if @game.turn == old @game.turn { @turn_start == old @turn_start }
  }
  // However many cards were tried, only the selected one is in the tide, and none is spent yet.
  claim has_one_card_since(@game, @turn_start)
  // The player's game is always the selected card and then the remembered moves, one to a boat.
  claim if @game.turn % 2 == 0 and @game.slot is some(slot) {
    steps.after_card(@turn_start, slot) is some(fresh) and @game == after_trying(fresh, @moves)
  }
  claim are_of_different_boats(@moves)
  // No other action remembers a move, or forgets one.
  claim every method except [select_card, sail, undo, end_turn, pass_the_turn] {
    @moves == old @moves
  }
  // Nothing that the player does in a turn touches what the earlier turns left to be shown.
  claim every method {
    if old @game.turn % 2 == 0 and @game.turn == old @game.turn {
      (@wake, @old_news) == (old @wake, old @old_news)
    }
  }
  // The player can only select their own boats.
  claim @game.boats[@boat].side is :player
  claim every move in @moves { move.boat < 3 }
  claim if @forecast is some(forecast) { @game.boats[forecast.left_off.0].side is :player }
  // A forecast is of a turn that's still to come, and never tries a card that isn't drawn yet.
  claim if @forecast is some(forecast) {
    lookahead.is_possible(@game) and forecast.next != @game.slot
  }
  // Nothing that's done in a forecast changes the game, or what closing the forecast brings back.
  claim every method {
    if old @forecast is some(before) {
      (@game, @turn_start, @moves) == (old @game, old @turn_start, old @moves)
        and (@old_news, @wake, @planned) == (old @old_news, old @wake, old @planned)
        and before.left_off == (@forecast?.left_off else (@boat, @cursor, @notice))
    }
  }

spec fn has_one_card_since(game: Game, start: Game) -> Bool {
  slot = game.slot else return game == start
  game.played == start.played + [start.hand(start.mover())[slot]] and game.has_same_cards(start)
}

const own_boats = fleet.boats_of(:player)

pub fn App.new(seed: u64) -> App {
  game = Game.new(seed)
  App { seed, game, turn_start: game, boat: own_boats[0], cursor: game.boats[own_boats[0]].square }
}

pub fn App.is_players_turn(self) -> Bool { not @game.is_over() and @game.mover() is :player }

// Returns the game whose tide and boats are on the screen. Take the hands from `game` instead.
pub fn App.shown_game(self) -> Game {
  forecast = @forecast else return @game
  lookahead.game_after(@game, forecast.answer, forecast.next)
}

// Returns the squares that the selected boat can sail to with the selected card. A forecast has
// none.
pub fn App.highlights(self) -> List<Square> {
  claim every square: Square {
    result.has(square) == (@forecast is none and @game.may_sail(@boat, square))
  }

  if @forecast is none { @game.destinations(@boat) } else { [] }
}

// Returns the squares that the selected boat could sail to in the forecast, which are none until
// the player's next card is added.
pub fn App.forecast_destinations(self) -> List<Square> {
  if @forecast is none { [] } else { @shown_game().destinations(@boat) }
}

// Returns true if a card is selected and no boat is left to sail.
pub fn App.has_finished_sailing(self) -> Bool {
  @game.slot is not none and own_boats.all(id => @game.hindrance(id) is not none)
}

fn App.kept_count(self) -> Size { own_boats.count(id => @game.boats[id].has_sailed) }

// Returns the boats whose remembered moves the selected card doesn't allow.
pub fn App.dropped_boats(self) -> List<BoatId> {
  own_boats.filter(id => not @game.boats[id].has_sailed and @moves.any(move => move.boat == id))
}

// Starts the turn again with this card, and carries over the moves that the rules allow with it.
// The card that's selected already takes them all back.
pub fn App.select_card(edit self, slot: Slot) {
  require @forecast is none
  claim succeeds == not @game.is_over()
  claim if succeeds {
    @game.slot == slot
      and @game.played == @turn_start.played + [@turn_start.hand(@turn_start.mover())[slot]]
  }

  claim @turn_start == old @turn_start

  // With the same card, every move is taken back, with its points and its cargo.
  claim if succeeds and (old @game.slot == slot or (old @moves).is_empty()) {
    @moves.is_empty() and is_unmoved(@game, @turn_start)
  }

  // With another, it's as if it had come first and the same moves been tried. None is forgotten.
  claim if succeeds and old @game.slot != slot {
    steps.after_card(@turn_start, slot) is some(fresh)
      and @game == after_trying(fresh, old @moves)
      and @moves == old @moves
  }

  // No boat ends up where the player didn't send it, or sails off the mud or onto it.
  claim every id: BoatId {
    (boat, start) = (@game.boats[id], @turn_start.boats[id])
    if succeeds and boat.has_sailed {
      (old @moves).has(Move { boat: id, to: boat.square })
        and boat.stranded_turns == 0
        and min(@game.depth(start.square), @game.depth(boat.square)) >= boat.kind.draft
    } else if succeeds {
      boat == Boat { ..start, stranded_turns: boat.stranded_turns }
    }
  }

  if @game.slot == slot { @moves.clear() }
  @game = replay(@turn_start, slot, @moves)
  @skip_hindered_boat()
  @notice = if @moves.is_empty() { none } else { :moves_kept(@kept_count()) }
}

spec fn is_unmoved(game: Game, start: Game) -> Bool {
  every side: Side { game.score(side) == start.score(side) }
    and every pier: Pier { game.waiting_cargo(pier) == start.waiting_cargo(pier) }
    and every id: BoatId {
      game.boats[id] == Boat { ..start.boats[id], stranded_turns: game.boats[id].stranded_turns }
    }
}

fn App.select_boat(edit self, id: BoatId) {
  proved require @game.boats[id].side is :player

  @boat = id
  @cursor = @game.boats[id].square
  @notice = none
}

pub fn App.cycle_boat(edit self, step: Int) {
  @select_boat(own_boats[(@boat + step).floor_mod(own_boats.size)])
}

// Moves on to the next boat that can sail, if the selected one can't and there is one.
fn App.skip_hindered_boat(edit self) {
  if @game.hindrance(@boat) is none { return }
  for step in 1..own_boats.size {
    id = own_boats[(@boat + step) % own_boats.size]
    if @game.hindrance(id) is none { return @select_boat(id) }
  }
}

// The cursor stops at the edge of the chart.
pub fn App.move_cursor(edit self, dx: Int, dy: Int) {
  @notice = none
  column = chart.Column.of(chart.column_of(@cursor) + dx) else return
  row = chart.Row.of(chart.row_of(@cursor) + dy) else return
  @cursor = chart.square_at(column, row)
}

// Moves the cursor to the next square, in reading order, where the selected boat would deliver.
pub fn App.seek_delivery(edit self) {
  boat = @game.boats[@boat]
  berths =
    @shown_game().destinations(@boat).filter(square => fleet.is_berth(square, boat.bound_for))
  next = berths.first_where(square => square > @cursor) else berths.first()
  if next is some(square) {
    @cursor = square
    @notice = none
  } else {
    @notice =
      :refusal("The {boat.kind.name} has no {if @forecast is none { "★" } else { "☆" }} to go to.")
  }
}

// Sails the selected boat to the cursor, or says why it can't.
pub fn App.sail(edit self) {
  require @forecast is none

  // The move is made if its square is highlighted, and nothing happens otherwise.
  claim if (old self).highlights().has(old @cursor) {
    @game.boats[old @boat].square == old @cursor and @game.boats[old @boat].has_sailed
  } else {
    identical(@game, old @game)
  }

  // A move that's made goes last, in place of any dropped move of that boat. The others stand.
  claim @moves
    == if (old self).highlights().has(old @cursor) {
      (old @moves).filter(move => move.boat != old @boat)
        + [Move { boat: old @boat, to: old @cursor }]
    } else {
      old @moves
    }

  @game.sail(@boat, @cursor) catch refusal {
    @notice = :refusal(refusal.message)
    return
  }

  proof if @game.slot is some(slot) and steps.after_card(@turn_start, slot) is some(fresh) {
    replay.dropped_move_is_idle(fresh, @moves, @boat)
  }

  @moves.retain(move => move.boat != @boat)
  @moves.push(Move { boat: @boat, to: @cursor })
  @notice = none
  @skip_hindered_boat()
}

// Takes back the last move that's kept, or else the card, and forgets the moves made after it.
pub fn App.undo(edit self) {
  require @forecast is none
  claim @turn_start == old @turn_start
  claim if (old self).last_kept() is some(at) {
    steps.after_move(@game, old @moves[at]) == old @game
      and @boat == old @moves[at].boat
      and @moves == (old @moves)[..at]
  } else {
    @game == @turn_start and @moves.is_empty()
  }

  claim @kept_count() == max((old self).kept_count() - 1, 0)

  if @game.slot is some(slot) and @last_kept() is some(at) {
    proof if steps.after_card(@turn_start, slot) is some(fresh) {
      replay.last_kept_move_is_final(fresh, @moves, at)
    }

    @boat = @moves[at].boat
    @moves.truncate(at)
    @game = replay(@turn_start, slot, @moves) catch _ { panic("the card began this turn") }
  } else {
    @moves.clear()
    @game = @turn_start
  }

  @select_boat(@boat)
}

// Returns the position of the last remembered move that the selected card allows.
fn App.last_kept(self) -> Int? {
  claim (result is none) == (@kept_count() == 0)

  @moves.find_last_where(move => @game.boats[move.boat].has_sailed)
}

// Ends the player's turn, or says why it can't end yet.
pub fn App.end_turn(edit self) {
  require @forecast is none

  // Once a card is selected the turn always ends, and what's on the board is what counts.
  claim if old @game.slot is none {
    @game == old @game
  } else {
    @game.turn == old @game.turn + 1
      and @turn_start == @game
      and @moves.is_empty()
      and (old @game.turn % 2 == 1 or @wake.is_empty())
      and @game.played == old @game.played
      and every side: Side { @game.score(side) == (old @game).score(side) }
      and every id: BoatId { @game.boats[id].square == old @game.boats[id].square }
  }

  claim if old @game.slot is not none { steps.after_turn(old @game) == @game }

  @pass_the_turn() catch refusal { @notice = :refusal(refusal.message) }
}

fn App.pass_the_turn(edit self) {
  proved require @forecast is none

  lines = news.since(@turn_start, @game)
  @game.end_turn()
  @old_news.append(lines)
  @turn_start = @game
  @moves.clear()
  if @is_masters_turn() { @wake.clear() }
  @select_boat(own_boats[0])
}

// Opens the forecast on the master's first card, or says why it can't.
pub fn App.open_forecast(edit self) {
  require @is_players_turn() and @forecast is none
  claim (@forecast is not none) == (@game.slot is not none and @game.turn + 2 < 32)
  claim if @forecast is some(forecast) {
    notice = if old @notice is some(:moves_kept(_)) { none } else { old @notice }
    forecast == Forecast { answer: 0, next: none, left_off: (old @boat, old @cursor, notice) }
  }

  claim self == App { ..old self, forecast: @forecast, notice: @notice }

  if lookahead.is_possible(@game) {
    if @notice is some(:moves_kept(_)) { @notice = none }
    @forecast = Forecast { left_off: (@boat, @cursor, @notice.take()) }
  } else if @game.round() == rules.rounds {
    @notice = :refusal("You have no next turn.")
  } else {
    @notice = :refusal(rules.Refusal.no_card.message)
  }
}

pub fn App.try_next_answer(edit self) {
  edit forecast = @forecast else panic("the forecast is open")
  forecast.answer = (forecast.answer + 1) % cards.hand_size
  @notice = none
}

// Adds the player's next card to the forecast, or removes it if it's there already.
pub fn App.toggle_next_card(edit self, slot: Slot) {
  edit forecast = @forecast else panic("the forecast is open")
  if @game.slot == slot {
    @notice = :refusal("That card isn't drawn yet.")
  } else {
    forecast.next = if forecast.next == slot { none } else { slot }
    @notice = none
  }
}

pub fn App.close_forecast(edit self) {
  claim @forecast is none

  forecast = @forecast.take() else panic("the forecast is open")
  (@boat, @cursor, @notice) = forecast.left_off
}

pub fn App.is_masters_turn(self) -> Bool { not @game.is_over() and @game.mover() is :master }

// Shows the next moment of the master's turn: its card, one step of a boat, or the turn's end.
pub fn App.advance_master(edit self) {
  require @is_masters_turn()

  @take_masters_step() catch refusal { panic("the master broke a rule: {refusal.message}") }
}

fn App.take_masters_step(edit self) {
  proved require @is_masters_turn()

  if @game.slot is none {
    plan = master.plan_turn(@game)
    @game.play(plan.slot)
    @planned = plan.moves
  } else if @voyage.take() is some(voyage) {
    square = voyage.route[voyage.at]
    if voyage.at + 1 == voyage.route.size { return @game.sail(voyage.boat, square) }
    @wake.push(square)
    @voyage = Voyage { ..voyage, at: voyage.at + 1 }
  } else if not @planned.is_empty() {
    move = @planned.remove(0)
    route = @game.route(move.boat, move.to) else panic("the master's move has a route")
    @voyage = Voyage { boat: move.boat, route }
  } else {
    @pass_the_turn()
  }
}

pub fn App.finish_masters_turn(edit self) {
  while @is_masters_turn() { @advance_master() }
}

pub fn App.has_master_set_sail(self) -> Bool {
  @voyage is not none or @game.boats.any(boat => boat.has_sailed)
}

// The wake is hidden while the player has a card selected.
pub fn App.shows_wake(self, square: Square) -> Bool {
  @wake.has(square) and (@game.slot is none or @is_masters_turn())
}

// Returns where to draw a boat.
pub fn App.position(self, id: BoatId) -> Square {
  if @voyage is some(voyage) and voyage.boat == id { return voyage.route[voyage.at] }
  @game.boats[id].square
}

pub fn App.log(self) -> List<Text> { @old_news + news.since(@turn_start, @game) }
