// The state of the interface, and what always holds of it. The parts have what changes it.
part app_aiming, app_turn, app_forecast, app_masters_turn, app_proofs

import ./cards { Slot }
import ./chart { Pier, Square }
import ./fleet { Boat, BoatId, Side }
import ./game as rules { Game }
import ./lookahead
import ./master
import ./news
import ./replay { after_trying, are_of_different_boats, replay }
import ./scene { Scene }
import ./steps { Move }

// What the advice says of the last key: why it did nothing, or how many moves it carried over.
pub type Notice = refusal(Text) | moves_kept(Size)

pub type Page = lagoon | rules | more_rules

pub type App {
  pub page: Page = :lagoon,
  // The question about quitting is over the page, which is still there afterward.
  pub is_asking_to_quit: Bool = false,
  pub readonly seed: u64,
  pub readonly game: Game,
  // The game before this turn's card.
  turn_start: Game,
  // The player's moves in this turn, in order, including those that the selected card drops.
  moves: List<Move> = [],
  pub readonly boat: BoatId,
  pub readonly cursor: Square,
  pub readonly notice: Notice? = none,
  pub readonly forecast: Forecast? = none,
  // The master's moves that are still to be shown.
  planned: List<Move> = [],
  voyage: Voyage? = none,
  // The squares that the master's boats passed over in its last turn.
  pub readonly wake: List<Square> = [],
  // The news of the turns that are over.
  old_news: List<Text> = [],
}
  // Nothing that the player can go back to is from an earlier turn.
  claim @turn_start.slot is none and @turn_start.turn == @game.turn
  claim if @game.slot is none or @game.turn % 2 == 1 { @moves.is_empty() }
  // The start of a turn is the game as it was before the card, and stays so until the turn ends.
  claim if @game.slot is none { @game == @turn_start }
  claim every method except [finish_masters_turn] {
    if @game.turn == old @game.turn { @turn_start == old @turn_start }
  }
  // However many cards were tried, only the selected one is in the tide, and none is spent yet.
  claim has_one_card_since(@game, @turn_start)
  // The player's game is always the selected card and then the remembered moves, one to a boat.
  claim if @game.turn % 2 == 0 and @game.slot is some(slot) {
    steps.after_card(@turn_start, slot) is some(fresh) and @game == after_trying(fresh, @moves)
  }
  claim are_of_different_boats(@moves)
  // No other action remembers a move, or forgets one.
  claim every method except [select_card, sail, undo, end_turn, pass_the_turn] {
    @moves == old @moves
  }
  // Nothing that the player does in a turn touches what the earlier turns left to be shown.
  claim every method {
    if old @game.turn % 2 == 0 and @game.turn == old @game.turn {
      (@wake, @old_news) == (old @wake, old @old_news)
    }
  }
  // The player can only select their own boats.
  claim @game.boats[@boat].side is :player
  claim every move in @moves { move.boat < 3 }
  claim if @forecast is some(forecast) { @game.boats[forecast.left_off.0].side is :player }
  // A forecast is of a turn that's still to come, and never tries a card that isn't drawn yet.
  claim if @forecast is some(forecast) {
    lookahead.is_possible(@game) and forecast.next != @game.slot
  }
  // Nothing that's done in a forecast changes the game, or what closing the forecast brings back.
  claim every method {
    if old @forecast is some(before) {
      (@game, @turn_start, @moves) == (old @game, old @turn_start, old @moves)
        and (@old_news, @wake, @planned) == (old @old_news, old @wake, old @planned)
        and before.left_off == (@forecast?.left_off else (@boat, @cursor, @notice))
    }
  }

spec fn has_one_card_since(game: Game, start: Game) -> Bool {
  slot = game.slot else return game == start
  game.played == start.played + [start.hand(start.mover())[slot]] and game.has_same_cards(start)
}

const own_boats = fleet.boats_of(:player)

pub fn App.new(seed: u64) -> App {
  game = Game.new(seed)
  App { seed, game, turn_start: game, boat: own_boats[0], cursor: game.boats[own_boats[0]].square }
}

pub fn App.is_players_turn(self) -> Bool { not @game.is_over() and @game.mover() is :player }
pub fn App.is_masters_turn(self) -> Bool { not @game.is_over() and @game.mover() is :master }

// Ends either side's turn.
fn App.pass_the_turn(edit self) {
  proved require @forecast is none

  was_players_turn = @is_players_turn()
  lines = news.since(@turn_start, @game)
  @game.end_turn()
  @old_news.append(lines)
  @turn_start = @game
  @moves.clear()
  @select_boat(own_boats[0])

  // The old wake lasts until the player's turn ends, so that undo can show it again.
  if was_players_turn { @wake.clear() }
}

pub fn App.log(self) -> List<Text> { @old_news + news.since(@turn_start, @game) }
