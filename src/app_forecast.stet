// Opening the forecast, and choosing its cards. It really plays them, but on a copy of the game
// that's only drawn.
part of app

pub type Forecast {
  // Which of the master's cards is being tried.
  pub readonly answer: Slot = 0,
  // Which of the player's cards follows it, if they've added one.
  pub readonly next: Slot? = none,
  // The selected boat, the cursor and the refusal that closing the forecast brings back.
  left_off: (BoatId, Square, Notice?),
}

// Opens the forecast on the master's first card, or says why it can't.
pub fn App.open_forecast(edit self) {
  require @is_players_turn() and @forecast is none
  claim (@forecast is not none) == (@game.slot is not none and @game.turn + 2 < 32)
  claim if @forecast is some(forecast) {
    notice = if old @notice is some(:moves_kept(_)) { none } else { old @notice }
    forecast == Forecast { answer: 0, next: none, left_off: (old @boat, old @cursor, notice) }
  }

  claim self == App { ..old self, forecast: @forecast, notice: @notice }

  if lookahead.is_possible(@game) {
    if @notice is some(:moves_kept(_)) { @notice = none }
    @forecast = Forecast { left_off: (@boat, @cursor, @notice.take()) }
  } else if @game.round() == rules.rounds {
    @notice = :refusal("You have no next turn.")
  } else {
    @notice = :refusal(rules.Refusal.no_card.message)
  }
}

pub fn App.try_next_answer(edit self) {
  edit forecast = @forecast else panic("the forecast is open")
  forecast.answer = (forecast.answer + 1) % cards.hand_size
  @notice = none
}

// Adds the player's next card to the forecast, or removes it if it's there already.
pub fn App.toggle_next_card(edit self, slot: Slot) {
  edit forecast = @forecast else panic("the forecast is open")
  if @game.slot == slot {
    @notice = :refusal("That card isn't drawn yet.")
  } else {
    forecast.next = if forecast.next == slot { none } else { slot }
    @notice = none
  }
}

pub fn App.close_forecast(edit self) {
  claim @forecast is none

  forecast = @forecast.take() else panic("the forecast is open")
  (@boat, @cursor, @notice) = forecast.left_off
}

// Returns the water and the boats to draw. All else on the screen comes from `game`, the real one.
pub fn App.scene(self) -> Scene {
  forecast = @forecast else return Scene(@game)
  Scene(lookahead.game_after(@game, forecast.answer, forecast.next))
}

// Returns the squares that the selected boat could sail to in the forecast, which are none until
// the player's next card is added.
pub fn App.forecast_destinations(self) -> List<Square> {
  if @forecast is none { [] } else { @scene().destinations(@boat) }
}
