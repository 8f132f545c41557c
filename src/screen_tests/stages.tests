// The points in a game at which the tests try a rule that has to hold throughout.
import ./playing { Player }

// A stage is reached by passing `turns` turns, of both sides, and then pressing `keys`.
pub table Stage       | turns: Size | keys: Str {
  start               | 0           | ""
  card_selected       | 0           | "1"
  move_made           | 0           | "1k\r"
  move_refused        | 0           | "1j\r"
  all_sailed          | 0           | "3\r\r\r"
  first_answer        | 0           | "1f"
  second_answer       | 0           | "1ff"
  next_card_added     | 0           | "1ff4"
  masters_first_turn  | 1           | ""
  later_start         | 2           | ""
  later_card_selected | 2           | "1"
  later_aiming        | 2           | "2\tl"
  later_first_answer  | 2           | "1\rf"
  later_second_answer | 2           | "1ff"
  later_next_card     | 2           | "1ff4"
  masters_second_turn | 3           | ""
  last_round          | 30          | ""
  masters_last_turn   | 31          | ""
  game_over           | 32          | ""
}

pub fn Stage.has_game_to_lose(self) -> Bool { 0 < @turns < 32 }

// Returns true if a card is selected, and the forecast isn't open yet.
pub fn Stage.can_open_forecast(self) -> Bool { not @keys.is_empty() and not @keys.contains("f") }

pub fn at_stage(stage: Stage, seed: u64 = 0) -> Player {
  var player = Player.new(seed)
  _ = player.press("1e\r".repeat(stage.turns / 2) + "1e".repeat(stage.turns % 2) + stage.keys)
  player
}

// Gives a test the lagoon and each page of rules in turn.
pub fn on_each_page(stage: Stage, seed: u64 = 0) -> Player {
  var player = at_stage(stage, seed)
  _ = player.press(each("", "?", "?\t"))
  player
}

// Gives a test each page at each stage in turn, with and without the question about quitting, on a
// terminal that's large enough and on one that isn't.
pub fn in_each_situation() -> Player {
  stage = each(Stage.all)
  var player = on_each_page(stage, seed: 6)
  if stage.has_game_to_lose() { _ = player.press(each("", "q")) }
  _ = player.resize(each(80, 60), 24)
  player
}
