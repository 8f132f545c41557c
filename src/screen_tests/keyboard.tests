// The keys that the tests press, as a terminal sends them.
import ../chart { Square }

pub const up = "\x1b[A"
pub const down = "\x1b[B"
pub const right = "\x1b[C"
pub const left = "\x1b[D"
pub const shift_tab = "\x1b[Z"
pub const ctrl_c = "\x03"

// Every key that the game has a use for.
pub fn game_keys() -> List<Text> {
  typed = "1234hjklsfuenqy? \r\t\x7f\x08\x1b".char_list().map(char => "{char}")
  typed + [up, down, right, left, shift_tab, "\x1b\t"]
}

// Returns the game's keys and all the others of a plain keyboard, apart from these.
pub fn keys_except(left_out: [Str]) -> List<Text> {
  var keys = game_keys()
  for code in 0..128 { keys.push_unique("{Char(u8(code))}") }
  keys.filter(key => not left_out.has(key))
}

// Returns the keys that take the cursor from one square to another.
pub fn steering(from: Square, to: Square) -> Text {
  (east, south) =
    (chart.column_of(to) - chart.column_of(from), chart.row_of(to) - chart.row_of(from))
  (if east < 0 { "h" } else { "l" }).repeat(east.abs())
    + (if south < 0 { "k" } else { "j" }).repeat(south.abs())
}
