// Turns what the terminal sends into the game's keys, so that every page takes each form of one.
import extra/tui { Event, Mods }
import ./cards { Slot }

pub type Key =
  | card(Slot)
  | arrow(dx: Int, dy: Int)
  | tab(step: Int)
  | confirm
  | escape
  | seek
  | forecast
  | undo
  | end_turn
  | rules
  | quit
  | y
  | n

// Some terminals send Shift-Tab as Esc and Tab, which reads as Alt-Tab, and Backspace as Ctrl-H.
table game_key(key: tui.Key, mods: Mods) -> Key? {
  :char('1')               | :plain         => :card(0)
  :char('2')               | :plain         => :card(1)
  :char('3')               | :plain         => :card(2)
  :char('4')               | :plain         => :card(3)
  :left or :char('h')      | :plain         => :arrow(-1, 0)
  :down or :char('j')      | :plain         => :arrow(0, 1)
  :up or :char('k')        | :plain         => :arrow(0, -1)
  :right or :char('l')     | :plain         => :arrow(1, 0)
  :tab                     | :plain         => :tab(1)
  :tab                     | :shift or :alt => :tab(-1)
  :enter or :char(' ')     | :plain         => :confirm
  :escape                  | :plain         => :escape
  :char('s')               | :plain         => :seek
  :char('f')               | :plain         => :forecast
  :backspace or :char('u') | :plain         => :undo
  :char('h')               | :ctrl          => :undo
  :char('e')               | :plain         => :end_turn
  :char('?')               | :plain         => :rules
  :char('q')               | :plain         => :quit
  :char('y')               | :plain         => :y
  :char('n')               | :plain         => :n
  _                        | _              => none
}

table without_alt(mods: Mods) -> Mods {
  :alt       => :plain
  :alt_shift => :shift
  :ctrl_alt  => :ctrl
  else       => mods
}

// Returns the game's keys that are in an event. Esc and a quick second key arrive as Alt and that
// key. Turning off `uses_alt` would part them too, but also the Esc and Tab that mean Shift-Tab.
pub fn pressed(event: Event) -> List<Key> {
  :key(key, mods) = event else return []
  if game_key(key, mods) is some(only) { return [only] }
  second = game_key(key, without_alt(mods)) else return []
  [:escape, second]
}
