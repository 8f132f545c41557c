// Helpers that play the game at the keyboard. A Session runs the view with no terminal.
import colors { ColorSupport }
import extra/term_ui as ui
import extra/tui { Frame }
import ../app { App }
import ../chart { Square }
import ../plans
import ../screen_checks
import ../view
import ./keyboard { steering }
import ./reading { drawn_on }

pub data Player {
  app: App,
  session: ui.Session,
  size: (Int, Int) = (80, 24),
  palette: ColorSupport = :ansi256,
}

// With seed 0 the player holds a north wind, a west gale, a west breeze and a south wind.
pub fn Player.new(seed: u64 = 0) -> Player {
  Player { app: App.new(seed), session: ui.Session.new((80, 24)) }
}

pub fn Player.look(edit self) -> Frame {
  @session.render((edit provider) => with ui.View = edit provider {
    view.show(edit @app, @size, @palette)
  })
}

pub fn Player.press(edit self, keys: Str) -> Text {
  @session.send_keys(keys)
  @look().text()
}

// Presses keys, and returns the screen that they lead to, once it's been checked against the game.
pub fn Player.checked(edit self, keys: Str) -> Text {
  @session.send_keys(keys)
  frame = @look()
  screen_checks.expect_true_screen(frame, @app)
  frame.text()
}

pub fn Player.advice(edit self, keys: Str = "") -> Text { @checked(keys).lines()[22] }

// Returns the state after these inputs, which arrive apart, and whether the program has quit.
pub fn Player.outcome_of(self, inputs: [Str]) -> (App, Bool) {
  var twin = Player { app: @app, session: ui.Session.new(@size), size: @size }
  for input in inputs { _ = twin.press(input) }
  (twin.app, twin.session.has_quit())
}

pub fn Player.wait(edit self, time: Duration) {
  @session.advance(time)
  _ = @look()
}

pub fn Player.set_size(edit self, size: (Int, Int)) {
  @size = size
  @session.resize(size)
}

pub fn Player.resize(edit self, columns: Int, rows: Int) -> Text {
  @set_size((columns, rows))
  @look().text()
}

pub fn Player.sail_to(edit self, square: Square) {
  _ = @checked(steering(@app.cursor, square) + "\r")
}

// Plays a round as the master would for both sides.
pub fn Player.play_round_well(edit self) {
  plans.make_planned_moves(edit @app)
  _ = @press("e\r")
}

// Returns where the player's boats are.
pub fn Player.squares(self) -> List<Square> { @app.game.boats[..3].map(boat => boat.square) }

// Returns the boats that show ! on the chart, and those that show it in the sidebar.
pub fn Player.stranding_marks(edit self, keys: Str) -> (List<Int>, List<Int>) {
  screen = @press(keys)
  ids = List.filled_by(6, id => id)
  on_chart = ids.filter(id => drawn_on(screen, @app.game.boats[id].square, 0).contains("!"))
  rows = [5, 6, 7, 10, 11, 12].map(row => screen.lines()[row].char_list())
  (on_chart, ids.filter(id => rows[id][56..].has('!')))
}
