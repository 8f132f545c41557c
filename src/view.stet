// What the screen shows, and what each key does.
import colors { ColorSupport }
import extra/term_ui as ui
import extra/tui { Frame, Key, Style }
import ./app { App, Page }
import ./cards { Slot }
import ./panels
import ./rules_page

// How long the master's card is on show before its boats move, and how long each step takes.
const card_pause = 900ms
const step_pause = 140ms

table Arrow | key: Key | letter: Char | dx: Int | dy: Int {
  left      | :left    | 'h'          | -1      | 0
  down      | :down    | 'j'          | 0       | 1
  up        | :up      | 'k'          | 0       | -1
  right     | :right   | 'l'          | 1       | 0
}

// This runs again after every key or timer, so change the state only inside a handler.
//
// `size` is the terminal's columns and rows just now. `ui.with_size` wouldn't do, since a timer
// that falls due along with a resize still sees the old size there.
pub fn show(edit app: App, size: (Int, Int), palette: ColorSupport) {
  ui.canvas((edit frame) => put_centered(edit frame, draw_page(app, palette)))
  match app.page {
    _ if app.is_asking_to_quit => quit_dialog(edit app)
    // With no room to show the game, it has no keys and no timers.
    _ if not has_room(size) => {}
    :lagoon => lagoon(edit app)
    :rules => rules_keys(edit app, other_page: :more_rules)
    :more_rules => rules_keys(edit app, other_page: :rules)
  }

  if ui.is_pressed(:char('q')) {
    has_game_to_lose = app.game.turn > 0 and not app.game.is_over()
    if has_game_to_lose { app.is_asking_to_quit = true } else { ui.quit() }
  }
}

fn draw_page(app: App, palette: ColorSupport) -> Frame {
  match app.page {
    :lagoon => panels.draw(app, palette)
    :rules => rules_page.draw_first()
    :more_rules => rules_page.draw_second()
  }
}

fn rules_keys(edit app: App, other_page: Page) {
  if ui.is_pressed(:tab) or is_shift_tab() { app.page = other_page }
  if is_confirmed() or ui.is_pressed(:escape) or ui.is_pressed(:char('?')) { app.page = :lagoon }
}

fn lagoon(edit app: App) {
  if app.forecast is not none {
    forecast_keys(edit app)
  } else if app.is_players_turn() {
    players_keys(edit app)
  } else if app.is_masters_turn() {
    masters_turn(edit app)
  } else if ui.is_pressed(:char('n')) {
    app = App.new(app.seed +% 1)
  }

  if ui.is_pressed(:char('?')) { app.page = :rules }
}

fn quit_dialog(edit app: App) {
  ui.dialog("quit", "Abandon this game?", width: :fixed(36), () => {
    if ui.is_pressed(:char('y'), help: "quit") { ui.quit() }
    if ui.is_pressed(:char('n'), help: "keep playing") or ui.is_pressed(:escape) {
      app.is_asking_to_quit = false
    }

    ui.key_help()
  })
}

fn has_room(size: (Int, Int)) -> Bool { size.0 >= panels.width and size.1 >= panels.height }

fn put_centered(edit frame: Frame, screen: Frame) {
  if not has_room((frame.columns, frame.rows)) {
    frame.put(0, 0, "Please enlarge the terminal", Style {})
    frame.put(0, 1, "to {screen.columns} by {screen.rows}.", Style {})
  } else {
    frame.put_frame((frame.columns - screen.columns) / 2, (frame.rows - screen.rows) / 2, screen)
  }
}

fn is_confirmed() -> Bool { ui.is_pressed(:enter) or ui.is_pressed(:char(' ')) }

// The Linux console sends Shift-Tab as Esc and Tab, which reads as Alt-Tab.
fn is_shift_tab() -> Bool {
  ui.is_pressed(:tab, mods: :shift) or ui.is_pressed(:tab, mods: :alt)
}

// Some terminals send Backspace as byte 0x08, which reads as Ctrl-H.
fn is_backspace() -> Bool {
  ui.is_pressed(:backspace) or ui.is_pressed(:char('h'), mods: :ctrl)
}

fn is_card_pressed(slot: Slot) -> Bool { ui.is_pressed(:char(Char(u8('1' + slot)))) }

fn players_keys(edit app: App) {
  for slot in 0..cards.hand_size {
    if is_card_pressed(slot) {
      app.select_card(slot) catch _ { panic("any card can begin a turn") }
    }
  }

  aiming_keys(edit app)
  if ui.is_pressed(:char('u')) or is_backspace() { app.undo() }
  if ui.is_pressed(:char('e')) { app.end_turn() }
  if ui.is_pressed(:char('f')) { app.open_forecast() }
  if is_confirmed() {
    if app.has_finished_sailing() { app.end_turn() } else { app.sail() }
  }
}

fn forecast_keys(edit app: App) {
  for slot in 0..cards.hand_size {
    if is_card_pressed(slot) { app.toggle_next_card(slot) }
  }

  aiming_keys(edit app)
  if ui.is_pressed(:char('f')) { app.try_next_answer() }
  if is_confirmed() or ui.is_pressed(:escape) { app.close_forecast() }
}

fn aiming_keys(edit app: App) {
  for arrow in Arrow.all {
    if ui.is_pressed(arrow.key) or ui.is_pressed(:char(arrow.letter)) {
      app.move_cursor(arrow.dx, arrow.dy)
    }
  }

  if ui.is_pressed(:tab) { app.cycle_boat(1) }
  if is_shift_tab() { app.cycle_boat(-1) }
  if ui.is_pressed(:char('s')) { app.seek_delivery() }
}

fn masters_turn(edit app: App) {
  is_due = if app.has_master_set_sail() {
    ui.every("step", step_pause)
  } else {
    ui.every("card", card_pause)
  }

  if is_due { app.advance_master() } else if is_confirmed() { app.finish_masters_turn() }
}
