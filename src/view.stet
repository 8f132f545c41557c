// What the screen shows, and what each key does.
import colors { ColorSupport }
import extra/term_ui as ui
import extra/tui { Frame, Run, Style }
import ./app { App, Page }
import ./keys { Key }
import ./panels
import ./rules_page

// How long the master's card is on show before its boats move, and how long each step takes.
pub const card_pause = 900ms
pub const step_pause = 140ms

// This runs again after every key or timer, so change the state only inside a handler.
//
// `size` is the terminal's columns and rows just now. `ui.with_size` wouldn't do, since a timer
// that falls due along with a resize still sees the old size there.
pub fn show(edit app: App, size: (Int, Int), palette: ColorSupport) {
  ui.canvas((edit frame) => put_centered(edit frame, draw_page(app, palette)))
  ui.intercept_keys(event => {
    pressed = keys.pressed(event)
    for key in pressed { press(edit app, key, size) }
    not pressed.is_empty()
  })

  if app.is_asking_to_quit {
    quit_dialog()
  } else if has_room(size) and app.page is :lagoon and app.is_masters_turn() {
    masters_turn(edit app)
  }
}

fn press(edit app: App, key: Key, size: (Int, Int)) {
  match app.page {
    _ if app.is_asking_to_quit => question_key(edit app, key)
    _ if key is :quit => {
      has_game_to_lose = app.game.turn > 0 and not app.game.is_over()
      if has_game_to_lose { app.is_asking_to_quit = true } else { ui.quit() }
    }
    // With no room to show the game, it has no other keys.
    _ if not has_room(size) => {}
    :lagoon => lagoon_key(edit app, key)
    :rules => rules_key(edit app, key, other_page: :more_rules)
    :more_rules => rules_key(edit app, key, other_page: :rules)
  }
}

fn draw_page(app: App, palette: ColorSupport) -> Frame {
  match app.page {
    :lagoon => panels.draw(app, palette)
    :rules => rules_page.draw_first()
    :more_rules => rules_page.draw_second()
  }
}

fn rules_key(edit app: App, key: Key, other_page: Page) {
  if key is :tab(_) { app.page = other_page }
  if key is :confirm | :escape | :rules { app.page = :lagoon }
}

fn lagoon_key(edit app: App, key: Key) {
  if key is :rules {
    app.page = :rules
  } else if app.forecast is not none {
    forecast_key(edit app, key)
  } else if app.is_players_turn() {
    players_key(edit app, key)
  } else if app.is_masters_turn() {
    if key is :confirm { app.finish_masters_turn() }
  } else if key is :n {
    app = App.new(app.seed +% 1)
  }
}

fn question_key(edit app: App, key: Key) {
  if key is :y { ui.quit() }
  if key is :n | :escape { app.is_asking_to_quit = false }
}

fn quit_dialog() {
  muted = Style { dim: true }
  ui.dialog("quit", "Abandon this game?", width: :fixed(36), () => {
    ui.styled_text([
      Run { text: "y " },
      Run { text: "quit", style: muted },
      Run { text: "  n " },
      Run { text: "keep playing", style: muted },
    ])
  })
}

fn has_room(size: (Int, Int)) -> Bool { size.0 >= panels.width and size.1 >= panels.height }

fn put_centered(edit frame: Frame, screen: Frame) {
  if not has_room((frame.columns, frame.rows)) {
    frame.put(0, 0, "Please enlarge the terminal", Style {})
    frame.put(0, 1, "to {screen.columns} by {screen.rows}.", Style {})
  } else {
    frame.put_frame((frame.columns - screen.columns) / 2, (frame.rows - screen.rows) / 2, screen)
  }
}

fn players_key(edit app: App, key: Key) {
  match key {
    :card(slot) => app.select_card(slot) catch _ { panic("any card can begin a turn") }
    :undo => app.undo()
    :end_turn => app.end_turn()
    :forecast => app.open_forecast()
    :confirm => if app.has_finished_sailing() { app.end_turn() } else { app.sail() }
    else => aiming_key(edit app, key)
  }
}

fn forecast_key(edit app: App, key: Key) {
  match key {
    :card(slot) => app.toggle_next_card(slot)
    :forecast => app.try_next_answer()
    :confirm | :escape => app.close_forecast()
    else => aiming_key(edit app, key)
  }
}

fn aiming_key(edit app: App, key: Key) {
  match key {
    :arrow(dx, dy) => app.move_cursor(dx, dy)
    :tab(step) => app.cycle_boat(step)
    :seek => app.seek_delivery()
    else => {}
  }
}

fn masters_turn(edit app: App) {
  is_due = if app.has_master_set_sail() {
    ui.every("step", step_pause)
  } else {
    ui.every("card", card_pause)
  }

  if is_due { app.advance_master() }
}
