// What the screen shows, and what each key does.
import extra/term_ui as ui
import ./board

pub fn show() {
  ui.label("Harbor of Wind Tides")
  ui.canvas((edit frame) => frame.put_frame(0, 0, board.draw()))
  if ui.is_pressed(:char('q'), help: "quit") { ui.quit() }
  ui.key_help()
}
