// Types into the built program, PROGRAM, on a terminal of its own, and checks what it draws.
//
// It plays a whole game, in which the player leaves the boats where they are and tries every pair
// of cards in the forecast. Once it types while the terminal is too small, and once it carries its
// moves through every card.
import exec
import net
import settings
import tasks
import extra/tui

// Plays the program's output on `screen`, which is a terminal emulator, until that shows `text`.
fn wait_for(terminal: net.Conn, edit screen: tui.Pane, text: Str) {
  while not screen.frame(0).text().contains(text) {
    output = tasks.limit_waits(10s, () => terminal.next()) catch _ { none }
    _ = screen.push(output else panic("it didn't show {text}, but {screen.frame(0).text()}"))
  }
}

fn resize(terminal: net.Conn, edit screen: tui.Pane, columns: tui.Dimension, rows: tui.Dimension) {
  screen.resize(columns, rows)
  if Exec.resize(terminal, rows, columns) is not :done { panic("it couldn't be resized") }
}

fn main() {
  program = settings.program("PROGRAM") else panic("PROGRAM isn't set")
  options = exec.Start {
    input: :terminal,
    output: :terminal,
    rows: 24,
    columns: 80,
    input_permit: exec.any_input(),
  }

  :started(child) = exec.start(program, options) else panic("it didn't start")
  terminal = Exec.stream(child, :input) else panic("it has no terminal")
  var screen = tui.Pane.new(80, 24, 0)
  wait_for(terminal, edit screen, "Press Enter to set sail")
  terminal.add("\r2".bytes)
  wait_for(terminal, edit screen, "High in the")

  // Nothing shows that these keys have been read, so give them a moment.
  resize(terminal, edit screen, 60, 20)
  wait_for(terminal, edit screen, "Please enlarge the terminal")
  terminal.add("1e\r".bytes)
  _ = tasks.sleep(2s)
  resize(terminal, edit screen, 80, 24)
  wait_for(terminal, edit screen, "┏━ 2 ━")

  // No first card grounds a boat, so each of them lets all three stay where they are.
  terminal.add("\r\r\r3412".bytes)
  wait_for(terminal, edit screen, "Moves kept: 3.")

  // The master's first turn runs on the real clock, and Enter hurries the rest.
  terminal.add("e".bytes)
  for round in 2..=16 {
    wait_for(terminal, edit screen, "Round {round} of 16")
    terminal.add("1".bytes)
    if round < 16 {
      terminal.add("f234".repeat(4).bytes)
      wait_for(terminal, edit screen, "Forecast")
      wait_for(terminal, edit screen, "Esc back  ? rules  q quit")
      terminal.add("\x1b".bytes)
      wait_for(terminal, edit screen, "f forecast")
    }

    terminal.add("e\r".bytes)
  }

  wait_for(terminal, edit screen, "The harbor master wins")
  terminal.add("q".bytes)

  // Read to the end, since it can't end while the terminal's buffer is full.
  while tasks.limit_waits(10s, () => terminal.next()) is not none {}
  if not exec.wait_for_end(child) is :exited(0) { panic("it didn't end cleanly") }
}
