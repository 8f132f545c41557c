// These tests run the real main on a fake terminal. Time is simulated, so waiting takes no time.
import sockets { FakeSignals }
import system { FakeEnv, FakeLog, FakeStdin, FakeStdout }
import unix { FakeTerminal }
import extra/tui { Frame }
import ./chart { square_at }
import ./screen_checks

with Env = FakeEnv.new(),
  Log = FakeLog.new(),
  Signals = FakeSignals.new(),
  Stdin = FakeStdin { input: [], stays_open: true },
  Stdout, Console = FakeStdout.new(),
  Terminal = FakeTerminal.new()

test "q quits, and the terminal is put back" {
  // If the q were lost, the program would rightly keep running.
  run_as_written()
  Stdin.after(2s, "q")
  expect main() == 0 and Terminal.mode is :normal
  expect Stdout.out.contains("Harbor")
}

test "Ctrl-C isn't a success" {
  run_as_written()
  Stdin.after(1s, "\x03")
  expect main() == 130
}

test "Ctrl-C only ends the program if it doesn't come together with Esc" {
  run_as_written()
  Env.arguments = ["--seed", "6"]
  Stdin.after(1s, "\r1f")
  Stdin.after(2s, "\x1bx")
  Stdin.after(3s, "\x1b\x03")
  (last_key, status) = each(("q", 0), ("\x03", 130))
  Stdin.after(4s, last_key)
  expect main() == status
}

test "the terminal is put back after SIGTERM" {
  run_as_written()  // If the signal were lost, the program would rightly keep running.
  Signals.after(1s, :term)
  _ = main()
  expect Terminal.mode is :normal and Signals.exit_signal == :term
}

test "it says so if there's no terminal" {
  Terminal.attached = false
  expect main() == 1 and Log.lines.any(line => line.contains("can't use the terminal"))
}

test "--seed chooses the deal" {
  run_as_written()
  Env.arguments = ["--seed", "987654"]
  Stdin.after(1s, "\r" + "1e\r".repeat(16))
  Stdin.after(2s, "q")
  expect main() == 0 and Stdout.out.contains("987654")
}

test "without --seed the deal is random" {
  run_as_written()
  Random.below.answer_next(424242)
  Stdin.after(1s, "\r" + "1e\r".repeat(16))
  Stdin.after(2s, "q")
  expect main() == 0 and Stdout.out.contains("424242")
}

test "a seed that isn't a whole number from 0 up is refused" {
  run_as_written()
  Env.arguments = ["--seed", each("-1", "gale", "18446744073709551616")]
  expect main() == 2 and Log.lines.any(line => line.contains("--seed"))
}

// Returns what the terminal shows with --seed 6, once card 1 is selected and any more keys pressed.
fn first_card_on(term: Str, more_keys: Str = "") -> Frame {
  run_as_written()
  Env.arguments = ["--seed", "6"]
  Env.vars["TERM"] = term
  Stdin.after(1s, "\r1{more_keys}")
  Stdin.after(2s, "q")
  expect main() == 0

  // What follows this puts the shell's screen back.
  (drawn, _) = Stdout.out.cut_bytes("\x1b[?1049l")
  var pane = tui.Pane.new(80, 24, 0)
  _ = pane.push(drawn)
  pane.frame(0)
}

test "^H, Esc with a quick key and Esc with Tab all work, whatever TERM is" {
  term = each("xterm-256color", "linux", "vt220")
  screen = first_card_on(term, more_keys: "\r\x08f\x1b2\x1b\t").text()
  expect screen.contains("┃ Breeze ↑  ┃") and screen.contains("▸Barge")
  expect not screen.contains("Forecast") and not screen.contains("sailed")
}

test "with 16 colors the depths can be read, and destinations stand out" {
  hues = screen_checks.hues_of_squares(first_card_on("xterm"))
  var app = App.new(6)
  app.select_card(0)
  destinations = app.highlights()
  marked = [square_at(7, 2), square_at(3, 2)]
  expect marked.map(square => app.game.depth(square)) == [4, 2]
    and marked.all(square => destinations.has(square))

  for square, (ink, background) in hues {
    if app.game.depth(square) > 0 { expect (square, ink) != (square, background) }
    if not destinations.has(square) {
      for other in marked { expect (square, background) != (square, hues[other].1) }
    }
  }
}

test "with 256 colors the chart has its shades, and under NO_COLOR it has no color" {
  is_colored = each(true, false)
  if not is_colored { Env.vars["NO_COLOR"] = "1" }
  frame = first_card_on(if is_colored { "xterm-256color" } else { "xterm" })
  backgrounds = Set.of(frame.runs().flat_map(runs => runs.map(run => run.style.background)))
  if is_colored {
    for shade in [22, 67, 31, 25, 194, 79] { expect backgrounds.has(:numbered(u8(shade))) }
  } else {
    expect backgrounds.keys() == [:usual]
  }
}

test "a forecast names itself and marks its cards, even under NO_COLOR" {
  if each(true, false) { Env.vars["NO_COLOR"] = "1" }
  screen = first_card_on("xterm", more_keys: "ff4\t").text()
  for mark in ["Forecast", "Holds →→→ [↓↓]", "┃ Wind ←←   ┃", "│ ▒▒▒▒▒▒▒▒▒ │", "○"] {
    expect screen.contains(mark)
  }
}
