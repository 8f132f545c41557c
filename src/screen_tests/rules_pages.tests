// The two pages of rules.
import ../app { App }
import ../view { card_pause }
import ./keyboard { shift_tab }
import ./playing { Player }
import ./stages { Stage, at_stage }

test "the page of rules has README.md's numbers" {
  var player = Player.new()
  page = player.press("?")
  expect page.contains(`\1/ Skiff   needs depth 1, has speed 3, earns 2 points`)
  expect page.contains(`\2/ Cutter  needs depth 2, has speed 2, earns 3 points`)
  expect page.contains(`\3/ Barge   needs depth 3, has speed 1, earns 5 points`)
  expect page.contains("in 16 rounds") and page.contains("for 2 turns")
  expect page.contains("in the half that the gale blows away from")
  expect page.contains("~~~ is the wake where the master last sailed.")
}

test "Tab turns to the page about looking ahead, and the rules always open on the first" {
  var player = at_stage(each(Stage.all))
  screen = player.press("")
  first = player.press("?")
  second = player.press(each("\t", shift_tab))
  for words in [
    "Select another card, and this turn's moves are kept, in order, if it",
    "The rest come back with a card that does",
    "own number takes back all of your moves.",
    "f shows a forecast",
    "sail to ○, and deliver at ☆",
    "shows ?",
    "afloat and unstranded, and no more.",
    `"hemmed in": it can reach no square but its own.`,
    "next ★",
    "in order.",
    "Esc with Tab is Shift-Tab.",
  ] {
    expect second.contains(words)
  }

  expect player.press("\t") == first and player.press("\t") == second
  expect player.press(each("\r", " ", "?", "\x1b")) == screen and player.press("?") == first
}

test "? shows the rules, and the game waits behind them" {
  var player = Player.new()
  expect player.press("1e?").contains("the master's gale could strand it.")
  for _ in 0..5 { player.wait(card_pause) }
  expect player.press(each("\r", "?")).contains("studies the sky")
}

test "? shows the rules at any stage, and closing them goes back to it" {
  var player = at_stage(each(Stage.all))
  screen = player.press("")
  before = copy player.app
  expect player.press("?").contains("the master's gale could strand it.")
  expect player.press("\r") == screen and player.app == before
}

test "? shows the rules after the game, and closing them brings the verdict back" {
  var player = Player.new(7)
  verdict = player.press("1e\r".repeat(16))
  page = player.press("?")
  expect page.contains("the master's gale could strand it.") and not page.contains("closes")
  expect player.press(each("\r", " ", "?", "\x1b")) == verdict
  expect player.press("n").contains("Round 1 of 16") and player.app == App.new(8)
}
