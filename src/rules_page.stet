// The two pages of rules. The first opens the program, and ? brings it back.
import extra/tui { Frame, Style }
import ./fleet { Kind }
import ./game
import ./panels

const margin = 10

pub fn draw_first() -> Frame {
  boats = Kind.all.map(kind => {
    "\\{kind.draft}/ {kind.title.pad_end(6)}  needs depth {kind.draft}, has speed {kind.speed}, earns {kind.points} points a delivery"
  })

  sections: List<(Text, List<Text>)> = [
    (
      "Goal",
      [
        "Earn more than the harbor master in {game.rounds} rounds. A boat's sail names",
        "its pier. Stop next to that pier to deliver, and load its ■ cargo.",
      ],
    ),
    ("Turn", ["Play one wind card, and then sail each of your three boats."] + boats),
    (
      "Wind",
      [
        "A boat's range is its speed plus the card's arrows. A step costs 1,",
        "or 2 diagonally against the wind. None goes straight into the wind,",
        "through another boat, or through water that's too shallow.",
      ],
    ),
    (
      "Tide",
      [
        "Each arrow on the last three cards raises the water by 1 at the",
        "shore that it points to, and lowers it by 1 at the other shore.",
        "A boat that's left aground (×) can't move until the water is back.",
        "If a gale grounds it in the half that the gale blows away from (not",
        "on the middle line), it's stranded (××) for {fleet.stranding_turns} turns as well.",
      ],
    ),
    (
      "Chart",
      [
        "Numbers are depths, and ░ is mud. A boat sails to ·, and delivers at",
        "★. If it or its square shows !, the master's gale could strand it.",
        "With no card selected, ~~~ is the wake where the master last sailed.",
      ],
    ),
  ]

  draw(sections, "Tab turns to page 2: looking ahead.")
}

pub fn draw_second() -> Frame {
  sections: List<(Text, List<Text>)> = [
    (
      "Cards",
      [
        "Select another card, and this turn's moves are kept, in order, if it",
        "allows them. The rest come back with a card that does, unless you sail",
        "that boat again, or undo (u or Backspace) an earlier move or the card.",
        "The selected card's own number takes back all of your moves.",
      ],
    ),
    (
      "Ahead",
      [
        "Once you've selected a card, f shows a forecast: the lagoon if you",
        "ended your turn now and the master played the card in [ ]. f tries its",
        "next. 1 to 4 add or remove your next card, but not the face-down one,",
        "which isn't drawn yet. Your boat could sail to ○, and deliver at ☆.",
        "The master's boats will really move, and may block a ○ or clear a way.",
        "Esc, Enter or Space closes the forecast, and all is as you left it.",
      ],
    ),
    (
      "Mark ?",
      [
        "A boat could be stuck next turn where it or its square shows ?: the",
        "master holds a card after which none of the three that you keep",
        "would float it there. Put the cursor on the ? to see which card.",
        "With no mark, some card keeps it afloat and unstranded, and no more.",
        "Its row may still say \"hemmed in\": it can reach no square but its own.",
      ],
    ),
    (
      "Also",
      [
        "s moves the cursor to the selected boat's next ★, or ☆ in a forecast.",
        "The sidebar gives the depths under each side's three boats, in order.",
        "Esc and a quick second key both act, but Esc with Tab is Shift-Tab.",
      ],
    ),
  ]

  draw(sections, "Tab turns back to page 1.")
}

fn draw(sections: [(Text, List<Text>)], turning: Str) -> Frame {
  var frame = Frame.new((panels.width, panels.height)), row = 2
  frame.put(margin, 0, "~ ~ ~  Harbor of Wind Tides  ~ ~ ~", Style { color: :cyan, bold: true })
  for (title, lines) in sections {
    frame.put(2, row, title, Style { color: :yellow, bold: true })
    for at, line in lines { frame.put(margin, row + at, line, Style {}) }
    row += lines.size + 1
  }

  frame.put(margin, panels.height - 1, "Press Enter to set sail.", Style { bold: true })
  frame.append("  {turning}", Style {})
  frame
}
