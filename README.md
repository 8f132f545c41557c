# Harbor of Wind Tides

A boat-moving contest for the terminal, in a lagoon where the wind makes the tide. You and a computer
harbor master each carry cargo between six piers in three boats. The wind card that fills your sails
also pushes the water out from under someone else.

    stet build
    tmp/main              # needs a terminal of at least 80 by 24
    tmp/main --seed 7     # the same cards every time

| Key | What it does |
|-|-|
| 1 to 4 | Select a wind card. The depths and the green destinations change at once. |
| Tab, Shift-Tab | Select a boat. |
| Arrows or h j k l | Move the cursor. |
| Enter or Space | Sail to the cursor. After the last boat, end the turn. In the master's turn, hurry it. |
| u or Backspace | Take back a move, or the card. |
| e | End the turn, and leave the other boats where they are. |
| ?, q | Show the rules, or quit. |

## Rules
In each of 16 rounds you play one card and sail each of your boats, and then the master does. Both
hands are face up. The higher score wins.

| Boat | Depth needed | Speed | Points for a delivery |
|-|-|-|-|
| Skiff | 1 | 3 | 2 |
| Cutter | 2 | 2 | 3 |
| Barge | 3 | 1 | 5 |

- **Wind.** A card's arrows point where it blows to, and count its force: 1 for a breeze, 2 for a
  wind and 3 for a gale.
- **Sailing.** A boat's range is its speed plus that force. A step in any of eight directions costs
  1, or 2 diagonally against the wind. None goes straight into the wind, through another boat, or
  through water that's too shallow.
- **Tide.** Each of the last three cards raises the water by its force at the shore that it points
  to, lowers it as much at the other, and slopes evenly in between. The sum is rounded to the nearest
  whole number, with halves away from zero, and added to the square's depth in a calm.
- **Stranding.** A boat with too little water is aground, and can't move until the water is back. If
  a gale took the water from under it, it also misses its owner's next two turns.
- **Cargo.** A boat that stops on a square touching its pier delivers, and loads the cargo there.

## What's proved
- A move is accepted just when the sailing rule allows it, under the latest card and the present
  depths. A refused move changes nothing, and no boat sails twice in a turn.
- Depths follow exactly from the seabed and the last three cards.
- Selecting a card makes it the latest card, and the list of squares to highlight is exactly where
  the selected boat may then sail. Drawing that list and the depths is only tested.
- A score changes only when that side's boat stops at its cargo's pier, by that boat's points, and no
  cargo stays aboard there to be paid for again. Which squares touch a pier is only tested.
- Two boats never share a square.
- A boat is stranded just when a gale grounds it, and each of its owner's turns shortens the wait.
- Each turn has one card, ending it after that is never refused, and there are at most 32 turns.
  That the cards last so long is only tested.
- The master never draws a card while it plans, so it doesn't see what's coming.

The master's moves pass the same check as yours, at run time. These are only tested: that it always
chooses a legal move and plays well, the routes and warnings that are drawn, the deal, the log, the
verdict, the keys and the rest of the screen.
