# Harbor of Wind Tides

This is a boat-moving contest for the terminal, in a lagoon where the wind makes the tide. You and a
computer harbor master each carry cargo between six piers in three boats. Every turn begins with a wind
card, which fills your sails and also pushes the water out from under someone else. Deliveries earn
points, and the higher score after 16 rounds wins.

## Starting a game
You need a terminal of at least 80 columns by 24 rows. Build the game, and then run it.

    stet build
    tmp/main

That deals the cards at random. With a seed, as in `tmp/main --seed 10`, you get the same cards every
time. If the terminal becomes too small, the game pauses, and only quitting works.

## Your first turn
Start the game with `tmp/main --seed 10`.

1. It opens on the rules. Press **Enter** to leave them. You see a chart of the lagoon, with your four
   wind cards below it, a line of advice below those, and a sidebar on the right. Your skiff, `\1/`, is
   selected, and the sidebar says that its cargo is bound for pier A.
2. Press **4** to select the card "Gale ↑↑↑". The water rises in the north, and mud appears in the
   south. The squares that the skiff can reach turn green, and two of them, next to pier A, have a ★.
3. Press **s** to move the cursor to the first ★. The arrow keys would get it there too. The advice
   says "Depth 5. Enter delivers for 2 points."
4. Press **Enter**. The skiff sails there, and the log says "Your skiff +2 at A". The skiff loads cargo
   for pier D, and your cutter is selected next.
5. You could sail the cutter and the barge in the same way. For now, press **e** to end your turn. The
   master plays "Wind ←←" and sails its boats, and round 2 begins with you ahead by 2 to 0.

## Rules
In each of 16 rounds you play one card and sail each of your boats, and then the master does. Each side
holds four cards, face up, and draws one in place of the card that it played when its turn ends.

| Boat | Depth needed | Speed | Points for a delivery |
|-|-|-|-|
| Skiff | 1 | 3 | 2 |
| Cutter | 2 | 2 | 3 |
| Barge | 3 | 1 | 5 |

- **Wind.** A card's arrows point where it blows to, and count its force: 1 for a breeze, 2 for a
  wind and 3 for a gale.
- **Sailing.** A boat's range is its speed plus that force. A step in any of eight directions costs
  1, or 2 diagonally against the wind. None goes straight into the wind, through another boat, or
  through water that's too shallow. A boat that can reach no square but its own is hemmed in, and
  the sidebar says so in place of its range. Enter still keeps it where it is.
- **Tide.** Each of the last three cards raises the water by its force at the shore that it points
  to, lowers it as much at the other, and slopes evenly in between. The sum is rounded to the nearest
  whole number, with halves away from zero, and added to the square's depth in a calm.
- **Stranding.** A boat with too little water is aground, and can't move until the water is back. If
  it runs aground as a gale is played, in the half that the gale blows away from, it's stranded too,
  and misses its owner's next two turns. That half is columns 1 to 5 for →→→, columns 7 to 11 for ←←←,
  rows 1 to 4 for ↓↓↓ and rows 6 to 9 for ↑↑↑, counting from the top left.
- **Cargo.** A boat that stops on a square touching its pier delivers, and loads the cargo there.

## Reading the chart
A number is a square's depth, ░ is mud and ♣ is land. The piers are lettered A to F, and `■→D` on one
means that the cargo waiting there is for pier D.

Your boats are `\1/`, `\2/` and `\3/`, and the master's are `<1>`, `<2>` and `<3>`. The number is the
depth that the boat needs, and the letter on its sail is the pier that it's bound for. A boat hides the
depth under it, so the sidebar gives those for each side's skiff, cutter and barge.

Once you've selected a card, the selected boat's destinations are green. A ★ is one where it would
deliver, and larger dots show its route to the cursor. Two more marks tell you what the master's next
card could do. They go on destinations, and on your boats where they stand, both on the chart and in
the sidebar. Round 16 has neither, since you have no turn left to lose.

- **The ! mark** means that a gale in the master's hand would strand the boat there.
- **The ? mark** means that the boat could be stuck there next turn: the master holds a card after which
  none of the three cards that you keep would leave it afloat. With the cursor on a ?, the advice names
  the first such card in the master's hand. Where both marks apply you see !, and a boat that's aground
  or stranded now shows no ?.

Having no mark promises that one of your cards will keep the boat afloat and unstranded, and no more.
It may still be hemmed in.

The master's wake, `~~~`, shows where its boats sailed in its latest turn. It's hidden while you have a
card selected, and is back if you take the card back.

## Changing your card
Nothing is final until you end your turn, and only the card that you end it with is spent. Select
another, and your moves are carried over to it, with their deliveries. Keeping a boat where it is with
Enter is a move too. The advice says how many were kept, as in "Moves kept: 2.", and the tide, the
strandings, the marks and the log are the new card's.

The rules still hold. The new card is played first, and then your moves are made again in order. One
that it doesn't allow is dropped, and that boat is back where it began the turn. That happens if the
square is now out of reach, too shallow or taken, or if the card grounds or strands the boat where it
began, even if its move was to stay there. No other order is tried. The advice names those boats: "Moves
kept: 1. Not with this card: skiff, barge."

A dropped move is remembered, and comes back with a card that allows it, until it's forgotten:
- Sailing that boat forgets its dropped move. The new one goes last.
- **u** takes back your last kept move, and leaves the card selected. It forgets that move, and any
  dropped move that you made after it.
- With no kept move, **u** takes back the card, and forgets them all. So does ending the turn, or
  pressing the selected card's own number to start afresh.

## Looking ahead
Once you've selected a card, in any round but the last, **f** shows a forecast: the lagoon as it would
be if you ended your turn now, with the card that's selected, and the master played its first card. The
chart, the tide and all six boats' rows follow the usual rules, so a row can say "hemmed in". The card
that's being tried is in brackets in the master's hand.

You can add your own next card too. Then ○ marks where the selected boat could sail, and ☆ where it
would deliver. Every boat stays where it is in a forecast. The master's boats will really move, and so
may block a ○ or clear the way.

| Key in the forecast | What it does |
|-|-|
| f | Try the master's next card. Yours stays, if you've added one. |
| 1 to 4 | Add your next card, to see your next turn just after it's played, or remove it again. The card that you're playing now will have been replaced, so its place is face down. |
| Tab, Shift-Tab, arrows, h j k l | Select a boat, and move the cursor. |
| s | Move the cursor to the selected boat's next ☆. |
| Esc, Enter or Space | Close it. Your card, moves, undo, boat and cursor are as you left them. |
| ?, q | Show the rules, or quit. |

## Keys
| Key | What it does |
|-|-|
| 1 to 4 | Select a wind card. The depths and the green destinations change at once, and your moves are kept if it allows them. Its number again takes them all back. |
| Tab, Shift-Tab | Select a boat. |
| Arrows or h j k l | Move the cursor. |
| Enter or Space | Sail to the cursor. After the last boat, end the turn. In the master's turn, hurry it. |
| s | Move the cursor to the selected boat's next ★. |
| f | Show the forecast. |
| u or Backspace | Take back a move, or the card. |
| e | End the turn, and leave the other boats where they are. |
| ?, q | Show the rules, or quit. Tab turns the page of rules. |
| n | Once the game is over, deal the next seed. |

Backspace also works where the terminal sends it as ^H. Esc and Tab together are always Shift-Tab. Esc
followed at once by any other of these keys acts as Esc and then that key, and so does Alt with it.
Esc together with Ctrl-C, or with a key that the game has no use for, does nothing. Ctrl-C by itself
ends the program.

## What's proved
`stet prove` shows that the following hold in every game. The first of them hold for both sides alike.
- **Sailing.** A move is accepted just when the sailing rule allows it, under the latest card and the
  present depths. Each such move has a route that keeps the rule at every step, and no move that has
  one is out of reach. A refused move changes nothing, no boat sails twice in a turn, and two boats
  never share a square. That the route is a cheapest one is only tested.
- **Depths** follow exactly from the seabed and the last three cards. The chart itself, with its
  seabed, its piers and the starting squares, is only tested.
- **Boats.** Each side always has a skiff, a cutter and a barge, with the numbers in the table above.
- **Points.** Scores start at 0. One changes only when that side's boat stops on a square touching its
  cargo's pier, by that boat's points, and no cargo stays aboard there to be paid for again.
- **Cargo.** A boat keeps its cargo until it delivers, and then loads what was waiting. That pier puts
  out cargo for the next of its three piers, and the other piers keep theirs.
- **Stranding.** A boat is stranded, for two turns, just when it's afloat before a gale is played and
  aground after, and is in the half that the gale blows away from. No card strands a boat whose water
  it doesn't lower, though an older card that leaves the tide may do part of the work. Each of its
  owner's turns shortens the wait.
- **Cards.** Each side is dealt the same 20 cards. When its turn ends it draws in place of the one that
  it played, and nothing else in either hand changes. No card is played more often than it was dealt,
  and the cards last the game. The shuffle's use of the seed is only tested.
- **Turns.** The sides alternate, the player first, for 16 turns each. A turn has one card, ending it
  after that is never refused, and the next begins with no boat having sailed. Playing a card, sailing
  and ending a turn can't crash in the rules themselves.

These are about the master.
- **The master** always comes up with a plan, and the rules accept its card and each of its moves. It
  draws no card while it plans, and its plan is the same whatever order the piles are in. Playing
  that plan out a step at a time is only tested, and each move is checked again at run time.
- **The master's last turn** is played for points. It earns at least as much as any one move could,
  with any of its cards, and it picks the card for which its own plan earns most. That it makes
  several deliveries when it can is only tested, and it can miss one if its own boats block each other.

These are about what the game works out for you. Drawing it is only tested.
- **Highlights** are exactly where the selected boat, which is always one of yours, may sail with the
  selected card. A forecast has none.
- **The ! mark.** Before round 16, once you've selected a card, a boat or a destination gets ! just
  when a gale in the master's hand would strand the boat there. A boat with no ! may still run aground.
  There's no ! in round 16, or in a forecast.
- **The ? mark** follows the rule in "Reading the chart", and names the first such card. If you end your
  turn before round 16 with a boat afloat, unstranded and with no ! or ?, then whatever the master
  does, a card that you kept leaves it afloat and unstranded. Shallows, other boats or the wind may
  still leave it hemmed in.
- **A boat is hemmed in** just when it's afloat, unstranded and yet to sail under its side's card, and
  the sailing rule allows it no other square.
- **The forecast** opens just when you've selected a card before round 16, on the master's first card
  and with none of yours. If you end your turn and the cards are played as forecast, the tide and your
  boats are as forecast, wherever the master sails. It moves no boat, and its tide and boats don't
  depend on undrawn cards. Nothing that you do in it changes the game, your undo or the log, and
  closing it brings back your boat and cursor. Choosing its cards, its ○ and ☆, and keeping undrawn
  cards off the screen are only tested.
- **Changing your card** is the same as selecting that card first and trying your remembered moves in
  order. Any that it doesn't allow is dropped. Each boat is then either on the square that you chose,
  afloat and unstranded, or where it began with the cargo that it had. However many cards you try, only
  the one that you end your turn with is spent and stays in the tide. Picking the card that's already
  selected takes back the turn's moves, points and cargo. The count and the boats in the advice, and
  where the selection and the cursor end up, are only tested.
- **Moves are remembered** and forgotten just as "Changing your card" says, so one that you took back or
  replaced, or made in an earlier turn, never comes back. If you only select other cards, never one
  twice running, and then return to yours, your boats, cargo, score and undo are as you left them.
- **Undo** takes back your last kept move, or the card if there's none. It never goes back to a card that
  you tried before, or to an earlier turn. After any change of card, undoing each kept move and then
  the card brings back the game as it was when your turn began, wake included. When the wake is shown is
  only tested.

## What's only tested
`stet test --scripts` runs the tests, which try some games and not all.

No proof reaches the screen or the keys. Tests compare each square, the sidebar, the hand and the advice
with the game, at every step of whole games, for every pair of cards in their forecasts, and after
random keys. Random turns are compared with a plain model of the remembered moves. Others cover each
key, in each of its forms and straight after Esc, that none of them acts for the master or while the
terminal is too small, that a stranding goes when its card is taken back, the log, the verdict and its
box, the pages of rules, the chart in 16 colors, the first turn above, and that the master beats a
careless player. Nothing is proved about how well it plays before its last turn. A script plays a whole
game through the built program.
