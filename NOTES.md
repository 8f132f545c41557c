# Notes

## What must always hold
1. A boat moves only through squares at least as deep as it needs, and never straight into the wind.
2. Depths follow exactly from the seabed and the last three wind cards.
3. The highlighted squares are just those where my boat can go with the card that I've selected.
4. Points come only from delivering cargo, and no cargo is paid for twice.
5. Two boats never share a square, and no boat sails twice in a turn.
6. The harbor master plays by my rules, and knows nothing that I can't see.
7. I can always finish my turn, and the game ends after both of us have had as many.
8. Nothing in the game changes while the terminal is too small to show it.
9. A gale strands only boats that it blows the water away from.
10. The marks come true when I end my turn before round 16. The master's next card can strand my boat
    just when the boat showed !. If it was afloat, unstranded and unmarked, then whatever the master
    plays, a card that I kept leaves it afloat and unstranded, though it may still be hemmed in.
11. Looking ahead changes nothing in the game, and tells nothing of undrawn cards. If I end my turn and
    the cards are played as forecast, the depths and my boats' states are exactly as shown.
12. Nothing is final until I end my turn. However many cards I try, only the one that I end it with is
    spent and stays in the tide. If I only select other cards, never one twice running, and then return
    to the card that I had, my boats, cargo, score and undo are as I left them. Pressing u often enough
    brings back the game as it was when my turn began, wake included. A move that I took back or
    replaced, or made in an earlier turn, never comes back.

## Other rules
- The chart and the starting boats and cargo are the same upside down, and the first card of a game
  can't ground a boat.
- Each side has its own 20 cards: two breezes, two winds and a gale in each direction.
- A pier always has cargo. It ships in turn, clockwise, to the three piers that aren't next to it,
  whoever loads. So a delivery that's carried over to another card loads other cargo than before, if an
  earlier delivery there was dropped.
- Equal scores are a draw, and cargo that's still aboard earns nothing.
- A boat may slip diagonally between two squares that it couldn't enter.
- A gale strands its owner's boats too, and the turn that it's played in is the first that they miss.
  A boat that's afloat again can be stranded anew while it waits, and its two turns then start over.
- In its last turn the master leaves a boat where it is unless it delivers.
- "Moves kept" and the boats that follow it show until my next action. Opening the forecast is one,
  but showing the rules or the question about quitting isn't.
- In round 16, f says "You have no next turn." even before a card is selected.
- The forecast opens on my selected boat and cursor, and doesn't pass over a boat that couldn't sail.
  The round, the scores, the piers' cargo and the log in it are those of the real game.
- With the cursor on any boat that shows ?, selected or not, the advice names the master's card in
  place of saying why I can't sail there.
- The rules always open on their first page, and Enter leaves them from either. Backing out of them,
  or of the question about quitting, returns to the page that I came from.
- A game isn't saved, so q asks first once a turn has been played.
- After the largest seed, n deals seed 0.
- With 16 colors, destinations are green, other water is blue and land is black, whatever the depth.
