# Notes

## Open questions
- SPEC.md says that a gale can strand a rival "for several turns", but a card only counts toward the
  tide for three turns, of which one is the rival's. So a gale also holds the boats that it grounds
  for two of their owner's turns, even if the water comes back. Is that extra rule wanted?
- "Each move three boats" is read as all three in every turn, under one card.

## What must always hold
1. A boat moves only through squares at least as deep as it needs, and never straight into the wind.
2. Depths follow exactly from the seabed and the last three wind cards.
3. The highlighted squares are just those where my boat can go with the card that I've selected.
4. Points come only from delivering cargo, and no cargo is paid for twice.
5. Two boats never share a square, and no boat sails twice in a turn.
6. The harbor master plays by my rules, and knows nothing that I can't see.
7. I can always finish my turn, and the game ends after both of us have had as many.
