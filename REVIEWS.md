# Reviews

## 2027-01-07, at 6763967
**No bug found.**

### What I tried
All of it was in the built program, on a pseudo-terminal.
- 100 whole games against a separate model of README.md's rules: 83,000 keys, with 4,700 changes of
  card after a move, of which 2,000 dropped one. After each key I compared the depths, destinations,
  ! and ?, boats, cargo, scores, selection, cursor, forecast, the cards in the log and "Moves kept".
  The model also checked each of the master's moves.
- 100 more games, to try the gaps that README.md and NOTES.md name. In each, the master's last turn
  earned as much as any card and order of moves could have.
- The ticket's six cases. In case 4 the skiff has to be selected again before the last "Sail it".
- The rules, the question about quitting and a small terminal during the master's turn. Sizes from 0
  by 0 to 2000 by 1000. Control keys, invalid UTF-8, a paste, SIGTERM, SIGHUP and no terminal.
- 4,000 changes of card in one turn, a whole game typed at once, keys after its end, bad seeds, and n
  after the largest seed.

### For the owner to decide
Each of these follows README.md or NOTES.md, but could cost a player something. Squares are (column,
row) from 1, and each case begins with Enter, to leave the rules.

1. **Looking at another card can lose moves for good.** `--seed 10`, 4 (↑↑↑), s, Enter: the skiff
   delivers on (2, 2). Press 1 (↑): "Moves kept: 0.", and the score is 0. Press 4 again: the move
   doesn't come back, and u doesn't bring it back. The advice never says which boat went back, or why.
   The ticket's aim was to compare cards without sailing again. Should the move return? This is
   NOTES.md's second open question.
2. **A boat with no ! or ? can still have nowhere to go next turn.** `--seed 18`, 1: the barge is
   unmarked. Press e, and the master plays →→→. With each of the four cards the barge is afloat and
   shows a range, but it has no square to sail to. The forecast does show that, by having no ○.
   Should ? cover it, as "could be stuck" suggests?
3. **A move can be dropped though its square is then green.** `--seed 0`, 1 (↑↑). Sail the skiff to
   (1, 4), and then the barge to (3, 4). Press 3 (←): "Moves kept: 1.", and the skiff is back on
   (3, 8). Yet it can sail to (1, 4) at once, now that the barge has moved. Should moves be tried in
   another order? This is part of NOTES.md's first open question.
