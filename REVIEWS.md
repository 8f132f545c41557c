# Reviews

## 2027-01-07, at 6763967
**No bug found.**

### What I tried
All of it was in the built program, on a pseudo-terminal.
- 100 whole games against a separate model of README.md's rules: 83,000 keys, with 4,700 changes of
  card after a move, of which 2,000 dropped one. After each key I compared the depths, destinations,
  ! and ?, boats, cargo, scores, selection, cursor, forecast, the cards in the log and "Moves kept".
  The model also checked each of the master's moves.
- 100 more games, to try the gaps that README.md and NOTES.md name. In each, the master's last turn
  earned as much as any card and order of moves could have.
- The ticket's six cases. In case 4 the skiff has to be selected again before the last "Sail it".
- The rules, the question about quitting and a small terminal during the master's turn. Sizes from 0
  by 0 to 2000 by 1000. Control keys, invalid UTF-8, a paste, SIGTERM, SIGHUP and no terminal.
- 4,000 changes of card in one turn, a whole game typed at once, keys after its end, bad seeds, and n
  after the largest seed.

### For the owner to decide
Each of these follows README.md or NOTES.md, but could cost a player something. Squares are (column,
row) from 1, and each case begins with Enter, to leave the rules.

1. **Looking at another card can lose moves for good.** `--seed 10`, 4 (↑↑↑), s, Enter: the skiff
   delivers on (2, 2). Press 1 (↑): "Moves kept: 0.", and the score is 0. Press 4 again: the move
   doesn't come back, and u doesn't bring it back. The advice never says which boat went back, or why.
   The ticket's aim was to compare cards without sailing again. Should the move return? This is
   NOTES.md's second open question.
2. **A boat with no ! or ? can still have nowhere to go next turn.** `--seed 18`, 1: the barge is
   unmarked. Press e, and the master plays →→→. With each of the four cards the barge is afloat and
   shows a range, but it has no square to sail to. The forecast does show that, by having no ○.
   Should ? cover it, as "could be stuck" suggests?
3. **A move can be dropped though its square is then green.** `--seed 0`, 1 (↑↑). Sail the skiff to
   (1, 4), and then the barge to (3, 4). Press 3 (←): "Moves kept: 1.", and the skiff is back on
   (3, 8). Yet it can sail to (1, 4) at once, now that the barge has moved. Should moves be tried in
   another order? This is part of NOTES.md's first open question.

## 2027-01-07, second review, at a48b541
**One small bug, in the keys. None found in the rules or the scores.**

### What I tried
I looked where the first review didn't, in the built program, on a pseudo-terminal.
- 1,800 whole games, checking the log's strandings and deliveries, that its points add up to the
  scores, and the verdict. In the 300 where I sailed, I also checked 46,000 lines of advice, and that
  each of 39,000 dotted routes was legal and a cheapest one.
- 16 games on the real clock, checking each of the master's 1,900 steps as drawn, its wake and its
  depths. Its longest turn took 4.6 seconds.
- Ctrl-Z and fg in the master's turn and at the question about quitting, a resize while suspended,
  starting in the background, Ctrl-L, Ctrl-C, stalled output, a closed terminal, and pipes.
- Six values of TERM and none, NO_COLOR and other locales. Other terminals' codes for keys, keys that
  arrive in two pieces, and mouse reports and terminal replies that contain the game's keys.
- Playing a game again from the seed in its closing box, for a random deal and for one dealt by n.

### Bug
1. **Backspace and Shift-Tab do nothing on some terminals.** README.md gives both keys, and asks only
   for a terminal of 80 by 24. I sent the bytes that terminfo gives for each. u and Tab still do the
   same jobs, so nothing is lost.
   - With `TERM=vt220` and the erase character set to ^H: `--seed 6`, Enter, 1, Backspace (byte 0x08).
     The card should be taken back, as it is for byte 0x7f. It stays selected.
   - With `TERM=linux`: `--seed 6`, Enter, 1, Shift-Tab (bytes 0x1b 0x09). The barge should be selected,
     as it is for Esc [ Z. The skiff stays selected.

### For the owner to decide
Each case begins with Enter, to leave the rules. To "pass" a round is to press 1, e and Enter.

1. **The master can throw away deliveries in round 15.** `--seed 113`, pass 15 rounds. Its ↑↑ would
   have earned 7, with its barge one step from delivering. It plays ↓↓, which grounds that barge, and
   earns 2 in its last two turns together. In 20 of the 1,800 games those two turns earned less than
   round 15 alone could have. Should it play for points a round sooner?
2. **A boat can be aground for most of a game.** `--seed 1426`, pass every round. The master's barge is
   aground on (5, 6) at the end of each round from 3 to 16, and never delivers. The rules allow it, but
   it costs far more than a stranding's two turns. Should there be a way off the mud?
3. **The log can lose the master's card before I get my turn.** `--seed 328`, pass 8 rounds. Its six
   lines are three strandings and three deliveries, without "Master plays Gale →→→". The tide still
   shows the card. This came up in 4 of the 1,800 games.
4. **u doesn't bring back the master's wake.** `--seed 6`, pass a round, and press 1, 2 and u. The
   screen is as it was when my turn began, but for the ~~~ that showed where the master had sailed.
   Is that part of "the game as it was"? Neither README.md nor the rules say what ~~~ means.
5. **Esc and a key within 50 ms are both lost**, as could happen over a slow link. `--seed 6`, 1, f, and
   then Esc and 2 together: the forecast stays open, unchanged. With 70 ms between them, it closes and
   ↑ is selected.

The master's last turn does miss deliveries when its own boats block each other, as README.md says and
the owner has accepted. That was in 6 of the 1,800 games, and changed no winner. With `--seed 485` and
every round passed, it earns 5 where ↑↑ and sailing the cutter first would earn 10.
