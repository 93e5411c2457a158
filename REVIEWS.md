# Reviews

## 2027-01-07, at 43f5318

**No bug was found.**

### What was tried
- 528 random sessions on the built program, with 1 to 4 seats and budgets of 1,000, 20,000 and the default. They mixed legal and illegal moves, `seats`, `undo`, hints and the printed solution after a `restart`. Every board, mark and win matched a separate model of the rules, and following the hints always won.
- Their hints were checked against a separate solver that tries every move and has no collisions. It confirmed 2,158 of the 2,172 answers of "no win", and gave up on the other 14. It contradicted no number of moves to undo, and none of the hinted moves that it was given. The slowest hint took 5.5 s.
- The edges of the seed, `--budget`, `--seats`, `seats N` and `undo N`. Capitals, tabs, CRLF, NUL, bad UTF-8, a line of 9 MB, 400,000 commands, a move after the win, the program piped into itself, unreadable input and a full disk.
- Shuffles 0 to 299, which give README.md's 239, 53 and 8.

### For the owner to decide
1. **With a larger boat, "Ask again to go on" can go on for minutes, even where one seat finds a win at once.** Run `tmp/main 24 --seats 2`, and type `1e` and then `hint`. It says "The search ran out of budget. Ask again to go on, or undo 1 to be sure." It still said so after 150 hints (114 s), and after one hint with `--budget 1000000000` (81 s). But `seats 1` and `hint` gives "Play 6f" in under a second, and after `seats 2` that hint stands. So a player who took a larger boat for an easier game is told to take back a good move. README.md says that early hints can run out, but not that asking again may not help: of 17 random openings that ran out, 8 still did after 40 hints. Should a hint give a move whenever a smaller boat would find one?
2. **The two refusals at the top of NOTES.md are easy to meet,** though neither loses anything. On deal 6 with two seats, `8b 1b wf` leaves one card aboard, in seat x, and `seats 1` is refused. After `1b 8b xf` and `seats 1`, `undo` is refused, and `undo 2` works. The ticket makes no exception for either. Are they wanted?

### What's called proved
README.md said it was proved that the table is emptied when a search has another size of boat, and that the claims leave a collision as the only way to mislead a lookup. The program does empty it, but only tests check that. In a scratch copy, `Solver.solve` was made to keep the table when the boat grows. `stet prove` still passed, while a hint called a game lost that could be won, and three tests failed. README.md now says that this is only tested.

## 2027-01-07, second review, at d7e4b08

**No bug was found.** This one looked where the first didn't, and left out what's called proved.

### What was tried
- **A real terminal.** Color with NO_COLOR and TERM, a pipe on either side, pasted lines, arrow keys, Ctrl-D in the middle of a line, Ctrl-C while dealing and during a hint, Ctrl-Z and `fg`, a resize signal and a hangup. Eleven minutes idle at the prompt, and as long with the output stopped by Ctrl-S. Also input that's closed or non-blocking, an empty environment and a stack of 128 KiB.
- **The dealer, from 3,000 random seeds,** half of them drawn from all 64 bits. Each deal matched a separately written shuffle, and its solution won under a separate model. One that followed passed-over shuffles came out the same under its own seed. All 844 shuffles passed over as "every line is a dead end" were lost, by a solver that tries every move and has no collisions. The slowest run took 1.9 s.
- **The tickets' promise that older games keep their output.** 600 random sessions without `seats` or `help`, with 26,975 hints, printed just the same on a build from before that command (e462b2c). So did the 252 with one seat on a build from before the larger boat (877c3f1). Their speeds weren't compared.
- **Asking for a hint again until it settles,** with one seat, in 2,788 positions. Where it took several hints to reach a number of moves to undo, the exact solver confirmed that fewer would not do in 98 cases, and gave up on 3. At a budget of 1,000, five positions hadn't settled after 20,000 hints. For the default budget, see question 2.

### For the owner to decide
1. **After `undo`, a hint can forget that the game can be won, and send the player back for nothing.** Run `tmp/main 24 --seats 3`, and type `6f 5f 1e 1f 7f 7b` and then `hint`, which says "Play 7e". Now type `undo` and `hint`. It says "The search ran out of budget. Ask again to go on, or undo 5 to be sure", which is the whole game. But `7b`, the move just taken back, leads to the win that it found a moment ago. The words are true, the third `hint` gives a move, and NOTES.md promises only the positions that a kept win goes through. It happened in 19 of 439 such openings with two to four seats, and in none of 105 with one. Should a win also count for the moves that led to it?
2. **"Ask again to go on" can last minutes with one seat too,** though README.md warns of it only for a larger boat. On deal 942766, after `2f 3e 10b 2e`, it took 74 hints (77 s) to hear "no win". On deal 899622, after `8b be 10b 10e`, it took 144 (141 s) for "Fewer may do" to go. Both answers are right. Asking again wasted nothing, since one hint with a larger `--budget` took as long, and the exact solver needed over 140 million positions for each. Of 1,998 positions at the default budget, 21 needed a second hint, and just these two needed more than 21 hints. Should README.md say that it can take this long?
3. **`help` has lines of up to 96 characters,** so eight of them wrap on a terminal of 80 columns. The board fits at every size.
