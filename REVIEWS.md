# Reviews

## 2027-01-07, at 43f5318

**No bug was found.**

### What was tried
- 528 random sessions on the built program, with 1 to 4 seats and budgets of 1,000, 20,000 and the default. They mixed legal and illegal moves, `seats`, `undo`, hints and the printed solution after a `restart`. Every board, mark and win matched a separate model of the rules, and following the hints always won.
- Their hints were checked against a separate solver that tries every move and has no collisions. It confirmed 2,158 of the 2,172 answers of "no win", and gave up on the other 14. It contradicted no number of moves to undo, and none of the hinted moves that it was given. The slowest hint took 5.5 s.
- The edges of the seed, `--budget`, `--seats`, `seats N` and `undo N`. Capitals, tabs, CRLF, NUL, bad UTF-8, a line of 9 MB, 400,000 commands, a move after the win, the program piped into itself, unreadable input and a full disk.
- Shuffles 0 to 299, which give README.md's 239, 53 and 8.

### For the owner to decide
1. **With a larger boat, "Ask again to go on" can go on for minutes, even where one seat finds a win at once.** Run `tmp/main 24 --seats 2`, and type `1e` and then `hint`. It says "The search ran out of budget. Ask again to go on, or undo 1 to be sure." It still said so after 150 hints (114 s), and after one hint with `--budget 1000000000` (81 s). But `seats 1` and `hint` gives "Play 6f" in under a second, and after `seats 2` that hint stands. So a player who took a larger boat for an easier game is told to take back a good move. README.md says that early hints can run out, but not that asking again may not help: of 17 random openings that ran out, 8 still did after 40 hints. Should a hint give a move whenever a smaller boat would find one?
2. **The two refusals at the top of NOTES.md are easy to meet,** though neither loses anything. On deal 6 with two seats, `8b 1b wf` leaves one card aboard, in seat x, and `seats 1` is refused. After `1b 8b xf` and `seats 1`, `undo` is refused, and `undo 2` works. The ticket makes no exception for either. Are they wanted?

### What's called proved
README.md said it was proved that the table is emptied when a search has another size of boat, and that the claims leave a collision as the only way to mislead a lookup. The program does empty it, but only tests check that. In a scratch copy, `Solver.solve` was made to keep the table when the boat grows. `stet prove` still passed, while a hint called a game lost that could be won, and three tests failed. README.md now says that this is only tested.
