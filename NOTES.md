# Notes

## Open questions
- **Must a full bucket take a dead end that's cheaper than all of its entries?** The spec says only which entry it gives up. Here it always does, since a search meets its latest dead ends again soonest. The seven most expensive entries always stay.
- **Does a seed name one shuffle, or a run of them?** Here it names one. If that's passed over, the next seed is tried, and the deal is offered under its own seed, so that it can be asked for again. A deal that needed a raised budget needs it each time.
- **May a collision mislead a hint?** The spec says that one can at worst waste a good shuffle, but hints use the same table. So one could make a hint say "no win from here" wrongly, and go on saying it. The odds are about 1 in 10^11 for each lookup. Ruling it out would take entries that hold whole positions.
- **Should `8 b` be read as `8b`?** Here it's two moves, so column 8's card goes to a pile if just one takes it, and not to the boat. `undo` takes that back.

## Rules that must always hold
1. Every deal that I'm offered can be won: its solution wins when it's replayed under the rules.
2. The game takes every legal move and no other, and never loses or copies a card.
3. A position's running key always equals the one computed from scratch.
4. A search that was cut short is never remembered as a dead end.
5. A full bucket gives up only the entry that took the least work.
6. A search stops at its budget, and its memory doesn't grow however long it runs.
7. The same seed and budget always give the same deal.

## Other rules
- The budget is at least 1,000, since with much less the dealer might never find a deal. It applies to each shuffle, and to each of a hint's searches.
- A seed is from 0 to 2^64 - 1, and the last is followed by 0. With none given, the first is random and below a million.
- A move may leave out its target if just one pile takes the card. The boat is never chosen that way.
- A line may hold several moves. It stops at the first that can't be played, and keeps those before it.
- A hint gives a move from a win that has passed the replay. If it finds none, it says how many moves to undo to reach one, and whether the budget ran out, either on this position or on an earlier one that might need fewer.
- Hints keep their dead ends, the deal's win and the latest win that they found. They never send the player back past a position that either win goes through.
- `solution` shows the win from the deal, wherever the player has got to.
- `quit` says how to see the solution, and names the budget too if it isn't the default.
- The program exits with 0 at a win, at `quit` or at the end of its input, with 1 if it can't read its input, and with 2 for a bad command line. If it can't write its output, it says so and exits with 101, or with 1 at a prompt. Nothing is saved.
- Cards are colored only on a terminal, and not if NO_COLOR has a value or TERM is dumb.
