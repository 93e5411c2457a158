# Notes

## Open questions
- **Must a full bucket take a dead end that's cheaper than all of its entries?** The spec says only which entry it gives up. Here it always does, since a search meets its latest dead ends again soonest. The seven most expensive entries always stay.
- **Does a seed name one shuffle, or a run of them?** Here it names one. If that's passed over, the next seed is tried, and the deal is offered under its own seed, so that it can be asked for again.

## Rules that must always hold
1. Every deal that I'm offered can be won: its solution wins when it's replayed under the rules.
2. The game takes every legal move and no other, and never loses or copies a card.
3. A position's running key always equals the one computed from scratch.
4. A search that was cut short is never remembered as a dead end.
5. A full bucket gives up only the entry that took the least work.
6. A search stops at its budget, and its memory doesn't grow however long it runs.
7. The same seed and budget always give the same deal.
