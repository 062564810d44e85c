# Notes

## Open questions
- **Does a gap break a run?** Here it does: "no answer" is stored as a run like any other, and counts in the total that the chain has to reduce. It never counts when speakers are compared.
- **Does a village with two forms agree with one that has just one of them?** Here it does, in full. Two answers disagree only if they have no form in common.
- **Are "neighboring villages" neighbors on the map or in the chain?** Here, on the map, so a survey has to give coordinates.

## Rules that must always hold
1. Every village's answers read back exactly as the survey gave them, including those with two forms or none.
2. A question that either side left unanswered counts as neither agreement nor disagreement.
3. A change to the village order is kept only if it reduces the total number of runs.
4. Reordering never loses a village or lists one twice.
5. What I'm told from the runs is what I'd get by counting in the survey itself.
6. A damaged index is refused, and a failed build never harms my survey or the index that I had.
