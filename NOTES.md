# Notes

## Rules that must always hold
1. Every village's answers read back exactly as the survey gave them, including those with two forms or none, and from an earlier version's index too.
2. A question that either side left unanswered counts as neither agreement nor disagreement.
3. A change to the village order is kept only if it reduces the total number of runs.
4. Reordering never loses a village or lists one twice.
5. What I'm told from the runs is what I'd get by counting in the survey itself.
6. A damaged index is refused, and a failed build never harms my survey or the index that I had.
7. If any result has something to compare, the default for `--min-compared` never leaves a ranking empty.
8. Two villages are never neighbors if they're more than twice the reach apart.
9. With types, every ranking, map and list of villages has what I'd get by replacing each form with its types by hand, in the survey and the visitor's answers. Only the chain and its runs stay the index's own.
10. The unedited output of `forms` is always accepted by `--types`, and changes no result.
11. Choosing a village never changes who its neighbors are, or a pair's distance, share and counts.
12. `build` never replaces a file that holds anything but an index.
13. Adding U+200B, U+00AD, U+2060 or U+FEFF to a form never changes a share, or a count of agreements or disagreements.

## Other rules
### Forms and names
- A cell may have any number of forms. Case counts in a form and in a name, but the way that an accent is encoded doesn't, and nor does any Unicode space around it. A cell with only spaces, bars and the four invisible characters is unanswered.
- A survey that repeats a name is refused, so two villages called Wil need something like their cantons added. An earlier version's index may have two names that now count as one. Each is found by its own spelling, and any other spelling finds the one that has no invisible characters or spaces around it, or else the later one.

### Building
- Runs and chaining go by a cell as it was written, so `a|b` and `b|a` are different answers there, as are two that differ in an invisible character. A gap is a run like any other, so villages with the same gaps are drawn together in the chain.
- The first chain starts at the survey's first village, and keeps going to the remaining one with the highest share of identical answers. Gaps don't count in that share.
- For the limit on an answer with a line break, a lone CR is one too, and the header's separators are those between its cells. A row that breaks it is refused for that, even if it has the wrong number of cells too.
- A file that begins with `DMAP` counts as an index, and one that's lost those bytes doesn't. `build` looks at `--out` just before it saves, so a mistake in the survey is reported first. It follows links, such as `/dev/stdout` when that's a file. It doesn't read a pipe or a device, or replace a file that it can't read.
- If `build` can't print its summary, it exits with 1, though the new index is saved.

### Neighbors
- Two villages' land has to share more than a single point for them to be neighbors.
- Villages with the same coordinates are one site. They're neighbors, share their other neighbors, and have no hop between them, and with only one site the default reach is 1 km. On a map they share one patch, which has all their forms, and they count as a pair for `--min-compared` though they have no line. A question's map has no line between two patches with a form in common.
- A degree of longitude is as long as it is at the sites' mean latitude, in which a far-off village counts like any other. Coordinates are rounded to about a centimeter. A wall that's only centimeters long can be missed if its other village is on another continent.
- The warning about separate groups comes first, then the one about villages with no neighbor, and then the one about pairs that were left out. The first two go by the whole map, whatever the villages answered. A survey of one village doesn't get the second, and nor do far-off villages that are each other's neighbors.
- `boundaries --village` has that village in the first column, and full ties go by the neighbor's place in the survey. A pair may be in one village's list and not in the other's, since each has its own default. It prints `Fern has no neighbor.` by the map alone, even for a survey of one village. One that has neighbors, but too little to compare with any, gets `No neighbors answered enough of the same questions.`

### What's printed
- In a ranking, equal shares go by the number of agreements (or for boundaries, disagreements), and then by the survey's order. A village or a pair with nothing to compare isn't listed. Percentages are rounded down.
- A question's forms or types are listed with the most widely used first, and then in the order of their bytes. In `forms`, a question that nobody answered has no rows.
- A control character in a name or a form is printed as U+FFFD in listings and maps, and as itself by `export`, `show` and `forms`.
- `export` writes the survey's own order of rows, with commas, LF and only the quotes that are needed, which include those around a cell that begins with U+FEFF.
- `where` reads its form like a cell, so `a|b` lists both. It's refused if no village uses one of them. A form that begins with `-` needs `--` before it.
- A map prints the villages' names if there are at most 100, and otherwise has them as tooltips. Its page grows to hold its title, its legend and those names, whose widths are estimated at 0.7 of the font's size for each letter.

### Visitors' files and types files
- Both have the same separators as a survey. A visitor's header may have further cells, but a types file's can't, and a types file can't be `-`.
- A visitor's unknown or repeated question is refused. A form that no village uses gets a warning, and is compared like any other.
- In a types file, only a question cell with nothing in it means every question, so one with just a space or an invisible character is an unknown question.
- Two rows of a types file that cover one form for one question are refused at the later row, and the message names the earlier one too. One row may repeat a form.
