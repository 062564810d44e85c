# Notes

## Rules that must always hold
1. Every village's answers read back exactly as the survey gave them, including those with two forms or none, and from an earlier version's index too.
2. A question that either side left unanswered counts as neither agreement nor disagreement.
3. A change to the village order is kept only if it reduces the total number of runs.
4. Reordering never loses a village or lists one twice.
5. What I'm told from the runs is what I'd get by counting in the survey itself.
6. A damaged index is refused, and a failed build never harms my survey or the index that I had.
7. If any result has something to compare, the default for `--min-compared` never leaves a ranking empty.
8. Two villages are never neighbors if they're more than twice the reach apart.
9. With types, every ranking, map and list of villages has what I'd get by replacing each form with its types by hand, in the survey and the visitor's answers. Only the chain and its runs stay the index's own.
10. The unedited output of `forms` is always accepted by `--types`, and changes no result.
11. Choosing a village never changes who its neighbors are, or a pair's distance, share and counts.
12. `build` never replaces a file that holds anything but an index.
13. Adding U+200B, U+00AD, U+2060 or U+FEFF to a form never changes a share, or a count of agreements or disagreements.

## Other rules
- A gap is stored as a run like any other answer, and counts in the total of runs. So villages with the same gaps are drawn together in the chain.
- One shared form is full agreement. Two answers disagree only if they have no form in common.
- `-`, `?` and `NA` are forms like any other, so two villages that have the same one agree, unless a types file drops it.
- Neighbors are on the map, and not in the chain.
- Each form has a color on a question's map, but beyond about 20 forms some may look alike, and after 360 they repeat.
- A cell is stored as it was written, so `a|b` and `b|a` are different answers for runs and for chaining, as are two that differ in an invisible character. They have the same forms in every query.
- A cell may have any number of forms. Spaces around a form and the way that an accent is encoded don't matter, but case does. A cell with only spaces, bars and the four invisible characters is unanswered.
- Names are matched as forms are, so case counts, and any Unicode space around one doesn't. A survey that repeats a name is refused, so two villages called Wil need something like their cantons added.
- An earlier version's index may have two names that now count as one. Each is found by its own spelling, and any other spelling finds the one that has no such characters, or else the later one.
- For the limit on an answer with a line break, a lone CR is one too, and the header's separators are those between its cells. A row that breaks it is refused for that, even if it has the wrong number of cells too.
- A file that begins with `DMAP` counts as an index, even if it's damaged, and one that's lost those bytes doesn't. `build` looks at `--out` just before it saves, so a mistake in the survey is reported first. It follows links, such as `/dev/stdout` when that's a file, and doesn't replace a file that it can't read.
- If `build` can't print its summary, it exits with 1, though the new index is saved.
- `export` writes the survey's own order of rows, with commas, LF and only the quotes that are needed, which include those around a cell that begins with U+FEFF.
- The first chain starts at the survey's first village, and keeps going to the remaining one with the highest share of identical answers.
- Each point of the map belongs to the nearest village within reach, and villages are neighbors if their land shares more than a single point. Villages with the same coordinates are one site: they're neighbors, share their other neighbors, and have no hop between them. With only one site, the default reach is 1 km.
- The warning about villages with no neighbor goes by the map alone, whatever they answered. A survey of one village doesn't get it, and nor do far-off villages that are each other's neighbors.
- The warning about separate groups comes before any other, and goes by the whole map, even if `--village` names a village that has no neighbor.
- The map is treated as flat, which suits a country, and doesn't wrap at 180° of longitude. A degree of longitude is as long as it is at the sites' mean latitude, in which a far-off village counts like any other. Coordinates are rounded to about a centimeter. A wall that's only centimeters long can be missed if its other village is on another continent.
- In a ranking, equal shares go by the number of agreements (or for boundaries, disagreements), and then by the survey's order. A village or a pair with nothing to compare isn't listed. Percentages are rounded down.
- `boundaries --village` lists just that village's pairs, with it in the first column, and full ties go by the neighbor's place in the survey. Its warning about the default counts just the village's own pairs.
- With `--village`, the default for `--min-compared` comes from that village's own pairs. So a pair may be in one village's list and not in the other's.
- `--village` prints `Fern has no neighbor.` by the map alone, even for a survey of one village, and with the name as the survey spells it. A village that has neighbors, but too little to compare with any, gets `No neighbors answered enough of the same questions.`
- The overall map leaves out the same pairs as `boundaries` does without `--village`, with the same warning. Villages with the same coordinates count as a pair there too, though they have no line.
- A question's forms are listed with the most widely used first, and then in the order of their bytes. A control character in a name or a form is printed as U+FFFD in listings and maps, and as itself by `export` and `show`.
- `where` reads its form like a cell, so `a|b` lists both. It's refused if no village uses one of them. A form that begins with `-` needs `--` before it.
- A visitor's unknown or repeated question is refused. A form that no village uses gets a warning, and is compared like any other.
- A map shows every village at one scale, so a far-off one makes the rest small.
- A map's page grows to hold its title, its legend and the villages' names. Their widths are estimated, at 0.7 of the font's size for each letter.
- A map prints the villages' names if there are at most 100, and otherwise has them as tooltips. Villages with the same coordinates share one patch, which has all their forms. A question's map has no line between two patches with a form in common, and on the overall map their line is that of the pair of villages that differs most.
- A types file has the same separators as a visitor's, but its header has no further cells, and it can't be `-`. Only a question cell with nothing in it means every question, so one with just a space or an invisible character is an unknown question.
- Two rows of a types file that cover one form for one question are refused at the later row, and the message names the earlier one too. One row may repeat a form. What an earlier version's `forms` printed is refused too, if two of its rows differ only in invisible characters, or a form has nothing else.
- With `--types`, listings and maps are worded as they are for forms. A type is listed, ordered and colored as a form of that name would be.
- `forms` prints a control character as itself, as `export` does. A question that nobody answered has no rows.
