# Reviews

## 2027-01-07, of d07a3b6
**No bug was found.**

### What was tried
- 2,000 generated surveys, against a separate model that finds neighbors in exact fractions: `export`, `show`, `where`, `place` and `boundaries`, with and without `--village`, `--types`, `--reach`, `--top` and `--min-compared`. They had grids, straight lines, shared sites, far-off villages, ties, gaps, all three separators and odd characters. All agreed. In 11, a wall was too near a rounding limit to judge, so `boundaries` wasn't compared. What `forms` printed changed no result, and the question maps were well-formed XML.
- Empty and cut-short files, malformed CSV, bad options, `--out` as a link to the survey, a full disk for the output, and piping `export`, `show` and `forms` back in. Two builds kept replacing an index while it was read, and each read got one whole index.
- 1,000 villages by 10,000 questions, nearly every answer different, and 1,000 villages on one site: no command took over 5 s. Building 10,000 villages by 50 questions took 20 s for one survey and 37 s for another, where README.md says about 17.
- No map was looked at as a picture, since there was nothing here to render it.

### For the owner to decide
README.md or NOTES.md allows each of these, but they could hurt a user. All were seen, and the worst is first. "The example" is examples/survey.csv.

1. **Two speakers in each town hide every boundary, with no warning.** Add a copy of each of the example's rows, under a new name and 0.001° further north. `boundaries` then lists only the 31 pairs of twins, all 0.0% unlike. `--village Luzern` lists only Luzern's twin, and the map has no lines and no visible colors. `--reach 30` brings the boundaries back, but nothing prompts the user to give it.
2. **`build --out` replaces any file but the survey.** With `--out` naming a hand-edited types file, that file was lost, and the exit code was 0.
3. **`NA`, `?` and `-` count as answers, with no warning.** Villages with `x,NA,NA` and `y,NA,NA` are 33.3% unlike, with two agreements. With those cells empty, they're 100% unlike. R writes `NA` for a gap by default.
4. **A misplaced village can change other villages' results.**
   - With Brig's latitude as 45.32 in the example, the reach grows and there are 77 pairs in place of 67, with no warning. Basel and Biel, which weren't neighbors, come second.
   - With Basel and Davos both at `0,0`, they come second as neighbors 0.0 km apart, with no warning.
   - With Zug's coordinates swapped there is a warning about Zug, but Burgdorf to Sarnen also goes from 50.2 km to 51.2.
5. **Two ditto marks can swallow a village.** If two consecutive rows have a lone `"` in the same column, that's valid CSV for one cell with a line break in it. A tab-separated survey of four villages was packed as three, with the first of those rows taking the second's later answers. Only the count in the summary shows it.
6. **A pair can be in one village's list and not in the other's.** A answers one of four questions, and B and C answer all four. B lies between them. `--village A` lists A and B, while `--village B` leaves that pair out, with a warning. This is the open question in NOTES.md.
7. **Villages on either side of 180° of longitude aren't neighbors,** even 11 km apart, and there's no warning if each has another neighbor. It doesn't affect a Swiss atlas.
