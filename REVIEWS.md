# Reviews

## 2027-01-07, of d07a3b6
**No bug was found.**

### What was tried
- 2,000 generated surveys, against a separate model that finds neighbors in exact fractions: `export`, `show`, `where`, `place` and `boundaries`, with and without `--village`, `--types`, `--reach`, `--top` and `--min-compared`. They had grids, straight lines, shared sites, far-off villages, ties, gaps, all three separators and odd characters. All agreed. In 11, a wall was too near a rounding limit to judge, so `boundaries` wasn't compared. What `forms` printed changed no result, and the question maps were well-formed XML.
- Empty and cut-short files, malformed CSV, bad options, `--out` as a link to the survey, a full disk for the output, and piping `export`, `show` and `forms` back in. Two builds kept replacing an index while it was read, and each read got one whole index.
- 1,000 villages by 10,000 questions, nearly every answer different, and 1,000 villages on one site: no command took over 5 s. Building 10,000 villages by 50 questions took 20 s for one survey and 37 s for another, where README.md says about 17.
- No map was looked at as a picture, since there was nothing here to render it.

### For the owner to decide
README.md or NOTES.md allows each of these, but they could hurt a user. All were seen, and the worst is first. "The example" is examples/survey.csv.

1. **Two speakers in each town hide every boundary, with no warning.** Add a copy of each of the example's rows, under a new name and 0.001° further north. `boundaries` then lists only the 31 pairs of twins, all 0.0% unlike. `--village Luzern` lists only Luzern's twin, and the map has no lines and no visible colors. `--reach 30` brings the boundaries back, but nothing prompts the user to give it.
2. **`build --out` replaces any file but the survey.** With `--out` naming a hand-edited types file, that file was lost, and the exit code was 0.
3. **`NA`, `?` and `-` count as answers, with no warning.** Villages with `x,NA,NA` and `y,NA,NA` are 33.3% unlike, with two agreements. With those cells empty, they're 100% unlike. R writes `NA` for a gap by default.
4. **A misplaced village can change other villages' results.**
   - With Brig's latitude as 45.32 in the example, the reach grows and there are 77 pairs in place of 67, with no warning. Basel and Biel, which weren't neighbors, come second.
   - With Basel and Davos both at `0,0`, they come second as neighbors 0.0 km apart, with no warning.
   - With Zug's coordinates swapped there is a warning about Zug, but Burgdorf to Sarnen also goes from 50.2 km to 51.2.
5. **Two ditto marks can swallow a village.** If two consecutive rows have a lone `"` in the same column, that's valid CSV for one cell with a line break in it. A tab-separated survey of four villages was packed as three, with the first of those rows taking the second's later answers. Only the count in the summary shows it.
6. **A pair can be in one village's list and not in the other's.** A answers one of four questions, and B and C answer all four. B lies between them. `--village A` lists A and B, while `--village B` leaves that pair out, with a warning. This is the open question in NOTES.md.
7. **Villages on either side of 180° of longitude aren't neighbors,** even 11 km apart, and there's no warning if each has another neighbor. It doesn't affect a Swiss atlas.

## 2027-01-07, a second review, of 3a845f3
**No bug was found.** This one looked where the first didn't.

### What was tried
- Five maps were looked at as pictures, of the example and of 573 generated villages. A throwaway renderer drew them, with boxes for text, so no real viewer or font has been tried.
- 1,000 generated surveys of up to 300 villages or 513 questions, against a separate model: the first chain's runs, the rest of `build`'s summary, `export`, `questions`, each patch's colors, and each line's place and weight on both kinds of map. All agreed. The model took its pairs of neighbors from `boundaries`, which the first review checked.
- 195,000 Unicode characters, in forms and in villages' names. All read back, the maps were well-formed, no listing had a control character, and what `forms` printed changed no result.
- Indexes that 3029a58 and 78d10af built still read back. 3,000 indexes with a changed byte and a mended checksum caused no panic or hang.
- Names that look like options, arguments that aren't UTF-8, closed standard streams, and a save that hits a limit on file size. `--out` as a hard link, a folder or a pipe, or with the survey on standard input, never harmed the survey. UTF-16, Latin-1, lone CRs, decimal commas and trailing rows of commas were each refused.

### For the owner to decide
These add to the list above. None breaks a rule. All were seen, and the worst is first.

1. **Two towns that speak alike can get the overall map's heaviest line.** In this survey, A and B have the same answers, and the line between them is 6 wide. The one between B and C, which has a word of its own, is 1.5 wide. A line is that of the pair that differs most, so variety within a town is drawn as a boundary, with no warning.

       village,latitude,longitude,p,q
       A old,47,8,x,x
       A young,47,8,y,y
       B old,47,8.1,x,x
       B young,47,8.1,y,y
       C,47,8.2,x|y,z

2. **Invisible characters count, with no warning.** `Anke` differs from `Anke` with a zero-width space (U+200B) after it, as pasted text may have, and a cell with only that character is an answer and not a gap. Two villages with just those differences were 100% unlike, and `questions` listed `Anke, Anke`. A space after a name counts too: `questions` shows a heading `onion ` as `onion`, and `where` then says that there's no such question.
3. **One misplaced village makes a map unreadable.** With Zug's coordinates swapped in the example, the other 30 villages are a blot about 60 pixels wide, under their own names. The warning does name Zug. But a true language island would do the same, and no option leaves it off the map.
4. **Building 10,000 villages can take minutes, where README.md says about 17 seconds.** Six surveys with regional answers took 20 to 47 s. One with 100 questions, whose answers were drawn at random from six, took 253 s, on one core and with nothing printed meanwhile. It isn't counted as a bug, since SPEC.md has hundreds of villages, and 1,000 of that kind took 0.2 s.
5. **Shared coordinates slow `boundaries` and the overall map.** With 1,000 villages and 10,000 questions, each took 6 s with the villages on 26 sites, and about 21 s with all on one. README.md's table has 0.2 s for that size.
6. **`build --out /dev/stdout`, into a pipe, exits 0 with an index that's refused as damaged,** since the summary goes to the same place.
