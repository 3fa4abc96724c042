# Reviews

## 2027-01-07, at d1ea37c

**No bug was found.**

### What was tried
- The built command against a separate model in exact arithmetic, on 6,000 generated cells. They had every kind of step and refusal, ratings at and next to a load, ties for a peak, and the largest numbers. Every row, peak line and exit code agreed. So did the owner's 23 cases.
- Odd percentages, percentages in a layout, a byte order mark, UTF-16, lone CRs, control characters, and names that look like keywords or comments.
- Files that are swapped, doubled, cut short, linked or piped, a report fed back in, and a full or closed output.
- The library from another project: every share from 0 to 100, changing a tool after fitting it, copying a ledger, writing to its fields, and an inertia past 2^64.
- Size. A million steps take 1.2 s and 770 MB. `change` and `release-all` take time in proportion to the tool: 100,000 changes take 3 s with 1,000 components and 1,000 pockets, and 47 s with 10,000 of each, which no real gripper has.

### Known gaps, for the owner to decide
README.md gives each of these, so none counts as a bug. The first two can pass a step that isn't safe.

1. **A file that's cut short can turn a refusal into `ok`.** With demo/cell.layout, `pick left 3000 at -120 0 190` is refused. Without its last digit and its newline, it's allowed, and the exit code is 0. An empty sequence exits with 0 too. Should a last line with no newline get a warning?
2. **A stray blank before `#` can pick another tool.** Where the layout has both `twin` and an overweight `twin#2`, `change twin #2` fits `twin` and exits with 0. Only the row's name shows it.
3. **A lower limit is refused for the empty tool, which the ticket doesn't ask for.** This is the open question in NOTES.md. With a limit of 1000, a tool whose moment is 600 and a part that cancels it, `limit 59%` is refused although the moment is 0. The full limit stays in force, so a later pick that brings the moment to 900 reads `ok`. The exit code is 1.
4. **The peak line can show a margin that a fast move didn't have.** With a limit of 1000 and a payload, `limit 50%` and a moment of 500 give `Peak moment: 500 at step 2, 50% of 1000.`, though none was left. The ticket asks for this.

## 2027-01-07, at 8a232be

**No bug was found.** This review looked where the one above didn't. It didn't go through what README.md calls proved.

### What was tried
- Shipping, in a scratch copy: `stet release`, `stet publish` and demo/library.stet all work.
- The square root, which isn't proved. The released command agreed with exact arithmetic on 5,296 lengths at and next to perfect squares and powers of two, up to 2^71. On 1,495 more, it allowed a lowered limit that the load just reached, and refused one that was 1 less.
- Missing, extra and empty arguments, `-`, a folder, a link loop, a file name that isn't UTF-8, and one pipe for both files.
- Numbers as a data sheet writes them (`1,500`, `1.500`, `1 500`, `1e3`, `1500g`), a Latin-1 comment, and `pocket left right`. Each is rejected. Names in Chinese and Hebrew, and with accents or emoji, work.
- The library from another project: passing a ledger its own parts and tool, an empty pocket name, a pick whose check has gone stale, and the ends of `Inertia`'s range. Nine ways to change or forge a ledger's fields don't compile.
- Time. In the library, two million picks and releases take about 0.2 s, whether the tool has 4 pockets or 100,000. The command takes under a second on 200,000 tools, on a line of 20 MB, and on 150,000 ties for a peak.

### Known gaps, for the owner to decide
The four above are unchanged. Each of these follows from README.md or NOTES.md, so none counts as a bug.

5. **A wide part with no `own` can pass an inertia limit that it's far over.** A 10 kg plate, 600 mm square, has an inertia of 600000000. With `inertia 150000000`, `pick p 10000 at 0 0 50` reads `ok` with an inertia of 0, and the exit code is 0. With `own 600000000` it's refused. Where inertia is rated, should the report say how many entries counted as points?
6. **A sequence that failed to be made looks like a pass.** `tmp/main demo/cell.layout <(cat missing)` reports step 0 and exits with 0. So does a sequence that's emptied by sending the report to its file. This is gap 1's empty sequence, as a script would meet it. Should a sequence with no steps be an error?
7. **After a refused tool change, `ok` is about the old tool.** Take a limit of 1000, a weightless tool `a`, and a tool `b` whose moment is 1100, each with a pocket `p`. `change b` is refused, and then `pick p 100 at 5 0 0` reads `ok` at 500, though on `b` it would be 1600. The exit code is 1, but the later rows don't name their tool.
8. **A tool is only judged when a step fits it.** With that layout and only the pick, the exit code is 0, and nothing says that `b` is too much for the wrist.
