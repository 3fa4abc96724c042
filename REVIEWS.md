# Reviews

## 2027-01-07, at d1ea37c

**No bug was found.**

### What was tried
- The built command against a separate model in exact arithmetic, on 6,000 generated cells. They had every kind of step and refusal, ratings at and next to a load, ties for a peak, and the largest numbers. Every row, peak line and exit code agreed. So did the owner's 23 cases.
- Odd percentages, percentages in a layout, a byte order mark, UTF-16, lone CRs, control characters, and names that look like keywords or comments.
- Files that are swapped, doubled, cut short, linked or piped, a report fed back in, and a full or closed output.
- The library from another project: every share from 0 to 100, changing a tool after fitting it, copying a ledger, writing to its fields, and an inertia past 2^64.
- Size. A million steps take 1.2 s and 770 MB. `change` and `release-all` take time in proportion to the tool: 100,000 changes take 3 s with 1,000 components and 1,000 pockets, and 47 s with 10,000 of each, which no real gripper has.

### Known gaps, for the owner to decide
README.md gives each of these, so none counts as a bug. The first two can pass a step that isn't safe.

1. **A file that's cut short can turn a refusal into `ok`.** With demo/cell.layout, `pick left 3000 at -120 0 190` is refused. Without its last digit and its newline, it's allowed, and the exit code is 0. An empty sequence exits with 0 too. Should a last line with no newline get a warning?
2. **A stray blank before `#` can pick another tool.** Where the layout has both `twin` and an overweight `twin#2`, `change twin #2` fits `twin` and exits with 0. Only the row's name shows it.
3. **A lower limit is refused for the empty tool, which the ticket doesn't ask for.** This is the open question in NOTES.md. With a limit of 1000, a tool whose moment is 600 and a part that cancels it, `limit 59%` is refused although the moment is 0. The full limit stays in force, so a later pick that brings the moment to 900 reads `ok`. The exit code is 1.
4. **The peak line can show a margin that a fast move didn't have.** With a limit of 1000 and a payload, `limit 50%` and a moment of 500 give `Peak moment: 500 at step 2, 50% of 1000.`, though none was left. The ticket asks for this.
