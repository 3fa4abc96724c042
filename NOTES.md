# Notes

## Rules that must always hold
1. The recorded totals are exactly the sums over the entries: of mass, of mass times offset along each axis, and of inertia. An entry's inertia is mass × (x² + y²), plus its `own`.
2. The load never passes the wrist's payload, its inertia limit, or the limit in force on the moment's length. Each step, even a release, is judged by the limit that's in force when it's taken, and that's never more than the layout's.
3. A step that's refused changes nothing, and a possible step that leaves both the load and the empty tool within every rating is never refused.
4. Removing a part takes away exactly what it added, so every total is as if that part had never been placed, even if other steps came in between.
5. Nothing that the gripper carries is missing from the ledger. `Tool.new` counts every component that's listed or refuses the tool, and an entry stays until it's released or its tool is changed.
6. The gripper can always be emptied: `release-all` is always allowed.
7. A step acts only on the tool or the pocket whose whole name was written.
8. A comment never hides a rating, a component or a step.
9. Exit code 0 means that the sequence had a step, and that every step was allowed. (`--help` reads no sequence, and exits with 0.)
10. No row uses a greater share of its limit than the tightest line shows.

## Other rules
- A mass is 0 to 2^32 − 1 g, an offset is −2^31 to 2^31 − 1 mm, and the limit, the payload, the inertia limit and an `own` are each 0 to 2^63 − 1. A fraction is an error, and is never rounded.
- Any number may have a sign or leading zeros, which the report leaves out. A percentage has its `%` joined to it, and one in a layout makes a bad line.
- A blank is a space, a tab, a form feed or a CR. Any other character is part of its word, so a `#` after a no-break space doesn't start a comment.
- A `#` inside a word is part of it. So `p`, `p#` and `p#1` are three names, and `limit 600000#note` makes a bad line.
- A line ends with LF or CR LF, and a file may begin with a byte order mark. A comment that goes on after any other line break (a lone CR, a vertical tab, a form feed, U+0085, U+2028 or U+2029) makes a bad line, since it could hide a component or a step.
- A layout can't repeat a tool's name, or a component's or a pocket's name within one tool. A component and a pocket may share a name.
- Where several names are repeated, `Tool.new` gives the first repeat among the components, or failing that, among the pockets.
- Both files are read in full before any step is taken, the layout first. The first bad line is reported with its number. A layout with no tool, or a sequence with no steps, is reported at the line after its last.
- A tool that the layout doesn't have makes a bad line. A pocket that the current tool doesn't have is a refusal.
- A tool is judged as a whole, so the order of its components doesn't matter.
- After a refusal the sequence carries on from the unchanged load. So a refused first tool leaves the flange bare.
- A reason about pockets or held parts comes first, and alone. Otherwise a refusal names every rating that would be passed, in the order mass, moment, inertia. For the moment, it names the limit in force.
- A refused `limit N%` names the new limit, and the present moment if that's over it. Otherwise it gives the empty tool's moment, and ends in `, with the tool empty`.
- The title gives each of the layout's ratings. An `inertia` column follows `moment` only if inertia is rated.
- A peak is the greatest number in its column, at the first row that shows it, so moments that round up to the same number tie. Its percentage is of the layout's rating, and is 0 where that's 0.
- The tightest line follows the moment's peak. It needs a row whose limit in force is below the layout's, so a refused `limit N%`, `limit 100%` or a share of a limit of 0 doesn't bring it. It's then chosen from all the rows by their `moment` figures. Shares are compared exactly, the first row wins a tie, and a share of a limit of 0 is 0.
- The warning about `own` comes last. It counts the `component` and `pick` lines that lack `own`, out of all of each kind, even for a tool that's never fitted or a pick that's refused. Its words stay plural for a count of 1.
- In the library, an inertia that isn't rated can be too large for an Int. Then `totals.inertia.to_int()` returns none, but `to_big()` and printing always work.
