# Notes

## Rules that must always hold
1. The recorded mass is the sum of the entries' masses.
2. Each component of the recorded moment is the sum of mass times offset along that axis.
3. The load never passes any rating that the wrist was given: its payload, its inertia limit, or the moment limit that's in force, which is one number, on the moment's length. So a release that would overload it is refused too.
4. A step that's refused changes nothing, and a possible step that leaves both the load and the empty tool within every rating is never refused.
5. Removing a part puts every total back to exactly what it was before that part was placed. If other steps came in between, the totals are as if that part had never been placed.
6. Nothing that the gripper carries drops out of the ledger until it's released or changed.
7. The gripper can always be emptied: `release-all` is always allowed.
8. A step acts only on the tool or the pocket whose whole name was written.
9. A comment never hides a rating, a component or a step.
10. The recorded inertia is the exact sum of the entries' inertias, so removing a part takes away exactly what it added. An entry's inertia is mass × (x² + y²), plus its `own`.
11. Each step is judged by the limit that's in force when it's taken.
12. The limit in force is never more than the layout's.
13. A tool that's built as the example and README.md show counts every component that's listed, or is refused.
14. Exit code 0 means that the sequence had a step, and that every step was allowed. (`--help` reads no sequence, and exits with 0.)
15. No row uses a greater share of its limit than the tightest line shows.

## Other rules
- A mass is 0 to 2^32 − 1 g, an offset is −2^31 to 2^31 − 1 mm, and the limit, the payload, the inertia limit and an `own` are each 0 to 2^63 − 1. A fraction is an error, and is never rounded.
- The payload and the inertia limit are optional. One that's left out isn't judged, and zero is a real rating. The load, tool included, may reach a rating but not pass it.
- `payload` and `inertia` may each come once, in either order, between `limit` and the first `tool`. Anywhere else, or repeated, they make a bad line.
- The step `limit N%` puts that share of the layout's limit in force, rounded down, until another such step is allowed. Shares don't compound, and a tool change doesn't end one. The payload and the inertia limit aren't lowered.
- N is a whole number from 0 to 100 with `%` joined to it. Like any other number it may have a sign or leading zeros, which its row leaves out. Anything else makes a bad line, and so does a percentage in a layout.
- `limit N%` is refused if the present moment is over the new limit, or failing that, if the empty tool's is. That's so even while held parts balance the tool, since `release-all` has to stay both allowed and safe (rules 3 and 7). Its refusal names the new limit, and any other step's names the one in force. The title and the `Peak` lines use the layout's.
- A reason about pockets or held parts comes first, and alone. Otherwise a refusal names every rating that would be passed, in the order mass, moment, inertia.
- The report has an `inertia` column only if inertia is rated, and peak lines only if the payload or inertia is. A peak is the greatest number in its column, at the first row that shows it, so moments that round up to the same number tie. Its percentage is rounded up, and is 0 where the rating is 0.
- The tightest line needs a row whose limit in force is below the layout's, so a refused `limit N%`, `limit 100%` or a share of a limit of 0 doesn't bring it. It's then chosen from all the rows, even those at the full limit, by the rounded-up `moment` figure.
- Where inertia is rated and any `component` or `pick` line lacks `own`, the report's last line counts such lines, out of all of each kind in the two files. Its words stay plural, even for a count of 1.
- A tool is judged as a whole, so the order of its components doesn't matter. It has to meet every rating while it's empty.
- A layout can't repeat a tool's name, or a component's or a pocket's name within one tool. Names are case-sensitive.
- Where several names are repeated, `Tool.new` gives the first repeat among the components, or failing that, among the pockets.
- A blank is a space, a tab, a form feed or a CR. Any other character is part of its word, so a `#` after a no-break space doesn't start a comment.
- A line ends with LF or CR LF. A comment that goes on after any other line break (a lone CR, a vertical tab, a form feed, U+0085, U+2028 or U+2029) makes a bad line, since it could hide a component or a step.
- There's no `end` line. A file that was cut short is read as it stands, unless that leaves a sequence with no steps.
- A layout with no tool, or a sequence with no steps, is reported at the line after its last. A bad layout is reported before a bad sequence.
- Both files are read in full before any step is taken. The first bad line is reported with its number, and no report is printed.
- A tool that the layout doesn't have makes a bad line. A pocket that the current tool doesn't have is a refusal.
- After a refusal the sequence carries on from the unchanged load. So a refused tool change leaves the old tool on, and a refused first tool leaves the flange bare.
