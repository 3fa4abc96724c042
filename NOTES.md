# Notes

## Open questions
- **What if letting go of a part would overload the wrist?** Parts can balance each other, so removing one can raise the moment. The spec only speaks of refusing placements, but also says that the moment must stay within the limit. So such a release is refused too. Releasing every part at once is always allowed.
- **Is the limit one number, or one for each axis?** It's taken as one, on the length of the moment vector. That's the worst case over every way that the wrist can point, and it's stricter than the same number on each axis.
- **What does a removal restore, if other steps came after the placement?** Those steps still count. The totals become what they'd be had the part never been placed.
- **Is there a limit on mass alone?** The spec gives none, so there's none. A heavy load that's balanced about the flange is allowed, whatever the robot's rated payload.
- **Should a file that was cut short be caught?** It isn't, since neither file has an end mark and the last line needs no line ending. With the demo's layout, `pick left 3000 at 0 0 190` is refused, but cut to `… 19` it's `ok`. An empty sequence exits with 0. A closing `end` line would catch both, but every file would need one.

## Rules that must always hold
1. The recorded mass is the sum of the entries' masses.
2. Each component of the recorded moment is the sum of mass times offset along that axis.
3. The wrist is never overloaded: the moment stays within its limit.
4. A step that's refused changes nothing, and a step that's possible and safe is never refused.
5. Removing a part puts every total back to exactly what it was before that part was placed.
6. Nothing that the gripper carries drops out of the ledger until it's released or changed.
7. The gripper can always be emptied.
8. A step acts only on the tool or the pocket whose whole name was written.
9. A comment never hides a component or a step.

## Other rules
- A mass is 0 to 2^32 − 1 g, an offset is −2^31 to 2^31 − 1 mm, and the limit is 0 to 2^63 − 1 g·mm. A fraction is an error, and is never rounded.
- A tool is judged as a whole, so the order of its components doesn't matter. It has to be within the limit while it's empty.
- A layout can't repeat a tool's name, or a component's or a pocket's name within one tool. Names are case-sensitive.
- A blank is a space, a tab, a form feed or a CR. Any other character is part of its word, so a `#` after a no-break space doesn't start a comment.
- A line ends with LF or CR LF. A comment that goes on after any other line break (a lone CR, a vertical tab, a form feed, U+0085, U+2028 or U+2029) makes a bad line, since it could hide a component or a step.
- Both files are read in full before any step is taken. The first bad line is reported with its number, and no report is printed.
- A tool that the layout doesn't have makes a bad line. A pocket that the current tool doesn't have is a refusal.
- After a refusal the sequence carries on from the unchanged load. So a refused tool change leaves the old tool on, and a refused first tool leaves the flange bare.
