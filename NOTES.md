# Notes

## Rules that must always hold
1. Applying the reported slips to the mark, and then adding an inside match's text, gives exactly
   the disputed name, apart from its ending.
2. A name reachable in one slip is never explained with two.
3. A name equally close to several marks is listed under all of them.
4. No name within two slips of a mark is left out.
5. A letter is only ever replaced by something on the same line of the table, as the staff wrote it,
   apart from capitals.
6. A line that couldn't be checked is never passed over in silence, or counted as checked.
7. No report is given without at least one mark.
8. `--inside` only adds entries. Each entry of the report without it is still there, under the same
   mark and in the same words.
9. With `--inside`, no mark that's inside a searched name is left out.
10. Every file that's named is used, or the run is refused.

## Other rules
- A name that matches as a whole isn't searched for pieces, so adding a mark can move a name out of
  another mark's group. To see all that is near one mark, run the command with that mark alone.
- A `_` doesn't set a piece off, and nor does a hyphen that's the piece's own first or last letter.
- Adding a letter isn't a slip unless it's a double or part of a lookalike, so `paypals` is only
  a match with `--inside`.
- The second slip may change what the first one made, so `m` can become `rn` and then `n`.
- Where several explanations are equally short, the report gives one whose first slip is leftmost.
- `goooogle` stays two steps from `google` by the owner's choice, though the one step
  `double "o" at positions 2 and 3` would be true of it.
- Marks are reported in the order of their file, even with no names. Under a mark, each kind of
  match is in order of its slips, and then of its lines.
- A heading counts both kinds of match. The total counts a name once, however many marks it's under.
- A name on several lines is listed once for each.
- `İ` is read as it's registered: as `i` and then a combining dot, which is a letter of its own.
- A file of names that only grows during the run has changed too. That's judged by its size and
  time, so it can't be seen through a pipe.
