# Notes

## Open questions
- Is a small Cherokee letter in the table "read as a different one"? Ignoring case turns it into its
  own capital, which is what the report then quotes. For now it's accepted, as the same letter. So
  is one that NFC only respells, such as U+1F71 for `ά`, or U+1FBE for `ι`.

## Rules that must always hold
1. Applying the reported slips to the mark, and then adding an inside match's text, gives exactly
   the disputed name, apart from its ending.
2. A name reachable in one slip is never explained with two.
3. A name equally close to several marks is listed under all of them.
4. No name within two slips of a mark is left out.
5. A letter is only ever replaced by something on the same line of the table, as the staff wrote it,
   apart from capitals.
6. A line that couldn't be checked is never passed over in silence, or counted as checked.
7. No report is given without at least one mark.
8. `--inside` only adds entries. Each entry of the report without it is still there, under the same
   mark and in the same words.
9. With `--inside`, no mark that's inside a searched name is left out.
10. Every file that's named is used, or the run is refused.

## Other rules
- A name that matches as a whole is listed only under its closest marks, and isn't searched for
  pieces. So adding a mark can move a name out of another mark's group. To see all that is near one
  mark, run the command with that mark alone.
- With `--inside`, any other name is listed under every mark that's inside it, once for each. The
  piece that's given has the fewest slips, and then is the longest, and then the leftmost.
- A piece that's set off may take no slips at 1 to 3 letters, one at 4 or 5, and two at 6 or more.
  Any other piece may take one slip fewer, so at 1 to 3 letters it never matches.
- Only a `-` just outside a piece, or an end of the name's letters, sets it off. A `_` doesn't, and
  nor does a hyphen that's the piece's own first or last letter.
- The mark itself, under any ending that's allowed, is a match with no slips.
- The Greek final `ς` is a different letter from `σ`, and `Σ` is read as `σ`. So the mark `ΟΔΟΣ`
  doesn't match `οδος.gr`, unless the table has the line `σ ς`.
- A swap is of two neighbors. Adding any other letter isn't a slip, so `paypals` is only a match
  with `--inside`.
- The second slip may change what the first one made, so `m` can become `rn` and then `n`.
- Two slips that are worded the same, apart from their positions, are given as one step. Both of its
  positions count in the mark, and the smaller comes first. The entry still counts two slips.
- But they stay two steps if the second works on a letter that the first moved, doubled or put in,
  as in `ooggle` or `goooogle` for `google`. Then the second has no place of its own in the mark, so
  one step would break rule 1.
- Where several explanations are equally short, the report gives one whose first slip is leftmost.
- Marks are reported in the order of their file, even with no names. A mark's whole matches come
  before its inside matches, and each kind is in order of its slips, and then of its lines.
- A heading counts both kinds of match. The total counts a name once, however many marks it's under.
- A name on several lines is listed once for each. A mark that's repeated exactly gets one group.
- A mark is read like a name, so `Booking.com` is compared as `booking`.
- Likeness doesn't carry between lines of the table: with `1 l` and `l i`, `1` to `i` is two slips.
- A small Greek letter with an iota below it, such as `ᾳ`, is read as two letters, `αι`. So it's
  refused in the table.
- `İ` is read as it's registered: as `i` and then a combining dot, which is a letter of its own.
- An accent that's typed separately is joined to its letter (NFC). What an `xn--` name decodes to is
  compared as it is, and has to hold a letter beyond ASCII.
- A name has 1 to 63 letters before its ending. It can't hold spaces, control or invisible
  characters, East Asian dots, or ASCII punctuation other than `-`, `_` and `.`. Nor can a mark or
  an entry of the table. A joiner (U+200C or U+200D) is allowed after a letter beyond ASCII, and
  counts as a letter.
- Lines end with LF or CR LF. A comment with any other line break or a byte order mark inside it is
  refused, like a bad line, since it may be hiding names.
- A name such as `www.co.uk` is refused, though its ending is allowed, and isn't read as `www`.
- If the file of names changes while it's read, even by growing, there's no report and the exit code
  is 2. That's judged by its size and time, so it can't be seen through a pipe.
