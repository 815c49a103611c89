# Notes

## Rules that must always hold
1. Applying the reported slips to the mark, and then adding an inside match's text, gives exactly
   the disputed name, apart from its ending.
2. A name reachable in one slip is never explained with two.
3. A name equally close to several marks is listed under all of them.
4. No name within two slips of a mark is left out.
5. A letter is only ever replaced by something on the same line of the table, as the staff wrote it,
   apart from capitals.
6. A line that couldn't be checked is never passed over in silence, or counted as checked.
7. No report is given without at least one mark.
8. `--inside` only adds entries. Each entry of the report without it is still there, under the same
   mark and in the same words.
9. With `--inside`, no mark that's inside a searched name is left out.
10. Every file that's named is used, or the run is refused.

## Other rules
- A name that matches as a whole isn't searched for pieces, so adding a mark can move a name out of
  another mark's group. To see all that is near one mark, run the command with that mark alone.
- A `_` doesn't set a piece off, and nor does a hyphen that's the piece's own first or last letter.
- A swap is of two neighbors. Adding any other letter isn't a slip, so `paypals` is only a match
  with `--inside`.
- The second slip may change what the first one made, so `m` can become `rn` and then `n`.
- Where several explanations are equally short, the report gives one whose first slip is leftmost.
- When two slips are given as one step, the smaller position comes first. `goooogle` stays two steps
  from `google` by the owner's choice, though `double "o" at positions 2 and 3` would be true of it.
- Marks are reported in the order of their file, even with no names. Under a mark, each kind of
  match is in order of its slips, and then of its lines.
- A heading counts both kinds of match. The total counts a name once, however many marks it's under.
- A name on several lines is listed once for each. A mark that's repeated exactly gets one group.
- A mark is read like a name, so `Booking.com` is compared as `booking`.
- Likeness doesn't carry between lines of the table: with `1 l` and `l i`, `1` to `i` is two slips.
- `Σ` is read as `σ`, so the mark `ΟΔΟΣ` doesn't match `οδος.gr` unless the table has the line `σ ς`.
- In the table, a small Cherokee letter is the same letter as its capital, which the report quotes,
  and is accepted. So is one that NFC only respells, such as U+1F71 for `ά`, or U+1FBE for `ι`. But
  a small Greek letter with an iota below it, such as `ᾳ`, would be read as `αι`, and is refused.
- An accent that's typed separately is joined to its letter (NFC). `İ` is read as it's registered:
  as `i` and then a combining dot, which is a letter of its own.
- What an `xn--` name decodes to is compared as it is, and has to hold a letter beyond ASCII.
- A name has 1 to 63 letters before its ending. It can't hold spaces, control or invisible
  characters, East Asian dots, or ASCII punctuation other than `-`, `_` and `.`. Nor can a mark or
  an entry of the table. A joiner (U+200C or U+200D) is allowed after a letter beyond ASCII, and
  counts as a letter.
- Lines end with LF or CR LF. A comment with any other line break or a byte order mark inside it is
  refused, like a bad line, since it may be hiding names.
- A name such as `www.co.uk` is refused, though its ending is allowed, and isn't read as `www`.
- A file of names that only grows during the run has changed too. That's judged by its size and
  time, so it can't be seen through a pipe.
