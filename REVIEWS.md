# Reviews

## 2027-01-09, at a8ea5a3
**No bug was found.**

### What was tried
- 29,000 random runs, of 18 million lines in all, against a brute-force model written for this
  review. They had marks of 1 to 63 letters, ties, overlapping tables, `xn--` names and bad lines,
  with and without `--inside` and AVX-512, from a file and a pipe. Every entry, count, refusal and
  exit code agreed, and every printed step was replayed. A quarter of the runs also checked that the
  first slip is the leftmost.
- Every code point beyond ASCII in a name, both as it's written and in `xn--` form.
- Lists that end at or near a section's edge, and lines of up to 200 MB.
- A list that grew, was cut short or was replaced during the run, one reached through a link, one
  in UTF-16 or with CR alone, a closed or partly read stream, and the report fed back in as names.
- Up to a million names and 300,000 marks, with tables of 1,800 lookalikes, of keyboard neighbors,
  of digits and of Hangul. Each took under a second. A table of 1,500 random letter pairs took 7 s,
  and the two slow loads that README.md describes took 10 s and 11 s.

### For the owner to decide
Each of these was seen, and README.md or NOTES.md allows it. But each could mislead the panel, and
gives exit code 0 with no warning. The worst come first.

1. **A mark with a dot can be cut short.** The mark `Dr.Pepper` is read as `dr`. Its group leaves
   out `drpepper.com` and `drpeper.com`, and lists `dd.com`. Should the heading show the letters
   that were compared, when they aren't the whole mark?
2. **Some host names pass as registered names.** `paypal.abc.de` is listed as "the mark itself",
   though what's registered is `abc.de`. `login.ibm.de` counts as checked, and isn't listed under
   IBM. `www.paypal`, with no ending, is read as the name `www` and isn't refused.
3. **A pasted ligature or half-width letter makes a mark miss its own name.** With the mark `Pﬁzer`
   (U+FB01, as copied from a PDF), `pfizer.com` doesn't match. Nor does `ソニー.jp` with the mark
   `ｿﾆｰ`. Wide ASCII is refused for the same danger. Should these be?
4. **A mark's usual spelling as a domain may not match.** `nestle.com` isn't listed under `Nestlé`,
   `strasse.de` under `Straße`, or `οδος.gr` under `ΟΔΟΣ`, unless the table pairs those letters.
5. **A mark that begins with `#` is taken for a comment.** With the marks `#MeToo` and `Visa`, the
   report has no group for the first, and `metoo.com` is cleared.
6. **`--inside` can leave out a name that holds the mark exactly.** With the marks Apple and Snapple,
   `snapples.com` is under both, but `snaapple.com` is only under Snapple, which it matches as a
   whole. And `ibm24.com` isn't under IBM, since a short mark has to be set off.
7. **`goooogle.com` still takes two steps,** both worded `double "o" at position 2`, by way of
   `gooogle`. The ticket asks for one step. NOTES.md says that one step would be false, which is so
   of `visssa` for `visa`. But here `double "o" at positions 2 and 3` would be true of `google`.
