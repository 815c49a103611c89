# Reviews

## 2027-01-09, at a8ea5a3
**No bug was found.**

### What was tried
- 29,000 random runs, of 18 million lines in all, against a brute-force model written for this
  review. They had marks of 1 to 63 letters, ties, overlapping tables, `xn--` names and bad lines,
  with and without `--inside` and AVX-512, from a file and a pipe. Every entry, count, refusal and
  exit code agreed, and every printed step was replayed. A quarter of the runs also checked that the
  first slip is the leftmost.
- Every code point beyond ASCII in a name, both as it's written and in `xn--` form.
- Lists that end at or near a section's edge, and lines of up to 200 MB.
- A list that grew, was cut short or was replaced during the run, one reached through a link, one
  in UTF-16 or with CR alone, a closed or partly read stream, and the report fed back in as names.
- Up to a million names and 300,000 marks, with tables of 1,800 lookalikes, of keyboard neighbors,
  of digits and of Hangul. Each took under a second. A table of 1,500 random letter pairs took 7 s,
  and the two slow loads that README.md describes took 10 s and 11 s.

### For the owner to decide
Each of these was seen, and README.md or NOTES.md allows it. But each could mislead the panel, and
gives exit code 0 with no warning. The worst come first.

1. **A mark with a dot can be cut short.** The mark `Dr.Pepper` is read as `dr`. Its group leaves
   out `drpepper.com` and `drpeper.com`, and lists `dd.com`. Should the heading show the letters
   that were compared, when they aren't the whole mark?
2. **Some host names pass as registered names.** `paypal.abc.de` is listed as "the mark itself",
   though what's registered is `abc.de`. `login.ibm.de` counts as checked, and isn't listed under
   IBM. `www.paypal`, with no ending, is read as the name `www` and isn't refused.
3. **A pasted ligature or half-width letter makes a mark miss its own name.** With the mark `Pﬁzer`
   (U+FB01, as copied from a PDF), `pfizer.com` doesn't match. Nor does `ソニー.jp` with the mark
   `ｿﾆｰ`. Wide ASCII is refused for the same danger. Should these be?
4. **A mark's usual spelling as a domain may not match.** `nestle.com` isn't listed under `Nestlé`,
   `strasse.de` under `Straße`, or `οδος.gr` under `ΟΔΟΣ`, unless the table pairs those letters.
5. **A mark that begins with `#` is taken for a comment.** With the marks `#MeToo` and `Visa`, the
   report has no group for the first, and `metoo.com` is cleared.
6. **`--inside` can leave out a name that holds the mark exactly.** With the marks Apple and Snapple,
   `snapples.com` is under both, but `snaapple.com` is only under Snapple, which it matches as a
   whole. And `ibm24.com` isn't under IBM, since a short mark has to be set off.
7. **`goooogle.com` still takes two steps,** both worded `double "o" at position 2`, by way of
   `gooogle`. The ticket asks for one step. NOTES.md says that one step would be false, which is so
   of `visssa` for `visa`. But here `double "o" at positions 2 and 3` would be true of `google`.

## 2027-01-09, at 801464a
**Two bugs were found.** Both come from the file of lookalikes.

### Bugs, worst first
1. **A table whose lines end with CR alone is read as one group, so the report gives false
   evidence.**

       printf 'PayPal\n' > marks
       printf 'l 1\ro 0\r' > table
       echo paypao.com | tmp/main --marks marks --table table

   The right answer is to refuse the table with exit code 2, or else to read it as two lines and
   match nothing. Nobody said that `l` looks like `o`, so a match breaks rule 5. The same line ends
   are refused in the marks, the names and a comment. But this exits with 0, and with no warning it
   prints

       PayPal: 1 name
         paypao.com (line 1): 1 slip
           paypal -> paypao: replace "l" with "o" at position 6

   Every entry then looks like every other. Saved that way without its comment, example/table.txt
   puts `lisa.com` under Visa, by `replace "vv" with "l"`. One stray CR in a file of LFs joins just
   those two lines. VT, FF, U+0085, U+2028 and U+2029 do the same as CR.

2. **A Chinese table with two-letter entries takes minutes.** These are lines such as `好 女子`, for a
   character that's written as its two halves. This script writes such a load:

       import itertools, random
       random.seed(1)
       han = [chr(0x4E00 + n) for n in range(6000)]
       odds = list(itertools.accumulate(1 / (n + 10) for n in range(6000)))
       word = lambda: "".join(random.choices(han, cum_weights=odds, k=random.randint(2, 6)))
       save = lambda path, lines: open(path, "w", encoding="utf-8").write("\n".join(lines) + "\n")
       save("marks", [word() for _ in range(20_000)])
       save("names", [word() + ".cn" for _ in range(1_000_000)])
       groups = [" ".join(han[n::2000]) for n in range(2000)]
       parts = random.sample([a + b for a in han[:400] for b in han[:400]], 2000)
       save("table", groups + [f"{a} {b}" for a, b in zip(random.sample(han, 2000), parts)])

   It should take seconds. With just the table's first 2,000 lines it takes 0.5 s, and the rest add
   only 6% to the names that match. Nor is it one of README.md's two slow cases, since the marks are
   random and no chain of lookalikes has more than six entries. But on four cores
   `tmp/main --marks marks --table table names` took 119 s, and 6 s for just the first 100 names.
   With 2,000 two-letter lines alone, no two of which share a letter, it took 31 s.

### What else was tried
- Every mark of up to five letters from an alphabet of three, against every name of up to seven, in
  ASCII and beyond it, with eight small tables. All 390,000 entries agreed with a brute-force model,
  replayed, and had the leftmost first slip. Two like slips stayed two steps only if they overlapped.
- Marks and tables in UTF-16, with byte order marks, from slow pipes, and in each other's place.
  Repeated and empty options, folders, a file name that isn't UTF-8, a full or closed standard
  error, standard input that doesn't block, and a single core.
- Up to a million names, with and without `--inside`: tables of every accented Latin letter and many
  digraphs, marks in five scripts, marks of digits, all three-letter marks, 20 marks under 676
  endings each, and marks that share a long prefix. Each took under 4 s.

### For the owner to decide
Both give exit code 0 with no warning.

1. **A repeated option drops the earlier file.** With `--marks a --marks b`, the marks in `a` get no
   group, and their lookalikes are cleared. With `--table a --table b`, nothing in the report shows
   that `a` wasn't used. Should a repeat be refused?
2. **Ignoring case can change what a line of the table means.** The long `ſ` looks like `f`, but is
   read as `s`. So the line `f ſ` lists `sacebook.com` under Facebook, by `replace "f" with "s"`.
