# Lookalike Name Evidence

A command that explains which disputed domain names are a protected name with letters swapped,
dropped, doubled or replaced by lookalikes, up to two slips deep.

    stet build -o tmp/lookalike
    tmp/lookalike --marks example/marks.txt --table example/table.txt example/names.txt

prints

    PayPal: 3 names
      paypal.shop (line 1): the mark itself
      papyal.com (line 2): 1 slip
        paypal -> papyal: swap "y" and "p" at position 3
      xn--pypal-4ve.com (line 3): 1 slip
        paypal -> pаypal: replace "a" with "а" (U+0430) at position 2

    Microsoft: 1 name
      rnicrosofft.co.uk (line 4): 2 slips
        microsoft -> rnicrosoft: replace "m" with "rn" at position 1
        rnicrosoft -> rnicrosofft: double "f" at position 9

    Visa: 1 name
      vissa.net (line 6): 1 slip
        visa -> vissa: double "s" at position 3

    Vista: 1 name
      visat.com (line 7): 1 slip
        vista -> visat: swap "t" and "a" at position 4

    Checked 7 names, and 6 matched.

Each of these is listed under its closest mark, or under all of them if there's a tie. A position
counts letters from 1, in the word to the left of the arrow.

Two slips that are worded the same, apart from their positions, are given as one step. Both
positions then count in the mark. So the name `micr0s0ft.com` gets

      micr0s0ft.com (line 1): 2 slips
        microsoft -> micr0s0ft: replace "o" with "0" at positions 5 and 7

They stay two steps if the second works on a letter that the first moved, doubled or put in, since
it then has no place of its own in the mark:

      visssa.com (line 1): 2 slips
        visa -> vissa: double "s" at position 3
        vissa -> visssa: double "s" at position 3

## Marks inside longer names
With `--inside`, each name that matches no mark as a whole is also searched for pieces.

    printf 'securepaypa1.com\nmicros0ft-visa.com\n' |
      tmp/lookalike --marks example/marks.txt --table example/table.txt --inside

prints

    PayPal: 1 name
      securepaypa1.com (line 1): contains the mark with 1 slip
        paypal -> paypa1: replace "l" with "1" at position 6
        paypa1 -> securepaypa1: add "secure" before

    Microsoft: 1 name
      micros0ft-visa.com (line 2): contains the mark with 1 slip
        microsoft -> micros0ft: replace "o" with "0" at position 7
        micros0ft -> micros0ft-visa: add "-visa" after

    Visa: 1 name
      micros0ft-visa.com (line 2): contains the mark itself
        visa -> micros0ft-visa: add "micros0ft-" before

    Vista: 1 name
      micros0ft-visa.com (line 2): contains the mark with 1 slip
        vista -> visa: drop "t" at position 4
        visa -> micros0ft-visa: add "micros0ft-" before

    Checked 2 names, and 2 matched.

A piece is any run of the letters before the ending, where digits and hyphens count as letters. It's
*set off* if each side has a `-` next to it, or an end of those letters. A mark is inside a name if
it turns into a piece in no more than this many slips:

| Letters in the piece | Set off | Not set off |
|-|-|-|
| 1 to 3 | 0 | never matches |
| 4 or 5 | 1 | 0 |
| 6 or more | 2 | 1 |

Such a name is listed under every mark that's inside it, after that mark's whole matches. The piece
that's shown has the fewest slips, and then is the longest, and then the leftmost.

That rule has limits. It knows nothing of words, so `pineapple` holds Apple. And a mark of up to
three letters is missed when it's run into other letters or digits, as in `ibm24`.

## Input
All three files are UTF-8. Blank lines, and lines that begin with `#`, are ignored. So is case,
except that the Greek final `ς` is a different letter from `σ` and `Σ`.

- **Names:** one registered name on each line, in Unicode or in its `xn--` form. With no file, or
  `-`, the names come from standard input.
- **Marks:** one on each line, as it would appear in a domain name, so with no spaces or `®`. A dot
  begins its ending, so write `JPMorgan` and not `J.P.Morgan`. There has to be at least one mark.
- **Table:** on each line, a group that all look alike, such as `l 1 i`. An entry is one character,
  or two that are read as one, as in `m rn`.

The ending of a name or a mark begins at its first dot. Apart from one dot at the very end, it has
to be one of these:
- nothing
- one part that isn't empty, such as `.com` or `.xn--p1ai`
- two parts, of two or three ASCII letters and then of exactly two, such as `.co.uk` or `.COM.AU`

Anything else is refused, such as the host name `login.paypa1.com`, and so is `www.` before a name.
A refused name is listed as unchecked, and a refused mark stops the run.

No line can show for sure where its ending begins, so that rule has limits. `login.ibm.de` is still
read as `login`, and the mark `Dr.Pepper` as `dr`, with no warning. A real name such as
`acme.gouv.fr` is refused. To check it, shorten its ending, as in `acme.fr`.

A name or a mark is also refused if it's written with a sign from pasted text:
- `©`, `®`, `℠`, `™`, `«` or `»`
- U+2010 to U+205E, the printers' dashes, quotes and the like
- U+FF01 to U+FF5E, the wide forms of ASCII

So is one that's written with a compatibility form before its ending. That's any character whose
NFKD differs from its NFD, such as `ﬁ`, `ｿ`, `²` or `𝐩`, unless ignoring case makes it plain, as with
`µ`. A refused mark can be written in plain letters, as in `Pfizer` for `Pﬁzer`, or in its `xn--`
form.

A comment or the table may have those signs and forms, and so may what an `xn--` name decodes to.
Other signs, such as `·`, `・` and emoji, count as letters.

The table is refused if it has a CR, VT, FF, U+0085, U+2028 or U+2029 between two entries of a line,
as when it's saved with CR alone. Other spaces, such as a tab or U+3000, separate entries, and any
at either end of a line are ignored.

It's also refused if an entry holds a small letter that would be read as a different one, such as
`ſ`, `µ` or `ϖ`. Capitals are fine, so `l I` pairs `l` with `i`. For a sign, a form, a line break or
such a letter, the message gives the line and the character's code point.

A second `--marks` or `--table` is refused, even for the same file. To use several files, join them.

| Exit code | Meaning |
|-|-|
| 0 | Every name was checked, whether or not any matched. |
| 1 | Some lines were refused. Standard error lists them, and the report says it's incomplete. |
| 2 | An option, a mark or the table is wrong, there are no marks, or a file can't be read or changes meanwhile. There's no report. |
| 3 | The report couldn't be written. |

## How it works
A word is padded to a row of 16, 32 or 64 bytes, and each slip is a byte pattern that shuffles that
row (src/rows.stet). The list is read on all cores, and each name goes through these steps.

1. **Is it near any mark?** At the start, each mark is shuffled by every pattern and pair of
   patterns, and the first eight letters of each result go in a Bloom filter (src/heads.stet). Most
   lookalikes count as their letter there (src/skeletons.stet). The scan drops about 98 names in 100
   by that filter (src/scanning.stet).
2. **Which marks?** An index finds the few whose letters, in any order, are nearly the name's
   (src/bags.stet).
3. **By which slips?** Those marks are shuffled where they differ from the name (src/moves.stet).
4. **Is that right?** The slips only count once they've been replayed on the real letters
   (src/evidence.stet).

With `--inside`, the scan keeps every name. If one has no match, most of its pieces are ruled out by
their first eight letters (src/sieve.stet), and the rest go through steps 2 to 4 as if they were
names (src/inside.stet).

Matches wait in about 20 bytes each, plus any added text, until the list ends (src/findings.stet).
The report is then made as it's written.

## Speed
bench/make_load.py writes 30 million names (570 MB), 20,000 marks and a table with five lookalikes
for each letter. About 1 name in 100 matches, for a report of 48 MB. These times are from four shared
cores of a Xeon with AVX-512, with the list in the page cache, and vary by a quarter.

| Load | Time | Memory |
|-|-|-|
| That one | 0.27 s | 45 MB |
| The same, without AVX-512 | 0.35 s | |
| The same, through a pipe | 0.7 s | 47 MB |
| The same, with nearly every line refused and listed | 17 s | 78 MB |
| Just its first 100 names | 0.05 s | 36 MB |
| A million names and 300,000 marks | 1.6 s | 410 MB |
| 500,000 names that all match | 0.13 s | 44 MB |
| 10,000 Chinese names, 20,000 marks and a table of 2,000 lines | 0.1 s | 19 MB |
| A million Chinese names, with 2,000 more lines like `好 女子` (test/halves.py) | 1.6 s | 85 MB |
| `--inside`, on the first load's first million names, from a file or a pipe | 0.5 s | 53 MB |
| `--inside`, on 30 million such names | 11 s | 340 MB |
| `--inside`, on a million names of 63 letters | 2.2 s | 160 MB |
| The same, with each name made of about five marks, for a report of 1.7 GB | 7 s | 560 MB |

A name is tried against every mark that has nearly its letters. So the search is slow if thousands
of marks are anagrams of each other: 100,000 names and 20,000 marks, each 20 random a's and b's,
take 30 s. It's also slow if the table's lines overlap so much that they link thousands of the
marks' letters into one chain. With 2,400 lines of three letters drawn at random from 6,000, those
10,000 Chinese names take 3 s. And the work for two-letter entries grows with the square of their
number, so with 6,000 lines like `好 女子` the million names take 11 s.

## What's proved and what's tested
The rules are numbered as in NOTES.md. Each proof covers the runs that finish, so none rules out a
crash. The proofs are about a name's letters once they've been read. Reading them, and the other
jobs in the list at the end, are only tested.

**The slips give the name (rule 1).** Each match is checked as the program runs, by replaying its
slips. That check is proved to accept all true slips and no others. It's also proved that each
mark's group has exactly the matches that were stored for it, in the words of src/wording.stet. So
an entry's steps lead from its mark to its name.

Where two slips are given as one step, it's proved that the mark has the quoted letters at both
positions, that the smaller comes first and they don't overlap, and that changing both gives the
word to the right of the arrow. That every such pair becomes one step is only tested.

**A name gets its closest marks (rules 2, 3 and 4).** For a name within two slips of any mark, the
search is proved to find every closest mark, by the fewest slips, and no other. A quick filter drops
most names before the search, and it's proved to allow every name that's within two slips.

**Only the table's lookalikes are used (rule 5).** It's proved that a slip can replace any entry of
the table with another on the same line, and can make no other replacement. That those lines and
entries are the ones that the staff wrote is only tested.

**No line is passed over (rule 6).** It's proved that each line that's read is counted, and that
each one which should be refused is recorded as unchecked. For short ASCII lines that begin with
`xn--`, the refusal is only tested. It's proved that no name or mark is accepted with an ending that
isn't allowed, and that a run which counts any unchecked lines is never judged complete. Telling you
so is only tested: the message for each line, printing `INCOMPLETE`, and the exit code.

**A report has a mark (rule 7).** That's checked as the marks are read, and it's proved that no
report is printed without one.

**`--inside` only adds entries (rule 8).** It's proved that the search for pieces leaves the stored
matches alone, and adds none for a name that has a whole match. That the whole matches are the same
with the option as without it is only tested.

**No mark inside a name is left out (rule 9).** This is about names that match no mark as a whole.
The search of such a name is proved to find every mark inside it, once, with its best piece, and to
allow no piece more slips than the table above does. That `--inside` sends every such name to that
search is only tested.

**Every named file is used (rule 10).** That's only tested.

**Only tested, for all of these rules:**
- Reading the list: that each line is read just once, and that a change to the file is noticed.
- Turning a line of any of the three files into letters: comments, case, accents, `xn--` forms,
  which signs and forms are refused, splitting a line of the table into entries, and which tables
  are refused.
- Handing each name's letters to the filter and the search, and storing each match just once, with
  its own line's number and spelling.
- Which slips are given, if several are equally short.
- Printing every group, in order, the code points such as `(U+0430)`, and the totals of checked and
  matched names.

The tests compare the search and the whole report with simple, slow versions, on random marks of up
to 63 letters and tables whose lines overlap. test/large.py replays every printed step for two
million names, and for 400,000 with `--inside`. test/vectors.sh repeats that on optimized builds,
with and without AVX-512. test/million.py runs `--inside` on a million names and 20,000 marks. No
test covers processors without AVX2. The longer proofs keep their lemmas in src/proofs/.
