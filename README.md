# Lookalike Name Evidence

This command is for the staff of a domain disputes panel. A panel receives long lists of registered
domain names, and needs to know which of them imitate a trademark, and how. The command finds each
name that's a mark with up to two typing slips, and spells out those slips, so that anyone can check
the evidence by hand.

A *slip* swaps two neighboring letters, drops a letter, doubles one, or replaces one with a
lookalike, such as `1` for `l` or `rn` for `m`. The staff supply three files: the marks, the
disputed names, and a table of the characters that look alike.

## Running it
From the top of the project, these commands build the program and run it on the files in example/.

    stet build -o tmp/lookalike
    tmp/lookalike --marks example/marks.txt --table example/table.txt example/names.txt

The report goes to standard output, and groups the names by mark.

    PayPal: 3 names
      paypal.shop (line 1): the mark itself
      papyal.com (line 2): 1 slip
        paypal -> papyal: swap "y" and "p" at position 3
      xn--pypal-4ve.com (line 3): 1 slip
        paypal -> pаypal: replace "a" with "а" (U+0430) at position 2

    Microsoft: 1 name
      rnicrosofft.co.uk (line 4): 2 slips
        microsoft -> rnicrosoft: replace "m" with "rn" at position 1
        rnicrosoft -> rnicrosofft: double "f" at position 9

    Visa: 1 name
      vissa.net (line 6): 1 slip
        visa -> vissa: double "s" at position 3

    Vista: 1 name
      visat.com (line 7): 1 slip
        vista -> visat: swap "t" and "a" at position 4

    Checked 7 names, and 6 matched.

A name that matches is listed under its closest mark, or under all of them if there's a tie. The
mark itself, under any ending that's allowed, is a match with no slips. A position counts letters
from 1, in the word to the left of the arrow.

Two slips that are worded the same, apart from their positions, are given as one step. Both
positions then count in the mark. For example, the name `micr0s0ft.com` gets this entry.

      micr0s0ft.com (line 1): 2 slips
        microsoft -> micr0s0ft: replace "o" with "0" at positions 5 and 7

They stay two steps if the second works on a letter that the first moved, doubled or put in, as in
this entry.

      visssa.com (line 1): 2 slips
        visa -> vissa: double "s" at position 3
        vissa -> visssa: double "s" at position 3

`--marks` and `--table` each have to be given exactly once, so to use several files, join them. If
the file of names is left out, or is `-`, the names come from standard input. The exit code says how
the run went.

| Exit code | Meaning |
|-|-|
| 0 | Every name was checked, whether or not any matched. |
| 1 | Some lines were refused. Standard error lists them, and the report says it's incomplete. |
| 2 | An option, a mark or the table is wrong, there are no marks, or a file can't be read or changes meanwhile. There's no report. |
| 3 | The report couldn't be written. |

## Marks inside longer names
With `--inside`, each name that matches no mark as a whole is also searched for pieces.

    printf 'securepaypa1.com\nmicros0ft-visa.com\n' |
      tmp/lookalike --marks example/marks.txt --table example/table.txt --inside

In the report, the entry for a piece ends with a step that adds the rest of the name.

    PayPal: 1 name
      securepaypa1.com (line 1): contains the mark with 1 slip
        paypal -> paypa1: replace "l" with "1" at position 6
        paypa1 -> securepaypa1: add "secure" before

    Microsoft: 1 name
      micros0ft-visa.com (line 2): contains the mark with 1 slip
        microsoft -> micros0ft: replace "o" with "0" at position 7
        micros0ft -> micros0ft-visa: add "-visa" after

    Visa: 1 name
      micros0ft-visa.com (line 2): contains the mark itself
        visa -> micros0ft-visa: add "micros0ft-" before

    Vista: 1 name
      micros0ft-visa.com (line 2): contains the mark with 1 slip
        vista -> visa: drop "t" at position 4
        visa -> micros0ft-visa: add "micros0ft-" before

    Checked 2 names, and 2 matched.

A piece is any run of the letters before the ending, where digits and hyphens count as letters. It's
*set off* if each side has a `-` next to it, or an end of those letters. A mark is inside a name if
it turns into a piece in no more than this many slips:

| Letters in the piece | Set off | Not set off |
|-|-|-|
| 1 to 3 | 0 | never matches |
| 4 or 5 | 1 | 0 |
| 6 or more | 2 | 1 |

Such a name is listed under every mark that's inside it, after that mark's whole matches. The piece
that's shown has the fewest slips, and then is the longest, and then the leftmost.

## The three files
Each file is UTF-8, and its lines end with LF or CR LF. Blank lines, comments that begin with `#`,
spaces at either end of a line and a byte order mark at its start are ignored. A comment with any
other line break or a byte order mark inside it is refused like a bad line, since it may be hiding
other lines.

Case is ignored, and an accent that's typed separately is joined to its letter (NFC).

### The names
Each line has one registered name, in Unicode or in its `xn--` form. Its *ending* begins at its
first dot, and only the letters before that are compared. Digits, hyphens, underscores and signs
such as `·`, `・` and emoji all count as letters.

A line that breaks one of these rules is listed as unchecked, and the other names are still
searched.

| Subject | Rule |
|-|-|
| Length | A name has 1 to 63 letters before its ending. |
| Ending | Apart from one dot at the very end, the ending is one of three things. It's nothing, or one part that isn't empty, such as `.com` or `.xn--p1ai`, or two or three ASCII letters and then exactly two, such as `.co.uk`. So the host name `login.paypa1.com` is refused. |
| `www.` | A name can't have `www.` before it. Even `www.co.uk` is refused, though its ending is allowed. With one dot, as in `www.com`, the name is `www` itself. |
| Characters | A name can't hold spaces, control or invisible characters, East Asian dots, or ASCII punctuation other than `-`, `_` and `.`. A joiner (U+200C or U+200D) is allowed after a letter beyond ASCII, and counts as a letter. |
| Pasted signs | A name can't be written with `©`, `®`, `℠`, `™`, `«` or `»`, with the printers' dashes, quotes and the like (U+2010 to U+205E), or with wide ASCII (U+FF01 to U+FF5E). |
| Compatibility forms | A name can't be written with a form such as `ﬁ`, `ｿ`, `²` or `𝐩` before its ending. A form is any character whose NFKD differs from its NFD, unless ignoring case makes it plain, as with `µ`. |
| `xn--` names | Such a name has to decode to at least one letter beyond ASCII, and is compared just as it decodes. It may decode to pasted signs and compatibility forms, but not to the other characters that are refused. |

### The marks
Each line has one mark, as it would appear in a domain name, and there has to be at least one. A
mark is read just as a name is, under every rule in the table above, but a bad mark stops the run.

- Leave out spaces and signs such as `®`.
- A dot begins the ending, so `Booking.com` is compared as `booking`. Write `JPMorgan`, and not
  `J.P.Morgan`.
- If a mark has a compatibility form, write it in plain letters, as in `Pfizer` for `Pﬁzer`, or in
  its `xn--` form.
- A mark that's repeated exactly gets one group in the report.

### The table
Each line is a group of entries that all look alike, such as `l 1 i`. Likeness doesn't carry between
lines, so with `1 l` and `l i`, it takes two slips to turn `1` into `i`. The table may be empty, but
a line that breaks one of these rules stops the run.

| Subject | Rule |
|-|-|
| Lines | A line has two or more entries. Any kind of space separates them, such as a tab or U+3000. |
| Line breaks | There can't be a CR, VT, FF, U+0085, U+2028 or U+2029 between two entries, as there is when the file is saved with CR alone. |
| Entries | An entry is one character, or two that are read as one, as in `m rn`. |
| Characters | An entry can't hold control or invisible characters, East Asian dots, or ASCII punctuation other than `-` and `_`. It may hold a joiner after a letter beyond ASCII. It may hold pasted signs and compatibility forms too, since an `xn--` name can decode to them. |
| Capitals | A capital is read as its small letter, so `l I` pairs `l` with `i`. |
| Small letters | An entry can't hold a small letter that would be read as a different one, such as `ſ`, `µ`, `ϖ` or `ᾳ`. A small Cherokee letter is accepted as the same letter as its capital, which the report quotes. A letter that NFC only respells, such as U+1F71 for `ά`, is accepted too. |

The message for a sign, a form, a line break or such a small letter gives the line and the
character's code point, whichever file it's in.

## Limits
- **An accented letter isn't its plain letter.** `nestle.com` only matches the mark `Nestlé` if the
  table pairs `e` with `é`. Likewise, `Σ` is read as `σ`, which differs from the final `ς`, so
  `οδος.gr` only matches `ΟΔΟΣ` if the table pairs those two.
- **Thai `ำ` (U+0E33) is a compatibility form,** though it's common in ordinary Thai. In a name or a
  mark it has to be written as U+0E4D U+0E32, or the name has to be given in its `xn--` form.
- **No line can show for sure where its ending begins.** `login.ibm.de` is read as `login`, and the
  mark `Dr.Pepper` as `dr`, with no warning. A real name such as `acme.gouv.fr` is refused. To check
  it, shorten its ending, as in `acme.fr`.
- **A mark that begins with `#` is taken for a comment,** so write `MeToo` and not `#MeToo`.
- **`--inside` knows nothing of words,** so `pineapple` holds Apple. It also misses a mark of up to
  three letters that's run into other letters or digits, as in `ibm24`.

## How it works
A word is padded to a row of 16, 32 or 64 bytes, and each slip is a byte pattern that shuffles that
row (src/rows.stet). The list is read on all cores, and each name goes through these steps.

1. **Is it near any mark?** At the start, each mark is shuffled by every pattern and pair of
   patterns, and the first eight letters of each result go in a Bloom filter (src/heads.stet). Most
   lookalikes count as their letter there (src/skeletons.stet). The scan drops about 98 names in 100
   by that filter (src/scanning.stet).
2. **Which marks?** An index finds the few whose letters, in any order, are nearly the name's
   (src/bags.stet).
3. **By which slips?** Those marks are shuffled where they differ from the name (src/moves.stet).
4. **Is that right?** The slips only count once they've been replayed on the real letters
   (src/evidence.stet).

With `--inside`, the scan keeps every name. If one has no match, most of its pieces are ruled out by
their first eight letters (src/sieve.stet), and the rest go through steps 2 to 4 as if they were
names (src/inside.stet).

Matches wait in about 20 bytes each, plus any added text, until the list ends (src/findings.stet).
The report is then made as it's written.

## Speed
bench/make_load.py writes 30 million names (570 MB), 20,000 marks and a table with five lookalikes
for each letter. About 1 name in 100 matches, for a report of 48 MB. These times are from four
shared cores of a Xeon with AVX-512, with the list in the page cache, and vary by a quarter.

| Load | Time | Memory |
|-|-|-|
| That one | 0.27 s | 45 MB |
| The same, without AVX-512 | 0.35 s | |
| The same, through a pipe | 0.7 s | 47 MB |
| The same, with nearly every line refused and listed | 17 s | 78 MB |
| Just its first 100 names | 0.05 s | 36 MB |
| A million names and 300,000 marks | 1.6 s | 410 MB |
| 500,000 names that all match | 0.13 s | 44 MB |
| 10,000 Chinese names, 20,000 marks and a table of 2,000 lines | 0.1 s | 19 MB |
| A million Chinese names, with 2,000 more lines like `好 女子` (test/halves.py) | 1.6 s | 85 MB |
| `--inside`, on the first load's first million names, from a file or a pipe | 0.5 s | 53 MB |
| `--inside`, on 30 million such names | 11 s | 340 MB |
| `--inside`, on a million names of 63 letters | 2.2 s | 160 MB |
| The same, with each name made of about five marks, for a report of 1.7 GB | 7 s | 560 MB |

A name is tried against every mark that has nearly its letters. So the search is slow if thousands
of marks are anagrams of each other: 100,000 names and 20,000 marks, each 20 random a's and b's,
take 30 s. It's also slow if the table's lines overlap so much that they link thousands of the
marks' letters into one chain. With 2,400 lines of three letters drawn at random from 6,000, those
10,000 Chinese names take 3 s. And the work for two-letter entries grows with the square of their
number, so with 6,000 lines like `好 女子` the million names take 11 s.

## What's proved and what's tested
In short, the search and the wording of its evidence are proved, while reading the files and telling
you about refused lines are mostly only tested. The rules below are numbered as in NOTES.md. Each
proof covers the runs that finish, so none rules out a crash. The proofs are about a name's letters
once they've been read.

**The slips give the name (rule 1).** Each match is checked as the program runs, by replaying its
slips. That check is proved to accept all true slips and no others. It's also proved that each
mark's group has exactly the matches that were stored for it, in the words of src/wording.stet. So
an entry's steps lead from its mark to its name.

Where two slips are given as one step, it's proved that the mark has the quoted letters at both
positions, that the smaller comes first and they don't overlap, and that changing both gives the
word to the right of the arrow. That every such pair becomes one step is only tested.

**A name gets its closest marks (rules 2, 3 and 4).** For a name within two slips of any mark, the
search is proved to find every closest mark, by the fewest slips, and no other. A quick filter drops
most names before the search, and it's proved to allow every name that's within two slips.

**Only the table's lookalikes are used (rule 5).** It's proved that a slip can replace any entry of
the table with another on the same line, and can make no other replacement. That those lines and
entries are the ones that the staff wrote is only tested.

**No line is passed over (rule 6).** It's proved that each line that's read is counted, and that
each one which should be refused is recorded as unchecked. For short ASCII lines that begin with
`xn--`, the refusal is only tested. It's proved that no name or mark is accepted with an ending that
isn't allowed, and that a run which counts any unchecked lines is never judged complete. Telling you
so is only tested: the message for each line, printing `INCOMPLETE`, and the exit code.

**A report has a mark (rule 7).** That's checked as the marks are read, and it's proved that no
report is printed without one.

**`--inside` only adds entries (rule 8).** It's proved that the search for pieces leaves the stored
matches alone, and adds none for a name that has a whole match. That the whole matches are the same
with the option as without it is only tested.

**No mark inside a name is left out (rule 9).** This is about names that match no mark as a whole.
The search of such a name is proved to find every mark inside it, once, with its best piece, and to
allow no piece more slips than the table above does. That `--inside` sends every such name to that
search is only tested.

**Every named file is used (rule 10).** That's only tested.

**These jobs are only tested, for all of the rules:**
- Reading the list: that each line is read just once, and that a change to the file is noticed.
- Turning a line of any of the three files into letters: comments, case, accents, `xn--` forms,
  which signs and forms are refused, splitting a line of the table into entries, and which tables
  are refused.
- Handing each name's letters to the filter and the search, and storing each match just once, with
  its own line's number and spelling.
- Which slips are given, if several are equally short.
- Printing every group, in order, the code points such as `(U+0430)`, and the totals of checked and
  matched names.

The tests compare the search and the whole report with simple, slow versions, on random marks of up
to 63 letters and tables whose lines overlap. test/large.py replays every printed step for two
million names, and for 400,000 with `--inside`. test/vectors.sh repeats that on optimized builds,
with and without AVX-512. test/million.py runs `--inside` on a million names and 20,000 marks. No
test covers processors without AVX2.

To check all of this, run `stet prove --thorough` and then `stet test --thorough --scripts`. The
longer proofs keep their lemmas in src/proofs/. Each module's tests are beside it, and those that
run the whole command are in src/main.tests and src/end_to_end/.