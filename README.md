# Lookalike Name Evidence

A command that explains which disputed domain names are a protected name with letters swapped,
dropped, doubled or replaced by lookalikes, up to two slips deep.

    stet build -o tmp/lookalike
    tmp/lookalike --marks example/marks.txt --table example/table.txt example/names.txt

prints

    PayPal: 3 names
      paypal.shop (line 1): the mark itself
      papyal.com (line 2): 1 slip
        paypal -> papyal: swap "y" and "p" at position 3
      xn--pypal-4ve.com (line 3): 1 slip
        paypal -> pаypal: replace "a" with "а" (U+0430) at position 2

    Microsoft: 1 name
      rnicrosofft.co.uk (line 4): 2 slips
        microsoft -> rnicrosoft: replace "m" with "rn" at position 1
        rnicrosoft -> rnicrosofft: double "f" at position 9

    Visa: 1 name
      vissa.net (line 6): 1 slip
        visa -> vissa: double "s" at position 3

    Vista: 1 name
      visat.com (line 7): 1 slip
        vista -> visat: swap "t" and "a" at position 4

    Checked 7 names, and 6 matched.

Each name is listed under its closest mark, or under all of them if there's a tie. A position counts
letters from 1, in the word to the left of the arrow.

## Input
All three files are UTF-8. Blank lines, and lines that begin with `#`, are ignored, and so is case.

- **Names:** one registered name on each line, in Unicode or in its `xn--` form. Its ending begins
  at the first dot. With no file, or `-`, the names come from standard input.
- **Marks:** one on each line, as it would appear in a domain name, so with no spaces.
- **Table:** on each line, a group that all look alike, such as `l 1 i`. An entry is one character,
  or two that are read as one, as in `m rn`.

| Exit code | Meaning |
|-|-|
| 0 | Every name was checked, whether or not any matched. |
| 1 | Some lines weren't domain names. Standard error lists them, and the report says it's incomplete. |
| 2 | An option, a mark or the table is wrong, or a file can't be read. There's no report. |
| 3 | The report couldn't be written. |

## How it works
A word is padded to a row of 16, 32 or 64 bytes, and each slip is a byte pattern that shuffles that
row (src/rows.stet). The names are hashed and indexed, 16 MB at a time (src/batch.stet). Each mark's
row is shuffled by every pattern and pair of patterns, and looked up among them (src/search.stet).
A hit only counts once its slips have been replayed on the real letters (src/evidence.stet).

These times are from four cores of a Xeon, with the example's table unless they say otherwise.

| Names | Marks | Time |
|-|-|-|
| 10 million | 1,000 | 0.6 s, in 93 MB |
| 10 million | 100,000 | 8 s |
| 10 million, with 50 lookalikes for every letter | 1,000 | 13 s |
| 2 million that all match, for a report of 318 MB | 1,000 | 9 s, in 1.3 GB |

## What's proved and what's tested
- **Checked on every match:** its slips turn the mark into exactly the name, apart from its ending,
  and the table allows each of its lookalikes. That check is proved to accept all such slips and no
  others, and a match can't be made whose slips don't give its name.
- **Proved:** of the matches that the search finds for a name, all of those with the fewest slips
  are kept, and no others.
- **Only tested:** that the search finds every name within two slips of each mark, by the fewest
  slips. It's compared with a plain model, as the shuffles and the vector scan are with plain
  versions. Reading the files, looking up the table, Punycode and the report's text are only tested
  too. One test makes every slip in the printed report for two million names.
