# Notes

## Open questions
- **Is a name that is one slip from one mark and two from another listed under both?** We list it
  only under the closest, since "a name reachable in one slip is never explained with two". So
  adding a mark can move a name out of another mark's group. To see all that is near one mark, run
  the command with that mark alone.
- **Where does a name's ending begin?** We take the first dot, so `.co.uk` needs no list of
  suffixes. That assumes registered names and not host names: `login.paypa1.com` is read as `login`.
- **Is the mark itself, under any ending, a match?** We list it, with no slips.

## Rules that must always hold
1. Applying the reported slips to the mark gives exactly the disputed name, apart from its ending.
2. A name reachable in one slip is never explained with two.
3. A name equally close to several marks is listed under all of them.
4. No name within two slips of a mark is left out.
5. A letter is only ever replaced by something that the staff's table says looks like it.
6. A line that couldn't be checked is never passed over in silence.
