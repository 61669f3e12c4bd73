# Notes

## Open questions
SPEC.md is a short brief, so these were decided here. The owner may want them otherwise.

- **What does the register look like?** It's taken to be a CSV file with the columns `permit`,
  `address` and, optionally, `related`.
- **Is the relative of a relative related?** No. A mark on either permit's row relates those two
  permits, and no others. Sharing an address doesn't relate two permits either.
- **Which symbolic links are deliberate?** All of them, since dragging doesn't make one by accident.
- **Is a permit in another year's folder a stray?** Only if nearly all the permits beside it have
  that folder's year in their numbers, since some offices file by the year of closing. Even then its
  confidence is never high.

## Rules that must always hold
1. The survey never changes, moves or removes anything.
2. A folder that moved whole is reported once, and nothing inside it is reported separately.
3. What names the permit whose folder it's in, or a related permit, is never called a stray.
4. A symbolic link is never called a stray, and the survey never wanders through one.
5. A house number without its street never suggests a home.
6. A permit's folder that's buried in an unrelated permit's folder is always found.
7. If part of the tree couldn't be read, I'm told, and the survey doesn't pass for a clean one.
