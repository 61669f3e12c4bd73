# Notes

README.md's known limits and fine print say where the program falls short of these rules.

## Rules that must always hold
1. Nothing changes on disk without `--move`. With it, only a listed stray that's marked `move` is moved,
   never out of the tree or through a link, and a folder is made only for a document that's such a stray.
2. A folder that moved whole is reported once, even a year with a relative among its many permits, and
   nothing inside a listed folder is listed separately.
3. What names the permit whose folder it's in, or a related permit, is never called a stray.
4. A symbolic link is never called a stray, and the survey never wanders through one.
5. A house number without its street never suggests a home.
6. A permit's folder that's buried in an unrelated permit's folder is found, even if its name starts like
   an impossible date, or the outer one is kept or is known only by its number's shape. It may stay only
   if its name also gives the outer permit, a link shows that it's there on purpose, a clerk has kept it
   or a folder that excuses it, or the outer one is unregistered and known by its contents for a
   relative's.
7. If part of the tree couldn't be read, I'm told, and the survey doesn't pass for a clean one.
8. A house's folder that moved whole, and whose permits show its address, is found, and has its own
   street's folder as its home if there is one. But one in a folder such as `Oak Street/Archive/`
   or `Oak Street/2021/` on its own street is left alone, as is one that's only at the wrong level,
   and one that a clerk has kept or that a kept folder excuses.
9. Ignoring a town never makes two different streets into one. Where a town has no comma before it,
   this rests on the guess that README.md describes.
10. A permit's folder is never sent or made where it would be buried in an unrelated permit's,
    registered or not.
11. A move never overwrites or loses anything, even if the run is killed or someone files under that
    name meanwhile. README.md has the limits of network disks.
12. A document that's said to have moved is in the folder that its line gives. A later row may then move
    a folder around it, and has its own line. A power cut can undo a move only if the run warned of that.
13. A document that's listed for a permit never lands beside the folder that was made for that permit.

## Other rules
### The register
- A mark on either permit's row relates those two permits, and no others, so the relative of a
  relative isn't related. Sharing an address doesn't relate two permits either.
- Cells may be separated by commas, semicolons, tabs or bars. `Permit No.`, `Permit Number`,
  `Site Address` and a few such headings are understood too.
- An unread column of marks gets just one warning, which gives its position if it has no heading.
- A permit number that's repeated or has no digit stops the survey, as does an empty register.
- An address with no house number and street, or a related permit that isn't listed, gets a warning.
  A permit without an address is found by its number alone, and no address contradicts it.
- Flats are ignored as towns are, so "12 Oak St Apt 4, Ely" is 12 Oak St. So are Ste, Bldg, Building,
  Floor, Fl, Room and Lot before a number or a letter. Streets of one name in two towns are one street.
- A new line in a cell counts as a comma. 12A, 12-A, 12 1/2, 12-14 and 12 & 14 are each a house of their
  own.

### Names
- Case, accents, punctuation and the usual abbreviations (St, Ave, N) don't count. Nor do leading
  zeros, except in a permit number that starts with a digit.
- Only what's in the register is a clue, and a permit number needs its prefix.
- A permit number of digits alone counts after the word "permit". Otherwise it mustn't be one of the
  register's house numbers, and it needs two groups with five digits in all, or else has to start
  the name, have four digits and not be a year. One that could be a house's number, or a
  range of them, never counts just before a street's name.
- "12 Oak" counts only if that's the whole name, apart from a permit number. "Oak St 12" counts only
  for a folder, or if the register writes it that way.
- A folder called "12" that's directly in a street's folder is that street's house 12, if the register
  has one. Otherwise, anywhere beneath a street's folder, it's a *numbered house* if more than half of
  the permits' folders directly in it are at one address with that number. It then counts as if it
  were named for that address. A folder with several permits counts once for each of their addresses.
- A name with several permits or addresses may stay wherever one of them belongs. But an address
  never excuses a permit's folder in an unrelated permit's.
- The top folder's name is ignored. So are names that start with a point or `~$`, system files such
  as Thumbs.db and lost+found, trash folders, pipes, sockets and devices.

### Folders
- Each entry is judged against the nearest folder above it that has a permit, an address or a street.
  Rules 3 and 6 look past an address's or a street's folder, to the nearest permit's.
- A folder such as "Smith garage" is a permit's if at least two of its entries, and most of those
  with clues, say so, and no folder is named for that permit or its address. Addresses' folders don't
  count toward a permit that has no address.
- "BP-100 to 199" is a shelf of permits if the folder of a permit in that range is directly in it. With
  no "to", "thru" or "through", as in "BP-100 - 199", it has to hold three.
- A folder whose name says nothing moved whole if most of its clues point to one other permit, and
  nothing in it belongs only where it is. If the home still has a folder of that name, at least two
  of its entries, and most of all of them, have to point there. One document is enough only if it's
  alone, and one that may stay where it is never is.
- So did one in a permit's or an address's folder, such as a year's, if at least two of its entries,
  and most of them, are strangers' folders or have some below them. It goes to the address or street
  that they share, or else to where they'd be as deep as the permit that it was dropped in.
- A *house* is a numbered house, or a folder that's named for one address where more than half of the
  permits' folders directly in it are at that address.
- A house's address may agree with its place only through a relative, or because it's in a permit with
  no address. It's still a stray if none of its permits' folders belongs there, not counting those with
  no address. Inside a permit's folder, one that doesn't belong is enough, or two if the house's name
  has other words. A street's folder in a permit's is a stray if most of its permits don't belong.
- Such a street or house stays if something in it names the permit that it's in, unless it's a numbered
  house. Its buried permits are then listed one by one.
- A folder that's named for a permit's own address or street is a part of that permit's folder. So is a
  numbered house, if the permit is itself in that house's folder.
- A permit stays in a house that isn't in the register if it or a relative has that house's number,
  or has no address, since the register may only spell the house otherwise or leave it out.
- A permit stays in an unregistered permit that its row or its name gives, whatever address or street
  is around them. But if both are in an unrelated registered permit, it's listed under that one, by
  rule 6. It also stays if the nearest registered permit around it is itself or a relative.
- Under rules 2 and 8, a numbered house in an unregistered permit is listed in place of its permits.
  So is another house, a street or a folder with a number in its name, such as a year, if it holds two
  or more. None is if it holds something that belongs there.
- A stray inside a listed folder has no say in that folder's home. The report says to survey again after
  the move.
- A loose document is a stray only if its permit has a folder. A loose folder also has to be of a
  kind that several permits have and its own lacks. So an inbox is left alone.
- A permit in another year's folder is a stray only if nearly all the permits beside it have that
  folder's year in their numbers, since some offices file by the year of closing. Even then its
  confidence is never high.

### Links
- Every symbolic link is deliberate, since dragging doesn't make one by accident.
- A Windows shortcut (.lnk) is treated as a link, though its target isn't read.
- A link in a permit's folder, or one named for the permit beside the other permits' folders, shows
  that the permit's papers at its target are there on purpose. A relative's link counts too, as does
  one in the folder of either's address, or one beside the other folders that's named for that address
  or its street. Other links excuse nothing.
- A link from a relative, an address or a street, to a folder where that one belongs anyway, excuses
  only the entry that it leads straight to. So an index of links by address hides nothing.
  Any address or street may belong in an unregistered permit's folder.
- A link that's absolute, or starts by climbing above the top, is understood only if it comes in by
  the top's real path, or the path as given.

### Homes and ranks
- A permit's folder goes where a broken link expects it, or to its address's or street's folder, or
  beside the nearest number in its series, or beside the folder that it was dropped into.
- Under rule 10, a folder in an unrelated permit's is passed over even if it's listed itself, or is
  another folder of the same permit. So is an unregistered permit's, even for a relative, and as the
  place for a folder that doesn't exist yet. A street's folder that stays in any permit's is no home.
- For side folders, a stray in a house with no permits is inside an address's folder. A permit's
  subfolder that's named for an address or a street doesn't count as one.
- A permit's own year is the one that's named like the year where it lies, or else one that holds
  permits. A year's folder in a permit's, or in another address's or street's, doesn't count.
- If a loose document is under its own year, and its address has a folder only in other years, its home
  may be the folder that it lies in, where a move makes its permit's folder.
- If an address or a street has several folders, such as one in each year, the nearest to the stray
  counts. Of a permit's, the fullest does. A folder that's out of place or shared comes last. An
  address's or a street's folder isn't sent into its namesake on another shelf.
- A house goes to its street's folder, or else beside the folder that it was dropped into, and never
  into one of its permits that's kept elsewhere. If the street still has a folder for that house, other
  than one that holds only permits' folders, the house didn't move whole, and that folder is the home.
- If a name gives an address with several permits, the home is the register's last one that has a
  gap, or else its last one, and the report says that there are several.
- The gap is "unknown" if the place where it would show couldn't be read.
- A permit number counts for more than an address. A matching gap and contents that agree raise a
  stray's rank. A name that's taken at the home, a shared address, lying loose or being in another
  year lower it. Of two that rank alike, the one with more files is first.
- A numbered house with a matching gap always has high confidence.
- Control characters and bytes that aren't UTF-8 are shown as �.

### Decisions
- Spaces around a heading or a decision don't count, but in a path they do, as does case. `.` is the
  top, but `./BP-41` and `2021//BP-41` fit nothing. The `'` that `--csv` puts before `=` may be left off.
- Two decided rows with the same path are a stray decided twice, even if they agree or it fits nothing.
- A file with headings and no rows decides nothing.

### Keeping
- A folder that's kept for the folders that it holds, as a year is, also excuses what agrees with any of
  them. An address in the name of a permit's folder doesn't count toward what a keep excuses.
- A kept folder never excuses what would be a stray wherever that folder lay, such as one of its permits
  in another of them, or a paper that's listed as loose.
- A keep is ignored, and isn't counted or carried on, if its entry is in a listed folder or is excused.
- Keeping changes no other stray's home, gap or confidence.
- The fresh survey reads the keeps' paths as they're written, and doesn't follow a folder that moved.

### Moving
- Each row is judged by where things lie after the earlier rows, but which folders are permits' is
  settled by the first survey. Rows are taken even if that survey was incomplete.
- As with a suggested home, a permit isn't moved into an unregistered permit, even a relative, or into
  its own or a relative's folder while that's buried, even if it's kept.
- That goes for every permit's folder in the stray, unless it's in a registered one that moves too. An
  unregistered permit's folder may only go into a permit whose row or name gives it.
- A folder that the survey ignores, such as `.snapshot`, is no home.
- A stray that has turned into another kind of thing since the survey, such as a link, isn't on the list.
- If the disk reports a failure though the stray has moved, the row says "Moved", with a warning.
- If the fresh survey can't start, the run exits with 3.

### New folders
- Under rule 10, a later row can't bury a new folder by moving a folder around it.
- The same home is the same folder, however its path is written and wherever an earlier row has put it.
  Rows with the same permit and different homes get a folder in each.
- A new folder can't be a later row's home, since paths mean the tree as surveyed.
- If a folder has to be made, even a pipe or a link to a folder takes its name. Whatever the gap, so does
  a folder that the survey took for a registered house's, another permit's or a shelf of permits.
- A document whose permit has a folder goes into the one in its row's home even if that's buried, since
  the move buries nothing.
- A home is the permit's own folder if it's named for the permit, or as a new one would be. One that's
  known only by its contents isn't, so a folder of that name in it is used.
- An address's folder keeps the papers of a permit that has none, so none is made, even if part of the
  address's folder couldn't be read.
- If a move fails after its folder was made, later rows use that folder without "(a new folder)". But if
  the disk can't save a new folder, the row is left and the folder is removed again.
