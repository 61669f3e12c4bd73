# strays

One slip of the mouse can bury a whole building permit inside its neighbor's folder. This program finds
such folders, and misfiled documents, by comparing what their names say with where they sit. It calls
them *strays*. You get a list with the likeliest first, and each stray's probable *home*. You decide
which to keep and which to move, and the program can then move them for you.

## What to know first
- **Check each home before you mark it `move`.** A home is a guess, even with high confidence. A wrong
  move can leave the next survey clean, so you may get no second warning. There is no undo, so save the
  lines that say what moved where.
- **A clean survey doesn't mean that nothing is misfiled.** The program reads only names, and knows only
  the permits and addresses in your register. It can't tell whose a lone `scan 7.pdf` is.
- **Look at how many folders were "matched to the register".** If there are far too few, it has the wrong
  register, the wrong column or the wrong folder.
- **Keep backups outside the folder that you survey,** or they may be suggested as homes.
- **On a network disk, move while nobody is filing.** Read [Network disks](#network-disks) first.

A survey changes nothing. Things move only when you give the option `--move`.

## Surveying
You need the top folder of the office's files, and the register of permits, saved from a spreadsheet as
"CSV UTF-8". The register has the columns `permit` and `address`. It may also have `related`, which lists
the permits that may be filed together with this one, with semicolons between them.

You can paste the commands below into a Linux terminal, in order. Start in this project's folder. These
build the program and set up a small office to practice on:

```sh
stet release -o out/strays
PATH="$PWD/out:$PATH"
cd "$(mktemp -d)"

cat > register.csv <<END
permit,address,related
BP-2021-0041,12 Oak Street,
BP-2021-0042,14 Oak Street,
EL-2021-0007,12 Oak Street,BP-2021-0041
END
mkdir -p office/2021/BP-2021-0041/EL-2021-0007 office/2021/BP-2021-0041/BP-2021-0042
touch "office/2021/BP-2021-0041/BP-2021-0042/14 Oak St plan.pdf"
touch "office/2021/BP-2021-0041/Notice to 14 Oak St.pdf"
```

Now survey it:

```sh
strays register.csv office
```
```text
2 likely strays among 2 files in 4 folders (3 matched to the register).

1. 2021/BP-2021-0041/BP-2021-0042/
   What: a folder with 1 file, high confidence
   Why:  its name says BP-2021-0042 (14 Oak Street), but it's filed under BP-2021-0041 (12 Oak Street)
   Home: 2021/
   Gap:  yes, its folder is missing there

2. 2021/BP-2021-0041/Notice to 14 Oak St.pdf
   What: a document, medium confidence
   Why:  its name says 14 Oak Street, but it's filed under BP-2021-0041 (12 Oak Street)
   Home: 2021/BP-2021-0041/BP-2021-0042/
   Gap:  no, nothing like it seems to be missing there
```

The first stray is a *buried* permit, which is one whose folder lies in an unrelated permit's. It's listed
once, without its files. The second is a notice to the neighbor, which is rightly filed where it is.
"Gap" says whether something like the stray is missing from its home. EL-2021-0007 isn't listed, because
the register marks it as related. A home of `./` would mean the top folder.

## Keeping strays, and moving them back
To decide what happens to each stray, get the list as a spreadsheet:

```sh
strays --csv register.csv office > january.csv
```

Open it, write `keep` or `move` in the `decision` column, and correct `home` if it's wrong. You may leave
a row undecided. Then save it as "CSV UTF-8". Only three columns are read back, so for practice, this
command does your editing:

```sh
cat > january.csv <<END
stray,home,decision
2021/BP-2021-0041/BP-2021-0042/,2021/,move
2021/BP-2021-0041/Notice to 14 Oak St.pdf,2021/BP-2021-0041/BP-2021-0042/,keep
END
```

This makes the moves, and surveys again:

```sh
strays --decisions january.csv --move register.csv office
```
```text
Moved 2021/BP-2021-0041/BP-2021-0042/ to 2021/

No likely strays among 2 files in 4 folders (3 matched to the register).
Kept as decided: 1.
```

If a stray can't be moved, as when its name is taken in its home, its line says "Left" and gives the
reason. The other rows still go ahead. If a document is waiting for its permit's folder, so that its gap says
"there's no folder for it yet", that folder is made in its home.

Next time, pass in the last spreadsheet so that you needn't decide the same things again. The new one has
any new strays, and then the kept ones, with `keep` filled in. **Give it a new name,** or the old one will
be emptied before it's read:

```sh
strays --decisions january.csv --csv register.csv office > february.csv
```

## Network disks
On a local disk, a move is one rename that refuses to replace anything. Some disks, such as NFS, have
no such rename. There it's best to move while nobody is filing, because:
- A document gets a second name (a hard link) in its home, and then loses its old name. A kill in between leaves both
  names, and a version that's saved over the old name in between is lost.
- If the share lets you add files but not remove them, a document that's "Left" because access is denied
  may have both names too.
- A folder is renamed just after a look at its new name. It may replace an empty folder that's made in
  that instant, but never one with anything in it.
- If the disk has no hard links either, a document is renamed in that way too, and **could replace one
  that's filed under its name in that instant.** The program can't tell that a disk is of this kind.

A share may also be slow to show other computers' changes, and if the connection drops, a stray that's
said to be left may have moved. The next survey shows where it is. Nothing is moved between two shares.

## Known limits
Each group starts with what an ordinary office is likeliest to meet. The [fine print](#fine-print) has the
exact edges of each rule.

A register or a spreadsheet that can't be read stops the run before anything moves. One row with too few
cells is enough, even if only its empty last cell is missing. The message gives the line.

### A stray may be missed
- **The wrong column may be read, with no warning.** With the headings `Number,Permit ID,Address`, the
  rows' counters are taken for the permits, and the survey may be clean. Use the headings `permit` and
  `address` for the right columns.
- **Permits that aren't in the register are mostly unseen.** One that's buried isn't listed for its number,
  and what's dropped in one is found only [in some cases](#permits-that-the-register-omits).
- **Keeping a folder may hide a whole permit in it.** A kept `14 Oak St notices/` hides the folder of a
  permit at that address, or of one with no address. A kept year hides any permit dropped beside its own.
- **A folder at the wrong level may pass for a way of filing.** A range in a range, such as
  `BP-200 to 299/` in `BP-100 to 199/`, isn't listed. Nor is a permit on its own street in another year.

These are rarer:
- A folder that's renamed during a survey may be skipped with no warning, until the next survey.
- A permit number of digits alone is missed if "1st", "3rd", "court" or "way" comes soon after it, as in
  `10042 1st floor remodel/`.
- `20210412-14-oak-st.pdf` isn't read as an address, since a hyphen joins the 14 to another number.
- `Smith garage/` is no longer known for BP-41's folder once there's a `BP-41 plans/` in it, or a folder
  for its address elsewhere. A permit that's buried in it is then missed, and its own papers are listed.

### There may be a false alarm
- **A permit's own subfolder may be listed for what was dropped in it.** Two permits in the office's only
  `Plans/` get `Plans/` listed. Two letters that name another permit can get all of `Correspondence/`
  listed, if the other names there say nothing. Look inside a folder before you move it.
- **A number just before a street is read as a house.** `Sheet 14 - Oak Street elevation.pdf` is taken to be
  about 14 Oak Street, if that's registered.
- **Extra words in the register's address can change its street.** Permits at `12 Oak St Rear`,
  `12 A Oak St`, `16 Oak St Salem` or `2nd Floor, 12 Oak Street` are listed in Oak Street's folder, with no
  warning. The last is read as the address "2nd Floor", so it also draws any `2nd floor plan.pdf`.

These are rarer:
- `BP-100 to 199/` is taken for BP-100's own folder if its permits are all in subfolders such as `Closed/`,
  or its name has more words, as in `Building Permits BP-100 to 199/`. What's in it is then listed.
- If BP-41-1 is registered, `BP-41 1st inspection.pdf`, `BP-41 01-03-2021 letter.pdf` and
  `BP-41 1 Mill Lane/` are taken for that permit's, and not for BP-41's.
- A registered house number can capture a year or a range. `Oak Street/2021/`, `1 to 99 Oak St/` and
  `Oak Street (2)/` are taken for houses 2021, 99 and 2, and the permits in them are listed.
- `12½ Oak St` is read as 2 Oak Street, if that's registered.
- Two `--move` runs at once may both report the same move, and warn that a healthy disk failed. Nothing is
  lost.

### A home may be wrong
- **A backup in the tree may become the home,** as in `Backup/2021/BP-41/`.
- **A permit may be sent into its namesake.** If the stray is a copy, or someone has made a new, empty
  `2021/BP-42/`, the move gives `2021/BP-42/BP-42/`, and nothing says that the name was taken.
- **The wrong address column may be read, with no warning.** An applicant's `Address` wins over
  `Site Address`, so permits are listed and sent to the applicant's street.
- **A subfolder gets no new folder.** The `Photos/` of a permit with no folder is moved loose into the
  year. So is a document that names only an address with no folder.
- **A folder that's for other papers may become the home.** A letter whose permit has no folder may go to
  `Complaints/14 Oak St/`, or get its new folder in `Roadworks/Oak Street/`.
- **A document may be sent into an unrelated permit.** `14 Oak St plan.pdf` may go to
  `BP-41/14 Oak St objections/`, or to an unregistered `BP-07 14 Oak St/`, though the address's own permit
  has a folder. In a tree without years, that unregistered permit also draws the papers of a permit at its
  address that has no folder.

These are rarer:
- A permit goes beside the nearest number, even in the wrong range. BP-201's folder may be sent to, or made
  in, `BP-100 to 199/`.
- A permit that lies directly in the wrong year may be sent to `Budget 2022/`, and not `Permits 2022/`.
- A document may be sent to one subfolder, such as `Obsolete/`, though the gap that's reported is in
  another, such as `Plans/`.
- `Elm Road/` may be sent into another year's `Elm Rd/`, if the two are spelled differently.
- A folder that only mentions a permit, such as `BP-41 (see BP-42)/`, may become that permit's home.
- Homes ignore the kind of permit, so an electrical one may go to `Building/Oak St/`. They also ignore that
  its papers are filed with a relative's, and which year a dragged `March/` came from.
- A permit may get a second folder, if its first is only a link, or is a `Smith garage/` in which just one
  paper names it.

## What's proved, and what's only tested
*Proved* means that the compiler has checked a statement for every possible office. *Tested* means that it
has been tried on examples. The rule numbers are those of NOTES.md.

**That every name is read correctly is only tested,** and so is telling which folder is a permit's, a
house's, a street's or a year's. The proofs about the list start from that reading. If it's wrong, as in
many of the known limits, the proofs still hold and the list is still wrong. Below, a permit, an address
or a street is one in the register, unless the sentence says otherwise.

### Moving
It's proved that:
- Without `--move`, the program only reads from the disk. With it, it can only rename without replacing,
  make a folder, and remove that folder if it's empty and making it failed (rules 1 and 11).
- A move is tried only for a stray that's listed and not kept, with the home from its `move` row, and only
  after the check that it buries no permit has passed (rule 1).
- A folder is made only for such a stray, if it's a document that's listed for a permit, and only after
  the check that the folder wouldn't be buried has passed. Either the survey found no folder for the
  permit, or that very folder is there already. After that, only a failure of the move leaves the row.
- Such a document goes into the folder that's named for its permit (rule 13). The exceptions are when its
  home is already in its permit's folder, and when it isn't waiting for a folder and its home has none.
- The folder that's handed to a "Moved" line is the one that the stray was renamed into, under its own
  name. The disk either reported success, or then showed the stray there (rule 12).
- Nothing more is moved after a line that couldn't be printed. If a row is left, the exit code is neither
  0 nor 1.

The rest of moving is only tested. That includes reading the rows, finding the files that they mean, the
checks for burying, a new folder's name and place, and that every row is tried and gets its line. It's
also only tested that the system's rename replaces nothing and follows no link, and network disks limit
that.

### What's found
It's proved that each of these is listed or kept, or is inside a folder that's listed or kept:
- A registered permit's folder is in an unrelated permit's, registered or not (rule 6). It doesn't matter
  what lies between them, or what addresses their names give. The next section says when it may stay.
- A document names just one permit, and the folder that it's filed under names just an unrelated one.
- A house's folder is in a house with no permits, or is filed under a permit, an address or a street that
  the register shows has nothing to do with it (rule 8).
- A house has brought one of its permits into an unrelated permit's folder. Its own permit's folder must
  name no other permit or address. The house's name must be just its number, or else be just its address,
  with nothing of the outer permit inside.

Nothing is proved of a stray if a symbolic link leads to it from its own permit or address, or from one
that the register connects with those. The same goes for a link to a folder around it, unless the link is
from a relative, an address or a street that belongs with the outer permit anyway.

It's proved that a stray is kept only if it was found to be marked `keep`. Keeping a permit's folder, or a
folder around it, never hides the first two kinds of stray in that permit (rule 6). Nor does a subfolder
such as `Precedent/`, kept for one permit's papers, hide an unrelated permit's buried folder. What else a
keep or a link excuses is only tested, and so is finding any other kind of stray, such as a dragged year
or subfolder, or a loose paper.

### What's left alone
It's proved that:
- Nothing is listed twice, or inside something else that's listed (rule 2).
- Nothing is listed that names the nearest registered permit around it, or a relative of that permit
  (rule 3). Nor is a permit's folder whose name or row was found to give the unregistered permit that it's
  in, unless both are in a registered permit's folder.
- No link is listed (rule 4).
- A permit's or an address's subfolder whose name says nothing, such as `Plans/`, is never listed on
  account of just one folder in it. Nor is it listed if a file or a folder in it names just that permit or
  address, unless that lies in a further permit's, address's or street's folder.

### Homes
It's proved that:
- A home is a folder outside the stray. If it's filed under a permit, an address or a street, that's the
  stray's own, or is at the stray's address or on its street. What's only in the wrong year may instead
  stay under the one that it has.
- A permit's folder is sent outside all permits' folders, registered or not, or else the nearest one
  around its home is its own or a relative's (rule 10).
- A house that's proved to be found is sent to its street's folder (rule 8). For that, the street must have
  a folder outside the permits' and none in the house, and the house must have no other folder.

**That a home is the right one is only tested.** It may still be in another stray, a backup or the wrong
year. It's also only tested that a home isn't where the stray already lies, that a relative's folder isn't
buried itself, and that a house or a year isn't sent where its permits would be buried.

### The register, the names and the report
It's proved that:
- If the program notes that part of the tree couldn't be read, the exit code is neither 0 nor 1 (rule 7).
  A survey exits with 0 only if the list is empty, and with 1 only if it isn't.
- The list is in order of score, all of it is handed to the report, and wording a reason can't crash.
- Each file or folder is judged against the nearest permit, address or street above it, and against the
  nearest permit.
- If one permit is marked as related to another, the other is related to it.
- A name gives an address only if it has both the number and the street, or it's in that street's folder.
  Any other numbered folder is taken for a house only if a permit of that address has a folder directly in
  it. A folder's contents point only to what a name in it gives (rule 5).
- The words first guessed to be a town have no number, no street type but St, and no single letter at
  their start. The rest of rule 9, that two streets are never taken for one, is only tested.

Everything else is only tested. That includes reading the register, walking the tree, following links,
that a home rests on no other clue than those above, and the gaps, scores, warnings and printed text.

### The tests
The tests drag a permit, a subfolder or a document into every other permit under ten filing schemes, a
house into every other street, house and permit, and a year into every other year's permits. They drag
permits, houses and years into unregistered permits too, and years with relatives in them. They try
rules 3, 6, 8 and 10 on random registers and trees, and rule 9 on random registers of one town. They
interrupt `--move` at each file operation, with a kill, a second run or a file of the same name, or by
removing a new folder's home, and try it on a failing disk. They also take the built program through a
whole round on 50,000 real files. Indexes and sums are checked at run time.

For programmers, the main claims are on `survey.findings`, on `moves.carry_out` and in src/main.stet, and
src/rules.stet defines their terms. `stet prove --thorough` checks the proofs, and
`stet test --thorough --scripts` runs the tests.

## Fine print
NOTES.md has the rules that are finer still.

### The command
The whole command is `strays [--csv] [--decisions FILE] [--move] REGISTER FOLDER`.

It exits with 0 if there are no strays, 1 if there are, 2 if it couldn't start, and 3 if part of the
tree couldn't be read, output couldn't be written or a stray that was to move was left. A million files
take about 5 seconds and 500 MB, on a local disk whose names are already cached. `--move` surveys
twice, and each move takes a few milliseconds.

Neither spreadsheet can be named through a link that's in the tree and leads out of it, even without
`--move`. The run exits with 2, so give the file's own path.

### Keeps
A keep holds for that exact path, so it lapses if the stray or a folder above it is renamed or moved.
Keeping a folder also excuses what in it caused its listing, or agrees with that. Any other stray in it
is then listed. A folder that's listed for the permits that it holds, as a year is, excuses them all,
even one that's dropped beside them later.

### Moves
Rows are moved in the file's order, and their paths mean the tree as it was before the first. Nothing
is copied or merged, and a folder is made only as described under New folders. A row that can't be
moved prints "Left", with the first reason that applies, and the others go on:
1. it isn't on the list
2. its home isn't a folder in the tree, also if it's empty or absolute, or goes through `..` or a link
3. its home is inside it
4. that name is taken there
5. a permit would be buried there
6. the system's own reason, such as no permission or another disk.

A run that's killed may not have printed its last move. If it's run again, the rows that were done
say that they aren't on the list, and a row whose home has moved needs the new path. Links aren't
rewritten, so a move may break one. Nothing is locked, so if someone drags the home away at the very
instant of a move, the stray follows it.

### New folders
A document may be listed with the gap "there's no folder for it yet, and this is where one would go". If
its "Why" names a permit, `--move` makes that permit's folder in the row's home, even one that a clerk
corrected, and moves the document into it. Later rows with the same permit and home go there too:

    Moved 2021/BP-2021-0041/bp_2021_42 letter.pdf to 2021/BP-2021-0042/ (a new folder)
    Moved 2021/BP-2021-0041/BP-2021-0042 plan.pdf to 2021/BP-2021-0042/

The folder is also made if the gap would be that one, but is unknown because something such as
`Personnel/` couldn't be read. It's named with the number in the register, with a hyphen for any slash,
and without any `.` or `~` at the start.

Whatever its gap, a document that's listed for a permit goes into a folder of that name if its row's home
holds one, unless the home is that permit's own folder or is inside it. So the same spreadsheet can be
used again the next day, or after a kill.

The same reasons leave a row: the name is taken if a file or a link in the home has a new folder's, or
something in the folder has the document's, and no folder is made where it would be buried. A row that's
left makes no folder. An empty one may stay if the run is killed, if the move itself then fails, or if a
failing disk can neither save it nor remove it again. The limits:
- Every other stray goes straight into its row's home. So does a document that's listed for an address,
  or one with another gap whose home has no such folder. It may then lie loose and unlisted. One that
  lands beside a folder that's been renamed, as to `BP-2021-0042 Smith`, is listed again.
- If the permit's folder is in the part that couldn't be read, it gets a second one.
- The survey may not know the new folder for the permit's if the number is digits alone, such as 104.

### What it finds
The office may file by permit number, year, address or street, or by a mix of them. A stray is:
- a document or a folder whose name disagrees with the folder that it's in
- a folder such as `Photos` or `2021` whose name says nothing, but whose contents disagree
- a permit or a whole year among another year's permits
- a document or a subfolder that lies loose beside the permits' folders.

A home has a matching gap if the permit's folder is missing, a broken link still points there, a
numbered series skips the stray's number, it lacks what at least half of the other permits have, or
it's empty.

### Folders at the wrong level
Some slips look just like a mixed way of filing. A house that was dragged out of its street to the top
is left alone, as is a year with months in it that lies directly in another year. A year that was
dragged into another street is listed permit by permit.

### Dragged years
A folder with a year in its name, such as `2022` or `Permits 2022`, is listed once when it's dragged into
a permit's or an address's folder. It may hold relatives of the outer permit, so long as at least two, and
most, of its registered permits are unrelated. The relatives then move with it. What's in it is listed
piece by piece if:
- it holds something of the outer permit or address, a paper of a relative that has no folder in it, or
  something that a link keeps there
- its permits are all in one subfolder, or at least half of its entries have no registered permit's or
  address's folder
- it's named like `Photos 2022` where a permit has a `Photos 2021`, and no shelf of permits is named so.

### Folders known by their contents
A folder such as `Smith garage` is taken for a permit's, or an address's, if most of its clues say so
and no other folder is named for that one. Names can't always tell it from a shelf or an inbox. So
that's never done if its whole name is a year, `Inbox`, `Incoming` or `Scans`, in any case, or if three
or more folders of unrelated permits, registered or not, are directly in it. The limits:
- `To file`, `Permits 2021` or `Inbox/Monday` may still be taken for the permit whose papers wait there,
  if it has fewer than three such folders. Those named only for addresses don't count. What else is in
  it is then listed, and it becomes the home of that permit's papers.
- A year or an inbox counts toward the folder around it. So `Permits/` is taken for one permit's if it
  holds just `2021/` and `Inbox/`, and that permit's waiting papers are most of each.
- A permit's real folder isn't known if it's called `Scans`, or once three strangers have been dropped
  in it. They then aren't listed.

### Folders named by house number
Beneath a street's folder, a folder called `14` is known for 14 Oak Street's if it's directly in Oak
Street's folder, or if more than half of the permits' folders directly in it are registered there. So
it's found when it's dragged into another house, street or permit. The limits:
- A numbered folder with nothing in it to give its street is left alone.
- If it lands directly in a street that has a registered 14 of its own, it's taken for that house, and
  only what's in it is listed.
- If it lands outside every street's folder, only what's in it can be listed.

### Houses with no permits
A house is also found in a house that isn't in the register, as in `Oak Street/16/14/`. So is any
permit's or address's folder, if a registered address's folder stands beside that 16. A document
there isn't, unless it's from another street than the street's folder that it's in. The outer folder
has to be named with an address, or with just a house number beneath a street. These are taken for
ways of grouping houses, so what's dropped in one on its own street isn't noticed:
- any other name, such as `Archive`, `Even` or `16 Smith`, or a number with a leading zero or more
  than five digits
- a year, a month in a year, or a range or a hundred that includes the house, unless a registered house
  with such a number stands beside it
- a folder with three or more houses in it, and none beside it.

### Permits that the register omits
A folder is taken for an unregistered permit's if its name gives no registered permit, but starts with
a number shaped like one: the same letters, and as many digits in each group. A registered permit's
folder is listed at any depth inside it, unless its row marks that number as related. That's a guess:
- Nothing is noticed in a folder whose number has no letters, comes after other words, or has its
  zeros dropped or its groups run together, as in `Old BP-2021-0040`, `BP-2021-40` or `BP20210040`.
- Nor is it in a folder with three or more permits' folders directly in it, registered or not, or in
  a range. That's `BP-100 to 199`, or `BP-100 - 199` if it's the whole name and the second number is
  larger, has as many digits and isn't a year.
- A shelf that looks like a permit, as `BP-2021` does where BP-1234 is registered, is taken for one
  if it has fewer than three directly in it. All the permits below it are then listed.
- A house, a street or a year that was dragged there is listed once. But a folder such as `Closed`, or
  `14 Oak St` or `2021` with just one permit, may be a subfolder, so its permits are listed instead.
- A document there is left alone, unless an address or a street around it disagrees. The unregistered
  permit's own folder is never listed on account of its number.
- Its number may only be mistyped, so it may be known by its contents for a registered permit's that has
  no folder. That permit's relatives then aren't listed in it.

### Side folders
A permit's folder that strays outside every address's and street's folder isn't sent to one such as
`Complaints/14 Oak St/`, unless that, or another address's or street's beside it, has a permit's
folder somewhere inside. An unregistered permit's counts, and a link doesn't. The limits:
- One permit's folder among the complaints makes homes of all the addresses there.
- A permit that strays inside an address's or a street's folder may still be sent to a side folder.
  So may one that a broken link expects there, and so may a document.
- New folders for addresses are passed over until one of them has a permit.

### A permit's own year
A permit's folder that strays under another year goes back under its own: to its address's folder
there, or else its street's, or else the year's itself. For that, the two years' folders have to stand
side by side, and at least two, and nine in ten, of the other registered permits' folders under the
year where it lies have to have that year in their numbers. A broken link that expects it comes first,
and so does another folder of the same permit. The same goes for a document that's listed for a permit
with no folder.

If either already lies under its own year, it isn't sent to an address's or a street's folder in another,
however few permits there are. Its home is then chosen within its own year in the same way, or outside
other years if that year's folder is another street's or house's. The limits:
- Other strays count among those permits, so in a small year, a second one can turn the rule off. The
  permit may then be sent to that year's folder for its street.
- If its year is divided by months or by ranges of numbers, the home is still the year's folder.
- With no folder for its address or street, what's under its own year still goes beside the nearest
  number in its series, even one that's filed in another year.
- A document that's listed for an address has no year, and nor has a subfolder such as `Plans`.
- The rule finds no strays itself. A permit that lands on its own street in another year isn't listed.

### Related permits
Marks are read from one column, headed `related`, `Related To`, `Related Permit`, `Related Permit No.`
or `Related Permit Number`, or a plural of the last three. Any unread column gets a warning if one of
its cells is just other rows' permit numbers. So there's none for `see BP-41`, or for numbers that
aren't registered, and a column of fees may get one if permit numbers are digits alone.

### Copies and punctuation
Digits in parentheses at a name's end, before any extension, don't lengthen one registered number into
another, unless the register writes the longer one with those parentheses. So `BP-41 (1).pdf` is
BP-41's, even if a clerk meant BP-41-1. It's BP-41-1's if BP-41 isn't registered, and so are
`BP-41 (1) plans.pdf` and `BP-41 (1) (2).pdf` even if it is.

Spaces and punctuation otherwise don't count. N Ash St and Nash St are one street, and
`100 Main St north elevation.pdf` is 100 Main St N's. `12 & 14 Oak St.pdf` is only 14's.

### Dates
A date in a name is skipped. Three numbers are one only if they're separated alike, and are a year, a
month (1 to 12) and a day (1 to 31), or a month and a day in either order and then a year. Any month may
have 31 days. So `2021-42-14-Oak-St` and `2021-11 12 Oak St` name permits, but **`2021-11-12-Oak-St` is a
date,** even if 2021-11 is registered, and that name won't show that the folder is buried.

### Towns
A town after a comma is ignored. So is one with no comma, if a US state and a ZIP code follow it, as in
`14 Oak Street Springfield IL 62701`. **The street is then taken to end at its last street type (Street,
Rd, Court and so on) or number,** with any direction, single letter, Extension, Bypass, Business, Spur
or Loop after that. After a Street, Avenue, Road, Drive, Lane or Boulevard, a St begins the town.

That's a guess, and a comma before the town always settles it. A warning gives the line if:
- the rule finds no end or leaves no town, as in `14 Broadway Salem` or `14 Oak St Federal Way`. The town
  then counts as part of the street, so names without it won't match that address.
- the street's last word may be the town's. `14 Oak St West Haven` is read as Oak St West, unless
  another row has an Oak St West in West Haven or in another town. `14 Oak Court St Louis` is read as
  Oak Court St.
- one street's towns end alike but differ, as in `Old Court Mews Salem` and `Old Court Salem`. The
  words that differ are kept with the street, so that the two stay apart.

Three cases get no warning. Without a state and a ZIP code, the town stays part of the street. A town
with a street type or an initial in it, such as Circle Pines or N Haven, loses those words to the
street. And an ending that the rule doesn't know, such as Mews, is dropped with the town if no other
row has Old Court in that town. If an address has a state and a ZIP code but no town, such an ending is
taken for the town.
