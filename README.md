# strays

Finds misfiled permit documents and accidentally dragged folders, by comparing what their names say
with where they sit. Clerks get a ranked list, with each stray's probable home and whether that home
has a matching gap. It reads only names, and moves only what clerks have marked, under `--move`.

## Running it
Build it with `stet release -o out/strays`, and run
`out/strays [--csv] [--decisions FILE] [--move] REGISTER FOLDER`.

REGISTER is a CSV file in UTF-8 with the columns `permit`, `address` and, optionally, `related`,
which lists permit numbers with semicolons between them. FOLDER is the top of the office's tree.
`--csv` prints the list for a spreadsheet. To try it:

    cat > /tmp/register.csv <<END
    permit,address,related
    BP-2021-0041,12 Oak Street,
    BP-2021-0042,14 Oak Street,
    EL-2021-0007,12 Oak Street,BP-2021-0041
    END
    mkdir -p /tmp/office/2021/BP-2021-0041/EL-2021-0007 /tmp/office/2021/BP-2021-0041/BP-2021-0042
    touch "/tmp/office/2021/BP-2021-0041/BP-2021-0042/14 Oak St plan.pdf"
    out/strays /tmp/register.csv /tmp/office

That prints:

    1 likely stray among 1 file in 4 folders (3 matched to the register).

    1. 2021/BP-2021-0041/BP-2021-0042/
       What: a folder with 1 file, high confidence
       Why:  its name says BP-2021-0042 (14 Oak Street), but it's filed under BP-2021-0041 (12 Oak Street)
       Home: 2021/
       Gap:  yes, its folder is missing there

It exits with 0 if there are no strays, 1 if there are, 2 if it couldn't start, and 3 if part of the
tree couldn't be read, output couldn't be written or a stray that was to move was left. A million files
take about 5 seconds and 500 MB, on a local disk whose names are already cached. `--move` surveys
twice, and each move takes a few milliseconds.

## Keeping strays, and moving them back
One round, in the office above, with a notice that's rightly filed under the neighbor's permit:

    touch "/tmp/office/2021/BP-2021-0041/Notice to 14 Oak St.pdf"
    out/strays --csv /tmp/register.csv /tmp/office > /tmp/january.csv

Clerks open that spreadsheet, write `keep` or `move` in its last column, and correct `home` if it's
wrong. They may leave a row undecided. Only these three columns are read:

    stray,home,decision
    2021/BP-2021-0041/BP-2021-0042/,2021/,move
    2021/BP-2021-0041/Notice to 14 Oak St.pdf,2021/BP-2021-0041/BP-2021-0042/,keep

Once it's saved as "CSV UTF-8", this makes the moves and surveys again:

    out/strays --decisions /tmp/january.csv --move /tmp/register.csv /tmp/office

That prints:

    Moved 2021/BP-2021-0041/BP-2021-0042/ to 2021/

    No likely strays among 2 files in 4 folders (3 matched to the register).
    Kept as decided: 1.

The next round's spreadsheet has any new strays, and then the kept ones, with `keep` filled in. Give it
a new name, or the shell will empty the old one before it's read:

    out/strays --decisions /tmp/january.csv --csv /tmp/register.csv /tmp/office > /tmp/february.csv

A keep holds for that exact path, so it lapses if the stray or a folder above it is renamed or moved.
Keeping a folder also excuses what in it caused its listing, or agrees with that. Any other stray in it
is then listed. A folder that's listed for the permits that it holds, as a year is, excuses them all,
even one that's dropped beside them later.

Rows are moved in the file's order, and their paths mean the tree as it was before the first. Nothing
is copied or merged, and a folder is made only as described under New folders. A row that can't be
moved prints "Left", with the first reason that applies, and the others go on:
1. it isn't on the list
2. its home isn't a folder in the tree, also if it's empty or absolute, or goes through `..` or a link
3. its home is inside it
4. that name is taken there
5. a permit would be buried there
6. the system's own reason, such as no permission or another disk.

A run that's killed may not have printed its last move. If it's run again, the rows that were done
say that they aren't on the list, and a row whose home has moved needs the new path. Links aren't
rewritten, so a move may break one. Nothing is locked, so if someone drags the home away at the very
instant of a move, the stray follows it.

Neither spreadsheet can be named through a link that's in the tree and leads out of it, even without
`--move`. The run exits with 2, so give the file's own path.

### New folders
A document may be listed with the gap "there's no folder for it yet, and this is where one would go". If
its "Why" names a permit, `--move` makes that permit's folder in the row's home, even one that a clerk
corrected, and moves the document into it. Later rows with the same permit and home go there too:

    Moved 2021/BP-2021-0041/bp_2021_42 letter.pdf to 2021/BP-2021-0042/ (a new folder)
    Moved 2021/BP-2021-0041/BP-2021-0042 plan.pdf to 2021/BP-2021-0042/

The folder is also made if the gap would be that one, but is unknown because something such as
`Personnel/` couldn't be read. It's named with the number in the register, with a hyphen for any slash,
and without any `.` or `~` at the start.

Whatever its gap, a document that's listed for a permit goes into a folder of that name if its row's home
holds one, unless the home is that permit's own folder or is inside it. So the same spreadsheet can be
used again the next day, or after a kill.

The same reasons leave a row: the name is taken if a file or a link in the home has a new folder's, or
something in the folder has the document's, and no folder is made where it would be buried. A row that's
left makes no folder. An empty one may stay if the run is killed, if the move itself then fails, or if a
failing disk can neither save it nor remove it again. The limits:
- Every other stray goes straight into its row's home. So does a document that's listed for an address,
  or one with another gap whose home has no such folder. It may then lie loose and unlisted. One that
  lands beside a folder that's been renamed, as to `BP-2021-0042 Smith`, is listed again.
- If the permit's folder is in the part that couldn't be read, it gets a second one.
- The survey may not know the new folder for the permit's if the number is digits alone, such as 104.

### Network disks
On a local disk, a move is one rename that refuses to replace anything. Some disks, such as NFS, have
no such rename. There it's best to move while nobody is filing, because:
- A document gets a hard link in its home, and then loses its old name. A kill in between leaves both
  names, and a version that's saved over the old name in between is lost.
- A folder is renamed just after a look at its new name. It may replace an empty folder that's made in
  that instant, but never one with anything in it.
- If the disk has no hard links either, a document is renamed in that way too, and **could replace one
  that's filed under its name in that instant.** The program can't tell that a disk is of this kind.

A share may also be slow to show other computers' changes, and if the connection drops, a stray that's
said to be left may have moved. The next survey shows where it is. Nothing is moved between two shares.

## What it finds
The office may file by permit number, year, address or street, or by a mix of them. A stray is:
- a document or a folder whose name disagrees with the folder that it's in
- a folder such as `Photos` or `2021` whose name says nothing, but whose contents disagree
- a permit or a whole year among another year's permits
- a document or a subfolder that lies loose beside the permits' folders.

A home has a matching gap if the permit's folder is missing, a broken link still points there, a
numbered series skips the stray's number, it lacks what at least half of the other permits have, or
it's empty. NOTES.md has the finer rules.

### Folders at the wrong level
Some slips look just like a mixed way of filing. A house that was dragged out of its street to the top
is left alone, as is a year with months in it that lies directly in another year. A year that was
dragged into another street is listed permit by permit.

### Dragged years
A folder with a year in its name, such as `2022` or `Permits 2022`, is listed once when it's dragged into
a permit's or an address's folder. It may hold relatives of the outer permit, so long as at least two, and
most, of its registered permits are unrelated. The relatives then move with it. What's in it is listed
piece by piece if:
- it holds something of the outer permit or address, a paper of a relative that has no folder in it, or
  something that a link keeps there
- its permits are all in one subfolder, or at least half of its entries have no registered permit's or
  address's folder
- it's named like `Photos 2022` where a permit has a `Photos 2021`, and no shelf of permits is named so.

### Folders known by their contents
A folder such as `Smith garage` is taken for a permit's, or an address's, if most of its clues say so
and no other folder is named for that one. Names can't always tell it from a shelf or an inbox. So
that's never done if its whole name is a year, `Inbox`, `Incoming` or `Scans`, in any case, or if three
or more folders of unrelated permits, registered or not, are directly in it. The limits:
- `To file`, `Permits 2021` or `Inbox/Monday` may still be taken for the permit whose papers wait there,
  if it has fewer than three such folders. Those named only for addresses don't count. What else is in
  it is then listed, and it becomes the home of that permit's papers.
- A year or an inbox counts toward the folder around it. So `Permits/` is taken for one permit's if it
  holds just `2021/` and `Inbox/`, and that permit's waiting papers are most of each.
- A permit's real folder isn't known if it's called `Scans`, or once three strangers have been dropped
  in it. They then aren't listed.

### Folders named by house number
Beneath a street's folder, a folder called `14` is known for 14 Oak Street's if it's directly in Oak
Street's folder, or if more than half of the permits' folders directly in it are registered there. So
it's found when it's dragged into another house, street or permit. The limits:
- A numbered folder with nothing in it to give its street is left alone.
- If it lands directly in a street that has a registered 14 of its own, it's taken for that house, and
  only what's in it is listed.
- If it lands outside every street's folder, only what's in it can be listed.

### Houses with no permits
A house is also found in a house that isn't in the register, as in `Oak Street/16/14/`. So is any
permit's or address's folder, if a registered address's folder stands beside that 16. A document
there isn't, unless it's from another street than the street's folder that it's in. The outer folder
has to be named with an address, or with just a house number beneath a street. These are taken for
ways of grouping houses, so what's dropped in one on its own street isn't noticed:
- any other name, such as `Archive`, `Even` or `16 Smith`, or a number with a leading zero or more
  than five digits
- a year, a month in a year, or a range or a hundred that includes the house, unless a registered house
  with such a number stands beside it
- a folder with three or more houses in it, and none beside it.

### Permits that the register omits
A folder is taken for an unregistered permit's if its name gives no registered permit, but starts with
a number shaped like one: the same letters, and as many digits in each group. A registered permit's
folder is listed at any depth inside it, unless its row marks that number as related. That's a guess:
- Nothing is noticed in a folder whose number has no letters, comes after other words, or has its
  zeros dropped or its groups run together, as in `Old BP-2021-0040`, `BP-2021-40` or `BP20210040`.
- Nor is it in a folder with three or more permits' folders directly in it, registered or not, or in
  a range. That's `BP-100 to 199`, or `BP-100 - 199` if it's the whole name and the second number is
  larger, has as many digits and isn't a year.
- A shelf that looks like a permit, as `BP-2021` does where BP-1234 is registered, is taken for one
  if it has fewer than three directly in it. All the permits below it are then listed.
- A house, a street or a year that was dragged there is listed once. But a folder such as `Closed`, or
  `14 Oak St` or `2021` with just one permit, may be a subfolder, so its permits are listed instead.
- A document there is left alone, unless an address or a street around it disagrees. The unregistered
  permit's own folder is never listed on account of its number.
- Its number may only be mistyped, so it may be known by its contents for a registered permit's that has
  no folder. That permit's relatives then aren't listed in it.

### Side folders
A permit's folder that strays outside every address's and street's folder isn't sent to one such as
`Complaints/14 Oak St/`, unless that, or another address's or street's beside it, has a permit's
folder somewhere inside. An unregistered permit's counts, and a link doesn't. The limits:
- One permit's folder among the complaints makes homes of all the addresses there.
- A permit that strays inside an address's or a street's folder may still be sent to a side folder.
  So may one that a broken link expects there, and so may a document.
- New folders for addresses are passed over until one of them has a permit.

### A permit's own year
A permit's folder that strays under another year goes back under its own: to its address's folder
there, or else its street's, or else the year's itself. For that, the two years' folders have to stand
side by side, and at least two, and nine in ten, of the other registered permits' folders under the
year where it lies have to have that year in their numbers. A broken link that expects it comes first,
and so does another folder of the same permit. The same goes for a document that's listed for a permit
with no folder.

If either already lies under its own year, it isn't sent to an address's or a street's folder in another,
however few permits there are. Its home is then chosen within its own year in the same way, or outside
other years if that year's folder is another street's or house's. The limits:
- Other strays count among those permits, so in a small year, a second one can turn the rule off. The
  permit may then be sent to that year's folder for its street.
- If its year is divided by months or by ranges of numbers, the home is still the year's folder.
- With no folder for its address or street, what's under its own year still goes beside the nearest
  number in its series, even one that's filed in another year.
- A document that's listed for an address has no year, and nor has a subfolder such as `Plans`.
- The rule finds no strays itself. A permit that lands on its own street in another year isn't listed.

### Related permits
Marks are read from one column, headed `related`, `Related To`, `Related Permit`, `Related Permit No.`
or `Related Permit Number`, or a plural of the last three. Any unread column gets a warning if one of
its cells is just other rows' permit numbers. So there's none for `see BP-41`, or for numbers that
aren't registered, and a column of fees may get one if permit numbers are digits alone.

### Copies and punctuation
Digits in parentheses at a name's end, before any extension, don't lengthen one registered number into
another, unless the register writes the longer one with those parentheses. So `BP-41 (1).pdf` is
BP-41's, even if a clerk meant BP-41-1. It's BP-41-1's if BP-41 isn't registered, and so are
`BP-41 (1) plans.pdf` and `BP-41 (1) (2).pdf` even if it is.

Spaces and punctuation otherwise don't count. N Ash St and Nash St are one street, and
`100 Main St north elevation.pdf` is 100 Main St N's. `12 & 14 Oak St.pdf` is only 14's.

### Dates
A date in a name is skipped. Three numbers are one only if they're separated alike, and are a year, a
month (1 to 12) and a day (1 to 31), or a month and a day in either order and then a year. Any month may
have 31 days. So `2021-42-14-Oak-St` and `2021-11 12 Oak St` name permits, but **`2021-11-12-Oak-St` is a
date,** even if 2021-11 is registered, and that name won't show that the folder is buried.

### Towns
A town after a comma is ignored. So is one with no comma, if a US state and a ZIP code follow it, as in
`14 Oak Street Springfield IL 62701`. **The street is then taken to end at its last street type (Street,
Rd, Court and so on) or number,** with any direction, single letter, Extension, Bypass, Business, Spur
or Loop after that. After a Street, Avenue, Road, Drive, Lane or Boulevard, a St begins the town.

That's a guess, and a comma before the town always settles it. A warning gives the line if:
- the rule finds no end or leaves no town, as in `14 Broadway Salem` or `14 Oak St Federal Way`. The town
  then counts as part of the street, so names without it won't match that address.
- the street's last word may be the town's. `14 Oak St West Haven` is read as Oak St West, unless
  another row has an Oak St West in West Haven or in another town. `14 Oak Court St Louis` is read as
  Oak Court St.
- one street's towns end alike but differ, as in `Old Court Mews Salem` and `Old Court Salem`. The
  words that differ are kept with the street, so that the two stay apart.

Three cases get no warning. Without a state and a ZIP code, the town stays part of the street. A town
with a street type or an initial in it, such as Circle Pines or N Haven, loses those words to the
street. And an ending that the rule doesn't know, such as Mews, is dropped with the town if no other
row has Old Court in that town. If an address has a state and a ZIP code but no town, such an ending is
taken for the town.

Nor do other unknown words in an address get one. `12 Oak St Rear` and `12 A Oak St` are each read as
a street of their own, so their permits are listed as strays in Oak Street's folder.

## What's proved, and what's tested
The numbers are those of the rules in NOTES.md. The main claims are on `survey.findings`,
`moves.carry_out` and in src/main.stet, and src/rules.stet defines their terms.

**The proofs about the list start from what each name and folder was taken for, and that's only tested.**
If a permit number is missed, or a year is taken for a permit's folder, they still hold and the list is
wrong. REVIEWS.md has such cases. Below, an *owner* is a folder that was taken for a registered permit's,
an address's or a street's.

Proved of what isn't listed:
- Nothing is listed twice, or inside something else that's listed (2).
- A subfolder whose name says nothing, in a permit's or an address's folder, is never listed on account
  of one folder in it (2). Nor is it listed if it holds something with just its owner's clues, outside
  any other owner's folder.
- No link is listed (4).
- Nothing is listed that names the nearest registered permit around it, or a relative of that permit
  (3). Nor is a permit's folder whose name or row was found to give the unregistered permit that it's in,
  unless both are in a registered permit's folder.

Proved to be found, which means listed, kept, or inside a folder that's listed or kept:
- A permit's folder in an unrelated permit's, unless the rule just above lets it stay (6). It doesn't
  matter what lies between them, or what addresses their names give. The inner permit has to be
  registered, but the outer one needn't be.
- A document whose only clue is a permit, where its owner's only clue is an unrelated one.
- A house's folder in a house with no permits, or in an owner that the register shows has nothing to do
  with it (8).
- A house that has brought one of its permits into an unrelated permit's folder. Its own permit's folder
  must have no other clue. The house must be a numbered one, or else be named by just its address and
  hold nothing of the outer permit.

Links and keeps limit those four:
- Nothing is proved of a stray that has a link to it from its own permit or address, or from something
  that the register ties to those. A link to a folder around it counts too, unless that's from a relative,
  an address or a street that the register puts with the outer permit anyway.
- A stray is kept only if it was found to be marked `keep`. Keeping a permit's folder, or a folder around
  it, never hides the first two kinds of stray in that permit (6). Nor does a plain subfolder that's kept
  for one permit's papers hide an unrelated permit's buried folder. What else a keep excuses is only
  tested.

Proved of homes:
- A home is a folder outside the stray. If it has an owner, the nearest one is the stray's permit, address
  or street, or is at the stray's address or on its street. What's only in the wrong year may instead
  keep the owner that it has. **A home may still be in another stray, a side folder or the wrong year.**
  That it's the right one, and not where the stray already lies, is only tested.
- What's listed as a permit's own folder has a home that's in no permit's folder, or where the nearest
  one is registered, and is its own or a relative's (10). That this one isn't buried itself, and that a
  house or a year isn't sent where its permits would be, is only tested.
- A house that's proved to be found has its home in its street's folder. For that, the street has to have
  a folder outside the permits' and none in the house, and the house has to have no other folder (8).

Proved of moves:
- Without `--move`, the program only reads from the disk (1). With it, it can only rename without
  replacing, make a folder, and remove that folder if it's empty and making it failed (1, 11). That
  Stet's calls for these replace nothing and follow no link is only tested, and has the limits under
  Network disks.
- A move is only tried for a stray that's listed and not kept, with the home from its `move` row (1),
  and only if the check for burying a permit passed.
- A folder is made only for such a stray, if it's a document that's listed for a permit (1), and only if
  the check for burying that folder passed. Either the survey found no folder for it, or the disk has just
  shown that one. Once it's made, only a failure of the move itself leaves the row.
- Such a document is moved into a folder with the name that was chosen for its permit's (13). It goes
  anywhere else only if its home was found to be in its permit's own folder, or if it wasn't waiting for a
  folder and the disk showed none of that name there.
- The folder that's passed on to a "Moved" line is the one that its rename led into, under the stray's
  own name. The disk either reported success, or then showed the file or folder there (12).
- No move follows a line that couldn't be printed. If a row is left, the exit code is neither 0 nor 1.

The rest of moving is only tested: reading the rows, finding the entries that they mean, spelling the
paths for the rename, the checks for burying, and that every row is tried and gets its line. So are a new
folder's name and place, that its permit really had none, and whether a home is in a permit's own folder.

Proved of the other parts:
- If the walk notes something that it couldn't read, the exit code is neither 0 nor 1 (7). A survey
  exits with 0 only if the list is empty, and with 1 only if it isn't.
- The list is in order of score. All of it is passed on to be worded, and wording a stray's reason can't
  panic.
- The owner and the permit that an entry is judged against are the nearest ones above it.
- Related marks go both ways.
- A name gives an address only if its words spell both the number and the street, or the folder that
  it's in is that street's. A numbered folder becomes a house only if a permit of that address has a
  folder directly in it, and a folder's contents point only to what a name in it gives (5). That a
  stray's home rests on no other clue is only tested.
- The words first guessed to be a town have no number, no street type but St, and no single letter at
  their start (9). **The rest of rule 9 is only tested,** and has the limits under Towns.

Only tested: reading the register and its marks, walking the tree and following its links, splitting
names into words and finding every clue in them, telling which folders are houses, ranges,
unregistered permits' or known by their contents, that a folder whose name says nothing, or that's in
an unregistered permit, is listed when it moved whole, that a named folder isn't listed in place of
what was dropped in it, that a permit is found in a house with no permits, that a link excuses what it
should, side folders, years, loose papers, the reasons to leave a stray, gaps, scores, warnings and the
printed text.

The tests drag a permit, a subfolder or a document into every other permit under ten filing schemes, a
house into every other street, house and permit, and a year into every other year's permits. They drag
permits, houses and years into unregistered permits too, and years with relatives in them. They try
rules 3, 6, 8 and 10 on random registers and trees, and rule 9 on random registers of one town. They
interrupt `--move` at each file operation, with a kill, a second run or a file of the same name, or by
removing a new folder's home, and try it on a failing disk. They also take the built program through a
whole round on 50,000 real files. Indexes and sums are checked at run time.
