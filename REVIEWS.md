# Reviews
Bugs 1, 4, 5 and 8 have been fixed since, within README.md's limits, and so has 3 apart from its range. An
old spreadsheet or an unreadable folder no longer gets a permit's document moved loose.

## 2027-01-08, of b2bd237
Seven bugs, all seen on the built program. None loses a file, but 1 to 4 misfile papers if clerks
accept the list, and the next survey is then clean.

I tried about 90 small offices: odd and non-UTF-8 names, links, copies of the tree, keeps, corrected
homes, a spreadsheet cut short and one piped back in. I also ran whole rounds on 12,000 random offices,
15 kills during `--move`, and two and three runs at once. Nothing panicked, nothing was lost, and each
"Moved" line gave the true folder. A million files took 4 s. I didn't try a network disk, a second disk,
a failing disk or denied permissions.

Unless a case gives its own, the register is:

    permit,address
    BP-2021-0041,12 Oak Street
    BP-2021-0042,14 Oak Street
    BP-2021-0043,12 Elm Road
    BP-2021-0044,9 Mill Lane
    BP-2022-0001,3 Ash Way
    BP-2022-0002,5 Ash Way
    BP-2022-0008,3 Elm Road
    BP-2022-0009,1 Elm Road

### Bugs, worst first
**1. A year or an inbox is taken for one permit's folder, and what's rightly in it is listed.**

    2021/BP-2021-0041/fee.pdf
    2021/BP-2021-0043/fee.pdf
    2021/BP-2021-0042 a.pdf
    2021/BP-2021-0042 b.pdf
    2021/BP-2021-0042 c.pdf

- Right: no strays. Both folders are in their own year, and loose papers of a permit with no folder
  aren't strays. NOTES.md's rule for "Smith garage" fits by its letter, but no owner means it of a year.
- Did: lists both permits' folders with high confidence, as "filed under BP-2021-0042", with the home
  `./` and a matching gap. `--move` takes them out of the year, and exits with 0. With 20 permits and 21
  loose pages, it lists all 20.
- Likewise, with two papers of BP-2021-0042 and one of BP-2021-0044 in `Inbox/`, and no folder for
  either, the third is listed as "filed under BP-2021-0042". NOTES.md says "an inbox is left alone". A
  misfiled `BP-2021-0042 letter.pdf` is then moved into `Inbox/`, and gets no folder.

**2. A document is sent into an unrelated permit, although its address's permit has a folder.**

    BP-2021-0041/14 Oak St objections/a.pdf
    BP-2021-0042/x.pdf
    BP-2021-0043/14 Oak St plan.pdf

- Right: the plan's home is `BP-2021-0042/`, the only permit at 14 Oak Street. The same list sends the
  objections there.
- Did: gives `BP-2021-0041/14 Oak St objections/`. If clerks keep the neighbor's objections and move the
  plan, it ends up in BP-2021-0041, and the run says "No likely strays" and exits with 0.

**3. A permit's new folder is made in the wrong year, or the wrong range.**

    2021/Oak Street/BP-2021-0041/BP-2022-0009 letter.pdf
    2021/Oak Street/BP-2021-0042/x
    2021/Elm Road/BP-2021-0043/x
    2022/Elm Road/BP-2022-0008/x

- Right: `2022/Elm Road/`. The gap says "this is where one would go", and that's where the program
  sends a folder `BP-2022-0009/` that lies in the letter's place.
- Did: gives `2021/Elm Road/`. `--move` makes `2021/Elm Road/BP-2022-0009/`, and exits with 0.
- With `2021/BP-2021-0041/BP-2022-0001 letter.pdf`, `2021/BP-2021-0042/x` and an empty `2022/`, it
  makes `2021/BP-2022-0001/`, and the same run lists that folder as a stray whose home is `2022/`.
- With BP-100 to BP-299 registered, and folders for BP-150 and BP-199 in `BP-100 to 199/` and for BP-205
  and BP-206 in `BP-200 to 299/`, `BP-205/BP-201 letter.pdf` goes to `BP-100 to 199/BP-201/`. The run
  exits with 0. That's "beside the nearest number", as NOTES.md has it, but outside the shelf's range.

**4. A permit that's buried within its own year is sent to another year.**

    2021/Elm Road/BP-2021-0043/x
    2022/Ash Way/BP-2022-0001/BP-2022-0009/x
    2022/Ash Way/BP-2022-0002/x

- Right: a home under `2022/`, since every permit here is under its own year. README.md promises that
  only for one that strayed into another year, but no owner wants a move to put it there.
- Did: gives `2021/Elm Road/`, with high confidence and "its folder is missing there". After `--move`,
  the survey is clean.

**5. A buried permit is missed if its number and the next look like a date, even an impossible one.**
The register has `2021-41,12 Oak Street` and `2021-42,14 Oak Street`.

    2021-41/2021-42-14 Oak St/x.pdf
    2021-41/2021-42-01 plan.pdf

- Right: both are listed (rule 6). Dates are skipped, but there's no month or day 42.
- Did: "No likely strays", and exits with 0. So it does for `2021_41_12_Oak_St/2021_42_14_Oak_St/`.
  `2021-42 14 Oak St/` and `2021-42-001 plan.pdf` are found.

**6. `12½ Oak St` is read as 2 Oak Street.** The register has `BP-1,12 1/2 Oak Street` and
`BP-2,2 Oak Street`, and the tree has `12½ Oak St/BP-1/x` and `2 Oak St/BP-2/x`.
- Right: no strays. 12 1/2 is a house of its own in NOTES.md, and a folder's name can't have a slash.
- Did: lists `BP-1/` with high confidence, as "filed under 2 Oak Street", with the home `./`.

**7. Two runs at once report that a healthy disk failed.** Start two `--move` runs together, with one
spreadsheet that moves 600 waiting documents.
- Right: no warning of a disk failure, since there was none.
- Did: in each of four tries, over 560 warnings that "the disk failed after moving …, so a power cut may
  bring its old name back", and over 1,160 "Moved" lines between them. Every file ended up in its place.

### For the owner to decide
README.md or NOTES.md allows each of these, but each could hurt. I saw them all.
- **Two misfiled letters get a permit's own subfolder listed.** `2021/BP-2021-0041/Correspondence/` has
  20 letters with no clues, and two that name BP-2021-0042, which has no folder. It's listed whole, with
  high confidence. `--move` leaves all 22 in `2021/Correspondence/`, and the survey is clean. A notice to
  a neighbor and the reply get it listed too.
- **A permit's new folder may be made in a side folder.** Beside `Roadworks/Oak Street/paving.pdf`, a
  waiting letter went to `Roadworks/Oak Street/BP-2021-0042/`. Beside `Complaints/14 Oak St/`, it went in
  with the complaints. Both surveys were then clean. One permit's folder among the complaints draws
  whole permits there too.
- **Some buried permits leave the survey clean:** an unregistered permit in a registered one; a
  registered one in `Old BP-2021-0040/`, in `BP-2021-39/`, or in an unregistered permit with two others in
  it; a house in `16 Smith/`; a permit on its own street in another year; and all of `BP-200 to 299/` in
  `BP-100 to 199/`. README.md doesn't warn of that last one.
- **A keep may hide a whole permit.** A kept `BP-2021-0041/14 Oak St notices/` hides BP-2021-0042's
  folder in it, or that of any permit with no address. A kept year hides any permit dropped in it.
- **A document may still be moved loose.** One that's listed for an address then drops off the list. One
  that's moved by an old spreadsheet, after its folder was made, is listed again with low confidence.
- **A permit may get a second folder.** One is made beside `Smith garage/` if just one paper there names
  the permit, and beside a link `BP-2021-0042 Smith` to its real folder. A new `105/` isn't recognized.
- **A backup in the tree becomes the home.** A buried BP-2021-0043 was moved to
  `Backup/2021/BP-2021-0043/BP-2021-0043/`, and the survey was clean, with the permit missing from 2021.
- **Rightly filed permits are listed with high confidence** in Oak Street's folder if the register says
  `12 Oak St Rear` or `16 Oak St Salem`, and under a shelf `BP-2021/Jan/` where BP-1234 is registered.
- **A move breaks a relative link** inside the moved folder, with no warning.

One survey was slow, on an office too contrived to count. It took 62 s for 50,000 addresses' folders
side by side, each with a permit, of which 5,000 had unregistered house numbers that end in 00.

## 2027-01-08, a second review, of d366e9e
Ten more bugs, numbered on from the first review's, and all seen on the built program. None loses a
file. In 12 and 13 a buried permit leaves the survey clean. The rest misfile papers if clerks accept the
list, and the next survey is then clean.

I looked where the first review didn't, in about 160 small offices: the register's format and addresses,
related permits, permit numbers of other forms, ranges, subfolders as homes, and a tree that changes
during the walk. I also had strace fail system calls during `--move`, as a failing, full, read-only,
second or network disk would, or denied access. No file was lost, and a folder that stayed unreadable
was reported. I used no real disk of those kinds. A register of 500,000 rows, 10,000 permits at one
address, 20,000 relatives of one permit, 40,000 broken links and 3,000 levels each took under 3 s.

The register is the first review's, unless a case gives its own.

### Bugs, worst first
**8. One related permit breaks up a year that was dragged whole.** The register has BP-2021-0041 and
BP-2022-0001 to BP-2022-0200, and marks only BP-2022-0001 as related to BP-2021-0041.

    2021/BP-2021-0041/2022/BP-2022-0001/x
    ...
    2021/BP-2021-0041/2022/BP-2022-0200/x

- Right: `2022/` is listed once, with the home `./` (SPEC.md, rule 2), as it is without the mark.
- Did: lists 199 permits with high confidence, each with the home `2021/`. `--move` puts them all in the
  wrong year, and exits with 0.
- With no mark, `Permits 2022/` is broken up in the same way when it's dragged into
  `Permits 2021/BP-2021-0041/`, if there's a `Permits 2021/BP-2021-0042/Permits/x`.

**9. A range's shelf is taken for its first permit's folder.** BP-100 to BP-299 are registered.

    BP-100 to 199/Closed/BP-150/x
    BP-100 to 199/Closed/BP-151/x
    BP-100 to 199/Open/BP-152/x

- Right: no strays. NOTES.md says that it's a shelf "if it holds the folder of a permit in that range".
- Did: lists `Closed/` and `BP-152/` with high confidence, as "filed under BP-100". `--move` empties the
  shelf into `./`. So it does with three permits directly in `Building Permits BP-100 to 199/`.

**10. A document is sent into an unregistered permit whose folder's name has the same address.**

    2020/BP-2020-0007 14 Oak St/x
    2021/BP-2021-0041 12 Oak St/BP-2021-0042 letter.pdf

- Right: the home `2021/`, and a new folder, as happens if BP-2020-0007 is registered. Sharing an address
  doesn't relate permits, and nothing in that folder says BP-2021-0042, so it isn't the ticket's limit.
- Did: gives `2020/BP-2020-0007 14 Oak St/`, and `--move` puts the letter there. It sends a
  `14 Oak St letter.pdf` there too, even when `2021/BP-2021-0042 14 Oak St/` exists.

**11. An ordinal, a date or a house number lengthens one permit's number into another's.** The register
has `BP-41,1 Mill Lane` and `BP-41-1,1 Mill Lane`.

    BP-41/BP-41 1st inspection.pdf
    BP-41/BP-41 01-03-2021 letter.pdf
    BP-41-1/x

- Right: no strays (rule 3). README.md says that spaces don't count, but "1st" isn't the number's end,
  and NOTES.md says that dates are skipped.
- Did: sends both to `BP-41-1/`. It also takes `BP-41 1 Mill Lane/` for BP-41-1's folder, so `--move`
  takes `BP-41 plan.pdf` out of it, and makes a second folder for BP-41.

**12. A buried permit of digits alone is missed if "1st", "3rd", "court" or "way" comes soon after.** The
register has `10041,12 Oak Street` and `10042,14 Oak Street`.

    10041/10042 1st floor remodel/x

- Right: it's listed (rule 6), as `10042 2nd floor remodel/` is. NOTES.md excepts a number just before a
  street's name, and there's none here.
- Did: lists nothing, and exits with 0. So it does for `10042 3rd floor remodel/`, `10042 tennis court/`
  and `Permit 10042 right of way/`, and for `2021-3041/2021-3042 1st floor remodel/` with those numbers.

**13. A folder that's renamed during the survey is skipped, with no warning.** The tree has 100,000
files in 20,000 folders under `2020/`, and `2021/BP-2021-0041/BP-2021-0042/x`. Start a survey, and 50 ms
later rename `2021` to `2021 closed`.
- Right: it lists the buried permit, or says that `2021/` couldn't be read and exits with 3 (rule 7).
- Did: "No likely strays", and exits with 0, in five tries of five. The next survey finds it.

**14. A permit in the wrong year is sent to `Budget 2022/`, and not to `Permits 2022/`.**

    Budget 2022/x
    Permits 2021/BP-2021-0041/BP-2022-0008/x
    Permits 2021/BP-2021-0042/x
    Permits 2021/BP-2022-0001/x
    Permits 2022/BP-2022-0002/x

- Right: both strays go to `Permits 2022/`. NOTES.md says that a permit's own year is "named like the
  year where it lies, or else one that holds permits", and the budget's folder is neither.
- Did: sends BP-2022-0008 there, but BP-2022-0001 to `Budget 2022/`, with "its folder is missing there".
  So it does with three of 2022's permits among fifteen of 2021's.

**15. A document is sent to the wrong subfolder, on the strength of a gap that's in another.**

    BP-2021-0041/BP-2021-0042 plan 2.pdf
    BP-2021-0042/Obsolete/BP-2021-0042 plan.pdf
    BP-2021-0042/Plans/BP-2021-0042 plan 1.pdf
    BP-2021-0042/Plans/BP-2021-0042 plan 3.pdf

- Right: `BP-2021-0042/Plans/`, where the series is. SPEC.md asks "whether that home has a matching gap".
- Did: gives `BP-2021-0042/Obsolete/`, with high confidence and "the series there skips number 2".

**16. `2nd Floor` is read as a house and a street.** The register has `BP-1,"2nd Floor, 12 Oak Street"`
and `BP-2,3 Ash Way`, and the tree has `Oak Street/BP-1/x` and `Ash Way/BP-2/2nd floor plan.pdf`.
- Right: no strays, as with `Floor 2, 12 Oak Street`. The plan's name has no street (rule 5).
- Did: sends the plan to BP-1, since "its name says 2nd Floor, 12 Oak Street". The register gets no
  warning. If another permit is on Oak Street, `Oak Street/BP-1/` is listed with high confidence.

**17. A street is sent into its namesake in another year, if the two are spelled differently.**

    2021/Oak Street/BP-2021-0041/x
    2021/Oak Street/Elm Road/BP-2021-0043/x
    2022/Elm Rd/BP-2022-0008/x

- Right: `2021/`, as with `2022/Elm Road/`. NOTES.md says that a street "isn't sent into its namesake on
  another shelf", and that case and abbreviations don't count.
- Did: gives `2022/Elm Rd/`, and `--move` makes `2022/Elm Rd/Elm Road/`. `2022/elm road/` draws it too.

### For the owner to decide
README.md and NOTES.md allow each of these, or don't rule it out, but each could hurt. I saw them all.
- **The wrong column may be read, with no warning.** An applicant's `Address` wins over `Site Address`,
  and a permit was moved to the applicant's street. With the headings `Number,Permit ID,Address`, the
  rows' counters are the permits, and the survey exits with 0 and "0 matched to the register".
- **A house's number can capture a year or a range.** If 2021 Oak Street is registered, the permits in
  `Oak Street/2021/` are listed with high confidence. So are those in `1 to 99 Oak St/`,
  `Oak St 100-199/` and `Oak Street (2)/`, if 99, 100 or 2 is.
- **One subfolder undoes "Smith garage".** With `BP-2021-0041 plans/` in it, or `Complaints/12 Oak St/`
  elsewhere, it's no longer BP-2021-0041's. A permit that's buried in it is then missed, and its own
  papers are listed as loose.
- **A mention draws a whole permit.** A buried `BP-2021-0042/` was moved into
  `BP-2021-0041 (see BP-2021-0042)/`, though the two aren't related, and the survey was clean.
- **A permit may be moved into its own namesake.** If a clerk has made a new, empty `2021/BP-2021-0042/`,
  or the stray is a copy, the result is `2021/BP-2021-0042/BP-2021-0042/`, with no word of a taken name.
- **Homes ignore the kind of permit, and relatives.** A buried EL-2 went to `Building/Oak St/`, though
  `Electrical/Oak St/` held EL-3. `EL-7 wiring 2.pdf` got a new folder, though pages 1 and 3 were in its
  relative's. And 2022's `March/`, dragged into a permit of 2021, went to `2021/`.
- **One unreadable folder outside the permits' turns new folders off.** With access to `Personnel/`
  denied, the ticket's letter was moved loose into `2021/`, and dropped off the list. That's NOTES.md's
  first open question, and an office with such a folder would meet it on every run.
- **On a disk like NFS, a row that's left may have both names,** with no kill, if the share lets clerks
  add files but not remove them. The line says only "Left …: access is denied".
