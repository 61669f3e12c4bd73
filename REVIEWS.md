# Reviews

## 2027-01-08, of b2bd237
Seven bugs, all seen on the built program. None loses a file, but 1 to 4 misfile papers if clerks
accept the list, and the next survey is then clean.

I tried about 90 small offices: odd and non-UTF-8 names, links, copies of the tree, keeps, corrected
homes, a spreadsheet cut short and one piped back in. I also ran whole rounds on 12,000 random offices,
15 kills during `--move`, and two and three runs at once. Nothing panicked, nothing was lost, and each
"Moved" line gave the true folder. A million files took 4 s. I didn't try a network disk, a second disk,
a failing disk or denied permissions.

Unless a case gives its own, the register is:

    permit,address
    BP-2021-0041,12 Oak Street
    BP-2021-0042,14 Oak Street
    BP-2021-0043,12 Elm Road
    BP-2021-0044,9 Mill Lane
    BP-2022-0001,3 Ash Way
    BP-2022-0002,5 Ash Way
    BP-2022-0008,3 Elm Road
    BP-2022-0009,1 Elm Road

### Bugs, worst first
**1. A year or an inbox is taken for one permit's folder, and what's rightly in it is listed.**

    2021/BP-2021-0041/fee.pdf
    2021/BP-2021-0043/fee.pdf
    2021/BP-2021-0042 a.pdf
    2021/BP-2021-0042 b.pdf
    2021/BP-2021-0042 c.pdf

- Right: no strays. Both folders are in their own year, and loose papers of a permit with no folder
  aren't strays. NOTES.md's rule for "Smith garage" fits by its letter, but no owner means it of a year.
- Did: lists both permits' folders with high confidence, as "filed under BP-2021-0042", with the home
  `./` and a matching gap. `--move` takes them out of the year, and exits with 0. With 20 permits and 21
  loose pages, it lists all 20.
- Likewise, with two papers of BP-2021-0042 and one of BP-2021-0044 in `Inbox/`, and no folder for
  either, the third is listed as "filed under BP-2021-0042". NOTES.md says "an inbox is left alone". A
  misfiled `BP-2021-0042 letter.pdf` is then moved into `Inbox/`, and gets no folder.

**2. A document is sent into an unrelated permit, although its address's permit has a folder.**

    BP-2021-0041/14 Oak St objections/a.pdf
    BP-2021-0042/x.pdf
    BP-2021-0043/14 Oak St plan.pdf

- Right: the plan's home is `BP-2021-0042/`, the only permit at 14 Oak Street. The same list sends the
  objections there.
- Did: gives `BP-2021-0041/14 Oak St objections/`. If clerks keep the neighbor's objections and move the
  plan, it ends up in BP-2021-0041, and the run says "No likely strays" and exits with 0.

**3. A permit's new folder is made in the wrong year, or the wrong range.**

    2021/Oak Street/BP-2021-0041/BP-2022-0009 letter.pdf
    2021/Oak Street/BP-2021-0042/x
    2021/Elm Road/BP-2021-0043/x
    2022/Elm Road/BP-2022-0008/x

- Right: `2022/Elm Road/`. The gap says "this is where one would go", and that's where the program
  sends a folder `BP-2022-0009/` that lies in the letter's place.
- Did: gives `2021/Elm Road/`. `--move` makes `2021/Elm Road/BP-2022-0009/`, and exits with 0.
- With `2021/BP-2021-0041/BP-2022-0001 letter.pdf`, `2021/BP-2021-0042/x` and an empty `2022/`, it
  makes `2021/BP-2022-0001/`, and the same run lists that folder as a stray whose home is `2022/`.
- With BP-100 to BP-299 registered, and folders for BP-150 and BP-199 in `BP-100 to 199/` and for BP-205
  and BP-206 in `BP-200 to 299/`, `BP-205/BP-201 letter.pdf` goes to `BP-100 to 199/BP-201/`. The run
  exits with 0. That's "beside the nearest number", as NOTES.md has it, but outside the shelf's range.

**4. A permit that's buried within its own year is sent to another year.**

    2021/Elm Road/BP-2021-0043/x
    2022/Ash Way/BP-2022-0001/BP-2022-0009/x
    2022/Ash Way/BP-2022-0002/x

- Right: a home under `2022/`, since every permit here is under its own year. README.md promises that
  only for one that strayed into another year, but no owner wants a move to put it there.
- Did: gives `2021/Elm Road/`, with high confidence and "its folder is missing there". After `--move`,
  the survey is clean.

**5. A buried permit is missed if its number and the next look like a date, even an impossible one.**
The register has `2021-41,12 Oak Street` and `2021-42,14 Oak Street`.

    2021-41/2021-42-14 Oak St/x.pdf
    2021-41/2021-42-01 plan.pdf

- Right: both are listed (rule 6). Dates are skipped, but there's no month or day 42.
- Did: "No likely strays", and exits with 0. So it does for `2021_41_12_Oak_St/2021_42_14_Oak_St/`.
  `2021-42 14 Oak St/` and `2021-42-001 plan.pdf` are found.

**6. `12½ Oak St` is read as 2 Oak Street.** The register has `BP-1,12 1/2 Oak Street` and
`BP-2,2 Oak Street`, and the tree has `12½ Oak St/BP-1/x` and `2 Oak St/BP-2/x`.
- Right: no strays. 12 1/2 is a house of its own in NOTES.md, and a folder's name can't have a slash.
- Did: lists `BP-1/` with high confidence, as "filed under 2 Oak Street", with the home `./`.

**7. Two runs at once report that a healthy disk failed.** Start two `--move` runs together, with one
spreadsheet that moves 600 waiting documents.
- Right: no warning of a disk failure, since there was none.
- Did: in each of four tries, over 560 warnings that "the disk failed after moving …, so a power cut may
  bring its old name back", and over 1,160 "Moved" lines between them. Every file ended up in its place.

### For the owner to decide
README.md or NOTES.md allows each of these, but each could hurt. I saw them all.
- **Two misfiled letters get a permit's own subfolder listed.** `2021/BP-2021-0041/Correspondence/` has
  20 letters with no clues, and two that name BP-2021-0042, which has no folder. It's listed whole, with
  high confidence. `--move` leaves all 22 in `2021/Correspondence/`, and the survey is clean. A notice to
  a neighbor and the reply get it listed too.
- **A permit's new folder may be made in a side folder.** Beside `Roadworks/Oak Street/paving.pdf`, a
  waiting letter went to `Roadworks/Oak Street/BP-2021-0042/`. Beside `Complaints/14 Oak St/`, it went in
  with the complaints. Both surveys were then clean. One permit's folder among the complaints draws
  whole permits there too.
- **Some buried permits leave the survey clean:** an unregistered permit in a registered one; a
  registered one in `Old BP-2021-0040/`, in `BP-2021-39/`, or in an unregistered permit with two others in
  it; a house in `16 Smith/`; a permit on its own street in another year; and all of `BP-200 to 299/` in
  `BP-100 to 199/`. README.md doesn't warn of that last one.
- **A keep may hide a whole permit.** A kept `BP-2021-0041/14 Oak St notices/` hides BP-2021-0042's
  folder in it, or that of any permit with no address. A kept year hides any permit dropped in it.
- **A document may still be moved loose.** One that's listed for an address then drops off the list. One
  that's moved by an old spreadsheet, after its folder was made, is listed again with low confidence.
- **A permit may get a second folder.** One is made beside `Smith garage/` if just one paper there names
  the permit, and beside a link `BP-2021-0042 Smith` to its real folder. A new `105/` isn't recognized.
- **A backup in the tree becomes the home.** A buried BP-2021-0043 was moved to
  `Backup/2021/BP-2021-0043/BP-2021-0043/`, and the survey was clean, with the permit missing from 2021.
- **Rightly filed permits are listed with high confidence** in Oak Street's folder if the register says
  `12 Oak St Rear` or `16 Oak St Salem`, and under a shelf `BP-2021/Jan/` where BP-1234 is registered.
- **A move breaks a relative link** inside the moved folder, with no warning.

One survey was slow, on an office too contrived to count. It took 62 s for 50,000 addresses' folders
side by side, each with a permit, of which 5,000 had unregistered house numbers that end in 00.
