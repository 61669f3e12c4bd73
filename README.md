# strays

Finds misfiled permit documents and accidentally dragged folders, by comparing what their names say
with where they sit. Clerks get a ranked list, with each stray's probable home and whether that home
has a matching gap. It reads only names, and moves nothing.

## Running it
Build it with `stet release -o out/strays`, and run `out/strays [--csv] REGISTER FOLDER`.

REGISTER is a CSV file in UTF-8 with the columns `permit`, `address` and, optionally, `related`,
which lists permit numbers with semicolons between them. FOLDER is the top of the office's tree.
`--csv` prints the list for a spreadsheet. To try it:

    cat > /tmp/register.csv <<END
    permit,address,related
    BP-2021-0041,12 Oak Street,
    BP-2021-0042,14 Oak Street,
    EL-2021-0007,12 Oak Street,BP-2021-0041
    END
    mkdir -p /tmp/office/2021/BP-2021-0041/EL-2021-0007 /tmp/office/2021/BP-2021-0041/BP-2021-0042
    touch "/tmp/office/2021/BP-2021-0041/BP-2021-0042/14 Oak St plan.pdf"
    out/strays /tmp/register.csv /tmp/office

That prints:

    1 likely stray among 1 file in 4 folders (3 matched to the register).

    1. 2021/BP-2021-0041/BP-2021-0042/
       What: a folder with 1 file, high confidence
       Why:  its name says BP-2021-0042 (14 Oak Street), but it's filed under BP-2021-0041 (12 Oak Street)
       Home: 2021/
       Gap:  yes, its folder is missing there

It exits with 0 if there are no strays, 1 if there are, 2 if it couldn't start, and 3 if part of the
tree couldn't be read or the list couldn't be written. A million files take about 5 seconds and
500 MB, on a local disk whose names are already cached.

## What it finds
The office may file by permit number, year, address or street, or by a mix of them. A stray is:
- a document or a folder whose name disagrees with the folder that it's in
- a folder such as `Photos` or `2021` whose name says nothing, but whose contents disagree
- a permit or a whole year among another year's permits
- a document or a subfolder that lies loose beside the permits' folders.

A home has a matching gap if the permit's folder is missing, a broken link still points there, a
numbered series skips the stray's number, it lacks what at least half of the other permits have, or
it's empty. NOTES.md has the finer rules.

### Folders named by house number
Beneath a street's folder, a folder called `14` is known for 14 Oak Street's if it's directly in Oak
Street's folder, or if more than half of the permits' folders directly in it are registered there. So
it's found when it's dragged into another house, street or permit. The limits:
- A numbered folder with nothing in it to give its street is left alone.
- If it lands directly in a street that has a registered 14 of its own, it's taken for that house, and
  only what's in it is listed.
- On its own street, it isn't noticed in a folder that matches nothing in the register, such as a
  house with no permits.

### Towns
A town after a comma is ignored. So is one with no comma, if a US state and a ZIP code follow it, as in
`14 Oak Street Springfield IL 62701`. **The street is then taken to end at its last street type (Street,
Rd, Court and so on) or number,** with any direction, single letter, Extension, Bypass, Business, Spur
or Loop after that. After a Street, Avenue, Road, Drive, Lane or Boulevard, a St begins the town.

That's a guess, and a comma before the town always settles it. A warning gives the line if:
- the rule finds no end or leaves no town, as in `14 Broadway Salem` or `14 Oak St Federal Way`. Names
  without the town won't match that address.
- the street's last word may be the town's. `14 Oak St West Haven` is read as Oak St West, unless
  another town has an Oak St West. `14 Oak Court St Louis` is read as Oak Court St.
- one street's towns end alike but differ, as in `Old Court Mews Salem` and `Old Court Salem`. The
  words that differ are kept with the street, so that the two stay apart.

Three cases get no warning. Without a state and a ZIP code, the town stays part of the street. A town
with a street type or an initial in it, such as Circle Pines or N Haven, loses those words to the
street. And an ending that the rule doesn't know, such as Mews, is dropped with the town if no other
row has Old Court in that town. If an address has a state and a ZIP code but no town, such an ending is
taken for the town.

## What's proved, and what's tested
Proved:
- The program only ever reads from the disk.
- Nothing is listed twice, or inside something else that's listed, and the list is in order of score.
- No link is listed.
- Nothing is listed that names the permit whose folder it's in, or a permit that's related to that one.
- If a name's only clue is a permit, and it sits in a folder whose only clue is an unrelated permit,
  it's listed or is inside a folder that is. This covers a permit only if no link stands for it, for
  a relative, or for any address or street.
- If the walk notes something that it couldn't read, the exit code is neither 0 nor 1.

Those proofs start from what was read, and end at the list. These are only tested: reading the
register, its marks and its towns, walking the tree, finding permits and addresses in names (including
that a house number alone is never a clue), deciding whose folder something is in (including which
house a numbered folder is), telling that a folder moved whole, homes, gaps, scores and the printed
text. The tests drag a permit, a subfolder or a document into every other permit under seven filing
schemes, and a house into every other street, house and permit. They compare registers with and
without commas, and run the built program on 50,000 real files. Indexes and sums are checked at run
time.
