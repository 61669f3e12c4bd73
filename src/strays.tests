import ./samples { Office }

// The strays in the tree's order.
fn strays_in(paths: [Text], rows: Str = "") -> List<Text> {
  office = Office(paths, rows)
  find(office.layout()).map(stray => office.names.path(stray.at))
}

fn in_folder(folder: Str, paths: [Text]) -> List<Text> { paths.map(path => folder + path) }

test "a tidy office has no strays" {
  expect strays_in([
    "2020/BP-20-1/BP-20-1 application.pdf",
    "2020/BP-20-1/12 Oak St survey.pdf",
    "2020/BP-20-1/Photos/IMG_0014.jpg",
    "2020/BP-20-2 14 Oak St/BP-20-2 plans/sheet 1.pdf",
    "7 Elm Rd/BP-20-3/notes.txt",
    "Forms/blank.pdf",
  ]) == []
}

test "a document in another permit's folder is a stray" {
  path = each("BP-20-1/BP-20-2 plan.pdf", "BP-20-1/14 Oak St.pdf", "12 Oak St/BP-20-2.pdf")
  expect strays_in([path]) == [path]
}

test "a buried permit is reported once, whatever it holds" {
  expect strays_in([
    "BP-20-1/Plans/BP-20-2/BP-20-2 application.pdf",
    "BP-20-1/Plans/BP-20-2/Photos/14 Oak St.jpg",
    "BP-20-1/Plans/BP-20-2/BP-20-3 letter.pdf",
  ]) == ["BP-20-1/Plans/BP-20-2/"]
}

test "sharing an address doesn't put a permit in its place" {
  expect strays_in(["BP-20-1 12 Oak St/BP-20-4 12 Oak St/"])
    == ["BP-20-1 12 Oak St/BP-20-4 12 Oak St/"]

  path = each("12 Oak St/BP-20-1/BP-20-4.pdf", "BP-20-1/12 Oak St photos/BP-20-4.pdf")
  expect strays_in([path]) == [path]
}

// A permit with no address, and one at the address of BP-20-1's relative.
const odd_rows = "PL-22-1,1 Mill Lane,\nPL-22-2,,"

test "an address in either name, or on a folder between them, excuses no buried permit" {
  path = each(
    "PL-22-2 14 Oak St/BP-20-2/",
    "PL-22-2/BP-20-2 and 7 Elm Rd/",
    "PL-22-2/14 Oak St photos/BP-20-2/",
    "BP-20-1/PL-22-2 12 Oak St/",
    "BP-20-1/1 Mill Lane photos/PL-22-1/",
    "BP-20-1/12 Oak St and 14 Oak St/BP-20-2/",
  )

  expect strays_in([path], odd_rows) == [path]
}

test "a relative or a link excuses a permit, even with an address's folder in between" {
  expect strays_in(["BP-20-1/1 Mill Lane photos/EL-21-1/"]) == []
  expect strays_in(["PL-22-2/14 Oak St/BP-20-2/", "BP-20-2 -> PL-22-2"], odd_rows) == []
}

test "related permits may be filed together, either way round" {
  expect strays_in(["BP-20-1/EL-21-1/BP-20-1.pdf", "BP-20-1/1 Mill Lane.pdf"]) == []
  expect strays_in(["EL-21-1/BP-20-1/EL-21-1.pdf"]) == []
}

test "a document that also names the folder's permit may stay" {
  expect strays_in(["BP-20-1/BP-20-2 and BP-20-1 party wall.pdf"]) == []
}

test "a permit with a number of digits alone is found, whatever follows the number" {
  rows = "2021-0041,12 Oak Street,\n2021-0042,12 Oak Street,\n2021-11,12 Oak Street,"
  path = each(
    "2021-0041 Deck 12 Oak St/2021-0042 Roof 12 Oak St/",
    "2021-0041/2021-0042 right of way.pdf",
    "2021-0041/2021-11 12 Oak St/",
  )

  expect strays_in([path], rows) == [path]
}

test "a link is never a stray" {
  expect strays_in(["BP-20-1/BP-20-2 -> ../BP-20-2", "BP-20-1/BP-20-3.pdf -> /gone"]) == []
}

test "a house number alone is never a stray" {
  expect strays_in(["BP-20-1/14.pdf", "BP-20-1/14/7 plans.pdf", "BP-20-2/"]) == []
}

test "a house number's letter isn't taken for the start of another street" {
  expect strays_in(["Oak St/12E/deed.pdf", "E Oak St/"], "PL-22-1,12 East Oak Street,") == []
}

test "a folder is reported for what it holds, if its name says nothing" {
  expect strays_in([
    "BP-20-1/BP-20-1 application.pdf",
    "BP-20-1/Photos/14 Oak St front.jpg",
    "BP-20-1/Photos/BP-20-2 back.jpg",
    "BP-20-1/Photos/IMG_1.jpg",
    "BP-20-1/Photos/IMG_2.jpg",
    "BP-20-2/",
  ]) == ["BP-20-1/Photos/"]
}

test "the report is for the highest folder that moved" {
  expect strays_in([
    "BP-20-1/Inspections/Final/BP-20-2.pdf",
    "BP-20-1/Inspections/Framing/BP-20-2.pdf",
    "BP-20-2/",
  ]) == ["BP-20-1/Inspections/"]
}

test "the subfolder that a stray was dropped into isn't blamed" {
  moved: List<Text> = ["BP-20-1/Plans/Photos/BP-20-2 a.jpg", "BP-20-1/Plans/Photos/BP-20-2 b.jpg"]
  expect strays_in(moved + ["BP-20-1/Plans/sheet.pdf", "BP-20-2/"]) == ["BP-20-1/Plans/Photos/"]
  expect strays_in(moved + ["BP-20-2/Plans/"]) == ["BP-20-1/Plans/Photos/"]
}

test "one document condemns its folder only if it's alone there, and its home lacks that folder" {
  document = "BP-20-1/Plans/BP-20-2.pdf"
  expect strays_in([document, "BP-20-2/"]) == ["BP-20-1/Plans/"]
  expect strays_in([document, "BP-20-2/plans/"]) == [document]
  expect strays_in([document, "BP-20-2/", "BP-20-1/Plans/sheet.pdf"]) == [document]
}

test "a folder stays if it holds something that belongs here" {
  documents: List<Text> = ["BP-20-1/Plans/BP-20-2 a.pdf", "BP-20-1/Plans/BP-20-2 b.pdf"]
  native = each("BP-20-1/Plans/BP-20-1.pdf", "BP-20-1/Plans/old/EL-21-1.pdf")
  expect strays_in(documents + [native, "BP-20-2/"]) == documents
}

test "a folder doesn't stay for what would be just as well placed at its home" {
  expect strays_in([
    "BP-20-1/Plans/12 Oak St.pdf",
    "BP-20-1/Plans/BP-20-4 a.pdf",
    "BP-20-1/Plans/BP-20-4 b.pdf",
  ]) == ["BP-20-1/Plans/"]

  expect strays_in(["BP-20-1/Plans/12 Oak St.pdf", "BP-20-1/Plans/BP-20-4.pdf"])
    == ["BP-20-1/Plans/BP-20-4.pdf"]
}

test "a folder isn't blamed for a document that may stay" {
  expect strays_in(["BP-20-1/Plans/BP-20-2 and BP-20-1 party wall.pdf", "BP-20-2/"]) == []
  expect strays_in(["BP-20-1/1 Mill Lane/Plans/PL-22-1.pdf"], "PL-22-1,3 Mill Lane,BP-20-1") == []
}

test "a subfolder isn't blamed for one permit's folder, though that holds a stray of its own" {
  expect strays_in(["BP-20-1/Photos/12 Oak St.jpg", "BP-20-1/Photos/BP-20-4/BP-20-2.pdf"])
    == ["BP-20-1/Photos/BP-20-4/"]
}

test "documents of different permits are reported one by one" {
  documents: List<Text> = ["BP-20-1/Letters/BP-20-2.pdf", "BP-20-1/Letters/BP-20-3.pdf"]
  expect strays_in(documents) == documents
}

test "a year's folder that's buried in a permit is reported once" {
  expect strays_in(["2020/BP-20-1/2021/BP-21-1/a.pdf", "2020/BP-20-1/2021/BP-21-2/b.pdf"])
    == ["2020/BP-20-1/2021/"]
}

test "a buried year that keeps its permits by month is reported once" {
  year = "2020/01/BP-20-1/2021/"
  expect strays_in(["{year}01/BP-21-1/", "{year}01/BP-21-2/", "{year}02/BP-21-3/"]) == [year]
}

test "a year moved whole if at least two, and most, of its permits are unrelated to its host" {
  (strangers, relatives) = (each(1..=3), each(1..=3))
  (host, outer) = each(("BP-20-1", "BP-20-1"), ("12 Oak St", "BP-20-1"), ("BP-19-7", "BP-19-7"))
  rows = List.filled_by(relatives, n => "PL-21-{n},{n + 3} Mill Lane,{outer}\n").join("")
  buried = List.filled_by(strangers, n => "{host}/2021/BP-21-{n + 1}/")
  paths = buried + List.filled_by(relatives, n => "{host}/2021/PL-21-{n}/")
  expect strays_in(paths, rows) == if strangers > relatives { ["{host}/2021/"] } else { buried }
}

test "a relative's papers, or its address's folder, come with a dragged year" {
  year = "BP-20-1/2021/"
  paper = each("EL-21-1.pdf", "1 Mill Lane.pdf")
  expect strays_in(in_folder(year, ["BP-21-1/", "BP-21-2/", "EL-21-1/", paper])) == [year]
  expect strays_in(in_folder(year, ["9 Elm Rd/", "30 Pine Ave/", "1 Mill Lane/"])) == [year]
}

test "a year stays if it holds what belongs only there, or what a link keeps there" {
  (year, native) = each(
    ("BP-20-1/2021/", "BP-20-1.pdf"),
    ("BP-20-1/2021/", "BP-20-1 and BP-21-3 wall/"),
    ("BP-20-1/2021/", "EL-21-1.pdf"),
    ("BP-20-1/2021/", "BP-21-3/"),
    ("BP-19-7/2021/", "BP-19-7.pdf"),
    ("12 Oak St/2021/", "BP-20-4/"),
  )

  buried = in_folder(year, ["BP-21-1/", "BP-21-2/"])
  expect strays_in(buried + [year + native, "BP-21-3 -> {year}BP-21-3"]) == buried
}

test "a relative holds a subfolder in place, unless that's a year" {
  folder = "BP-20-1/{each("Trades", "Phase 2")}/"
  buried = in_folder(folder, ["BP-21-1/", "BP-21-2/"])
  expect strays_in(buried + ["{folder}EL-21-1/"]) == buried
}

test "a folder is no year if permits have such folders by year, unless the shelves are named so" {
  shelf = each("2020", "Permits 2020")
  folder = "{shelf}/BP-20-1/Permits 2021/"
  buried = in_folder(folder, ["BP-21-1/", "BP-21-2/"])
  expect strays_in(buried + ["{shelf}/BP-20-2/Permits 2020/a.pdf"])
    == if shelf == "2020" { buried } else { [folder] }
}

test "two dragged years don't make each other usual subfolders" {
  (first, second) = ("BP-20-1/Closed 2021/", "BP-20-2/Closed 2020/")
  paths = in_folder(first, ["BP-21-1/", "BP-21-2/"]) + in_folder(second, ["BP-20-3/", "BP-20-4/"])
  expect strays_in(paths) == [first, second]
}

test "two permits that were dropped into an ordinary subfolder are no collection" {
  permits: List<Text> = ["BP-20-1/Plans/BP-21-1/", "BP-20-1/Plans/BP-21-2/"]
  expect strays_in(permits + ["BP-20-2/Plans/"]) == permits
}

test "two houses are no collection if the permit's own papers are beside them" {
  houses: List<Text> = ["PL-22-2/Misc/12 Oak St/BP-20-1/", "PL-22-2/Misc/14 Oak St/BP-20-2/"]
  expect strays_in(houses, odd_rows) == ["PL-22-2/Misc/"]
  expect strays_in(houses + ["PL-22-2/Misc/PL-22-2.pdf"], odd_rows)
    == ["PL-22-2/Misc/12 Oak St/", "PL-22-2/Misc/14 Oak St/"]
}

test "what a permit links to from its own place is kept there on purpose" {
  link = each(
    "2020/BP-20-2 -> BP-20-1/Shared/BP-20-2",
    "2020/BP-20-2 -> BP-20-1",
    "2020/BP-20-2/plans -> /office/2020/BP-20-1/Shared",
  )

  expect strays_in([link, "2020/BP-20-1/Shared/BP-20-2/a.pdf"]) == []
}

test "a link excuses its target even if it climbs above the top and comes back" {
  expect strays_in(["BP-20-1/BP-20-2/", "BP-20-2 -> ../office/BP-20-1/BP-20-2"]) == []
}

test "a link that's not in the permit's place, or that only leads up, excuses nothing" {
  link = each(
    "Recent/BP-20-2 -> ../2020/BP-20-1/BP-20-2",
    "2020/BP-20-3/neighbor -> ../BP-20-1/BP-20-2",
    "2020/BP-20-2/up -> ..",
    "2020/BP-20-1/BP-20-2/up -> ..",
    "2020/BP-20-1/BP-20-2/here -> .",
  )

  expect strays_in([link, "2020/BP-20-1/BP-20-2/a.pdf"]) == ["2020/BP-20-1/BP-20-2/"]
}

test "a street's list of recent files, or the links of another address, excuse nothing" {
  buried = "Oak St/BP-20-1/{each("BP-20-2", "PL-22-2")}/"
  link = each("Oak St/Recent/x -> ../BP-20-1", "7 Elm Rd/x -> /office/{buried}")
  expect strays_in([buried, link], odd_rows) == [buried]
}

test "a link from a permit's address, or from a relative, speaks for the permit" {
  link = each("12 Oak St/x -> ../BP-20-2", "12 Oak St -> BP-20-2", "EL-21-1/x -> ../BP-20-2")
  expect strays_in(["BP-20-2/BP-20-1/", link]) == []
  expect strays_in(["BP-20-2/", "BP-20-3/BP-20-1/", link]) == ["BP-20-3/BP-20-1/"]
}

test "a link to where its owner belongs anyway doesn't excuse what was dropped there" {
  link = each("By address/12 Oak St/BP-20-1 -> /office/2020/BP-20-1", "12 Oak St -> 2020/BP-20-1")
  expect strays_in(["2020/BP-20-1/BP-20-4/", link]) == ["2020/BP-20-1/BP-20-4/"]
  expect strays_in(["Oak Street/16/14/BP-20-2/", "Oak St -> Oak Street"]) == ["Oak Street/16/14/"]
}

test "an address's link excuses what it leads straight to, or the permit that it's named for" {
  link = each("x -> BP-20-1/BP-20-4", "BP-20-4 -> BP-20-1")
  expect strays_in(["12 Oak St/BP-20-1/BP-20-4/", "12 Oak St/{link}"]) == []
}

test "a permit with no address doesn't speak for every address" {
  stray = each("BP-20-1/7 Elm Rd.pdf", "BP-20-1/BP-20-2 and 7 Elm Rd/")
  expect strays_in([stray, "PL-22-2/x -> ../BP-20-1"], odd_rows) == [stray]
}

test "a folder isn't moved from under a link to one of its documents" {
  expect strays_in([
    "BP-20-1/Plans/BP-20-2 a.pdf",
    "BP-20-1/Plans/BP-20-2 b.pdf",
    "BP-20-1/Plans/BP-20-2 c.pdf",
    "BP-20-2/a.pdf -> ../BP-20-1/Plans/BP-20-2 a.pdf",
  ]) == ["BP-20-1/Plans/BP-20-2 b.pdf", "BP-20-1/Plans/BP-20-2 c.pdf"]
}

test "an office may file by street" {
  expect strays_in(["Oak St/12/BP-20-1.pdf", "Oak St/14 Oak St/", "Elm Rd/2020/BP-20-3/"]) == []
  path = each("Oak St/7 Elm Rd/", "Oak St/BP-20-3/", "Oak St/12/BP-20-2.pdf", "Oak St/Elm Rd/")
  expect strays_in([path]) == [path]
}

test "a permit for half a house, or for a suite, is at home on its street" {
  address = each("12 1/2 Oak Street", "12-A Oak Street", "12 & 14 Oak Street", "12 Oak St Ste 4")
  expect strays_in(["Oak St/PL-22-1/"], "PL-22-1,{address},") == []
}

test "a street's folder that's buried is reported once" {
  expect strays_in(["Oak St/12/Elm Rd/7/BP-20-3.pdf", "Oak St/12/Elm Rd/9/"])
    == ["Oak St/12/Elm Rd/"]
}

test "a house's folder that's buried is found by what it holds, and not by its number" {
  expect strays_in(["Oak St/12/14/scan.pdf"]) == []
  expect strays_in(["Oak St/12/14/BP-20-2.pdf"]) == ["Oak St/12/14/"]
}

test "a numbered folder is a house if more than half of its permits' folders say so" {
  house: List<Text> = ["Elm Rd/7/12/BP-20-1/", "Elm Rd/7/12/BP-21-2/"]
  expect strays_in(house + ["Elm Rd/7/12/BP-20-4/", "Elm Rd/7/12/BP-20-3.pdf"]) == ["Elm Rd/7/12/"]
  expect strays_in(house + ["Elm Rd/7/12/BP-20-4 -> /gone", "Elm Rd/7/12/BP-20-3.pdf"]) == house
}

test "a numbered house has to be beneath a street, be just a number and hold its permits directly" {
  path = each(
    "BP-20-1/14/BP-20-2/",
    "BP-20-1/Elm Rd/14/BP-20-2/",
    "Oak St/12/14 old/BP-20-2/",
    "Oak St/12/14A/BP-20-2/",
    "Oak St/12/14/Old/BP-20-2/",
  )

  expect strays_in([path, "Oak St/"]) == [path]
}

test "a number that's a house on its folder's street is that house, whatever it holds" {
  path = "Elm Rd/14/BP-20-2/"
  expect strays_in([path, "Oak St/"], "PL-22-1,14 Elm Road,") == [path]
}

test "a numbered house may stay with a relative, or where a link keeps it" {
  host = each("Oak St", "Oak St/12", "Oak St/12/BP-20-1")
  expect strays_in(["{host}/1/EL-21-1/"]) == []
  expect strays_in(["Oak St/12/1/EL-21-1/", "Oak St/12/1/PL-22-1/"], "PL-22-1,1 Mill Lane,") == []
  expect strays_in(["Oak St/12/14/BP-20-2/", "Oak St/14 -> 12/14"]) == []
}

test "a numbered house may not stay for the sake of a relative that it doesn't hold" {
  host = each("Oak St", "Oak St/12", "Oak St/12/BP-20-1")
  expect strays_in(["{host}/1/PL-22-1/"], "PL-22-1,1 Mill Lane,") == ["{host}/1/"]
}

test "a numbered house never hides a permit that's buried in an unrelated one" {
  house = "Oak St/12/BP-20-1/1/"
  expect strays_in(["{house}EL-21-1/", "{house}{each("", "Old/")}PL-22-1/"], "PL-22-1,1 Mill Lane,")
    == [house]
  expect strays_in(["Oak St/PL-22-1/14/BP-20-2/"], "PL-22-1,,") == ["Oak St/PL-22-1/14/"]
  expect strays_in(["Oak St/12/BP-20-1/12/BP-20-4/"]) == ["Oak St/12/BP-20-1/12/BP-20-4/"]
}

test "a street, or a house that's named with its whole address, hides no buried permit" {
  expect strays_in(["PL-22-2/14 Oak St/BP-20-2/"], odd_rows) == ["PL-22-2/14 Oak St/"]
  expect strays_in(
    ["PL-22-2/12 Oak St (Lee)/BP-20-1/", "PL-22-2/12 Oak St (Lee)/BP-20-4/"],
    odd_rows,
  ) == ["PL-22-2/12 Oak St (Lee)/"]
  expect strays_in(["PL-22-2/Oak St/12/BP-20-1/", "PL-22-2/Oak St/BP-20-2/"], odd_rows)
    == ["PL-22-2/Oak St/"]

  host = each("BP-20-1", "12 Oak St")
  expect strays_in(["{host}/1 Mill Lane/PL-22-1/"], odd_rows) == ["{host}/1 Mill Lane/"]
}

test "a house or a street stays if it holds papers of the permit that it's in" {
  folder = each("PL-22-2/14 Oak St", "PL-22-2/Oak St")
  expect strays_in(["{folder}/BP-20-2/", "{folder}/PL-22-2.pdf"], odd_rows) == ["{folder}/BP-20-2/"]
}

test "a permit with no address doesn't keep a house where it was dropped" {
  house = "Oak St/12/1/"
  expect strays_in(
    ["{house}PL-22-1/", "{house}PL-22-2/", "{house}PL-22-3/"],
    "{odd_rows}\nPL-22-3,1 Mill Lane,",
  ) == [house]
}

test "a street that's only mentioned is no stray" {
  expect strays_in(["BP-20-1/Photos/Elm Rd/IMG_1.jpg", "BP-20-1/Elm Rd.jpg"]) == []
}

test "a permit's folder is known by its contents, if no folder is named for it" {
  office: List<Text> = [
    "2020/Jones deck/BP-20-3 a.pdf",
    "2020/Jones deck/BP-20-3 b.pdf",
    "2020/Smith garage/BP-20-1 application.pdf",
    "2020/Smith garage/Plans/12 Oak St.pdf",
  ]

  expect strays_in(office) == []
  stray = each("2020/Smith garage/BP-20-2/", "2020/Smith garage/BP-20-3 c.pdf")
  expect strays_in(office + [stray]) == [stray]
  expect strays_in(office + ["2020/Smith garage/Lee/BP-20-2.pdf"]) == ["2020/Smith garage/Lee/"]
}

test "a shelf of addresses isn't the folder of a permit that has no address" {
  shelf: List<Text> = ["all/12 Oak St/BP-20-1/", "all/14 Oak St/BP-20-2/", "all/PL-22-1.pdf"]
  expect strays_in(shelf + ["all/PL-22-1 fee.pdf", "all/BP-20-3/"], "PL-22-1,,") == []
}

test "an inbox belongs to no permit" {
  expect strays_in(["BP-20-1/", "Inbox/BP-20-1 a.pdf", "Inbox/BP-20-1 b.pdf", "Inbox/BP-20-2.pdf"])
    == []
}

test "a Scans that's in a permit's folder is a subfolder like any other" {
  scans: List<Text> = ["Scans/BP-20-2 a.pdf", "Scans/BP-20-2 b.pdf"]
  expect strays_in(in_folder("BP-20-1/", scans)) == ["BP-20-1/Scans/"]
  expect strays_in(in_folder("Lee/", scans + ["BP-20-2.pdf", "BP-20-1/"])) == ["Lee/BP-20-1/"]
}

test "a document that was dropped beside the permits' folders is a stray, if it has a home" {
  loose = each("2020/BP-20-1 plan.pdf", "BP-20-1 plan.pdf")
  expect strays_in(["2020/BP-20-1/", loose]) == [loose]
  expect strays_in(["2020/BP-20-2/", loose]) == []
  expect strays_in(["2020/BP-20-1/plan -> /office/{loose}", loose]) == []
  expect strays_in(["2020/BP-20-1/", "2020/BP-20-1 to BP-20-4 index.pdf"]) == []
}

test "a subfolder beside the permits' folders is a stray, if its permit is missing one" {
  office: List<Text> = ["BP-20-1/", "BP-20-2/Plans/", "BP-20-3/Plans/", "Plans/BP-20-1.pdf"]
  expect strays_in(office) == ["Plans/"]
  expect strays_in(office + ["BP-20-1/Plans/"]) == []
}

test "a folder that's named for a range of permits is a shelf" {
  shelf = each("BP-20-1 to BP-20-3", "BP-20-1 - 99", "BP-20-0 thru BP-20-3", "BP-20-1 to BP-21-3")
  office: List<Text> = ["{shelf}/BP-20-1/", "{shelf}/BP-20-2/", "{shelf}/BP-20-3/BP-20-4/"]
  expect strays_in(office) == ["{shelf}/BP-20-3/BP-20-4/"]
}

test "a permit's folder with another number in its name is no shelf" {
  expect strays_in(["BP-20-1 deck 2021/BP-20-2/"]) == ["BP-20-1 deck 2021/BP-20-2/"]
  expect strays_in(["BP-20-1 deck 2021/BP-20-1 plans/", "BP-20-1 deck 2021/BP-20-2/"])
    == ["BP-20-1 deck 2021/BP-20-2/"]
}

test "a shelf is still one when its first permit has been dragged away" {
  shelf = "BP-20-1 to 99"
  stray = "{shelf}/BP-20-2/BP-20-1/"
  expect strays_in([stray, "{shelf}/BP-20-3/", "{shelf}/BP-20-4/"]) == [stray]
}

test "a permit's folder doesn't become a shelf when a neighbor is dropped in it" {
  folder = each("BP-20-1 (2021)", "BP-20-3 (1)", "BP-20-1 - 12")
  own = folder.cut(' ').0
  expect strays_in(["{folder}/{own} plans/", "{folder}/BP-20-2/"]) == ["{folder}/BP-20-2/"]
}

test "a folder for several permits doesn't become a shelf for one of another series" {
  stray = "BP-20-1 to BP-20-3/BP-21-2/"
  expect strays_in([stray]) == [stray]
}

test "a permit or a whole year among another year's permits is a stray" {
  year: List<Text> = ["2020/BP-20-2/", "2020/BP-20-3/"]
  expect strays_in(year + ["2020/BP-21-1/a.pdf", "2021/"]) == ["2020/BP-21-1/"]
  expect strays_in(year + ["2020/2021/BP-21-1/", "2020/2021/BP-21-2/"]) == ["2020/2021/"]
}

test "a permit may stay in another year if the office doesn't go by numbers, or has a reason" {
  year: List<Text> = ["2020/BP-20-1/", "2020/BP-20-2/"]
  expect strays_in(year + ["2020/BP-21-1/", "2020/BP-21-2/", "2021/"]) == []
  expect strays_in(year + ["2020/BP-21-1/"]) == []
  expect strays_in(year + ["2020/EL-21-1/", "2021/"]) == []
  expect strays_in(year + ["2020/BP-21-1/", "2021/BP-21-2/", "2021/BP-21-1 -> ../2020/BP-21-1"])
    == []
}
