import ./samples { Office }

// The home of the tree's first stray, and its gap. Folders called "locked" can't be read.
fn first_home(paths: [Text], rows: Str = "") -> (Text, Gap) {
  var office = Office(paths, rows)
  for at in 0..office.names.entries.size {
    if office.names.entries[at].name == "locked" { office.names.mark_unreadable(at) }
  }

  first = office.survey().min_by(row => row.finding.stray.at) else panic("it has a stray")
  (first.home, first.finding.home.gap)
}

fn home_in(paths: [Text]) -> Text { first_home(paths).0 }
fn gap_in(paths: [Text]) -> Gap { first_home(paths).1 }

test "a document goes to its permit's folder, or else its address's" {
  stray = each("BP-20-1/BP-20-2.pdf", "BP-20-1/14 Oak St.pdf")
  home = each("a/BP-20-2/", "a/14 Oak Street/")
  expect home_in([stray, home]) == home
}

test "of a permit's folders, the fullest that's in its place is chosen" {
  expect home_in([
    "BP-20-1/BP-20-2.pdf",
    "BP-20-3/BP-20-2/a/b/c.pdf",
    "new/BP-20-2/",
    "old/BP-20-2/a.pdf",
  ]) == "old/BP-20-2/"
}

test "a folder that only mentions a permit doesn't displace its own" {
  expect home_in(["BP-20-1/BP-20-2.pdf", "BP-20-2/", "BP-20-3 replaces BP-20-2/a.pdf"])
    == "BP-20-2/"
  expect home_in(["a/BP-20-1/BP-20-2/", "a/BP-20-3/BP-20-2 and BP-20-3 wall/"]) == "a/"
}

test "a document follows a folder that has strayed itself" {
  expect home_in(["BP-20-1/BP-20-2.pdf", "BP-20-3/BP-20-2/"]) == "BP-20-3/BP-20-2/"
}

test "a buried permit goes back beside its neighbors in number" {
  expect home_in(["2020/BP-20-1/Plans/BP-20-2/", "2021/BP-21-1/"]) == "2020/"
  expect home_in(["2020/BP-20-3/BP-21-1/", "2021/BP-21-2/"]) == "2021/"
  expect home_in(["low/BP-20-1/", "high/BP-20-4/BP-20-2/"]) == "low/"
}

test "a buried permit stays on the same shelf if that's as likely as another" {
  expect home_in(["open/BP-20-1/BP-20-2/", "closed/BP-20-3/"]) == "open/"
  expect home_in(["open/BP-20-1/BP-20-3/", "open/BP-20-4/", "closed/BP-20-2/"]) == "open/"
  expect home_in(["2020/BP-20-1/BP-21-1/"]) == "2020/"
  expect home_in(["12 Oak St/14 Oak St/BP-20-2/"]) == "./"
}

test "a buried permit goes to its address's folder, if there is one" {
  expect home_in(["12 Oak St/BP-20-1/BP-20-2/", "14 Oak St/"]) == "14 Oak St/"
}

test "a permit isn't sent to an address's folder that would bury it, even one that has strayed" {
  other = each("all/BP-20-3/7 Elm Rd and 14 Oak St/", "all/BP-20-3 and 14 Oak St/")
  expect home_in(["all/BP-20-1/BP-20-2/", other]) == "all/"
  expect home_in(["{other}BP-20-2/"]) == "all/"
  expect home_in(["BP-20-1/BP-20-2/", "BP-20-3/14 Oak St/"]) == "./"
}

test "no link, neighbor or other part of a permit leads it into an unrelated one" {
  other = each(
    "link -> BP-19-7/BP-20-2",
    "link -> BP-20-3/7 Elm Rd and 14 Oak St/BP-20-2",
    "BP-19-7/BP-20-1 and BP-19-7/",
    "BP-19-7/BP-20-2/a/b.pdf",
    "BP-20-3/BP-20-2/a/b.pdf",
  )

  expect home_in(["A/BP-21-1/BP-20-2/", "BP-19-7/", "BP-20-3/7 Elm Rd and 14 Oak St/", other])
    == "./"
  expect home_in(["BP-20-1/BP-20-2 plans/", "BP-20-2/BP-19-7/Plans/"]) == "BP-20-2/"
}

test "an unregistered permit doesn't displace its address's own folder" {
  office: List<Text> = ["12 Oak St/BP-20-1/BP-20-2/", "14 Oak St/", "BP-19-7 14 Oak St/a.pdf"]
  expect home_in(office) == "14 Oak St/"
}

test "a house isn't sent where its permits would be buried, though a document may go there" {
  house = "12 Oak St/14 Oak St/{each("", "2020/")}BP-20-2/"
  expect home_in([house, each("BP-19-7 14 Oak St/a.pdf", "BP-19-7/Oak St/")]) == "./"
  expect home_in(["12 Oak St/BP-20-2.pdf", "BP-19-7 14 Oak St/"]) == "BP-19-7 14 Oak St/"
}

test "a permit that strays outside the addresses passes over those that keep no permits" {
  stray = each("BP-20-1/BP-20-2/", "BP-19-7 12 Oak St/BP-20-2/", "BP-19-7/14 Oak St/BP-20-2/")
  other =
    each("12 Oak St/BP-20-4.pdf", "12 Oak St/BP-20-4 -> /gone", "BP-21-1/", "x/7 Elm Rd/BP-20-3/")
  expect home_in(["all/{stray}", "side/{each("14 Oak St", "Oak St")}/", "side/{other}"]) == "all/"
}

test "an address's folder isn't passed over if it, or a neighbor, has a permit somewhere in it" {
  other = each("14 Oak St/Old/BP-19-7/", "12 Oak St/2020/BP-20-4/", "Elm Rd/7/BP-20-3/")
  office: List<Text> = ["all/BP-20-1/BP-20-2/", "side/14 Oak St/a/b/c/d.pdf", "sites/14 Oak St/"]
  expect home_in(office + ["sites/{other}"]) == "sites/14 Oak St/"
}

test "a side folder may take a permit that strayed among addresses, or that a link expects" {
  office: List<Text> = ["side/14 Oak St/", "12 Oak St/"]
  expect home_in(office + ["{each("Elm Rd", "16 Oak St")}/BP-20-2/"]) == "side/14 Oak St/"
  expect home_in(office + ["BP-20-1/BP-20-2/", "x -> side/14 Oak St/BP-20-2"]) == "side/14 Oak St/"
}

test "a year's folder goes beside the other years" {
  expect home_in(["all/2020/BP-20-1/2021/BP-21-1/", "all/2020/BP-20-1/2021/BP-21-2/"]) == "all/"
}

test "a year's folder goes to its street, if each street has its own years" {
  year = "{each("Pine Ave/2020/BP-21-2", "Oak St/2020/BP-20-1")}/2021"
  expect home_in(["{year}/BP-20-3/", "{year}/BP-21-1/", "Elm Rd/"]) == "Elm Rd/"
}

test "a permit that has no other folder leaves a gap" {
  expect gap_in(["BP-20-1/BP-20-2/"]) == :missing_folder
  expect first_home(["12 Oak St/BP-20-2/", "14 Oak St/a.pdf"]) == ("14 Oak St/", :missing_folder)
  expect gap_in(["BP-20-1/BP-20-2/", "BP-20-2/a.pdf"]) == :nothing_missing
  expect gap_in(["BP-20-1/BP-20-2/", "BP-20-3/BP-20-2/a.pdf"]) == :missing_folder
  expect gap_in(["BP-20-1/BP-20-2.pdf"]) == :no_folder_yet
  expect gap_in(["BP-20-1/Plans/BP-20-2.pdf", "BP-20-3/Plans/"]) == :no_folder_yet
}

test "a document fills a hole in a numbered series, in the subfolder that has the series" {
  series: List<Text> = ["BP-20-2/Site/inspection 01.pdf", "BP-20-2/Site/inspection 03.pdf"]
  expect first_home(series + ["BP-20-1/BP-20-2 inspection 2.pdf"])
    == ("BP-20-2/Site/", :skipped_number(2))
  expect gap_in(series + ["BP-20-1/BP-20-2 inspection {each(1, 3, 4)}.pdf"]) == :nothing_missing
}

test "a document is missed if most permits have one, and goes where they keep theirs" {
  office: List<Text> = [
    "BP-20-1/BP-20-2 application.pdf",
    "BP-20-2/Forms/fee.pdf",
    "BP-20-3/Forms/BP-20-3 Application 2020-04-01.docx",
    "BP-20-4/notes.txt",
  ]

  expect first_home(office) == ("BP-20-2/Forms/", :lacks_usual(Share { having: 1, total: 2 }))
  expect gap_in(office + ["BP-21-1/notes.txt"]) == :nothing_missing
  expect gap_in(office + ["BP-20-2/application.pdf"]) == :nothing_missing
}

test "a subfolder is missed if most permits have one" {
  expect first_home([
    "BP-20-1/Plans/Photos/BP-20-2 a.jpg",
    "BP-20-1/Photos/a.jpg",
    "BP-20-1/Plans/a.pdf",
    "BP-20-2/Plans/a.pdf",
  ]) == ("BP-20-2/", :lacks_usual(Share { having: 1, total: 1 }))
}

test "a document goes to a subfolder like the one that it's in, and an empty one is a gap" {
  expect first_home(["BP-20-1/Plans/BP-20-2 roof.pdf", "BP-20-2/plans/"])
    == ("BP-20-2/plans/", :empty)
}

test "a name that's taken at the home is no gap" {
  expect gap_in(["BP-20-1/BP-20-2 roof.pdf", "BP-20-2/BP-20-2 roof.pdf"]) == :name_taken
}

test "of the permits at an address, the one with a gap is chosen" {
  office: List<Text> = ["BP-20-2/12 Oak St fee.pdf", "BP-20-4/fee.pdf", "BP-20-1/a.pdf"]
  expect home_in(office) == "BP-20-1/"
  expect home_in(office + ["BP-20-1/fee.pdf"]) == "BP-20-4/"
}

test "no gap is claimed where something couldn't be read" {
  expect gap_in(["BP-20-1/fee.pdf", "BP-20-1/BP-20-2 fee.pdf", "BP-20-2/locked/"]) == :unreadable
  expect gap_in(["BP-20-1/BP-20-2/", "locked/"]) == :unreadable
  expect gap_in(["BP-20-1/BP-20-2/", "BP-20-3/locked/"]) == :missing_folder
}

test "a link that broke shows where the stray was" {
  (folder, gap) =
    first_home(["2020/BP-20-1/BP-20-2/a.pdf", "closed/", "Recent/a.pdf -> ../closed/BP-20-2/a.pdf"])

  expect folder == "closed/" and gap is :broken_link(_)
}

test "a broken link counts only if it leads to a place that suits the stray" {
  office: List<Text> = ["BP-20-1/Plans/BP-20-2.pdf", "BP-20-2/Old/", "BP-20-3/"]
  expect home_in(office + ["link -> BP-20-2/Old/Plans"]) == "BP-20-2/Old/"
  expect home_in(office + ["link -> {each("BP-20-3/Plans", "Plans")}"]) == "BP-20-2/"
}

test "where an office files by street, a folder goes back to its street" {
  expect first_home(["Elm Rd/", "Oak St/7 Elm Rd/"]) == ("Elm Rd/", :missing_folder)
  expect home_in(["Oak St/2020/BP-20-1/BP-20-2/"]) == "Oak St/2020/"
  expect first_home(["all/Oak St/12/Elm Rd/7/"]) == ("all/", :missing_folder)
}

test "where each year has its own streets or addresses, a folder stays in its year" {
  streets: List<Text> = ["2020/Oak St/12/BP-20-1/a.pdf", "2020/Oak St/12/BP-20-1/b.pdf"]
  expect home_in(streets + ["2021/Oak St/BP-20-4/BP-20-2/"]) == "2021/Oak St/"
  expect home_in(streets + ["2021/Oak St/12/14/BP-20-2/"]) == "2021/Oak St/"
  expect home_in(["2020/14 Oak St/deed.pdf", "2021/14 Oak St/", "2021/12 Oak St/BP-20-2/"])
    == "2021/14 Oak St/"
}

test "an address's or a street's folder doesn't go into last year's" {
  expect home_in(["2020/Elm Rd/7/a.pdf", "2021/Oak St/Elm Rd/9/"]) == "2021/"
  expect first_home(["2020/14 Oak St/a.pdf", "2021/12 Oak St/14 Oak St/"])
    == ("2021/", :missing_folder)
  expect home_in(["Houses/14 Oak St/a.pdf", "2021/BP-20-1/14 Oak St/"]) == "Houses/14 Oak St/"
}

test "a numbered house goes back to its street, whatever else the office has" {
  other = each(
    "Oak St/BP-20-4/a.pdf",
    "Archive/BP-20-4/a.pdf",
    "Photos/12 Oak St/a/b/c.jpg",
    "Pine Ave/30/12 Oak St photos/a/b/c.jpg",
    "link -> Scans/12",
  )

  host = each("Oak St/14", "Oak St/Lee/BP-20-2", "Elm Rd", "Elm Rd/7/BP-20-3")
  expect home_in(["{host}/12/BP-20-1/", "Oak St/", "Scans/", other]) == "Oak St/"
}

test "a house goes back to its street however it's named, and never into a permit" {
  office: List<Text> = [
    "all/Elm Rd/{each("12", "12 Oak St", "12 Oak St (Lee)")}/BP-20-1/",
    "Archive/BP-20-4/a.pdf",
  ]
  expect first_home(office + ["all/Oak St/"]) == ("all/Oak St/", :missing_folder)
  expect first_home(office) == ("all/", :missing_folder)
}

test "a broken link may show where on its street a house was" {
  house = "Elm Rd/{each("12", "12 Oak St")}"
  link = "link -> {house.replace("Elm Rd", "Oak St/Even")}"
  expect home_in(["{house}/BP-20-1/", "Oak St/Even/", link]) == "Oak St/Even/"
}

test "a street's folder that belongs to a permit is no home for a house" {
  expect home_in(["EL-21-1/Oak St/BP-20-1/", "EL-21-1/Oak St/14/BP-20-2/"]) == "./"
}

test "a house's gap is told as any folder's is" {
  house = "Oak St/14/12/BP-20-1/"
  expect gap_in([house, "Archive/BP-20-4/"]) == :missing_folder
  expect gap_in([house, "link -> Oak St/12"]) is :broken_link(_)
  expect gap_in([house, "locked/"]) == :unreadable
  expect first_home([house, "Oak St/12/BP-20-4/"]) == ("Oak St/", :name_taken)
}

test "part of a house joins the rest, and a house with no street's folder goes beside the streets" {
  expect home_in(["Oak St/14/12/BP-20-1/", "Oak St/12/deed.pdf"]) == "Oak St/12/"
  expect home_in(["all/Elm Rd/12/BP-20-1/"]) == "all/"
}

test "a home may be known only by its contents" {
  expect home_in(["BP-20-1/BP-20-3 c.pdf", "Jones/BP-20-3 a.pdf", "Jones/BP-20-3 b.pdf"])
    == "Jones/"
}

test "what's in the wrong year goes to its own" {
  year: List<Text> = ["all/2020/BP-20-2/", "all/2020/BP-20-3/"]
  expect first_home(year + ["all/2020/BP-21-1/", "all/2021/"]) == ("all/2021/", :missing_folder)
  expect first_home(year + ["all/2020/2021/BP-21-1/"]) == ("all/", :missing_folder)
}

const later_year: List<Text> = ["2021/Pine Ave/BP-21-2/", "2021/Pine Ave/BP-21-3/", "2021/Oak St/"]

test "under its own year, a permit goes to its address, or else its street, or else the year" {
  stray =
    "2021/Pine Ave/{each("", "BP-21-2/", "BP-21-2/Photos 2020/", "Jan 2021/BP-19-7/")}BP-20-2/"
  home = each("2020/Oak St/14/", "2020/Oak St/", "2020/")
  expect first_home(later_year + [stray, home]) == (home, :missing_folder)
  expect home_in(["2021/BP-21-2/", "2021/BP-21-3/", "2021/BP-20-2/", "2020/Oak St/BP-20-1/"])
    == "2020/Oak St/"
}

test "under its own year, a permit goes neither to a side folder nor into another permit" {
  other = each("Complaints/14 Oak St/", "BP-19-7 14 Oak St/", "BP-20-3 and 14 Oak St/")
  expect home_in(["2021/BP-21-2/BP-20-2/", "2021/BP-21-3/", "2020/{other}"]) == "2020/"
}

test "a broken link comes before a permit's year, and so does the rest of its own folder" {
  office = later_year + ["2021/Pine Ave/BP-20-2/", "2020/Oak St/", "old/"]
  expect home_in(office + ["link -> old/BP-20-2"]) == "old/"
  expect home_in(office + ["old/BP-20-2/a.pdf"]) == "old/BP-20-2/"
}

test "it takes two of the other permits, and nine in ten, to show that a year goes by number" {
  (natives, others) = (each(0, 1, 2, 8, 9, 17, 18), each(0..3))
  numbers = List.filled_by(natives, n => "PL-21-{n}")
    + List.filled_by(others, n => if n == 0 { "PL-19-1" } else { "RF-5" })
  paths = numbers.map(number => "2021/Elm Rd/{number}/{number} plans/")
  rows = numbers.map(number => "{number},7 Elm Road,\n").join("")

  goes_by_number = natives >= [2, 9, 18][others]
  expect first_home(paths + ["2021/Elm Rd/BP-20-2/", "2021/Oak St/", "2020/Oak St/"], rows).0
    == if goes_by_number { "2020/Oak St/" } else { "2021/Oak St/" }
}

test "a permit's own year has to stand beside the other, and be named like it or hold permits" {
  office = later_year + ["2021/Pine Ave/BP-20-2/", "2020 budget/a.xls"]
  expect home_in(office + ["old/2020/Oak St/"]) == "2021/Oak St/"
  expect home_in(office + ["2020 closed/BP-20-3/"]) == "2020 closed/"
  expect home_in(office + ["2020 closed/BP-20-3/", "2020/"]) == "2020/"
}

test "where each street has its own years, a permit goes to no other street's" {
  street = each("Pine Ave", "Elm Rd")
  paths: List<Text> = ["Pine Ave/2021/BP-21-2/PL-20-1/", "Pine Ave/2021/BP-21-3/", "Pine Ave/2020/"]
  expect first_home(paths + ["Elm Rd/"], "PL-20-1,5 {street},").0
    == if street == "Pine Ave" { "Pine Ave/2020/" } else { "Elm Rd/" }
}

// The folders that a year may have for BP-20-2's site, best first.
const oak_sites: List<Text> = ["Oak St/14/", "Oak St/", ""]

test "a permit or its waiting document gets its own year's best place, whatever other years have" {
  set_time_limit(120s)
  permits: List<Text> = ["2020/Elm Rd/BP-20-3/", "2021/Pine Ave/BP-21-2/", "2021/Pine Ave/BP-21-3/"]

  own = "2020/{each(oak_sites)}"
  other = "{each("2019", "2021", "Archive/Permits 2019")}/{each(oak_sites)}"
  photos = "2020/Elm Rd/BP-20-3/Photos 2021/"
  for host in permits + ["2020/Elm Rd/", photos] {
    for name in ["BP-20-2/", "BP-20-2 letter.pdf"] {
      stray = host + name
      expect (stray, home_in(permits + [own, other, "{photos}a.jpg", stray])) == (stray, own)
    }
  }
}

test "a document leaves a year on the same showing as its permit's folder would" {
  office: List<Text> = ["2021/BP-21-2/BP-20-2.pdf", "2020/"]
  expect first_home(office + ["2021/BP-21-3/"]) == ("2020/", :no_folder_yet)
  expect home_in(office) == "2021/"
  expect home_in(office + ["2021/BP-21-3/", "2021/Old/BP-20-3/"]) == "2021/Old/"
}

test "a document's permit's folder comes before its year, and so does a broken link" {
  office = later_year + ["2021/Pine Ave/BP-21-2/BP-20-2.pdf", "2020/Oak St/"]
  expect home_in(office + ["2019/BP-20-2/"]) == "2019/BP-20-2/"
  expect home_in(office + ["link -> 2021/Oak St/BP-20-2.pdf"]) == "2021/Oak St/"
}

test "a document goes to its address's folder in its own year, and needs no new folder" {
  office: List<Text> = ["2021/BP-21-2/BP-20-2.pdf", "2021/BP-21-3/"]
  expect first_home(office + ["2020/14 Oak St/"]) == ("2020/14 Oak St/", :empty)
  expect first_home(office + ["2020/BP-19-7 14 Oak St/"]) == ("2020/", :no_folder_yet)

  by_address: List<Text> = ["2021/14 Oak St/", "2020/14 Oak St/", "2020/7 Elm Rd/BP-20-3/"]
  expect first_home(office + by_address) == ("2020/14 Oak St/", :empty)
}

test "what's under its own year may still go to a folder that's in no other" {
  stray = "To 2025/2020/Jan 2020/Elm Rd/BP-20-3/BP-20-2{each("/", ".pdf")}"
  home = each("Oak St/", "To 2025/Oak St/", "Backup 2019/2020/Oak St/")
  expect home_in([stray, home]) == home
  expect home_in([stray, "2019/Oak St/"]) == "To 2025/2020/"
}

test "a stray in another street's folder for its year neither stays there nor changes year" {
  stray = "Elm Rd/2020/BP-20-3/BP-20-2{each("/", ".pdf")}"
  expect home_in([stray, "Oak St/2019/14 Oak St/"]) == "Oak St/"
  expect home_in(["16 Oak St/2020/BP-20-2/", "12 Oak St/", "2019/14 Oak St/"]) == "./"
}

test "a loose document gets a folder where it lies, if its address's is in another year" {
  expect first_home(["2020/BP-20-2.pdf", "2020/BP-20-3/", "2019/14 Oak St/"])
    == ("2020/", :no_folder_yet)
}
