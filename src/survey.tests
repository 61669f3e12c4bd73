import ./samples { Office }

fn ranking(paths: [Text]) -> List<Text> {
  Office(paths).survey().map(row => "{row.path} {row.finding.confidence().name}{row.mixed_mark()}")
}

test "stronger evidence ranks higher, and then more files" {
  expect ranking([
    "BP-20-1/7 Elm Rd letter.pdf",
    "BP-20-1/9 Elm Rd copy.pdf",
    "BP-20-1/BP-20-2/a.pdf",
    "BP-20-1/BP-20-3 note.pdf",
    "BP-20-3/BP-21-2/a.pdf",
    "BP-20-3/BP-21-2/b.pdf",
    "BP-20-3/BP-21-3/BP-21-3.pdf",
    "BP-21-1/9 Elm Rd copy.pdf",
  ])
    == [
      "BP-20-3/BP-21-3/ high",
      "BP-20-3/BP-21-2/ high",
      "BP-20-1/BP-20-2/ high",
      "BP-20-1/BP-20-3 note.pdf medium",
      "BP-20-1/7 Elm Rd letter.pdf medium",
      "BP-20-1/9 Elm Rd copy.pdf low",
    ]
}

test "a permit for the same address is less likely to be a slip" {
  expect ranking(["BP-20-1/BP-20-4.pdf", "BP-20-1/BP-21-1.pdf"])
    == ["BP-20-1/BP-21-1.pdf medium", "BP-20-1/BP-20-4.pdf medium"]
}

test "a folder that holds a stray of its own is marked" {
  expect ranking(["BP-20-1/BP-20-2/BP-20-3/"]) == ["BP-20-1/BP-20-2/ high, mixed"]
  expect ranking(["BP-20-1/BP-20-2/BP-20-3 14 Oak St/"]) == ["BP-20-1/BP-20-2/ high, mixed"]
  expect ranking(["BP-20-1/x/BP-20-2 a", "BP-20-1/x/BP-20-2 b", "BP-20-1/x/BP-20-3"])
    == ["BP-20-1/x/ high, mixed"]
}

test "what's only loose ranks low" {
  expect ranking(["BP-20-1/a.pdf", "BP-20-1 fee.pdf"]) == ["BP-20-1 fee.pdf low"]
}

test "a stray ranks lower in a folder that's known only by its contents" {
  expect ranking(["Jones/7 Elm Rd a.pdf", "Jones/7 Elm Rd b.pdf", "Jones/9 Elm Rd.pdf"])
    == ["Jones/9 Elm Rd.pdf low"]
}

// The tests below drag things about in a tidy office, so they know the truth without the survey's
// help.

table Job | number: Str | year: Str | house: Str | street: Str {
  garage  | "BP-20-1"   | "2020"    | "12"       | "Oak St"
  deck    | "BP-20-2"   | "2020"    | "14"       | "Oak St"
  roof    | "BP-20-3"   | "2020"    | "7"        | "Elm Rd"
  porch   | "BP-21-1"   | "2021"    | "9"        | "Elm Rd"
  shed    | "BP-21-2"   | "2021"    | "30"       | "Pine Ave"
  pool    | "BP-21-3"   | "2021"    | "32"       | "Pine Ave"
}

type Scheme =
  | by_number
  | by_year
  | by_range
  | by_number_and_date
  | by_address
  | by_address_and_number
  | by_street
  | by_street_and_number
  | by_street_and_house
  | by_street_house_and_number

fn Job.folder(self, scheme: Scheme) -> Text {
  match scheme {
    :by_number => "{@number}/"
    :by_year => "{@year}/{@number} {@house} {@street}/"
    :by_range => "{@number.cut_last('-').0}-1 to 99/{@number}/"
    :by_number_and_date => "{@number} ({@year})/"
    :by_address => "{@house} {@street}/"
    :by_address_and_number => "{@house} {@street}/{@number}/"
    :by_street => "{@street}/{@house} {@street}/"
    :by_street_and_number => "{@street}/{@number}/"
    :by_street_and_house => "{@street}/{@house}/"
    :by_street_house_and_number => "{@street}/{@house}/{@number}/"
  }
}

fn tidy_office(scheme: Scheme) -> List<Text> {
  Job.all.flat_map(job => {
    papers: List<Text> = [
      "{job.number} application.pdf",
      "Inspections/{job.number} inspection 1.pdf",
      "Inspections/{job.number} inspection 2.pdf",
      "Inspections/{job.number} inspection 3.pdf",
      "Photos/{job.house} {job.street} front.jpg",
      "Photos/{job.house} {job.street} back.jpg",
      "Photos/IMG_0014.jpg",
      "Notes/call.txt",
    ]

    // In an address's folder, this would be the permit's own folder, and not a part of it.
    folder = job.folder(scheme)
    plans: List<Text> = if folder.contains(job.number) { ["{job.number} plans/a.pdf"] } else { [] }
    (papers + plans).map(paper => folder + paper)
  })
}

// Splits a path into its folder, with a final slash, and its last name.
fn split_path(path: Str) -> (Text, Text) {
  at = path.trim_suffix("/").find_last('/') else return ("./", path)
  (path[..at + 1], path[at + 1..])
}

test "a tidy office is clean, however it files" {
  expect ranking(tidy_office(each(Scheme.all))) == []
}

// Drags an entry into `target`, and expects one report, which leads back to a matching gap.
fn expect_slip_undone(tidy: [Text], dragged: Str, target: Str) {
  (home, name) = split_path(dragged)
  dropped = target + name
  if tidy.any(path => path.starts_with(dropped)) { return }  // The two folders would merge.

  paths =
    tidy.map(path => if path.strip_prefix(dragged) is some(rest) { dropped + rest } else { path })
  rows = Office(paths + [home.trim_prefix("./")]).survey()
  expect rows.map(row => row.path) == [dropped]
  expect rows[0].home == home and rows[0].finding.home.gap.fit() is :matching
}

test "after any one slip there's one report, which leads back to where the thing was" {
  set_time_limit(120s)
  (scheme, from, into) = (each(Scheme.all), each(Job.all), each(Job.all))
  if from == into { return }

  part = each(
    "",
    "Photos/",
    "{from.number} application.pdf",
    "Inspections/{from.number} inspection 2.pdf",
  )
  target = into.folder(scheme) + each("Notes/", "Inspections/", "")
  expect_slip_undone(tidy_office(scheme), from.folder(scheme) + part, target)
}

// The same folder for a house of the job's street that isn't in the register.
fn Job.permitless_neighbor(self, scheme: Scheme) -> Text {
  @folder(scheme)
    .trim_suffix("{@number}/")
    .replace(@house + " ", "55 ")
    .replace("/{@house}/", "/55/")
}

test "one report leads back when a folder slips into a house that has no permits" {
  scheme: Scheme =
    each(:by_address, :by_address_and_number, :by_street, :by_street_house_and_number)
  (from, into) = (each(Job.all), each(Job.all))
  target = into.permitless_neighbor(scheme) + each("", "Letters/")
  tidy = tidy_office(scheme) + ["{target}deed.pdf"]
  expect ranking(tidy) == []
  expect_slip_undone(tidy, from.folder(scheme), target)
}

// The same folder for an old permit at the job's address, which the register omits.
fn Job.unregistered_neighbor(self, scheme: Scheme) -> Text {
  (shelf, name) = split_path(@folder(scheme))
  shelf.trim_prefix("./") + name.replace(@number, "BP-19-7")
}

test "one report leads back when a permit slips into one that isn't in the register" {
  set_time_limit(120s)
  (scheme, from, into) = (each(Scheme.all), each(Job.all), each(Job.all))
  if not from.folder(scheme).contains(from.number) { return }

  target = into.unregistered_neighbor(scheme) + each("", "Notes/Old/")
  tidy = tidy_office(scheme) + ["{target}fee.pdf"]
  expect ranking(tidy) == []
  expect_slip_undone(tidy, from.folder(scheme), target)
}

test "one report leads back though another part of the office has fuller folders for its streets" {
  set_time_limit(120s)
  scheme: Scheme = each(:by_address_and_number, :by_street_and_number, :by_street_house_and_number)
  (from, into) = (each(Job.all), each(Job.all))
  if from == into { return }

  other = each("Closed/", "Withdrawn/")
  twins = Job.all.flat_map(job => {
    List.filled_by(40, n => "{other}{split_path(job.folder(scheme)).0}scan {n}.pdf")
  })

  tidy = tidy_office(scheme).map(path => "Open/{path}") + twins
  expect_slip_undone(tidy, "Open/{from.folder(scheme)}", "Open/{into.folder(scheme)}")
}

test "one report leads back where permits go by number, and other papers by address or street" {
  set_time_limit(120s)
  scheme: Scheme = each(:by_number, :by_year, :by_range, :by_number_and_date)
  (from, into) = (each(Job.all), each(Job.all))
  if from == into { return }

  side: Scheme = each(:by_address, :by_street, :by_street_and_house)
  tidy = tidy_office(scheme) + Job.all.map(job => "Complaints/{job.folder(side)}letter.pdf")
  expect_slip_undone(tidy, from.folder(scheme), into.folder(scheme))
}

// Where a year's folder stands, and what lies between it and each of its permits.
type Shelving = flat | by_month | by_month_and_day | streets_in_years | years_in_streets

fn Job.shelved(self, shelving: Shelving) -> (Text, Text) {
  match shelving {
    :flat => ("all/{@year}/", "")
    :by_month => ("all/{@year}/", "0{Int(self) + 1}/")
    :by_month_and_day => ("all/{@year}/", "0{Int(self) + 1}/{@house}/")
    :streets_in_years => ("all/{@year}/", "{@street}/")
    :years_in_streets => ("all/{@street}/{@year}/", "")
  }
}

test "one report leads back when a year slips into a permit, however deep its own permits lie" {
  set_time_limit(120s)
  (shelving, from, into) = (each(Shelving.all), each(Job.all), each(Job.all))
  year = from.shelved(shelving).0
  folders = Job.all.map(job => {
    (shelf, between) = job.shelved(shelving)
    "{shelf}{between}{job.number}/"
  })

  // A folder with one permit can't be told from a subfolder that the permit was dropped in.
  target = folders[Int(into)].replace(into.number, each(into.number, "BP-19-7"))
  if target.starts_with(year) or folders.count(folder => folder.starts_with(year)) < 2 { return }
  expect_slip_undone(folders.map(folder => "{folder}fee.pdf"), year, target)
}

test "one report leads back when a permit slips into another year's, however a year is arranged" {
  set_time_limit(120s)
  scheme: Scheme =
    each(:by_number, :by_address_and_number, :by_street_and_number, :by_street_house_and_number)
  (from, into) = (each(Job.all), each(Job.all))
  if from.year == into.year { return }

  // Both years have a folder for every address or street.
  tidy = Job.all.flat_map(job => {
    site = split_path(job.folder(scheme)).0.trim_prefix("./")
    paths: List<Text> = ["{job.year}/{job.folder(scheme)}fee.pdf", "2020/{site}", "2021/{site}"]
    paths
  })

  expect_slip_undone(tidy, "{from.year}/{from.folder(scheme)}", "{into.year}/{into.folder(scheme)}")
}

// Each report's path, home, gap and confidence.
fn advice(paths: [Text], rows: Str) -> List<Text> {
  Office(paths, rows).survey().map(row => {
    "{row.path} to {row.home}, {row.finding.home.gap.fit().name}, {row.finding.confidence().name}"
  })
}

test "a house that's dragged anywhere on any street is reported once, and goes back to its own" {
  set_time_limit(120s)
  (from, into) = (each(Job.all), each(Job.all))
  neighbor = "{into.street}/{into.house}/"
  target = each(
    "{into.street}/",
    neighbor,
    "{neighbor}{into.number}/",
    "{neighbor}{into.number}/Notes/",
    "{into.street}/BP-19-7/",
  )
  if from == into or target == "{from.street}/" { return }

  (dragged, dropped) = ("{from.street}/{from.house}/", "{target}{from.house}/")
  extra = each("", "deed.pdf", "{from.house} {from.street} deed.pdf", "PL-22-1/fee.pdf")
  paths = (tidy_office(:by_street_house_and_number) + [dragged + extra]).map(
    path => if path.strip_prefix(dragged) is some(rest) { dropped + rest } else { path }
  )

  expect advice(paths, "PL-22-1,{from.house} {from.street},")
    == ["{dropped} to {from.street}/, matching, high"]
}

test "a house with a matching gap ranks high, whatever is in it or around it" {
  others: List<Text> = ["Oak St/12/14/BP-20-3 a.pdf", "Oak St/12/14/BP-20-3 b.pdf"]
  expect ranking(others + ["Oak St/12/14/BP-20-2/"]) == ["Oak St/12/14/ high, mixed"]

  inferred: List<Text> = ["Oak St/Lee/BP-20-1 a.pdf", "Oak St/Lee/BP-20-1 b.pdf"]
  expect ranking(inferred + ["Oak St/Lee/14/BP-20-2/"]) == ["Oak St/Lee/14/ high"]
}

// The first two share an address or a street with the permit that their year is dragged into.
const sites_of_2022: List<Text> = ["12 Oak St", "14 Oak St", "7 Elm Rd", "9 Elm Rd", "30 Pine Ave"]

// PL-22-n is at the nth of those, and is related to `outer` if n is one of `relatives`.
fn rows_of_2022(outer: Str, relatives: [Int]) -> Text {
  var rows = ""
  for n, site in sites_of_2022 {
    rows.add("PL-22-{n},{site},{if relatives.has(n) { outer } else { "" }}\n")
  }

  rows
}

type Division = undivided | months | streets | addresses

fn folders_of_2022(division: Division) -> List<Text> {
  List.filled_by(sites_of_2022.size, n => match division {
    :undivided => "PL-22-{n}/"
    :months => "{["March", "May"][n % 2]}/PL-22-{n}/"
    :streets => "{sites_of_2022[n].trim_chars(ascii_set("0123456789 "))}/PL-22-{n}/"
    :addresses => "{sites_of_2022[n]}/PL-22-{n}/"
  })
}

test "a dragged year is one report, whatever it's called and whichever few are relatives" {
  set_time_limit(120s)
  (outer, host) =
    each(("BP-20-1", "BP-20-1"), ("BP-19-7", "BP-19-7"), ("BP-19-7", "BP-19-7 1 Mill Lane"))
  year = "2020/{host}/{each("2022", "Permits 2022")}/"
  subfolders: List<Text> = ["2020/BP-21-3/Permits/", "2020/BP-21-3/Photos/March/"]
  paths = subfolders + folders_of_2022(each(Division.all)).map(path => year + path)

  unmarked = Office(paths, rows_of_2022(outer, [])).survey()
  expect unmarked.map(row => (row.path, row.home)) == [(year, "./")]

  for first in 0..sites_of_2022.size {
    for second in first..sites_of_2022.size {
      marked = Office(paths, rows_of_2022(outer, [first, second]))
      expect (first, second, marked.survey()) == (first, second, unmarked)
      expect marked.survey(Set.of([marked.entry(year)])).all(row => row.finding.is_kept)
    }
  }
}

table Name     | text: Str {
  first        | "BP-20-1"
  second       | "BP-20-2"
  same_address | "BP-20-4"
  relative     | "EL-21-1"
  later        | "BP-21-1"
  joint        | "BP-20-1 to BP-20-3"
  address      | "12 Oak St"
  street       | "Elm Rd"
  house        | "7"
  year         | "2020"
  next_year    | "2021"
  plain        | "Plans"
}

type Ending = folder | document(Name) | link(up: Bool, to: Name)
data Line { folders: List<Name>, ending: Ending }

fn Line.path(self) -> Text {
  @folders.map(name => "{name.text}/").join("") + match @ending {
    :folder => ""
    :document(name) => "{name.text}.pdf"
    :link(up, to) => "{to.text} link -> {if up { "../" } else { "/office/" }}{to.text}"
  }
}

test "in any tree, reports don't nest, spare links, and lead to a folder elsewhere" (
  lines: List<Line>,
) {
  office = Office(lines.map(line => line.path()))
  rows = office.survey()
  paths = rows.map(row => row.path)
  for row in rows {
    samples.Row { finding, path, home } = row
    expect not path.ends_with("link") and home.ends_with("/")
    gets_folder = finding.stray.cause is :loose and finding.home.gap is :no_folder_yet
    expect not home.starts_with(path) and (home != split_path(path).0 or gets_folder)
    expect not paths.any(other => other != path and other.starts_with(path))
  }

  expect office.report().count("Home:") == rows.size
}

test "house numbers alone never lead anywhere" (lines: List<List<u8>>) {
  houses = ["12", "14", "7", "9", "No. 30", "32 plans", "1"]
  paths =
    lines.map(line => "BP-20-1/" + line.map(pick => "{houses[Int(pick) % 7]}/").join("") + "14.pdf")
  expect ranking(paths + ["BP-20-2/", "7 Elm Rd/", "Oak St/"]) == []
}

fn reasons(paths: [Text]) -> List<Text> { Office(paths).reasons() }

test "each kind of stray has its reason" {
  (first, second) = ("BP-20-1 (12 Oak Street)", "BP-21-1 (9 Elm Road)")
  expect reasons(["BP-20-1/Plans/BP-21-1.pdf"])
    == ["the names in it say {second}, but it's filed under {first}"]
  expect reasons(["BP-20-1/2021/BP-21-1/", "BP-20-1/2021/BP-21-2/"])
    == ["it holds the folders of {second} and 1 more, but it's filed under {first}"]
  expect reasons(["BP-20-1/", "BP-20-1.pdf"])
    == ["it's about {first}, but lies outside every permit's folder"]

  year: List<Text> = ["2020/BP-20-2/", "2020/BP-20-3/"]
  expect reasons(year + ["2020/BP-21-1/", "2021/"])
    == ["it is the folder of {second}, but it's among another year's permits"]
  expect reasons(year + ["2020/2021/BP-21-1/"])
    == ["it holds the folder of {second}, but it's among another year's permits"]
}
