import ./decisions { Decisions }
import ./samples { Office }

// What's listed when `kept` are kept, each of which has to be a stray.
fn listed(kept: [Text], paths: [Text]) -> List<Text> {
  office = Office(paths)
  rows = office.survey(Decisions { keeps: kept }.keeps_in(office.names))
  expect rows.count(row => row.finding.is_kept) == kept.size
  rows.filter(row => not row.finding.is_kept).map(row => row.path).sorted()
}

// The same for one kept folder, with paths that start in it.
fn listed_in(folder: Str, paths: [Text]) -> List<Text> {
  listed([folder], paths.map(path => folder + path)).map(path => copy path.trim_prefix(folder))
}

test "a kept permit excuses no stray in it" {
  stray = each("BP-20-3/", "BP-20-1/", "BP-20-3 14 Oak St/", "BP-20-1 fee.pdf", "7 Elm Rd.pdf")
  expect listed_in("BP-20-1/BP-20-2 14 Oak St/", ["BP-20-2.pdf", stray]) == [stray]
}

const precedent: List<Text> = ["BP-20-1 a.pdf", "BP-20-1 b.pdf", "BP-20-1 c.pdf"]

test "a folder that's kept for its contents excuses whatever agrees with them" {
  other = each("12 Oak St.pdf", "EL-21-1.pdf", "Old/BP-20-1.pdf", "BP-20-1/", "BP-21-1 and BP-20-1")
  expect listed_in("BP-20-3/Precedent/", precedent + [other]) == []
}

test "a folder that's kept for its contents excuses no third permit, even at the same address" {
  stray = each("BP-21-1/", "BP-21-1.pdf", "9 Elm Rd.pdf", "BP-20-4.pdf", "BP-20-4 12 Oak St/")
  expect listed_in("BP-20-3/Precedent/", precedent + ["12 Oak St.pdf", stray]) == [stray]

  nested = (precedent + [stray]).map(path => "Old/{path}")
  expect listed_in("BP-20-3/Precedent/", nested) == ["Old/{stray}"]
}

test "a kept house, street or year excuses the permits that it brought" {
  host = each("Oak St/BP-20-1/", "Oak St/BP-19-7/")
  expect listed_in("{host}7/", ["BP-20-3/"]) == []
  expect listed_in("{host}Elm Rd/", ["BP-20-3/", "9/BP-21-1/"]) == []

  year = each("BP-20-1/2021/", "BP-19-7/2021/")
  expect listed_in(year, ["BP-21-1/", "03/BP-21-2/", "03/BP-21-3/"]) == []
  expect listed_in(year, ["Elm Rd/BP-21-1/", "Pine Ave/BP-21-2/", "Pine Ave/BP-21-3/"]) == []
}

test "a kept year excuses papers that agree with any of its permits, but no others" {
  paths: List<Text> = ["BP-21-1/", "BP-21-2/", "BP-21-3/", "32 Pine Ave.pdf", "BP-20-2.pdf"]
  expect listed_in("BP-20-1/2021/", paths) == ["BP-20-2.pdf"]
}

test "what would be a stray wherever the kept folder lay is listed" {
  stray = each(
    "BP-20-1/BP-20-4/",
    "BP-20-1/BP-20-2.pdf",
    "BP-19-8/BP-20-4/",
    "14 Oak St/BP-20-4/",
    "16/12/",
  )

  paths: List<Text> = ["BP-20-1/", "BP-20-2/", stray.replace("16/12/", "16/12/BP-20-4/")]
  expect listed_in(each("BP-20-3/Oak St/", "BP-19-7/Oak St/"), paths) == [stray]
}

test "a kept unregistered permit hides no permit, even of its own address" {
  expect listed_in("BP-20-1/BP-19-7 14 Oak St/", ["BP-20-2/"]) == ["BP-20-2/"]
}

test "a stray in a kept folder may be kept in turn" {
  kept: List<Text> = ["BP-20-1/BP-20-2/", "BP-20-1/BP-20-2/BP-20-3/"]
  expect listed(kept, kept) == []

  buried = "BP-20-1/BP-20-2/BP-20-3/BP-20-2/"
  expect listed(kept, [buried]) == [buried]
}

test "a kept folder excuses nothing outside it" {
  paths = precedent.map(path => "BP-20-3/A/{path}") + ["BP-20-3/BP-20-1 d.pdf"]
  expect listed(["BP-20-3/A/"], paths) == ["BP-20-3/BP-20-1 d.pdf"]
}
