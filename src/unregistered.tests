import ./samples { Office }

// PL-22-1 is related to BP-19-7, which isn't registered.
const rows = """
  PL-22-1,3 Mill Lane,bp 19-07
  RF-2021-0041,40 Oak Street,
  RF-2021-0041-1,40 Oak Street,
  21-DM-005,42 Oak Street,
  2021-0050,44 Oak Street,
  """

// Each stray, and what its reason says that it's filed under.
fn filings(paths: [Text]) -> List<Text> {
  office = Office(paths, rows)
  (found, reasons) = (office.survey(), office.reasons())
  List.filled_by(found.size, n => {
    host = reasons[n].cut_text("filed under ").1 else panic("it's filed under something")
    "{found[n].path} under {host}{found[n].mixed_mark()}"
  })
}

fn buried(path: Str, name: Str) -> Text {
  "{path} under {name}, a permit that isn't in the register"
}

test "a folder is an unregistered permit's if it starts with a number of a known shape" {
  name = each(
    "RF-2021-0040",
    "r.f. 2019_0007 roof",
    "19-DM-001",
    "BP-19-7 & BP-19-8",
    "RF-2021-0040 {each("12 Oak St", "14 Oak St", "- 1200 West Ave", "to 14 Oak St")}",
    "RF-2021-0040{each(" (2021)", " - 2021", "-2", " - 120", " to be scanned", " - 2022-04-12")}",
  )

  between = each("", "Plans/Old/", "14 Oak St/")
  path = "{name}/{between}BP-20-2/"
  if between == "14 Oak St/" and name.ends_with("12 Oak St") {
    expect filings([path]) == ["{name}/{between} under 12 Oak Street"]  // The house itself strayed.
  } else {
    expect filings([path]) == [buried(path, name)]
  }
}

test "other letters, no letters, other digits or words before them make no unregistered permit" {
  name = each("XF-2021-0040", "2021-0040", "RF-2021-040", "RF-2021", "Old RF-2021-0040", "BP-19-77")
  expect filings(["{name}/BP-20-2/"]) == []
}

test "a folder that's named for a range is no unregistered permit's" {
  high = each("0099", "RF-2021-0099", "RF-2022-0001", "0099 permits")
  expect filings(["RF-2021-0002{each(" to ", " thru ", " - ", "-")}{high}/BP-20-2/"]) == []
  expect filings(["RF-2021-0002 to {each("99", "2000", "0099 closed")}/BP-20-2/"]) == []
}

test "a folder is no unregistered permit's if three permits' folders are directly in it" {
  two: List<Text> = ["BP-19-7/BP-20-1/", "BP-19-7/BP-20-2/"]
  expect filings(two + ["BP-19-7/{each("BP-20-3", "BP-19-8")}/"]) == []

  other = each("BP-20-3.pdf", "BP-20-3 -> /gone", "BP-19-7 plans/", "Old/BP-19-8/")
  expect filings(two + ["BP-19-7/{other}"]) == two.map(path => buried(path, "BP-19-7"))
}

test "neither an address nor a mark for another number excuses a permit in an unregistered one" {
  path = each(
    "BP-19-8 12 Oak St/BP-20-2 and 12 Oak St/",
    "Oak St/14/BP-19-8/BP-20-2/",
    "BP-19-8/PL-22-1/",
    "BP-19-7/BP-19-8/PL-22-1/",
  )

  expect filings([path]) is [only] and only.starts_with("{path} under BP-19-8")
}

test "the reason gives the nearest permit" {
  expect filings(["BP-20-1/BP-19-7/BP-20-2/"]) == [buried("BP-20-1/BP-19-7/BP-20-2/", "BP-19-7")]
  expect filings(["BP-19-7/PL-22-1/BP-20-2/"])
    == ["BP-19-7/PL-22-1/BP-20-2/ under PL-22-1 (3 Mill Lane)"]
}

test "a permit stays in an unregistered one that its row or name gives, whatever the address" {
  outer = each("BP-19-7", "BP-19-7 12 Oak St", "Elm Rd/BP-19-7/Plans", "BP-19-6 & BP-19-7")
  expect filings(["{outer}/{each("PL-22-1", "BP-20-2 replaces BP-19-7")}/"]) == []
  expect filings([
    "{each("RF 2021 0040 (1)", "RF-2021-0040 (1)", "RF-2021-0040 1 Mill Lane")}/BP-20-2 and RF-2021-0040/",
  ]) == []
  expect filings(["BP-19-7/PL-22-1/", "BP-19-7/BP-20-3 a.pdf", "BP-19-7/BP-20-3 b.pdf"]) == []
}

test "a permit is listed if its unregistered relative and it are both in an unrelated permit" {
  expect filings(["BP-20-1/BP-19-7/PL-22-1/"])
    == ["BP-20-1/BP-19-7/PL-22-1/ under BP-20-1 (12 Oak Street)"]
}

test "a permit stays in an unregistered one that's in its own or a relative's folder" {
  expect filings(["BP-20-1/BP-19-7/{each("EL-21-1", "BP-20-1 plans")}/"]) == []
}

test "a permit stays in an unregistered one whose contents make it a mistyped relative" {
  expect filings(["BP-19-7/BP-20-1.pdf", "BP-19-7/EL-21-1/"]) == []
}

test "a link keeps a permit in an unregistered one, but an index of links by address doesn't" {
  path = "BP-19-7/BP-20-2/"
  link = each("BP-20-2 -> BP-19-7", "BP-20-2 -> {path}", "14 Oak St/x -> ../{path}")
  expect filings([path, link]) == []
  expect filings([path, "14 Oak St/BP-19-7 -> ../BP-19-7"]) == [buried(path, "BP-19-7")]
}

test "a document in an unregistered permit is judged only by the addresses around it" {
  expect filings(["BP-19-7/BP-20-2.pdf", "BP-20-2/"]) == []
  path = "BP-19-7 12 Oak St/{each("BP-20-2", "PL-22-1")}.pdf"
  expect filings([path]) == ["{path} under 12 Oak Street"]
}

test "an unregistered permit isn't blamed for two that were dropped in it" {
  paths: List<Text> = ["12 Oak St/BP-19-7/BP-20-2/", "12 Oak St/BP-19-7/BP-20-3/"]
  expect filings(paths) == paths.map(path => buried(path, "BP-19-7"))
}

test "a stray is marked if a permit is buried in an unregistered one inside it" {
  expect filings(["12 Oak St/14 Oak St/BP-19-7/BP-20-2/"])
    == ["12 Oak St/14 Oak St/ under 12 Oak Street, mixed"]
}

test "a house, a street or a year that was dragged into an unregistered permit is listed once" {
  expect filings(["Oak St/BP-19-7/14/BP-20-2/"]) == [buried("Oak St/BP-19-7/14/", "BP-19-7")]

  folder = "BP-19-7/{each("12 Oak St", "Oak St", "2020", "Plans/04")}/"
  expect filings(["{folder}BP-20-1/", "{folder}BP-20-4/"]) == [buried(folder, "BP-19-7")]
}

test "a year in an unregistered permit is listed once, even with a relative in it" {
  year = "BP-19-7/2020/"
  expect filings(["{year}BP-20-1/", "{year}BP-20-4/", "{year}PL-22-1/"])
    == [buried(year, "BP-19-7")]
}

test "what may be an unregistered permit's own subfolder isn't listed whole" {
  (name, native) = each(("Plans", ""), ("2020", "BP-19-7 fee.pdf"), ("04", "PL-22-1/"))
  permits: List<Text> = ["BP-19-7/{name}/BP-20-1/", "BP-19-7/{name}/BP-20-4/"]
  expect filings(permits + ["BP-19-7/{name}/{native}"])
    == permits.map(path => buried(path, "BP-19-7"))
}
