import ./samples

// The home of the first stray.
fn home_in(paths: [Text]) -> Text {
  (register, names) = (samples.known_permits(), samples.tree_of(paths))
  office = Layout(register, names)
  names.path(Guide(office).home_of(strays.find(office)[0]).folder)
}

test "a document goes to its permit's folder, or else its address's" {
  stray = each("BP-20-1/BP-20-2.pdf", "BP-20-1/14 Oak St.pdf")
  home = each("a/BP-20-2/", "a/14 Oak Street/")
  expect home_in([stray, home]) == home
}

test "of a permit's folders, the fullest that's in its place is chosen" {
  expect home_in([
    "BP-20-1/BP-20-2.pdf",
    "BP-20-3/BP-20-2/a/b/c.pdf",
    "new/BP-20-2/",
    "old/BP-20-2/a.pdf",
  ]) == "old/BP-20-2/"
}

test "a folder that only mentions a permit doesn't displace its own" {
  expect home_in(["BP-20-1/BP-20-2.pdf", "BP-20-2/", "BP-20-3 replaces BP-20-2/a.pdf"])
    == "BP-20-2/"
  expect home_in(["a/BP-20-1/BP-20-2/", "a/BP-20-3/BP-20-2 and BP-20-3 wall/"]) == "a/"
}

test "a document follows a folder that has strayed itself" {
  expect home_in(["BP-20-1/BP-20-2.pdf", "BP-20-3/BP-20-2/"]) == "BP-20-3/BP-20-2/"
}

test "a buried permit goes back beside its neighbors in number" {
  expect home_in(["2020/BP-20-1/Plans/BP-20-2/", "2021/BP-21-1/"]) == "2020/"
  expect home_in(["2020/BP-20-3/BP-21-1/", "2021/BP-21-2/"]) == "2021/"
  expect home_in(["low/BP-20-1/", "high/BP-20-4/BP-20-2/"]) == "low/"
}

test "it stays on the same shelf if that's as likely as another" {
  expect home_in(["open/BP-20-1/BP-20-2/", "closed/BP-20-3/"]) == "open/"
  expect home_in(["open/BP-20-1/BP-20-3/", "open/BP-20-4/", "closed/BP-20-2/"]) == "open/"
  expect home_in(["2020/BP-20-1/BP-21-1/"]) == "2020/"
  expect home_in(["12 Oak St/14 Oak St/BP-20-2/"]) == "./"
}

test "a buried permit goes to its address's folder, if there is one" {
  expect home_in(["12 Oak St/BP-20-1/BP-20-2/", "14 Oak St/"]) == "14 Oak St/"
}

test "a year's folder goes beside the other years" {
  expect home_in(["all/2020/BP-20-1/2021/BP-21-1/", "all/2020/BP-20-1/2021/BP-21-2/"]) == "all/"
}
