import ./samples

fn strays_in(paths: [Str]) -> List<Text> {
  (register, names) = (samples.known_permits(), samples.tree_of(paths))
  find(Layout(register, names)).map(stray => names.path(stray.at))
}

test "a tidy office has no strays" {
  expect strays_in([
    "2020/BP-20-1/BP-20-1 application.pdf",
    "2020/BP-20-1/12 Oak St survey.pdf",
    "2020/BP-20-1/Photos/IMG_0014.jpg",
    "2020/BP-20-2 14 Oak St/BP-20-2 plans/sheet 1.pdf",
    "7 Elm Rd/BP-20-3/notes.txt",
    "Forms/blank.pdf",
  ]) == []
}

test "a document in another permit's folder is a stray" {
  path = each("BP-20-1/BP-20-2 plan.pdf", "BP-20-1/14 Oak St.pdf", "12 Oak St/BP-20-2.pdf")
  expect strays_in([path]) == [path]
}

test "a buried permit is reported once, whatever it holds" {
  expect strays_in([
    "BP-20-1/Plans/BP-20-2/BP-20-2 application.pdf",
    "BP-20-1/Plans/BP-20-2/Photos/14 Oak St.jpg",
    "BP-20-1/Plans/BP-20-2/BP-20-3 letter.pdf",
  ]) == ["BP-20-1/Plans/BP-20-2/"]
}

test "sharing an address doesn't put a permit in its place" {
  expect strays_in(["BP-20-1 12 Oak St/BP-20-4 12 Oak St/"])
    == ["BP-20-1 12 Oak St/BP-20-4 12 Oak St/"]

  path = each("12 Oak St/BP-20-1/BP-20-4.pdf", "BP-20-1/12 Oak St photos/BP-20-4.pdf")
  expect strays_in([path]) == [path]
}

test "related permits may be filed together, either way round" {
  expect strays_in(["BP-20-1/EL-21-1/BP-20-1.pdf", "BP-20-1/1 Mill Lane.pdf"]) == []
  expect strays_in(["EL-21-1/BP-20-1/EL-21-1.pdf"]) == []
}

test "a document that also names the folder's permit may stay" {
  expect strays_in(["BP-20-1/BP-20-2 and BP-20-1 party wall.pdf"]) == []
}

test "a link is never a stray" {
  expect strays_in(["BP-20-1/BP-20-2 -> ../BP-20-2", "BP-20-1/BP-20-3.pdf -> /gone"]) == []
}

test "a house number alone is never a stray" {
  expect strays_in(["BP-20-1/14.pdf", "BP-20-1/14/7 plans.pdf", "BP-20-2/"]) == []
}
