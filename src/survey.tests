import ./samples

fn ranking(paths: [Text]) -> List<Text> {
  (register, names) = (samples.known_permits(), samples.tree_of(paths))
  findings(Layout(register, names)).map(finding => {
    mixed = if finding.is_mixed { ", mixed" } else { "" }
    "{names.path(finding.stray.at)} {finding.confidence().name}{mixed}"
  })
}

test "stronger evidence ranks higher, and then more files" {
  expect ranking([
    "BP-20-1/7 Elm Rd letter.pdf",
    "BP-20-1/9 Elm Rd copy.pdf",
    "BP-20-1/BP-20-2/a.pdf",
    "BP-20-1/BP-20-3 note.pdf",
    "BP-20-3/BP-21-2/a.pdf",
    "BP-20-3/BP-21-2/b.pdf",
    "BP-20-3/BP-21-3/BP-21-3.pdf",
    "BP-21-1/9 Elm Rd copy.pdf",
  ])
    == [
      "BP-20-3/BP-21-3/ high",
      "BP-20-3/BP-21-2/ high",
      "BP-20-1/BP-20-2/ high",
      "BP-20-1/BP-20-3 note.pdf medium",
      "BP-20-1/7 Elm Rd letter.pdf medium",
      "BP-20-1/9 Elm Rd copy.pdf low",
    ]
}

test "a permit for the same address is less likely to be a slip" {
  expect ranking(["BP-20-1/BP-20-4.pdf", "BP-20-1/BP-21-1.pdf"])
    == ["BP-20-1/BP-21-1.pdf medium", "BP-20-1/BP-20-4.pdf medium"]
}

test "a folder that holds a stray of its own is marked" {
  expect ranking(["BP-20-1/BP-20-2/BP-20-3/"]) == ["BP-20-1/BP-20-2/ high, mixed"]
  expect ranking(["BP-20-1/x/BP-20-2 a", "BP-20-1/x/BP-20-2 b", "BP-20-1/x/BP-20-3"])
    == ["BP-20-1/x/ high, mixed"]
}

test "what's only loose ranks low" {
  expect ranking(["BP-20-1/a.pdf", "BP-20-1 fee.pdf"]) == ["BP-20-1 fee.pdf low"]
}

test "a stray ranks lower in a folder that's known only by its contents" {
  expect ranking(["Jones/7 Elm Rd a.pdf", "Jones/7 Elm Rd b.pdf", "Jones/9 Elm Rd.pdf"])
    == ["Jones/9 Elm Rd.pdf low"]
}
