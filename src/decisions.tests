import ./samples

test "decisions are read in any case, and undecided rows are skipped" {
  text = "stray,home,decision\na/,./,Keep\nb,c/, MOVE \na/,./,\n,,\nd,,move\ne,./, \n"
  expect parse(text) == Decisions {
    keeps: ["a/"],
    moves: [Move { stray: "b", home: "c/" }, Move { stray: "d", home: "" }],
  }

  expect parse("stray,home,decision\n") == Decisions {}
}

test "the file may take any form that a register may" {
  (separator, ending) = (each(",", ";", "\t", "|"), each("\n", "\r\n"))
  rows: List<List<Text>> = [
    ["Decision", "why", " HOME", "Stray "],
    ["move", "x", "b/", `"a, c; d"`],
  ]
  text = each("", "\u{feff}") + rows.map(row => row.join(separator)).join(ending)
  expect parse(text) == Decisions { moves: [Move { stray: "a, c; d", home: "b/" }] }
}

fn complaint(text: Str) -> Text {
  _ = parse(text) catch e { return e.message }
  "nothing"
}

test "a missing column is named" {
  expect complaint("") == "the first line has no column called stray"
  expect complaint("stray,decision\n") == "the first line has no column called home"
  expect complaint("stray,home\n") == "the first line has no column called decision"
}

test "a bad row is given by its line" {
  start = "stray,home,decision\na/,./,keep\n\n"
  expect complaint("{start}b,./,delete") == `line 4: "delete" isn't keep or move`
  expect complaint("{start}b,./").contains("line 4")

  again = each("a", "a/")
  expect complaint("{start}{again},./,{each("keep", "move")}")
    == "line 4: {again} was already decided on line 2"
}

fn entry_for(path: Str, paths: [Text]) -> Text? {
  names = samples.tree_of(paths)
  names.path(try Lookup(names, [path]).entry(path))
}

test "a path fits only as it's printed, with or without its last slash" {
  paths: List<Text> = ["a/b/c.pdf", "b/", "link -> a"]
  expect entry_for(each("a/b", "a/b/"), paths) == "a/b/"
  expect entry_for(each(".", "./"), paths) == "./"

  other = each("", "/", "/a", "a/..", "../", "./a", "a//b", "a/b//", "A", " a", "c.pdf", "link/b")
  expect entry_for(other, paths) is none
}

test "a path that fits two entries fits neither" {
  paths: List<Text> = ["a\t/both", "a\n/both", "a\n/one"]
  expect entry_for(each("a\u{fffd}", "a\u{fffd}/both"), paths) is none
  expect entry_for("a\u{fffd}/one", paths) == "a\n/one"
}

const odd_parts: List<Text> = [
  "=",
  "'",
  "+",
  "-",
  "@",
  ",",
  ";",
  "|",
  `"`,
  " ",
  "\t",
  "\n",
  "é",
  "1",
  "a",
]

test "any name is found again after it's written for a spreadsheet" (first: u8, rest: List<u8>) {
  name = ([first] + rest).map(pick => odd_parts[Int(pick) % odd_parts.size]).join("")
  names = samples.tree_of([name + each("", "/")])
  var writer = csv.Writer.for_people(',')
  writer.write_row(["stray", "home", "decision"])
  writer.write_row([printf.replace_control_chars(names.path(1)), "./", "keep"])
  expect parse(writer.take_text()).keeps_in(names).keys() == [1]
}
