// These tests run the real main on a simulated machine.
import sim
import server/scenarios { CommandResult, main_host, read_file, run_command, write_file }
import ./samples

fn with_office(scene: fn()) {
  scenarios.run(
    main,
    autostart: false,
    files: [
      ("register.csv", samples.register_text),
      ("office/2020/BP-20-1/BP-20-1 application.pdf", ""),
      ("office/2020/BP-20-3/BP-20-3 application.pdf", ""),
    ],
    scene,
  )
}

fn run_survey() -> CommandResult { run_command("register.csv office") }

test "a tidy office exits with 0" with scenarios {
  with_office(() => {
    summary = "No likely strays among 2 files in 3 folders (2 matched to the register).\n"
    expect run_survey() == CommandResult { stdout: summary }
  })
}

const two_strays = """
  2 likely strays among 4 files in 4 folders (3 matched to the register).

  1. 2020/BP-20-1/BP-20-2/
     What: a folder with 1 file, high confidence
     Why:  its name says BP-20-2 (14 Oak Street), but it's filed under BP-20-1 (12 Oak Street)
     Home: 2020/
     Gap:  yes, its folder is missing there

  2. 2020/BP-20-1/7 Elm Rd.pdf
     What: a document, medium confidence
     Why:  its name says 7 Elm Road, but it's filed under BP-20-1 (12 Oak Street)
     Home: 2020/BP-20-3/
     Gap:  no, nothing like it seems to be missing there

  """

test "strays are listed with their homes and gaps, and exit with 1" with scenarios {
  with_office(() => {
    write_file("office/2020/BP-20-1/BP-20-2/scan.pdf", "")
    write_file("office/2020/BP-20-1/7 Elm Rd.pdf", "")
    expect run_survey() == CommandResult { exit_code: 1, stdout: two_strays }
  })
}

test "a name can't run in a terminal or a spreadsheet" with scenarios {
  with_office(() => {
    write_file("office/=BP-20-1/BP-20-2\n\u{1b}[2J/scan.pdf", "")
    expect run_survey().stdout.contains("1. =BP-20-1/BP-20-2\u{fffd}\u{fffd}[2J/\n")
    expect run_command("--csv register.csv office").stdout
      == "\u{feff}rank,confidence,stray,files,why,home,gap,detail,notes,decision\r\n"
        + "\"1\",\"high\",\"'=BP-20-1/BP-20-2\u{fffd}\u{fffd}[2J/\",\"1\","
        + `"its name says BP-20-2 (14 Oak Street), but it's filed under BP-20-1 (12 Oak Street)",`
        + `"./","yes","its folder is missing there","",""`
        + "\r\n"
  })
}

test "a survey that missed a folder isn't clean" with scenarios {
  with_office(() => {
    main_host().edit_disk(disk => disk.denied = ["office/2020/BP-20-3"])
    result = run_survey()
    expect result.exit_code == 3 and result.stdout.contains("there may be more")
    expect result.stderr == "strays: couldn't read 2020/BP-20-3/: access is denied\n"
  })
}

fn refusal(message: Str) -> CommandResult {
  CommandResult { exit_code: 2, stderr: "strays: {message}\n" }
}

test "a survey doesn't start without a register and a tree" with scenarios {
  with_office(() => {
    expect run_command("x.csv office") == refusal("x.csv: no such file or folder")
    expect run_command("register.csv x") == refusal("x: no such file or folder")
    expect run_command("register.csv").exit_code == 2

    write_file("register.csv", "permit,address\n")
    expect run_survey() == refusal("register.csv: it lists no permits")

    write_file("register.csv", [0xff, 0xfe])
    expect run_survey() == refusal(`register.csv: it isn't UTF-8, so save it as "CSV UTF-8"`)
  })
}

test "odd rows in the register are mentioned" with scenarios {
  with_office(() => {
    write_file("register.csv", "permit,address\nBP-20-1,\n")
    expect run_survey().stderr
      == "strays: register.csv: line 2: BP-20-1 has no house number and street to look for\n"
  })
}

// Surveys an office that has just these files.
fn expect_survey(
  register_text: Str,
  paths: [Text],
  exit_code: u8,
  lines: [Text],
  stderr: Str = "",
) {
  scenarios.run(main, autostart: false, files: [("register.csv", register_text)], () => {
    for path in paths { write_file("office/{path}", "") }
    expect run_survey() == CommandResult { exit_code, stdout: lines.join("\n") + "\n", stderr }
  })
}

const street_register = """
  permit,address,related
  BP-2021-0041,12 Oak Street,
  BP-2021-0042,14 Oak Street,
  BP-2021-0043,12 Elm Road,
  BP-2021-0044,14 Oak Street,
  """

test "a house that was dragged into its neighbor goes back to its street" with scenarios {
  paths: List<Text> = [
    "Oak Street/12/BP-2021-0041/fee.pdf",
    "Oak Street/12/14/BP-2021-0042/fee.pdf",
    "Oak Street/12/14/deed.pdf",
  ]
  expect_survey(street_register, paths, 1, [
    "1 likely stray among 3 files in 5 folders (5 matched to the register).",
    "",
    "1. Oak Street/12/14/",
    "   What: a folder with 2 files, high confidence",
    "   Why:  the names in it say 14 Oak Street, but it's filed under 12 Oak Street",
    "   Home: Oak Street/",
    "   Gap:  yes, its folder is missing there",
  ])
}

test "so does a house with two permits, from its neighbor's permit" with scenarios {
  paths: List<Text> = [
    "Oak Street/12/BP-2021-0041/fee.pdf",
    "Oak Street/12/BP-2021-0041/14/BP-2021-0042/fee.pdf",
    "Oak Street/12/BP-2021-0041/14/BP-2021-0044/fee.pdf",
  ]
  expect_survey(street_register, paths, 1, [
    "1 likely stray among 3 files in 6 folders (6 matched to the register).",
    "",
    "1. Oak Street/12/BP-2021-0041/14/",
    "   What: a folder with 2 files, high confidence",
    "   Why:  the names in it say 14 Oak Street, but it's filed under BP-2021-0041 (12 Oak Street)",
    "   Home: Oak Street/",
    "   Gap:  yes, its folder is missing there",
  ])
}

test "so does a house that was dragged into another street" with scenarios {
  paths: List<Text> = [
    "Oak Street/12/BP-2021-0041/fee.pdf",
    "Elm Road/12/BP-2021-0043/fee.pdf",
    "Elm Road/14/BP-2021-0042/fee.pdf",
  ]
  expect_survey(street_register, paths, 1, [
    "1 likely stray among 3 files in 8 folders (8 matched to the register).",
    "",
    "1. Elm Road/14/",
    "   What: a folder with 1 file, high confidence",
    "   Why:  the names in it say 14 Oak Street, but it's filed under Elm Road",
    "   Home: Oak Street/",
    "   Gap:  yes, its folder is missing there",
  ])
}

test "so does one that was dragged into a house with no permits" with scenarios {
  expect_survey(street_register, ["Oak Street/16/14/BP-2021-0042/fee.pdf"], 1, [
    "1 likely stray among 1 file in 4 folders (3 matched to the register).",
    "",
    "1. Oak Street/16/14/",
    "   What: a folder with 1 file, high confidence",
    "   Why:  the names in it say 14 Oak Street, but it's filed under 16, a house that isn't in the register",
    "   Home: Oak Street/",
    "   Gap:  yes, its folder is missing there",
  ])
}

test "a permit with no address doesn't hide the house that's buried in it" with scenarios {
  expect_survey(
    "{street_register}\nBP-2021-0060,,",
    ["BP-2021-0060/14 Oak Street/BP-2021-0042/fee.pdf"],
    1,
    [
      "1 likely stray among 1 file in 3 folders (3 matched to the register).",
      "",
      "1. BP-2021-0060/14 Oak Street/",
      "   What: a folder with 1 file, high confidence",
      "   Why:  its name says 14 Oak Street, but it's filed under BP-2021-0060",
      "   Home: ./",
      "   Gap:  yes, its folder is missing there",
    ],
    stderr: "strays: register.csv: line 6: BP-2021-0060 has no house number and street to look for\n",
  )
}

test "a numbered folder with nothing to give its street is left alone" with scenarios {
  paths: List<Text> = ["Oak Street/12/BP-2021-0041/fee.pdf", "Oak Street/12/14/photo.jpg"]
  expect_survey(street_register, paths, 0, [
    "No likely strays among 2 files in 4 folders (3 matched to the register).",
  ])
}

test "a folder with another number than its permit's house is no house" with scenarios {
  paths: List<Text> = [
    "Oak Street/12/BP-2021-0041/fee.pdf",
    "Oak Street/14/BP-2021-0044/fee.pdf",
    "Oak Street/12/3/photo.jpg",
    "Oak Street/12/3/BP-2021-0042/fee.pdf",
  ]
  expect_survey(street_register, paths, 1, [
    "1 likely stray among 4 files in 7 folders (6 matched to the register).",
    "",
    "1. Oak Street/12/3/BP-2021-0042/",
    "   What: a folder with 1 file, high confidence",
    "   Why:  its name says BP-2021-0042 (14 Oak Street), but it's filed under 12 Oak Street",
    "   Home: Oak Street/14/",
    "   Gap:  yes, its folder is missing there",
  ])
}

test "a town with no comma doesn't hide a folder's address" with scenarios {
  register_text = """
    permit,address,related
    BP-2021-0041,12 Oak Street Springfield IL 62701,
    BP-2021-0042,14 Oak Street Springfield IL 62701,
    """

  paths: List<Text> = ["12 Oak Street/deed.pdf", "12 Oak Street/14 Oak Street/plan.pdf"]
  expect_survey(register_text, paths, 1, [
    "1 likely stray among 2 files in 2 folders (2 matched to the register).",
    "",
    "1. 12 Oak Street/14 Oak Street/",
    "   What: a folder with 1 file, high confidence",
    "   Why:  its name says 14 Oak Street Springfield IL 62701, but it's filed under 12 Oak Street Springfield IL 62701",
    "   Home: ./",
    "   Gap:  yes, its folder is missing there",
  ])
}

test "nor a document's, though CT may also mean Court" with scenarios {
  register_text = """
    permit,address,related
    BP-2021-0041,12 Oak Street Hartford CT 06101,
    BP-2021-0042,14 Oak Street Hartford CT 06101,
    """

  paths: List<Text> = ["BP-2021-0041/14 Oak St plan.pdf", "BP-2021-0042/fee.pdf"]
  expect_survey(register_text, paths, 1, [
    "1 likely stray among 2 files in 2 folders (2 matched to the register).",
    "",
    "1. BP-2021-0041/14 Oak St plan.pdf",
    "   What: a document, medium confidence",
    "   Why:  its name says 14 Oak Street Hartford CT 06101, but it's filed under BP-2021-0041 (12 Oak Street Hartford CT 06101)",
    "   Home: BP-2021-0042/",
    "   Gap:  no, nothing like it seems to be missing there",
  ])
}

test "a direction before the town is part of the street" with scenarios {
  register_text = """
    permit,address,related
    BP-2021-0041,100 Main St N Springfield IL 62701,
    BP-2021-0042,100 Main St S Springfield IL 62701,
    """

  paths: List<Text> = ["100 Main St N/deed.pdf", "100 Main St N/100 Main St S/plan.pdf"]
  expect_survey(register_text, paths, 1, [
    "1 likely stray among 2 files in 2 folders (2 matched to the register).",
    "",
    "1. 100 Main St N/100 Main St S/",
    "   What: a folder with 1 file, high confidence",
    "   Why:  its name says 100 Main St S Springfield IL 62701, but it's filed under 100 Main St N Springfield IL 62701",
    "   Home: ./",
    "   Gap:  yes, its folder is missing there",
  ])
}

test "a permit is found in one that isn't in the register" with scenarios {
  paths: List<Text> = [
    "BP-2021-0041/fee.pdf",
    "BP-2021-0040/fee.pdf",
    "BP-2021-0040/Plans/BP-2021-0042/fee.pdf",
  ]
  expect_survey(street_register, paths, 1, [
    "1 likely stray among 3 files in 4 folders (2 matched to the register).",
    "",
    "1. BP-2021-0040/Plans/BP-2021-0042/",
    "   What: a folder with 1 file, high confidence",
    "   Why:  its name says BP-2021-0042 (14 Oak Street), but it's filed under BP-2021-0040, a permit that isn't in the register",
    "   Home: ./",
    "   Gap:  yes, its folder is missing there",
  ])
}

test "an unregistered permit at the same address is no home" with scenarios {
  paths: List<Text> = [
    "BP-2021-0041 12 Oak St/BP-2021-0042 14 Oak St/fee.pdf",
    "BP-2019-0007 14 Oak St/fee.pdf",
    "BP-2021-0043 12 Elm Rd/fee.pdf",
  ]
  expect_survey(street_register, paths, 1, [
    "1 likely stray among 3 files in 4 folders (4 matched to the register).",
    "",
    "1. BP-2021-0041 12 Oak St/BP-2021-0042 14 Oak St/",
    "   What: a folder with 1 file, high confidence",
    "   Why:  its name says BP-2021-0042 (14 Oak Street), but it's filed under BP-2021-0041 (12 Oak Street)",
    "   Home: ./",
    "   Gap:  yes, its folder is missing there",
  ])
}

test "nor is a side folder, where the office files by number" with scenarios {
  paths: List<Text> = [
    "2021/BP-2021-0041/fee.pdf",
    "2021/BP-2021-0041/BP-2021-0042/fee.pdf",
    "2021/BP-2021-0043/fee.pdf",
    "Complaints/14 Oak St/letter.pdf",
  ]
  expect_survey(street_register, paths, 1, [
    "1 likely stray among 4 files in 6 folders (4 matched to the register).",
    "",
    "1. 2021/BP-2021-0041/BP-2021-0042/",
    "   What: a folder with 1 file, high confidence",
    "   Why:  its name says BP-2021-0042 (14 Oak Street), but it's filed under BP-2021-0041 (12 Oak Street)",
    "   Home: 2021/",
    "   Gap:  yes, its folder is missing there",
  ])
}

const two_year_register = """
  permit,address,related
  BP-2021-0041,12 Oak Street,
  BP-2021-0042,14 Oak Street,
  BP-2021-0043,12 Elm Road,
  BP-2022-0001,20 Oak Street,
  BP-2022-0002,22 Elm Road,
  """

test "a permit that slipped into another year goes to its own year's street" with scenarios {
  paths: List<Text> = [
    "2021/Oak Street/BP-2021-0041/fee.pdf",
    "2021/Elm Road/BP-2021-0043/fee.pdf",
    "2022/Oak Street/BP-2022-0001/fee.pdf",
    "2022/Elm Road/BP-2022-0002/fee.pdf",
    "2022/Oak Street/BP-2022-0001/BP-2021-0042/fee.pdf",
  ]
  expect_survey(two_year_register, paths, 1, [
    "1 likely stray among 5 files in 11 folders (9 matched to the register).",
    "",
    "1. 2022/Oak Street/BP-2022-0001/BP-2021-0042/",
    "   What: a folder with 1 file, high confidence",
    "   Why:  its name says BP-2021-0042 (14 Oak Street), but it's filed under BP-2022-0001 (20 Oak Street)",
    "   Home: 2021/Oak Street/",
    "   Gap:  yes, its folder is missing there",
  ])
}

test "unless the office doesn't go by the number's year" with scenarios {
  paths: List<Text> = [
    "2021/Oak Street/BP-2021-0041/fee.pdf",
    "2022/Elm Road/BP-2021-0043/fee.pdf",
    "2022/Oak Street/BP-2022-0001/fee.pdf",
    "2022/Elm Road/BP-2022-0002/fee.pdf",
    "2022/Oak Street/BP-2022-0001/BP-2021-0042/fee.pdf",
  ]
  expect_survey(two_year_register, paths, 1, [
    "1 likely stray among 5 files in 10 folders (8 matched to the register).",
    "",
    "1. 2022/Oak Street/BP-2022-0001/BP-2021-0042/",
    "   What: a folder with 1 file, high confidence",
    "   Why:  its name says BP-2021-0042 (14 Oak Street), but it's filed under BP-2022-0001 (20 Oak Street)",
    "   Home: 2022/Oak Street/",
    "   Gap:  yes, its folder is missing there",
  ])
}

test "marks are read under Related Permit No." with scenarios {
  register_text = """
    Permit No.,Site Address,Related Permit No.
    BP-2021-0041,12 Oak Street,
    BP-2021-0042,14 Oak Street,BP-2021-0040
    EL-2021-0007,12 Oak Street,BP-2021-0041
    """

  paths: List<Text> = [
    "BP-2021/BP-2021-0041/fee.pdf",
    "BP-2021/BP-2021-0041/EL-2021-0007/fee.pdf",
    "BP-2021/BP-2021-0040/BP-2021-0042/fee.pdf",
  ]
  expect_survey(
    register_text,
    paths,
    0,
    ["No likely strays among 3 files in 5 folders (3 matched to the register)."],
    stderr: "strays: register.csv: line 3: the related permit BP-2021-0040 isn't in the register\n",
  )
}

test "marks under an unknown heading get a warning, and change nothing else" with scenarios {
  register_text = """
    permit,address,Master
    BP-2021-0041,12 Oak Street,
    EL-2021-0007,12 Oak Street,BP-2021-0041
    """

  paths: List<Text> = [
    "BP-2021-0041/fee.pdf",
    "BP-2021-0041/EL-2021-0007/fee.pdf",
  ]
  expect_survey(
    register_text,
    paths,
    1,
    [
      "1 likely stray among 2 files in 2 folders (2 matched to the register).",
      "",
      "1. BP-2021-0041/EL-2021-0007/",
      "   What: a folder with 1 file, high confidence",
      "   Why:  its name says EL-2021-0007 (12 Oak Street), but it's filed under BP-2021-0041 (12 Oak Street)",
      "   Home: ./",
      "   Gap:  yes, its folder is missing there",
    ],
    stderr: "strays: register.csv: the column \"Master\" has other rows' permit numbers but isn't read, so call it \"related\" if it marks relatives\n",
  )
}

test "a second download stays with its permit" with scenarios {
  register_text = """
    permit,address,related
    BP-2021-0041,12 Oak Street,
    BP-2021-0041-1,12 Oak Street,
    """

  paths: List<Text> = [
    "BP-2021-0041/BP-2021-0041.pdf",
    "BP-2021-0041/BP-2021-0041 (1).pdf",
    "BP-2021-0041-1/fee.pdf",
  ]
  expect_survey(register_text, paths, 0, [
    "No likely strays among 3 files in 2 folders (2 matched to the register).",
  ])
}

const decided_register = """
  permit,address,related
  BP-2021-0041,12 Oak Street,
  BP-2021-0042,14 Oak Street,
  BP-2021-0043,12 Elm Road,
  BP-2021-0044,9 Mill Lane,
  """

// Each file holds the path that it starts at.
fn with_files(paths: [Text], scene: fn()) {
  scenarios.run(main, autostart: false, files: [("register.csv", decided_register)], () => {
    for path in paths { write_file("office/{path}", path) }
    scene()
  })
}

fn decide(rows: [Text]) {
  write_file("decisions.csv", "stray,home,decision\n" + rows.join("\n"))
}

fn run_decided(options: Str = "") -> CommandResult {
  run_command("--decisions decisions.csv {options} register.csv office")
}

fn printed(exit_code: u8, lines: [Text]) -> CommandResult {
  CommandResult { exit_code, stdout: lines.join("\n") + "\n" }
}

test "kept strays aren't listed, and other keeps are ignored" with scenarios {
  paths: List<Text> = [
    "BP-2021-0041/fee.pdf",
    "BP-2021-0041/Notice to 14 Oak St.pdf",
    "BP-2021-0041/Precedent/BP-2021-0043 plan.pdf",
    "BP-2021-0041/Precedent/BP-2021-0043 ruling.pdf",
    "BP-2021-0042/fee.pdf",
    "BP-2021-0043/fee.pdf",
  ]
  with_files(paths, () => {
    write_file(
      "decisions.csv",
      "\u{feff}rank;stray;home;decision\r\n"
        + "1;BP-2021-0041/Precedent;BP-2021-0043/;Keep\r\n"
        + "2;BP-2021-0041/Notice to 14 Oak St.pdf;BP-2021-0042/;keep\r\n"
        + "3;BP-2021-0043/gone.pdf;BP-2021-0042/;keep\r\n",
    )
    expect run_decided() == printed(0, [
      "No likely strays among 6 files in 4 folders (3 matched to the register).",
      "Kept as decided: 2.",
    ])
  })
}

test "a permit that's buried in a kept one is listed" with scenarios {
  paths: List<Text> = [
    "BP-2021-0041/fee.pdf",
    "BP-2021-0041/BP-2021-0042/fee.pdf",
    "BP-2021-0041/BP-2021-0042/BP-2021-0043/fee.pdf",
  ]
  with_files(paths, () => {
    decide([
      "BP-2021-0041/BP-2021-0042/,./,keep",
      "BP-2021-0041/BP-2021-0042/BP-2021-0043/,./,move",
    ])
    expect run_decided() == printed(1, [
      "1 likely stray among 3 files in 3 folders (3 matched to the register).",
      "Kept as decided: 1.",
      "",
      "1. BP-2021-0041/BP-2021-0042/BP-2021-0043/",
      "   What: a folder with 1 file, high confidence",
      "   Why:  its name says BP-2021-0043 (12 Elm Road), but it's filed under BP-2021-0042 (14 Oak Street)",
      "   Home: ./",
      "   Gap:  yes, its folder is missing there",
    ])
  })
}

test "the next spreadsheet carries on keeps, and not moves" with scenarios {
  paths: List<Text> = [
    "BP-2021-0041/fee.pdf",
    "BP-2021-0041/Notice to 14 Oak St.pdf",
    "BP-2021-0042/fee.pdf",
    "BP-2021-0043/fee.pdf",
    "BP-2021-0043/BP-2021-0041 letter.pdf",
  ]
  with_files(paths, () => {
    decide([
      "BP-2021-0041/Notice to 14 Oak St.pdf,BP-2021-0042/,keep",
      "BP-2021-0043/BP-2021-0041 letter.pdf,BP-2021-0041/,move",
    ])
    next = run_decided("--csv")
    expect next == printed(1, [
      "\u{feff}rank,confidence,stray,files,why,home,gap,detail,notes,decision\r",
      "1,medium,BP-2021-0043/BP-2021-0041 letter.pdf,1,\"its name says BP-2021-0041 (12 Oak Street), but it's filed under BP-2021-0043 (12 Elm Road)\",BP-2021-0041/,no,nothing like it seems to be missing there,,\r",
      ",medium,BP-2021-0041/Notice to 14 Oak St.pdf,1,\"its name says 14 Oak Street, but it's filed under BP-2021-0041 (12 Oak Street)\",BP-2021-0042/,no,nothing like it seems to be missing there,,keep\r",
    ])

    write_file("decisions.csv", next.stdout)
    expect run_decided("--csv") == next
  })
}

test "the count of keeps ends the summary, even of an incomplete survey" with scenarios {
  with_files(["BP-2021-0041/BP-2021-0042.pdf", "Locked/a.pdf"], () => {
    main_host().edit_disk(disk => disk.denied = ["office/Locked"])
    decide(["BP-2021-0041/BP-2021-0042.pdf,,keep"])
    result = run_decided()
    expect result.exit_code == 3 and result.stdout.ends_with("may be more.\nKept as decided: 1.\n")
  })
}

test "a survey doesn't start with decisions that can't be read" with scenarios {
  with_office(() => {
    expect run_decided() == refusal("decisions.csv: no such file or folder")

    write_file("decisions.csv", [0xff, 0xfe])
    expect run_decided() == refusal(`decisions.csv: it isn't UTF-8, so save it as "CSV UTF-8"`)

    decide(["a/,./,keep", "a,./,move"])
    expect run_decided() == refusal("decisions.csv: line 3: a was already decided on line 2")
  })
}

test "a permit is moved out of a kept one" with scenarios {
  paths: List<Text> = [
    "BP-2021-0041/fee.pdf",
    "BP-2021-0041/BP-2021-0042/fee.pdf",
    "BP-2021-0041/BP-2021-0042/BP-2021-0043/fee.pdf",
  ]
  with_files(paths, () => {
    decide([
      "BP-2021-0041/BP-2021-0042/,./,keep",
      "BP-2021-0041/BP-2021-0042/BP-2021-0043/,./,move",
    ])
    expect run_decided().exit_code == 1
    expect run_decided("--move") == printed(0, [
      "Moved BP-2021-0041/BP-2021-0042/BP-2021-0043/ to ./",
      "",
      "No likely strays among 3 files in 3 folders (3 matched to the register).",
      "Kept as decided: 1.",
    ])
  })
}

test "a bad row stops every move, and a home that has moved is followed" with scenarios {
  paths: List<Text> = [
    "BP-2021-0041/fee.pdf",
    "BP-2021-0041/BP-2021-0042/fee.pdf",
    "BP-2021-0041/BP-2021-0042/Plans/site.pdf",
    "BP-2021-0043/fee.pdf",
    "BP-2021-0043/BP-2021-0042 roof.pdf",
  ]
  with_files(paths, () => {
    decide([
      "BP-2021-0041/BP-2021-0042/,./,move",
      "BP-2021-0043/BP-2021-0042 roof.pdf,BP-2021-0041/BP-2021-0042/,delete",
    ])
    expect run_decided("--move") == refusal(`decisions.csv: line 3: "delete" isn't keep or move`)

    decide([
      "BP-2021-0041/BP-2021-0042/,./,MOVE",
      "BP-2021-0043/BP-2021-0042 roof.pdf,BP-2021-0041/BP-2021-0042/Plans,move",
    ])
    expect run_decided("--move") == printed(0, [
      "Moved BP-2021-0041/BP-2021-0042/ to ./",
      "Moved BP-2021-0043/BP-2021-0042 roof.pdf to BP-2021-0042/Plans/",
      "",
      "No likely strays among 5 files in 4 folders (3 matched to the register).",
    ])
  })
}

test "a row that's left doesn't stop the others" with scenarios {
  paths: List<Text> = [
    "BP-2021-0041/fee.pdf",
    "BP-2021-0041/BP-2021-0042 letter.pdf",
    "BP-2021-0042/fee.pdf",
    "BP-2021-0043/fee.pdf",
    "BP-2021-0043/BP-2021-0042 letter.pdf",
  ]
  with_files(paths, () => {
    decide([
      "BP-2021-0043/BP-2021-0042 letter.pdf,BP-2021-0042/,move",
      "BP-2021-0041/BP-2021-0042 letter.pdf,BP-2021-0042/,move",
      "BP-2021-0041/fee.pdf,./,move",
    ])
    expect run_decided("--move") == printed(3, [
      "Moved BP-2021-0043/BP-2021-0042 letter.pdf to BP-2021-0042/",
      "Left BP-2021-0041/BP-2021-0042 letter.pdf: that name is taken there",
      "Left BP-2021-0041/fee.pdf: it isn't on the list",
      "",
      "1 likely stray among 5 files in 3 folders (3 matched to the register).",
      "",
      "1. BP-2021-0041/BP-2021-0042 letter.pdf",
      "   What: a document, medium confidence",
      "   Why:  its name says BP-2021-0042 (14 Oak Street), but it's filed under BP-2021-0041 (12 Oak Street)",
      "   Home: BP-2021-0042/",
      "   Gap:  no, that name is already taken there, so compare the two before moving it",
    ])
  })
}

test "a permit isn't moved into another, into itself or out of the tree" with scenarios {
  paths: List<Text> = [
    "BP-2021-0041/fee.pdf",
    "BP-2021-0041/BP-2021-0042/a.pdf",
    "BP-2021-0041/BP-2021-0042/b.pdf",
    "BP-2021-0041/BP-2021-0042/Plans/site.pdf",
    "BP-2021-0041/BP-2021-0043/a.pdf",
    "BP-2021-0041/BP-2021-0043/b.pdf",
    "BP-2021-0041/BP-2021-0044/a.pdf",
    "BP-2021-0040/fee.pdf",
  ]
  with_files(paths, () => {
    decide([
      "BP-2021-0041/BP-2021-0044/,BP-2021-0040/,move",
      "BP-2021-0041/BP-2021-0042/,BP-2021-0041/BP-2021-0042/Plans/,move",
      "BP-2021-0041/BP-2021-0043/,../,move",
    ])
    expect run_decided("--move") == printed(3, [
      "Left BP-2021-0041/BP-2021-0044/: a permit would be buried there",
      "Left BP-2021-0041/BP-2021-0042/: its home is inside it",
      "Left BP-2021-0041/BP-2021-0043/: its home isn't a folder in the tree",
      "",
      "3 likely strays among 8 files in 6 folders (4 matched to the register).",
      "",
      "1. BP-2021-0041/BP-2021-0042/",
      "   What: a folder with 3 files, high confidence",
      "   Why:  its name says BP-2021-0042 (14 Oak Street), but it's filed under BP-2021-0041 (12 Oak Street)",
      "   Home: ./",
      "   Gap:  yes, its folder is missing there",
      "",
      "2. BP-2021-0041/BP-2021-0043/",
      "   What: a folder with 2 files, high confidence",
      "   Why:  its name says BP-2021-0043 (12 Elm Road), but it's filed under BP-2021-0041 (12 Oak Street)",
      "   Home: ./",
      "   Gap:  yes, its folder is missing there",
      "",
      "3. BP-2021-0041/BP-2021-0044/",
      "   What: a folder with 1 file, high confidence",
      "   Why:  its name says BP-2021-0044 (9 Mill Lane), but it's filed under BP-2021-0041 (12 Oak Street)",
      "   Home: ./",
      "   Gap:  yes, its folder is missing there",
    ])
  })
}

test "moving needs decisions, and can't print a spreadsheet" with scenarios {
  with_office(() => {
    decide([])
    for result in [run_command("--move register.csv office"), run_decided("--move --csv")] {
      expect result.exit_code == 2 and result.stdout == "" and result.stderr.contains("--move")
    }
  })
}

test "with no rows to move, there's only the report" with scenarios {
  with_office(() => {
    decide([])
    expect run_decided("--move") == run_survey()
  })
}

test "an incomplete survey still moves, and exits with 3" with scenarios {
  with_files(["BP-2021-0041/BP-2021-0042/fee.pdf", "Locked/a.pdf"], () => {
    main_host().edit_disk(disk => disk.denied = ["office/Locked"])
    decide(["BP-2021-0041/BP-2021-0042,.,move"])
    result = run_decided("--move")
    expect result.exit_code == 3 and result.stdout.starts_with("Moved ")
  })
}

const fee = "BP-2021-0041/BP-2021-0042/fee.pdf"
const roof = "BP-2021-0043/BP-2021-0042 roof.pdf"

// The permit goes to the top, and then its paper follows it.
fn with_two_moves(scene: fn()) {
  with_files([fee, roof], () => {
    decide(["BP-2021-0041/BP-2021-0042/,./,move", "{roof},BP-2021-0041/BP-2021-0042/,move"])
    scene()
  })
}

// How many of the places that those moves could reach have a file with these contents.
fn copies_of(contents: Str) -> Int {
  ["BP-2021-0041/BP-2021-0042", "BP-2021-0042", "BP-2021-0043"].sum(folder => {
    ["fee.pdf", "BP-2021-0042 roof.pdf"].count(
      name => read_file("office/{folder}/{name}") == contents
    )
  })
}

test "a line that can't be printed stops the moves" with scenarios {
  with_two_moves(() => {
    process = scenarios.start_command(
      "--decisions decisions.csv --move register.csv office",
      has_piped_output: true,
    )

    process.close_output()
    expect process.wait_for_exit(1m) == 3
    expect read_file("office/BP-2021-0042/fee.pdf") == fee and read_file("office/{roof}") == roof
  })
}

const operation_limit = 120

// Runs the moves, and calls `meanwhile` before one of their file operations, trying each in turn.
fn interrupt_moves(meanwhile: concurrent fn(Int)) -> CommandResult {
  operation = each(1..=operation_limit)
  (result, interruption) = sim.pause_at_file_operation(
    operation,
    1m,
    () => run_decided("--move"),
    caller => meanwhile(caller),
  )
  if operation == operation_limit { expect interruption is none }
  result
}

test "a kill at any moment leaves each file in just one place" with scenarios {
  with_two_moves(() => {
    _ = interrupt_moves(caller => sim.kill(caller))
    expect copies_of(fee) == 1 and copies_of(roof) == 1
  })
}

test "a failing disk loses nothing, even if the power is then cut" with scenarios {
  with_two_moves(() => {
    result = simulate(() => run_decided("--move"))
    expect copies_of(fee) >= 1 and copies_of(roof) >= 1

    // An old name can come back only if the move couldn't be saved.
    if result.exit_code == 0 and result.stderr == "" {
      expect copies_of(fee) + copies_of(roof) == 2
    }
  })
}

test "what someone files under that name meanwhile is never overwritten" with scenarios {
  with_two_moves(() => {
    path = "office/BP-2021-0042/BP-2021-0042 roof.pdf"
    _ = interrupt_moves(_ => if read_file(path) is none {
      write_file(path, "new")
      write_file("filed", "")
    })

    expect copies_of(fee) == 1 and copies_of(roof) == 1
    expect read_file(path) == if read_file("filed") is none { roof } else { "new" }
  })
}

test "two runs at once lose nothing" with scenarios {
  with_two_moves(() => {
    _ = interrupt_moves(_ => { _ = run_decided("--move") })
    expect read_file("office/BP-2021-0042/fee.pdf") == fee
    expect copies_of(fee) == 1 and copies_of(roof) == 1
  })
}

const letter = "BP-2021-0041/BP-2021-0042 letter.pdf"

const letter_listing: List<Text> = [
  "",
  "1. BP-2021-0041/BP-2021-0042 letter.pdf",
  "   What: a document, medium confidence",
  "   Why:  its name says BP-2021-0042 (14 Oak Street), but it's filed under BP-2021-0041 (12 Oak Street)",
  "   Home: ./",
  "   Gap:  no, there's no folder for it yet, and this is where one would go",
]

test "a document gets the folder that it's waiting for, named as in the register" with scenarios {
  with_files(["2021/BP-2021-0041/fee.pdf", "2021/BP-2021-0041/bp_2021_42 letter.pdf"], () => {
    decide(["2021/BP-2021-0041/bp_2021_42 letter.pdf,2021/,move"])
    expect run_decided("--move") == printed(0, [
      "Moved 2021/BP-2021-0041/bp_2021_42 letter.pdf to 2021/BP-2021-0042/ (a new folder)",
      "",
      "No likely strays among 2 files in 3 folders (2 matched to the register).",
    ])
  })
}

test "later rows with the same permit and home go into the same folder" with scenarios {
  paths: List<Text> = [
    "BP-2021-0041/fee.pdf",
    "BP-2021-0043/fee.pdf",
    letter,
    "BP-2021-0041/BP-2021-0044 notice.pdf",
    "BP-2021-0043/BP-2021-0042 plan.pdf",
  ]
  with_files(paths, () => {
    decide([
      "{letter},./,move",
      "BP-2021-0041/BP-2021-0044 notice.pdf,./,move",
      "BP-2021-0043/BP-2021-0042 plan.pdf,.,move",
    ])
    expect run_decided("--move") == printed(0, [
      "Moved {letter} to BP-2021-0042/ (a new folder)",
      "Moved BP-2021-0041/BP-2021-0044 notice.pdf to BP-2021-0044/ (a new folder)",
      "Moved BP-2021-0043/BP-2021-0042 plan.pdf to BP-2021-0042/",
      "",
      "No likely strays among 5 files in 4 folders (4 matched to the register).",
    ])
  })
}

test "the folder is made in a home that a clerk corrected" with scenarios {
  with_files(["BP-2021-0041/fee.pdf", "Pending/checklist.txt", letter], () => {
    decide(["{letter},Pending/,move"])
    expect run_decided("--move") == printed(0, [
      "Moved {letter} to Pending/BP-2021-0042/ (a new folder)",
      "",
      "No likely strays among 3 files in 3 folders (2 matched to the register).",
    ])
  })
}

test "none is made for an address, or for a permit that has one" with scenarios {
  paths: List<Text> = [
    "BP-2021-0041/fee.pdf",
    "BP-2021-0043/fee.pdf",
    "BP-2021-0041/9 Mill Lane letter.pdf",
    "BP-2021-0041/BP-2021-0043 plan.pdf",
  ]
  with_files(paths, () => {
    decide([
      "BP-2021-0041/9 Mill Lane letter.pdf,./,move",
      "BP-2021-0041/BP-2021-0043 plan.pdf,BP-2021-0043/,move",
    ])
    expect run_decided("--move") == printed(0, [
      "Moved BP-2021-0041/9 Mill Lane letter.pdf to ./",
      "Moved BP-2021-0041/BP-2021-0043 plan.pdf to BP-2021-0043/",
      "",
      "No likely strays among 4 files in 2 folders (2 matched to the register).",
    ])
  })
}

test "nor is a home that's missing" with scenarios {
  with_files(["BP-2021-0041/fee.pdf", letter], () => {
    decide(["{letter},2021/,move"])
    lines: List<Text> = [
      "Left {letter}: its home isn't a folder in the tree",
      "",
      "1 likely stray among 2 files in 1 folder (1 matched to the register).",
    ]
    expect run_decided("--move") == printed(3, lines + letter_listing)
  })
}

test "a file may have taken the folder's name" with scenarios {
  with_files(["BP-2021-0041/fee.pdf", "BP-2021-0042", letter], () => {
    decide(["{letter},./,move"])
    lines: List<Text> = [
      "Left {letter}: that name is taken there",
      "",
      "1 likely stray among 3 files in 1 folder (1 matched to the register).",
    ]
    expect run_decided("--move") == printed(3, lines + letter_listing)
  })
}

test "no folder is made without --move" with scenarios {
  with_files(["BP-2021-0041/fee.pdf", letter], () => {
    decide(["{letter},./,move"])
    lines: List<Text> = ["1 likely stray among 2 files in 1 folder (1 matched to the register)."]
    expect run_decided() == printed(1, lines + letter_listing)
  })
}

// Two documents are waiting for one folder, in a home that's empty.
fn with_waiting_documents(scene: fn()) {
  with_files([letter, roof], () => {
    main_host().edit_disk(disk => disk.folders["office/Pending"] = true)
    decide(["{letter},Pending/,move", "{roof},Pending/,move"])
    scene()
  })
}

const new_folder = "Pending/BP-2021-0042/"

fn path_in(folder: Str, document: Str) -> Text {
  (_, some(name)) = document.cut_last('/') else panic("it starts in a folder")
  folder + name
}

fn is_in(folder: Str, document: Str) -> Bool {
  read_file("office/{path_in(folder, document)}") == document
}

fn is_unmoved(document: Str) -> Bool { read_file("office/{document}") == document }

// The folders that the output says the document has moved to.
fn folders_given(output: Str, document: Str) -> List<Text> {
  output.lines().filter_map(line => {
    copy try line.trim_suffix(" (a new folder)").strip_prefix("Moved {document} to ")
  })
}

fn expect_true_lines(result: CommandResult) {
  for document in [letter, roof] {
    if folders_given(result.stdout, document).first() is some(folder) {
      // A move that was printed may be undone only by the power cut that the run has warned of.
      was_warned = result.stderr.contains("failed after moving \"{path_in(folder, document)}\"")
      expect folder == new_folder
      expect is_in(folder, document) or (was_warned and is_unmoved(document))
    } else {
      expect is_unmoved(document) or is_in(new_folder, document)
    }
  }
}

test "a kill at any moment leaves each waiting document in just one place" with scenarios {
  with_waiting_documents(() => {
    expect_true_lines(interrupt_moves(caller => sim.kill(caller)))
    for document in [letter, roof] { expect is_in(new_folder, document) != is_unmoved(document) }
  })
}

test "after a kill at any moment, the same spreadsheet finishes the job" with scenarios {
  set_time_limit(120s)
  with_waiting_documents(() => {
    _ = interrupt_moves(caller => sim.kill(caller))
    expect_true_lines(run_decided("--move"))
    for document in [letter, roof] { expect is_in(new_folder, document) }
  })
}

test "a permit's papers end up in one folder, whichever day each is marked" with scenarios {
  set_time_limit(120s)
  (number, name) = each(("EL-7", "EL-7"), ("2021/104", "2021-104"), ("104", "104"))
  papers = List.filled_by(3, n => "BP-2021-0041/Permit {name} page {n}.pdf")
  (home, first_day, is_locked) = (each("./", "Pending/"), each(1..=3), each(false, true))
  with_files(papers + ["Pending/a.txt", "Personnel/a.txt"], () => {
    write_file("register.csv", "{decided_register}\n{number},3 Ash Way,")
    if is_locked {
      main_host().edit_disk(disk => disk.denied = ["office/Personnel"])
    }

    var output = ""
    for marked in [first_day, papers.size] {
      decide(papers[..marked].map(paper => "{paper},{home},move"))
      output.add(run_decided("--move").stdout)
    }

    folder = "{home.trim_prefix("./")}{name}/"
    for paper in papers {
      expect folders_given(output, paper) == [folder] and is_in(folder, paper)
    }

    expect output.count("(a new folder)") == 1
  })
}

test "a failing disk or a power cut loses nothing with a new folder" with scenarios {
  with_waiting_documents(() => expect_true_lines(simulate(() => run_decided("--move"))))
}

test "a document gets its folder though some other part of the tree can't be read" with scenarios {
  with_files([letter, "Locked/a.pdf"], () => {
    main_host().edit_disk(disk => disk.denied = ["office/Locked"])
    decide(["{letter},./,move"])
    result = run_decided("--move")
    expect result.exit_code == 3
    expect result.stdout.lines()[0] == "Moved {letter} to BP-2021-0042/ (a new folder)"
  })
}

const plan = "2021/BP-2021-0041/BP-2021-0042 plan.pdf"

test "an old row sends a document into the folder that's been made since" with scenarios {
  with_files(
    ["2021/BP-2021-0041/fee.pdf", plan, "2021/BP-2021-0042/BP-2021-0042 letter.pdf"],
    () => {
      decide(["{plan},2021/,move"])
      expect run_decided("--move") == printed(0, [
        "Moved {plan} to 2021/BP-2021-0042/",
        "",
        "No likely strays among 3 files in 3 folders (2 matched to the register).",
      ])
    },
  )
}

test "unless its name is taken in that folder" with scenarios {
  with_files(["2021/BP-2021-0041/fee.pdf", plan, "2021/BP-2021-0042/BP-2021-0042 plan.pdf"], () => {
    decide(["{plan},2021/,move"])
    expect run_decided("--move") == printed(3, [
      "Left {plan}: that name is taken there",
      "",
      "1 likely stray among 3 files in 3 folders (2 matched to the register).",
      "",
      "1. {plan}",
      "   What: a document, medium confidence",
      "   Why:  its name says BP-2021-0042 (14 Oak Street), but it's filed under BP-2021-0041 (12 Oak Street)",
      "   Home: 2021/BP-2021-0042/",
      "   Gap:  no, that name is already taken there, so compare the two before moving it",
    ])
  })
}

test "two runs that make one folder lose nothing, and say where each document is" with scenarios {
  with_waiting_documents(() => {
    first = interrupt_moves(_ => write_file("second.txt", run_decided("--move").stdout))
    output = first.stdout + (read_file("second.txt") else "")
    for document in [letter, roof] {
      folders = folders_given(output, document)
      expect not folders.is_empty() and not is_unmoved(document)
      expect folders.all(folder => folder == new_folder) and is_in(new_folder, document)
    }
  })
}

test "a home that's removed at any moment isn't made again" with scenarios {
  with_waiting_documents(() => {
    result = interrupt_moves(_ => main_host().edit_disk(disk => {
      if not disk.is_folder("office/Pending/BP-2021-0042") {
        _ = disk.folders.swap_remove("office/Pending")
        disk.write_file("removed", "")
      }
    }))

    expect_true_lines(result)
    expect is_unmoved(letter) == (read_file("removed") is not none)
  })
}

test "a buried permit is found, though its number and its house's look like a date" with scenarios {
  register_text = """
    permit,address,related
    2021-41,12 Oak Street,
    2021-42,14 Oak Street,
    2021-11,9 Mill Lane,
    """

  paths: List<Text> = [
    "2021-41-12-Oak-St/2021-42-14-Oak-St/fee.pdf",
    "2021-41-12-Oak-St/2021-11-05 inspection.pdf",
  ]
  expect_survey(register_text, paths, 1, [
    "1 likely stray among 2 files in 2 folders (2 matched to the register).",
    "",
    "1. 2021-41-12-Oak-St/2021-42-14-Oak-St/",
    "   What: a folder with 1 file, high confidence",
    "   Why:  its name says 2021-42 (14 Oak Street), but it's filed under 2021-41 (12 Oak Street)",
    "   Home: ./",
    "   Gap:  yes, its folder is missing there",
  ])
}

// Its last cell is left open for a mark.
const yearly_register = """
  permit,address,related
  BP-2021-0041,12 Oak Street,
  BP-2021-0042,14 Oak Street,
  BP-2021-0043,12 Elm Road,
  BP-2021-0044,9 Mill Lane,
  BP-2022-0001,3 Ash Way,
  BP-2022-0002,5 Ash Way,
  BP-2022-0008,3 Elm Road,
  BP-2022-0009,1 Elm Road,
  """

test "a dragged year is listed once, though it holds a relative" with scenarios {
  paths: List<Text> = [
    "2021/BP-2021-0041/fee.pdf",
    "2021/BP-2021-0041/2022/BP-2022-0001/fee.pdf",
    "2021/BP-2021-0041/2022/BP-2022-0002/fee.pdf",
    "2021/BP-2021-0041/2022/BP-2022-0008/fee.pdf",
    "2021/BP-2021-0041/2022/BP-2022-0009/fee.pdf",
  ]
  expect_survey(yearly_register + "BP-2021-0041", paths, 1, [
    "1 likely stray among 5 files in 7 folders (5 matched to the register).",
    "",
    "1. 2021/BP-2021-0041/2022/",
    "   What: a folder with 4 files, high confidence",
    "   Why:  it holds the folders of BP-2022-0001 (3 Ash Way) and 3 more, but it's filed under BP-2021-0041 (12 Oak Street)",
    "   Home: ./",
    "   Gap:  yes, its folder is missing there",
  ])
}

test "and though a permit has a subfolder that's named like it" with scenarios {
  paths: List<Text> = [
    "Permits 2021/BP-2021-0041/fee.pdf",
    "Permits 2021/BP-2021-0042/Permits/issued.pdf",
    "Permits 2021/BP-2021-0041/Permits 2022/BP-2022-0001/fee.pdf",
    "Permits 2021/BP-2021-0041/Permits 2022/BP-2022-0002/fee.pdf",
    "Permits 2021/BP-2021-0041/Permits 2022/BP-2022-0008/fee.pdf",
    "Permits 2021/BP-2021-0041/Permits 2022/BP-2022-0009/fee.pdf",
  ]
  expect_survey(yearly_register, paths, 1, [
    "1 likely stray among 6 files in 9 folders (6 matched to the register).",
    "",
    "1. Permits 2021/BP-2021-0041/Permits 2022/",
    "   What: a folder with 4 files, high confidence",
    "   Why:  it holds the folders of BP-2022-0001 (3 Ash Way) and 3 more, but it's filed under BP-2021-0041 (12 Oak Street)",
    "   Home: ./",
    "   Gap:  yes, its folder is missing there",
  ])
}

test "a waiting document under another year goes to its own year's street" with scenarios {
  paths: List<Text> = [
    "2021/Oak Street/BP-2021-0041/BP-2022-0009 letter.pdf",
    "2021/Oak Street/BP-2021-0042/fee.pdf",
    "2021/Elm Road/BP-2021-0043/fee.pdf",
    "2022/Elm Road/BP-2022-0008/fee.pdf",
  ]
  expect_survey(yearly_register, paths, 1, [
    "1 likely stray among 4 files in 9 folders (7 matched to the register).",
    "",
    "1. 2021/Oak Street/BP-2021-0041/BP-2022-0009 letter.pdf",
    "   What: a document, medium confidence",
    "   Why:  its name says BP-2022-0009 (1 Elm Road), but it's filed under BP-2021-0041 (12 Oak Street)",
    "   Home: 2022/Elm Road/",
    "   Gap:  no, there's no folder for it yet, and this is where one would go",
  ])
}

test "and one under its own year isn't drawn out by another year's street" with scenarios {
  paths: List<Text> = [
    "2021/Elm Road/BP-2021-0043/fee.pdf",
    "2022/Ash Way/BP-2022-0001/BP-2022-0009 letter.pdf",
    "2022/Ash Way/BP-2022-0002/fee.pdf",
  ]
  expect_survey(yearly_register, paths, 1, [
    "1 likely stray among 3 files in 7 folders (5 matched to the register).",
    "",
    "1. 2022/Ash Way/BP-2022-0001/BP-2022-0009 letter.pdf",
    "   What: a document, medium confidence",
    "   Why:  its name says BP-2022-0009 (1 Elm Road), but it's filed under BP-2022-0001 (3 Ash Way)",
    "   Home: 2022/",
    "   Gap:  no, there's no folder for it yet, and this is where one would go",
  ])
}

test "a year or an inbox isn't one permit's folder, whatever papers wait there" with scenarios {
  paths: List<Text> = [
    "2021/BP-2021-0041/fee.pdf",
    "2021/BP-2021-0041/BP-2021-0044 letter.pdf",
    "2021/BP-2021-0043/fee.pdf",
    "2021/BP-2021-0042 form.pdf",
    "2021/BP-2021-0042 plan.pdf",
    "2021/BP-2021-0042 survey.pdf",
    "Inbox/BP-2021-0044 form.pdf",
    "Inbox/BP-2021-0044 plan.pdf",
    "Inbox/BP-2022-0001 form.pdf",
  ]
  expect_survey(yearly_register, paths, 1, [
    "1 likely stray among 9 files in 4 folders (2 matched to the register).",
    "",
    "1. 2021/BP-2021-0041/BP-2021-0044 letter.pdf",
    "   What: a document, medium confidence",
    "   Why:  its name says BP-2021-0044 (9 Mill Lane), but it's filed under BP-2021-0041 (12 Oak Street)",
    "   Home: 2021/",
    "   Gap:  no, there's no folder for it yet, and this is where one would go",
  ])
}

const five_permit_register = """
  permit,address,related
  BP-2021-0041,12 Oak Street,
  BP-2021-0042,14 Oak Street,
  BP-2021-0043,12 Elm Road,
  BP-2021-0044,9 Mill Lane,
  BP-2022-0001,3 Ash Way,
  """

test "a document goes to the subfolder whose series skips its number" with scenarios {
  paths: List<Text> = [
    "BP-2021-0041/BP-2021-0042 inspection 2.pdf",
    "BP-2021-0042/Inspections/inspection 1.pdf",
    "BP-2021-0042/Inspections/inspection 3.pdf",
  ]
  expect_survey(five_permit_register, paths, 1, [
    "1 likely stray among 3 files in 3 folders (2 matched to the register).",
    "",
    "1. BP-2021-0041/BP-2021-0042 inspection 2.pdf",
    "   What: a document, high confidence",
    "   Why:  its name says BP-2021-0042 (14 Oak Street), but it's filed under BP-2021-0041 (12 Oak Street)",
    "   Home: BP-2021-0042/Inspections/",
    "   Gap:  yes, the series there skips number 2",
  ])
}

test "a dragged subfolder goes to the permit that lacks one" with scenarios {
  paths: List<Text> = [
    "BP-2021-0041/Plans/Photos/BP-2021-0042 front.jpg",
    "BP-2021-0041/Plans/Photos/14 Oak St back.jpg",
    "BP-2021-0041/Plans/site.pdf",
    "BP-2021-0041/Photos/front.jpg",
    "BP-2021-0042/Plans/site.pdf",
    "BP-2021-0043/Photos/front.jpg",
  ]
  expect_survey(five_permit_register, paths, 1, [
    "1 likely stray among 6 files in 8 folders (3 matched to the register).",
    "",
    "1. BP-2021-0041/Plans/Photos/",
    "   What: a folder with 2 files, high confidence",
    "   Why:  the names in it say BP-2021-0042 (14 Oak Street), but it's filed under BP-2021-0041 (12 Oak Street)",
    "   Home: BP-2021-0042/",
    "   Gap:  yes, it has none, unlike 2 of 2 other permit folders",
  ])
}

test "a permit in another year ranks above a loose document" with scenarios {
  paths: List<Text> = [
    "2021/BP-2021-0041/fee.pdf",
    "2021/BP-2021-0042/fee.pdf",
    "2021/BP-2021-0042 letter.pdf",
    "2021/BP-2022-0001/fee.pdf",
    "2022/index.txt",
  ]
  expect_survey(five_permit_register, paths, 1, [
    "2 likely strays among 5 files in 5 folders (3 matched to the register).",
    "",
    "1. 2021/BP-2022-0001/",
    "   What: a folder with 1 file, medium confidence",
    "   Why:  it is the folder of BP-2022-0001 (3 Ash Way), but it's among another year's permits",
    "   Home: 2022/",
    "   Gap:  yes, its folder is missing there",
    "",
    "2. 2021/BP-2021-0042 letter.pdf",
    "   What: a document, low confidence",
    "   Why:  it's about BP-2021-0042 (14 Oak Street), but lies outside every permit's folder",
    "   Home: 2021/BP-2021-0042/",
    "   Gap:  no, nothing like it seems to be missing there",
  ])
}

test "a buried permit goes back to its range, with a note on the stray in it" with scenarios {
  register_text = """
    permit,address
    BP-100,12 Oak Street
    BP-150,14 Oak Street
    BP-151,12 Elm Road
    """

  paths: List<Text> = [
    "BP-100 to 199/BP-100/fee.pdf",
    "BP-100 to 199/BP-150/BP-151/fee.pdf",
    "BP-100 to 199/BP-150/BP-151/BP-100 letter.pdf",
  ]
  expect_survey(register_text, paths, 1, [
    "1 likely stray among 3 files in 4 folders (3 matched to the register).",
    "",
    "1. BP-100 to 199/BP-150/BP-151/",
    "   What: a folder with 2 files, high confidence",
    "   Why:  its name says BP-151 (12 Elm Road), but it's filed under BP-150 (14 Oak Street)",
    "   Home: BP-100 to 199/",
    "   Gap:  yes, its folder is missing there",
    "   Note: not everything in it belongs together, so survey again after moving it",
  ])
}

test "a folder that's known by its contents can bury a permit, and be a home" with scenarios {
  paths: List<Text> = [
    "Smith garage/BP-2021-0041 form.pdf",
    "Smith garage/BP-2021-0041 plan.pdf",
    "Smith garage/BP-2021-0043/fee.pdf",
    "BP-2021-0042/BP-2021-0041 letter.pdf",
  ]
  expect_survey(five_permit_register, paths, 1, [
    "2 likely strays among 4 files in 3 folders (3 matched to the register).",
    "",
    "1. Smith garage/BP-2021-0043/",
    "   What: a folder with 1 file, high confidence",
    "   Why:  its name says BP-2021-0043 (12 Elm Road), but it's filed under BP-2021-0041 (12 Oak Street)",
    "   Home: ./",
    "   Gap:  yes, its folder is missing there",
    "",
    "2. BP-2021-0042/BP-2021-0041 letter.pdf",
    "   What: a document, medium confidence",
    "   Why:  its name says BP-2021-0041 (12 Oak Street), but it's filed under BP-2021-0042 (14 Oak Street)",
    "   Home: Smith garage/",
    "   Gap:  no, nothing like it seems to be missing there",
  ])
}

test "a document of an address with two permits goes to the last, with a note" with scenarios {
  register_text = """
    permit;address
    BP-2021-0041;12 Oak Street
    BP-2021-0042;14 Oak Street
    BP-2021-0044;14 Oak Street
    """

  paths: List<Text> = [
    "BP-2021-0041/14 Oak St survey.pdf",
    "BP-2021-0041/14 sketch.pdf",
    "BP-2021-0042/fee.pdf",
    "BP-2021-0044/fee.pdf",
  ]
  expect_survey(register_text, paths, 1, [
    "1 likely stray among 4 files in 3 folders (3 matched to the register).",
    "",
    "1. BP-2021-0041/14 Oak St survey.pdf",
    "   What: a document, medium confidence",
    "   Why:  its name says 14 Oak Street, but it's filed under BP-2021-0041 (12 Oak Street)",
    "   Home: BP-2021-0044/",
    "   Gap:  no, nothing like it seems to be missing there",
    "   Note: 2 permits at this address have folders",
  ])
}

test "a survey doesn't start if a permit's number is repeated in another spelling" with scenarios {
  with_files(["BP-2021-0041/fee.pdf"], () => {
    write_file("register.csv", "{five_permit_register}\nbp 2021 42,5 Ash Way,")
    expect run_survey() == refusal("register.csv: line 7: bp 2021 42 repeats BP-2021-0042")
  })
}

test "a permit follows a relative that's been dug out, and no new folder is buried" with scenarios {
  paths: List<Text> = [
    "BP-2021-0041/BP-2021-0042/fee.pdf",
    "BP-2021-0041/BP-2021-0044 letter.pdf",
    "BP-2021-0043/EL-2021-0007/fee.pdf",
  ]
  with_files(paths, () => {
    write_file("register.csv", "{five_permit_register}\nEL-2021-0007,14 Oak Street,BP-2021-0042")
    decide([
      "BP-2021-0041/BP-2021-0042/,./,move",
      "BP-2021-0043/EL-2021-0007/,BP-2021-0041/BP-2021-0042/,move",
      "BP-2021-0041/BP-2021-0044 letter.pdf,BP-2021-0043/,move",
    ])
    expect run_decided("--move") == printed(3, [
      "Moved BP-2021-0041/BP-2021-0042/ to ./",
      "Moved BP-2021-0043/EL-2021-0007/ to BP-2021-0042/",
      "Left BP-2021-0041/BP-2021-0044 letter.pdf: a permit would be buried there",
      "",
      "1 likely stray among 3 files in 4 folders (4 matched to the register).",
      "",
      "1. BP-2021-0041/BP-2021-0044 letter.pdf",
      "   What: a document, medium confidence",
      "   Why:  its name says BP-2021-0044 (9 Mill Lane), but it's filed under BP-2021-0041 (12 Oak Street)",
      "   Home: ./",
      "   Gap:  no, there's no folder for it yet, and this is where one would go",
    ])
  })
}
