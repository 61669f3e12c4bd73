// Strays that clerks have marked move.
import server/scenarios { main_host, write_file }
import ./helpers {
  decide, five_permit_register, printed, refusal, run_decided, run_survey, with_files, with_office,
}

test "a bad row stops every move, and a home that has moved is followed" with scenarios {
  paths: List<Text> = [
    "BP-2021-0041/fee.pdf",
    "BP-2021-0041/BP-2021-0042/fee.pdf",
    "BP-2021-0041/BP-2021-0042/Plans/site.pdf",
    "BP-2021-0043/fee.pdf",
    "BP-2021-0043/BP-2021-0042 roof.pdf",
  ]
  with_files(paths, () => {
    decide([
      "BP-2021-0041/BP-2021-0042/,./,move",
      "BP-2021-0043/BP-2021-0042 roof.pdf,BP-2021-0041/BP-2021-0042/,delete",
    ])
    expect run_decided("--move") == refusal(`decisions.csv: line 3: "delete" isn't keep or move`)

    decide([
      "BP-2021-0041/BP-2021-0042/,./,MOVE",
      "BP-2021-0043/BP-2021-0042 roof.pdf,BP-2021-0041/BP-2021-0042/Plans,move",
    ])
    expect run_decided("--move") == printed(0, [
      "Moved BP-2021-0041/BP-2021-0042/ to ./",
      "Moved BP-2021-0043/BP-2021-0042 roof.pdf to BP-2021-0042/Plans/",
      "",
      "No likely strays among 5 files in 4 folders (3 matched to the register).",
    ])
  })
}

test "a row that's left doesn't stop the others" with scenarios {
  paths: List<Text> = [
    "BP-2021-0041/fee.pdf",
    "BP-2021-0041/BP-2021-0042 letter.pdf",
    "BP-2021-0042/fee.pdf",
    "BP-2021-0043/fee.pdf",
    "BP-2021-0043/BP-2021-0042 letter.pdf",
  ]
  with_files(paths, () => {
    decide([
      "BP-2021-0043/BP-2021-0042 letter.pdf,BP-2021-0042/,move",
      "BP-2021-0041/BP-2021-0042 letter.pdf,BP-2021-0042/,move",
      "BP-2021-0041/fee.pdf,./,move",
    ])
    expect run_decided("--move") == printed(3, [
      "Moved BP-2021-0043/BP-2021-0042 letter.pdf to BP-2021-0042/",
      "Left BP-2021-0041/BP-2021-0042 letter.pdf: that name is taken there",
      "Left BP-2021-0041/fee.pdf: it isn't on the list",
      "",
      "1 likely stray among 5 files in 3 folders (3 matched to the register).",
      "",
      "1. BP-2021-0041/BP-2021-0042 letter.pdf",
      "   What: a document, medium confidence",
      "   Why:  its name says BP-2021-0042 (14 Oak Street), but it's filed under BP-2021-0041 (12 Oak Street)",
      "   Home: BP-2021-0042/",
      "   Gap:  no, that name is already taken there, so compare the two before moving it",
    ])
  })
}

test "a permit isn't moved into another, into itself or out of the tree" with scenarios {
  paths: List<Text> = [
    "BP-2021-0041/fee.pdf",
    "BP-2021-0041/BP-2021-0042/a.pdf",
    "BP-2021-0041/BP-2021-0042/b.pdf",
    "BP-2021-0041/BP-2021-0042/Plans/site.pdf",
    "BP-2021-0041/BP-2021-0043/a.pdf",
    "BP-2021-0041/BP-2021-0043/b.pdf",
    "BP-2021-0041/BP-2021-0044/a.pdf",
    "BP-2021-0040/fee.pdf",
  ]
  with_files(paths, () => {
    decide([
      "BP-2021-0041/BP-2021-0044/,BP-2021-0040/,move",
      "BP-2021-0041/BP-2021-0042/,BP-2021-0041/BP-2021-0042/Plans/,move",
      "BP-2021-0041/BP-2021-0043/,../,move",
    ])
    expect run_decided("--move") == printed(3, [
      "Left BP-2021-0041/BP-2021-0044/: a permit would be buried there",
      "Left BP-2021-0041/BP-2021-0042/: its home is inside it",
      "Left BP-2021-0041/BP-2021-0043/: its home isn't a folder in the tree",
      "",
      "3 likely strays among 8 files in 6 folders (4 matched to the register).",
      "",
      "1. BP-2021-0041/BP-2021-0042/",
      "   What: a folder with 3 files, high confidence",
      "   Why:  its name says BP-2021-0042 (14 Oak Street), but it's filed under BP-2021-0041 (12 Oak Street)",
      "   Home: ./",
      "   Gap:  yes, its folder is missing there",
      "",
      "2. BP-2021-0041/BP-2021-0043/",
      "   What: a folder with 2 files, high confidence",
      "   Why:  its name says BP-2021-0043 (12 Elm Road), but it's filed under BP-2021-0041 (12 Oak Street)",
      "   Home: ./",
      "   Gap:  yes, its folder is missing there",
      "",
      "3. BP-2021-0041/BP-2021-0044/",
      "   What: a folder with 1 file, high confidence",
      "   Why:  its name says BP-2021-0044 (9 Mill Lane), but it's filed under BP-2021-0041 (12 Oak Street)",
      "   Home: ./",
      "   Gap:  yes, its folder is missing there",
    ])
  })
}

test "a permit follows a relative that's been dug out, and no new folder is buried" with scenarios {
  paths: List<Text> = [
    "BP-2021-0041/BP-2021-0042/fee.pdf",
    "BP-2021-0041/BP-2021-0044 letter.pdf",
    "BP-2021-0043/EL-2021-0007/fee.pdf",
  ]
  with_files(paths, () => {
    write_file("register.csv", "{five_permit_register}\nEL-2021-0007,14 Oak Street,BP-2021-0042")
    decide([
      "BP-2021-0041/BP-2021-0042/,./,move",
      "BP-2021-0043/EL-2021-0007/,BP-2021-0041/BP-2021-0042/,move",
      "BP-2021-0041/BP-2021-0044 letter.pdf,BP-2021-0043/,move",
    ])
    expect run_decided("--move") == printed(3, [
      "Moved BP-2021-0041/BP-2021-0042/ to ./",
      "Moved BP-2021-0043/EL-2021-0007/ to BP-2021-0042/",
      "Left BP-2021-0041/BP-2021-0044 letter.pdf: a permit would be buried there",
      "",
      "1 likely stray among 3 files in 4 folders (4 matched to the register).",
      "",
      "1. BP-2021-0041/BP-2021-0044 letter.pdf",
      "   What: a document, medium confidence",
      "   Why:  its name says BP-2021-0044 (9 Mill Lane), but it's filed under BP-2021-0041 (12 Oak Street)",
      "   Home: ./",
      "   Gap:  no, there's no folder for it yet, and this is where one would go",
    ])
  })
}

test "with no rows to move, there's only the report" with scenarios {
  with_office(() => {
    decide([])
    expect run_decided("--move") == run_survey()
  })
}

test "an incomplete survey still moves, and exits with 3" with scenarios {
  with_files(["BP-2021-0041/BP-2021-0042/fee.pdf", "Locked/a.pdf"], () => {
    main_host().edit_disk(disk => disk.denied = ["office/Locked"])
    decide(["BP-2021-0041/BP-2021-0042,.,move"])
    result = run_decided("--move")
    expect result.exit_code == 3 and result.stdout.starts_with("Moved ")
  })
}
