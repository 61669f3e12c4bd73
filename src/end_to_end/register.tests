// How the register's rows, marks and numbers are read.
import server/scenarios { write_file }
import ./helpers {
  expect_survey, five_permit_register, refusal, run_survey, with_files, with_office,
}

test "odd rows in the register are mentioned" with scenarios {
  with_office(() => {
    write_file("register.csv", "permit,address\nBP-20-1,\n")
    expect run_survey().stderr
      == "strays: register.csv: line 2: BP-20-1 has no house number and street to look for\n"
  })
}

test "a survey doesn't start if a permit's number is repeated in another spelling" with scenarios {
  with_files(["BP-2021-0041/fee.pdf"], () => {
    write_file("register.csv", "{five_permit_register}\nbp 2021 42,5 Ash Way,")
    expect run_survey() == refusal("register.csv: line 7: bp 2021 42 repeats BP-2021-0042")
  })
}

test "marks are read under Related Permit No." with scenarios {
  register_text = """
    Permit No.,Site Address,Related Permit No.
    BP-2021-0041,12 Oak Street,
    BP-2021-0042,14 Oak Street,BP-2021-0040
    EL-2021-0007,12 Oak Street,BP-2021-0041
    """

  paths: List<Text> = [
    "BP-2021/BP-2021-0041/fee.pdf",
    "BP-2021/BP-2021-0041/EL-2021-0007/fee.pdf",
    "BP-2021/BP-2021-0040/BP-2021-0042/fee.pdf",
  ]
  expect_survey(
    register_text,
    paths,
    0,
    ["No likely strays among 3 files in 5 folders (3 matched to the register)."],
    stderr: "strays: register.csv: line 3: the related permit BP-2021-0040 isn't in the register\n",
  )
}

test "marks under an unknown heading get a warning, and change nothing else" with scenarios {
  register_text = """
    permit,address,Master
    BP-2021-0041,12 Oak Street,
    EL-2021-0007,12 Oak Street,BP-2021-0041
    """

  paths: List<Text> = [
    "BP-2021-0041/fee.pdf",
    "BP-2021-0041/EL-2021-0007/fee.pdf",
  ]
  expect_survey(
    register_text,
    paths,
    1,
    [
      "1 likely stray among 2 files in 2 folders (2 matched to the register).",
      "",
      "1. BP-2021-0041/EL-2021-0007/",
      "   What: a folder with 1 file, high confidence",
      "   Why:  its name says EL-2021-0007 (12 Oak Street), but it's filed under BP-2021-0041 (12 Oak Street)",
      "   Home: ./",
      "   Gap:  yes, its folder is missing there",
    ],
    stderr: "strays: register.csv: the column \"Master\" has other rows' permit numbers but isn't read, so call it \"related\" if it marks relatives\n",
  )
}

test "a second download stays with its permit" with scenarios {
  register_text = """
    permit,address,related
    BP-2021-0041,12 Oak Street,
    BP-2021-0041-1,12 Oak Street,
    """

  paths: List<Text> = [
    "BP-2021-0041/BP-2021-0041.pdf",
    "BP-2021-0041/BP-2021-0041 (1).pdf",
    "BP-2021-0041-1/fee.pdf",
  ]
  expect_survey(register_text, paths, 0, [
    "No likely strays among 3 files in 2 folders (2 matched to the register).",
  ])
}

test "a buried permit is found, though its number and its house's look like a date" with scenarios {
  register_text = """
    permit,address,related
    2021-41,12 Oak Street,
    2021-42,14 Oak Street,
    2021-11,9 Mill Lane,
    """

  paths: List<Text> = [
    "2021-41-12-Oak-St/2021-42-14-Oak-St/fee.pdf",
    "2021-41-12-Oak-St/2021-11-05 inspection.pdf",
  ]
  expect_survey(register_text, paths, 1, [
    "1 likely stray among 2 files in 2 folders (2 matched to the register).",
    "",
    "1. 2021-41-12-Oak-St/2021-42-14-Oak-St/",
    "   What: a folder with 1 file, high confidence",
    "   Why:  its name says 2021-42 (14 Oak Street), but it's filed under 2021-41 (12 Oak Street)",
    "   Home: ./",
    "   Gap:  yes, its folder is missing there",
  ])
}
