// The homes that permits, subfolders and documents are given.
import server/scenarios
import ./helpers { expect_survey, five_permit_register, street_register }

test "a permit is found in one that isn't in the register" with scenarios {
  paths: List<Text> = [
    "BP-2021-0041/fee.pdf",
    "BP-2021-0040/fee.pdf",
    "BP-2021-0040/Plans/BP-2021-0042/fee.pdf",
  ]
  expect_survey(street_register, paths, 1, [
    "1 likely stray among 3 files in 4 folders (2 matched to the register).",
    "",
    "1. BP-2021-0040/Plans/BP-2021-0042/",
    "   What: a folder with 1 file, high confidence",
    "   Why:  its name says BP-2021-0042 (14 Oak Street), but it's filed under BP-2021-0040, a permit that isn't in the register",
    "   Home: ./",
    "   Gap:  yes, its folder is missing there",
  ])
}

test "an unregistered permit at the same address is no home" with scenarios {
  paths: List<Text> = [
    "BP-2021-0041 12 Oak St/BP-2021-0042 14 Oak St/fee.pdf",
    "BP-2019-0007 14 Oak St/fee.pdf",
    "BP-2021-0043 12 Elm Rd/fee.pdf",
  ]
  expect_survey(street_register, paths, 1, [
    "1 likely stray among 3 files in 4 folders (4 matched to the register).",
    "",
    "1. BP-2021-0041 12 Oak St/BP-2021-0042 14 Oak St/",
    "   What: a folder with 1 file, high confidence",
    "   Why:  its name says BP-2021-0042 (14 Oak Street), but it's filed under BP-2021-0041 (12 Oak Street)",
    "   Home: ./",
    "   Gap:  yes, its folder is missing there",
  ])
}

test "a side folder is no home for a permit, where the office files by number" with scenarios {
  paths: List<Text> = [
    "2021/BP-2021-0041/fee.pdf",
    "2021/BP-2021-0041/BP-2021-0042/fee.pdf",
    "2021/BP-2021-0043/fee.pdf",
    "Complaints/14 Oak St/letter.pdf",
  ]
  expect_survey(street_register, paths, 1, [
    "1 likely stray among 4 files in 6 folders (4 matched to the register).",
    "",
    "1. 2021/BP-2021-0041/BP-2021-0042/",
    "   What: a folder with 1 file, high confidence",
    "   Why:  its name says BP-2021-0042 (14 Oak Street), but it's filed under BP-2021-0041 (12 Oak Street)",
    "   Home: 2021/",
    "   Gap:  yes, its folder is missing there",
  ])
}

test "a buried permit goes back to its range, with a note on the stray in it" with scenarios {
  register_text = """
    permit,address
    BP-100,12 Oak Street
    BP-150,14 Oak Street
    BP-151,12 Elm Road
    """

  paths: List<Text> = [
    "BP-100 to 199/BP-100/fee.pdf",
    "BP-100 to 199/BP-150/BP-151/fee.pdf",
    "BP-100 to 199/BP-150/BP-151/BP-100 letter.pdf",
  ]
  expect_survey(register_text, paths, 1, [
    "1 likely stray among 3 files in 4 folders (3 matched to the register).",
    "",
    "1. BP-100 to 199/BP-150/BP-151/",
    "   What: a folder with 2 files, high confidence",
    "   Why:  its name says BP-151 (12 Elm Road), but it's filed under BP-150 (14 Oak Street)",
    "   Home: BP-100 to 199/",
    "   Gap:  yes, its folder is missing there",
    "   Note: not everything in it belongs together, so survey again after moving it",
  ])
}

test "a folder that's known by its contents can bury a permit, and be a home" with scenarios {
  paths: List<Text> = [
    "Smith garage/BP-2021-0041 form.pdf",
    "Smith garage/BP-2021-0041 plan.pdf",
    "Smith garage/BP-2021-0043/fee.pdf",
    "BP-2021-0042/BP-2021-0041 letter.pdf",
  ]
  expect_survey(five_permit_register, paths, 1, [
    "2 likely strays among 4 files in 3 folders (3 matched to the register).",
    "",
    "1. Smith garage/BP-2021-0043/",
    "   What: a folder with 1 file, high confidence",
    "   Why:  its name says BP-2021-0043 (12 Elm Road), but it's filed under BP-2021-0041 (12 Oak Street)",
    "   Home: ./",
    "   Gap:  yes, its folder is missing there",
    "",
    "2. BP-2021-0042/BP-2021-0041 letter.pdf",
    "   What: a document, medium confidence",
    "   Why:  its name says BP-2021-0041 (12 Oak Street), but it's filed under BP-2021-0042 (14 Oak Street)",
    "   Home: Smith garage/",
    "   Gap:  no, nothing like it seems to be missing there",
  ])
}

test "a dragged subfolder goes to the permit that lacks one" with scenarios {
  paths: List<Text> = [
    "BP-2021-0041/Plans/Photos/BP-2021-0042 front.jpg",
    "BP-2021-0041/Plans/Photos/14 Oak St back.jpg",
    "BP-2021-0041/Plans/site.pdf",
    "BP-2021-0041/Photos/front.jpg",
    "BP-2021-0042/Plans/site.pdf",
    "BP-2021-0043/Photos/front.jpg",
  ]
  expect_survey(five_permit_register, paths, 1, [
    "1 likely stray among 6 files in 8 folders (3 matched to the register).",
    "",
    "1. BP-2021-0041/Plans/Photos/",
    "   What: a folder with 2 files, high confidence",
    "   Why:  the names in it say BP-2021-0042 (14 Oak Street), but it's filed under BP-2021-0041 (12 Oak Street)",
    "   Home: BP-2021-0042/",
    "   Gap:  yes, it has none, unlike 2 of 2 other permit folders",
  ])
}

test "a document goes to the subfolder whose series skips its number" with scenarios {
  paths: List<Text> = [
    "BP-2021-0041/BP-2021-0042 inspection 2.pdf",
    "BP-2021-0042/Inspections/inspection 1.pdf",
    "BP-2021-0042/Inspections/inspection 3.pdf",
  ]
  expect_survey(five_permit_register, paths, 1, [
    "1 likely stray among 3 files in 3 folders (2 matched to the register).",
    "",
    "1. BP-2021-0041/BP-2021-0042 inspection 2.pdf",
    "   What: a document, high confidence",
    "   Why:  its name says BP-2021-0042 (14 Oak Street), but it's filed under BP-2021-0041 (12 Oak Street)",
    "   Home: BP-2021-0042/Inspections/",
    "   Gap:  yes, the series there skips number 2",
  ])
}

test "a document of an address with two permits goes to the last, with a note" with scenarios {
  register_text = """
    permit;address
    BP-2021-0041;12 Oak Street
    BP-2021-0042;14 Oak Street
    BP-2021-0044;14 Oak Street
    """

  paths: List<Text> = [
    "BP-2021-0041/14 Oak St survey.pdf",
    "BP-2021-0041/14 sketch.pdf",
    "BP-2021-0042/fee.pdf",
    "BP-2021-0044/fee.pdf",
  ]
  expect_survey(register_text, paths, 1, [
    "1 likely stray among 4 files in 3 folders (3 matched to the register).",
    "",
    "1. BP-2021-0041/14 Oak St survey.pdf",
    "   What: a document, medium confidence",
    "   Why:  its name says 14 Oak Street, but it's filed under BP-2021-0041 (12 Oak Street)",
    "   Home: BP-2021-0044/",
    "   Gap:  no, nothing like it seems to be missing there",
    "   Note: 2 permits at this address have folders",
  ])
}
