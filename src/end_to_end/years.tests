// Years that were dragged whole, and strays that belong under another year.
import server/scenarios
import ./helpers { expect_survey, five_permit_register }

const two_year_register = """
  permit,address,related
  BP-2021-0041,12 Oak Street,
  BP-2021-0042,14 Oak Street,
  BP-2021-0043,12 Elm Road,
  BP-2022-0001,20 Oak Street,
  BP-2022-0002,22 Elm Road,
  """

// BP-2022-0009 is marked as related to `relative`.
fn yearly_register(relative: Str = "") -> Text {
  """
    permit,address,related
    BP-2021-0041,12 Oak Street,
    BP-2021-0042,14 Oak Street,
    BP-2021-0043,12 Elm Road,
    BP-2021-0044,9 Mill Lane,
    BP-2022-0001,3 Ash Way,
    BP-2022-0002,5 Ash Way,
    BP-2022-0008,3 Elm Road,
    BP-2022-0009,1 Elm Road,{relative}
    """
}

test "a dragged year is listed once, though it holds a relative" with scenarios {
  paths: List<Text> = [
    "2021/BP-2021-0041/fee.pdf",
    "2021/BP-2021-0041/2022/BP-2022-0001/fee.pdf",
    "2021/BP-2021-0041/2022/BP-2022-0002/fee.pdf",
    "2021/BP-2021-0041/2022/BP-2022-0008/fee.pdf",
    "2021/BP-2021-0041/2022/BP-2022-0009/fee.pdf",
  ]
  expect_survey(yearly_register(relative: "BP-2021-0041"), paths, 1, [
    "1 likely stray among 5 files in 7 folders (5 matched to the register).",
    "",
    "1. 2021/BP-2021-0041/2022/",
    "   What: a folder with 4 files, high confidence",
    "   Why:  it holds the folders of BP-2022-0001 (3 Ash Way) and 3 more, but it's filed under BP-2021-0041 (12 Oak Street)",
    "   Home: ./",
    "   Gap:  yes, its folder is missing there",
  ])
}

test "a dragged year is listed once, though a permit has a subfolder named like it" with scenarios {
  paths: List<Text> = [
    "Permits 2021/BP-2021-0041/fee.pdf",
    "Permits 2021/BP-2021-0042/Permits/issued.pdf",
    "Permits 2021/BP-2021-0041/Permits 2022/BP-2022-0001/fee.pdf",
    "Permits 2021/BP-2021-0041/Permits 2022/BP-2022-0002/fee.pdf",
    "Permits 2021/BP-2021-0041/Permits 2022/BP-2022-0008/fee.pdf",
    "Permits 2021/BP-2021-0041/Permits 2022/BP-2022-0009/fee.pdf",
  ]
  expect_survey(yearly_register(), paths, 1, [
    "1 likely stray among 6 files in 9 folders (6 matched to the register).",
    "",
    "1. Permits 2021/BP-2021-0041/Permits 2022/",
    "   What: a folder with 4 files, high confidence",
    "   Why:  it holds the folders of BP-2022-0001 (3 Ash Way) and 3 more, but it's filed under BP-2021-0041 (12 Oak Street)",
    "   Home: ./",
    "   Gap:  yes, its folder is missing there",
  ])
}

test "a year or an inbox isn't one permit's folder, whatever papers wait there" with scenarios {
  paths: List<Text> = [
    "2021/BP-2021-0041/fee.pdf",
    "2021/BP-2021-0041/BP-2021-0044 letter.pdf",
    "2021/BP-2021-0043/fee.pdf",
    "2021/BP-2021-0042 form.pdf",
    "2021/BP-2021-0042 plan.pdf",
    "2021/BP-2021-0042 survey.pdf",
    "Inbox/BP-2021-0044 form.pdf",
    "Inbox/BP-2021-0044 plan.pdf",
    "Inbox/BP-2022-0001 form.pdf",
  ]
  expect_survey(yearly_register(), paths, 1, [
    "1 likely stray among 9 files in 4 folders (2 matched to the register).",
    "",
    "1. 2021/BP-2021-0041/BP-2021-0044 letter.pdf",
    "   What: a document, medium confidence",
    "   Why:  its name says BP-2021-0044 (9 Mill Lane), but it's filed under BP-2021-0041 (12 Oak Street)",
    "   Home: 2021/",
    "   Gap:  no, there's no folder for it yet, and this is where one would go",
  ])
}

test "a permit in another year ranks above a loose document" with scenarios {
  paths: List<Text> = [
    "2021/BP-2021-0041/fee.pdf",
    "2021/BP-2021-0042/fee.pdf",
    "2021/BP-2021-0042 letter.pdf",
    "2021/BP-2022-0001/fee.pdf",
    "2022/index.txt",
  ]
  expect_survey(five_permit_register, paths, 1, [
    "2 likely strays among 5 files in 5 folders (3 matched to the register).",
    "",
    "1. 2021/BP-2022-0001/",
    "   What: a folder with 1 file, medium confidence",
    "   Why:  it is the folder of BP-2022-0001 (3 Ash Way), but it's among another year's permits",
    "   Home: 2022/",
    "   Gap:  yes, its folder is missing there",
    "",
    "2. 2021/BP-2021-0042 letter.pdf",
    "   What: a document, low confidence",
    "   Why:  it's about BP-2021-0042 (14 Oak Street), but lies outside every permit's folder",
    "   Home: 2021/BP-2021-0042/",
    "   Gap:  no, nothing like it seems to be missing there",
  ])
}

test "a permit that slipped into another year goes to its own year's street" with scenarios {
  paths: List<Text> = [
    "2021/Oak Street/BP-2021-0041/fee.pdf",
    "2021/Elm Road/BP-2021-0043/fee.pdf",
    "2022/Oak Street/BP-2022-0001/fee.pdf",
    "2022/Elm Road/BP-2022-0002/fee.pdf",
    "2022/Oak Street/BP-2022-0001/BP-2021-0042/fee.pdf",
  ]
  expect_survey(two_year_register, paths, 1, [
    "1 likely stray among 5 files in 11 folders (9 matched to the register).",
    "",
    "1. 2022/Oak Street/BP-2022-0001/BP-2021-0042/",
    "   What: a folder with 1 file, high confidence",
    "   Why:  its name says BP-2021-0042 (14 Oak Street), but it's filed under BP-2022-0001 (20 Oak Street)",
    "   Home: 2021/Oak Street/",
    "   Gap:  yes, its folder is missing there",
  ])
}

test "a permit stays in the year where it lies, if the office doesn't go by numbers"
    with scenarios {
  paths: List<Text> = [
    "2021/Oak Street/BP-2021-0041/fee.pdf",
    "2022/Elm Road/BP-2021-0043/fee.pdf",
    "2022/Oak Street/BP-2022-0001/fee.pdf",
    "2022/Elm Road/BP-2022-0002/fee.pdf",
    "2022/Oak Street/BP-2022-0001/BP-2021-0042/fee.pdf",
  ]
  expect_survey(two_year_register, paths, 1, [
    "1 likely stray among 5 files in 10 folders (8 matched to the register).",
    "",
    "1. 2022/Oak Street/BP-2022-0001/BP-2021-0042/",
    "   What: a folder with 1 file, high confidence",
    "   Why:  its name says BP-2021-0042 (14 Oak Street), but it's filed under BP-2022-0001 (20 Oak Street)",
    "   Home: 2022/Oak Street/",
    "   Gap:  yes, its folder is missing there",
  ])
}

test "a waiting document under another year goes to its own year's street" with scenarios {
  paths: List<Text> = [
    "2021/Oak Street/BP-2021-0041/BP-2022-0009 letter.pdf",
    "2021/Oak Street/BP-2021-0042/fee.pdf",
    "2021/Elm Road/BP-2021-0043/fee.pdf",
    "2022/Elm Road/BP-2022-0008/fee.pdf",
  ]
  expect_survey(yearly_register(), paths, 1, [
    "1 likely stray among 4 files in 9 folders (7 matched to the register).",
    "",
    "1. 2021/Oak Street/BP-2021-0041/BP-2022-0009 letter.pdf",
    "   What: a document, medium confidence",
    "   Why:  its name says BP-2022-0009 (1 Elm Road), but it's filed under BP-2021-0041 (12 Oak Street)",
    "   Home: 2022/Elm Road/",
    "   Gap:  no, there's no folder for it yet, and this is where one would go",
  ])
}

test "a waiting document isn't drawn out of its own year by another year's street" with scenarios {
  paths: List<Text> = [
    "2021/Elm Road/BP-2021-0043/fee.pdf",
    "2022/Ash Way/BP-2022-0001/BP-2022-0009 letter.pdf",
    "2022/Ash Way/BP-2022-0002/fee.pdf",
  ]
  expect_survey(yearly_register(), paths, 1, [
    "1 likely stray among 3 files in 7 folders (5 matched to the register).",
    "",
    "1. 2022/Ash Way/BP-2022-0001/BP-2022-0009 letter.pdf",
    "   What: a document, medium confidence",
    "   Why:  its name says BP-2022-0009 (1 Elm Road), but it's filed under BP-2022-0001 (3 Ash Way)",
    "   Home: 2022/",
    "   Gap:  no, there's no folder for it yet, and this is where one would go",
  ])
}
