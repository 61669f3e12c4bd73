// Houses' folders that were dragged whole.
import server/scenarios
import ./helpers { expect_survey, street_register }

test "a house that was dragged into its neighbor goes back to its street" with scenarios {
  paths: List<Text> = [
    "Oak Street/12/BP-2021-0041/fee.pdf",
    "Oak Street/12/14/BP-2021-0042/fee.pdf",
    "Oak Street/12/14/deed.pdf",
  ]
  expect_survey(street_register, paths, 1, [
    "1 likely stray among 3 files in 5 folders (5 matched to the register).",
    "",
    "1. Oak Street/12/14/",
    "   What: a folder with 2 files, high confidence",
    "   Why:  the names in it say 14 Oak Street, but it's filed under 12 Oak Street",
    "   Home: Oak Street/",
    "   Gap:  yes, its folder is missing there",
  ])
}

test "a house with two permits goes back to its street from its neighbor's permit" with scenarios {
  paths: List<Text> = [
    "Oak Street/12/BP-2021-0041/fee.pdf",
    "Oak Street/12/BP-2021-0041/14/BP-2021-0042/fee.pdf",
    "Oak Street/12/BP-2021-0041/14/BP-2021-0044/fee.pdf",
  ]
  expect_survey(street_register, paths, 1, [
    "1 likely stray among 3 files in 6 folders (6 matched to the register).",
    "",
    "1. Oak Street/12/BP-2021-0041/14/",
    "   What: a folder with 2 files, high confidence",
    "   Why:  the names in it say 14 Oak Street, but it's filed under BP-2021-0041 (12 Oak Street)",
    "   Home: Oak Street/",
    "   Gap:  yes, its folder is missing there",
  ])
}

test "a house that was dragged into another street goes back to its own" with scenarios {
  paths: List<Text> = [
    "Oak Street/12/BP-2021-0041/fee.pdf",
    "Elm Road/12/BP-2021-0043/fee.pdf",
    "Elm Road/14/BP-2021-0042/fee.pdf",
  ]
  expect_survey(street_register, paths, 1, [
    "1 likely stray among 3 files in 8 folders (8 matched to the register).",
    "",
    "1. Elm Road/14/",
    "   What: a folder with 1 file, high confidence",
    "   Why:  the names in it say 14 Oak Street, but it's filed under Elm Road",
    "   Home: Oak Street/",
    "   Gap:  yes, its folder is missing there",
  ])
}

test "a house that was dragged into one with no permits goes back to its street" with scenarios {
  expect_survey(street_register, ["Oak Street/16/14/BP-2021-0042/fee.pdf"], 1, [
    "1 likely stray among 1 file in 4 folders (3 matched to the register).",
    "",
    "1. Oak Street/16/14/",
    "   What: a folder with 1 file, high confidence",
    "   Why:  the names in it say 14 Oak Street, but it's filed under 16, a house that isn't in the register",
    "   Home: Oak Street/",
    "   Gap:  yes, its folder is missing there",
  ])
}

test "a permit with no address doesn't hide the house that's buried in it" with scenarios {
  expect_survey(
    "{street_register}\nBP-2021-0060,,",
    ["BP-2021-0060/14 Oak Street/BP-2021-0042/fee.pdf"],
    1,
    [
      "1 likely stray among 1 file in 3 folders (3 matched to the register).",
      "",
      "1. BP-2021-0060/14 Oak Street/",
      "   What: a folder with 1 file, high confidence",
      "   Why:  its name says 14 Oak Street, but it's filed under BP-2021-0060",
      "   Home: ./",
      "   Gap:  yes, its folder is missing there",
    ],
    stderr: "strays: register.csv: line 6: BP-2021-0060 has no house number and street to look for\n",
  )
}

test "a numbered folder with nothing to give its street is left alone" with scenarios {
  paths: List<Text> = ["Oak Street/12/BP-2021-0041/fee.pdf", "Oak Street/12/14/photo.jpg"]
  expect_survey(street_register, paths, 0, [
    "No likely strays among 2 files in 4 folders (3 matched to the register).",
  ])
}

test "a folder with another number than its permit's house is no house" with scenarios {
  paths: List<Text> = [
    "Oak Street/12/BP-2021-0041/fee.pdf",
    "Oak Street/14/BP-2021-0044/fee.pdf",
    "Oak Street/12/3/photo.jpg",
    "Oak Street/12/3/BP-2021-0042/fee.pdf",
  ]
  expect_survey(street_register, paths, 1, [
    "1 likely stray among 4 files in 7 folders (6 matched to the register).",
    "",
    "1. Oak Street/12/3/BP-2021-0042/",
    "   What: a folder with 1 file, high confidence",
    "   Why:  its name says BP-2021-0042 (14 Oak Street), but it's filed under 12 Oak Street",
    "   Home: Oak Street/14/",
    "   Gap:  yes, its folder is missing there",
  ])
}
