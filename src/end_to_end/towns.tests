// Addresses whose town has no comma before it.
import server/scenarios
import ./helpers { expect_survey }

test "a town with no comma doesn't hide a folder's address" with scenarios {
  register_text = """
    permit,address,related
    BP-2021-0041,12 Oak Street Springfield IL 62701,
    BP-2021-0042,14 Oak Street Springfield IL 62701,
    """

  paths: List<Text> = ["12 Oak Street/deed.pdf", "12 Oak Street/14 Oak Street/plan.pdf"]
  expect_survey(register_text, paths, 1, [
    "1 likely stray among 2 files in 2 folders (2 matched to the register).",
    "",
    "1. 12 Oak Street/14 Oak Street/",
    "   What: a folder with 1 file, high confidence",
    "   Why:  its name says 14 Oak Street Springfield IL 62701, but it's filed under 12 Oak Street Springfield IL 62701",
    "   Home: ./",
    "   Gap:  yes, its folder is missing there",
  ])
}

test "a town with no comma doesn't hide a document's address, though CT may mean Court"
    with scenarios {
  register_text = """
    permit,address,related
    BP-2021-0041,12 Oak Street Hartford CT 06101,
    BP-2021-0042,14 Oak Street Hartford CT 06101,
    """

  paths: List<Text> = ["BP-2021-0041/14 Oak St plan.pdf", "BP-2021-0042/fee.pdf"]
  expect_survey(register_text, paths, 1, [
    "1 likely stray among 2 files in 2 folders (2 matched to the register).",
    "",
    "1. BP-2021-0041/14 Oak St plan.pdf",
    "   What: a document, medium confidence",
    "   Why:  its name says 14 Oak Street Hartford CT 06101, but it's filed under BP-2021-0041 (12 Oak Street Hartford CT 06101)",
    "   Home: BP-2021-0042/",
    "   Gap:  no, nothing like it seems to be missing there",
  ])
}

test "a direction before the town is part of the street" with scenarios {
  register_text = """
    permit,address,related
    BP-2021-0041,100 Main St N Springfield IL 62701,
    BP-2021-0042,100 Main St S Springfield IL 62701,
    """

  paths: List<Text> = ["100 Main St N/deed.pdf", "100 Main St N/100 Main St S/plan.pdf"]
  expect_survey(register_text, paths, 1, [
    "1 likely stray among 2 files in 2 folders (2 matched to the register).",
    "",
    "1. 100 Main St N/100 Main St S/",
    "   What: a folder with 1 file, high confidence",
    "   Why:  its name says 100 Main St S Springfield IL 62701, but it's filed under 100 Main St N Springfield IL 62701",
    "   Home: ./",
    "   Gap:  yes, its folder is missing there",
  ])
}
