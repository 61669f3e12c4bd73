// Strays that clerks have marked keep.
import server/scenarios { main_host, write_file }
import ./helpers { decide, printed, run_decided, with_files }

test "kept strays aren't listed, and other keeps are ignored" with scenarios {
  paths: List<Text> = [
    "BP-2021-0041/fee.pdf",
    "BP-2021-0041/Notice to 14 Oak St.pdf",
    "BP-2021-0041/Precedent/BP-2021-0043 plan.pdf",
    "BP-2021-0041/Precedent/BP-2021-0043 ruling.pdf",
    "BP-2021-0042/fee.pdf",
    "BP-2021-0043/fee.pdf",
  ]
  with_files(paths, () => {
    write_file(
      "decisions.csv",
      "\u{feff}rank;stray;home;decision\r\n"
        + "1;BP-2021-0041/Precedent;BP-2021-0043/;Keep\r\n"
        + "2;BP-2021-0041/Notice to 14 Oak St.pdf;BP-2021-0042/;keep\r\n"
        + "3;BP-2021-0043/gone.pdf;BP-2021-0042/;keep\r\n",
    )
    expect run_decided() == printed(0, [
      "No likely strays among 6 files in 4 folders (3 matched to the register).",
      "Kept as decided: 2.",
    ])
  })
}

test "a permit that's buried in a kept one is listed" with scenarios {
  paths: List<Text> = [
    "BP-2021-0041/fee.pdf",
    "BP-2021-0041/BP-2021-0042/fee.pdf",
    "BP-2021-0041/BP-2021-0042/BP-2021-0043/fee.pdf",
  ]
  with_files(paths, () => {
    decide([
      "BP-2021-0041/BP-2021-0042/,./,keep",
      "BP-2021-0041/BP-2021-0042/BP-2021-0043/,./,move",
    ])
    expect run_decided() == printed(1, [
      "1 likely stray among 3 files in 3 folders (3 matched to the register).",
      "Kept as decided: 1.",
      "",
      "1. BP-2021-0041/BP-2021-0042/BP-2021-0043/",
      "   What: a folder with 1 file, high confidence",
      "   Why:  its name says BP-2021-0043 (12 Elm Road), but it's filed under BP-2021-0042 (14 Oak Street)",
      "   Home: ./",
      "   Gap:  yes, its folder is missing there",
    ])
  })
}

test "the next spreadsheet carries on keeps, and not moves" with scenarios {
  paths: List<Text> = [
    "BP-2021-0041/fee.pdf",
    "BP-2021-0041/Notice to 14 Oak St.pdf",
    "BP-2021-0042/fee.pdf",
    "BP-2021-0043/fee.pdf",
    "BP-2021-0043/BP-2021-0041 letter.pdf",
  ]
  with_files(paths, () => {
    decide([
      "BP-2021-0041/Notice to 14 Oak St.pdf,BP-2021-0042/,keep",
      "BP-2021-0043/BP-2021-0041 letter.pdf,BP-2021-0041/,move",
    ])
    next = run_decided("--csv")
    expect next == printed(1, [
      "\u{feff}rank,confidence,stray,files,why,home,gap,detail,notes,decision\r",
      "1,medium,BP-2021-0043/BP-2021-0041 letter.pdf,1,\"its name says BP-2021-0041 (12 Oak Street), but it's filed under BP-2021-0043 (12 Elm Road)\",BP-2021-0041/,no,nothing like it seems to be missing there,,\r",
      ",medium,BP-2021-0041/Notice to 14 Oak St.pdf,1,\"its name says 14 Oak Street, but it's filed under BP-2021-0041 (12 Oak Street)\",BP-2021-0042/,no,nothing like it seems to be missing there,,keep\r",
    ])

    write_file("decisions.csv", next.stdout)
    expect run_decided("--csv") == next
  })
}

test "the count of keeps ends the summary, even of an incomplete survey" with scenarios {
  with_files(["BP-2021-0041/BP-2021-0042.pdf", "Locked/a.pdf"], () => {
    main_host().edit_disk(disk => disk.denied = ["office/Locked"])
    decide(["BP-2021-0041/BP-2021-0042.pdf,,keep"])
    result = run_decided()
    expect result.exit_code == 3 and result.stdout.ends_with("may be more.\nKept as decided: 1.\n")
  })
}

test "a permit is moved out of a kept one" with scenarios {
  paths: List<Text> = [
    "BP-2021-0041/fee.pdf",
    "BP-2021-0041/BP-2021-0042/fee.pdf",
    "BP-2021-0041/BP-2021-0042/BP-2021-0043/fee.pdf",
  ]
  with_files(paths, () => {
    decide([
      "BP-2021-0041/BP-2021-0042/,./,keep",
      "BP-2021-0041/BP-2021-0042/BP-2021-0043/,./,move",
    ])
    expect run_decided().exit_code == 1
    expect run_decided("--move") == printed(0, [
      "Moved BP-2021-0041/BP-2021-0042/BP-2021-0043/ to ./",
      "",
      "No likely strays among 3 files in 3 folders (3 matched to the register).",
      "Kept as decided: 1.",
    ])
  })
}
