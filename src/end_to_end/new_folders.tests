// Documents that are moved into a folder that's made for their permit.
import server/scenarios { main_host, write_file }
import ./helpers {
  decide, decided_register, folders_given, is_in, letter, printed, run_decided, with_files,
}

const plan = "2021/BP-2021-0041/BP-2021-0042 plan.pdf"

const letter_listing: List<Text> = [
  "",
  "1. BP-2021-0041/BP-2021-0042 letter.pdf",
  "   What: a document, medium confidence",
  "   Why:  its name says BP-2021-0042 (14 Oak Street), but it's filed under BP-2021-0041 (12 Oak Street)",
  "   Home: ./",
  "   Gap:  no, there's no folder for it yet, and this is where one would go",
]

test "a document gets the folder that it's waiting for, named as in the register" with scenarios {
  with_files(["2021/BP-2021-0041/fee.pdf", "2021/BP-2021-0041/bp_2021_42 letter.pdf"], () => {
    decide(["2021/BP-2021-0041/bp_2021_42 letter.pdf,2021/,move"])
    expect run_decided("--move") == printed(0, [
      "Moved 2021/BP-2021-0041/bp_2021_42 letter.pdf to 2021/BP-2021-0042/ (a new folder)",
      "",
      "No likely strays among 2 files in 3 folders (2 matched to the register).",
    ])
  })
}

test "later rows with the same permit and home go into the same folder" with scenarios {
  paths: List<Text> = [
    "BP-2021-0041/fee.pdf",
    "BP-2021-0043/fee.pdf",
    letter,
    "BP-2021-0041/BP-2021-0044 notice.pdf",
    "BP-2021-0043/BP-2021-0042 plan.pdf",
  ]
  with_files(paths, () => {
    decide([
      "{letter},./,move",
      "BP-2021-0041/BP-2021-0044 notice.pdf,./,move",
      "BP-2021-0043/BP-2021-0042 plan.pdf,.,move",
    ])
    expect run_decided("--move") == printed(0, [
      "Moved {letter} to BP-2021-0042/ (a new folder)",
      "Moved BP-2021-0041/BP-2021-0044 notice.pdf to BP-2021-0044/ (a new folder)",
      "Moved BP-2021-0043/BP-2021-0042 plan.pdf to BP-2021-0042/",
      "",
      "No likely strays among 5 files in 4 folders (4 matched to the register).",
    ])
  })
}

test "the folder is made in a home that a clerk corrected" with scenarios {
  with_files(["BP-2021-0041/fee.pdf", "Pending/checklist.txt", letter], () => {
    decide(["{letter},Pending/,move"])
    expect run_decided("--move") == printed(0, [
      "Moved {letter} to Pending/BP-2021-0042/ (a new folder)",
      "",
      "No likely strays among 3 files in 3 folders (2 matched to the register).",
    ])
  })
}

test "no folder is made for an address, or for a permit that has one" with scenarios {
  paths: List<Text> = [
    "BP-2021-0041/fee.pdf",
    "BP-2021-0043/fee.pdf",
    "BP-2021-0041/9 Mill Lane letter.pdf",
    "BP-2021-0041/BP-2021-0043 plan.pdf",
  ]
  with_files(paths, () => {
    decide([
      "BP-2021-0041/9 Mill Lane letter.pdf,./,move",
      "BP-2021-0041/BP-2021-0043 plan.pdf,BP-2021-0043/,move",
    ])
    expect run_decided("--move") == printed(0, [
      "Moved BP-2021-0041/9 Mill Lane letter.pdf to ./",
      "Moved BP-2021-0041/BP-2021-0043 plan.pdf to BP-2021-0043/",
      "",
      "No likely strays among 4 files in 2 folders (2 matched to the register).",
    ])
  })
}

test "a home that's missing isn't made" with scenarios {
  with_files(["BP-2021-0041/fee.pdf", letter], () => {
    decide(["{letter},2021/,move"])
    lines: List<Text> = [
      "Left {letter}: its home isn't a folder in the tree",
      "",
      "1 likely stray among 2 files in 1 folder (1 matched to the register).",
    ]
    expect run_decided("--move") == printed(3, lines + letter_listing)
  })
}

test "a file may have taken the folder's name" with scenarios {
  with_files(["BP-2021-0041/fee.pdf", "BP-2021-0042", letter], () => {
    decide(["{letter},./,move"])
    lines: List<Text> = [
      "Left {letter}: that name is taken there",
      "",
      "1 likely stray among 3 files in 1 folder (1 matched to the register).",
    ]
    expect run_decided("--move") == printed(3, lines + letter_listing)
  })
}

test "no folder is made without --move" with scenarios {
  with_files(["BP-2021-0041/fee.pdf", letter], () => {
    decide(["{letter},./,move"])
    lines: List<Text> = ["1 likely stray among 2 files in 1 folder (1 matched to the register)."]
    expect run_decided() == printed(1, lines + letter_listing)
  })
}

test "a document gets its folder though some other part of the tree can't be read" with scenarios {
  with_files([letter, "Locked/a.pdf"], () => {
    main_host().edit_disk(disk => disk.denied = ["office/Locked"])
    decide(["{letter},./,move"])
    result = run_decided("--move")
    expect result.exit_code == 3
    expect result.stdout.lines()[0] == "Moved {letter} to BP-2021-0042/ (a new folder)"
  })
}

test "an old row sends a document into the folder that's been made since" with scenarios {
  with_files(
    ["2021/BP-2021-0041/fee.pdf", plan, "2021/BP-2021-0042/BP-2021-0042 letter.pdf"],
    () => {
      decide(["{plan},2021/,move"])
      expect run_decided("--move") == printed(0, [
        "Moved {plan} to 2021/BP-2021-0042/",
        "",
        "No likely strays among 3 files in 3 folders (2 matched to the register).",
      ])
    },
  )
}

test "an old row is left if its name is taken in the folder that's been made since" with scenarios {
  with_files(["2021/BP-2021-0041/fee.pdf", plan, "2021/BP-2021-0042/BP-2021-0042 plan.pdf"], () => {
    decide(["{plan},2021/,move"])
    expect run_decided("--move") == printed(3, [
      "Left {plan}: that name is taken there",
      "",
      "1 likely stray among 3 files in 3 folders (2 matched to the register).",
      "",
      "1. {plan}",
      "   What: a document, medium confidence",
      "   Why:  its name says BP-2021-0042 (14 Oak Street), but it's filed under BP-2021-0041 (12 Oak Street)",
      "   Home: 2021/BP-2021-0042/",
      "   Gap:  no, that name is already taken there, so compare the two before moving it",
    ])
  })
}

test "a permit's papers end up in one folder, whichever day each is marked" with scenarios {
  set_time_limit(120s)
  (number, name) = each(("EL-7", "EL-7"), ("2021/104", "2021-104"), ("104", "104"))
  papers = List.filled_by(3, n => "BP-2021-0041/Permit {name} page {n}.pdf")
  (home, first_day, is_locked) = (each("./", "Pending/"), each(1..=3), each(false, true))
  with_files(papers + ["Pending/a.txt", "Personnel/a.txt"], () => {
    write_file("register.csv", "{decided_register}\n{number},3 Ash Way,")
    if is_locked {
      main_host().edit_disk(disk => disk.denied = ["office/Personnel"])
    }

    var output = ""
    for marked in [first_day, papers.size] {
      decide(papers[..marked].map(paper => "{paper},{home},move"))
      output.add(run_decided("--move").stdout)
    }

    folder = "{home.trim_prefix("./")}{name}/"
    for paper in papers {
      expect folders_given(output, paper) == [folder] and is_in(folder, paper)
    }

    expect output.count("(a new folder)") == 1
  })
}
