// The command's exit codes, and what stops it from starting.
import server/scenarios { CommandResult, main_host, run_command, write_file }
import ./helpers { decide, refusal, run_decided, run_survey, with_office }

const two_strays = """
  2 likely strays among 4 files in 4 folders (3 matched to the register).

  1. 2020/BP-20-1/BP-20-2/
     What: a folder with 1 file, high confidence
     Why:  its name says BP-20-2 (14 Oak Street), but it's filed under BP-20-1 (12 Oak Street)
     Home: 2020/
     Gap:  yes, its folder is missing there

  2. 2020/BP-20-1/7 Elm Rd.pdf
     What: a document, medium confidence
     Why:  its name says 7 Elm Road, but it's filed under BP-20-1 (12 Oak Street)
     Home: 2020/BP-20-3/
     Gap:  no, nothing like it seems to be missing there

  """

test "a tidy office exits with 0" with scenarios {
  with_office(() => {
    summary = "No likely strays among 2 files in 3 folders (2 matched to the register).\n"
    expect run_survey() == CommandResult { stdout: summary }
  })
}

test "strays are listed with their homes and gaps, and exit with 1" with scenarios {
  with_office(() => {
    write_file("office/2020/BP-20-1/BP-20-2/scan.pdf", "")
    write_file("office/2020/BP-20-1/7 Elm Rd.pdf", "")
    expect run_survey() == CommandResult { exit_code: 1, stdout: two_strays }
  })
}

test "a name can't run in a terminal or a spreadsheet" with scenarios {
  with_office(() => {
    write_file("office/=BP-20-1/BP-20-2\n\u{1b}[2J/scan.pdf", "")
    expect run_survey().stdout.contains("1. =BP-20-1/BP-20-2\u{fffd}\u{fffd}[2J/\n")
    expect run_command("--csv register.csv office").stdout
      == "\u{feff}rank,confidence,stray,files,why,home,gap,detail,notes,decision\r\n"
        + "\"1\",\"high\",\"'=BP-20-1/BP-20-2\u{fffd}\u{fffd}[2J/\",\"1\","
        + `"its name says BP-20-2 (14 Oak Street), but it's filed under BP-20-1 (12 Oak Street)",`
        + `"./","yes","its folder is missing there","",""`
        + "\r\n"
  })
}

test "a survey that missed a folder isn't clean" with scenarios {
  with_office(() => {
    main_host().edit_disk(disk => disk.denied = ["office/2020/BP-20-3"])
    result = run_survey()
    expect result.exit_code == 3 and result.stdout.contains("there may be more")
    expect result.stderr == "strays: couldn't read 2020/BP-20-3/: access is denied\n"
  })
}

test "a survey doesn't start without a register and a tree" with scenarios {
  with_office(() => {
    expect run_command("x.csv office") == refusal("x.csv: no such file or folder")
    expect run_command("register.csv x") == refusal("x: no such file or folder")
    expect run_command("register.csv").exit_code == 2

    write_file("register.csv", "permit,address\n")
    expect run_survey() == refusal("register.csv: it lists no permits")

    write_file("register.csv", [0xff, 0xfe])
    expect run_survey() == refusal(`register.csv: it isn't UTF-8, so save it as "CSV UTF-8"`)
  })
}

test "a survey doesn't start with decisions that can't be read" with scenarios {
  with_office(() => {
    expect run_decided() == refusal("decisions.csv: no such file or folder")

    write_file("decisions.csv", [0xff, 0xfe])
    expect run_decided() == refusal(`decisions.csv: it isn't UTF-8, so save it as "CSV UTF-8"`)

    decide(["a/,./,keep", "a,./,move"])
    expect run_decided() == refusal("decisions.csv: line 3: a was already decided on line 2")
  })
}

test "moving needs decisions, and can't print a spreadsheet" with scenarios {
  with_office(() => {
    decide([])
    for result in [run_command("--move register.csv office"), run_decided("--move --csv")] {
      expect result.exit_code == 2 and result.stdout == "" and result.stderr.contains("--move")
    }
  })
}
