// These tests run the real main on a simulated machine.
import server/scenarios { CommandResult, main_host, run_command, write_file }
import ./samples

fn with_office(scene: fn()) {
  scenarios.run(
    main,
    autostart: false,
    files: [
      ("register.csv", samples.register_text),
      ("office/2020/BP-20-1/BP-20-1 application.pdf", ""),
      ("office/2020/BP-20-3/BP-20-3 application.pdf", ""),
    ],
    scene,
  )
}

fn survey() -> CommandResult { run_command("register.csv office") }

test "the exit code says whether there are strays" with scenarios {
  with_office(() => {
    expect survey() == CommandResult {}
    write_file("office/2020/BP-20-1/BP-20-2/scan.pdf", "")
    expect survey() == CommandResult { exit_code: 1, stdout: "2020/BP-20-1/BP-20-2/\n" }
  })
}

test "a survey that missed a folder isn't clean" with scenarios {
  with_office(() => {
    main_host().edit_disk(disk => disk.denied = ["office/2020/BP-20-3"])
    result = survey()
    expect result.exit_code == 3
    expect result.stderr == "strays: couldn't read 2020/BP-20-3/: access is denied\n"
  })
}

fn refusal(message: Str) -> CommandResult {
  CommandResult { exit_code: 2, stderr: "strays: {message}\n" }
}

test "a survey doesn't start without a register and a tree" with scenarios {
  with_office(() => {
    expect run_command("x.csv office") == refusal("x.csv: no such file or folder")
    expect run_command("register.csv x") == refusal("x: no such file or folder")
    expect run_command("register.csv").exit_code == 2

    write_file("register.csv", "permit,address\n")
    expect survey() == refusal("register.csv: it lists no permits")

    write_file("register.csv", [0xff, 0xfe])
    expect survey() == refusal(`register.csv: it isn't UTF-8, so save it as "CSV UTF-8"`)
  })
}

test "odd rows in the register are mentioned" with scenarios {
  with_office(() => {
    write_file("register.csv", "permit,address\nBP-20-1,\n")
    expect survey().stderr
      == "strays: register.csv: line 2: BP-20-1 has no house number and street to look for\n"
  })
}
