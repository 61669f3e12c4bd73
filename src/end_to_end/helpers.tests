// The tests in this folder run the real main on a simulated machine. This is what they share.
import server/scenarios { CommandResult, read_file, run_command, write_file }
import ../main
import ../samples

pub const street_register = """
  permit,address,related
  BP-2021-0041,12 Oak Street,
  BP-2021-0042,14 Oak Street,
  BP-2021-0043,12 Elm Road,
  BP-2021-0044,14 Oak Street,
  """

pub const decided_register = """
  permit,address,related
  BP-2021-0041,12 Oak Street,
  BP-2021-0042,14 Oak Street,
  BP-2021-0043,12 Elm Road,
  BP-2021-0044,9 Mill Lane,
  """

pub const five_permit_register: Text = "{decided_register}\nBP-2022-0001,3 Ash Way,"

pub const letter = "BP-2021-0041/BP-2021-0042 letter.pdf"

pub fn with_office(scene: fn()) {
  scenarios.run(
    main.main,
    autostart: false,
    files: [
      ("register.csv", samples.register_text),
      ("office/2020/BP-20-1/BP-20-1 application.pdf", ""),
      ("office/2020/BP-20-3/BP-20-3 application.pdf", ""),
    ],
    scene,
  )
}

// Each file holds the path that it starts at.
pub fn with_files(paths: [Text], scene: fn()) {
  scenarios.run(main.main, autostart: false, files: [("register.csv", decided_register)], () => {
    for path in paths { write_file("office/{path}", path) }
    scene()
  })
}

pub fn decide(rows: [Text]) {
  write_file("decisions.csv", "stray,home,decision\n" + rows.join("\n"))
}

pub fn run_survey() -> CommandResult { run_command("register.csv office") }

pub fn run_decided(options: Str = "") -> CommandResult {
  run_command("--decisions decisions.csv {options} register.csv office")
}

pub fn printed(exit_code: u8, lines: [Text]) -> CommandResult {
  CommandResult { exit_code, stdout: lines.join("\n") + "\n" }
}

pub fn refusal(message: Str) -> CommandResult {
  CommandResult { exit_code: 2, stderr: "strays: {message}\n" }
}

// Surveys an office that has just these files.
pub fn expect_survey(
  register_text: Str,
  paths: [Text],
  exit_code: u8,
  lines: [Text],
  stderr: Str = "",
) {
  scenarios.run(main.main, autostart: false, files: [("register.csv", register_text)], () => {
    for path in paths { write_file("office/{path}", "") }
    expect run_survey() == CommandResult { exit_code, stdout: lines.join("\n") + "\n", stderr }
  })
}

pub fn path_in(folder: Str, document: Str) -> Text {
  (_, some(name)) = document.cut_last('/') else panic("it starts in a folder")
  folder + name
}

pub fn is_in(folder: Str, document: Str) -> Bool {
  read_file("office/{path_in(folder, document)}") == document
}

// The folders that the output says the document has moved to.
pub fn folders_given(output: Str, document: Str) -> List<Text> {
  output.lines().filter_map(line => {
    copy try line.trim_suffix(" (a new folder)").strip_prefix("Moved {document} to ")
  })
}
