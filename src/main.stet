import cli
import io
import system
import ./decisions { Decisions }
import ./layout { Layout }
import ./moves
import ./register { Register }
import ./report
import ./survey
import ./walk

// Finds misfiled permit documents and dragged folders. It changes nothing without --move.
data Options {
  register: cli.File,    // a CSV file with the columns permit, address and, optionally, related
  folder: cli.File,      // the top of the office's tree
  csv: Bool,             // print the list as CSV, for a spreadsheet
  decisions: cli.File?,  // that spreadsheet, with keep or move in its decision column
  move: Bool,            // move the strays that are marked move, and then survey again
}
  where not move or decisions is not none, "--move needs --decisions",
    not (move and csv), "--move can't be used with --csv"

Options is cli.Cli {
  register as "REGISTER", folder as "FOLDER", decisions as "--decisions FILE"
}

table Outcome  | exit_code: u8 {
  clean        | 0
  found_strays | 1
  not_started  | 2
  incomplete   | 3  // part of the tree couldn't be read, output was lost or a row was left
}

fn warn(message: Str) { Log.line("strays: {system.unquoted_line(message)}") }

// If the spreadsheet can't be read, says why and returns none.
fn read_sheet<T: Owned>(file: cli.File, parse: fn(Str) -> T fails register.Invalid) -> T? {
  {
    text = io.read(file.path()).into_text()
      else fail register.Invalid { message: "it isn't UTF-8, so save it as \"CSV UTF-8\"" }

    parse(text)
  } catch e {
    match e {
      register.Invalid(invalid) => warn("{file.text()}: {invalid.message}")
      io.Error(error) => warn(error.unquoted())
    }

    return none
  }
}

// Warns of each part of the tree that can't be read, and returns none if that's the top.
fn read_tree(top: Path) -> walk.Listing? {
  listing = walk.list(top) catch e {
    warn(e.unquoted())
    return none
  }

  for problem in listing.problems {
    warn("couldn't read {listing.tree.path(problem.at)}: {problem.reason}")
  }

  listing
}

fn report_survey(options: Options, known: Register, decided: Decisions) -> Outcome {
  // A survey that missed part of the tree never passes for a whole one.
  claim if result is :clean | :found_strays { walk.list returned walk.Listing { problems: [], .. } }

  // A whole survey is clean just if every stray is kept.
  claim if result is :clean | :found_strays {
    last survey.findings returned found
      and found.all(finding => finding.is_kept) == (result is :clean)
  }

  // Nothing is left out of the list before it's worded.
  claim before report.as_text(_, worded, _) {
    last survey.findings returned listed and worded == listed
  }

  claim before report.as_csv(_, worded) {
    last survey.findings returned listed and worded == listed
  }

  listing = read_tree(options.folder.path()) else return :not_started
  office = Layout(known, listing.tree)
  found = survey.findings(office, decided.keeps_in(listing.tree))
  text = if options.csv {
    report.as_csv(office, found)
  } else {
    report.as_text(office, found, listing.problems.is_empty())
  }

  // A closed pipe ends a mere survey quietly, but after moves the exit code has to be ours.
  (if options.move { io.write_stdout(text) } else { io.with_stdout(add => add(text)) }) catch e {
    warn("the list is incomplete: {e.unquoted()}")
    return :incomplete
  }

  outcome(found.count(finding => not finding.is_kept), listing.problems.size)
}

type Progress =
  | complete
  | partial  // a row was left, or part of the tree couldn't be read
  | stopped  // a line couldn't be printed
  | not_started

// Surveys, and takes the `move` rows.
fn move_marked(folder: Path, known: Register, decided: Decisions) -> Progress {
  claim if result is :complete {
    walk.list returned walk.Listing { problems: [], .. } and moves.carry_out returned true
  }

  claim before moves.carry_out(_, _, listed, rows) {
    rows == decided.moves and last survey.findings returned found and listed == found
  }

  top = io.Folder.open_to_edit(folder) catch e {
    warn(e.unquoted())
    return :not_started
  }

  listing = read_tree(folder) else return :not_started
  office = Layout(known, listing.tree)
  found = survey.findings(office, decided.keeps_in(listing.tree))
  are_all_moved = moves.carry_out(top, office, found, decided.moves) catch e {
    warn("stopped, since a line couldn't be printed: {e.unquoted()}")
    return :stopped
  }

  if are_all_moved and listing.problems.is_empty() { :complete } else { :partial }
}

fn move_and_report(options: Options, known: Register, decided: Decisions) -> Outcome {
  // A row that was left never passes for a finished job.
  claim if result is :clean | :found_strays {
    move_marked returned :complete and last report_survey returned fresh and fresh == result
  }

  claim if result is :not_started { moves.carry_out never called }

  progress = move_marked(options.folder.path(), known, decided)
  if progress is :not_started { return :not_started }
  if progress is :stopped { return :incomplete }

  fresh = report_survey(options, known, decided)
  if progress is :complete and fresh is not :not_started { fresh } else { :incomplete }
}

fn run(options: Options) -> Outcome {
  claim if not options.move {
    io.Folder.open_to_edit never called
      and io.Folder.rename_new never called
      and io.Folder.make_folders never called
      and io.Folder.remove_folder_if_empty never called
  }

  claim never uses io.Folder.rename_new except [moves.carry_out]
  claim never uses io.Folder.make_folders except [moves.carry_out]
  claim never uses io.Folder.remove_folder_if_empty except [moves.make_folder]
  claim if result is :clean | :found_strays {
    if options.move {
      last move_and_report returned own and own == result
    } else {
      last report_survey returned own and own == result
    }
  }

  known = read_sheet(options.register, register.parse) else return :not_started
  for warning in known.warnings { warn("{options.register.text()}: {warning}") }

  decided = match options.decisions {
    some(file) => read_sheet(file, decisions.parse) else return :not_started
    none => Decisions {}
  }

  if options.move {
    move_and_report(options, known, decided)
  } else {
    report_survey(options, known, decided)
  }
}

fn outcome(stray_count: Size, problem_count: Size) -> Outcome {
  if problem_count > 0 { :incomplete } else if stray_count > 0 { :found_strays } else { :clean }
}

fn main() -> u8 {
  claim never uses files except [
    files.read,
    io.Folder.open_to_edit,
    io.Folder.rename_new,
    io.Folder.make_folders,
    io.Folder.remove_folder_if_empty,
  ]
  claim if run called {
    (result == 0) == (run returned :clean) and (result == 1) == (run returned :found_strays)
  }

  options = cli.read<Options>("strays") catch e { return cli.report(e) }
  run(options).exit_code
}
