import cli
import io
import system
import ./decisions { Decisions }
import ./layout { Layout }
import ./register
import ./report
import ./survey
import ./walk

// Finds misfiled permit documents and dragged folders, and changes nothing.
data Options {
  register: cli.File,    // a CSV file with the columns permit, address and, optionally, related
  folder: cli.File,      // the top of the office's tree
  csv: Bool,             // print the list as CSV, for a spreadsheet
  decisions: cli.File?,  // that spreadsheet, with keep or move in its decision column
}

Options is cli.Cli {
  register as "REGISTER", folder as "FOLDER", decisions as "--decisions FILE"
}

table Outcome  | exit_code: u8 {
  clean        | 0
  found_strays | 1
  not_started  | 2
  incomplete   | 3  // part of the tree couldn't be read, or the list couldn't be written
}

fn warn(message: Str) { Log.line("strays: {system.unquoted_line(message)}") }

// If the spreadsheet can't be read, says why and returns none.
fn read_sheet<T: Owned>(file: cli.File, parse: fn(Str) -> T fails register.Invalid) -> T? {
  {
    text = io.read(file.path()).into_text()
      else fail register.Invalid { message: "it isn't UTF-8, so save it as \"CSV UTF-8\"" }

    parse(text)
  } catch e {
    match e {
      register.Invalid(invalid) => warn("{file.text()}: {invalid.message}")
      io.Error(error) => warn(error.unquoted())
    }

    return none
  }
}

fn run(options: Options) -> Outcome {
  // A survey that missed part of the tree never passes for a whole one.
  claim if result is :clean | :found_strays { walk.list returned walk.Listing { problems: [], .. } }

  // A whole survey is clean just if the list is empty.
  claim if result is :clean | :found_strays {
    last survey.findings returned listed and listed.is_empty() == (result is :clean)
  }

  // Nothing is left out of the list before it's worded.
  claim before report.as_text(_, worded, _) {
    last survey.findings returned listed and worded == listed
  }

  claim before report.as_csv(_, worded) {
    last survey.findings returned listed and worded == listed
  }

  known = read_sheet(options.register, register.parse) else return :not_started
  for warning in known.warnings { warn("{options.register.text()}: {warning}") }

  decided = match options.decisions {
    some(file) => read_sheet(file, decisions.parse) else return :not_started
    none => Decisions {}
  }

  listing = walk.list(options.folder.path()) catch e {
    warn(e.unquoted())
    return :not_started
  }

  for problem in listing.problems {
    warn("couldn't read {listing.tree.path(problem.at)}: {problem.reason}")
  }

  office = Layout(known, listing.tree)
  found = survey.findings(office, decided.keeps_in(listing.tree))
  text = if options.csv {
    report.as_csv(office, found)
  } else {
    report.as_text(office, found, listing.problems.is_empty())
  }

  io.with_stdout(add => add(text)) catch e {
    warn("the list is incomplete: {e.unquoted()}")
    return :incomplete
  }

  outcome(found.count(finding => not finding.is_kept), listing.problems.size)
}

fn outcome(stray_count: Size, problem_count: Size) -> Outcome {
  if problem_count > 0 { :incomplete } else if stray_count > 0 { :found_strays } else { :clean }
}

fn main() -> u8 {
  claim never uses files except [files.read]
  claim if run called {
    (result == 0) == (run returned :clean) and (result == 1) == (run returned :found_strays)
  }

  options = cli.read<Options>("strays") catch e { return cli.report(e) }
  run(options).exit_code
}
