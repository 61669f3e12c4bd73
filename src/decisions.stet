// The spreadsheet in which clerks say what to do with each stray, and the entries that it means.
import csv
import printf
import ./register { Invalid }
import ./tree { Tree }

pub data Move { stray: Text, home: Text }

// Both lists are in the file's order.
pub data Decisions { keeps: List<Text> = [], moves: List<Move> = [] }

fn key_of(path: Str) -> Str { path.trim_suffix("/") }

fn column_called(names: [Text], heading: Str) -> Size {
  register.find_column(names, [heading])
    else fail Invalid { message: "the first line has no column called {heading}" }
}

fn read_rows(text: Str) -> Decisions {
  var reader = csv.named_reader(text, csv.guess_separator(text))
  stray_column = column_called(reader.names, "stray")
  home_column = column_called(reader.names, "home")
  decision_column = column_called(reader.names, "decision")

  var decided = Decisions {}, lines = Map<Text, Size>()
  while reader.next() {
    decision = reader.row[decision_column].trim()
    if decision.is_empty() { continue }

    // Paths aren't trimmed, since a name with a space at its end is another name.
    stray = csv.unescape_formula(reader.row[stray_column])
    home = csv.unescape_formula(reader.row[home_column])
    match decision.lower_ascii() {
      "keep" => decided.keeps.push(stray)
      "move" => decided.moves.push(Move { stray, home })
      else => fail Invalid { message: "line {reader.line}: \"{decision}\" isn't keep or move" }
    }

    if lines.get(key_of(stray)) is some(earlier) {
      fail Invalid { message: "line {reader.line}: {stray} was already decided on line {earlier}" }
    }

    lines[key_of(stray)] = reader.line
  }

  decided
}

pub fn parse(text: Str) -> Decisions {
  read_rows(text) catch csv.ParseError(e) { fail Invalid { message: "{e}" } }
}

// The entries that some paths fit. Two may be printed alike, if their names have unprintable parts.
pub type Lookup { fits: Map<Text, List<Size>> = Map() }

pub fn Lookup.new(names: Tree, paths: [Text]) -> Lookup {
  var lookup = Lookup { fits: Map.of(paths, path => (copy key_of(path), List<Size>())) }
  if paths.is_empty() { return lookup }

  last_names = Set.of(paths.filter_map(path => copy try key_of(path).split('/').last()))
  for at, entry in names.entries {
    if at != tree.top and not last_names.has(printf.replace_control_chars(entry.name)) { continue }
    printed = printf.replace_control_chars(names.path(at))
    if edit lookup.fits.get(key_of(printed)) is some(fits) { fits.push(at) }
  }

  lookup
}

// The entry that one of those paths fits, if there's just one.
pub fn Lookup.entry(self, path: Str) -> Size? {
  [only] = @fits[key_of(path)] else return none
  only
}

// The entries that are marked `keep`, whether or not they're strays.
pub fn Decisions.keeps_in(self, names: Tree) -> Set<Size> {
  lookup = Lookup(names, @keeps)
  Set.of(@keeps.filter_map(path => lookup.entry(path)))
}
