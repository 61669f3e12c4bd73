// Builds small offices in memory, for the other tests.
import ./decisions { Lookup }
import ./layout { Layout }
import ./register { PermitId, Register }
import ./report
import ./survey { Finding }
import ./tree { Tree }

pub const register_text = """
  permit,address,related
  BP-20-1,12 Oak Street,
  BP-20-2,14 Oak Street,
  BP-20-3,7 Elm Road,
  BP-20-4,12 Oak Street,
  BP-21-1,9 Elm Road,
  BP-21-2,30 Pine Avenue,
  BP-21-3,32 Pine Avenue,
  EL-21-1,1 Mill Lane,BP-20-1
  """

// Builds a tree from paths. A folder's ends with a slash, and a link's with " -> " and its target.
// The top is at /office.
pub fn tree_of(paths: [Text]) -> Tree {
  var built = Tree(), folders = Map<Text, Size>()
  for line in paths.sorted() {
    (path, target) = line.cut_text(" -> ")
    names = path.split('/').list()
    var parent = tree.top
    for depth, name in names[..names.size - 1] {
      parent = folders.get_or_insert_by(
        names[..depth + 1].join("/"),
        () => built.add(parent, name, :folder),
      )
    }

    last = names[names.size - 1]
    if target is some(text) {
      built.set_target(built.add(parent, last, :link), text, ["/office"])
    } else if not last.is_empty() {
      _ = built.add(parent, last, :file)
    }
  }

  built
}

// Owns the two things that a Layout borrows.
pub data Office { known: Register, names: Tree }

// An office with these paths. `rows` are added to the sample register.
pub fn Office.new(paths: [Text], rows: Str = "") -> Office {
  Office { known: register.parse("{register_text}\n{rows}"), names: tree_of(paths) }
}

pub fn Office.layout(self) -> Layout { Layout(@known, @names) }

pub fn Office.entry(self, path: Str) -> Size {
  Lookup(@names, [path]).entry(path) else panic("it's in the tree")
}

pub fn Office.permit(self, number: Str) -> PermitId {
  @known.find_permit(number) else panic("it's registered")
}

// A finding, with the paths of its stray and its home.
pub data Row { finding: Finding, path: Text, home: Text }

pub fn Office.survey(self, to_keep: Set<Size> = Set()) -> List<Row> {
  survey.findings(@layout(), to_keep).map(finding => Row {
    finding,
    path: @names.path(finding.stray.at),
    home: @names.path(finding.home.folder),
  })
}

pub fn Row.mixed_mark(self) -> Str {
  if @finding.is_mixed { ", mixed" } else { "" }
}

pub fn Office.report(self) -> Text {
  office = @layout()
  report.as_text(office, survey.findings(office), true)
}

// What the report says after each "Why".
pub fn Office.reasons(self) -> List<Text> {
  @report().lines().filter_map(line => copy try line.strip_prefix("   Why:  "))
}
