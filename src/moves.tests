import file_details
import system { FakeDisk }
import ./samples
import ./walk

const permit = "BP-20-1/BP-20-2"
const paper = "BP-20-1/BP-20-3.pdf"

fn office_disk() -> FakeDisk {
  var disk = FakeDisk.new()
  paths: List<Text> = ["{permit}/Plans/a.pdf", paper, "BP-20-3/b.pdf", "Shelf/c.pdf", ".old/d.pdf"]
  for path in paths { disk.files["office/{path}"] = [] }
  disk.files["outside/e.pdf"] = []
  disk
}

with Fs, Disk, FileInfo, FileControl = office_disk(), Stdout = system.FakeStdout.new()

// Returns each row's line. `meanwhile` is called between the survey and the moves.
fn lines_after<E>(rows: [Move], meanwhile: fn() fails E) -> List<Text> {
  (known, names) = (samples.known_permits(), walk.list("office").tree)
  office = Layout(known, names)
  meanwhile()
  _ = carry_out(io.Folder.open_to_edit("office"), office, survey.findings(office), rows)
  Stdout.write_unbuffered.calls[..rows.size].map(
    call => copy call.args.data.utf8_lossy().trim_end()
  )
}

fn line_after<E>(stray: Str, home: Str, meanwhile: fn() fails E) -> Text {
  lines_after([Move { stray, home }], meanwhile)[0]
}

fn line_for(stray: Str, home: Str) -> Text {
  line_after(stray, home, () => {})
}

test "only a listed stray is moved, and not what's in it or around it" {
  path = each("BP-20-1", "{permit}/Plans", ".")
  expect line_for(path, "nowhere") == "Left {path}/: it isn't on the list"
}

test "a path that fits nothing is printed as it's written, but safely" {
  expect line_for("gone\u{1b}[2J", ".") == "Left gone\u{fffd}[2J: it isn't on the list"
}

test "a home has to be a folder in the tree" {
  file_details.make_symlink("BP-20-1", "office/inward")
  file_details.make_symlink("../outside", "office/outward")
  home = each(
    "",
    "/",
    "/here/office",
    "..",
    "../outside",
    "Shelf/..",
    "New",
    "Shelf/c.pdf",
    ".old",
    "outward",
    "inward/BP-20-2",
  )

  expect line_for(paper, home) == "Left {paper}: its home isn't a folder in the tree"
}

test "a folder can't go into itself" {
  expect line_for(permit, permit + each("", "/Plans")) == "Left {permit}/: its home is inside it"
}

test "nor into what an earlier row put in it" {
  other = "BP-20-3/14 Oak St/"
  io.make_folders("office/BP-20-3/14 Oak St")
  expect lines_after(
    [Move { stray: other, home: permit }, Move { stray: permit, home: other }],
    () => {},
  ) == ["Moved {other} to {permit}/", "Left {permit}/: its home is inside it"]
}

test "anything takes a name, and that's said before a permit would be buried" {
  taken: Path = "office/BP-20-3/BP-20-2"
  match each(0..3) {
    0 => io.make_folders(taken)
    1 => file_details.make_symlink("nothing", taken)
    else => file_details.make_pipe(taken, 0o600)
  }

  expect line_for(permit, each("BP-20-3", "BP-20-1")) == "Left {permit}/: that name is taken there"
}

test "a name that an earlier row freed may be used" {
  Fs.files["office/BP-20-4/BP-20-3.pdf"] = []
  rows = [
    Move { stray: paper, home: "BP-20-3" },
    Move { stray: "BP-20-4/BP-20-3.pdf", home: "BP-20-1" },
  ]
  expect lines_after(rows, () => {}).all(line => line.starts_with("Moved"))
}

test "a stray isn't copied to another disk" {
  io.make_folders("office/Mounted")
  Fs.mount("office/Mounted")
  expect line_for(paper, "Mounted") == "Left {paper}: {system.FsError.cross_device}"
  expect Fs.files.has("office/{paper}") and io.list_names("office/Mounted") == []
}

test "the system's own reason comes last" {
  file_details.chmod("office/BP-20-3", each(0, 0o500))
  rows = [Move { stray: permit, home: "BP-20-3" }, Move { stray: paper, home: "BP-20-3" }]
  expect lines_after(rows, () => {})
    == ["Left {permit}/: a permit would be buried there", "Left {paper}: access is denied"]
}

test "a move needs no right to change the top, or to read the stray" {
  file_details.chmod("office", 0o500)
  file_details.chmod("office/BP-20-1/BP-20-3.pdf", 0)
  expect line_for(paper, "BP-20-3") == "Moved {paper} to BP-20-3/"
}

fn replace_with_link(path: Path) {
  io.rename(path, "outside/taken")
  file_details.make_symlink("/here/outside/taken", path)
}

test "a link that replaces the home after the survey isn't followed" {
  expect line_after(paper, "Shelf", () => replace_with_link("office/Shelf"))
    == "Left {paper}: its home isn't a folder in the tree"
}

test "nor is one that replaces a folder above the stray" {
  expect line_after(paper, "Shelf", () => replace_with_link("office/BP-20-1"))
    == "Left {paper}: {system.FsError.link}"
}

test "one that replaces the stray isn't moved" {
  expect line_after(permit, ".", () => replace_with_link("office/BP-20-1/BP-20-2"))
    == "Left {permit}/: it isn't on the list"
}

test "whichever change fails, the line says where the stray is" {
  line = line_after(paper, "BP-20-3", () => { Fs.failing_changes = [each(0..6)] })
  expect Fs.files.has("office/BP-20-3/BP-20-3.pdf") == line.starts_with("Moved")
  expect Fs.files.has("office/{paper}") == line.starts_with("Left")
}

test "strays are moved on a network disk too" {
  Fs.supports_new_renames = false
  expect lines_after(
    [Move { stray: permit, home: "." }, Move { stray: paper, home: "Shelf" }],
    () => {},
  ) == ["Moved {permit}/ to ./", "Moved {paper} to Shelf/"]
}
