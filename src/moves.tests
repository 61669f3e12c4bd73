import file_details
import system { FakeDisk }
import ./samples { Office }
import ./walk

const permit = "BP-20-1/BP-20-2"
const paper = "BP-20-1/BP-20-3.pdf"

fn office_disk() -> FakeDisk {
  var disk = FakeDisk.new()
  paths: List<Text> = ["{permit}/Plans/a.pdf", paper, "BP-20-3/b.pdf", "Shelf/c.pdf", ".old/d.pdf"]
  for path in paths { disk.files["office/{path}"] = [] }
  disk.files["outside/e.pdf"] = []
  disk
}

with Fs, Disk, FileInfo, FileControl = office_disk(), Stdout = system.FakeStdout.new()

// Returns each row's line. `meanwhile` is called between the survey and the moves.
fn lines_after<E>(rows: [Move], extra_permit: Str = "", meanwhile: fn() fails E) -> List<Text> {
  office = Office { ..Office([], "{extra_permit},,"), names: walk.list("office").tree }
  layout = office.layout()
  meanwhile()
  _ = carry_out(io.Folder.open_to_edit("office"), layout, survey.findings(layout), rows)
  Stdout.write_unbuffered.calls[..rows.size].map(
    call => copy call.args.data.utf8_lossy().trim_end()
  )
}

fn line_after<E>(stray: Str, home: Str, meanwhile: fn() fails E) -> Text {
  lines_after([Move { stray, home }], meanwhile)[0]
}

fn line_for(stray: Str, home: Str) -> Text {
  line_after(stray, home, () => {})
}

test "only a listed stray is moved, and not what's in it or around it" {
  path = each("BP-20-1", "{permit}/Plans", ".")
  expect line_for(path, "nowhere") == "Left {path}/: it isn't on the list"
}

test "a path that fits nothing is printed as it's written, but safely" {
  expect line_for("gone\u{1b}[2J", ".") == "Left gone\u{fffd}[2J: it isn't on the list"
}

test "a home has to be a folder in the tree" {
  file_details.make_symlink("BP-20-1", "office/inward")
  file_details.make_symlink("../outside", "office/outward")
  home = each(
    "",
    "/",
    "/here/office",
    "..",
    "../outside",
    "Shelf/..",
    "New",
    "Shelf/c.pdf",
    ".old",
    "outward",
    "inward/BP-20-2",
  )

  expect line_for(paper, home) == "Left {paper}: its home isn't a folder in the tree"
}

test "a folder can't go into itself" {
  expect line_for(permit, permit + each("", "/Plans")) == "Left {permit}/: its home is inside it"
}

test "a folder can't go into what an earlier row put in it" {
  other = "BP-20-3/14 Oak St/"
  io.make_folders("office/BP-20-3/14 Oak St")
  expect lines_after(
    [Move { stray: other, home: permit }, Move { stray: permit, home: other }],
    () => {},
  ) == ["Moved {other} to {permit}/", "Left {permit}/: its home is inside it"]
}

test "anything takes a name, and that's said before a permit would be buried" {
  taken: Path = "office/BP-20-3/BP-20-2"
  match each(0..3) {
    0 => io.make_folders(taken)
    1 => file_details.make_symlink("nothing", taken)
    else => file_details.make_pipe(taken, 0o600)
  }

  expect line_for(permit, each("BP-20-3", "BP-20-1")) == "Left {permit}/: that name is taken there"
}

test "a name that an earlier row freed may be used" {
  Fs.files["office/BP-20-4/BP-20-3.pdf"] = []
  rows = [
    Move { stray: paper, home: "BP-20-3" },
    Move { stray: "BP-20-4/BP-20-3.pdf", home: "BP-20-1" },
  ]
  expect lines_after(rows, () => {}).all(line => line.starts_with("Moved"))
}

test "a stray isn't copied to another disk" {
  io.make_folders("office/Mounted")
  Fs.mount("office/Mounted")
  expect line_for(paper, "Mounted") == "Left {paper}: {system.FsError.cross_device}"
  expect Fs.files.has("office/{paper}") and io.list_names("office/Mounted") == []
}

test "the system's own reason comes last" {
  file_details.chmod("office/BP-20-3", each(0, 0o500))
  rows = [Move { stray: permit, home: "BP-20-3" }, Move { stray: paper, home: "BP-20-3" }]
  expect lines_after(rows, () => {})
    == ["Left {permit}/: a permit would be buried there", "Left {paper}: access is denied"]
}

test "a move needs no right to change the top, or to read the stray" {
  file_details.chmod("office", 0o500)
  file_details.chmod("office/BP-20-1/BP-20-3.pdf", 0)
  expect line_for(paper, "BP-20-3") == "Moved {paper} to BP-20-3/"
}

fn replace_with_link(path: Path) {
  io.rename(path, "outside/taken")
  file_details.make_symlink("/here/outside/taken", path)
}

test "a link that replaces the home after the survey isn't followed" {
  expect line_after(paper, "Shelf", () => replace_with_link("office/Shelf"))
    == "Left {paper}: its home isn't a folder in the tree"
}

test "a link that replaces a folder above the stray isn't followed" {
  expect line_after(paper, "Shelf", () => replace_with_link("office/BP-20-1"))
    == "Left {paper}: {system.FsError.link}"
}

test "a link that replaces the stray isn't moved" {
  expect line_after(permit, ".", () => replace_with_link("office/BP-20-1/BP-20-2"))
    == "Left {permit}/: it isn't on the list"
}

test "whichever change fails, the line says where the stray is" {
  line = line_after(paper, "BP-20-3", () => { Fs.failing_changes = [each(0..6)] })
  expect Fs.files.has("office/BP-20-3/BP-20-3.pdf") == line.starts_with("Moved")
  expect Fs.files.has("office/{paper}") == line.starts_with("Left")
}

test "strays are moved on a network disk too" {
  Fs.supports_new_renames = false
  expect lines_after(
    [Move { stray: permit, home: "." }, Move { stray: paper, home: "Shelf" }],
    () => {},
  ) == ["Moved {permit}/ to ./", "Moved {paper} to Shelf/"]
}

// These are waiting for BP-21-1's folder.
const letter = "BP-20-1/BP-21-1 letter.pdf"
const plan = "BP-20-3/BP-21-1 plan.pdf"

fn add_files(paths: [Text]) {
  for path in paths { Fs.files["office/{path}"] = [] }
}

fn both_to(home: Str) -> List<Move> { [Move { stray: letter, home }, Move { stray: plan, home }] }

test "a new folder is that of the first permit that a document names" {
  shared_paper = "BP-20-1/14 Oak St BP-21-3 and BP-21-2.pdf"
  add_files([shared_paper])
  expect line_for(shared_paper, ".") == "Moved {shared_paper} to BP-21-3/ (a new folder)"
}

test "a subfolder gets no new folder, though its permit has none" {
  add_files(["BP-20-3/Plans/BP-21-1.pdf"])
  expect line_for("BP-20-3/Plans", "Shelf") == "Moved BP-20-3/Plans/ to Shelf/"
}

test "a document gets no new folder unless its gap says that it's waiting for one" {
  add_files([letter, each("BP-21-1 letter.pdf", "9 Elm Rd/deed.pdf")])
  expect line_for(letter, "Shelf") == "Moved {letter} to Shelf/"
}

test "a waiting document's name need only be free in its permit's folder" {
  twin = "BP-20-3/BP-21-1 letter.pdf"
  add_files([letter, twin])
  rows = [Move { stray: letter, home: "Shelf" }, Move { stray: twin, home: "Shelf" }]
  expect lines_after(rows, () => add_files(["Shelf/BP-21-1 letter.pdf"]))
    == ["Moved {letter} to Shelf/BP-21-1/ (a new folder)", "Left {twin}: that name is taken there"]
}

test "each home gets its own folder" {
  add_files([letter, plan])
  rows = [Move { stray: letter, home: "Shelf" }, Move { stray: plan, home: "." }]
  expect lines_after(rows, () => {})[1] == "Moved {plan} to BP-21-1/ (a new folder)"
}

test "a new folder is no home, since it wasn't surveyed" {
  add_files([letter, plan])
  rows = [Move { stray: letter, home: "." }, Move { stray: plan, home: "BP-21-1" }]
  expect lines_after(rows, () => {})[1] == "Left {plan}: its home isn't a folder in the tree"
}

test "a new folder is followed when its home moves" {
  street = "Oak St/Pine Ave/"
  add_files([letter, plan, "{street}map.pdf"])
  var rows = both_to(street)
  rows.insert(1, Move { stray: street, home: "." })
  expect lines_after(rows, () => {}) == [
    "Moved {letter} to {street}BP-21-1/ (a new folder)",
    "Moved {street} to ./",
    "Moved {plan} to Pine Ave/BP-21-1/",
  ]
}

test "a later row can't bury a new folder" {
  street = "Oak St/Pine Ave/"
  add_files([letter, "{street}map.pdf"])
  rows = [Move { stray: letter, home: street }, Move { stray: street, home: "BP-20-3" }]
  expect lines_after(rows, () => {})[1] == "Left {street}: a permit would be buried there"
}

test "no folder is made where it would be buried" {
  add_files([letter, "BP-19-7/b.pdf"])
  home = each("BP-20-3", "BP-19-7")
  expect line_for(letter, home) == "Left {letter}: a permit would be buried there"
  expect io.list_names("office/{home}") == ["b.pdf"]
}

test "anything but a folder takes the folder's name, and that's said before it would be buried" {
  add_files([letter])
  home = each("Shelf", "BP-20-3")
  taken: Path = "office/{home}/BP-21-1"
  match each(0..4) {
    0 => io.save(taken, "")
    1 => file_details.make_symlink("nothing", taken)
    2 => file_details.make_symlink("/here/outside", taken)
    else => file_details.make_pipe(taken, 0o600)
  }

  expect line_for(letter, home) == "Left {letter}: that name is taken there"
}

test "a folder that someone made after the survey is used" {
  add_files([letter])
  expect line_after(letter, "Shelf", () => io.make_folders("office/Shelf/BP-21-1"))
    == "Moved {letter} to Shelf/BP-21-1/"
}

test "no folder is made for a document that has gone since the survey" {
  add_files([letter, plan])
  expect lines_after(both_to("Shelf"), () => {
    io.remove("office/BP-20-1/BP-21-1 letter.pdf")
    replace_with_link("office/BP-20-3/BP-21-1 plan.pdf")
  }) == ["Left {letter}: {system.FsError.missing}", "Left {plan}: it isn't on the list"]

  expect io.list_names("office/Shelf") == ["c.pdf"]
}

test "if the move itself fails, the next row uses the folder" {
  add_files([letter, plan])
  file_details.chmod("office/BP-20-1", 0o500)
  expect lines_after(both_to("Shelf"), () => {})
    == ["Left {letter}: access is denied", "Moved {plan} to Shelf/BP-21-1/"]
}

test "a permit's number makes one folder that can be seen, whatever its punctuation" {
  (number, name) =
    each(("PL/22/7", "PL-22-7"), ("../PL 22.7", "-PL 22.7"), ("~$PL-22-7", "$PL-22-7"))
  stray = "BP-20-1/PL-22-7.pdf"
  add_files([stray])
  expect lines_after([Move { stray, home: "Shelf" }], number, () => {})
    == ["Moved {stray} to Shelf/{name}/ (a new folder)"]
  expect Fs.files.has("office/Shelf/{name}/PL-22-7.pdf")
}

test "a folder with a permit's bare digits is used, unless it's a house's or a shelf" {
  stray = "BP-20-1/Permit 30.pdf"
  (other, home, line) = each(
    ("Shelf/30/fee.pdf", "Shelf", "Moved {stray} to Shelf/30/"),
    ("Shelf/30/BP-21-2/fee.pdf", "Shelf", "Left {stray}: that name is taken there"),
    ("Pine Ave/30/deed.pdf", "Pine Ave", "Left {stray}: that name is taken there"),
  )
  add_files([stray, other])
  expect lines_after([Move { stray, home }], "30", () => {}) == [line]
}

test "a house that an earlier row brought there takes the name too" {
  (stray, house) = ("BP-20-1/Permit 30.pdf", "Oak St/30")
  add_files([stray, "{house}/BP-21-2/fee.pdf"])
  rows = [Move { stray: house, home: "Shelf" }, Move { stray, home: "Shelf" }]
  expect lines_after(rows, "30", () => {})
    == ["Moved {house}/ to Shelf/", "Left {stray}: that name is taken there"]
}

test "a folder is made on a network disk too, with no right to change the top" {
  add_files([letter])
  file_details.chmod("office", 0o500)
  Fs.supports_new_renames = false
  Fs.can_sync_folders = false
  expect line_for(letter, "Shelf") == "Moved {letter} to Shelf/BP-21-1/ (a new folder)"
}

test "a folder that the disk can't save isn't left behind" {
  add_files([letter, plan])
  expect lines_after(both_to("Shelf"), () => { Fs.failing_syncs = 1 })
    == ["Left {letter}: {system.FsError.other}", "Moved {plan} to Shelf/BP-21-1/ (a new folder)"]
}

test "whichever change fails, the line says where the waiting document is" {
  add_files([letter])
  line = line_after(letter, "Shelf", () => { Fs.failing_changes = [each(0..10)] })
  expect Fs.files.has("office/Shelf/BP-21-1/BP-21-1 letter.pdf")
    == (line == "Moved {letter} to Shelf/BP-21-1/ (a new folder)")
  expect Fs.files.has("office/{letter}") == line.starts_with("Left")
}

test "a power cut doesn't take the folder, even if whoever made it didn't save it" {
  add_files([letter])
  is_there = each(false, true)
  _ = line_after(letter, "Shelf", () => if is_there {
    io.make_folders("office/Shelf/BP-21-1", durable: false)
  })

  Fs.restart(each(0..9))
  expect Fs.files.has("office/Shelf/BP-21-1/BP-21-1 letter.pdf")
}

test "a document goes into its permit's folder in the home, whatever its gap" {
  add_files([letter, each("BP-21-1/a.pdf", "BP-21-1 letter.pdf", "9 Elm Rd/deed.pdf")])
  Fs.can_sync_folders = each(true, false)
  expect line_after(letter, "Shelf", () => io.make_folders("office/Shelf/BP-21-1"))
    == "Moved {letter} to Shelf/BP-21-1/"
}

test "a document goes into a folder that an earlier row brought to its home, or that's buried" {
  stray = "BP-20-3/BP-20-2.pdf"
  add_files([stray])
  (rows, folder): (List<Move>, Text) = each(
    ([Move { stray: permit, home: "Shelf" }, Move { stray, home: "Shelf" }], "Shelf/BP-20-2"),
    ([Move { stray, home: "BP-20-1" }], permit),
  )

  expect lines_after(rows, () => {}).last() == "Moved {stray} to {folder}/"
}

test "a document goes no further, if its home is its permit's own folder or is inside it" {
  home = each("BP-20-3", "BP-20-3/Plans", "Shelf/BP-20-3 Lee")
  add_files(["{home}/BP-20-3/a.pdf"])
  expect line_for(paper, home) == "Moved {paper} to {home}/"
}

test "a home is a permit's own folder even if the survey doesn't know it by its bare digits" {
  (stray, home) = ("BP-20-1/Permit 104.pdf", each("Shelf/104", "Shelf/104/Plans"))
  add_files([stray, "{home}/a.pdf"])
  expect lines_after([Move { stray, home }], "104", () => {}) == ["Moved {stray} to {home}/"]
}

test "loose papers don't make a shelf pass for the folder that was made on it" {
  stray = "BP-20-1/Permit 104.pdf"
  add_files([stray, "Shelf/104/Permit 104 a.pdf", "Shelf/Permit 104 b.pdf"])
  expect lines_after([Move { stray, home: "Shelf" }], "104", () => {})
    == ["Moved {stray} to Shelf/104/"]
}

test "if a document's permit has a folder elsewhere, a file or a link of that name is passed by" {
  taken: Path = "office/Shelf/BP-20-3"
  if each(true, false) {
    io.save(taken, "")
  } else {
    file_details.make_symlink("/here/outside", taken)
  }

  expect line_for(paper, "Shelf") == "Moved {paper} to Shelf/"
}

test "a house with a permit's name leaves the row, though the permit has a folder elsewhere" {
  stray = "BP-20-1/Permit 30.pdf"
  add_files([stray, "Permit 30/a.pdf", "Pine Ave/30/deed.pdf"])
  expect lines_after([Move { stray, home: "Pine Ave" }], "30", () => {})
    == ["Left {stray}: that name is taken there"]
}

test "a power cut doesn't take a folder that a killed run made before the survey" {
  add_files([letter])
  io.make_folders("office/Shelf/BP-21-1", durable: false)
  _ = line_for(letter, "Shelf")
  Fs.restart(each(0..9))
  expect Fs.files.has("office/Shelf/BP-21-1/BP-21-1 letter.pdf")
}
