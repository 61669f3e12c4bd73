import file_details
import system { FakeDisk }

fn disk_with(paths: [Str]) -> FakeDisk {
  var disk = FakeDisk.new()
  for path in paths { disk.files["office/{path}"] = [] }
  disk
}

with Fs, Disk, FileInfo, FileControl = disk_with(["a/b/one.pdf", "a/two.pdf", "c/three.pdf"])

fn paths(listing: Listing) -> List<Text> {
  List.filled_by(listing.tree.entries.size, at => listing.tree.path(at))
}

const everything: List<Text> = ["./", "a/", "a/b/", "a/b/one.pdf", "a/two.pdf", "c/", "c/three.pdf"]

test "every file and folder is listed, each within its parent" {
  listing = list("office")
  expect paths(listing) == everything and listing.problems.is_empty()
  expect listing.tree.entries.map(entry => entry.end) == [7, 5, 4, 4, 5, 7, 7]
  expect listing.tree.children(1) == [2, 4] and listing.tree.file_count(1) == 2
}

test "what clerks don't see is left out" {
  Fs.files["office/{each(".snapshot/a/two.pdf", "a/Thumbs.db", "a/~$two.docx")}"] = []
  expect paths(list("office")) == everything
}

test "links and shortcuts are listed, and not followed" {
  file_details.make_symlink("..", "office/c/up")
  Fs.files["office/c/two.LNK"] = []
  listing = list("office")
  expect paths(listing) == everything + ["c/two.LNK", "c/up"]
  expect listing.tree.entries[7..].all(entry => entry.kind is :link)
  expect listing.tree.links == [tree.Link { at: 8, start: 5, names: [".."] }]
}

test "a folder that can't be read is noted, and the walk goes on" {
  file_details.chmod("office/a", 0)
  listing = list("office")
  expect paths(listing) == ["./", "a/", "c/", "c/three.pdf"]
  expect listing.problems == [Problem { at: 1, reason: "access is denied" }]
  expect listing.tree.entries[1].is_unreadable
}

test "a folder is noted as unread if the one around it can be listed but not entered" {
  file_details.chmod("office/a", 0o400)
  listing = list("office")
  expect listing.problems.map(problem => listing.tree.path(problem.at)) == ["a/b/"]
}

test "a top that can't be read is a failure" {
  expect list("nowhere") fails io.Error { reason: :missing, .. }
  file_details.chmod("office", 0)
  expect list("office") fails io.Error { reason: :denied, .. }
}

test "whatever fails, a listing without problems is complete" {
  simulate(() => {
    listing = list("office") catch _ { return }
    expect not listing.problems.is_empty() or paths(listing) == everything
  })
}
