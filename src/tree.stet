// The names in the office's tree, held in memory.

pub type Kind = file | folder | link

// Entries are numbered in the order of a walk, so those inside a folder are the ones from just
// after it up to its `end`.
pub data Entry { name: Text, kind: Kind, parent: Size, end: Size, is_unreadable: Bool = false }

// The number of the top folder, which is its own parent.
pub const top: Size = 0

// The symbolic link at `at` leads from the folder `start` through `names`, which may include "..".
pub data Link { at: Size, start: Size, names: List<Text> }

pub type Tree { pub readonly entries: List<Entry>, pub readonly links: List<Link> = [] }
  claim every at, entry in @entries { at < entry.end <= @entries.size }

pub fn Tree.new() -> Tree {
  Tree { entries: [Entry { name: "", kind: :folder, parent: top, end: 1 }] }
}

// Adds an entry to a folder that the walk hasn't left yet, and returns its number.
pub fn Tree.add(edit self, parent: Size, name: Str, kind: Kind) -> Size {
  require parent < @entries.size and @entries[parent].end == @entries.size

  at = @entries.size
  @entries.push(Entry { name, kind, parent, end: at + 1 })
  var above = at
  while above != top {
    above = @entries[above].parent
    @entries[above].end = at + 1
  }

  at
}

fn names_in(path: Str) -> List<Text> {
  path.split('/').filter(name => name != "" and name != ".").map(name => copy name)
}

// Records a link's target. An absolute one is dropped unless it starts with one of `top_paths`.
pub fn Tree.set_target(edit self, at: Size, target: Str, top_paths: [Text]) {
  names = names_in(target)
  if not target.starts_with("/") {
    return @links.push(Link { at, start: @entries[at].parent, names })
  }

  for path in top_paths {
    prefix = names_in(path)
    if path.starts_with("/") and names.first_items(prefix.size) == prefix[..] {
      return @links.push(Link { at, start: top, names: names[prefix.size..] })
    }
  }
}

pub fn Tree.mark_unreadable(edit self, at: Size) { @entries[at].is_unreadable = true }

pub fn Tree.is_folder(self, at: Size) -> Bool { @entries[at].kind is :folder }

// Whether `inner` is `outer`, or is anywhere below it.
pub fn Tree.holds(self, outer: Size, inner: Size) -> Bool { outer <= inner < @entries[outer].end }

pub fn Tree.children(self, folder: Size) -> List<Size> {
  var children = List<Size>(), at: Size = folder + 1
  while at < @entries[folder].end {
    children.push(at)
    at = @entries[at].end
  }

  children
}

pub fn Tree.file_count(self, at: Size) -> Int {
  @entries[at..@entries[at].end].count(entry => entry.kind is :file)
}

// The path from the top. A folder's ends with a slash, and the top's is "./".
pub fn Tree.path(self, at: Size) -> Text {
  if at == top { return "./" }
  var names = List<Str>(), above = at
  while above != top {
    names.push(@entries[above].name)
    above = @entries[above].parent
  }

  names.reversed().join("/") + if @is_folder(at) { "/" } else { "" }
}
