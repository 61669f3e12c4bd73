// The names in the office's tree, held in memory.

pub type Kind = file | folder | link

// Entries are numbered in the order of a walk, so those inside a folder are the ones from just
// after it up to its `end`.
pub data Entry { name: Text, kind: Kind, parent: Size, end: Size, is_unreadable: Bool = false }

// The number of the top folder, which is its own parent.
pub const top: Size = 0

// The symbolic link at `at` leads from the folder `start` through `names`, which may include "..".
pub data Link { at: Size, start: Size, names: List<Text> }

pub type Tree { pub readonly entries: List<Entry>, pub readonly links: List<Link> = [] }
  claim every at, entry in @entries { at < entry.end <= @entries.size }
  claim @entries.size > 0 and @entries[top].parent == top and @entries[top].end == @entries.size
  // A parent is a folder, and is the nearest one whose range holds the entry.
  claim every at, entry in @entries {
    (at == top or entry.parent < at)
      and @entries[entry.parent].kind is :folder
      and at < @entries[entry.parent].end
  }
  claim every outer in 0..@entries.size {
    every inner in outer + 1..@entries[outer].end {
      outer <= @entries[inner].parent and @entries[inner].end <= @entries[outer].end
    }
  }

pub fn Tree.new() -> Tree {
  Tree { entries: [Entry { name: "", kind: :folder, parent: top, end: 1 }] }
}

// Adds an entry to a folder that the walk hasn't left yet, and returns its number.
pub fn Tree.add(edit self, parent: Size, name: Str, kind: Kind) -> Size {
  require parent < @entries.size and @entries[parent].end == @entries.size
  require @entries[parent].kind is :folder

  at = @entries.size
  @entries.push(Entry { name, kind, parent, end: at + 1 })
  spec pushed = @entries
  var above = at
  while above != top {
    // The folders that the walk is in have grown, as far up as `above`.
    invariant @entries.size == pushed.size
      and (above == at or (above <= parent and pushed[above].end == at))
    invariant every i, entry in @entries {
      entry.parent == pushed[i].parent
        and entry.kind == pushed[i].kind
        and entry.end
          == if above <= i <= parent and pushed[i].end == at { at + 1 } else { pushed[i].end }
    }

    above = @entries[above].parent
    @entries[above].end = at + 1
  }

  at
}

fn names_in(path: Str) -> List<Text> {
  path.split('/').filter(name => name != "" and name != ".").map(name => copy name)
}

// Records a link's target. One that starts outside the tree is dropped unless it comes in by one of
// `top_paths`, of which the first is the top's real path.
pub fn Tree.set_target(edit self, at: Size, target: Str, top_paths: [Text]) {
  var names = names_in(target)
  if not target.starts_with("/") {
    start = @entries[at].parent
    climbs = names.find_where(name => name != "..") else names.size
    excess = climbs - names_in(@path(start)).size
    if excess <= 0 { return @links.push(Link { at, start, names }) }

    // The root is its own parent.
    real = names_in(top_paths[0])
    names = real[..max(real.size - excess, 0)] + names[climbs..]
  }

  for path in top_paths {
    prefix = names_in(path)
    if path.starts_with("/") and names.first_items(prefix.size) == prefix[..] {
      return @links.push(Link { at, start: top, names: names[prefix.size..] })
    }
  }
}

pub fn Tree.mark_unreadable(edit self, at: Size) { @entries[at].is_unreadable = true }

pub fn Tree.is_folder(self, at: Size) -> Bool { @entries[at].kind is :folder }

// Whether `inner` is `outer`, or is anywhere below it.
pub fn Tree.holds(self, outer: Size, inner: Size) -> Bool { outer <= inner < @entries[outer].end }

// The nearest folder above `at` that holds `other` too.
pub fn Tree.fork(self, at: Size, other: Size) -> Size {
  var above = @entries[at].parent
  while not @holds(above, other) { above = @entries[above].parent }
  above
}

pub spec fn Tree.has_folder(self, at: Int) -> Bool { @entries.get(at)?.kind is some(:folder) }

pub spec fn Tree.is_above(self, outer: Int, inner: Int) -> Bool {
  0 <= outer < inner < @entries.size and inner < @entries[outer].end
}

pub fn Tree.children(self, folder: Size) -> List<Size> {
  claim every j in 0..result.size {
    every i in 0..j { result[i] < result[j] }
  }

  claim every child in result {
    folder < child < @entries[folder].end and @entries[child].parent == folder
  }

  var children = List<Size>(), at: Size = folder + 1
  while at < @entries[folder].end {
    invariant at > folder
      and every inner in folder + 1..min(at, @entries.size) { @entries[inner].end <= at }

    children.push(at)
    at = @entries[at].end
  }

  children
}

pub fn Tree.file_count(self, at: Size) -> Int {
  @entries[at..@entries[at].end].count(entry => entry.kind is :file)
}

// The path from the top. A folder's ends with a slash, and the top's is "./".
pub fn Tree.path(self, at: Size) -> Text {
  if at == top { return "./" }
  var names = List<Str>(), above = at
  while above != top {
    names.push(@entries[above].name)
    above = @entries[above].parent
  }

  names.reversed().join("/") + if @is_folder(at) { "/" } else { "" }
}
