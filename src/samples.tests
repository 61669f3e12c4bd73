// A small office for the other tests.
import ./register { Register }
import ./tree { Tree }

pub const register_text = """
  permit,address,related
  BP-20-1,12 Oak Street,
  BP-20-2,14 Oak Street,
  BP-20-3,7 Elm Road,
  BP-20-4,12 Oak Street,
  BP-21-1,9 Elm Road,
  BP-21-2,30 Pine Avenue,
  BP-21-3,32 Pine Avenue,
  EL-21-1,1 Mill Lane,BP-20-1
  """

pub fn known_permits() -> Register { register.parse(register_text) }

// Builds a tree from paths. A folder's ends with a slash, and a link's with " -> " and its target.
// The top is at /office.
pub fn tree_of(paths: [Text]) -> Tree {
  var built = Tree(), folders = Map<Text, Size>()
  for line in paths.sorted() {
    (path, target) = line.cut_text(" -> ")
    names = path.split('/').list()
    var parent = tree.top
    for depth, name in names[..names.size - 1] {
      parent = folders.get_or_insert_by(
        names[..depth + 1].join("/"),
        () => built.add(parent, name, :folder),
      )
    }

    last = names[names.size - 1]
    if target is some(text) {
      built.set_target(built.add(parent, last, :link), text, ["/office"])
    } else if not last.is_empty() {
      _ = built.add(parent, last, :file)
    }
  }

  built
}
