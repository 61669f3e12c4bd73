// Follows symbolic links through the listed tree. It never asks the disk, so a link can't lead the
// survey anywhere else.
import ./tree { Link, Tree }

pub type Destination =
  | entry(Size)
  | missing(folder: Size, name: Text)  // the first name on the way that isn't there
  | unknown  // outside the tree, behind something unreadable, or in a loop

pub data Resolved { link: Size, destination: Destination }

const max_hops = 40  // as in Linux

type Index { children: Map<(Size, Text), Size>, links: Map<Size, Link> }

fn destination_of(listed: Tree, index: Index, link: Link) -> Destination {
  claim if result is :missing(folder, _) { listed.has_folder(folder) }

  var at = link.start, pending = link.names.reversed(), hops = 0
  while pending.pop() is some(name) {
    if not listed.is_folder(at) or listed.entries[at].is_unreadable { return :unknown }
    if name == ".." {
      if at == tree.top { return :unknown }
      at = listed.entries[at].parent
      continue
    }

    at = index.children.get((at, name)) else return :missing(at, name)
    if listed.entries[at].kind is :link {
      next = index.links.get(at) else return :unknown
      hops += 1
      if hops > max_hops { return :unknown }
      at = next.start
      pending.append(next.names.reversed())
    }
  }

  :entry(at)
}

pub fn resolve(listed: Tree) -> List<Resolved> {
  wanted = Set.of(listed.links.flat_map(link => link.names))
  var index = Index { children: Map(), links: Map.of(listed.links, link => (link.at, link)) }
  for at, entry in listed.entries {
    if wanted.has(entry.name) { index.children[(entry.parent, entry.name)] = at }
  }

  listed.links.map(link => Resolved {
    link: link.at,
    destination: destination_of(listed, index, link),
  })
}
