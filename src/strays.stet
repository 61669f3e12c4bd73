// Finds the highest point at which each branch stops agreeing with its surroundings.
import ./layout { Layout }
import ./register { Subject }

// Why an entry is taken for a stray.
pub type Cause =
  | name  // its own name disagrees with the folder that it's in

pub data Stray { at: Size, subject: Subject, cause: Cause }

// Judges one entry, without asking whether a folder above it has strayed.
fn judge(office: Layout, at: Size) -> Stray? {
  if office.tree.entries[at].kind is :link or not office.dissents(at) { return none }
  Stray { at, subject: office.subjects(at)[0], cause: :name }
}

// Returns the strays in the tree's order. None of them is inside another.
pub fn find(office: Layout) -> List<Stray> {
  var strays = List<Stray>(), at: Size = 1
  while at < office.tree.entries.size {
    if judge(office, at) is some(stray) {
      strays.push(stray)
      at = office.tree.entries[at].end
    } else {
      at += 1
    }
  }

  strays
}
