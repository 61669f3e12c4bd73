// Gathers the clues in a branch, to say what a folder is about when its own name doesn't.
import ./clues { Clues }
import ./register { Register, Subject }
import ./tree { Tree }

// What most of the telling entries directly in a folder are about. A subfolder counts once, however
// much it holds, so that one large branch can't speak for its parent.
pub data Leaning {
  subject: Subject,
  witnesses: Size,  // the entries that agree with the subject
  entries: Size,    // all of them but links
  // Whether it has two witnesses, or holds just one document or one such folder.
  is_firm: Bool,
}

// A street is too wide to say whose a folder is.
fn vote_of(name: Clues) -> Subject? {
  name.subjects.first_where(subject => subject is not :street(_))
}

data Branch { has_clues: Bool = false, leaning: Leaning? = none }

spec fn is_named_inside(tree: Tree, names: [Clues], folder: Int, subject: Subject) -> Bool {
  any at, name in names { tree.is_above(folder, at) and name.subjects.has(subject) }
}

// Returns each entry's leaning. `names` has each entry's clues.
pub fn gather(register: Register, tree: Tree, names: [Clues]) -> List<Leaning?> {
  // A folder leans only to something that a name in it gives.
  claim every at, leaning in result {
    if leaning is some(found) { is_named_inside(tree, names, at, found.subject) }
  }

  var branches = List.filled(names.size, Branch {})
  for at in reverse 0..names.size {
    invariant every done, branch in branches {
      if branch.leaning is some(found) { is_named_inside(tree, names, done, found.subject) }
    }

    is_named = vote_of(names[at]) is not none
    branches[at] = match tree.entries[at].kind {
      :link => Branch {}
      :file => Branch { has_clues: is_named }
      :folder => {
        entries = tree.children(at).filter(child => tree.entries[child].kind is not :link)
        Branch {
          has_clues: is_named or entries.any(child => branches[child].has_clues),
          leaning: leaning_of(register, tree, entries, names, branches),
        }
      }
    }
  }

  branches.map(branch => branch.leaning)
}

// A tie goes to a permit, which says more than an address.
fn commonest(votes: [Subject]) -> Subject? {
  claim if result is some(winner) { votes.has(winner) }

  var tally = Map<Subject, Int>()
  for vote in votes { tally.increment(vote) }
  tally.entry_list().max_by(entry => (entry.value, entry.key is :permit(_)))?.key
}

// No address contradicts a permit that has none. But a few such papers beside the folders of many
// addresses don't make the whole shelf that permit's.
fn bystander_count(
  register: Register,
  tree: Tree,
  entries: [Size],
  names: [Clues],
  subject: Subject,
) -> Size {
  if subject is not :permit(_) or register.wider(subject) is not none { return 0 }
  entries.count(child => tree.is_folder(child) and vote_of(names[child]) is some(:address(_)))
}

fn leaning_of(
  register: Register,
  tree: Tree,
  entries: [Size],
  names: [Clues],
  branches: [Branch],
) -> Leaning? {
  claim if result is some(found) {
    any child in entries {
      (names.get(child) is some(name) and name.subjects.has(found.subject))
        or branches.get(child)?.leaning?.subject == found.subject
    }
  }

  votes =
    entries.filter_map(child => { vote_of(names[child]) else branches[child].leaning?.subject })

  subject = try commonest(votes)
  witnesses = votes.count(vote => register.agree(vote, subject))
    - bystander_count(register, tree, entries, names, subject)
  telling = entries.filter(child => branches[child].has_clues)
  if witnesses * 2 <= telling.size { return none }
  if witnesses > 1 {
    return Leaning { subject, witnesses, entries: entries.size, is_firm: true }
  }

  // One permit's folder says nothing about the folder that it's in.
  witness = telling[0]
  if tree.is_folder(witness) and not names[witness].subjects.is_empty() { return none }

  is_witness_firm = branches[witness].leaning?.is_firm else true
  Leaning {
    subject,
    witnesses,
    entries: entries.size,
    is_firm: entries.size == 1 and is_witness_firm,
  }
}
