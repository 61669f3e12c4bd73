// Says whether a folder is held in place by something in it that belongs there. Such a folder isn't
// listed whole, since a clerk who moved it would misfile that.
import ./layout { Layout }
import ./register { Subject }
import ./rules

// Whether the entry is only about what a year has `brought`, and no link keeps it where it is.
pub fn came_along(office: Layout, at: Size, brought: Set<Subject>) -> Bool {
  office.subjects(at).all(own => brought.has(own) and not office.is_vouched_for(at, own))
}

// Whether the folder holds something that belongs where it is, and wouldn't with `subject` or with
// what it has `brought`.
pub fn is_anchored(
  office: Layout,
  folder: Size,
  subject: Subject,
  brought: Set<Subject> = Set(),
) -> Bool {
  claim result or rules.holds_nothing_of_host(office, folder)

  for at in folder + 1..office.tree.entries[folder].end {
    if office.tree.entries[at].kind is :link
        or office.places[at].host != office.places[folder].host {
      continue
    }

    subjects = office.subjects(at)
    if subjects == office.host_subjects(at) or office.is_vouched_for(at, subject) { return true }
    belongs = not subjects.is_empty() and office.objector(at) is none
    if belongs and not office.agrees(subject, subjects) and not came_along(office, at, brought) {
      return true
    }
  }

  false
}

// Whether the folder holds something of the permit that it's in.
pub fn is_anchored_in_permit(office: Layout, folder: Size, permit_host: Size) -> Bool {
  for at in folder + 1..office.tree.entries[folder].end {
    if office.tree.entries[at].kind is not :link
        and office.places[at].permit_host == permit_host
        and office.subjects(at)
          .any(own => own is :permit(_) and office.subjects(permit_host).has(own)) {
      return true
    }
  }

  false
}

// Whether the folder holds something that names the unregistered permit `host`, or a permit's
// folder that may stay there. If it's a dragged year, those that are related to `host` came along.
pub fn is_anchored_in_unregistered(
  office: Layout,
  folder: Size,
  host: Size,
  is_dragged_year: Bool = false,
) -> Bool {
  for at in folder + 1..office.tree.entries[folder].end {
    entry = office.tree.entries[at]
    if entry.kind is :link or office.unregistered_host(at) != host { continue }
    if office.unregistered_objector(at) is not none { continue }

    if office.unregistered.is_named_by(host, entry.name) { return true }
    if office.places[at].is_permit_folder()
        and not (is_dragged_year and office.relatives_of_unregistered.has(at)) {
      return true
    }
  }

  false
}
