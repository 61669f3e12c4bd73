// Finds a folder of permits that was dragged whole into a permit's or an address's folder, though
// its own name has no subject. Most are years.
import ./anchors
import ./layout { Layout }
import ./loads { Load }
import ./register { Subject }
import ./rules

// A relative of its host usually holds a folder in place. But a year of mostly strangers has one
// only by chance, so it's taken to have brought its whole load.
fn is_dragged_year(office: Layout, folder: Size, load: Load) -> Bool {
  load.strangers >= 2 and load.strangers > load.natives() and office.may_be_year_of_permits(folder)
}

// The permits in a dragged year's load, with their addresses and streets.
fn subjects_brought(office: Layout, year: Size, load: Load) -> Set<Subject> {
  var brought = Set<Subject>()
  for at in load.folders {
    for own in office.subjects(at) {
      // An address may keep its own permits by year.
      is_hosts_own = office.unregistered_host(at) is none
        and office.host_subjects(year).any(host => office.register.covers(host, own))
      if is_hosts_own { continue }

      var next: Subject? = own
      while next is some(subject) {
        _ = brought.add(subject)
        next = office.register.wider(subject)
      }
    }
  }

  brought
}

fn is_usual_subfolder(office: Layout, at: Size) -> Bool {
  office.is_common_subfolder(at) and not office.may_be_year_of_permits(at)
}

// Whether the entry is one of these folders, or has one below it as a month does. A permit's usual
// subfolder doesn't count, since that was more likely there before, unless it has two and is in a
// year. `permits` are in order.
fn carries(office: Layout, at: Size, permits: [Size]) -> Bool {
  rest = permits[permits.partition_point(permit => permit < at)..]
  held = rest.partition_point(permit => office.tree.holds(at, permit))
  if held == 0 { return false }

  rest[0] == at
    or not is_usual_subfolder(office, at)
    or (held >= 2 and office.may_be_year_of_permits(office.tree.entries[at].parent))
}

// Whether at least two of the folder's entries, and most of them, carry one of these permits.
fn is_mostly_laden(office: Layout, folder: Size, permits: [Size]) -> Bool {
  entries =
    office.tree.children(folder).filter(child => office.tree.entries[child].kind is not :link)
  laden = entries.count(child => carries(office, child, permits))
  laden >= 2 and laden * 2 > entries.size
}

// The outermost owners in a folder that are out of place, or that came along with those.
fn collected(office: Layout, folder: Size, brought: Set<Subject>) -> List<Size> {
  claim if office.places[folder].host is not none {
    every at in result {
      office.is_with_relative(at) or rules.is_evidence(office, at, folder)
    }
  }

  claim every i in 1..result.size { result[i - 1] < result[i] }

  var found = List<Size>()
  for at in folder + 1..office.tree.entries[folder].end {
    if office.places[at].is_owner
        and office.places[at].host == office.places[folder].host
        and office.unregistered_objector(at) != folder
        and (office.objector(at) is not none or anchors.came_along(office, at, brought)) {
      found.push(at)
    }
  }

  found
}

// If the folder is a collection in a registered permit's or an address's, returns its permits'
// folders. Other owners show what a usual subfolder is called, so any other name will do.
pub fn in_owner(office: Layout, folder: Size) -> List<Size>? {
  claim if result is not none { rules.is_fairly_blamed(office, folder) }

  if is_usual_subfolder(office, folder) { return none }
  load = loads.in_owner(office, folder)
  if load.folders.size < 2 { return none }

  is_year = is_dragged_year(office, folder, load)
  brought = if is_year { subjects_brought(office, folder, load) } else { Set() }
  permits = collected(office, folder, brought)
  unrelated = permits.filter(inner => not office.is_with_relative(inner))
  if unrelated.size < 2 or not is_mostly_laden(office, folder, permits) { return none }

  prove if office.places[folder].host is not none {
    rules.is_evidence(office, unrelated[0], folder)
      and rules.is_evidence(office, unrelated[1], folder)
  }

  prove unrelated[0] != unrelated[1]
  subject = office.subjects(permits[0])[0]
  if anchors.is_anchored(office, folder, subject, brought) { none } else { permits }
}

// The same in the unregistered permit `host`. Nothing says what that one's own subfolders are, so
// the name has to have a number, as a year's or a month's does, and that's then enough. Only
// papers that name `host` are known to belong there, so a relative's need no excuse.
pub fn in_unregistered(office: Layout, folder: Size, host: Size) -> List<Size>? {
  if office.places[folder].clues.serial is none { return none }
  load = loads.in_unregistered(office, folder, host)
  if load.strangers < 2 { return none }

  is_year = is_dragged_year(office, folder, load)
  if anchors.is_anchored_in_unregistered(office, folder, host, is_year) {
    none
  } else {
    load.folders
  }
}
