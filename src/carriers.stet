// Finds a house's or a street's folder that brought permits where they don't belong. Its own name
// may not show that, since an address agrees with any permit that has none, and with the relatives
// of all its permits. It also says what a year's folder has brought.
import ./layout { Layout }
import ./register { Subject }
import ./rules

// Whether the folder holds something of the permit that it's in, which a move would misfile.
fn holds_papers_of(office: Layout, folder: Size, permit_host: Size) -> Bool {
  for at in folder + 1..office.tree.entries[folder].end {
    if office.tree.entries[at].kind is not :link
        and office.places[at].permit_host == permit_host
        and office.subjects(at)
          .any(own => own is :permit(_) and office.subjects(permit_host).has(own)) {
      return true
    }
  }

  false
}

// How many of the permits' folders in a folder are out of place where it is, and how many aren't.
data Load { strangers: Int = 0, natives: Int = 0 }

fn Load.is_mostly_strangers(self) -> Bool { @strangers >= 2 and @strangers > @natives }

// A permit that disagrees with the folder too didn't come with it, and isn't counted.
fn load_in_permit(office: Layout, folder: Size, permit_host: Size) -> Load {
  claim every at in folder + 1..office.tree.entries[folder].end {
    if rules.is_brought_by(office, at, folder) and office.places[at].permit_host == permit_host {
      result.strangers > 0
    }
  }

  var load = Load {}
  for at in folder + 1..office.tree.entries[folder].end {
    place = office.places[at]
    if place.permit_host != permit_host or not place.is_permit_folder() or office.dissents(at) {
      continue
    }

    if office.is_buried_permit(at) { load.strangers += 1 } else { load.natives += 1 }
  }

  load
}

fn strayed_into_permit(office: Layout, folder: Size, subject: Subject, permit_host: Size) -> Bool {
  // The permit's own address or street may be a part of its folder, but a bare number is the house
  // itself, unless the permit is in that house.
  place = office.places[folder]
  is_own_house = place.is_numbered_house and not office.host_subjects(permit_host).has(subject)
  if not place.is_owner and not is_own_house { return false }

  Load { strangers, natives } = load_in_permit(office, folder, permit_host)
  if place.is_numbered_house { return strangers > 0 }
  if holds_papers_of(office, folder, permit_host) { return false }
  if subject is :street(_) { return strangers > natives }

  // One permit in "14 Oak St photos" was more likely dropped there.
  strangers > if place.clues.kind.is_empty() { 0 } else { 1 }
}

// One permit that belongs in the other house or street keeps the house there.
fn strayed_into_host(office: Layout, house: Size) -> Bool {
  var load = Load {}
  for at in house + 1..office.tree.entries[house].end {
    if office.places[at].host != house or not office.places[at].is_owner or office.dissents(at) {
      continue
    }

    // A permit with no address is no more at home here than anywhere.
    subjects = office.subjects(at)
    if subjects is [:permit(permit)] and office.register.permits[permit].address is none {
      continue
    }

    is_stranger =
      subjects.all(own => office.rejects(house, own) and not office.is_vouched_for(at, own))
    if is_stranger { load.strangers += 1 } else { load.natives += 1 }
  }

  load.strangers > 0 and load.natives == 0
}

// If the entry is such a folder, returns the one above it that its permits don't belong in.
pub fn objector(office: Layout, at: Size) -> Size? {
  claim if rules.buries_own_permit(office, at)
      and office.places[at].is_house
      and office.places[at].host is some(host)
      and rules.has_no_link(office, at, host) {
    result is not none
  }

  place = office.places[at]
  [subject] = office.subjects(at) else return none
  is_carrier = (subject is :address(_) and place.is_house) or subject is :street(_)
  if not is_carrier or not office.tree.is_folder(at) or office.is_vouched_for(at, subject) {
    return none
  }

  if place.permit_host is some(permit_host) {
    if strayed_into_permit(office, at, subject, permit_host) { return permit_host }
  } else if place.is_house and place.host is some(host) {
    if strayed_into_host(office, at) { return host }
  }

  none
}

// Whether the owner at `at` is out of place where the year's folder around it lies.
fn is_stranger_around(office: Layout, at: Size, year: Size) -> Bool {
  if office.is_with_relative(at) { return false }
  office.is_buried_permit(at)
    or office.unregistered_objector(at) is not none
    or office.subjects(at).all(own => office.rejects(year, own))
}

// If the folder is a year of mostly strangers, returns its permits, with their addresses and
// streets. They came with it, even those that happen to agree with its host.
pub fn load_of_year(office: Layout, folder: Size) -> Set<Subject> {
  if not office.may_be_year(folder) { return Set() }

  var load = Load {}, brought = Set<Subject>()
  for at in folder + 1..office.tree.entries[folder].end {
    place = office.places[at]
    if not place.is_owner or place.permit_host != office.places[folder].permit_host { continue }

    // An address's folder counts only where its permits have none of their own.
    if not place.is_permit_folder() and office.holds_owner(at) { continue }

    if is_stranger_around(office, at, folder) { load.strangers += 1 } else { load.natives += 1 }
    for own in office.subjects(at) {
      // An address may keep its own permits by year.
      is_hosts_own = office.unregistered_host(at) is none
        and office.host_subjects(folder).any(host => office.register.covers(host, own))
      if is_hosts_own { continue }

      var next: Subject? = own
      while next is some(subject) {
        _ = brought.add(subject)
        next = office.register.wider(subject)
      }
    }
  }

  if load.is_mostly_strangers() { brought } else { Set() }
}

// The permits' folders that `folder` has brought into the unregistered permit `host`. There are
// none if it holds anything that belongs there, which a move would misfile, but a year may bring a
// few relatives.
pub fn load_in_unregistered(office: Layout, folder: Size, host: Size) -> List<Size> {
  var permits = List<Size>(), relatives = 0
  for at in folder + 1..office.tree.entries[folder].end {
    entry = office.tree.entries[at]
    if entry.kind is :link or office.unregistered_host(at) != host { continue }
    if office.unregistered_objector(at) is none {
      if office.unregistered.is_named_by(host, entry.name) { return [] }
      if not office.places[at].is_permit_folder() { continue }
      if not office.tied_folders.has(at) or not office.may_be_year(folder) { return [] }

      permits.push(at)
      relatives += 1
    } else if not office.places[folder].is_owner or not office.dissents(at) {
      permits.push(at)
    }
  }

  load = Load { strangers: permits.size - relatives, natives: relatives }
  if relatives == 0 or load.is_mostly_strangers() { permits } else { [] }
}
