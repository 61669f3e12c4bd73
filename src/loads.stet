// Counts the permits' folders that a folder would have brought with it, if it was dragged to where
// it is. What makes one a stranger there depends on what the folder is, and on what it lies in.
import ./layout { Layout }
import ./rules

// The folders, in the tree's order, and how many of them are out of place. The rest are natives.
pub data Load { folders: List<Size> = [], strangers: Size = 0 }

pub fn Load.natives(self) -> Int { @folders.size - @strangers }

fn Load.add(edit self, folder: Size, is_stranger: Bool) {
  @folders.push(folder)
  if is_stranger { @strangers += 1 }
}

// For a house or a street in a registered permit's folder. A permit that disagrees with the house
// or the street too didn't come with it, and isn't counted.
pub fn in_permit(office: Layout, folder: Size, permit_host: Size) -> Load {
  claim every at in folder + 1..office.tree.entries[folder].end {
    if rules.is_brought_by(office, at, folder) and office.places[at].permit_host == permit_host {
      result.strangers > 0
    }
  }

  var load = Load {}
  for at in folder + 1..office.tree.entries[folder].end {
    place = office.places[at]
    if place.permit_host != permit_host or not place.is_permit_folder() or office.dissents(at) {
      continue
    }

    load.add(at, office.is_buried_permit(at))
  }

  load
}

// Whether the owner at `at` is out of place where the folder around it lies.
fn is_stranger_around(office: Layout, at: Size, folder: Size) -> Bool {
  if office.is_with_relative(at) { return false }
  office.is_buried_permit(at)
    or office.unregistered_objector(at) is not none
    or office.subjects(at).all(own => office.rejects(folder, own))
}

// For a folder whose name says nothing, in a registered permit's or an address's.
pub fn in_owner(office: Layout, folder: Size) -> Load {
  var load = Load {}
  for at in folder + 1..office.tree.entries[folder].end {
    place = office.places[at]
    if not place.is_owner or place.permit_host != office.places[folder].permit_host { continue }

    // An address's folder counts only where its permits have none of their own.
    if not place.is_permit_folder() and office.holds_owner(at) { continue }

    load.add(at, is_stranger_around(office, at, folder))
  }

  load
}

// For any folder in the unregistered permit `host`. As in a registered one, a stranger that
// disagrees with the folder too isn't counted.
pub fn in_unregistered(office: Layout, folder: Size, host: Size) -> Load {
  var load = Load {}
  for at in folder + 1..office.tree.entries[folder].end {
    if not office.places[at].is_permit_folder() or office.unregistered_host(at) != host { continue }

    is_stranger = office.unregistered_objector(at) is not none
    if is_stranger and office.places[folder].is_owner and office.dissents(at) { continue }
    load.add(at, is_stranger)
  }

  load
}
