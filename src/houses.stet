// Tells which house a folder such as "14" or "14 Oak Street" is, by the permits' folders in it.
import ./addresses
import ./clues { Clues }
import ./register { AddressId, Register }
import ./tree { Tree }
import ./words

// Whether a permit that's registered at the address has a folder directly in `folder`.
spec fn has_permit_at(
  register: Register,
  tree: Tree,
  names: [Clues],
  folder: Size,
  address: AddressId,
) -> Bool {
  any child, name in names {
    tree.has_folder(child) and tree.entries[child].parent == folder and any own in name.subjects {
      own is :permit(permit) and register.is_at(permit, :address(address))
    }
  }
}

// The address that most of the permits' folders directly in `folder` are registered at, if the
// folder's name gives that address, or is only its house number.
fn address_of(register: Register, tree: Tree, names: [Clues], folder: Size) -> AddressId? {
  claim if result is some(found) { has_permit_at(register, tree, names, folder, found) }

  permit_folders = tree.children(folder)
    .filter(child => tree.is_folder(child) and names[child].subjects is [:permit(_), ..])
  if permit_folders.is_empty() { return none }

  // A folder that's named for several permits counts once for each of their addresses.
  var tally = Map<AddressId, Int>()
  for child in permit_folders {
    invariant every counted, _ in tally { has_permit_at(register, tree, names, folder, counted) }

    registered = names[child].subjects.filter_map(subject => {
      :permit(permit) = subject else return none
      register.permits[permit].address
    })

    for address in Set.of(registered) { tally.increment(address) }
  }

  house = addresses.key_of(words.split(tree.entries[folder].name))
  tally.retain((address, count) => {
    is_named = if names[folder].subjects is [:address(named)] {
      address == named
    } else {
      register.addresses[address].parts.house == house
    }

    is_named and count * 2 > permit_folders.size
  })

  [address] = tally.keys() else return none
  address
}

// Returns the address of each such folder. A number alone counts only beneath a street's name.
// `names` has each entry's clues, where a number that's a house on the street that it's directly in
// has its address already.
pub fn find(register: Register, tree: Tree, names: [Clues]) -> Map<Size, AddressId> {
  // A number alone never makes a house.
  claim every at, address in result { has_permit_at(register, tree, names, at, address) }

  var found = Map<Size, AddressId>(), street_end: Size = 0
  for at, name in names {
    if not tree.is_folder(at) { continue }
    if name.subjects is [:street(_)] {
      street_end = max(street_end, tree.entries[at].end)
    } else if at < street_end or name.subjects is [:address(_)] {
      if address_of(register, tree, names, at) is some(address) { found[at] = address }
    }
  }

  found
}
