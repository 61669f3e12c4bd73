// Finds a house's or a street's folder that brought permits where they don't belong. Its own name
// may not show that, since an address agrees with any permit that has none, and with the relatives
// of all its permits.
import ./anchors
import ./layout { Layout }
import ./loads
import ./register { Subject }
import ./rules

fn strayed_into_permit(office: Layout, folder: Size, subject: Subject, permit_host: Size) -> Bool {
  // The permit's own address or street may be a part of its folder, but a bare number is the house
  // itself, unless the permit is in that house.
  place = office.places[folder]
  is_own_house = place.is_numbered_house and not office.host_subjects(permit_host).has(subject)
  if not place.is_owner and not is_own_house { return false }

  load = loads.in_permit(office, folder, permit_host)
  if place.is_numbered_house { return load.strangers > 0 }
  if anchors.is_anchored_in_permit(office, folder, permit_host) { return false }
  if subject is :street(_) { return load.strangers > load.natives() }

  // One permit in "14 Oak St photos" was more likely dropped there.
  load.strangers > if place.clues.kind.is_empty() { 0 } else { 1 }
}

// One permit that belongs in the other house or street keeps the house there.
fn strayed_into_host(office: Layout, house: Size) -> Bool {
  var has_stranger = false
  for at in house + 1..office.tree.entries[house].end {
    if office.places[at].host != house or not office.places[at].is_owner or office.dissents(at) {
      continue
    }

    // A permit with no address is no more at home here than anywhere.
    subjects = office.subjects(at)
    if subjects is [:permit(permit)] and office.register.permits[permit].address is none {
      continue
    }

    is_stranger =
      subjects.all(own => office.rejects(house, own) and not office.is_vouched_for(at, own))
    if not is_stranger { return false }
    has_stranger = true
  }

  has_stranger
}

// If the entry is such a folder, returns the one above it that its permits don't belong in.
pub fn objector(office: Layout, at: Size) -> Size? {
  claim if rules.buries_own_permit(office, at)
      and office.places[at].is_house
      and office.places[at].host is some(host)
      and rules.has_no_link(office, at, host) {
    result is not none
  }

  place = office.places[at]
  [subject] = office.subjects(at) else return none
  is_carrier = (subject is :address(_) and place.is_house) or subject is :street(_)
  if not is_carrier or not office.tree.is_folder(at) or office.is_vouched_for(at, subject) {
    return none
  }

  if place.permit_host is some(permit_host) {
    if strayed_into_permit(office, at, subject, permit_host) { return permit_host }
  } else if place.is_house and place.host is some(host) {
    if strayed_into_host(office, at) { return host }
  }

  none
}

// If the entry is a house or a street that brought permits into an unregistered permit's folder,
// returns that folder.
pub fn unregistered_objector(office: Layout, at: Size) -> Size? {
  place = office.places[at]
  is_carrier = place.is_owner and (place.is_house or office.subjects(at) is [:street(_)])
  if not is_carrier { return none }

  // One permit was more likely dropped there, unless it shows whose house a bare number is.
  host = try office.unregistered_host(at)
  needed = if place.is_numbered_house { 1 } else { 2 }
  if loads.in_unregistered(office, at, host).strangers < needed { return none }
  if anchors.is_anchored_in_unregistered(office, at, host) { none } else { host }
}
