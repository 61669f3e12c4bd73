// The terms in which the claims state the rules of NOTES.md. The program never runs these, and they
// mustn't be merged with the code that they judge.
import ./layout { Layout }
import ./register { AddressId, PermitId, Subject }
import ./strays { Stray }

spec fn named_in(office: Layout, at: Size) -> [Subject] {
  if at < office.places.size { office.places[at].clues.subjects } else { [] }
}

spec fn names_permit_of(office: Layout, at: Size, owner: Size) -> Bool {
  any own in named_in(office, at) {
    any other in named_in(office, owner) {
      own is :permit(first)
        and other is :permit(second)
        and office.register.is_same_or_related(first, second)
    }
  }
}

// Whether this is a permit's folder whose name or row gives the unregistered permit that it's in,
// and that one isn't in a registered permit's.
spec fn is_with_unregistered_relative(office: Layout, at: Size) -> Bool {
  office.relatives_of_unregistered.has(at)
    and if office.places.get(at)?.permit_host is some(owner) { office.unregistered.has(owner) }
}

// Whether the entry names the permit whose folder it's in, or one that's marked as related.
pub spec fn names_own_or_related_permit(office: Layout, at: Size) -> Bool {
  (office.places.get(at)?.permit_host is some(owner) and names_permit_of(office, at, owner))
    or is_with_unregistered_relative(office, at)
}

pub spec fn has_no_link(office: Layout, at: Size, highest: Size) -> Bool {
  every own in named_in(office, at) { not office.has_link_for(at, highest, own) }
}

spec fn is_named_for_permit(office: Layout, at: Size) -> Bool {
  office.tree.entries.get(at)?.kind is some(:folder)
    and any own in named_in(office, at) { own is :permit(_) }
}

// Whether this is a permit's folder in an unrelated permit's, with no link to say why. It doesn't
// matter what else their names say, or what other folders lie between them.
pub spec fn is_buried_permit(office: Layout, at: Size) -> Bool {
  is_named_for_permit(office, at)
    and office.places[at].permit_host is some(owner)
    and not names_own_or_related_permit(office, at)
    and has_no_link(office, at, owner)
}

// The same as a clerk would see it, without owners or hosts: some folder above names a permit, and
// none names this one or a relative.
pub spec fn is_lost_among_strangers(office: Layout, at: Size) -> Bool {
  is_named_for_permit(office, at)
    and (any outer in 1..at {
      office.tree.is_above(outer, at) and is_named_for_permit(office, outer)
    })
    and (every outer in 1..at {
      not (office.tree.is_above(outer, at) and names_permit_of(office, at, outer))
    })
    and not is_with_unregistered_relative(office, at)
    and has_no_link(office, at, 0)
}

// Whether `outer` is an unregistered permit's folder above the entry, and no permit's is nearer.
spec fn is_nearest_unregistered(office: Layout, outer: Size, at: Size) -> Bool {
  office.unregistered.has(outer)
    and office.tree.is_above(outer, at)
    and every between in outer + 1..at {
      if office.tree.is_above(between, at) {
        not office.unregistered.has(between) and not office.places[between].is_permit_folder()
      }
    }
}

// Whether this is a permit's folder in an unregistered permit's, with no mark, name or link to say
// why.
pub spec fn is_buried_in_unregistered(office: Layout, at: Size) -> Bool {
  is_named_for_permit(office, at)
    and not office.relatives_of_unregistered.has(at)
    and not names_own_or_related_permit(office, at)
    and any outer in 1..at {
      is_nearest_unregistered(office, outer, at) and has_no_link(office, at, outer)
    }
}

// Whether the entry names just one permit, and its host just an unrelated one, with no link to say
// why.
pub spec fn is_in_unrelated_permit(office: Layout, at: Size) -> Bool {
  office.tree.entries.get(at)?.kind is some(:file | :folder)
    and office.places[at].host is some(host)
    and named_in(office, at) is [:permit(own)]
    and named_in(office, host) is [:permit(other)]
    and not office.register.is_same_or_related(own, other)
    and not is_with_unregistered_relative(office, at)
    and has_no_link(office, at, host)
}

// Whether the register shows that the address has nothing to do with the other subject.
spec fn is_foreign(office: Layout, address: AddressId, other: Subject) -> Bool {
  if other is :permit(permit) {
    return office.register.permits.get(Int(permit))?.address is not none
      and not office.register.is_connected(permit, :address(address))
  }

  every id: PermitId, own in office.register.permits {
    own.address != address or not office.register.is_connected(id, other)
  }
}

// Whether the entry is a buried permit, whose host is the house that it's registered at.
pub spec fn is_brought_by(office: Layout, at: Size, house: Size) -> Bool {
  is_buried_permit(office, at)
    and office.places[at].host == house
    and named_in(office, at) is [:permit(own)]
    and named_in(office, house) is [:address(address)]
    and office.register.is_at(own, :address(address))
}

// Whether the house has brought one of its own permits into an unrelated permit's folder. Unless
// its name is a bare number, it has to be only the address, and hold nothing of that other permit.
pub spec fn buries_own_permit(office: Layout, house: Size) -> Bool {
  place = office.places.get(house) else return false
  owner = place.permit_host else return false
  end = office.tree.entries[house].end
  has_buried = any at in house + 1..end { is_brought_by(office, at, house) }
  is_plain = place.clues.kind.is_empty() and every at in house + 1..end {
    every own in named_in(office, at) { not named_in(office, owner).has(own) }
  }

  has_buried and (place.is_numbered_house or is_plain)
}

// Whether this is a house's folder in another house's, street's or permit's, with no link to say
// why. Which folders are houses, with or without permits, is only tested.
pub spec fn is_strayed_house(office: Layout, at: Size) -> Bool {
  [:address(address)] = named_in(office, at) else return false
  if not office.tree.has_folder(at) or not office.places[at].is_house { return false }
  if office.permitless_hosts.has(at) {
    return has_no_link(office, at, office.places[at].host else 0)
  }

  host = office.places[at].host else return false
  is_abroad = every other in named_in(office, host) { is_foreign(office, address, other) }
  has_no_link(office, at, host) and (is_abroad or buries_own_permit(office, at))
}

pub spec fn must_be_found(office: Layout, at: Size) -> Bool {
  is_buried_permit(office, at)
    or is_buried_in_unregistered(office, at)
    or is_lost_among_strangers(office, at)
    or is_in_unrelated_permit(office, at)
    or is_strayed_house(office, at)
}

// Whether the entry is buried in an unrelated permit's folder that is `folder`, or is inside it.
pub spec fn is_buried_within(office: Layout, at: Size, folder: Size) -> Bool {
  (is_buried_permit(office, at)
      and office.places[at].permit_host is some(owner)
      and owner >= folder)
    or (is_in_unrelated_permit(office, at)
      and office.places[at].host is some(host)
      and host >= folder)
    or (is_buried_in_unregistered(office, at)
      and any outer in folder..at { is_nearest_unregistered(office, outer, at) })
}

// Whether the stray was listed for one permit's papers, and the entry is an unrelated one's folder.
pub spec fn is_third_permit(office: Layout, at: Size, stray: Stray) -> Bool {
  stray.cause is :contents(_)
    and named_in(office, stray.at).is_empty()
    and stray.subject is :permit(listed)
    and office.places.get(at) is some(place)
    and place.is_permit_folder()
    and every own in named_in(office, at) {
      not (own is :permit(other) and office.register.is_same_or_related(other, listed))
    }
}

// Whether the entry is this stray, or is in it. A kept folder answers for less than a listed one.
pub spec fn answers_for(office: Layout, stray: Stray, is_kept: Bool, at: Size) -> Bool {
  stray.at == at
    or (office.tree.is_above(stray.at, at)
      and if is_kept {
        not is_buried_within(office, at, stray.at) and not is_third_permit(office, at, stray)
      })
}

// Whether a dragged house is reported by its own address.
pub spec fn is_listed_as_house(office: Layout, stray: Stray) -> Bool {
  if is_strayed_house(office, stray.at) { named_in(office, stray.at) == [stray.subject] }
}

// Whether the entry's name could be held against the folder that it's in.
pub spec fn is_evidence(office: Layout, at: Size, folder: Size) -> Bool {
  if not office.tree.is_above(folder, at) { return false }
  host = office.places[folder].host else return false
  is_hosts_document = office.tree.entries[at].kind is :file and any own in named_in(office, at) {
    any other in named_in(office, host) { other is :permit(id) and office.register.is_at(id, own) }
  }

  office.places[at].host == host
    and office.tree.entries[at].kind is not :link
    and not named_in(office, at).is_empty()
    and not names_own_or_related_permit(office, at)
    and not is_hosts_document
}

// Whether more speaks against the folder than one other folder, which may have been dropped in it.
pub spec fn has_evidence(office: Layout, folder: Size) -> Bool {
  any first: Size {
    is_evidence(office, first, folder)
      and (not office.tree.has_folder(first)
        or any second: Size { second != first and is_evidence(office, second, folder) })
  }
}

// Whether the folder holds nothing that's named just as its host is, which a move would misfile.
pub spec fn holds_nothing_of_host(office: Layout, folder: Size) -> Bool {
  host = office.places.get(folder)?.host else return true
  every at in folder + 1..office.tree.entries[folder].end {
    office.tree.entries[at].kind is :link
      or office.places[at].host != host
      or named_in(office, at) != named_in(office, host)
  }
}

// Whether both are so, if the entry is a plain subfolder of a permit's or an address's folder.
pub spec fn is_fairly_blamed(office: Layout, at: Size) -> Bool {
  host = office.places.get(at)?.host else return true
  if named_in(office, at).is_empty()
      and (any own in named_in(office, host) { own is not :street(_) }) {
    has_evidence(office, at) and holds_nothing_of_host(office, at)
  }
}

pub spec fn owner_of(office: Layout, folder: Size) -> Size? {
  place = office.places.get(folder) else return none
  if place.is_owner { folder } else { place.host }
}

// Whether `folder` is `owner` or a plain subfolder of it. With no owner, whether it's in nobody's.
pub spec fn is_part_of(office: Layout, folder: Size, owner: Size?) -> Bool {
  office.tree.has_folder(folder) and owner_of(office, folder) == owner
}

pub spec fn is_outside(office: Layout, folder: Size, stray: Size) -> Bool {
  folder != stray and not office.tree.is_above(stray, folder)
}

// Whether `owner` is named for the subject, for its address or street, or for something within it.
pub spec fn suits(office: Layout, owner: Size, subject: Subject) -> Bool {
  any own in named_in(office, owner) {
    office.register.is_within(subject, own) or office.register.is_within(own, subject)
  }
}

// Whether `home` is a folder outside the stray, which is nobody's or suits the stray. What's only
// in the wrong year may also stay with the owner that it has.
pub spec fn is_fit_home(office: Layout, stray: Stray, home: Size) -> Bool {
  if not office.tree.has_folder(home) or not is_outside(office, home, stray.at) { return false }
  owner = owner_of(office, home) else return true
  suits(office, owner, stray.subject)
    or (stray.cause is :other_year(_) and office.places.get(stray.at)?.host == owner)
}

spec fn encloses(office: Layout, outer: Size, inner: Size) -> Bool {
  outer == inner or office.tree.is_above(outer, inner)
}

// Whether the nearest permit's folder around `home`, if there's any, is a registered one, and is
// that of a permit that the entry names or of a relative.
pub spec fn leaves_unburied(office: Layout, home: Size, at: Size) -> Bool {
  every outer in 1..office.places.size {
    is_strange = office.unregistered.has(outer)
      or (office.places[outer].is_permit_folder() and not names_permit_of(office, at, outer))

    if is_strange and encloses(office, outer, home) {
      any inner in outer + 1..office.places.size {
        encloses(office, inner, home) and office.places[inner].is_permit_folder()
      }
    }
  }
}

// Whether the permit's folder could stand in `folder`, if it's the entry at `at` or is made for it.
pub spec fn is_place_for(office: Layout, folder: Size, permit: PermitId, at: Size) -> Bool {
  office.tree.has_folder(folder)
    and is_outside(office, folder, at)
    and leaves_unburied(office, folder, at)
    and if owner_of(office, folder) is some(owner) { suits(office, owner, :permit(permit)) }
}

pub spec fn is_listed_as_permit(office: Layout, stray: Stray) -> Bool {
  stray.subject is :permit(_)
    and office.places.get(stray.at) is some(place)
    and place.is_permit_folder()
}

pub spec fn is_safe_home(office: Layout, stray: Stray, home: Size) -> Bool {
  if is_listed_as_permit(office, stray) { leaves_unburied(office, home, stray.at) }
}

pub spec fn is_owner_outside_permits(office: Layout, at: Size) -> Bool {
  office.places.get(at) is some(place)
    and place.is_owner
    and place.permit_host is none
    and office.unregistered.around(at) is none
}

spec fn street_of(office: Layout, house: Subject) -> Subject? {
  :address(address) = house else return none
  Subject.street((try office.register.addresses.get(Int(address))).street)
}

// Whether the house's street has a folder that's in no permit's and none in the house, and the
// house has no other folder.
pub spec fn is_owed_street(office: Layout, stray: Stray) -> Bool {
  street = street_of(office, stray.subject) else return false
  has_street = any at in 0..office.places.size {
    is_owner_outside_permits(office, at) and named_in(office, at) == [street]
  }

  is_whole = every at, place in office.places {
    other = if is_outside(office, at, stray.at) { stray.subject } else { street }
    not (place.is_owner and place.clues.subjects.has(other))
  }

  has_street and is_whole
}

// Whether a house's home is in its street's folder, if that's owed.
pub spec fn goes_to_street(office: Layout, stray: Stray, home: Size) -> Bool {
  stray.subject is :address(_)
    and if is_owed_street(office, stray) {
      office.tree.has_folder(home)
        and owner_of(office, home) is some(owner)
        and street_of(office, stray.subject) is some(street)
        and named_in(office, owner).has(street)
    }
}

// Whether no shelf of permits that have no owner is in the entry.
pub spec fn is_off_the_shelves(office: Layout, at: Size) -> Bool {
  at != 0
    and office.places.get(at) is some(place)
    and (place.host is not none or not place.clues.subjects.is_empty() or not place.is_shelf)
}

// What the search for a home relies on.
pub spec fn can_be_homed(office: Layout, stray: Stray) -> Bool {
  match stray.cause {
    :other_year(home) => is_fit_home(office, stray, home)
    :collection(..) => stray.at != 0
    else => is_off_the_shelves(office, stray.at)
  }
}

// Whether all that a stray's reason mentions is in the tree or the register.
pub spec fn can_be_worded(office: Layout, stray: Stray) -> Bool {
  size = office.tree.entries.size
  stray.at < size and office.register.knows(stray.subject) and match stray.cause {
    :name(host) | :contents(host) | :collection(host, _) => host.at < size
      and if host.subject is some(subject) { office.register.knows(subject) }
    :in_permitless_house(house) => house < size
    :loose | :other_year(_) => true
  }
}
