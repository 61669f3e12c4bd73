// The terms in which the claims state the rules of NOTES.md. The program never runs these, and they
// mustn't be merged with the code that they judge.
import ./layout { Layout }
import ./register { Subject }
import ./strays { Stray }

spec fn named_in(office: Layout, at: Size) -> [Subject] {
  if at < office.places.size { office.places[at].clues.subjects } else { [] }
}

spec fn names_permit_of(office: Layout, at: Size, owner: Size) -> Bool {
  any own in named_in(office, at) {
    any other in named_in(office, owner) {
      own is :permit(first)
        and other is :permit(second)
        and office.register.is_same_or_related(first, second)
    }
  }
}

// Whether the entry names the permit whose folder it's in, or one that's marked as related.
pub spec fn names_own_or_related_permit(office: Layout, at: Size) -> Bool {
  office.places.get(at)?.permit_host is some(owner) and names_permit_of(office, at, owner)
}

spec fn has_no_link(office: Layout, at: Size, highest: Size) -> Bool {
  every own in named_in(office, at) { not office.has_link_for(at, highest, own) }
}

spec fn is_named_for_permit(office: Layout, at: Size) -> Bool {
  office.tree.entries.get(at)?.kind is some(:folder)
    and any own in named_in(office, at) { own is :permit(_) }
}

// Whether this is a permit's folder in an unrelated permit's, with no link to say why. It doesn't
// matter what else their names say, or what other folders lie between them.
pub spec fn is_buried_permit(office: Layout, at: Size) -> Bool {
  is_named_for_permit(office, at)
    and office.places[at].permit_host is some(owner)
    and not names_permit_of(office, at, owner)
    and has_no_link(office, at, owner)
}

// The same as a clerk would see it, without owners or hosts: some folder above names a permit, and
// none names this one or a relative.
pub spec fn is_lost_among_strangers(office: Layout, at: Size) -> Bool {
  is_named_for_permit(office, at)
    and (any outer in 1..at {
      office.tree.is_above(outer, at) and is_named_for_permit(office, outer)
    })
    and (every outer in 1..at {
      not (office.tree.is_above(outer, at) and names_permit_of(office, at, outer))
    })
    and has_no_link(office, at, 1)
}

// Whether the entry names just one permit, and its host just an unrelated one, with no link to say
// why.
pub spec fn is_in_unrelated_permit(office: Layout, at: Size) -> Bool {
  office.tree.entries.get(at)?.kind is some(:file | :folder)
    and office.places[at].host is some(host)
    and named_in(office, at) is [:permit(own)]
    and named_in(office, host) is [:permit(other)]
    and not office.register.is_same_or_related(own, other)
    and has_no_link(office, at, host)
}

pub spec fn must_be_found(office: Layout, at: Size) -> Bool {
  is_buried_permit(office, at)
    or is_lost_among_strangers(office, at)
    or is_in_unrelated_permit(office, at)
}

// Whether `folder` is `owner` or a plain subfolder of it. With no owner, whether it's in nobody's.
pub spec fn is_part_of(office: Layout, folder: Size, owner: Size?) -> Bool {
  office.tree.has_folder(folder)
    and if office.places[folder].is_owner {
      owner == folder
    } else {
      owner == office.places[folder].host
    }
}

pub spec fn is_outside(office: Layout, folder: Size, stray: Size) -> Bool {
  folder != stray and not office.tree.is_above(stray, folder)
}

// Whether `owner` is named for the subject, for its address or street, or for a permit at it.
pub spec fn suits(office: Layout, owner: Size, subject: Subject) -> Bool {
  any own in named_in(office, owner) {
    office.register.is_within(subject, own) or office.register.is_within(own, subject)
  }
}

// Whether `home` is a folder outside the stray, which is nobody's or suits the stray. What's only
// in the wrong year may also stay with the owner that it has.
pub spec fn is_fit_home(office: Layout, stray: Stray, home: Size) -> Bool {
  if not office.tree.has_folder(home) or not is_outside(office, home, stray.at) { return false }
  owner = office.owner_at(home) else return true
  suits(office, owner, stray.subject)
    or (stray.cause is :other_year(_) and office.places.get(stray.at)?.host == owner)
}

// Whether no shelf of permits that have no owner is in the entry.
pub spec fn is_off_the_shelves(office: Layout, at: Size) -> Bool {
  at != 0
    and office.places.get(at) is some(place)
    and (place.host is not none or not place.clues.subjects.is_empty() or not place.is_shelf)
}

// What the search for a home relies on.
pub spec fn can_be_homed(office: Layout, stray: Stray) -> Bool {
  match stray.cause {
    :other_year(home) => is_fit_home(office, stray, home)
    else => is_off_the_shelves(office, stray.at)
  }
}

// An entry's host is its parent, or else its parent's host.
pub proof fn parent_is_part_of_host(office: Layout, at: Size) {
  require 0 < at < office.places.size
  claim is_part_of(office, office.tree.entries[at].parent, office.places[at].host)
}
