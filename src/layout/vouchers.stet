// Says what the links excuse.
part of layout

// A link in a permit's folder, or one that stands in for that folder on a shelf, shows that someone
// keeps the permit's papers at its target on purpose. A list of recent files shows no such thing.
fn Layout.note_vouchers(edit self) {
  for resolved in copy @links {
    link = resolved.link
    :entry(target) = resolved.destination else continue
    if @tree.holds(target, link) { continue }

    for subject in @linkers(link) { @vouchers.get_or_insert(target, []).push_unique(subject) }
  }
}

// Whose link this is.
fn Layout.linkers(self, link: Size) -> List<Subject> {
  if @places[@tree.entries[link].parent].is_shelf { return @subjects(link) }

  // A street's folder is only a shelf, so a link in it speaks for nobody.
  hosts = @host_subjects(link).filter(host => host is not :street(_))
  hosts + @subjects(link).filter(own => hosts.any(host => @register.covers(host, own)))
}

// Whether the link is in `voucher`'s folder, or is named for it on a shelf or at its address.
spec fn vouches(
  register: Register,
  tree: Tree,
  places: [Place],
  resolved: links.Resolved,
  voucher: Subject,
) -> Bool {
  :entry(target) = resolved.destination else return false
  (some(entry), some(place)) =
    (tree.entries.get(resolved.link), places.get(resolved.link)) else return false
  if tree.is_above(target, resolved.link) { return false }
  if places.get(entry.parent)?.is_shelf == true { return place.clues.subjects.has(voucher) }

  place.host is some(host) and places.get(host) is some(owner) and any own in owner.clues.subjects {
    own is not :street(_)
      and (own == voucher
        or (place.clues.subjects.has(voucher) and register.is_within(voucher, own)))
  }
}

// Whether `voucher` has its own business in the folder, which explains any link of its to there.
spec fn Layout.is_at_home(self, voucher: Subject, folder: Size) -> Bool {
  @places.get(folder) is some(place) and place.is_owner and any own in place.clues.subjects {
    own == voucher or (own is :permit(permit) and @register.is_connected(permit, voucher))
  }
}

// Whether such a link shows that the subject's papers are at `at` on purpose, though it's in the
// folder `highest`. It has to be from someone who's connected to the subject. It has to lead to the
// entry itself, or else to a folder around it and have no other reason to.
pub spec fn Layout.has_link_for(self, at: Size, highest: Size, subject: Subject) -> Bool {
  any resolved in @links {
    resolved.destination is :entry(target)
      and highest <= target
      and (target == at or @tree.is_above(target, at))
      and any voucher: Subject {
        vouches(@register, @tree, @places, resolved, voucher)
          and @register.are_connected(subject, voucher)
          and (target == at or voucher == subject or not @is_at_home(voucher, highest))
      }
  }
}

// Whether `voucher` belongs in the folder, so that a link of its to there says nothing about the
// entry at `at`. An unregistered permit may be at any address.
fn Layout.belongs_in(self, voucher: Subject, folder: Size, at: Size) -> Bool {
  @subjects(folder).any(own => @register.speaks_for(voucher, own))
    or (voucher is not :permit(_) and @unregistered.has(folder) and @places[at].is_permit_folder())
}

// Whether the subject links to the entry, or to a folder around it that's no higher than `highest`.
// An address's link to one of its permits says nothing about another that was dropped in there.
fn Layout.is_linked(self, at: Size, highest: Size, subject: Subject) -> Bool {
  proved require highest == at or @tree.is_above(highest, at)
  claim if result { @has_link_for(at, highest, subject) }

  var above = at
  loop {
    invariant above == at or @tree.is_above(above, at)

    if @vouchers.get(above) is some(subjects) and subjects.any(voucher => {
      @register.speaks_for(voucher, subject)
        and (above == at or voucher == subject or not @belongs_in(voucher, highest, at))
    }) {
      return true
    }

    if above <= highest { return false }
    above = @tree.entries[above].parent
  }
}

pub fn Layout.is_vouched_for(self, at: Size, subject: Subject) -> Bool {
  @is_linked(at, @places[at].host else tree.top, subject)
}
