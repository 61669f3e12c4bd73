// Finds the highest point at which each branch stops agreeing with its surroundings.
import ./anchors
import ./carriers
import ./collections
import ./keeps { Kept }
import ./layout { Layout }
import ./leanings { Leaning }
import ./register { Subject }
import ./rules
import ./years { Misplaced }

// The folder that a stray disagrees with, and whose it is. An unregistered permit has no subject.
pub data Host { at: Size, subject: Subject? }

// Why an entry is taken for a stray.
pub type Cause =
  | name(Host)                       // its own name disagrees with the folder that it's in
  | contents(Host)                   // its name says nothing, but what it holds disagrees
  | collection(Host, permits: Size)  // it holds permits' folders, as a year's does
  | in_permitless_house(Size)        // it's in the folder of a house with no permits
  | loose                            // it lies on a shelf, and not in its subject's folder
  | other_year(home: Size)           // its number or its name is of another year than its shelf

pub data Stray { at: Size, subject: Subject, cause: Cause }

fn host_at(office: Layout, owner: Size) -> Host {
  Host { at: owner, subject: office.subjects(owner)[0] }
}

// The entries in a folder that are out of place, but for those in another owner's folder there.
fn dissenters(office: Layout, folder: Size) -> List<Size> {
  claim if office.places[folder].host is not none {
    every at in result { rules.is_evidence(office, at, folder) }
  }

  claim every i in 1..result.size { result[i - 1] < result[i] }

  var found = List<Size>()
  for at in folder + 1..office.tree.entries[folder].end {
    if office.tree.entries[at].kind is not :link
        and office.places[at].host == office.places[folder].host
        and office.objector(at) is not none {
      found.push(at)
    }
  }

  found
}

// Tells a folder that moved from one that some documents were dropped into. If the home still has
// its own folder of this kind, it takes more to believe that this one came from there too.
fn moved_whole(office: Layout, folder: Size, leaning: Leaning) -> Bool {
  claim if result and office.places[folder].host is not none { rules.has_evidence(office, folder) }

  // A witness may agree with both sides, as a shared address does. So one dissenter is enough only
  // if it's a document, and the only witness.
  match dissenters(office, folder) {
    [] => return false
    [only] => if leaning.witnesses > 1 or office.tree.is_folder(only) { return false }
    else => {}
  }

  homes = office.filing_folders(leaning.subject, folder)
  is_missed = homes.is_empty() or homes.any(home => not office.has_subfolder_like(home, folder))
  is_dominant = leaning.witnesses > 1 and leaning.witnesses * 2 > leaning.entries
  is_dominant or (is_missed and leaning.is_firm)
}

fn judge_contents(office: Layout, at: Size) -> Stray? {
  leaning = try office.places[at].leaning
  host = host_at(office, try office.places[at].host)
  is_stray = office.rejects(at, leaning.subject)
    and moved_whole(office, at, leaning)
    and not anchors.is_anchored(office, at, leaning.subject)

  if is_stray {
    Stray { at, subject: leaning.subject, cause: :contents(host) }
  } else {
    none
  }
}

// Judges a folder whose name has no subject by the permits' folders in it. A registered permit or
// an address around it comes before an unregistered permit, since more is known of what belongs
// there.
fn judge_collection(office: Layout, at: Size) -> Stray? {
  claim if result is not none { rules.is_fairly_blamed(office, at) }

  (host, permits) = if office.places[at].host is some(owner) and not office.is_unfiled(at) {
    (host_at(office, owner), try collections.in_owner(office, at))
  } else {
    permit = try office.unregistered_host(at)
    (Host { at: permit, subject: none }, try collections.in_unregistered(office, at, permit))
  }

  Stray { at, subject: office.subjects(permits[0])[0], cause: :collection(host, permits.size) }
}

fn judge_name(office: Layout, at: Size) -> Stray? {
  host = if office.unregistered_objector(at) is some(permit) {
    Host { at: permit, subject: none }
  } else {
    host_at(office, try office.objector(at))
  }

  cause: Cause = if office.places[at].is_inferred { :contents(host) } else { :name(host) }
  Stray { at, subject: office.subjects(at)[0], cause }
}

// A house or a street in an unregistered permit is listed by its own name.
fn judge_in_unregistered(office: Layout, at: Size) -> Stray? {
  proved require at != 0
  claim if result is some(stray) {
    stray.at == at
      and rules.can_be_homed(office, stray)
      and rules.can_be_worded(office, stray)
      and rules.is_fairly_blamed(office, at)
  }

  host = Host { at: try carriers.unregistered_objector(office, at), subject: none }
  Stray { at, subject: office.subjects(at)[0], cause: :name(host) }
}

// A loose folder might be anything, such as an inbox, so it counts only if it's what permits
// commonly have, and its permit lacks one.
fn judge_loose(office: Layout, at: Size) -> Stray? {
  place = office.places[at]
  if place.is_owner
      or place.is_shelf
      or not office.places[office.tree.entries[at].parent].is_shelf {
    return none
  }

  if not office.tree.is_folder(at) {
    [subject] = office.subjects(at) else return none
    has_home = not office.filing_folders(subject, at).is_empty()
    is_stray = has_home and not office.is_vouched_for(at, subject)
    return if is_stray { Stray { at, subject, cause: :loose } } else { none }
  }

  leaning = try place.leaning
  is_stray = leaning.is_firm
    and office.is_common_subfolder(at)
    and office.filing_folders(leaning.subject, at)
      .any(home => not office.has_subfolder_like(home, at))
    and not office.is_vouched_for(at, leaning.subject)

  if is_stray { Stray { at, subject: leaning.subject, cause: :loose } } else { none }
}

// Judges one entry, without asking whether a folder above it has strayed.
fn judge(office: Layout, misdated: Map<Size, Misplaced>, at: Size) -> Stray? {
  proved require at != 0
    and every entry, misplaced in misdated { misplaced.is_sound(office, entry) }
  claim if result is some(stray) { rules.can_be_homed(office, stray) }
  claim if result is some(stray) { rules.can_be_worded(office, stray) }
  claim if result is some(stray) { rules.is_listed_as_house(office, stray) }
  claim if result is not none { rules.is_fairly_blamed(office, at) }
  claim if result is some(stray) {
    stray.at == at
      and office.tree.entries[at].kind is not :link
      and not rules.names_own_or_related_permit(office, at)
  }

  claim if rules.must_be_found(office, at) { result is not none }

  if office.tree.entries[at].kind is :link or office.is_with_relative(at) { return none }
  if judge_name(office, at) is some(stray) { return stray }

  if office.permitless_host(at) is some(house) {
    return Stray { at, subject: office.subjects(at)[0], cause: :in_permitless_house(house) }
  }

  prove not rules.is_buried_in_unregistered(office, at)
  prove not rules.is_buried_permit(office, at)
  prove not rules.is_lost_among_strangers(office, at)
  prove not rules.is_in_unrelated_permit(office, at)
  prove not rules.is_strayed_house(office, at)

  if office.is_unfiled(at) and misdated.get(at) is some(misplaced) {
    return Stray { at, subject: misplaced.subject, cause: :other_year(misplaced.home) }
  }

  if office.tree.is_folder(at) and office.subjects(at).is_empty() {
    moved = judge_contents(office, at) else judge_collection(office, at)
    if moved is not none { return moved }
  }

  if judge_in_unregistered(office, at) is some(stray) { return stray }
  if office.is_unfiled(at) { judge_loose(office, at) } else { none }
}

// Returns the strays in the tree's order, including those in `to_keep`. Only a kept one has others
// inside it.
pub fn find(office: Layout, to_keep: Set<Size> = Set()) -> List<Stray> {
  claim every stray in result { rules.can_be_homed(office, stray) }
  claim every stray in result { rules.can_be_worded(office, stray) }
  claim every stray in result { rules.is_listed_as_house(office, stray) }
  claim every stray in result { rules.is_fairly_blamed(office, stray.at) }
  claim every stray in result { stray.at < office.tree.entries.size }
  claim every i, stray in result {
    every j in 0..i {
      result[j].at < stray.at
        and (to_keep.has(result[j].at) or office.tree.entries[result[j].at].end <= stray.at)
    }
  }

  claim every stray in result {
    office.tree.entries[stray.at].kind is not :link
      and not rules.names_own_or_related_permit(office, stray.at)
  }

  claim every at in 1..office.tree.entries.size {
    if rules.must_be_found(office, at) {
      any stray in result { rules.answers_for(office, stray, to_keep.has(stray.at), at) }
    }
  }

  misdated = years.find(office)
  var strays = List<Stray>(), at: Size = 1
  var kept_around = List<Kept>()
  while at < office.tree.entries.size {
    // The search skips what's in a listed stray, and goes on into a kept one.
    invariant every stray in strays {
      stray.at < min(at, office.tree.entries.size)
        and (to_keep.has(stray.at) or office.tree.entries[stray.at].end <= at)
    }

    invariant every kept in kept_around { strays.has(kept.stray) and kept.is_sound(office) }

    kept_around.retain(kept => office.tree.holds(kept.stray.at, at))
    if judge(office, misdated, at) is some(stray)
        and not kept_around.any(kept => kept.excuses(office, stray)) {
      strays.push(stray)
      if not to_keep.has(at) {
        at = office.tree.entries[at].end
        continue
      }

      kept_around.push(Kept(office, stray))
    }

    at += 1
  }

  strays
}
