// Puts each stray with its home, and ranks them.
import ./homes { Guide, Home }
import ./layout { Layout }
import ./rules
import ./strays { Stray }

pub data Finding {
  stray: Stray,
  home: Home,
  score: Int,
  file_count: Int,
  // Whether something in the folder will still be out of place after the folder is moved.
  is_mixed: Bool,
  is_kept: Bool,  // whether a clerk has decided that it stays, so that it isn't listed
}

pub type Confidence = high | medium | low

pub fn Finding.confidence(self) -> Confidence {
  if @score >= 5 { :high } else if @score >= 3 { :medium } else { :low }
}

table Sign             | points: Int {
  names_permit         | 4
  names_address        | 3
  gap_matches          | 2
  contents_confirm     | 1
  contents_contradict  | -1
  name_is_taken        | -1  // it may be a copy that someone wanted here
  host_is_inferred     | -1
  shares_hosts_address | -1  // the register may only lack a mark
  is_loose             | -2  // it may only be waiting to be filed
  is_in_other_year     | -3  // it may have been carried over on purpose
}

fn signs(office: Layout, stray: Stray, home: Home) -> List<Sign> {
  var found: List<Sign> = [if stray.subject is :permit(_) { :names_permit } else { :names_address }]
  if home.gap.fit() is :matching { found.push(:gap_matches) }
  if stray.cause is :other_year(_) { found.push(:is_in_other_year) }
  if stray.cause is :loose { found.push(:is_loose) }
  if home.gap is :name_taken { found.push(:name_is_taken) }

  if office.places[stray.at].host is some(host) and office.places[host].is_inferred {
    found.push(:host_is_inferred)
  }

  if stray.cause is :collection(..) {
    found.push(:contents_confirm)
  } else if office.places[stray.at].leaning is some(leaning) {
    if not office.register.agree(leaning.subject, stray.subject) {
      found.push(:contents_contradict)
    } else if stray.cause is :name(_) or leaning.witnesses > 1 {
      found.push(:contents_confirm)
    }
  }

  if office.register.wider(stray.subject) is some(:address(address))
      and office.host_subjects(stray.at)
        .any(host => office.register.covers(:address(address), host)) {
    found.push(:shares_hosts_address)
  }

  // Nothing counts against a house whose number, permits and gap all agree.
  if office.places[stray.at].is_numbered_house and home.gap.fit() is :matching {
    found.retain(sign => sign.points > 0)
  }

  found
}

fn is_mixed(office: Layout, stray: Stray) -> Bool {
  for at in stray.at + 1..office.tree.entries[stray.at].end {
    if office.tree.entries[at].kind is :link or office.subjects(at).is_empty() { continue }
    if office.relatives_of_unregistered.has(at) and office.is_with_relative(at) { continue }
    if office.unregistered_objector(at) is some(permit) and permit >= stray.at { return true }
    if office.places[at].permit_host != office.places[stray.at].permit_host
        and office.is_buried_permit(at) {
      return true
    }

    if office.places[at].host != office.places[stray.at].host {
      if office.dissents(at) { return true }
    } else if stray.cause is :contents(_) | :loose | :name(_) {
      if not office.agrees(stray.subject, office.subjects(at)) { return true }
    }
  }

  false
}

fn examine(office: Layout, guide: Guide, stray: Stray, is_kept: Bool) -> Finding {
  proved require identical(guide.office, office) and guide.inventory.strays.has(stray.at)
  proved require rules.can_be_homed(office, stray) and rules.is_listed_as_house(office, stray)
  proved require office.knows_streets()
  claim if rules.is_strayed_house(office, stray.at) {
    rules.goes_to_street(office, stray, result.home.folder)
  }

  claim rules.is_fit_home(office, stray, result.home.folder)
  claim rules.is_safe_home(office, stray, result.home.folder)
  claim result.stray == stray and result.is_kept == is_kept

  home = guide.home_of(stray)
  Finding {
    stray,
    home,
    score: signs(office, stray, home).sum(sign => sign.points),
    file_count: office.tree.file_count(stray.at),
    is_mixed: is_mixed(office, stray),
    is_kept,
  }
}

// Returns the likeliest stray first. Of two that are as likely, the one that hides more files
// leads.
pub fn findings(office: Layout, to_keep: Set<Size> = Set()) -> List<Finding> {
  proved require office.knows_streets()

  // Nothing is reported twice, or inside something else that's listed.
  claim every i, outer in result {
    every j, inner in result {
      i == j
        or not office.tree.holds(outer.stray.at, inner.stray.at)
        or (outer.is_kept and outer.stray.at != inner.stray.at)
    }
  }

  // A stray is kept just if a clerk has said so.
  claim every finding in result { finding.is_kept == to_keep.has(finding.stray.at) }

  // No link is reported, and nothing that names its folder's permit or a related one.
  claim every finding in result {
    office.tree.entries[finding.stray.at].kind is not :link
      and not rules.names_own_or_related_permit(office, finding.stray.at)
  }

  // A buried permit or a dragged house is reported, or is in a folder that is. Keeping a folder
  // never hides what's buried in a permit that it is or holds.
  claim every at in 1..office.tree.entries.size {
    if rules.must_be_found(office, at) {
      any finding in result {
        rules.answers_for(office, finding.stray, finding.is_kept, at)
      }
    }
  }

  // A plain subfolder is never reported in place of the one folder that was dropped in it.
  claim every finding in result { rules.is_fairly_blamed(office, finding.stray.at) }

  // A home is a folder outside the stray, and is never another permit's, address's or street's.
  claim every finding in result {
    rules.is_fit_home(office, finding.stray, finding.home.folder)
  }

  // A permit's folder is never sent into an unrelated permit's, or into an unregistered one's.
  claim every finding in result {
    rules.is_safe_home(office, finding.stray, finding.home.folder)
  }

  // A dragged house is reported by its address, and goes back to its street.
  claim every finding in result {
    if rules.is_strayed_house(office, finding.stray.at) {
      rules.is_listed_as_house(office, finding.stray)
        and rules.goes_to_street(office, finding.stray, finding.home.folder)
    }
  }

  claim every finding in result { rules.can_be_worded(office, finding.stray) }
  claim every i in 1..result.size { result[i - 1].score >= result[i].score }

  found = strays.find(office, to_keep)
  guide = Guide(office, found)
  found
    .map(stray => examine(office, guide, stray, to_keep.has(stray.at)))
    .sorted_by(finding => (-finding.score, -finding.file_count))
}
