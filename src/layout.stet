// Says what disagrees with the folder that it's in, and which folders keep a subject's papers.
import ./carriers
import ./links
import ./places { Place }
import ./register { PermitId, Register, Subject }
import ./rules
import ./tree { Tree }
import ./permitless
import ./unregistered { Unregistered }
import ./words

pub type Layout {
  pub readonly register: read Register,
  pub readonly tree: read Tree,
  pub readonly places: List<Place>,
  pub readonly links: List<links.Resolved>,
  pub readonly permitless_hosts: Map<Size, Size>,  // by the folder that's in each
  pub readonly unregistered: Unregistered,
  // the permits' folders whose names or rows give the unregistered permit that they're in
  pub readonly relatives_of_unregistered: Set<Size> = Set(),
  // the subjects that link to an entry from their places
  vouchers: Map<Size, List<Subject>> = Map(),
  main_folders: Map<Subject, Size> = Map(),
  // An address's or a street's main folder in each branch, since every year may have its own.
  local_folders: Map<(Subject, Size), Size> = Map(),
  subfolder_hosts: Map<Text, Set<Size>> = Map(),  // by the subfolder's kind
  yearly_kinds: Set<Text> = Set(),                // of subfolders such as "Photos 2021"
}
  claim @places.size == @tree.entries.size and not @places[tree.top].is_owner
  // Each entry's host is the nearest owner above it, and its permit host the nearest permit's
  // folder.
  claim every at in 0..@places.size { places.has_true_host(@tree, @places, at) }
  claim every at in 0..@places.size { places.has_true_permit_host(@tree, @places, at) }
  claim every at in 1..@places.size { places.is_owner_if_named(@register, @tree, @places, at) }
  claim every at in 1..@places.size { places.is_shelved(@tree, @places, at) }
  claim every at, place in @places {
    if place.is_owner { @tree.has_folder(at) and not place.clues.subjects.is_empty() }
  }
  // Nothing is excused without a link.
  claim every target, subjects in @vouchers {
    every voucher in subjects {
      any resolved in @links {
        resolved.destination == :entry(target)
          and vouches(@register, @tree, @places, resolved, voucher)
      }
    }
  }
  claim every place in @places { place.is_registered(@register) }
  claim every at, house in @permitless_hosts { permitless.is_below_host(@tree, @places, at, house) }
  claim every at in @relatives_of_unregistered {
    @places.get(at) is some(place) and place.is_permit_folder()
  }
  claim identical(@unregistered.tree, @tree)
  claim every at in 0..@places.size { @unregistered.knows_nearest(at) }
  claim every subject, folder in @main_folders {
    @places.get(folder) is some(place) and place.is_owner and place.clues.subjects.has(subject)
  }
  claim every (subject, _), folder in @local_folders {
    @places.get(folder) is some(place) and place.is_owner and place.clues.subjects.has(subject)
  }
  claim every resolved in @links {
    if resolved.destination is :missing(folder, _) { @tree.has_folder(folder) }
  }

// Whether each street that has a folder outside the permits' has a main one.
pub spec fn Layout.knows_streets(self) -> Bool {
  every at in 0..@places.size { @knows_street_at(at) }
}

spec fn Layout.knows_street_at(self, at: Size) -> Bool {
  if rules.is_owner_outside_permits(self, at) and @places[at].clues.subjects is [:street(street)] {
    @main_folders.has(:street(street))
  }
}

pub fn Layout.new(register: Register, tree: Tree) -> Layout {
  claim result.knows_streets()

  found = places.find(register, tree)
  permitless_hosts = permitless.find(register, tree, found)
  unregistered = Unregistered(register, tree, found)
  var layout = Layout {
    register,
    tree,
    places: found,
    links: links.resolve(tree),
    permitless_hosts,
    unregistered,
  }

  layout.note_relatives_of_unregistered()
  layout.note_vouchers()
  layout.choose_main_folders()
  layout.choose_local_folders()
  layout.note_subfolders()
  layout
}

fn Layout.note_relatives_of_unregistered(edit self) {
  for at in 1..@places.size {
    if not @places[at].is_permit_folder() { continue }
    host = @unregistered_host(at) else continue
    if @gives_number_of(at, host) { _ = @relatives_of_unregistered.add(at) }
  }
}

// Whether the name or the row of the permit's folder at `at` gives that unregistered permit.
fn Layout.gives_number_of(self, at: Size, other: Size) -> Bool {
  var texts: List<Text> = [@tree.entries[at].name]
  for own in @subjects(at) {
    if own is :permit(permit) {
      texts.extend(@register.permits[permit].unregistered_relatives)
    }
  }

  texts.any(text => @unregistered.is_named_by(other, text))
}

// A link in a permit's folder, or one that stands in for that folder on a shelf, shows that someone
// keeps the permit's papers at its target on purpose. A list of recent files shows no such thing.
fn Layout.note_vouchers(edit self) {
  for resolved in copy @links {
    link = resolved.link
    :entry(target) = resolved.destination else continue
    if @tree.holds(target, link) { continue }

    for subject in @linkers(link) { @vouchers.get_or_insert(target, []).push_unique(subject) }
  }
}

// Whose link this is.
fn Layout.linkers(self, link: Size) -> List<Subject> {
  if @places[@tree.entries[link].parent].is_shelf { return @subjects(link) }

  // A street's folder is only a shelf, so a link in it speaks for nobody.
  hosts = @host_subjects(link).filter(host => host is not :street(_))
  hosts + @subjects(link).filter(own => hosts.any(host => @register.covers(host, own)))
}

// Whether the link is in `voucher`'s folder, or is named for it on a shelf or at its address.
spec fn vouches(
  register: Register,
  tree: Tree,
  places: [Place],
  resolved: links.Resolved,
  voucher: Subject,
) -> Bool {
  :entry(target) = resolved.destination else return false
  (some(entry), some(place)) =
    (tree.entries.get(resolved.link), places.get(resolved.link)) else return false
  if tree.is_above(target, resolved.link) { return false }
  if places.get(entry.parent)?.is_shelf == true { return place.clues.subjects.has(voucher) }

  place.host is some(host) and places.get(host) is some(owner) and any own in owner.clues.subjects {
    own is not :street(_)
      and (own == voucher
        or (place.clues.subjects.has(voucher) and register.is_within(voucher, own)))
  }
}

// Whether `voucher` has its own business in the folder, which explains any link of its to there.
spec fn Layout.is_at_home(self, voucher: Subject, folder: Size) -> Bool {
  @places.get(folder) is some(place) and place.is_owner and any own in place.clues.subjects {
    own == voucher or (own is :permit(permit) and @register.is_connected(permit, voucher))
  }
}

// Whether such a link shows that the subject's papers are at `at` on purpose, though it's in the
// folder `highest`. It has to be from someone who's tied to the subject. It has to lead to the
// entry itself, or else to a folder around it and have no other reason to.
pub spec fn Layout.has_link_for(self, at: Size, highest: Size, subject: Subject) -> Bool {
  any resolved in @links {
    resolved.destination is :entry(target)
      and highest <= target
      and (target == at or @tree.is_above(target, at))
      and any voucher: Subject {
        vouches(@register, @tree, @places, resolved, voucher)
          and @register.are_connected(subject, voucher)
          and (target == at or voucher == subject or not @is_at_home(voucher, highest))
      }
  }
}

// Whether `voucher` belongs in the folder, so that a link of its to there says nothing about the
// entry at `at`. An unregistered permit may be at any address.
fn Layout.belongs_in(self, voucher: Subject, folder: Size, at: Size) -> Bool {
  @subjects(folder).any(own => @register.speaks_for(voucher, own))
    or (voucher is not :permit(_) and @unregistered.has(folder) and @places[at].is_permit_folder())
}

// Whether the subject links to the entry, or to a folder around it that's no higher than `highest`.
// An address's link to one of its permits says nothing about another that was dropped in there.
fn Layout.is_linked(self, at: Size, highest: Size, subject: Subject) -> Bool {
  proved require highest == at or @tree.is_above(highest, at)
  claim if result { @has_link_for(at, highest, subject) }

  var above = at
  loop {
    invariant above == at or @tree.is_above(above, at)

    if @vouchers.get(above) is some(subjects) and subjects.any(voucher => {
      @register.speaks_for(voucher, subject)
        and (above == at or voucher == subject or not @belongs_in(voucher, highest, at))
    }) {
      return true
    }

    if above <= highest { return false }
    above = @tree.entries[above].parent
  }
}

pub fn Layout.is_vouched_for(self, at: Size, subject: Subject) -> Bool {
  @is_linked(at, @places[at].host else tree.top, subject)
}

// Of a subject's folders, the main one is in its place, is that subject's alone and is the fullest,
// in that order of importance.
fn Layout.choose_main_folders(edit self) {
  claim @knows_streets()

  for at in 1..@places.size {
    invariant every done in 0..at { @knows_street_at(done) }

    @places[at].is_buried = @objector(at) is not none
      or @permitless_host(at) is not none
      or @unregistered_objector(at) is not none
      or @places[@tree.entries[at].parent].is_buried

    if not @can_be_main(at) { continue }
    spec before = @main_folders
    for index, subject in @places[at].clues.subjects {
      invariant every known, _ in before { @main_folders.has(known) }
      invariant every done in @places[at].clues.subjects[..index] { @main_folders.has(done) }

      if not (@main_folders.get(subject) is some(best) and @standing(best) >= @standing(at)) {
        @main_folders[subject] = at
      }
    }
  }
}

pub fn Layout.can_be_main(self, at: Size) -> Bool {
  // "BP-1 and BP-2 party wall" in BP-1's folder is no home for BP-2.
  is_shared_part = @subjects(at).size > 1 and not @is_unfiled(at)

  // Nor is a street's folder that stays in a permit's, where its houses would be buried.
  is_permits_street = @subjects(at) is [:street(_)] and @stays_in_permit(at)
  @places[at].is_owner and not is_shared_part and not is_permits_street
}

fn Layout.choose_local_folders(edit self) {
  for at in 1..@places.size {
    if not @can_be_main(at) { continue }
    for subject in @places[at].clues.subjects {
      if subject is :permit(_) { continue }
      var branch = @tree.entries[at].parent
      while branch != tree.top {
        key = (subject, branch)
        if @local_folders.get(key) is some(best) and @standing(best) >= @standing(at) { break }
        @local_folders[key] = at
        branch = @tree.entries[branch].parent
      }
    }
  }
}

pub fn Layout.soundness(self, folder: Size) -> (Bool, Bool) {
  (not @places[folder].is_buried, @subjects(folder).size == 1)
}

fn Layout.standing(self, folder: Size) -> ((Bool, Bool), Int) {
  (@soundness(folder), @tree.entries[folder].end - folder)
}

fn Layout.note_subfolders(edit self) {
  var shelf_kinds = Set<Text>()
  for at, place in @places {
    if not @tree.is_folder(at) or place.is_owner { continue }
    kind = place.clues.kind
    if place.is_shelf { _ = shelf_kinds.add(kind) }
    host = place.host else continue
    _ = @subfolder_hosts.get_or_insert(kind, Set()).add(host)
    if not kind.is_empty() and @has_year_in_name(at) and not @holds_owner(at) {
      _ = @yearly_kinds.add(kind)
    }
  }

  @yearly_kinds.retain(kind => not shelf_kinds.has(kind))
}

pub fn Layout.holds_owner(self, folder: Size) -> Bool {
  @places[folder + 1..@tree.entries[folder].end].any(place => place.is_owner)
}

// Whether the name has no subject, and any of its numbers is a year.
fn Layout.has_year_in_name(self, at: Size) -> Bool {
  @subjects(at).is_empty()
    and @places[at].clues.serial is not none
    and words.split(@tree.entries[at].name).any(words.is_year)
}

// "Permits 2022" may be a whole year of permits, even if some permit has a "Permits". But
// "Photos 2022" isn't, if one has a "Photos 2021".
pub fn Layout.may_be_year_of_permits(self, folder: Size) -> Bool {
  @has_year_in_name(folder) and not @yearly_kinds.has(@places[folder].clues.kind)
}

// Whether `owner` has a subfolder of the same kind as the one at `at`.
pub fn Layout.has_subfolder_like(self, owner: Size, at: Size) -> Bool {
  @subfolder_hosts.get(@places[at].clues.kind) is some(hosts) and hosts.has(owner)
}

// Whether several permits have a subfolder that's called what the folder at `at` is.
pub fn Layout.is_common_subfolder(self, at: Size) -> Bool {
  kind = @places[at].clues.kind
  not kind.is_empty() and @subfolder_hosts.get(kind) is some(hosts) and hosts.size > 1
}

// A subject's main folder, unless that's the branch at `outside` or is in it. A slip of the mouse
// seldom goes far, so an address's or a street's folder that's nearer and as sound comes first.
pub fn Layout.folder_of(self, subject: Subject, outside: Size) -> Size? {
  main = try @main_folders.get(subject)
  if @tree.holds(outside, main) { return none }

  var branch = @tree.entries[outside].parent
  while branch != tree.top {
    if @local_folders.get((subject, branch)) is some(local)
        and not @tree.holds(outside, local)
        and @soundness(local) == @soundness(main) {
      return local
    }

    branch = @tree.entries[branch].parent
  }

  main
}

// The folders in which a subject's documents are filed.
pub fn Layout.filing_folders(self, subject: Subject, outside: Size) -> List<Size> {
  claim every owner in result {
    rules.is_part_of(self, owner, owner)
      and rules.suits(self, owner, subject)
      and rules.is_outside(self, owner, outside)
  }

  others = @register.stand_ins(subject).filter_map(other => @folder_of(other, outside))
  folder = @folder_of(subject, outside) else return others

  // An address's folder may be only a wrapper for its permits'.
  is_wrapper = subject is :address(_)
    and not others.is_empty()
    and @tree.children(folder).all(child => @places[child].is_owner)

  if is_wrapper { others } else { [folder] }
}

// The folder itself if it's an owner, and otherwise the nearest owner above it.
pub fn Layout.owner_at(self, folder: Size) -> Size? {
  if @places[folder].is_owner { folder } else { @places[folder].host }
}

pub fn Layout.subjects(self, at: Size) -> [Subject] { @places[at].clues.subjects }

pub fn Layout.host_subjects(self, at: Size) -> [Subject] { places.host_subjects(@places, at) }

pub fn Layout.is_unfiled(self, at: Size) -> Bool { places.is_unfiled(@places, at) }

pub fn Layout.agrees(self, subject: Subject, others: [Subject]) -> Bool {
  others.any(other => @register.agree(subject, other))
}

// Whether something about this subject would be out of place at `at`.
pub fn Layout.rejects(self, at: Size, subject: Subject) -> Bool {
  @places[at].host is some(host)
    and not @agrees(subject, @subjects(host))
    and not @is_vouched_for(at, subject)
}

// Whether `owner` is the folder of this permit, or of a related one.
pub fn Layout.is_related_to(self, owner: Size, permit: PermitId) -> Bool {
  @subjects(owner).any(other => other is :permit(_) and @register.agree(:permit(permit), other))
}

fn Layout.names_relative_of(self, at: Size, owner: Size) -> Bool {
  @subjects(at).any(own => own is :permit(permit) and @is_related_to(owner, permit))
}

// Whether the permit's folder at `at`, registered or not, is `owner`'s permit's or a relative's.
pub fn Layout.is_kin(self, at: Size, owner: Size) -> Bool {
  if @places[at].is_permit_folder() {
    @names_relative_of(at, owner)
  } else {
    @gives_number_of(owner, at)
  }
}

// The unregistered permit whose folder the entry is in, unless a registered one's is nearer.
pub fn Layout.unregistered_host(self, at: Size) -> Size? {
  host = try @unregistered.around(@tree.entries[at].parent)
  if @places[at].permit_host is some(other) and other > host { none } else { host }
}

// Whether the entry names the nearest permit whose folder it's in, or a related one. An
// unregistered permit is never listed by its name, so it can't keep a relative inside a registered
// stranger.
pub fn Layout.is_with_relative(self, at: Size) -> Bool {
  host = @places[at].permit_host else return @relatives_of_unregistered.has(at)
  @names_relative_of(at, host) or (@relatives_of_unregistered.has(at) and @unregistered.has(host))
}

// If this is a permit's folder that's buried in an unregistered permit's, returns that one.
pub fn Layout.unregistered_objector(self, at: Size) -> Size? {
  claim if rules.is_buried_in_unregistered(self, at) { result is not none }
  claim if result is some(host) {
    @tree.is_above(host, at)
      and @places[at].is_permit_folder()
      and not rules.names_own_or_related_permit(self, at)
  }

  if not @places[at].is_permit_folder() { return none }
  host = try @unregistered_host(at)
  may_stay = @relatives_of_unregistered.has(at)
    or @is_with_relative(at)
    or @subjects(at).any(own => @is_linked(at, host, own))

  if may_stay { none } else { host }
}

// Whether this is a permit's folder in an unrelated permit's. No address excuses that, whether it's
// in either name or on a folder between them, since an address agrees with too much.
pub fn Layout.is_buried_permit(self, at: Size) -> Bool {
  claim if rules.is_buried_permit(self, at) { result }

  host = @places[at].permit_host else return false
  @tree.is_folder(at)
    and @subjects(at).any(own => own is :permit(_))
    and not @is_with_relative(at)
    and not @subjects(at).any(own => @is_linked(at, host, own))
}

// Whether an entry's name has subjects, and its host rejects them all.
pub fn Layout.dissents(self, at: Size) -> Bool {
  not @subjects(at).is_empty() and @subjects(at).all(subject => @rejects(at, subject))
}

// The folder above an entry that it's out of place in, if there is one.
pub fn Layout.objector(self, at: Size) -> Size? {
  claim if result is not none {
    not @places[at].clues.subjects.is_empty() and not rules.names_own_or_related_permit(self, at)
  }

  claim if rules.is_strayed_house(self, at) and not @permitless_hosts.has(at) { result is not none }

  if @is_with_relative(at) { return none }
  if @dissents(at) { return @places[at].host }
  if @is_buried_permit(at) { @places[at].permit_host } else { carriers.objector(self, at) }
}

// The house with no permits that a folder was dropped into, if there is one.
pub fn Layout.permitless_host(self, at: Size) -> Size? {
  claim if result is some(house) {
    @tree.is_above(house, at) and house > (@places[at].host else 0)
  }

  house = try @permitless_hosts.get(at)
  if @subjects(at).any(own => @is_vouched_for(at, own)) { none } else { house }
}

// Whether the entry is a permit's folder, registered or not.
pub fn Layout.is_any_permit(self, at: Size) -> Bool {
  @places[at].is_permit_folder() or @unregistered.has(at)
}

// Whether the folder is a permit's or is in one, registered or not.
pub fn Layout.is_in_permit(self, folder: Size) -> Bool {
  @places[folder].is_permit_folder()
    or @places[folder].permit_host is not none
    or @unregistered.around(folder) is not none
}

// Whether `folder` will still be in a permit's folder when the strays have been moved.
fn Layout.stays_in_permit(self, folder: Size) -> Bool {
  if @unregistered.around(folder) is not none { return true }
  host = @places[folder].permit_host else return false
  @places[host].is_buried or not @places[folder].is_buried
}

// Whether the permit's folder at `at` would be buried if it were put in `folder`. It would be even
// in its own permit's or a relative's, if that's buried itself, since that may never be moved.
pub fn Layout.would_bury(self, folder: Size, at: Size) -> Bool {
  proved require @tree.has_folder(folder)
  claim result or rules.leaves_unburied(self, folder, at)

  var host: Size? = if @places[folder].is_permit_folder() {
    folder
  } else {
    @places[folder].permit_host
  }

  if @unregistered.around(folder) is some(other) and other >= (host else tree.top) { return true }
  if host is some(nearest) and not @names_relative_of(at, nearest) { return true }

  while host is some(outer) {
    if @is_buried_permit(outer) or @unregistered_objector(outer) is not none { return true }
    host = @places[outer].permit_host
  }

  false
}
