// Says what is out of place in a folder above it, and where a permit's folder would be buried.
part of layout

fn Layout.note_relatives_of_unregistered(edit self) {
  for at in 1..@places.size {
    if not @places[at].is_permit_folder() { continue }
    host = @unregistered_host(at) else continue
    if @gives_number_of(at, host) { _ = @relatives_of_unregistered.add(at) }
  }
}

// Whether the name or the row of the permit's folder at `at` gives that unregistered permit.
fn Layout.gives_number_of(self, at: Size, other: Size) -> Bool {
  var texts: List<Text> = [@tree.entries[at].name]
  for own in @subjects(at) {
    if own is :permit(permit) {
      texts.extend(@register.permits[permit].unregistered_relatives)
    }
  }

  texts.any(text => @unregistered.is_named_by(other, text))
}

// Whether `owner` is the folder of this permit, or of a related one.
pub fn Layout.is_related_to(self, owner: Size, permit: PermitId) -> Bool {
  @subjects(owner).any(other => other is :permit(_) and @register.agree(:permit(permit), other))
}

fn Layout.names_relative_of(self, at: Size, owner: Size) -> Bool {
  @subjects(at).any(own => own is :permit(permit) and @is_related_to(owner, permit))
}

// Whether the permit's folder at `at`, registered or not, is `owner`'s permit's or a relative's.
pub fn Layout.is_kin(self, at: Size, owner: Size) -> Bool {
  if @places[at].is_permit_folder() {
    @names_relative_of(at, owner)
  } else {
    @gives_number_of(owner, at)
  }
}

// Whether the entry names the nearest permit whose folder it's in, or a related one. An
// unregistered permit is never listed by its name, so it can't keep a relative inside a registered
// stranger.
pub fn Layout.is_with_relative(self, at: Size) -> Bool {
  host = @places[at].permit_host else return @relatives_of_unregistered.has(at)
  @names_relative_of(at, host) or (@relatives_of_unregistered.has(at) and @unregistered.has(host))
}

pub fn Layout.agrees(self, subject: Subject, others: [Subject]) -> Bool {
  others.any(other => @register.agree(subject, other))
}

// Whether something about this subject would be out of place at `at`.
pub fn Layout.rejects(self, at: Size, subject: Subject) -> Bool {
  @places[at].host is some(host)
    and not @agrees(subject, @subjects(host))
    and not @is_vouched_for(at, subject)
}

// Whether an entry's name has subjects, and its host rejects them all.
pub fn Layout.dissents(self, at: Size) -> Bool {
  not @subjects(at).is_empty() and @subjects(at).all(subject => @rejects(at, subject))
}

// Whether this is a permit's folder in an unrelated permit's. No address excuses that, whether it's
// in either name or on a folder between them, since an address agrees with too much.
pub fn Layout.is_buried_permit(self, at: Size) -> Bool {
  claim if rules.is_buried_permit(self, at) { result }

  host = @places[at].permit_host else return false
  @tree.is_folder(at)
    and @subjects(at).any(own => own is :permit(_))
    and not @is_with_relative(at)
    and not @subjects(at).any(own => @is_linked(at, host, own))
}

// The folder above an entry that it's out of place in, if there is one.
pub fn Layout.objector(self, at: Size) -> Size? {
  claim if result is not none {
    not @places[at].clues.subjects.is_empty() and not rules.names_own_or_related_permit(self, at)
  }

  claim if rules.is_strayed_house(self, at) and not @permitless_hosts.has(at) { result is not none }

  if @is_with_relative(at) { return none }
  if @dissents(at) { return @places[at].host }
  if @is_buried_permit(at) { @places[at].permit_host } else { carriers.objector(self, at) }
}

// If this is a permit's folder that's buried in an unregistered permit's, returns that one.
pub fn Layout.unregistered_objector(self, at: Size) -> Size? {
  claim if rules.is_buried_in_unregistered(self, at) { result is not none }
  claim if result is some(host) {
    @tree.is_above(host, at)
      and @places[at].is_permit_folder()
      and not rules.names_own_or_related_permit(self, at)
  }

  if not @places[at].is_permit_folder() { return none }
  host = try @unregistered_host(at)
  may_stay = @relatives_of_unregistered.has(at)
    or @is_with_relative(at)
    or @subjects(at).any(own => @is_linked(at, host, own))

  if may_stay { none } else { host }
}

// The house with no permits that a folder was dropped into, if there is one.
pub fn Layout.permitless_host(self, at: Size) -> Size? {
  claim if result is some(house) {
    @tree.is_above(house, at) and house > (@places[at].host else 0)
  }

  house = try @permitless_hosts.get(at)
  if @subjects(at).any(own => @is_vouched_for(at, own)) { none } else { house }
}

// Whether the permit's folder at `at` would be buried if it were put in `folder`. It would be even
// in its own permit's or a relative's, if that's buried itself, since that may never be moved.
pub fn Layout.would_bury(self, folder: Size, at: Size) -> Bool {
  proved require @tree.has_folder(folder)
  claim result or rules.leaves_unburied(self, folder, at)

  var host: Size? = if @places[folder].is_permit_folder() {
    folder
  } else {
    @places[folder].permit_host
  }

  if @unregistered.around(folder) is some(other) and other >= (host else tree.top) { return true }
  if host is some(nearest) and not @names_relative_of(at, nearest) { return true }

  while host is some(outer) {
    if @is_buried_permit(outer) or @unregistered_objector(outer) is not none { return true }
    host = @places[outer].permit_host
  }

  false
}

fn Layout.note_buried(edit self) {
  for at in 1..@places.size {
    @places[at].is_buried = @objector(at) is not none
      or @permitless_host(at) is not none
      or @unregistered_objector(at) is not none
      or @places[@tree.entries[at].parent].is_buried
  }
}
