// Where the surveyed entries lie, now that some strays have been moved and some folders made.
import ./layout { Layout }
import ./register { PermitId }
import ./tree

pub type Arrangement {
  pub readonly office: read Layout,
  homes: Map<Size, Size> = Map(),           // by the stray that was moved there
  arrivals: Map<Size, List<Size>> = Map(),  // the same strays, by home
  // By home, the permits whose folders a row has made or found there for a document.
  used_folders: Map<Size, Set<PermitId>> = Map(),
}

pub fn Arrangement.new(office: Layout) -> Arrangement { Arrangement { office } }

pub fn Arrangement.note_move(edit self, stray: Size, home: Size) {
  require not @homes.has(stray)

  @homes[stray] = home
  @arrivals.get_or_insert(home, []).push(stray)
}

pub fn Arrangement.note_used_folder(edit self, permit: PermitId, home: Size) {
  _ = @used_folders.get_or_insert(home, Set()).add(permit)
}

pub fn Arrangement.has_used_folder(self, permit: PermitId, home: Size) -> Bool {
  @used_folders.get(home) is some(permits) and permits.has(permit)
}

fn Arrangement.parent(self, at: Size) -> Size {
  @homes.get(at) else @office.tree.entries[at].parent
}

// The entry and the folders around it, nearest first, without the top.
fn Arrangement.chain(self, at: Size) -> List<Size> {
  var chain = List<Size>(), above = at
  while above != tree.top {
    chain.push(above)
    above = @parent(above)
  }

  chain
}

// Whether `inner` is the stray, or is anywhere below it.
pub fn Arrangement.holds(self, stray: Size, inner: Size) -> Bool { @chain(inner).has(stray) }

// The names that lead from the top to the entry.
pub fn Arrangement.route(self, at: Size) -> List<Text> {
  @chain(at).reversed().map(step => @office.tree.entries[step].name)
}

// Whether the survey took the entry for a shelf, or for another subject's folder than this
// permit's.
fn Arrangement.is_anothers(self, at: Size, permit: PermitId) -> Bool {
  place = @office.places[at]
  is_own = place.clues.subjects.any(own => {
    own == :permit(permit) or (place.is_inferred and @office.register.covers(own, :permit(permit)))
  })

  (place.is_owner or place.is_shelf) and not is_own
}

// Whether `home` is the permit's own folder or is inside it. `name` is what a new one would be
// called, which the survey may not know for the permit's.
pub fn Arrangement.is_in_own_folder(self, permit: PermitId, home: Size, name: Str) -> Bool {
  @chain(home).any(at => {
    if @office.tree.entries[at].name == name { return not @is_anothers(at, permit) }

    // What's known only by its contents may be the shelf that the permit's folder was made on.
    @office.subjects(at).has(:permit(permit))
      and @office.can_be_main(at)
      and not @office.places[at].is_inferred
  })
}

// Whether what has this name in `home` is known not to be the permit's folder.
pub fn Arrangement.has_anothers_folder(self, permit: PermitId, home: Size, name: Str) -> Bool {
  var inside = @office.tree.children(home)
  if @arrivals.get(home) is some(arrived) { inside.extend(arrived) }

  inside.any(at => {
    @office.tree.entries[at].name == name and @parent(at) == home and @is_anothers(at, permit)
  })
}

type PermitFolder = surveyed(Size) | used(PermitId)

// The permits' folders that move with the stray, but for those in a registered one that moves too.
fn Arrangement.permits_in(self, stray: Size) -> List<PermitFolder> {
  var permits = List<PermitFolder>(), pending: List<Size> = [stray]
  while pending.pop() is some(at) {
    if @office.is_any_permit(at) { permits.push(:surveyed(at)) }
    if @office.places[at].is_permit_folder() { continue }

    if @used_folders.get(at) is some(used) { permits.append(used.map(id => PermitFolder.used(id))) }

    // Nothing has left the stray, since nothing in it is listed.
    pending.append(@office.tree.children(at))
    if @arrivals.get(at) is some(arrived) { pending.extend(arrived) }
  }

  permits
}

// Whether the permit's folder is still buried as it was when surveyed. No move buries one anew.
// `around` has the permits' folders that it's now in, nearest first.
fn Arrangement.is_still_buried(self, permit: Size, around: [Size]) -> Bool {
  nearest = around.first() else return false
  registered = around.first_where(outer => @office.places[outer].is_permit_folder())
  @office.unregistered_objector(permit) == nearest
    or (@office.is_buried_permit(permit) and @office.places[permit].permit_host == registered)
}

// Whether one of these folders would be buried in `home`. This is `Layout.would_bury`, for things
// as they now lie.
fn Arrangement.would_bury_any(self, permits: [PermitFolder], home: Size) -> Bool {
  hosts = @chain(home).filter(at => @office.is_any_permit(at))
  nearest = hosts.first() else return false
  if permits.is_empty() { return false }

  for index, host in hosts {
    if @is_still_buried(host, hosts[index + 1..]) { return true }
  }

  @office.unregistered.has(nearest) or not permits.all(folder => match folder {
    :surveyed(at) => @office.is_kin(at, nearest)
    :used(permit) => @office.is_related_to(nearest, permit)
  })
}

// Whether moving the stray to `home` would bury a permit's folder.
pub fn Arrangement.would_bury(self, stray: Size, home: Size) -> Bool {
  @would_bury_any(@permits_in(stray), home)
}

// Whether a folder of the permit, new or old, would be buried in `home`.
pub fn Arrangement.would_bury_folder_of(self, permit: PermitId, home: Size) -> Bool {
  @would_bury_any([:used(permit)], home)
}
