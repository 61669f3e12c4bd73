// Works out which folders belong to a permit or an address, and what disagrees with them.
import ./clues { Clues, Finder }
import ./houses
import ./leanings { Leaning }
import ./links
import ./register { PermitId, Register, Subject }
import ./tree { Tree }
import ./words

const range_words: List<Text> = ["to", "thru", "through", "permits"]

// What's known about one entry of the tree.
pub data Place {
  clues: Clues,
  leaning: Leaning?,
  // Whether this is the folder of its subjects, so that what's inside should be about them.
  is_owner: Bool = false,
  is_inferred: Bool = false,  // whether its subject comes from what it holds, and not from its name
  // Whether its name is only a house number, and the permits' folders in it give its street.
  is_numbered_house: Bool = false,
  host: Size? = none,       // the nearest owner above it
  is_shelf: Bool = false,   // whether it has owners below it, and is no permit's or address's
  is_buried: Bool = false,  // whether it, or a folder above it, dissents
}

pub type Layout {
  pub readonly register: read Register,
  pub readonly tree: read Tree,
  pub readonly places: List<Place>,
  pub readonly links: List<links.Resolved>,
  // the subjects that link to an entry from their places
  vouchers: Map<Size, List<Subject>> = Map(),
  main_folders: Map<Subject, Size> = Map(),
  subfolder_hosts: Map<Text, Set<Size>> = Map(),  // by the subfolder's kind
}

pub fn Layout.new(register: Register, tree: Tree) -> Layout {
  var names = read_names(register, tree)
  numbered = houses.find(register, tree, names)
  for at, address in numbered { names[at] = Clues { subjects: [:address(address)] } }

  gathered = leanings.gather(register, tree, names)
  var places = List<Place>()
  for at, clues in take names {
    places.push(Place { clues, leaning: gathered[at], is_numbered_house: numbered.has(at) })
  }

  var layout = Layout { register, tree, places, links: links.resolve(tree) }
  layout.find_owners()
  layout.find_shelves()
  layout.note_vouchers()
  layout.choose_main_folders()
  layout.note_subfolders()
  layout
}

// The top's name is ignored, since an office may well name it after its own address.
fn read_names(register: Register, tree: Tree) -> List<Clues> {
  finder = Finder(register)
  var names: List<Clues> = [Clues {}]
  for entry in tree.entries[1..] {
    clues = match entry.kind {
      :file => finder.read_file(entry.name)
      :folder | :link => finder.read_folder(entry.name, names[entry.parent].subjects.first())
    }

    names.push(clues)
  }

  names
}

fn Layout.find_owners(edit self) {
  named = @subjects_with_folders()
  for at in 1..@places.size {
    @places[at].host = @owner_at(@tree.entries[at].parent)
    if @only_mentions_street(at) or @is_range(at) { @places[at].clues.subjects.clear() }
    if @places[at].is_numbered_house and not @is_beneath_street(at) {
      @places[at].clues.subjects.clear()
      @places[at].is_numbered_house = false
    }

    if @inferred_subject(at, named) is some(subject) {
      @places[at].clues.subjects.push(subject)
      @places[at].is_inferred = true
    }

    @places[at].is_owner = @tree.is_folder(at) and @adds_to_host(at)
  }
}

fn Layout.subjects_with_folders(self) -> Set<Subject> {
  var named = Set<Subject>()
  for at, place in @places {
    if @tree.is_folder(at) { named.extend(place.clues.subjects) }
  }

  named
}

// "Smith garage" is a permit's folder if its contents say so, and no folder is named for that
// permit.
fn Layout.inferred_subject(self, at: Size, named: Set<Subject>) -> Subject? {
  leaning = try @places[at].leaning
  if not @subjects(at).is_empty() or not @is_unfiled(at) or leaning.witnesses < 2 { return none }
  subject = leaning.subject
  has_folder = named.has(subject) or @stand_ins(subject).any(other => named.has(other))
  if has_folder { none } else { subject }
}

// An office may have a folder for each permit, for each address or for both. These are the subjects
// whose folders keep this one's documents, if it has no folder itself.
fn Layout.stand_ins(self, subject: Subject) -> List<Subject> {
  match subject {
    :permit(_) => if @register.wider(subject) is some(address) { [address] } else { [] }
    :address(address) => @register.addresses[address].permits.map(id => Subject.permit(id))
    :street(_) => []
  }
}

// "Elm Road" in a permit's folder may be photos from around the corner. It's the street's own
// folder only if it holds a folder for something on that street.
fn Layout.only_mentions_street(self, at: Size) -> Bool {
  [:street(street)] = @subjects(at) else return false
  not @is_unfiled(at) and not @tree.children(at).any(child => {
    @tree.is_folder(child) and @subjects(child).any(own => @register.covers(:street(street), own))
  })
}

// Whether a folder above the entry is a street's own, and doesn't only mention it.
fn Layout.is_beneath_street(self, at: Size) -> Bool {
  var above = at
  while above != tree.top {
    above = @tree.entries[above].parent
    if @subjects(above) is [:street(_)] { return true }
  }

  false
}

// The serial numbers of the permits in an entry's name.
fn Layout.serials(self, at: Size) -> List<Int> {
  @subjects(at).filter_map(subject => {
    :permit(permit) = subject else return none
    @register.position_of(permit)?.serial
  })
}

// "BP-100 to 199" is a shelf, and not BP-100's folder. Its name has no other words, and it holds a
// folder for the permit that it names, and one for another in the range.
fn Layout.is_range(self, at: Size) -> Bool {
  if not @tree.is_folder(at) or not @is_unfiled(at) { return false }
  [:permit(permit), ..] = @subjects(at) else return false
  number = words.split(@register.permits[permit].number).map(word => word.text)
  has_other_words = words.split(@tree.entries[at].name).any(
    word => not word.is_number and not number.has(word.text) and not range_words.has(word.text)
  )
  if has_other_words { return false }

  named = @serials(at)
  bounds = if @places[at].clues.serial is some(other) { named + [Int(other)] } else { named }
  [low, high] = bounds.sorted() else return false

  held =
    @tree.children(at).filter(child => @tree.is_folder(child)).flat_map(child => @serials(child))
  held.any(serial => named.has(serial))
    and held.any(serial => low <= serial <= high and serial != held[0])
}

// Whether the entry is in no permit's folder, and no address's.
pub fn Layout.is_unfiled(self, at: Size) -> Bool {
  @host_subjects(at).all(subject => subject is :street(_))
}

// "BP-1 plans" or "12 Oak St photos" in BP-1's folder is only a part of that folder.
fn Layout.adds_to_host(self, at: Size) -> Bool {
  @subjects(at).any(own => not @host_subjects(at).any(outer => @register.covers(own, outer)))
}

fn Layout.find_shelves(edit self) {
  for at in reverse 1..@places.size {
    if @is_unfiled(at) and (@places[at].is_owner or @places[at].is_shelf) {
      @places[@tree.entries[at].parent].is_shelf = true
    }
  }
}

// A link in a permit's folder, or one that stands in for that folder on a shelf, shows that someone
// keeps the permit's papers at its target on purpose. A list of recent files shows no such thing.
fn Layout.note_vouchers(edit self) {
  for resolved in copy @links {
    link = resolved.link
    :entry(target) = resolved.destination else continue
    if @tree.holds(target, link) { continue }

    is_on_shelf = @places[@tree.entries[link].parent].is_shelf
    subjects = copy if is_on_shelf { @subjects(link) } else { @host_subjects(link) }
    for subject in subjects { @vouchers.get_or_insert(target, []).push_unique(subject) }
  }
}

// Whether the only links that vouch for anything do so for permits that are unrelated to this one.
pub spec fn Layout.has_no_link_for(self, permit: PermitId) -> Bool {
  every _, subjects in @vouchers {
    every subject in subjects {
      subject is :permit(other) and not @register.is_same_or_related(permit, other)
    }
  }
}

// Whether the subject links to the entry, or to a folder around it that's no higher than its host.
pub fn Layout.is_vouched_for(self, at: Size, subject: Subject) -> Bool {
  claim if subject is :permit(permit) and @has_no_link_for(permit) { not result }

  var above = at
  loop {
    if @vouchers.get(above) is some(subjects) and @agrees(subject, subjects) { return true }
    if above == (@places[at].host else tree.top) { return false }
    above = @tree.entries[above].parent
  }
}

// Of a subject's folders, the main one is in its place, is that subject's alone and is the fullest,
// in that order of importance.
fn Layout.choose_main_folders(edit self) {
  for at in 1..@places.size {
    @places[at].is_buried = @dissents(at) or @places[@tree.entries[at].parent].is_buried

    // "BP-1 and BP-2 party wall" in BP-1's folder is no home for BP-2.
    is_shared_part = @subjects(at).size > 1 and not @is_unfiled(at)
    if not @places[at].is_owner or is_shared_part { continue }
    for subject in @places[at].clues.subjects {
      if not (@main_folders.get(subject) is some(best) and @standing(best) >= @standing(at)) {
        @main_folders[subject] = at
      }
    }
  }
}

fn Layout.standing(self, folder: Size) -> (Bool, Bool, Int) {
  size = @tree.entries[folder].end - folder
  (not @places[folder].is_buried, @subjects(folder).size == 1, size)
}

fn Layout.note_subfolders(edit self) {
  for at, place in @places {
    if @tree.is_folder(at) and not place.is_owner and place.host is some(host) {
      _ = @subfolder_hosts.get_or_insert(place.clues.kind, Set()).add(host)
    }
  }
}

// Whether `owner` has a subfolder of the same kind as the one at `at`.
pub fn Layout.has_subfolder_like(self, owner: Size, at: Size) -> Bool {
  @subfolder_hosts.get(@places[at].clues.kind) is some(hosts) and hosts.has(owner)
}

// Whether several permits have a subfolder that's called what the folder at `at` is.
pub fn Layout.is_common_subfolder(self, at: Size) -> Bool {
  kind = @places[at].clues.kind
  not kind.is_empty() and @subfolder_hosts.get(kind) is some(hosts) and hosts.size > 1
}

// A subject's main folder, unless that's the branch at `outside` or is in it.
pub fn Layout.folder_of(self, subject: Subject, outside: Size) -> Size? {
  folder = try @main_folders.get(subject)
  if @tree.holds(outside, folder) { none } else { folder }
}

// The folders that keep a subject's documents.
pub fn Layout.keepers(self, subject: Subject, outside: Size) -> List<Size> {
  others = @stand_ins(subject).filter_map(other => @folder_of(other, outside))
  folder = @folder_of(subject, outside) else return others

  // An address's folder may be only a wrapper for its permits'.
  is_wrapper = subject is :address(_)
    and not others.is_empty()
    and @tree.children(folder).all(child => @places[child].is_owner)

  if is_wrapper { others } else { [folder] }
}

// The folder itself if it's an owner, and otherwise the nearest owner above it.
pub fn Layout.owner_at(self, folder: Size) -> Size? {
  if @places[folder].is_owner { folder } else { @places[folder].host }
}

pub fn Layout.subjects(self, at: Size) -> [Subject] { @places[at].clues.subjects }

pub fn Layout.host_subjects(self, at: Size) -> [Subject] {
  if @places[at].host is some(host) { @subjects(host) } else { [] }
}

pub fn Layout.agrees(self, subject: Subject, others: [Subject]) -> Bool {
  others.any(other => @register.agree(subject, other))
}

// Whether something about this subject would be out of place at `at`.
pub fn Layout.rejects(self, at: Size, subject: Subject) -> Bool {
  @places[at].host is some(host)
    and not @agrees(subject, @subjects(host))
    and not @is_vouched_for(at, subject)
}

// Whether an entry's name has subjects, and all of them are out of place.
pub fn Layout.dissents(self, at: Size) -> Bool {
  not @subjects(at).is_empty() and @subjects(at).all(subject => @rejects(at, subject))
}
