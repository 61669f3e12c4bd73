// Works out which folders belong to a permit, an address or a street, and whose each entry is in.
import ./clues { Clues, Finder }
import ./houses
import ./leanings { Leaning }
import ./register { Position, Register, Subject }
import ./shapes { Shapes }
import ./tree { Tree }
import ./words

// A folder with this many permits' folders directly in it is a shelf, whatever it's called.
pub const shelf_size = 3

const inbox_names: List<Text> = ["inbox", "incoming", "scans"]

// What's known about one entry of the tree.
pub data Place {
  clues: Clues,
  leaning: Leaning?,
  // Whether this is the folder of its subjects, so that what's inside should be about them.
  is_owner: Bool = false,
  is_inferred: Bool = false,  // whether its subject comes from what it holds, and not from its name
  // Whether it's an address's, and most of the permits' folders in it say so
  is_house: Bool = false,
  // Whether its name is only a house number, and the permits' folders in it give its street.
  is_numbered_house: Bool = false,
  host: Size? = none,         // the nearest owner above it
  permit_host: Size? = none,  // the nearest owner above it that has a permit
  is_shelf: Bool = false,     // whether it has owners below it, and is no permit's or address's
  is_buried: Bool = false,    // whether it, or a folder above it, is out of place
}

pub fn Place.is_permit_folder(self) -> Bool {
  @is_owner and @clues.subjects.any(subject => subject is :permit(_))
}

pub spec fn Place.is_registered(self, register: Register) -> Bool {
  (every subject in @clues.subjects { register.knows(subject) })
    and if @leaning is some(leaning) { register.knows(leaning.subject) }
}

// The places, while they're being worked out.
type Draft { register: read Register, tree: read Tree, shapes: Shapes, places: List<Place> }

// Whether the entry's `host` is the nearest owner above it.
pub spec fn has_true_host(tree: Tree, places: [Place], at: Int) -> Bool {
  require 0 <= at < places.size

  (if places[at].host is some(host) { tree.is_above(host, at) and places[host].is_owner })
    and every outer in 0..at {
      if tree.is_above(outer, at) and places[outer].is_owner {
        places[at].host is some(host) and outer <= host
      }
    }
}

// Whether its `permit_host` is the nearest permit's folder above it.
pub spec fn has_true_permit_host(tree: Tree, places: [Place], at: Int) -> Bool {
  require 0 <= at < places.size

  (if places[at].permit_host is some(host) {
    tree.is_above(host, at) and places[host].is_permit_folder()
  })
    and every outer in 0..at {
      if tree.is_above(outer, at) and places[outer].is_permit_folder() {
        places[at].permit_host is some(host) and outer <= host
      }
    }
}

// Whether a folder with a subject is an owner, unless its host is within that subject.
pub spec fn is_owner_if_named(register: Register, tree: Tree, places: [Place], at: Int) -> Bool {
  require 0 <= at < places.size

  places[at].is_owner
    or tree.entries.get(at)?.kind is not some(:folder)
    or every own in places[at].clues.subjects {
      places[at].host is some(host)
        and host < at
        and any outer in places[host].clues.subjects { register.is_within(outer, own) }
    }
}

// Whether an owner or a shelf that has no host stands on a shelf.
pub spec fn is_shelved(tree: Tree, places: [Place], at: Int) -> Bool {
  require 0 <= at < places.size and places.size == tree.entries.size

  if places[at].host is none and (places[at].is_owner or places[at].is_shelf) {
    places[tree.entries[at].parent].is_shelf
  }
}

// Returns a place for each entry of the tree.
pub fn find(register: Register, tree: Tree) -> List<Place> {
  claim result.size == tree.entries.size and not result[0].is_owner
  claim every at in 0..result.size { has_true_host(tree, result, at) }
  claim every at in 0..result.size { has_true_permit_host(tree, result, at) }
  claim every at in 1..result.size { is_owner_if_named(register, tree, result, at) }
  claim every at in 1..result.size { is_shelved(tree, result, at) }
  claim every place in result { place.is_registered(register) }
  claim every at, place in result {
    if place.is_owner { tree.has_folder(at) and not place.clues.subjects.is_empty() }
  }

  var draft = Draft {
    register,
    tree,
    shapes: Shapes(register),
    places: read_places(register, tree),
  }

  draft.find_owners()
  draft.find_shelves()
  draft.places
}

// What each entry's name and contents say, before any has an owner.
fn read_places(register: Register, tree: Tree) -> List<Place> {
  claim result.size == tree.entries.size
  claim every place in result { place.is_registered(register) }
  claim every place in result {
    not place.is_owner and place.host is none and place.permit_host is none
  }

  var names = read_names(register, tree)
  found_houses = houses.find(register, tree, names)
  var numbered = Set<Size>()
  for at, address in found_houses {
    invariant every name in names {
      every subject in name.subjects { register.knows(subject) }
    }

    if names[at].subjects is [:address(_)] { continue }
    names[at] = Clues { subjects: [:address(address)] }
    _ = numbered.add(at)
  }

  gathered = leanings.gather(register, tree, names)

  var places = List<Place>()
  for at, clues in take names {
    places.push(Place {
      clues,
      leaning: gathered[at],
      is_house: found_houses.has(at),
      is_numbered_house: numbered.has(at),
    })
  }

  places
}

// The top's name is ignored, since an office may well name it after its own address.
fn read_names(register: Register, tree: Tree) -> List<Clues> {
  claim result.size == tree.entries.size
  claim every name in result {
    every subject in name.subjects { register.knows(subject) }
  }

  finder = Finder(register)
  var names: List<Clues> = [Clues {}]
  for entry in tree.entries[1..] {
    clues = match entry.kind {
      :file => finder.read_file(entry.name)
      :folder | :link => finder.read_folder(entry.name, names[entry.parent].subjects.first())
    }

    names.push(clues)
  }

  names
}

fn Draft.find_owners(edit self) {
  proved require every place in @places { place.is_registered(@register) }
  proved require @places.size == @tree.entries.size
  proved require every place in @places {
    not place.is_owner and place.host is none and place.permit_host is none
  }

  claim @places.size == @tree.entries.size and not @places[0].is_owner
  claim every place in @places { place.is_registered(@register) }
  claim every at in 0..@places.size { has_true_host(@tree, @places, at) }
  claim every at in 0..@places.size { has_true_permit_host(@tree, @places, at) }
  claim every at in 1..@places.size { is_owner_if_named(@register, @tree, @places, at) }
  claim every at, place in @places {
    if place.is_owner { @tree.has_folder(at) and not place.clues.subjects.is_empty() }
  }

  named = @subjects_with_folders()
  for at in 1..@places.size {
    invariant every done in 0..at { has_true_host(@tree, @places, done) }
    invariant every done in 0..at { has_true_permit_host(@tree, @places, done) }
    invariant every done in 1..at { is_owner_if_named(@register, @tree, @places, done) }

    parent = @tree.entries[at].parent
    @places[at].host = if @places[parent].is_owner { parent } else { @places[parent].host }
    @places[at].permit_host = if @places[parent].is_permit_folder() {
      parent
    } else {
      @places[parent].permit_host
    }

    @settle_subjects(at, named)
    @places[at].is_owner = @tree.is_folder(at) and @adds_to_host(at)
  }
}

// Drops what a name only seems to say, and adds what a folder's contents say.
fn Draft.settle_subjects(edit self, at: Size, named: Set<Subject>) {
  claim @places == (old @places).with_item_at(at, @places[at])
  claim @places[at].host == (old @places)[at].host
  claim @places[at].permit_host == (old @places)[at].permit_host
  claim if (old @places)[at].is_registered(@register) { @places[at].is_registered(@register) }

  if @only_mentions_street(at) or @is_range(at) { @places[at].clues.subjects.clear() }
  if @places[at].is_numbered_house and not @is_beneath_street(at) {
    @places[at].clues.subjects.clear()
    @places[at].is_house = false
    @places[at].is_numbered_house = false
  }

  if @inferred_subject(at, named) is some(subject) {
    @places[at].clues.subjects.push(subject)
    @places[at].is_inferred = true
  }
}

fn Draft.subjects_with_folders(self) -> Set<Subject> {
  var named = Set<Subject>()
  for at, place in @places {
    if @tree.is_folder(at) { named.extend(place.clues.subjects) }
  }

  named
}

// "Smith garage" is a permit's folder if its contents say so, and no folder is named for that
// permit.
fn Draft.inferred_subject(self, at: Size, named: Set<Subject>) -> Subject? {
  claim if result is some(found) { @places[at].leaning?.subject == found }

  leaning = try @places[at].leaning
  if not @subjects(at).is_empty() or not @is_unfiled(at) or leaning.witnesses < 2 { return none }
  subject = leaning.subject
  has_folder = named.has(subject) or @register.stand_ins(subject).any(other => named.has(other))
  if has_folder or is_year_or_inbox(@tree.entries[at].name) { return none }

  strangers = @tree.children(at).count(child => @is_strangers_folder(child, subject, named))
  if strangers < shelf_size { subject } else { none }
}

fn is_year_or_inbox(name: Str) -> Bool {
  parts = words.split(name)
  (parts is [only] and words.is_year(only)) or inbox_names.has(words.key_of(parts))
}

// Whether the entry is the folder of a permit, registered or not, that's unrelated to `subject`.
fn Draft.is_strangers_folder(self, at: Size, subject: Subject, named: Set<Subject>) -> Bool {
  if not @tree.is_folder(at) { return false }

  permits = @subjects(at).filter(own => own is :permit(_))
  if not permits.is_empty() {
    return not permits.any(own => @register.speaks_for(own, subject))
  }

  name = words.split(@tree.entries[at].name)
  if @shapes.first_number(name) is some(number) {
    return not @register.marks_unregistered(subject, words.key_of(number))
  }

  @inferred_subject(at, named) is some(:permit(own))
    and not @register.speaks_for(:permit(own), subject)
}

// "Elm Road" in a permit's folder may be photos from around the corner. It's the street's own
// folder only if it holds a folder for something on that street.
fn Draft.only_mentions_street(self, at: Size) -> Bool {
  [:street(street)] = @subjects(at) else return false
  not @is_unfiled(at) and not @tree.children(at).any(child => {
    @tree.is_folder(child) and @subjects(child).any(own => @register.covers(:street(street), own))
  })
}

// Whether a folder above the entry is a street's own, and doesn't only mention it.
fn Draft.is_beneath_street(self, at: Size) -> Bool {
  var above = at
  while above != tree.top {
    above = @tree.entries[above].parent
    if @subjects(above) is [:street(_)] { return true }
  }

  false
}

// The places in their series of the permits in an entry's name.
fn Draft.positions(self, at: Size) -> List<Position> {
  @subjects(at).filter_map(subject => {
    :permit(permit) = subject else return none
    @register.position_of(permit)
  })
}

// "BP-100 to 199" is a shelf, and not BP-100's folder, if it holds a permit's folder in that range.
// "BP-100 - 199" reads just as "BP-100 (2021)" does, so it has to hold three, which is more than a
// permit's own subfolder and one that was dropped beside it.
fn Draft.is_range(self, at: Size) -> Bool {
  if not @tree.is_folder(at) or not @is_unfiled(at) { return false }
  [:permit(permit), ..] = @subjects(at) else return false
  number = words.split(@register.permits[permit].number).map(word => word.text)
  others = words.split(@tree.entries[at].name)
    .filter(word => not word.is_number and not number.has(word.text) and word.text != "permits")
  if others.any(word => not shapes.range_words.has(word.text)) { return false }

  named = @positions(at)
  var bounds = named.map(position => position.serial)
  if @places[at].clues.serial is some(other) { bounds.push(Int(other)) }
  [low, high] = bounds.sorted() else return false

  held = @tree.children(at)
    .filter(child => @tree.is_folder(child))
    .flat_map(child => @positions(child))
    .filter(own => low <= own.serial <= high and named.any(bound => bound.series == own.series))
  Set.of(held).size >= if others.is_empty() { 3 } else { 1 }
}

// "BP-1 plans" or "12 Oak St photos" in BP-1's folder is only a part of that folder.
fn Draft.adds_to_host(self, at: Size) -> Bool {
  @subjects(at).any(own => not @host_subjects(at).any(outer => @register.covers(own, outer)))
}

fn Draft.find_shelves(edit self) {
  proved require @places.size == @tree.entries.size
  claim @places.size == old @places.size
  claim every at, place in @places {
    place == Place { ..(old @places)[at], is_shelf: place.is_shelf }
  }

  claim every at in 1..@places.size { is_shelved(@tree, @places, at) }

  for at in reverse 1..@places.size {
    if @is_unfiled(at) and (@places[at].is_owner or @places[at].is_shelf) {
      @places[@tree.entries[at].parent].is_shelf = true
    }
  }
}

fn Draft.subjects(self, at: Size) -> [Subject] { @places[at].clues.subjects }

fn Draft.host_subjects(self, at: Size) -> [Subject] { host_subjects(@places, at) }

fn Draft.is_unfiled(self, at: Size) -> Bool { is_unfiled(@places, at) }

pub fn host_subjects(places: [Place], at: Size) -> [Subject] {
  if places[at].host is some(host) { places[host].clues.subjects } else { [] }
}

// Whether the entry is in no permit's folder, and no address's.
pub fn is_unfiled(places: [Place], at: Size) -> Bool {
  host_subjects(places, at).all(subject => subject is :street(_))
}
