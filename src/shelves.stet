// Finds where a permit's folder would stand. A shelf is a folder of permits, such as a year's.
import ./layout { Layout }
import ./register { PermitId, Position, Subject }
import ./rules

data Slot { serial: Int, shelf: Size }
data Span { lowest: Int, highest: Int }

pub type Shelves {
  pub readonly office: read Layout,
  slots: Map<Text, List<Slot>> = Map(),    // by series, and in order
  spans: Map<(Text, Size), Span> = Map(),  // by series and shelf
}
  claim every _, slots in @slots {
    every slot in slots { is_open_shelf(@office, slot.shelf) }
  }

// Whether this is a shelf that's in nobody's folder, not even an unregistered permit's.
spec fn is_open_shelf(office: Layout, at: Size) -> Bool {
  rules.is_part_of(office, at, none)
    and office.places[at].is_shelf
    and office.unregistered.around(at) is none
}

pub fn Shelves.new(office: Layout) -> Shelves {
  var shelves = Shelves { office }
  for at, place in office.places {
    shelf = office.tree.entries[at].parent
    if place.is_buried or office.unregistered.around(shelf) is not none { continue }
    if place.is_owner and place.host is none and office.subjects(at)[0] is :permit(permit) {
      shelves.add(permit, shelf)
    }
  }

  for _, edit slots in shelves.slots { slots.sort_by(slot => slot.serial) }
  shelves
}

fn Shelves.add(edit self, permit: PermitId, shelf: Size) {
  proved require is_open_shelf(@office, shelf)

  Position { series, serial } = @office.register.position_of(permit) else return
  @slots.get_or_insert(series, []).push(Slot { serial, shelf })
  edit span = @spans.get_or_insert((series, shelf), Span { lowest: serial, highest: serial })
  span = Span { lowest: min(span.lowest, serial), highest: max(span.highest, serial) }
}

// The nearest folder above `at` that has no owner, or whose owner is `within`. A house with no
// permits is passed over too, and so is an unregistered permit.
pub fn Shelves.above(self, at: Size, within: Size? = none) -> Size {
  proved require at != 0
    and if within is some(owner) {
      @office.tree.is_above(owner, at) and @office.places[owner].is_owner
    }

  claim @office.tree.is_above(result, at) and rules.is_part_of(@office, result, within)
  claim if @office.unregistered.around(result) is some(permit) { permit <= (within else 0) }

  var outermost = at
  while @office.places[outermost].host is some(host) and within != host {
    invariant outermost != 0 and (outermost == at or @office.tree.is_above(outermost, at))

    outermost = host
  }

  var shelf = @office.tree.entries[@office.permitless_host(outermost) else outermost].parent
  while @office.unregistered.around(shelf) is some(permit) and permit > (within else 0) {
    invariant @office.tree.is_above(shelf, at) and rules.is_part_of(@office, shelf, within)

    shelf = @office.tree.entries[permit].parent
  }

  shelf
}

// The shelf with the nearest number in the permit's series. A slip of the mouse seldom goes far, so
// `nearby` wins if it has numbers on both sides, or if it ties.
fn Shelves.by_number(self, permit: PermitId, nearby: Size) -> Size? {
  claim if result is some(shelf) and shelf != nearby { is_open_shelf(@office, shelf) }

  Position { series, serial } = try @office.register.position_of(permit)
  if @spans.get((series, nearby)) is some(span) and span.lowest < serial < span.highest {
    return nearby
  }

  slots = try @slots.get(series)
  next = slots.partition_point(slot => slot.serial < serial)
  neighbors = slots[max(next - 1, 0)..min(next + 1, slots.size)]
  neighbors.min_by(slot => ((slot.serial - serial).abs(), slot.shelf != nearby))?.shelf
}

proof fn only_shelves_hold_shelves(office: Layout, outer: Size, shelf: Size) {
  decreases shelf
  claim if office.tree.is_above(outer, shelf)
      and rules.is_part_of(office, shelf, none)
      and office.places[shelf].is_shelf {
    not rules.is_off_the_shelves(office, outer)
  }

  if office.tree.is_above(outer, shelf) {
    only_shelves_hold_shelves(office, outer, office.tree.entries[shelf].parent)
  }
}

// Where the subject's own folder would go, if it came from the stray at `at`.
pub fn Shelves.place_for(self, subject: Subject, at: Size) -> Size {
  proved require rules.is_off_the_shelves(@office, at)
  claim @office.tree.has_folder(result) and rules.is_outside(@office, result, at)
  claim if rules.owner_of(@office, result) is some(owner) { rules.suits(@office, owner, subject) }

  var wider = @office.register.wider(subject)
  while wider is some(outer) {
    invariant if wider is some(next) { @office.register.is_within(subject, next) }

    if @office.folder_of(outer, at) is some(folder) { return @place_in(folder, at) }

    wider = @office.register.wider(outer)
  }

  if subject is :permit(permit) { @place_in_series(permit, at) } else { @above(at) }
}

// Where the stray at `at` goes in an owner's folder, which it may be somewhere in already.
pub fn Shelves.place_in(self, owner: Size, at: Size) -> Size {
  proved require at != 0
    and rules.is_part_of(@office, owner, owner)
    and rules.is_outside(@office, owner, at)
  claim rules.is_part_of(@office, result, owner) and rules.is_outside(@office, result, at)
  claim if rules.leaves_unburied(@office, owner, at) { rules.leaves_unburied(@office, result, at) }

  if @office.tree.holds(owner, at) { @above(at, owner) } else { owner }
}

// Where the permit's folder would stand if it went by its number alone.
pub fn Shelves.place_in_series(self, permit: PermitId, at: Size) -> Size {
  proved require rules.is_off_the_shelves(@office, at)
  claim rules.is_part_of(@office, result, none) and rules.is_outside(@office, result, at)
  claim rules.leaves_unburied(@office, result, at)

  nearby = @above(at)
  shelf = @by_number(permit, nearby) else return nearby
  proof only_shelves_hold_shelves(@office, at, shelf)
  shelf
}

// Whether the owners in the folder at `at` are all at this address or on this street, and the
// folder has none for that address or street itself.
fn Shelves.is_all_within(self, at: Size, outer: Subject) -> Bool {
  @office.places[at..@office.tree.entries[at].end].all(place => {
    not place.clues.subjects.has(outer)
      and (not place.is_owner
        or place.clues.subjects.any(own => @office.register.covers(outer, own)))
  })
}

// How many levels below the folder at `at` its nearest owner is.
fn Shelves.depth_of(self, at: Size) -> Int {
  var level = @office.tree.children(at), depth = 1
  while not level.any(inner => @office.places[inner].is_owner) {
    if level.is_empty() { panic("a collection holds an owner") }
    level = level.flat_map(inner => @office.tree.children(inner))
    depth += 1
  }

  depth
}

// Where a folder of permits would go, such as a year's. That's the address or the street that they
// share, or else the place that puts them as deep as those on the shelf that it's buried in.
pub fn Shelves.place_for_collection(self, subject: Subject, at: Size) -> Size {
  proved require at != 0
  claim @office.tree.has_folder(result) and rules.is_outside(@office, result, at)
  claim if rules.owner_of(@office, result) is some(owner) { rules.suits(@office, owner, subject) }

  var wider = @office.register.wider(subject)
  while wider is some(outer) {
    invariant if wider is some(next) { @office.register.is_within(subject, next) }

    if @is_all_within(at, outer)
        and @office.folder_of(outer, at) is some(folder)
        and not @office.is_in_permit(folder) {
      return folder
    }

    wider = @office.register.wider(outer)
  }

  var shelf = @above(at)
  for _ in 0..@depth_of(at) {
    invariant @office.tree.is_above(shelf, at) and rules.is_part_of(@office, shelf, none)

    shelf = @office.tree.entries[shelf].parent
  }

  shelf
}
