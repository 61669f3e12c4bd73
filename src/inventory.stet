// What each permit's folder has, and what such folders usually have. Strays aren't counted.
import ./layout { Layout }
import ./rules
import ./strays { Stray }

// What two entries have in common if they play the same part for different permits.
data Role { kind: Text, is_folder: Bool }

// How widely a role is filled.
data Custom {
  owners: Int = 0,
  parents: Map<Text, Int> = Map(),  // the kinds of subfolder that it's kept in, or "" for none
}

// How many permits' folders have something, of those that have anything at all.
pub data Share { having: Int, total: Int }

pub type Inventory {
  pub readonly office: read Layout,
  pub readonly strays: Set<Size>,
  examples: Map<(Size, Role), Size> = Map(),  // by owner
  serials: Set<(Size, Role, Int)> = Set(),
  customs: Map<Role, Custom> = Map(),
  stocked_owners: Set<Size> = Set(),
  // The owners that have a part that couldn't be read. None stands for the shelves.
  partly_unread: Set<Size?> = Set(),
}
  claim every (owner, role), example in @examples {
    @office.places.get(example) is some(place)
      and place.host == owner
      and not place.is_owner
      and role.is_folder == @office.tree.has_folder(example)
      and every stray in @strays { rules.is_outside(@office, example, stray) }
  }

pub fn Inventory.new(office: Layout, found: [Stray]) -> Inventory {
  claim identical(result.office, office) and every stray in found { result.strays.has(stray.at) }

  var inventory = Inventory { office, strays: Set.of(found.map(stray => stray.at)) }, at: Size = 0
  while at < office.places.size {
    invariant every stray in inventory.strays { not office.tree.is_above(stray, at) }

    if inventory.strays.has(at) {
      at = office.tree.entries[at].end
    } else {
      inventory.add(at)
      at += 1
    }
  }

  inventory
}

fn Inventory.role_of(self, at: Size) -> Role {
  Role { kind: @office.places[at].clues.kind, is_folder: @office.tree.is_folder(at) }
}

// The kind of the subfolder that an entry is in, or "" if it's directly in an owner.
fn Inventory.parent_kind(self, at: Size) -> Text {
  parent = @office.places[@office.tree.entries[at].parent]
  if parent.is_owner { "" } else { parent.clues.kind }
}

// The permit's or address's folder that an entry is, or is in. A street's is only a shelf.
fn Inventory.filing_folder_at(self, at: Size) -> Size? {
  owner = try @office.owner_at(at)
  if @office.subjects(owner)[0] is :street(_) { none } else { owner }
}

fn Inventory.add(edit self, at: Size) {
  proved require every stray in @strays { rules.is_outside(@office, at, stray) }

  if @office.tree.entries[at].is_unreadable { _ = @partly_unread.add(@filing_folder_at(at)) }
  place = @office.places[at]
  if place.is_owner { return }
  owner = @filing_folder_at(at) else return

  role = @role_of(at)
  _ = @stocked_owners.add(owner)
  if place.clues.serial is some(serial) { _ = @serials.add((owner, role, Int(serial))) }
  if @examples.has((owner, role)) { return }

  @examples[(owner, role)] = at
  parent_kind = @parent_kind(at)
  edit custom = @customs.get_or_insert(role, Custom {})
  custom.owners += 1
  custom.parents.increment(parent_kind)
}

fn Inventory.subfolder(self, owner: Size, kind: Str) -> Size? {
  if kind.is_empty() { none } else { @examples.get((owner, Role { kind, is_folder: true })) }
}

// Where in `owner` the entry at `at` would be kept: with others like it, or where other permits
// keep theirs, or in a subfolder like the one that it's in now.
pub fn Inventory.spot_for(self, at: Size, owner: Size) -> Size {
  proved require @strays.has(at)
    and rules.is_part_of(@office, owner, owner)
    and rules.is_outside(@office, owner, at)
  claim rules.is_part_of(@office, result, owner) and rules.is_outside(@office, result, at)

  role = @role_of(at)
  if @examples.get((owner, role)) is some(example) { return @office.tree.entries[example].parent }
  if @customs.get(role)?.parents.entry_list().max_by(entry => entry.value) is some(usual) {
    return @subfolder(owner, usual.key) else owner
  }

  if role.is_folder { owner } else { @subfolder(owner, @parent_kind(at)) else owner }
}

// Whether `owner` has the numbers on both sides of this entry's, but not that one.
pub fn Inventory.skips(self, owner: Size, at: Size, serial: Int) -> Bool {
  role = @role_of(at)
  not @serials.has((owner, role, serial))
    and @serials.has((owner, role, serial + 1))
    and (serial == 1 or @serials.has((owner, role, serial - 1)))
}

// If `owner` has nothing like the entry at `at`, but at least half of the others do, says how many.
pub fn Inventory.lacks_usual(self, owner: Size, at: Size) -> Share? {
  role = @role_of(at)
  if @examples.has((owner, role)) { return none }
  having = (try @customs.get(role)).owners
  total = @stocked_owners.size - if @stocked_owners.has(owner) { 1 } else { 0 }
  if having * 2 >= total { Share { having, total } } else { none }
}

pub fn Inventory.is_partly_unread(self, owner: Size?) -> Bool { @partly_unread.has(owner) }
