// Tries the rules of NOTES.md on random registers and trees. A name here is built from what it
// means, so these tests know the truth without reading names or finding hosts as the program does.
import random { Rng }
import ./arrangement { Arrangement }
import ./register
import ./samples { Office }
import ./survey

table House | number: Str | street: Str {
  oak_12    | "12"        | "Oak St"
  oak_14    | "14"        | "Oak St"
  elm_7     | "7"         | "Elm Rd"
  elm_9     | "9"         | "Elm Rd"
}

fn House.address(self) -> Text { "{@number} {@street}" }

const permit_count = 7
const number_count = 9  // The last two numbers aren't registered.

// Permit n is BP-n. The first four are at the four houses, and the rest anywhere or nowhere.
data World { houses: List<House?>, marks: List<(Int, Int)> }

fn World.draw(edit rng: Rng) -> World {
  var world = World { houses: [], marks: [] }
  for permit in 0..permit_count {
    world.houses.push(House.all.get(if permit < 4 { permit } else { rng.below(6) }))
    if rng.below(4) == 0 { world.marks.push((permit, rng.below(number_count))) }
  }

  world
}

fn World.relates(self, a: Int, b: Int) -> Bool {
  a == b or @marks.has((a, b)) or @marks.has((b, a))
}

data Move { path: Text, home: Text }

fn World.office(self, paths: [Text]) -> Office {
  var text = "permit,address,related\n"
  for permit, house in @houses {
    related = @marks.filter(mark => mark.0 == permit).map(mark => "BP-{mark.1}").join(";")
    text.add("BP-{permit},{house?.address() else ""},{related}\n")
  }

  Office { known: register.parse(text), names: samples.tree_of(paths) }
}

fn World.survey(self, paths: [Text]) -> List<Move> {
  office = @office(paths)
  rows = office.survey()
  expect office.reasons().size == rows.size
  rows.map(row => Move { path: row.path, home: row.home })
}

data Name { text: Text, permits: List<Int> = [] }

fn World.draw_name(self, edit rng: Rng) -> Name {
  (permit, house) = (rng.below(number_count), House.all[rng.below(4)])
  match rng.below(11) {
    0..=3 => Name { text: "BP-{permit}", permits: [permit] }
    4 => Name { text: "BP-{permit} at {house.address()}", permits: [permit] }
    5 => Name { text: house.address() }
    6 => Name { text: "{house.address()} photos" }
    7 => Name { text: house.street }
    8 => Name { text: house.number }
    9 => Name { text: "16" }
    else => Name { text: "Plans" }
  }
}

// `around` has the permits that the folders above name, with the nearest last.
data Item { path: Text, parent: Text, permits: List<Int>, around: List<Int> }

fn Item.is_folder(self) -> Bool { @path.ends_with("/") }

fn Item.enclosing(self) -> List<Int> { @around + @permits }

fn World.draw_tree(self, edit rng: Rng) -> List<Item> {
  var items: List<Item> = [Item { path: "./", parent: "", permits: [], around: [] }]
  for _ in 0..2 + rng.below(10) {
    folders = items.filter(item => item.is_folder())
    parent = folders[max(rng.below(folders.size), rng.below(folders.size))]
    name = @draw_name(edit rng)
    ending = if rng.below(4) == 0 { ".pdf" } else { "/" }
    path = parent.path.trim_prefix("./") + name.text + ending

    // A third permit would make an unregistered one a shelf, as unregistered.tests shows.
    held = folders.count(other => other.parent == parent.path and not other.permits.is_empty())
    if parent.permits is [outer] and outer >= permit_count and held == 2 { continue }

    items.push(Item {
      path,
      parent: parent.path,
      permits: name.permits,
      around: parent.enclosing(),
    })
  }

  items
}

fn nearest_registered(around: [Int]) -> Int? {
  around.filter(permit => permit < permit_count).last()
}

fn World.is_among_strangers(self, permits: [Int], around: [Int]) -> Bool {
  ([own], some(nearest)) = (permits, around.last()) else return false
  own < permit_count and not @relates(own, nearest_registered(around) else nearest)
}

// An unregistered permit keeps only its relatives' folders.
fn World.is_with_relative(self, item: Item) -> Bool {
  ([own], some(nearest)) = (item.permits[..], item.around.last()) else return false
  host = nearest_registered(item.around) else nearest
  own < permit_count and @relates(own, host) and (item.is_folder() or host < permit_count)
}

// Links that expect some of the items in other folders.
fn draw_broken_links(items: [Item], edit rng: Rng) -> List<Text> {
  var links = List<Text>()
  for item in items[1..] {
    folder = items[rng.below(items.size)]
    name = item.path.trim_prefix(item.parent).trim_suffix("/")
    if folder.is_folder() and rng.below(3) == 0 {
      links.push("Recent/link {links.size} -> /office/{folder.path}{name}")
    }
  }

  links
}

// Rule 6's exception: the item is in an unregistered permit's folder, which is known by its
// contents for a relative's.
fn World.is_in_mistyped_relative(self, item: Item, paths: [Text]) -> Bool {
  office = @office(paths)
  names = office.names
  for at, place in office.layout().places {
    if place.is_inferred
        and item.path.starts_with(names.path(at))
        and item.around.any(outer => names.entries[at].name == "BP-{outer}")
        and place.clues.subjects is [:permit(other)] {
      return nearest_registered(item.around) is none and @relates(item.permits[0], Int(other))
    }
  }

  false
}

fn expect_rules(world: World, items: [Item], links: [Text]) {
  paths = items[1..].map(item => item.path) + links
  moves = world.survey(paths)
  var broken = List<Text>()
  for item in items {
    is_buried = item.is_folder() and world.is_among_strangers(item.permits, item.around)
    if is_buried
        and not moves.any(move => item.path.starts_with(move.path))
        and not world.is_in_mistyped_relative(item, paths) {
      broken.push("{item.path} is missed")
    }

    move = moves.first_where(move => move.path == item.path) else continue
    if world.is_with_relative(item) {
      broken.push("{item.path} is listed, though it's with a relative")
    }

    home = items.first_where(other => other.path == move.home) else panic("a home is in the tree")
    if not home.is_folder() or home.path == item.parent or home.path.starts_with(item.path) {
      broken.push("{item.path} can't be moved to {home.path}")
    }

    if item.is_folder() and world.is_among_strangers(item.permits, home.enclosing()) {
      broken.push("{item.path} would be buried in {home.path}")
    }
  }

  addresses = world.houses.map(house => house?.address() else "")
  expect broken.map(rule => "{rule}: {paths} {addresses} {world.marks}") == []
}

test "buried permits are found, relatives are spared, and no move buries a permit" (seed: u64) {
  set_time_limit(120s)
  var rng = random.new(seed)
  for _ in 0..40 {
    world = World.draw(edit rng)
    items = world.draw_tree(edit rng)
    expect_rules(world, items, [])
    expect_rules(world, items, draw_broken_links(items, edit rng))
  }
}

test "a paper in a subfolder may make an unregistered permit's folder a relative's" {
  world = World { houses: [:oak_12, :oak_14, :elm_7], marks: [(2, 1)] }
  items = [
    Item { path: "./", parent: "", permits: [], around: [] },
    Item { path: "BP-8/", parent: "./", permits: [8], around: [] },
    Item { path: "BP-8/BP-1 at 14 Oak St/", parent: "BP-8/", permits: [1], around: [8] },
    Item { path: "BP-8/12/BP-2.pdf", parent: "BP-8/12/", permits: [2], around: [8] },
  ]

  expect world.survey(items[1..].map(item => item.path)) == []
  expect_rules(world, items, [])
}

// The folders around an item, nearest first. `model` has each item by its first path.
fn Item.folders_around(self, model: Map<Text, Item>) -> List<Item> {
  outer = model.get(@parent) else return []
  [outer] + outer.folders_around(model)
}

// The folder of the stranger that an item is buried in.
fn World.burier(self, item: Item, model: Map<Text, Item>) -> Item? {
  folders = item.folders_around(model)
  around = folders.reversed().flat_map(outer => outer.permits)
  if not item.is_folder() or not @is_among_strangers(item.permits, around) { return none }
  stranger = nearest_registered(around) else around[around.size - 1]
  folders.first_where(outer => outer.permits == [stranger])
}

fn expect_fair_keeps(world: World, items: [Item], edit rng: Rng) {
  sample = world.office(items[1..].map(item => item.path))
  (office, names) = (sample.layout(), sample.names)
  var to_keep = Set<Size>()
  for at in 0..names.entries.size {
    if rng.below(4) > 0 { _ = to_keep.add(at) }
  }

  found = survey.findings(office, to_keep)

  // Keeping only uncovers strays, and doesn't change what's said of the others.
  for first in survey.findings(office) {
    expect found.has(survey.Finding { ..first, is_kept: to_keep.has(first.stray.at) })
  }

  for finding in found {
    expect finding.home.folder != names.entries[finding.stray.at].parent
  }

  model = Map.of(items, item => (item.path, item))
  entries = Map.of_pairs(List.filled_by(names.entries.size, at => (names.path(at), at)))
  for item in items {
    burier = world.burier(item, model)?.path else continue

    // Its contents may make an unregistered permit's folder a relative's, with or without keeps.
    if office.places[entries[burier]].is_inferred and office.is_with_relative(entries[item.path]) {
      continue
    }

    expect found.any(finding => {
      path = names.path(finding.stray.at)
      item.path.starts_with(path) and not (finding.is_kept and burier.starts_with(path))
    })
  }
}

test "keeping a permit, or a folder around it, never hides one that's buried in it" (seed: u64) {
  set_time_limit(120s)
  var rng = random.new(seed)
  for _ in 0..40 {
    world = World.draw(edit rng)
    expect_fair_keeps(world, world.draw_tree(edit rng), edit rng)
  }
}

fn expect_safe_moves(world: World, items: [Item], edit rng: Rng) {
  sample = world.office(items[1..].map(item => item.path))
  (office, names) = (sample.layout(), sample.names)
  var now = Arrangement(office), model = Map.of(items, item => (item.path, item))
  for finding in survey.findings(office) {
    (stray, home) = (finding.stray.at, rng.below(names.entries.size))
    if not names.is_folder(home) or now.holds(stray, home) or now.would_bury(stray, home) {
      continue
    }

    now.note_move(stray, home)
    model[names.path(stray)].parent = names.path(home)
    outside = model[names.path(stray)].folders_around(model)
    for _, item in model {
      burier = world.burier(item, model) else continue
      expect not outside.has(burier)
        or not ([item] + item.folders_around(model)).any(moved => moved.path == names.path(stray))
    }
  }
}

test "whatever homes clerks write, no series of moves buries a permit" (seed: u64) {
  set_time_limit(120s)
  var rng = random.new(seed)
  for _ in 0..40 {
    world = World.draw(edit rng)
    expect_safe_moves(world, world.draw_tree(edit rng), edit rng)
  }
}

fn House.folder(self, is_numbered: Bool) -> Text {
  "{@street}/{if is_numbered { @number } else { @address() }}/"
}

fn expect_house_found(world: World, edit rng: Rng) {
  (house, is_numbered) = (House.all[rng.below(4)], rng.below(2) == 0)
  dragged = house.folder(is_numbered)
  var paths: List<Text> = ["{dragged}deed.pdf"], targets = List<Text>()
  for street in ["Oak St", "Elm Rd"] {
    targets.append(["{street}/16/", "{street}/16/Plans/", "{street}/18 {street}/"])
  }

  for permit, site in world.houses {
    // Some permits have no house, and some are kept outside theirs.
    shelf: Text = match site {
      some(own) => if permit < 4 or rng.below(3) > 0 { own.folder(is_numbered) } else { "Archive/" }
      none => "Oak St/"
    }

    paths.push("{shelf}BP-{permit}/Plans/BP-{permit}.pdf")
    if site == house or shelf == "Archive/" { continue }

    // A house may stay with the relatives of its permits.
    if not world.has_relative_at(permit, house) {
      targets.append(["{shelf}BP-{permit}/", "{shelf}BP-{permit}/Plans/"])
    }

    if permit < 4 and site is some(other) and not world.ties(house, other) { targets.push(shelf) }
  }

  dropped = targets[rng.below(targets.size)] + dragged.trim_prefix("{house.street}/")
  moved =
    paths.map(path => if path.strip_prefix(dragged) is some(rest) { dropped + rest } else { path })
  expect world.survey(moved + targets) == [Move { path: dropped, home: "{house.street}/" }]
}

fn World.has_relative_at(self, permit: Int, house: House) -> Bool {
  for other, site in @houses {
    if site == house and @relates(permit, other) { return true }
  }

  false
}

fn World.ties(self, first: House, second: House) -> Bool {
  for permit, site in @houses {
    if site == first and @has_relative_at(permit, second) { return true }
  }

  false
}

test "with any register, a dragged house is the one report, and goes back to its street" (
  seed: u64,
) {
  set_time_limit(120s)
  var rng = random.new(seed)
  for _ in 0..10 { expect_house_found(World.draw(edit rng), edit rng) }
}
