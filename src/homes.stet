// Suggests where a stray came from, and looks there for a gap that it would fill.
import ./inventory { Inventory, Share }
import ./layout { Layout }
import ./register { PermitId }
import ./rules
import ./shelves { Shelves }
import ./sites { Sites }
import ./strays { Stray }
import ./years { Calendar }

// What the home shows.
pub type Gap =
  | missing_folder     // the stray is a subject's own folder, and there's no other
  | broken_link(Size)  // that link still expects the stray there
  | skipped_number(Int)
  | lacks_usual(Share)
  | empty
  | name_taken
  | no_folder_yet    // the stray belongs in a folder that doesn't exist
  | no_folder_found  // the same, unless that folder is in a part that couldn't be read
  | nothing_missing
  | unreadable

pub type Fit = matching | absent | unknown

pub fn Gap.fit(self) -> Fit {
  match self {
    :missing_folder | :broken_link(_) | :skipped_number(_) | :lacks_usual(_) | :empty => :matching
    :name_taken | :no_folder_yet | :nothing_missing => :absent
    :no_folder_found | :unreadable => :unknown
  }
}

pub data Home {
  folder: Size,
  gap: Gap,
  // How many other folders could be meant, when a name gives an address that has several permits.
  rivals: Int = 0,
}

// A link that expects to find some name in `folder`.
data Trail { link: Size, folder: Size }

pub type Guide {
  pub readonly office: read Layout,
  shelves: Shelves,
  sites: Sites,
  calendar: Calendar,
  pub readonly inventory: Inventory,
  namesakes: Map<(Size, Text), Size>,  // the entries that are called what a stray is, by parent
  trails: Map<Text, List<Trail>>,      // by the missing name
}
  claim identical(@shelves.office, @office) and identical(@inventory.office, @office)
  claim identical(@sites.office, @office) and identical(@calendar.office, @office)
  claim every _, trails in @trails {
    every trail in trails { @office.tree.has_folder(trail.folder) }
  }

pub fn Guide.new(office: Layout, found: [Stray]) -> Guide {
  claim identical(result.office, office)
  claim every stray in found { result.inventory.strays.has(stray.at) }

  names = Set.of(found.map(stray => office.tree.entries[stray.at].name))
  var namesakes = Map<(Size, Text), Size>()
  for at, entry in office.tree.entries {
    if names.has(entry.name) { namesakes[(entry.parent, entry.name)] = at }
  }

  var trails = Map<Text, List<Trail>>()
  for resolved in office.links {
    :missing(folder, name) = resolved.destination else continue
    trails.get_or_insert(name, []).push(Trail { link: resolved.link, folder })
  }

  Guide {
    office,
    shelves: Shelves(office),
    sites: Sites(office),
    calendar: Calendar(office),
    inventory: Inventory(office, found),
    namesakes,
    trails,
  }
}

// The other entry in `folder` that a move would collide with.
fn Guide.namesake(self, stray: Stray, folder: Size) -> Size? {
  other = try @namesakes.get((folder, @office.tree.entries[stray.at].name))
  if other == stray.at { none } else { other }
}

fn Guide.is_empty_folder(self, at: Size) -> Bool {
  entry = @office.tree.entries[at]
  entry.kind is :folder and entry.end == at + 1 and not entry.is_unreadable
}

fn Guide.gap_in(self, stray: Stray, owner: Size, folder: Size) -> Gap {
  if @namesake(stray, folder) is some(other) {
    return if @is_empty_folder(other) { :empty } else { :name_taken }
  }

  if @inventory.is_partly_unread(owner) { return :unreadable }
  if @office.places[stray.at].clues.serial is some(serial)
      and @inventory.skips(owner, stray.at, Int(serial)) {
    return :skipped_number(Int(serial))
  }

  if @inventory.lacks_usual(owner, stray.at) is some(share) { return :lacks_usual(share) }
  if @is_empty_folder(folder) { :empty } else { :nothing_missing }
}

fn Guide.is_mere_subfolder(self, stray: Stray) -> Bool {
  is_year =
    stray.cause is :collection(..) | :other_year(_) and @office.may_be_year_of_permits(stray.at)
  not @office.places[stray.at].is_owner and @office.is_common_subfolder(stray.at) and not is_year
}

// Whether another folder already does the stray's job. Each year may have its own for an address or
// a street, so one on another shelf doesn't, and none stands in for a whole year.
fn Guide.is_replaced(self, stray: Stray, shelf: Size) -> Bool {
  other = @office.folder_of(stray.subject, stray.at) else return false
  if @office.places[stray.at].is_permit_folder() and @would_bury(stray, other) { return false }
  stray.subject is :permit(_)
    or (stray.cause is not :collection(..) and @office.tree.holds(shelf, other))
}

// What can still be said of a gap, if part of the shelves couldn't be read.
table in_doubt(gap: Gap) -> Gap {
  :name_taken    => :name_taken
  :no_folder_yet => :no_folder_found
  else           => :unreadable
}

fn Guide.home_on_shelf(self, stray: Stray, shelf: Size) -> Home {
  gap: Gap = if @namesake(stray, shelf) is not none {
    :name_taken
  } else if @is_replaced(stray, shelf) {
    :nothing_missing
  } else if @office.tree.is_folder(stray.at) and not @is_mere_subfolder(stray) {
    :missing_folder
  } else {
    :no_folder_yet
  }

  Home { folder: shelf, gap: if @inventory.is_partly_unread(none) { in_doubt(gap) } else { gap } }
}

// Whether a move to `folder` would bury the stray, or a permit's folder that came with it.
fn Guide.would_bury(self, stray: Stray, folder: Size) -> Bool {
  proved require @office.tree.has_folder(folder)
  claim result or rules.is_safe_home(@office, stray, folder)

  place = @office.places[stray.at]
  if place.is_permit_folder() { return @office.would_bury(folder, stray.at) }

  for at in stray.at + 1..@office.tree.entries[stray.at].end {
    inner = @office.places[at]
    if not inner.is_permit_folder() or inner.permit_host != place.permit_host { continue }
    came_along = stray.cause is :collection(..)
      or inner.clues.subjects.any(own => @office.register.covers(stray.subject, own))
    if came_along and @office.would_bury(folder, at) { return true }
  }

  false
}

// Whether `other` is the same address's or street's folder on another shelf, such as last year's.
// Where permits stand on the shelves by themselves, no such folder can be missing from one.
fn Guide.is_counterpart(self, stray: Stray, other: Size) -> Bool {
  proved require rules.can_be_homed(@office, stray)

  (place, entries) = (@office.places[stray.at], @office.tree.entries)
  stray.cause is :name(_) | :in_permitless_house(_)
    and stray.subject is not :permit(_)
    and entries[other].name == entries[stray.at].name
    and not (place.permit_host is some(permit) and @office.places[permit].host is none)
    and not @office.tree.holds(@shelves.place_for(stray.subject, stray.at), other)
}

// The folders that the stray may be a part of. A house is no part of a permit.
fn Guide.candidates(self, stray: Stray) -> List<Size> {
  proved require rules.can_be_homed(@office, stray)
  claim every candidate in result {
    rules.is_part_of(@office, candidate, candidate)
      and rules.suits(@office, candidate, stray.subject)
      and rules.is_outside(@office, candidate, stray.at)
      and rules.is_safe_home(@office, stray, candidate)
  }

  var candidates = List<Size>()
  for other in @office.filing_folders(stray.subject, stray.at) {
    if @office.places[stray.at].is_house and @office.places[other].is_permit_folder() { continue }
    if not @would_bury(stray, other) and not @is_counterpart(stray, other) {
      candidates.push(other)
    }
  }

  candidates
}

fn Guide.could_have_held(self, stray: Stray, candidates: [Size], folder: Size) -> Bool {
  if @office.tree.holds(stray.at, folder) { return false }
  owner = @office.owner_at(folder)
  if candidates.any(candidate => owner == candidate) { return true }
  if stray.cause is :contents(_) | :loose and not candidates.is_empty() { return false }
  if owner is some(at) {
    @office.subjects(at).any(subject => @office.register.covers(subject, stray.subject))
  } else {
    @office.tree.is_folder(stray.at)
  }
}

// A link that broke when the stray left shows exactly where it was. But many permits have a
// "Plans", so the place has to suit the stray too.
fn Guide.home_by_link(self, stray: Stray, candidates: [Size]) -> Home? {
  proved require every candidate in candidates { rules.suits(@office, candidate, stray.subject) }
  claim if result is some(home) { rules.is_fit_home(@office, stray, home.folder) }
  claim if result is some(home) { rules.is_safe_home(@office, stray, home.folder) }

  trails = try @trails.get(@office.tree.entries[stray.at].name)
  trail = try trails.first_where(trail => {
    @could_have_held(stray, candidates, trail.folder) and not @would_bury(stray, trail.folder)
  })

  Home { folder: trail.folder, gap: :broken_link(trail.link) }
}

// A house goes back to its street's folder, and not to a permit of its own that's kept elsewhere,
// or to wherever some link misses a "14".
fn Guide.home_on_street(self, stray: Stray, candidates: [Size]) -> Home? {
  claim if result is some(home) {
    stray.subject is :address(_) and rules.is_fit_home(@office, stray, home.folder)
  }

  // If it gives no home, none on the street is owed.
  claim if @office.knows_streets()
      and @office.places[stray.at].is_house
      and stray.subject is :address(_) {
    if result is some(home) {
      rules.goes_to_street(@office, stray, home.folder)
    } else {
      not rules.is_owed_street(@office, stray)
    }
  }

  if not @office.places[stray.at].is_house or stray.subject is not :address(_) { return none }
  street = try @office.folder_of(try @office.register.wider(stray.subject), stray.at)

  // If the street still has a folder of the house's papers, this is only a part of the house.
  if @office.folder_of(stray.subject, stray.at) is some(other)
      and @office.places[other].host == street
      and candidates.has(other) {
    return none
  }

  if @home_by_link(stray, []) is some(home) and @office.owner_at(home.folder) == street {
    return home
  }

  @home_on_shelf(stray, street)
}

// Where to look for a permit's place. Each Size is the folder of its own year.
type Scope = anywhere | within(Size) | outside_other_years(Size)

// The permit's place in its address's folder, or else in its street's. If the scope has neither,
// it's the year that the scope is within, or else the permit's place in its series.
fn Guide.place_of(self, permit: PermitId, at: Size, scope: Scope) -> Size {
  proved require at != 0
    and if scope is :within(year) {
      rules.is_place_for(@office, year, permit, at)
    } else {
      rules.is_off_the_shelves(@office, at)
    }

  claim rules.is_place_for(@office, result, permit, at)

  site = @sites.folder_for(permit, at, folder => match scope {
    :anywhere => true
    :within(year) => @office.tree.holds(year, folder)
    :outside_other_years(year) => not @calendar.changes_year(year, folder)
  })

  if site is some(folder) { return @shelves.place_in(folder, at) }
  if scope is :within(year) { year } else { @shelves.place_in_series(permit, at) }
}

// The rule for a permit's own year. The stray is the permit's folder or is waiting for one, and
// would go to `usual`. If its year overrules that, returns the place to use instead.
fn Guide.place_by_year(self, stray: Stray, permit: PermitId, usual: Size) -> Size? {
  proved require rules.can_be_homed(@office, stray) and rules.is_off_the_shelves(@office, stray.at)
  proved require stray.subject == :permit(permit)
  claim if result is some(folder) {
    rules.is_fit_home(@office, stray, folder) and rules.is_safe_home(@office, stray, folder)
  }

  claim if result is some(folder) and stray.cause is not :other_year(_) {
    rules.is_place_for(@office, folder, permit, stray.at)
  }

  // From under another year, it goes back to its own. An address's or a street's folder there will
  // do as it is, since a document, unlike a permit's folder, may go to a side folder.
  if @calendar.own_year(permit, stray.at) is some(year) {
    is_site = @office.places[usual].is_owner and not @office.is_in_permit(usual)
    if is_site and @office.tree.holds(year, usual) { return none }
    return @place_of(permit, stray.at, :within(year))
  }

  // A folder that's listed for lying in another year comes with a shelf. `years.find` chooses that
  // by a looser rule than `own_year`'s, so it's only the second choice.
  if stray.cause is :other_year(shelf) and not @would_bury(stray, shelf) { return shelf }

  // From under its own year, it isn't drawn to an address's or a street's folder in another.
  year = try @calendar.own_year_around(permit, stray.at)
  if not @calendar.changes_year(year, try @office.owner_at(usual)) { return none }
  may_stay = @calendar.may_hold(year, permit, stray.at)
  @place_of(permit, stray.at, if may_stay { :within(year) } else { :outside_other_years(year) })
}

fn Guide.home_in(self, stray: Stray, owner: Size, rivals: Int) -> Home {
  proved require @inventory.strays.has(stray.at)
    and rules.is_part_of(@office, owner, owner)
    and rules.is_outside(@office, owner, stray.at)
  proved require rules.suits(@office, owner, stray.subject)
    and rules.is_safe_home(@office, stray, owner)
  claim rules.is_fit_home(@office, stray, result.folder)
  claim rules.is_safe_home(@office, stray, result.folder)

  spot = @inventory.spot_for(stray.at, owner)
  folder = if @would_bury(stray, spot) { owner } else { spot }
  Home { folder, gap: @gap_in(stray, owner, folder), rivals }
}

// A permit's folder may be a part of another that it has, but is no part of its address's.
fn Guide.home_of_permit(self, stray: Stray, permit: PermitId, candidates: [Size]) -> Home {
  proved require @inventory.strays.has(stray.at) and stray.subject == :permit(permit)
  proved require rules.can_be_homed(@office, stray) and rules.is_listed_as_permit(@office, stray)
  proved require every candidate in candidates { rules.is_safe_home(@office, stray, candidate) }
  claim rules.is_fit_home(@office, stray, result.folder)
  claim rules.is_safe_home(@office, stray, result.folder)

  if stray.cause is not :other_year(_)
      and @office.folder_of(stray.subject, stray.at) is some(other)
      and candidates.has(other) {
    return @home_in(stray, other, 0)
  }

  usual = @place_of(permit, stray.at, :anywhere)
  @home_on_shelf(stray, @place_by_year(stray, permit, usual) else usual)
}

// The home of a document whose permit has no folder, if the permit's year overrules the usual one.
fn Guide.home_by_year(self, stray: Stray) -> Home? {
  proved require @inventory.strays.has(stray.at) and rules.is_off_the_shelves(@office, stray.at)
  proved require stray.cause is not :other_year(_)
  claim if result is some(home) { rules.is_fit_home(@office, stray, home.folder) }
  claim if result is some(home) { rules.is_safe_home(@office, stray, home.folder) }

  :permit(permit) = stray.subject else return none
  if @office.tree.is_folder(stray.at) or @office.folder_of(stray.subject, stray.at) is not none {
    return none
  }

  place = try @place_by_year(stray, permit, @shelves.place_for(stray.subject, stray.at))

  // An address's folder keeps the papers of a permit that has none.
  if @office.places[place].is_owner and @office.subjects(place) is not [:street(_)] {
    @home_in(stray, place, 0)
  } else {
    @home_on_shelf(stray, place)
  }
}

// The first of these that applies gives the home:
// 1. A house's street. It comes before links, since any street's link may miss a "14".
// 2. A broken link, which shows where the stray was, while the rest only guess.
// 3. A shelf, for a permit's folder and then for a folder of permits. Either would otherwise be
//    filed like a paper. A permit's folder is first since its own rule covers the wrong year too.
// 4. A waiting document's year, since the next step could take it to its address in another year.
// 5. A folder that has its subject's papers, or else the place where one would go.
pub fn Guide.home_of(self, stray: Stray) -> Home {
  proved require @inventory.strays.has(stray.at) and rules.can_be_homed(@office, stray)
  claim rules.is_fit_home(@office, stray, result.folder)
  claim rules.is_safe_home(@office, stray, result.folder)
  claim if @office.knows_streets()
      and @office.places[stray.at].is_house
      and stray.subject is :address(_) {
    rules.goes_to_street(@office, stray, result.folder)
  }

  candidates = @candidates(stray)
  if @home_on_street(stray, candidates) is some(home) { return home }
  if @home_by_link(stray, candidates) is some(home) { return home }

  if stray.subject is :permit(permit) and @office.places[stray.at].is_permit_folder() {
    return @home_of_permit(stray, permit, candidates)
  }

  if stray.cause is :other_year(shelf) { return @home_on_shelf(stray, shelf) }
  if stray.cause is :collection(..) {
    return @home_on_shelf(stray, @shelves.place_for_collection(stray.subject, stray.at))
  }

  if @home_by_year(stray) is some(home) { return home }
  if candidates.is_empty() {
    return @home_on_shelf(stray, @shelves.place_for(stray.subject, stray.at))
  }

  homes = candidates.map(owner => @home_in(stray, owner, candidates.size - 1))

  // Of an address's permits, the register's last is likeliest to be in use.
  homes.last_where(home => home.gap.fit() is :matching) else homes[homes.size - 1]
}
