// Finds permits' folders, and whole years, that were dropped into another year's folder, and the
// year that a stray permit came from.
import ./layout { Layout }
import ./register { PermitId, Subject }
import ./rules
import ./words

// Only the last two digits of a year are compared, since a permit number may have no more.
type Year = Int where 0 <= it < 100

pub data Misplaced { subject: Subject, home: Size }

// A folder that's plainly of one year, with a permit that shows it.
data Dated { at: Size, year: Year, permit: PermitId }

fn year_of_word(word: words.Word) -> Year? {
  if words.is_year(word) { (try word.text.to_int()) % 100 } else { none }
}

// BP-2021-0042 and BP-21-0042 have a year, and BP-2021 doesn't.
fn year_of_permit(office: Layout, permit: PermitId) -> Year? {
  numbers = words.split(office.register.permits[permit].number).filter(word => word.is_number)
  [first, _, ..] = numbers else return none
  if first.text.size == 2 { Year.of(try first.text.to_int()) } else { year_of_word(first) }
}

// Which year a folder is. That has to be the only number in its name, so "2021-03" is none, though
// `Layout.has_year_in_name` accepts it.
fn sole_year_in_name(office: Layout, at: Size) -> Year? {
  claim if result is not none {
    office.tree.has_folder(at) and not office.places[at].is_owner
  }

  if not office.tree.is_folder(at) or not office.subjects(at).is_empty() { return none }
  [number] =
    words.split(office.tree.entries[at].name).filter(word => word.is_number) else return none
  year_of_word(number)
}

fn dated_permit(office: Layout, at: Size) -> Dated? {
  claim if result is some(dated) {
    dated.at == at and office.register.knows(:permit(dated.permit))
  }

  [:permit(permit)] = office.subjects(at) else return none
  if not office.places[at].is_owner { return none }
  Dated { at, year: try year_of_permit(office, permit), permit }
}

fn dated_shelf(office: Layout, at: Size) -> Dated? {
  claim if result is some(found) {
    found.at == at and office.register.knows(:permit(found.permit))
  }

  year = try sole_year_in_name(office, at)
  held = office.tree.children(at).filter_map(child => dated_permit(office, child))
  Dated { ..try held.first_where(dated => dated.year == year), at }
}

// Some offices file by the year of closing, so that many numbers differ from their folder's year.
fn files_by_number(natives: Int, others: Int) -> Bool {
  natives >= 2 and (others == 1 or natives >= 5 * others)
}

// Whether the entry at `at` would have the same host in `home`.
spec fn has_same_host(office: Layout, at: Size, home: Size) -> Bool {
  office.places.get(at) is some(place)
    and rules.is_part_of(office, home, place.host)
    and rules.is_outside(office, home, at)
}

pub spec fn Misplaced.is_sound(self, office: Layout, at: Size) -> Bool {
  office.register.knows(@subject) and has_same_host(office, at, @home)
}

// Where something that's on the shelf of another year should be, unless it has a reason to stay.
fn home_of(office: Layout, dated: Dated, shelf: Size, year: Year) -> Size? {
  proved require shelf < dated.at and office.tree.entries.get(dated.at)?.parent == shelf
  proved require not office.places[shelf].is_owner
  claim if result is some(home) { has_same_host(office, dated.at, home) }

  if office.is_vouched_for(dated.at, :permit(dated.permit)) { return none }
  above = office.tree.entries[shelf].parent
  if not office.places[dated.at].is_owner { return above }

  relatives = office.register.permits[dated.permit].related
  if relatives.any(relative => year_of_permit(office, relative) == year) { return none }
  office.tree.children(above)
    .first_where(sibling => sole_year_in_name(office, sibling) == dated.year)
}

fn misplaced_on(office: Layout, shelf: Size, year: Year) -> List<(Size, Misplaced)> {
  proved require office.places.get(shelf)?.is_owner == false
  claim every (at, misplaced) in result { misplaced.is_sound(office, at) }

  held = office.tree.children(shelf)
    .filter_map(child => dated_permit(office, child) else dated_shelf(office, child))
  others = held.filter(dated => dated.year != year)
  if others.is_empty() or not files_by_number(held.size - others.size, others.size) { return [] }

  others.filter_map(dated => {
    (
      dated.at,
      Misplaced { subject: :permit(dated.permit), home: try home_of(office, dated, shelf, year) },
    )
  })
}

// Returns what's misplaced, by entry.
pub fn find(office: Layout) -> Map<Size, Misplaced> {
  claim every at, misplaced in result { misplaced.is_sound(office, at) }

  var found = Map<Size, Misplaced>()
  for shelf, place in office.places {
    if place.is_shelf and sole_year_in_name(office, shelf) is some(year) {
      for (at, misplaced) in misplaced_on(office, shelf, year) { found[at] = misplaced }
    }
  }

  found
}

// The permits' folders anywhere under a year's folder, and how many have that year in their
// numbers.
data Tally { year: Year, permits: Int = 0, natives: Int = 0 }

// The years' folders, but for those in a permit's, which are only its subfolders.
pub type Calendar {
  pub readonly office: read Layout,
  tallies: Map<Size, Tally> = Map(),
  folders: Map<(Size, Year), List<Size>> = Map(),  // by parent
}
  claim not @tallies.has(0)
  claim every (parent, _), folders in @folders {
    every folder in folders { is_year_in(@office, folder, parent) }
  }

spec fn is_year_in(office: Layout, folder: Size, parent: Size) -> Bool {
  office.tree.has_folder(folder)
    and office.tree.entries[folder].parent == parent
    and not office.places[folder].is_owner
    and office.places[folder].permit_host is none
    and office.unregistered.around(folder) is none
}

fn Tally.add(edit self, office: Layout, at: Size, count: Int) {
  @permits += count
  if office.subjects(at).any(own => own is :permit(id) and year_of_permit(office, id) == @year) {
    @natives += count
  }
}

pub fn Calendar.new(office: Layout) -> Calendar {
  claim identical(result.office, office)

  var calendar = Calendar { office }
  for folder in 1..office.places.size {
    if office.is_in_permit(folder) { continue }
    year = sole_year_in_name(office, folder) else continue
    var tally = Tally { year }
    for at in folder + 1..office.tree.entries[folder].end {
      if office.places[at].is_permit_folder() { tally.add(office, at, 1) }
    }

    calendar.tallies[folder] = tally
    calendar.folders.get_or_insert((office.tree.entries[folder].parent, year), []).push(folder)
  }

  calendar
}

// That year's folder beside `other`. "Budget 2021" is none, unless it holds permits.
fn Calendar.beside(self, other: Size, year: Year) -> Size? {
  claim if result is some(folder) {
    is_year_in(@office, folder, @office.tree.entries[other].parent)
  }

  folders = try @folders.get((@office.tree.entries[other].parent, year))
  kind = @office.places[other].clues.kind
  folders.first_where(folder => @office.places[folder].clues.kind == kind)
    else folders.first_where(folder => @tallies[folder].permits > 0)
}

// Whether the permit's folder may stand in that year's, if it's the stray at `at` or is made for
// it. Where each street or house has its own years, this may be another's.
pub fn Calendar.may_hold(self, year: Size, permit: PermitId, at: Size) -> Bool {
  claim if result { rules.is_place_for(@office, year, permit, at) }

  if not @office.tree.is_folder(year) or @office.is_in_permit(year) { return false }
  if @office.tree.holds(@office.permitless_host(at) else at, year) { return false }

  owner = @office.owner_at(year) else return true
  @office.subjects(owner).any(site => @office.register.covers(site, :permit(permit)))
}

// The folder of the permit's own year, if its folder or document at `at` lies under another year
// beside that, where the other permits plainly go by their numbers.
pub fn Calendar.own_year(self, permit: PermitId, at: Size) -> Size? {
  claim if result is some(folder) { rules.is_place_for(@office, folder, permit, at) }

  year = try year_of_permit(@office, permit)
  for above in @years_around(at) {
    var others = @tallies[above]
    if others.year == year { return none }
    if @office.places[at].is_permit_folder() { others.add(@office, at, -1) }
    if others.natives < 2 or others.natives * 10 < others.permits * 9 { continue }
    if @beside(above, year) is some(folder) and @may_hold(folder, permit, at) { return folder }
  }

  none
}

// The years' folders that the entry lies under, nearest first.
fn Calendar.years_around(self, at: Size) -> List<Size> {
  var found = List<Size>(), above = at
  while above != 0 {
    above = @office.tree.entries[above].parent
    if @tallies.has(above) { found.push(above) }
  }

  found
}

// The folder of the permit's own year, if the entry already lies under it. It's the outermost,
// since a month's name may have the year too.
pub fn Calendar.own_year_around(self, permit: PermitId, at: Size) -> Size? {
  year = try year_of_permit(@office, permit)
  @years_around(at).last_where(folder => @tallies[folder].year == year)
}

// Whether a move from under the year's folder `own` to `site` would be into another year.
pub fn Calendar.changes_year(self, own: Size, site: Size) -> Bool {
  other = @years_around(site).first() else return false
  @tallies[other].year != @tallies[own].year and not @office.tree.holds(other, own)
}
