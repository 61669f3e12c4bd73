// Finds houses and permits that were dropped into a house that has no permits, and so isn't in the
// register. Only its name shows that such a folder is a house's, and not a year's or a block's.
import ./addresses
import ./places { Place }
import ./register { PermitId, Register }
import ./tree { Tree }
import ./words { Word }

data Span { low: Int, high: Int }

// Houses are compared by value, so unlike `words.is_year`, this doesn't count a number's digits.
const years = Span { low: words.first_year, high: words.last_year }
const months = Span { low: 1, high: 12 }
const block_size = 100
const max_digits = 5  // A longer number is likelier a date or a parcel than a house.

fn Span.has(self, number: Int) -> Bool { @low <= number <= @high }

fn numbers_in(name: [Word]) -> List<Int> { name.filter_map(word => word.text.to_int()) }

type Office {
  register: read Register,
  tree: read Tree,
  places: [Place],
  // the folders that have a registered address's folder directly in them
  address_shelves: Set<Size>,
}

fn Office.name(self, at: Size) -> List<Word> { words.split(@tree.entries[at].name) }

// The address of a folder that's named for one address, or for one permit.
fn Office.site_of(self, at: Size) -> read addresses.Parts? {
  place = @places[at]
  if not place.is_house and (not place.is_owner or place.is_inferred) { return none }
  match place.clues.subjects {
    [:address(address)] => @register.addresses[address].parts
    [:permit(permit)] => @register.addresses[try @register.permits[permit].address].parts
    else => none
  }
}

fn house_numbers(site: addresses.Parts) -> List<Int> { numbers_in(words.split(site.house)) }

fn Span.covers(self, site: addresses.Parts) -> Bool {
  house_numbers(site).any(number => @has(number))
}

fn Office.is_house_in(self, at: Size, span: Span) -> Bool {
  @places[at].is_house and @site_of(at) is some(site) and span.covers(site)
}

// The house number in a name that's an address, or is only a number and has a host. "Oak Street 2"
// is likelier a second volume, unless the register puts streets first.
fn Office.house_number(self, folder: Size, is_street_first: Bool) -> List<Int>? {
  name = @name(folder)
  start = try name.find_where(word => word.is_number)
  number = name[start..start + addresses.house_size(name[start..])]
  if number[0].text.starts_with("0") or number[0].text.size > max_digits { return none }
  if number.size == name.size and @places[folder].host is not none { return numbers_in(number) }

  parts = try addresses.parse_line(name)
  is_street = parts.short_street is not none or @register.find_street(parts.street) is not none
  if is_street and (is_street_first or not parts.is_street_first) {
    numbers_in(number)
  } else {
    none
  }
}

// What a folder with these numbers would cover, if it were a year's, a month's or a block's.
fn Office.span_of(self, folder: Size, numbers: [Int]) -> Span? {
  is_in_year = numbers_in(@name(@tree.entries[folder].parent)).any(number => years.has(number))
  match numbers {
    [first, ..] if years.has(first) => years
    [first] if is_in_year and months.has(first) => months
    [low, high] => Span { low, high }
    [low] if low % block_size == 0 => Span { low, high: low + block_size - 1 }
    else => none
  }
}

// Whether the folder has three houses in it and none beside it, as a ward's does, or one that's
// named for the office's own address.
fn Office.is_district(self, folder: Size) -> Bool {
  var houses = 0
  for place in @places[folder..@tree.entries[folder].end] {
    if place.is_house { houses += 1 }
    if houses == 3 {
      return not @tree.children(@tree.entries[folder].parent).any(other => @places[other].is_house)
    }
  }

  false
}

// A block is taken for a house by the houses that it doesn't cover.
type Role = house | block(Span) | other

fn Office.role_of(self, folder: Size, is_street_first: Bool) -> Role {
  if not @places[folder].clues.subjects.is_empty() { return :other }
  numbers = @house_number(folder, is_street_first) else return :other
  if @is_district(folder) { return :other }
  span = @span_of(folder, numbers) else return :house

  // If a house with such a number stands beside it, the office doesn't file that way.
  siblings = @tree.children(@tree.entries[folder].parent)
  if siblings.any(other => @is_house_in(other, span)) { return :house }
  if span == years or span == months { :other } else { :block(span) }
}

// Whether the folder may be the permit's own house, which the register spells otherwise or omits.
fn Office.may_house(self, folder: Size, permit: PermitId) -> Bool {
  address = @register.permits[permit].address else return true
  own = house_numbers(@register.addresses[address].parts)
  numbers_in(@name(folder)).any(number => own.has(number))
}

// A house can't be at home in another, but permits and papers are kept in all kinds of numbered
// folders. So one counts against them only if it stands among registered addresses' folders.
fn Office.counts_against(self, folder: Size, at: Size) -> Bool {
  if @places[at].is_house { return true }
  permits = match @places[at].clues.subjects {
    [:permit(permit)] => [permit] + @register.permits[permit].related
    [:address(address)] => @register.addresses[address].permits
    else => panic("it has a site")
  }

  places.is_unfiled(@places, at)
    and @address_shelves.has(@tree.entries[folder].parent)
    and not permits.any(permit => @may_house(folder, permit))
}

// If the entry is an address's or a permit's folder, returns the permitless house that it's in,
// below its host. `roles` remembers each folder's, since thousands may ask about the same one.
fn Office.house_around(self, at: Size, edit roles: Map<(Size, Bool), Role>) -> Size? {
  claim if result is some(house) { is_below_host(@tree, @places, at, house) }

  site = try @site_of(at)
  is_street_first = site.is_street_first
  var above = @tree.entries[at].parent
  while above > (@places[at].host else tree.top) {
    role = roles.get_or_insert_by((above, is_street_first), () => @role_of(above, is_street_first))
    is_house = role is :house or (role is :block(span) and not span.covers(site))
    if is_house and @counts_against(above, at) { return above }
    above = @tree.entries[above].parent
  }

  none
}

pub spec fn is_below_host(tree: Tree, places: [Place], at: Size, folder: Size) -> Bool {
  tree.is_above(folder, at) and folder > (places.get(at)?.host else 0)
}

// Returns the permitless house that each such folder is in.
pub fn find(register: Register, tree: Tree, places: [Place]) -> Map<Size, Size> {
  claim every at, house in result { is_below_host(tree, places, at, house) }

  var address_shelves = Set<Size>()
  for at, place in places {
    if place.is_owner and place.clues.subjects is [:address(_)] {
      _ = address_shelves.add(tree.entries[at].parent)
    }
  }

  office = Office { register, tree, places, address_shelves }
  var found = Map<Size, Size>(), roles = Map<(Size, Bool), Role>()
  for at in 0..places.size {
    if office.house_around(at, edit roles) is some(house) { found[at] = house }
  }

  found
}
