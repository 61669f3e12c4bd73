// Finds houses that were dropped into a house that has no permits, and so isn't in the register.
// Only its name shows that such a folder is a house's, and not a year's or a block's.
import ./addresses
import ./places { Place }
import ./register { Register }
import ./tree { Tree }
import ./words { Word }

data Span { low: Int, high: Int }

const years = Span { low: 1900, high: 2099 }
const months = Span { low: 1, high: 12 }
const block_size = 100
const max_digits = 5  // A longer number is likelier a date or a parcel than a house.

fn Span.has(self, number: Int) -> Bool { @low <= number <= @high }

fn numbers_in(name: [Word]) -> List<Int> { name.filter_map(word => word.text.to_int()) }

type Office { register: read Register, tree: read Tree, places: [Place] }

fn Office.name(self, at: Size) -> List<Word> { words.split(@tree.entries[at].name) }

// The address of a registered house's folder.
fn Office.house_at(self, at: Size) -> read addresses.Parts? {
  [:address(address)] = @places[at].clues.subjects else return none
  if @places[at].is_house { @register.addresses[address].parts } else { none }
}

fn Office.is_house_in(self, at: Size, span: Span) -> Bool {
  parts = @house_at(at) else return false
  numbers_in(words.split(parts.house)).any(number => span.has(number))
}

// The house number in a name that's an address, or is only a number and has a host. "Oak Street 2"
// is likelier a second volume, unless the register puts streets first.
fn Office.house_number(self, folder: Size, is_street_first: Bool) -> List<Int>? {
  name = @name(folder)
  start = try name.find_where(word => word.is_number)
  number = name[start..start + addresses.house_size(name[start..])]
  if number[0].text.starts_with("0") or number[0].text.size > max_digits { return none }
  if number.size == name.size and @places[folder].host is not none { return numbers_in(number) }

  parts = try addresses.parse_line(name)
  is_street = parts.short_street is not none or @register.find_street(parts.street) is not none
  if is_street and (is_street_first or not parts.is_street_first) {
    numbers_in(number)
  } else {
    none
  }
}

// What a folder with these numbers would cover, if it were a year's, a month's or a block's.
fn Office.span_of(self, folder: Size, numbers: [Int]) -> Span? {
  is_in_year = numbers_in(@name(@tree.entries[folder].parent)).any(number => years.has(number))
  match numbers {
    [first, ..] if years.has(first) => years
    [first] if is_in_year and months.has(first) => months
    [low, high] => Span { low, high }
    [low] if low % block_size == 0 => Span { low, high: low + block_size - 1 }
    else => none
  }
}

// Whether the folder has three houses in it and none beside it, as a ward's does, or one that's
// named for the office's own address.
fn Office.is_district(self, folder: Size) -> Bool {
  var houses = 0
  for place in @places[folder..@tree.entries[folder].end] {
    if place.is_house { houses += 1 }
    if houses == 3 {
      return not @tree.children(@tree.entries[folder].parent).any(other => @places[other].is_house)
    }
  }

  false
}

// A block is taken for a house by the houses that it doesn't cover.
type Role = house | block(Span) | other

fn Office.role_of(self, folder: Size, is_street_first: Bool) -> Role {
  if not @places[folder].clues.subjects.is_empty() { return :other }
  numbers = @house_number(folder, is_street_first) else return :other
  if @is_district(folder) { return :other }
  span = @span_of(folder, numbers) else return :house

  // If a house with such a number stands beside it, the office doesn't file that way.
  siblings = @tree.children(@tree.entries[folder].parent)
  if siblings.any(other => @is_house_in(other, span)) { return :house }
  if span == years or span == months { :other } else { :block(span) }
}

// If the entry is a house's folder, returns the unlisted house that it's in, below its host.
// `roles` remembers each folder's, since thousands of houses may ask about the same one.
fn Office.house_around(self, at: Size, edit roles: Map<(Size, Bool), Role>) -> Size? {
  claim if result is some(house) { is_below_host(@tree, @places, at, house) }

  is_street_first = (try @house_at(at)).is_street_first
  var above = @tree.entries[at].parent
  while above > (@places[at].host else tree.top) {
    match roles.get_or_insert_by((above, is_street_first), () => @role_of(above, is_street_first)) {
      :house => return above
      :block(span) if not @is_house_in(at, span) => return above
      :block(_) | :other => above = @tree.entries[above].parent
    }
  }

  none
}

pub spec fn is_below_host(tree: Tree, places: [Place], at: Size, folder: Size) -> Bool {
  tree.is_above(folder, at) and folder > (places.get(at)?.host else 0)
}

// Returns the unlisted house that each such house is in.
pub fn find(register: Register, tree: Tree, places: [Place]) -> Map<Size, Size> {
  claim every at, house in result { is_below_host(tree, places, at, house) }

  office = Office { register, tree, places }
  var found = Map<Size, Size>(), roles = Map<(Size, Bool), Role>()
  for at in 0..places.size {
    if office.house_around(at, edit roles) is some(house) { found[at] = house }
  }

  found
}
