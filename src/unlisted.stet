// Finds houses that were dropped into a house that has no permits, and so isn't in the register.
// Only its name shows that such a folder is a house's, and not a year's or a block's.
import ./addresses
import ./places { Place }
import ./register { Register }
import ./tree { Tree }
import ./words { Word }

data Span { low: Int, high: Int }

const years = Span { low: 1900, high: 2099 }
const months = Span { low: 1, high: 12 }
const block_size = 100
const max_digits = 5  // A longer number is likelier a date or a parcel than a house.

fn Span.has(self, number: Int) -> Bool { @low <= number <= @high }

fn numbers_in(name: [Word]) -> List<Int> { name.filter_map(word => word.text.to_int()) }

type Office { register: read Register, tree: read Tree, places: [Place] }

fn Office.name(self, at: Size) -> List<Word> { words.split(@tree.entries[at].name) }

// The address of a registered house's folder.
fn Office.house_at(self, at: Size) -> read addresses.Parts? {
  [:address(address)] = @places[at].clues.subjects else return none
  if @places[at].is_house { @register.addresses[address].parts } else { none }
}

fn Office.is_house_in(self, at: Size, span: Span) -> Bool {
  parts = @house_at(at) else return false
  numbers_in(words.split(parts.house)).any(number => span.has(number))
}

// The house number in a name that's only that, or is an address. "Oak Street 2" is likelier a
// second volume, unless the register puts streets first.
fn Office.house_number(self, name: [Word], is_street_first: Bool) -> [Word]? {
  start = try name.find_where(word => word.is_number)
  number = name[start..start + addresses.house_size(name[start..])]
  if number[0].text.starts_with("0") or number[0].text.size > max_digits { return none }
  if number.size == name.size { return number }

  parts = try addresses.parse_line(name)
  is_street = parts.short_street is not none or @register.find_street(parts.street) is not none
  if is_street and (is_street_first or not parts.is_street_first) { number } else { none }
}

// Whether a folder with these numbers is a year's, a month's, or a block's that the house is in. If
// a house with such a number stands beside it, the office doesn't file that way.
fn Office.is_grouping(self, folder: Size, numbers: [Int], house: Size) -> Bool {
  parent = @tree.entries[folder].parent
  is_in_year = numbers_in(@name(parent)).any(number => years.has(number))
  span = match numbers {
    [first, ..] if years.has(first) => years
    [first] if is_in_year and months.has(first) => months
    [low, high] => Span { low, high }
    [low] if low % block_size == 0 => Span { low, high: low + block_size - 1 }
    else => return false
  }

  (span == years or span == months or @is_house_in(house, span))
    and not @tree.children(parent).any(other => @is_house_in(other, span))
}

// Whether the folder has three houses in it and none beside it, as a ward's does, or one that's
// named for the office's own address.
fn Office.is_district(self, folder: Size) -> Bool {
  var houses = 0
  for place in @places[folder..@tree.entries[folder].end] {
    if place.is_house { houses += 1 }
    if houses == 3 {
      return not @tree.children(@tree.entries[folder].parent).any(other => @places[other].is_house)
    }
  }

  false
}

// If the entry is a house's folder, returns the unlisted house that it's in, below its host.
fn Office.house_around(self, at: Size) -> Size? {
  claim if result is some(house) { is_below_host(@tree, @places, at, house) }

  parts = try @house_at(at)
  var above = @tree.entries[at].parent
  while above > (@places[at].host else tree.top) {
    name = @name(above)
    if @places[above].clues.subjects.is_empty()
        and @house_number(name, parts.is_street_first) is some(number)
        and not @is_grouping(above, numbers_in(number), at)
        and not @is_district(above) {
      return above
    }

    above = @tree.entries[above].parent
  }

  none
}

pub spec fn is_below_host(tree: Tree, places: [Place], at: Size, folder: Size) -> Bool {
  tree.is_above(folder, at) and folder > (places.get(at)?.host else 0)
}

// Returns the unlisted house that each such house is in.
pub fn find(register: Register, tree: Tree, places: [Place]) -> Map<Size, Size> {
  claim every at, house in result { is_below_host(tree, places, at, house) }

  office = Office { register, tree, places }
  var found = Map<Size, Size>()
  for at in 0..places.size {
    if office.house_around(at) is some(house) { found[at] = house }
  }

  found
}
