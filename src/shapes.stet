// Knows a permit number that the register omits, by its likeness to those that it has.
import ./register { Register }
import ./words { Word }

pub const range_words: List<Text> = ["to", "thru", "through"]

// A number's shape is its letters, with a # for each digit.
pub type Shapes { known: Set<Text> = Set(), longest: Size = 0 }

fn extend_shape(edit shape: Text, word: Word) {
  if word.is_number { shape.add("{"#".repeat(word.text.size)} ") } else { shape.add(word.text) }
}

pub fn Shapes.new(register: Register) -> Shapes {
  var shapes = Shapes {}
  for permit in register.permits {
    number = words.split(permit.number)

    // Digits alone look like any date or parcel.
    if number.all(word => word.is_number) { continue }

    var shape = ""
    for word in number { extend_shape(edit shape, word) }
    shapes.longest = max(shapes.longest, shape.size)
    _ = shapes.known.add(shape)
  }

  shapes
}

// The number that `name` starts with, if it's shaped like a registered one.
pub fn Shapes.first_number(self, name: [Word]) -> [Word]? {
  var shape = "", size: Size = 0
  for at, word in name {
    // "BP-40 1 Mill Lane" and "BP 40 (1)" aren't BP-40-1, even if the register has such numbers.
    if size > 0 {
      is_set_off = word.joint is :apart | :linked and word.joint != name[at - 1].joint
      if is_set_off or word.is_copy_number { break }
    }

    extend_shape(edit shape, word)
    if shape.size > @longest { break }
    if @known.has(shape) { size = at + 1 }
  }

  if size > 0 { name[..size] } else { none }
}

// The keys of all such numbers in `name`.
pub fn Shapes.numbers_in(self, name: [Word]) -> List<Text> {
  var keys = List<Text>()
  for start in 0..name.size {
    if @first_number(name[start..]) is some(number) { keys.push(words.key_of(number)) }
  }

  keys
}

// Each group of digits, in a form that puts 0099 after both 0040 and 120.
fn groups(name: [Word]) -> List<(Size, Text)> {
  name.filter(word => word.is_number).map(word => (word.text.size, word.text))
}

// Whether the words after the number `low` make it the start of a range.
pub fn is_range(low: [Word], rest: [Word]) -> Bool {
  next = rest.first() else return false
  is_worded = range_words.has(next.text)
  after = if is_worded { rest[1..] } else { rest }
  end = after.find_where(word => not word.is_number and not low.any(own => own.text == word.text))
    else after.size

  (from, to) = (groups(low), groups(after[..end]))
  if to.is_empty() or to.size > from.size { return false }
  rises = to[..] > from.last_items(to.size)
  is_whole_name = after[end..].all(word => word.text == "permits")
  if is_worded { return rises or is_whole_name }

  // After a dash, a number may be a revision, a house's or a year.
  next.joint is :hyphen | :linked
    and rises
    and is_whole_name
    and not (end == 1 and words.is_year(next))
}
