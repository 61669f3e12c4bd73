// Reads the register's addresses, and says how names may spell them.
import ./words { Word }

const street_types: Map<Text, Text> = Map.of_pairs([
  ("street", "st"),
  ("str", "st"),
  ("avenue", "ave"),
  ("av", "ave"),
  ("road", "rd"),
  ("drive", "dr"),
  ("lane", "ln"),
  ("boulevard", "blvd"),
  ("court", "ct"),
  ("place", "pl"),
  ("terrace", "ter"),
  ("circle", "cir"),
  ("highway", "hwy"),
  ("parkway", "pkwy"),
  ("square", "sq"),
  ("crescent", "cres"),
  ("trail", "trl"),
  ("way", "wy"),
])

const other_abbreviations: Map<Text, Text> = Map.of_pairs([
  ("north", "n"),
  ("south", "s"),
  ("east", "e"),
  ("west", "w"),
  ("northeast", "ne"),
  ("northwest", "nw"),
  ("southeast", "se"),
  ("southwest", "sw"),
  ("saint", "st"),
  ("mount", "mt"),
])

const unit_words: List<Text> = ["apt", "apartment", "unit", "suite", "flat"]

// These may be in a street's name too, as in Rue Ste Anne, so they count only before a label.
const labeled_unit_words: List<Text> = ["ste", "building", "bldg", "floor", "fl", "room", "lot"]

const line_ends = ascii_set(",\n")

// The parts of an address, as keys. There is no address without a street.
pub data Parts {
  house: Text,
  street: Text,
  short_street: Text?,  // Oak, for Oak Street
  is_street_first: Bool,
} where house.size > 0 and street.size > 0 and short_street != ""

pub spec fn word_spelling(word: Word) -> [u8] {
  short = street_types.get(word.text) else other_abbreviations.get(word.text)
  if short is some(text) { text.bytes } else { words.spelling(word) }
}

pub spec fn spelling(name: [Word]) -> [u8] { name.flat_map(word => word_spelling(word)) }

// Whether a key has both the house number and the street, with or without the street's type.
pub spec fn Parts.is_spelled(self, key: [u8]) -> Bool {
  (house, street) = (@house.bytes, @street.bytes)
  key == house + street
    or key == street + house
    or (@short_street is some(short) and key == house + short.bytes)
}

// Like `words.extend_key`, but Street and St give the same key.
pub fn extend_key(edit key: Text, word: Word) {
  claim key.bytes == (old key).bytes + word_spelling(word)

  if (street_types.get(word.text) else other_abbreviations.get(word.text)) is some(short) {
    key.add(short)
  } else {
    words.extend_key(edit key, word)
  }
}

pub fn key_of(address: [Word]) -> Text {
  claim result.bytes == spelling(address)

  var key = ""
  for word in address { extend_key(edit key, word) }
  key
}

pub fn is_street_type(word: Word) -> Bool {
  street_types.any((long, short) => word.text == long or word.text == short)
}

fn is_ordinal(rest: [Word]) -> Bool {
  rest.get(1) is some(next) and next.joint is :touching and next.text is "st" | "nd" | "rd" | "th"
}

// Whether the number that `rest` starts with names a street, as in 5th Avenue or 42 St.
pub fn is_street_number(rest: [Word]) -> Bool {
  is_ordinal(rest) or (rest.get(1) is some(next) and is_street_type(next))
}

// Counts the words of the 12, 12A, 12-A or 12 1/2 that `rest` starts with.
fn number_size(rest: [Word]) -> Size {
  match rest {
    [_, one, two, ..] if one.text == "1" and two.text == "2" and two.joint is not :apart => 3
    [_, letter, ..] if letter.joint is :touching and letter.text.size == 1 => 2
    [_, letter, ..]
      if letter.joint is :hyphen and is_letter(letter) and not is_lettered_street(rest[1..]) => 2
    else => 1
  }
}

fn is_letter(word: Word) -> Bool { not word.is_number and word.text.size == 1 }

// Whether the letter that `rest` starts with is the street's, as in 12-A Street or 12-N-Main-St.
fn is_lettered_street(rest: [Word]) -> Bool {
  rest.get(1) is some(next)
    and not next.is_number
    and (is_street_type(next) or next.joint is :hyphen)
}

// Counts the words of the house number that `address` starts with, which may be a pair, as 12-14
// is.
pub fn house_size(address: [Word]) -> Size {
  claim result <= address.size

  if address.is_empty() or not address[0].is_number { return 0 }
  size = number_size(address)
  rest = address[size..]
  is_pair = rest.first() is some(second) and second.is_number and second.joint is :hyphen | :linked

  // The 5 of "12 - 5th Avenue" is the street's, but not the 14 of "12-14 St James Place".
  is_street = is_ordinal(rest) or (rest.size == 2 and is_street_type(rest[1]))
  if is_pair and not is_street { size + number_size(rest) } else { size }
}

// Whether `rest` starts with a part of a house, such as Apt 4 or Bldg C.
fn is_labeled_unit(rest: [Word]) -> Bool {
  [first, label, ..] = rest else return false
  (unit_words.has(first.text) or labeled_unit_words.has(first.text))
    and (label.is_number or is_letter(label))
}

// Drops a flat or suite from the end. "12 Flat Rock Road" has none.
pub fn without_unit(address: [Word]) -> [Word] {
  for at in 2..address.size {
    is_unit = unit_words.has(address[at].text) or is_labeled_unit(address[at..])
    if is_unit and not address[at..].any(is_street_type) { return address[..at] }
  }

  address
}

fn parts_of(house: [Word], street: [Word], is_street_first: Bool) -> Parts? {
  if not street.any(word => not word.is_number and word.text.char_count() > 1) { return none }
  (house_key, street_key) = (key_of(house), key_of(street))
  if house_key.is_empty() or street_key.is_empty() { return none }

  // Without its type, "North Street" or "5th Avenue" would leave too little to be called a street.
  rest = street[..street.size - 1]
  has_short_form = is_street_type(street[street.size - 1])
    and rest.any(word => not word.is_number and key_of([word]).char_count() > 2)

  short_street: Text? = if has_short_form { key_of(rest) } else { none }
  Parts { house: house_key, street: street_key, short_street, is_street_first }
}

// The words of the part that has the street, up to a comma, a new line or a #, and all the words
// after them. The first part of "Flat 2, 12 Oak Street" is passed over.
pub fn street_line(text: Str) -> (List<Word>, List<Word>)? {
  var start: Size = 0
  for part in text.split_in(line_ends) {
    before = part.cut('#').0
    line = words.split(before)
    if not line.is_empty() and not is_labeled_unit(line) {
      return (line, words.split(text[start + before.size..]))
    }

    start += part.size + 1
  }

  none
}

// Reads an address. A flat, and a town after a comma, are dropped.
pub fn parse(text: Str) -> Parts? { parse_line((try street_line(text)).0) }

// Reads a house number and a street, in either order.
pub fn parse_line(line: [Word]) -> Parts? {
  address = without_unit(line)
  size = house_size(address)
  if size > 0 { return parts_of(address[..size], address[size..], false) }

  at = try address.find_where(word => word.is_number)
  if at + house_size(address[at..]) != address.size { return none }
  parts_of(address[at..], address[..at], true)
}
