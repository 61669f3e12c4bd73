// Reads the register's addresses, and says how names may spell them.
import ./words { Word }

const street_types: Map<Text, Text> = Map.of_pairs([
  ("street", "st"),
  ("str", "st"),
  ("avenue", "ave"),
  ("av", "ave"),
  ("road", "rd"),
  ("drive", "dr"),
  ("lane", "ln"),
  ("boulevard", "blvd"),
  ("court", "ct"),
  ("place", "pl"),
  ("terrace", "ter"),
  ("circle", "cir"),
  ("highway", "hwy"),
  ("parkway", "pkwy"),
  ("square", "sq"),
  ("crescent", "cres"),
  ("trail", "trl"),
  ("way", "wy"),
])

const other_abbreviations: Map<Text, Text> = Map.of_pairs([
  ("north", "n"),
  ("south", "s"),
  ("east", "e"),
  ("west", "w"),
  ("northeast", "ne"),
  ("northwest", "nw"),
  ("southeast", "se"),
  ("southwest", "sw"),
  ("saint", "st"),
  ("mount", "mt"),
])

const unit_words: List<Text> = ["apt", "apartment", "unit", "suite", "flat"]

// The parts of an address, as keys. There is no address without a street.
pub data Parts {
  house: Text,
  street: Text,
  short_street: Text?,  // Oak, for Oak Street
  is_street_first: Bool,
} where house.size > 0 and street.size > 0 and short_street != ""

pub spec fn word_spelling(word: Word) -> [u8] {
  short = street_types.get(word.text) else other_abbreviations.get(word.text)
  if short is some(text) { text.bytes } else { words.spelling(word) }
}

pub spec fn spelling(name: [Word]) -> [u8] { name.flat_map(word => word_spelling(word)) }

// Whether a key has both the house number and the street, with or without the street's type.
pub spec fn Parts.is_spelled(self, key: [u8]) -> Bool {
  (house, street) = (@house.bytes, @street.bytes)
  key == house + street
    or key == street + house
    or (@short_street is some(short) and key == house + short.bytes)
}

// Like `words.extend_key`, but Street and St give the same key.
pub fn extend_key(edit key: Text, word: Word) {
  claim key.bytes == (old key).bytes + word_spelling(word)

  if (street_types.get(word.text) else other_abbreviations.get(word.text)) is some(short) {
    key.add(short)
  } else {
    words.extend_key(edit key, word)
  }
}

pub fn key_of(address: [Word]) -> Text {
  claim result.bytes == spelling(address)

  var key = ""
  for word in address { extend_key(edit key, word) }
  key
}

pub fn is_street_type(word: Word) -> Bool {
  street_types.any((long, short) => word.text == long or word.text == short)
}

// Whether the number that `rest` starts with names a street, as in 5th Avenue or 42 St.
pub fn is_street_number(rest: [Word]) -> Bool {
  next = rest.get(1) else return false
  is_street_type(next) or (next.joint is :touching and next.text is "st" | "nd" | "rd" | "th")
}

// Counts the words of the house number that `address` starts with, such as 12, 12A or 12-14.
pub fn house_size(address: [Word]) -> Size {
  if address.is_empty() or not address[0].is_number { return 0 }
  next = address.get(1) else return 1
  is_letter = next.joint is :touching and next.text.size == 1
  if is_letter or (next.joint is :hyphen and next.is_number) { 2 } else { 1 }
}

// Drops a flat or suite from the end. "12 Flat Rock Road" has none.
pub fn without_unit(address: [Word]) -> [Word] {
  for at in 2..address.size {
    if unit_words.has(address[at].text) and not address[at..].any(is_street_type) {
      return address[..at]
    }
  }

  address
}

fn parts_of(house: [Word], street: [Word], is_street_first: Bool) -> Parts? {
  if not street.any(word => not word.is_number and word.text.char_count() > 1) { return none }
  (house_key, street_key) = (key_of(house), key_of(street))
  if house_key.is_empty() or street_key.is_empty() { return none }

  // Without its type, "North Street" or "5th Avenue" would leave too little to be called a street.
  rest = street[..street.size - 1]
  has_short_form = is_street_type(street[street.size - 1])
    and rest.any(word => not word.is_number and key_of([word]).char_count() > 2)

  short_street: Text? = if has_short_form { key_of(rest) } else { none }
  Parts { house: house_key, street: street_key, short_street, is_street_first }
}

// Whether `line` is only a flat or a lot, as the first part of "Flat 2, 12 Oak Street" is.
fn is_unit(line: [Word]) -> Bool {
  [first, second, ..] = line else return false
  (unit_words.has(first.text) or first.text == "lot") and second.is_number
}

// The words of the part that has the street, up to a comma or a #, and all the words after them.
pub fn street_line(text: Str) -> (List<Word>, List<Word>)? {
  var start: Size = 0
  for part in text.split(',') {
    before = part.cut('#').0
    line = words.split(before)
    if not line.is_empty() and not is_unit(line) {
      return (line, words.split(text[start + before.size..]))
    }

    start += part.size + 1
  }

  none
}

// Reads an address. A flat, and a town after a comma, are dropped.
pub fn parse(text: Str) -> Parts? { parse_line((try street_line(text)).0) }

// Reads a house number and a street, in either order.
pub fn parse_line(line: [Word]) -> Parts? {
  address = without_unit(line)
  size = house_size(address)
  if size > 0 { return parts_of(address[..size], address[size..], false) }

  at = try address.find_where(word => word.is_number)
  if at + house_size(address[at..]) != address.size { return none }
  parts_of(address[at..], address[..at], true)
}
