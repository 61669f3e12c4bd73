// Reads addresses such as "14 Oak Street Springfield IL 62701", where no comma ends the street.
import ./addresses { Parts }
import ./states
import ./words { Word }

// What may follow a street's type and still be part of the street, besides a single letter.
const suffixes: List<Text> = [
  "ne", "nw", "se", "sw", "ext", "extension", "bypass", "business", "spur", "loop",
]

// These types end a street's name, as Court and Place may not. So a St after one means Saint.
const final_types: List<Text> = ["st", "ave", "rd", "dr", "ln", "blvd"]

// These may end a street, or begin a town such as West Haven or O'Fallon.
const town_starts: List<Text> = ["north", "south", "east", "west", "o"]

pub data Reading {
  parts: Parts?,
  is_unsure: Bool = false,  // whether its street may well end somewhere else
}

// An address as it reads alone, before it's compared with the others on its street.
data Draft {
  reading: Reading,
  town: List<Word> = [],
  guessed_from: List<Word>? = none,  // the house, street and town, if nothing separates them
}

fn is_type_at(address: [Word], at: Size) -> Bool {
  addresses.is_street_type(address[at]) and not is_saint_at(address, at)
}

// Whether this is the second St of "Main St St Louis" or of "Main St N St Paul".
fn is_saint_at(address: [Word], at: Size) -> Bool {
  if address[at].text != "st" { return false }
  for before in reverse 1..at {
    if address[before].is_number or is_suffix_at(address, before) { continue }
    return final_types.has(addresses.key_of(address[before..before + 1]))
  }

  false
}

fn is_suffix_at(address: [Word], at: Size) -> Bool {
  key = addresses.key_of(address[at..at + 1])
  key.size == 1
    or suffixes.has(key)
    or (address[at - 1].is_number and address[at].joint is :touching)
}

// Whether these words can be dropped without losing what tells streets apart: a number, a street
// type, or a letter just after the street. A St may mean Saint.
spec fn can_be_town(town: [Word]) -> Bool {
  (every word in town {
    not word.is_number and (word.text == "st" or not addresses.is_street_type(word))
  }) and if town.first() is some(first) { addresses.word_spelling(first).size != 1 }
}

// A street runs to its last type or number, and through any suffixes after that.
fn street_end(address: [Word]) -> Size? {
  claim if result is some(end) { end <= address.size and can_be_town(address[end..]) }

  start = addresses.house_size(address)
  for last in reverse max(start, 1)..address.size {
    if not address[last].is_number and not is_type_at(address, last) { continue }
    var end: Size = last + 1
    while end < address.size and is_suffix_at(address, end) { end += 1 }

    // One word is only the beginning of a street, such as Avenue of the Americas.
    return if end > start + 1 { end } else { none }
  }

  none
}

// Whether the last word of `street` could as well be the town's.
fn may_end_in_town(street: [Word]) -> Bool {
  last = street[street.size - 1].text
  town_starts.has(last) or (last == "st" and street_end(street[..street.size - 1]) is not none)
}

fn draft_of(text: Str) -> Draft {
  // A guess drops only words that can be a town, and reads the street from all the rest.
  claim if result.guessed_from is some(all) {
    can_be_town(result.town)
      and result.town.size <= all.size
      and result.town == all[all.size - result.town.size..]
      and result.reading.parts == addresses.parse_line(all[..all.size - result.town.size])
  }

  (line, after) = addresses.street_line(text) else return Draft { reading: Reading { parts: none } }
  whole = line + after
  as_written = Reading { parts: addresses.parse_line(line) }
  state = states.find(whole) else return Draft { reading: as_written }

  // A comma ends the street unless a state's code is next. "New York" there may be the town.
  if state > line.size or (state == line.size and whole[state].text.size > 2) {
    return Draft { reading: as_written, town: whole[line.size..state] }
  }

  // A flat ends the street too. Its words go with the town, since only how that ends is compared.
  address = line[..state]
  flat = addresses.without_unit(address).size
  if flat < address.size {
    return Draft {
      reading: Reading { parts: addresses.parse_line(address) },
      town: address[flat..],
    }
  }

  if street_end(address) is some(end)
      and end < address.size
      and addresses.parse_line(address[..end]) is some(parts) {
    reading = Reading { parts, is_unsure: may_end_in_town(address[..end]) }
    return Draft { reading, town: address[end..], guessed_from: copy address }
  }

  // "14 Oak Street, IL 62701" has no town to look for.
  is_only_street = street_end(line) == line.size
    and line.count(addresses.is_street_type) == 1
    and states.find(line) is none
  Draft { reading: Reading { ..as_written, is_unsure: not is_only_street } }
}

data Endings {
  // The words that a street's towns all end in, for each word that one of them ends in.
  by_street: Map<Text, Map<Text, List<Word>>> = Map(),
  // Each street, with every ending of two words or more that any of its towns has.
  longer: Set<(Text, Text)> = Set(),
}

// Counts the words that both end in.
fn common_ending(first: [Word], second: [Word]) -> Size {
  var size: Size = min(first.size, second.size)
  while words.key_of(first.last_items(size)) != words.key_of(second.last_items(size)) { size -= 1 }
  size
}

fn Endings.add(edit self, draft: Draft) {
  (some(parts), some(last)) = (draft.reading.parts, draft.town.last()) else return
  for size in 2..=draft.town.size {
    _ = @longer.add((parts.street, addresses.key_of(draft.town.last_items(size))))
  }

  edit shared = @by_street.get_or_insert(parts.street, Map()).get_or_insert(last.text, draft.town)
  shared.remove_range(0, shared.size - common_ending(shared, draft.town))
}

// How many of the town's last words all of the street's towns that end like it have too.
fn Endings.shared_size(self, reading: Reading, town: [Word]) -> Size? {
  endings = try @by_street.get((try reading.parts).street)
  common_ending(try endings.get((try town.last()).text), town)
}

// Takes back a guess that may have made two streets into one.
fn Endings.settle(self, text: Str, draft: Draft) -> Reading {
  (some(parts), some(address)) = (draft.reading.parts, draft.guessed_from) else return draft.reading
  endings = @by_street.get(parts.street) else panic("every draft was added")

  // "Main St North Haven" mustn't join another town's Main St N, or North Haven's own.
  longer_town = addresses.key_of(address.last_items(draft.town.size + 1))
  if draft.reading.is_unsure and (endings.size > 1 or @longer.has((parts.street, longer_town))) {
    return Reading { parts: addresses.parse(text), is_unsure: true }
  }

  // Beside "Old Court Salem", the Mews of "Old Court Mews Salem" stays with the street. That longer
  // street may be another row's too, so it's compared in turn.
  var reading = draft.reading, dropped = draft.town.size
  while @shared_size(reading, address.last_items(dropped)) is some(size) and size < dropped {
    dropped = size
    reading = Reading {
      parts: addresses.parse_line(address[..address.size - size]),
      is_unsure: true,
    }
  }

  reading
}

// Reads all of a register's addresses, in order.
pub fn read_all(texts: [Text]) -> List<Reading> {
  drafts = texts.map(text => draft_of(text))
  var endings = Endings {}
  for draft in drafts { endings.add(draft) }
  List.filled_by(texts.size, at => endings.settle(texts[at], drafts[at]))
}
