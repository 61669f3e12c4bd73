// Finds the register's permit numbers and addresses in the name of a file or a folder.
import ./addresses
import ./register { AddressId, PermitId, Register, StreetId, Subject }
import ./words { Word, is_year }

// What one name says.
pub data Clues {
  subjects: List<Subject> = [],  // permits come first
  // The other words, without numbers. "BP-7 Site plan 2.pdf" has the kind "siteplan".
  kind: Text = "",
  serial: u32? = none,  // the last of its other numbers, which is 2 there
}

// The ways to spell some subjects, by key. A spelling that two of them share stands for neither.
type Spellings { subjects: Map<Text, Subject?> = Map(), longest: Size = 0 }

// A subject that's spelled by the words before `end`.
data Match { subject: Subject, end: Size }

spec fn Spellings.has_only_permits(self, register: Register) -> Bool {
  every _, found in @subjects {
    found is none or (found is some(:permit(id)) and Int(id) < register.permits.size)
  }
}

spec fn is_address_key(register: Register, key: [u8], subject: Subject) -> Bool {
  subject is :address(id)
    and register.addresses.get(Int(id)) is some(address)
    and address.parts.is_spelled(key)
}

spec fn Spellings.has_only_addresses(self, register: Register) -> Bool {
  every key, found in @subjects {
    if found is some(subject) { is_address_key(register, key.bytes, subject) }
  }
}

// Whether the subject is a permit, or an address whose number and street the name's words spell.
pub spec fn is_fair_clue(register: Register, name: [Word], subject: Subject) -> Bool {
  if subject is :permit(id) { return Int(id) < register.permits.size }
  any part: List<Word> {
    (every word in part { name.has(word) })
      and is_address_key(register, addresses.spelling(part), subject)
  }
}

fn Spellings.add(edit self, key: Str, subject: Subject) {
  edit known = @subjects.get_or_insert(key, subject)
  if known != subject { known = none }
  @longest = max(@longest, key.size)
}

fn Spellings.get(self, key: Str) -> Subject? { try @subjects.get(key) }

// How a key is made from words.
type Style = exact | plain | address

spec fn Spellings.is_match(self, name: [Word], start: Size, style: Style, found: Match) -> Bool {
  start <= found.end <= name.size and any key, subject in @subjects {
    subject == found.subject
      and if style is :address { key.bytes == addresses.spelling(name[start..found.end]) }
  }
}

fn Spellings.longest_at(self, name: [Word], start: Size, style: Style) -> Match? {
  claim if result is some(best) { @is_match(name, start, style, best) }

  var key = "", found: Match? = none
  for at in start..name.size {
    invariant if style is :address and start <= at <= name.size {
      key.bytes == addresses.spelling(name[start..at])
    }

    match style {
      :exact => extend_exactly(edit key, name[at])
      :plain => words.extend_key(edit key, name[at])
      :address => addresses.extend_key(edit key, name[at])
    }

    if key.size > @longest { break }
    if @get(key) is some(subject) { found = Match { subject, end: at + 1 } }
  }

  found
}

// The key for a permit number that starts with a digit. Its zeros count, or the month 2021-04 would
// be the permit 2021-0004.
fn extend_exactly(edit key: Text, word: Word) { key.add("{word.text} ") }

pub type Finder {
  register: read Register,
  lettered_permits: Spellings = Spellings {},
  run_together_permits: Spellings = Spellings {},  // BP20210042
  numeric_permits: Spellings = Spellings {},
  addresses: Spellings = Spellings {},
  // "Oak St 2.jpg" is likelier a second photo than a house, so these are for folders alone.
  reversed_addresses: Spellings = Spellings {},
  // "3 Front elevation" isn't 3 Front Street, so these have to be the whole name.
  short_addresses: Spellings = Spellings {},
  house_numbers: Set<Text> = Set(),
}
  claim @lettered_permits.has_only_permits(@register)
  claim @run_together_permits.has_only_permits(@register)
  claim @numeric_permits.has_only_permits(@register)
  claim @addresses.has_only_addresses(@register)
  claim @reversed_addresses.has_only_addresses(@register)
  claim @short_addresses.has_only_addresses(@register)

pub fn Finder.new(register: Register) -> Finder {
  var finder = Finder { register }
  for id: PermitId, permit in register.permits { finder.add_permit(id, words.split(permit.number)) }
  for id: AddressId, address in register.addresses { finder.add_address(id, address.parts) }
  finder
}

fn Finder.add_permit(edit self, id: PermitId, number: [Word]) {
  proved require Int(id) < @register.permits.size

  if number[0].is_number {
    var key = ""
    for word in number { extend_exactly(edit key, word) }
    @numeric_permits.add(key, :permit(id))
  } else {
    @lettered_permits.add(words.key_of(number), :permit(id))
    run_together = words.split(number.map(word => word.text).join(""))
    @run_together_permits.add(words.key_of(run_together), :permit(id))
  }
}

fn Finder.add_address(edit self, id: AddressId, parts: addresses.Parts) {
  proved require @register.addresses.get(Int(id))?.parts == parts

  @house_numbers.add(parts.house)
  @addresses.add(parts.house + parts.street, :address(id))
  edit reversed = if parts.is_street_first { @addresses } else { @reversed_addresses }
  reversed.add(parts.street + parts.house, :address(id))
  if parts.short_street is some(street) { @short_addresses.add(parts.house + street, :address(id)) }
}

fn starts_like_date(name: [Word]) -> Bool {
  [first, second, third, ..] = name else return false

  // "2021-11 12 Oak St" has a month or a permit, and then a house number.
  if second.joint != third.joint { return false }

  is_short = [first, second, third].map(word => word.is_number and word.text.size <= 2)
  is_short[1] and ((is_year(first) and is_short[2]) or (is_short[0] and is_year(third)))
}

fn is_month_and_day(month: Word, day: Word) -> Bool {
  month.text.to_int() is some(1..=12) and day.text.to_int() is some(1..=31)
}

fn starts_with_date(name: [Word]) -> Bool {
  if not starts_like_date(name) { return false }
  if is_year(name[0]) { return is_month_and_day(name[1], name[2]) }
  is_month_and_day(name[0], name[1]) or is_month_and_day(name[1], name[0])
}

// Whether this is one number, or a range such as 1042-1044.
fn could_be_house(number: [Word]) -> Bool {
  [low, high] = number else return addresses.house_size(number) == number.size
  not high.is_number or (low.text.size == high.text.size and low.text < high.text)
}

// Whether a street's name comes next, before any other house number.
fn starts_with_street(name: [Word]) -> Bool {
  for at, word in name.first_items(4) {
    if addresses.is_street_type(word) { return true }
    if word.is_number and not addresses.is_street_number(name[at..]) { return false }
  }

  false
}

// Digits alone may be a house number, a year or a camera's counter. This says whether those in
// `start..end` are plainly a permit's.
fn Finder.is_permit_number(self, name: [Word], start: Size, end: Size) -> Bool {
  number = name[start..end]
  if could_be_house(number) and starts_with_street(name[end..]) { return false }

  before = name[..start].last_where(word => word.text != "no" and word.text != "number")
  if before?.text == "permit" { return true }

  if @house_numbers.has(words.key_of(number)) { return false }
  if number.count(word => word.is_number) > 1 { return number.sum(word => word.text.size) > 4 }

  start == 0 and number[0].text.size - number[0].text.skip(0, "0") >= 4 and not is_year(number[0])
}

fn Finder.longest_permit_at(self, name: [Word], start: Size) -> Match? {
  if name[start].is_number { return @numeric_permits.longest_at(name, start, :exact) }
  @lettered_permits.longest_at(name, start, :plain)
    else @run_together_permits.longest_at(name, start, :plain)
}

// "BP-41 (1).pdf" is a second download, and not BP-41-1's, unless the register writes it that way.
fn Finder.permit_at(self, name: [Word], start: Size) -> Match? {
  claim if result is some(found) {
    found.subject is :permit(id) and Int(id) < @register.permits.size
  }

  longest = try @longest_permit_at(name, start)
  end = name[..longest.end].find_where(word => word.is_copy_number) else return longest
  is_written_so = longest.subject is :permit(permit)
    and words.split(@register.permits[permit].number).any(word => word.is_copy_number)
  if is_written_so or end <= start { return longest }

  @longest_permit_at(name[..end], start) else longest
}

fn Finder.match_at(self, name: [Word], start: Size, is_folder: Bool) -> Match? {
  claim if result is some(found) {
    (found.subject is :permit(id) and Int(id) < @register.permits.size)
      or (start <= found.end <= name.size
        and is_address_key(@register, addresses.spelling(name[start..found.end]), found.subject))
  }

  address = @addresses.longest_at(name, start, :address)
  if address is not none { return address }

  if name[start].is_number {
    found = try @permit_at(name, start)
    return if @is_permit_number(name, start, found.end) { found } else { none }
  }

  permit = @permit_at(name, start)
  if permit is not none or not is_folder { return permit }

  @reversed_addresses.longest_at(name, start, :address)
}

// "2021-00-00" has no clue in it, and mustn't run on into one that follows.
fn Finder.is_mistyped_date(self, name: [Word], start: Size, is_folder: Bool) -> Bool {
  starts_like_date(name[start..])
    and [start, start + 1, start + 2].all(at => @match_at(name, at, is_folder) is none)
}

// Returns the subjects in `name`, and the words that are left over.
fn Finder.scan(self, name: [Word], is_folder: Bool) -> (List<Subject>, List<Word>) {
  claim every subject in result.0 { is_fair_clue(@register, name, subject) }
  claim every word in result.1 { name.has(word) }

  var subjects = List<Subject>(), rest = List<Word>(), at: Size = 0, is_after_number = false
  while at < name.size {
    word = name[at]

    // The 12 of "2021-04-12 Oak St" or of "100-12 Oak St" is no house number.
    is_continuation = is_after_number and word.is_number and word.joint is :hyphen
    is_after_number = false
    if starts_with_date(name[at..]) and not is_continuation {
      at += 3
    } else if not is_continuation and @match_at(name, at, is_folder) is some(found) {
      subjects.push_unique(found.subject)
      at = found.end
    } else if not is_continuation and @is_mistyped_date(name, at, is_folder) {
      rest.extend(name[at..at + 3])
      at += 3
    } else {
      rest.push(word)
      is_after_number = word.is_number
      at += 1
    }
  }

  (subjects, rest)
}

// Puts permits first, and drops an address that only repeats a permit's. Otherwise "BP-2 12 Oak St"
// would seem at home in the folder of any permit for 12 Oak St.
fn Finder.most_exact(self, subjects: [Subject]) -> List<Subject> {
  subjects
    .filter(subject => not subjects.any(other => @register.wider(other) == subject))
    .sorted_by(subject => subject is not :permit(_))
}

fn last_number(name: [Word]) -> u32? {
  last = try name.last_where(word => word.is_number)
  u32.of(try last.text.to_int())
}

fn Finder.read(self, name: [Word], is_folder: Bool) -> Clues {
  // A house number without its street is never a clue.
  claim every subject in result.subjects { is_fair_clue(@register, name, subject) }

  (subjects, rest) = @scan(name, is_folder)
  if rest.first() is some(first) and not first.text.starts_with("0") {
    if @short_addresses.get(addresses.key_of(rest)) is some(address) {
      return Clues { subjects: @most_exact(subjects + [address]) }
    }
  }

  Clues {
    subjects: @most_exact(subjects),
    kind: words.key_of(rest.filter(word => not word.is_number)),
    serial: last_number(rest),
  }
}

fn without_extension(name: Str) -> Str {
  (stem, some(extension)) = name.cut_last('.') else return name
  if extension.size <= 4 and extension.bytes.any(byte => byte.is_letter()) { stem } else { name }
}

pub fn Finder.read_file(self, name: Str) -> Clues {
  claim every subject in result.subjects {
    is_fair_clue(@register, words.split(without_extension(name)), subject)
  }

  @read(words.split(without_extension(name)), false)
}

fn Finder.house_on(self, street: StreetId, number: Str) -> Subject? {
  house = try @addresses.get(number + @register.streets[street])

  // 12E on Main St is spelled like 12 E Main St, which is on another street.
  if @register.wider(house) == Subject.street(street) { house } else { none }
}

// A folder may also be a whole street's, or have just a house number if `parent` is its street's.
pub fn Finder.read_folder(self, name: Str, parent: Subject? = none) -> Clues {
  claim every subject in result.subjects {
    subject is :street(_)
      or is_fair_clue(@register, words.split(name), subject)
      or (parent is some(:street(street)) and @register.is_within(subject, :street(street)))
  }

  parts = words.split(name)
  key = addresses.key_of(parts)
  if @register.find_street(key) is some(street) { return Clues { subjects: [:street(street)] } }
  if parent is some(:street(street)) and @house_on(street, key) is some(house) {
    return Clues { subjects: [house] }
  }

  @read(parts, true)
}
