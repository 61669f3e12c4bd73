// The office's register of permits, and what it says belongs together.
import csv
import ./addresses
import ./towns
import ./words

pub type PermitId = index of Register.permits
pub type AddressId = index of Register.addresses
pub type StreetId = index of Register.streets

pub data Permit {
  number: Text,
  address: AddressId?,  // none if the register has no house number and street for it
  related: List<PermitId> = [],
  unregistered_relatives: List<Text> = [],  // as its row writes them
}

pub data Address {
  text: Text,
  parts: addresses.Parts,
  street: StreetId,
  permits: List<PermitId> = [],
}

// Something in the register that a name can be about.
pub type Subject = permit(PermitId) | address(AddressId) | street(StreetId)

pub type Register {
  pub readonly permits: List<Permit> = [],
  pub readonly addresses: List<Address> = [],
  pub readonly streets: List<Text> = [],  // as keys
  // What was odd in the file, but doesn't prevent a survey.
  pub readonly warnings: List<Text> = [],
  permit_ids: Map<Text, PermitId> = Map(),
  address_ids: Map<(Text, Text), AddressId> = Map(),
  street_ids: Map<Text, StreetId> = Map(),
}
  // A mark relates two permits both ways.
  claim every first: PermitId, permit in @permits {
    every second in permit.related {
      @permits.get(Int(second)) is some(other) and other.related.has(first)
    }
  }
  // An address's permits are registered there.
  claim every id: AddressId, address in @addresses {
    every permit in address.permits { @permits.get(Int(permit)) is some(own) and own.address == id }
  }
  claim every permit in @permits {
    if permit.address is some(id) { Int(id) < @addresses.size }
  }

pub data Invalid { message: Text }

const permit_headings: List<Text> = ["permit", "permitnumber", "permitno", "number"]
const address_headings: List<Text> = ["address", "siteaddress", "streetaddress"]

const related_headings: List<Text> = [
  "related", "relatedto", "relatedpermit", "relatedpermits", "relatedpermitno", "relatedpermitnos",
  "relatedpermitnumber", "relatedpermitnumbers",
]

const list_separators = ascii_set(";,|\n")

fn key_of(text: Str) -> Text { words.key_of(words.split(text)) }

pub fn find_column(names: [Text], headings: [Text]) -> Size? {
  for heading in headings {
    if names.find_where(name => key_of(name) == heading) is some(column) { return column }
  }

  none
}

data Row { line: Size, number: Text, address: Text, related: Text }

fn read_rows(text: Str) -> List<Row> {
  var reader = csv.named_reader(text, csv.guess_separator(text))
  number = find_column(reader.names, permit_headings)
    else fail Invalid { message: "the first line has no column called permit" }
  address = find_column(reader.names, address_headings)
    else fail Invalid { message: "the first line has no column called address" }
  related = find_column(reader.names, related_headings)

  var rows = List<Row>()
  while reader.next() {
    if reader.row.all(cell => cell.is_blank()) { continue }
    rows.push(Row {
      line: reader.line,
      number: reader.row[number].trim(),
      address: reader.row[address].trim(),
      related: if related is some(column) { reader.row[column] } else { "" },
    })
  }

  rows
}

pub fn parse(text: Str) -> Register {
  rows = read_rows(text) catch csv.ParseError(e) { fail Invalid { message: "{e}" } }
  if rows.is_empty() { fail Invalid { message: "it lists no permits" } }

  var register = Register {}
  readings = towns.read_all(rows.map(row => row.address))
  for at, row in rows { register.add_permit(row, readings[at]) }

  // This comes second because a row may name a permit that's further down.
  for at, row in rows {
    register.add_relatives(PermitId.at(register.permits, at), row)
  }

  register.warn_of_unread_marks(text) catch csv.ParseError(e) { fail Invalid { message: "{e}" } }
  register
}

// This reads the text again, so that the other columns needn't be kept until the permits are known.
fn Register.warn_of_unread_marks(edit self, text: Str) {
  var reader = csv.named_reader(text, csv.guess_separator(text))
  var settled = [permit_headings, address_headings, related_headings].filter_map(
    headings => find_column(reader.names, headings)
  )
  number_column = settled[0]

  while reader.next() {
    for column, cell in reader.row {
      if settled.has(column) or not @lists_other_permits(cell, reader.row[number_column]) {
        continue
      }

      settled.push(column)

      heading = reader.names[column].trim()
      name = if heading.is_empty() { "column {column + 1}" } else { "the column \"{heading}\"" }
      @warnings.push(
        "{name} has other rows' permit numbers but isn't read, "
          + `so call it "related" if it marks relatives`
      )
    }
  }
}

fn Register.lists_other_permits(self, cell: Str, own: Str) -> Bool {
  cell.bytes.any(byte => byte.is_digit()) and cell.split_in(list_separators).all(number => {
    number.is_blank() or (@find_permit(number) is some(other) and @find_permit(own) != other)
  })
}

fn Register.add_permit(edit self, row: Row, reading: towns.Reading) {
  if not words.split(row.number).any(word => word.is_number) {
    fail Invalid { message: "line {row.line}: a permit number needs a digit" }
  }

  key = key_of(row.number)
  if @permit_ids.get(key) is some(earlier) {
    fail Invalid { message: "line {row.line}: {row.number} repeats {@permits[earlier].number}" }
  }

  address = if reading.parts is some(parts) { @add_address(row.address, parts) } else { none }
  @permits.push(Permit { number: row.number, address })
  permit = PermitId.at(@permits, @permits.size - 1)
  @permit_ids[key] = permit
  if address is some(id) {
    @addresses[id].permits.push(permit)
    if reading.is_unsure {
      @warnings.push("line {row.line}: {row.number} needs a comma to show where its street ends")
    }
  } else {
    @warnings.push("line {row.line}: {row.number} has no house number and street to look for")
  }
}

fn Register.add_address(edit self, text: Str, parts: addresses.Parts) -> AddressId? {
  key = (parts.house, parts.street)
  if not @address_ids.has(key) {
    street = @add_street(parts.street)
    @addresses.push(Address { text, parts, street })
    @address_ids[key] = AddressId.at(@addresses, @addresses.size - 1)
  }

  @address_ids.get(key)
}

fn Register.add_street(edit self, key: Str) -> StreetId {
  if @street_ids.get(key) is some(known) { return known }
  @streets.push(key)
  street = StreetId.at(@streets, @streets.size - 1)
  @street_ids[key] = street
  street
}

fn Register.add_relatives(edit self, permit: PermitId, row: Row) {
  for number in row.related.split_in(list_separators) {
    if number.is_blank() { continue }
    if @find_permit(number) is some(other) {
      @permits[permit].related.push(other)
      @permits[other].related.push(permit)
    } else {
      @permits[permit].unregistered_relatives.push(number)
      @warnings.push("line {row.line}: the related permit {number.trim()} isn't in the register")
    }
  }
}

pub fn Register.find_permit(self, number: Str) -> PermitId? { @permit_ids.get(key_of(number)) }

pub fn Register.has_key(self, permit_key: Str) -> Bool { @permit_ids.has(permit_key) }

// Whether the row of this permit, or of one at this address, marks that unregistered one as
// related.
pub fn Register.marks_unregistered(self, subject: Subject, permit_key: Str) -> Bool {
  ([subject] + @stand_ins(subject)).any(own => {
    own is :permit(id)
      and @permits[id].unregistered_relatives.any(mark => key_of(mark) == permit_key)
  })
}

pub fn Register.find_street(self, key: Str) -> StreetId? { @street_ids.get(key) }

// A permit number as a place in a series. BP-2021-0042 is number 42 of the series BP-2021.
pub data Position { series: Text, serial: Int }

pub fn Register.position_of(self, permit: PermitId) -> Position? {
  parts = words.split(@permits[permit].number)
  last = try parts.find_last_where(word => word.is_number)
  Position { series: words.key_of(parts[..last]), serial: try parts[last].text.to_int() }
}

// Whether the subject's permit or address can be looked up.
pub spec fn Register.knows(self, subject: Subject) -> Bool {
  match subject {
    :permit(id) => Int(id) < @permits.size
    :address(id) => Int(id) < @addresses.size
    :street(_) => true
  }
}

// The next wider subject: a permit's address, or an address's street.
pub fn Register.wider(self, subject: Subject) -> Subject? {
  match subject {
    :permit(permit) => Subject.address(try @permits[permit].address)
    :address(address) => Subject.street(@addresses[address].street)
    :street(_) => none
  }
}

// An office may have a folder for each permit, for each address or for both. These are the subjects
// whose folders keep this one's documents, if it has no folder itself.
pub fn Register.stand_ins(self, subject: Subject) -> List<Subject> {
  match subject {
    :permit(_) => if @wider(subject) is some(address) { [address] } else { [] }
    :address(address) => @addresses[address].permits.map(id => Subject.permit(id))
    :street(_) => []
  }
}

// Whether the subject is this permit, or the address or the street that it's registered at.
pub spec fn Register.is_at(self, permit: PermitId, subject: Subject) -> Bool {
  address = @permits.get(Int(permit))?.address
  match subject {
    :permit(other) => other == permit
    :address(other) => address == other
    :street(street) => address is some(id) and @addresses.get(Int(id))?.street == street
  }
}

pub spec fn Register.is_within(self, inner: Subject, outer: Subject) -> Bool {
  inner == outer
    or (inner is :permit(permit) and @is_at(permit, outer))
    or (inner is :address(id)
      and outer is :street(street)
      and @addresses.get(Int(id))?.street == street)
}

// Whether `inner` is `outer`, or is at that address or on that street.
pub fn Register.covers(self, outer: Subject, inner: Subject) -> Bool {
  claim result == @is_within(inner, outer)

  if inner == outer { return true }
  wider = @wider(inner) else return false
  wider == outer or @wider(wider) == outer
}

// Whether the permit or a relative is at the subject.
pub spec fn Register.is_connected(self, permit: PermitId, subject: Subject) -> Bool {
  @is_at(permit, subject)
    or (@permits.get(Int(permit)) is some(own)
      and any other in own.related { @is_at(other, subject) })
}

// Whether they're the same, or a permit is at one of them, and it or a relative is at the other.
pub spec fn Register.are_connected(self, a: Subject, b: Subject) -> Bool {
  a == b or any permit: PermitId {
    (@is_at(permit, a) and @is_connected(permit, b))
      or (@is_at(permit, b) and @is_connected(permit, a))
  }
}

// Whether `other` is this permit or a relative, or the address or the street of one of them.
fn Register.connects(self, permit: PermitId, other: Subject) -> Bool {
  claim result == @is_connected(permit, other)

  @covers(other, :permit(permit))
    or @permits[permit].related.any(relative => @covers(other, :permit(relative)))
}

fn Register.permit_agrees(self, permit: PermitId, other: Subject) -> Bool {
  // An address can't contradict a permit whose own address isn't known.
  (other is not :permit(_) and @permits[permit].address is none) or @connects(permit, other)
}

pub spec fn Register.is_same_or_related(self, first: PermitId, second: PermitId) -> Bool {
  first == second or (@permits.get(Int(first)) is some(permit) and permit.related.has(second))
}

// Whether something about one subject may be filed with the other.
pub fn Register.agree(self, a: Subject, b: Subject) -> Bool {
  // Two permits agree only if they're the same or related, even at one address.
  claim if a is :permit(first) and b is :permit(second) {
    result == @is_same_or_related(first, second) and result == @is_same_or_related(second, first)
  }

  match (a, b) {
    (:permit(permit), _) => @permit_agrees(permit, b)
    (_, :permit(permit)) => @permit_agrees(permit, a)
    (:address(address), _) => @addresses[address].permits.any(id => @permit_agrees(id, b))
    (_, :address(address)) => @addresses[address].permits.any(id => @permit_agrees(id, a))
    (:street(first), :street(second)) => first == second
  }
}

// Whether a link of `voucher`'s can excuse something about `subject`. Any address agrees with a
// permit that has none, but neither speaks for the other.
pub fn Register.speaks_for(self, voucher: Subject, subject: Subject) -> Bool {
  claim if result { @are_connected(subject, voucher) }

  match (subject, voucher) {
    (:permit(permit), _) => @connects(permit, voucher)
    (_, :permit(permit)) => @connects(permit, subject)
    else => subject == voucher or @agree(subject, voucher)
  }
}
