import random

const sample = """
  permit,address,related
  BP-1,12 Oak Street,BP-3
  BP-2,12 OAK ST,
  BP-3,7 Elm Road,bp 4; BP-99
  BP-4,9 Elm Road,
  BP-5,Lot 4,
  """

fn Register.permit(self, number: Str) -> Subject {
  :permit(@find_permit(number) else panic("the sample has it"))
}

fn Register.address_of(self, number: Str) -> Subject {
  @wider(@permit(number)) else panic("it has an address")
}

fn Register.street_of(self, number: Str) -> Subject {
  @wider(@address_of(number)) else panic("an address has a street")
}

fn refusal(text: Str) -> Text {
  _ = parse(text) catch e { return e.message }
  "accepted"
}

test "a mark relates two permits both ways, and no others" {
  register = parse(sample)
  agrees = [("BP-1", "BP-3"), ("BP-3", "BP-4"), ("BP-1", "BP-4"), ("BP-1", "BP-2")].map(
    ((a, b)) => (
      register.agree(register.permit(a), register.permit(b)),
      register.agree(register.permit(b), register.permit(a)),
    )
  )

  expect agrees == [(true, true), (true, true), (false, false), (false, false)]
}

test "an address or a street agrees with its permits and their relatives" {
  register = parse(sample)
  oak = register.address_of("BP-1")
  expect oak == register.address_of("BP-2")
  expect register.agree(oak, register.permit("BP-2"))
  expect register.agree(oak, register.permit("BP-3"))
  expect register.agree(oak, register.address_of("BP-3"))
  expect not register.agree(oak, register.permit("BP-4"))
  expect not register.agree(oak, register.address_of("BP-4"))
  expect register.agree(register.street_of("BP-3"), register.permit("BP-4"))
  expect not register.agree(register.street_of("BP-3"), register.permit("BP-2"))
  expect not register.agree(register.street_of("BP-3"), register.street_of("BP-2"))
}

test "no address contradicts a permit that has none" {
  register = parse(sample)
  expect register.agree(register.permit("BP-5"), register.address_of("BP-1"))
  expect not register.agree(register.permit("BP-5"), register.permit("BP-1"))
}

test "odd rows are kept, with a warning" {
  expect parse(sample).warnings == [
    "line 6: BP-5 has no house number and street to look for",
    "line 4: the related permit BP-99 isn't in the register",
  ]
}

test "a spreadsheet's export is read" {
  register = parse("\u{feff}Owner;Site Address;Permit No.\r\nAnn; 12 Oak St ; BP-1 \r\n;;\r\n")
  expect register.permits.map(permit => permit.number) == ["BP-1"]
  expect register.addresses.map(address => address.text) == ["12 Oak St"]
}

test "a register that can't be trusted is refused" {
  expect refusal("id,address\n1,2 Oak St") == "the first line has no column called permit"
  expect refusal("permit,town\n1,Ely") == "the first line has no column called address"
  expect refusal("permit,address\n") == "it lists no permits"
  expect refusal("permit,address\n,2 Oak St") == "line 2: a permit number needs a digit"
  expect refusal("permit,address\nBP-1,2 Oak St\nbp 01,4 Oak St") == "line 3: bp 01 repeats BP-1"
  expect refusal("permit,address\nBP-1,2 Oak St,Ely")
    == "a row has a different number of cells than the header, on line 2"
}

test "a damaged register is read or refused" (position: u8, byte: u8) {
  var damaged = copy sample.bytes
  damaged[Int(position) % damaged.size] = byte
  _ = refusal(damaged.utf8_lossy())
}

// Each of these is a different street.
const street_names: List<Text> = [
  "Main St",
  "Main St N",
  "Main St S",
  "Main St N.W.",
  "North Main Street",
  "Main St Extension",
  "County Road 12",
  "County Road 14",
  "County Road 12A",
  "County Road B",
  "Route 66",
  "Avenue A",
  "Old Court",
  "Old Court Road",
  "Old Court Lane",
  "Old Court House Road",
  "Court Street",
  "St James Place",
  "West 5th Avenue",
  "Old Flat Rock Road",
]

const town_names: List<Text> = [
  "Springfield IL 62701",
  "Hartford CT 06101",
  "OMAHA NE 68102-1234",
  "Salt Lake City UT 84101",
  "St. Louis MO 63101",
  "Charleston West Virginia 25301",
  "El Paso, TX 79901",
]

fn register_of(first: Str, second: Str) -> Register {
  parse("permit,address\nBP-1,\"{first}\"\nBP-2,\"{second}\"")
}

fn Register.all_parts(self) -> List<addresses.Parts> { @addresses.map(address => address.parts) }

test "a register reads the same with or without a comma before its towns" {
  (street, town, other_town) = (each(street_names), each(town_names), each(town_names))
  register = register_of("12 {street} {town}", "14 {street} {other_town}")

  // After these, St may be part of the street, as in Old Court St, so they get a warning instead.
  unclear = [town, other_town].count(
    name => name.starts_with("St.") and street is "Old Court" | "St James Place" | "Route 66"
  )
  expect register.warnings.size == unclear
  if unclear > 0 { return }

  expect register.all_parts()
    == register_of("12 {street}, {town}", "14 {street}, {other_town}").all_parts()
  expect register.streets.size == 1
  expect register.addresses[0].text == "12 {street} {town}"
}

test "two streets stay two, with or without a town after them" {
  set_time_limit(120s)
  (first, town) = (each(street_names), each(town_names))
  for second in street_names.filter(street => street != first) {
    for other in ["12 {second}", "12 {second} {town}", "12 {second}, {town}"] {
      expect register_of("12 {first} {town}", other).streets.size == 2
    }
  }
}

test "streets of one town stay apart though they end in words the program doesn't know" {
  odd: List<Text> = [
    "Old Court", "Old Court Mews", "Old Court Chase", "Old Court St", "Old Court North",
    "Old Court South", "County Road JJ", "County Road KK", "Avenue of Oaks", "Avenue of Elms",
    "N St James Close", "N St John Close", "Broadway", "Broadway East", "Camino Real",
    "Camino Alto",
  ]

  (first, town) = (each(odd), each(town_names + ["West Haven CT 06516", "Federal Way WA 98003"]))
  for second in odd.filter(street => street != first) {
    expect register_of("12 {first} {town}", "12 {second} {town}").streets.size == 2
  }
}

test "however many rows a town has, and however each is written, its streets stay apart" (
  seed: u64,
) {
  set_time_limit(120s)
  var rng = random.new(seed)
  endings = [
    "", "", " Court", " Road", " St", " Mews", " Chase", " N", " North", " 12", " B", " Extension",
  ]
  town = rng.choice(town_names + ["West Haven CT 06516"]) else panic("there are towns")
  var written = "permit,address", plain = "permit,address"
  for row in 0..2 + rng.below(8) {
    street = "Old{endings[2 + rng.below(3)]}{endings[rng.below(12)]}{endings[rng.below(12)]}"
    joint = ["", "", ",", " Apt 4", " #4"][rng.below(5)]
    written.add("\nBP-{row},\"12 {street}{joint} {town}\"")
    plain.add("\nBP-{row},12 {street}")
  }

  (guessed, truth) = (parse(written).row_streets(), parse(plain).row_streets())
  for row, street in guessed { expect truth[guessed.find(street) else row] == truth[row] }
}

fn Register.row_streets(self) -> List<Text> {
  @permits.map(permit => @addresses[permit.address else panic("it has an address")].parts.street)
}

test "if it's unclear where a street ends, the warning gives the line" {
  address = each(
    "14 Broadway Springfield IL 62701",
    "14 Broadway Hartford CT 06101",
    "14 Avenue of the Americas New York NY 10013",
    "14 St James Close Springfield IL 62701",
    "14 Oak Street Federal Way WA 98003",
    "14 Oak Street West Hartford CT 06107",
    "14 Oak Street Port St Lucie FL 34952",
    "14 Oak Street O'Fallon IL 62269",
    "14 Old Court Mews Springfield IL 62701",
    "Springfield IL 62701",
  )

  warnings = register_of("12 Old Court Springfield IL 62701", address).warnings
  expect warnings.size == 1 and warnings[0].starts_with("line 3: BP-2 ")
}

test "whatever a column of marks is called, they're either read or warned of once" {
  known = each(true, false)
  heading: Text = if known {
    "Related {each("To", "Permit", "Permits", "Permit No.", "Permit Nos.", "permit_number", "Permit Numbers")}"
  } else {
    each("Master", "Parent Permit", "See also", "")
  }

  marks = each("BP-3", " bp 03 ", "BP-3; BP-4;", "BP-4,BP-3")
  register = parse(
    "permit,{heading},address\nBP-1,\"{marks}\",2 Oak St\nBP-2,\"{marks}\",4 Oak St\nBP-3,,6 Oak St\nBP-4,,8 Oak St"
  )
  expect register.agree(register.permit("BP-1"), register.permit("BP-3")) == known

  column: Text = if heading.is_empty() { "column 2" } else { "the column \"{heading}\"" }
  advice =
    `has other rows' permit numbers but isn't read, so call it "related" if it marks relatives`
  expect register.warnings.join("\n") == if known { "" } else { "{column} {advice}" }
}

test "each unread column of marks gets its warning, and no other column does" {
  cell = each("", " ; ", "BP-1", "BP-1;BP-2", "BP-9", "BP-2;BP-9", "see BP-2", "2")
  warnings =
    parse("permit,address,A,B,C\nBP-1,2 Oak St,n/a,{cell},BP-2\nBP-2,4 Oak St,BP-1,,").warnings
  expect warnings.map(warning => copy warning.cut_text(" has").0)
    == [`the column "C"`, `the column "A"`]
}
