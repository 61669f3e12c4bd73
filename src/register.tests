const sample = """
  permit,address,related
  BP-1,12 Oak Street,BP-3
  BP-2,12 OAK ST,
  BP-3,7 Elm Road,bp 4; BP-99
  BP-4,9 Elm Road,
  BP-5,Lot 4,
  """

fn Register.permit(self, number: Str) -> Subject {
  :permit(@find_permit(number) else panic("the sample has it"))
}

fn Register.address_of(self, number: Str) -> Subject {
  @wider(@permit(number)) else panic("it has an address")
}

fn Register.street_of(self, number: Str) -> Subject {
  @wider(@address_of(number)) else panic("an address has a street")
}

fn refusal(text: Str) -> Text {
  _ = parse(text) catch e { return e.message }
  "accepted"
}

test "a mark relates two permits both ways, and no others" {
  register = parse(sample)
  agrees = [("BP-1", "BP-3"), ("BP-3", "BP-4"), ("BP-1", "BP-4"), ("BP-1", "BP-2")].map(
    ((a, b)) => (
      register.agree(register.permit(a), register.permit(b)),
      register.agree(register.permit(b), register.permit(a)),
    )
  )

  expect agrees == [(true, true), (true, true), (false, false), (false, false)]
}

test "an address or a street agrees with its permits and their relatives" {
  register = parse(sample)
  oak = register.address_of("BP-1")
  expect oak == register.address_of("BP-2")
  expect register.agree(oak, register.permit("BP-2"))
  expect register.agree(oak, register.permit("BP-3"))
  expect register.agree(oak, register.address_of("BP-3"))
  expect not register.agree(oak, register.permit("BP-4"))
  expect not register.agree(oak, register.address_of("BP-4"))
  expect register.agree(register.street_of("BP-3"), register.permit("BP-4"))
  expect not register.agree(register.street_of("BP-3"), register.permit("BP-2"))
  expect not register.agree(register.street_of("BP-3"), register.street_of("BP-2"))
}

test "no address contradicts a permit that has none" {
  register = parse(sample)
  expect register.agree(register.permit("BP-5"), register.address_of("BP-1"))
  expect not register.agree(register.permit("BP-5"), register.permit("BP-1"))
}

test "odd rows are kept, with a warning" {
  expect parse(sample).warnings == [
    "line 6: BP-5 has no house number and street to look for",
    "line 4: the related permit BP-99 isn't in the register",
  ]
}

test "a spreadsheet's export is read" {
  register = parse("\u{feff}Owner;Site Address;Permit No.\r\nAnn; 12 Oak St ; BP-1 \r\n;;\r\n")
  expect register.permits.map(permit => permit.number) == ["BP-1"]
  expect register.addresses.map(address => address.text) == ["12 Oak St"]
}

test "a register that can't be trusted is refused" {
  expect refusal("id,address\n1,2 Oak St") == "the first line has no column called permit"
  expect refusal("permit,town\n1,Ely") == "the first line has no column called address"
  expect refusal("permit,address\n") == "it lists no permits"
  expect refusal("permit,address\n,2 Oak St") == "line 2: a permit number needs a digit"
  expect refusal("permit,address\nBP-1,2 Oak St\nbp 01,4 Oak St") == "line 3: bp 01 repeats BP-1"
  expect refusal("permit,address\nBP-1,2 Oak St,Ely")
    == "a row has a different number of cells than the header, on line 2"
}

test "a damaged register is read or refused" (position: u8, byte: u8) {
  var damaged = copy sample.bytes
  damaged[Int(position) % damaged.size] = byte
  _ = refusal(damaged.utf8_lossy())
}
