fn keys(text: Str) -> Text? { parse(text).map(parts => "{parts.house} {parts.street}") }

test "the ways to write one address give the same parts" {
  written = each(
    "12 Oak Street",
    "12 OAK ST.",
    "12 Oak St, Springfield 01101",
    "12 Oak St Apt 4",
    "12 Oak St #4",
    "Flat 2, 12 Oak Street",
    "Oak Street 12",
  )

  expect keys(written) == "<12> oakst"
}

test "house numbers may have a letter or a range, and streets may have numbers" {
  expect keys("12A Oak St") == "<12>a oakst"
  expect keys("12-14 Oak St") == "<12><14> oakst"
  expect keys("12-14 St James Place") == "<12><14> stjamespl"
  expect keys("12 - 5th Avenue") == "<12> <5>thave"
  expect keys("12 - 42 St") == "<12> <42>st"
  expect keys("12-A Street") == "<12> ast"
  expect keys("12-N-Main-St") == "<12> nmainst"
  expect keys("12 West 5th Avenue") == "<12> w<5>thave"
  expect keys("12 Old Flat Rock Road") == "<12> oldflatrockrd"
}

test "no way of writing the house or the part of it changes the street" {
  street = each("Oak Street", "N Main St", "5th Avenue", "42 St", "8 Mile Road", "Rue Ste Anne")
  house = each(
    "12",
    "12A",
    "12-A",
    "12 1/2",
    "12½",
    "12 ½",
    "12-14",
    "12 - 14",
    "12–14",
    "12 & 14",
    "12A-12B",
  )

  address = "{house} {street}"
  for part in ["Apt 4", "Unit B", "Suite 200", "Ste. 200", "Bldg C", "Floor 2", "Fl 2", "Lot 4"] {
    for text in [address, "{address} {part}", "{address}\n{part}", "{part}, {address}"] {
      expect (text, parse(text)?.street) == (text, key_of(words.split(street)))
    }
  }
}

test "an address needs both a house number and a street" {
  expect parse(each("", "12", "12A", "12 B", "12-14", "Oak Street", "Lot 4", "Lot 4, Oak St"))
    is none
}

test "a street has a short form only if enough of it is left" {
  expect parse("12 Oak Street")?.short_street == "oak"
  expect parse(each("12 E Street", "12 North Street", "12 5th Avenue", "12 Broadway"))?.short_street
    is none
}

test "any text is read or refused" (text: Text) { _ = parse(text) }
