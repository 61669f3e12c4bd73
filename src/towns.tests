// Each address's street, with a question mark if it's unsure.
fn streets(texts: [Text]) -> List<Text> {
  read_all(texts).map(reading => {
    "{reading.parts?.street else ""}{if reading.is_unsure { "?" } else { "" }}"
  })
}

test "a flat or a comma shows where a street ends" {
  rest = each(" Apt 4 Hartford CT 06101", " #4 Salem, OR 97301", ", Washington 20001")
  expect streets(["14 Old Court Mews{rest}", "14 Broadway{rest}"]) == ["oldctmews", "broadway"]
}

test "a town is found in other forms of an address, and needn't be there" {
  text = each(
    "Flat 2, 14 Oak Ct Salem OR 97301",
    "14 Oak Ct Salem OR 97301, USA",
    "Oak Ct 14 Salem OR 97301",
    "10400 Oak Ct Hartford CT, 06101",
    "14 Oak Ct, OR 97301",
    "14 Oak Ct, 97301",
  )

  expect streets([text]) == ["oakct"]
}

test "nothing is taken for a town without a state and a ZIP code" {
  expect streets(["14 Old Court Mews", "14 Oak St Salem"]) == ["oldctmews", "oakstsalem"]
}

test "a word that only some of a street's towns have stays with the street" {
  expect streets([
    "14 Old Court Mews New Haven CT 06510",
    "14 Old Court{each("", ",", " Apt 4", " #4")} New Haven CT 06511",
  ]) == ["oldctmews?", "oldct"]
}

test "a street that's lengthened by a word of its town doesn't join another row's" {
  expect streets([
    "14 Old Court Mews Chase Salem OR 97301",
    "14 Old Court Chase Salem OR 97301",
    "14 Old Court Mews, Salem OR 97301",
  ]) == ["oldctmewschase?", "oldct", "oldctmews"]
}

test "a word that may be the town's stays with the street, but never joins another town's street" {
  expect streets(["100 Main Street North Salem OR 97301"]) == ["mainstn?"]
  expect streets(["100 Main St North Haven CT 06473", "100 Main St N Hamden CT 06514"])
    == ["mainstnhavenct<6473>?", "mainstn"]
}

test "a word that may begin a town never joins a street to one of that town" {
  expect streets(["100 Main St North Haven CT 06473", "100 Main St N, North Haven CT 06473"])
    == ["mainstnhavenct<6473>?", "mainstn"]
}

test "any words before a state can be read" (lines: List<List<u8>>) {
  pieces = ["14", "A", "Oak", "St", "Court", "North", "Apt", "#", ",", "5th", "CT", "06101", "-"]
  texts =
    lines.map(line => line.map(pick => pieces[Int(pick) % pieces.size]).join(" ") + " CT 06101")
  expect read_all(texts).size == lines.size
}
