fn texts(name: Str) -> Text { split(name).map(word => word.text).join(" ") }
fn key(name: Str) -> Text { key_of(split(name)) }

test "a name is split at separators, at digits and at capitals" {
  expect texts("BP-2021-0042 site_plan.PDF") == "bp 2021 0042 site plan pdf"
  expect texts("12OakSt") == "12 oak st"
  expect texts(" -- ") == ""
}

test "accents don't count, however they were typed" {
  expect texts("Pe\u{f1}a") == "pena" and texts("Pen\u{303}a") == "pena"
  expect texts("УЛИЦА Мира") == "улица мира"
}

test "a word knows how it's attached" {
  expect split("12A-14 - 3, 4").map(word => word.joint)
    == [:apart, :touching, :hyphen, :linked, :apart]
}

test "keys ignore punctuation and leading zeros, but keep numbers apart" {
  expect key("O'Brien") == key("OBRIEN")
  expect key("BP-21-042") == key("bp 21 42")
  expect key("BP-21-42") != key("BP-214-2")
}

test "any name gives words that are all digits or have none" (name: Text) {
  for word in split(name) {
    expect word.text.size > 0 and word.text.bytes.all(byte => byte.is_digit() == word.is_number)
  }
}
