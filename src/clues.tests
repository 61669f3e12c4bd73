const sample = """
  permit,address
  BP-2021-0042,12 Oak Street
  BP-2021-0042-A,12 Oak Street
  BP-2021-0043,12A Oak Street
  BP-7,3 Front Street
  BP-8,5 Elm Road
  BP-9,5 Elm Avenue
  2021-0004,1042 North Main Street
  1042,8 O'Brien Lane
  5150,Hauptstraße 6
  2021,9 Elm Road
  """

fn show(register: Register, clues: Clues) -> Text {
  shown: List<Text> = clues.subjects.map(subject => match subject {
    :permit(permit) => register.permits[permit].number
    :address(address) => register.addresses[address].text
    :street(street) => register.streets[street]
  })

  shown.join(" + ")
}

fn in_file(name: Str) -> Text {
  known = register.parse(sample)
  show(known, Finder(known).read_file(name))
}

fn in_folder(name: Str) -> Text {
  known = register.parse(sample)
  show(known, Finder(known).read_folder(name))
}

test "a permit number is found however it's punctuated" {
  name = each("BP-2021-0042.pdf", "plan bp_2021_42.pdf", "BP20210042plan.pdf", "x(BP 2021.0042)")
  expect in_file(name) == "BP-2021-0042"
}

test "a permit number is matched whole, and the longest wins" {
  expect in_file("BP-2021-0042-A.pdf") == "BP-2021-0042-A"
  expect in_file(each("BP-2021-00421.pdf", "BP-77.pdf", "XBP-7.pdf", "BP.pdf")) == ""
}

test "an address is found however it's abbreviated" {
  expect in_file(each("12 Oak St.pdf", "survey_12_oak_street", "12OakSt", "12 Oak.pdf"))
    == "12 Oak Street"
  expect in_file("12a oak st") == "12A Oak Street"
  expect in_file("1042 N Main St") == "1042 North Main Street"
  expect in_file("8 OBRIEN LN") == "8 O'Brien Lane"
  expect in_file("Plan Hauptstraße 6.pdf") == "Hauptstraße 6"
}

test "another house or another street is no match" {
  expect in_file(each("112 Oak St", "12B Oak St", "12 Oak Ave", "5 Elm", "Oak St.pdf")) == ""
}

test "a house number without its street says nothing, even if a permit has that number" {
  house = each("12", "12A", "3", "1042", "No. 12", "#1042")
  name = each("{house}", "{house}.pdf", "{house} plans", "photo {house}.jpg", "{house} St")
  expect in_file(name) == "" and in_folder(name) == ""
}

test "dates, counters and ordinary words aren't mistaken for clues" {
  expect in_file(
    each(
      "2021-04-12 Oak St.jpg",
      "2021_04_12 Oak St.jpg",
      "100-12 Oak St.pdf",
      "2021-04 report.pdf",
      "2021 budget.xls",
      "IMG_5150.jpg",
      "5150 Unlisted Road.pdf",
      "5150 West 5th Avenue.pdf",
      "5150 W 42 St.pdf",
      "Roofing permit 1042 Unlisted Road.pdf",
      "3 Front elevation.pdf",
      "Photo 3 Front.jpg",
      "03 Front.jpg",
      "Oak St 12.jpg",
    )
  ) == ""

  expect in_file("2021-04-30-12-Oak-St.jpg") == "12 Oak Street"
}

test "a permit number of digits alone counts where it's plainly one" {
  expect in_file("plan 2021-0004.pdf") == "2021-0004"
  expect in_file("5150 plan.pdf") == "5150"
  expect in_file("5150 - 12 Oak St.pdf") == "5150 + 12 Oak Street"
  expect in_file("Permit No. 1042.pdf") == "1042"
}

// Each name is built from what it means, so the test knows what has to be found in it.
test "a name that starts with a permit's number gives that permit, however the office numbers" {
  number =
    each("BP-2021-0042", "B21-42", "2021-0042", "2021-11", "21-00042", "2021/104", "20210042")
  site = each("7 Elm Rd", "14 Oak Street", "1200 West 5th Avenue")
  known = register.parse("permit,address\n{number},{site}")
  finder = Finder(known)
  for work in ["", "Deck", "Lee garage", "plan 2", "2021-04-12"] {
    for place in ["", site] {
      for gap in [" ", "_", " - "] {
        parts: List<Text> = [number.replace("/", "-"), work, place]
        name = parts.filter(part => part != "").join(gap)
        expect (name, show(known, finder.read_folder(name))) == (name, number)
        expect (name, show(known, finder.read_file("{name}.pdf"))) == (name, number)
      }
    }
  }
}

// The ways to write the numbers from 1 to `last` in a date.
fn written_up_to(last: Size) -> List<Text> {
  List.filled_by(last, n => "{n + 1}") + List.filled_by(last, n => (n + 1).zero_pad(2))
}

test "three numbers hide a permit just if they could be a date" {
  set_time_limit(120s)
  (months, days) = (written_up_to(12), written_up_to(31))
  numbers = Set.of(written_up_to(33) + ["0", "00", "99"])
  (joint, is_year_first) = (each("-", "_"), each(true, false))
  for first in numbers {
    for second in numbers {
      parts: List<Text> = if is_year_first {
        ["2021", first, second]
      } else {
        [first, second, "2021"]
      }

      is_date = (months.has(first) and days.has(second))
        or (not is_year_first and days.has(first) and months.has(second))

      number = parts[..if is_year_first { 2 } else { 3 }].join("-")
      known = register.parse("permit,address\n{number},")
      name = "{parts.join(joint)} plans"
      expect (name, show(known, Finder(known).read_folder(name)))
        == (name, if is_date { "" } else { number })
    }
  }
}

test "a permit is found after a date, even an impossible one" {
  date = each("2021-11-05", "2021-13-05", "2021-00-00", "45-45-2021")
  name = "{date}-2021-42".replace("-", each("-", ".", "_"))
  known = register.parse("permit,address\n2021-42,")
  expect show(known, Finder(known).read_folder(name)) == "2021-42"
}

test "a copy's name gives the permit that the original's does, however the office numbers" {
  number = each("BP-2021-0041", "B21", "2021-0041", "5150")
  (joint, count) = (each("-", ".", " ", "/0"), each(1, 12))
  known =
    register.parse("permit,address\n{number},\n{number}{joint}{count},\n{number}-{count}-{count},")
  finder = Finder(known)
  stems: List<Text> = [number, "plan {number}", "{number}-{count}"]
  for stem in stems {
    for extension in ["", ".pdf", ".tar.gz", ".numbers"] {
      original = stem + extension
      for gap in ["", " ", "_"] {
        name = "{stem}{gap}({count}){extension}"
        expect (name, finder.read_file(name).subjects)
          == (name, finder.read_file(original).subjects)
        expect (name, finder.read_folder(name).subjects)
          == (name, finder.read_folder(original).subjects)
      }
    }
  }
}

test "digits in parentheses count if the register has them, or nothing shorter, or more follows" {
  known = register.parse("permit,address\nBP-1,\nBP-1 (1),\nBP-1-2,\nBP-(1)-3,\nBP-2-1,")
  (name, number) = each(
    ("BP-1(1).pdf", "BP-1 (1)"),
    ("BP-1 (1) (2).pdf", "BP-1 (1)"),
    ("BP-1 (3).pdf", "BP-1"),
    ("BP-2 (1).pdf", "BP-2-1"),
    ("BP-1 (2) plans.pdf", "BP-1-2"),
    ("plans (BP-1-2).pdf", "BP-1-2"),
  )

  expect show(known, Finder(known).read_file(name)) == number
}

test "a folder may give the street first" { expect in_folder("Oak St 12") == "12 Oak Street" }

test "a folder may be a street's, and then those in it need only their numbers" {
  known = register.parse(sample)
  finder = Finder(known)
  street = finder.read_folder("Oak Street").subjects[0]
  expect street is :street(_)
  expect show(known, finder.read_folder("12A", street)) == "12A Oak Street"
  expect show(known, finder.read_folder("3", street)) == ""
}

test "a permit's own address adds nothing, but another does" {
  expect in_folder(each("BP-7 3 Front St", "3 Front St (BP-7)", "BP-7 - 3 Front")) == "BP-7"
  expect in_file("12 Oak St letter to BP-7.pdf") == "BP-7 + 12 Oak Street"
}

test "the rest of a name gives its kind and its serial number" {
  known = register.parse(sample)
  clues = Finder(known).read_file("BP-7 Site plan 02 2021-04-12.pdf")
  expect clues.kind == "siteplan" and clues.serial == 2
}

test "any name can be read" (name: Text) { _ = (in_file(name), in_folder(name)) }
