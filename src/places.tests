import ./samples { Office }

// Whether `folder` is known by its contents, when most of them are papers that name `subject`.
// PL-22-1 is related to BP-21-1, and to BP-19-1, which isn't registered.
fn is_known(folder: Str, subject: Str, others: [Text] = []) -> Bool {
  papers = List.filled_by(others.size + 2, n => "{subject} page {n}.pdf")
  paths = (papers + others).map(path => "{folder}/{path}")
  office = Office(paths, "PL-22-1,5 Ash Way,BP-21-1;BP-19-1")
  find(office.known, office.names)[folder.split('/').count()].is_inferred
}

test "a year or an inbox is never known by its contents, but a name with more in it may be" {
  (shelf, subject) = (each("", "Permits/", "Ash Way/"), each("PL-22-1", "5 Ash Way"))
  name = each("1900", "2021", "2099", "Inbox", "InBox", "Incoming", "Scans")
  spellings: List<Text> = [name, name.lower_ascii(), name.upper_ascii()]
  for spelling in spellings {
    expect not is_known(shelf + spelling, subject)
    expect is_known("{shelf}Smith {spelling}", subject)
  }
}

table Neighbor          | paths: Str                        | is_stranger: Bool {
  permit                | "BP-20-1 (#)/"                    | true
  unregistered          | "BP-19-7 (#)/"                    | true
  known_by_contents     | "Lee #/BP-20-2 a;Lee #/BP-20-2 b" | true
  relative              | "BP-21-1 (#)/"                    | false
  unregistered_relative | "BP-19-1 (#)/"                    | false
  shared_with_relative  | "BP-20-1 and BP-21-1 (#)/"        | false
  document              | "BP-20-1 (#).pdf"                 | false
  link                  | "BP-20-1 (#) -> /gone"            | false
  deeper                | "Old #/BP-20-1/"                  | false
}

test "an ordinary folder is known by its contents, unless three strangers are directly in it" {
  set_time_limit(120s)
  subject = each("PL-22-1", "5 Ash Way")
  (two, third) = (each(Neighbor.all), each(Neighbor.all))
  var paths = List<Text>()
  for n, neighbor in [two, two, third] {
    paths.append(neighbor.paths.replace("#", "{n}").split(';').map(path => copy path))
  }

  expect is_known("Smith garage", subject, paths) == not (two.is_stranger and third.is_stranger)
}
