// Words the findings for clerks.
import csv
import printf
import ./layout { Layout }
import ./register { Subject }
import ./rules
import ./strays { Host, Stray }
import ./survey { Finding }

// `at` is the entry that has the subject.
fn describe(office: Layout, subject: Subject, at: Size) -> Text {
  match subject {
    :permit(id) => {
      permit = office.register.permits[id]
      address = permit.address else return permit.number
      "{permit.number} ({office.register.addresses[address].text})"
    }
    :address(id) => office.register.addresses[id].text
    :street(_) => office.tree.entries[at].name
  }
}

fn what(office: Layout, finding: Finding) -> Text {
  if not office.tree.is_folder(finding.stray.at) { return "a document" }
  "a folder with {finding.file_count.with_noun("file", "files")}"
}

fn filed_under(office: Layout, host: Host) -> Text {
  if host.subject is some(subject) {
    "it's filed under {describe(office, subject, host.at)}"
  } else {
    "it's filed under {office.tree.entries[host.at].name}, a permit that isn't in the register"
  }
}

fn why(office: Layout, stray: Stray) -> Text {
  proved require rules.can_be_worded(office, stray)
  claim never panics

  subject = describe(office, stray.subject, stray.at)
  says = if office.places[stray.at].is_numbered_house {
    "the names in it say"
  } else {
    "its name says"
  }

  match stray.cause {
    :name(host) => "{says} {subject}, but {filed_under(office, host)}"
    :contents(host) => "the names in it say {subject}, but {filed_under(office, host)}"
    :in_permitless_house(house) => {
      name = office.tree.entries[house].name
      "{says} {subject}, but it's filed under {name}, a house that isn't in the register"
    }
    :collection(host, permits) =>
      "it holds the folders of {subject} and {permits - 1} more, but {filed_under(office, host)}"
    :loose => "it's about {subject}, but lies outside every permit's folder"
    :other_year(_) => {
      verb = if office.places[stray.at].is_owner { "is" } else { "holds" }
      "it {verb} the folder of {subject}, but it's among another year's permits"
    }
  }
}

fn gap_answer(finding: Finding) -> Str {
  match finding.home.gap.fit() {
    :matching => "yes"
    :absent => "no"
    :unknown => "unknown"
  }
}

fn gap_detail(office: Layout, finding: Finding) -> Text {
  match finding.home.gap {
    :missing_folder => "its folder is missing there"
    :broken_link(link) => "the link {office.tree.path(link)} still looks for it there"
    :skipped_number(number) => "the series there skips number {number}"
    :lacks_usual(share) =>
      "it has none, unlike {share.having} of {share.total} other permit folders"
    :empty => "the folder there is empty"
    :name_taken => "that name is already taken there, so compare the two before moving it"
    :no_folder_yet => "there's no folder for it yet, and this is where one would go"
    :nothing_missing => "nothing like it seems to be missing there"
    :no_folder_found | :unreadable => "part of the tree couldn't be read"
  }
}

fn notes(finding: Finding) -> List<Text> {
  var lines = List<Text>()
  if finding.home.rivals > 0 {
    lines.push("{finding.home.rivals + 1} permits at this address have folders")
  }

  if finding.is_mixed {
    lines.push("not everything in it belongs together, so survey again after moving it")
  }

  lines
}

fn summary(office: Layout, stray_count: Int, is_complete: Bool) -> Text {
  strays = if stray_count == 0 {
    "No likely strays"
  } else {
    stray_count.with_noun("likely stray", "likely strays")
  }

  files = office.tree.file_count(0).with_noun("file", "files")
  folders =
    (office.tree.entries.count(entry => entry.kind is :folder) - 1).with_noun("folder", "folders")

  // Too few of these is the sign of a wrong register, or of a wrong top folder.
  known = office.places.count(place => place.is_owner)
  caveat = if is_complete {
    ""
  } else {
    "\nPart of the tree couldn't be read, so there may be more."
  }

  "{strays} among {files} in {folders} ({known} matched to the register).{caveat}\n"
}

pub fn as_text(office: Layout, findings: [Finding], is_complete: Bool) -> Text {
  proved require every finding in findings { rules.can_be_worded(office, finding.stray) }

  listed = findings.filter(finding => not finding.is_kept)
  kept_count = findings.size - listed.size
  var text = summary(office, listed.size, is_complete)
  if kept_count > 0 { text.add("Kept as decided: {kept_count.with_commas()}.\n") }

  for index, finding in listed {
    var lines: List<Text> = [
      "{index + 1}. {office.tree.path(finding.stray.at)}",
      "   What: {what(office, finding)}, {finding.confidence().name} confidence",
      "   Why:  {why(office, finding.stray)}",
      "   Home: {office.tree.path(finding.home.folder)}",
      "   Gap:  {gap_answer(finding)}, {gap_detail(office, finding)}",
    ]

    for note in notes(finding) { lines.push("   Note: {note}") }

    text.add("\n")
    for line in lines { text.add(printf.replace_control_chars(line) + "\n") }
  }

  text
}

// A kept stray has no rank.
fn csv_row(office: Layout, finding: Finding, rank: Str) -> List<Text> {
  proved require rules.can_be_worded(office, finding.stray)

  cells: List<Text> = [
    rank,
    finding.confidence().name,
    office.tree.path(finding.stray.at),
    "{finding.file_count}",
    why(office, finding.stray),
    office.tree.path(finding.home.folder),
    gap_answer(finding),
    gap_detail(office, finding),
    notes(finding).join("; "),
    if finding.is_kept { "keep" } else { "" },
  ]

  cells.map(cell => printf.replace_control_chars(cell))
}

pub fn as_csv(office: Layout, findings: [Finding]) -> Text {
  proved require every finding in findings { rules.can_be_worded(office, finding.stray) }

  var writer = csv.Writer.for_people(',')
  writer.write_row([
    "rank", "confidence", "stray", "files", "why", "home", "gap", "detail", "notes", "decision",
  ])
  for index, finding in findings.filter(finding => not finding.is_kept) {
    writer.write_row(csv_row(office, finding, "{index + 1}"))
  }

  for finding in findings {
    if finding.is_kept { writer.write_row(csv_row(office, finding, "")) }
  }

  // Without the byte-order mark, Excel garbles accented names.
  "\u{feff}{writer.take_text()}"
}
