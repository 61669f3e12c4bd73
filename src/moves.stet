// Moves the strays that clerks have marked. No other module changes anything on the disk.
import io
import printf
import system
import ./arrangement { Arrangement }
import ./decisions { Lookup, Move }
import ./layout { Layout }
import ./register { PermitId }
import ./survey { Finding }

// Why a stray is left, in the order in which they're tried. The system's own reasons come last.
table Refusal | reason: Str {
  not_listed  | "it isn't on the list"
  no_home     | "its home isn't a folder in the tree"
  home_inside | "its home is inside it"
  name_taken  | "that name is taken there"
  would_bury  | "a permit would be buried there"
}

// The folder that a stray has moved to. `route` has the names that lead there from the top.
data Destination { route: List<Text>, is_new: Bool }

// The permit whose folder the stray is waiting for, if it's a document that names one with none.
fn awaited_permit(office: Layout, finding: Finding) -> PermitId? {
  :permit(permit) = finding.stray.subject else return none
  is_waiting = finding.home.gap is :no_folder_yet and not office.tree.is_folder(finding.stray.at)
  if is_waiting { permit } else { none }
}

const hiding_marks = ascii_set(".~")

// A permit's number, as one name that clerks and the survey will see.
fn folder_name(number: Str) -> Text { number[number.skip(0, hiding_marks)..].replace("/", "-") }

fn path_in(route: [Text], name: Str) -> Text { (route + [name]).join("/") }

// Whether the disk has a folder there, with no link on the way.
fn has_folder(top: io.Folder, path: Str) -> Bool {
  found = top.stat(path) catch io.Error { reason: :link, .. } { return false }
  found?.kind is some(:folder)
}

// Whether the permit's folder at `route` has yet to be made. One that's there already will do,
// unless it's known to be another's, as a house's or a year's may be if the number is digits alone.
fn needs_making(
  top: io.Folder,
  now: Arrangement,
  permit: PermitId,
  home: Size,
  route: [Text],
) -> Bool {
  found = top.stat(route.join("/")) else return true
  is_usable = found.kind is :folder
    and (now.has_new_folder(permit, home) or not now.has_known_folder(home, route[route.size - 1]))
  if not is_usable { fail Refusal.name_taken }

  false
}

// This saves even a folder that was there, since a power cut could take one that a killed run made,
// and the document with it. The home is opened first so that it's never made again if it has gone.
fn make_folder(top: io.Folder, path: Str, is_new: Bool) {
  claim before io.Folder.remove_folder_if_empty(_, removed, _) {
    removed == path and is_new and io.Folder.with_parent failed
  }

  top.with_parent(path, (home, name) => home.make_folders(name)) catch e {
    // A disk may fail only as it saves a folder that it has made. The first failure is the reason.
    if is_new {
      _ = top.remove_folder_if_empty(path) catch _ { fail e }
    }

    fail e
  }
}

// Fails if the stray has gone since the survey, or has turned into another kind of thing.
fn stat_stray(top: io.Folder, path: Str, is_folder: Bool) -> system.Stat {
  stray = top.stat(path) else fail top.error(path, :missing)
  if stray.kind != (if is_folder { :folder } else { :file }) { fail Refusal.not_listed }
  stray
}

// The system checks that the name is free and renames in one step, so neither a kill nor another
// clerk can come between them.
fn rename(top: io.Folder, from: Str, to: Str, stray: system.Stat) {
  claim if succeeds {
    io.Folder.rename_new(_, from, to) returned _
      or any io.Folder.stat(_, path) returned some(there) {
        path == to and there.is_same_file(stray)
      }
  }

  top.rename_new(from, to) catch e {
    // A disk may fail only as it saves a move that it has made.
    has_moved = top.stat(to) is some(there) and there.is_same_file(stray) and not top.exists(from)
    if has_moved {
      Log.line(
        "strays: the disk failed after moving {to}, so a power cut may bring its old name back"
      )
    } else if e.reason is :exists {
      fail Refusal.name_taken
    } else {
      fail e
    }
  }
}

// Moves the stray into its home, or into the folder there of the permit that it's waiting for.
fn move_stray(
  top: io.Folder,
  edit now: Arrangement,
  stray: Size,
  home: Size,
  awaited: PermitId?,
) -> Destination {
  claim before io.Folder.rename_new(_, _, _, _, _) {
    Arrangement.would_bury(_, stray, home) returned false
  }

  claim before io.Folder.make_folders(_, _, _, _) {
    awaited is some(permit) and Arrangement.would_bury_new_folder(_, permit, home) returned false
  }

  // Once the folder is made, only a failure of the move itself leaves the row.
  claim if fails { make_folder never returned _ or rename failed }
  claim if succeeds { (make_folder returned _) == (awaited is not none) }

  // The stray was renamed into the folder that's returned, under its own name.
  claim if succeeds {
    any rename(_, _, path, _) returned _ {
      path == path_in(result.route, (old now).office.tree.entries[stray].name)
    }
  }

  if now.holds(stray, home) { fail Refusal.home_inside }

  var route = now.route(home), would_bury = now.would_bury(stray, home), is_new = false
  home_path = route.join("/")
  if awaited is some(permit) {
    route.push(folder_name(now.office.register.permits[permit].number))
    would_bury = would_bury or now.would_bury_new_folder(permit, home)
  }

  from = now.route(stray).join("/")
  to = path_in(route, now.office.tree.entries[stray].name)
  {
    if not has_folder(top, home_path) { fail Refusal.no_home }
    is_new = awaited is some(permit) and needs_making(top, now, permit, home, route)
    if top.exists(to) { fail Refusal.name_taken }
  } catch io.Error(e) {
    if not would_bury { fail e }
  }

  if would_bury { fail Refusal.would_bury }
  found = stat_stray(top, from, now.office.tree.is_folder(stray))

  if awaited is some(permit) {
    make_folder(top, route.join("/"), is_new)
    now.note_new_folder(permit, home)
  }

  rename(top, from, to, found)
  now.note_move(stray, home)
  Destination { route, is_new }
}

// Moves the row's stray, or fails with the reason to leave it. `listed` has each listed stray, with
// any permit whose folder it's waiting for.
fn take_row(
  top: io.Folder,
  edit now: Arrangement,
  listed: Map<Size, PermitId?>,
  lookup: Lookup,
  row: Move,
) -> Destination {
  stray = lookup.entry(row.stray) else fail Refusal.not_listed
  if not listed.has(stray) { fail Refusal.not_listed }

  home = lookup.entry(row.home) else fail Refusal.no_home
  if not now.office.tree.is_folder(home) { fail Refusal.no_home }

  move_stray(top, edit now, stray, home, listed[stray])
}

fn print_line(line: Str) { io.write_stdout(printf.replace_control_chars(line) + "\n") }

fn print_move(stray: Str, destination: Destination) {
  folder = if destination.route.is_empty() { "." } else { destination.route.join("/") }
  print_line("Moved {stray} to {folder}/{if destination.is_new { " (a new folder)" } else { "" }}")
}

// Takes the rows in order, and returns whether all were moved. It fails only if a line can't be
// printed, since clerks would have no record of any later move.
pub fn carry_out(top: io.Folder, office: Layout, found: [Finding], rows: [Move]) -> Bool {
  // Only a listed stray is moved, and only to the home that a row gives it.
  claim never uses io.Folder.rename_new except [move_stray]
  claim before move_stray(_, _, stray, _, _) {
    any finding in found { finding.stray.at == stray and not finding.is_kept }
  }

  claim before move_stray(_, _, stray, home, _) {
    any row in rows {
      (any Lookup.entry(_, path) returned at { path == row.stray and at == stray })
        and (any Lookup.entry(_, path) returned at { path == row.home and at == home })
    }
  }

  // A folder is made for a listed document that names a permit with none, and for nothing else.
  claim never uses io.Folder.make_folders except [move_stray]
  claim before move_stray(_, _, stray, _, awaited) {
    any finding in found {
      is_waiting = finding.home.gap is :no_folder_yet and not office.tree.has_folder(stray)
      finding.stray.at == stray and not finding.is_kept and match awaited {
        some(permit) => is_waiting and finding.stray.subject == :permit(permit)
        none => not (is_waiting and finding.stray.subject is :permit(_))
      }
    }
  }

  // A line gives the folder that its own move went into.
  claim before print_move(_, given) { last move_stray returned reached and given == reached }

  claim before move_stray(_, _, _, _, _) { print_line never failed }
  claim if succeeds { result == (take_row never failed) }

  listed = Map.of(
    found.filter(finding => not finding.is_kept),
    finding => (finding.stray.at, awaited_permit(office, finding)),
  )
  lookup = Lookup(office.tree, rows.map(row => row.stray) + rows.map(row => row.home))
  var now = Arrangement(office), are_all_moved = true
  for row in rows {
    shown: Text = if lookup.entry(row.stray) is some(at) { office.tree.path(at) } else { row.stray }
    destination = take_row(top, edit now, listed, lookup, row) catch e {
      match e {
        Refusal(refusal) => print_line("Left {shown}: {refusal.reason}")
        io.Error(error) => print_line("Left {shown}: {error.reason}")
      }

      are_all_moved = false
      continue
    }

    print_move(shown, destination)
  }

  if not rows.is_empty() { print_line("") }
  are_all_moved
}
