// Moves the strays that clerks have marked. No other module changes anything on the disk.
import io
import printf
import system
import ./arrangement { Arrangement }
import ./decisions { Lookup, Move }
import ./layout { Layout }
import ./register { PermitId }
import ./survey { Finding }

// Why a stray is left, in the order in which they're tried. The system's own reasons come last.
table Refusal | reason: Str {
  not_listed  | "it isn't on the list"
  no_home     | "its home isn't a folder in the tree"
  home_inside | "its home is inside it"
  name_taken  | "that name is taken there"
  would_bury  | "a permit would be buried there"
}

// Where in its home a stray goes. All but the first are the folder of a document's permit.
type Spot =
  | home_itself
  | new_folder(PermitId)
  | old_folder(PermitId)
  | buried_folder  // an old one too, but no run can have made it, so it needn't be saved

// The folder that a stray moves to. `route` has the names that lead there from the top.
data Destination { route: List<Text>, spot: Spot }

// The folder of the permit that a document is listed for. It's awaited if the survey found none.
data Wanted { permit: PermitId, name: Text, is_awaited: Bool }

spec fn is_wanted_by(office: Layout, finding: Finding, wanted: Wanted?) -> Bool {
  is_document = not office.tree.has_folder(finding.stray.at)
  folder = wanted else return not (is_document and finding.stray.subject is :permit(_))
  is_document
    and finding.stray.subject == :permit(folder.permit)
    and folder.is_awaited == (finding.home.gap is :no_folder_yet | :no_folder_found)
}

// The folder to look for in `home`. Only a permit's document has one, and not if its home is in
// that permit's folder already.
fn wanted_folder(now: Arrangement, finding: Finding, home: Size) -> Wanted? {
  claim is_wanted_by(now.office, finding, result)
    or (result is none
      and any Arrangement.is_in_own_folder(_, own, folder, _) returned true {
        finding.stray.subject == :permit(own) and folder == home
      })

  :permit(permit) = finding.stray.subject else return none
  if now.office.tree.is_folder(finding.stray.at) { return none }

  name = folder_name(now.office.register.permits[permit].number)
  if now.is_in_own_folder(permit, home, name) { return none }
  Wanted { permit, name, is_awaited: finding.home.gap is :no_folder_yet | :no_folder_found }
}

const hiding_marks = ascii_set(".~")

// A permit's number, as one name that clerks and the survey will see.
fn folder_name(number: Str) -> Text { number[number.skip(0, hiding_marks)..].replace("/", "-") }

fn path_in(route: [Text], name: Str) -> Text { (route + [name]).join("/") }

// Whether the disk has a folder there, with no link on the way.
fn has_folder(top: io.Folder, path: Str) -> Bool {
  found = top.stat(path) catch io.Error { reason: :link, .. } { return false }
  found?.kind is some(:folder)
}

// A folder that's already at `path` will do, unless it's known to be another's, as a house's or a
// year's may be if the number is digits alone.
fn choose_spot(top: io.Folder, now: Arrangement, wanted: Wanted, home: Size, path: Str) -> Spot {
  claim if succeeds {
    last io.Folder.stat(_, path) returned there
      and (result is :old_folder(_) | :buried_folder) == (there?.kind is some(:folder))
  }

  found = top.stat(path)
  if found?.kind is some(:folder) {
    is_usable = now.has_used_folder(wanted.permit, home)
      or not now.has_anothers_folder(wanted.permit, home, wanted.name)
    if not is_usable { fail Refusal.name_taken }
    is_buried = now.would_bury_folder_of(wanted.permit, home)
    return if is_buried { :buried_folder } else { :old_folder(wanted.permit) }
  }

  if not wanted.is_awaited { return :home_itself }
  if found is not none { fail Refusal.name_taken }
  :new_folder(wanted.permit)
}

// Where the stray would go as the disk now is. Fails if its home has gone, or a name is taken.
fn find_destination(
  top: io.Folder,
  now: Arrangement,
  stray: Size,
  home: Size,
  wanted: Wanted?,
) -> Destination {
  var route = now.route(home), spot = Spot.home_itself
  if not has_folder(top, route.join("/")) { fail Refusal.no_home }
  if wanted is some(folder) {
    spot = choose_spot(top, now, folder, home, path_in(route, folder.name))
    if spot is not :home_itself { route.push(folder.name) }
  }

  if top.exists(path_in(route, now.office.tree.entries[stray].name)) { fail Refusal.name_taken }
  Destination { route, spot }
}

// A document may follow its permit's folder where that's buried already, but can't await one there.
fn would_bury(now: Arrangement, stray: Size, home: Size, wanted: Wanted?) -> Bool {
  now.would_bury(stray, home)
    or (wanted is some(folder)
      and folder.is_awaited
      and now.would_bury_folder_of(folder.permit, home))
}

// Returns where the stray will go, or fails with the first reason to leave it. It changes nothing.
fn plan_move(
  top: io.Folder,
  now: Arrangement,
  stray: Size,
  home: Size,
  wanted: Wanted?,
) -> Destination {
  claim if succeeds and wanted?.is_awaited == true {
    result.spot is :new_folder(_) | :old_folder(_)
  }

  if now.holds(stray, home) { fail Refusal.home_inside }

  buries = would_bury(now, stray, home, wanted)
  destination = find_destination(top, now, stray, home, wanted) catch io.Error(e) {
    // The disk's error comes last, since mending it wouldn't let such a row move.
    if buries { fail Refusal.would_bury }
    fail e
  }

  if buries { fail Refusal.would_bury }
  destination
}

// This saves even a folder that was there, since a power cut could take one that a killed run made,
// and the document with it. The home is opened first so that it's never made again if it has gone.
fn make_folder(top: io.Folder, path: Str, is_new: Bool) {
  claim before io.Folder.remove_folder_if_empty(_, removed, _) {
    removed == path and is_new and io.Folder.with_parent failed
  }

  top.with_parent(path, (home, name) => home.make_folders(name)) catch e {
    // A disk may fail only as it saves a folder that it has made. The first failure is the reason.
    if is_new {
      _ = top.remove_folder_if_empty(path) catch _ { fail e }
    }

    fail e
  }
}

// Fails if the stray has gone since the survey, or has turned into another kind of thing.
fn stat_stray(top: io.Folder, path: Str, is_folder: Bool) -> system.Stat {
  stray = top.stat(path) else fail top.error(path, :missing)
  if stray.kind != (if is_folder { :folder } else { :file }) { fail Refusal.not_listed }
  stray
}

// The system checks that the name is free and renames in one step, so neither a kill nor another
// clerk can come between them.
fn rename(top: io.Folder, from: Str, to: Str, stray: system.Stat) {
  claim if succeeds {
    io.Folder.rename_new(_, from, to) returned _
      or any io.Folder.stat(_, path) returned some(there) {
        path == to and there.is_same_file(stray)
      }
  }

  top.rename_new(from, to) catch e {
    // A disk may fail only as it saves a move that it has made.
    has_moved = top.stat(to) is some(there) and there.is_same_file(stray) and not top.exists(from)
    if has_moved {
      Log.line(
        "strays: the disk failed after moving {to}, so a power cut may bring its old name back"
      )
    } else if e.reason is :exists {
      fail Refusal.name_taken
    } else {
      fail e
    }
  }
}

// Moves the stray into its home, or into the folder there of the permit that it's listed for.
fn move_stray(
  top: io.Folder,
  edit now: Arrangement,
  stray: Size,
  home: Size,
  wanted: Wanted?,
) -> Destination {
  claim before io.Folder.rename_new(_, _, _, _, _) {
    Arrangement.would_bury(_, stray, home) returned false
  }

  claim before io.Folder.make_folders(_, _, _, _) {
    wanted is some(Wanted { permit, is_awaited, .. })
      and Arrangement.would_bury_folder_of(_, permit, home) returned false
      and (is_awaited or choose_spot returned :old_folder(_))
  }

  // Once the folder is made, only a failure of the move itself leaves the row.
  claim if fails { make_folder never returned _ or rename failed }
  claim if succeeds and wanted?.is_awaited == true { make_folder returned _ }

  // A document goes into its permit's folder, unless none is awaited and the disk showed none
  // there.
  claim if succeeds and wanted is some(folder) {
    result.route.last() == folder.name
      or (not folder.is_awaited and any io.Folder.stat(_, path) returned there {
        path == path_in(result.route, folder.name) and there?.kind is not some(:folder)
      })
  }

  // The stray was renamed into the folder that's returned, under its own name.
  claim if succeeds {
    any rename(_, _, path, _) returned _ {
      path == path_in(result.route, (old now).office.tree.entries[stray].name)
    }
  }

  destination = plan_move(top, now, stray, home, wanted)
  from = now.route(stray).join("/")
  found = stat_stray(top, from, now.office.tree.is_folder(stray))

  if destination.spot is :new_folder(permit) | :old_folder(permit) {
    make_folder(top, destination.route.join("/"), destination.spot is :new_folder(_))
    now.note_used_folder(permit, home)
  }

  rename(top, from, path_in(destination.route, now.office.tree.entries[stray].name), found)
  now.note_move(stray, home)
  destination
}

// Moves the row's stray, or fails with the reason to leave it. `listed` is by the stray's entry.
fn take_row(
  top: io.Folder,
  edit now: Arrangement,
  listed: Map<Size, Finding>,
  lookup: Lookup,
  row: Move,
) -> Destination {
  stray = lookup.entry(row.stray) else fail Refusal.not_listed
  finding = listed.get(stray) else fail Refusal.not_listed

  home = lookup.entry(row.home) else fail Refusal.no_home
  if not now.office.tree.is_folder(home) { fail Refusal.no_home }

  move_stray(top, edit now, stray, home, wanted_folder(now, finding, home))
}

fn print_line(line: Str) { io.write_stdout(printf.replace_control_chars(line) + "\n") }

fn print_move(stray: Str, destination: Destination) {
  folder = if destination.route.is_empty() { "." } else { destination.route.join("/") }
  remark = if destination.spot is :new_folder(_) { " (a new folder)" } else { "" }
  print_line("Moved {stray} to {folder}/{remark}")
}

// Takes the rows in order, and returns whether all were moved. It fails only if a line can't be
// printed, since clerks would have no record of any later move.
pub fn carry_out(top: io.Folder, office: Layout, found: [Finding], rows: [Move]) -> Bool {
  // A stray is moved only if it has a row, and only to that row's home.
  claim never uses io.Folder.rename_new except [move_stray]
  claim before move_stray(_, _, stray, home, _) {
    any row in rows {
      (any Lookup.entry(_, path) returned at { path == row.stray and at == stray })
        and (any Lookup.entry(_, path) returned at { path == row.home and at == home })
    }
  }

  // It has to be listed, and not kept. A folder is made for a document that names a permit with
  // none, and for nothing else. Every document that names one looks for its folder, unless its home
  // is in that already.
  claim never uses io.Folder.make_folders except [move_stray]
  claim before move_stray(_, _, stray, home, wanted) {
    any finding in found {
      finding.stray.at == stray
        and not finding.is_kept
        and (is_wanted_by(office, finding, wanted)
          or (wanted is none
            and any Arrangement.is_in_own_folder(_, permit, folder, _) returned true {
              finding.stray.subject == :permit(permit) and folder == home
            }))
    }
  }

  // A line gives the folder that its own move went into.
  claim before print_move(_, given) { last move_stray returned reached and given == reached }

  claim before move_stray(_, _, _, _, _) { print_line never failed }
  claim if succeeds { result == (take_row never failed) }

  var listed = Map<Size, Finding>()
  for finding in found {
    invariant every stray, done in listed {
      found.has(done) and done.stray.at == stray and not done.is_kept
    }

    if not finding.is_kept { listed[finding.stray.at] = finding }
  }

  lookup = Lookup(office.tree, rows.map(row => row.stray) + rows.map(row => row.home))
  var now = Arrangement(office), are_all_moved = true
  for row in rows {
    shown: Text = if lookup.entry(row.stray) is some(at) { office.tree.path(at) } else { row.stray }
    destination = take_row(top, edit now, listed, lookup, row) catch e {
      match e {
        Refusal(refusal) => print_line("Left {shown}: {refusal.reason}")
        io.Error(error) => print_line("Left {shown}: {error.reason}")
      }

      are_all_moved = false
      continue
    }

    print_move(shown, destination)
  }

  if not rows.is_empty() { print_line("") }
  are_all_moved
}
