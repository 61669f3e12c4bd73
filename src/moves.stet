// Moves the strays that clerks have marked. No other module changes anything on the disk.
import io
import printf
import system
import ./arrangement { Arrangement }
import ./decisions { Lookup, Move }
import ./layout { Layout }
import ./register { PermitId }
import ./survey { Finding }

// Why a stray is left, in the order in which they're tried. The system's own reasons come last.
table Refusal | reason: Str {
  not_listed  | "it isn't on the list"
  no_home     | "its home isn't a folder in the tree"
  home_inside | "its home is inside it"
  name_taken  | "that name is taken there"
  would_bury  | "a permit would be buried there"
}

// The folder that a stray has moved to. `route` has the names that lead there from the top.
data Destination { route: List<Text>, is_new: Bool }

// The folder of the permit that a document is listed for. It's awaited if the survey found none.
data Wanted { permit: PermitId, name: Text, is_awaited: Bool }

spec fn is_wanted_by(office: Layout, finding: Finding, wanted: Wanted?) -> Bool {
  is_document = not office.tree.has_folder(finding.stray.at)
  folder = wanted else return not (is_document and finding.stray.subject is :permit(_))
  is_document
    and finding.stray.subject == :permit(folder.permit)
    and folder.is_awaited == (finding.home.gap is :no_folder_yet | :no_folder_found)
}

fn wanted_folder(office: Layout, finding: Finding) -> Wanted? {
  claim is_wanted_by(office, finding, result)

  :permit(permit) = finding.stray.subject else return none
  if office.tree.is_folder(finding.stray.at) { return none }

  Wanted {
    permit,
    name: folder_name(office.register.permits[permit].number),
    is_awaited: finding.home.gap is :no_folder_yet | :no_folder_found,
  }
}

const hiding_marks = ascii_set(".~")

// A permit's number, as one name that clerks and the survey will see.
fn folder_name(number: Str) -> Text { number[number.skip(0, hiding_marks)..].replace("/", "-") }

fn path_in(route: [Text], name: Str) -> Text { (route + [name]).join("/") }

// Whether the disk has a folder there, with no link on the way.
fn has_folder(top: io.Folder, path: Str) -> Bool {
  found = top.stat(path) catch io.Error { reason: :link, .. } { return false }
  found?.kind is some(:folder)
}

// Where in its home a stray goes.
type Spot = home_itself | old_folder | new_folder

// A folder that's already at `path` will do, unless it's known to be another's, as a house's or a
// year's may be if the number is digits alone.
fn choose_spot(top: io.Folder, now: Arrangement, wanted: Wanted, home: Size, path: Str) -> Spot {
  claim if succeeds {
    last io.Folder.stat(_, path) returned there
      and (result is :old_folder) == (there?.kind is some(:folder))
  }

  found = top.stat(path)
  if found?.kind is some(:folder) {
    is_usable = now.has_new_folder(wanted.permit, home)
      or not now.has_anothers_folder(wanted.permit, home, wanted.name)
    if not is_usable { fail Refusal.name_taken }
    return :old_folder
  }

  if not wanted.is_awaited { return :home_itself }
  if found is not none { fail Refusal.name_taken }
  :new_folder
}

// This saves even a folder that was there, since a power cut could take one that a killed run made,
// and the document with it. The home is opened first so that it's never made again if it has gone.
fn make_folder(top: io.Folder, path: Str, is_new: Bool) {
  claim before io.Folder.remove_folder_if_empty(_, removed, _) {
    removed == path and is_new and io.Folder.with_parent failed
  }

  top.with_parent(path, (home, name) => home.make_folders(name)) catch e {
    // A disk may fail only as it saves a folder that it has made. The first failure is the reason.
    if is_new {
      _ = top.remove_folder_if_empty(path) catch _ { fail e }
    }

    fail e
  }
}

// Fails if the stray has gone since the survey, or has turned into another kind of thing.
fn stat_stray(top: io.Folder, path: Str, is_folder: Bool) -> system.Stat {
  stray = top.stat(path) else fail top.error(path, :missing)
  if stray.kind != (if is_folder { :folder } else { :file }) { fail Refusal.not_listed }
  stray
}

// The system checks that the name is free and renames in one step, so neither a kill nor another
// clerk can come between them.
fn rename(top: io.Folder, from: Str, to: Str, stray: system.Stat) {
  claim if succeeds {
    io.Folder.rename_new(_, from, to) returned _
      or any io.Folder.stat(_, path) returned some(there) {
        path == to and there.is_same_file(stray)
      }
  }

  top.rename_new(from, to) catch e {
    // A disk may fail only as it saves a move that it has made.
    has_moved = top.stat(to) is some(there) and there.is_same_file(stray) and not top.exists(from)
    if has_moved {
      Log.line(
        "strays: the disk failed after moving {to}, so a power cut may bring its old name back"
      )
    } else if e.reason is :exists {
      fail Refusal.name_taken
    } else {
      fail e
    }
  }
}

// Moves the stray into its home, or into the folder there of the permit that it's listed for.
fn move_stray(
  top: io.Folder,
  edit now: Arrangement,
  stray: Size,
  home: Size,
  wanted: Wanted?,
) -> Destination {
  claim before io.Folder.rename_new(_, _, _, _, _) {
    Arrangement.would_bury(_, stray, home) returned false
  }

  claim before io.Folder.make_folders(_, _, _, _) {
    wanted is some(Wanted { permit, is_awaited, .. })
      and Arrangement.would_bury_new_folder(_, permit, home) returned false
      and (is_awaited or choose_spot returned :old_folder)
  }

  // Once the folder is made, only a failure of the move itself leaves the row.
  claim if fails { make_folder never returned _ or rename failed }
  claim if succeeds and wanted?.is_awaited == true { make_folder returned _ }

  // A document goes into its permit's folder, unless none is awaited and the disk showed none
  // there.
  claim if succeeds and wanted is some(folder) {
    result.route.last() == folder.name
      or (not folder.is_awaited and any io.Folder.stat(_, path) returned there {
        path == path_in(result.route, folder.name) and there?.kind is not some(:folder)
      })
  }

  // The stray was renamed into the folder that's returned, under its own name.
  claim if succeeds {
    any rename(_, _, path, _) returned _ {
      path == path_in(result.route, (old now).office.tree.entries[stray].name)
    }
  }

  if now.holds(stray, home) { fail Refusal.home_inside }

  is_folder_buried = wanted is some(folder) and now.would_bury_new_folder(folder.permit, home)
  would_bury = now.would_bury(stray, home) or (is_folder_buried and wanted?.is_awaited == true)

  var route = now.route(home), spot = Spot.home_itself
  (home_path, name) = (route.join("/"), now.office.tree.entries[stray].name)
  {
    if not has_folder(top, home_path) { fail Refusal.no_home }
    if wanted is some(folder) {
      spot = choose_spot(top, now, folder, home, path_in(route, folder.name))
      if spot is not :home_itself { route.push(folder.name) }
    }

    if top.exists(path_in(route, name)) { fail Refusal.name_taken }
  } catch io.Error(e) {
    if not would_bury { fail e }
  }

  if would_bury { fail Refusal.would_bury }
  from = now.route(stray).join("/")
  found = stat_stray(top, from, now.office.tree.is_folder(stray))

  // A document may follow a folder that's buried already, but no run has made that one.
  if wanted is some(folder) and spot is not :home_itself and not is_folder_buried {
    make_folder(top, route.join("/"), spot is :new_folder)
    now.note_new_folder(folder.permit, home)
  }

  rename(top, from, path_in(route, name), found)
  now.note_move(stray, home)
  Destination { route, is_new: spot is :new_folder }
}

// Moves the row's stray, or fails with the reason to leave it. `listed` has each listed stray, with
// any permit's folder that it should go into.
fn take_row(
  top: io.Folder,
  edit now: Arrangement,
  listed: Map<Size, Wanted?>,
  lookup: Lookup,
  row: Move,
) -> Destination {
  stray = lookup.entry(row.stray) else fail Refusal.not_listed
  if not listed.has(stray) { fail Refusal.not_listed }

  home = lookup.entry(row.home) else fail Refusal.no_home
  if not now.office.tree.is_folder(home) { fail Refusal.no_home }

  wanted = listed[stray]
  is_there = wanted is some(folder) and now.is_in_own_folder(folder.permit, home, folder.name)
  move_stray(top, edit now, stray, home, if is_there { none } else { wanted })
}

fn print_line(line: Str) { io.write_stdout(printf.replace_control_chars(line) + "\n") }

fn print_move(stray: Str, destination: Destination) {
  folder = if destination.route.is_empty() { "." } else { destination.route.join("/") }
  print_line("Moved {stray} to {folder}/{if destination.is_new { " (a new folder)" } else { "" }}")
}

// Takes the rows in order, and returns whether all were moved. It fails only if a line can't be
// printed, since clerks would have no record of any later move.
pub fn carry_out(top: io.Folder, office: Layout, found: [Finding], rows: [Move]) -> Bool {
  // Only a listed stray is moved, and only to the home that a row gives it.
  claim never uses io.Folder.rename_new except [move_stray]
  claim before move_stray(_, _, stray, _, _) {
    any finding in found { finding.stray.at == stray and not finding.is_kept }
  }

  claim before move_stray(_, _, stray, home, _) {
    any row in rows {
      (any Lookup.entry(_, path) returned at { path == row.stray and at == stray })
        and (any Lookup.entry(_, path) returned at { path == row.home and at == home })
    }
  }

  // A folder is made for a listed document that names a permit with none, and for nothing else.
  // Every document that names one looks for its folder, unless its home is in that already.
  claim never uses io.Folder.make_folders except [move_stray]
  claim before move_stray(_, _, stray, home, wanted) {
    any finding in found {
      finding.stray.at == stray
        and not finding.is_kept
        and (is_wanted_by(office, finding, wanted)
          or (wanted is none
            and any Arrangement.is_in_own_folder(_, permit, folder, _) returned true {
              finding.stray.subject == :permit(permit) and folder == home
            }))
    }
  }

  // A line gives the folder that its own move went into.
  claim before print_move(_, given) { last move_stray returned reached and given == reached }

  claim before move_stray(_, _, _, _, _) { print_line never failed }
  claim if succeeds { result == (take_row never failed) }

  var listed = Map<Size, Wanted?>()
  for finding in found {
    invariant every stray, wanted in listed {
      any done in found {
        done.stray.at == stray and not done.is_kept and is_wanted_by(office, done, wanted)
      }
    }

    if not finding.is_kept { listed[finding.stray.at] = wanted_folder(office, finding) }
  }

  lookup = Lookup(office.tree, rows.map(row => row.stray) + rows.map(row => row.home))
  var now = Arrangement(office), are_all_moved = true
  for row in rows {
    shown: Text = if lookup.entry(row.stray) is some(at) { office.tree.path(at) } else { row.stray }
    destination = take_row(top, edit now, listed, lookup, row) catch e {
      match e {
        Refusal(refusal) => print_line("Left {shown}: {refusal.reason}")
        io.Error(error) => print_line("Left {shown}: {error.reason}")
      }

      are_all_moved = false
      continue
    }

    print_move(shown, destination)
  }

  if not rows.is_empty() { print_line("") }
  are_all_moved
}
