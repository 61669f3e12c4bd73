// Moves the strays that clerks have marked. No other module changes anything on the disk.
import io
import printf
import ./arrangement { Arrangement }
import ./decisions { Lookup, Move }
import ./layout { Layout }
import ./survey { Finding }

// Why a stray is left, in the order in which they're tried. The system's own reasons come last.
table Refusal | reason: Str {
  not_listed  | "it isn't on the list"
  no_home     | "its home isn't a folder in the tree"
  home_inside | "its home is inside it"
  name_taken  | "that name is taken there"
  would_bury  | "a permit would be buried there"
}

// Whether the disk has a folder there, with no link on the way.
fn has_folder(top: io.Folder, path: Str) -> Bool {
  found = top.stat(path) catch io.Error { reason: :link, .. } { return false }
  found?.kind is some(:folder)
}

// The system checks that the name is free and renames in one step, so neither a kill nor another
// clerk can come between them.
fn rename(top: io.Folder, from: Str, to: Str, is_folder: Bool) {
  stray = top.stat(from) else fail top.error(from, :missing)
  if stray.kind != (if is_folder { :folder } else { :file }) { fail Refusal.not_listed }

  top.rename_new(from, to) catch e {
    // A disk may fail only as it saves a move that it has made.
    has_moved = top.stat(to) is some(there) and there.is_same_file(stray) and not top.exists(from)
    if has_moved {
      Log.line(
        "strays: the disk failed after moving {to}, so a power cut may bring its old name back"
      )
    } else if e.reason is :exists {
      fail Refusal.name_taken
    } else {
      fail e
    }
  }
}

fn move_stray(top: io.Folder, now: Arrangement, stray: Size, home: Size) {
  claim before io.Folder.rename_new(_, _, _, _, _) {
    Arrangement.would_bury(_, stray, home) returned false
  }

  if now.holds(stray, home) { fail Refusal.home_inside }

  names = now.office.tree
  route = now.route(home)
  to = (route + [names.entries[stray].name]).join("/")
  would_bury = now.would_bury(stray, home)
  {
    if not has_folder(top, route.join("/")) { fail Refusal.no_home }
    if top.exists(to) { fail Refusal.name_taken }
  } catch io.Error(e) {
    if not would_bury { fail e }
  }

  if would_bury { fail Refusal.would_bury }
  rename(top, now.route(stray).join("/"), to, names.is_folder(stray))
}

// Moves the row's stray and returns its home, or fails with the reason to leave it.
fn take_row(
  top: io.Folder,
  edit now: Arrangement,
  listed: Set<Size>,
  lookup: Lookup,
  row: Move,
) -> Size {
  stray = lookup.entry(row.stray) else fail Refusal.not_listed
  if not listed.has(stray) { fail Refusal.not_listed }

  home = lookup.entry(row.home) else fail Refusal.no_home
  if not now.office.tree.is_folder(home) { fail Refusal.no_home }

  move_stray(top, now, stray, home)
  now.note_move(stray, home)
  home
}

fn print_line(line: Str) { io.write_stdout(printf.replace_control_chars(line) + "\n") }

// Takes the rows in order, and returns whether all were moved. It fails only if a line can't be
// printed, since clerks would have no record of any later move.
pub fn carry_out(top: io.Folder, office: Layout, found: [Finding], rows: [Move]) -> Bool {
  // Only a listed stray is moved, and only to the home that a row gives it.
  claim never uses io.Folder.rename_new except [move_stray]
  claim before move_stray(_, _, stray, _) {
    any finding in found { finding.stray.at == stray and not finding.is_kept }
  }

  claim before move_stray(_, _, stray, home) {
    any row in rows {
      (any Lookup.entry(_, path) returned at { path == row.stray and at == stray })
        and (any Lookup.entry(_, path) returned at { path == row.home and at == home })
    }
  }

  claim before move_stray(_, _, _, _) { print_line never failed }
  claim if succeeds { result == (take_row never failed) }

  listed = Set.of(found.filter(finding => not finding.is_kept).map(finding => finding.stray.at))
  lookup = Lookup(office.tree, rows.map(row => row.stray) + rows.map(row => row.home))
  var now = Arrangement(office), are_all_moved = true
  for row in rows {
    shown: Text = if lookup.entry(row.stray) is some(at) { office.tree.path(at) } else { row.stray }
    home = take_row(top, edit now, listed, lookup, row) catch e {
      match e {
        Refusal(refusal) => print_line("Left {shown}: {refusal.reason}")
        io.Error(error) => print_line("Left {shown}: {error.reason}")
      }

      are_all_moved = false
      continue
    }

    route = now.route(home)
    print_line("Moved {shown} to {if route.is_empty() { "." } else { route.join("/") }}/")
  }

  if not rows.is_empty() { print_line("") }
  are_all_moved
}
