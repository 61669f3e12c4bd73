// Lists the office's tree. It opens no document, and follows no link.
import file_trees
import io
import system
import ./tree { Kind, Tree }

// A part of the tree that couldn't be read.
pub data Problem { at: Size, reason: Text }

pub data Listing { tree: Tree, problems: List<Problem> }

const system_names: List<Text> = [
  "thumbs.db", "desktop.ini", "lost+found", "$recycle.bin", "#recycle", "#snapshot", "@eadir",
]

// Whether clerks don't see this name, as with a snapshot, a trash folder or an editor's lock file.
fn is_hidden(name: Str) -> Bool {
  name.starts_with(".")
    or name.starts_with("~$")
    or system_names.any(known => name.equals_no_case_ascii(known))
}

fn kind_of(found: system.FileKind, name: Str) -> Kind? {
  match found {
    :folder => :folder
    :link => :link
    // A Windows shortcut is as deliberate as a symbolic link.
    :file | :unknown => if name.last_bytes(4).equals_no_case_ascii(".lnk") { :link } else { :file }
    :pipe | :socket | :char_device | :block_device => none
  }
}

// Fails only if the top folder can't be read.
pub fn list(top: Path) -> Listing {
  var found = Tree(), problems = List<Problem>()
  var open: List<Size> = [tree.top]  // the folders that the walk is in, by depth
  folder = io.Folder.open_to_read(top)
  top_paths: List<Text> = [io.real_path(top), folder.name]
  file_trees.walk_in(folder, entry => {
    name = system.decode_file_name(entry.name)
    if is_hidden(name) { return :skip }
    match entry.event {
      :found(file_kind) => {
        kind = kind_of(file_kind, name) else return :skip
        open.truncate(entry.depth)
        at = found.add(open[entry.depth - 1], name, kind)
        if kind is :folder { open.push(at) }
        if file_kind is :link {
          target = file_trees.link_target_of(entry) catch e {
            problems.push(Problem { at, reason: "{e.reason}" })
            return :skip
          }

          found.set_target(at, system.decode_file_name(target), top_paths)
        }
      }
      :failed(reason) => {
        if entry.depth == 0 { fail io.error(top, reason) }

        // An entry that couldn't even be examined hasn't been announced.
        if not (open.get(entry.depth) is some(last) and found.entries[last].name == name) {
          open.truncate(entry.depth)
          open.push(found.add(open[entry.depth - 1], name, :folder))
        }

        found.mark_unreadable(open[entry.depth])
        problems.push(Problem { at: open[entry.depth], reason: "{reason}" })
      }
      :leaving(..) => {}
    }

    :enter
  })

  Listing { tree: found, problems }
}
