// What's known of the office before any stray is chosen. This file builds that, and says whose
// folder an entry is in. Each part answers one other kind of question.
import ./carriers
import ./links
import ./permitless
import ./places { Place }
import ./register { PermitId, Register, Subject }
import ./rules
import ./tree { Tree }
import ./unregistered { Unregistered }
import ./words

part layout/burial, layout/main_folders, layout/subfolders, layout/vouchers

pub type Layout {
  pub readonly register: read Register,
  pub readonly tree: read Tree,
  pub readonly places: List<Place>,
  pub readonly links: List<links.Resolved>,
  pub readonly permitless_hosts: Map<Size, Size>,  // by the folder that's in each
  pub readonly unregistered: Unregistered,
  // the permits' folders whose names or rows give the unregistered permit that they're in
  pub readonly relatives_of_unregistered: Set<Size> = Set(),
  // the subjects that link to an entry from their places
  vouchers: Map<Size, List<Subject>> = Map(),
  main_folders: Map<Subject, Size> = Map(),
  // An address's or a street's main folder in each branch, since every year may have its own.
  local_folders: Map<(Subject, Size), Size> = Map(),
  subfolder_hosts: Map<Text, Set<Size>> = Map(),  // by the subfolder's kind
  yearly_kinds: Set<Text> = Set(),                // of subfolders such as "Photos 2021"
}
  claim @places.size == @tree.entries.size and not @places[tree.top].is_owner
  // Each entry's host is the nearest owner above it, and its permit host the nearest permit's
  // folder.
  claim every at in 0..@places.size { places.has_true_host(@tree, @places, at) }
  claim every at in 0..@places.size { places.has_true_permit_host(@tree, @places, at) }
  claim every at in 1..@places.size { places.is_owner_if_named(@register, @tree, @places, at) }
  claim every at in 1..@places.size { places.is_shelved(@tree, @places, at) }
  claim every at, place in @places {
    if place.is_owner { @tree.has_folder(at) and not place.clues.subjects.is_empty() }
  }
  // Nothing is excused without a link.
  claim every target, subjects in @vouchers {
    every voucher in subjects {
      any resolved in @links {
        resolved.destination == :entry(target)
          and vouches(@register, @tree, @places, resolved, voucher)
      }
    }
  }
  claim every place in @places { place.is_registered(@register) }
  claim every at, house in @permitless_hosts { permitless.is_below_host(@tree, @places, at, house) }
  claim every at in @relatives_of_unregistered {
    @places.get(at) is some(place) and place.is_permit_folder()
  }
  claim identical(@unregistered.tree, @tree)
  claim every at in 0..@places.size { @unregistered.knows_nearest(at) }
  claim every subject, folder in @main_folders {
    @places.get(folder) is some(place) and place.is_owner and place.clues.subjects.has(subject)
  }
  claim every (subject, _), folder in @local_folders {
    @places.get(folder) is some(place) and place.is_owner and place.clues.subjects.has(subject)
  }
  claim every resolved in @links {
    if resolved.destination is :missing(folder, _) { @tree.has_folder(folder) }
  }

pub fn Layout.new(register: Register, tree: Tree) -> Layout {
  claim result.knows_streets()

  found = places.find(register, tree)
  permitless_hosts = permitless.find(register, tree, found)
  unregistered = Unregistered(register, tree, found)
  var layout = Layout {
    register,
    tree,
    places: found,
    links: links.resolve(tree),
    permitless_hosts,
    unregistered,
  }

  // Relatives and links decide what's buried, and that decides which folders are the main ones.
  layout.note_relatives_of_unregistered()
  layout.note_vouchers()
  layout.note_buried()
  layout.choose_main_folders()
  layout.choose_local_folders()
  layout.note_subfolders()
  layout
}

pub fn Layout.holds_owner(self, folder: Size) -> Bool {
  @places[folder + 1..@tree.entries[folder].end].any(place => place.is_owner)
}

// The folder itself if it's an owner, and otherwise the nearest owner above it.
pub fn Layout.owner_at(self, folder: Size) -> Size? {
  if @places[folder].is_owner { folder } else { @places[folder].host }
}

pub fn Layout.subjects(self, at: Size) -> [Subject] { @places[at].clues.subjects }

pub fn Layout.host_subjects(self, at: Size) -> [Subject] { places.host_subjects(@places, at) }

pub fn Layout.is_unfiled(self, at: Size) -> Bool { places.is_unfiled(@places, at) }

// The unregistered permit whose folder the entry is in, unless a registered one's is nearer.
pub fn Layout.unregistered_host(self, at: Size) -> Size? {
  host = try @unregistered.around(@tree.entries[at].parent)
  if @places[at].permit_host is some(other) and other > host { none } else { host }
}

// Whether the entry is a permit's folder, registered or not.
pub fn Layout.is_any_permit(self, at: Size) -> Bool {
  @places[at].is_permit_folder() or @unregistered.has(at)
}

// Whether the folder is a permit's or is in one, registered or not.
pub fn Layout.is_in_permit(self, folder: Size) -> Bool {
  @places[folder].is_permit_folder()
    or @places[folder].permit_host is not none
    or @unregistered.around(folder) is not none
}
