// Chooses among the folders that a subject has.
part of layout

// Whether each street that has a folder outside the permits' has a main one.
pub spec fn Layout.knows_streets(self) -> Bool {
  every at in 0..@places.size { @knows_street_at(at) }
}

spec fn Layout.knows_street_at(self, at: Size) -> Bool {
  if rules.is_owner_outside_permits(self, at) and @places[at].clues.subjects is [:street(street)] {
    @main_folders.has(:street(street))
  }
}

// Of a subject's folders, the main one is in its place, is that subject's alone and is the fullest,
// in that order of importance.
fn Layout.choose_main_folders(edit self) {
  claim @knows_streets()

  for at in 1..@places.size {
    invariant every done in 0..at { @knows_street_at(done) }

    if not @can_be_main(at) { continue }
    spec before = @main_folders
    for index, subject in @places[at].clues.subjects {
      invariant every known, _ in before { @main_folders.has(known) }
      invariant every done in @places[at].clues.subjects[..index] { @main_folders.has(done) }

      if not (@main_folders.get(subject) is some(best) and @standing(best) >= @standing(at)) {
        @main_folders[subject] = at
      }
    }
  }
}

pub fn Layout.can_be_main(self, at: Size) -> Bool {
  // "BP-1 and BP-2 party wall" in BP-1's folder is no home for BP-2.
  is_shared_part = @subjects(at).size > 1 and not @is_unfiled(at)

  // Nor is a street's folder that stays in a permit's, where its houses would be buried.
  is_permits_street = @subjects(at) is [:street(_)] and @stays_in_permit(at)
  @places[at].is_owner and not is_shared_part and not is_permits_street
}

// Whether `folder` will still be in a permit's folder when the strays have been moved.
fn Layout.stays_in_permit(self, folder: Size) -> Bool {
  if @unregistered.around(folder) is not none { return true }
  host = @places[folder].permit_host else return false
  @places[host].is_buried or not @places[folder].is_buried
}

fn Layout.choose_local_folders(edit self) {
  for at in 1..@places.size {
    if not @can_be_main(at) { continue }
    for subject in @places[at].clues.subjects {
      if subject is :permit(_) { continue }
      var branch = @tree.entries[at].parent
      while branch != tree.top {
        key = (subject, branch)
        if @local_folders.get(key) is some(best) and @standing(best) >= @standing(at) { break }
        @local_folders[key] = at
        branch = @tree.entries[branch].parent
      }
    }
  }
}

pub fn Layout.soundness(self, folder: Size) -> (Bool, Bool) {
  (not @places[folder].is_buried, @subjects(folder).size == 1)
}

fn Layout.standing(self, folder: Size) -> ((Bool, Bool), Int) {
  (@soundness(folder), @tree.entries[folder].end - folder)
}

// A subject's main folder, unless that's the branch at `outside` or is in it. A slip of the mouse
// seldom goes far, so an address's or a street's folder that's nearer and as sound comes first.
pub fn Layout.folder_of(self, subject: Subject, outside: Size) -> Size? {
  main = try @main_folders.get(subject)
  if @tree.holds(outside, main) { return none }

  var branch = @tree.entries[outside].parent
  while branch != tree.top {
    if @local_folders.get((subject, branch)) is some(local)
        and not @tree.holds(outside, local)
        and @soundness(local) == @soundness(main) {
      return local
    }

    branch = @tree.entries[branch].parent
  }

  main
}

// The folders in which a subject's documents are filed.
pub fn Layout.filing_folders(self, subject: Subject, outside: Size) -> List<Size> {
  claim every owner in result {
    rules.is_part_of(self, owner, owner)
      and rules.suits(self, owner, subject)
      and rules.is_outside(self, owner, outside)
  }

  others = @register.stand_ins(subject).filter_map(other => @folder_of(other, outside))
  folder = @folder_of(subject, outside) else return others

  // An address's folder may be only a wrapper for its permits'.
  is_wrapper = subject is :address(_)
    and not others.is_empty()
    and @tree.children(folder).all(child => @places[child].is_owner)

  if is_wrapper { others } else { [folder] }
}
