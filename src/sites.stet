// Chooses the address's or street's folder that a permit's own folder goes back to.
import ./layout { Layout }
import ./register { PermitId, Subject }
import ./rules

pub type Sites {
  pub readonly office: read Layout,
  folders: Map<Subject, List<Size>> = Map(),  // by address or street
  // the folders where an address's or a street's folder has a permit's somewhere inside
  permit_shelves: Set<Size> = Set(),
}
  claim every subject, folders in @folders {
    every folder in folders {
      @office.places.get(folder) is some(place)
        and place.is_owner
        and place.clues.subjects.has(subject)
    }
  }

pub fn Sites.new(office: Layout) -> Sites {
  claim identical(result.office, office)

  var sites = Sites { office }
  for at in 1..office.places.size {
    if office.is_any_permit(at) {
      for site in sites_around(office, at) {
        _ = sites.permit_shelves.add(office.tree.entries[site].parent)
      }
    }

    if not office.can_be_main(at) { continue }
    for subject in office.places[at].clues.subjects {
      if subject is not :permit(_) { sites.folders.get_or_insert(subject, []).push(at) }
    }
  }

  sites
}

// The addresses' and streets' folders that the entry is in.
fn sites_around(office: Layout, at: Size) -> List<Size> {
  var found = List<Size>(), above = at
  while office.places[above].host is some(host) {
    if not office.is_any_permit(host) { found.push(host) }
    above = host
  }

  found
}

// A folder with no permit in it or in a neighbor is taken to be for other papers, such as
// complaints, unless the stray at `at` lies where the office files by address or street.
fn Sites.is_side_folder(self, folder: Size, at: Size) -> Bool {
  not @permit_shelves.has(@office.tree.entries[folder].parent)
    and not @office.permitless_hosts.has(at)
    and sites_around(@office, at).all(site => @office.is_in_permit(site))
}

// Of the site's allowed folders that may take the stray at `at`, the soundest, then the nearest,
// and then the fullest.
fn Sites.best_folder(self, site: Subject, at: Size, is_allowed: fn(Size) -> Bool) -> Size? {
  claim if result is some(folder) {
    rules.is_part_of(@office, folder, folder)
      and @office.places[folder].clues.subjects.has(site)
      and rules.is_outside(@office, folder, at)
      and rules.leaves_unburied(@office, folder, at)
  }

  tree = @office.tree
  usable = (try @folders.get(site)).filter(folder => {
    is_allowed(folder)
      and not tree.holds(at, folder)
      and not @is_side_folder(folder, at)
      and not @office.would_bury(folder, at)
  })

  // The proof is much quicker if it settles this before the best is chosen.
  prove every folder in usable {
    @folders[site].has(folder)
      and rules.is_outside(@office, folder, at)
      and rules.leaves_unburied(@office, folder, at)
  }

  usable.max_by(folder => {
    (@office.soundness(folder), tree.fork(folder, at), tree.entries[folder].end - folder)
  })
}

// An allowed folder of the permit's address, or else of its street.
pub fn Sites.folder_for(self, permit: PermitId, at: Size, is_allowed: fn(Size) -> Bool) -> Size? {
  claim if result is some(folder) {
    rules.is_part_of(@office, folder, folder)
      and rules.suits(@office, folder, :permit(permit))
      and rules.is_outside(@office, folder, at)
      and rules.leaves_unburied(@office, folder, at)
  }

  address = try @office.register.wider(:permit(permit))
  @best_folder(address, at, is_allowed)
    else @best_folder(try @office.register.wider(address), at, is_allowed)
}
