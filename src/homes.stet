// Suggests where a stray came from.
import ./layout { Layout }
import ./shelves { Shelves }
import ./strays { Stray }

pub data Home {
  folder: Size,
  // How many other folders could be meant, when a name gives an address that has several permits.
  rivals: Int = 0,
}

pub type Guide { office: read Layout, shelves: Shelves }

pub fn Guide.new(office: Layout) -> Guide { Guide { office, shelves: Shelves(office) } }

pub fn Guide.home_of(self, stray: Stray) -> Home {
  // A collection is a shelf itself, so it goes beside the shelf that it's buried in.
  if stray.cause is :collection(_) {
    return Home { folder: @office.tree.entries[@shelves.above(stray.at)].parent }
  }

  keepers = @office.keepers(stray.subject, stray.at)
  latest = keepers.last() else return Home { folder: @shelves.place_for(stray.subject, stray.at) }
  Home { folder: latest, rivals: keepers.size - 1 }
}
