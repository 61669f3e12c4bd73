// Finds the folders of permits that the register omits. They aren't owners, since nothing is known
// of what belongs in them, but another permit's folder doesn't.
import ./places { Place, shelf_size }
import ./register { Register }
import ./shapes { Shapes }
import ./tree { Tree }
import ./words

pub type Unregistered {
  register: read Register,
  pub readonly tree: read Tree,
  shapes: Shapes,
  numbers: Map<Size, List<Text>> = Map(),  // the keys of the numbers in each such folder's name
  nearest: Map<Size, Size> = Map(),        // for each folder that is one of them, or is in one
}

// Whether `around` gives the nearest such folder, for the folder at `at`.
pub spec fn Unregistered.knows_nearest(self, at: Size) -> Bool {
  (if @nearest.get(at) is some(near) {
    @numbers.has(near) and (near == at or @tree.is_above(near, at))
  })
    and every outer in 1..at + 1 {
      if @numbers.has(outer)
          and @tree.has_folder(at)
          and (outer == at or @tree.is_above(outer, at)) {
        @nearest.get(at) is some(near) and outer <= near
      }
    }
}

pub fn Unregistered.new(register: Register, tree: Tree, places: [Place]) -> Unregistered {
  from register, tree
  claim identical(result.tree, tree)
  claim every at in 0..tree.entries.size { result.knows_nearest(at) }

  var found = Unregistered { register, tree, shapes: Shapes(register) }

  // What's in a folder has to be known first.
  for at in reverse 1..tree.entries.size {
    if found.numbers_of(places, at) is some(numbers) { found.numbers[at] = numbers }
  }

  for at in 1..tree.entries.size {
    invariant every done in 0..at { found.knows_nearest(done) }
    invariant every done, _ in found.nearest { done < at }

    if found.numbers.has(at) {
      found.nearest[at] = at
    } else if tree.is_folder(at) and found.nearest.get(tree.entries[at].parent) is some(outer) {
      found.nearest[at] = outer
    }
  }

  found
}

// The numbers in the entry's name, if it's an unregistered permit's folder.
fn Unregistered.numbers_of(self, places: [Place], at: Size) -> List<Text>? {
  is_registered = places[at].is_permit_folder() and not places[at].is_inferred
  if not @tree.is_folder(at) or is_registered { return none }

  // An ampersand joins words as a dash does, but makes no range.
  name = words.split(@tree.entries[at].name.replace("&", " and "))
  first = try @shapes.first_number(name)
  numbers = @shapes.numbers_in(name)
  if shapes.is_range(first, name[first.size..]) or numbers.any(key => @register.has_key(key)) {
    return none
  }

  // "BP-40 plans" is only a part of BP-40.
  held = @tree.children(at).count(child => {
    places[child].is_permit_folder()
      or (@numbers.get(child) is some(own) and not numbers.has(own[0]))
  })

  if held < shelf_size { numbers } else { none }
}

pub fn Unregistered.has(self, folder: Size) -> Bool { @numbers.has(folder) }

// The nearest such folder that `folder` is, or is in.
pub fn Unregistered.around(self, folder: Size) -> Size? { @nearest.get(folder) }

// Whether a name, or a mark in the register, gives the number of this unregistered permit.
pub fn Unregistered.is_named_by(self, folder: Size, text: Str) -> Bool {
  name = words.split(text)
  (@shapes.numbers_in(name) + [words.key_of(name)]).any(key => @numbers[folder].has(key))
}
