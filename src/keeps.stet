// What else a clerk accepts by keeping a folder where it is.
import ./layout { Layout }
import ./register { Subject }
import ./rules
import ./strays { Stray }

// A kept stray, and the subjects that it was listed for.
pub data Kept { stray: Stray, grounds: Set<Subject> }

// Whether a folder that was listed for its contents has no other grounds than their subject.
pub spec fn Kept.is_sound(self, office: Layout) -> Bool {
  if @stray.cause is :contents(_) and office.places.get(@stray.at)?.clues.subjects is some([]) {
    every ground in @grounds { ground == @stray.subject }
  }
}

pub fn Kept.new(office: Layout, stray: Stray) -> Kept {
  claim result.stray == stray and result.is_sound(office)

  Kept { stray, grounds: Set.of(grounds_of(office, stray)) }
}

// An address never speaks for a permit's folder, since it agrees with too much.
fn telling_subjects(office: Layout, at: Size) -> List<Subject> {
  office.subjects(at).filter(own => own is :permit(_) or not office.places[at].is_permit_folder())
}

fn grounds_of(office: Layout, stray: Stray) -> List<Subject> {
  if not office.subjects(stray.at).is_empty() { return telling_subjects(office, stray.at) }
  :collection(host, _) = stray.cause else return [stray.subject]

  var grounds = List<Subject>()
  for at in stray.at + 1..office.tree.entries[stray.at].end {
    if not office.places[at].is_owner { continue }
    is_stranger = if host.subject is none {
      office.unregistered_objector(at) == host.at
    } else {
      (office.objector(at) else office.unregistered_objector(at)) is some(outer)
        and outer < stray.at
    }

    if is_stranger { grounds.append(telling_subjects(office, at)) }
  }

  grounds
}

// Whether a stray in the folder would be one wherever that folder lay.
fn is_astray_within(office: Layout, stray: Stray, folder: Size) -> Bool {
  claim if rules.is_buried_within(office, stray.at, folder) { result }

  has_cause_within = match stray.cause {
    :name(host) | :contents(host) | :collection(host, _) => host.at >= folder
    :in_permitless_house(house) => house > folder
    :loose | :other_year(_) => true
  }

  // The cause is only the first objection that was found, and there may be a nearer one.
  has_cause_within
    or (office.objector(stray.at) is some(host) and host >= folder)
    or (office.unregistered_objector(stray.at) is some(permit) and permit >= folder)
    or (office.permitless_host(stray.at) is some(house) and house > folder)
}

fn Kept.agrees_with(self, office: Layout, subject: Subject) -> Bool {
  // A kept year may have thousands of grounds, so the usual ways to agree are looked up first.
  @grounds.has(subject)
    or office.register.stand_ins(subject).any(other => @grounds.has(other))
    or @grounds.any(ground => office.register.agree(subject, ground))
}

// Whether a stray in the kept folder caused its listing, or agrees with what did.
pub fn Kept.excuses(self, office: Layout, inner: Stray) -> Bool {
  claim if result { not rules.is_buried_within(office, inner.at, @stray.at) }
  claim if result and @is_sound(office) and @stray.at < office.places.size {
    not rules.is_third_permit(office, inner.at, @stray)
  }

  not is_astray_within(office, inner, @stray.at)
    and grounds_of(office, inner).any(subject => @agrees_with(office, subject))
}
