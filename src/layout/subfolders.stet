// Knows the kinds of subfolder that permits have, and tells them from years of permits.
part of layout

fn Layout.note_subfolders(edit self) {
  var shelf_kinds = Set<Text>()
  for at, place in @places {
    if not @tree.is_folder(at) or place.is_owner { continue }
    kind = place.clues.kind
    if place.is_shelf { _ = shelf_kinds.add(kind) }
    host = place.host else continue
    _ = @subfolder_hosts.get_or_insert(kind, Set()).add(host)
    if not kind.is_empty() and @has_year_in_name(at) and not @holds_owner(at) {
      _ = @yearly_kinds.add(kind)
    }
  }

  @yearly_kinds.retain(kind => not shelf_kinds.has(kind))
}

// Whether the name has no subject, and any of its numbers is a year.
fn Layout.has_year_in_name(self, at: Size) -> Bool {
  @subjects(at).is_empty()
    and @places[at].clues.serial is not none
    and words.split(@tree.entries[at].name).any(words.is_year)
}

// "Permits 2022" may be a whole year of permits, even if some permit has a "Permits". But
// "Photos 2022" isn't, if one has a "Photos 2021".
pub fn Layout.may_be_year_of_permits(self, folder: Size) -> Bool {
  @has_year_in_name(folder) and not @yearly_kinds.has(@places[folder].clues.kind)
}

// Whether `owner` has a subfolder of the same kind as the one at `at`.
pub fn Layout.has_subfolder_like(self, owner: Size, at: Size) -> Bool {
  @subfolder_hosts.get(@places[at].clues.kind) is some(hosts) and hosts.has(owner)
}

// Whether several permits have a subfolder that's called what the folder at `at` is.
pub fn Layout.is_common_subfolder(self, at: Size) -> Bool {
  kind = @places[at].clues.kind
  not kind.is_empty() and @subfolder_hosts.get(kind) is some(hosts) and hosts.size > 1
}
