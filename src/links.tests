import ./samples

fn leads_to(target: Str) -> Text {
  listed = samples.tree_of(["a/link -> {target}", "b/c/file", "b/other -> c", "b/ring -> ring"])
  match resolve(listed).first_where(found => listed.path(found.link) == "a/link")?.destination {
    some(:entry(at)) => listed.path(at)
    some(:missing(folder, name)) => "no {name} in {listed.path(folder)}"
    some(:unknown) | none => "unknown"
  }
}

test "a link is followed as the system would follow it" {
  expect leads_to(each("../b/c", "./../b//c/", "/office/b/c", "../b/other")) == "b/c/"
  expect leads_to("../b/other/../c/file") == "b/c/file"
  expect leads_to("/office") == "./"
}

test "a broken link says where the trail ends" {
  expect leads_to("../b/gone/file") == "no gone in b/"
}

test "a link that leaves the tree or loops leads nowhere" {
  expect leads_to(each("../..", "/etc", "/office2/b", "../b/ring", "../b/c/file/x")) == "unknown"
}

test "a link leads to the same place however far it climbs first" {
  (way_back, target) =
    (each("", "../office/", "../../office/", "/office/"), each("b/c/", "b/c/file"))
  climb = if way_back.starts_with("/") { "" } else { each("../", "./../", "..//") }
  expect leads_to("{climb}{way_back}{target}") == target
}
