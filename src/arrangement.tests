import ./samples { Office }

// Whether the last move would bury a permit, after the others. Each is "STRAY to HOME", as
// surveyed.
fn buries(moves: [Text], other_paths: [Text] = []) -> Bool {
  paths = moves.flat_map(move => move.split_text(" to ").map(path => copy path))
  office = Office(paths.filter(path => path != "./") + other_paths, "PL-22-1,1 Mill Lane,BP-19-7")
  (layout, entries) = (office.layout(), paths.map(path => office.entry(path)))

  var now = Arrangement(layout), would_bury = false
  for pair in entries.chunks(2) {
    expect not would_bury
    would_bury = now.would_bury(pair[0], pair[1])
    now.note_move(pair[0], pair[1])
  }

  would_bury
}

test "a permit may go to a shelf, an address, its own folder or a relative's" {
  home = each("./", "2020/", "7 Elm Rd/", "BP-20-1/Plans/", "EL-21-1/")
  expect not buries(["BP-20-3/BP-20-1/ to {home}"])
}

test "a permit may not go into a stranger's folder, whatever lies between" {
  home = each("BP-20-2/", "BP-20-4/", "BP-19-7/", "BP-20-2/12 Oak St/", "EL-21-1/BP-19-7/Plans/")
  expect buries(["BP-20-3/BP-20-1/ to {home}"])
  expect not buries(["BP-20-3/BP-20-1.pdf to {home}"])
}

test "every permit that a folder brings counts, unless it's in another that moves" {
  move = "BP-20-3/Old/ to BP-20-1/"
  expect not buries([move], ["BP-20-3/Old/EL-21-1/BP-20-2/"])
  expect buries([move], ["BP-20-3/Old/EL-21-1/", "BP-20-3/Old/More/{each("BP-20-2", "BP-19-7")}/"])
}

test "a permit that an earlier row put in a folder counts among those that it brings" {
  expect not buries(["7 Elm Rd/14 Oak St/ to BP-20-1/"])
  expect buries(["BP-20-3/BP-20-2/ to 7 Elm Rd/14 Oak St/", "7 Elm Rd/14 Oak St/ to BP-20-1/"])
}

test "a home is judged by where it now lies" {
  (house, into_house) = ("BP-20-3/14 Oak St/", "BP-20-1/BP-20-2/ to BP-20-3/14 Oak St/")
  expect buries([into_house])
  expect not buries(["{house} to ./", into_house])
  expect buries(["7 Elm Rd/Photos/ to BP-20-4/", "BP-20-1/BP-20-2/ to 7 Elm Rd/Photos/"])
}

test "a relative's folder is no home until it's dug out itself" {
  relative = each("BP-20-2/BP-20-1/", "BP-19-7/BP-20-1/")
  expect buries(["BP-20-3/EL-21-1/ to {relative}"])
  expect not buries(["{relative} to ./", "BP-20-3/EL-21-1/ to {relative}"])
}

test "an unregistered permit goes only into one that marks it, and takes in none" {
  expect buries(["7 Elm Rd/BP-19-7 14 Oak St/ to BP-20-2/"])
  expect not buries(["7 Elm Rd/BP-19-7 14 Oak St/ to PL-22-1/"])
  expect buries(["BP-20-1/PL-22-1/ to BP-19-7/"])
}

test "a home isn't blamed for a permit that already lay in the unregistered one that moves" {
  folder = "BP-20-1/BP-19-7 9 Elm Rd/"
  expect not buries(["{folder} to ./"], ["{folder}EL-21-1/"])
}

fn buries_new_folder(number: Str, home: Str) -> Bool {
  office = Office([home])
  Arrangement(office.layout()).would_bury_folder_of(office.permit(number), office.entry(home))
}

test "a new folder may stand on a shelf, at an address or in a relative's" {
  expect not buries_new_folder("BP-20-1", each("2020/", "7 Elm Rd/", "EL-21-1/Plans/"))
}

test "a new folder may not stand in a stranger's, or in a relative's that's buried" {
  home = each("BP-20-2/", "BP-20-4/", "BP-19-7/", "BP-20-2/12 Oak St/", "BP-20-2/EL-21-1/")
  expect buries_new_folder("BP-20-1", home)
}

test "a new folder counts among the permits that a later move brings" {
  (stray, home) = ("BP-20-3/Old/", each("BP-20-1/", "BP-20-2/"))
  office = Office(["{stray}More/", home])
  layout = office.layout()
  var now = Arrangement(layout)
  now.note_used_folder(office.permit("EL-21-1"), office.entry(stray + each("", "More/")))
  expect now.would_bury(office.entry(stray), office.entry(home)) == (home == "BP-20-2/")
}
