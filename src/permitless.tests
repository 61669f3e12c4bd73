import ./samples { Office }

const rows = """
  PL-22-1,114 Oak Street,
  PL-22-2,116 Oak Street,
  PL-22-3,2012 Oak Street,
  PL-22-4,Hauptstraße 6,
  """

fn moves(paths: [Text]) -> List<Text> {
  Office(paths, rows).survey().map(row => "{row.path} to {row.home}")
}

test "a house in a house that has no permits goes back to its street" {
  host = each("16", "16A", "16-18", "16 Oak Street", "16/Photos", "200", "Even/16")
  house = "Oak St/{host}/{each("14", "14 Oak St")}/"
  expect moves(["{house}BP-20-2/a.pdf", "{house}deed.pdf"]) == ["{house} to Oak St/"]
}

test "a house goes beside the permitless one that it's in, if its street has no folder" {
  house = "all/{each("16 Oak Street", "5 Birch Lane")}/14 Oak St/"
  expect moves(["{house}BP-20-2/"]) == ["{house} to all/"]
  expect moves(["Hauptstraße 8/Hauptstraße 6/PL-22-4/"]) == ["Hauptstraße 8/Hauptstraße 6/ to ./"]
}

test "part of a house leaves a permitless one for the rest, though that's the smaller part" {
  expect moves(["Oak St/16/14/BP-20-2/a.pdf", "Oak St/14/deed.pdf"])
    == ["Oak St/16/14/ to Oak St/14/"]
}

test "a permit or an address that's dropped in a house with no permits is found" {
  expect moves(["Oak St/16/BP-20-2/a.pdf", "Oak St/14/deed.pdf"])
    == ["Oak St/16/BP-20-2/ to Oak St/14/"]
  expect moves(["16 Oak St/14 Oak St/deed.pdf", "12 Oak St/"]) == ["16 Oak St/14 Oak St/ to ./"]
}

test "a permit goes beside the permitless house that it's in, if its address has no folder" {
  expect moves(["all/16 Oak St/BP-20-2/", "all/12 Oak St/"]) == ["all/16 Oak St/BP-20-2/ to all/"]
}

test "a permit stays in a box, a flat, a block, or what may be its own house" {
  expect moves(["Oak St/{each("3", "21")}/BP-20-2/", "Oak St/BP-20-1/"]) == []
  folder = each("12/3/BP-20-1", "14A/BP-20-2", "14 Oak Street West/BP-20-2", "1-99/BP-20-2")
  expect moves(["Oak St/{folder}/", "Oak St/12/"]) == []
  expect moves(["12 Birch Lane/EL-21-1/", "14 Oak St/"]) == []
}

test "a street's houses may be grouped" {
  group = each(
    "Archive",
    "Even",
    "2021",
    "2021-22",
    "2021/11",
    "2021 Oak St",
    "01",
    "1-99",
    "10-20 Oak St",
    "1 to 99",
    "1 Closed",
    "Oak St 2",
  )

  expect moves(["Oak St/{group}/14/BP-20-2/"]) == []
  expect moves(["Oak St/{each("100", "100s", "100 block", "100-199")}/114/PL-22-1/"]) == []
}

test "a number that could be a year or a block is a house, beside another such house" {
  expect moves(["Oak St/100/114/PL-22-1/", "Oak St/116/PL-22-2/"]) == ["Oak St/100/114/ to Oak St/"]
  expect moves(["Oak St/2016/14/BP-20-2/", "Oak St/2012/PL-22-3/"])
    == ["Oak St/2016/14/ to Oak St/"]
}

test "a folder of many houses is no house, unless others stand beside it" {
  folder = "Oak St/{each("3", "50 Civic Drive")}"
  houses: List<Text> = ["{folder}/12/BP-20-1/", "{folder}/14/BP-20-2/", "{folder}/114/PL-22-1/"]
  expect moves(houses) == []
  expect moves(houses + ["Oak St/116/PL-22-2/"]).size == 3
}

test "a link keeps a house in a permitless one, and a number alone shows nothing" {
  expect moves(["Oak St/16/14/BP-20-2/", "Oak St/14 -> 16/14"]) == []
  expect moves(["Oak St/16/14/deed.pdf"]) == []
}

test "a bare number that's on no street is no house" {
  expect moves(["16/14 Oak St/BP-20-2/", "2021/12 Oak St/BP-20-1/", "2012 Oak St/PL-22-3/"]) == []
}

test "a number may be too large for any house" {
  group = each("20210412", "9223372036854775800", "99999999999999999999")
  expect moves(["Oak St/{group}/14/BP-20-2/"]) == []
}
