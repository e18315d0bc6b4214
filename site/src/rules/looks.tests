test "navy passes for black or blue, but black doesn't pass for blue" {
  expect Color.navy.against(:navy) == :same
  expect Color.navy.against(:black) == :close
  expect Color.navy.against(:blue) == :close
  expect Color.black.against(:blue) == :different
}

test "colors are mistaken for each other in both directions" (one: Color, other: Color) {
  expect one.against(other) == other.against(one)
}

test "a trunk passes for a hard case, but a soft case doesn't" {
  expect Shape.trunk.against(:hard_case) == :close
  expect Shape.soft_case.against(:hard_case) == :different
}

test "only small and large are different sizes" {
  expect Bulk.all.map(seen => Bulk.small.against(seen)) == [:same, :close, :different]
  expect Bulk.all.map(seen => Bulk.medium.against(seen)) == [:close, :same, :close]
}

test "a ribbon can come off, but can't appear" {
  expect Marker.ribbon.against(:nothing) == :close
  expect Marker.nothing.against(:ribbon) == :different
  expect Marker.stickers.against(:nothing) == :different
}

test "these are all the shades and shapes that pass for each other" {
  var pairs = List<Text>()
  for one in Color.all {
    for other in Color.all[Int(one)..] {
      if one.against(other) == :close { pairs.push("{one.name} {other.name}") }
    }
  }

  for one in Shape.all {
    for other in Shape.all[Int(one)..] {
      expect one.against(other) == other.against(one)
      if one.against(other) == :close { pairs.push("{one.name} {other.name}") }
    }
  }

  expect pairs == [
    "black gray", "black navy", "gray silver", "silver white", "navy blue", "yellow orange",
    "orange red", "red pink", "hard_case trunk", "duffel backpack",
  ]
}
