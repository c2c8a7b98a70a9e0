import ./blueprint

test "every pivot has a door, and there are doors with one, two, three and four wings" {
  doors = blueprint.read_doors(drawing)
  expect doors.size == grid.squares().count(square => grid.pivot_at(square.x, square.y) is not none)

  counts = doors.map((_, door) => grid.Direction.all.count(arm => door.wings.has(arm)))
  expect Set.of(counts) == Set.of([1, 2, 3, 4])
}

// A guest calls for a shove whenever their waiting suitcase is beside a heavy door.
test "each heavy door has four wings, so it sweeps all four squares around it" {
  heavy_doors = blueprint.read_doors(drawing).filter((_, door) => door.group.drive is :heavy)
  counts = heavy_doors.map((_, door) => grid.Direction.all.count(arm => door.wings.has(arm)))
  expect Set.of(counts) == Set.of([4])
}
