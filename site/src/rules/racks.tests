import ./drips { hazards }
import ./food { StackingOrder }
import ./sketch { stocked }
import ./spaces { is_lowest }

// The drip rules rest on this.
test "the next space in the list is the one underneath, except on a bottom shelf" {
  columns = each(1..=max_columns)
  shelves = List.filled(each(1..=max_shelves), Headroom(12))
  spaces =
    bare_spaces([Rack { letter: :a, columns, shelves }, Rack { letter: :c, columns, shelves }])
  expect spaces.size == 2 * columns * shelves.size
  for at, space in spaces {
    expect is_lowest(spaces, at) == (space.place.shelf == shelves.size - 1)
    expect is_lowest(spaces, at)
      or spaces[at + 1].place == Place { ..space.place, shelf: space.place.shelf + 1 }
  }
}

// Racks A and B are one column wide, so only the letter tells where each of them ends.
test "a drip stays in its column when the racks have different shapes" {
  var spaces = bare_spaces([
    Rack { letter: :a, columns: 1, shelves: [12] },
    Rack { letter: :b, columns: 1, shelves: [12, 12, 12] },
    Rack { letter: :e, columns: 2, shelves: [12, 12] },
  ])
  expect spaces.map(space => space.place.code())
    == ["A1-1", "B1-1", "B2-1", "B3-1", "E1-1", "E2-1", "E1-2", "E2-2"]
  for at in [0, 2, 5, 6] { spaces[at].lease = stocked(:poultry).lease }
  for at in [1, 4, 7] { spaces[at].lease = stocked(:ready).lease }
  expect hazards(spaces, StackingOrder.usual()).map(hazard => (hazard.from, hazard.to)) == [(6, 7)]
}
