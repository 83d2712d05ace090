import ./spaces { is_lowest }

// The drip rules rest on this.
test "the next space in the list is the one underneath, except on a bottom shelf" {
  columns = each(1..=max_columns)
  shelves = List.filled(each(1..=max_shelves), Headroom(12))
  spaces =
    bare_spaces([Rack { letter: :a, columns, shelves }, Rack { letter: :c, columns, shelves }])
  expect spaces.size == 2 * columns * shelves.size
  for at, space in spaces {
    expect is_lowest(spaces, at) == (space.place.shelf == shelves.size - 1)
    expect is_lowest(spaces, at)
      or spaces[at + 1].place == Place { ..space.place, shelf: space.place.shelf + 1 }
  }
}
