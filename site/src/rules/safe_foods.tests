import ./sketch { empty, on_tray, rack_of, stocked, vacant }

const usual = StackingOrder.usual()

test "a space is safe for the foods from the one over it to the one under it" {
  rack = rack_of([
    [stocked(:seafood), empty(1), stocked(:eggs)],
    [stocked(:poultry), empty(1), stocked(:ready)],
  ])
  expect safe_foods(rack, usual, 1) == [:seafood, :whole_cuts, :eggs]
  expect safe_foods(rack, usual, 4).is_empty()

  upside_down = StackingOrder { foods: usual.foods.reversed() }
  expect safe_foods(rack, upside_down, 1).is_empty()
  expect safe_foods(rack, upside_down, 4) == upside_down.foods
}

test "a space's own tray shelters the food below, and a tray above shelters the space" {
  (poultry, ready) = (stocked(:poultry), stocked(:ready))
  expect safe_foods(rack_of([[poultry, on_tray(empty(1)), ready]]), usual, 1) == [:poultry]
  expect safe_foods(rack_of([[on_tray(poultry), empty(1), ready]]), usual, 1) == [:ready]
  expect safe_foods(rack_of([[on_tray(poultry), on_tray(empty(1)), ready]]), usual, 1)
    == usual.foods
}

test "only the nearest bins in its own column count, however far off they are" {
  rack = rack_of([
    [
      stocked(:poultry), stocked(:eggs), vacant(), empty(1), empty(0), stocked(:eggs),
      stocked(:ready),
    ],
    [stocked(:poultry)],
    [empty(1)],
    [stocked(:ready)],
  ])
  expect safe_foods(rack, usual, 3) == [:eggs]
  expect safe_foods(rack, usual, 8) == usual.foods
}
