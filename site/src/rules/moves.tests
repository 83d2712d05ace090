import ./sketch { empty, on_tray, rack_of, stocked, vacant }

const usual = StackingOrder.usual()

test "a swap trades tenants and bins, and leaves the tray on its shelf" {
  rack = rack_of([[on_tray(stocked(:poultry)), empty(1)]])
  expect after_move(rack, :swap(0, 1)) == rack_of([[on_tray(empty(1)), stocked(:poultry)]])
}

test "putting two bins in the right order is safe, and so is a tray" {
  rack = rack_of([[stocked(:poultry), stocked(:produce, tenant: 1)]])
  expect objection_to(rack, usual, :swap(0, 1)) is none
  expect objection_to(rack, usual, :add_tray(0)) is none
}

test "a bin can't leave if it's sheltering the food under it" {
  rack = rack_of([[stocked(:poultry), stocked(:ready), stocked(:produce)], [vacant()]])
  expect objection_to(rack, usual, :swap(1, 3)) == :drip_hazard
}

test "putting another bin under the same drip is a new hazard" {
  rack = rack_of([[stocked(:poultry), stocked(:produce)], [stocked(:produce, tenant: 1)]])
  expect objection_to(rack, usual, :swap(1, 2)) == :drip_hazard
}

test "neither tenant can be given a lower space than they gave up" {
  rack = rack_of([
    [stocked(:eggs)],
    [vacant(headroom: 11)],
    [empty(1, headroom: 13)],
    [empty(0, headroom: 11)],
  ])
  expect objection_to(rack, usual, :swap(0, 1)) == :less_headroom
  expect objection_to(rack, usual, :swap(0, 2)) == :less_headroom
  expect objection_to(rack, usual, :swap(0, 3)) is none
}

test "a bin can go where it only just fits, and not where it doesn't" {
  rack = rack_of([[stocked(:eggs)], [empty(0, headroom: 9)], [empty(0, headroom: 8)]])
  expect objection_to(rack, usual, :swap(0, 1)) is none
  expect objection_to(rack, usual, :swap(0, 2)) == :too_tall
  expect objection_to(rack, usual, :swap(2, 0)) == :too_tall
}

test "a bin is in order with its whole column, as far as a tray between them" {
  (poultry, ready, produce) = (stocked(:poultry), stocked(:ready), stocked(:produce))
  for (column, to, is_parted) in [
    ([poultry, ready, vacant()], 3, false),
    ([poultry, ready, on_tray(vacant())], 3, false),
    ([poultry, on_tray(ready), vacant()], 3, true),
    ([on_tray(poultry), ready, vacant()], 3, true),
    ([vacant(), poultry, ready], 1, false),
    ([vacant(), poultry, on_tray(ready)], 1, false),
    ([vacant(), on_tray(poultry), ready], 1, true),
    ([on_tray(vacant()), poultry, ready], 1, true),
  ] {
    rack = rack_of([[produce], column])
    objection: Objection? = if is_parted { none } else { :out_of_order }
    expect objection_to(rack, usual, :swap(0, to)) == objection
    expect objection_to(rack, usual, :swap(to, 0)) == objection
  }
}

test "a move into a tenant's own empty space may not spoil another of theirs" {
  rack = rack_of([[stocked(:poultry)], [empty(0), empty(0)]])
  expect objection_to(rack, usual, :swap(0, 1)) == :spoiled_space
  expect objection_to(rack, usual, :swap(0, 2)) is none
}

test "a bin can't leave if it's sheltering an empty rented space" {
  rack = rack_of([[stocked(:poultry), stocked(:ready), empty(1)], [vacant()]])
  expect objection_to(rack, usual, :swap(1, 3)) == :spoiled_space
}
