import ./sketch { empty, on_tray, rack_of, stocked, vacant }

const usual = StackingOrder.usual()

test "a drip passes through vacant and empty wire shelves" {
  rack = rack_of([[stocked(:poultry), vacant(), empty(1), stocked(:produce)]])
  expect trace_drip(rack, 0) == Drip { from: 0, to: 3, lands_on: :bin }
  expect hazards(rack, usual) == [Hazard { from: 0, to: 3 }]
}

test "a tray catches a drip, under the bin or further down" {
  own = rack_of([[on_tray(stocked(:poultry)), stocked(:produce)]])
  expect trace_drip(own, 0) == Drip { from: 0, to: 0, lands_on: :tray }
  lower = rack_of([[stocked(:poultry), on_tray(vacant()), stocked(:produce)]])
  expect trace_drip(lower, 0) == Drip { from: 0, to: 1, lands_on: :tray }
  expect hazards(own, usual).is_empty() and hazards(lower, usual).is_empty()
}

test "a tray doesn't shelter the bin that stands on it" {
  rack = rack_of([[stocked(:poultry), on_tray(stocked(:produce))]])
  expect hazards(rack, usual) == [Hazard { from: 0, to: 1 }]
}

test "the first bin stops a drip, and has a drip of its own" {
  rack = rack_of([[stocked(:poultry), stocked(:poultry, tenant: 1), stocked(:ready)]])
  expect hazards(rack, usual) == [Hazard { from: 1, to: 2 }]
}

test "a drip reaches the floor, and not the top of the next column" {
  rack = rack_of([[stocked(:poultry), vacant()], [stocked(:ready), vacant()]])
  expect trace_drip(rack, 0) == Drip { from: 0, to: 1, lands_on: :floor }
  expect hazards(rack, usual).is_empty()
}

test "the kitchen's own order decides what's a hazard" {
  rack = rack_of([[stocked(:seafood), stocked(:eggs)], [stocked(:eggs), stocked(:seafood)]])
  expect hazards(rack, usual) == [Hazard { from: 2, to: 3 }]
  expect hazards(rack, StackingOrder { foods: usual.foods.reversed() })
    == [Hazard { from: 0, to: 1 }]
}

expect hazards([], usual).is_empty()
