// The tenants' charges and then the kitchen's, from their shares. None stands for having no days.
fn raised(minimum: Sum, shares: [Usd?], vacant_share: Usd) -> List<Usd> {
  tenants = shares.map(share => Share { space_days: Int(share is not none), charge: share else 0 })
  vacant = Share { space_days: 1, charge: vacant_share }
  floor = floor_for(minimum, tenants, vacant)
  charges = tenants.map(share => share.charge + top_up(share, floor))
  charges + [vacant_share - tenants.sum(share => top_up(share, floor))]
}

test "a share under the minimum is raised to it, if its tenant had any days" {
  expect raised(150, [20, 149.99, 150, 400, none], 500) == [150, 150, 150, 400, 0, 369.99]
  expect raised(150, [0], 500) == [150, 350]
  expect raised(150, [], 500) == [500]
  expect raised(0, [0, 20], 0) == [0, 20, 0]
}

test "the vacant share can be used up to the last cent" {
  expect raised(150, [20, 100], 180) == [150, 150, 0]
  expect raised(150, [20], 129.99) == [149.99, 0]
}

test "where the vacant share is too small, the lowest charges are raised together" {
  expect raised(150, [20, 100, 400], 50) == [70, 100, 400, 0]
  expect raised(150, [100, 20, 400], 100.01) == [110, 110, 400, 0.01]
  expect raised(1_000_000, [1240, 930], 930) == [1550, 1550, 0]
}

test "with no vacant share, nothing is added" {
  expect raised(150, [20, 400], 0) == [20, 400, 0]
  expect raised(150, [0, 0], 0) == [0, 0, 0]
}
