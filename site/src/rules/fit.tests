import ./sketch { empty, rack_of, stocked, vacant }

const ann = Tenant { id: 0, name: "Ann", tag: "A" }

test "a tenant needs a space for each bin that they have at their busiest" {
  rack = rack_of([[stocked(:eggs), empty(0), stocked(:eggs, tenant: 1), vacant()]])
  expect check_fit(rack, Tenant { ..ann, peak_bins: 2 }).is_good()
  expect check_fit(rack, Tenant { ..ann, peak_bins: 5 })
    == Fit { spaces: 2, bins: 1, overfull: [], spaces_short: 3 }
}

test "a bin that's too tall counts against its own tenant" {
  rack = rack_of([
    [
      stocked(:eggs, size: :bucket, headroom: 15),
      stocked(:eggs, tenant: 1, size: :bucket, headroom: 14),
    ],
  ])
  expect check_fit(rack, ann).is_good()
  expect check_fit(rack, Tenant { ..ann, id: 1 }).overfull == [rack[1]]
}

test "every bin that's too tall is named, and its space still counts toward the shortage" {
  bucket = stocked(:eggs, size: :bucket)
  rack = rack_of([[bucket, stocked(:eggs), empty(0)], [vacant(), stocked(:eggs, headroom: 8)]])
  expect check_fit(rack, Tenant { ..ann, peak_bins: 5 })
    == Fit { spaces: 4, bins: 3, overfull: [rack[0], rack[4]], spaces_short: 1 }
}

test "a tenant who rents nothing is short of every space that they need" {
  expect check_fit([], Tenant { ..ann, peak_bins: 999 }).spaces_short == 999
  expect check_fit([], ann).is_good()
}
