import ./cooler { Rent }
import ./racks { Columns, Rack }
import ./spaces { Lease, TenantId }

// There are three tenants and one shelf, whose first spaces go to `renters`.
fn charges_for(rent: Rent, columns: Columns, renters: [TenantId]) -> List<Usd> {
  var cooler = Cooler { ..Cooler.blank(), rent }
  cooler.put_rack(Rack { letter: :a, columns, shelves: [12] })
  for id in 0..3 { cooler.put_tenant(Tenant { id, name: "Tenant", tag: "T" }) }
  for at, tenant in renters { cooler.spaces[at].lease = Lease { tenant } }

  divide_rent(cooler).map(share => share.charge)
}

test "tenants pay by the space, and the rest is the vacant share" {
  expect charges_for(600, 6, [0, 2, 0, 0]) == [300, 0, 100, 200]
  expect charges_for(600, 6, []) == [0, 0, 0, 600]
}

test "an odd cent goes to the share that lost most by rounding" {
  expect charges_for(100, 3, [0, 1, 1]) == [33.33, 66.67, 0, 0]
}

test "a full cooler has no vacant share, even with a cent left over" {
  expect charges_for(100, 3, [0, 1, 2]) == [33.34, 33.33, 33.33, 0]
}

test "the smallest and largest rents are divided" {
  expect charges_for(0, 3, [0]) == [0, 0, 0, 0]
  expect charges_for(0.01, 3, [0]) == [0, 0, 0, 0.01]
  expect charges_for(1_000_000, 3, [0]) == [333_333.33, 0, 0, 666_666.67]
}
