import random
import ./books { Books }
import ./cooler { Cooler }
import ./racks { Columns, Rack }
import ./sketch { march, random_cooler }
import ./spaces { Lease, RackLetter, TenantId }
import ./tenants { Tenant }

// The shares of a month in which nothing changes.
fn shares_of(cooler: Cooler) -> List<Share> {
  bill = Books.start(cooler, march(1)).bill(march(1).year_month()) else panic("it has charges")
  bill.lines.map(line => line.share) + [bill.vacant]
}

// There are three tenants and one shelf, whose first spaces go to `renters`.
fn charges_for(rent: Sum, columns: Columns, renters: [TenantId]) -> List<Usd> {
  var cooler = Cooler { ..Cooler.blank(), rent }
  cooler.put_rack(Rack { letter: :a, columns, shelves: [12] })
  for id in 0..3 { cooler.put_tenant(Tenant { id, name: "Tenant", tag: "T" }) }
  for at, tenant in renters { cooler.spaces[at].lease = Lease { tenant } }

  shares_of(cooler).map(share => share.charge)
}

test "tenants pay by the space, and the rest is the vacant share" {
  expect charges_for(600, 6, [0, 2, 0, 0]) == [300, 0, 100, 200]
  expect charges_for(600, 6, []) == [0, 0, 0, 600]
}

test "an odd cent goes to the share that lost most by rounding" {
  expect charges_for(100, 3, [0, 1, 1]) == [33.33, 66.67, 0, 0]
}

test "a full cooler has no vacant share, even with a cent left over" {
  expect charges_for(100, 3, [0, 1, 2]) == [33.34, 33.33, 33.33, 0]
}

test "the smallest and largest rents are divided" {
  expect charges_for(0, 3, [0]) == [0, 0, 0, 0]
  expect charges_for(0.01, 3, [0]) == [0, 0, 0, 0.01]
  expect charges_for(1_000_000, 3, [0]) == [333_333.33, 0, 0, 666_666.67]
}

test "a tie goes to the tenant who's listed first, and to the kitchen last" {
  expect charges_for(0.01, 6, [2, 2, 1, 1]) == [0, 0.01, 0, 0]
  expect charges_for(0.02, 6, [2, 2, 1, 1]) == [0, 0.01, 0.01, 0]
}

// The nth tenant has n spaces at $1,000 / 336 = $2.97619…, and so loses 13n mod 21 twenty-firsts
// of a cent. The seven odd cents go to the shares of 8 spaces (20), 3 (18), 11 (17), 6 and the 258
// that are vacant (15 each), 1 (13) and 9 (12).
test "the odd cents are shared out among twelve tenants in the largest cooler" {
  var cooler = Cooler { ..Cooler.blank(), rent: 1000 }, at = 0
  for letter in RackLetter.all {
    cooler.put_rack(Rack { letter, columns: 6, shelves: [9, 9, 9, 9, 9, 9, 9] })
  }

  for id in 0..12 {
    cooler.put_tenant(Tenant { id, name: "Tenant {id}", tag: "T{id}" })
    for _ in 0..=id {
      cooler.paint(at, :lease(Lease { tenant: id }))
      at += 1
    }
  }

  expect shares_of(cooler).map(share => share.charge)
    == [2.98, 5.95, 8.93, 11.90, 14.88, 17.86, 20.83, 23.81, 26.79, 29.76, 32.74, 35.71, 767.86]
}

test "the charges are those of std's largest remainder method" (seed: u64) {
  var rng = random.new(seed)
  cooler = random_cooler(edit rng)
  shares = shares_of(cooler)
  expect Usd(cooler.rent).split_by_weights(shares.map(share => share.space_days))
    == shares.map(share => share.charge)
}
