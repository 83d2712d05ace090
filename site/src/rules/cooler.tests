import random
import ./sketch { change_at_random, random_cooler }
import ./spaces { Bin, Lease }

// Rack A is two by two. Ann keeps eggs on a tray in A1-2, and Bo rents A2-2.
fn two_by_two() -> Cooler {
  var cooler = Cooler.blank()
  cooler.put_rack(Rack { letter: :a, columns: 2, shelves: [10, 20] })
  cooler.put_tenant(Tenant { id: 0, name: "Ann", tag: "A" })
  cooler.put_tenant(Tenant { id: 1, name: "Bo", tag: "B" })
  cooler.spaces[2].lease = Lease { tenant: 0, bin: Bin { food: :eggs, size: :pan } }
  cooler.spaces[2].has_tray = true
  cooler.spaces[3].lease = Lease { tenant: 1 }
  cooler
}

fn codes_where(cooler: Cooler, is_wanted: fn(Space) -> Bool) -> List<Text> {
  cooler.spaces.filter(is_wanted).map(space => space.place.code())
}

test "spaces run down each column in turn" {
  cooler = two_by_two()
  expect codes_where(cooler, _ => true) == ["A1-1", "A2-1", "A1-2", "A2-2"]
  expect cooler.spaces.map(space => space.headroom) == [10, 20, 10, 20]
}

test "reshaping a rack leaves everything in its place" {
  var cooler = two_by_two()
  cooler.put_rack(Rack { letter: :a, columns: 3, shelves: [8, 20, 12] })
  expect codes_where(cooler, space => space.lease is not none) == ["A1-2", "A2-2"]
  expect codes_where(cooler, space => space.has_tray and space.headroom == 8) == ["A1-2"]
  cooler.put_rack(Rack { letter: :a, columns: 2, shelves: [8] })
  expect codes_where(cooler, space => space.lease is not none) == ["A1-2"]
}

test "racks keep their letters, and the last one stays" {
  var cooler = two_by_two()
  cooler.put_rack(Rack { letter: :b, columns: 1, shelves: [12] })
  cooler.remove_rack(:a)
  cooler.remove_rack(:b)
  expect codes_where(cooler, _ => true) == ["B1-1"]
  expect cooler.unused_letter() == :a
}

test "a tenant who leaves vacates only their own spaces" {
  var cooler = two_by_two()
  cooler.remove_tenant(0)
  expect codes_where(cooler, space => space.lease is not none) == ["A2-2"]
  expect cooler.spaces[2].has_tray and cooler.unused_tenant_id() == 0
}

test "a saved cooler is refused if its parts disagree" {
  saved = json.encode(two_by_two())
  expect json.try_decode<Cooler>(saved) == two_by_two()
  expect json.try_decode<Cooler>(saved.replace(`"tenant":1`, `"tenant":5`)) is none
  expect json.try_decode<Cooler>(saved.replace(`"columns":2`, `"columns":3`)) is none
  twins = saved.replace(`"id":1`, `"id":0`).replace(`"tenant":1`, `"tenant":0`)
  expect json.try_decode<Cooler>(twins) is none
}

test "a lease and a tray are painted separately" {
  var cooler = two_by_two()
  cooler.paint(2, :vacate)
  cooler.paint(3, :tray)
  expect codes_where(cooler, space => space.has_tray) == ["A1-2", "A2-2"]
  cooler.paint(3, :wire)
  cooler.paint(0, :lease(Lease { tenant: 1 }))
  expect codes_where(cooler, space => space.has_tray) == ["A1-2"]
  expect codes_where(cooler, space => space.lease is not none) == ["A1-1", "A2-2"]
}

// The claims say nothing of a change that Cooler's `where` refuses, or of saving.
test "no change is refused, and each leaves a cooler that reads back the same" (seed: u64) {
  var rng = random.new(seed), cooler = random_cooler(edit rng)
  for _ in 0..10 {
    change_at_random(edit cooler, edit rng)
    expect json.try_decode<Cooler>(json.encode(cooler)) == cooler
  }
}
