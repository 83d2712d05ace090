// Helpers for writing a small cooler out in a test.
import random { Rng }
import time { Date }
import ./brush { Brush }
import ./cooler { Cooler }
import ./food { Food, StackingOrder }
import ./money { Usd }
import ./racks { Rack, bare_spaces, max_shelves }
import ./spaces { Bin, BinSize, Headroom, Lease, Place, RackLetter, Space, TenantId, max_tenants }
import ./tenants { Tenant }

pub fn vacant(headroom: Headroom = 12) -> Space {
  Space { place: Place { rack: :a, shelf: 0, column: 0 }, headroom }
}

pub fn empty(tenant: TenantId, headroom: Headroom = 12) -> Space {
  Space { ..vacant(headroom: headroom), lease: Lease { tenant } }
}

pub fn stocked(
  food: Food,
  tenant: TenantId = 0,
  size: BinSize = :tub,
  headroom: Headroom = 12,
) -> Space {
  Space { ..vacant(headroom: headroom), lease: Lease { tenant, bin: Bin { food, size } } }
}

pub fn on_tray(space: Space) -> Space { Space { ..space, has_tray: true } }

// One rack, whose columns are each given from the top down.
pub fn rack_of(columns: [List<Space>]) -> List<Space> {
  var placed = List<Space>()
  for column, stack in columns {
    for shelf, space in stack {
      placed.push(Space { ..space, place: Place { rack: :a, shelf, column } })
    }
  }

  placed
}

// That rack in a cooler with the usual order, whose tenants 0 and 1 are X and Y.
pub fn cooler_of(columns: [List<Space>]) -> Cooler {
  shelves = columns[0].map(space => space.headroom)
  Cooler {
    ..Cooler.blank(),
    racks: [Rack { letter: :a, columns: columns.size, shelves }],
    spaces: rack_of(columns),
    tenants: [Tenant { id: 0, name: "X", tag: "X" }, Tenant { id: 1, name: "Y", tag: "Y" }],
  }
}

// Up to three narrow racks of different shapes, mostly stocked. The tenants aren't in order of id.
pub fn random_cooler(edit rng: Rng) -> Cooler {
  racks = List.filled_by(1 + rng.below(3), at => random_rack(edit rng, RackLetter.all[2 * at]))
  var tenants = List.filled_by(1 + rng.below(max_tenants), id => Tenant {
    id,
    name: "Tenant {id}",
    tag: "T{id}",
  })

  var foods: List<Food> = Food.all, spaces = bare_spaces(racks)
  rng.shuffle(edit tenants)
  rng.shuffle(edit foods)
  for edit space in spaces {
    tenant = rng.below(tenants.size)
    bin = Bin { food: foods[rng.below(foods.size)], size: BinSize.all[rng.below(3)] }
    space.has_tray = rng.below(8) == 0
    space.lease = match rng.below(6) {
      0 => none
      1 => Lease { tenant }
      else => Lease { tenant, bin }
    }
  }

  Cooler {
    racks,
    spaces,
    tenants,
    order: StackingOrder { foods },
    rent: Usd.units(rng.below(100_000_001)),
  }
}

pub fn random_rack(edit rng: Rng, letter: RackLetter) -> Rack {
  shelves = List.filled_by(1 + rng.below(max_shelves), _ => Headroom(8 + 4 * rng.below(3)))
  Rack { letter, columns: 1 + rng.below(3), shelves }
}

// Two columns of five empty wire spaces, at a rent of $3,100. X rents A1-1 to A4-1, and Y rents
// A5-1, A1-2 and A2-2.
pub fn small_cooler() -> Cooler {
  cooler = cooler_of([
    [empty(0), empty(0), empty(0), empty(0), empty(1)],
    [empty(1), empty(1), vacant(), vacant(), vacant()],
  ])
  Cooler { ..cooler, rent: 3100 }
}

pub fn march(day: Int) -> Date { Date { year: 2027, month: 3, day } }

pub fn april(day: Int) -> Date { Date { year: 2027, month: 4, day } }

pub fn change_at_random(edit cooler: Cooler, edit rng: Rng) {
  (at, other) = (rng.below(cooler.spaces.size), rng.below(cooler.spaces.size))
  (id, letter) = (rng.below(max_tenants), RackLetter.all[rng.below(5)])
  match rng.below(7) {
    0 => cooler.paint(at, [Brush.vacate, :tray, :wire][rng.below(3)])
    1 => if cooler.tenant(id) is not none { cooler.paint(at, :lease(Lease { tenant: id })) }
    2 => cooler.make(:swap(at, other))
    3 => cooler.put_tenant(Tenant { id, name: "\"Léa\" {id}", tag: "L{id}", peak_bins: at })
    4 => cooler.remove_tenant(id)
    5 => cooler.put_rack(random_rack(edit rng, letter))
    else => cooler.remove_rack(letter)
  }
}
