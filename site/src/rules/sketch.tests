// Helpers for writing a small cooler out in a test.
import ./food { Food }
import ./spaces { Bin, BinSize, Headroom, Lease, Place, Space, TenantId }

pub fn vacant(headroom: Headroom = 12) -> Space {
  Space { place: Place { rack: :a, shelf: 0, column: 0 }, headroom }
}

pub fn empty(tenant: TenantId, headroom: Headroom = 12) -> Space {
  Space { ..vacant(headroom: headroom), lease: Lease { tenant } }
}

pub fn stocked(
  food: Food,
  tenant: TenantId = 0,
  size: BinSize = :tub,
  headroom: Headroom = 12,
) -> Space {
  Space { ..vacant(headroom: headroom), lease: Lease { tenant, bin: Bin { food, size } } }
}

pub fn on_tray(space: Space) -> Space { Space { ..space, has_tray: true } }

// One rack, whose columns are each given from the top down.
pub fn rack_of(columns: [List<Space>]) -> List<Space> {
  var placed = List<Space>()
  for column, stack in columns {
    for shelf, space in stack {
      placed.push(Space { ..space, place: Place { rack: :a, shelf, column } })
    }
  }

  placed
}
