// Raises the smallest charges to the minimum, out of what the kitchen pays for the vacant spaces.
import ./cooler { Rent, Usd }
import ./rent { Share }

// What it takes to bring a tenant's share up to this sum.
pub fn top_up(share: Share, least: Usd) -> Usd {
  if share.space_days > 0 and share.charge < least { least - share.charge } else { 0 }
}

pub fn is_covered(least: Usd, tenants: [Share], vacant: Share) -> Bool {
  tenants.sum(share => top_up(share, least).units) <= vacant.charge.units
}

// The sum that charges are raised to. It's the minimum, or else the most that the vacant share
// covers, since beyond that the tenants would pay more than the whole rent.
pub fn floor_for(minimum: Rent, tenants: [Share], vacant: Share) -> Rent {
  if is_covered(minimum, tenants, vacant) { return minimum }
  var covered = 0, too_much = minimum.units
  while too_much - covered > 1 {
    middle = (covered + too_much) / 2
    if is_covered(Usd.units(middle), tenants, vacant) {
      covered = middle
    } else {
      too_much = middle
    }
  }

  Usd.units(covered)
}
