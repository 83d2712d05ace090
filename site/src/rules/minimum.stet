// Raises the smallest charges to the minimum, out of what the kitchen pays for the vacant spaces.
import ./money { Sum, Usd }
import ./rent { Share }

// What it takes to bring a tenant's share up to this sum.
pub fn top_up(share: Share, least: Usd) -> Usd {
  if share.space_days > 0 and share.charge < least { least - share.charge } else { 0 }
}

// The same in cents, for proofs, where it can't overflow.
pub spec fn shortfall(share: Share, least: Int) -> Int {
  if share.space_days > 0 { max(least - share.charge.units, 0) } else { 0 }
}

pub spec fn shortfalls(tenants: [Share], least: Int) -> Int {
  tenants.sum(share => shortfall(share, least))
}

fn is_covered(least: Usd, tenants: [Share], vacant: Share) -> Bool {
  proved require least >= 0 and every share in tenants { share.charge >= 0 }
  claim result == (shortfalls(tenants, least.units) <= vacant.charge.units)
  claim never panics

  tenants.sum(share => i128(top_up(share, least).units)) <= vacant.charge.units
}

// The sum that charges are raised to. It's the minimum, or else the most that the vacant share
// covers, since beyond that the tenants would pay more than the whole rent.
pub fn floor_for(minimum: Sum, tenants: [Share], vacant: Share) -> Sum {
  proved require every share in tenants { share.charge >= 0 }
  claim result <= minimum
  claim if shortfalls(tenants, minimum.units) <= vacant.charge.units { result == minimum }
  claim result == 0 or shortfalls(tenants, result.units) <= vacant.charge.units
  claim result == minimum or shortfalls(tenants, result.units + 1) > vacant.charge.units
  claim terminates
  claim never panics

  if is_covered(minimum, tenants, vacant) { return minimum }
  var covered = 0, too_much = minimum.units
  while too_much - covered > 1 {
    invariant 0 <= covered <= too_much <= minimum.units and (covered < too_much or minimum == 0)

    // The vacant share covers `covered`, so when the two are a cent apart, that is the most it can.
    invariant shortfalls(tenants, too_much) > vacant.charge.units
    decreases too_much - covered

    middle = (covered + too_much) / 2
    if is_covered(Usd.units(middle), tenants, vacant) {
      covered = middle
    } else {
      too_much = middle
    }
  }

  Usd.units(covered)
}
