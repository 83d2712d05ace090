// Divides the rent by the number of spaces that each tenant has.
import ./cooler { Cooler, Usd }
import ./racks { max_spaces }
import ./spaces { Space, TenantId, spaces_rented }
import ./tenants { Tenant, are_distinct, is_accounted_for }

// A share with no tenant is for the vacant spaces, and the kitchen pays it.
pub data Share { tenant: Tenant?, spaces: Int, charge: Usd }

// How far a charge is above its exact part, where a cent counts as the number of spaces in the
// cooler.
spec fn overcharge(cooler: Cooler, share: Share) -> Int {
  share.charge.units * cooler.spaces.size - cooler.rent.units * share.spaces
}

// A share for each tenant, in their order, and then the vacant share.
pub fn divide_rent(cooler: Cooler) -> List<Share> {
  claim result.sum(share => share.charge.units) == cooler.rent.units

  claim result.size == cooler.tenants.size + 1
  claim every at, tenant in cooler.tenants { result[at].tenant == tenant }
  claim result[cooler.tenants.size].tenant is none
  claim every share in result {
    share.spaces == cooler.spaces.count(space => space.lease?.tenant == share.tenant?.id)
  }

  // Nobody is a whole cent away from their exact part, so whoever has no spaces pays nothing.
  claim every share in result { overcharge(cooler, share).abs() < cooler.spaces.size }

  // No cent could be passed to a share that lost more by rounding down, or to an earlier one that
  // lost the same. With the total, that settles who pays each odd cent.
  claim every at, payer in result {
    every other_at, other in result {
      gap = overcharge(cooler, payer) - overcharge(cooler, other)
      gap < cooler.spaces.size or (gap == cooler.spaces.size and at < other_at)
    }
  }

  claim terminates
  claim never panics

  counts = spaces_by_share(cooler)
  cents = split_cents(cooler.rent.units, counts, cooler.spaces.size)
  List.filled_by(counts.size, at => Share {
    tenant: cooler.tenants.get(at),
    spaces: counts[at],
    charge: Usd.units(cents[at]),
  })
}

fn spaces_by_share(cooler: Cooler) -> List<Int> {
  claim result.size == cooler.tenants.size + 1 and result.sum() == cooler.spaces.size
  claim every at, tenant in cooler.tenants { result[at] == spaces_rented(cooler.spaces, tenant.id) }
  claim result[cooler.tenants.size] == cooler.spaces.count(space => space.lease is none)

  var counts: List<Int> = cooler.tenants.map(tenant => Int(spaces_rented(cooler.spaces, tenant.id)))
  counts.push(cooler.spaces.count(space => space.lease is none))
  proof spaces_are_counted_once(cooler.spaces, cooler.tenants)
  counts
}

// Rounds each share down, and then gives each cent that's left to the share that has lost most.
// std's `split_by_weights` does the same, but its claims don't say who gets those cents.
fn split_cents(total: Int, counts: [Int], whole: Int) -> List<Int> {
  proved require 0 <= total <= 100_000_000 and 0 < whole <= max_spaces and whole == counts.sum()
  proved require every count in counts { count >= 0 }
  claim result.size == counts.size and result.sum() == total
  claim every at, count in counts { (result[at] * whole - total * count).abs() < whole }
  claim every at, count in counts {
    every other_at, other in counts {
      gap = (result[at] * whole - total * count) - (result[other_at] * whole - total * other)
      gap < whole or (gap == whole and at < other_at)
    }
  }

  var cents = List<Int>(), losses = List<Int>()
  for done, count in counts {
    invariant cents.sum() * whole + losses.sum() == total * counts[..done].sum()

    // A loss is what rounding down took from a share, where a cent counts as `whole`.
    invariant every at, loss in losses {
      loss == total * counts[at] - cents[at] * whole and 0 <= loss < whole
    }

    cents.push(total * count / whole)
    losses.push(total * count % whole)
  }

  while cents.sum() < total {
    invariant cents.size == counts.size and losses.size == counts.size
    invariant cents.sum() <= total and losses.sum() == (total - cents.sum()) * whole
    invariant every at, loss in losses {
      loss == total * counts[at] - cents[at] * whole and loss.abs() < whole
    }

    invariant every at, loss in losses {
      every other_at, other in losses {
        other - loss < whole or (other - loss == whole and at < other_at)
      }
    }

    decreases total - cents.sum()

    next = first_largest(losses)
    prove losses.sum() > 0
    prove losses[next] > 0
    cents[next] += 1
    losses[next] -= whole
  }

  cents
}

fn first_largest(numbers: [Int]) -> Size {
  require numbers.size > 0
  claim result < numbers.size
  claim every at, number in numbers {
    number < numbers[result] or (number == numbers[result] and at >= result)
  }

  var best: Size = 0
  for at, number in numbers {
    if number > numbers[best] { best = at }
  }

  best
}

pub proof fn trading_spaces_changes_no_charge(before: Cooler, after: Cooler) {
  require after.tenants == before.tenants and after.rent == before.rent
  require is_permutation(
    after.spaces.map(space => space.lease),
    before.spaces.map(space => space.lease),
  )
  require every id: TenantId {
    spaces_rented(after.spaces, id) == spaces_rented(before.spaces, id)
  }

  claim divide_rent(after) == divide_rent(before)

  prove after.spaces.map(space => space.lease).count(lease => lease is none)
    == before.spaces.map(space => space.lease).count(lease => lease is none)
  prove spaces_by_share(after) == spaces_by_share(before)
}

proof fn spaces_are_counted_once(spaces: [Space], tenants: [Tenant]) {
  require spaces.size <= Size.max_items() and tenants.size <= Size.max_items()
  require are_distinct(tenants)
  claim tenants.sum(tenant => spaces_rented(spaces, tenant.id))
      + spaces.count(space => space.lease is none)
    == spaces.count(space => is_accounted_for(space, tenants))

  last = tenants.last() else return
  others = tenants[..tenants.size - 1]
  spaces_are_counted_once(spaces, others)
  prove spaces.count(space => is_accounted_for(space, tenants))
    == spaces.count(space => is_accounted_for(space, others)) + spaces_rented(spaces, last.id)
}
