// Divides the rent by the number of spaces that each tenant has.
import ./cooler { Cooler, Usd }
import ./spaces { Space, spaces_rented }
import ./tenants { Tenant, are_distinct, is_accounted_for }

// A share with no tenant is for the vacant spaces, and the kitchen pays it.
pub data Share { tenant: Tenant?, spaces: Int, charge: Usd }

// A share for each tenant, in their order, and then the vacant share.
pub fn divide_rent(cooler: Cooler) -> List<Share> {
  claim result.sum(share => share.charge.units) == cooler.rent.units

  claim result.size == cooler.tenants.size + 1
  claim every at, tenant in cooler.tenants { result[at].tenant == tenant }
  claim result[cooler.tenants.size].tenant is none
  claim every share in result {
    share.spaces == cooler.spaces.count(space => space.lease?.tenant == share.tenant?.id)
  }

  // Nobody is a whole cent away from their exact part, so whoever has no spaces pays nothing.
  claim every share in result {
    (share.charge.units * cooler.spaces.size - cooler.rent.units * share.spaces).abs()
      < cooler.spaces.size
  }

  var counts: List<Int> = cooler.tenants.map(tenant => Int(spaces_rented(cooler.spaces, tenant.id)))
  counts.push(cooler.spaces.count(space => space.lease is none))
  proof spaces_are_counted_once(cooler.spaces, cooler.tenants)
  prove counts.sum() == cooler.spaces.size

  charges = Usd(cooler.rent).split_by_weights(counts) else panic("a cooler has spaces")
  List.filled_by(counts.size, at => Share {
    tenant: cooler.tenants.get(at),
    spaces: counts[at],
    charge: charges[at],
  })
}

proof fn spaces_are_counted_once(spaces: [Space], tenants: [Tenant]) {
  require spaces.size <= Size.max_items() and tenants.size <= Size.max_items()
  require are_distinct(tenants)
  claim tenants.sum(tenant => spaces_rented(spaces, tenant.id))
      + spaces.count(space => space.lease is none)
    == spaces.count(space => is_accounted_for(space, tenants))

  last = tenants.last() else return
  others = tenants[..tenants.size - 1]
  spaces_are_counted_once(spaces, others)
  prove spaces.count(space => is_accounted_for(space, tenants))
    == spaces.count(space => is_accounted_for(space, others)) + spaces_rented(spaces, last.id)
}
