// Checks that a tenant's bins fit: each one under its shelf, and all of them in the spaces rented.
import ./spaces { Space }
import ./tenants { Tenant }

pub data Fit { spaces: Int, bins: Int, overfull: List<Space>, spaces_short: Int }

pub fn Fit.is_good(self) -> Bool { @overfull.is_empty() and @spaces_short == 0 }

spec fn holds_too_tall_a_bin(space: Space, tenant: Tenant) -> Bool {
  space.lease is some(lease)
    and lease.tenant == tenant.id
    and lease.bin is some(bin)
    and bin.size.inches > space.headroom
}

pub fn check_fit(spaces: [Space], tenant: Tenant) -> Fit {
  spec has_enough = tenant.peak_bins <= spaces.count(space => space.tenant() == tenant.id)
  spec is_squeezed = any space in spaces { space.tenant() == tenant.id and space.is_overfull() }
  claim result.is_good() == (has_enough and not is_squeezed)

  // The bins that are named are this tenant's too-tall ones: all of them, each once, and no others.
  claim result.overfull == spaces.filter(space => holds_too_tall_a_bin(space, tenant))

  // Renting `spaces_short` more would be just enough.
  claim result.spaces == spaces.count(space => space.lease?.tenant == tenant.id)
  claim if has_enough {
    result.spaces_short == 0
  } else {
    result.spaces + result.spaces_short == tenant.peak_bins
  }

  claim result.bins == spaces.count(
    space => space.lease is some(lease) and lease.tenant == tenant.id and lease.bin is not none
  )

  rented = spaces.filter(space => space.tenant() == tenant.id)
  Fit {
    spaces: rented.size,
    bins: rented.count(space => space.bin() is not none),
    overfull: spaces.filter(space => space.tenant() == tenant.id and space.is_overfull()),
    spaces_short: max(0, tenant.peak_bins - rented.size),
  }
}
