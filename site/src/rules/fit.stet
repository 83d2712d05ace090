// Checks that a tenant's bins fit: each one under its shelf, and all of them in the spaces rented.
import ./spaces { Space }
import ./tenants { Tenant }

pub data Fit { spaces: Int, bins: Int, overfull: List<Space>, spaces_short: Int }

pub fn Fit.is_good(self) -> Bool { @overfull.is_empty() and @spaces_short == 0 }

pub fn check_fit(spaces: [Space], tenant: Tenant) -> Fit {
  spec has_enough = tenant.peak_bins <= spaces.count(space => space.tenant() == tenant.id)
  spec is_squeezed = any space in spaces { space.tenant() == tenant.id and space.is_overfull() }
  claim result.is_good() == (has_enough and not is_squeezed)

  rented = spaces.filter(space => space.tenant() == tenant.id)
  Fit {
    spaces: rented.size,
    bins: rented.count(space => space.bin() is not none),
    overfull: rented.filter(space => space.is_overfull()),
    spaces_short: max(0, tenant.peak_bins - rented.size),
  }
}
