// Shelves, labels and slips tell tenants apart by their names and tags, so no two may share one.
import unicode { name_key }
import ./tenants { Tenant }

// What's taken already, and the tenant who has it.
pub type Clash = name(Tenant) | tag(Tenant)

pub spec fn look_alike(one: Tenant, other: Tenant) -> Bool {
  one.id != other.id
    and (name_key(one.name) == name_key(other.name) or name_key(one.tag) == name_key(other.tag))
}

pub spec fn are_told_apart(tenants: [Tenant]) -> Bool {
  every one in tenants {
    every other in tenants { not look_alike(one, other) }
  }
}

// A tenant who's being edited doesn't clash with their own name or tag.
pub fn clash_with(tenants: [Tenant], tenant: Tenant) -> Clash? {
  claim (result is none) == every other in tenants { not look_alike(tenant, other) }

  for other in tenants {
    if other.id == tenant.id { continue }
    if name_key(other.name) == name_key(tenant.name) { return :name(other) }
    if name_key(other.tag) == name_key(tenant.tag) { return :tag(other) }
  }

  none
}

pub fn first_clash(tenants: [Tenant]) -> Clash? {
  claim (result is none) == are_told_apart(tenants)

  for at, tenant in tenants {
    if clash_with(tenants[..at], tenant) is some(clash) { return clash }
  }

  none
}
