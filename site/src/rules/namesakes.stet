// Shelves, labels and slips tell tenants apart by their names and tags, so no two may share one.
import unicode
import ./tenants { Tenant }

// What's taken already, and the tenant who has it.
pub type Clash = name(Tenant) | tag(Tenant)

// A name without what a reader would overlook: its case, extra spaces and invisible characters.
fn appearance(name: Str) -> Text {
  visible = unicode.split_where(name, unicode.is_default_ignorable).join("")
  unicode.name_key(unicode.words(visible).join(" "))
}

pub spec fn look_alike(one: Tenant, other: Tenant) -> Bool {
  one.id != other.id
    and (appearance(one.name) == appearance(other.name)
      or appearance(one.tag) == appearance(other.tag))
}

pub spec fn are_told_apart(tenants: [Tenant]) -> Bool {
  every one in tenants {
    every other in tenants { not look_alike(one, other) }
  }
}

// A tenant who's being edited doesn't clash with their own name or tag.
pub fn clash_with(tenants: [Tenant], tenant: Tenant) -> Clash? {
  claim (result is none) == every other in tenants { not look_alike(tenant, other) }

  for other in tenants {
    if other.id == tenant.id { continue }
    if appearance(other.name) == appearance(tenant.name) { return :name(other) }
    if appearance(other.tag) == appearance(tenant.tag) { return :tag(other) }
  }

  none
}

pub fn first_clash(tenants: [Tenant]) -> Clash? {
  claim (result is none) == are_told_apart(tenants)

  for at, tenant in tenants {
    if clash_with(tenants[..at], tenant) is some(clash) { return clash }
  }

  none
}
