// The businesses that share the cooler.
import ./spaces { Space, TenantId }

pub type Name = Text
  where not it.is_blank() and it.char_count() <= 40, "A name has 1 to 40 characters."

// What a tenant is called on the edge of a shelf.
pub type Tag = Text where not it.is_blank() and it.char_count() <= 8, "A tag has 1 to 8 characters."

pub type BinCount = Int where 0 <= it <= 999, "Enter a number from 0 to 999."

// `peak_bins` is the most bins that they keep here at once, as on the day of a delivery.
pub data Tenant { key id: TenantId, name: Name, tag: Tag, peak_bins: BinCount = 0 }

pub fn are_distinct(tenants: [Tenant]) -> Bool {
  claim result == every later, tenant in tenants {
    every earlier in 0..later { tenants[earlier].id != tenant.id }
  }

  for at, tenant in tenants {
    if tenants[..at].any(earlier => earlier.id == tenant.id) { return false }
  }

  true
}

// Whether the space is vacant, or rented by one of these tenants.
pub fn is_accounted_for(space: Space, tenants: [Tenant]) -> Bool {
  space.lease is none or tenants.any(tenant => space.tenant() == tenant.id)
}

// The start of the name's first word.
pub fn suggested_tag(name: Str) -> Text {
  var tag = ""
  for letter in name.trim().chars {
    if letter == ' ' or tag.char_count() == 8 { break }
    tag.push_char(letter)
  }

  tag
}

expect suggested_tag(" Bao House") == "Bao"
expect suggested_tag("Pâtisserie Léa") == "Pâtisser"
