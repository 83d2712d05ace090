// A shelf space, and what it holds.
//
// The rules take a cooler's spaces as one list, a column after another, and each column from its
// top shelf down. So the space under `spaces[at]`, if there is one, is `spaces[at + 1]`.
import ./food { Food }

pub const max_tenants = 12

pub type TenantId = Int where 0 <= it < max_tenants
pub type Headroom = Int where 6 <= it <= 30, "A shelf's headroom is from 6 to 30 inches."

pub table RackLetter | label: Str {
  a                  | "A"
  b                  | "B"
  c                  | "C"
  d                  | "D"
  e                  | "E"
  f                  | "F"
  g                  | "G"
  h                  | "H"
}

pub table BinSize | label: Str | inches: Int {
  pan             | "Pan"      | 6
  tub             | "Tub"      | 9
  bucket          | "Bucket"   | 15
}

pub data Bin { food: Food, size: BinSize }

// A tenant pays for a space whether or not there's a bin in it.
pub data Lease { tenant: TenantId, bin: Bin? = none }

// Shelves count from the top, and columns from the left, both from 0.
pub data Place { rack: RackLetter, shelf: Size, column: Size }

// A tray lies under the space's bin. A space without one is bare wire.
pub data Space { place: Place, headroom: Headroom, has_tray: Bool = false, lease: Lease? = none }

// "B2-3" is in rack B, on the second shelf from the top, third from the left.
pub fn Place.code(self) -> Text { "{@rack.label}{@shelf + 1}-{@column + 1}" }

pub fn Place.shares_column_with(self, other: Place) -> Bool {
  @rack == other.rack and @column == other.column
}

// The other rules' claims are written in terms of these two.
pub fn Space.tenant(self) -> TenantId? {
  claim if @lease is some(lease) { result == lease.tenant } else { result is none }

  @lease?.tenant
}

pub fn Space.bin(self) -> Bin? {
  claim if @lease is some(lease) { result == lease.bin } else { result is none }

  (try @lease).bin
}

// Whether it's rented, and empty.
pub fn Space.is_reserved(self) -> Bool {
  claim result == (@tenant() is not none and @bin() is none)

  @lease is some(lease) and lease.bin is none
}

pub fn Space.has_room_for(self, bin: Bin?) -> Bool {
  if bin is some(held) { held.size.inches <= @headroom } else { true }
}

pub fn Space.is_overfull(self) -> Bool {
  claim result == (@lease?.bin is some(bin) and bin.size.inches > @headroom)

  not @has_room_for(@bin())
}

// Whether there's only the floor under this space.
pub fn is_lowest(spaces: [Space], at: Size) -> Bool {
  require at < spaces.size

  if at + 1 == spaces.size { return true }
  not spaces[at].place.shares_column_with(spaces[at + 1].place)
}

pub fn spaces_rented(spaces: [Space], tenant: TenantId) -> Size {
  spaces.count(space => space.tenant() == tenant)
}
