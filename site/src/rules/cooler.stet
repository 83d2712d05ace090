// Everything that the manager has entered. This is what's saved, and what Undo brings back.
import json { Json }
import ./brush { Brush }
import ./food { StackingOrder }
import ./moves { Move, after_move, after_moves }
import ./racks { Rack, bare_spaces, is_laid_out, refitted }
import ./spaces { Place, RackLetter, Space, TenantId, max_tenants }
import ./tenants { Tenant, are_distinct, is_accounted_for }

pub type Usd = Decimal(2)
pub type Rent = Usd where 0 <= it <= 1_000_000, "The rent is from $0 to $1,000,000."

pub data Cooler {
  racks: List<Rack>,
  spaces: List<Space>,
  tenants: List<Tenant>,
  order: StackingOrder,
  rent: Rent,
}
  where spaces.size > 0
    and is_laid_out(racks, spaces)
    and are_distinct(tenants)
    and spaces.all(space => is_accounted_for(space, tenants))

pub Cooler is Json { is_saved = true }

// One bare rack, and no tenants.
pub fn Cooler.blank() -> Cooler {
  racks = [Rack.standard(:a)]
  Cooler { racks, spaces: bare_spaces(racks), tenants: [], order: StackingOrder.usual(), rent: 0 }
}

pub fn Cooler.position_of(self, place: Place) -> Size? {
  @spaces.find_where(space => space.place == place)
}

pub spec fn differ_only_in_spaces(before: Cooler, after: Cooler) -> Bool {
  after.racks == before.racks
    and after.tenants == before.tenants
    and after.order == before.order
    and after.rent == before.rent
}

pub fn Cooler.paint(edit self, at: Size, brush: Brush) {
  // allow(slow-guard): A cooler has a few hundred spaces at most.
  @spaces[at] = brush.applied_to(@spaces[at])
}

pub fn Cooler.make(edit self, move: Move) {
  require move.is_within(@spaces)
  claim @spaces == after_move(old @spaces, move) and differ_only_in_spaces(old self, self)

  // allow(slow-guard): A cooler has a few hundred spaces at most.
  @spaces = after_move(@spaces, move)
}

pub fn Cooler.make_each(edit self, moves: [Move]) {
  claim @spaces == after_moves(old @spaces, moves) and differ_only_in_spaces(old self, self)

  for done, move in moves {
    invariant @spaces == after_moves(old @spaces, moves[..done])
      and differ_only_in_spaces(old self, self)

    @make(move)
  }
}

pub fn Cooler.tenant(self, id: TenantId?) -> Tenant? {
  @tenants.first_where(tenant => id == tenant.id)
}

pub fn Cooler.unused_tenant_id(self) -> TenantId? {
  for id in 0..max_tenants {
    if @tenant(id) is none { return id }
  }

  none
}

// Adds the tenant, or replaces the one that has the same id.
pub fn Cooler.put_tenant(edit self, tenant: Tenant) {
  match @tenants.find_where(other => other.id == tenant.id) {
    some(at) => @tenants[at] = tenant
    none => @tenants.push(tenant)
  }
}

// Their spaces become vacant, and any trays stay.
pub fn Cooler.remove_tenant(edit self, id: TenantId) {
  spaces =
    @spaces.map(space => if space.tenant() == id { Space { ..space, lease: none } } else { space })

  // allow(slow-guard): A cooler has a few hundred spaces at most.
  self = Cooler { ..self, spaces, tenants: @tenants.filter(tenant => tenant.id != id) }
}

pub fn Cooler.unused_letter(self) -> RackLetter? {
  RackLetter.all.first_where(letter => @racks.all(rack => rack.letter != letter))
}

// Adds the rack, or reshapes the one that has the same letter.
pub fn Cooler.put_rack(edit self, rack: Rack) {
  racks = @racks.filter(other => other.letter != rack.letter) + [rack]
  @refit(racks.sorted_by(each => Int(each.letter)))
}

// The other racks keep their letters, so their labels are still right. The last rack can't go.
pub fn Cooler.remove_rack(edit self, letter: RackLetter) {
  if @racks.size > 1 { @refit(@racks.filter(rack => rack.letter != letter)) }
}

fn Cooler.refit(edit self, racks: [Rack]) {
  // allow(slow-guard): A cooler has a few hundred spaces at most.
  self = Cooler { ..self, racks, spaces: refitted(racks, @spaces) }
}
