// The cooler as it stands now. Books, which is what's saved and undone, holds it with its record.
import json { Json }
import ./brush { Brush }
import ./food { StackingOrder }
import ./money { Sum }
import ./moves { Move, after_move, after_moves }
import ./namesakes { are_told_apart, clash_with }
import ./racks { Rack, bare_spaces, is_laid_out, keeps_contents, refitted }
import ./spaces { Place, RackLetter, Space, TenantId, max_tenants, spaces_rented }
import ./tenants { Tenant, are_distinct, is_accounted_for }

// `rent` is only for the months after those that `Record.rents` lists, so ask `Books.sum_of` for a
// month's own. It's kept here because saves had it before there was a record.
pub data Cooler {
  racks: List<Rack>,
  spaces: List<Space>,
  tenants: List<Tenant>,
  order: StackingOrder,
  rent: Sum,
}
  where spaces.size > 0
    and is_laid_out(racks, spaces)
    and are_distinct(tenants)
    and spaces.all(space => is_accounted_for(space, tenants))

pub Cooler is Json { is_saved = true }

// One bare rack, and no tenants.
pub fn Cooler.blank() -> Cooler {
  racks = [Rack.standard(:a)]
  Cooler { racks, spaces: bare_spaces(racks), tenants: [], order: StackingOrder.usual(), rent: 0 }
}

pub fn Cooler.position_of(self, place: Place) -> Size? {
  claim every at, space in @spaces { (result == at) == (space.place == place) }

  @spaces.find_where(space => space.place == place)
}

pub spec fn keeps_order_and_rent(before: Cooler, after: Cooler) -> Bool {
  after.order == before.order and after.rent == before.rent
}

pub spec fn differ_only_in_spaces(before: Cooler, after: Cooler) -> Bool {
  after.racks == before.racks
    and after.tenants == before.tenants
    and keeps_order_and_rent(before, after)
}

// All that the charges go by is the same.
pub spec fn are_rented_alike(before: Cooler, after: Cooler) -> Bool {
  after.tenants == before.tenants
    and after.rent == before.rent
    and after.spaces.size == before.spaces.size
    and every id: TenantId {
      spaces_rented(after.spaces, id) == spaces_rented(before.spaces, id)
    }
}

pub fn Cooler.paint(edit self, at: Size, brush: Brush) {
  require at < @spaces.size
  claim differ_only_in_spaces(old self, self) and @spaces.size == old @spaces.size
  claim every other, space in old @spaces { other == at or @spaces[other] == space }

  // A brush sets either the space's lease or its tray, and leaves the other alone.
  spec was = old @spaces[at]
  claim match brush {
    :lease(lease) => @spaces[at].lease == lease and @spaces[at].has_tray == was.has_tray
    :vacate => @spaces[at].lease is none and @spaces[at].has_tray == was.has_tray
    :tray => @spaces[at].lease == was.lease and @spaces[at].has_tray
    :wire => @spaces[at].lease == was.lease and not @spaces[at].has_tray
  }

  // allow(slow-guard): A cooler has a few hundred spaces at most.
  @spaces[at] = brush.applied_to(@spaces[at])
}

pub fn Cooler.make(edit self, move: Move) {
  require move.is_within(@spaces)
  claim @spaces == after_move(old @spaces, move) and differ_only_in_spaces(old self, self)
  claim are_rented_alike(old self, self)

  // allow(slow-guard): A cooler has a few hundred spaces at most.
  @spaces = after_move(@spaces, move)
}

pub fn Cooler.make_each(edit self, moves: [Move]) {
  claim @spaces == after_moves(old @spaces, moves) and differ_only_in_spaces(old self, self)

  for move in moves { @make(move) }
}

pub fn Cooler.tenant(self, id: TenantId?) -> Tenant? {
  // This puts the name on each label, so it finds the tenant who has the id, and nobody else.
  claim every tenant: Tenant {
    (result == tenant) == (@tenants.has(tenant) and id == tenant.id)
  }

  @tenants.first_where(tenant => id == tenant.id)
}

pub fn Cooler.unused_tenant_id(self) -> TenantId? {
  // Otherwise a new tenant would replace an old one, and take over their spaces.
  claim every tenant in @tenants { result != tenant.id }
  claim if result is none {
    every id: TenantId {
      any tenant in @tenants { tenant.id == id }
    }
  }

  for id in 0..max_tenants {
    if @tenant(id) is none { return id }
  }

  none
}

// Adds the tenant, or replaces the one that has the same id.
pub fn Cooler.put_tenant(edit self, tenant: Tenant) {
  claim @spaces == old @spaces and @racks == old @racks and keeps_order_and_rent(old self, self)
  claim @tenants.has(tenant)
  claim @tenants.size == old @tenants.size + Int(old @tenant(tenant.id) is none)

  // The others keep their places in the list, which settle ties over an odd cent.
  claim every at, other in old @tenants { other.id == tenant.id or @tenants[at] == other }

  claim if are_told_apart(old @tenants) and clash_with(old @tenants, tenant) is none {
    are_told_apart(@tenants)
  }

  match @tenants.find_where(other => other.id == tenant.id) {
    some(at) => @tenants[at] = tenant
    none => @tenants.push(tenant)
  }
}

// Their spaces become vacant, and any trays stay.
pub fn Cooler.remove_tenant(edit self, id: TenantId) {
  claim @tenants == (old @tenants).filter(tenant => tenant.id != id)
  claim @racks == old @racks and keeps_order_and_rent(old self, self)
  claim @spaces.size == old @spaces.size
  claim every at, was in old @spaces {
    if was.lease?.tenant == id {
      @spaces[at].lease is none and @spaces[at].has_tray == was.has_tray
    } else {
      @spaces[at] == was
    }
  }

  spaces =
    @spaces.map(space => if space.tenant() == id { Space { ..space, lease: none } } else { space })

  // allow(slow-guard): A cooler has a few hundred spaces at most.
  self = Cooler { ..self, spaces, tenants: @tenants.filter(tenant => tenant.id != id) }
}

pub fn Cooler.unused_letter(self) -> RackLetter? {
  // Otherwise adding a rack would reshape an old one.
  claim every rack in @racks { result != rack.letter }

  RackLetter.all.first_where(letter => @racks.all(rack => rack.letter != letter))
}

// Adds the rack, or reshapes the one that has the same letter.
pub fn Cooler.put_rack(edit self, rack: Rack) {
  claim every each: Rack {
    @racks.has(each) == (each == rack or (each.letter != rack.letter and (old @racks).has(each)))
  }

  claim is_refit_of(old self, self)
  claim every was in old @spaces { was.place.rack == rack.letter or @spaces.has(was) }

  // In this rack, a space goes only if the new shape has no place for it.
  claim every was in old @spaces {
    if rack.has(was.place) {
      @spaces.has(Space { ..was, headroom: rack.shelves[was.place.shelf] })
    }
  }

  racks = @racks.filter(other => other.letter != rack.letter) + [rack]
  @refit(racks.sorted_by(each => Int(each.letter)))
}

// The other racks keep their letters, so their labels are still right. The last rack can't go.
pub fn Cooler.remove_rack(edit self, letter: RackLetter) {
  claim if old @racks.size == 1 {
    self == old self
  } else {
    @racks == (old @racks).filter(rack => rack.letter != letter) and is_refit_of(old self, self)
  }

  claim every was in old @spaces { was.place.rack == letter or @spaces.has(was) }

  if @racks.size > 1 { @refit(@racks.filter(rack => rack.letter != letter)) }
}

spec fn is_refit_of(before: Cooler, after: Cooler) -> Bool {
  after.tenants == before.tenants
    and keeps_order_and_rent(before, after)
    and keeps_contents(before.spaces, after.spaces)
}

fn Cooler.refit(edit self, racks: [Rack]) {
  claim @racks == racks and is_refit_of(old self, self)
  claim every was in old @spaces {
    every rack in racks {
      if rack.has(was.place) {
        @spaces.has(Space { ..was, headroom: rack.shelves[was.place.shelf] })
      }
    }
  }

  // allow(slow-guard): A cooler has a few hundred spaces at most.
  self = Cooler { ..self, racks, spaces: refitted(racks, @spaces) }
}
