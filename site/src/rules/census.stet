// Who has ever rented here, and how many spaces each of them had on one day.
import ./cooler { Cooler }
import ./racks { max_spaces }
import ./spaces { Space, spaces_rented }
import ./tenants { Tenant, are_distinct, is_accounted_for }

// A tenant's id goes to someone else once they're removed, but their account never does. Accounts
// are kept in the order that they were added, and are known by their place in that list.
pub data Account { tenant: Tenant, is_removed: Bool = false }

pub type SpaceCount = Int where 0 <= it <= max_spaces

// `rented` goes by account, and may stop short of those that were added later.
pub data Census { spaces: SpaceCount, rented: List<SpaceCount> }
  where spaces > 0 and rented.sum() <= spaces

pub fn Census.rented_by(self, account: Size) -> SpaceCount { @rented.get(account) else 0 }

pub fn Census.vacant(self) -> Int { @spaces - @rented.sum() }

pub fn present_tenants(accounts: [Account]) -> List<Tenant> {
  accounts.filter(account => not account.is_removed).map(account => account.tenant)
}

pub fn take_census(cooler: Cooler, accounts: [Account]) -> Census {
  require present_tenants(accounts) == cooler.tenants
  claim never panics
  claim result.spaces == cooler.spaces.size and result.rented.size == accounts.size
  claim every at, account in accounts {
    result.rented[at]
      == if account.is_removed {
        0
      } else {
        cooler.spaces.count(space => space.lease?.tenant == account.tenant.id)
      }
  }

  rented = accounts.map(account => spaces_held(cooler, account))
  proof spaces_are_counted_once(cooler.spaces, cooler.tenants)
  proof removed_hold_nothing(cooler, accounts)
  Census { spaces: cooler.spaces.size, rented }
}

fn spaces_held(cooler: Cooler, account: Account) -> SpaceCount {
  claim never panics

  if account.is_removed { 0 } else { spaces_rented(cooler.spaces, account.tenant.id) }
}

// The accounts once a tenant has been added, changed or removed.
pub fn accounts_for(cooler: Cooler, before: [Account]) -> List<Account> {
  // An account keeps its place. Once its tenant has gone it keeps their last name, and stays
  // removed.
  claim result.size >= before.size
  claim every at, was in before {
    if was.is_removed or every tenant in cooler.tenants { tenant.id != was.tenant.id } {
      result[at] == Account { tenant: was.tenant, is_removed: true }
    } else {
      result[at].tenant.id == was.tenant.id and not result[at].is_removed
    }
  }

  claim if present_tenants(before) == cooler.tenants { result == before }

  known = present_tenants(before)
  newcomers = cooler.tenants.filter(tenant => known.all(other => other.id != tenant.id))
  before.map(account => account.updated_from(cooler)) + newcomers.map(tenant => Account { tenant })
}

fn Account.updated_from(self, cooler: Cooler) -> Account {
  if @is_removed { return self }
  Account { tenant: cooler.tenant(@tenant.id) else return Account { ..self, is_removed: true } }
}

// The vacant spaces take up the difference.
pub fn Census.corrected(self, account: Size, spaces: SpaceCount) -> Census {
  claim result.spaces == @spaces and result.rented.size == max(@rented.size, account + 1)
  claim every each: Size {
    result.rented_by(each) == if each == account { spaces } else { @rented_by(each) }
  }

  var rented = @rented
  if account >= rented.size { rented.grow_by(account + 1 - rented.size, 0) }
  rented[account] = spaces
  Census { spaces: @spaces, rented }
}

proof fn spaces_are_counted_once(spaces: [Space], tenants: [Tenant]) {
  require spaces.size <= Size.max_items() and tenants.size <= Size.max_items()
  require are_distinct(tenants)
  claim tenants.sum(tenant => spaces_rented(spaces, tenant.id))
      + spaces.count(space => space.lease is none)
    == spaces.count(space => is_accounted_for(space, tenants))

  last = tenants.last() else return
  others = tenants[..tenants.size - 1]
  spaces_are_counted_once(spaces, others)
  prove spaces.count(space => is_accounted_for(space, tenants))
    == spaces.count(space => is_accounted_for(space, others)) + spaces_rented(spaces, last.id)
}

proof fn removed_hold_nothing(cooler: Cooler, accounts: [Account]) {
  require accounts.size <= Size.max_items()
  claim accounts.sum(account => spaces_held(cooler, account))
    == present_tenants(accounts).sum(tenant => spaces_rented(cooler.spaces, tenant.id))

  if accounts.size > 0 { removed_hold_nothing(cooler, accounts[..accounts.size - 1]) }
}
