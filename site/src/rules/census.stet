// Who has ever rented here, and how many spaces each of them had on one day.
import ./cooler { Cooler }
import ./racks { max_spaces }
import ./spaces { spaces_rented }
import ./tenants { Tenant }

// A tenant's id goes to someone else once they're removed, but their account never does. Accounts
// are kept in the order that they were added, and are known by their place in that list.
pub data Account { tenant: Tenant, is_removed: Bool = false }

pub type SpaceCount = Int where 0 <= it <= max_spaces

// `rented` goes by account, and may stop short of those that were added later.
pub data Census { spaces: SpaceCount, rented: List<SpaceCount> }
  where spaces > 0 and rented.sum() <= spaces

pub fn Census.rented_by(self, account: Size) -> SpaceCount { @rented.get(account) else 0 }

pub fn Census.vacant(self) -> Int { @spaces - @rented.sum() }

pub fn present_tenants(accounts: [Account]) -> List<Tenant> {
  accounts.filter(account => not account.is_removed).map(account => account.tenant)
}

pub fn take_census(cooler: Cooler, accounts: [Account]) -> Census {
  Census {
    spaces: cooler.spaces.size,
    rented: accounts.map(account => if account.is_removed {
      SpaceCount(0)
    } else {
      SpaceCount(spaces_rented(cooler.spaces, account.tenant.id))
    }),
  }
}

// The accounts once a tenant has been added, changed or removed.
pub fn accounts_for(cooler: Cooler, before: [Account]) -> List<Account> {
  known = present_tenants(before)
  newcomers = cooler.tenants.filter(tenant => known.all(other => other.id != tenant.id))
  before.map(account => account.updated_from(cooler)) + newcomers.map(tenant => Account { tenant })
}

fn Account.updated_from(self, cooler: Cooler) -> Account {
  if @is_removed { return self }
  Account { tenant: cooler.tenant(@tenant.id) else return Account { ..self, is_removed: true } }
}

// The vacant spaces take up the difference.
pub fn Census.corrected(self, account: Size, spaces: SpaceCount) -> Census {
  var rented = @rented
  if account >= rented.size { rented.grow_by(account + 1 - rented.size, 0) }
  rented[account] = spaces
  Census { spaces: @spaces, rented }
}
