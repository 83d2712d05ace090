// Divides a month's rent by space-days, each of which is one space for one day.
import ./census { Census }
import ./money { Sum, Usd }
import ./racks { max_spaces }

// A month's days, from the 1st.
pub type Days = List<Census> where 28 <= it.size <= 31

// `charge` is before any minimum.
pub data Share { space_days: Int, charge: Usd }

// How far a charge is above its exact part, where a cent counts as the month's space-days.
pub spec fn overcharge(rent: Sum, whole: Int, share: Share) -> Int {
  share.charge.units * whole - rent.units * share.space_days
}

// A share for each account that the days mention, in their order, and then the vacant share.
pub fn divide_rent(rent: Sum, days: Days) -> List<Share> {
  claim result.sum(share => share.charge.units) == rent.units
  claim every share in result { share.charge >= 0 }

  claim result.size > 0 and every day in days { day.rented.size < result.size }
  claim any day in days { day.rented.size == result.size - 1 }
  claim every account in 0..result.size - 1 {
    result[account].space_days == days.sum(day => day.rented_by(account))
  }

  claim result[result.size - 1].space_days == days.sum(day => day.spaces - day.rented.sum())

  // Nobody is a whole cent away from their exact part, so whoever has no days pays nothing.
  spec whole = days.sum(day => day.spaces)
  claim result.sum(share => share.space_days) == whole
  claim every share in result { overcharge(rent, whole, share).abs() < whole }

  // No cent could be passed to a share that lost more by rounding down, or to an earlier one that
  // lost the same. With the total, that settles who pays each odd cent.
  claim every at, payer in result {
    every other_at, other in result {
      gap = overcharge(rent, whole, payer) - overcharge(rent, whole, other)
      gap < whole or (gap == whole and at < other_at)
    }
  }

  claim terminates
  claim never panics

  counts = space_days_by_share(days)
  cents = split_cents(rent.units, counts, days.sum(day => day.spaces))
  List.filled_by(counts.size, at => Share { space_days: counts[at], charge: Usd.units(cents[at]) })
}

fn space_days_by_share(days: Days) -> List<Int> {
  claim result.size > 0 and every day in days { day.rented.size < result.size }
  claim any day in days { day.rented.size == result.size - 1 }
  claim every count in result { count >= 0 }
  claim every account in 0..result.size - 1 {
    result[account] == days.sum(day => day.rented_by(account))
  }

  claim result[result.size - 1] == days.sum(day => day.spaces - day.rented.sum())
  claim result.sum() == days.sum(day => day.spaces)

  accounts = days.map(day => day.rented.size).max() else 0
  var counts = List<Int>()
  for account in 0..accounts {
    invariant counts.sum() == days.sum(day => rented_before(day, account))

    counts.push(days.sum(day => Int(day.rented_by(account))))
    proof one_more_account(days, account)
  }

  proof every_space_is_counted(days, accounts)
  counts.push(days.sum(day => day.vacant()))
  counts
}

spec fn rented_before(day: Census, account: Int) -> Int {
  day.rented[..account.clamp(0, day.rented.size)].sum()
}

proof fn one_more_account(days: [Census], account: Size) {
  claim days.sum(day => rented_before(day, account + 1))
    == days.sum(day => rented_before(day, account)) + days.sum(day => day.rented_by(account))

  if days.size > 0 { one_more_account(days[..days.size - 1], account) }
}

proof fn every_space_is_counted(days: [Census], accounts: Size) {
  require every day in days { day.rented.size <= accounts }
  claim days.sum(day => rented_before(day, accounts))
      + days.sum(day => day.spaces - day.rented.sum())
    == days.sum(day => day.spaces)

  if days.size > 0 { every_space_is_counted(days[..days.size - 1], accounts) }
}

// Rounds each share down, and then gives each cent that's left to the share that has lost most.
// std's `split_by_weights` does the same, but its claims don't say who gets those cents.
fn split_cents(total: Int, counts: [Int], whole: Int) -> List<Int> {
  proved require 0 <= total <= 100_000_000
    and 0 < whole <= 31 * max_spaces
    and whole == counts.sum()
  proved require every count in counts { count >= 0 }
  claim result.size == counts.size and result.sum() == total
  claim every at, count in counts { (result[at] * whole - total * count).abs() < whole }
  claim every at, count in counts {
    every other_at, other in counts {
      gap = (result[at] * whole - total * count) - (result[other_at] * whole - total * other)
      gap < whole or (gap == whole and at < other_at)
    }
  }

  var cents = List<Int>(), losses = List<Int>()
  for done, count in counts {
    invariant cents.sum() * whole + losses.sum() == total * counts[..done].sum()

    // A loss is what rounding down took from a share, where a cent counts as `whole`.
    invariant every at, loss in losses {
      loss == total * counts[at] - cents[at] * whole and 0 <= loss < whole
    }

    cents.push(total * count / whole)
    losses.push(total * count % whole)
  }

  while cents.sum() < total {
    invariant cents.size == counts.size and losses.size == counts.size
    invariant cents.sum() <= total and losses.sum() == (total - cents.sum()) * whole
    invariant every at, loss in losses {
      loss == total * counts[at] - cents[at] * whole and loss.abs() < whole
    }

    invariant every at, loss in losses {
      every other_at, other in losses {
        other - loss < whole or (other - loss == whole and at < other_at)
      }
    }

    decreases total - cents.sum()

    next = first_largest(losses)
    prove losses.sum() > 0
    prove losses[next] > 0
    cents[next] += 1
    losses[next] -= whole
  }

  cents
}

fn first_largest(numbers: [Int]) -> Size {
  require numbers.size > 0
  claim result < numbers.size
  claim every at, number in numbers {
    number < numbers[result] or (number == numbers[result] and at >= result)
  }

  var best: Size = 0
  for at, number in numbers {
    if number > numbers[best] { best = at }
  }

  best
}
