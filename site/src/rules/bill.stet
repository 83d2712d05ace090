// All that a month's table and slips show.
import ./census { Account, Census }
import ./minimum { floor_for, shortfall, shortfalls, top_up }
import ./money { Sum, SumKind, Usd }
import ./rent { Days, Share, divide_rent, overcharge }

// Days of the month, counting from 1, on which a tenant had the same number of spaces.
pub data Run { first: Int, last: Int, spaces: Int }

// `holder` is how the account stood when the bill was drawn up.
pub data Line { key account: Size, holder: Account, share: Share, runs: List<Run> }

// The kitchen pays the vacant share. Charges are raised to `floor`, which is the minimum unless the
// vacant share can't cover that.
pub data Bill {
  rent: Sum,
  space_days: Int,
  lines: List<Line>,
  vacant: Share,
  minimum: Sum = 0,
  floor: Sum = 0,
}

pub fn Bill.sum_of(self, kind: SumKind) -> Sum {
  match kind {
    :rent => @rent
    :minimum => @minimum
  }
}

pub fn Bill.added_to(self, line: Line) -> Usd { top_up(line.share, @floor) }

pub fn Bill.charge_of(self, line: Line) -> Usd { line.share.charge + @added_to(line) }

pub fn Bill.vacant_charge(self) -> Usd {
  claim result.units
    == @vacant.charge.units - @lines.sum(line => shortfall(line.share, @floor.units))

  @vacant.charge - @lines.sum(line => @added_to(line))
}

// What has to hold of the shares in every month's bill, open or closed.
pub spec fn is_exact(bill: Bill, days: [Census]) -> Bool {
  whole = days.sum(day => day.spaces)
  bill.lines.sum(line => line.share.charge.units) + bill.vacant.charge.units == bill.rent.units
    and bill.space_days == whole
    and bill.vacant.space_days == days.sum(day => day.spaces - day.rented.sum())
    and overcharge(bill.rent, whole, bill.vacant).abs() < whole
    and every line in bill.lines {
      line.share.space_days == days.sum(day => day.rented_by(line.account))
        and overcharge(bill.rent, whole, line.share).abs() < whole
    }
}

// And what has to hold of the sums that are paid, whatever the minimum.
pub spec fn harms_nobody(bill: Bill) -> Bool {
  bill.lines.sum(line => bill.charge_of(line).units) + bill.vacant_charge().units == bill.rent.units
    and 0 <= bill.vacant_charge() <= bill.vacant.charge
    and (bill.minimum > 0 or bill.vacant_charge() == bill.vacant.charge)
    and every line in bill.lines {
      if bill.minimum == 0 or line.share.space_days == 0 or line.share.charge >= bill.minimum {
        bill.charge_of(line) == line.share.charge
      } else {
        line.share.charge <= bill.charge_of(line) <= bill.minimum
      }
    }
}

// Whoever had days pays their share or the floor, whichever is more. The floor is the minimum,
// unless the tenants would then pay more than the rent, and in that case a cent more would be too
// much.
pub spec fn is_minimum_applied(bill: Bill) -> Bool {
  (every line in bill.lines {
    bill.charge_of(line).units == due_with(bill.floor.units, line)
  })
    and if total_due_with(bill.minimum.units, bill.lines) <= bill.rent.units {
      bill.floor == bill.minimum
    } else {
      bill.floor < bill.minimum
        and total_due_with(bill.floor.units + 1, bill.lines) > bill.rent.units
    }
}

spec fn due_with(least_cents: Int, line: Line) -> Int {
  if line.share.space_days == 0 { 0 } else { max(line.share.charge.units, least_cents) }
}

spec fn total_due_with(least_cents: Int, lines: [Line]) -> Int {
  lines.sum(line => due_with(least_cents, line))
}

pub proof fn right_bills_keep_the_minimum(bill: Bill, days: Days) {
  require is_bill_for(bill, days)
  claim harms_nobody(bill) and is_minimum_applied(bill)

  shares = known_shares(bill.rent, days) else return
  end = shares.size - 1
  lines_need_what_shares_do(bill.floor.units, bill.lines, shares, end)
  lines_need_what_shares_do(bill.floor.units + 1, bill.lines, shares, end)
  lines_need_what_shares_do(bill.minimum.units, bill.lines, shares, end)
  due_is_shares_and_shortfalls(bill.floor.units, bill.lines)
  prove bill.lines.sum(line => bill.charge_of(line).units)
    == total_due_with(bill.floor.units, bill.lines)
  prove bill.lines.sum(line => bill.charge_of(line).units) + bill.vacant_charge().units
    == bill.rent.units
}

// A line for each present tenant, and for each removed one who has days in the month.
pub fn draw_up(rent: Sum, minimum: Sum, days: Days, accounts: [Account]) -> Bill {
  proved require every day in days { day.rented.size <= accounts.size }
  claim result.rent == rent and result.minimum == minimum and is_bill_for(result, days)
  claim every line in result.lines { accounts.get(line.account) == line.holder }

  shares = divide_rent(rent, days)
  var lines = List<Line>()
  for account, holder in accounts {
    invariant lines.sum(line => line.share.charge.units)
      == shares[..min(account, shares.size - 1)].sum(share => share.charge.units)

    // So far, nobody who has days has been left out.
    invariant are_lines_up_to(account, lines, shares, days)
    invariant every line in lines {
      line.account < account and line.holder == accounts[line.account]
    }

    share = share_of(shares, account)
    if share.space_days > 0 or not holder.is_removed {
      lines.push(Line { account, holder, share, runs: runs_of(days, account) })
    }
  }

  prove shares.size - 1 <= accounts.size
  vacant = shares[shares.size - 1]
  floor = floor_for(minimum, shares[..shares.size - 1], vacant)
  Bill { rent, space_days: days.sum(day => day.spaces), lines, vacant, minimum, floor }
}

// Whether the bill has just the amounts and the runs that its rent, its minimum and these days
// give, with one line for each account that has days.
pub spec fn is_bill_for(bill: Bill, days: Days) -> Bool {
  opaque

  claim if result { is_exact(bill, days) }

  known_shares(bill.rent, days) is some(shares)
    and are_lines_up_to(shares.size - 1, bill.lines, shares, days)
    and bill.vacant == shares[shares.size - 1]
    and bill.space_days == days.sum(day => day.spaces)
    and bill.lines.sum(line => line.share.charge.units) + bill.vacant.charge.units
      == bill.rent.units
    and known_floor(bill.minimum, shares) == bill.floor
}

// To a proof this is none if dividing runs out of memory, so a right bill shows that it didn't.
pub fn known_shares(rent: Sum, days: Days) -> List<Share>? { divide_rent(rent, days) }

fn known_floor(minimum: Sum, shares: [Share]) -> Sum? {
  require shares.size > 0 and every share in shares { share.charge >= 0 }

  floor_for(minimum, shares[..shares.size - 1], shares[shares.size - 1])
}

// The lines are right and in order, and every earlier account that has days is among them.
spec fn are_lines_up_to(end: Int, lines: [Line], shares: [Share], days: Days) -> Bool {
  (every at, line in lines {
    (at == 0 or lines[at - 1].account < line.account)
      and line.share == share_of(shares, line.account)
      and are_runs_of(line.runs, days, line.account)
  })
    and every account in 0..min(end, shares.size - 1) {
      shares[account].space_days == 0 or any line in lines { line.account == account }
    }
}

// An account that was added after the month has no share of it.
fn share_of(shares: [Share], account: Size) -> Share {
  if account + 1 < shares.size { shares[account] } else { Share { space_days: 0, charge: 0 } }
}

// Each day on which the account had spaces is in just one run, which has that number. The runs are
// in order, and none could be joined to the next.
spec fn are_runs_of(runs: [Run], days: [Census], account: Size) -> Bool {
  (every at, run in runs {
    1 <= run.first <= run.last <= days.size
      and run.spaces > 0
      and (every day in run.first - 1..run.last { days[day].rented_by(account) == run.spaces })
      and (at == 0 or runs[at - 1].last + Int(runs[at - 1].spaces == run.spaces) < run.first)
  })
    and every at, day in days {
      day.rented_by(account) == 0 or any run in runs { run.first <= at + 1 <= run.last }
    }
}

fn runs_of(days: Days, account: Size) -> List<Run> {
  claim are_runs_of(result, days, account)

  var runs = List<Run>()
  for at, day in days {
    spaces = day.rented_by(account)
    if spaces == 0 { continue }
    if runs.last() is some(run) and run.last == at and run.spaces == spaces {
      runs[runs.size - 1].last = at + 1
    } else {
      runs.push(Run { first: at + 1, last: at + 1, spaces })
    }
  }

  runs
}

// The names may differ, and so may the lines of tenants who have no days.
pub spec fn has_same_amounts(one: Bill, other: Bill) -> Bool {
  one.rent == other.rent
    and one.minimum == other.minimum
    and one.floor == other.floor
    and one.vacant_charge() == other.vacant_charge()
    and one.space_days == other.space_days
    and one.vacant == other.vacant
    and has_shares_of(one, other)
    and has_shares_of(other, one)
}

spec fn has_shares_of(bill: Bill, other: Bill) -> Bool {
  every wanted in other.lines {
    wanted.share.space_days == 0 or any line in bill.lines {
      line.account == wanted.account
        and line.share == wanted.share
        and bill.charge_of(line) == other.charge_of(wanted)
    }
  }
}

pub proof fn right_bills_agree(one: Bill, other: Bill, days: Days) {
  require is_bill_for(one, days) and is_bill_for(other, days) and one.rent == other.rent
  require one.minimum == other.minimum
  claim has_same_amounts(one, other)

  shares = known_shares(one.rent, days) else return
  lines_need_what_shares_do(one.floor.units, one.lines, shares, shares.size - 1)
  lines_need_what_shares_do(other.floor.units, other.lines, shares, shares.size - 1)
}

// The floor is found from the shares, and the lines leave out only those that have no days.
proof fn lines_need_what_shares_do(least: Int, lines: [Line], shares: [Share], end: Int) {
  require 0 <= end < shares.size
  require every at, line in lines {
    line.share == share_of(shares, line.account)
      and (line.account < end or line.share.space_days == 0)
      and every earlier in 0..at { lines[earlier].account < line.account }
  }

  require every account in 0..end {
    shares[account].space_days == 0 or any line in lines { line.account == account }
  }

  claim lines.sum(line => shortfall(line.share, least)) == shortfalls(shares[..end], least)
  decreases lines.size + end

  if lines.last() is some(last) and last.account >= end {
    lines_need_what_shares_do(least, lines[..lines.size - 1], shares, end)
  } else if lines.last() is some(last) and last.account == end - 1 {
    lines_need_what_shares_do(least, lines[..lines.size - 1], shares, end - 1)
  } else if end > 0 {
    lines_need_what_shares_do(least, lines, shares, end - 1)
  }
}

proof fn due_is_shares_and_shortfalls(least: Int, lines: [Line]) {
  require least >= 0 and every line in lines {
    line.share.charge >= 0
      and (line.share.space_days > 0 or line.share == Share { space_days: 0, charge: 0 })
  }

  claim total_due_with(least, lines)
    == lines.sum(line => line.share.charge.units) + lines.sum(line => shortfall(line.share, least))

  if lines.size > 0 { due_is_shares_and_shortfalls(least, lines[..lines.size - 1]) }
}
