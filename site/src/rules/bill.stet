// All that a month's table and slips show.
import ./census { Account, Census }
import ./cooler { Rent }
import ./rent { Days, Share, divide_rent }

// Days of the month, counting from 1, on which a tenant had the same number of spaces.
pub data Run { first: Int, last: Int, spaces: Int }

// `holder` is how the account stood when the bill was drawn up.
pub data Line { key account: Size, holder: Account, share: Share, runs: List<Run> }

// The kitchen pays the vacant share.
pub data Bill { rent: Rent, space_days: Int, lines: List<Line>, vacant: Share }

// A line for each present tenant, and for each removed one who has days in the month.
pub fn draw_up(rent: Rent, days: Days, accounts: [Account]) -> Bill {
  shares = divide_rent(rent, days)
  var lines = List<Line>()
  for account, holder in accounts {
    share = share_of(shares, account)
    if share.space_days > 0 or not holder.is_removed {
      lines.push(Line { account, holder, share, runs: runs_of(days, account) })
    }
  }

  Bill { rent, space_days: days.sum(day => day.spaces), lines, vacant: shares[shares.size - 1] }
}

// Whether the bill has just the amounts and the runs that its rent and these days give.
pub fn is_bill_for(bill: Bill, days: Days) -> Bool {
  shares = divide_rent(bill.rent, days)
  for at, line in bill.lines {
    if at > 0 and bill.lines[at - 1].account >= line.account { return false }
    if line.share != share_of(shares, line.account) { return false }
    if line.runs != runs_of(days, line.account) { return false }
  }

  for account in 0..shares.size - 1 {
    is_listed = bill.lines.any(line => line.account == account)
    if shares[account].space_days > 0 and not is_listed { return false }
  }

  bill.vacant == shares[shares.size - 1] and bill.space_days == days.sum(day => day.spaces)
}

// An account that was added after the month has no share of it.
fn share_of(shares: [Share], account: Size) -> Share {
  if account + 1 < shares.size { shares[account] } else { Share { space_days: 0, charge: 0 } }
}

fn runs_of(days: [Census], account: Size) -> List<Run> {
  var runs = List<Run>()
  for at, day in days {
    spaces = day.rented_by(account)
    if spaces == 0 { continue }
    if runs.last() is some(run) and run.last == at and run.spaces == spaces {
      runs[runs.size - 1].last = at + 1
    } else {
      runs.push(Run { first: at + 1, last: at + 1, spaces })
    }
  }

  runs
}
