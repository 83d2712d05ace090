// Whether a record and its closed bills add up. A save or a copy is only read if they do.
import time { Date, YearMonth }
import ./bill { is_bill_for }
import ./books { Closing, Record }

pub spec fn adds_up(record: Record) -> Bool {
  (record.past.end() is not some(end) or record.started <= end)
    and (every span in record.past.spans { span.census.rented.size <= record.accounts.size })
    and every month, closing in record.closed { is_fair_closing(record, month, closing) }
}

// The month was over, its days were written down, and its bill is the one that they give.
pub spec fn is_fair_closing(record: Record, month: YearMonth, closing: Closing) -> Bool {
  record.past.spans.last() is some(last)
    and record.started.year_month() <= month
    and month < closing.on.year_month()
    and closing.on <= last.until
    and (every line in closing.bill.lines { line.account < record.accounts.size })
    and is_bill_for(closing.bill, record.past.days_of(month, last.census))
}

// A closed month's bill goes on adding up for as long as its days are left alone.
pub proof fn closings_stay_fair(before: Record, after: Record) {
  require adds_up(before)
  require after.started == before.started and after.accounts.size >= before.accounts.size
  require before.past.end() is not some(was) or (after.past.end() is some(end) and was <= end)
  require every day: Date {
    if before.closed.has(day.year_month()) and before.past.on(day) is not none {
      after.past.on(day) == before.past.on(day)
    }
  }

  claim every month, closing in before.closed { is_fair_closing(after, month, closing) } by {
    closing_stays_fair(before, after, month, closing)
  }
}

proof fn closing_stays_fair(before: Record, after: Record, month: YearMonth, closing: Closing) {
  require is_fair_closing(before, month, closing)
  require after.started == before.started and after.accounts.size >= before.accounts.size
  require before.past.end() is some(was) and after.past.end() is some(end) and was <= end
  require every day: Date {
    if day.year_month() == month and before.past.on(day) is not none {
      after.past.on(day) == before.past.on(day)
    }
  }

  claim is_fair_closing(after, month, closing)
}
