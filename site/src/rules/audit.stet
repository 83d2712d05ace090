// Whether a record and its closed bills add up. A save or a copy is only read if they do.
import time { YearMonth }
import ./bill { is_bill_for }
import ./books { Closing, Record }

pub fn adds_up(record: Record) -> Bool {
  (record.past.end() is not some(end) or record.started <= end)
    and record.past.spans.all(span => span.census.rented.size <= record.accounts.size)
    and record.closed.all((month, closing) => is_fair_closing(record, month, closing))
}

// The month was over, its days were written down, and its bill is the one that they give.
fn is_fair_closing(record: Record, month: YearMonth, closing: Closing) -> Bool {
  last = record.past.spans.last() else return false
  record.started.year_month() <= month
    and month < closing.on.year_month()
    and closing.on <= last.until
    and closing.bill.lines.all(line => line.account < record.accounts.size)
    and is_bill_for(closing.bill, record.past.days_of(month, last.census))
}
