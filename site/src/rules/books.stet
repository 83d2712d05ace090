// The cooler, with the record that its bills are drawn from. This is what's saved, and what Undo
// brings back.
import format { Flat }
import json { Json }
import time { Date, YearMonth }
import ./audit { adds_up, closings_stay_fair, is_fair_closing }
import ./bill {
  Bill, draw_up, harms_nobody, has_same_amounts, is_bill_for, is_exact, is_minimum_applied,
  right_bills_agree, right_bills_keep_the_minimum,
}
import ./census { Account, Census, accounts_for, present_tenants, take_census }
import ./cooler { Cooler, are_rented_alike }
import ./money { Sum, SumKind }
import ./past { Past }
import ./rent { Days }

part books/saved, books/days, books/sums, books/corrections, books/closing

pub data Closing { on: Date, bill: Bill }

// `rents` and the cooler's own rent make one Schedule, and `minimums` and `minimum` make another.
pub data Record {
  started: Date,
  accounts: List<Account>,
  past: Past = Past(),
  rents: List<Sum> = [],
  minimums: List<Sum> = [],
  minimum: Sum = 0,
  closed: Map<YearMonth, Closing> = Map(),
}

pub type Books { pub readonly cooler: Cooler, pub readonly record: Record }
  where present_tenants(record.accounts) == cooler.tenants
  claim adds_up(@record)
  // Nothing but reopening a month changes its closed bill, or the date of its closing.
  claim every method except [reopen] {
    every month, closing in (old @record).closed { @record.closed.get(month) == closing }
  }

pub fn Books.start(cooler: Cooler, today: Date) -> Books {
  accounts = cooler.tenants.map(tenant => Account { tenant })
  Books { cooler, record: Record { started: today, accounts } }
}

pub fn Books.has_charges(self, month: YearMonth) -> Bool { @record.started.year_month() <= month }

pub fn Books.is_open(self, month: YearMonth) -> Bool {
  @has_charges(month) and not @record.closed.has(month)
}

// There's none for a month before the record.
pub fn Books.bill(self, month: YearMonth) -> Bill? {
  claim (result is none) == (month < @record.started.year_month())
  claim if @record.closed.get(month) is some(closing) { result == closing.bill }
  claim if result is some(bill) {
    bill.rent == @sum_of(:rent, month)
      and bill.minimum == @sum_of(:minimum, month)
      and is_bill_for(bill, @days_of(month))
  }

  claim if result is some(bill) { is_exact(bill, @days_of(month)) }
  claim if result is some(bill) { harms_nobody(bill) and is_minimum_applied(bill) }

  if not @has_charges(month) { return none }
  if @record.closed.get(month) is some(closing) {
    prove is_fair_closing(@record, month, closing)
    proof right_bills_keep_the_minimum(closing.bill, @days_of(month))
    return closing.bill
  }

  draw_up(@sum_of(:rent, month), @sum_of(:minimum, month), @days_of(month), @record.accounts)
}
