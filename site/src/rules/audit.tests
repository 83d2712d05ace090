import json
import time { Date }
import ./books { Books, Correction, Saved }
import ./money { Usd }
import ./sketch { april, march, small_cooler }

// Y has five spaces for March 6 to 10 and is raised to the minimum, March is closed, and X leaves
// on April 5.
fn saved_text() -> Text {
  month = march(1).year_month()
  var books = Books.start(small_cooler(), march(1)), cooler = small_cooler()
  books.correct(
    Correction { month, account: 1, first: march(6), last: march(10), spaces: 5 },
    march(20),
  )
  books.set_sum(:minimum, month, 1100)
  books.close(month, april(1))
  cooler.remove_tenant(0)
  books.set_cooler(cooler, april(5))
  json.encode(books.saved())
}

test "a save reads back the same" {
  expect json.encode(json.decode<Saved>(saved_text())) == saved_text()
}

test "a save is refused if its record or its bills have been altered" {
  (was, now) = each(
    // The record.
    (`"rented":[4,3]`, `"rented":[4,7]`),
    (`"rented":[4,3]`, `"rented":[4,-3]`),
    (`"rented":[4,3]`, `"rented":[4,3,0]`),
    (`"rented":[4,5]`, `"rented":[4,4]`),
    (`"until":"2027-03-06"`, `"until":"2027-03-16"`),
    (`"until":"2027-04-05"`, `"until":"2027-03-25"`),
    (`"started":"2027-03-01"`, `"started":"2027-04-01"`),
    (`"is_removed":true`, `"is_removed":false`),
    (`"rents":[]`, `"rents":[-1]`),
    (`"minimums":[]`, `"minimums":[-1]`),
    // The closed month.
    (`"on":"2027-04-01"`, `"on":"2027-03-31"`),
    (`"2027-03":`, `"2027-01":`),
    (`"bill":{"rent":3100`, `"bill":{"rent":3000`),
    (`"charge":1240`, `"charge":1241`),
    (`"charge":830`, `"charge":829`),
    (`"minimum":1100.00,"floor"`, `"minimum":1200.00,"floor"`),
    (`"floor":1100`, `"floor":1099`),
    (`"space_days":310`, `"space_days":311`),
    (`"space_days":103`, `"space_days":104`),
    (`"last":10`, `"last":11`),
    (`"account":1`, `"account":0`),
    (`"account":1`, `"account":2`),
  )
  altered = saved_text().replace(was, now)
  expect altered != saved_text() and json.try_decode<Saved>(altered) is none
}

data Unchecked { record: Record, rest: json.Unknown }
Unchecked is json.Json

test "a bill that leaves out a tenant, or passes a dollar between two, doesn't add up" {
  var file = json.decode<Unchecked>(saved_text())
  expect json.try_decode<Saved>(json.encode(file)) is not none
  edit closing = file.record.closed.get(march(1).year_month()) else panic("March is closed")
  if each(false, true) {
    _ = closing.bill.lines.pop()
  } else {
    closing.bill.lines[0].share.charge += 1
    closing.bill.lines[1].share.charge -= 1
  }

  expect json.try_decode<Saved>(json.encode(file)) is none
}

// The page wrote this before it had a minimum. Its story is that of `saved_text`.
pub const copy_before_minimum: [u8] = embed "copy_before_minimum.json"

test "a save from before there was a minimum has one of $0, and the same bills" {
  books = json.decode<Saved>(copy_before_minimum).opened_on(april(5))
  (day, amounts): (Date, List<Usd>) =
    each((march(1), [1240, 1030, 830]), (april(1), [165.33, 930, 2004.67]))
  bill = books.bill(day.year_month()) else panic("it has charges")
  expect bill.minimum == 0
  expect bill.lines.map(line => bill.charge_of(line)) + [bill.vacant_charge()] == amounts
}
