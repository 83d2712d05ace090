// Compares the bills with those of a slow model, which writes each day out as it ends.
import json
import random { Rng }
import time { Date, YearMonth }
import ./books { Books, Correction, Refusal, Saved }
import ./cooler { Cooler }
import ./sketch { change_at_random, random_cooler }

// Tenants are numbered in the order that they were added.
data ModelDay { spaces: Int, rented: Map<Int, Int> }
data ModelRow { name: Text, each_day: List<Int>, charge: Usd }
data ModelBill { rows: List<ModelRow>, vacant: Usd }

data Model {
  cooler: Cooler,
  today: Date,
  first_month: YearMonth,
  names: List<Text> = [],
  number_of_id: Map<Int, Int> = Map(),
  ended: Map<Date, ModelDay> = Map(),
  rents: Map<YearMonth, Usd>,
  minimums: Map<YearMonth, Usd> = Map(),
  closed: Map<YearMonth, ModelBill> = Map(),
}

fn Model.set_cooler(edit self, cooler: Cooler) {
  @cooler = cooler
  @number_of_id.retain((id, _) => cooler.tenants.any(tenant => tenant.id == id))
  for tenant in cooler.tenants {
    if not @number_of_id.has(tenant.id) {
      @number_of_id[tenant.id] = @names.size
      @names.push("")
    }

    @names[@number_of_id.get(tenant.id) else panic("it was just added")] = tenant.name
  }
}

fn Model.day(self, date: Date) -> ModelDay {
  if @ended.get(date) is some(day) { return day }
  var rented = Map<Int, Int>()
  for id, number in @number_of_id {
    rented[number] = @cooler.spaces.count(space => space.lease?.tenant == id)
  }

  ModelDay { spaces: @cooler.spaces.size, rented }
}

fn Model.write_down(edit self, last: Date) {
  for date in @first_month.first_day().through(last) {
    if not @ended.has(date) { @ended[date] = @day(date) }
  }
}

fn Model.bill(self, month: YearMonth) -> ModelBill {
  if @closed.get(month) is some(bill) { return bill }
  days = month.first_day().through(month.last_day()).map(date => @day(date))
  var rows = List<ModelRow>()
  for number, name in @names {
    each_day = days.map(day => day.rented.get(number) else 0)
    if each_day.sum() > 0 or @number_of_id.values().has(number) {
      rows.push(ModelRow { name, each_day, charge: 0 })
    }
  }

  weights = rows.map(row => row.each_day.sum())
  rent = @rents.get(month) else panic("each month has a rent")
  charges = rent.split_by_weights(weights + [days.sum(day => day.spaces) - weights.sum()])
    else panic("there are spaces")
  for at in 0..rows.size { rows[at].charge = charges[at] }
  var bill = ModelBill { rows, vacant: charges[rows.size] }
  bill.raise(@minimums.get(month) else 0)
  bill
}

// In each round, those who pay least go up together, as far as the next charge or the minimum.
fn ModelBill.raise(edit self, minimum: Usd) {
  loop {
    paid = @rows.filter(row => row.each_day.sum() > 0).map(row => row.charge)
    least = paid.min() else return
    next = (paid.filter(charge => charge > least) + [minimum]).min() else panic("it has an item")
    cents = min((next - least).units, @vacant.units / paid.count(charge => charge == least))
    if cents <= 0 { return }
    for edit row in @rows {
      if row.each_day.sum() > 0 and row.charge == least {
        row.charge += Usd.units(cents)
        @vacant -= Usd.units(cents)
      }
    }
  }
}

// The months that take a sum which is typed for `month`, where `sums` has what each had.
fn Model.months_reached(
  self,
  sums: Map<YearMonth, Usd>,
  months: [YearMonth],
  month: YearMonth,
  typed: Usd,
) -> List<YearMonth> {
  if @closed.has(month) or (sums.get(month) else 0) == typed { return [] }
  months.filter(later => later >= month and not @closed.has(later))
}

// Returns the first day that has too little room, if there is one.
fn Model.correct(edit self, correction: Correction) -> Date? {
  var changed = copy self
  changed.write_down(day_from(@today, -1))
  for date in correction.first.through(correction.last) {
    edit day = changed.ended.get(date) else panic("it has ended")
    day.rented[correction.account] = correction.spaces
    if day.rented.values().sum() > day.spaces { return date }
  }

  self = changed
  none
}

fn day_from(date: Date, days: Int) -> Date { date.plus_days(days) else panic("it's a date") }

fn as_model(bill: Bill, month: YearMonth) -> ModelBill {
  rows = bill.lines.map(line => ModelRow {
    name: line.holder.tenant.name,
    each_day: List.filled_by(month.last_day().day, at => {
      line.runs.filter(run => run.first <= at + 1 <= run.last).sum(run => run.spaces)
    }),
    charge: bill.charge_of(line),
  })

  ModelBill { rows, vacant: bill.vacant_charge() }
}

fn correct_both(edit books: Books, edit model: Model, month: YearMonth, edit rng: Rng) {
  line = try_pick((books.bill(month) else return).lines, edit rng) else return
  first = month.first_day().with_day(1 + rng.below(28))
  last = first.with_day(first.day + rng.below(month.last_day().day - first.day + 1))
  correction = Correction { month, account: line.account, first, last, spaces: rng.below(8) }
  var refusal: Refusal? = none
  books.correct(correction, model.today) catch why { refusal = why }
  if model.closed.has(month) {
    expect refusal == :not_open
  } else if last >= model.today {
    expect refusal == :not_past
  } else if model.correct(correction) is some(full) {
    expect refusal is some(:overbooked(day, _)) and day == full
  } else {
    expect refusal is none
  }
}

fn try_pick(lines: [Line], edit rng: Rng) -> Line? {
  if lines.is_empty() { none } else { lines[rng.below(lines.size)] }
}

fn step_both(edit books: Books, edit model: Model, months: [YearMonth], edit rng: Rng) {
  month = months[rng.below(months.size)]
  match rng.below(11) {
    0 | 1 => {
      model.today = day_from(model.today, [1, 1, 6, 25][rng.below(4)])
      model.write_down(day_from(model.today, -1))
    }
    2 => {
      fresh = Usd.units(rng.below(1000) * [1, 99_991][rng.below(2)])
      rent = if rng.below(3) == 0 {
        books.sum_of(:rent, months[rng.below(months.size)])
      } else {
        fresh
      }

      books.set_sum(:rent, month, rent)
      for later in model.months_reached(model.rents, months, month, rent) {
        model.rents[later] = rent
      }
    }
    3 | 4 => correct_both(edit books, edit model, month, edit rng)
    5 => if model.closed.has(month) {
      books.reopen(month)
      _ = model.closed.swap_remove(month)
    } else {
      books.close(month, model.today)
      if month.last_day() < model.today { model.closed[month] = model.bill(month) }
    }
    6 => {
      // A part of the rent is likely to fall among the shares.
      minimum = Usd.units(books.sum_of(:rent, month).units * rng.below(4) / (3 + rng.below(30)))
      books.set_sum(:minimum, month, minimum)
      for later in model.months_reached(model.minimums, months, month, minimum) {
        model.minimums[later] = minimum
      }
    }
    else => {
      var cooler = copy books.cooler
      change_at_random(edit cooler, edit rng)
      books.set_cooler(cooler, model.today)
      model.set_cooler(cooler)
    }
  }
}

// The months run over a new year and a leap day.
test "every month's bill is the model's, whatever is done on whichever day" (seed: u64) {
  var rng = random.new(seed)
  (cooler, today) =
    (random_cooler(edit rng), Date { year: 2027, month: 12, day: 1 + rng.below(31) })
  months = today.year_month().through(YearMonth { year: 2028, month: 3 })
  rents = Map.of(months, month => (month, Usd(cooler.rent)))
  var books = Books.start(cooler, today)
  var model = Model { cooler, today, first_month: months[0], rents }
  model.set_cooler(cooler)
  for _ in 0..55 {
    step_both(edit books, edit model, months, edit rng)
    for month in months {
      expect books.bill(month).map(bill => as_model(bill, month)) == model.bill(month)
    }
  }

  expect json.decode<Saved>(json.encode(books.saved())).opened_on(model.today) == books
}
