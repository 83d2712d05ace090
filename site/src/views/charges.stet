// The month's rent, divided among the tenants.
import icons { Icon }
import locale
import widgets/toasts
import ../rules/bill { Bill }
import ../rules/money { Sum, SumKind }
import ../rules/typed_sum { read_sum }
import ../state/kitchen
import ./bill_table { ChargeTable, MinimumNote, ShareBar, Totals }
import ./slips { Slips }
import ./standing { ClockBehind, StandingBar, StillOpen }
import ./wording { dollars, month_and_year }

live this_month = kitchen.today.year_month()
var month = @this_month

// The page may stay open for weeks, so it turns to each new month, as a reload would.
task follow_calendar {
  restart on @this_month

  @month = @this_month
}

fn turn_month(by_months: Int) { @month = @month.plus_months(by_months) else return }

fn set_rent(typed: Str) {
  rent = read_sum(:rent, typed) else {
    toasts.show("Enter the rent as a sum from $0 to $1,000,000, such as $2,500.00.", kind: :error)
    return
  }

  set_sum(:rent, rent)
}

fn set_minimum(typed: Str) {
  minimum = read_sum(:minimum, typed) else {
    toasts.show(
      "Enter the minimum charge as a sum from $0 to $1,000,000, such as $150.00.",
      kind: :error,
    )
    return
  }

  set_sum(:minimum, minimum)
}

// The later months aren't in sight, so the manager is told if one loses a sum of its own.
fn set_sum(kind: SumKind, sum: Sum) {
  overridden = kitchen.books.first_overridden(kind, @month, sum)
    .map(later => (later, kitchen.books.sum_of(kind, later)))
  has_changed = kitchen.change_books(books => books.set_sum(kind, @month, sum))

  if has_changed and overridden is some((later, lost)) {
    name = if kind == :rent { "rent" } else { "minimum charge" }
    toasts.show(
      "That also replaced the {name} of {dollars(lost)} for {month_and_year(later)}. Undo brings it back.",
      kind: :warning,
      duration: 15s,
    )
  }
}

pub view ChargesScreen() {
  live bill = kitchen.books.bill(@month)
  live standing = kitchen.books.standing(@month, kitchen.today)

  <div class="sheet">
    <header>
      <hgroup>
        <h2>"Charges for {month_and_year(@month)}"</h2>
        if @bill is some(bill) {
          <p>
            "The rent is divided evenly over {bill.space_days.with_commas()} space-days, each one space for one day. The kitchen pays for the vacant ones."
          </p>
        }
      </hgroup>
      <Controls bill={@bill}/>
    </header>
    <ClockBehind/>
    <StillOpen on.choose={@month = value}/>
    if @bill is some(bill) {
      <StandingBar month={@month} standing={@standing}/>
      <Totals bill={bill}/>
      <MinimumNote bill={bill}/>
      <ShareBar bill={bill}/>
      <ChargeTable bill={bill}/>
      <Slips bill={bill} month={@month} standing={@standing}/>
    } else {
      <p class="empty">
        "There are no charges for this month, since the cooler's record begins in {month_and_year(kitchen.books.record.started.year_month())}."
      </p>
    }
  </div>
}

// A month before the record has no bill.
view Controls(bill: Bill?) {
  <div class="controls screen-only">
    <SumField label="Monthly rent ($)" sum={bill?.rent} on.enter={set_rent(value)}/>
    <SumField label="Minimum charge ($)" sum={bill?.minimum} on.enter={set_minimum(value)}/>
    <MonthStepper/>
    <button class="primary" disabled={bill is none} on.click={Window.print()}>
      <Icon name={icons.printer}/>"Print"
    </button>
  </div>
}

view SumField(label: Str, sum: Sum?, on.enter: Text) {
  saved = sum.map(amount => "{amount}") else ""

  <label>
    {label}
    <input
      inputmode="decimal"
      value={saved}
      data-saved={saved}
      disabled={not kitchen.books.is_open(@month)}
      on.change={on.enter(value)}
    />
  </label>
}

view MonthStepper() {
  <div class="stepper">
    <button
      class="icon"
      aria-label="Previous month"
      data-tip="Previous month"
      on.click={turn_month(-1)}
    >
      <Icon name={icons.chevron_left}/>
    </button>
    <span>"{locale.month_name(@month.month, short: true)} {@month.year}"</span>
    <button class="icon" aria-label="Next month" data-tip="Next month" on.click={turn_month(1)}>
      <Icon name={icons.chevron_right}/>
    </button>
  </div>
}
