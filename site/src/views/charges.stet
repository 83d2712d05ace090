// The month's rent, divided among the tenants.
import icons { Icon }
import locale
import ../rules/bill { Bill }
import ../rules/money { SumKind }
import ../state/kitchen
import ./bill_table { ChargeTable, MinimumNote, ShareBar, Totals }
import ./slips { Slips }
import ./standing { ClockBehind, StandingBar, StillOpen }
import ./sum_field { SumField }
import ./wording { month_and_year }

live this_month = kitchen.today.year_month()
var month = @this_month

// The page may stay open for weeks, so it turns to each new month, as a reload would.
task follow_calendar {
  restart on @this_month

  @month = @this_month
}

fn turn_month(by_months: Int) { @month = @month.plus_months(by_months) else return }

pub view ChargesScreen() {
  live bill = kitchen.books.bill(@month)
  live standing = kitchen.books.standing(@month, kitchen.today)

  <div class="sheet">
    <header>
      <hgroup>
        <h2>"Charges for {month_and_year(@month)}"</h2>
        if @bill is some(bill) {
          <p>
            "The rent is divided evenly over {bill.space_days.with_commas()} space-days, each one space for one day. The kitchen pays for the vacant ones."
          </p>
        }
      </hgroup>
      <Controls bill={@bill}/>
    </header>
    <ClockBehind/>
    <StillOpen on.choose={@month = value}/>
    if @bill is some(bill) {
      <StandingBar month={@month} standing={@standing}/>
      <Totals bill={bill}/>
      <MinimumNote bill={bill}/>
      <ShareBar bill={bill}/>
      <ChargeTable bill={bill}/>
      <Slips bill={bill} month={@month} standing={@standing}/>
    } else {
      <p class="empty">
        "There are no charges for this month, since the cooler's record begins in {month_and_year(kitchen.books.record.started.year_month())}."
      </p>
    }
  </div>
}

// A month before the record has no bill.
view Controls(bill: Bill?) {
  <div class="controls screen-only">
    for kind in SumKind.all {
      <SumField kind={kind} month={@month} sum={bill?.sum_of(kind)}/>
    }
    <MonthStepper/>
    <button class="primary" disabled={bill is none} on.click={Window.print()}>
      <Icon name={icons.printer}/>"Print"
    </button>
  </div>
}

view MonthStepper() {
  <div class="stepper">
    <button
      class="icon"
      aria-label="Previous month"
      data-tip="Previous month"
      on.click={turn_month(-1)}
    >
      <Icon name={icons.chevron_left}/>
    </button>
    <span>"{locale.month_name(@month.month, short: true)} {@month.year}"</span>
    <button class="icon" aria-label="Next month" data-tip="Next month" on.click={turn_month(1)}>
      <Icon name={icons.chevron_right}/>
    </button>
  </div>
}
