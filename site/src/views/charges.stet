// The month's rent, divided among the tenants.
import fields
import icons { Icon }
import locale
import time { YearMonth }
import extra/data_table
import widgets/toasts
import ../rules/cooler { Usd }
import ../rules/rent { Share, divide_rent }
import ../rules/spaces { TenantId }
import ../rules/typed_rent { read_rent }
import ../state/kitchen
import ./marks { TenantDot }
import ./slips { Slips }
import ./wording { dollars }

data ChargeRow { id: TenantId?, name: Text, spaces: Int, charge: Usd }
ChargeRow is fields.Fields

var month = this_month()

fn this_month() -> YearMonth {
  today = locale.local_date(Clock.now()) else time.date(Clock.now())
  YearMonth { year: today.year, month: today.month }
}

// The page may stay open for weeks, so it turns to each new month, as a reload would.
task follow_calendar {
  loop {
    current = this_month()
    while this_month() == current { await sleep(1m) }
    @month = this_month()
  }
}

fn turn_month(by_months: Int) { @month = @month.plus_months(by_months) else return }

fn set_rent(typed: Str) {
  rent = read_rent(typed) else {
    toasts.show("Enter the rent as a sum from $0 to $1,000,000, such as $2,500.00.", kind: :error)
    return
  }

  kitchen.change(cooler => cooler.rent = rent)
}

pub view ChargesScreen() {
  live shares = divide_rent(kitchen.cooler)
  live period = "{locale.month_name(@month.month)} {@month.year}"

  <div class="sheet">
    <header>
      <hgroup>
        <h2>"Charges for {@period}"</h2>
        <p>
          "The rent is divided evenly over {kitchen.cooler.spaces.size.with_noun("space", "spaces")}, as they're painted now. The kitchen pays for the vacant ones."
        </p>
      </hgroup>
      <Controls/>
    </header>
    <Totals shares={@shares}/>
    <ShareBar shares={@shares}/>
    <ChargeTable shares={@shares}/>
    <Slips shares={@shares} period={@period}/>
  </div>
}

view Controls() {
  <div class="controls screen-only">
    <label>
      "Monthly rent ($)"
      <input inputmode="decimal" value="{kitchen.cooler.rent}" on.change={set_rent(value)}/>
    </label>
    <MonthStepper/>
    <button class="primary" on.click={Window.print()}><Icon name={icons.printer}/>"Print"</button>
  </div>
}

view MonthStepper() {
  <div class="stepper">
    <button
      class="icon"
      aria-label="Previous month"
      data-tip="Previous month"
      on.click={turn_month(-1)}
    >
      <Icon name={icons.chevron_left}/>
    </button>
    <span>"{locale.month_name(@month.month, short: true)} {@month.year}"</span>
    <button class="icon" aria-label="Next month" data-tip="Next month" on.click={turn_month(1)}>
      <Icon name={icons.chevron_right}/>
    </button>
  </div>
}

view Totals(shares: [Share]) {
  charged = shares.filter(share => share.tenant is not none).sum(share => share.charge)
  vacant = shares.filter(share => share.tenant is none).sum(share => share.charge)

  <dl class="stats">
    <div><dt>"Tenants' charges"</dt><dd>{dollars(charged)}</dd></div>
    <div><dt>"+ Vacant share"</dt><dd>{dollars(vacant)}</dd></div>
    <div><dt>"= Rent"</dt><dd>{dollars(kitchen.cooler.rent)}</dd></div>
  </dl>
}

view ShareBar(shares: [Share]) {
  <div class="share-bar" aria-hidden="true">
    for at, share in shares key at {
      if share.spaces == 0 { continue }
      <span data-tenant={share.tenant?.id} style.flex-grow={share.spaces}>
        {share.tenant?.tag else "Vacant"}
      </span>
    }
  </div>
}

view ChargeTable(shares: [Share]) {
  live columns = [
    data_table.column("name", "Business"),
    data_table.column("spaces", "Spaces"),
    data_table.column("part", "Part of the cooler", numeric: true, has_data: false),
    data_table.column("charge", "Charge"),
  ]
  live rows = shares.map(share => ChargeRow {
    id: share.tenant?.id,
    name: share.tenant?.name else "Vacant spaces",
    spaces: share.spaces,
    charge: share.charge,
  })

  live table = data_table.table(@rows, row => row.id.map(id => "{id}") else "vacant", @columns)

  <data_table.Table table={@table} label="Charges">
    view cell(row, field) {
      match field {
        "name" => <span class="named"><TenantDot id={row.id}/>{row.name}</span>
        "spaces" => "{row.spaces}"
        "part" => "{locale.percent(F64(row.spaces) / F64(kitchen.cooler.spaces.size), decimals: 1)}"
        else => <strong>{dollars(row.charge)}</strong>
      }
    }
  </data_table.Table>
}
