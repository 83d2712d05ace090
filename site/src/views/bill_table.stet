// A month's totals, and each tenant's part of them.
import fields
import locale
import extra/data_table
import ../rules/bill { Bill }
import ../rules/money { Usd }
import ./marks { TenantDot, color_of }
import ./wording { dollars }

// The vacant share has no account, and no color.
data ChargeRow {
  account: Int? = none,
  color: Int? = none,
  name: Text,
  is_removed: Bool = false,
  space_days: Int,
  charge: Usd,
  is_raised: Bool = false,
}

ChargeRow is fields.Fields

pub view Totals(bill: Bill) {
  <dl class="stats">
    <div>
      <dt>"Tenants' charges"</dt><dd>{dollars(bill.lines.sum(line => bill.charge_of(line)))}</dd>
    </div>
    <div><dt>"+ Vacant share"</dt><dd>{dollars(bill.vacant_charge())}</dd></div>
    <div><dt>"= Rent"</dt><dd>{dollars(bill.rent)}</dd></div>
  </dl>
}

// The minimum's field isn't printed, so this also says what the table's mark means.
pub view MinimumNote(bill: Bill) {
  if bill.floor < bill.minimum {
    <p class="minimum alert warning">
      "The vacant share can't cover the minimum charge of {dollars(bill.minimum)}, and the tenants never pay more than the rent between them. So this month no charge is raised above {dollars(bill.floor)}."
    </p>
  } else if bill.lines.any(line => bill.added_to(line) > 0) {
    <p class="minimum muted">
      "A share under the minimum charge of {dollars(bill.minimum)} is raised to it, and the kitchen pays that much less for the vacant spaces."
    </p>
  }
}

pub view ShareBar(bill: Bill) {
  <div class="share-bar" aria-hidden="true">
    for line in bill.lines {
      if line.share.space_days == 0 { continue }
      <span data-tenant={color_of(line.holder)} style.flex-grow={line.share.space_days}>
        {line.holder.tenant.tag}
      </span>
    }
    if bill.vacant.space_days > 0 {
      <span style.flex-grow={bill.vacant.space_days}>"Vacant"</span>
    }
  </div>
}

fn rows_of(bill: Bill) -> List<ChargeRow> {
  tenants = bill.lines.map(line => ChargeRow {
    account: line.account,
    color: color_of(line.holder),
    name: line.holder.tenant.name,
    is_removed: line.holder.is_removed,
    space_days: line.share.space_days,
    charge: bill.charge_of(line),
    is_raised: bill.added_to(line) > 0,
  })

  tenants + [
    ChargeRow {
      name: "Vacant spaces",
      space_days: bill.vacant.space_days,
      charge: bill.vacant_charge(),
    },
  ]
}

pub view ChargeTable(bill: Bill) {
  // With its removed tenants, a month may have more rows than a table's usual page.
  var query = data_table.Query { page_size: 0xffff_ffff }

  live columns = [
    data_table.column("name", "Business"),
    data_table.column("space_days", "Space-days"),
    data_table.column("part", "Part of the cooler", numeric: true, has_data: false),
    data_table.column("charge", "Charge"),
  ]
  live rows = rows_of(bill)
  live table = data_table.table(
    @rows,
    row => row.account.map(account => "{account}") else "vacant",
    @columns,
    query: @query,
    on.query: @query = value,
  )

  <data_table.Table table={@table} label="Charges">
    view cell(row, field) {
      match field {
        "name" => <span class="named">
          <TenantDot id={row.color}/>
          {row.name}
          if row.is_removed { " " <span class="badge">"Removed"</span> }
        </span>
        "space_days" => "{row.space_days.with_commas()}"
        "part" => "{locale.percent(F64(row.space_days) / F64(bill.space_days), decimals: 1)}"
        else => {
          if row.is_raised { <span class="badge primary">"Raised"</span> " " }
          <strong>{dollars(row.charge)}</strong>
        }
      }
    }
  </data_table.Table>
}
