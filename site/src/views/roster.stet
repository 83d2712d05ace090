// The list of tenants, and whether each one's bins fit.
import fields
import icons { Icon }
import extra/data_table
import ../rules/fit { Fit, check_fit }
import ../rules/spaces { TenantId, max_tenants }
import ../rules/tenants { Tenant }
import ../state/kitchen
import ./marks { TenantDot }
import ./tenant_form { TenantForm }

data RosterRow {
  id: TenantId,
  name: Text,
  spaces: Int,
  bins: Int,
  peak_bins: Int,
  fits: Bool,
  verdict: Text,
}

RosterRow is fields.Fields

pub view TenantsScreen() {
  var editing: Tenant? = none
  var is_adding = false

  live columns = [
    data_table.column("name", "Business"),
    data_table.column("spaces", "Spaces rented"),
    data_table.column("bins", "Bins today"),
    data_table.column("peak_bins", "Bins at busiest"),
    data_table.column("verdict", "Fit", cell_class: "wrap"),
    data_table.actions_column("Edit"),
  ]
  live rows = kitchen.cooler.tenants.map(tenant => row_for(tenant))
  live table = data_table.table(@rows, row => "{row.id}", @columns)
  live is_full = kitchen.cooler.unused_tenant_id() is none

  <div class="sheet">
    <header>
      <hgroup>
        <h2>"Tenants"</h2>
        <p>
          "A space holds one bin, so each business needs as many spaces as it has bins at its busiest."
        </p>
      </hgroup>
      <button class="primary screen-only" disabled={@is_full} on.click={@is_adding = true}>
        <Icon name={icons.plus}/>"Add a tenant"
      </button>
    </header>
    <data_table.Table
      table={@table}
      label="Tenants"
      empty="Nobody rents a space yet. Add the first tenant."
    >
      view cell(row, field) {
        match field {
          "name" => <span class="named"><TenantDot id={row.id}/>{row.name}</span>
          "verdict" => <span class="status" class.success={row.fits} class.warning={not row.fits}>
            {row.verdict}
          </span>
          "actions" => <button
            class="ghost icon small"
            aria-label="Edit {row.name}"
            on.click={@editing = kitchen.cooler.tenant(row.id)}
          >
            <Icon name={icons.pencil}/>
          </button>
          else => "{@table.cell_text(row, field)}"
        }
      }
    </data_table.Table>
    if @is_full {
      <p class="muted">"A cooler can have up to {max_tenants} tenants."</p>
    }
    if @is_adding {
      <TenantForm key="new" tenant={none} on.close={@is_adding = false}/>
    }
    if @editing is some(tenant) {
      <TenantForm key={tenant.id} tenant={tenant} on.close={@editing = none}/>
    }
  </div>
}

fn row_for(tenant: Tenant) -> RosterRow {
  fit = check_fit(kitchen.cooler.spaces, tenant)
  RosterRow {
    id: tenant.id,
    name: tenant.name,
    spaces: fit.spaces,
    bins: fit.bins,
    peak_bins: tenant.peak_bins,
    fits: fit.is_good(),
    verdict: describe_fit(fit),
  }
}

fn describe_fit(fit: Fit) -> Text {
  var faults = List<Text>()
  if fit.spaces_short > 0 {
    faults.push("{fit.spaces_short.with_noun("space", "spaces")} short")
  }

  if fit.overfull.size > 0 {
    faults.push("{fit.overfull.size.with_noun("bin", "bins")} too tall")
  }

  if faults.is_empty() { "Everything fits" } else { faults.join(", ") }
}
