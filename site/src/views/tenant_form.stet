// The dialog in which a tenant is added, changed or removed.
import unicode
import widgets/dialog
import widgets/toasts
import ../rules/namesakes { clash_with }
import ../rules/spaces { spaces_rented }
import ../rules/tenants { BinCount, Name, Tag, Tenant, suggested_tag }
import ../state/kitchen

type Mistake { advice: Text }

// With no tenant, it adds one.
pub view TenantForm(tenant: Tenant?, on.close) {
  var name: Text = tenant?.name else ""
  var tag: Text = tenant?.tag else ""
  var peak_bins: BinCount? = tenant?.peak_bins
  var advice: Text? = none

  // Another tab may have removed this tenant, and even given their id to someone else.
  live is_outdated = tenant is some(opened) and kitchen.cooler.tenant(opened.id) != opened

  fn save() {
    entered = read_tenant(tenant, @name, @tag, @peak_bins else 0) catch mistake {
      @advice = mistake.advice
      return
    }

    kitchen.change(cooler => cooler.put_tenant(entered))

    // If another tab's change got in the way, what was typed stays in the form.
    if kitchen.cooler.tenants.has(entered) { on.close() }
  }

  title = if tenant is none { "New tenant" } else { "Edit tenant" }

  <dialog.AlertDialog aria-label={title} on.close={on.close()}>
    <h2>{title}</h2>
    <form on.submit={save()}>
      <label>"Business name" <input autofocus value={edit @name}/></label>
      <label>
        "Shelf tag"
        <input aria-label="Shelf tag" placeholder={suggested_tag(@name)} value={edit @tag}/>
        <small>"Up to 8 characters, for the edge of the shelf."</small>
      </label>
      <label>
        "Bins at busiest"
        <input aria-label="Bins at busiest" inputmode="numeric" value={edit @peak_bins}/>
        <small>"The most that they keep here at once, as on a delivery day."</small>
      </label>
      if @is_outdated {
        <p class="alert danger" role="alert">"This tenant has been changed in another tab."</p>
      } else if @advice is some(advice) {
        <p class="alert danger" role="alert">{advice}</p>
      }
      <footer>
        if tenant is some(leaving) {
          <button
            type="button"
            class="ghost danger"
            disabled={@is_outdated}
            on.click={
              remove(leaving)
              on.close()
            }
          >
            "Remove"
          </button>
        }
        <button type="button" class="end" on.click={on.close()}>"Cancel"</button>
        <button class="primary" disabled={@is_outdated}>"Save"</button>
      </footer>
    </form>
  </dialog.AlertDialog>
}

fn read_tenant(before: Tenant?, typed_name: Str, typed_tag: Str, peak_bins: BinCount) -> Tenant {
  id = (before?.id else kitchen.cooler.unused_tenant_id())
    else fail Mistake { advice: "The cooler can't take another tenant." }
  name = Name.of(unicode.trim(typed_name))
    else fail Mistake { advice: "Give the business a name of up to 40 characters." }
  own_tag = unicode.trim(typed_tag)
  tag = Tag.of(if own_tag.is_empty() { suggested_tag(name) } else { own_tag })
    else fail Mistake { advice: "Shorten the tag to 8 characters." }
  entered = Tenant { id, name, tag, peak_bins }
  match clash_with(kitchen.cooler.tenants, entered) {
    some(:name(other)) => fail Mistake { advice: "{other.name} is already a tenant." }
    some(:tag(other)) => fail Mistake { advice: "{other.name} already has the tag {other.tag}." }
    none => entered
  }
}

fn remove(take tenant: Tenant) {
  freed = spaces_rented(kitchen.cooler.spaces, tenant.id).with_noun("space", "spaces")
  if not kitchen.change(cooler => cooler.remove_tenant(tenant.id)) { return }
  toasts.show("Removed {tenant.name}, and vacated {freed}. Undo brings them back.")
}
