// Labels to print, cut out and clip to the shelves.
import icons { Icon }
import ../rules/safe_foods { advice_for }
import ../rules/spaces { RackLetter, Space, TenantId }
import ../state/kitchen
import ./marks { FoodIcon }
import ./wording { describe_advice, inches, tenant_name }

pub view LabelsScreen() {
  var tenant: TenantId? = none
  var rack: RackLetter? = none
  var includes_vacant = false

  live wanted = kitchen.cooler.spaces
    .filter(space => @tenant is none or space.tenant() == @tenant)
    .filter(space => @rack is none or @rack == space.place.rack)
    .filter(space => @includes_vacant or needs_label(space))
    .sorted_by(space => space.place.code())

  // Undo or another tab may take away what was chosen.
  task drop_lost_filters {
    restart on kitchen.revision

    if kitchen.cooler.tenant(@tenant) is none { @tenant = none }
    if kitchen.cooler.racks.all(it => @rack != it.letter) { @rack = none }
  }

  <div class="sheet">
    <header class="screen-only">
      <hgroup>
        <h2>"Shelf labels"</h2>
        <p>
          "One for each rented space and each tray. B2-3 is rack B, second shelf down, third from the left."
        </p>
      </hgroup>
      <button class="primary" disabled={@wanted.is_empty()} on.click={Window.print()}>
        <Icon name={icons.printer}/>"Print {@wanted.size.with_noun("label", "labels")}"
      </button>
    </header>
    <div class="row filters screen-only">
      <select aria-label="Tenant" value={edit @tenant}>
        <option value="">"Every tenant"</option>
        for choice in kitchen.cooler.tenants { <option value="{choice.id}">{choice.name}</option> }
      </select>
      <select aria-label="Rack" value={edit @rack}>
        <option value="">"Every rack"</option>
        for choice in kitchen.cooler.racks {
          <option value={choice.letter.name}>"Rack {choice.letter.label}"</option>
        }
      </select>
      <label><input type="checkbox" checked={edit @includes_vacant}/>"Include vacant spaces"</label>
    </div>
    if kitchen.hazards.size > 0 {
      <p class="alert warning screen-only">
        "The shelves still have {kitchen.hazards.size.with_noun("drip hazard", "drip hazards")}. Make the proposed moves first, or some of these labels will keep food in the wrong place."
      </p>
    }
    if @wanted.is_empty() { <p class="empty">"There are no such spaces to label."</p> }
    <div class="labels">
      for space in @wanted key space.place.code() { <ShelfLabel space={space}/> }
    </div>
  </div>
}

// A tray in a vacant space may be all that protects the food below, so it's labeled too.
fn needs_label(space: Space) -> Bool { space.lease is not none or space.has_tray }

view ShelfLabel(space: Space) {
  at = kitchen.cooler.position_of(space.place) else return

  <article class="shelf-label" data-tenant={space.tenant()}>
    <div class="band">
      <h3>{tenant_name(kitchen.cooler, space)}</h3>
      <b>{space.place.code()}</b>
    </div>
    if space.bin() is some(bin) {
      <p class="contents"><FoodIcon food={bin.food}/>{bin.food.label}</p>
    } else if space.lease is none {
      <p class="contents muted">"Available to rent"</p>
    } else {
      advice = advice_for(kitchen.cooler.spaces, kitchen.cooler.order, at)
      <p class="reserved" class.warned={advice.needs_warning}>
        <small>"Reserved"</small>
        " "
        <span class="safe-foods">{describe_advice(advice)}</span>
      </p>
    }
    <p class="notes">
      <span>"Bins up to {inches(space.headroom)}"</span>
      if space.has_tray {
        <strong>"Keep the solid tray here"</strong>
      } else {
        <span>"Wire shelf"</span>
      }
    </p>
  </article>
}
