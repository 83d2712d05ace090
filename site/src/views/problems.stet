// What's wrong with the cooler as it's painted now.
import icons { Icon }
import ../rules/drips { Hazard }
import ../rules/fit { check_fit }
import ../rules/spaces { Place }
import ../rules/tenants { Tenant }
import ../state/kitchen
import ../state/pointing
import ./wording { inches, tenant_name }

pub view DripReport() {
  <section class="drip-report" aria-label="Drips">
    if kitchen.hazards.is_empty() {
      <h2 class="success"><Icon name={icons.circle_check}/>"No drip hazards"</h2>
    } else {
      <h2 class="danger">
        <Icon name={icons.droplets}/>{kitchen.hazards.size.with_noun("drip hazard", "drip hazards")}
      </h2>
      <ul>
        for hazard in kitchen.hazards key hazard.from { <HazardRow hazard={hazard}/> }
      </ul>
    }
    if kitchen.cooler.order.puts_raw_on_top() {
      <p class="warning">"Your stacking order lets raw food drip on food that won't be cooked."</p>
    }
  </section>
}

view HazardRow(hazard: Hazard) {
  (upper, lower) = (kitchen.cooler.spaces[hazard.from], kitchen.cooler.spaces[hazard.to])
  (some(source), some(target)) = (upper.bin(), lower.bin()) else return

  <Finding places={[upper.place, lower.place]}>
    <strong>"{source.food.label} onto {target.food.label.lower_ascii()}"</strong>
    <small>
      "{upper.place.code()} {tenant_name(kitchen.cooler, upper)} → {lower.place.code()} {tenant_name(kitchen.cooler, lower)}"
    </small>
  </Finding>
}

pub view FitReport() {
  live squeezed =
    kitchen.cooler.tenants.filter(tenant => not check_fit(kitchen.cooler.spaces, tenant).is_good())

  <section class="fit-report" aria-label="Fit">
    if @squeezed.is_empty() {
      <h2 class="success"><Icon name={icons.circle_check}/>"Everyone's bins fit"</h2>
    } else {
      <h2 class="warning">
        <Icon name={icons.ruler}/>
        "{@squeezed.size.with_noun("tenant's", "tenants'")} bins don't fit"
      </h2>
      <ul>
        for tenant in @squeezed { <MisfitRows tenant={tenant}/> }
      </ul>
    }
  </section>
}

view MisfitRows(tenant: Tenant) {
  fit = check_fit(kitchen.cooler.spaces, tenant)

  for space in fit.overfull key space.place.code() {
    size = space.bin()?.size else continue
    <Finding places={[space.place]}>
      <strong>"{tenant.name}: {size.label.lower_ascii()} too tall"</strong>
      <small>
        "It needs {inches(size.inches)}, and {space.place.code()} has {inches(space.headroom)}"
      </small>
    </Finding>
  }
  if fit.spaces_short > 0 {
    rented = kitchen.cooler.spaces.filter(space => space.tenant() == tenant.id)
    <Finding places={rented.map(space => space.place)}>
      <strong>"{tenant.name}: {fit.spaces_short.with_noun("space", "spaces")} short"</strong>
      <small>"They rent {fit.spaces}, and need {tenant.peak_bins} at their busiest"</small>
    </Finding>
  }
}

// A row that shows its spaces in the cooler while it has the pointer or the focus.
pub view Finding(places: List<Place>, children: view()) {
  <li
    tabindex="0"
    on.pointerenter={pointing.shine_on(places)}
    on.pointerleave={pointing.shine_on([])}
    on.focus={pointing.shine_on(places)}
    on.blur={pointing.shine_on([])}
  >
    children()
  </li>
}
