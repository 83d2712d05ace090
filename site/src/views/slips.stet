// A slip to hand to each tenant, which says what they owe and for which spaces.
import ../rules/rent { Share }
import ../state/kitchen
import ./wording { dollars }

pub view Slips(shares: [Share], period: Str) {
  if not shares.any(share => share.tenant is not none and share.spaces > 0) { return }
  <section aria-label="Slips">
    <h3 class="screen-only">"A slip for each tenant"</h3>
    <div class="slips">
      for at, share in shares key at {
        if share.spaces > 0 { <Slip share={share} period={period}/> }
      }
    </div>
  </section>
}

view Slip(share: Share, period: Str) {
  tenant = share.tenant else return
  rented = kitchen.cooler.spaces.filter(space => space.tenant() == tenant.id)

  <article class="slip" data-tenant={tenant.id}>
    <h4>{tenant.name}</h4>
    <p>"Cooler rent, {period}"</p>
    <strong>{dollars(share.charge)}</strong>
    <p>"{share.spaces}/{kitchen.cooler.spaces.size} of {dollars(kitchen.cooler.rent)}, for"</p>
    <ul>
      for code in rented.map(space => space.place.code()).sorted() { <li>{code}</li> }
    </ul>
  </article>
}
