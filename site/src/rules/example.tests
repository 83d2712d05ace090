import ./drips { hazards }
import ./fit { check_fit }

test "the example has three hazards, and two tenants whose bins don't fit" {
  cooler = example_cooler()
  sources =
    hazards(cooler.spaces, cooler.order).map(hazard => cooler.spaces[hazard.from].place.code())
  expect sources == ["A2-2", "B1-2", "B3-4"]
  squeezed = cooler.tenants.filter(tenant => not check_fit(cooler.spaces, tenant).is_good())
  expect squeezed.map(tenant => tenant.tag) == ["Green", "Zest"]
}
