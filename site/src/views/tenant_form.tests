import test_tabs { css, role }
import ../rules/sketch { small_cooler }
import ../steps { add_tenant, column, go_to, open_screen, open_with, paint, tile }

with test_tabs

test "a new tenant can be painted under the first word of their name" {
  tab = open_screen("Tenants")
  add_tenant(tab, "  Pierogi Pals ")
  go_to(tab, "Shelves")
  paint(tab, ["Pierogi"], ["C4-3"])
  expect tab.name_of(tile("C4-3")) == "C4-3: Pierogi Pals, tub of raw poultry, wire shelf"
}

test "a blank or repeated name or tag is refused, with the reason" {
  tab = open_screen("Tenants")
  for (name, advice) in [
    (" ", "Give the business a name of up to 40 characters."),
    ("bao house", "Bao House is already a tenant."),
    ("Bao Two", "Bao House already has the tag Bao."),
  ] {
    add_tenant(tab, name)
    expect tab.texts(css("form .alert")) == [advice]
    tab.click("Cancel")
  }

  expect tab.is_disabled("Undo")
}

test "a tag of nine characters is refused, and the form stays open for one of eight" {
  tab = open_with(small_cooler())
  go_to(tab, "Tenants")
  tab.click("Add a tenant")
  tab.type("Business name", "Pierogi Pals")
  tab.type("Shelf tag", "Pierogies")
  tab.click("Save")
  expect tab.texts(css("form .alert")) == ["Shorten the tag to 8 characters."]
  tab.type("Shelf tag", "Pierogie")
  tab.click("Save")
  expect column(tab, 1) == ["X", "Y", "Pierogi Pals"] and not tab.is_visible("Save")
}

test "a second space inside a name doesn't make it another name" {
  tab = open_screen("Tenants")
  tab.click("Edit Zest Juice Bar")
  tab.type("Business name", "Bao  House")
  tab.click("Save")
  expect column(tab, 1).count(name => name == "Bao House") == 1
  expect tab.texts(css("form .alert")) == ["Bao House is already a tenant."]
}

test "an edit counts once it's saved, and not if it's left half done" {
  tab = open_screen("Tenants")
  tab.click("Edit Green Fork Salads")
  tab.type("Business name", "Gre")
  tab.press("escape")
  tab.click("Edit Green Fork Salads")
  tab.type("Bins at busiest", "7")
  tab.click("Save")
  expect column(tab, 1)[2] == "Green Fork Salads" and column(tab, 5)[2] == "1 space short"
}

test "removing the tenant that's on the brush vacates their spaces, and loads another" {
  tab = open_screen("Tenants")
  for button in ["Edit Bao House", "Remove"] { tab.click(button) }
  expect tab.has_text(css(".toast"), "Removed Bao House, and vacated 6 spaces.")
  go_to(tab, "Shelves")
  expect tab.count(css(".space.vacant")) == 14
  tab.click(tile("A1-1"))
  expect tab.texts(tile("A1-1", part: ".tag")) == ["Cluck"]
  for _ in 0..2 { tab.click("Undo") }
  expect tab.texts(tile("A1-1", part: ".tag")) == ["Bao"]
}

test "a newcomer doesn't inherit the spaces of the tenant who left" {
  tab = open_screen("Tenants")
  for button in ["Edit Cluck Truck", "Remove"] { tab.click(button) }
  add_tenant(tab, "Newcomer")
  expect column(tab, 1)[7] == "Newcomer"
  expect column(tab, 2) == ["6", "6", "5", "5", "7", "4", "5", "0"]
}

test "there's room for twelve tenants" {
  tab = open_screen("Tenants")
  for name in ["Nine", "Ten", "Eleven", "Twelve"] { add_tenant(tab, name) }
  expect column(tab, 1).size == 12 and tab.is_disabled("Add a tenant")
}

test "an open form can't overwrite a tenant that another tab has replaced" {
  (first, second) = (open_screen("Tenants"), open_screen("Tenants"))
  first.click("Edit Bao House")
  for button in ["Edit Bao House", "Remove"] { second.click(button) }
  add_tenant(second, "Newcomer")
  expect first.has_text(role(:alert), "changed in another tab")
  expect first.is_disabled("Save") and first.is_disabled("Remove")
}
