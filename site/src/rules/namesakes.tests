const lea = Tenant { id: 0, name: "Léa", tag: "L" }
const bo = Tenant { id: 1, name: "Bo", tag: "B" }

test "names clash whatever their case or padding, and however an accent was typed" {
  name = each("Léa", "LÉA", "Le\u{301}a", "\u{a0}Léa ")
  expect first_clash([lea, bo, Tenant { id: 2, name, tag: "X" }]) == :name(lea)
}

test "names and tags clash exactly when they differ in nothing that shows" {
  gap = each(" ", "  ", "\t", "\n", "\u{a0}", " \u{2009}")
  unseen = each("", "\u{200b}", "\u{ad}", "\u{200e}", "\u{feff}")
  (first, last, is_same) = each(("Al", "B", true), ("A", "lB", false), ("Ál", "B", false))
  typed = "{unseen}{first}{gap}{unseen}{last}"
  known = Tenant { id: 0, name: "Al B", tag: "Al B" }
  for other in [Tenant { ..bo, name: typed }, Tenant { ..bo, tag: typed }] {
    expect (clash_with([known], other) is not none) == is_same
  }
}

test "a tag clashes only with another tenant's tag" {
  expect clash_with([lea, bo], Tenant { ..lea, tag: "b" }) == :tag(bo)
  expect clash_with([lea, bo], Tenant { ..lea, tag: "Bo" }) is none
  expect clash_with([lea, bo], lea) is none
}

expect first_clash([]) is none
