test "in the usual order, poultry belongs below every other food" (food: Food) {
  order = StackingOrder.usual()
  expect order.belongs_below(:poultry, food) == (food != :poultry)
  expect not order.belongs_below(:ready, food)
}

test "a saved order has to list each food once" {
  saved = json.encode(StackingOrder.usual())
  expect json.try_decode<StackingOrder>(saved) == StackingOrder.usual()
  expect json.try_decode<StackingOrder>(saved.replace("eggs", "ready")) is none
  expect json.try_decode<StackingOrder>(saved.replace(`"eggs"`, `"eggs","eggs"`)) is none
}
