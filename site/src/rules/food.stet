// The kinds of food, and the order in which a kitchen stacks them.
import json { Json }

pub table Food | label: Str          | short_label: Str | is_raw: Bool {
  ready        | "Ready-to-eat food" | "Ready"          | false
  produce      | "Produce"           | "Produce"        | false
  seafood      | "Raw seafood"       | "Seafood"        | true
  whole_cuts   | "Raw whole cuts"    | "Cuts"           | true
  eggs         | "Raw eggs"          | "Eggs"           | true
  ground_meat  | "Raw ground meat"   | "Ground"         | true
  poultry      | "Raw poultry"       | "Poultry"        | true
}

// Every food once, from the one that belongs on top to the one that belongs at the bottom.
pub data StackingOrder { foods: List<Food> }
  where foods.size == Food.all.size and Food.all.all(food => foods.has(food))

pub StackingOrder is Json

// The hotter a food has to be cooked, the lower it goes.
pub fn StackingOrder.usual() -> StackingOrder { StackingOrder { foods: Food.all } }

// The food that belongs on top has rank 0.
pub fn StackingOrder.rank(self, food: Food) -> Size {
  claim result < @foods.size and @foods[result] == food

  @foods.find(food) else panic("an order has every food")
}

// An order has only as many places as there are foods, so none is in it twice.
pub proof fn ranks_are_positions(order: StackingOrder) {
  claim every at, food in order.foods { order.rank(food) == at }

  pigeonhole_in_range(Food.all, food => order.rank(food), 0, order.foods.size)
}

pub fn StackingOrder.belongs_below(self, food: Food, other: Food) -> Bool {
  @rank(food) > @rank(other)
}

// Whether the order lets a raw food drip on one that may be eaten without cooking.
pub fn StackingOrder.puts_raw_on_top(self) -> Bool {
  claim result == any food: Food {
    food != :ready and food != :produce and @rank(food) < max(@rank(:ready), @rank(:produce))
  }

  @foods.any(
    upper => upper.is_raw and @foods.any(lower => not lower.is_raw and @belongs_below(lower, upper))
  )
}
