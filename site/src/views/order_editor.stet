// The kitchen's own stacking order.
import extra/sortable { Sortable }
import ../rules/food { Food, StackingOrder }
import ../state/kitchen
import ./marks { FoodIcon }

pub view OrderEditor() {
  <section class="stack" aria-label="Stacking order">
    <hgroup>
      <h2>"Stacking order"</h2>
      <p>
        "A drip is a hazard if it lands on a food that's higher in this list. Drag to match your kitchen's rules."
      </p>
    </hgroup>
    <Sortable
      items={kitchen.cooler.order.foods}
      id={food => food}
      name={food => Text(food.label)}
      label="Foods, from top to bottom"
      on.move={reorder(value)}
    >
      view row(food) {
        <span class="named"><FoodIcon food={food}/>{food.label}</span>
      }
    </Sortable>
    if kitchen.cooler.order.puts_raw_on_top() {
      <p class="alert warning" role="alert">
        "In this order, raw food can drip on food that won't be cooked, and that won't count as a hazard."
      </p>
    }
    <button
      disabled={kitchen.cooler.order == StackingOrder.usual()}
      on.click={set_order(StackingOrder.usual())}
    >
      "Go back to the usual order"
    </button>
  </section>
}

fn reorder(move: sortable.Move<Food>) {
  var foods = kitchen.cooler.order.foods
  move.apply(edit foods, food => food)
  set_order(StackingOrder { foods })
}

fn set_order(order: StackingOrder) { kitchen.change(cooler => cooler.order = order) }
