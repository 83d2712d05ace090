// The things that a kitchen sets once.
import ./order_editor { OrderEditor }

pub view SetupScreen() {
  <div class="sheet setup">
    <OrderEditor/>
  </div>
}
