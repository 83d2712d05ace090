// The things that a kitchen sets once.
import ./order_editor { OrderEditor }
import ./rack_editor { RackEditor }

pub view SetupScreen() {
  <div class="sheet setup">
    <RackEditor/>
    <OrderEditor/>
  </div>
}
