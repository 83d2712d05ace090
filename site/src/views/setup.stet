// The things that a kitchen sets once.
import ./backup { Backup }
import ./order_editor { OrderEditor }
import ./rack_editor { RackEditor }

pub view SetupScreen() {
  <div class="sheet setup">
    <RackEditor/>
    <div class="stack">
      <OrderEditor/>
      <Backup/>
    </div>
  </div>
}
