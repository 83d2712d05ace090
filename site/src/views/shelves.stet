// The main screen, where the cooler is painted.
import ./toolbox { Toolbox }
import ./walk_in { WalkIn }

pub view ShelvesScreen() {
  <div class="workspace">
    <div class="easel">
      <Toolbox/>
      <WalkIn/>
    </div>
  </div>
}
