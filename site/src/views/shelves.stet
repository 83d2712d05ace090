// The main screen, where the cooler is painted.
import ./inspector { Inspector }
import ./problems { DripReport, FitReport }
import ./proposal { Proposal }
import ./toolbox { Toolbox }
import ./walk_in { WalkIn }

pub view ShelvesScreen() {
  <div class="workspace">
    <div class="easel">
      <Toolbox/>
      <WalkIn/>
      <Inspector/>
    </div>
    <aside aria-label="Checks" tabindex="-1">
      <DripReport/>
      <FitReport/>
      <Proposal/>
    </aside>
  </div>
}
