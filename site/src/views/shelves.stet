// The main screen, where the cooler is painted.
import ../rules/example { example_cooler }
import ../state/kitchen
import ./inspector { Inspector }
import ./problems { DripReport, FitReport }
import ./proposal { Proposal }
import ./toolbox { Toolbox }
import ./walk_in { WalkIn }

const example_tenants = example_cooler().tenants

pub view ShelvesScreen() {
  <div class="workspace">
    <div class="easel">
      <Toolbox/>
      <WalkIn/>
      <Inspector/>
    </div>
    <aside aria-label="Checks" tabindex="-1">
      <DripReport/>
      <FitReport/>
      <Proposal/>
      if kitchen.cooler.tenants == example_tenants {
        <section class="example muted screen-only">
          "This is an example. Start your own under Setup."
        </section>
      }
    </aside>
  </div>
}
