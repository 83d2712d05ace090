// The inside of the cooler, with its racks side by side.
import ../rules/racks { Rack }
import ../rules/spaces { Place }
import ../rules/streams { Flow, flows_through }
import ../state/kitchen
import ../state/moving
import ./scroll_hold { ScrollHold }
import ./space_tile { DraggedBin, SpaceTile }
import ./wording { inches }

pub view WalkIn() {
  live flows = flows_through(kitchen.cooler.spaces, kitchen.cooler.order)

  <div class="walk-in" on.touchmove={if moving.dragged_to is not none { event.prevent_default() }}>
    for rack in kitchen.cooler.racks { <RackFront rack={rack} flows={@flows}/> }
    <DraggedBin/>
  </div>
  <ScrollHold/>
}

view RackFront(rack: Rack, flows: [Flow]) {
  <section class="rack" aria-label="Rack {rack.letter.label}" style.--columns={rack.columns}>
    <h2><b>{rack.letter.label}</b>{rack.name}</h2>
    <div class="shelf column-numbers" aria-hidden="true">
      for column in 1..=rack.columns { <span>"{column}"</span> }
    </div>
    <div class="frame">
      for shelf, headroom in rack.shelves key shelf {
        <div class="shelf">
          <span class="shelf-name">
            "{rack.letter.label}{shelf + 1}" <small>{inches(headroom)}</small>
          </span>
          for column in 0..rack.columns {
            at = kitchen.cooler.position_of(Place { rack: rack.letter, shelf, column })
              else continue
            <SpaceTile at={at} flow={flows[at]}/>
          }
        </div>
      }
    </div>
  </section>
}
