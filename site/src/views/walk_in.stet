// The inside of the cooler, with its racks side by side.
import browser
import page
import ../rules/racks { Rack }
import ../rules/spaces { Place }
import ../rules/streams { Flow, flows_through }
import ../state/kitchen
import ../state/moving
import ../state/pointing
import ./space_tile { DraggedBin, SpaceTile }
import ./wording { inches }

pub view WalkIn() {
  live flows = flows_through(kitchen.cooler.spaces, kitchen.cooler.order)

  <div class="walk-in" on.touchmove={if moving.dragged_to is not none { event.prevent_default() }}>
    for rack in kitchen.cooler.racks { <RackFront rack={rack} flows={@flows}/> }
    <DraggedBin/>
  </div>
  <PageProp/>
}

// A browser scrolls back when the page gets too short for where it is, as it may when painting
// shortens the checks. While the racks are in sight, this holds the page open to the window's
// bottom, so that they stay put.
view PageProp() {
  var scrolled = 0.0

  task follow_scrolling {
    // Nothing is painted before a space is pointed at, and most tests can then do without a layout.
    run while pointing.current is not none

    loop {
      is_in_sight = page.rect(".walk-in") is some(racks) and racks.y + racks.height > 0.0
      root = document.document_element

      // A phone can be pulled past the page's end, which mustn't lengthen it.
      most = F64(root.scroll_height - root.client_height)
      @scrolled = if is_in_sight { min(window.scroll_y, most) } else { 0.0 }
      await Window.wait_for(["scroll"])
    }
  }

  <div
    class="page-prop screen-only"
    class.holding={@scrolled > 0.0}
    style.height="{@scrolled}px"
  ></div>
}

view RackFront(rack: Rack, flows: [Flow]) {
  <section class="rack" aria-label="Rack {rack.letter.label}" style.--columns={rack.columns}>
    <h2><b>{rack.letter.label}</b>{rack.name}</h2>
    <div class="shelf column-numbers" aria-hidden="true">
      for column in 1..=rack.columns { <span>"{column}"</span> }
    </div>
    <div class="frame">
      for shelf, headroom in rack.shelves key shelf {
        <div class="shelf">
          <span class="shelf-name">
            "{rack.letter.label}{shelf + 1}" <small>{inches(headroom)}</small>
          </span>
          for column in 0..rack.columns {
            at = kitchen.cooler.position_of(Place { rack: rack.letter, shelf, column })
              else continue
            <SpaceTile at={at} flow={flows[at]}/>
          }
        </div>
      }
    </div>
  </section>
}
