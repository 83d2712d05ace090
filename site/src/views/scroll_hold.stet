// Keeps the racks from moving under the hand that's painting them. scroll_hold.css does its part.
import browser
import page
import ../state/pointing

// A browser scrolls back when the page gets too short for where it is, as it may when painting
// shortens the checks. While the racks are in sight, this holds the page open to the window's
// bottom, so that they stay put.
pub view ScrollHold() {
  var scrolled = 0.0

  task follow_scrolling {
    // Nothing is painted before a space is pointed at, and most tests can then do without a layout.
    run while pointing.current is not none

    loop {
      is_in_sight = page.rect(".walk-in") is some(racks) and racks.y + racks.height > 0.0
      root = document.document_element

      // A phone can be pulled past the page's end, which mustn't lengthen it.
      most = F64(root.scroll_height - root.client_height)
      @scrolled = if is_in_sight { min(window.scroll_y, most) } else { 0.0 }
      await Window.wait_for(["scroll"])
    }
  }

  <div
    class="scroll-hold screen-only"
    class.holding={@scrolled > 0.0}
    style.height="{@scrolled}px"
  ></div>
}
