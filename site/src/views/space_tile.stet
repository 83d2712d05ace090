// One shelf space, seen from the front.
import ../rules/racks { Direction, neighbor }
import ../rules/spaces { Bin, Place }
import ../rules/streams { Flow, Stream }
import ../state/kitchen
import ../state/moving
import ../state/painting
import ../state/pointing { tile_id }
import ../state/stroke
import ./marks { FoodIcon }
import ./wording { describe_space }

pub view SpaceTile(at: Size, flow: Flow) {
  space = kitchen.cooler.spaces.get(at) else return

  <button
    class="space plain {emphasis_of(at, space.place).name}"
    class.vacant={space.lease is none}
    class.endangered={space.bin() is not none and flow.entering?.is_hazard == true}
    id={tile_id(space.place)}
    tabindex={if at == (pointing.current else 0) { 0 } else { -1 }}
    data-tenant={space.tenant()}
    aria-label={describe_space(kitchen.cooler, space)}
    style.--headroom={space.headroom}
    on.pointerdown={press(space.place, event)}
    on.pointerenter={
      pointing.look_at(space.place)
      stroke.arrive()
    }
    on.mousemove={stroke.slide(space.place, event.dx, event.dy)}
    on.focus={pointing.look_at(space.place)}
    on.keydown.up.prevent={move_focus(space.place, :up)}
    on.keydown.down.prevent={move_focus(space.place, :down)}
    on.keydown.left.prevent={move_focus(space.place, :left)}
    on.keydown.right.prevent={move_focus(space.place, :right)}
    on.click={click(space.place)}
  >
    <span class="room">
      if flow.entering is some(stream) { <Drips stream={stream}/> }
      if space.bin() is some(bin) {
        <BinPicture bin={bin} is_too_tall={space.is_overfull()}/>
      }
    </span>
    <span class="deck" class.tray={space.has_tray}></span>
    <span class="edge">
      <span class="tag">{kitchen.cooler.tenant(space.tenant())?.tag else "vacant"}</span>
      if flow.leaving is some(stream) { <Drips stream={stream}/> }
    </span>
  </button>
}

type Emphasis = usual | lit | dimmed | held | safe

fn emphasis_of(at: Size, place: Place) -> Emphasis {
  if moving.held == at { return :held }
  if moving.objections.get(at) is some(objection) {
    return if objection is none { :safe } else { :dimmed }
  }

  if pointing.spotlight.is_empty() { return :usual }
  if pointing.spotlight.has(place) { :lit } else { :dimmed }
}

fn press(place: Place, pointer: PointerEvent) {
  if pointer.button != 0 { return }
  if painting.tool == :move { return moving.press(place, pointer.handle) }

  // A finger that moves is scrolling, so it only paints by a tap.
  if not pointer.touch { stroke.press(place) }
}

fn click(place: Place) {
  if painting.tool == :move { moving.choose(place) } else { painting.paint(place) }
}

fn move_focus(from: Place, direction: Direction) {
  Window.focus(tile_id(neighbor(kitchen.cooler.racks, from, direction) else return))
}

// The bin that follows the pointer during a drag.
pub view DraggedBin() {
  point = moving.dragged_to else return
  bin = kitchen.cooler.spaces[moving.held else return].bin() else return

  <div
    class="dragged"
    style.left="{point.x}px"
    style.top="{point.y}px"
    style.--headroom={bin.size.inches}
  >
    <BinPicture bin={bin} is_too_tall={false}/>
  </div>
}

view BinPicture(bin: Bin, is_too_tall: Bool) {
  <span
    class="bin"
    class.too-tall={is_too_tall}
    data-food={bin.food}
    data-size={bin.size}
    style.--inches={bin.size.inches}
  >
    if is_too_tall { <span class="warning-tape">"Too tall"</span> }
    <FoodIcon food={bin.food}/>
    <span class="food">{bin.food.short_label}</span>
  </span>
}

view Drips(stream: Stream) {
  <span
    class="drips"
    class.hazard={stream.is_hazard}
    class.followed={pointing.current == stream.source}
  ></span>
}
