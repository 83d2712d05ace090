// One shelf space, seen from the front.
import ../rules/racks { Direction, neighbor }
import ../rules/spaces { Bin, Place }
import ../rules/streams { Flow, Stream }
import ../state/kitchen
import ../state/painting
import ../state/pointing
import ./marks { FoodIcon }
import ./wording { describe_space }

pub fn tile_id(place: Place) -> HtmlName { "space-{place.code()}" }

pub view SpaceTile(at: Size, flow: Flow) {
  space = kitchen.cooler.spaces.get(at) else return

  <button
    class="space plain"
    class.vacant={space.lease is none}
    class.endangered={space.bin() is not none and flow.entering?.is_hazard == true}
    class.lit={pointing.spotlight.has(space.place)}
    class.dimmed={not pointing.spotlight.is_empty() and not pointing.spotlight.has(space.place)}
    id={tile_id(space.place)}
    tabindex={if at == (pointing.current else 0) { 0 } else { -1 }}
    data-tenant={space.tenant()}
    aria-label={describe_space(kitchen.cooler, space)}
    style.--headroom={space.headroom}
    // A finger that moves is scrolling, so it only paints by a tap.
    on.pointerdown={if event.button == 0 and not event.touch { painting.begin_stroke(space.place) }}
    on.pointerenter={
      pointing.look_at(space.place)
      painting.continue_stroke(space.place)
    }
    on.focus={pointing.look_at(space.place)}
    on.keydown.up.prevent={move_focus(space.place, :up)}
    on.keydown.down.prevent={move_focus(space.place, :down)}
    on.keydown.left.prevent={move_focus(space.place, :left)}
    on.keydown.right.prevent={move_focus(space.place, :right)}
    on.click={painting.paint(space.place)}
  >
    <span class="room">
      if flow.entering is some(stream) { <Drips stream={stream}/> }
      if space.bin() is some(bin) {
        <BinPicture bin={bin} is_too_tall={space.is_overfull()}/>
      }
    </span>
    <span class="deck" class.tray={space.has_tray}></span>
    <span class="edge">
      <span class="tag">{kitchen.cooler.tenant(space.tenant())?.tag else "vacant"}</span>
      if flow.leaving is some(stream) { <Drips stream={stream}/> }
    </span>
  </button>
}

fn move_focus(from: Place, direction: Direction) {
  Window.focus(tile_id(neighbor(kitchen.cooler.racks, from, direction) else return))
}

view BinPicture(bin: Bin, is_too_tall: Bool) {
  <span
    class="bin"
    class.too-tall={is_too_tall}
    data-food={bin.food}
    data-size={bin.size}
    style.--inches={bin.size.inches}
  >
    if is_too_tall { <span class="warning-tape">"Too tall"</span> }
    <FoodIcon food={bin.food}/>
    <span class="food">{bin.food.short_label}</span>
  </span>
}

view Drips(stream: Stream) {
  <span
    class="drips"
    class.hazard={stream.is_hazard}
    class.followed={pointing.current == stream.source}
  ></span>
}
