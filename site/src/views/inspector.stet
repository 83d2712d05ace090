// The lines under the cooler, which explain the space that's pointed at and the drawing's marks.
import ../rules/cooler { Cooler }
import ../rules/drips { endangered_by, trace_drip }
import ../rules/moves { Objection }
import ../rules/safe_foods { advice_for }
import ../state/kitchen
import ../state/moving
import ../state/painting
import ../state/pointing
import ./wording { describe_advice, describe_space }

pub view Inspector() {
  <div class="inspector screen-only">
    <div class="readout">
      if pointing.current is some(at) {
        <strong>{describe_space(kitchen.cooler, kitchen.cooler.spaces[at])}</strong>
        <span role="status">
          if kitchen.cooler.spaces[at].is_reserved() {
            advice = advice_for(kitchen.cooler.spaces, kitchen.cooler.order, at)
            <span class="safe-foods">{describe_advice(advice)}</span> " "
          }
          <span class="fate">
            if moving.held != at and moving.objections.get(at) is some(objection) {
              {describe_move(objection)}
            } else {
              {describe_drip(kitchen.cooler, at)}
            }
          </span>
        </span>
      } else {
        <strong>"Point at any bin to follow its drip."</strong>
      }
      <span class="hint muted">{painting.tool.hint}</span>
    </div>
    <ul class="legend muted" aria-label="Key">
      <li><i class="key-hazard"></i>"Hazard"</li>
      <li><i class="key-tray"></i>"Tray"</li>
      <li><i class="key-drip"></i>"Harmless drip"</li>
      <li><i class="key-wire"></i>"Wire"</li>
    </ul>
  </div>
}

table describe_move(objection: Objection?) -> Str {
  none                 => "This move is safe."
  some(:too_tall)      => "A bin wouldn't fit after this move."
  some(:less_headroom) => "This move would cost a tenant headroom."
  some(:drip_hazard)   => "This move would create a drip hazard."
  some(:spoiled_space) => "This move would make an empty rented space unsafe for a food that it could hold now."
  some(:out_of_order)  => "This move would put a bin out of order in its column."
}

fn describe_drip(cooler: Cooler, at: Size) -> Text {
  space = cooler.spaces[at]
  if space.bin() is none {
    return if space.has_tray {
      "Its tray catches any drip from above."
    } else {
      "A drip from above passes straight through."
    }
  }

  drip = trace_drip(cooler.spaces, at)
  end = cooler.spaces[drip.to]
  match drip.lands_on {
    :floor => "A drip falls to the floor."
    :tray => "A drip is caught by the tray in {end.place.code()}."
    :bin => {
      food = end.bin()?.food else panic("the drip landed on a bin")
      verdict = if endangered_by(cooler.spaces, cooler.order, at) is none {
        "allows"
      } else {
        "forbids"
      }

      "A drip lands on the {food.label.lower_ascii()} in {end.place.code()}, which your stacking order {verdict}."
    }
  }
}
