// The moves that the page proposes, in the order to make them.
import icons { Icon }
import ../rules/moves { Move }
import ../rules/planner { Step, plan, steps_of }
import ../rules/spaces { Space }
import ../state/kitchen
import ./problems { Finding }
import ./wording { tenant_name }

pub view Proposal() {
  live moves = plan(kitchen.cooler.spaces, kitchen.cooler.order)
  live steps = steps_of(kitchen.cooler.spaces, @moves)

  if @moves.is_empty() { return }
  <section class="proposal" aria-label="Proposed moves">
    <h2><Icon name={icons.route}/>{@moves.size.with_noun("proposed move", "proposed moves")}</h2>
    <ol>
      for turn, step in @steps key turn { <StepRow step={step}/> }
    </ol>
    <p>"Made in this order, none creates a hazard or reduces anyone's space."</p>
    <div class="row screen-only">
      <button class="primary" on.click={make(@moves)}>
        match @moves.size {
          1 => "Make this move"
          2 => "Make both"
          else => "Make all {@moves.size}"
        }
      </button>
      if @moves.size > 1 {
        <button on.click={make(@moves[..1])}>"Make the first"</button>
      }
      <button
        class="icon"
        aria-label="Print the moves"
        data-tip="Print the shelves and the moves"
        on.click={Window.print()}
      >
        <Icon name={icons.printer}/>
      </button>
    </div>
  </section>
}

fn make(take moves: List<Move>) { kitchen.change(cooler => cooler.make_each(moves)) }

view StepRow(step: Step) {
  (from, mover) = (step.from.place.code(), contents(step.from))

  if step.to is some(target) {
    to = target.place.code()
    <Finding places={[step.from.place, target.place]}>
      if target.bin() is none {
        <strong>"Move {from} to {to}"</strong>
        <small>"{mover}, {terms_of_move(target)}"</small>
      } else {
        <strong>"Swap {from} with {to}"</strong>
        <small>"{mover} and {contents(target)}"</small>
      }
    </Finding>
  } else {
    <Finding places={[step.from.place]}>
      <strong>"Put a solid tray in {from}"</strong>
      <small>"Under {mover}"</small>
    </Finding>
  }
}

fn contents(space: Space) -> Text {
  food = space.bin()?.food.label else "nothing"
  "{possessive(tenant_name(kitchen.cooler, space))} {food.lower_ascii()}"
}

fn possessive(name: Str) -> Text {
  if name.ends_with("s") { "{name}'" } else { "{name}'s" }
}

// No bin is sent to a neighbor's empty space. The one that it left is either too low or unsafe for
// its food, so the neighbor would lose by the trade.
fn terms_of_move(to: Space) -> Text {
  if to.lease is none { "trading for a vacant space" } else { "into their own empty space" }
}
