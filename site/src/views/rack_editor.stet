// The racks' names, widths and shelves.
import icons { Icon }
import widgets/toasts
import ../rules/cooler { Cooler }
import ../rules/racks { Rack, max_columns, max_shelves }
import ../rules/spaces { RackLetter }
import ../state/kitchen
import ./saving_field { SavingField, SavingHeadroomField }

const new_shelf_headroom = 12

pub view RackEditor() {
  <section class="stack" aria-label="Racks" tabindex="-1">
    <hgroup>
      <h2>"Racks"</h2>
      <p>
        "Columns come and go on the right, and shelves at the bottom. Headroom is the tallest bin that a shelf takes."
      </p>
    </hgroup>
    for rack in kitchen.cooler.racks { <RackCard rack={rack}/> }
    <button disabled={kitchen.cooler.unused_letter() is none} on.click={add_rack()}>
      <Icon name={icons.plus}/>"Add a rack"
    </button>
  </section>
}

view RackCard(rack: Rack) {
  letter = rack.letter

  <article class="card" aria-label="Rack {letter.label}">
    <div class="title">
      <h3>"Rack {letter.label}"</h3>
      <SavingField
        key={letter}
        aria-label="Name of rack {letter.label}"
        placeholder="Where it stands"
        maxlength="30"
        saved={rack.name}
        on.save={reshape(letter, it => it.name = value.trim())}
      />
      <button
        class="ghost icon"
        aria-label="Remove rack {letter.label}"
        disabled={kitchen.cooler.racks.size == 1}
        on.click={refit(cooler => cooler.remove_rack(letter))}
      >
        <Icon name={icons.trash_2}/>
      </button>
    </div>
    <div class="row">
      <Stepper
        letter={letter}
        part="column"
        parts="columns"
        count={rack.columns}
        most={max_columns}
        on.add={reshape(letter, it => it.columns += 1)}
        on.remove={reshape(letter, it => it.columns -= 1)}
      />
      <Stepper
        letter={letter}
        part="shelf"
        parts="shelves"
        count={rack.shelves.size}
        most={max_shelves}
        on.add={reshape(letter, it => it.shelves.push(new_shelf_headroom))}
        on.remove={reshape(letter, it => it.shelves.truncate(it.shelves.size - 1))}
      />
    </div>
    <div class="headrooms">
      <span class="muted">"Headroom in inches"</span>
      for shelf, headroom in rack.shelves key shelf {
        <label>
          "{letter.label}{shelf + 1}"
          <SavingHeadroomField
            aria-label="Headroom of {letter.label}{shelf + 1}"
            saved={headroom}
            on.save={reshape(letter, it => it.shelves[shelf] = value)}
          />
        </label>
      }
    </div>
  </article>
}

view Stepper(letter: RackLetter, part: Str, parts: Str, count: Int, most: Int, on.add, on.remove) {
  <div class="stepper">
    <button
      class="icon"
      aria-label="Remove a {part} from rack {letter.label}"
      disabled={count == 1}
      on.click={on.remove()}
    >
      <Icon name={icons.minus}/>
    </button>
    <span>{count.with_noun(part, parts)}</span>
    <button
      class="icon"
      aria-label="Add a {part} to rack {letter.label}"
      disabled={count == most}
      on.click={on.add()}
    >
      <Icon name={icons.plus}/>
    </button>
  </div>
}

fn add_rack() {
  letter = kitchen.cooler.unused_letter() else return
  refit(cooler => cooler.put_rack(Rack.standard(letter)))
}

fn reshape(letter: RackLetter, alter: fn(edit Rack)) {
  var rack = copy (kitchen.cooler.racks.first_where(it => it.letter == letter) else return)
  alter(edit rack)
  refit(cooler => cooler.put_rack(rack))
}

// The shelves aren't in sight here, so the manager is told if any rented spaces go.
fn refit(make_change: fn(edit Cooler)) {
  before = count_rented()
  if not kitchen.change(make_change) { return }
  lost = before - count_rented()
  if lost > 0 {
    toasts.show(
      "That removed {lost.with_noun("rented space", "rented spaces")}. You can undo it.",
      kind: :warning,
    )
  }
}

fn count_rented() -> Int {
  kitchen.cooler.spaces.count(space => space.lease is not none)
}
