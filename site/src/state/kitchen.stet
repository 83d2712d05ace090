// The cooler and its record, which are saved in the browser, with their history and what's wrong.
import storage
import extra/undo { History }
import widgets/toasts
import ../rules/books { Books, Saved }
import ../rules/cooler { Cooler }
import ../rules/drips
import ../rules/example { example_cooler }
import ./calendar

pub const save_key = "cooler"

fn example() -> Saved { Saved.without_record(example_cooler()) }

live store = storage.slot(save_key, example(), area: :unsent, on.outside_change: forget_history())

var history = History<Books>.new(max_steps: 200)

// This goes up whenever the cooler changes, so a gesture can tell that it has been overtaken.
pub var revision = 0

pub live is_save_unreadable = @store.is_unreadable
pub live books = @store.value.opened_on(calendar.date)
pub live cooler = @books.cooler
pub live today = @books.today(calendar.date)
pub live can_undo = @history.can_undo()
pub live can_redo = @history.can_redo()
pub live hazards = drips.hazards(@cooler.spaces, @cooler.order)

// A record starts when its cooler is first opened, even if nothing is changed that day. A save that
// can't be read stays where it is until something is.
task start_record {
  run while @store.value.record is none and not @store.is_unreadable

  read_again()
  calendar.catch_up()
  if @store.value.record is none and not @store.is_unreadable { @store.set(@books.saved()) }
}

// Returns whether anything changed. With `extends_step`, Undo takes this back together with the
// change before it.
pub fn change(make_change: fn(edit Cooler), extends_step: Bool = false) -> ignorable Bool {
  change_books((edit books) => {
    var changed = copy books.cooler
    make_change(edit changed)
    books.set_cooler(changed, calendar.date)
  }, extends_step: extends_step)
}

// The same for a change that isn't only to the cooler. If it fails, nothing changes.
pub fn change_books<E>(
  make_change: fn(edit Books) fails E,
  extends_step: Bool = false,
) -> ignorable Bool fails E {
  if not check_up_to_date() { return false }
  calendar.catch_up()
  var changed = copy @books
  make_change(edit changed)
  if changed == @books { return false }
  if not extends_step { @history.record(@books) }
  save(changed)
  true
}

pub fn step_back() {
  if not check_up_to_date() { return }
  var restored = copy @books
  if @history.undo(edit restored) { save(restored) }
}

pub fn step_forward() {
  if not check_up_to_date() { return }
  var restored = copy @books
  if @history.redo(edit restored) { save(restored) }
}

// Takes in any save that this tab hasn't heard of.
pub fn read_again() { @store.read_again() }

// A tab can miss the news of another's save. If this one has, it catches up and returns false,
// since what the manager asked for was chosen on shelves that are out of date.
pub fn check_up_to_date() -> Bool {
  seen = copy @revision
  read_again()
  if @revision == seen { return true }
  toasts.show(
    "Another tab had changed this cooler, so you may need to repeat what you just did.",
    kind: :warning,
  )
  false
}

// This replaces the whole cooler, so call `check_up_to_date` first.
fn save(changed: Books) {
  @store.set(changed.saved())
  @revision += 1
}

// Otherwise Undo would erase what was done in another tab.
fn forget_history() {
  @history.clear()
  @revision += 1
}
