// The cooler and its record, which are saved in the browser, with their history and what's wrong.
import storage
import extra/undo { History }
import widgets/toasts
import ../rules/books { Books, Saved }
import ../rules/cooler { Cooler }
import ../rules/drips
import ../rules/example { example_cooler }
import ./calendar

const save_key = "cooler"

// A slot moves text that it can't read to a key that starts with this, when it first saves over it.
const set_aside_prefix = "cooler.unread"

fn example() -> Saved { Saved.without_record(example_cooler()) }

live store = storage.slot(save_key, example(), area: :unsent, on.outside_change: forget_history())

var history = History<Books>.new(max_steps: 200)

// This goes up whenever the cooler changes, so a gesture can tell that it has been overtaken.
pub var revision = 0

pub live books = @store.value.opened_on(calendar.date)
pub live cooler = @books.cooler
pub live today = @books.today(calendar.date)
pub live can_undo = @history.can_undo()
pub live can_redo = @history.can_redo()
pub live hazards = drips.hazards(@cooler.spaces, @cooler.order)

// A save that can't be read may be the manager's only copy, so it's on offer until they discard it.
// They're in the order of their texts, so the first stays first when a save moves to another key.
pub var unreadable_saves: List<Text> = []

live other_tabs = storage.watch(save_key, on.outside_change: list_unreadable_saves())

task follow_unreadable_saves {
  restart on @store.is_unreadable, @revision

  list_unreadable_saves()
}

// A record starts when its cooler is first opened, even if nothing is changed that day. A save that
// can't be read stays where it is until something is.
task start_record {
  run while @store.value.record is none and not @store.is_unreadable

  @store.read_again()
  calendar.catch_up()
  if @store.value.record is none and not @store.is_unreadable { @store.set(@books.saved()) }
}

// Returns whether anything changed. With `extends_step`, Undo takes this back together with the
// change before it.
pub fn change(make_change: fn(edit Cooler), extends_step: Bool = false) -> ignorable Bool {
  change_books((edit books) => {
    var changed = copy books.cooler
    make_change(edit changed)
    books.set_cooler(changed, calendar.date)
  }, extends_step: extends_step)
}

// The same for a change that isn't only to the cooler. If it fails, nothing changes.
pub fn change_books<E>(
  make_change: fn(edit Books) fails E,
  extends_step: Bool = false,
) -> ignorable Bool fails E {
  if not check_up_to_date() { return false }
  calendar.catch_up()
  var changed = copy @books
  make_change(edit changed)
  if changed == @books { return false }
  if not extends_step { @history.record(@books) }
  save(changed)
  true
}

pub fn step_back() {
  if not check_up_to_date() { return }
  var restored = copy @books
  if @history.undo(edit restored) { save(restored) }
}

pub fn step_forward() {
  if not check_up_to_date() { return }
  var restored = copy @books
  if @history.redo(edit restored) { save(restored) }
}

// A tab can miss the news of another's save. If this one has, it catches up and returns false,
// since what the manager asked for was chosen on shelves that are out of date.
pub fn check_up_to_date() -> Bool {
  seen = copy @revision
  @store.read_again()
  if @revision == seen { return true }
  toasts.show(
    "Another tab had changed this cooler, so you may need to repeat what you just did.",
    kind: :warning,
  )
  false
}

// This replaces the whole cooler, so call `check_up_to_date` first.
fn save(changed: Books) {
  @store.set(changed.saved())
  @revision += 1
}

// Otherwise Undo would erase what was done in another tab.
fn forget_history() {
  @history.clear()
  @revision += 1
}

fn unreadable_keys() -> List<Text> {
  @store.read_again()
  is_unreadable = copy @store.is_unreadable
  Storage.keys(:unsent)
    .filter(key => key.starts_with(set_aside_prefix) or (key == save_key and is_unreadable))
}

fn list_unreadable_saves() {
  var texts = Set<Text>()
  for key in unreadable_keys() { texts.add(Storage.get(:unsent, key) else continue) }
  @unreadable_saves = texts.keys().sorted()
}

// This goes by the text, since another tab may have moved that save or discarded it meanwhile.
pub fn discard_unreadable_save(text: Str) {
  if not check_up_to_date() { return }
  for key in unreadable_keys() {
    if Storage.get(:unsent, key) == text { _ = Storage.set(:unsent, key, none) }
  }

  list_unreadable_saves()
}
