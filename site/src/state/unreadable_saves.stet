// A save that can't be read may be the manager's only copy, so it's on offer until they discard it.
import storage
import ./kitchen { save_key }

// A slot moves text that it can't read to a key that starts with this, when it first saves over it.
const set_aside_prefix = "{save_key}.unread"

// They're sorted, so the first stays first when a save moves to another key.
pub var texts: List<Text> = []

task follow_this_tab {
  restart on kitchen.is_save_unreadable, kitchen.revision

  refresh()
}

// The slot hears only of its own key, so it misses another tab's discarding a save that was set
// aside. This hears of every key with that prefix. It works by being declared, so nothing reads it.
live follow_other_tabs = storage.watch(save_key, on.outside_change: refresh())

// This goes by the text, since another tab may have moved that save or discarded it meanwhile.
pub fn discard(text: Str) {
  if not kitchen.check_up_to_date() { return }
  for key in unreadable_keys() {
    if Storage.get(:unsent, key) == text { _ = Storage.set(:unsent, key, none) }
  }

  refresh()
}

fn refresh() {
  var found = Set<Text>()
  for key in unreadable_keys() { found.add(Storage.get(:unsent, key) else continue) }
  @texts = found.keys().sorted()
}

fn unreadable_keys() -> List<Text> {
  kitchen.read_again()
  is_unreadable = copy kitchen.is_save_unreadable
  Storage.keys(:unsent)
    .filter(key => key.starts_with(set_aside_prefix) or (key == save_key and is_unreadable))
}
