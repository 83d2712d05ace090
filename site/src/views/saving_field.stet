// Fields that save themselves at Enter, or when they're left. Use one for anything that's typed
// outside a dialog, so that the keys for Undo and Redo know about its unsaved typing.
import browser
import ../rules/spaces { Headroom }
import ../state/keys

pub view SavingField(saved: Str, on.save: Text, ...input) {
  <input value={saved} on.change={on.save(value)} on.keydown={guard_typing(event, saved)} .../>
}

// An input refuses what its value's type rules out, and that type can't be a parameter.
pub view SavingHeadroomField(saved: Headroom, on.save: Headroom, ...input) {
  <input
    inputmode="numeric"
    value={saved}
    on.change={
      // The field would keep "015", which would then pass for unsaved typing.
      show(input_of(event.handle), "{value}")
      on.save(value)
    }
    on.keydown={guard_typing(event, "{saved}")}
    ...
  />
}

// While there's unsaved typing, Undo takes all of it back and Redo does nothing. Otherwise the key
// goes on to the page, where it does what the button does.
fn guard_typing(key: KeyEvent, saved: Str) {
  field = input_of(key.handle)
  if field.value == saved { return }
  shortcut = keys.shortcut_of(key)
  if shortcut == :undo { show(field, saved) }
  if shortcut is some(:undo | :redo) { key.stop_propagation() }
}

fn show(field: HTMLInputElement, text: Str) {
  field.value = text

  // Otherwise a field that was marked as invalid would stay so.
  field.set_custom_validity("")
}

fn input_of(handle: EventHandle) -> HTMLInputElement {
  browser.event_of(handle)?.target?.as<HTMLInputElement>() else panic("it came from the field")
}
