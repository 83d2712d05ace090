// What's been typed in a field and isn't saved yet. A field outside a dialog saves itself at Enter,
// and gives the text that it has saved as `data-saved`.
import browser

// For a key that was pressed in a field with unsaved typing, this is the text that's saved.
pub fn saved_under_typing(key: KeyEvent) -> Text? {
  if not key.in_text_field { return none }
  field = try field_of(key.handle)
  saved = try field.get_attribute("data-saved")
  if field.value == saved { none } else { saved }
}

// Replaces the text of the field that this event came from.
pub fn overwrite(handle: EventHandle, text: Str) {
  field = field_of(handle) else return
  field.value = text

  // Otherwise a field that was marked as invalid would stay so.
  field.set_custom_validity("")
}

fn field_of(handle: EventHandle) -> HTMLInputElement? {
  (try browser.event_of(handle)?.target).as<HTMLInputElement>()
}
