// Keeping the cooler in a file, and starting over.
import browser
import icons { Icon }
import json
import uploads
import widgets/dialog
import widgets/toasts
import ../rules/books { Saved }
import ../rules/cooler { Cooler }
import ../rules/example { example_cooler }
import ../rules/namesakes { first_clash }
import ../state/calendar
import ../state/kitchen

pub view Backup() {
  <section class="stack" aria-label="Your cooler">
    <hgroup>
      <h2>"Your cooler"</h2>
      <p>"It's saved as you go, but only in this browser."</p>
    </hgroup>
    <div class="actions">
      <button on.click={download()}><Icon name={icons.download}/>"Download a copy"</button>
      <uploads.FileButton
        accept=".json"
        multiple={false}
        on.files={for file in value { open_copy(file) }}
      >
        <Icon name={icons.folder_open}/>"Open a copy"
      </uploads.FileButton>
      <button on.click={await replace_with(Saved.without_record(Cooler.blank()), "an empty one")}>
        "Start an empty cooler"
      </button>
      <button on.click={await replace_with(Saved.without_record(example_cooler()), "the example")}>
        "Load the example"
      </button>
    </div>
  </section>
}

fn download() {
  if not kitchen.check_up_to_date() { return }
  if describe_twins(kitchen.cooler) is some(twins) {
    return toasts.show(
      "This cooler has {twins}, so a copy wouldn't open. Change one of them under Tenants first.",
      kind: :error,
      duration: 0s,
    )
  }

  Files.download(File([json.encode(kitchen.books.saved())], "cooler.json"))
}

action open_copy(file: File) {
  queue if running

  name = Files.name(file)
  text = await Files.read_text(file) else ""
  opened = json.try_decode<Saved>(text) else return refuse(name, describe_fault(text))
  if describe_twins(opened.cooler.value) is some(twins) { return refuse(name, "has {twins}") }
  await replace_with(opened, name)
}

fn describe_fault(unread: Str) -> Str {
  if json.try_decode<Cooler>(unread) is none { return "can't be read as a cooler" }
  "has a record or bills that don't add up"
}

// A copy can't have twins. This isn't a rule of Cooler itself, since one that's in the browser
// already would then be lost.
fn describe_twins(cooler: Cooler) -> Text? {
  match try first_clash(cooler.tenants) {
    :name(tenant) => "two tenants named {tenant.name}"
    :tag(tenant) => "two tenants with the tag {tenant.tag}"
  }
}

fn refuse(name: Str, fault: Str) {
  toasts.show("{name} {fault}, so nothing has changed.", kind: :error)
}

fn replace_with(other: Saved, name: Str) {
  is_sure = await dialog.confirm(
    "Replace this cooler with {name}?",
    detail: "Its racks, tenants, stacking order, rents and minimum charges will go, and so will its record of days and its closed months. You can undo that until you leave or reload the page, or make a change in another tab.",
    accept: "Replace",
    is_destructive: true,
  )
  if is_sure {
    kitchen.change_books(books => books = other.opened_on(calendar.date))
  }
}
