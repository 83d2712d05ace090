// The notice, on every screen, that offers a save which can't be read.
import browser
import widgets/dialog
import ../state/unreadable_saves

pub view UnreadableNotice() {
  offered = unreadable_saves.texts.first() else return
  count = unreadable_saves.texts.size

  <div class="alert warning screen-only" role="alert">
    <p>
      if count == 1 {
        "A cooler saved in this browser can't be read, so it isn't the one shown here."
      } else {
        "{count} coolers saved in this browser can't be read, so none of them is the one shown here. Download or discard the first. Once it's discarded, the next is offered."
      }
    </p>
    <button on.click={Files.download(File([offered], "unreadable-cooler.json"))}>
      "Download it"
    </button>
    <button on.click={await ask_to_discard(offered)}>"Discard it"</button>
  </div>
}

fn ask_to_discard(take offered: Text) {
  is_sure = await dialog.confirm(
    "Discard the cooler that can't be read?",
    detail: "This can't be undone, so download it first if it may be worth mending.",
    accept: "Discard",
    is_destructive: true,
  )
  if is_sure { unreadable_saves.discard(offered) }
}
