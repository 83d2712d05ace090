// Shared Cooler Shelves: who has which shelf, what could drip on what, and who pays how much.
import icons { Icon }
import widgets/dialog
import widgets/tabs
import widgets/toasts
import widgets/tooltips
import ./state/keys
import ./state/kitchen
import ./state/moving
import ./views/charges { ChargesScreen }
import ./views/labels { LabelsScreen }
import ./views/roster { TenantsScreen }
import ./views/setup { SetupScreen }
import ./views/shelves { ShelvesScreen }
import ./views/unreadable_notice { UnreadableNotice }

table Screen | label: Str {
  shelves    | "Shelves"
  tenants    | "Tenants"
  labels     | "Labels"
  charges    | "Charges"
  setup      | "Setup"
}

table icon_of(screen: Screen) -> icons.Drawing {
  :shelves => icons.layout_grid
  :tenants => icons.users
  :labels  => icons.tags
  :charges => icons.receipt
  :setup   => icons.settings_2
}

fn press(key: KeyEvent) {
  match keys.shortcut_of(key) else return {
    :undo => kitchen.step_back()
    :redo => kitchen.step_forward()
    :let_go => moving.let_go()
  }
}

view Page() {
  var screen = Screen.shelves

  <div on.keydown={press(event)}>
    <header class="screen-only">
      <h1><Icon name={icons.snowflake}/>"Shared Cooler Shelves"</h1>
      <tabs.Tabs
        id="screens"
        aria-label="Screens"
        items={Screen.all}
        selected={@screen}
        on.select={@screen = value}
      >
        view label(item) { <ScreenName screen={item}/> }
      </tabs.Tabs>
      <HistoryButtons/>
    </header>
    <main>
      <UnreadableNotice/>
      <tabs.Panel id="screens">
        match @screen {
          :shelves => <ShelvesScreen/>
          :tenants => <TenantsScreen/>
          :labels => <LabelsScreen/>
          :charges => <ChargesScreen/>
          :setup => <SetupScreen/>
        }
      </tabs.Panel>
    </main>
    <dialog.ConfirmDialog/>
    <toasts.ToastList/>
    <tooltips.Tooltips/>
  </div>
}

view ScreenName(screen: Screen) {
  <Icon name={icon_of(screen)}/>
  {screen.label}
  if screen == :shelves and kitchen.hazards.size > 0 {
    <span class="count" data-tip="Drip hazards">"{kitchen.hazards.size}"</span>
  }
}

view HistoryButtons() {
  <div class="history">
    <button
      class="ghost icon"
      aria-label="Undo"
      data-tip="Undo"
      disabled={not kitchen.can_undo}
      on.click={kitchen.step_back()}
    >
      <Icon name={icons.undo_2}/>
    </button>
    <button
      class="ghost icon"
      aria-label="Redo"
      data-tip="Redo"
      disabled={not kitchen.can_redo}
      on.click={kitchen.step_forward()}
    >
      <Icon name={icons.redo_2}/>
    </button>
  </div>
}
