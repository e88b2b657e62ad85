// Hindsight checks an airfield's forecast against what was observed.
import widgets/dialog
import widgets/shortcuts
import widgets/tabs
import widgets/toasts
import widgets/tooltips
import ./office
import ./views/archive_screen { ArchiveScreen }
import ./views/export_menu { RestoreButton }
import ./views/shift_dialog { ShiftDialog }
import ./views/shift_screen { ShiftScreen }
import ./views/standards_dialog { StandardsDialog }
import ./views/top_bar { TopBar }

type Form = new_shift | standards
type Shortcut = undo | redo

const commands: List<shortcuts.Command<Shortcut>> = [
  shortcuts.Command { id: :undo, label: "Undo", keys: "mod+z" },
  shortcuts.Command { id: :redo, label: "Redo", keys: "mod+shift+z" },
]

view Page() {
  var listener = shortcuts.Listener()
  var open_form: Form? = none

  fn run(shortcut: Shortcut) {
    match shortcut {
      :undo => office.undo_change()
      :redo => office.redo_change()
    }
  }

  <div
    class="app"
    on.keydown={if @listener.press(event, commands) is some(shortcut) { run(shortcut) }}
  >
    <TopBar on.new_shift={@open_form = :new_shift} on.edit_standards={@open_form = :standards}/>
    <main>
      <tabs.Panel id="screens" class="screen">
        if office.is_unreadable {
          <p class="alert danger" role="alert">
            "The shifts saved in this browser can't be read, so these are the samples. If you have a backup, restore it from All shifts."
          </p>
        }
        if office.open_shift is some(shift) {
          match office.screen {
            :review => <ShiftScreen key={office.open_id} shift={shift}/>
            :list => <ArchiveScreen/>
          }
        } else {
          <Welcome on.start={@open_form = :new_shift}/>
        }
      </tabs.Panel>
    </main>
    if @open_form == :standards { <StandardsDialog on.close={@open_form = none}/> }
    if @open_form == :new_shift {
      <ShiftDialog original={none} on.close={@open_form = none}/>
    }
    <dialog.ConfirmDialog/>
    <toasts.ToastList/>
    <tooltips.Tooltips/>
  </div>
}

view Welcome(on.start) {
  <section class="panel welcome">
    <h1>"No shifts yet"</h1>
    <p>"Enter a forecast and its observations, and see where it was wrong, early or late."</p>
    <button class="primary" on.click={on.start()}>"Start a shift"</button>
    <RestoreButton/>
  </section>
}
