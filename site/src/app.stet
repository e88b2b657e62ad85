// Hindsight checks an airfield's forecast against what was observed.
import widgets/shortcuts
import widgets/tooltips
import ./office
import ./views/shift_screen { ShiftScreen }
import ./views/top_bar { TopBar }

type Shortcut = undo | redo

const commands: List<shortcuts.Command<Shortcut>> = [
  shortcuts.Command { id: :undo, label: "Undo", keys: "mod+z" },
  shortcuts.Command { id: :redo, label: "Redo", keys: "mod+shift+z" },
]

view Page() {
  var listener = shortcuts.Listener()

  fn run(shortcut: Shortcut) {
    match shortcut {
      :undo => office.undo_change()
      :redo => office.redo_change()
    }
  }

  <div
    class="app"
    on.keydown={if @listener.press(event, commands) is some(shortcut) { run(shortcut) }}
  >
    <TopBar/>
    <main>
      if office.open_shift is some(shift) { <ShiftScreen key={office.open_id} shift={shift}/> }
    </main>
    <tooltips.Tooltips/>
  </div>
}
