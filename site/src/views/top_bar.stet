// The bar along the top, with the controls that belong to no one shift.
import icons { Icon }
import widgets/tabs
import ../office
import ../wording { shift_text }

pub view TopBar(on.new_shift, on.edit_standards) {
  <header class="top-bar dark">
    <span class="logo">
      <Icon name={icons.cloud_fog}/><span class="wide-only">"Hindsight"</span>
    </span>
    <tabs.Tabs
      id="screens"
      aria-label="Screens"
      items={office.Screen.all}
      selected={office.screen}
      on.select={office.show(value)}
    >
      view label(screen) { {screen.label} }
    </tabs.Tabs>
    if office.screen == :review and office.open_id is some(open_id) {
      <select aria-label="Open shift" value={open_id} on.change={office.open(value)}>
        for id in office.saved.newest_first() {
          <option value={id}>{shift_text(office.saved.shifts[id])}</option>
        }
      </select>
    }
    <button class="primary" on.click={on.new_shift()}><Icon name={icons.plus}/>"New shift"</button>
    <div class="tools">
      <button class="ghost" aria-label="Thresholds" on.click={on.edit_standards()}>
        <Icon name={icons.sliders_horizontal}/><span class="wide-only">"Thresholds"</span>
      </button>
      <button
        class="ghost icon"
        aria-label="Undo"
        data-tip="Undo"
        disabled={not office.can_undo}
        on.click={office.undo_change()}
      >
        <Icon name={icons.undo_2}/>
      </button>
      <button
        class="ghost icon"
        aria-label="Redo"
        data-tip="Redo"
        disabled={not office.can_redo}
        on.click={office.redo_change()}
      >
        <Icon name={icons.redo_2}/>
      </button>
    </div>
  </header>
}
