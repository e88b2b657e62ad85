// The bar along the top, with the controls that belong to no one shift.
import icons { Icon }
import ../office

pub view TopBar() {
  <header class="top-bar dark">
    <span class="logo"><Icon name={icons.cloud_fog}/>"Hindsight"</span>
    <div class="tools">
      <button
        class="ghost icon"
        aria-label="Undo"
        data-tip="Undo"
        disabled={not office.can_undo}
        on.click={office.undo_change()}
      >
        <Icon name={icons.undo_2}/>
      </button>
      <button
        class="ghost icon"
        aria-label="Redo"
        data-tip="Redo"
        disabled={not office.can_redo}
        on.click={office.redo_change()}
      >
        <Icon name={icons.redo_2}/>
      </button>
    </div>
  </header>
}
