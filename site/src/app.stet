// Hindsight checks an airfield's forecast against what was observed.
import icons { Icon }
import ./office
import ./views/shift_screen { ShiftScreen }

view Page() {
  <div class="app">
    <header class="top-bar">
      <span class="logo"><Icon name={icons.cloud_fog}/>"Hindsight"</span>
    </header>
    <main>
      if office.shift is some(shift) { <ShiftScreen key={office.open_id} shift={shift}/> }
    </main>
  </div>
}
