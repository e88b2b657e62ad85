// The form for a shift's airfield, date and hours.
import time
import ../entry { TypedShift }
import ../office
import ../rules/shift { Shift }
import ./forms { FormDialog, TimeField }

// A new shift is most often at the same airfield as the last, and in the same hours.
fn suggestion(today: time.Date) -> TypedShift {
  last = office.open_shift
    else return TypedShift { airfield: "", date: today, from: "06:00", to: "18:00" }
  TypedShift { ..TypedShift.of(last), date: today }
}

// `original` is the open shift, to edit that, or none to start another.
pub view ShiftDialog(original: Shift?, on.close) {
  var typed = if original is some(shift) {
    TypedShift.of(shift)
  } else {
    suggestion(time.date(Clock.now()))
  }

  var problem: Text? = none

  fn save() {
    shift = @typed.read(original) catch e {
      @problem = e.message
      return
    }

    if original is none { office.add_shift(shift) } else { office.set_details(shift) }
    on.close()
  }

  <FormDialog
    title={if original is none { "Start a new shift" } else { "Edit the shift" }}
    accept={if original is none { "Start" } else { "Save" }}
    problem={@problem}
    on.save={save()}
    on.close={on.close()}
  >
    <div class="fields">
      <label>
        "Airfield"
        <input autocapitalize="characters" placeholder="EGLL" value={edit @typed.airfield}/>
      </label>
      <label>"Date" <input type="date" value={edit @typed.date}/></label>
    </div>
    <div class="fields">
      <TimeField label="From (UTC)" text={edit @typed.from}/>
      <TimeField label="Until (UTC)" text={edit @typed.to}/>
    </div>
    <p class="hint">"A shift may run past midnight, for up to 24 hours."</p>
  </FormDialog>
}
