// The screen on which one shift is entered and reviewed.
import icons { Icon }
import widgets/dialog
import ../office
import ../rules/shift { Shift }
import ../rules/summary { summarize }
import ../rules/totals { Totals }
import ../wording { date_text, span_text }
import ./findings_panel { FindingsPanel }
import ./forecast_panel { ForecastPanel }
import ./minutes_panel { MinutesPanel }
import ./observations_panel { ObservationsPanel }
import ./scorecard { Scorecard }
import ./shift_dialog { ShiftDialog }
import ./timeline { Timeline }

pub view ShiftScreen(shift: Shift) {
  var is_editing = false

  <header class="heading">
    <hgroup>
      <h1>"{shift.airfield} · {date_text(shift.date)}"</h1>
      <p>
        "{span_text(shift.hours)} UTC"
        <button class="ghost small" on.click={@is_editing = true}>
          <Icon name={icons.pencil}/>"Edit shift"
        </button>
        <button class="ghost small" on.click={await delete_open_shift()}>
          <Icon name={icons.trash_2}/>"Delete shift"
        </button>
      </p>
    </hgroup>
    <Scorecard summary={summarize(office.reviews)}/>
  </header>
  <div class="review">
    <Timeline shift={shift}/>
    <FindingsPanel shift={shift}/>
  </div>

  // Until there's something to review, entering it comes first.
  <div class="entries" class.first={not shift.is_ready()}>
    <div class="column">
      <ForecastPanel shift={shift}/>
      if shift.is_ready() {
        <MinutesPanel parts={office.reviews.map(it => Totals.of(it))}/>
      }
    </div>
    <ObservationsPanel shift={shift}/>
  </div>
  if @is_editing {
    <ShiftDialog original={shift} on.close={@is_editing = false}/>
  }
}

fn delete_open_shift() {
  id = copy office.open_id else return
  detail = "Its forecast, its observations and its review go with it."
  if await dialog.confirm(
    "Delete this shift?",
    detail: detail,
    accept: "Delete",
    is_destructive: true,
  ) {
    office.remove_shift(id)
  }
}
