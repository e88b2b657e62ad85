// The screen on which one shift is entered and reviewed.
import ../office
import ../rules/shift { Shift }
import ../rules/summary { summarize }
import ../wording { date_text, span_text }
import ./findings_panel { FindingsPanel }
import ./forecast_panel { ForecastPanel }
import ./observations_panel { ObservationsPanel }
import ./scorecard { Scorecard }
import ./timeline { Timeline }

pub view ShiftScreen(shift: Shift) {
  <header class="heading">
    <hgroup>
      <h1>"{shift.airfield} · {date_text(shift.date)}"</h1>
      <p>"{span_text(shift.hours)} UTC"</p>
    </hgroup>
    <Scorecard summary={summarize(office.reviews)}/>
  </header>
  <div class="review">
    <Timeline shift={shift}/>
    <FindingsPanel shift={shift}/>
  </div>
  <div class="entries">
    <ForecastPanel shift={shift}/>
    <ObservationsPanel shift={shift}/>
  </div>
}
