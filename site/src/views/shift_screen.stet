// The screen on which one shift is entered and reviewed.
import icons { Icon }
import widgets/dialog
import ../office
import ../rules/shift { Shift }
import ../rules/summary { summarize }
import ../rules/totals { Totals }
import ../wording { date_text, span_text }
import ./export_menu { ExportMenu }
import ./findings_panel { FindingsPanel }
import ./forecast_panel { ForecastPanel }
import ./minutes_panel { MinutesPanel }
import ./observations_panel { ObservationsPanel }
import ./scorecard { Scorecard }
import ./shift_dialog { ShiftDialog }
import ./timeline { Timeline }

pub view ShiftScreen(shift: Shift) {
  var is_editing = false

  <header class="heading">
    <div>
      <h1>"{shift.airfield} · {date_text(shift.date)}"</h1>
      <div class="subheading">
        <span>"{span_text(shift.hours)} UTC"</span>
        <button class="ghost small" on.click={@is_editing = true}>
          <Icon name={icons.pencil}/>"Edit shift"
        </button>
        <button class="ghost small" on.click={await delete_open_shift()}>
          <Icon name={icons.trash_2}/>"Delete shift"
        </button>
        <ExportMenu shift={shift}/>
      </div>
    </div>
    <Scorecard summary={summarize(office.reviews)}/>
  </header>
  <div class="review">
    <div class="column">
      <Timeline shift={shift}/>
      if shift.is_ready() {
        <MinutesPanel parts={office.reviews.map(it => Totals.of(it))}/>
      }
    </div>
    <div class="column">
      <Note saved={shift.note}/>
      <FindingsPanel shift={shift}/>
    </div>
  </div>

  // Until there's something to review, entering it comes first.
  <div class="entries" class.first={not shift.is_ready()}>
    <ForecastPanel shift={shift}/>
    <ObservationsPanel shift={shift}/>
  </div>
  if @is_editing {
    <ShiftDialog original={copy shift} on.close={@is_editing = false}/>
  }
}

// Saving writes every shift, which is too slow to do at each key. So a note is saved when its field
// is left, or the page is.
view Note(saved: Str) {
  var draft: Text? = none
  live text = @draft else saved

  fn save() {
    if @draft.take() is some(typed) { office.set_note(typed) }
  }

  task save_on_leaving {
    loop {
      await Window.wait_for(["pagehide", "visibilitychange"])
      save()
    }
  }

  <label class="panel note" class.blank={@text.is_blank()}>
    "Reviewer's note"
    <textarea
      placeholder="What should the next shift learn from this one?"
      value={@text}
      on.input={@draft = value}
      on.blur={save()}
    ></textarea>
  </label>
}

fn delete_open_shift() {
  id = copy office.open_id else return
  detail = "Its forecast, its observations and its review go with it."
  if await dialog.confirm(
    "Delete this shift?",
    detail: detail,
    accept: "Delete",
    is_destructive: true,
  ) {
    office.remove_shift(id)
  }
}
