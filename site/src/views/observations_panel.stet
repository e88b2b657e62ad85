// The observations as a table, in which each reading is a button that excludes it.
import fields
import icons { Icon }
import extra/data_table
import ../office
import ../rules/clock { Time }
import ../rules/observations { Observation, Reading }
import ../rules/shift { Shift }
import ../rules/weather { Element }
import ../wording { amount_text, clock_text, moment_text }
import ./observation_dialog { ObservationDialog }
import ./paste_dialogs { MetarDialog }
import ./row_buttons { RowButtons }

type Editor = single(Observation?) | paste

pub view ObservationsPanel(shift: Shift) {
  var editor: Editor? = none

  <section class="panel observations" aria-label="Observations">
    <header>
      <h2>"Observations"</h2>
      <button class="small" on.click={@editor = :paste}>
        <Icon name={icons.clipboard_paste}/>"Paste METARs"
      </button>
      <button class="small" on.click={@editor = :single(none)}>
        <Icon name={icons.plus}/>"Add observation"
      </button>
    </header>
    if shift.logbook.entries.is_empty() {
      <p class="nothing">"There are no observations yet, so no minute is scored."</p>
    } else {
      <ObservationsTable shift={shift} on.edit={@editor = :single(value)}/>
      <p class="hint footnote">
        "Bad readings are red. Click a faulty one to exclude it, and again to put it back."
      </p>
    }
    match @editor {
      some(:single(original)) => <ObservationDialog
        shift={shift}
        original={original}
        on.close={@editor = none}
      />
      some(:paste) => <MetarDialog shift={shift} on.close={@editor = none}/>
      none => {}
    }
  </section>
}

pub data Row { at: Time, time: Text }
pub Row is fields.Fields

view ObservationsTable(shift: Shift, on.edit: Observation) {
  live columns = [data_table.column("time", "Time", sortable: false)].list()
    + Element.all.map(it => data_table.column(it.name, it.label, numeric: true, has_data: false))
    + [data_table.actions_column("Actions", width: 84)]
  live rows = shift.logbook.entries.map(it => Row { at: it.at, time: moment_text(it.at, shift) })
  live table = data_table.table(@rows, row => "{row.at}", @columns, is_paged: false)

  <data_table.Table table={@table} label="Observed weather" cards={false} class="scrolls">
    view cell(row, field) {
      observation = shift.logbook.find(row.at) else return
      if Element.from_name(field) is some(element) {
        if observation.readings.of(element) is some(reading) {
          <ReadingButton at={row.at} element={element} reading={reading}/>
        }
      } else if field == "time" {
        <strong>{row.time}</strong>
      } else {
        <RowButtons
          name="observation at {clock_text(row.at)}"
          on.edit={on.edit(observation)}
          on.delete={office.remove_observation(row.at)}
        />
      }
    }
  </data_table.Table>
}

view ReadingButton(at: Time, element: Element, reading: Reading) {
  <button
    class="reading"
    class.bad={office.standards.threshold(element).state_of(reading.amount) == :bad}
    aria-label="Exclude {element.label.lower_ascii()} {amount_text(element, reading.amount)} at {clock_text(at)}"
    aria-pressed={reading.is_excluded}
    on.click={office.set_excluded(at, element, not reading.is_excluded)}
  >
    {amount_text(element, reading.amount)}
  </button>
}
