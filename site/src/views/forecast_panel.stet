// The forecast as a table of its opening conditions and its changes.
import fields
import icons { Icon }
import extra/data_table
import ../office
import ../rules/clock { Time }
import ../rules/forecast { Change, Forecast }
import ../rules/series { Bulletin }
import ../rules/shift { Shift }
import ../rules/weather { Amount, Element }
import ../wording { amount_text, bulletin_text, coverage_text, issue_text, period_text }
import ./forecast_dialogs { ChangeDialog, OpeningDialog }
import ./paste_dialogs { TafDialog }
import ./row_buttons { DeleteButton, RowButtons }

// `opening` has the forecast to edit, or none for a new one. `change` has its forecast's issue
// time.
type Editor = opening(Bulletin?) | change(Time?, Change?) | paste

pub view ForecastPanel(shift: Shift) {
  var editor: Editor? = none

  <section class="panel forecast" aria-label="Forecast">
    <header>
      <h2>"Forecast"</h2>
      <button class="small" on.click={@editor = :paste}>
        <Icon name={icons.clipboard_paste}/>"Paste TAF"
      </button>
      <button class="small" on.click={@editor = :opening(none)}>
        <Icon name={icons.plus}/>"Enter forecast"
      </button>
    </header>
    for bulletin in shift.series.bulletins key bulletin.issued {
      <BulletinSection shift={shift} bulletin={bulletin} on.edit={@editor = value}/>
    }
    if shift.series.is_empty() {
      <p class="nothing">
        "Paste the TAFs, or enter the conditions that the forecast opened with."
      </p>
    }
    match @editor {
      some(:opening(original)) => <OpeningDialog
        shift={shift}
        original={original}
        on.close={@editor = none}
      />
      some(:change(issued, original)) => <ChangeDialog
        shift={shift}
        issued={issued}
        original={original}
        on.close={@editor = none}
      />
      some(:paste) => <TafDialog shift={shift} on.close={@editor = none}/>
      none => {}
    }
  </section>
}

view BulletinSection(shift: Shift, bulletin: Bulletin, on.edit: Editor) {
  <section class="bulletin">
    <header>
      <h3>{issue_text(bulletin, shift)}</h3>
      if bulletin.forecast() is not none {
        <button
          class="ghost small"
          aria-label="Add change{whose(bulletin, shift)}"
          on.click={on.edit(:change(bulletin.issued, none))}
        >
          <Icon name={icons.plus}/>"Add change"
        </button>
      }
      <DeleteButton
        name="the {bulletin_text(bulletin, shift)}"
        on.delete={office.remove_bulletin(bulletin.issued)}
      />
    </header>
    <p class="hint coverage">{coverage_text(bulletin, shift)}</p>
    if bulletin.forecast() is some(forecast) {
      <ForecastTable
        shift={shift}
        bulletin={bulletin}
        forecast={forecast}
        on.edit={on.edit(value)}
      />
    }
  </section>
}

// What a control's name ends with, to tell it from the same control of another TAF.
fn whose(bulletin: Bulletin, shift: Shift) -> Text {
  if shift.series.bulletins.size == 1 { "" } else { " in the {bulletin_text(bulletin, shift)}" }
}

// `index` is the change's place in the forecast, or none for the opening conditions.
pub data Row { index: Int?, kind: Text, period: Text }
pub Row is fields.Fields

view ForecastTable(shift: Shift, bulletin: Bulletin, forecast: Forecast, on.edit: Editor) {
  live columns = [data_table.column("kind", "Period", sortable: false)].list()
    + Element.all.map(it => data_table.column(it.name, it.label, numeric: true, has_data: false))
    + [data_table.actions_column("Actions", width: 84)]
  live table =
    data_table.table(rows(shift, forecast), row => "{row.index else -1}", @columns, is_paged: false)

  <data_table.Table table={@table} label="Forecast periods{whose(bulletin, shift)}" cards={false}>
    view cell(row, field) {
      change = if row.index is some(index) { forecast.changes.get(index) } else { none }
      if Element.from_name(field) is some(element) {
        amount: Amount? = if change is some(given) {
          given.amounts.of(element)
        } else {
          forecast.opening.of(element)
        }
        if amount is some(known) { {amount_text(element, known)} }
        if change is some(given) {
          <SpellShare issued={bulletin.issued} change={given} element={element}/>
        }
      } else if field == "kind" {
        <strong>{row.kind}</strong>
        <small class="below">{row.period}</small>
      } else {
        <RowButtons
          name="{row.kind.lower_ascii()} {row.period}{whose(bulletin, shift)}"
          can_delete={change is not none}
          on.edit={on.edit(
            if change is none { :opening(bulletin) } else { :change(bulletin.issued, change) }
          )}
          on.delete={if change is some(given) { office.remove_change(bulletin.issued, given) }}
        />
      }
    }
  </data_table.Table>
}

fn rows(shift: Shift, forecast: Forecast) -> List<Row> {
  var found: List<Row> = [Row { index: none, kind: "Opening", period: "conditions" }]
  for index, change in forecast.changes {
    found.push(Row { index, kind: change.kind.label, period: period_text(change.span, shift) })
  }

  found
}

// How much of a temporary spell its weather took up.
view SpellShare(issued: Time?, change: Change, element: Element) {
  if change.kind != :temporary { return }

  review = office.reviews.first_where(it => it.element == element) else return
  brings = office.standards.threshold(element).state_of(change.amounts.of(element) else return)
  spell = review.spells.first_where(
    it => it.issued == issued and it.span == change.span and it.brings == brings and it.scored > 0
  ) else return

  <small class="below share" class.danger={spell.standing == :flagged}>
    "Seen {spell.percent()}%"
    if spell.standing != :allowed { ", {spell.standing.label}" }
  </small>
}
