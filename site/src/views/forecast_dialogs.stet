// The forms for a forecast's opening conditions and for one of its changes.
import ../entry { TypedAmounts, TypedChange }
import ../office
import ../rules/clock { Time }
import ../rules/forecast { Change, Forecast, Kind }
import ../rules/series { Bulletin }
import ../rules/shift { Shift }
import ../rules/weather { Amount, per_element }
import ../wording { replacing_text }
import ./forms { AmountFields, FormDialog, TimeField }

// `original` is the forecast to edit, or none to type in a new one.
pub view OpeningDialog(shift: Shift, original: Bulletin?, on.close) {
  var typed =
    TypedAmounts.of(per_element<Amount?>(element => original?.forecast()?.opening.of(element)))
  var problem: Text? = none

  fn save() {
    opening = @typed.read_all() catch e {
      @problem = e.message
      return
    }

    if original is some(edited) {
      office.set_opening(edited.issued, opening)
    } else {
      office.add_bulletins([Bulletin { issued: none, content: :forecast(Forecast { opening }) }])
    }

    on.close()
  }

  <FormDialog title="Opening conditions" problem={@problem} on.save={save()} on.close={on.close()}>
    <AmountFields typed={edit @typed}/>
    if original is none and shift.series.find(none) is some(replaced) {
      <p role="status">{replacing_text([replaced], shift)}</p>
    }
  </FormDialog>
}

table explain(kind: Kind) -> Str {
  :gradual   => "Between these times, either the old or the new weather is acceptable."
  :temporary => "This weather may come and go, for up to its allowed share of the period."
  :sudden    => "The new weather is expected from this minute on."
}

// `original` is the change to edit, or none to add one to the forecast that has this issue time.
pub view ChangeDialog(shift: Shift, issued: Time?, original: Change?, on.close) {
  var typed = TypedChange.of(original)
  var problem: Text? = none

  fn save() {
    changes = shift.series.find(issued)?.forecast()?.changes else []
    change = @typed.read(shift.hours, changes, original) catch e {
      @problem = e.message
      return
    }

    office.put_change(issued, change, original)
    on.close()
  }

  <FormDialog
    title={if original is none { "Add a change" } else { "Edit the change" }}
    problem={@problem}
    on.save={save()}
    on.close={on.close()}
  >
    <label>
      "Kind"
      <select value={edit @typed.kind}>
        for kind in Kind.all {
          <option value={kind.name}>"{kind.label} ({kind.code})"</option>
        }
      </select>
    </label>
    <p class="hint">{explain(@typed.kind)}</p>
    <div class="fields">
      <TimeField label="From" text={edit @typed.from}/>
      if @typed.kind != :sudden { <TimeField label="Until" text={edit @typed.to}/> }
    </div>
    <AmountFields typed={edit @typed.amounts} placeholder="No change"/>
  </FormDialog>
}
