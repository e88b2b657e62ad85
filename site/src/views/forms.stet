// The parts that every form is made of.
import widgets/dialog
import ../entry { TypedAmounts }
import ../rules/weather { Element }

// A click outside doesn't close this, so that a stray one can't lose what has been typed.
pub view FormDialog(
  title: Str,
  problem: Text?,
  children: view(),
  buttons: view(),
  on.save,
  on.close,
  accept: Str = "Save",
  can_save: Bool = true,
) {
  <dialog.AlertDialog aria-label={title} class="form-dialog" on.close={on.close()}>
    <form on.submit={on.save()}>
      <h2>{title}</h2>
      children()
      if problem is some(message) { <p class="alert danger" role="alert">{message}</p> }
      <footer>
        <button type="button" on.click={on.close()}>"Cancel"</button>
        buttons()
        <button class="primary" disabled={not can_save}>{accept}</button>
      </footer>
    </form>
  </dialog.AlertDialog>
}

pub view TimeField(label: Str, edit text: Text, ...input) {
  <label>
    {label} <input
      inputmode="numeric"
      autocomplete="off"
      placeholder="hh:mm"
      value={edit @text}
      ...
    />
  </label>
}

pub view AmountFields(edit typed: TypedAmounts, placeholder: Str = "") {
  <div class="fields">
    for element in Element.all {
      <label>
        "{element.label} ({element.unit})"
        <input
          inputmode="numeric"
          autocomplete="off"
          placeholder={placeholder}
          disabled={element == :cloud and @typed.has_no_ceiling}
          value={edit @typed.texts.of(element)}
        />
      </label>
    }
  </div>
  <label><input type="checkbox" checked={edit @typed.has_no_ceiling}/> "No ceiling"</label>
  <p class="hint">
    "The wind includes gusts. The cloud base is that of the lowest broken or overcast layer."
  </p>
}
