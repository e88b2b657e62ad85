// The form for one observation.
import ../entry { TypedObservation }
import ../office
import ../rules/observations { Observation }
import ../rules/shift { Shift }
import ../wording { clock_text }
import ./forms { AmountFields, FormDialog, TimeField }

// `original` is the observation to edit, or none to add one.
pub view ObservationDialog(shift: Shift, original: Observation?, on.close) {
  var typed = TypedObservation.of(original)
  var problem: Text? = none
  var notice = ""

  // Returns false if the form has a problem.
  fn save() -> Bool {
    (@problem, @notice) = (none, "")
    observation = @typed.read(shift, original) catch e {
      @problem = e.message
      return false
    }

    office.put_observation(observation, original)
    @notice = "Saved {clock_text(observation.at)}. Its readings are kept here for the next one."
    true
  }

  fn save_and_stay() {
    if not save() { return }
    @typed.at = ""
    Window.focus("observed-at")
  }

  <FormDialog
    title={if original is none { "Add an observation" } else { "Edit the observation" }}
    problem={@problem}
    on.save={if save() { on.close() }}
    on.close={on.close()}
  >
    view buttons() {
      if original is none {
        <button type="button" on.click={save_and_stay()}>"Save and add another"</button>
      }
    }
    <TimeField id="observed-at" label="Time (UTC)" text={edit @typed.at}/>
    <AmountFields typed={edit @typed.amounts} placeholder="Not read"/>
    if not @notice.is_empty() { <p class="hint" role="status">{@notice}</p> }
  </FormDialog>
}
