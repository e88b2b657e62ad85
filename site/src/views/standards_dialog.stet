// The form for the office's thresholds, which shows their effect before they're saved.
import ../office
import ../rules/review { review_all }
import ../rules/standards { Standards }
import ../rules/summary { summarize }
import ../settings { Setting, read_settings, second_job, typed_settings }
import ./forms { FormDialog }
import ./scorecard { Scorecard }

fn try_reading(typed: [Text]) -> Standards? {
  read_settings(typed) catch _ { none }
}

pub view StandardsDialog(on.close) {
  var typed = typed_settings(office.standards)
  var problem: Text? = none

  fn save() {
    chosen = read_settings(@typed) catch e {
      @problem = e.message
      return
    }

    office.set_standards(chosen)
    on.close()
  }

  <FormDialog
    title="The office's thresholds"
    problem={@problem}
    on.save={save()}
    on.close={on.close()}
  >
    <div class="settings">
      for i, setting in Setting.all key i {
        if setting == :wind { <h3>"Bad weather is"</h3> }
        if setting == :spell_share { <h3>"Allowances"</h3> }
        <label for="setting-{setting.name}">{setting.label}</label>
        <input
          id="setting-{setting.name}"
          inputmode="numeric"
          autocomplete="off"
          aria-describedby={
            if second_job(setting) is none { none } else { "second-job-{setting.name}" }
          }
          value={edit @typed[i]}
        />
        <span class="muted">{setting.unit}</span>
        if second_job(setting) is some(job) {
          <p class="hint" id="second-job-{setting.name}">{job}</p>
        }
      }
    </div>
    if office.open_shift is some(shift) and try_reading(@typed) is some(trial) {
      <p class="hint">"These apply to every shift. The open one would score:"</p>
      <Scorecard summary={summarize(review_all(shift, trial))}/>
    }
  </FormDialog>
}
