// Dialogs that read a TAF or METARs as they're pasted, and say what they make of them.
import extra/code_view
import ../codes/metar { read_metars }
import ../codes/taf_paste { TafPaste, read_tafs }
import ../codes/words { spaced, words_of }
import ../office
import ../rules/series { Bulletin }
import ../rules/shift { Shift }
import ../wording { replacing_text }
import ./forms { FormDialog }

type Attempt = blank | read(TafPaste) | refused(Text)

fn attempt(text: Str, shift: Shift) -> Attempt {
  if text.is_blank() { return :blank }
  found = read_tafs(text, shift) catch e { return :refused(e.reason) }
  :read(found)
}

pub view TafDialog(shift: Shift, on.close) {
  var text = ""
  live outcome = attempt(@text, shift)
  live unread = if @outcome is :read(found) { found.unread } else { [] }

  live added = if @outcome is :read(found) { found.bulletins } else { [] }
  live replaced = shift.series.bulletins.filter(it => @added.any(new => new.issued == it.issued))

  fn save() {
    if @added.is_empty() { return }
    office.add_bulletins(@added)
    on.close()
  }

  <FormDialog
    title="Paste TAFs"
    accept={accept_text(@added.size, @replaced.size)}
    problem={if @outcome is :refused(reason) { reason } else { none }}
    can_save={not @added.is_empty()}
    on.save={save()}
    on.close={on.close()}
  >
    <CodeBox label="TAF" text={edit @text} unread={@unread}/>
    if @outcome is :read(found) {
      <p role="status">
        {read_text(@added)}
        if not @replaced.is_empty() { " {replacing_text(@replaced, shift)}" }
      </p>
      if not found.skipped.is_empty() {
        <div class="alert warning">
          for i, sentence in found.skipped key i { <div>{sentence}</div> }
        </div>
      }
      if not found.chances.is_empty() {
        <p class="alert warning">
          "A chance isn't scored, so this is left out: {found.chances.join(", ")}."
        </p>
      }
    } else if @outcome is :blank {
      <p class="hint">
        "Paste one TAF or several, in any order. BECMG, TEMPO and FM groups are read, with visibility in meters or miles."
      </p>
    }
  </FormDialog>
}

table accept_text(added: Int, replaced: Int) -> Str {
  0 or 1 | 0 => "Use this forecast"
  1      | _ => "Replace the forecast"
  _      | _ => "Use these forecasts"
}

fn read_text(added: [Bulletin]) -> Text {
  [only] = added else return "Read {added.size} TAFs."
  forecast = only.forecast() else return "Read a cancellation."
  "Read the opening conditions and {forecast.changes.size.with_noun("change", "changes")}."
}

const most_skips_listed = 4

pub view MetarDialog(shift: Shift, on.close) {
  var text = ""
  live reports = read_metars(@text, shift)
  live times = Set.of(@reports.observations.map(it => it.at))
  live repeats = shift.logbook.entries.count(it => @times.has(it.at))

  fn save() {
    office.add_observations(@reports.observations)
    on.close()
  }

  <FormDialog
    title="Paste METARs"
    accept="Add them"
    problem={none}
    can_save={@times.size > 0}
    on.save={save()}
    on.close={on.close()}
  >
    <CodeBox label="METARs" text={edit @text} unread={@reports.unread}/>
    if @text.is_blank() {
      <p class="hint">
        "Put each on its own line, as in {shift.airfield} {shift.date.day.zero_pad(2)}0650Z 24012KT 4000 BKN008."
      </p>
    } else {
      <p role="status">
        "Read {@times.size.with_noun("observation", "observations")}."
        if @repeats > 0 { " That replaces {@repeats} already entered." }
      </p>
    }
    if not @reports.skipped.is_empty() {
      <div class="alert warning">
        for line in @reports.skipped[..min(@reports.skipped.size, most_skips_listed)]
            key line.line_number {
          <div>"Line {line.line_number} is skipped. {line.reason}"</div>
        }
        if @reports.skipped.size > most_skips_listed {
          <div>"{@reports.skipped.size} lines are skipped in all."</div>
        }
      </div>
    }
  </FormDialog>
}

view CodeBox(label: Str, edit text: Text, unread: [Text]) {
  <code_view.CodeField
    aria-label={label}
    value={edit @text}
    marks={marks(@text, unread)}
    autofocus
  />
  if not unread.is_empty() {
    <p class="alert warning">"Not understood, and so ignored: {unread.join(", ")}."</p>
  }
}

// Finds the words that weren't understood, so that they can be marked where they were typed.
fn marks(text: Str, unread: [Text]) -> List<code_view.Mark> {
  var found = List<code_view.Mark>()
  for index, line in spaced(text).lines() {
    var start = 0
    for word in line.split(' ') {
      if words_of(word).any(it => unread.has(it)) {
        found.push(code_view.Mark { line: index + 1, start, end: start + word.size })
      }

      start += word.size + 1
    }
  }

  found
}
