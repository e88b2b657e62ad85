// How many minutes fell in each class, for each element.
import ../rules/classes { Class }
import ../rules/totals { Totals, add_up }
import ../rules/weather { Element }
import ../wording { duration_text }

pub view MinutesPanel(parts: [Totals]) {
  <section class="panel minutes" aria-label="Minutes">
    <header><h2>"Every minute, counted once"</h2></header>
    <div class="elements">
      for element in Element.all { <Breakdown sums={add_up(parts, element)}/> }
    </div>
  </section>
}

view Breakdown(sums: Totals) {
  live present = Class.all.filter(class => sums.minutes_of(class) > 0)

  <div class="breakdown of-{sums.element.name}">
    <h3>{sums.element.label}</h3>
    <div class="shares" aria-hidden="true">
      for class in @present {
        <span class="stretch tone-{class.name}" style.flex-grow="{sums.minutes_of(class)}"></span>
      }
    </div>
    <dl>
      for class in @present {
        <div>
          <dt><i class="swatch tone-{class.name}"></i>{class.label}</dt>
          <dd>{sums.minutes_of(class).with_commas()}</dd>
        </div>
      }
      <div class="total"><dt>"All minutes"</dt><dd>{sums.minutes.sum().with_commas()}</dd></div>
    </dl>
    if sums.mean_lateness() is some(lateness) {
      <p class="hint">{lean_text(lateness, sums.start_errors.size)}</p>
    }
  </div>
}

fn lean_text(lateness: Int, count: Int) -> Text {
  lean = if lateness == 0 {
    "on time"
  } else {
    "{duration_text(lateness.abs())} {if lateness > 0 { "late" } else { "early" }}"
  }

  if count == 1 { "1 start timed: {lean}." } else { "{count} starts timed: {lean} on average." }
}
