// The shift from left to right, with a lane for each element.
import ../office
import ../plot { across, handovers, runs, ticks, width }
import ../rules/classes { Class }
import ../rules/clock { Span }
import ../rules/review { Review }
import ../rules/shift { Shift }
import ../rules/summary { percent_right }
import ../rules/weather { Element }
import ../wording { bulletin_text, clock_text, span_text, threshold_text }
import ./chart { Chart }
import ./episode_rows { EpisodeRows }
import ./inspector { Readout, Scrubber, minute_at }

pub view Timeline(shift: Shift) {
  var cursor: Int? = none

  <section class="panel timeline" aria-label="Timeline">
    <header>
      <h2>"Timeline"</h2>
      <ul class="legend">
        <li><i class="key forecast"></i>"Forecast"</li>
        <li><i class="key gradual"></i>"Gradual"</li>
        <li><i class="key temporary"></i>"Temporary"</li>
        <li><i class="key observed"></i>"Observed"</li>
      </ul>
    </header>
    <Handovers shift={shift}/>
    <div on.pointerleave={if not event.touch { @cursor = none }}>
      for element in Element.all {
        <Lane shift={shift} element={element} cursor={edit @cursor}/>
      }
    </div>
    <div class="lane scrubber">
      <span class="caption">"Inspect"</span>
      <Scrubber hours={shift.hours} cursor={edit @cursor}/>
    </div>
    <ul class="legend classes">
      for class in Class.all {
        <li tabindex="0" data-tip={class.meaning}>
          <i class="swatch tone-{class.name}"></i>{class.label}
        </li>
      }
    </ul>
  </section>
}

view Handovers(shift: Shift) {
  live marks = handovers(shift)

  last_row = @marks.map(it => it.row).max() else return

  <div class="lane handovers">
    <span class="caption">"Handovers"</span>
    <div class="marks" style.height="{(last_row + 1) * 18 + 6}px">
      for mark in @marks key mark.at {
        name = "The {bulletin_text(mark.bulletin, shift)} takes over at {clock_text(mark.at)}."
        <div
          class="mark"
          style.left="{across(shift.hours, mark.at)}%"
          style.top="{mark.row * 18}px"
        >
          <span role="img" tabindex="0" aria-label={name} data-tip={name}>
            {clock_text(mark.at)}
          </span>
        </div>
      }
    </div>
  </div>
}

view Lane(shift: Shift, element: Element, edit cursor: Int?) {
  live review = office.reviews.first_where(it => it.element == element)

  <div class="lane lane-{element.name}">
    <header>
      <h3>{element.label}</h3>
      <span class="muted">{threshold_text(office.standards.threshold(element))}</span>
      if @cursor is some(at) and shift.hours.has(at) {
        <span class="readout"><Readout shift={shift} element={element} at={at}/></span>
      }
      if @review is some(review) and percent_right(review.classes) is some(percent) {
        <span class="score" tabindex="0" data-tip="The share of the scored minutes">
          <strong>"{percent}%"</strong> " right"
        </span>
      }
    </header>
    <div class="plots" on.pointermove={@cursor = minute_at(shift.hours, event.x / event.width)}>
      <Chart shift={shift} element={element}/>
      if @review is some(review) {
        <EpisodeRows shift={shift} review={review}/>
        <span class="caption">"Minutes"</span>
        <Strip hours={shift.hours} review={review}/>
      }
      if @cursor is some(at) and shift.hours.has(at) {
        <div class="cursor" style.left="{across(shift.hours, at)}%"></div>
      }
    </div>
    <Axis hours={shift.hours}/>
  </div>
}

view Strip(hours: Span, review: Review) {
  <div class="strip">
    for run in runs(hours, at => review.classes[at - hours.from]) key run.span.from {
      <span
        class="stretch tone-{run.value.name}"
        role="img"
        aria-label="{span_text(run.span)} {run.value.label}"
        style.width="{width(hours, run.span)}%"
      ></span>
    }
  </div>
}

view Axis(hours: Span) {
  <div class="axis" aria-hidden="true">
    for at in ticks(hours) {
      <span style.left="{across(hours, at)}%">{clock_text(at)}</span>
    }
  </div>
}
