// One element's forecast and observations, drawn against its threshold.
import ../office
import ../plot { Band, Plot, across, handovers, ticks, width }
import ../rules/clock { Time }
import ../rules/observations { Reading }
import ../rules/shift { Shift }
import ../rules/weather { Element }
import ../wording { amount_text, clock_text }

pub view Chart(shift: Shift, element: Element) {
  live threshold = office.standards.threshold(element)
  live frame = Plot(shift, @threshold)
  live limit_down = @frame.down(@threshold.limit)

  <div class="scale" aria-hidden="true">
    <span style.top="0%">"{@frame.top.with_commas()}"</span>
    <span class="limit" style.top="{@limit_down}%">"{@threshold.limit.with_commas()}"</span>
  </div>
  <div class="chart">
    <div
      class="bad-zone"
      class.above={element == :wind}
      style.height="{if element == :wind { @limit_down } else { 100.0 - @limit_down }}%"
    ></div>
    for at in ticks(shift.hours) {
      <div class="hour" style.left="{across(shift.hours, at)}%"></div>
    }
    for handover in handovers(shift) key handover.at {
      <div class="handover" style.left="{across(shift.hours, handover.at)}%"></div>
    }
    for i, band in @frame.bands(shift.series) key i { <ChangeBand frame={@frame} band={band}/> }
    <svg
      viewBox="0 0 {shift.hours.length()} 100"
      preserveAspectRatio="none"
      role="img"
      aria-label="{element.label}, as forecast and as observed"
    >
      if not shift.series.is_empty() {
        <path class="forecast-line" d={@frame.forecast_line(shift.series)}/>
      }
      <path class="observed-line" d={@frame.observed_line(shift.logbook, office.standards.hold)}/>
    </svg>
    for observation in shift.logbook.entries key observation.at {
      if shift.hours.from <= observation.at <= shift.hours.to
          and observation.readings.of(element) is some(reading) {
        <Dot frame={@frame} at={observation.at} reading={reading}/>
      }
    }
  </div>
}

view ChangeBand(frame: Plot, band: Band) {
  <div
    class="band {band.kind.name}"
    class.rising={band.is_rising}
    style.left="{across(frame.hours, band.span.from)}%"
    style.width="{width(frame.hours, band.span)}%"
    style.top="{band.top}%"
    style.height="{band.height}%"
  ></div>
}

// Dots are left out of the tab order, since there are so many and their table has the same buttons.
view Dot(frame: Plot, at: Time, reading: Reading) {
  live offer = if reading.is_excluded { "put it back" } else { "exclude it" }

  <button
    class="dot"
    class.excluded={reading.is_excluded}
    tabindex="-1"
    aria-label="{frame.element.label} dot at {clock_text(at)}"
    aria-pressed={reading.is_excluded}
    data-tip="{clock_text(at)}, {amount_text(frame.element, reading.amount)}. Click to {@offer}."
    style.left="{across(frame.hours, at)}%"
    style.top="{frame.down(reading.amount)}%"
    on.click={office.set_excluded(at, frame.element, not reading.is_excluded)}
  ></button>
}
