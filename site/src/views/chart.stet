// One element's forecast and observations, drawn against its threshold.
import browser
import ../office
import ../plot { Band, Plot, across, handovers, ticks, width }
import ../rules/clock { Time }
import ../rules/observations { Logbook, Reading }
import ../rules/shift { Shift }
import ../rules/weather { Element }
import ../targets { Point, reach, target_of }
import ../wording { amount_text, clock_text }

pub view Chart(shift: Shift, element: Element) {
  live threshold = office.standards.threshold(element)
  live frame = Plot(shift, @threshold)
  live limit_down = @frame.down(@threshold.limit)

  <div class="scale" aria-hidden="true">
    <span style.top="0%">"{@frame.top.with_commas()}"</span>
    <span class="limit" style.top="{@limit_down}%">"{@threshold.limit.with_commas()}"</span>
  </div>
  <div class="chart">
    <div
      class="bad-zone"
      class.above={element == :wind}
      style.height="{if element == :wind { @limit_down } else { 100.0 - @limit_down }}%"
    ></div>
    for at in ticks(shift.hours) {
      <div class="hour" style.left="{across(shift.hours, at)}%"></div>
    }
    for handover in handovers(shift) key handover.at {
      <div class="handover" style.left="{across(shift.hours, handover.at)}%"></div>
    }
    for i, band in @frame.bands(shift.series) key i { <ChangeBand frame={@frame} band={band}/> }
    <svg
      viewBox="0 0 {shift.hours.length()} 100"
      preserveAspectRatio="none"
      role="img"
      aria-label="{element.label}, as forecast and as observed"
    >
      if not shift.series.is_empty() {
        <path class="forecast-line" d={@frame.forecast_line(shift.series)}/>
      }
      <path class="observed-line" d={@frame.observed_line(shift.logbook, office.standards.hold)}/>
    </svg>
    <Dots frame={@frame} logbook={shift.logbook}/>
  </div>
}

view ChangeBand(frame: Plot, band: Band) {
  <div
    class="band {band.kind.name}"
    class.rising={band.is_rising}
    style.left="{across(frame.hours, band.span.from)}%"
    style.width="{width(frame.hours, band.span)}%"
    style.top="{band.top}%"
    style.height="{band.height}%"
  ></div>
}

view Dots(frame: Plot, logbook: Logbook) {
  var far_corner = Point { x: 0.0, y: 0.0 }
  live shown = logbook.entries
    .filter(it => frame.hours.from <= it.at <= frame.hours.to)
    .filter_map(it => (it.at, try it.readings.of(frame.element)))
  live middles = @shown.map(((at, reading)) => Point {
    x: @far_corner.x * across(frame.hours, at) / 100.0,
    y: @far_corner.y * frame.down(reading.amount) / 100.0,
  })

  // Which dot is nearest depends on the chart's size on the screen.
  fn measure(area: HTMLElement) {
    ResizeObserver(
      entries => for entry in entries {
        @far_corner = Point { x: entry.content_rect.width, y: entry.content_rect.height }
      }
    ).observe(area)
  }

  <div class="dots" style.--reach="{reach}px" on.mount={measure(element)}>
    for i, (at, reading) in @shown key at {
      <Dot frame={frame} at={at} reading={reading} outline={polygon(target_of(@middles, i))}/>
    }
  </div>
}

// A target as CSS writes it, from the top left corner of its dot's square.
fn polygon(corners: [Point]) -> Text {
  places = corners.map(it => "{(reach + it.x).to_fixed(2)}px {(reach + it.y).to_fixed(2)}px")
  "polygon({places.join(", ")})"
}

// Dots are left out of the tab order, since there are so many and their table has the same buttons.
view Dot(frame: Plot, at: Time, reading: Reading, outline: Str) {
  live offer = if reading.is_excluded { "put it back" } else { "exclude it" }

  <button
    class="dot"
    class.excluded={reading.is_excluded}
    tabindex="-1"
    aria-label="{frame.element.label} dot at {clock_text(at)}"
    aria-pressed={reading.is_excluded}
    data-tip="{clock_text(at)}, {amount_text(frame.element, reading.amount)}. Click to {@offer}."
    style.left="{across(frame.hours, at)}%"
    style.top="{frame.down(reading.amount)}%"
    on.click={office.set_excluded(at, frame.element, not reading.is_excluded)}
  >
    // A style in markup can't hold a list, so this is drawn afresh for each new outline.
    <span
      class="target"
      key={outline}
      on.mount={element.style.set_property("clip-path", outline)}
    ></span>
  </button>
}
