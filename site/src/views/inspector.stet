// A cursor that picks out one minute, and says why it was classed as it was.
import ../office
import ../rules/clock { Span }
import ../rules/forecast { Forecast }
import ../rules/shift { Shift }
import ../rules/weather { Element }
import ../wording { absence_text, amount_text, bulletin_text, capitalized, clock_text }

// The minute that's `share` of the way through the shift.
pub fn minute_at(hours: Span, share: F64) -> Int {
  hours.from + (share * F64(hours.length())).floor().to_int_clamped(0, hours.length() - 1)
}

fn forecast_text(given: Forecast, element: Element, at: Int) -> Text {
  var text = "Forecast {amount_text(element, given.prevailing(element, at))}"
  for change in given.changes.filter(it => it.span.has(at)) {
    amount = change.amounts.of(element) else continue
    text.add(if change.kind == :gradual { " becoming " } else { ", at times " })
    text.add(amount_text(element, amount))
  }

  text
}

pub view Readout(shift: Shift, element: Element, at: Int) {
  <strong>{clock_text(at)}</strong>
  if shift.series.in_force(at) is some(given) and shift.series.latest(at) is some(bulletin) {
    <span class="expected">{capitalized(bulletin_text(bulletin, shift))}</span>
    <span class="expected">{forecast_text(given, element, at)}</span>
  } else if absence_text(shift, at) is some(reason) {
    <span class="expected">{capitalized(reason)}</span>
  }
  if shift.logbook.amount_at(element, at, office.standards.hold) is some(amount) {
    <span>"Observed {amount_text(element, amount)}"</span>
  }

  review = office.reviews.first_where(it => it.element == element) else return
  class = review.classes.get(at - shift.hours.from) else return

  <span><i class="swatch tone-{class.name}"></i>" {class.label}"</span>
}

// The cursor for those who have a keyboard or a finger, and no mouse.
pub view Scrubber(hours: Span, edit cursor: Int?) {
  live shown: Int = @cursor else hours.from

  <input
    type="range"
    aria-label="Minute to inspect"
    aria-valuetext={clock_text(@shown)}
    min={hours.from}
    max={hours.to - 1}
    value={@shown}
    on.input={@cursor = value}
  />
}
