// A lane's predicted episodes above its observed ones, with a ribbon between each pair.
import ../office
import ../plot { across, width }
import ../rules/clock { Span }
import ../rules/episodes { Side }
import ../rules/findings { Verdict }
import ../rules/lapses { Lapse }
import ../rules/pairing { Link }
import ../rules/review { Review }
import ../rules/shift { Shift }
import ../rules/weather { Element }
import ../wording { amount_text, lapse_text, span_text }
import ./episode_menu { EpisodeMenu }

pub view EpisodeRows(shift: Shift, review: Review) {
  <div class="captions" aria-hidden="true">
    for side in Side.all { <span>{side.label}</span> }
  </div>
  <div class="rows">
    <svg
      viewBox="{shift.hours.from} 0 {shift.hours.length()} 10"
      preserveAspectRatio="none"
      aria-hidden="true"
    >
      for link in review.links key link {
        <polygon
          class="tone-{review.verdict_on(:predicted, link.predicted).name}"
          points={ribbon(link)}
        />
      }
    </svg>
    for side in Side.all {
      for span in review.episodes.spans(side) key span.from {
        <Bar
          shift={shift}
          review={review}
          side={side}
          span={span}
          verdict={review.verdict_on(side, span)}
        />
      }
    }
  </div>

  // A miss and a false alarm can interleave, so each kind has a row of its own.
  for side in Side.all {
    lapses = review.lapses.filter(it => it.side == side)
    if lapses.is_empty() { continue }

    <span class="caption">"In a pair"</span>
    <div class="lapses">
      for lapse in lapses key lapse.span.from { <LapseMark hours={shift.hours} lapse={lapse}/> }
    </div>
  }
}

view LapseMark(hours: Span, lapse: Lapse) {
  live name = "{lapse.verdict().label} within a pair, {span_text(lapse.span)}"

  <div
    class="place tone-{lapse.verdict().name}"
    style.left="{across(hours, lapse.span.from)}%"
    style.width="{width(hours, lapse.span)}%"
  >
    <span class="bar" role="img" aria-label={@name} data-tip="{@name}. {lapse_text(lapse)}">
      {lapse.verdict().label}
    </span>
  </div>
}

fn ribbon(link: Link) -> Text {
  "{link.predicted.from},0 {link.predicted.to},0 {link.observed.to},10 {link.observed.from},10"
}

view Bar(shift: Shift, review: Review, side: Side, span: Span, verdict: Verdict) {
  // It's the forecast that's early or late, so the weather that it's paired with says how bad it
  // got.
  live caption = if side == :observed and verdict != :miss {
    worst_text(shift, review.element, span)
  } else {
    copy verdict.label
  }

  <div
    class="place {side.name} tone-{verdict.name}"
    style.left="{across(shift.hours, span.from)}%"
    style.width="{width(shift.hours, span)}%"
  >
    <EpisodeMenu
      review={review}
      side={side}
      span={span}
      class="bar"
      aria-label="{review.element.label} {side.label.lower_ascii()} {span_text(span)}"
      data-tip="{@caption}, {span_text(span)}. Click to change its pairing."
    >
      {@caption}
    </EpisodeMenu>
  </div>
}

fn worst_text(shift: Shift, element: Element, span: Span) -> Text {
  worst = shift.logbook.worst(element, span, office.standards.hold) else return ""
  "{if element == :wind { "Up to" } else { "Down to" }} {amount_text(element, worst)}"
}
