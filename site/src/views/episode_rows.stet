// A lane's predicted episodes above its observed ones, with a ribbon between each pair.
import ../plot { across, width }
import ../rules/clock { Span }
import ../rules/episodes { Side }
import ../rules/findings { Verdict }
import ../rules/pairing { Link }
import ../rules/review { Review }
import ../wording { span_text }
import ./episode_menu { EpisodeMenu }

pub view EpisodeRows(hours: Span, review: Review) {
  <div class="captions" aria-hidden="true">
    for side in Side.all { <span>{side.label}</span> }
  </div>
  <div class="rows">
    <svg viewBox="{hours.from} 0 {hours.length()} 10" preserveAspectRatio="none" aria-hidden="true">
      for link in review.links key link {
        <polygon
          class="tone-{review.verdict_on(:predicted, link.predicted).name}"
          points={ribbon(link)}
        />
      }
    </svg>
    for side in Side.all {
      for span in review.episodes.spans(side) key span.from {
        <Bar
          hours={hours}
          review={review}
          side={side}
          span={span}
          verdict={review.verdict_on(side, span)}
        />
      }
    }
  </div>
}

fn ribbon(link: Link) -> Text {
  "{link.predicted.from},0 {link.predicted.to},0 {link.observed.to},10 {link.observed.from},10"
}

view Bar(hours: Span, review: Review, side: Side, span: Span, verdict: Verdict) {
  <div
    class="place {side.name} tone-{verdict.name}"
    style.left="{across(hours, span.from)}%"
    style.width="{width(hours, span)}%"
  >
    <EpisodeMenu
      review={review}
      side={side}
      span={span}
      class="bar"
      aria-label="{review.element.label} {side.label.lower_ascii()} {span_text(span)}"
      data-tip="{verdict.label}, {span_text(span)}. Click to change its pairing."
    >
      {verdict.label}
    </EpisodeMenu>
  </div>
}
