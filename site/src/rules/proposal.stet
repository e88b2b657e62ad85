// Proposes which of a shift's episodes to pair, before the forecaster has had her say.
import ./findings { judge_observed, judge_predicted }
import ./minutes { Minute }
import ./pairing { Group, Link, all_links, propose }

// Whether two episodes are within reach, and would be a false alarm and a miss by themselves.
spec fn could_be_mistimed(link: Link, minutes: [Minute], reach: Int) -> Bool {
  link.gap() <= reach
    and judge_predicted(link.predicted, minutes) == :false_alarm
    and judge_observed(link.observed, minutes) == :miss
}

// Episodes that overlap are paired. Any other pair is of two that could be mistimed, and have no
// other partner. Two such are only left apart if one has a partner that's at least as near.
pub spec fn is_proposal(links: [Link], episodes: Group, minutes: [Minute], reach: Int) -> Bool {
  (every link in links { episodes.holds(link) })
    and (every link in links {
      if not link.overlaps() {
        could_be_mistimed(link, minutes, reach)
          and links.all(it => it == link or not it.shares_episode(link))
      }
    })
    and (every link: Link {
      if episodes.holds(link) and link.overlaps() { links.has(link) }
    })
    and (every link: Link {
      if episodes.holds(link) and could_be_mistimed(link, minutes, reach) {
        links.any(it => it.shares_episode(link) and it.gap() <= link.gap())
      }
    })
}

pub fn proposal(episodes: Group, minutes: [Minute], reach: Size) -> List<Link> {
  claim is_proposal(result, episodes, minutes, reach)

  propose(all_links(episodes.predicted, episodes.observed), strays(episodes, minutes), reach)
}

// Episodes that don't overlap may only pair by themselves if they'd otherwise be a false alarm and
// a miss. A forecast that nobody saw fail isn't called early or late.
fn strays(episodes: Group, minutes: [Minute]) -> List<Link> {
  claim every link: Link {
    result.has(link)
      == (episodes.holds(link)
        and judge_predicted(link.predicted, minutes) == :false_alarm
        and judge_observed(link.observed, minutes) == :miss)
  }

  all_links(
    episodes.predicted.filter(span => judge_predicted(span, minutes) == :false_alarm),
    episodes.observed.filter(span => judge_observed(span, minutes) == :miss),
  )
}
