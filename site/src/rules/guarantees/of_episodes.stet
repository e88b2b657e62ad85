// What every review guarantees of its episodes, and of how they're paired and gathered into
// findings.
import ../episodes { Side }
import ../fairness { is_timed_if_paired, review_is_gathered }
import ../findings { are_findings_of }
import ../pairing { Link }
import ../proposal { is_proposal }
import ../review { review }
import ../shift { Shift }
import ../standards { Standards }
import ../weather { Element }

pub proof fn episodes_need_a_taf_in_force(shift: Shift, element: Element, standards: Standards) {
  spec found = review(shift, element, standards)
  spec series = shift.series

  // No episode begins or ends in a minute when no TAF is in force.
  claim every side: Side {
    every episode in found.episodes.spans(side) {
      series.in_force(episode.from) is not none and series.in_force(episode.to - 1) is not none
    }
  }
}

pub proof fn findings_follow_the_pairings(shift: Shift, element: Element, standards: Standards) {
  spec found = review(shift, element, standards)

  // Two episodes are paired as the forecaster last decided, or else as the office's reach has it.
  claim is_proposal(found.proposed, found.episodes, found.minutes, standards.reach)
  claim every link: Link {
    spec decision = shift.decisions.last_where(it => it.is_about(element, link))
    found.links.has(link)
      == (found.episodes.holds(link) and (decision?.is_paired else found.proposed.has(link)))
  }

  // The findings are of these episodes and pairings, and are judged by the office's own tolerance.
  claim are_findings_of(
    found.findings, found.episodes, found.links, found.minutes, standards, found.runs_on,
  )

  // An episode that's paired is always timed. One that isn't is a finding by itself, and never is.
  claim every finding in found.findings {
    (finding.timing is not none) == found.links.any(it => finding.group.holds(it))
      and (finding.timing is not none or finding.group.size() == 1)
  } by {
    review_is_gathered(shift, element, standards)
    is_timed_if_paired(found, standards, finding)
  }
}
