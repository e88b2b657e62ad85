// Lemmas for the ways in which a review could be unfair to a forecaster: by timing what she has
// unpaired, or by faulting a forecast that was never wrong.
import ./clock { Span }
import ./episodes { Side }
import ./findings { Finding, are_findings_of, is_judged, listings }
import ./pairing { Group, Link }
import ./proposal { is_proposal }
import ./review { Review, review }
import ./shift { Shift }
import ./standards { Standards }
import ./weather { Element }

// What `review` has established of its pairings and findings.
pub spec fn is_gathered(review: Review, standards: Standards) -> Bool {
  (every side: Side, span: Span { review.episodes.spans(side).count(it => it == span) <= 1 })
    and (every link in review.links { review.episodes.holds(link) })
    and is_proposal(review.proposed, review.episodes, review.minutes, standards.reach)
    and are_findings_of(
      review.findings, review.episodes, review.links, review.minutes, standards, review.runs_on,
    )
}

pub proof fn review_is_gathered(shift: Shift, element: Element, standards: Standards) {
  spec found = review(shift, element, standards)
  claim is_gathered(found, standards)

  episodes_differ(found.episodes.predicted, standards.lull)
  episodes_differ(found.episodes.observed, standards.lull)
}

proof fn episodes_differ(episodes: [Span], lull: Size) {
  require every later in 0..episodes.size {
    every earlier in 0..later { episodes[earlier].to + lull < episodes[later].from }
  }

  claim every span: Span { episodes.count(it => it == span) <= 1 }

  if episodes.size > 0 { episodes_differ(episodes[..episodes.size - 1], lull) }
}

proof fn is_listed_by_one(findings: [Finding], side: Side, span: Span) {
  require listings(findings, side, span) <= 1
  claim every later in 0..findings.size {
    every earlier in 0..later {
      not (findings[earlier].group.spans(side).has(span)
        and findings[later].group.spans(side).has(span))
    }
  }

  if findings.size > 0 { is_listed_by_one(findings[..findings.size - 1], side, span) }
}

// What the guarantees of verdicts need to know of any one finding.
pub proof fn has_bad_ends(shift: Shift, element: Element, standards: Standards, finding: Finding) {
  spec found = review(shift, element, standards)

  require found.findings.has(finding)

  claim is_judged(finding, found.minutes, standards, found.runs_on)
  claim every span in finding.group.predicted {
    found.minutes.any(it => it.at == span.from and it.outlook.accepts(:bad))
      and found.minutes.any(it => it.at + 1 == span.to and it.outlook.accepts(:bad))
  }

  claim every span in finding.group.observed {
    found.minutes.any(it => it.at == span.from and it.observed == :bad)
  }

  review_is_gathered(shift, element, standards)
  holds_only_episodes(found, standards, finding)
}

proof fn holds_only_episodes(review: Review, standards: Standards, finding: Finding) {
  require is_gathered(review, standards) and review.findings.has(finding)
  claim every span in finding.group.predicted { review.episodes.predicted.has(span) } by {
    prove listings(review.findings, :predicted, span) > 0
  }

  claim every span in finding.group.observed { review.episodes.observed.has(span) } by {
    prove listings(review.findings, :observed, span) > 0
  }
}

proof fn a_link_is_held_whole(review: Review, standards: Standards, finding: Finding, link: Link) {
  require is_gathered(review, standards) and review.findings.has(finding)
  require review.links.has(link) and finding.group.touches(link)
  claim finding.group.holds(link)

  is_listed_by_one(review.findings, :predicted, link.predicted)
  is_listed_by_one(review.findings, :observed, link.observed)
}

pub proof fn is_timed_if_paired(review: Review, standards: Standards, finding: Finding) {
  require is_gathered(review, standards) and review.findings.has(finding)
  claim (finding.timing is not none) == review.links.any(it => finding.group.holds(it))
  claim if finding.timing is none { finding.group.size() == 1 }

  spec group = finding.group
  if review.links.first_where(it => group.touches(it)) is some(link) {
    a_link_is_held_whole(review, standards, finding, link)
  } else if group.predicted.first() is some(first) {
    // No link cuts off one episode from the rest, so there can be no rest.
    prove not Group { predicted: [first], observed: [] }.splits(group)

    // And that episode is only listed once.
    prove listings(review.findings, :predicted, first) <= 1
    prove group.predicted.count(it => it == first) == group.predicted.size
  } else if group.observed.first() is some(first) {
    prove not Group { predicted: [], observed: [first] }.splits(group)

    // And that episode is only listed once.
    prove listings(review.findings, :observed, first) <= 1
    prove group.observed.count(it => it == first) == group.observed.size
  }
}

pub proof fn right_is_never_faulted(review: Review, standards: Standards, finding: Finding) {
  require is_gathered(review, standards) and review.findings.has(finding)
  require review.links.all(it => review.proposed.has(it))
  require review.minutes.all(it => not it.is_missed() and not it.is_false_alarm())
  claim finding.verdict is not :miss | :early | :late

  is_timed_if_paired(review, standards, finding)
  if review.links.first_where(it => finding.group.holds(it)) is some(link) {
    // There's no miss to pair from afar, so the episodes overlap.
    prove link.overlaps()
  }
}
