// Pairs predicted episodes with observed ones, by itself and as the forecaster decides.
import ./clock { Span }
import ./episodes { Side }
import ./weather { Element }

pub data Link { predicted: Span, observed: Span }

// A decision holds for whatever episodes overlap those that it was made about. So it outlasts a new
// reading or threshold that moves their edges.
pub data Decision { element: Element, link: Link, is_paired: Bool }

pub fn Decision.is_about(self, element: Element, link: Link) -> Bool {
  claim result
    == (@element == element
      and @link.predicted.from < link.predicted.to
      and link.predicted.from < @link.predicted.to
      and @link.observed.from < link.observed.to
      and link.observed.from < @link.observed.to)

  @element == element
    and @link.predicted.overlaps(link.predicted)
    and @link.observed.overlaps(link.observed)
}

pub fn Link.overlaps(self) -> Bool { @predicted.overlaps(@observed) }

pub fn Link.gap(self) -> Int { @predicted.gap(@observed) }

pub fn Link.shares_episode(self, other: Link) -> Bool {
  @predicted == other.predicted or @observed == other.observed
}

pub fn all_links(predicted: [Span], observed: [Span]) -> List<Link> {
  claim every link: Link {
    result.has(link) == (predicted.has(link.predicted) and observed.has(link.observed))
  }

  predicted.flat_map(first => observed.map(second => Link { predicted: first, observed: second }))
}

// Episodes that overlap are paired. Then the `stray` links are tried from the nearest to the
// farthest, and one is taken if it's within reach and both its episodes are still free.
pub fn propose(candidates: [Link], strays: [Link], reach: Size) -> List<Link> {
  claim every link in candidates {
    if link.overlaps() { result.has(link) }
  }

  claim every link in result {
    link.overlaps() or (strays.has(link) and link.gap() <= reach)
  }

  claim every link in result { candidates.has(link) or strays.has(link) }

  // An episode that pairs with one that it doesn't overlap has no other partner.
  claim every link in result {
    every other in result {
      link.overlaps() or other == link or not other.shares_episode(link)
    }
  }

  // No miss and false alarm are left apart that could have been one timing error, unless one of
  // them has a partner that's at least as near.
  claim every link in strays {
    if link.gap() <= reach {
      result.any(it => it.shares_episode(link) and it.gap() <= link.gap())
    }
  }

  var links = candidates.filter(link => link.overlaps())
  nearest_first = strays.sorted_by(link => link.gap())
  for i, link in nearest_first {
    invariant every taken in links {
      every later in nearest_first[i..] { taken.gap() <= later.gap() }
    }

    invariant every tried in nearest_first[..i] {
      if tried.gap() <= reach {
        links.any(it => it.shares_episode(tried) and it.gap() <= tried.gap())
      }
    }

    if link.gap() <= reach and not links.any(it => it.shares_episode(link)) { links.push(link) }
  }

  links
}

// The forecaster's latest decision about two episodes overrules the proposal.
pub fn decide(
  candidates: [Link],
  proposed: [Link],
  element: Element,
  decisions: [Decision],
) -> List<Link> {
  claim every link in result { candidates.has(link) }
  claim every link in candidates {
    if decisions.all(it => not it.is_about(element, link)) {
      result.has(link) == proposed.has(link)
    }
  }

  claim every link in candidates {
    every i, decision in decisions {
      if decision.is_about(element, link)
          and decisions[i + 1..].all(it => not it.is_about(element, link)) {
        result.has(link) == decision.is_paired
      }
    }
  }

  candidates.filter(
    link => decisions.last_where(it => it.is_about(element, link))?.is_paired
      else proposed.has(link)
  )
}

// The episodes that are reviewed together. One temporary spell may be paired with several showers,
// and one long fog with several forecasts of it.
pub data Group { predicted: List<Span>, observed: List<Span> }

pub fn Group.spans(self, side: Side) -> [Span] {
  if side == :predicted { @predicted } else { @observed }
}

pub fn Group.has(self, side: Side, at: Int) -> Bool { @spans(side).any(span => span.has(at)) }

pub spec fn appearances(groups: [Group], side: Side, span: Span) -> Int {
  groups.sum(group => group.spans(side).count(it => it == span))
}

pub spec fn Group.holds(self, link: Link) -> Bool {
  @predicted.has(link.predicted) and @observed.has(link.observed)
}

// Whether a chain of links leads from each of a group's episodes to every other. If so, any part
// that takes both ends of a link or neither has to take all of the group or none of it.
pub spec fn Group.is_chained(self, links: [Link]) -> Bool {
  every part: Group { links.any(link => part.cuts(link)) or not part.splits(self) }
}

spec fn Group.cuts(self, link: Link) -> Bool {
  @predicted.has(link.predicted) != @observed.has(link.observed)
}

pub spec fn Group.splits(self, whole: Group) -> Bool {
  (whole.predicted.any(it => @predicted.has(it)) or whole.observed.any(it => @observed.has(it)))
    and not (whole.predicted.all(it => @predicted.has(it))
      and whole.observed.all(it => @observed.has(it)))
}

pub spec fn Group.size(self) -> Int { @predicted.size + @observed.size }

pub fn gather(episodes: Group, links: [Link]) -> List<Group> {
  // No episode is lost, and none is reviewed twice.
  claim every side: Side, span: Span {
    appearances(result, side, span) == episodes.spans(side).count(it => it == span)
  }

  // Paired episodes share a group, and no others do unless a chain of pairings joins them.
  claim every link in links {
    if episodes.holds(link) { result.any(group => group.holds(link)) }
  }

  claim every group in result { group.is_chained(links) }
  claim every group in result { group.size() > 0 }

  var groups = List<Group>()
  for i, predicted in episodes.predicted {
    invariant every side: Side, span: Span {
      appearances(groups, side, span)
        == if side == :predicted { episodes.predicted[..i].count(it => it == span) } else { 0 }
    }

    groups.push(Group { predicted: [predicted], observed: [] })
  }

  for i, observed in episodes.observed {
    invariant every side: Side, span: Span {
      appearances(groups, side, span)
        == if side == :observed {
          episodes.observed[..i].count(it => it == span)
        } else {
          episodes.predicted.count(it => it == span)
        }
    }

    groups.push(Group { predicted: [], observed: [observed] })
  }

  for i, link in links {
    invariant every joined in links[..i] {
      if episodes.holds(joined) { groups.any(group => group.holds(joined)) }
    }

    invariant every group in groups { group.is_chained(links) }
    invariant every side: Side, span: Span {
      appearances(groups, side, span) == episodes.spans(side).count(it => it == span)
    }

    join(edit groups, link)
    prove if episodes.holds(link) {
      appearances(groups, :predicted, link.predicted) > 0
        and appearances(groups, :observed, link.observed) > 0
    }
  }

  groups
}

// Merges the groups that a link's two episodes are in.
fn join(edit groups: List<Group>, link: Link) {
  claim every side: Side, span: Span {
    appearances(groups, side, span) == appearances(old groups, side, span)
  }

  claim if appearances(groups, :predicted, link.predicted) > 0
      and appearances(groups, :observed, link.observed) > 0 {
    groups.any(group => group.holds(link))
  }

  claim every other: Link {
    if (old groups).any(group => group.holds(other)) { groups.any(group => group.holds(other)) }
  }

  claim every part: Group {
    if not part.cuts(link) and (old groups).all(it => not part.splits(it)) {
      groups.all(it => not part.splits(it))
    }
  }

  claim if (old groups).all(it => it.size() > 0) { groups.all(it => it.size() > 0) }

  first = groups.find_where(group => group.predicted.has(link.predicted)) else return
  second = groups.find_where(group => group.observed.has(link.observed)) else return
  if first == second { return }
  groups[first] = groups[first].merged_with(groups[second])
  _ = groups.remove(second)
}

fn Group.merged_with(self, other: Group) -> Group {
  claim every side: Side, span: Span {
    result.spans(side).count(it => it == span)
      == @spans(side).count(it => it == span) + other.spans(side).count(it => it == span)
  }

  claim every span: Span {
    result.predicted.has(span) == (@predicted.has(span) or other.predicted.has(span))
      and result.observed.has(span) == (@observed.has(span) or other.observed.has(span))
  }

  Group {
    predicted: (@predicted + other.predicted).sorted_by(span => span.from),
    observed: (@observed + other.observed).sorted_by(span => span.from),
  }
}

// The link between an episode on one side and a partner on the other.
pub fn link_from(side: Side, own: Span, partner: Span) -> Link {
  if side == :predicted {
    Link { predicted: own, observed: partner }
  } else {
    Link { predicted: partner, observed: own }
  }
}

pub fn Group.touches(self, link: Link) -> Bool {
  @predicted.has(link.predicted) or @observed.has(link.observed)
}

// The claims about pairings and findings share these methods with the code.
pub proof fn links_go_by_their_spans(link: Link, other: Link) {
  spec (predicted, observed) = (link.predicted, link.observed)
  claim link.overlaps() == predicted.overlaps(observed) and link.gap() == predicted.gap(observed)
  claim link.shares_episode(other) == (other.predicted == predicted or other.observed == observed)
  claim link_from(:predicted, predicted, observed) == link
    and link_from(:observed, observed, predicted) == link
}

pub proof fn groups_go_by_their_sides(group: Group, at: Int) {
  claim group.spans(:predicted) == group.predicted and group.spans(:observed) == group.observed
  claim group.has(:predicted, at) == group.predicted.any(it => it.from <= at < it.to)
  claim group.has(:observed, at) == group.observed.any(it => it.from <= at < it.to)
  claim every side: Side { side.opposite() != side }
}
