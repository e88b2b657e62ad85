import ./helpers { span }

fn link(predicted: Span, observed: Span) -> Link { Link { predicted, observed } }

fn automatic(predicted: [Span], observed: [Span], reach: Size) -> List<Link> {
  candidates = all_links(predicted, observed)
  propose(candidates, candidates, reach)
}

test "episodes pair if they overlap or are within reach" {
  expect automatic([span(0, 60)], [span(59, 90)], 0).size == 1
  expect automatic([span(0, 60)], [span(90, 120)], 30).size == 1
  expect automatic([span(0, 60)], [span(91, 120)], 30).is_empty()
}

test "the nearest free episodes pair first, and the rest get their turn" {
  (early, late) = (span(0, 10), span(50, 60))
  (first, second) = (span(40, 45), span(80, 90))
  expect automatic([early, late], [first, second], 100) == [link(late, first), link(early, second)]
}

test "an episode that overlaps one doesn't also take a distant one" {
  expect automatic([span(0, 60)], [span(30, 40), span(70, 80)], 100)
    == [link(span(0, 60), span(30, 40))]
}

test "the latest decision wins, even once the episodes' edges have moved" {
  candidates = [link(span(0, 60), span(300, 360))]
  paired = Decision { element: :wind, link: link(span(10, 70), span(330, 400)), is_paired: true }
  parted = Decision { ..paired, is_paired: false }
  expect decide(candidates, [], :wind, [parted, paired]) == candidates
  expect decide(candidates, candidates, :wind, [paired, parted]).is_empty()
  expect decide(candidates, [], :cloud, [paired]).is_empty()
}

test "a chain of links makes one group, and an episode with no link is a group by itself" {
  (a, b, c) = (span(0, 10), span(20, 30), span(100, 110))
  (x, y, z) = (span(5, 22), span(25, 40), span(200, 210))
  expect gather(Group { predicted: [a, b, c], observed: [x, y, z] }, [
    link(b, y),
    link(a, x),
    link(b, x),
  ])
    == [
      Group { predicted: [a, b], observed: [x, y] },
      Group { predicted: [c], observed: [] },
      Group { predicted: [], observed: [z] },
    ]
}
