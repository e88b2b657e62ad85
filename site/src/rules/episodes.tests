import ./weather { State }

// Each character is a minute: # is bad, . is good, and ? has no valid observation.
fn observed(picture: Str, lull: Size) -> List<(Int, Int)> {
  minutes = List.filled_by(picture.size, at => {
    state: State? = match picture[at] {
      '#' => :bad
      '.' => :good
      else => none
    }

    Minute { at, outlook: :steady(:good), observed: state }
  })

  find_episodes(minutes, :observed, lull).map(span => (Int(span.from), Int(span.to)))
}

test "a break as long as the lull doesn't end an episode, and a longer one does" {
  expect observed(".##..#...##", 2) == [(1, 6), (9, 11)]
  expect observed("#.#", 0) == [(0, 1), (2, 3)]
}

test "minutes with no observation are a break like any other" {
  expect observed("?#??#???#?", 2) == [(1, 5), (8, 9)]
  expect observed("??..", 2).is_empty()
  expect observed("", 2).is_empty()
}
