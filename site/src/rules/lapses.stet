// Finds the long errors within pairs, which a pair's own verdict says nothing of.
import ./classes { Class, wrong_class }
import ./clock { Span, Time }
import ./episodes { Side, find_stretches, is_rising }
import ./findings { Finding, Verdict, wrong_verdict }
import ./minutes { Minute }
import ./standards { Standards }

// A miss within a pair's observed episodes, or a false alarm within its predicted ones. It's no
// episode, so it can't be paired. `wrong` counts its wrong minutes, and leaves out its breaks.
pub data Lapse { side: Side, span: Span, wrong: Int }

pub fn Lapse.verdict(self) -> Verdict { wrong_verdict(@side) }

// The times of the minutes in pairs' episodes that were missed, or on the other side a false alarm.
pub fn wrong_in_pairs(
  side: Side,
  findings: [Finding],
  minutes: [Minute],
  classes: [Class],
) -> List<Time> {
  proved require every i, minute in minutes { minute.at == minutes[0].at + i }
  proved require classes.size == minutes.size
  claim is_rising(result)
  claim every at in result { minutes.any(it => it.at == at) }
  claim every i, minute in minutes {
    result.has(minute.at)
      == (classes[i] == wrong_class(side) and findings.any(it => it.is_pair_over(side, minute.at)))
  }

  var times = List<Time>()
  for i, minute in minutes {
    if classes[i] == wrong_class(side) and findings.any(it => it.is_pair_over(side, minute.at)) {
      times.push(minute.at)
    }
  }

  times
}

// All the pairs' times are grouped together. Episodes are more than a lull apart, so no stretch
// runs from one pair into another.
pub fn find_lapses(side: Side, times: [Time], standards: Standards) -> List<Lapse> {
  proved require is_rising(times)
  spec tolerance = standards.tolerance

  // A lapse counts its wrong minutes and no others, and there are more than the tolerance.
  claim every lapse in result {
    lapse.side == side
      and lapse.wrong == times.count(at => lapse.span.has(at))
      and lapse.wrong > tolerance
  }

  // The lapses are just the stretches that have so many.
  claim every lapse in result { find_stretches(times, standards.lull).has(lapse.span) }
  claim every span in find_stretches(times, standards.lull) {
    if times.count(at => span.has(at)) > tolerance { result.any(it => it.span == span) }
  }

  // No minute is in two.
  claim every later in 0..result.size {
    every earlier in 0..later { result[earlier].span.to < result[later].span.from }
  }

  // A long run of wrong minutes is never passed over.
  claim every from in times {
    if has_run(times, from, tolerance + 1) { result.any(it => it.span.has(from)) }
  }

  stretches = find_stretches(times, standards.lull)
  prove every from in times {
    if has_run(times, from, tolerance + 1) {
      stretches.any(span => span.has(from) and times.count(at => span.has(at)) > tolerance)
    }
  } by {
    run_is_counted(times, from, tolerance + 1)
    if stretches.first_where(it => it.has(from)) is some(span) {
      prove not times.has(span.to)

      // A stretch never ends just before a wrong minute, so it holds the whole run.
      prove span.to > from + tolerance

      // Hence it has at least as many wrong minutes as the run does.
      prove times.count(at => span.has(at)) >= times.count(at => from <= at < from + tolerance + 1)
    }
  }

  stretches
    .map(span => Lapse { side, span, wrong: times.count(at => span.has(at)) })
    .filter(lapse => lapse.wrong > standards.tolerance)
}

pub spec fn has_run(times: [Time], from: Int, length: Int) -> Bool {
  every at in from..from + length { times.any(it => it == at) }
}

proof fn run_is_counted(times: [Time], from: Int, length: Int) {
  require length >= 0 and has_run(times, from, length)
  claim times.count(at => from <= at < from + length) >= length

  if length > 0 { run_is_counted(times, from, length - 1) }
}
