// Finds the long errors within pairs, which a pair's own verdict says nothing of.
import ./classes { Class, wrong_class }
import ./clock { Span, Time }
import ./episodes { Side, find_stretches }
import ./findings { Finding, Verdict }
import ./minutes { Minute }
import ./standards { Standards }

// A miss within a pair's observed episodes, or a false alarm within its predicted ones. It's no
// episode, so it can't be paired. `wrong` counts its wrong minutes, and leaves out its breaks.
pub data Lapse { side: Side, span: Span, wrong: Int }

pub fn Lapse.verdict(self) -> Verdict {
  if @side == :observed { :miss } else { :false_alarm }
}

// Episodes are more than a lull apart, so no stretch runs from one pair into another.
pub fn find_lapses(
  side: Side,
  findings: [Finding],
  minutes: [Minute],
  classes: [Class],
  standards: Standards,
) -> List<Lapse> {
  proved require every i, minute in minutes { minute.at == minutes[0].at + i }

  var times = List<Time>()
  for i, minute in minutes {
    if classes[i] == wrong_class(side) and findings.any(it => it.is_pair_over(side, minute.at)) {
      times.push(minute.at)
    }
  }

  find_stretches(times, standards.lull)
    .map(span => Lapse { side, span, wrong: times.count(at => span.has(at)) })
    .filter(lapse => lapse.wrong > standards.tolerance)
}
