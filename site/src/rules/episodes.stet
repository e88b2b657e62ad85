// Groups minutes of bad weather into episodes, both those predicted and those observed.
import ./clock { Span, Time }
import ./minutes { Minute }

pub table Side | label: Str {
  predicted    | "Forecast"
  observed     | "Observed"
}

pub fn Side.opposite(self) -> Side {
  if self == :predicted { :observed } else { :predicted }
}

// Bad weather is predicted wherever the forecast would accept it.
pub fn is_bad(minute: Minute, side: Side) -> Bool {
  match side {
    :predicted => minute.outlook.accepts(:bad)
    :observed => minute.observed == :bad
  }
}

// Whether the weather was bad on this side alone.
pub fn is_wrong(minute: Minute, side: Side) -> Bool {
  if side == :observed { minute.is_missed() } else { minute.is_false_alarm() }
}

// The claims about episodes and errors share `is_bad` and `is_wrong` with the code.
pub proof fn sides_mean_what_they_say(minute: Minute) {
  claim is_bad(minute, :predicted) == (minute.outlook is not :steady(:good) | :silent)
  claim is_bad(minute, :observed) == (minute.observed == :bad)
  claim is_wrong(minute, :predicted)
    == (minute.outlook == :steady(:bad) and minute.observed == :good)
  claim is_wrong(minute, :observed)
    == (minute.outlook == :steady(:good) and minute.observed == :bad)
}

// A new episode begins after each break of more than `lull` minutes.
pub fn find_episodes(minutes: [Minute], side: Side, lull: Size) -> List<Span> {
  proved require every i, minute in minutes { minute.at == minutes[0].at + i }

  // Every bad minute is in an episode, and each episode begins and ends on a bad minute.
  claim every minute in minutes {
    if is_bad(minute, side) { result.any(span => span.has(minute.at)) }
  }

  claim every span in result {
    minutes.any(it => is_bad(it, side) and it.at == span.from)
      and minutes.any(it => is_bad(it, side) and it.at + 1 == span.to)
  }

  // Episodes are in order and more than a lull apart, so no minute is in two.
  claim every later in 0..result.size {
    every earlier in 0..later { result[earlier].to + lull < result[later].from }
  }

  // An episode never runs on for more than a lull after a bad minute.
  claim every span in result {
    every at in span.from..span.to {
      minutes.any(it => is_bad(it, side) and it.at <= at <= it.at + lull)
    }
  }

  find_stretches(minutes.filter(it => is_bad(it, side)).map(it => it.at), lull)
}

pub spec fn is_rising(times: [Time]) -> Bool {
  every later in 0..times.size {
    every earlier in 0..later { times[earlier] < times[later] }
  }
}

// Groups the minutes that begin at these times, and breaks wherever more than `lull` are left out.
pub fn find_stretches(times: [Time], lull: Size) -> List<Span> {
  proved require is_rising(times)
  claim every at in times { result.any(span => span.has(at)) }
  claim every span in result { times.has(span.from) and times.any(at => at + 1 == span.to) }
  claim every later in 0..result.size {
    every earlier in 0..later { result[earlier].to + lull < result[later].from }
  }

  claim every span in result {
    every at in span.from..span.to { times.any(it => it <= at <= it + lull) }
  }

  var spans = List<Span>()
  for at in times {
    if spans.last() is some(last) and at - last.to <= lull {
      spans[spans.size - 1] = Span { from: last.from, to: at + 1 }
    } else {
      spans.push(Span { from: at, to: at + 1 })
    }
  }

  spans
}
