// All the TAFs of a shift, and which of them is in force in any one minute.
import json { Json }
import ./clock { Span, Time }
import ./forecast { Forecast, Outlook, Period }
import ./weather { Threshold }

pub type Content = forecast(Forecast) | cancellation(Period)

// A TAF or a typed forecast. One with no issue time counts as issued before all others.
pub data Bulletin { issued: Time?, content: Content }

pub fn Bulletin.forecast(self) -> read Forecast? {
  if @content is :forecast(forecast) { forecast } else { none }
}

pub fn Bulletin.period(self) -> Period? {
  match @content {
    :forecast(forecast) => forecast.period
    :cancellation(period) => period
  }
}

pub fn Bulletin.precedes(self, other: Bulletin) -> Bool {
  claim result == match (@issued, other.issued) {
    (_, none) => false
    (none, some(_)) => true
    (some(first), some(second)) => first < second
  }

  later = other.issued else return false
  @issued.map(it => it < later) else true
}

// The first minute from `from` on by which this has taken over.
fn Bulletin.takeover(self, from: Int) -> Int {
  max(from, max(@issued else from, @period()?.from else from))
}

pub fn Bulletin.has_taken_over(self, at: Int) -> Bool {
  // It takes over at its issue time or the start of its period, whichever is later.
  claim result
    == ((if @issued is some(issued) { issued <= at })
      and (if @period() is some(period) { period.from <= at }))

  if @issued is some(issued) and at < issued { return false }
  (@period()?.from else at) <= at
}

// Whether the issue time and the period are just so many minutes later, or are still missing.
pub spec fn is_moved(before: Bulletin, after: Bulletin, minutes: Int) -> Bool {
  (match (before.issued, after.issued) {
    (some(was), some(now)) => now == was + minutes
    (was, now) => was is none and now is none
  })
    and match (before.period(), after.period()) {
      (some(was), some(now)) => now.from == was.from + minutes and now.to == was.to + minutes
      (was, now) => was is none and now is none
    }
}

fn Bulletin.moved(self, minutes: Int) -> Bulletin? {
  claim if result is some(moved) { is_moved(self, moved, minutes) }

  issued: Time? = if @issued is some(at) { try Time.of(at + minutes) } else { none }
  content: Content = match @content {
    :forecast(forecast) => :forecast(try forecast.moved(minutes))
    :cancellation(period) => :cancellation(try period.moved(minutes))
  }

  Bulletin { issued, content }
}

// The bulletins are in order of issue, and no two have the same issue time or both have none.
pub type Series { pub readonly bulletins: List<Bulletin> }
  // allow(slow-guard): A shift has a handful of TAFs.
  claim every later in 0..@bulletins.size {
    every earlier in 0..later { @bulletins[earlier].precedes(@bulletins[later]) }
  }

pub Series is Json

pub fn Series.new() -> Series { Series { bulletins: [] } }

// A series of just one forecast, which has no issue time.
pub fn Series.of(take forecast: Forecast) -> Series {
  Series { bulletins: [Bulletin { issued: none, content: :forecast(forecast) }] }
}

pub fn Series.is_empty(self) -> Bool { @bulletins.is_empty() }

pub fn Series.has_conflict(self) -> Bool {
  @bulletins.any(it => it.forecast()?.has_conflict() else false)
}

pub fn Series.find(self, issued: Time?) -> read Bulletin? {
  @bulletins.first_where(it => it.issued == issued)
}

// This series with one more bulletin, in place of any that has the same issue time.
pub fn Series.adding(self, bulletin: Bulletin) -> Series {
  claim never panics
  claim every other: Bulletin {
    result.bulletins.has(other)
      == (other == bulletin or (@bulletins.has(other) and other.issued != bulletin.issued))
  }

  Series {
    bulletins: @bulletins.filter(it => it.precedes(bulletin))
      + [bulletin]
      + @bulletins.filter(it => bulletin.precedes(it)),
  }
}

pub fn Series.put(edit self, bulletin: Bulletin) { self = @adding(bulletin) }

pub fn Series.remove(edit self, issued: Time?) {
  claim @bulletins == (old @bulletins).filter(it => it.issued != issued)

  @bulletins.retain(it => it.issued != issued)
}

// Edits the forecast that has this issue time, if there is one.
pub fn Series.revise(edit self, issued: Time?, make_change: pure fn(edit Forecast)) {
  var forecast = copy (@find(issued)?.forecast() else return)
  make_change(edit forecast)
  @put(Bulletin { issued, content: :forecast(forecast) })
}

// The same bulletins so many minutes later, or none if that would put a time out of range.
pub fn Series.moved(self, minutes: Int) -> Series? {
  claim if result is some(moved) {
    moved.bulletins.size == @bulletins.size
      and every i, before in @bulletins { is_moved(before, moved.bulletins[i], minutes) }
  }

  var bulletins = List<Bulletin>()
  for bulletin in @bulletins { bulletins.push(try bulletin.moved(minutes)) }
  Series { bulletins }
}

// The latest issued of those that have taken over. It may have run out, or be a cancellation.
pub fn Series.latest(self, at: Int) -> read Bulletin? {
  claim every bulletin: Bulletin {
    (result == bulletin)
      == (@bulletins.has(bulletin)
        and bulletin.has_taken_over(at)
        and not @bulletins.any(it => bulletin.precedes(it) and it.has_taken_over(at)))
  }

  @bulletins.last_where(it => it.has_taken_over(at))
}

pub fn Series.in_force(self, at: Int) -> read Forecast? {
  // If the latest has run out or is a cancellation, an earlier one never comes back.
  claim result == match @latest(at)?.content {
    some(:forecast(forecast)) if forecast.covers(at) => some(forecast)
    else => none
  }

  forecast = try (try @latest(at)).forecast()
  if forecast.covers(at) { forecast } else { none }
}

pub spec fn Series.outlook(self, threshold: Threshold, at: Int) -> Outlook {
  claim (result == :silent) == (@in_force(at) is none)

  @in_force(at)?.outlook(threshold, at) else :silent
}

// Whether the TAF in force in the last minute of these hours, read as if never replaced, allows bad
// weather in the first minute after them.
pub fn Series.runs_on(self, threshold: Threshold, hours: Span) -> Bool {
  claim result
    == (@in_force(hours.to - 1) is some(forecast)
      and forecast.covers(hours.to)
      and (threshold.state_of(forecast.prevailing(threshold.element, hours.to)) == :bad
        or forecast.changes.any(it => it.brings(:bad, threshold, hours.to))))

  @in_force(hours.to - 1)?.outlook(threshold, hours.to).accepts(:bad) else false
}

// The part of these hours in which a bulletin is the latest to have taken over, if there's any.
pub fn Series.turn_of(self, bulletin: Bulletin, hours: Span) -> Span? {
  claim if @bulletins.has(bulletin) {
    every at: Int {
      (result?.has(at) else false) == (hours.has(at) and @latest(at) == bulletin)
    }
  }

  from = bulletin.takeover(hours.from)
  next = @bulletins.filter(it => bulletin.precedes(it)).map(it => it.takeover(hours.from)).min()
  to = min(hours.to, next else hours.to)
  if from < to { Span { from, to } } else { none }
}

// The part of these hours in which a bulletin's forecast is in force, if there's any.
pub fn Series.time_in_force(self, bulletin: Bulletin, hours: Span) -> Span? {
  claim if @bulletins.has(bulletin) {
    every at: Int {
      (result?.has(at) else false)
        == (hours.has(at) and @latest(at) == bulletin and @in_force(at) is not none)
    }
  }

  (try bulletin.forecast()).part_of(try @turn_of(bulletin, hours))
}

// TAFs with different issue times make the same series in either order, and so the same review.
pub proof fn order_makes_no_difference(series: Series, one: Bulletin, other: Bulletin) {
  require one.issued != other.issued
  claim series.adding(one).adding(other) == series.adding(other).adding(one)

  same_members_same_order(
    series.adding(one).adding(other).bulletins,
    series.adding(other).adding(one).bulletins,
  )
}

spec fn is_in_order(bulletins: [Bulletin]) -> Bool {
  every later in 0..bulletins.size {
    every earlier in 0..later { bulletins[earlier].precedes(bulletins[later]) }
  }
}

proof fn same_members_same_order(ones: [Bulletin], others: [Bulletin]) {
  require is_in_order(ones) and is_in_order(others)
  require ones.all(it => others.has(it)) and others.all(it => ones.has(it))
  claim ones == others

  if ones.size > 0 { same_members_same_order(ones[1..], others[1..]) }
}

// A TAF makes no difference to which forecast is in force before its issue.
pub proof fn the_past_stands(series: Series, added: Bulletin, at: Time) {
  require added.issued is some(issued) and at < issued
  claim series.adding(added).in_force(at) == series.in_force(at)
}
