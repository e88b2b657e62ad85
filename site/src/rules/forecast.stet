// A forecast, and what it says about any one minute.
import ./clock { Span, Time }
import ./weather { Amount, Element, PerElement, State, Threshold }

pub table Kind | label: Str        | code: Str {
  gradual      | "Gradual change"  | "BECMG"
  temporary    | "Temporary spell" | "TEMPO"
  sudden       | "Sudden change"   | "FM"
}

// A change leaves alone any element that it gives no amount for. A sudden one takes no time.
pub data Change { kind: Kind, span: Span, amounts: PerElement<Amount?> }
  where (kind == :sudden) == (span.from == span.to)

pub type Period = Span where it.from < it.to

// Only a TAF has a period. A forecast without one covers any hours.
pub data Forecast {
  opening: PerElement<Amount>,
  changes: List<Change> = [],
  period: Period? = none,
}

pub fn Forecast.covers(self, at: Int) -> Bool {
  claim result == if @period is some(period) { period.from <= at < period.to }

  @period?.has(at) else true
}

// The part of these hours that the forecast covers, or none if it covers no minute of them.
pub fn Forecast.part_of(self, hours: Span) -> Span? {
  claim every at: Int {
    (result?.has(at) else false) == (hours.has(at) and @covers(at))
  }

  hours.within(@period else hours)
}

// The same forecast so many minutes later, or none if that would put a time out of range.
pub fn Forecast.moved(self, minutes: Int) -> Forecast? {
  var changes = copy @changes
  for edit change in changes { change.span = try change.span.moved(minutes) }
  period: Period? = if @period is some(given) { try given.moved(minutes) } else { none }
  Forecast { ..self, changes, period }
}

// What a forecast says about one element in one minute.
pub type Outlook =
  | steady(State)
  | changing         // A gradual change is crossing the threshold.
  | at_times(State)  // A temporary spell may bring this state, though the other one prevails.
  | silent           // No TAF is in force, or the minute is outside this one's period.

pub fn Outlook.accepts(self, state: State) -> Bool {
  match self {
    :steady(expected) => state == expected
    :changing | :at_times(_) => true
    :silent => false
  }
}

pub fn Change.gives(self, element: Element) -> Bool { @amounts.of(element) is not none }

// Whether this change is under way, and brings weather in this state.
pub fn Change.brings(self, state: State, threshold: Threshold, at: Int) -> Bool {
  claim result
    == (@span.from <= at < @span.to
      and @amounts.of(threshold.element).map(it => threshold.state_of(it)) == state)

  @span.has(at)
    and @amounts.of(threshold.element) is some(amount)
    and threshold.state_of(amount) == state
}

// Whether this change has made a lasting difference to an element by this time.
fn Change.has_settled(self, element: Element, at: Int) -> Bool {
  @kind != :temporary and @span.to <= at and @gives(element)
}

// The amount that the latest finished change left behind. During a gradual change, that's the old
// condition. If two finish together, the one that began later wins, and then the one listed later.
pub fn Forecast.prevailing(self, element: Element, at: Int) -> Amount {
  spec settled =
    @changes.filter(it => it.kind != :temporary and it.span.to <= at and it.gives(element))
  claim if settled.is_empty() {
    result == @opening.of(element)
  } else {
    any latest in settled {
      latest.amounts.of(element) == result
        and settled.all(it => it.span.to <= latest.span.to)
        and settled.all(it => it.span.to < latest.span.to or it.span.from <= latest.span.from)
    }
  }

  finished = @changes.filter(it => it.has_settled(element, at))
  latest =
    finished.reversed().max_by(it => (it.span.to, it.span.from)) else return @opening.of(element)
  latest.amounts.of(element) else panic("a settled change gives an amount")
}

pub fn Forecast.outlook(self, threshold: Threshold, at: Int) -> Outlook {
  claim (result == :silent) == not @covers(at)

  // In its period, weather is acceptable just if it prevails, or a change that's under way brings
  // it.
  claim every state: State {
    result.accepts(state)
      == (@covers(at)
        and (state == threshold.state_of(@prevailing(threshold.element, at))
          or @changes.any(it => it.brings(state, threshold, at))))
  }

  // A spell is charged with a minute just if nothing else in the forecast allows its weather.
  claim every state: State {
    (result == :at_times(state))
      == (@covers(at)
        and state != threshold.state_of(@prevailing(threshold.element, at))
        and @changes.any(it => it.kind == :temporary and it.brings(state, threshold, at))
        and not @changes.any(it => it.kind == :gradual and it.brings(state, threshold, at)))
  }

  if not @covers(at) { return :silent }
  prevailing = threshold.state_of(@prevailing(threshold.element, at))
  other: State = if prevailing == :good { :bad } else { :good }
  if @changes.any(it => it.kind == :gradual and it.brings(other, threshold, at)) {
    return :changing
  }

  if @changes.any(it => it.kind == :temporary and it.brings(other, threshold, at)) {
    return :at_times(other)
  }

  :steady(prevailing)
}

// The only times at which the outlook can differ from that of the minute before.
fn Forecast.edges(self) -> List<Time> {
  claim every change in @changes { result.has(change.span.from) and result.has(change.span.to) }
  claim if @period is some(period) { result.has(period.from) and result.has(period.to) }

  (@changes.map(it => it.span) + (@period.map(it => [it].list()) else [])).flat_map(it => [
    it.from,
    it.to,
  ])
}

// Whether it accepts bad weather in any minute from `first` to `last`.
pub fn Forecast.allows_bad(self, threshold: Threshold, first: Int, last: Int) -> Bool {
  require first <= last
  claim result == any at in first..=last { @outlook(threshold, at).accepts(:bad) }

  proof bad_begins_at_an_edge(self, threshold, first, last)
  @outlook(threshold, first).accepts(:bad)
    or @edges().any(at => first < at <= last and @outlook(threshold, at).accepts(:bad))
}

proof fn bad_begins_at_an_edge(forecast: Forecast, threshold: Threshold, first: Int, last: Int) {
  require first <= last
  claim if any at in first..=last { forecast.outlook(threshold, at).accepts(:bad) } {
    forecast.outlook(threshold, first).accepts(:bad)
      or forecast.edges()
        .any(at => first < at <= last and forecast.outlook(threshold, at).accepts(:bad))
  }

  decreases last - first

  if first < last {
    bad_begins_at_an_edge(forecast, threshold, first, last - 1)
    if forecast.changes.all(it => it.span.from != last and it.span.to != last)
        and forecast.covers(last) == forecast.covers(last - 1) {
      holds_between_edges(forecast, threshold, last)
    }
  }
}

proof fn holds_between_edges(forecast: Forecast, threshold: Threshold, at: Int) {
  require Int.min_value() < at <= Int.max_value()
  require forecast.changes.all(it => it.span.from != at and it.span.to != at)
  require forecast.covers(at) == forecast.covers(at - 1)
  claim forecast.outlook(threshold, at).accepts(:bad)
    == forecast.outlook(threshold, at - 1).accepts(:bad)
}

// During a gradual change, either the old or the new condition is acceptable. The old one is what
// prevailed as the change began, unless another change has replaced it since.
pub proof fn gradual_change_accepts_both(
  forecast: Forecast,
  change: Change,
  threshold: Threshold,
  at: Int,
) {
  require forecast.changes.has(change) and change.kind == :gradual and change.span.has(at)
  require forecast.covers(at)

  spec element = threshold.element
  spec outlook = forecast.outlook(threshold, at)
  spec is_undisturbed = forecast.changes.all(
    it => it.has_settled(element, at) == it.has_settled(element, change.span.from)
  )
  claim if change.amounts.of(element) is some(new) { outlook.accepts(threshold.state_of(new)) }
  claim if is_undisturbed {
    outlook.accepts(threshold.state_of(forecast.prevailing(element, change.span.from)))
  }
}

// Two lasting changes to one element can't be under way together, or begin together, since nobody
// could say which was the old condition and which the new.
pub fn Change.clashes_with(self, other: Change) -> Bool {
  claim can_coexist(self, other) == (self != other and not result)

  are_lasting = @kind != :temporary and other.kind != :temporary
  coincide = @span.overlaps(other.span) or @span == other.span
  are_lasting and coincide and Element.all.any(element => @gives(element) and other.gives(element))
}

// Whether two changes can be in one forecast. A spell that was in it twice would be flagged twice.
pub spec fn can_coexist(one: Change, other: Change) -> Bool {
  one != other and every element: Element {
    if one.kind != :temporary
        and other.kind != :temporary
        and one.amounts.of(element) is not none
        and other.amounts.of(element) is not none {
      one.span != other.span and (one.span.to <= other.span.from or other.span.to <= one.span.from)
    }
  }
}

pub spec fn Forecast.is_coherent(self) -> Bool {
  every later in 0..@changes.size {
    every earlier in 0..later { can_coexist(@changes[earlier], @changes[later]) }
  }
}

pub fn Forecast.has_conflict(self) -> Bool {
  claim result == not @is_coherent()

  for later, change in @changes {
    if @changes[..later].any(it => it == change or it.clashes_with(change)) { return true }
  }

  false
}

// Adds a change, in place of the one that it's an edit of.
pub fn Forecast.put(edit self, change: Change, replacing: Change?) {
  claim @opening == old @opening and @period == old @period
  claim is_permutation(@changes, (old @changes).filter(it => it != replacing) + [change])

  @changes.retain(it => it != replacing)
  @changes.push(change)
  @changes.sort_by(it => it.span.from)
}
