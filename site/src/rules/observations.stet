// The timed observations, and which reading stands for any one minute.
import json { Json }
import ./clock { Span, Time }
import ./weather { Amount, Element, PerElement, per_element }

// A faulty reading is excluded and not deleted, so that it stays on the record.
pub data Reading { amount: Amount, is_excluded: Bool = false }

pub data Observation { at: Time, readings: PerElement<Reading?> }

pub fn Observation.reads(self, element: Element) -> Bool { @readings.of(element) is not none }

pub fn Observation.of(at: Time, amounts: PerElement<Amount?>) -> Observation {
  Observation {
    at,
    readings: per_element(element => amounts.of(element).map(amount => Reading { amount })),
  }
}

pub fn Observation.amounts(self) -> PerElement<Amount?> {
  per_element(element => @readings.of(element)?.amount)
}

// A faulty reading that's entered again is still faulty, but one that's been corrected isn't.
pub fn Observation.keeping_exclusions(self, earlier: Observation?) -> Observation {
  claim result.at == @at
  claim every element: Element {
    spec (before, now) = (earlier?.readings.of(element), @readings.of(element))
    spec kept = result.readings.of(element)
    kept?.amount == now?.amount
      and kept?.is_excluded
        == if before?.amount == now?.amount { before?.is_excluded } else { now?.is_excluded }
  }

  readings = per_element(element => {
    (before, now) = (earlier?.readings.of(element), @readings.of(element))
    if before?.amount == now?.amount { before } else { now }
  })

  Observation { at: @at, readings }
}

// The observations are in order, and no two are at the same time.
pub type Logbook { pub readonly entries: List<Observation> }
  // allow(slow-guard): A shift has at most one observation for each minute of a day.
  claim every later in 0..@entries.size {
    every earlier in 0..later { @entries[earlier].at < @entries[later].at }
  }

pub Logbook is Json

pub fn Logbook.new() -> Logbook { Logbook { entries: [] } }

pub fn Logbook.find(self, at: Int) -> Observation? { @entries.first_where(it => it.at == at) }

// Adds an observation, in place of any that was made at the same time.
pub fn Logbook.put(edit self, observation: Observation) {
  claim @entries.has(observation)
  claim every other in old @entries { other.at == observation.at or @entries.has(other) }
  claim every entry in @entries { entry == observation or (old @entries).has(entry) }

  position = @entries.find_where(it => it.at >= observation.at) else @entries.size
  if position < @entries.size and @entries[position].at == observation.at {
    @entries[position] = observation
  } else {
    @entries.insert(position, observation)
  }
}

pub fn Logbook.remove(edit self, at: Int) {
  claim every entry: Observation {
    @entries.has(entry) == ((old @entries).has(entry) and entry.at != at)
  }

  position = @entries.find_where(it => it.at == at) else return
  _ = @entries.remove(position)
}

pub fn Logbook.set_excluded(edit self, at: Int, element: Element, is_excluded: Bool) {
  // Only that reading's mark changes. No amount does, and no observation comes or goes.
  claim @entries.size == (old @entries).size
  claim every i, before in old @entries {
    @entries[i].at == before.at and every other: Element {
      @entries[i].readings.of(other)
        == before.readings.of(other).map(it => if before.at == at and other == element {
          Reading { ..it, is_excluded }
        } else {
          it
        })
    }
  }

  var observation = @find(at) else return
  reading = observation.readings.of(element) else return
  observation.readings.of(element) = Reading { ..reading, is_excluded }
  @put(observation)
}

// The strongest wind, or the lowest visibility or cloud, that stood for any minute of a span.
pub fn Logbook.worst(self, element: Element, span: Span, hold: Int) -> Amount? {
  var amounts = List<Amount>()
  for at in span.from..span.to {
    if @amount_at(element, at, hold) is some(amount) { amounts.push(amount) }
  }

  if element == :wind { amounts.max() } else { amounts.min() }
}

// The amount that stands for a minute, or none if it has no valid observation. A reading stands
// until the next one of its element, but for no more than `hold` minutes. An excluded reading
// leaves a gap, since the one before it can't speak for weather that came later.
pub fn Logbook.amount_at(self, element: Element, at: Time, hold: Int) -> Amount? {
  claim every amount: Amount {
    (result == amount) == @entries.any(it => {
      it.readings.of(element) == Reading { amount, is_excluded: false }
        and it.at <= at < it.at + hold
        and not @entries.any(
          next => it.at < next.at <= at and next.readings.of(element) is not none
        )
    })
  }

  // A reading that's been excluded never stands, and nor does an earlier one in its place.
  claim every it in @entries {
    if it.at == at and it.readings.of(element) is some(reading) and reading.is_excluded {
      result is none
    }
  }

  latest = try @entries.last_where(it => it.at <= at and it.reads(element))
  reading = try latest.readings.of(element)
  if reading.is_excluded or at - latest.at >= hold { return none }
  reading.amount
}
