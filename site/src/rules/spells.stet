// Checks each temporary spell against the share of its period that its weather may take up.
import ./clock { Span }
import ./forecast { Change, Forecast }
import ./minutes { Minute, count_scored }
import ./standards { Percent }
import ./weather { State, Threshold }

pub data Spell {
  span: Span,
  brings: State,
  scored: Int,  // The minutes of its period that have a valid observation.
  used: Int,    // Those of them whose weather nothing but a temporary spell allows.
  is_flagged: Bool,
}

fn check(span: Span, brings: State, minutes: [Minute], share: Percent) -> Spell {
  claim result.span == span and result.brings == brings
  claim result.scored == minutes.count(it => span.has(it.at) and it.observed is not none)
  claim result.used == minutes.count(
    it => span.has(it.at) and it.outlook == :at_times(brings) and it.observed == brings
  )
  claim result.is_flagged == (result.used * 100 > result.scored * share)

  // The share that's shown is over the allowed one just if the spell is flagged.
  claim result.is_flagged == (result.percent() > share)

  // Nobody is flagged for a spell whose weather was never seen.
  claim if result.is_flagged { minutes.any(it => span.has(it.at) and it.observed == brings) }

  scored = count_scored(minutes, span)
  used = minutes.count(
    it => span.has(it.at) and it.outlook == :at_times(brings) and it.observed == brings
  )
  Spell { span, brings, scored, used, is_flagged: used * 100 > scored * share }
}

spec fn is_over_share(
  change: Change,
  threshold: Threshold,
  minutes: [Minute],
  share: Percent,
) -> Bool {
  change.kind == :temporary
    and change.amounts.of(threshold.element) is some(amount)
    and check(change.span, threshold.state_of(amount), minutes, share).is_flagged
}

// A spell that never crosses the threshold during the shift has nothing to answer for, and is left
// out.
pub fn check_spells(
  forecast: Forecast,
  threshold: Threshold,
  minutes: [Minute],
  share: Percent,
) -> List<Spell> {
  claim every change in forecast.changes {
    if change.kind == :temporary and change.amounts.of(threshold.element) is some(amount) {
      spec brings = threshold.state_of(amount)
      spec spell = check(change.span, brings, minutes, share)
      if spell.is_flagged { result.has(spell) }
    }
  }

  // Nothing is listed but a temporary change, as it was checked.
  claim every spell in result {
    spell == check(spell.span, spell.brings, minutes, share)
      and forecast.changes.any(it => it.kind == :temporary and it.span == spell.span)
  }

  // Each is flagged once.
  claim result.count(it => it.is_flagged)
    == forecast.changes.count(it => is_over_share(it, threshold, minutes, share))

  forecast.changes.filter_map(change => {
    if change.kind != :temporary { return none }
    brings = threshold.state_of(try change.amounts.of(threshold.element))
    if not minutes.any(it => change.span.has(it.at) and it.outlook == :at_times(brings)) {
      return none
    }

    check(change.span, brings, minutes, share)
  })
}

// The share that the spell's weather took up. It's rounded up, so that a flagged spell never shows
// a share that's allowed.
pub fn Spell.percent(self) -> Int {
  if @scored == 0 { 0 } else { (@used * 100).ceil_div(@scored) }
}
