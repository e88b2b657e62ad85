// Checks each temporary spell against the share of its period that its weather may take up.
import ./clock { Span, Time }
import ./forecast { Change, Forecast }
import ./minutes { Minute, count_scored }
import ./series { Bulletin, Series }
import ./standards { Percent }
import ./weather { State, Threshold }

pub table Standing | label: Str {
  allowed          | "allowed"
  in_doubt         | "in doubt"
  flagged          | "flagged"
}

pub data Spell {
  span: Span,
  brings: State,
  scored: Int,  // The minutes of its period that are scored.
  used: Int,    // Those of them whose weather nothing but a temporary spell allows.
  // The minutes of its period that are outside the shift, or its TAF's time in force.
  outside: Int,
  standing: Standing,
  issued: Time? = none,  // The issue time of its TAF.
}

// `reviewed` is the part of the shift in which the spell's TAF is in force.
fn check(span: Span, brings: State, reviewed: Span?, minutes: [Minute], share: Percent) -> Spell {
  claim result.span == span and result.brings == brings
  claim result.scored == minutes.count(it => span.has(it.at) and it.observed is not none)
  claim result.used == minutes.count(
    it => span.has(it.at) and it.outlook == :at_times(brings) and it.observed == brings
  )
  claim result.outside
    == range_list(span.from, span.to).count(at => not (reviewed?.has(at) else false))
  claim (result.standing == :flagged)
    == (result.used * 100 > (result.scored + result.outside) * share)

  // It's flagged or in doubt just if it's over its share of the observed minutes, and so just if
  // the share that's shown is over the allowed one.
  claim (result.standing != :allowed) == (result.used * 100 > result.scored * share)
  claim (result.standing != :allowed) == (result.percent() > share)

  // Nobody is flagged or doubted for a spell whose weather was never seen.
  claim if result.standing != :allowed {
    minutes.any(it => span.has(it.at) and it.observed == brings)
  }

  scored = count_scored(minutes, span)
  used = minutes.count(
    it => span.has(it.at) and it.outlook == :at_times(brings) and it.observed == brings
  )
  proof count_outside(span.from, span.to, reviewed)
  outside = span.length() - (reviewed?.within(span)?.length() else 0)
  standing: Standing = if used * 100 > (scored + outside) * share {
    :flagged
  } else if used * 100 > scored * share {
    :in_doubt
  } else {
    :allowed
  }

  Spell { span, brings, scored, used, outside, standing }
}

proof fn count_outside(from: Int, to: Int, reviewed: Span?) {
  require from <= to

  spec inside = if reviewed is some(it) { max(0, min(to, it.to) - max(from, it.from)) } else { 0 }
  claim range_list(from, to).count(at => not (reviewed?.has(at) else false)) == to - from - inside

  decreases to - from

  if from < to { count_outside(from, to - 1, reviewed) }
}

spec fn has_standing(
  change: Change,
  standing: Standing,
  threshold: Threshold,
  reviewed: Span?,
  minutes: [Minute],
  share: Percent,
) -> Bool {
  change.kind == :temporary
    and change.amounts.of(threshold.element) is some(amount)
    and check(change.span, threshold.state_of(amount), reviewed, minutes, share).standing
      == standing
}

// A spell that never crosses the threshold in the hours that are reviewed has nothing to answer
// for, and is left out.
pub fn check_spells(
  hours: Span,
  forecast: Forecast,
  threshold: Threshold,
  minutes: [Minute],
  share: Percent,
) -> List<Spell> {
  spec covered = forecast.part_of(hours)
  claim every change in forecast.changes {
    if change.kind == :temporary and change.amounts.of(threshold.element) is some(amount) {
      spec brings = threshold.state_of(amount)
      spec spell = check(change.span, brings, covered, minutes, share)
      if spell.standing != :allowed { result.has(spell) }
    }
  }

  // Nothing is listed but a temporary change, as it was checked.
  claim every spell in result {
    spell == check(spell.span, spell.brings, covered, minutes, share)
      and forecast.changes.any(it => it.kind == :temporary and it.span == spell.span)
  }

  // Each that's flagged or in doubt is listed once.
  claim every standing: Standing {
    if standing != :allowed {
      result.count(it => it.standing == standing) == forecast.changes.count(
        it => has_standing(it, standing, threshold, covered, minutes, share)
      )
    }
  }

  reviewed = forecast.part_of(hours)
  forecast.changes.filter_map(change => {
    if change.kind != :temporary { return none }
    brings = threshold.state_of(try change.amounts.of(threshold.element))
    if not minutes.any(it => change.span.has(it.at) and it.outlook == :at_times(brings)) {
      return none
    }

    check(change.span, brings, reviewed, minutes, share)
  })
}

// The spells of all a shift's TAFs, in order of issue.
pub fn check_all_spells(
  series: Series,
  hours: Span,
  threshold: Threshold,
  minutes: [Minute],
  share: Percent,
) -> List<Spell> {
  claim result
    == series.bulletins.flat_map(it => spells_of(it, series, hours, threshold, minutes, share))
  claim every spell in result { is_judged_in_force(spell, series, hours, minutes, share) }

  var spells = List<Spell>()
  for bulletin in series.bulletins {
    spells.append(spells_of(bulletin, series, hours, threshold, minutes, share))
  }

  spells
}

// A TAF's spells are only judged on the minutes in which it's in force.
fn spells_of(
  bulletin: Bulletin,
  series: Series,
  hours: Span,
  threshold: Threshold,
  minutes: [Minute],
  share: Percent,
) -> List<Spell> {
  claim result == match (bulletin.forecast(), series.time_in_force(bulletin, hours)) {
    (some(given), some(during)) => check_spells(
      during,
      given,
      threshold,
      minutes.filter(it => during.has(it.at)),
      share,
    ).map(it => Spell { ..it, issued: bulletin.issued })
    else => []
  }

  claim if series.bulletins.has(bulletin) {
    every spell in result { is_judged_in_force(spell, series, hours, minutes, share) }
  }

  forecast = bulletin.forecast() else return []
  in_force = series.time_in_force(bulletin, hours) else return []
  spells = check_spells(
    in_force,
    forecast,
    threshold,
    minutes.filter(it => in_force.has(it.at)),
    share,
  ).map(it => Spell { ..it, issued: bulletin.issued })
  prove forecast.part_of(in_force) == in_force
  prove every spell in spells {
    if series.bulletins.has(bulletin) { is_judged_in_force(spell, series, hours, minutes, share) }
  } by {
    if series.bulletins.has(bulletin) {
      is_checked_in_force(spell, bulletin, series, hours, in_force, minutes, share)
    }
  }

  spells
}

proof fn is_checked_in_force(
  spell: Spell,
  bulletin: Bulletin,
  series: Series,
  hours: Span,
  in_force: Span,
  minutes: [Minute],
  share: Percent,
) {
  require series.bulletins.has(bulletin) and series.time_in_force(bulletin, hours) == in_force
  require spell == Spell {
    ..check(spell.span, spell.brings, in_force, minutes.filter(it => in_force.has(it.at)), share),
    issued: bulletin.issued,
  }

  claim is_judged_in_force(spell, series, hours, minutes, share)

  prove every at: Int { is_own(spell.issued, series, hours, at) == in_force.has(at) }
  prove spell.scored == minutes.count(
    it => spell.span.has(it.at) and is_own(spell.issued, series, hours, it.at) and it.is_scored()
  )
}

// A spell's observed minutes are those in the shift while its own TAF is in force, and any that
// aren't in that time are outside. It's flagged just if it's over its share of both together, and
// in doubt just if it's only over without the latter.
pub spec fn is_judged_in_force(
  spell: Spell,
  series: Series,
  hours: Span,
  minutes: [Minute],
  share: Percent,
) -> Bool {
  outside = range_list(spell.span.from, spell.span.to)
    .count(at => not is_own(spell.issued, series, hours, at))
  scored = minutes.count(
    it => spell.span.has(it.at) and is_own(spell.issued, series, hours, it.at) and it.is_scored()
  )
  taken = spell.used * 100
  spell.outside == outside
    and spell.scored == scored
    and (spell.standing == :flagged) == (taken > (scored + outside) * share)
    and (spell.standing == :in_doubt) == (scored * share < taken <= (scored + outside) * share)
}

spec fn is_own(issued: Time?, series: Series, hours: Span, at: Int) -> Bool {
  hours.has(at)
    and series.in_force(at) is not none
    and series.latest(at) is some(bulletin)
    and bulletin.issued == issued
}

// The share of its observed minutes that the spell's weather took up. It's rounded up, so that a
// spell that's flagged or in doubt never shows a share that's allowed.
pub fn Spell.percent(self) -> Int {
  if @scored == 0 { 0 } else { (@used * 100).ceil_div(@scored) }
}
