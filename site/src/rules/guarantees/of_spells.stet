// What every review guarantees of its temporary spells.
import ../review { review }
import ../shift { Shift }
import ../spells { check_all_spells, is_judged_in_force }
import ../standards { Standards }
import ../weather { Element }

pub proof fn spells_are_judged_in_their_own_minutes(
  shift: Shift,
  element: Element,
  standards: Standards,
) {
  spec found = review(shift, element, standards)
  spec threshold = standards.threshold(element)
  spec series = shift.series

  // Spells are checked against the review's own minutes, by the office's own share.
  claim found.spells
    == check_all_spells(series, shift.hours, threshold, found.minutes, standards.spell_share)

  // A spell is only judged while its own TAF is in force.
  claim every spell in found.spells {
    is_judged_in_force(spell, series, shift.hours, found.minutes, standards.spell_share)
  }
}
