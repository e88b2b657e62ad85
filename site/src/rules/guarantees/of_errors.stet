// What every review guarantees of its misses and false alarms, whether they're lone or in a pair.
import ../blame { blame, is_blamed_once, lone_error_lasts, long_run_is_blamed }
import ../classes { wrong_class }
import ../episodes { Side, is_wrong }
import ../findings { wrong_verdict }
import ../review { review }
import ../shift { Shift }
import ../standards { Standards }
import ../weather { Element }

pub proof fn a_long_error_shows_once(shift: Shift, element: Element, standards: Standards) {
  spec found = review(shift, element, standards)

  // Paired or not, a run of missed minutes that's longer than the tolerance shows as a miss, and
  // one of false alarm minutes as a false alarm. No minute is in two misses, or in two false
  // alarms.
  claim every side: Side {
    every from in 0..found.classes.size - standards.tolerance {
      if every i in from..=from + standards.tolerance { found.classes[i] == wrong_class(side) } {
        any i in from..=from + standards.tolerance { blame(found, side, found.minutes[i].at) > 0 }
      }
    }
  } by {
    long_run_is_blamed(found, side, standards, from)
  }

  claim every side: Side, at: Int { blame(found, side, at) <= 1 } by {
    is_blamed_once(found, side, standards, at)
  }
}

pub proof fn an_error_lasts_for_its_wrong_minutes(
  shift: Shift,
  element: Element,
  standards: Standards,
) {
  spec found = review(shift, element, standards)

  // A lone miss lasts for the minutes of its episode in which bad weather was observed and not
  // forecast, and a lone false alarm for the opposite. So neither counts an unscored minute.
  claim every side: Side {
    every finding in found.findings {
      if finding.verdict == wrong_verdict(side) {
        found.wrong_minutes(finding)
          == found.minutes.count(it => finding.group.has(side, it.at) and is_wrong(it, side))
      }
    }
  } by {
    lone_error_lasts(found, side, standards, finding)
  }
}
