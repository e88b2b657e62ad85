// Gives each minute its one class.
import ./clock { Time }
import ./episodes { Side }
import ./minutes { Minute }

pub table Class | label: Str       | meaning: Str {
  good          | "Right, good"    | "Good weather was forecast and observed."
  bad           | "Right, bad"     | "Bad weather was forecast and observed."
  either        | "Either allowed" | "A gradual change or a temporary spell allowed both good and bad."
  mistimed      | "Early or late"  | "The forecast had the right weather at the wrong time."
  missed        | "Missed"         | "Bad weather was observed and not forecast."
  false_alarm   | "False alarm"    | "Bad weather was forecast and not observed."
  unscored      | "Not scored"     | "There was no valid observation, or no TAF was in force."
}

pub fn Class.is_right(self) -> Bool { self is :good | :bad | :either }

pub fn Class.is_wrong(self) -> Bool { self is :missed | :false_alarm }

// The class of a wrong minute in an episode on this side, unless it's put down to timing.
pub fn wrong_class(side: Side) -> Class {
  if side == :observed { :missed } else { :false_alarm }
}

pub fn classify(minute: Minute, mistimed: Set<Time>) -> Class {
  claim (result == :unscored) == (minute.observed is none)
  claim result.is_right() == (minute.observed is some(state) and minute.outlook.accepts(state))
  claim (result == :good) == (minute.observed == :good and minute.outlook == :steady(:good))
  claim (result == :bad) == (minute.observed == :bad and minute.outlook == :steady(:bad))
  claim (result == :either) == (minute.observed is not none and minute.outlook is not :steady(_))
  claim if result == :missed { minute.observed == :bad }
  claim if result == :false_alarm { minute.observed == :good }
  claim (result == :mistimed)
    == ((minute.is_missed() or minute.is_false_alarm()) and mistimed.has(minute.at))

  observed = minute.observed else return :unscored
  :steady(expected) = minute.outlook else return :either
  if observed == expected {
    return if observed == :good { :good } else { :bad }
  }

  if mistimed.has(minute.at) { return :mistimed }
  if observed == :bad { :missed } else { :false_alarm }
}

pub fn tally(classes: [Class], class: Class) -> Int { classes.count(it => it == class) }

// The tallies add up to the number of minutes, so each minute is counted once.
pub proof fn tallies_add_up(classes: [Class]) {
  claim tally(classes, :good)
      + tally(classes, :bad)
      + tally(classes, :either)
      + tally(classes, :mistimed)
      + tally(classes, :missed)
      + tally(classes, :false_alarm)
      + tally(classes, :unscored)
    == classes.size

  if classes.size > 0 { tallies_add_up(classes[..classes.size - 1]) }
}
