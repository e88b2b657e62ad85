// The office's own thresholds and allowances, by which all of its shifts are judged.
import ./weather { Amount, Element, PerElement, Threshold }

pub type Percent = Int where 0 <= it <= 100, "must be from 0 to 100"

// No allowance needs to be longer than the longest shift.
pub type Minutes = Int where 0 <= it <= 1440, "must be from 0 to 1440"

pub data Standards {
  limits: PerElement<Amount> = PerElement { wind: 25, visibility: 1500, cloud: 500 },
  spell_share: Percent = 50,  // How much of a temporary spell its weather may take up.
  hold: Minutes = 60,         // How long a reading stands if no other follows it.
  lull: Minutes = 30,         // The longest break that doesn't end an episode.
  tolerance: Minutes = 30,    // The largest error that's on time, or is no lapse within a pair.

  // How far apart two episodes can be, and still pair by themselves. It's also how many wrong
  // minutes at each end of a pair can be put down to timing.
  reach: Minutes = 180,
}

pub fn Standards.threshold(self, element: Element) -> Threshold {
  claim result.element == element

  // Wind is bad from the office's limit, and visibility and cloud are bad below theirs.
  claim every amount: Amount {
    (result.state_of(amount) == :bad) == match element {
      :wind => amount >= @limits.wind
      :visibility => amount < @limits.visibility
      :cloud => amount < @limits.cloud
    }
  }

  Threshold { element, limit: @limits.of(element) }
}
