// The three weather elements, and the thresholds that make an amount of one good or bad.

pub table Element | label: Str   | unit: Str | most: Int {
  wind            | "Wind"       | "kt"      | 250
  visibility      | "Visibility" | "m"       | 99_999
  cloud           | "Cloud base" | "ft"      | 99_999
}

// The strongest wind in knots, the visibility in meters, or the cloud base in feet.
pub type Amount = Int where 0 <= it <= no_ceiling

// The cloud base of a sky that has no ceiling. It's higher than any height that can be entered.
pub const no_ceiling = 100_000

pub data PerElement<T> { wind: T, visibility: T, cloud: T }

pub fn PerElement.of(self, element: Element) -> edit T {
  match element {
    :wind => @wind
    :visibility => @visibility
    :cloud => @cloud
  }
}

// Claims look up amounts with `of`, as the code does, so they'd never notice if it mixed them up.
pub proof fn each_element_has_its_own(amounts: PerElement<Amount>) {
  claim amounts.of(:wind) == amounts.wind
  claim amounts.of(:visibility) == amounts.visibility
  claim amounts.of(:cloud) == amounts.cloud
}

pub fn per_element<T>(make: fn(Element) -> T) -> PerElement<T> {
  PerElement { wind: make(:wind), visibility: make(:visibility), cloud: make(:cloud) }
}

pub type State = good | bad

pub data Threshold { element: Element, limit: Amount }

// Wind is bad at its limit or above. Visibility and cloud are bad below theirs.
pub fn Threshold.state_of(self, amount: Amount) -> State {
  is_bad = if @element == :wind { amount >= @limit } else { amount < @limit }
  if is_bad { :bad } else { :good }
}

// Worse weather is never judged better, and neither a calm nor a clear sky can be bad weather.
pub proof fn worse_is_never_better(threshold: Threshold, mild: Amount, severe: Amount) {
  require if threshold.element == :wind { severe >= mild } else { severe <= mild }
  claim if threshold.state_of(mild) == :bad { threshold.state_of(severe) == :bad }
  claim if threshold.element == :wind and threshold.limit > 0 { threshold.state_of(0) == :good }
  claim if threshold.element == :cloud { threshold.state_of(no_ceiling) == :good }
}

test "wind is bad at its limit, and visibility and cloud only below theirs" {
  wind = Threshold { element: :wind, limit: 25 }
  expect wind.state_of(25) == :bad and wind.state_of(24) == :good
  for element in [Element.visibility, :cloud] {
    threshold = Threshold { element, limit: 500 }
    expect threshold.state_of(499) == :bad and threshold.state_of(500) == :good
  }
}
