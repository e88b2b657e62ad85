// The office's standards as the fields of a form.
import ./codes/groups { clear_visibility }
import ./entry { Problem, read_number }
import ./rules/standards { Standards }
import ./rules/weather { Amount, PerElement }

pub table Setting | label: Str                          | unit: Str | least: Int | most: Int {
  wind            | "Wind from"                         | "kt"      | 1          | 250
  visibility      | "Visibility below"                  | "m"       | 1          | clear_visibility
  cloud           | "Cloud base below"                  | "ft"      | 1          | 20_000
  spell_share     | "A temporary spell may take up"     | "%"       | 0          | 100
  hold            | "A reading stands for up to"        | "min"     | 1          | 1440
  lull            | "An episode may break for up to"    | "min"     | 0          | 1440
  tolerance       | "A forecast is on time within"      | "min"     | 0          | 1440
  reach           | "Episodes pair when apart by up to" | "min"     | 0          | 1440
}

// What a setting decides besides what its label says.
pub table second_job(setting: Setting) -> Str? {
  :tolerance => "It's also how many wrong minutes a stretch in a pair may have without being a finding."
  :reach     => "It's also the most minutes that count as early or late at each end of a pair."
  else       => none
}

fn Setting.value_in(self, given: Standards) -> Int {
  match self {
    :wind => given.limits.wind
    :visibility => given.limits.visibility
    :cloud => given.limits.cloud
    :spell_share => given.spell_share
    :hold => given.hold
    :lull => given.lull
    :tolerance => given.tolerance
    :reach => given.reach
  }
}

pub fn Setting.allows(self, given: Standards) -> Bool { @least <= @value_in(given) <= @most }

// A text for each setting, in the order of `Setting.all`.
pub fn typed_settings(given: Standards) -> List<Text> {
  Setting.all.map(setting => "{setting.value_in(given)}")
}

fn Setting.read(self, typed: [Text]) -> Int {
  if read_number(typed[Int(self)]) is some(number) and @least <= number <= @most { return number }

  fail Problem {
    message: "“{@label}” has to be a whole number from {@least} to {@most.with_commas()}.",
  }
}

pub fn read_settings(typed: [Text]) -> Standards {
  Standards {
    limits: PerElement {
      wind: Setting.wind.read(typed),
      visibility: Setting.visibility.read(typed),
      cloud: Setting.cloud.read(typed),
    },
    spell_share: Setting.spell_share.read(typed),
    hold: Setting.hold.read(typed),
    lull: Setting.lull.read(typed),
    tolerance: Setting.tolerance.read(typed),
    reach: Setting.reach.read(typed),
  }
}

test "each field is read into its own standard, and shown from it" {
  typed: List<Text> = ["1", "2", "3", "4", "5", "6", "7", "8"]
  limits = PerElement<Amount> { wind: 1, visibility: 2, cloud: 3 }
  expected = Standards { limits, spell_share: 4, hold: 5, lull: 6, tolerance: 7, reach: 8 }
  expect read_settings(typed) == expected and typed_settings(expected) == typed
}
