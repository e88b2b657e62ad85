// Generated weather, with the groups that a TAF or a METAR writes for it and the amounts they mean.
import time
import ../rules/weather { Amount, PerElement, no_ceiling }

// Réunion's code begins as a sudden change does, and some small airfields' have digits.
pub table Airfield | code: Str {
  midlands         | "EGNX"
  reunion          | "FMEE"
  mount_washington | "K8B0"
}

// The days around these cross the end of a year, and of a February with and without a leap day.
pub table Day    | year: Int | month: time.Month | day: time.Day {
  ordinary       | 2027      | 1                 | 7
  new_years_eve  | 2026      | 12                | 31
  leap_day       | 2028      | 2                 | 29
  first_of_march | 2027      | 3                 | 1
}

pub fn Day.date(self) -> time.Date { time.Date { year: @year, month: @month, day: @day } }

// The day, hour and minute that come this many minutes after its midnight.
pub fn Day.stamp(self, minutes: Int) -> Text {
  date = @date().plus_days(minutes.floor_div(1440)) else panic("it's only days away")
  clock = minutes.floor_mod(1440)
  "{date.day.zero_pad(2)}{(clock / 60).zero_pad(2)}{(clock % 60).zero_pad(2)}"
}

table Unit   | code: Str | meters_an_hour: F64 {
  knots      | "KT"      | 1852.0
  meters     | "MPS"     | 3600.0
  kilometers | "KMH"     | 1000.0
}

type Tens = Int where 0 <= it <= 36
type Speed = Int where 0 <= it <= 120
type Direction = steady(Tens) | swinging(Tens) | variable | unmeasured

pub data Wind { direction: Direction, mean: Speed, gusts_by: Speed?, unit: Unit }

fn Wind.written(self) -> Text {
  gust = @gusts_by.map(more => "G{(@mean + more).zero_pad(2)}") else ""
  speed = "{@mean.zero_pad(2)}{gust}{@unit.code}"
  match @direction {
    :steady(tens) => "{tens.zero_pad(2)}0{speed}"
    :swinging(tens) => "{tens.zero_pad(2)}0{speed} 240V300"
    :variable => "VRB{speed}"
    :unmeasured => "///{speed}"
  }
}

fn Wind.amount(self) -> Amount {
  knots = F64(@mean + (@gusts_by else 0)) * @unit.meters_an_hour / 1852.0
  knots.round().to_int() else panic("it's a small number")
}

table Miles         | code: Str | meters: Amount {
  zero              | "0SM"     | 0
  sixteenth         | "1/16SM"  | 100
  under_quarter     | "M1/4SM"  | 402
  five_eighths      | "5/8SM"   | 1005
  one               | "1SM"     | 1609
  one_and_a_quarter | "1 1/4SM" | 2011
  two_and_a_half    | "2 1/2SM" | 4023
  six               | "6SM"     | 9656
  over_six          | "P6SM"    | 10_000
  fifteen           | "15SM"    | 10_000
}

type Meters = Int where 0 <= it <= 9999

// The second distance of `uneven` is the lowest in any direction.
pub type Visibility = even(Meters) | undirected(Meters) | uneven(Meters, Meters) | miles(Miles)

fn Visibility.written(self) -> Text {
  match self {
    :even(meters) => meters.zero_pad(4)
    :undirected(meters) => "{meters.zero_pad(4)}NDV"
    :uneven(meters, lowest) =>
      "{meters.zero_pad(4)} {lowest.zero_pad(4)}{["", "N", "SW"][lowest % 3]}"
    :miles(miles) => miles.code
  }
}

fn Visibility.amount(self) -> Amount {
  match self {
    :even(meters) | :undirected(meters) | :uneven(meters, _) => if meters == 9999 {
      10_000
    } else {
      meters
    }
    :miles(miles) => miles.meters
  }
}

type Cover = few | sct | bkn | ovc
type Hundreds = Int where 0 <= it <= 999

table Form | code: Str {
  plain    | ""
  thundery | "CB"
  towering | "TCU"
  unknown  | "///"
}

data Layer { cover: Cover, height: Hundreds, form: Form }
type Layers = List<Layer> where 1 <= it.size <= 4
type Cloudless = nsc | ncd | skc | clr

pub type Cloud = layers(Layers) | hidden(Hundreds?) | cloudless(Cloudless)

fn Cloud.written(self) -> Text {
  match self {
    :layers(layers) => layers
      .map(it => "{it.cover.name.upper_ascii()}{it.height.zero_pad(3)}{it.form.code}")
      .join(" ")
    :hidden(height) => "VV{height.map(it => it.zero_pad(3)) else "///"}"
    :cloudless(word) => word.name.upper_ascii()
  }
}

fn Cloud.amount(self) -> Amount {
  match self {
    :layers(layers) =>
      layers.filter(it => it.cover is :bkn | :ovc).map(it => it.height * 100).min() else no_ceiling
    :hidden(height) => (height else 0) * 100
    :cloudless(_) => no_ceiling
  }
}

pub table Phenomenon | code: Str {
  dry                | ""
  fog                | "FZFG"
  storm              | "+TSRAGR VCSH"
  drizzle            | "-DZ BR"
  over               | "NSW"
}

// CAVOK is written in place of the visibility, the phenomenon and the cloud.
pub data Weather {
  wind: Wind?,
  visibility: Visibility?,
  phenomenon: Phenomenon,
  cloud: Cloud?,
  is_cavok: Bool,
}

pub fn Weather.written(self) -> Text {
  wind = @wind?.written() else ""
  if @is_cavok { return "{wind} CAVOK" }
  "{wind} {@visibility?.written() else ""} {@phenomenon.code} {@cloud?.written() else ""}"
}

pub fn Weather.amounts(self) -> PerElement<Amount?> {
  wind = @wind?.amount()
  if @is_cavok {
    return PerElement { wind, visibility: 10_000, cloud: no_ceiling }
  }

  PerElement { wind, visibility: @visibility?.amount(), cloud: @cloud?.amount() }
}

pub fn Weather.is_blank(self) -> Bool {
  @wind is none and @visibility is none and @cloud is none and not @is_cavok
}

// Words that bring in weather which isn't that of the report or the change before them.
pub table Intruder | code: Str {
  misspelled       | "TEMP0"
  unknown          | "INTER 0706/0709"
  spelled_out      | "BECOMING 0706-0709"
  run_together     | "TEMPO0706/0709"
  other_report     | "EGLL 070650Z"
  headed_report    | "METAR K8B0 070650Z"
  other_forecast   | "TAF EGLL 070500Z 0706/0806"
  next_forecast    | "= EGLL 0706/0806"
}

// What may come before a time or a year that's pasted beside a message.
table Lead   | text: Str {
  corrected  | "COR"
  lettered   | "CCA"
  amended    | "AMD"
  extremes   | "TX05/0814Z TN01/0906Z"
  day_first  | "8 Jan"
  german     | "8 Okt"
  date_first | "Fri Jan 8 11:00"
  numbered   | "08 01"
  logged     | "202701081100"
  issued     | "Issued at"
}

type Digits = Int where 0 <= it < 9999

pub data Aside { lead: Lead, digits: Digits, is_on_own_line: Bool }

pub fn Aside.number(self) -> Text { @digits.zero_pad(4) }

pub fn Aside.written(self) -> Text {
  "{if @is_on_own_line { "\n" } else { " " }}{@lead.text} {@number()}"
}

const alphabet = "ABCDEFGHIJKLMNOPQRSTUVWXYZ"

type Letter = Int where 0 <= it < 26
type Region = c | f | k | l | s | v
type Pair = vc | re | sh | ts | fz | dz | ra | sn | br | fg | va | sa | po | sq | ss

// Any airfield's code. Real ones spell weather, begin as a change does, or have digits.
pub type Code = lettered(Region, [Letter; 3]) | spelled(Pair, Pair) | known(Airfield)

pub fn Code.text(self) -> Text {
  match self {
    :lettered(region, letters) =>
      region.name.upper_ascii() + letters.map(i => copy alphabet[i..i + 1]).join("")
    :spelled(first, second) => "{first.name}{second.name}".upper_ascii()
    :known(airfield) => airfield.code
  }
}

// What may touch a code that's just before its message's time.
pub table Wrapping | before: Str           | after: Str {
  bare             | ""                    | " "
  labeled          | ""                    | ": "
  tight            | ""                    | ":"
  comma            | ""                    | ","
  quoted           | "\""                  | " "
  curly            | "“"                   | "” "
  bracketed        | "["                   | "] "
  listed           | "-"                   | " - "
  slashed          | "/"                   | "/"
  exported         | "7,2027-01-07 09:20," | " "
  amended          | "("                   | ") COR "
}

pub fn Wrapping.around(self, code: Str) -> Text { "{@before}{code}{@after}" }
