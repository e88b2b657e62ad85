// Three shifts at an imaginary airfield, so that the first visit has something to review.
import time
import ./codes/metar { read_metars }
import ./codes/outline { Outline }
import ./codes/taf { read_period }
import ./codes/taf_paste { read_tafs }
import ./codes/words { words_of }
import ./rules/archive { Archive }
import ./rules/shift { Shift }
import ./rules/standards { Standards }

const fog: Str = embed "samples/fog.txt"
const front: Str = embed "samples/front.txt"
const stratus: Str = embed "samples/stratus.txt"

pub fn sample_archive() -> Archive {
  var foggy = sample(7, fog)
  foggy.logbook.set_excluded(10 * 60 + 50, :visibility, true)
  foggy.note = "This is a sample. The 68 kt gust at 04:20 looks like a faulty sensor. Click its dot to exclude it, or click an episode to change its pairing."

  var shifts = Map<Text, Shift>()
  shifts["sample-stratus"] = sample(4, stratus)
  shifts["sample-front"] = sample(5, front)
  shifts["sample-fog"] = foggy
  Archive { standards: Standards {}, shifts }
}

// A sample is a TAF, a blank line, and then the METARs. Its shift is the TAF's period.
fn sample(day: time.Day, text: Str) -> Shift {
  date = time.Date { year: 2027, month: 1, day }
  (coded_forecast, some(coded_reports)) = text.cut_text("\n\n") else panic("a sample has two parts")
  outline = Outline.of(words_of(coded_forecast)) catch _ { panic("a sample's TAF has a period") }
  hours = read_period(outline.period, date) catch _ { panic("a sample's period is on its day") }
  airfield = outline.airfield() else panic("a sample's TAF names its airfield")
  var shift = Shift { airfield, date, hours }
  paste = read_tafs(coded_forecast, shift) catch _ { panic("a sample's TAF is for its shift") }
  for bulletin in paste.bulletins { shift.series.put(bulletin) }
  for observation in read_metars(coded_reports, shift).observations {
    shift.logbook.put(observation)
  }

  shift
}
