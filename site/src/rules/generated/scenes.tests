// Generated shifts of fog, and their reviews. A scene is what's drawn, in plain values.
import time
import ../clock { Span, Time }
import ../forecast { Forecast, Kind }
import ../helpers { change, forecast_of, logbook_of, series_of, span }
import ../pairing { Decision, Link }
import ../review { Review, review }
import ../series { Bulletin }
import ../shift { Shift }
import ../standards { Percent, Standards }
import ../weather { Amount }

// A short shift makes the changes and the readings meet often.
pub const length = 30

pub type Tick = Int where -3 <= it <= length + 3
pub type Short = Int where 0 <= it <= 8

// A TAF's period may begin and end inside the shift or outside it, and may miss it altogether.
pub data Validity { at: Tick, lasts: Tick } where lasts > 0

pub data Step { kind: Kind, at: Tick, lasts: Short, is_foggy: Bool }
pub data Sighting { at: Tick, is_foggy: Bool, is_excluded: Bool }
pub data Ruling { predicted: Tick, observed: Tick, is_paired: Bool }

// A TAF or a cancellation, as it's pasted after the scene's first forecast.
pub data Reissue { issued: Tick, validity: Validity, opens_foggy: Bool?, steps: List<Step> }

// Either of those. `opens_foggy` is none for a cancellation.
pub data Draft { issued: Int?, validity: Validity?, opens_foggy: Bool?, steps: List<Step> }

pub data Scene {
  opens_foggy: Bool,
  validity: Validity?,
  steps: List<Step>,
  reissues: List<Reissue>,
  sightings: List<Sighting>,
  rulings: List<Ruling>,
  hold: Short,
  lull: Short,
  reach: Short,
  tolerance: Short,
  share: Percent,
}

fn visibility(is_foggy: Bool) -> Amount {
  if is_foggy { 1499 } else { 1500 }
}

pub fn Step.end(self) -> Int {
  if @kind == :sudden { @at } else { @at + @lasts + 1 }
}

pub fn Scene.pasted(self) -> List<Draft> {
  [Draft { issued: none, validity: @validity, opens_foggy: @opens_foggy, steps: @steps }].list()
    + @reissues.map(it => Draft {
      issued: it.issued,
      validity: it.validity,
      opens_foggy: it.opens_foggy,
      steps: it.steps,
    })
}

fn Draft.bulletin(self) -> Bulletin {
  issued = @issued.map(it => Time.of(it) else panic("it's a tick"))
  period = @validity.map(it => span(it.at, it.at + it.lasts))
  is_foggy = @opens_foggy
    else return Bulletin { issued, content: :cancellation(period else panic("it has a period")) }
  changes = @steps.map(it => change(it.kind, it.at, it.end(), visibility(it.is_foggy)))
  forecast = Forecast { ..forecast_of(visibility(is_foggy), changes), period: period.map(it => it) }
  Bulletin { issued, content: :forecast(forecast) }
}

pub fn Scene.reviewed(self, hours: Span = span(0, length)) -> Review {
  series = series_of(@pasted().map(it => it.bulletin()))
  var logbook = logbook_of(@sightings.map(it => (it.at, visibility(it.is_foggy))))
  for sighting in @sightings {
    logbook.set_excluded(sighting.at, :visibility, sighting.is_excluded)
  }

  decisions = @rulings.map(it => {
    link = Link {
      predicted: span(it.predicted, it.predicted + 3),
      observed: span(it.observed, it.observed + 3),
    }

    Decision { element: :visibility, link, is_paired: it.is_paired }
  })

  date = time.Date { year: 2027, month: 1, day: 7 }
  shift = Shift { airfield: "XMPL", date, hours, series, logbook, decisions }
  office = Standards {
    hold: @hold,
    lull: @lull,
    reach: @reach,
    tolerance: @tolerance,
    spell_share: @share,
  }

  review(shift, :visibility, office)
}

// A scene with a forecast for every three minutes and a sighting for every two. Few generated
// scenes have a long pair by themselves, and most of these do.
pub data Busy { scene: Scene, periods: [Period; 10], skies: [Sky; 15], amendments: [Amendment; 3] }
pub type Period = clear | foggy | patchy
pub type Sky = clear | foggy | faulty

// It's issued in its own third of the shift, and turns the other way some time later.
pub data Amendment { wait: Short, opens_foggy: Bool, turns_after: Short }

pub fn Busy.filled(self) -> Scene {
  var steps = List<Step>(), sightings = List<Sighting>()
  for i, period in @periods {
    steps.push(Step { kind: :sudden, at: 3 * i, lasts: 0, is_foggy: period == :foggy })
    if period == :patchy {
      steps.push(Step { kind: :temporary, at: 3 * i, lasts: 2, is_foggy: true })
    }
  }

  for i, sky in @skies {
    sightings.push(Sighting { at: 2 * i, is_foggy: sky == :foggy, is_excluded: sky == :faulty })
  }

  Scene { ..@scene, steps, reissues: [], sightings, hold: 2, tolerance: @scene.tolerance / 2 }
}

fn Busy.amended(self) -> Scene {
  reissues = List.filled_by(3, i => {
    (it, issued) = (@amendments[i], 2 + 9 * i + @amendments[i].wait)
    at = min(length, issued + 2 * it.turns_after)
    turn = Step { kind: :sudden, at, lasts: 0, is_foggy: not it.opens_foggy }
    Reissue {
      issued,
      validity: Validity { at: 0, lasts: length + 3 },
      opens_foggy: it.opens_foggy,
      steps: [turn],
    }
  })

  Scene { ..@filled(), reissues }
}

// The middle amendment is a cancellation, so fog often comes while no TAF is in force.
fn Busy.interrupted(self) -> Scene {
  var scene = @amended()
  scene.reissues[1].opens_foggy = none
  scene.reissues[1].steps = []
  scene
}

pub fn Busy.scenes(self) -> List<Scene> {
  [@scene, @filled(), @amended(), @interrupted(), Scene { ..@filled(), reissues: @scene.reissues }]
}
