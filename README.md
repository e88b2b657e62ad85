# Hindsight

Hindsight checks an airfield's forecast against what was observed, and separates forecasts that
were wrong from those that were right but early or late. It's a web page with no server, and keeps
its shifts in the browser. It's written in Stet, whose pages are experimental, and it has only been
tried in Chromium.

    stet run --watch    # serves it at http://127.0.0.1:8080
    stet prove          # proves the claims
    stet test           # runs the tests, for which it needs Chromium
    stet release        # writes the site to site/dist

## Using it

The first visit opens on a sample, at an imaginary airfield. For a shift of your own:

1. Press **New shift**, and give the airfield and the hours. All times are UTC.
2. Paste the TAFs and the METARs, or type in the forecast and the observations.
3. Click a faulty reading to exclude it. Where dots are close, a click, a tap and the tooltip take
   the one whose middle is nearest. Click an episode to pair it with another, or to unpair it.
4. Read the findings, add a note, and copy or print the review from **Share review**.

**Thresholds** says what the office counts as bad weather. **All shifts** adds up the reviews, and
has the backups. The last 100 changes can be undone, until the page is reloaded or another tab saves.

## How it scores

The brief leaves these open, so they're the page's own choices. The numbers in brackets are
defaults that the office can change. A change applies to every shift, past ones included.

- **Weather is good or bad,** and only that is scored. Wind is bad from its threshold (25 kt),
  counting gusts but not direction. Visibility (1,500 m) and cloud base (500 ft) are bad below
  theirs. The cloud base is that of the lowest broken or overcast layer. If a layer that may be
  that one can't be read, such as BKN/// or //////, no cloud base is taken.
- **A reading stands** until the next one of its element, up to a limit (60 min). An excluded
  reading leaves a gap, which the reading before it doesn't fill.
- **A shift holds all of its TAFs,** and lasts up to 24 hours. They needn't cover all of it. Each
  keeps its issue time and its period when it's edited. A typed forecast, one that was saved before
  issue times were kept, or a TAF without one counts as issued before all others. A shift has one
  such at most, so another replaces it. A forecast that has no period covers any hours.
- **A TAF takes over** at its issue time or the start of its period, whichever is later. Each minute
  is judged by the latest issued of those that have taken over, and nothing carries over from an
  earlier one. Episodes and pairs run on across a handover.
- **None is in force** if that TAF's period has ended or it's a cancellation (CNL), and an earlier
  one never comes back. Such minutes are not scored. An episode may bridge them like any brief
  break, but never begins or ends in one.
- **A temporary spell** accepts its own weather or the prevailing weather. One whose bad weather
  never came is a false alarm, if it's an episode by itself, has no partner and isn't still open.
- **A spell is flagged** if its weather took more than its share (50%) of its *observed* minutes and
  its *outside* minutes together, for each element. The outside minutes are those outside the shift,
  or in which its own TAF wasn't in force. One that's only over without them is a "Spell in doubt",
  which is listed, and which no scorecard counts. Either way its minutes still count as right, and
  the share that's shown is of the observed minutes.
- **A spell that two TAFs repeat is judged once in each,** and each shift is judged by itself. So a
  spell that's split between two TAFs or two shifts may be in doubt in both, though its weather
  lasted throughout.
- **An episode** is a run of bad minutes, which may break briefly (30 min). A predicted one is
  wherever the forecast would accept bad weather.
- **Episodes pair** if they overlap, so one spell can pair with several showers. A miss and a false
  alarm that are left over pair if they're near (180 min), the nearest first, and of equals the
  earliest. The forecaster's decisions overrule that, and follow the episodes if their edges move.
- **A forecast is "Still open"** if it has no partner and would be a false alarm, but its episode
  lasts to the end of the shift and it runs on. It runs on if the TAF in force in the shift's last
  minute, read as if never replaced, allows bad weather of that element in the next minute, by any
  kind of change and within its period. Nothing is looked up in the next shift. No scorecard counts
  it, its minutes keep their classes, and it pairs as a false alarm would.
- **A long error is never still open.** An episode stays a false alarm if it has an unbroken run of
  more false alarm minutes than a forecast may be off and still be on time (30 min).
- **A timing error** counts the observed minutes between the weather's start or end and the nearest
  time that the forecast allowed. That's any time from the pair's first predicted minute to its
  last which leaves out no minute that had to be bad. If the two sides overlap and none of the
  minutes between was wrong, there's no error. If an error isn't small (30 min), the pair is early
  or late: the start decides, and then the end. It's on time if both errors would still be small
  with the unobserved minutes between added to them. Otherwise it's not verified, and the scorecard
  leaves it out.
- **A pair is "After the event"** if the TAF in force at its first predicted minute was issued after
  its weather began. That replaces its other verdict, even if it was paired by hand, and has its own
  count. Its finding says how much later, by the clock.
- **For that, weather is traced back** from the pair's first observed minute through the shift's
  valid readings, whether or not a TAF was in force, with an episode's breaks (30 min). Minutes
  before the shift don't count. If a TAF was in force in the minute that it began, and allowed it,
  the pair's first observed minute counts instead. Tracing scores no minute, and changes no episode
  or pairing.
- **The average error of a start** only takes those where good weather was seen to turn bad, and
  every minute between that and the forecast was observed. It leaves out a pair that's after the
  event.
- **Timing has a limit,** which is the distance at which episodes pair (180 min). At each end of a
  pair, even one that's on time or was made by hand, that many wrong minutes are classed as early or
  late: those nearest to the partner. Unscored minutes use up none of it. The pair's other wrong
  minutes are missed if the weather was bad, and a false alarm if it was good.
- **Hindsight excuses no minute.** A missed minute before the forecast of a pair that's after the
  event stays missed, unless the TAF then in force, read as if never replaced, allowed bad weather
  at most the pairing distance (180 min) after that minute. That may be after the shift, but not
  after that TAF's period. Then the limit above decides, and the minutes that stay missed use it up
  like any others.
- **A long error within a pair is a finding of its own.** The missed minutes in a pair's episodes
  are grouped into stretches, with the same break as an episode (30 min). A stretch with more of
  them than a forecast may be off and still be on time (30 min) is a miss, and false alarm minutes
  make a false alarm in the same way. It runs from its first such minute to the end of its last, and
  its duration counts only those minutes. It counts like any other miss or false alarm, but can't be
  paired or unpaired, and the timeline marks it in a row headed "In a pair". The pair keeps its own
  verdict and its errors. The two kinds are never added together, so 30 missed minutes beside 30 of
  false alarm make no finding.
- **PROB groups and a METAR's trend aren't scored.** Two lasting changes to one element may not
  overlap in one forecast.
- **A paste may hold several TAFs,** in any order. One whose period and issue time leave it no
  minute of the shift is left out and named, and its weather isn't read. So it replaces nothing,
  even if it's a cancellation. Any other refusal, including another airfield or an issue time that
  can't be read, refuses the whole paste and says which TAF it was.
- **A TAF with a misdated change is refused:** a BECMG or TEMPO that shares no minute with its
  period, or an FM whose time isn't one of its minutes. A change that's only partly outside is taken
  as written. PROB groups aren't checked, and nor are forecasts that are typed or already saved.
- **A typed time** is taken to be in the shift, or as near to it as it can be. One that's edited by
  up to six hours stays beside where it was, even on another day. A change's end that's earlier in
  the shift than its start is refused as a slip, unless the change would then last up to six hours.
  So 05:00–07:00 runs across the end of a 06:00–06:00 shift, and 14:00–12:00 is refused.
- **When a shift is edited** to hours that share a minute with its old ones, each entry keeps its
  date and time. Any other new date is taken as a correction, and the entries go with it. In both
  cases a TAF's issue time and period do as the entries do.
- **Of two reports for one time** in a paste, or two TAFs with one issue time, a correction (COR,
  CCA) stands, and otherwise the later. A later paste replaces what was entered for that time, and
  says so first.
- **A code just before a report's or a TAF's time is its airfield,** whatever it spells and whatever
  punctuation touches it. Another airfield's report is skipped, and its TAF refuses the paste. A
  message with no code is ours. A code is four letters or digits, but not AUTO or a visibility.
  If none is just before the time, the last in the heading counts.
- **A code may end the line above the time,** unless it's real weather such as FZFG, or just the
  last word of a report's remarks. In a TAF whose issue time is missing or miswritten, it's the code
  before the period, unless that's a misspelled change such as TEMP, or no weather follows.
- **A report may wrap.** A line with no time of its own, such as 080650Z, continues the line above,
  unless that's blank or ends with "=". If the report is skipped, its continuation goes with it. A
  time below a remark belongs to the remark, unless it has our code before it or weather after it.
- **Four digits are a visibility only in its place:** straight after the wind, or first in a change
  or a report that has no wind. Anywhere else they may be a time or a year, and are pointed out and
  ignored, unless they're 9999. The limit is that a bare time or year in that very place, as in
  `BECMG 0810/0812 24012KT 0510`, is taken as a visibility. One that comes straight after a
  visibility is taken as the lowest in one direction, and isn't scored.
- **A pasted wind** is taken to the nearest knot, and a visibility in miles is rounded down to a
  whole meter. So 3SM is 4,828 m.
- **Weather that may belong to something else is pointed out and ignored.** That's whatever follows
  an unknown word such as INTER or TEMP0, up to the next change, whatever follows a report's
  temperature, whatever begins with a second wind, and any message among TAFs that isn't one. Among
  METARs, a TAF with an issue time or a line with two reports is skipped.

## What's proved

No shift makes the review panic, so these hold for every forecast, logbook, list of decisions and
set of thresholds. The claims are in site/src/rules, unless another folder is named.

They're about a shift as it was entered. That a paste is read correctly is only tested.

Except in deciding what's after the event, only scored minutes count as weather. So an episode of
fog that came before the shift, or while no TAF was in force, begins at its first scored minute.

**Which TAF is in force**

- **A minute's TAF is the latest issued of those that have taken over,** and none is in force if
  that one has run out or is a cancellation. No two in a shift have the same issue time, or both
  have none (series.stet).
- **No TAF changes whether a minute before its issue was right,** or whether it was scored
  (review.stet).
- **Two TAFs with different issue times give the same shift in whichever order they're added,** and
  so the same review (series.stet). That a paste is split into the right TAFs is only tested.

**Minutes**

- **Every minute of a shift has exactly one class for each element** (review.stet, classes.stet).
- **A minute is scored just if a TAF is in force and it has a valid observation:** the latest
  reading of its element is neither excluded nor too old. Excluding a reading changes nothing else
  in the logbook (observations.stet, review.stet).
- **No minute outside its TAF's period is scored, and no episode begins or ends while none is in
  force,** whatever the shift's hours are (review.stet).
- Wind is bad from the office's limit, and visibility and cloud are bad below theirs
  (standards.stet).
- **A scored minute is judged by the TAF in force and no other.** It's right just if its weather
  prevails there, or a change that's under way brings it. So a gradual change accepts the new
  condition throughout, and the old one too unless another change has replaced that meanwhile. Of
  two that end together, the later to begin prevails (forecast.stet, review.stet).
- **A temporary spell that's over its share of the observed minutes is listed, and only once** for
  an element and a TAF. Only the minutes in which that TAF is in force count as observed. It's
  flagged just if it's still over with its outside minutes added, and otherwise it's in doubt. The
  minutes charged to it are those whose weather nothing but a spell allows. It's never flagged or in
  doubt for weather that wasn't seen (spells.stet, review.stet, forecast.stet).

**Episodes and pairs**

- Every bad minute is in one episode, and episodes are split at breaks longer than the office's and
  nowhere else (episodes.stet, review.stet).
- **Two episodes are paired as the forecaster last decided.** If she hasn't, they're paired if they
  overlap. The only others that pair are a miss and a false alarm within the office's distance, and
  those do unless one has a partner that's at least as near (proposal.stet, review.stet).
- Each episode is in one finding, with those that a chain of pairings joins it to and no others. A
  finding is timed just if it's a pair (pairing.stet, findings.stet, review.stet).

**Verdicts**

- **A pair is after the event just if the TAF that first forecast it was issued after its weather
  began,** traced back as "How it scores" says, and its figure is the minutes between the two. A TAF
  with no issue time is never after the event (onset.stet, hindsight.stet, review.stet).
- **A pair whose weather began in the shift, unforecast, before its forecast was issued, is never on
  time, early or late,** whether or not a TAF was in force as it began. Weather that no valid
  reading shows hasn't begun (hindsight.stet, review.stet).
- **A timing error is measured from the nearest time that the forecast allowed,** and any other
  pair's verdict follows from the two errors, their unobserved minutes and the office's tolerance
  (timing.stet, findings.stet, review.stet).
- **Missing observations between a forecast and its weather can't make a pair on time.** At each end
  of a pair that's on time, no more than the tolerance (30 min) of the minutes between them were
  wrong or unobserved (findings.stet). But weather that's first seen at a time that the forecast
  allowed has no error, even if nothing was observed just before.
- **A real error is never given as none, or the wrong way round.** A missed minute before or after
  a pair's forecast, or a false alarm minute before or after its weather, makes an error at that end
  (timing.stet).
- **A wrong minute is early or late just if it's within the timing limit** at an end of a pair. The
  one exception is under "Hindsight excuses no minute" above (mistimed.stet, hindsight.stet,
  review.stet).
- Bad weather with no partner is a miss just if it has a missed minute. A forecast with no partner
  is a false alarm, or still open, just if it has a false alarm minute, or it has a spell with an
  observed minute and its bad weather was never seen (findings.stet, review.stet).
- **Such a forecast is still open just if it lasts to the end of the shift, runs on, and has no long
  error.** Nothing else is ever still open (review.stet, series.stet, findings.stet).
- **A predicted episode that had ended by the end of the shift is never still open.** One TAF has to
  allow bad weather in both the shift's last minute and the next, within its period (review.stet).
  The verdict is on the whole episode, so a spell that's over can be still open if it's joined to
  one that runs on, even across a brief break or from another TAF.
- **Being still open changes no minute's class, and no pair.** If no forecast ran on, the findings
  would be the same, with a false alarm for each that's still open (still_open.stet, review.stet).
- The misses and false alarms within pairs are just the stretches with enough wrong minutes
  (lapses.stet, review.stet).
- **The duration of a miss or a false alarm, lone or in a pair, counts only its own wrong minutes,**
  and so never an unscored one. A pair's minutes "in between" are its missed and false alarm minutes
  that lie between the other side's first start and last end (lapses.stet, review.stet).
- **A long error always shows, paired or not.** An unbroken run of missed minutes that's longer than
  a forecast may be off has a miss, and such a run of false alarm minutes has a false alarm. No
  minute is in two misses, or in two false alarms (review.stet, blame.stet). Minutes that are
  classed as early or late don't count, so a forecast can be three hours late and have no miss.
- **A forecast that was right in every scored minute** has no miss and is never early or late,
  unless the forecaster pairs something by hand (review.stet, fairness.stet). Its spells can still
  be flagged, or be false alarms.

**Totals and entries.** These hold for every call that returns. That one does is only tested.

- **The scorecard counts each finding and flagged spell once,** under its own verdict, and leaves
  out only what's still open, acceptable, not verified or in doubt. The totals count each minute
  once, under its class and element. 100% means that no scored minute was wrong (summary.stet,
  totals.stet).
- **All shifts scores each shift once,** by the office's present thresholds, and its scorecard is
  the sum of the rows that it's given (scores.stet, summary.stet).
- A TAF is only accepted if its period and issue time leave it a minute of the shift. If its
  airfield's code was recognized, that has to be the shift's too (codes/taf.stet, codes/paste.stet).
  Neither is checked again if the shift is edited. Recognizing the code, and accepting every TAF
  that should be, are only tested.
- Editing a shift never removes a TAF, its issue time or its period, and moves them all by the same
  amount. An old shift's forecast opens as it was saved, with no issue time (shift.stet).
- Every change that's read from a TAF has a minute of its period (codes/taf.stet). That no other
  TAF is refused as misdated is only tested.
- Neither a TAF, the form for a change nor a backup can give a forecast the same change twice, or
  two lasting changes to one element that overlap (codes/taf.stet, entry.stet, backup.stet).

## What's only tested

The proofs begin with a shift as it's saved, and end with the figures that the views are given.

- **That a TAF, a METAR or a form is read as it was meant.** Tests write out generated forecasts,
  reports, times and amounts, read them back and compare. They only know the groups that they write,
  and weren't compared with another decoder. Others add damaged layers, corrections and other
  messages to what's pasted, and check which of several TAFs stand, are left out or are refused.
- That a report is read the same wherever it wraps after its time, that a time or a year beside a
  message isn't its visibility, and that no paste adds weather that's headed with another airfield's
  code. A code with no time after it is only an unknown word, so a change further on is still read.
- That editing a time, or a shift's hours, leaves the entries and a TAF's times on their own days,
  and that its issue time and period outlast an edit to the forecast, a reload and a backup.
- That a short change can always be typed across the end of a shift.
- **All that the page draws and says,** and that it passes the open shift, the office's thresholds
  and the rows that match a search to the rules. Page tests compare its figures and drawings with
  answers that were worked out by hand.
- That a click takes the nearest dot, to within the pixel by which a browser rounds the pointer.
- Which of two equally near episodes pairs first, and which of two changes with the same period
  prevails. Whether a lone forecast that's neither a false alarm nor still open is acceptable or not
  verified is only proved in part.
- The order of findings and shifts, the mark on an adjusted pairing, an episode's worst reading, and
  the average error of a start, including that it leaves out a pair that's after the event.
- Saving, backups and undo. A note is saved when its field or the page is left.

site/src/rules/model.tests also compares generated shifts, with one TAF or several, with a plain
model, from each minute's class to the scorecard. The model uses none of the rules' code, and takes
nothing from the review. Other tests there check that what an excluded reading says never changes a
review, that hours outside the period of a lone TAF with no issue time add nothing to one, that
reviewing more of a spell never lifts its flag, and that what's still open would go on in a longer
shift.

## What's checked as it runs

As a backup or the saved shifts are read, their times, amounts and thresholds have to be in range,
and their observations and TAFs in order. If they aren't, the page says that it can't read them. A
backup's thresholds also have to be ones that their form would take. Saved shifts that can't be read
are replaced at the next change, and their text is kept in the browser under "archive.unread". A
build from before shifts held several TAFs can't read what this one saves.

## Known limits

- A TAF issued three days before the shift, for a period two days before it, refuses the whole
  paste.
- Searching All shifts for `7 Jan 2027` matches other days too. `2027-01-07` works.
- A change that's typed into a TAF isn't kept to its period, and can't begin as the shift ends.
- Saving an observation's form undoes an exclusion that another tab made meanwhile.
- All shifts counts a repeated shift twice, and counts the samples until they're deleted. Changing a
  shift's airfield gives no warning.
- The METAR paste gives only four reasons for skipped lines. `M1/4SM` is read as 402 m.

## The code

| In site/src | |
|-|-|
| rules/ | The scoring, with no vars or views. Start at review.stet. A *lapse* is a miss or a false alarm within a pair. A *bulletin* is a TAF, a cancellation or a typed forecast, and a *series* is all those of a shift |
| codes/ | The readers for TAFs and METARs, which share groups.stet and headings.stet |
| entry.stet, settings.stet, backup.stet | The readers for the forms, and for a backup |
| plot.stet, targets.stet | The charts' geometry, and which dot takes the pointer |
| wording.stet, report.stet | The page's words |
| office.stet | The state, with saving and undo |
| app.stet, views/ | The markup |

The page uses Stet's look, data tables, dialogs, menus, tabs, toasts, tooltips, shortcuts, icons,
file button, code field and undo. It leaves out extra/zoomable, since that magnifies a whole picture
and the timeline has a cursor for single minutes instead, and extra/panes, since the page scrolls as
a document and has no panes that fill the window. Stet has no part for charts.

The browser gives the page about 5 MB, which holds some 1,000 shifts like the first sample.
With 1,000 of them, a change took about 0.2 s and All shifts took about 0.6 s to open. A shift with
144 TAFs took 0.7 s to add them, and one with a TAF for each of its 1,440 minutes took 6 s.
