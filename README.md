# Hindsight

Hindsight checks an airfield's forecast against what was observed, and separates forecasts that
were wrong from those that were right but early or late. It's a web page with no server, and keeps
its shifts in the browser. It's written in Stet, whose pages are experimental, and it has only been
tried in Chromium.

    stet run --watch    # serves it at http://127.0.0.1:8080
    stet prove          # proves the claims
    stet test           # runs the tests, for which it needs Chromium
    stet release        # writes the site to site/dist

## Using it

The first visit opens on a sample, at an imaginary airfield. For a shift of your own:

1. Press **New shift**, and give the airfield and the hours. All times are UTC.
2. Paste the TAF and the METARs, or type in the forecast and the observations.
3. Click a faulty reading to exclude it. Click an episode to pair it with another, or to unpair it.
4. Read the findings, add a note, and copy or print the review from **Share review**.

**Thresholds** says what the office counts as bad weather. **All shifts** adds up the reviews, and
has the backups. The last 100 changes can be undone, until the page is reloaded or another tab saves.

## How it scores

The brief leaves these open, so they're the page's own choices. The numbers in brackets are
defaults that the office can change. A change applies to every shift, past ones included.

- **Weather is good or bad,** and only that is scored. Wind is bad from its threshold (25 kt),
  counting gusts but not direction. Visibility (1,500 m) and cloud base (500 ft) are bad below
  theirs. The cloud base is that of the lowest broken or overcast layer.
- **A reading stands** until the next one of its element, up to a limit (60 min). An excluded
  reading leaves a gap, which the reading before it doesn't fill.
- **A temporary spell** accepts its own weather or the prevailing weather. Its share (50%) is taken
  of the *observed* minutes of its period within the shift, for each element. A spell that goes over
  is flagged, but its minutes still count as right. One whose bad weather never came is a false alarm.
- **An episode** is a run of bad minutes, which may break briefly (30 min). A predicted one is
  wherever the forecast would accept bad weather.
- **Episodes pair** if they overlap, so one spell can pair with several showers. A miss and a false
  alarm that are left over pair if they're near (180 min), the nearest first. The forecaster's
  decisions overrule that, and follow the episodes if their edges move.
- **A timing error** counts the observed minutes between the weather's start or end and the nearest
  time that the forecast allowed. A pair is on time if both errors are small (30 min). If not, the
  start decides between early and late, and then the end.
- **Timing has a limit,** which is the distance at which episodes pair (180 min). At each end of a
  pair, even one that's on time or was made by hand, that many wrong minutes are classed as early or
  late: those nearest to the partner. Unscored minutes use up none of it. The pair's other wrong
  minutes are missed if the weather was bad, and a false alarm if it was good.
- **A long error within a pair is a finding of its own.** The missed minutes in a pair's episodes are
  grouped into stretches, with the same break as an episode (30 min). A stretch with more of them
  than a forecast may be off and still be on time (30 min) is a miss, and false alarm minutes make a
  false alarm in the same way. It runs from its first such minute to the end of its last, and its
  duration counts only those minutes. It counts like any other miss or false alarm, but can't be
  paired or unpaired, and the timeline marks it in a row headed "In a pair". The pair keeps its own
  verdict and its errors. The two kinds are never added together, so 30 missed minutes beside 30 of
  false alarm make no finding.
- **A shift has one forecast,** and lasts up to 24 hours. Review an amended TAF as a shift of its
  own. PROB groups and a METAR's trend aren't scored. Two lasting changes to one element may not
  overlap.

## What's proved

These hold for every input on which the review returns. The claims are in site/src/rules.

- **Every minute of a shift has exactly one class for each element,** and the classes' counts add
  up to the number of minutes (review.stet, classes.stet).
- **A minute is scored just if it has a valid observation:** the latest reading of its element is
  neither excluded nor too old (observations.stet, review.stet).
- **A scored minute is right just if its weather prevails, or a change that's under way brings it.**
  So a gradual change accepts the new condition throughout, and the old one too unless another
  change has replaced that meanwhile (forecast.stet, review.stet).
- **A temporary spell is flagged just if it exceeds its share.** The minutes charged to it are those
  whose weather nothing but a spell allows. It's never flagged for weather that wasn't seen
  (spells.stet, forecast.stet).
- **A wrong minute is early or late just if it's within the timing limit** at an end of a pair
  (mistimed.stet, review.stet).
- **A long error always shows, paired or not.** An unbroken run of missed minutes that's longer than
  a forecast may be off has a miss, and such a run of false alarm minutes has a false alarm. No
  minute is in two misses, or in two false alarms (review.stet, blame.stet).
- The misses and false alarms within pairs are just the stretches with enough wrong minutes. Each
  counts only the minutes of its own class, and so never an unscored one (lapses.stet).
- Every bad minute is in one episode, and episodes are split at the long breaks and nowhere else
  (episodes.stet).
- The forecaster's latest decision about two episodes overrules the automatic pairing, and gathering
  paired episodes neither loses one nor repeats it (pairing.stet).
- A lone episode is only called a false alarm if good weather was observed in it outside a gradual
  change. A timing error, where there is one, is a count of scored minutes (findings.stet, timing.stet).

## What's only tested

- Which side of a threshold an amount is on, and which of two changes wins if they end together.
- That the review passes the right thresholds and decisions to the rules for episodes and pairing,
  and the right minutes and break to the rule for errors within a pair.
- That the nearest episodes pair first, that paired episodes share a finding, which times a forecast
  allowed for a start or an end, and which minutes a pair's sentence calls "in between".
- Reading TAFs, METARs and the forms, the scorecard and the totals, saving, undo, and all that the
  page draws. Page tests compare its figures and drawings with answers that were worked out by hand.

site/src/rules/model.tests also compares generated shifts with a plain model, and checks that what an
excluded reading says never changes a review.

## The code

| In site/src | |
|-|-|
| rules/ | The scoring, with no vars or views. Start at review.stet. A *lapse* is a miss or a false alarm within a pair |
| codes/ | The readers for TAFs and METARs |
| entry.stet, settings.stet | The readers for the forms |
| plot.stet, wording.stet, report.stet | The charts' geometry, and the page's words |
| office.stet | The state, with saving and undo |
| app.stet, views/ | The markup |

The page uses Stet's look, data tables, dialogs, menus, tabs, toasts, tooltips, shortcuts, icons,
file button, code field and undo. It leaves out extra/zoomable, since that magnifies a whole picture
and the timeline has a cursor for single minutes instead, and extra/panes, since the page scrolls as
a document and has no panes that fill the window. Stet has no part for charts.

The browser gives the page about 5 MB, which holds some 1,500 shifts of half-hourly observations.
With 730 of them, a change took about 0.2 s and All shifts took about 1 s to open.
