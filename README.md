# Hindsight

After a shift, an airfield's weather office uses Hindsight to see how its forecasts held up. It sets
each forecast beside what was observed, and separates forecasts that were wrong from those that were
right but early or late. It's a web page with no server, and keeps its shifts in the browser.

- A **TAF** is an airfield's forecast, in the code that aviation uses. It has an **issue time**, a
  **period** that it's valid for, opening conditions, and then any **changes**.
- A change is sudden (FM), gradual (BECMG), or a temporary **spell** (TEMPO) in which its weather
  comes and goes. The first two are **lasting**.
- A **METAR** is a report of what was observed at one time. It gives a **reading** of each
  **element** that's scored: wind, visibility and cloud base.
- Each element is **good** or **bad** in each minute, by the office's **thresholds**.
- An **episode** is a stretch of bad weather in one element, either predicted or observed.
- A **pair** is a predicted episode and an observed one that are taken to be the same weather. It
  may have several of each.
- A **finding** is a pair, or an episode with no partner, with its **verdict**. A pair may be on
  time, early or late, or **after the event** if its TAF came after the weather did. Bad weather
  that wasn't forecast is a **miss**, and a forecast of it that didn't come true is a **false
  alarm**.
- The **scorecard** counts those verdicts, and the spells that were **flagged** because their
  weather lasted too long to be temporary.

## Review a shift

Run `stet run --watch`, and open http://127.0.0.1:8080. The page is written in Stet, whose pages are
experimental, and it has only been tried in Chromium. The first visit opens on a sample, at an
imaginary airfield. All times are UTC.

1. Press **New shift**. Enter the airfield EGXX, the date 8 January 2027, and the hours from 06:00
   until 12:00. Press **Start**.
2. Press **Paste TAF**, paste this, and press **Use this forecast**. It was issued at 05:00 on the
   8th, and forecasts gusts of 35 kt at times until 08:00, and then fog with a visibility of 300 m.

       TAF EGXX 080500Z 0806/0812 24008KT 9999 BKN020
         TEMPO 0806/0808 24020G35KT
         FM080800 24008KT 0300 FG BKN020

3. Press **Paste METARs**, paste these, and press **Add them**. They have gusts at 07:00, fog from
   09:00, and cloud at 200 ft at 11:00.

       EGXX 080600Z 24008KT 9999 BKN020
       EGXX 080700Z 24018G32KT 9999 BKN020
       EGXX 080800Z 24008KT 9999 BKN020
       EGXX 080900Z 24008KT 0300 FG BKN020
       EGXX 081000Z 24008KT 0300 FG BKN020
       EGXX 081100Z 24008KT 0300 FG BKN002

The scorecard now has 1 under On time, 1 under Early or late and 1 under Misses. Its other three
counts are 0. There are three findings:

| Verdict | Element | Forecast | Observed | What the page says |
|-|-|-|-|-|
| On time | Wind | 06:00–08:00 | 07:00–08:00 | The forecast was right for the start, and was right for the end. |
| Early | Visibility | 08:00–12:00 | 09:00–12:00 | The forecast was 1 h early for the start, and was right for the end. |
| Miss | Cloud base | | 11:00–12:00 | Bad weather went unforecast for 1 h. |

You can also type in a forecast and its observations. Click a faulty reading to exclude it, and
click an episode to pair or unpair it. Add a note, and copy, download or print the review from
**Share review**. **Thresholds** says what the office counts as bad weather. **All shifts** adds up
the reviews, and has the backups.

## What's proved, and what's only tested

The proofs begin with a shift as it's saved, and end with the figures that the page is given to
show. So the scoring is proved, while reading a paste and drawing the page are only tested.

**These are proved for every shift and every set of thresholds,** and no shift makes the review
panic. Each follows [the rules](#the-rules) below.

- The right TAF is in force in each minute. The order in which TAFs with different issue times are
  added makes no difference, and no TAF changes whether a minute before its issue was right or was
  scored.
- Every minute has exactly one class for each element. It's scored just if a TAF is in force and it
  has a valid reading, and it's right just if that TAF accepts the reading, as good or bad by the
  office's thresholds.
- Every bad minute is in one episode, and every episode is in one finding. Episodes are split and
  paired as the rules say, or as the forecaster last decided.
- A pair's timing errors and its verdict are as the rules say, and so are the minutes that are early
  or late. A real error is never given as none or the wrong way round, and missing observations
  between a forecast and its weather can't make a pair on time.
- A pair is after the event just if the rules say so. If its weather began in the shift, unforecast,
  before its forecast was issued, it's never on time, early or late.
- The misses and false alarms are just those that the rules give, and each lasts for its own wrong
  minutes only. An unbroken run of missed or false alarm minutes that's longer than the tolerance
  always has one, and no minute is in two misses or in two false alarms.
- A forecast is still open just if the rules say so, and never if its episode had ended by the end
  of the shift. Being still open changes no minute's class and no pair.
- A forecast that was right in every scored minute has no miss and is never early or late, unless
  the forecaster pairs something by hand. Its spells can still be flagged, or be false alarms.
- A spell is flagged or in doubt just if the rules say so. It's listed only once for an element and
  a TAF, and never for weather that wasn't seen.

**These are proved for every call that returns.** That one does is only tested.

- The scorecard and the totals count each finding, flagged spell and minute once. All shifts scores
  each shift by the present thresholds, and its scorecard is the sum of the rows that it's given.
- A TAF is only accepted if it has a minute of the shift, each of its changes has a minute of its
  period, and any airfield's code that was recognized in it is the shift's.
- Neither a TAF, the form for a change nor a backup can give a forecast the same change twice, or
  two lasting changes to one element that overlap.
- Excluding a reading changes no other. Editing a shift never removes a TAF, its issue time or its
  period, and moves them all by the same amount. An old shift's forecast opens as it was saved.

**These are only tested.**

- A TAF, a METAR or a form is read as it was meant. That includes cutting a paste into messages,
  recognizing an airfield's code, and accepting every TAF that should be accepted. The tests write
  out generated weather, wrap it, damage it, add other messages to it and read it back. They only
  know the groups that they write, and weren't compared with another decoder.
- The page draws and says the right things, and gives the rules the open shift, the office's
  thresholds and the rows that match a search. Page tests compare it with answers that were worked
  out by hand. A click takes the nearest dot, to within the pixel by which a browser rounds it.
- Typed and edited times fall on the right days, and a short change can always be typed across the
  end of a shift. A TAF's issue time and period outlast an edit, a reload and a backup.
- Saving, backups and undo work.
- Ties are settled as the rules say: which of two equally near episodes pairs first, and which of
  two changes with the same period prevails. Whether a lone forecast is acceptable or not verified
  is only proved in part.
- The order of findings and shifts, the mark on an adjusted pairing, an episode's worst reading and
  the average error of a start are right.

Generated shifts are also compared with a plain model, from each minute's class to the scorecard.
The model uses none of the rules' code. Other tests of them check that what an excluded reading says
never changes a review, that hours outside the period of a lone TAF with no issue time add nothing
to one, that reviewing more of a spell never lifts its flag, and that what's still open would go on
in a longer shift.

## The rules

The brief in SPEC.md leaves these open, so they're the page's own choices. The office can change its
thresholds, and the five allowances below. A change applies to every shift, past ones included.

| Called here | In Thresholds | Default |
|-|-|-|
| The hold | A reading stands for up to | 60 min |
| The break | An episode may break for up to | 30 min |
| The tolerance | A forecast is on time within | 30 min |
| The pairing distance | Episodes pair when apart by up to | 180 min |
| The share | A temporary spell may take up | 50% |

### Weather and readings

- **Only good or bad is scored.** Wind is bad from its threshold (25 kt by default), counting gusts
  but not direction. Visibility (1,500 m) and cloud base (500 ft) are bad below theirs.
- **A reading stands** until the next one of its element, for up to the hold. An excluded reading
  leaves a gap, which the reading before it doesn't fill. A reading that stands is *valid*.

### Which TAF is in force

- **A shift holds all of its TAFs,** and lasts up to 24 hours. They needn't cover all of it, and no
  two have the same issue time.
- **A forecast with no issue time** counts as issued before all others. That's a typed one, one that
  was saved before issue times were kept, or a TAF without one. A shift has one such at most, so
  another replaces it. A forecast that has no period covers any hours.
- **A TAF takes over** at its issue time or the start of its period, whichever is later. The latest
  issued of those that have taken over is in force, and nothing carries over from an earlier one.
- **None is in force** if that TAF's period has ended or it's a cancellation (CNL). An earlier one
  never comes back.

### Minutes

- **A minute is scored** if a TAF is in force and it has a valid reading. It's *right* if that TAF
  accepts its weather. Otherwise it's *wrong*: *missed* if the weather was bad, and a *false alarm*
  if it was good, unless timing excuses it.
- **A TAF accepts** the weather that prevails, and any that a change under way brings. So a spell
  accepts its own weather or the prevailing weather. A gradual change accepts the new condition
  throughout, and the old one too unless another change has replaced that meanwhile.
- **Of two lasting changes that end together,** the later to begin prevails, and then the later in
  the list. Two lasting changes to one element may not overlap in one forecast, and no change is
  there twice.

### Episodes and pairs

- **An episode** is a run of bad minutes, which may be interrupted for up to the break. A predicted
  one is wherever the forecast would accept bad weather. An observed one has only scored minutes as
  weather, so fog that came before the shift, or with no TAF in force, begins at its first scored
  minute.
- **Episodes and pairs run on** when another TAF takes over. An episode may bridge minutes with no
  TAF in force like any other break, but never begins or ends in one.
- **Episodes pair if they overlap,** so one spell can pair with several showers. A miss and a false
  alarm that are left over pair if they're within the pairing distance, the nearest first, and of
  equals the earliest. All that a chain of pairings joins is one finding.
- **The forecaster's decisions overrule that,** and follow the episodes if their edges move.

### On time, early or late

- **A timing error** counts the observed minutes between the weather's start or end and the nearest
  time that the forecast allowed. That's any time from the pair's first predicted minute to its last
  which leaves out no minute that had to be bad. So weather that's first seen at such a time has no
  error, even if nothing was observed just before. If the two sides overlap and none of the minutes
  between was wrong, there's no error either.
- **A pair is early or late** if an error is over the tolerance. The start decides, and then the
  end. It's **on time** if both errors would still be within the tolerance with the unobserved
  minutes between added to them. Otherwise it's **not verified**.
- **Timing excuses as many wrong minutes as the pairing distance,** at each end of a pair, even one
  that's on time or was made by hand. They're those nearest to the partner, and are classed as early
  or late. Unscored minutes use up none of that limit. So a forecast can be three hours late and
  have no miss.

### After the event

- **A pair is after the event** if the TAF in force at its first predicted minute was issued after
  its weather began, which a TAF with no issue time never is. That replaces its other verdict, even
  if it was paired by hand. Its finding says how much later, by the clock.
- **Its weather is traced back** from the pair's first observed minute through the shift's valid
  readings, whether or not a TAF was in force, and across any gap of up to the break. Minutes before
  the shift don't count. If a TAF was in force in the minute that it began, and allowed it, the
  pair's first observed minute counts instead. Tracing scores no minute, and changes no episode or
  pairing.
- **Hindsight excuses no minute.** A missed minute before such a pair's forecast stays missed,
  unless the TAF then in force, read as if never replaced, allowed bad weather at most the pairing
  distance after that minute. That may be after the shift, but not after that TAF's period. Then the
  limit on timing decides, and the minutes that stay missed use it up like any others.

### Misses and false alarms

- **An observed episode with no partner is a miss** if it has a missed minute. Otherwise it's
  **acceptable**.
- **A predicted episode with no partner is a false alarm** if it has a false alarm minute, or if it
  has a spell with an observed minute and its bad weather was never seen. Otherwise it's acceptable
  or not verified.
- **Such a false alarm is still open instead** if its episode lasts to the end of the shift and runs
  on, unless it has an unbroken run of more false alarm minutes than the tolerance. Its minutes keep
  their classes, and it pairs as a false alarm would.
- **A forecast runs on** if the TAF in force in the shift's last minute, read as if never replaced,
  allows bad weather of that element in the next minute, by any kind of change and within its
  period. Nothing is looked up in the next shift. The verdict is on the whole episode, so a spell
  that's over can be still open if it's joined to one that runs on, even across a break or from
  another TAF.
- **A long error within a pair is a finding of its own.** The missed minutes in a pair's episodes
  are grouped into stretches, as bad minutes are into episodes. A stretch with more of them than the
  tolerance is a miss, from its first such minute to the end of its last. False alarm minutes make a
  false alarm in the same way. The two kinds are never added together, so 30 missed minutes beside
  30 of false alarm make no finding.
- **It counts like any other miss or false alarm,** but can't be paired or unpaired, and the
  timeline marks it in a row headed "In a pair". The pair keeps its own verdict and its errors.
- **A duration counts only its own wrong minutes,** whether it's of a lone miss or false alarm or of
  one in a pair. A pair's minutes "in between" are its missed and false alarm minutes that lie
  between the other side's first start and last end.

### Spells

- **A spell is flagged** if its weather took more than the share of its *observed* and *outside*
  minutes together, for each element. The outside minutes are those outside the shift, or in which
  its own TAF wasn't in force. The observed ones are the scored minutes among the rest. It's only
  charged with those whose weather nothing but a spell allows.
- **It's in doubt** if it's only over the share without its outside minutes. Either way it's listed,
  its minutes still count as right, and the share that's shown is of the observed minutes.
- **A spell that two TAFs repeat is judged once in each,** and each shift is judged by itself. So
  one that's split between two TAFs or two shifts may be in doubt in both, though its weather lasted
  throughout.

### Totals

- **The scorecard** counts each finding and flagged spell under its own verdict. It leaves out only
  what's still open, acceptable, not verified or in doubt. A score of 100% means that no scored
  minute was wrong.
- **The average error of a start** only takes those where good weather was seen to turn bad, and
  every minute between that and the forecast was observed. It leaves out a pair that's after the
  event.

### Pasting TAFs and METARs

- **A code just before a message's time is its airfield,** whatever it spells and whatever
  punctuation touches it. A code is four letters or digits, but not AUTO or a visibility. It may end
  the line above the time, unless it's real weather such as FZFG, or just the last word of a
  report's remarks. If none is just before the time, the last in the heading counts, and a message
  with no code is ours. A code with no time after it is only an unknown word, so a change further on
  is still read.
- **Of two reports for one time, or two TAFs with one issue time,** a correction (COR, CCA) stands,
  and otherwise the later in the paste. A later paste replaces what was entered for that time, and
  says so first.
- **A wind** is taken to the nearest knot. **A visibility in miles** is rounded down to a whole
  meter, so 3SM is 4,828 m.
- **Four digits are a visibility only in its place:** straight after the wind, or first in a change
  or a report that has no wind. Anywhere else they may be a time or a year, and are pointed out and
  ignored, unless they're 9999. A bare time or year in that very place, as in
  `BECMG 0810/0812 24012KT 0510`, is taken as a visibility. One that comes straight after a
  visibility is taken as the lowest in one direction, and isn't scored.
- **The cloud base** is that of the lowest broken or overcast layer. If a layer that may be that one
  can't be read, such as BKN/// or //////, no cloud base is taken.
- **Weather that may belong to something else is pointed out and ignored.** That's whatever follows
  an unknown word such as INTER or TEMP0, up to the next change, whatever follows a report's
  temperature, and whatever begins with a second wind, unless that's straight after the first.

### Pasting TAFs

- **A paste may hold several TAFs,** in any order. Any message among them that isn't one is pointed
  out and ignored. PROB groups, which only give a chance, aren't scored.
- **A TAF is left out and named** if its period and issue time leave it no minute of the shift. Its
  weather isn't read, so it replaces nothing, even if it's a cancellation.
- **Any other fault refuses the whole paste,** which says which TAF it was. That includes another
  airfield, an issue time that can't be read, and a misdated change.
- **A change is misdated** if it's a BECMG or TEMPO that shares no minute with its TAF's period, or
  an FM whose time isn't one of its minutes. One that's only partly outside is taken as written.
  PROB groups aren't checked, and nor are forecasts that are typed or already saved.
- **If the issue time is missing or miswritten,** the airfield is the code before the period, unless
  that's a misspelled change such as TEMP, or no weather follows.

### Pasting METARs

- **A report may wrap.** A line with no time of its own, such as 080650Z, continues the line above,
  unless that's blank or ends with "=". A time below a remark belongs to the remark, unless it has
  our code before it or weather after it.
- **These are skipped,** each with any lines that continue it: another airfield's report, a TAF with
  an issue time, and a line with two reports. A report's trend isn't scored.

### Editing and saving

- **Where dots are close,** a click, a tap and the tooltip take the one whose middle is nearest.
- **A typed time** is taken to be in the shift, or as near to it as it can be. One that's edited by
  up to six hours stays beside where it was, even on another day. A change's end that's earlier in
  the shift than its start is refused as a slip, unless the change would then last up to six hours.
  So 05:00–07:00 runs across the end of a 06:00–06:00 shift, and 14:00–12:00 is refused.
- **An edited TAF** keeps its issue time and its period.
- **When a shift is edited** to hours that share a minute with its old ones, each entry keeps its
  date and time. Any other new date is taken as a correction, and the entries go with it. In both
  cases a TAF's issue time and period do as the entries do. No TAF is checked against the shift
  again.
- **The last 100 changes can be undone,** until the page is reloaded or another tab saves. A note is
  saved when its field or the page is left.
- **A backup and the saved shifts are checked each time they're read.** Their times, amounts and
  thresholds have to be in range, and their observations and TAFs in order, or the page says that it
  can't read them. A backup's thresholds also have to be ones that their form would take.
- **Saved shifts that can't be read** are replaced at the next change, and their text is kept in the
  browser under "archive.unread". A build from before shifts held several TAFs can't read what this
  one saves.

## Known limits

- A TAF issued three days before the shift, for a period two days before it, refuses the whole
  paste.
- Searching All shifts for `7 Jan 2027` matches other days too. `2027-01-07` works.
- A change that's typed into a TAF isn't kept to its period, and can't begin as the shift ends.
- Saving an observation's form undoes an exclusion that another tab made meanwhile.
- All shifts counts a repeated shift twice, and counts the samples until they're deleted. Changing a
  shift's airfield gives no warning.
- The METAR paste gives only four reasons for skipped lines. `M1/4SM` is read as 402 m.
- If a report's remarks wrap onto a line that has a time, a last word such as TSNO is taken for the
  airfield of a report below that has no code, which is then skipped.
- The browser gives the page about 5 MB, which holds some 1,000 shifts like the first sample. With
  1,000 of them, a change took about 0.2 s and All shifts took about 0.6 s to open. A shift with 144
  TAFs took 0.7 s to add them, and one with a TAF for each of its 1,440 minutes took 6 s.

## The code

    stet prove      # proves the claims
    stet test       # runs the tests, for which it needs Chromium
    stet release    # writes the site to site/dist

Start at `review` in site/src/rules/review.stet. In the code, a *lapse* is a miss or a false alarm
within a pair. A *bulletin* is a TAF, a cancellation or a typed forecast, and a *series* is all
those of a shift. The break is the `lull`, and the pairing distance is the `reach`.

| In site/src | |
|-|-|
| rules/ | The scoring, with no vars or views. Each rule has its own claims |
| rules/guarantees/ | What's proved of a whole review, by subject |
| rules/generated/ | The generated shifts, the plain model, and the tests that use them |
| codes/ | The readers for pastes, which begin at taf_paste.stet and metar.stet. Each cuts its paste into messages, finds their headings, and reads their conditions a group at a time |
| entry.stet, settings.stet, backup.stet | The readers for the forms, and for a backup |
| plot.stet, targets.stet | The charts' geometry, and which dot takes the pointer |
| wording.stet, report.stet | The page's words |
| office.stet | The state, with saving and undo |
| app.stet, views/ | The markup |
| shifts/, helpers.tests | Page tests of whole shifts, including the example above, and the steps that all page tests share |

The page uses Stet's look, data tables, dialogs, menus, tabs, toasts, tooltips, shortcuts, icons,
file button, code field and undo. It leaves out extra/zoomable, since that magnifies a whole picture
and the timeline has a cursor for single minutes instead, and extra/panes, since the page scrolls as
a document and has no panes that fill the window. Stet has no part for charts.
