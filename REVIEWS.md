# Reviews

Two of the bugs below are still open: the fourth of each review. The first review's questions 1 and
3 have been settled, as README.md's rules now say.

## 9 January 2027, of f53e49e

I read all the code and its claims, and tried the page in Chromium. I tried some 50 odd pastes of
TAFs and METARs, the edges of pairing, timing, a spell's share and "Still open", cancellations,
allowances of 0 and 1,440, a shift over New Year, and one with 1,440 reports. I also tried editing
and deleting a shift, Undo, two tabs, full storage, a backup that was cut short, restoring one and
undoing that, printing, a phone's width and 150 random steps. Nothing panicked or was slow, and no
claim was false on the page. All four bugs are in reading what's pasted.

Each case is a shift at EGXX on 8 January 2027, 06:00–18:00, with the default thresholds. Unless it
says otherwise, there's a report every 30 minutes from 06:00 to 17:30, with `24008KT 9999 BKN020`.
A is `TAF EGXX 080500Z 0806/0906 24008KT 9999 BKN020`.

### Bugs, worst first

**1. A time or a year after a TAF becomes its forecast visibility.**

    TAF COR EGXX 080500Z 0806/0906 24008KT 9999 BKN020 BECMG 0810/0812 24012KT COR 0510

- *Right:* no finding, and 720 minutes right. Only the wind changes, and 0510 is the time of the
  correction. README.md says that weather that may belong to something else, such as whatever
  follows an unknown word, is pointed out and ignored.
- *Seen:* no warning, a change to 510 m, and a False alarm, "good for 6 h". It's the same with
  `TX05/0814Z TN01/0906Z` before the `COR`. With `AMD 0510` it says "Not understood, and so ignored:
  AMD", and still takes the 510 m.
- It can also take fog away. With 0300 in every report, the paste below should have every minute
  right. The page names 8, JAN and 11:00 as ignored, takes the year as 2,027 m, and finds a Miss of
  4 h.

      TAF EGXX 080500Z 0806/0906 24008KT 0300 FG BKN020 BECMG 0807/0808 24012KT
      8 Jan 2027 11:00
      TAF EGXX 081100Z 0812/0912 24008KT 0300 FG BKN020

**2. Another airfield's weather is taken as this one's if punctuation touches its code.** With A,
paste this row of a CSV export as METARs:

    EGYY,2027-01-08 09:20,EGYY 080920Z 24008KT 0300 FG BKN020 05/05 Q1013

- *Right:* "It's from EGYY, and not EGXX", as the bare report gets, and no finding.
- *Seen:* "Read 1 observation", with no warning, and a Miss, 09:20–09:30. If EGXX's own row for
  09:20 comes first in the paste, that's the one that's skipped. `"EGYY 080600Z …"` in quotes and
  `EGYY: 080600Z …` are taken too, and so is the TAF `EGYY: 080500Z 0806/0906 24008KT 9999 BKN020`,
  though README.md says that another airfield refuses the paste.

**3. A cloud layer that's all slashes is taken for no ceiling.** Paste
`TAF EGXX 080500Z 0806/0906 24008KT 9999 BKN003`, and just this report:

    EGXX 080600Z AUTO 24008KT 9999 FEW002 ////// 05/05 Q1013

- *Right:* no cloud base, and Not verified, as with `FEW002 BKN///`. The station couldn't measure
  that layer, and README.md says that if a layer that may be the ceiling can't be read, no cloud
  base is taken.
- *Seen:* no warning, "No ceiling", and a False alarm, "good for 1 h". `FEW002 //////CB` and
  `SCT002/// /////////` do the same, and `////// BKN020` is taken as 2,000 ft.

**4. One routine TAF from three days before refuses the whole paste.** Paste this with A:

    TAF EGXX 052300Z 0600/0700 24008KT 9999 BKN020=

- *Right:* it's left out and named, and A is added. README.md says so of a TAF that has no minute of
  the shift, and that's what happens to `051700Z 0518/0618` before it and `060500Z 0606/0706` after.
- *Seen:* it "is refused, so none is added. 052300Z isn't an issue time near this shift". A week of
  six-hourly TAFs, from 2 to 8 January, is refused for this one alone.

### For the owner to decide

I saw each of these. None breaks a rule in README.md's "How it scores".

1. **Should a forecast that runs on stay a False alarm after 30 wrong minutes?** With A,
   `FM081730 24008KT 0300 FG BKN020` is Still open, and `FM081729` is a False alarm. The last ticket
   has no such exception. It's README.md's open question.
2. **Should a spell that's over become Still open by joining one that runs on?** A with
   `TEMPO 0806/0817 0300 FG` is a False alarm of 11 hours. Add
   `TAF AMD EGXX 081725Z 0817/0906 24008KT 9999 BKN020 TEMPO 0817/0823 0300 FG`, and all of
   06:00–18:00 is Still open, with nothing on the scorecard. The ticket joins spells that touch, but
   this one had ended 25 minutes before the other was issued.
3. **Should a TAF be On time for fog that began while none was in force?** With fog 10:00–14:00, A
   and `TAF AMD EGXX 081100Z 0811/0906 24008KT 0300 FG BKN020 BECMG 0813/0815 9999` are After the
   event, with a Miss. Add `TAF AMD EGXX 080900Z 0806/0906 CNL`, and it's On time, "right for the
   start", with no Miss. A shift's first TAF gets the same credit. An earlier ticket asks for this in
   its case 4, but also says that a pair first forecast after its weather began is never on time.
4. **Should an error that the shift cuts short be On time?** With fog reported from 04:00 and
   forecast from 06:30, the pair is On time, "30 min late for the start", with no "at least". Fog
   that's forecast to clear at 17:30 and is still there at 18:00 is On time too.
5. **Should the end of a spell be a False alarm for the next shift?** `TEMPO 0801/0807 0300 FG`, in
   a TAF for 0800/0900, has one of its six hours in this shift, and is a False alarm whatever came
   before 06:00. It's the last ticket's complaint, at the other end of the shift.
6. **Should a change that begins as the shift ends be typeable?** A pasted `TEMPO 0818/0822` makes
   `TEMPO 0814/0818` Still open, but the form refuses a change from 18:00.
7. **Should an edit undo what another tab did meanwhile?** Open an observation for editing, exclude
   its visibility in a second tab, and save a new wind in the first. The exclusion is lost, with no
   warning.

## 9 January 2027, a second review, of aec9df5

The code is the same as above, so those bugs and questions stand. I read it again, and drove the
released page in Chromium with a mouse, keys and touch. I tried the cursor, the timeline's dots at
four widths, searching All shifts, 800 shifts with 110 changes in a row, and a shift with over 200
findings. I also tried pairing by hand and then redating the shift, spells that overlap, exclusions
within an episode, typed changes, odd years and time zones, Undo under a dialog, going Back after
another tab had saved, closing the tab on a note, printing 144 reports to PDF, and pasting four weeks
of reports. Nothing panicked, no saved shift was lost, and no claim was false on the page. The
slowest steps were the largest pastes, at about 7 s.

The cases use the same shift, reports and A as above. "Fog 12:00–13:00" means 0300 in those reports.

### Bugs, worst first

**1. Clicking a reading's dot can exclude a different reading.** With A, in a window 1,280 pixels
wide, add these, and click the middle of the visibility dot of 09:52:

    EGXX 080952Z 24008KT 0300 FG BKN020
    EGXX 081000Z 24008KT 0300 FG BKN020

- *Right:* 09:52 is excluded, and the Miss is 30 min, 10:00–10:30. README.md says "Click a faulty
  reading to exclude it", and the two dots are drawn apart.
- *Seen:* 10:00 is excluded and 09:52 stays, so the Miss is 8 min, 09:52–10:00. The report that was
  sound is now on record as faulty. A mouse's tooltip does name 10:00.
- At that width it happens wherever a like reading follows within 10 minutes, as after a SPECI. At
  390 pixels, in a 06:00–06:00 shift with steady half-hourly reports, the middle of every dot but
  the last belongs to a later one. A tap on the wind of 10:00 excluded that of 10:30.

**2. Another airfield's TAF is accepted if its code spells weather.** Paste these two lines, which
have no "=" between them:

    TAF EGXX 080500Z 0806/0906 24008KT 9999 BKN020
    SAVC 081100Z 0812/0912 24008KT 0300 FG BKN020

- *Right:* the paste is refused, as README.md says, and as it is with EGYY in place of SAVC.
- *Seen:* "Read 2 TAFs", with no warning. The second takes over at 12:00, and gives a False alarm,
  "good for 6 h". It's the same with VAPO and SARE, and all three are real airfields. Unlike bug 2
  above, no punctuation touches the code.

**3. A TAF that's indented with no-break spaces is misread.** Text from an email or a web page may
have these. Paste A, and then this on a new line, after two U+00A0 characters:

    PROB30 TEMPO 0810/0812 0300 FG

- *Right:* no finding, as with ordinary spaces, which look just the same. README.md says that PROB
  groups aren't scored.
- *Seen:* "Not understood, and so ignored: PROB30", but the rest is scored as a plain TEMPO, and is
  a False alarm, 10:00–12:00.
- With `FM081200 24008KT 0300 FG BKN020` there instead, and fog from 12:00, that sound group is "Not
  understood", and a forecast that was On time becomes a Miss of 6 h.

**4. Searching All shifts for a date, as the page writes it, adds up other days too.** On a first
visit, open All shifts and search for `7 Jan 2027`.

- *Right:* that one shift, and the scorecard 2 1 0 2 1 1. That's what `2027-01-07` gives, but the
  table never shows a date in that form.
- *Seen:* "Totals for 3 of 3 shifts", with those of 4 and 5 January, and 5 2 0 2 1 1. With two
  shifts a day, `20 Mar 2026` gave all 62 of that month, though `12 Mar 2026` gave its two.

### For the owner to decide

I saw each of these too. They follow README.md, or lie in a gap that it leaves.

1. **Should two wrong forecasts, paired by hand, be On time?** Take A with
   `TEMPO 0807/0808 0300 FG TEMPO 0816/0817 0300 FG`, and fog 12:00–13:00. It's a False alarm and a
   Late. Pair the first spell with the fog too, and both become one On time, "right for the start,
   and was right for the end", with a Miss inside it. The nearer spell was three hours from the
   fog.
2. **Should excluding a reading split one fog in two?** With A, hourly reports and fog 09:00–14:00,
   excluding the visibility of 11:00 turns one Miss into two. If the fog was forecast for 09:00–11:00
   by two FMs, it turns "3 h early for the end" into On time, "right for the end", and a Miss, though
   the fog wasn't seen to clear until 14:00.
3. **Should a change that's typed into a TAF be kept to its period?** With A, add a gradual change to
   300 m for 02:00–04:00. A only has those hours on 9 January, but the change goes to 8 January,
   with no warning, and makes a False alarm of 12 h. And editing `TEMPO 0806/0906` to end at 12:00
   lengthens it to 9 January, past the TAF's end.
4. **Should All shifts count the same hours twice, or count the samples?** A second shift with the
   same airfield, date and hours is taken with no warning. Its Miss and its minutes are added again,
   under "Every minute, counted once". The samples are in the totals too, until each is deleted.
5. **Should a spell's share depend on the changes that overlap it?** With fog all day, A with
   `TEMPO 0806/0812 0300 FG BECMG 0809/0812 0300 FG` is "Seen 50%" and isn't flagged, though the fog
   filled all three hours that only the spell allowed. And with fog 08:00–10:00, A with
   `TEMPO 0806/0818 1200 BR TEMPO 0808/0810 0100 FG` has its second spell flagged, though 100 m was
   never seen and the first allows bad visibility.
6. **Should fog that's forecast by two gradual changes, and never comes, be Acceptable?** A with
   `BECMG 0808/0810 0300 FG BECMG 0810/0812 9999` has fog at 10:00, and counts as no false alarm.
7. **Should the paste list every skipped METAR that may be in the shift?** It gives only the first
   four reasons, which in a whole day's reports are all "outside the shift". So a report that wraps
   after `FEW002`, with `BKN003` on its next line, is taken as "No ceiling", and the only sign is
   that 20 lines are skipped and not 19.
8. **Should `M1/4SM` be below a quarter of a mile?** It means less than that, but is read as 402 m,
   just as `1/4SM` is. With "Visibility below" at 402 m or less, that fog is "Right, good".
9. **Should changing a shift's airfield warn?** Edit EGXX to EGYY, and EGXX's TAF and reports are
   scored as EGYY's, with nothing to show where they came from.
