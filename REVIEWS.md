# Reviews

## 9 January 2027, of f53e49e

I read all the code and its claims, and tried the page in Chromium. I tried some 50 odd pastes of
TAFs and METARs, the edges of pairing, timing, a spell's share and "Still open", cancellations,
allowances of 0 and 1,440, a shift over New Year, and one with 1,440 reports. I also tried editing
and deleting a shift, Undo, two tabs, full storage, a backup that was cut short, restoring one and
undoing that, printing, a phone's width and 150 random steps. Nothing panicked or was slow, and no
claim was false on the page. All four bugs are in reading what's pasted.

Each case is a shift at EGXX on 8 January 2027, 06:00–18:00, with the default thresholds. Unless it
says otherwise, there's a report every 30 minutes from 06:00 to 17:30, with `24008KT 9999 BKN020`.
A is `TAF EGXX 080500Z 0806/0906 24008KT 9999 BKN020`.

### Bugs, worst first

**1. A time or a year after a TAF becomes its forecast visibility.**

    TAF COR EGXX 080500Z 0806/0906 24008KT 9999 BKN020 BECMG 0810/0812 24012KT COR 0510

- *Right:* no finding, and 720 minutes right. Only the wind changes, and 0510 is the time of the
  correction. README.md says that weather that may belong to something else, such as whatever
  follows an unknown word, is pointed out and ignored.
- *Seen:* no warning, a change to 510 m, and a False alarm, "good for 6 h". It's the same with
  `TX05/0814Z TN01/0906Z` before the `COR`. With `AMD 0510` it says "Not understood, and so ignored:
  AMD", and still takes the 510 m.
- It can also take fog away. With 0300 in every report, the paste below should have every minute
  right. The page names 8, JAN and 11:00 as ignored, takes the year as 2,027 m, and finds a Miss of
  4 h.

      TAF EGXX 080500Z 0806/0906 24008KT 0300 FG BKN020 BECMG 0807/0808 24012KT
      8 Jan 2027 11:00
      TAF EGXX 081100Z 0812/0912 24008KT 0300 FG BKN020

**2. Another airfield's weather is taken as this one's if punctuation touches its code.** With A,
paste this row of a CSV export as METARs:

    EGYY,2027-01-08 09:20,EGYY 080920Z 24008KT 0300 FG BKN020 05/05 Q1013

- *Right:* "It's from EGYY, and not EGXX", as the bare report gets, and no finding.
- *Seen:* "Read 1 observation", with no warning, and a Miss, 09:20–09:30. If EGXX's own row for
  09:20 comes first in the paste, that's the one that's skipped. `"EGYY 080600Z …"` in quotes and
  `EGYY: 080600Z …` are taken too, and so is the TAF `EGYY: 080500Z 0806/0906 24008KT 9999 BKN020`,
  though README.md says that another airfield refuses the paste.

**3. A cloud layer that's all slashes is taken for no ceiling.** Paste
`TAF EGXX 080500Z 0806/0906 24008KT 9999 BKN003`, and just this report:

    EGXX 080600Z AUTO 24008KT 9999 FEW002 ////// 05/05 Q1013

- *Right:* no cloud base, and Not verified, as with `FEW002 BKN///`. The station couldn't measure
  that layer, and README.md says that if a layer that may be the ceiling can't be read, no cloud
  base is taken.
- *Seen:* no warning, "No ceiling", and a False alarm, "good for 1 h". `FEW002 //////CB` and
  `SCT002/// /////////` do the same, and `////// BKN020` is taken as 2,000 ft.

**4. One routine TAF from three days before refuses the whole paste.** Paste this with A:

    TAF EGXX 052300Z 0600/0700 24008KT 9999 BKN020=

- *Right:* it's left out and named, and A is added. README.md says so of a TAF that has no minute of
  the shift, and that's what happens to `051700Z 0518/0618` before it and `060500Z 0606/0706` after.
- *Seen:* it "is refused, so none is added. 052300Z isn't an issue time near this shift". A week of
  six-hourly TAFs, from 2 to 8 January, is refused for this one alone.

### For the owner to decide

I saw each of these. None breaks a rule in README.md's "How it scores".

1. **Should a forecast that runs on stay a False alarm after 30 wrong minutes?** With A,
   `FM081730 24008KT 0300 FG BKN020` is Still open, and `FM081729` is a False alarm. The last ticket
   has no such exception. It's README.md's open question.
2. **Should a spell that's over become Still open by joining one that runs on?** A with
   `TEMPO 0806/0817 0300 FG` is a False alarm of 11 hours. Add
   `TAF AMD EGXX 081725Z 0817/0906 24008KT 9999 BKN020 TEMPO 0817/0823 0300 FG`, and all of
   06:00–18:00 is Still open, with nothing on the scorecard. The ticket joins spells that touch, but
   this one had ended 25 minutes before the other was issued.
3. **Should a TAF be On time for fog that began while none was in force?** With fog 10:00–14:00, A
   and `TAF AMD EGXX 081100Z 0811/0906 24008KT 0300 FG BKN020 BECMG 0813/0815 9999` are After the
   event, with a Miss. Add `TAF AMD EGXX 080900Z 0806/0906 CNL`, and it's On time, "right for the
   start", with no Miss. A shift's first TAF gets the same credit. An earlier ticket asks for this in
   its case 4, but also says that a pair first forecast after its weather began is never on time.
4. **Should an error that the shift cuts short be On time?** With fog reported from 04:00 and
   forecast from 06:30, the pair is On time, "30 min late for the start", with no "at least". Fog
   that's forecast to clear at 17:30 and is still there at 18:00 is On time too.
5. **Should the end of a spell be a False alarm for the next shift?** `TEMPO 0801/0807 0300 FG`, in
   a TAF for 0800/0900, has one of its six hours in this shift, and is a False alarm whatever came
   before 06:00. It's the last ticket's complaint, at the other end of the shift.
6. **Should a change that begins as the shift ends be typeable?** A pasted `TEMPO 0818/0822` makes
   `TEMPO 0814/0818` Still open, but the form refuses a change from 18:00.
7. **Should an edit undo what another tab did meanwhile?** Open an observation for editing, exclude
   its visibility in a second tab, and save a new wind in the first. The exclusion is lost, with no
   warning.
