// The page's state: the archive, which is saved in the browser, and the shift that's open.
import page
import storage
import extra/undo
import ./rules/archive { Archive }
import ./rules/clock { Time }
import ./rules/forecast { Change }
import ./rules/observations { Observation }
import ./rules/pairing { Decision, Link }
import ./rules/review { review_all }
import ./rules/series { Bulletin }
import ./rules/shift { Shift }
import ./rules/standards { Standards }
import ./rules/weather { Amount, Element, PerElement }
import ./samples { sample_archive }

pub table Screen | label: Str {
  review         | "Review"
  list           | "All shifts"
}

// Undo would erase another tab's work, so the history is forgotten when that tab saves.
live store = storage.slot("archive", sample_archive(), on.outside_change: @history.clear())
live chosen = storage.slot<Text>("open shift", "", area: :tab)
var history = undo.History<Archive>.new(max_steps: 100)

pub var screen = Screen.review

pub live saved = @store.value
pub live standards = @saved.standards

pub live open_id: Text? = if @saved.shifts.has(@chosen.value) {
  @chosen.value
} else {
  @saved.newest_first().first()
}

pub live open_shift = if @open_id is some(id) { @saved.shifts.get(id) } else { none }
pub live reviews = if @open_shift is some(found) { review_all(found, @standards) } else { [] }
pub live is_unreadable = @store.is_unreadable
pub live can_undo = @history.can_undo()
pub live can_redo = @history.can_redo()

// The shift that opens by default is then held, so that one from another tab can't take its place.
task hold_open_shift {
  restart on @open_id

  if @open_id is some(id) { @chosen.set(id) }
}

pub fn show(new: Screen) { @screen = new }

pub fn open(id: Str) {
  @chosen.set(id)
  @screen = :review
}

// Every change goes through here, so that each is saved at once and is one step for Undo.
fn change(make_change: pure fn(edit Archive)) {
  before = copy @saved
  @store.change(make_change)
  if @saved != before { @history.record(before) }
}

pub fn change_shift(make_change: pure fn(edit Shift)) {
  id = copy @open_id else return
  change(it => if edit it.shifts.get(id) is some(found) { make_change(edit found) })
}

pub fn undo_change() {
  var restored = copy @saved
  if @history.undo(edit restored) { restore(restored) }
}

pub fn redo_change() {
  var restored = copy @saved
  if @history.redo(edit restored) { restore(restored) }
}

// Opens the shift that a step changes, so that nothing is undone out of sight.
fn restore(restored: Archive) {
  changed =
    restored.shifts.keys().first_where(id => restored.shifts.get(id) != @saved.shifts.get(id))
  @store.set(restored)
  if changed is some(id) { open(id) }
}

pub fn replace_archive(new: Archive) { change(it => it = new) }

pub fn set_note(text: Str) { change_shift(it => it.note = copy text) }

pub fn set_standards(new: Standards) { change(it => it.standards = new) }

pub fn add_shift(new: Shift) {
  id = page.uuid()
  change(it => it.shifts[id] = new)
  open(id)
}

pub fn set_details(details: Shift) {
  change_shift(it => if it.with_details(details) is some(edited) { it = edited })
}

pub fn remove_shift(id: Str) { change(it => it.shifts.retain((other, _) => other != id)) }

pub fn add_bulletins(added: [Bulletin]) {
  change_shift(it => for new in added { it.series.put(new) })
}

pub fn remove_bulletin(issued: Time?) { change_shift(it => it.series.remove(issued)) }

// Each of these edits the forecast that has the issue time.
pub fn set_opening(issued: Time?, opening: PerElement<Amount>) {
  change_shift(it => it.series.revise(issued, found => found.opening = opening))
}

pub fn put_change(issued: Time?, new: Change, replacing: Change?) {
  change_shift(it => it.series.revise(issued, found => found.put(new, replacing)))
}

pub fn remove_change(issued: Time?, removed: Change) {
  change_shift(
    it => it.series.revise(issued, found => found.changes.retain(other => other != removed))
  )
}

pub fn put_observation(new: Observation, replacing: Observation?) {
  change_shift(it => {
    if replacing is some(before) { it.logbook.remove(before.at) }
    it.logbook.put(new)
  })
}

pub fn add_observations(added: [Observation]) {
  change_shift(
    it => for new in added {
      it.logbook.put(new.keeping_exclusions(it.logbook.find(new.at)))
    }
  )
}

pub fn remove_observation(at: Time) { change_shift(it => it.logbook.remove(at)) }

pub fn set_excluded(at: Time, element: Element, is_excluded: Bool) {
  change_shift(it => it.logbook.set_excluded(at, element, is_excluded))
}

pub fn set_paired(element: Element, links: [Link], is_paired: Bool) {
  change_shift(it => for link in links { it.decide(Decision { element, link, is_paired }) })
}
