// The page's state: the archive, which is saved in the browser, and the shift that's open.
import storage
import ./rules/review { review_all }
import ./samples { sample_archive }

live store = storage.slot("archive", sample_archive())

pub live archive = @store.value
pub live standards = @archive.standards
pub live open_id = @archive.newest_first().first()
pub live shift = if @open_id is some(id) { @archive.shifts.get(id) } else { none }
pub live reviews = if @shift is some(open) { review_all(open, @standards) } else { [] }
