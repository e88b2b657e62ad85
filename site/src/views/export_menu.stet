// Ways to take a review or the whole archive out of the page, and to bring an archive back.
import browser
import icons { Icon }
import json
import uploads
import widgets/dialog
import widgets/menus
import widgets/toasts
import ../backup { read_backup }
import ../office
import ../report { report_text }
import ../rules/shift { Shift }

pub view ExportMenu(shift: Shift) {
  live text = report_text(shift, office.reviews, office.standards)

  <menus.Menu class="ghost small">
    view label() { <Icon name={icons.share}/>"Share review" }
    <menus.MenuItem on.click={copy_review(@text)}>"Copy as text"</menus.MenuItem>
    <menus.MenuItem on.click={Files.download(File([@text], "{shift.airfield}-{shift.date}.txt"))}>
      "Download as text"
    </menus.MenuItem>
    <menus.MenuItem on.click={Window.print()}>"Print"</menus.MenuItem>
  </menus.Menu>
}

action copy_review(text: Text) {
  skip if running

  if await Clipboard.write(text) {
    toasts.show("The review is copied.", kind: :success)
  } else {
    toasts.show("This browser wouldn't copy it. Download it instead.", kind: :error)
  }
}

pub view BackupButton() {
  <button
    class="ghost small"
    on.click={Files.download(File([json.encode(office.saved)], "hindsight-backup.json"))}
  >
    <Icon name={icons.download}/>"Download a backup"
  </button>
}

pub view RestoreButton() {
  <uploads.FileButton
    class="ghost small"
    accept=".json"
    multiple={false}
    on.files={for file in value { restore(file) }}
  >
    <Icon name={icons.upload}/>"Restore a backup"
  </uploads.FileButton>
}

action restore(file: File) {
  skip if running

  text = await Files.read_text(file) else ""
  backup = read_backup(text) catch e {
    toasts.show(e.message, kind: :error)
    return
  }

  detail = "Its thresholds and its {backup.shifts.size.with_noun("shift", "shifts")} replace everything here."
  if await dialog.confirm(
    "Restore this backup?",
    detail: detail,
    accept: "Replace",
    is_destructive: true,
  ) {
    office.replace_archive(backup)
  }
}
