// Reads a backup, which may have been damaged or edited since it was downloaded.
import json
import ./codes/groups { clear_visibility }
import ./entry { Problem }
import ./rules/archive { Archive }
import ./settings { Setting }
import ./wording { shift_text }

pub fn read_backup(text: Str) -> Archive {
  // No change is there twice, and no two lasting changes to one element overlap.
  claim if succeeds {
    every _, shift in result.shifts {
      every bulletin in shift.series.bulletins {
        if bulletin.content is :forecast(forecast) { forecast.is_coherent() }
      }
    }
  }

  // Its thresholds never make a calm or a clear view bad weather, and let a reading stand.
  claim if succeeds {
    result.standards.threshold(:wind).state_of(0) == :good
      and result.standards.threshold(:visibility).state_of(clear_visibility) == :good
      and result.standards.hold > 0
  }

  archive = json.try_decode<Archive>(text)
    else fail Problem { message: "That file isn't a Hindsight backup, or it's damaged." }
  if Setting.all.first_where(it => not it.allows(archive.standards)) is some(setting) {
    fail Problem { message: "In that backup, “{setting.label}” is out of range." }
  }

  for _, shift in archive.shifts {
    if shift.series.has_conflict() {
      fail Problem {
        message: "In that backup, {shift_text(shift)} has changes that overlap or repeat.",
      }
    }
  }

  archive
}
