// Reads a backup, which may have been damaged or edited since it was downloaded.
import json
import ./entry { Problem }
import ./rules/archive { Archive }
import ./codes/groups { clear_visibility }

pub fn read_backup(text: Str) -> Archive {
  // No change is there twice, and no two lasting changes to one element overlap.
  claim if succeeds {
    every _, shift in result.shifts {
      if shift.forecast is some(forecast) { forecast.is_coherent() }
    }
  }

  // Its thresholds never make a calm or a clear view bad weather, and let a reading stand.
  claim if succeeds {
    result.standards.threshold(:wind).state_of(0) == :good
      and result.standards.threshold(:visibility).state_of(clear_visibility) == :good
      and result.standards.hold > 0
  }

  json.try_decode<Archive>(text)
    else fail Problem { message: "That file isn't a Hindsight backup, or it's damaged." }
}
