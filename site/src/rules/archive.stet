// All that an office keeps: its standards, and its shifts by their ids.
import json { Json }
import ./shift { Shift }
import ./standards { Standards }

pub data Archive { standards: Standards, shifts: Map<Text, Shift> }
pub Archive is Json { is_saved = true }

pub fn Archive.newest_first(self) -> List<Text> {
  claim is_permutation(result, @shifts.keys())

  @shifts.keys().sorted_by(id => (@shifts[id].date, @shifts[id].hours.from)).reversed()
}
