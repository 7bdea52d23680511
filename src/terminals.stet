// The one kind of ordinary writing that leaves a file's times out of order. A write to a terminal
// sets only the modification time, and cuts it to a whole second. Any device may be a terminal.
import ./clocks { DiskClock }
import ./evidence { File }
import ./reversals { Reversal }
import ./times { second }
import ./windows

// How a write to a terminal leaves this reversal.
pub table Excuse | reversal: Reversal      | how: Str {
  cut_to_second  | :modified_before_born   | "which Linux dates by the whole second"
  not_a_change   | :modified_after_changed | "which Linux doesn't record as a change"
}

pub fn excuse_for(reversal: Reversal, file: File, clock: DiskClock) -> Excuse? {
  if file.status.kind is not :char_device | :block_device { return none }

  match reversal {
    :modified_before_born => if may_be_cut(file, clock) { :cut_to_second } else { none }
    :modified_after_changed => :not_a_change
    :changed_before_born => none
  }
}

// Whether the modification time is a whole second that may have included the file's birth.
fn may_be_cut(file: File, clock: DiskClock) -> Bool {
  :at(born) = file.birth else return false
  at = file.status.modified
  whole_second = windows.around(at, :one_second, clock.tick)
  at % second == 0 and not whole_second.precedes(windows.on_disk(born, :born, clock))
}

pub fn Excuse.explanations(self) -> List<Text> {
  ["a write to a terminal, {@how}"] + @reversal.explanations()
}

// The claims state the exception in the terms below, and not by the functions above.

pub spec fn may_be_terminal(file: File) -> Bool { file.status.kind is :char_device | :block_device }

// Whether a write to a terminal at this moment could have left the file's modification time.
pub spec fn could_date(file: File, clock: DiskClock, write: i128) -> Bool {
  modified = file.status.modified
  may_be_terminal(file)
    and modified % 1_000_000_000 == 0
    and modified <= write <= modified + 1_000_000_000 + 2 * clock.tick.nanos
}

// Whether a write to a terminal could have left the file with this reversal.
pub spec fn excuses(reversal: Reversal, file: File, clock: DiskClock) -> Bool {
  modified = file.status.modified
  may_be_terminal(file) and match reversal {
    :modified_before_born => modified % 1_000_000_000 == 0
      and file.birth is :at(born)
      and windows.earliest(born, :born, clock) <= modified + 1_000_000_000 + 2 * clock.tick.nanos
    :modified_after_changed => true
    :changed_before_born => false
  }
}
