// Finds the times of a file that are out of order. Whether that's an alteration is decided later.
//
// With a steady clock, ordinary writing leaves born <= modified <= changed. A write sets the last
// two together, and a rename, a link or a change of mode sets only the last.
import ./times { Stamp }
import ./windows { Window }

// `earlier` is the time that comes first, though it shouldn't.
pub table Reversal       | earlier: Stamp | later: Stamp | title: Str {
  modified_before_born   | :modified      | :born        | "modified before it was born"
  modified_after_changed | :changed       | :modified    | "modified after its last recorded change"
  changed_before_born    | :changed       | :born        | "changed before it was born"
}

// A reversal, and one of the times that it casts doubt on.
pub data Contradiction { reversal: Reversal, stamp: Stamp }

// Whether a birth, a last write and a last change at these moments are ordinary, and fit the times.
spec fn explains(
  birth: i128,
  write: i128,
  change: i128,
  born: Window?,
  modified: Window,
  changed: Window,
) -> Bool {
  birth <= write <= change
    and (if born is some(window) { window.holds(birth) })
    and modified.holds(write)
    and changed.holds(change)
}

// A program can set a modification time and neither of the others, so that one takes the blame.
pub fn contradictions(born: Window?, modified: Window, changed: Window) -> List<Contradiction> {
  claim result.is_empty() == any birth: i128, write: i128, change: i128 {
    explains(birth, write, change, born, modified, changed)
  }

  claim every one: Contradiction {
    result.has(one) == match one.reversal {
      :modified_before_born =>
        one.stamp == :modified and born is some(birth) and modified.latest < birth.earliest
      :modified_after_changed => one.stamp == :modified and changed.latest < modified.earliest
      :changed_before_born =>
        one.stamp != :modified and born is some(birth) and changed.latest < birth.earliest
    }
  }

  var found = List<Contradiction>()
  if born is some(birth) and modified.precedes(birth) {
    found.push(Contradiction { reversal: :modified_before_born, stamp: :modified })
  }

  if changed.precedes(modified) {
    found.push(Contradiction { reversal: :modified_after_changed, stamp: :modified })
  }

  if born is some(birth) and changed.precedes(birth) {
    found.push(Contradiction { reversal: :changed_before_born, stamp: :born })
    found.push(Contradiction { reversal: :changed_before_born, stamp: :changed })
  }

  // Without a contradiction, the earliest moments that are in order explain the times.
  spec first = born?.earliest else modified.earliest
  prove if found.is_empty() {
    explains(first, max(first, modified.earliest), changed.latest, born, modified, changed)
  }

  found
}

pub fn Reversal.explanations(self) -> List<Text> {
  match self {
    :modified_before_born => [
      "a copy that preserved times (cp -p, rsync -t, or mv from another disk), so that the"
        + " modification time is the original's and the birth time is the copy's",
      "an unpacked archive, or a download that kept the server's time",
      "a program that set the time, such as touch -d",
      "a clock that was set back after the file was made",
    ]
    :modified_after_changed => [
      "a program that set the time ahead, such as touch -d",
      "a copy that preserved times from a machine whose clock was ahead",
      "a clock that was set back before a later rename or change of mode",
      "a file system that has no real change time, as FAT doesn't",
    ]
    :changed_before_born => [
      "a clock that was set back after the file was made",
      "a birth time that was set through a file server, or by editing a disk image",
    ]
  }
}
