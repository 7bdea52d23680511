// Finds the times of a file that can't be taken at face value.
//
// With a steady clock, ordinary writing leaves born <= modified <= changed. A write sets the last
// two together, and a rename, a link or a change of mode sets only the last. A write to
// a terminal sets only the modification time, and cuts it to a whole second.
import ./clocks { DiskClock }
import ./evidence { File }
import ./times { Instant, Stamp, millisecond, second }
import ./windows { Window }

// Only what ordinary writing with a steady clock can't produce counts as altered. A steady clock
// can be ahead of this machine's, and can land on a whole second.
pub table Oddity         | is_altered: Bool | title: Str {
  modified_before_born   | true             | "modified before it was born"
  modified_after_changed | true             | "modified after its last recorded change"
  changed_before_born    | true             | "changed before it was born"
  device_before_born     | false            | "modified before it was born"
  device_after_changed   | false            | "modified after its last recorded change"
  in_future              | false            | "later than the scan"
  whole_second           | false            | "modified on an exact second"
}

// An oddity, and one of the times that it casts doubt on.
pub data Finding { oddity: Oddity, stamp: Stamp }

// Whether this clock could have left the timestamp `at` for something that happened at `moment`.
// On a grid of two seconds it may have been rounded up.
pub spec fn could_record(clock: DiskClock, stamp: Stamp, moment: i128, at: Instant) -> Bool {
  clock.grids.get(stamp) is some(grid)
    and (at <= moment <= at + grid.nanos + 2 * clock.tick.nanos
      or (grid == :two_seconds and at - grid.nanos <= moment <= at))
}

// Whether ordinary use could have made the file at `birth`, and last written and changed it at
// these moments. A device may be a terminal, which dates a write by its whole second, and not as a
// change.
pub spec fn is_ordinary(
  file: File,
  clock: DiskClock,
  birth: i128,
  write: i128,
  change: i128,
) -> Bool {
  modified = file.status.modified
  may_be_terminal = file.status.kind is :char_device | :block_device
  birth <= write
    and birth <= change
    and (write <= change or may_be_terminal)
    and (if file.birth is :at(at) { could_record(clock, :born, birth, at) })
    and could_record(clock, :changed, change, file.status.changed)
    and (could_record(clock, :modified, write, modified)
      or (may_be_terminal
        and modified % 1_000_000_000 == 0
        and modified <= write <= modified + 1_000_000_000 + 2 * clock.tick.nanos))
}

// The first moment that the clock could have recorded as this time of the file, and the last.
spec fn earliest(at: Instant, stamp: Stamp, clock: DiskClock) -> Int {
  if clock.grids.get(stamp) == :two_seconds { at - 2 * second } else { at }
}

spec fn latest(at: Instant, stamp: Stamp, clock: DiskClock) -> Int {
  at + (clock.grids.get(stamp)?.nanos else 0) + 2 * clock.tick.nanos
}

spec fn came_before(file: File, first: Stamp, then: Stamp, clock: DiskClock) -> Bool {
  file.time(first) is some(one)
    and file.time(then) is some(other)
    and latest(one, first, clock) < earliest(other, then, clock)
}

// Whether it's a device whose modification time is a whole second that may have included its birth.
spec fn is_cut_at_birth(file: File, clock: DiskClock) -> Bool {
  modified = file.status.modified
  file.status.kind is :char_device | :block_device
    and modified % 1_000_000_000 == 0
    and file.birth is :at(born)
    and earliest(born, :born, clock) <= modified + 1_000_000_000 + 2 * clock.tick.nanos
}

// What each oddity means, and which times it casts doubt on.
pub spec fn applies(finding: Finding, file: File, clock: DiskClock, scan_ended: Instant) -> Bool {
  stamp = finding.stamp
  match finding.oddity {
    :modified_before_born | :device_before_born => stamp == :modified
      and came_before(file, :modified, :born, clock)
      and (finding.oddity == :device_before_born) == is_cut_at_birth(file, clock)
    :modified_after_changed | :device_after_changed => stamp == :modified
      and came_before(file, :changed, :modified, clock)
      and (finding.oddity == :device_after_changed)
        == (file.status.kind is :char_device | :block_device)
    :changed_before_born => stamp != :modified and came_before(file, :changed, :born, clock)
    :in_future => file.time(stamp) is some(at) and earliest(at, stamp, clock) > scan_ended
    :whole_second => stamp == :modified
      and file.status.modified % 1_000_000_000 == 0
      and file.status.changed % 1_000_000 != 0
  }
}

pub fn find(file: File, clock: DiskClock, scan_ended: Instant) -> List<Finding> {
  // Nothing that ordinary writing leaves behind is called altered, whatever the kind of file.
  claim every birth: i128, write: i128, change: i128 {
    if is_ordinary(file, clock, birth, write, change) {
      every finding in result { not finding.oddity.is_altered }
    }
  }

  // Nothing is reported that isn't so.
  claim every finding in result { applies(finding, file, clock, scan_ended) }

  // Every alteration is reported, and every time with a lesser oddity is reported for something.
  claim every odd: Finding {
    if file.disturbance is none and applies(odd, file, clock, scan_ended) {
      any finding in result {
        finding.stamp == odd.stamp and (finding.oddity == odd.oddity or not odd.oddity.is_altered)
      }
    }
  }

  // The system reads a file's times one by one, so during a write they needn't belong together.
  if file.disturbance is not none { return [] }

  born = file.time(:born).map(at => windows.on_disk(at, :born, clock))
  modified = windows.on_disk(file.status.modified, :modified, clock)
  changed = windows.on_disk(file.status.changed, :changed, clock)
  var findings = contradictions(born, modified, changed).map(finding => {
    Finding { ..finding, oddity: allow_for_terminal(finding.oddity, file, born, clock) }
  })

  // The lesser oddities add nothing to a time that's already in doubt.
  for stamp in Stamp.all {
    if not findings.any(finding => finding.stamp == stamp)
        and lesser_oddity(file, stamp, clock, scan_ended) is some(oddity) {
      findings.push(Finding { oddity, stamp })
    }
  }

  findings
}

// Whether a birth, a last write and a last change at these moments are ordinary, and fit the times.
spec fn explains(
  birth: i128,
  write: i128,
  change: i128,
  born: Window?,
  modified: Window,
  changed: Window,
) -> Bool {
  birth <= write <= change
    and (if born is some(window) { window.holds(birth) })
    and modified.holds(write)
    and changed.holds(change)
}

// A program can set a modification time and neither of the others, so that one takes the blame.
fn contradictions(born: Window?, modified: Window, changed: Window) -> List<Finding> {
  claim result.is_empty() == any birth: i128, write: i128, change: i128 {
    explains(birth, write, change, born, modified, changed)
  }

  claim every finding: Finding {
    result.has(finding) == match finding.oddity {
      :modified_before_born =>
        finding.stamp == :modified and born is some(birth) and modified.latest < birth.earliest
      :modified_after_changed => finding.stamp == :modified and changed.latest < modified.earliest
      :changed_before_born =>
        finding.stamp != :modified and born is some(birth) and changed.latest < birth.earliest
      else => false
    }
  }

  var findings = List<Finding>()
  if born is some(birth) and modified.precedes(birth) {
    findings.push(Finding { oddity: :modified_before_born, stamp: :modified })
  }

  if changed.precedes(modified) {
    findings.push(Finding { oddity: :modified_after_changed, stamp: :modified })
  }

  if born is some(birth) and changed.precedes(birth) {
    findings.push(Finding { oddity: :changed_before_born, stamp: :born })
    findings.push(Finding { oddity: :changed_before_born, stamp: :changed })
  }

  // Without a contradiction, the earliest moments that are in order explain the times.
  spec first = born?.earliest else modified.earliest
  prove if findings.is_empty() {
    explains(first, max(first, modified.earliest), changed.latest, born, modified, changed)
  }

  findings
}

// Any device may be a terminal. A contradiction that a write to one explains is only doubtful.
fn allow_for_terminal(oddity: Oddity, file: File, born: Window?, clock: DiskClock) -> Oddity {
  if file.status.kind is not :char_device | :block_device { return oddity }
  if oddity == :modified_after_changed { return :device_after_changed }

  at = file.status.modified
  is_cut = at % second == 0
    and born is some(birth)
    and not windows.around(at, :one_second, clock.tick).precedes(birth)
  if oddity == :modified_before_born and is_cut { :device_before_born } else { oddity }
}

fn lesser_oddity(file: File, stamp: Stamp, clock: DiskClock, scan_ended: Instant) -> Oddity? {
  at = try file.time(stamp)
  if windows.on_disk(at, stamp, clock).earliest > scan_ended { return :in_future }

  has_fine_clock = file.status.changed % millisecond != 0
  if stamp == :modified and at % second == 0 and has_fine_clock { return :whole_second }
  none
}

pub fn Oddity.explanations(self) -> List<Text> {
  match self {
    :modified_before_born => [
      "a copy that preserved times (cp -p, rsync -t, or mv from another disk), so that the"
        + " modification time is the original's and the birth time is the copy's",
      "an unpacked archive, or a download that kept the server's time",
      "a program that set the time, such as touch -d",
      "a clock that was set back after the file was made",
    ]
    :modified_after_changed => [
      "a program that set the time ahead, such as touch -d",
      "a copy that preserved times from a machine whose clock was ahead",
      "a clock that was set back before a later rename or change of mode",
      "a file system that has no real change time, as FAT doesn't",
    ]
    :changed_before_born => [
      "a clock that was set back after the file was made",
      "a birth time that was set through a file server, or by editing a disk image",
    ]
    :device_before_born => ["a write to a terminal, which Linux dates by the whole second"]
      + Oddity.modified_before_born.explanations()
    :device_after_changed => ["a write to a terminal, which Linux doesn't record as a change"]
      + Oddity.modified_after_changed.explanations()
    :in_future => [
      "a file server whose clock is ahead of this machine's",
      "a clock that has been set back since",
    ]
    :whole_second => [
      "a copy or an archive that preserved the time without its fraction (scp -p, tar, zip)",
      "a program that set the time, such as touch -d",
      "chance",
    ]
  }
}
