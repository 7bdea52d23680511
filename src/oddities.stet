// Finds the times of a file that can't be taken at face value.
import ./clocks { DiskClock }
import ./evidence { File }
import ./reversals { Reversal }
import ./terminals { Excuse }
import ./times { Instant, Stamp, millisecond, second }
import ./windows { earliest, is_within_margin, latest }

// Only what ordinary writing with a steady clock can't produce counts as altered. A steady clock
// can be ahead of this machine's, and can land on a whole second.
pub type Oddity = altered(Reversal) | terminal_write(Excuse) | in_future | whole_second

// These are in the order of the report's sections.
pub const all: List<Oddity> = Reversal.all.map(reversal => Oddity.altered(reversal))
  + Excuse.all.map(excuse => Oddity.terminal_write(excuse))
  + [Oddity.in_future, Oddity.whole_second]

pub fn Oddity.is_altered(self) -> Bool { self is :altered(_) }

pub fn Oddity.title(self) -> Str {
  match self {
    :altered(reversal) => reversal.title
    :terminal_write(excuse) => excuse.reversal.title
    :in_future => "later than the scan"
    :whole_second => "modified on an exact second"
  }
}

// An oddity, and one of the times that it casts doubt on.
pub data Finding { oddity: Oddity, stamp: Stamp }

// Whether ordinary use could have made the file at `birth`, and last written and changed it at
// these moments, going by the margins of its times.
pub spec fn is_ordinary(
  file: File,
  clock: DiskClock,
  birth: i128,
  write: i128,
  change: i128,
) -> Bool {
  birth <= write
    and birth <= change
    and (write <= change or terminals.may_be_terminal(file))
    and (if file.birth is :at(at) { is_within_margin(clock, :born, birth, at) })
    and is_within_margin(clock, :changed, change, file.status.changed)
    and (is_within_margin(clock, :modified, write, file.status.modified)
      or terminals.could_date(file, clock, write))
}

spec fn came_before(file: File, first: Stamp, then: Stamp, clock: DiskClock) -> Bool {
  file.time(first) is some(one)
    and file.time(then) is some(other)
    and latest(one, first, clock) < earliest(other, then, clock)
}

// Whether the file has this reversal, and it casts doubt on this time.
spec fn is_reversed(reversal: Reversal, stamp: Stamp, file: File, clock: DiskClock) -> Bool {
  match reversal {
    :modified_before_born => stamp == :modified and came_before(file, :modified, :born, clock)
    :modified_after_changed => stamp == :modified and came_before(file, :changed, :modified, clock)
    :changed_before_born => stamp != :modified and came_before(file, :changed, :born, clock)
  }
}

// What each oddity means, and which times it casts doubt on.
pub spec fn applies(finding: Finding, file: File, clock: DiskClock, scan_ended: Instant) -> Bool {
  stamp = finding.stamp
  match finding.oddity {
    :altered(reversal) =>
      is_reversed(reversal, stamp, file, clock) and not terminals.excuses(reversal, file, clock)
    :terminal_write(excuse) => is_reversed(excuse.reversal, stamp, file, clock)
      and terminals.excuses(excuse.reversal, file, clock)
    :in_future => file.time(stamp) is some(at) and earliest(at, stamp, clock) > scan_ended
    :whole_second => stamp == :modified
      and file.status.modified % 1_000_000_000 == 0
      and file.status.changed % 1_000_000 != 0
  }
}

pub fn find(file: File, clock: DiskClock, scan_ended: Instant) -> List<Finding> {
  // Nothing that ordinary writing leaves behind is called altered, whatever the kind of file.
  claim every birth: i128, write: i128, change: i128 {
    if is_ordinary(file, clock, birth, write, change) {
      every finding in result { not finding.oddity.is_altered() }
    }
  }

  // Nothing is reported that isn't so.
  claim every finding in result { applies(finding, file, clock, scan_ended) }

  // Every alteration is reported, and every time with a lesser oddity is reported for something.
  claim every odd: Finding {
    if file.disturbance is none and applies(odd, file, clock, scan_ended) {
      any finding in result {
        finding.stamp == odd.stamp and (finding.oddity == odd.oddity or not odd.oddity.is_altered())
      }
    }
  }

  // The system reads a file's times one by one, so during a write they needn't belong together.
  if file.disturbance is not none { return [] }

  born = file.time(:born).map(at => windows.on_disk(at, :born, clock))
  modified = windows.on_disk(file.status.modified, :modified, clock)
  changed = windows.on_disk(file.status.changed, :changed, clock)
  var findings = reversals.contradictions(born, modified, changed).map(found => {
    Finding { oddity: judge(found.reversal, file, clock), stamp: found.stamp }
  })

  // The lesser oddities add nothing to a time that's already in doubt.
  for stamp in Stamp.all {
    if not findings.any(finding => finding.stamp == stamp)
        and lesser_oddity(file, stamp, clock, scan_ended) is some(oddity) {
      findings.push(Finding { oddity, stamp })
    }
  }

  findings
}

// Times that are out of order count as altered, with just this exception.
fn judge(reversal: Reversal, file: File, clock: DiskClock) -> Oddity {
  excuse = terminals.excuse_for(reversal, file, clock) else return :altered(reversal)
  :terminal_write(excuse)
}

fn lesser_oddity(file: File, stamp: Stamp, clock: DiskClock, scan_ended: Instant) -> Oddity? {
  at = try file.time(stamp)
  if windows.on_disk(at, stamp, clock).earliest > scan_ended { return :in_future }

  has_fine_clock = file.status.changed % millisecond != 0
  if stamp == :modified and at % second == 0 and has_fine_clock { return :whole_second }
  none
}

pub fn Oddity.explanations(self) -> List<Text> {
  match self {
    :altered(reversal) => reversal.explanations()
    :terminal_write(excuse) => excuse.explanations()
    :in_future => [
      "a file server whose clock is ahead of this machine's",
      "a clock that has been set back since",
    ]
    :whole_second => [
      "a copy or an archive that preserved the time without its fraction (scp -p, tar, zip)",
      "a program that set the time, such as touch -d",
      "chance",
    ]
  }
}
