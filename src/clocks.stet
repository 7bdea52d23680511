// Estimates how coarse each disk's clock was, from the times that it left behind.
//
// A timestamp is coarse in two ways. The kernel reads a clock that may move only once per *tick*,
// and the file system then stores that reading on a *grid*, such as whole seconds.
import ./evidence { File }
import ./times { Instant, Stamp, microsecond, millisecond, second }

// The grids that file systems use, finest first. Each divides the next.
pub table Grid        | nanos: Int {
  nanosecond          | 1
  hundred_nanoseconds | 100
  one_microsecond     | microsecond
  one_millisecond     | millisecond
  ten_milliseconds    | 10 * millisecond
  one_second          | second
  two_seconds         | 2 * second
}

// The ticks that kernels use, coarsest first. When the times show none of them, the coarsest that
// could have left them is assumed: Linux's, unless they're in units that Windows could have
// written.
pub table Tick    | nanos: Int | is_assumed: Bool {
  hz_64           | 15_625_000 | false
  hz_100          | 10_000_000 | false
  hz_250          | 4_000_000  | false
  hz_300          | 3_333_333  | false
  hz_1000         | 1_000_000  | false
  assumed         | 10_000_000 | true
  assumed_windows | 15_625_000 | true
}

// How far a reading can be behind the real time. The kernel adds only whole ticks to its clock, so
// that may be nearly a tick behind when it's updated, and then it stands still for another.
pub fn Tick.lag(self) -> Int { 2 * @nanos }

// A disk may keep each kind of time on its own grid, as FAT does. A kind that no file has is
// absent.
pub data DiskClock { tick: Tick, grids: Map<Stamp, Grid> }

// Whether a file on this disk has this time.
pub spec fn is_found(files: [File], device: Int, stamp: Stamp, at: Instant) -> Bool {
  any file in files {
    file.status.id.device == device and file.time(stamp) == some(at)
  }
}

// Whether this disk's times of one kind are all on the grid.
pub spec fn stores_on(files: [File], device: Int, stamp: Stamp, grid: Grid) -> Bool {
  every at: Instant {
    if is_found(files, device, stamp, at) { at % grid.nanos == 0 }
  }
}

// Whether this disk's birth and change times, apart from a stray one, are readings of one clock.
spec fn ticks_by(files: [File], device: Int, tick: Tick, start: Instant, stray: Instant) -> Bool {
  every at: Instant {
    if is_found(files, device, :born, at) or is_found(files, device, :changed, at) {
      can_read(tick, at) and (at == stray or is_on_beat(at, start, tick))
    }
  }
}

// The estimate is the coarsest grid that this disk's times are on, whatever other disks hold.
pub spec fn is_right_grid(estimated: Grid?, files: [File], device: Int, stamp: Stamp) -> Bool {
  opaque
  grid = estimated else return every at: Instant { not is_found(files, device, stamp, at) }
  stores_on(files, device, stamp, grid) and every real: Grid {
    if stores_on(files, device, stamp, real) { grid.nanos >= real.nanos }
  }
}

// Only Windows ticks at 64 Hz, and it counts in units of 100 ns.
spec fn can_read(tick: Tick, at: Instant) -> Bool {
  opaque
  tick.nanos != Tick.hz_64.nanos or at % 100 == 0
}

spec fn is_no_finer_tick(estimated: Tick, files: [File], device: Int) -> Bool {
  opaque
  every real: Tick, start: Instant, stray: Instant {
    if ticks_by(files, device, real, start, stray) { estimated.nanos >= real.nanos }
  }
}

pub spec fn describes(clock: DiskClock, files: [File], device: Int) -> Bool {
  is_no_finer_tick(clock.tick, files, device)
    and is_right_grid(clock.grids.get(:born), files, device, :born)
    and is_right_grid(clock.grids.get(:modified), files, device, :modified)
    and is_right_grid(clock.grids.get(:changed), files, device, :changed)
}

// Returns the clock of each device.
pub fn estimate(files: [File]) -> Map<Int, DiskClock> {
  claim every file in files { result.has(file.status.id.device) }
  claim every device, clock in result { describes(clock, files, device) }

  indexes = List.filled_by(files.size, index => index)
  var clocks = Map<Int, DiskClock>()
  for device, on_disk in indexes.group_by(index => files[index].status.id.device) {
    clocks[device] = clock_of(files, device, on_disk)
  }

  clocks
}

// Whether these are the positions of just this disk's files.
spec fn are_on_disk(files: [File], device: Int, positions: [Int]) -> Bool {
  (every index in positions {
    0 <= index < files.size and files[index].status.id.device == device
  })
    and every index, file in files {
      if file.status.id.device == device { positions.has(index) }
    }
}

fn clock_of(files: [File], device: Int, on_disk: [Int]) -> DiskClock {
  proved require are_on_disk(files, device, on_disk)
  claim describes(result, files, device)

  var grids = Map<Stamp, Grid>()
  for stamp in Stamp.all {
    if disk_grid(files, device, on_disk, stamp) is some(grid) { grids[stamp] = grid }
  }

  DiskClock { tick: disk_tick(files, device, on_disk), grids }
}

fn disk_grid(files: [File], device: Int, on_disk: [Int], stamp: Stamp) -> Grid? {
  proved require are_on_disk(files, device, on_disk)
  claim is_right_grid(result, files, device, stamp)

  instants = times_of(files, device, on_disk, stamp)
  if instants.is_empty() { none } else { grid_of(instants) }
}

// Any program can set a modification time, so those say nothing of the kernel's tick.
fn disk_tick(files: [File], device: Int, on_disk: [Int]) -> Tick {
  proved require are_on_disk(files, device, on_disk)
  claim is_no_finer_tick(result, files, device)

  readings = times_of(files, device, on_disk, :born) + times_of(files, device, on_disk, :changed)

  prove every real: Tick, start: Instant, stray: Instant {
    if ticks_by(files, device, real, start, stray) {
      is_ticking(readings, real, start, stray) and readings.all(at => can_read(real, at))
    }
  }

  tick_of(readings)
}

fn times_of(files: [File], device: Int, on_disk: [Int], stamp: Stamp) -> List<Instant> {
  proved require are_on_disk(files, device, on_disk)
  claim every at: Instant { result.has(at) == is_found(files, device, stamp, at) }

  on_disk.filter_map(index => files[index].time(stamp))
}

// Returns the coarsest grid that all of the times are on. A few times may be on a coarser one than
// their disk's by chance, which only makes for more ties.
pub fn grid_of(instants: [Instant]) -> Grid {
  claim every at in instants { at % result.nanos == 0 }

  // The estimate is never finer than the grid that the disk really has.
  claim every real: Grid {
    if instants.all(at => at % real.nanos == 0) { result.nanos >= real.nanos }
  }

  var coarsest = Grid.nanosecond
  for grid in Grid.all {
    if is_on(instants, grid) { coarsest = grid }
  }

  coarsest
}

fn is_on(instants: [Instant], grid: Grid) -> Bool { instants.all(at => at % grid.nanos == 0) }

// Since Linux 6.13 some readings come from a finer clock, so not every gap is in whole ticks, and
// the shortest say nothing.
const shortest_gap = 500 * microsecond

// A clock's drift may hide its tick over a long gap, but a quiet job leaves few short ones.
const longest_gap = 10 * second
const longest_gaps = [200 * millisecond, longest_gap]

// The time between two neighboring readings.
data Gap { from: Instant, to: Instant } where shortest_gap <= to - from <= longest_gap

fn Gap.nanos(self) -> Int { Int(@to - @from) }

// Whether a clock that keeps this tick without drifting, and once read `start`, could read `at`.
spec fn is_on_beat(at: Instant, start: Instant, tick: Tick) -> Bool {
  opaque
  (at - start) % tick.nanos == 0
}

spec fn is_ticking(readings: [Instant], tick: Tick, start: Instant, stray: Instant) -> Bool {
  every at in readings { at == stray or is_on_beat(at, start, tick) }
}

fn tick_of(take readings: List<Instant>) -> Tick {
  // A clock is never taken for a finer one, even if one reading came from elsewhere.
  claim every real: Tick, start: Instant, stray: Instant {
    if is_ticking(old readings, real, start, stray)
        and (old readings).all(at => can_read(real, at)) {
      result.nanos >= real.nanos
    }
  }

  assumed = coarsest_tick(readings)
  shown_tick(readings) else assumed
}

fn coarsest_tick(readings: [Instant]) -> Tick {
  claim every real: Tick {
    if readings.all(at => can_read(real, at)) { result.nanos >= real.nanos }
  }

  if is_on(readings, :hundred_nanoseconds) { :assumed_windows } else { :assumed }
}

// Readings of a ticking clock are a whole number of ticks apart. Returns the coarsest tick that
// shows in the gaps between neighboring readings.
fn shown_tick(take readings: List<Instant>) -> Tick? {
  claim every real: Tick, start: Instant, stray: Instant {
    if result is some(tick) and is_ticking(old readings, real, start, stray) {
      tick.nanos >= real.nanos
    }
  }

  readings.sort()

  // Times on a grid are whole steps of it apart anyway, so a tick no coarser than that can't show.
  grid = grid_of(readings)
  for longest in longest_gaps {
    gaps = gaps_between(readings, longest)
    prove every real: Tick, start: Instant, stray: Instant {
      if is_ticking(old readings, real, start, stray) {
        every gap in gaps { is_explained(gap, real, start, stray) }
      }
    }

    for tick in Tick.all {
      if not tick.is_assumed and tick.nanos > grid.nanos and shows_in(gaps, tick) { return tick }
    }
  }

  none
}

// Whether the gap is between two of this clock's readings, or else has the stray one at an end.
spec fn is_explained(gap: Gap, tick: Tick, start: Instant, stray: Instant) -> Bool {
  gap.from == stray
    or gap.to == stray
    or (is_on_beat(gap.from, start, tick) and is_on_beat(gap.to, start, tick))
}

fn shows_in(gaps: [Gap], tick: Tick) -> Bool {
  claim every real: Tick, start: Instant, stray: Instant {
    if result and every gap in gaps { is_explained(gap, real, start, stray) } {
      tick.nanos >= real.nanos
    }
  }

  fitting = fitting_gaps(gaps, tick)
  if fitting.size < 4 or fitting.size * 2 < gaps.size { return false }

  // Ten milliseconds are also ten ticks of one, so two gaps have to fit no coarser tick. One stray
  // reading can split a gap into two such, so they mustn't be neighbors.
  early = fitting.first_where(gap => fits_none_coarser(gap, tick)) else return false
  fitting.any(late => early.to < late.from and fits_none_coarser(late, tick))
}

fn fits_none_coarser(gap: Gap, tick: Tick) -> Bool {
  claim every real: Tick, start: Instant {
    if result and is_on_beat(gap.from, start, real) and is_on_beat(gap.to, start, real) {
      tick.nanos >= real.nanos
    }
  }

  not Tick.all.any(other => other.nanos > tick.nanos and is_whole_ticks(gap, other))
}

// A tick that's finer than the assumed one narrows the margins, so a rough fit won't do. Fine
// readings often fit roughly, by chance or because the job kept a beat of its own. Only a clock's
// own ticks are all the same length to within nanoseconds.
fn fitting_gaps(gaps: [Gap], tick: Tick) -> List<Gap> {
  claim every gap in result { gaps.has(gap) }

  rough = gaps.filter(gap => is_whole_ticks(gap, tick))
  if rough.is_empty() or tick.nanos >= Tick.assumed.nanos { return rough }

  by_drift = rough.sorted_by(gap => F64(gap.nanos()) / F64(ticks_in(gap, tick)))
  typical = by_drift[by_drift.size / 2]
  rough.filter(gap => have_same_drift(gap, typical, tick))
}

// Allows for the rounding of a gap's two readings.
const jitter_nanos = 5

// Whether both gaps are whole ticks of one length.
fn have_same_drift(one: Gap, other: Gap, tick: Tick) -> Bool {
  (ticks, other_ticks) = (ticks_in(one, tick), ticks_in(other, tick))
  mismatch = one.nanos() * other_ticks - other.nanos() * ticks
  mismatch.abs() <= jitter_nanos * (ticks + other_ticks)
}

fn ticks_in(gap: Gap, tick: Tick) -> Int { (gap.nanos() + tick.nanos / 2) / tick.nanos }

fn gaps_between(readings: [Instant], longest: Int) -> List<Gap> {
  claim every gap in result { readings.has(gap.from) and readings.has(gap.to) }

  var gaps = List<Gap>()
  for index in 1..readings.size {
    (from, to) = (readings[index - 1], readings[index])
    if shortest_gap <= to - from <= longest { gaps.push(Gap { from, to }) }
  }

  gaps
}

// A hundredth of a tick is allowed for drift.
fn is_whole_ticks(gap: Gap, tick: Tick) -> Bool {
  over = gap.nanos() % tick.nanos
  min(over, tick.nanos - over) <= tick.nanos / 100
}
