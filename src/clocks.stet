// Estimates how coarse each disk's clock was, from the times that it left behind.
//
// A timestamp is coarse in two ways. The kernel reads a clock that may move only once per *tick*,
// and the file system then stores that reading on a *grid*, such as whole seconds.
import ./evidence { File }
import ./times { Instant, Stamp, microsecond, millisecond, second }

// The grids that file systems use, finest first. Each divides the next.
pub table Grid        | nanos: Int {
  nanosecond          | 1
  hundred_nanoseconds | 100
  one_microsecond     | microsecond
  one_millisecond     | millisecond
  ten_milliseconds    | 10 * millisecond
  one_second          | second
  two_seconds         | 2 * second
}

// The ticks that kernels use, coarsest first. `assumed` is the coarsest that Linux has, and stands
// in when the times show none of them.
pub table Tick | nanos: Int {
  hz_64        | 15_625_000
  hz_100       | 10_000_000
  hz_250       | 4_000_000
  hz_300       | 3_333_333
  hz_1000      | 1_000_000
  assumed      | 10_000_000
}

// How far a reading can be behind the real time. The kernel adds only whole ticks to its clock, so
// that may be nearly a tick behind when it's updated, and then it stands still for another.
pub fn Tick.lag(self) -> Int { 2 * @nanos }

// A disk may keep each kind of time on its own grid, as FAT does. A kind that no file has is
// absent.
pub data DiskClock { tick: Tick, grids: Map<Stamp, Grid> }

// Returns the clock of each device.
pub fn estimate(files: [File]) -> Map<Int, DiskClock> {
  var samples = Map<Int, Map<Stamp, List<Instant>>>()
  for file in files {
    edit of_disk = samples.get_or_insert(file.status.id.device, Map())
    for stamp in Stamp.all {
      if file.time(stamp) is some(at) { of_disk.get_or_insert(stamp, []).push(at) }
    }
  }

  Map.of_pairs(samples.map((device, of_disk) => (device, clock_of(of_disk))))
}

fn clock_of(samples: Map<Stamp, List<Instant>>) -> DiskClock {
  // Any program can set a modification time, so those say nothing of the kernel's tick.
  var readings = List<Instant>()
  for stamp, instants in samples {
    if stamp != :modified { readings.extend(instants) }
  }

  DiskClock {
    tick: tick_of(readings),
    grids: Map.of_pairs(samples.map((stamp, instants) => (stamp, grid_of(instants)))),
  }
}

// Returns the coarsest grid that all of the times are on. A few times may be on a coarser one than
// their disk's by chance, which only makes for more ties.
pub fn grid_of(instants: [Instant]) -> Grid {
  claim every at in instants { at % result.nanos == 0 }

  // The estimate is never finer than the grid that the disk really has.
  claim every real: Grid {
    if instants.all(at => at % real.nanos == 0) { result.nanos >= real.nanos }
  }

  var coarsest = Grid.nanosecond
  for grid in Grid.all {
    if is_on(instants, grid) { coarsest = grid }
  }

  coarsest
}

fn is_on(instants: [Instant], grid: Grid) -> Bool { instants.all(at => at % grid.nanos == 0) }

// Since Linux 6.13 some readings come from a finer clock, so not every gap is in whole ticks, and
// the shortest say nothing.
const shortest_gap = 500 * microsecond

// A clock's drift may hide its tick over a long gap, but a quiet job leaves few short ones.
const longest_gaps = [200 * millisecond, 10 * second]

// Readings of a ticking clock are a whole number of ticks apart. Returns the coarsest tick that
// shows in the gaps between neighboring readings.
fn tick_of(take readings: List<Instant>) -> Tick {
  readings.sort()

  // Times on a grid are whole steps of it apart anyway, so a tick no coarser than that can't show.
  grid = grid_of(readings)
  for longest in longest_gaps {
    gaps = gaps_between(readings, longest)
    for tick in Tick.all {
      if tick != :assumed and tick.nanos > grid.nanos and shows_in(gaps, tick) { return tick }
    }
  }

  :assumed
}

// Ten milliseconds are also ten ticks of one. So that a chance fit can't make a clock seem finer
// than it is, some of the gaps have to fit no coarser tick.
fn shows_in(gaps: [Int], tick: Tick) -> Bool {
  fitting = gaps.filter(gap => is_whole_ticks(gap, tick))
  its_own = fitting.count(gap => {
    not Tick.all.any(other => other.nanos > tick.nanos and is_whole_ticks(gap, other))
  })

  fitting.size >= 4 and fitting.size * 2 >= gaps.size and its_own >= 2
}

fn gaps_between(readings: [Instant], longest: Int) -> List<Int> {
  var gaps = List<Int>()
  for index in 1..readings.size {
    gap = readings[index] - readings[index - 1]
    if shortest_gap <= gap <= longest { gaps.push(Int(gap)) }
  }

  gaps
}

// A hundredth of a tick is allowed for drift.
fn is_whole_ticks(gap: Int, tick: Tick) -> Bool {
  over = gap % tick.nanos
  min(over, tick.nanos - over) <= tick.nanos / 100
}
