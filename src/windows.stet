// When an event may really have happened, given a timestamp from a coarse clock.
import ./clocks { DiskClock, Grid, Tick }
import ./times { Instant, Stamp, second }

// Both ends are included.
pub data Window { earliest: i128, latest: i128 } where earliest <= latest

// Whether such a clock could have left the timestamp `at` for something that happened at `moment`.
// Its reading is behind by up to two ticks, and is then rounded down to its grid. Only FAT's grid
// of two seconds may have been rounded up, which Windows does.
pub spec fn could_record(grid: Grid, tick: Tick, moment: i128, at: Instant) -> Bool {
  rounded_down = at <= moment < at + grid.nanos + 2 * tick.nanos
  rounded_up = at - grid.nanos < moment <= at + 2 * tick.nanos
  rounded_down or (grid == :two_seconds and rounded_up)
}

// Whether `moment` is within the margin that this estimate of a clock gives to `at`. Where
// `could_record` is about a real clock, this is about the program's allowance for one. It takes in
// every moment that the real clock could have recorded as `at`, as `review.margin_covers` proves.
pub spec fn is_within_margin(clock: DiskClock, stamp: Stamp, moment: i128, at: Instant) -> Bool {
  clock.grids.get(stamp) is some(grid)
    and (at <= moment <= at + grid.nanos + 2 * clock.tick.nanos
      or (grid == :two_seconds and at - grid.nanos <= moment <= at))
}

// The two ends of that margin.
pub spec fn earliest(at: Instant, stamp: Stamp, clock: DiskClock) -> Int {
  if clock.grids.get(stamp) == :two_seconds { at - 2 * second } else { at }
}

pub spec fn latest(at: Instant, stamp: Stamp, clock: DiskClock) -> Int {
  at + (clock.grids.get(stamp)?.nanos else 0) + 2 * clock.tick.nanos
}

pub spec fn Window.holds(self, moment: i128) -> Bool { @earliest <= moment <= @latest }

pub fn around(at: Instant, grid: Grid, tick: Tick) -> Window {
  claim result.earliest <= at <= result.latest

  // The real moment is in the window, even if the disk's clock is finer than was estimated.
  claim every moment: i128, real_grid: Grid, real_tick: Tick {
    if real_grid.nanos <= grid.nanos
        and real_tick.nanos <= tick.nanos
        and could_record(real_grid, real_tick, moment, at) {
      result.holds(moment)
    }
  }

  // Apart from its two ends, the window holds nothing else.
  claim every moment: i128 {
    if result.earliest < moment < result.latest { could_record(grid, tick, moment, at) }
  }

  Window {
    earliest: if grid == :two_seconds { at - grid.nanos } else { at },
    latest: at + grid.nanos + tick.lag(),
  }
}

pub fn on_disk(at: Instant, stamp: Stamp, clock: DiskClock) -> Window {
  claim every moment: i128 {
    result.holds(moment) == is_within_margin(clock, stamp, moment, at)
  }

  grid = clock.grids.get(stamp) else panic("a disk has a grid for each kind of time that's on it")
  around(at, grid, clock.tick)
}

// Two events are tied if neither one's window precedes the other's.
pub fn Window.precedes(self, other: Window) -> Bool {
  // Whenever in their windows the two really happened, this one came first.
  claim if result {
    every mine: i128, theirs: i128 {
      if @earliest <= mine <= @latest and other.earliest <= theirs <= other.latest { mine < theirs }
    }
  }

  // Otherwise this one may have happened at the same time as the other, or after it.
  claim result or @latest >= other.earliest

  @latest < other.earliest
}
