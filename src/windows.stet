// When an event may really have happened, given a timestamp from a coarse clock.
import ./clocks { DiskClock, Grid, Tick }
import ./times { Instant, Stamp }

// Both ends are included.
pub data Window { earliest: i128, latest: i128 } where earliest <= latest

// A timestamp is behind the event by up to two ticks, and is then rounded down to its grid. Only
// FAT's grid of two seconds may have been rounded up, which Windows does.
pub fn around(at: Instant, grid: Grid, tick: Tick) -> Window {
  claim result.earliest <= at <= result.latest

  // The real moment is in the window, even if the disk's grid is finer than was estimated.
  claim every moment: Instant, lag: Int, real: Grid {
    if 0 <= lag <= 2 * tick.nanos
        and real.nanos <= grid.nanos
        and at <= moment - lag < at + real.nanos {
      result.earliest <= moment <= result.latest
    }
  }

  Window {
    earliest: if grid == :two_seconds { at - grid.nanos } else { at },
    latest: at + grid.nanos + tick.lag(),
  }
}

pub fn on_disk(at: Instant, stamp: Stamp, clock: DiskClock) -> Window {
  grid = clock.grids.get(stamp) else panic("a disk has a grid for each kind of time that's on it")
  around(at, grid, clock.tick)
}

// Two events are tied if neither one's window precedes the other's.
pub fn Window.precedes(self, other: Window) -> Bool {
  // Whenever in their windows the two really happened, this one came first.
  claim if result {
    every mine: i128, theirs: i128 {
      if @earliest <= mine <= @latest and other.earliest <= theirs <= other.latest { mine < theirs }
    }
  }

  // Otherwise this one may have happened at the same time as the other, or after it.
  claim result or @latest >= other.earliest

  @latest < other.earliest
}
