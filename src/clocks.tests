import random
import ./samples { file, night }

fn readings_after(gaps: [Int]) -> List<Instant> {
  var readings: List<Instant> = [night]
  for index, gap in gaps { readings.push(readings[index] + gap) }
  readings
}

test "one fine time shows that the grid is fine" {
  expect grid_of([4 * second, -6 * second]) == :two_seconds
  expect grid_of([4 * second, 7 * second]) == :one_second
  expect grid_of([4 * second, 7 * second + 300]) == :hundred_nanoseconds
  expect grid_of([4 * second, night]) == :nanosecond
}

test "each tick is a second divided by its rate" {
  expect Tick.all.map(tick => tick.nanos)
    == [64, 100, 250, 300, 1_000, 100, 64].map(hz => second / hz)
}

test "each kernel's tick is found, though the clock drifts" {
  tick = each(Tick.hz_64, Tick.hz_100, Tick.hz_250, Tick.hz_300, Tick.hz_1000)
  drifting = tick.nanos + tick.nanos * each(-100, 0, 100) / 1_000_000
  expect tick_of(readings_after([1, 0, 2, 1, 7, 1, 5_000].map(ticks => ticks * drifting))) == tick
}

test "a tick has to explain four gaps, and half of all" {
  fits = 4 * millisecond
  stray = 1_234_567
  expect tick_of(readings_after([fits; 3])) == :assumed
  expect tick_of(readings_after([fits; 4])) == :hz_250
  expect tick_of(readings_after(List.filled(4, fits) + List.filled(4, stray))) == :hz_250
  expect tick_of(readings_after(List.filled(4, fits) + List.filled(5, stray))) == :assumed
}

test "one chance fit doesn't make a coarse clock seem fine" {
  expect tick_of(readings_after([10, 20, 10, 7].map(ms => ms * millisecond))) == :assumed
}

test "the tick shows in a quiet job on a kernel that mixes fine and coarse readings" {
  measured = [
    198_956_068, 5_845_703, 998_154_252, 299_999_986, 1_003_999_955, 499_999_977, 4_000_000,
  ]
  expect tick_of(readings_after(measured)) == :hz_250
}

test "real jobs on a 4 ms tick, which were once given a tick of 1 ms" {
  measured = each(
    [68925720, 10678947, 4990400, 3009600, 55237218, 8762782, 20000000, 8000000],
    [120000000, 55000236, 48999764, 20000000, 31841797, 29865212, 1971971, 39049109],
  )
  expect tick_of(readings_after(measured)) == :assumed
}

test "one fine reading that lands on a whole millisecond doesn't make the tick 1 ms" {
  expect tick_of(readings_after([8, 5, 3, 20, 12].map(ms => ms * millisecond))) == :assumed
}

test "a job's own beat isn't taken for the clock's" {
  beat = [3_000_410, 2_999_720, 3_000_150, 2_999_880, 3_000_030, 3_001_200]
  expect tick_of(readings_after(beat)) == :assumed
}

// The readings that a small job leaves on a kernel that mixes fine and coarse ones.
fn mixed_readings(edit rng: random.Rng, tick: Tick, share_of_fine: F64) -> List<Instant> {
  drift_per_billion = rng.between(-100_000, 100_000)
  var elapsed = 0, readings = List<Instant>()
  for _ in 0..rng.between(8, 16) {
    elapsed += rng.below(60 * millisecond)
    counted = if rng.chance(share_of_fine) { elapsed } else { elapsed - elapsed % tick.nanos }
    readings.push(night + counted + counted * drift_per_billion / second)
  }

  readings
}

test "small jobs on mixed kernels are never given too fine a tick, and most get the right one" {
  tick = each(Tick.hz_100, Tick.hz_250, Tick.hz_300, Tick.hz_1000)
  var rng = random.new(1), right = 0
  for _ in 0..2_000 {
    expect tick_of(mixed_readings(edit rng, tick, 0.3)).nanos >= tick.nanos
    if tick_of(mixed_readings(edit rng, tick, 0.05)) == tick { right += 1 }
  }

  expect right > 1_500
}

test "a grid of milliseconds isn't taken for a tick" {
  expect tick_of([0, 3, 6, 13, 16, 23, 26].map(ms => Instant(ms * millisecond))) == :assumed_windows
}

test "each disk and each kind of time has its own grid" {
  clocks = estimate([
    file("local", night, night, night),
    file("fat", 10 * millisecond, 2 * second, 2 * second, device: 2),
    file("old", none, 3 * second, 3 * second, device: 3),
  ])
  expect clocks[1].grids.values() == [:nanosecond, :nanosecond, :nanosecond]
  expect clocks[2].grids.values() == [:ten_milliseconds, :two_seconds, :two_seconds]
  expect clocks[3].grids.keys() == [:modified, :changed]
}

test "a disk's tick comes from its own birth and change times, and no others" {
  fine = readings_after([millisecond; 5])
  clocks = estimate(
    fine.map(at => file("changed", none, night, at, device: 1))
      + fine.map(at => file("born", at, night, night, device: 2))
      + fine.map(at => file("set", night, at, night, device: 3))
  )
  expect clocks.values().map(clock => clock.tick) == [:hz_1000, :hz_1000, :assumed]
}
