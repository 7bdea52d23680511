import ./samples { file, night }

fn readings_after(gaps: [Int]) -> List<Instant> {
  var readings: List<Instant> = [night]
  for index, gap in gaps { readings.push(readings[index] + gap) }
  readings
}

test "one fine time shows that the grid is fine" {
  expect grid_of([4 * second, -6 * second]) == :two_seconds
  expect grid_of([4 * second, 7 * second]) == :one_second
  expect grid_of([4 * second, 7 * second + 300]) == :hundred_nanoseconds
  expect grid_of([4 * second, night]) == :nanosecond
}

test "each kernel's tick is found, though the clock drifts" {
  tick = each(Tick.hz_64, Tick.hz_100, Tick.hz_250, Tick.hz_300, Tick.hz_1000)
  drifting = tick.nanos + tick.nanos * each(-100, 0, 100) / 1_000_000
  expect tick_of(readings_after([1, 0, 2, 1, 7, 1, 5_000].map(ticks => ticks * drifting))) == tick
}

test "a tick needs five gaps, and three quarters of them have to fit" {
  fits = 4 * millisecond
  stray = 1_234_567
  expect tick_of(readings_after([fits; 4])) == :assumed
  expect tick_of(readings_after([fits; 5])) == :hz_250
  expect tick_of(readings_after([fits, fits, fits, stray, fits, fits, fits, stray])) == :hz_250
  expect tick_of(readings_after([fits, fits, fits, stray, fits, fits, stray])) == :assumed
}

test "a grid of milliseconds isn't taken for a tick" {
  expect tick_of([0, 3, 6, 13, 16, 23, 26].map(ms => Instant(ms * millisecond))) == :assumed
}

test "each disk and each kind of time has its own grid" {
  clocks = estimate([
    file("local", night, night, night),
    file("fat", 10 * millisecond, 2 * second, 2 * second, device: 2),
    file("old", none, 3 * second, 3 * second, device: 3),
  ])
  expect clocks[1].grids.values() == [:nanosecond, :nanosecond, :nanosecond]
  expect clocks[2].grids.values() == [:ten_milliseconds, :two_seconds, :two_seconds]
  expect clocks[3].grids.keys() == [:modified, :changed]
}
