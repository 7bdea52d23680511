import ./samples { file, night }

fn readings_after(gaps: [Int]) -> List<Instant> {
  var readings: List<Instant> = [night]
  for index, gap in gaps { readings.push(readings[index] + gap) }
  readings
}

test "one fine time shows that the grid is fine" {
  expect grid_of([4 * second, -6 * second]) == :two_seconds
  expect grid_of([4 * second, 7 * second]) == :one_second
  expect grid_of([4 * second, 7 * second + 300]) == :hundred_nanoseconds
  expect grid_of([4 * second, night]) == :nanosecond
}

test "each kernel's tick is found, though the clock drifts" {
  tick = each(Tick.hz_64, Tick.hz_100, Tick.hz_250, Tick.hz_300, Tick.hz_1000)
  drifting = tick.nanos + tick.nanos * each(-100, 0, 100) / 1_000_000
  expect tick_of(readings_after([1, 0, 2, 1, 7, 1, 5_000].map(ticks => ticks * drifting))) == tick
}

test "a tick has to explain four gaps, and half of all" {
  fits = 4 * millisecond
  stray = 1_234_567
  expect tick_of(readings_after([fits; 3])) == :assumed
  expect tick_of(readings_after([fits; 4])) == :hz_250
  expect tick_of(readings_after(List.filled(4, fits) + List.filled(4, stray))) == :hz_250
  expect tick_of(readings_after(List.filled(4, fits) + List.filled(5, stray))) == :assumed
}

test "one chance fit doesn't make a coarse clock seem fine" {
  expect tick_of(readings_after([10, 20, 10, 7].map(ms => ms * millisecond))) == :assumed
}

test "the tick shows in a quiet job on a kernel that mixes fine and coarse readings" {
  measured = [
    198_956_068, 5_845_703, 998_154_252, 299_999_986, 1_003_999_955, 499_999_977, 4_000_000,
  ]
  expect tick_of(readings_after(measured)) == :hz_250
}

test "a grid of milliseconds isn't taken for a tick" {
  expect tick_of([0, 3, 6, 13, 16, 23, 26].map(ms => Instant(ms * millisecond))) == :assumed
}

test "each disk and each kind of time has its own grid" {
  clocks = estimate([
    file("local", night, night, night),
    file("fat", 10 * millisecond, 2 * second, 2 * second, device: 2),
    file("old", none, 3 * second, 3 * second, device: 3),
  ])
  expect clocks[1].grids.values() == [:nanosecond, :nanosecond, :nanosecond]
  expect clocks[2].grids.values() == [:ten_milliseconds, :two_seconds, :two_seconds]
  expect clocks[3].grids.keys() == [:modified, :changed]
}
