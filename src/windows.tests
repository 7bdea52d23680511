import ./samples { night }
import ./times { millisecond, second }

fn are_apart(gap: Int, grid: Grid, tick: Tick) -> Bool {
  around(night, grid, tick).precedes(around(night + gap, grid, tick))
}

test "times up to two ticks apart are tied" {
  expect not are_apart(0, :nanosecond, :hz_250)
  expect not are_apart(8 * millisecond, :nanosecond, :hz_250)
  expect are_apart(9 * millisecond, :nanosecond, :hz_250)
  expect not are_apart(9 * millisecond, :nanosecond, :assumed)
}

test "neighboring seconds are tied on a disk that stores whole seconds" {
  expect not are_apart(second, :one_second, :assumed)
  expect are_apart(2 * second, :one_second, :assumed)
}

test "a FAT time may have been rounded up" {
  just_before = around(3 * second, :ten_milliseconds, :assumed)
  expect not just_before.precedes(around(4 * second, :two_seconds, :assumed))
}
