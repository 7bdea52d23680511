// Points in time at the precision of a file's timestamps, and how they're written.
import system { FileTime }
import time

pub const microsecond = 1_000
pub const millisecond = 1_000_000
pub const second = 1_000_000_000

// A file's time is any 64-bit count of seconds, and those all fit in 94 bits of nanoseconds.
const farthest: i128 = 1 << 94

// Nanoseconds since 1970. An Int would end in 2262, and `touch` can set a later time than that.
pub type Instant = i128 where -farthest <= it <= farthest

// This reaches back from any time past every other, so a longer span would mean the same.
const endless: i128 = 4 * farthest

// A length of time in nanoseconds.
pub type Span = i128 where 0 <= it <= endless

// Which of a file's three times is meant, in the order that ordinary writing sets them.
pub type Stamp = born | modified | changed

pub fn of_file_time(file_time: FileTime) -> Instant {
  i128(file_time.seconds) * second + file_time.subsecond_nanos
}

// Writes a time in UTC. One that's outside the years 0 to 9999 is written as seconds since 1970.
pub fn show(at: Instant) -> Text {
  if not (time.min_millis <= at.floor_div(millisecond) <= time.max_millis) {
    sign = if at < 0 { "-" } else { "" }
    return "@{sign}{at.abs() / second}.{Int(at.abs() % second).zero_pad(9)}"
  }

  moment = Moment.from_seconds(Int(at.floor_div(second)))
  of_day = time.time_of_day(moment)
  clock = "{of_day.hour.zero_pad(2)}:{of_day.minute.zero_pad(2)}:{of_day.second.zero_pad(2)}"
  "{time.date(moment)} {clock}.{Int(at.floor_mod(second)).zero_pad(9)}"
}

// Reads a whole number with s, m or h, however large.
pub fn parse_span(typed: [u8]) -> Span? {
  unit = match try typed.last() {
    's' => second
    'm' => 60 * second
    'h' => 3_600 * second
    else => return none
  }

  digits = typed[..typed.size - 1]
  if digits.is_empty() { return none }

  var span: Span = 0
  for digit in digits {
    span = min(span * 10 + i128(try digit.to_digit(10)) * unit, endless)
  }

  span
}

// Writes a length of time roughly, rounded down.
pub fn show_span(nanos: i128) -> Text {
  require nanos >= 0

  seconds = nanos / second
  if seconds >= 86_400 { return "{seconds / 86_400} d {seconds % 86_400 / 3_600} h" }
  if seconds >= 3_600 { return "{seconds / 3_600} h {seconds % 3_600 / 60} min" }
  if seconds >= 60 { return "{seconds / 60} min {seconds % 60} s" }
  if nanos >= second { return "{in_tenths(nanos, second)} s" }
  if nanos >= millisecond { return "{in_tenths(nanos, millisecond)} ms" }
  if nanos >= microsecond { return "{in_tenths(nanos, microsecond)} us" }
  "{nanos} ns"
}

fn in_tenths(nanos: i128, unit: Int) -> Text {
  tenths = nanos % unit * 10 / unit
  if tenths == 0 { "{nanos / unit}" } else { "{nanos / unit}.{tenths}" }
}
