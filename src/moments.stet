// Reads a moment as a log gives it, such as 2027-01-06T03:15:07.250+01:00.
import time
import ./times { Instant, second }
import ./windows { Window }

// Logs cut digits off, so a moment covers all of its last digit. Both ends are included.
pub data Stretch { first: Instant, last: Instant } where first <= last

pub fn Stretch.window(self) -> Window { Window { earliest: @first, latest: @last } }

// Writes both ends in UTC, unless they're the same.
pub fn Stretch.show(self) -> Text {
  if @first == @last { return times.show(@first) }
  "{times.show(@first)} through {times.show(@last)}"
}

const zone_starts = ascii_set("Z+-")

// `time.parse` won't do: it drops nanoseconds, and doesn't say how many digits there were.
pub fn parse(typed: [u8]) -> Stretch? {
  date = try time.Date.parse(try typed.slice(0, 10))
  if typed.get(10) is not some('T' | ' ') { return none }
  of_day = try time.TimeOfDay.parse(try typed.slice(11, 19))

  rest = typed[19..]
  zone_at = try rest.find_in(zone_starts)
  (nanos, unit) = try parse_fraction(rest[..zone_at])
  seconds = date.at(of_day).seconds() - (try parse_zone(rest[zone_at..]))
  first = i128(seconds) * second + nanos
  Stretch { first, last: first + unit - 1 }
}

// Returns the fraction and the worth of its last digit, both in nanoseconds.
fn parse_fraction(typed: [u8]) -> (Int, Int)? {
  if typed.is_empty() { return (0, second) }

  digits = typed[1..]
  if typed[0] is not ('.' | ',') or digits.size > 9 { return none }
  unit = 10.pow(9 - digits.size)
  ((try digits.parse_digits(10)) * unit, unit)
}

// Returns how many seconds the zone is ahead of UTC.
fn parse_zone(typed: [u8]) -> Int? {
  sign = match typed {
    ['Z'] => return 0
    ['+', _, _, _, _] | ['+', _, _, ':', _, _] => 1
    ['-', _, _, _, _] | ['-', _, _, ':', _, _] => -1
    else => return none
  }

  hours = try typed[1..3].parse_digits(10)
  minutes = try typed.last_items(2).parse_digits(10)
  if hours > 23 or minutes > 59 { return none }
  sign * (hours * 3_600 + minutes * 60)
}
