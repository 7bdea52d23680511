test "a time is shown to the nanosecond" {
  expect show(0) == "1970-01-01 00:00:00.000000000"
  expect show(1_799_213_886_877_777_104) == "2027-01-06 05:38:06.877777104"
  expect show(-1) == "1969-12-31 23:59:59.999999999"
}

test "the farthest times that a disk can hold are shown too" {
  last_of_9999 = of_file_time(FileTime.from_seconds(253_402_300_799, 999_999_999))
  expect show(last_of_9999) == "9999-12-31 23:59:59.999999999"
  expect show(last_of_9999 + 1) == "@253402300800.000000000"
  expect show(of_file_time(FileTime.from_seconds(Int.min_value(), 1)))
    == "@-9223372036854775807.999999999"
}

test "different times never look the same" (seconds: Int, nanos: u16) {
  at = of_file_time(FileTime.from_seconds(seconds, nanos))
  expect show(at) != show(at + 1)
}

test "a span is shown in units that suit it" {
  expect show_span(0) == "0 ns"
  expect show_span(1_999) == "1.9 us"
  expect show_span(4 * millisecond) == "4 ms"
  expect show_span(60 * second - 1) == "59.9 s"
  expect show_span(192 * second) == "3 min 12 s"
  expect show_span(7_380 * second) == "2 h 3 min"
  expect show_span(90_000 * second) == "1 d 1 h"
}

test "a span is a whole number and a unit" {
  expect parse_span("0s") == 0
  expect parse_span(each("7200s", "120m", "2h", "002h")) == 7_200 * second
  expect parse_span("{"9".repeat(50)}h") == endless
  expect parse_span(each("", "s", "90", "1.5s", "-1s", "+1s", "1d", "1ms", "1h30m", "1 s", "1S"))
    is none
}
