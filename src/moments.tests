fn in_utc(typed: Str) -> Text { parse(typed)?.show() else "refused" }

test "a moment covers all of its last digit" {
  expect in_utc("2027-01-06T03:15:07Z")
    == "2027-01-06 03:15:07.000000000 through 2027-01-06 03:15:07.999999999"
  expect in_utc("2027-01-06T03:15:07.250+01:00")
    == "2027-01-06 02:15:07.250000000 through 2027-01-06 02:15:07.250999999"
  expect in_utc("2000-02-29 23:59:59,5-0330")
    == "2000-03-01 03:29:59.500000000 through 2000-03-01 03:29:59.599999999"
  expect in_utc("1969-12-31T23:59:59.000000001-00:00") == "1969-12-31 23:59:59.000000001"
}

test "a zone may carry a moment out of the years 0 to 9999" {
  expect in_utc("0000-01-01T00:00:00.000000000+23:59") == "@-62167305540.000000000"
  expect in_utc("9999-12-31T23:59:59.999999999-2359") == "@253402387139.999999999"
}

test "an impossible or misspelled date or time is refused" {
  date = each("2027-02-29", "1900-02-29", "2027-04-31", "2027-13-01", "2027-01-00", "+027-01-06")
  expect parse("{date}T03:15:07Z") is none
  clock = each("24:00:00", "03:60:00", "23:59:60", "3:15:07", "03:15", "03.15.07", "03:15:+7")
  expect parse("2027-01-06T{clock}Z") is none
  expect parse("2027-01-06{each("t", "_", "", "  ")}03:15:07Z") is none
}

test "a fraction has one to nine digits" {
  fraction = each(".", ",", ".1234567890", "5", ":5", ".5.5", ".1_0", ". 5", ".+5", ".٥")
  expect parse("2027-01-06T03:15:07{fraction}Z") is none
}

test "the zone is required, and goes up to 23:59" {
  zone = each("", "z", " Z", "Z ", "Z0100", "+01", "+1:00", "+24:00", "-0060", "+-1:00", "+01:00Z")
  expect parse("2027-01-06T03:15:07{each("", ".5")}{zone}") is none
}

type Digits = Int where 0 <= it <= 9
type ZoneMinutes = Int where -1_439 <= it <= 1_439

test "the time that a log wrote down is in the stretch that's read back" (
  at: Int,
  digits: Digits,
  ahead: ZoneMinutes,
) {
  local = times.show(i128(at) + ahead * 60 * second)
  zone = [ahead.abs() / 60, ahead.abs() % 60].map(part => part.zero_pad(2)).join(each(":", ""))
  logged = "{local[..20 + digits].trim_suffix(".")}{if ahead < 0 { "-" } else { "+" }}{zone}"

  unit = 10.pow(9 - digits)
  first = i128(at) - at.floor_mod(unit)
  expect parse(logged) == Stretch { first, last: first + unit - 1 }
}

test "no bytes make the parser panic" (tail: List<u8>, kept: u8) {
  _ = parse(concat(["2027-01-06T03:15:07.250+01:00".first_bytes(kept % 30), tail]))
}
