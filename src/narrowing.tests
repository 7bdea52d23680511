import ./samples { at_beat, at_second, file, night, request, review_of, written }

// The files whose modification is shown. Each time has a margin of 20 ms after it.
fn shown(options: Str) -> Text {
  review = review_of([
    written("a", night),
    written("b", at_beat(1)),
    written("c", at_beat(2)),
    file("copy", night, at_second(-60), night),
    File { ..file("busy", none, at_second(9), night), disturbance: :vanished },
  ])
  narrowed = Narrowing(review, request(options))
  events = review.events().filter(event => event.stamp == :modified and narrowed.shows(event))
  events.map(event => review.found.files[event.file].name).join(" ")
}

test "what's tied with a bound stays, and a time in doubt is judged at face value" {
  expect shown("--from born:c") == "b c busy"
  expect shown("--to born:a") == "a b copy"
  expect shown("--from born:b --to born:a") == "a b"
  expect shown("--from born:c --to born:c --skip c") == "b"
}

test "a moment keeps each event whose margin it touches" {
  expect shown("--from at:2027-01-05T02:00:00.143456790Z") == "a b c busy"
  expect shown("--from at:2027-01-05T02:00:00.143456791Z") == "b c busy"
  expect shown("--to at:2027-01-05T02:00:00.123456788Z") == "copy"
  expect shown("--to at:2027-01-05T02:00:00.12345678Z") == "a copy"
  expect shown("--from at:2027-01-05T02:00:00Z --to at:2027-01-05T02:00:00Z") == "a b c"
}

test "a bound has to be found, known and beyond doubt, and the two in order" {
  expect shown("--to born:typo") fails NotFound { name: "typo" }
  (options, expected) = each(
    ("--from modified:copy", "--from modified:copy: this time is in doubt"),
    ("--to changed:busy", "--to changed:busy: this time is in doubt"),
    ("--to born:busy", "--to born:busy: this birth time is unknown"),
    ("--from born:c --to born:a", "--from is certainly after --to"),
  )
  message = shown(options) catch Refusal(refusal) { refusal.message }
  expect message.starts_with(expected)
}

test "--last counts back from the earliest that --to could be" {
  expect shown("--last 0s --to born:c") == "b c"
  expect shown("--last 1m --to born:b") == "a b c copy"
  expect shown("--last 1m --to born:c") == "a b c"
  expect shown("--last 1s --to at:2027-01-05T02:00:01Z") == "a b c"
  expect shown("--last 1s --to at:2027-01-05T02:00:01.143456790Z") == "a b c"
  expect shown("--last 1s --to at:2027-01-05T02:00:01.143456791Z") == "b c"
  expect shown("--last {"9".repeat(50)}h --to born:a") == "a b copy"
}
