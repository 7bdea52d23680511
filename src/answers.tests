import system
import ./clocks
import ./evidence { File }
import ./samples { at_second, file, night, review_of }

fn answer_to(first: Str, second: Str) -> Text {
  review = review_of([
    file("in", night, night, night),
    file("out", none, at_second(5), at_second(9)),
    file("copy", at_second(3), at_second(-60), at_second(3)),
    File { ..file("busy", night, night, night), disturbance: :names_differ },
    File { ..file("old", none, night, night), other_names: ["new"], disturbance: :names_differ },
  ])
  (some(one), some(other)) = (When.parse(first), When.parse(second)) else panic("a typo")
  describe(review, one, other, questions.ask(review, one, other)).join("\n")
}

test "a yes shows both times, the margin and any caution" {
  expect answer_to("born:in", "modified:out") == """
    Yes: the first event came before the second.
      2027-01-05 02:00:00.123456789  born      in
      2027-01-05 02:00:05.123456789  modified  out
    They're 5 s apart, and it takes more than 20 ms to separate them.
    Note: out was changed later on. A rename or a chmod does that, but so does setting its time.
    """
}

test "the headline answers the question the way round that it was asked" {
  (first, second, expected) = each(
    ("modified:out", "born:in", "No: the first event came after the second."),
    ("born:in", "changed:in", "Tied: the two events are too close to separate."),
    ("born:in", "born:./in", "No: they're the same event."),
    (
      "born:in",
      "modified:copy",
      "Can't tell: a time is in doubt. At face value, the first event came after the second.",
    ),
  )
  expect answer_to(first, second).lines()[0] == expected
}

test "an unknown birth is shown as unknown" {
  expect answer_to("born:out", "born:in") == """
    Can't tell: a birth time is unknown.
      unknown                        born      out
      2027-01-05 02:00:00.123456789  born      in
    """
}

test "an altered time comes with its evidence" {
  shown = answer_to("modified:copy", "born:in")
  expect shown.starts_with(
    "Can't tell: a time is in doubt. At face value, the first event came before"
  )
  expect shown.contains("copy  [altered: modified before it was born]\n")
  expect shown.contains("It was modified 1 min 3 s before it was born")
}

test "a file that changed during the scan comes with how it did" {
  shown = answer_to("born:busy", "modified:out")
  expect shown.starts_with("Can't tell: a time is in doubt.")
  expect shown.contains(
    "busy  [changed during the scan]\n    busy was found under different names by the second look\n"
  )
}

test "a time that was seen under another name says so" {
  expect answer_to("modified:new", "born:in").contains(
    "    old was also seen as new: a hard link, a rename, or a new file that got its inode\n"
  )
}

test "a moment is shown in UTC, with a note about the log's clock" {
  expect answer_to("born:in", "at:2027-01-05 03:00:02,5+0100") == """
    Yes: the first event came before the second.
      2027-01-05 02:00:00.123456789  born      in
      2027-01-05 02:00:02.500000000 through 2027-01-05 02:00:02.599999999  the moment, in UTC
    They're 2.3 s apart, and it takes more than 20 ms to separate them.
    Note: the log's clock may differ from the disk's.
    """
}

test "the distance to a moment is to its nearer end" {
  (clock, expected) = each(
    ("01:59:59", "They're 123.4 ms apart, and it takes more than 0 ns to separate them."),
    ("02:00:00", "The event's time is within the moment."),
    ("02:00:00.13", "They're 6.5 ms apart, and it takes more than 20 ms to separate them."),
  )
  expect answer_to("born:in", "at:2027-01-05T{clock}Z").lines()[3] == expected
  expect answer_to("at:2027-01-05T{clock}Z", "born:in").lines()[3] == expected
}

// The answer about two files that were modified this far apart.
fn answer_for_gap(start: times.Instant, nanos: Int) -> List<Text> {
  review = review_of([file("a", none, start, start), file("b", none, start + nanos, start + nanos)])
  one = When.event(whens.Subject { stamp: :modified, name: "a" })
  other = When.event(whens.Subject { stamp: :modified, name: "b" })
  describe(review, one, other, questions.ask(review, one, other))
}

test "a yes that's only just outside the margin gives figures that show it" {
  expect answer_for_gap(night, 20_097_553)[3]
    == "They're 20,097,553 ns apart, and it takes more than 20,000,001 ns to separate them."
}

// Reads "20.1 ms" or "20,000,001 ns".
fn read_span(number: Str, unit: Str) -> Int {
  (whole, tenth) = number.cut('.')
  tenths = "{whole.replace(",", "")}{tenth else "0"}".to_int() else panic("{number} is a number")
  power = ["ns", "us", "ms", "s"].find(unit) else panic("{unit} is a unit")
  tenths * 1_000.pow(power) / 10
}

type Few = Int where -20 <= it <= 20

test "the printed distance is over the printed margin just when the answer is yes" (units: Few) {
  grid = each(clocks.Grid.all)
  gap = (20 * times.millisecond).round_up(grid.nanos) + units * grid.nanos
  lines = answer_for_gap(night - night % grid.nanos, gap.abs())

  words = lines[3].words().list()
  expect (read_span(words[1], words[2]) > read_span(words[9], words[10]))
    == lines[0].starts_with("Yes")
}

data Side { is_second: Bool, by_other_name: Bool, stamp: times.Stamp }

test "every answer has one note for each symbolic link that it's about, and for nothing else" (
  kinds: [system.FileKind; 2],
  are_born: [Bool; 2],
  is_busy: Bool,
  one: Side,
  other: Side?,
) {
  var files = List<File>()
  for index, name in ["a", "b"] {
    at = at_second(index)
    var made = File {
      ..file(name, if are_born[index] { at } else { none }, at, at),
      other_names: ["{name}2"],
    }

    made.status.kind = if each(true, false) { :link } else { kinds[index] }
    files.push(made)
  }

  if is_busy { files[0].disturbance = :vanished }

  var asked = List<When>(), expected = Map<Bool, Text>()
  for given in [some(one), other] {
    side = given else {
      asked.push(When.parse("at:2027-01-05T02:00:00Z") else panic("a typo"))
      continue
    }

    subject = files[if side.is_second { 1 } else { 0 }]
    name = if side.by_other_name { subject.other_names[0] } else { subject.name }
    asked.push(:event(whens.Subject { stamp: side.stamp, name }))
    if subject.status.kind == :link and not expected.has(side.is_second) {
      expected[side.is_second] = "Note: {name} is a symbolic link. These are the link's own times, and not those of what it leads to."
    }
  }

  review = review_of(files)
  lines = describe(review, asked[0], asked[1], questions.ask(review, asked[0], asked[1]))
  expect lines.filter(line => line.starts_with("Note: ") and line.contains("link"))
    == expected.values()
}
