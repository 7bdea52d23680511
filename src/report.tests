import ./evidence { Unread }
import ./refusals
import ./requests { Request }
import ./samples { at_beat, at_second, file, folder, night, review_of, written }
import ./times { millisecond }

fn report_on(review: Review, request: Request = Request {}) -> Text {
  var text = ""
  write(review, Narrowing(review, request), line => text.add("{line}\n"))
  text
}

test "steps, ties and chains" {
  later = at_second(2)
  review = review_of([
    file("in.csv", night, night, night),
    file("a", later, later, later),
    file("b", later + 1_000, at_second(5), at_second(5)),
    file("c", at_second(5) + 17_300_000, at_second(5) + 34_600_000, at_second(9)),
  ])
  expect report_on(review) == """
    CLOCK (estimated from the times themselves)
      On the disk of in.csv
        Times are stored in units of: born 1 ns, modified 1 ns, changed 1 ns.
        No regular tick shows in them, so 10 ms is assumed, the coarsest that Linux has.
        A time may be up to 20 ms behind its event, plus one unit.

    TIMELINE (UTC)
      Step 1
        2027-01-05 02:00:00.123456789  born, modified, changed  in.csv
      Step 2, 2 s later: tied, so their order is unknown
        2027-01-05 02:00:02.123456789  born, modified, changed  a
        2027-01-05 02:00:02.123457789  born                     b
      Step 3, 2.9 s later: a chain of ties, in which rows within 20 ms may be in either order
        2027-01-05 02:00:05.123456789  modified, changed        b
        2027-01-05 02:00:05.140756789  born                     c
        2027-01-05 02:00:05.158056789  modified                 c
      Step 4, 3.9 s later
        2027-01-05 02:00:09.123456789  changed                  c

    """
}

// One of a row's events, as a reader would take it from the report.
data Shown { step: Int, time: Text, stamp: Text, name: Text, mark: Text }

fn read_timeline(report: Str) -> List<Shown> {
  is_narrowed = report.contains("\nLeft out: ")
  var shown = List<Shown>(), step = 0
  for line in report.lines() {
    if line.starts_with("  Step ") {
      number = line[7..].cut(',').0.cut(':').0.to_int() else panic("a step has a number")
      expect if is_narrowed { number > step } else { number == step + 1 }
      step = number
    } else if line.starts_with("    2027-") {
      (name, mark) = line[60..].cut(' ')
      for stamp in line[35..58].trim().split_text(", ") {
        shown.push(Shown { step, time: line[4..33], stamp, name, mark: (mark else "").trim() })
      }
    }
  }

  shown
}

type Beat = Int where 0 <= it <= 9

test "the printed timeline has each known time once, with its mark, and splits no tie" (
  lives: List<(Beat?, Beat, Beat, Bool)>,
) {
  var files = List<File>()
  for index, (born, modified, changed, is_busy) in lives {
    [birth, write, change] =
      [born else 0, modified, changed].map(beat => at_beat(beat)) else panic("three times")
    var made = file("f{index}", born.map(_ => birth), write, change)
    if is_busy { made.disturbance = :vanished }
    files.push(made)
  }

  shown = read_timeline(report_on(review_of(files)))
  var placed = List<(Beat, Int)>()
  for index, (born, modified, changed, is_busy) in lives {
    is_born_late = born is some(birth) and birth > changed + 1
    is_set = modified > changed + 1 or (born is some(birth) and birth > modified + 1)
    for (stamp, known, is_altered) in [
      ("born", born, is_born_late),
      ("modified", some(modified), is_set),
      ("changed", some(changed), is_born_late),
    ] {
      beat = known else continue
      [row] = shown.filter(row => row.name == "f{index}" and row.stamp == stamp)
        else panic("{stamp}:f{index} isn't shown just once")
      expect row.time == times.show(at_beat(beat))
      expect row.mark.cut(':').0
        == if is_busy { "[changed during the scan]" } else if is_altered { "[altered" } else { "" }
      placed.push((beat, row.step))
    }
  }

  expect placed.size == shown.size
  placed.sort()
  for index in 1..placed.size {
    ((last_beat, last_step), (beat, step)) = (placed[index - 1], placed[index])
    expect step == if beat > last_beat + 1 { last_step + 1 } else { last_step }
  }
}

test "two disks come with a warning" {
  review = review_of([file("a", night, night, night), file("b", night, night, night, device: 2)])
  expect report_on(review).contains("  On the disk of b\n")
  expect report_on(review).contains("only if their clocks agreed")
}

test "an altered time is marked, with its evidence and explanations" {
  shown = report_on(review_of([file("copy.csv", night, at_second(-7_380), night)]))
  expect shown.contains(
    "modified                 copy.csv  [altered: modified before it was born]\n"
  )
  expect shown.contains("born, changed            copy.csv\n")
  expect shown.contains("""
    ALTERED: MODIFIED BEFORE IT WAS BORN
      copy.csv
        born      2027-01-05 02:00:00.123456789
        modified  2027-01-04 23:57:00.123456789
        changed   2027-01-05 02:00:00.123456789
        It was modified 2 h 3 min before it was born, which is more than the clock's coarseness explains.
      Ordinary writing with a steady clock can't do this.
      Possible explanations:
        - a copy that preserved times
    """)
}

test "every kind of oddity is shown with the file's three times, and what's wrong with them" {
  whole = night - night % times.second
  (subject, heading, reason) = each(
    (
      file("a", night, at_second(7), at_second(2)),
      "ALTERED: MODIFIED AFTER ITS LAST RECORDED CHANGE",
      "It was changed 5 s before it was modified",
    ),
    (
      file("a", at_second(9), at_second(1), at_second(2)),
      "ALTERED: CHANGED BEFORE IT WAS BORN",
      "It was changed 7 s before it was born",
    ),
    (
      file("a", at_second(-9), whole, night),
      "DOUBTFUL: MODIFIED ON AN EXACT SECOND",
      "The modification time has no fraction",
    ),
  )
  expect report_on(review_of([subject])).contains("""
    {heading}
      a
        born      {times.show(subject.time(:born) else panic("each has a birth time"))}
        modified  {times.show(subject.status.modified)}
        changed   {times.show(subject.status.changed)}
        {reason}
    """)
}

test "a doubtful time isn't called altered" {
  ahead = at_second(90_000)
  shown = report_on(review_of([file("remote.log", none, ahead, ahead)]))
  expect shown.contains("remote.log  [doubtful: later than the scan]\n")
  expect shown.contains("    born      unknown\n")
  expect shown.contains("The scan ended at 2027-01-05 08:00:01.123456789.")
  expect not shown.lower_ascii().contains("altered")
}

test "any times at all can be reported" (stamps: List<(Int?, Int, Int, u16)>) {
  files = stamps.map(((born, modified, changed, nanos)) => {
    of_seconds = [born else 0, modified, changed].map(count => i128(count) * times.second + nanos)
    file("a", born.map(_ => times.Instant(of_seconds[0])), of_seconds[1], of_seconds[2])
  })

  expect report_on(review_of(files)).contains("TIMELINE")
}

test "each kind of gap is listed" {
  var linked = file("in.csv", night, night, night)
  linked.status.links = 2
  shown = report_on(
    review_of(
      [
        folder(".", night, night),
        linked,
        folder("out", night, at_second(192)),
        file("old", none, night, night),
      ],
      [Unread { name: "private", reason: :denied }],
    )
  )
  expect shown.contains("  ... no event survives from the next 3 min 12 s ...\n  Step 2")
  expect shown.contains("modified, changed        old\n")
    and not shown.contains("born, modified, changed  old")
  expect shown.ends_with("""
    GAPS IN THE EVIDENCE
      private couldn't be read: access is denied.
      old has an unknown birth time: the system has none for it.
      in.csv has 1 hard link elsewhere, through which it may have been changed.
      out/ was modified at 2027-01-05 02:03:12.123456789, but nothing in it was born or changed then.
        An entry may have been removed, or renamed and then changed again.

    """)
}

test "a stat that was passed over is a gap, whatever else is known or left out" {
  born = each(none, some(times.Instant(night)))
  found = review_of([file("a", born, night, night)]).found
  review = Review(evidence.Evidence { ..found, is_stat_inside: true })
  expect report_on(review, Request { skip: each([], ["a"]) }).contains(
    "EVIDENCE\n  stat wasn't run, because the one that PATH leads to is inside the folder."
  )
}

test "the clock's units are listed in one order, whichever file comes first" {
  review = review_of([file("a", none, night, night), file("b", night, night, night)])
  expect report_on(review).contains("born 1 ns, modified 1 ns, changed 1 ns.")
}

test "a disk that Windows could have written is assumed to have its tick" {
  at = night - night % 100
  expect report_on(review_of([file("a", at, at, at)]))
    .contains("so 15.6 ms is assumed, the coarsest that Windows has.")
}

test "a file is shown once, under its first name that passes" {
  var linked = file("a", none, at_second(9), night)
  linked.other_names = ["out/b", "out/c", "out/d"]
  linked.status.links = 5
  shown = report_on(review_of([folder("out", night, night), linked]), Request {
    only: ["out"],
    skip: ["out/b"],
  })

  expect read_timeline(shown).map(row => row.name) == ["out/", "out/", "out/", "out/c", "out/c"]
  expect shown.contains("RECORDED CHANGE\n  out/c\n")
  expect shown.ends_with("""
    FILES WITH SEVERAL NAMES
      out/c is also a, out/b, out/d

    GAPS IN THE EVIDENCE
      out/c has an unknown birth time: the system has none for it.
      out/c has 1 hard link elsewhere, through which it may have been changed.

    Left out: 0 of 5 events, 0 of them in doubt.

    """)
}

// It has something for each section of the report.
fn troubled_job() -> Review {
  var linked = File { ..file("copy", night, at_second(-60), night), other_names: ["link"] }
  linked.status.links = 3
  review_of(
    [
      folder(".", night, night),
      linked,
      folder("out", night, at_second(192)),
      File { ..file("busy", none, night, night), disturbance: :vanished },
    ],
    [Unread { name: "private", reason: :denied }],
  )
}

test "of files that don't pass, only what couldn't be read is listed" {
  expect report_on(troubled_job(), Request { skip: ["."] }).ends_with("""
    TIMELINE (UTC)

    GAPS IN THE EVIDENCE
      private couldn't be read: access is denied.

    Left out: 11 of 11 events, 3 of them in doubt.

    """)
}

test "a file that's skipped still explains its folder's modification" {
  review = review_of([folder("out", night, at_second(5)), written("out/a", at_second(5))])
  expect not report_on(review, Request { skip: ["out/a"] }).contains("GAPS")
}

// The timeline's lines other than its rows.
fn headings(review: Review, take skip: List<Text>) -> List<Text> {
  report_on(review, Request { skip })
    .lines()
    .filter(line => line.starts_with("  Step") or line.starts_with("  ..."))
    .map(line => "{line.trim()}")
}

test "tied and chain describe the rows that are shown" {
  review = review_of([written("a", night), written("b", at_beat(1)), written("c", at_beat(2))])
  expect headings(review, ["c"]) == ["Step 1: tied, so their order is unknown"]
  expect headings(review, ["a", "c"]) == ["Step 1"]
  expect headings(review, ["b"])
    == ["Step 1: a chain of ties, in which rows within 20 ms may be in either order"]
}

test "later counts from the last row shown, and a silence is given only between neighbors" {
  review =
    review_of([written("a", night), written("b", at_second(70)), written("c", at_second(150))])
  expect headings(review, ["b"]) == ["Step 1", "Step 3, 2 min 30 s later"]
  expect headings(review, ["a"])
    == ["Step 2", "... no event survives from the next 1 min 20 s ...", "Step 3, 1 min 20 s later"]
}

test "a row that's left out doesn't make a silence" {
  review =
    review_of([written("a", night), written("b", night + 1_000), written("c", at_second(60))])
  expect headings(review, ["b"]) == ["Step 1", "Step 2, 1 min 0 s later"]
}

test "oddities and several names need a row, but mid-scan changes and gaps don't" {
  shown = report_on(
    troubled_job(),
    samples.request("--from changed:out --to at:2027-01-05T04:00:00+01:00"),
  )
  expect shown.ends_with("""
    BOUNDS (UTC)
      From  2027-01-05 02:03:12.123456789, when out was changed
      To    2027-01-05 03:00:00.000000000 through 2027-01-05 03:00:00.999999999
    Note: the log's clock may differ from the disk's.

    TIMELINE (UTC)
      Step 3
        2027-01-05 02:03:12.123456789  modified, changed        out/

    CHANGED DURING THE SCAN
      busy wasn't found by the second look

    GAPS IN THE EVIDENCE
      private couldn't be read: access is denied.
      busy has an unknown birth time: the system has none for it.
      copy has 1 hard link elsewhere, through which it may have been changed.
      out/ was modified at 2027-01-05 02:03:12.123456789, but nothing in it was born or changed then.
        An entry may have been removed, or renamed and then changed again.

    Left out: 9 of 11 events, 3 of them in doubt.

    """)
}

test "any row brings a file's oddities and names" {
  shown = report_on(troubled_job(), samples.request("--from born:link"))
  expect not shown.contains("[altered")
  expect shown.contains("BEFORE IT WAS BORN\n  copy\n") and shown.contains("copy is also link")
}

test "the log's clock is noted only if a bound is a moment" {
  option = each("--from", "--to")
  (when, is_noted) = each(("born:out", false), ("at:2027-01-05T02:00:00Z", true))
  expect report_on(troubled_job(), samples.request("{option} {when}")).contains("\nNote: ")
    == is_noted
}

test "each symbolic link that's a bound is noted once, even if it's left out" {
  var files = ["a", "b", "c"].map(name => written(name, night))
  for edit link in files[..2] { link.status.kind = :link }

  (from, to) = (each("", "a", "b", "c"), each("", "a", "b", "c"))
  var options = each("", "--skip a")
  if from != "" { options += " --from born:{from}" }
  if to != "" { options += " --to changed:{to}" }
  notes = report_on(review_of(files), samples.request(options))
    .lines()
    .filter(line => line.starts_with("Note: "))
    .map(line => "{line.cut('.').0}")
  expect notes.sorted() == ["a", "b"]
    .filter(name => from == name or to == name)
    .map(name => "Note: {name} is a symbolic link")
}

test "the bound that --last stands for is stated" {
  (span, start) = each(
    ("90s", "2027-01-05 01:58:30.123456789, 1 min 30 s before the earliest that the end could be"),
    ("{"9".repeat(30)}s", "before any time that a disk can hold"),
  )
  shown = report_on(troubled_job(), samples.request("--to born:out --last {span}"))
  expect shown.contains("BOUNDS (UTC)\n  From  {start}\n  To    ")
}

fn moment_at(beat: Beat) -> Text { "at:{times.show(at_beat(beat)).replace(" ", "T")}Z" }

type Place = out | out2 | logs

test "a narrowed report has just the full one's events that pass, and counts the others" (
  lives: List<(Beat?, Beat, Beat, Place, Place?)>,
  from: Beat?,
  to: Beat?,
  only: List<Place>,
  skip: Place?,
) {
  var files = [written(".", night)] + Place.all.map(place => written(place.name, night))
  for index, (born, modified, changed, place, link) in lives {
    made =
      file("{place}/{index}", born.map(beat => at_beat(beat)), at_beat(modified), at_beat(changed))
    files.push(File {
      ..made,
      other_names: if link is some(other) { ["{other}/link{index}"] } else { [] },
    })
  }

  var options = only.map(place => " --only {place}").join("")
  if skip is some(place) { options += " --skip {place}" }
  if from is some(beat) { options += " --from {moment_at(beat)}" }
  if to is some(beat) { options += " --to {moment_at(beat)}" }
  if options.is_empty() { options = "--only ." }

  review = review_of(files)
  (first, last) = (from else 0, to else 9)
  if first > last {
    expect report_on(review, samples.request(options)) fails refusals.Refusal { .. }
    return
  }

  // A time may be a beat behind its event, but never ahead of it.
  kept_times = List.filled_by(last + 1, beat => times.show(at_beat(beat)))[max(first - 1, 0)..]
  kept_places = Place.all.filter(place => skip != place and (only.is_empty() or only.has(place)))
  full = read_timeline(report_on(review))
  var expected = List<Shown>(), in_doubt = 0
  for row in full {
    owner = files.first_where(made => made.name == row.name) else panic("a row has a file")
    passing = owner.names().filter(name => {
      (name == "." and only.is_empty()) or kept_places.any(place => place.name == name.cut('/').0)
    })

    if kept_times.has(row.time) and passing.first() is some(name) {
      expected.push(Shown { ..row, name })
    } else if row.mark != "" {
      in_doubt += 1
    }
  }

  narrowed = report_on(review, samples.request(options))
  expect read_timeline(narrowed) == expected
  left_out = full.size - expected.size
  expect narrowed.ends_with(
    "\nLeft out: {left_out} of {full.size} events, {in_doubt} of them in doubt.\n"
  )
}
