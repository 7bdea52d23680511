// Lays out the evidence for a reviewer to read.
import ./cautions
import ./clocks { DiskClock }
import ./evidence { File }
import ./gap_section
import ./names
import ./narrowing { Bound, Listed, Narrowing, Tally }
import ./oddities
import ./review { Event, Review }
import ./timeline { Timeline }
import ./times { Stamp }
import ./wording

pub fn write<E>(review: Review, narrowed: Narrowing, print: fn(Str) fails E) {
  // The timeline and the count of what's left out are of the same events, narrowed the same way.
  claim before print_timeline(_, used, _, _) { used == narrowed }
  claim before print_tally(tally, _) {
    last print_timeline(_, _, printed, _) returned _ and tally == narrowed.tally(printed.events)
  }

  claim if succeeds {
    print_timeline.calls.size == 1 and (print_tally.calls.size == 1) == narrowed.is_asked_for
  }

  print_clocks(review, print)
  print_bounds(review, narrowed, print)
  arranged = timeline.of(review)
  print_timeline(review, narrowed, arranged, print)

  with_rows = narrowed.files_with_rows(review, arranged.events)
  print_oddities(review, with_rows, print)
  print_section(
    "CHANGED DURING THE SCAN",
    narrowed.files(review)
      .filter_map(listed => wording.describe_disturbance(listed.file, listed.name)),
    print,
  )
  print_section(
    "FILES WITH SEVERAL NAMES",
    with_rows.filter_map(listed => wording.describe_other_names(listed.file, listed.name)),
    print,
  )
  print_section("GAPS IN THE EVIDENCE", gap_section.lines(review, narrowed), print)
  if narrowed.is_asked_for { print_tally(narrowed.tally(arranged.events), print) }
}

fn print_clocks<E>(review: Review, print: fn(Str) fails E) {
  print("CLOCK (estimated from the times themselves)")
  for device, clock in review.clocks {
    first = review.found.files.first_where(file => file.status.id.device == device)
      else panic("a clock is estimated only for a disk with a file on it")
    print("  On the disk of {wording.label(first)}")
    for line in describe_clock(clock) { print("    {line}") }
  }

  if review.clocks.size > 1 {
    print("  The order of events on different disks holds only if their clocks agreed.")
  }
}

fn print_bounds<E>(review: Review, narrowed: Narrowing, print: fn(Str) fails E) {
  var lines = List<Text>()
  if narrowed.from is some(start) { lines.push("From  {describe_bound(start)}") }
  if narrowed.last is some(span) and narrowed.earliest() is some(start) {
    lines.push("From  {describe_last(span, start)}")
  }

  if narrowed.to is some(end) { lines.push("To    {describe_bound(end)}") }
  print_section("BOUNDS (UTC)", lines, print)

  asked = [narrowed.from, narrowed.to].filter_map(bound => bound?.when)
  for caution in cautions.about_each(review, asked) { print(caution.note(review)) }
}

fn describe_last(span: times.Span, start: i128) -> Text {
  at = times.Instant.of(start) else return "before any time that a disk can hold"
  "{times.show(at)}, {times.show_span(span)} before the earliest that the end could be"
}

fn describe_bound(bound: Bound) -> Text {
  match (bound.when, bound.dated) {
    (_, :moment(stretch)) => stretch.show()
    (:event(subject), :event(event)) =>
      "{times.show(event.at)}, when {names.show(subject.name)} was {subject.stamp.name}"
    (:moment(_), :event(_)) => panic("a moment is dated as itself")
  }
}

const long_silence = 60 * times.second

fn print_timeline<E>(
  review: Review,
  narrowed: Narrowing,
  arranged: Timeline,
  print: fn(Str) fails E,
) {
  // The steps that are printed are those of all of the review's events, each once and in order.
  // Each keeps its number, and has just its events that the narrowing shows.
  proved require review.are_all_events(arranged.events)
  claim before print_step(_, _, number, shown, _, _) {
    number == print_step.calls.size + 1
      and arranged.split().get(number - 1) is some(step)
      and shown == step.filter(event => narrowed.shows(event))
  }

  claim if succeeds { print_step.calls.size == arranged.split().size }

  print("")
  print("TIMELINE (UTC)")
  steps = arranged.split()
  var previous: times.Instant? = none, is_neighbor_shown = false
  for index, step in steps {
    shown = step.filter(event => narrowed.shows(event))
    if is_neighbor_shown and not shown.is_empty() { print_silence(steps[index - 1], step, print) }
    is_neighbor_shown = not shown.is_empty()
    previous = print_step(review, narrowed, index + 1, shown, previous, print)
  }
}

// Takes both steps whole, since an event that's left out has still survived.
fn print_silence<E>(earlier: [Event], later: [Event], print: fn(Str) fails E) {
  (some(last), some(next)) = (earlier.max_by(event => event.at), later.min_by(event => event.at))
    else panic("a step has events")
  if next.at - last.at >= long_silence {
    print("  ... no event survives from the next {times.show_span(next.at - last.at)} ...")
  }
}

// Prints nothing for an empty step. `previous` is the last time shown so far. Returns the new one.
fn print_step<E>(
  review: Review,
  narrowed: Narrowing,
  number: Int,
  take events: List<Event>,
  previous: times.Instant?,
  print: fn(Str) fails E,
) -> times.Instant? {
  if events.is_empty() { return previous }

  events.sort_by(event => (event.at, event.file, Int(event.stamp)))

  // A file's events that have the very same time and doubt share a row.
  rows = events
    .chunks_by(event => (event.at, event.file, event.doubt))
    .map(row => describe_row(review, narrowed, row))

  var heading = "  Step {number}"
  if previous is some(at) { heading += ", {times.show_span(events[0].at - at)} later" }
  if rows.size > 1 { heading += ": {describe_ties(events)}" }
  print(heading)
  for row in rows { print(row) }
  events[events.size - 1].at
}

fn describe_ties(step: [Event]) -> Text {
  if timeline.are_all_tied(step) { return "tied, so their order is unknown" }

  widest = step.map(event => event.window.latest - event.window.earliest).max()
    else panic("a chain has events")
  "a chain of ties, in which rows within {times.show_span(widest)} may be in either order"
}

const all_stamps = "born, modified, changed"

fn describe_row(review: Review, narrowed: Narrowing, row: [Event]) -> Text {
  stamps = row.map(event => event.stamp.name).join(", ").pad_end(all_stamps.size)
  file = review.found.files[row[0].file]
  name = narrowed.shown_as[row[0].file] else panic("a file with a row passes by name")
  mark = if row[0].doubt is some(doubt) { "  [{wording.describe_doubt(doubt)}]" } else { "" }
  "    {times.show(row[0].at)}  {stamps}  {wording.label_as(file, name)}{mark}"
}

fn print_oddities<E>(review: Review, files: [Listed], print: fn(Str) fails E) {
  for oddity in oddities.all {
    var lines = List<Text>()
    for Listed { file, name } in files {
      if review.has_oddity(file, oddity) {
        lines.push(wording.label_as(file, name))
        for line in wording.describe_evidence(oddity, file, review) { lines.push("  {line}") }
      }
    }

    if lines.is_empty() { continue }

    if oddity.is_altered() {
      lines.push("Ordinary writing with a steady clock can't do this.")
    }

    lines.push("Possible explanations:")
    for explanation in oddity.explanations() { lines.push("  - {explanation}") }
    print_section(wording.describe_doubt(:odd(oddity)).upper_ascii(), lines, print)
  }
}

fn describe_clock(clock: DiskClock) -> List<Text> {
  grids = Stamp.all.filter_map(stamp => {
    "{stamp.name} {times.show_span((try clock.grids.get(stamp)).nanos)}"
  })

  tick = times.show_span(clock.tick.nanos)
  [
    "Times are stored in units of: {grids.join(", ")}.",
    if clock.tick.is_assumed {
      maker = if clock.tick == :assumed_windows { "Windows" } else { "Linux" }
      "No regular tick shows in them, so {tick} is assumed, the coarsest that {maker} has."
    } else {
      "The clock ticked about every {tick}."
    },
    "A time may be up to {times.show_span(clock.tick.lag())} behind its event, plus one unit.",
  ]
}

fn print_tally<E>(tally: Tally, print: fn(Str) fails E) {
  print("")
  print("Left out: {tally.left_out} of {tally.total} events, {tally.in_doubt} of them in doubt.")
}

// A section with nothing to say is left out.
fn print_section<E>(title: Str, lines: [Text], print: fn(Str) fails E) {
  if lines.is_empty() { return }

  print("")
  print(title)
  for line in lines { print("  {line}") }
}
