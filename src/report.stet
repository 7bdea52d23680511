// Lays out the evidence for a reviewer to read.
import system
import ./clocks { DiskClock }
import ./evidence { File }
import ./names
import ./review { Event, Review }
import ./timeline
import ./times

pub fn write<E>(review: Review, print: fn(Str) fails E) {
  print_clocks(review, print)
  print_timeline(review, print)
  print_section(
    "CHANGED DURING THE SCAN",
    review.found.files.filter_map(file => disturbance(file)),
    print,
  )
  print_section(
    "FILES WITH SEVERAL NAMES",
    review.found.files.filter_map(file => hard_links(file)),
    print,
  )

  for unread in review.found.unread {
    print("Couldn't read {names.show(unread.name)}: {unread.reason}")
  }
}

fn print_clocks<E>(review: Review, print: fn(Str) fails E) {
  print("CLOCK (estimated from the times themselves)")
  for device, clock in review.clocks {
    first = review.found.files.first_where(file => file.status.id.device == device)
      else panic("a clock is estimated only for a disk with a file on it")
    print("  On the disk of {label(first)}")
    for line in describe_clock(clock) { print("    {line}") }
  }

  if review.clocks.size > 1 {
    print("  The order of events on different disks holds only if their clocks agreed.")
  }
}

fn print_timeline<E>(review: Review, print: fn(Str) fails E) {
  print("")
  print("TIMELINE (UTC)")
  var previous: times.Instant? = none
  timeline.arrange(review.events()).each_step((number, step) => {
    events = step.sorted_by(event => (event.at, event.file, Int(event.stamp)))

    // A file's events that have the very same time share a row.
    rows = events.chunks_by(event => (event.at, event.file)).map(row => describe_row(review, row))

    var heading = "  Step {number}"
    if previous is some(at) { heading += ", {times.show_span(events[0].at - at)} later" }
    if rows.size > 1 { heading += ": {describe_ties(events)}" }
    print(heading)
    for row in rows { print(row) }
    previous = events[events.size - 1].at
  })
}

fn describe_ties(step: [Event]) -> Text {
  if timeline.are_all_tied(step) { return "tied, so their order is unknown" }

  widest = step.map(event => event.window.latest - event.window.earliest).max()
    else panic("a chain has events")
  "a chain of ties, in which rows within {times.show_span(widest)} may be in either order"
}

const all_stamps = "born, modified, changed"

fn describe_row(review: Review, row: [Event]) -> Text {
  stamps = row.map(event => event.stamp.name).join(", ").pad_end(all_stamps.size)
  file = review.found.files[row[0].file]
  mark = if file.disturbance is none { "" } else { "  [changed during the scan]" }
  "    {times.show(row[0].at)}  {stamps}  {label(file)}{mark}"
}

fn describe_clock(clock: DiskClock) -> List<Text> {
  grids = clock.grids.map((stamp, grid) => "{stamp.name} {times.show_span(grid.nanos)}")
  tick = times.show_span(clock.tick.nanos)
  [
    "Times are stored in steps of: {grids.join(", ")}.",
    if clock.tick == :assumed {
      "No regular tick shows in them, so {tick} is allowed for, the coarsest that Linux has."
    } else {
      "The clock ticked about every {tick}."
    },
  ]
}

// A section with nothing to say is left out.
fn print_section<E>(title: Str, lines: [Text], print: fn(Str) fails E) {
  if lines.is_empty() { return }

  print("")
  print(title)
  for line in lines { print("  {line}") }
}

fn disturbance(file: File) -> Text? {
  what = match try file.disturbance {
    :differs(later) =>
      "was seen again with size {later.size}, modified {times.show(later.modified)}"
        + ", changed {times.show(later.changed)}"
    :names_differ => "was found under different names by the second look"
    :appeared => "was found only by the second look"
    :vanished => "wasn't found by the second look"
    :changed_after_start => "has a change time that falls within the scan"
  }

  "{label(file)} {what}"
}

fn hard_links(file: File) -> Text? {
  if file.other_names.is_empty() { return none }
  "{label(file)} is also {file.other_names.map(name => names.show(name)).join(", ")}"
}

table suffix(kind: system.FileKind) -> Str {
  :file                         => ""
  :folder                       => "/"
  :link                         => " (symbolic link)"
  :pipe                         => " (pipe)"
  :socket                       => " (socket)"
  :char_device or :block_device => " (device)"
  :unknown                      => " (unknown kind)"
}

fn label(file: File) -> Text { names.show(file.name) + suffix(file.status.kind) }
