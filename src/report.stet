// Lays out the evidence for a reviewer to read.
import system
import ./clocks { DiskClock }
import ./evidence { Evidence, File }
import ./names
import ./times { Stamp }

pub fn write<E>(found: Evidence, print: fn(Str) fails E) {
  print("CLOCK (estimated from the times themselves)")
  for device, clock in clocks.estimate(found.files) {
    first = found.files.first_where(file => file.status.id.device == device)
      else panic("a clock is estimated only for a disk with a file on it")
    print("  On the disk of {label(first)}")
    for line in describe_clock(clock) { print("    {line}") }
  }

  print("")
  print("TIMELINE (UTC)")
  var events = List<(times.Instant, Text, Stamp)>()
  for file in found.files {
    for stamp in Stamp.all {
      if file.time(stamp) is some(at) { events.push((at, label(file), stamp)) }
    }
  }

  for (at, name, stamp) in events.sorted_by(event => event.0) {
    print("  {times.show(at)}  {stamp.name.pad_end(8)}  {name}")
  }

  print_section("HARD LINKS", found.files.filter_map(file => hard_links(file)), print)

  for unread in found.unread {
    print("Couldn't read {names.show(unread.name)}: {unread.reason}")
  }
}

fn describe_clock(clock: DiskClock) -> List<Text> {
  grids = clock.grids.map((stamp, grid) => "{stamp.name} {times.show_span(grid.nanos)}")
  tick = times.show_span(clock.tick.nanos)
  [
    "Times are stored in steps of: {grids.join(", ")}.",
    if clock.tick == :assumed {
      "No regular tick shows in them, so {tick} is allowed for, the coarsest that Linux has."
    } else {
      "The clock ticked about every {tick}."
    },
  ]
}

// A section with nothing to say is left out.
fn print_section<E>(title: Str, lines: [Text], print: fn(Str) fails E) {
  if lines.is_empty() { return }

  print("")
  print(title)
  for line in lines { print("  {line}") }
}

fn hard_links(file: File) -> Text? {
  if file.other_names.is_empty() { return none }
  "{label(file)} is also {file.other_names.map(name => names.show(name)).join(", ")}"
}

table suffix(kind: system.FileKind) -> Str {
  :file                         => ""
  :folder                       => "/"
  :link                         => " (symbolic link)"
  :pipe                         => " (pipe)"
  :socket                       => " (socket)"
  :char_device or :block_device => " (device)"
  :unknown                      => " (unknown kind)"
}

fn label(file: File) -> Text { names.show(file.name) + suffix(file.status.kind) }
