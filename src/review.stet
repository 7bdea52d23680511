// Turns the files' timestamps into events.
import ./clocks { DiskClock, Grid, Tick }
import ./evidence { Evidence, File }
import ./oddities { Finding, Oddity }
import ./times { Instant, Stamp }
import ./windows { Window }

// Why a time can't be taken at face value.
pub type Doubt = disturbed | odd(Oddity)

// `file` is a position in the evidence's list of files.
pub data Event { file: Size, stamp: Stamp, at: Instant, window: Window, doubt: Doubt? = none }

// The evidence, and the clock of each device in it.
pub type Review { pub readonly found: Evidence, pub readonly clocks: Map<Int, DiskClock> }
  claim every file in @found.files { @clocks.has(file.status.id.device) }
  claim every device, clock in @clocks { clocks.describes(clock, @found.files, device) }

pub fn Review.new(take found: Evidence) -> Review {
  claim identical(result.found, old found)

  Review { clocks: clocks.estimate(found.files), found }
}

// Whether this time of this file could be that of something that really happened at `moment`. The
// disk's real grid may be any that its times are on. Its real tick is no coarser than was
// estimated.
pub spec fn Review.could_be_at(self, file: File, stamp: Stamp, moment: i128) -> Bool {
  device = file.status.id.device
  file.time(stamp) is some(at)
    and @clocks.get(device) is some(clock)
    and any grid: Grid, tick: Tick {
      clocks.stores_on(@found.files, device, stamp, grid)
        and tick.nanos <= clock.tick.nanos
        and windows.could_record(grid, tick, moment, at)
    }
}

// What the real clock could have done is within the margin of the estimated one.
pub proof fn margin_covers(review: Review, file: File, stamp: Stamp, moment: i128) {
  require review.found.files.has(file) and review.could_be_at(file, stamp, moment)
  claim file.time(stamp) is some(at)
    and review.clocks.get(file.status.id.device) is some(clock)
    and windows.is_within_margin(clock, stamp, moment, at)
}

spec fn Review.has(self, file: File, finding: Finding) -> Bool {
  @clocks.get(file.status.id.device) is some(clock)
    and oddities.applies(finding, file, clock, @found.period.ended)
}

pub spec fn Review.is_at_face_value(self, file: File, stamp: Stamp) -> Bool {
  file.disturbance is none and every oddity: Oddity { not @has(file, Finding { oddity, stamp }) }
}

// Returns none for a birth time that's unknown.
pub fn Review.event(self, index: Size, stamp: Stamp) -> Event? {
  require index < @found.files.size
  spec subject = @found.files[index]

  // Nothing stands in for a missing birth time, and no other time is left out.
  claim (result is none) == (stamp == :born and @found.files[index].birth is not :at(_))

  // The event is the one that was asked for, and carries that very time.
  claim if result is some(event) {
    event.file == index and event.stamp == stamp and match stamp {
      :born => subject.birth == :at(event.at)
      :modified => subject.status.modified == event.at
      :changed => subject.status.changed == event.at
    }
  }

  // Its window is the one for its own time, kind and disk, and holds the moment that it happened.
  claim if result is some(event) {
    @clocks.get(subject.status.id.device) is some(clock)
      and clock.grids.get(stamp) is some(grid)
      and event.window == windows.around(event.at, grid, clock.tick)
  }

  claim every moment: i128 {
    if result is some(event) and @could_be_at(subject, stamp, moment) { event.window.holds(moment) }
  }

  // Nothing that ordinary writing leaves behind is called altered. This is about the disk's real
  // clock, so it would catch a margin that's too narrow. It leaves out writes to a terminal.
  claim every birth: i128, write: i128, change: i128 {
    if birth <= write <= change
        and (subject.birth is not :at(_) or @could_be_at(subject, :born, birth))
        and @could_be_at(subject, :modified, write)
        and @could_be_at(subject, :changed, change) {
      not (result is some(event) and event.doubt is some(:odd(oddity)) and oddity.is_altered())
    }
  }

  // This adds those writes. It goes by the margins, which take in all that the real clock could do.
  claim every birth: i128, write: i128, change: i128 {
    if @clocks.get(subject.status.id.device) is some(clock)
        and oddities.is_ordinary(subject, clock, birth, write, change) {
      not (result is some(event) and event.doubt is some(:odd(oddity)) and oddity.is_altered())
    }
  }

  // Every time of a file that changed during the scan is in doubt, and so is every odd time. No
  // other is.
  claim if result is some(event) {
    (event.doubt == :disturbed) == (subject.disturbance is not none)
      and (event.doubt is none) == @is_at_face_value(subject, stamp)
      and if event.doubt is some(:odd(oddity)) { @has(subject, Finding { oddity, stamp }) }
  }

  file = @found.files[index]
  at = try file.time(stamp)
  window = windows.on_disk(at, stamp, @clock_of(file))
  Event { file: index, stamp, at, window, doubt: @doubt(file, stamp) }
}

fn Review.clock_of(self, file: File) -> read DiskClock {
  @clocks.get(file.status.id.device) else panic("every file's disk has a clock")
}

fn Review.findings(self, file: File) -> List<Finding> {
  oddities.find(file, @clock_of(file), @found.period.ended)
}

pub fn Review.has_oddity(self, file: File, oddity: Oddity) -> Bool {
  @findings(file).any(finding => finding.oddity == oddity)
}

fn Review.doubt(self, file: File, stamp: Stamp) -> Doubt? {
  if file.disturbance is not none { return :disturbed }

  findings = @findings(file)
  :odd((try findings.first_where(finding => finding.stamp == stamp)).oddity)
}

// Every known time of every file is in the list just once, and nothing else is.
pub spec fn Review.are_all_events(self, events: [Event]) -> Bool {
  @are_events_before(events, @found.files.size, 0)
}

// The same for the files before `end`, and for that file's first few stamps.
spec fn Review.are_events_before(self, events: [Event], end: Int, stamps: Int) -> Bool {
  (every event in events {
    event.file < @found.files.size and @event(event.file, event.stamp) == some(event)
  })
    and every index, file in @found.files, stamp: Stamp {
      is_reached = index < end or (index == end and Int(stamp) < stamps)
      events.count(event => event.file == index and event.stamp == stamp)
        == if is_reached and file.time(stamp) is not none { 1 } else { 0 }
    }
}

pub fn Review.events(self) -> List<Event> {
  claim @are_all_events(result)

  var events = List<Event>()
  for index in 0..@found.files.size {
    for done, stamp in Stamp.all {
      invariant @are_events_before(events, index, done)

      if @event(index, stamp) is some(event) { events.push(event) }
    }
  }

  events
}
