// Turns the files' timestamps into events.
import ./clocks { DiskClock }
import ./evidence { Evidence, File }
import ./oddities { Finding, Oddity }
import ./times { Instant, Stamp }
import ./windows { Window }

// Why a time can't be taken at face value.
pub type Doubt = disturbed | odd(Oddity)

// `file` is a position in the evidence's list of files.
pub data Event { file: Size, stamp: Stamp, at: Instant, window: Window, doubt: Doubt? = none }

// The evidence, and the clock of each device in it.
pub type Review { pub readonly found: Evidence, pub readonly clocks: Map<Int, DiskClock> }

pub fn Review.new(take found: Evidence) -> Review {
  Review { clocks: clocks.estimate(found.files), found }
}

// Returns none for a birth time that's unknown.
pub fn Review.event(self, index: Size, stamp: Stamp) -> Event? {
  require index < @found.files.size

  // Nothing stands in for a missing birth time, and no other time is left out.
  claim (result is none) == (stamp == :born and @found.files[index].birth is not :at(_))
  claim if result is some(event) and stamp == :born { @found.files[index].birth == :at(event.at) }

  // Every time of a file that changed during the scan is in doubt.
  claim if result is some(event) and @found.files[index].disturbance is not none {
    event.doubt == :disturbed
  }

  // So is every time that an oddity was found in.
  claim if result is some(event) and event.doubt is none {
    every finding in @findings(@found.files[index]) { finding.stamp != stamp }
  }

  file = @found.files[index]
  at = try file.time(stamp)
  window = windows.on_disk(at, stamp, @clock_of(file))
  Event { file: index, stamp, at, window, doubt: @doubt(file, stamp) }
}

fn Review.clock_of(self, file: File) -> read DiskClock {
  @clocks.get(file.status.id.device) else panic("every file's disk has a clock")
}

fn Review.findings(self, file: File) -> List<Finding> {
  oddities.find(file, @clock_of(file), @found.period.ended)
}

pub fn Review.has_oddity(self, file: File, oddity: Oddity) -> Bool {
  @findings(file).any(finding => finding.oddity == oddity)
}

fn Review.doubt(self, file: File, stamp: Stamp) -> Doubt? {
  if file.disturbance is not none { return :disturbed }

  findings = @findings(file)
  :odd((try findings.first_where(finding => finding.stamp == stamp)).oddity)
}

pub fn Review.events(self) -> List<Event> {
  var events = List<Event>()
  for index in 0..@found.files.size {
    for stamp in Stamp.all {
      if @event(index, stamp) is some(event) { events.push(event) }
    }
  }

  events
}
