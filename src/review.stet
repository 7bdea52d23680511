// Turns the files' timestamps into events.
import ./clocks { DiskClock }
import ./evidence { Evidence }
import ./times { Instant, Stamp }
import ./windows { Window }

// `file` is a position in the evidence's list of files.
pub data Event { file: Size, stamp: Stamp, at: Instant, window: Window }

// The evidence, and the clock of each device in it.
pub type Review { pub readonly found: Evidence, pub readonly clocks: Map<Int, DiskClock> }

pub fn Review.new(take found: Evidence) -> Review {
  Review { clocks: clocks.estimate(found.files), found }
}

// Returns none for a birth time that's unknown.
pub fn Review.event(self, index: Size, stamp: Stamp) -> Event? {
  require index < @found.files.size

  // Nothing stands in for a missing birth time, and no other time is left out.
  claim (result is none) == (stamp == :born and @found.files[index].birth is not :at(_))
  claim if result is some(event) and stamp == :born { @found.files[index].birth == :at(event.at) }

  file = @found.files[index]
  at = try file.time(stamp)
  clock = @clocks.get(file.status.id.device) else panic("every file's disk has a clock")
  Event { file: index, stamp, at, window: windows.on_disk(at, stamp, clock) }
}

pub fn Review.events(self) -> List<Event> {
  var events = List<Event>()
  for index in 0..@found.files.size {
    for stamp in Stamp.all {
      if @event(index, stamp) is some(event) { events.push(event) }
    }
  }

  events
}
