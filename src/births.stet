// Keeps the birth times that a scan learns, and works out which sightings each one belongs to.
import ./evidence { Birth, FileId, Sighting, Status }
import ./times { Instant }

// A birth time, and the change time that its file had when that was learned.
pub data Reading { birth: Birth, changed: Instant }

// An inode number may pass from one file to another during the scan, so its readings may differ.
pub type Births { readings: Map<FileId, List<Reading>> }

pub fn Births.new() -> Births { Births { readings: Map() } }

pub fn Births.record(edit self, id: FileId, reading: Reading) {
  if edit @readings.get(id) is some(earlier) {
    earlier.push_unique(reading)
  } else {
    @readings[id] = [reading]
  }
}

// A file that hasn't changed since its birth time was learned needn't be asked again.
pub fn Births.is_current(self, status: Status) -> Bool {
  readings = @readings.get(status.id) else return false
  readings.any(reading => reading.changed == status.changed)
}

pub fn Births.fill_in(self, edit sightings: [Sighting]) {
  claim evidence.differ_only_in_births(old sightings, sightings)

  for edit sighting in sightings {
    if sighting.birth is :unavailable { sighting.birth = @of(sighting.status) }
  }
}

fn Births.of(self, status: Status) -> Birth {
  readings = @readings.get(status.id) else return :unavailable
  found = readings.first_where(reading => reading.changed == status.changed)
    else readings.first_where(reading => reading.spans(status.changed))
  found?.birth else :unavailable
}

// The file had its inode number from its birth until the reading, so a change in between was its
// own.
fn Reading.spans(self, changed: Instant) -> Bool {
  @birth is :at(born) and born <= changed <= @changed
}
