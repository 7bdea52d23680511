// Combines two walks through the folder into one list of files, and marks those that changed.
import ./clocks { Grid, Tick }
import ./evidence { Disturbance, File, FileId, Period, Sighting }
import ./times { Instant }
import ./windows

// Returns each file once, in the order that they were first seen.
pub fn combine(
  take first: List<Sighting>,
  take second: List<Sighting>,
  period: Period,
) -> List<File> {
  var before = gather(first), after = gather(second)
  for id, edit file in before {
    again = after.get(id)
    file.disturbance = file.disturbance else compare(file, again, period)
    if again is some(later) { add_names(edit file, later) }
  }

  for id, file in after {
    if not before.has(id) { before[id] = File { ..file, disturbance: :appeared } }
  }

  before.values()
}

// Makes one file of the hard links that a walk came across. It may change between two of its names.
fn gather(take sightings: List<Sighting>) -> Map<FileId, File> {
  var files = Map<FileId, File>()
  for sighting in take sightings {
    Sighting { name, status, birth } = take sighting
    if edit files.get(status.id) is some(file) {
      file.other_names.push(name)
      if status != file.status { file.disturbance = :differs(status) }
    } else {
      files[status.id] = File { name, status, birth }
    }
  }

  files
}

fn compare(file: File, again: read File?, period: Period) -> Disturbance? {
  // A file goes unmarked just when it was found the same, and hadn't changed since the scan began.
  claim (result is none)
    == (again is some(later)
      and later.disturbance is none
      and (later.status, later.name, later.other_names)
        == (file.status, file.name, file.other_names)
      and not may_be_during(file.status.changed, period))

  later = again else return :vanished
  if later.status != file.status { return :differs(later.status) }
  if later.disturbance is not none { return later.disturbance }
  if later.name != file.name or later.other_names != file.other_names { return :names_differ }
  if may_be_during(file.status.changed, period) { return :changed_after_start }
  none
}

// A disk that stores whole seconds dates a change at the start of its second, which may be before
// the scan, and FAT may round it up to after the scan. The scan has already waited out the clock's
// lag.
fn may_be_during(changed: Instant, period: Period) -> Bool {
  // No change between the first look and the end of the scan is missed, on any disk.
  claim every moment: i128, grid: Grid, tick: Tick {
    if period.started + 2 * tick.nanos <= moment <= period.ended
        and changed % grid.nanos == 0
        and windows.could_record(grid, tick, moment, changed) {
      result
    }
  }

  // A change that's over two seconds from the scan isn't taken for one.
  claim if result {
    period.started - 2 * times.second < changed <= period.ended + 2 * times.second
  }

  coarsest = clocks.grid_of([changed])
  changed + coarsest.nanos > period.started
    and windows.around(changed, coarsest, :assumed).earliest <= period.ended
}

fn add_names(edit file: File, later: File) {
  if later.name == file.name and later.other_names == file.other_names { return }

  var known = Set.of(file.other_names)
  known.add(later.name)
  known.extend(later.other_names)
  file.other_names = known.keys().filter(name => name != file.name)
}
