// Combines two walks through the folder into one list of files, and marks those that changed.
part proofs/combining

import ./clocks { Grid, Tick }
import ./evidence { Disturbance, File, FileId, Period, Sighting }
import ./names { Name }
import ./times { Instant }
import ./windows

spec fn of_file(walk: [Sighting], id: FileId) -> [Sighting] {
  walk.filter(sighting => sighting.status.id == id)
}

// Whether a walk came across this file under this name.
pub spec fn saw(walk: [Sighting], id: FileId, name: Str) -> Bool {
  any sighting in walk { sighting.status.id == id and sighting.name == name }
}

// Whether both walks found the file under the same names, and always as it's described, and its
// change time isn't within the scan.
pub spec fn held_still(file: File, first: [Sighting], second: [Sighting], period: Period) -> Bool {
  (before, after) = (of_file(first, file.status.id), of_file(second, file.status.id))
  before.map(sighting => sighting.name) == after.map(sighting => sighting.name)
    and before.all(sighting => sighting.status == file.status)
    and after.all(sighting => sighting.status == file.status)
    and not may_be_during(file.status.changed, period)
}

// The file is as it was first seen, has just the names that it was seen under, and is marked unless
// it held still.
pub spec fn is_true_to(file: File, first: [Sighting], second: [Sighting], period: Period) -> Bool {
  opaque
  id = file.status.id
  (of_file(first, id).first() else of_file(second, id).first()) is some(seen)
    and (file.name, file.status, file.birth) == (seen.name, seen.status, seen.birth)
    and (every name: Name {
      file.has_name(name) == (saw(first, id, name) or saw(second, id, name))
    })
    and (file.disturbance is none) == held_still(file, first, second, period)
}

pub spec fn has_id(files: [File], id: FileId) -> Bool {
  any file in files { file.status.id == id }
}

// Every file that either walk came across is in the list just once, and is true to what they saw.
pub spec fn accounts_for(
  files: [File],
  first: [Sighting],
  second: [Sighting],
  period: Period,
) -> Bool {
  files.all_distinct(file => file.status.id)
    and (every seen in first { has_id(files, seen.status.id) })
    and (every seen in second { has_id(files, seen.status.id) })
    and every file in files { is_true_to(file, first, second, period) }
}

// Whatever this walk came across is listed under that name. A file that it missed, or saw with
// another status or without one of its names, is marked, and so is one with a recent change time.
pub spec fn hides_nothing(files: [File], walk: [Sighting], period: Period) -> Bool {
  (every seen in walk {
    any file in files {
      file.status.id == seen.status.id and file.has_name(seen.name)
    }
  })
    and every file in files {
      file.disturbance is not none or is_as_seen(file, walk, period)
    }
}

pub spec fn is_as_seen(file: File, walk: [Sighting], period: Period) -> Bool {
  (every seen in walk {
    if seen.status.id == file.status.id { seen.status == file.status }
  })
    and (every name: Name { file.has_name(name) == saw(walk, file.status.id, name) })
    and not may_be_during(file.status.changed, period)
}

// Returns each file once, in the order that they were first seen.
pub fn combine(
  take first: List<Sighting>,
  take second: List<Sighting>,
  period: Period,
) -> List<File> {
  // Two files that are known to differ are never taken for one.
  proved require every one in first + second, other in first + second {
    if one.status.id == other.status.id { evidence.could_be_one_file(one, other) }
  }

  claim accounts_for(result, old first, old second, period)

  spec (one, two) = (first, second)
  before = gather(first)
  after = gather(second)

  var files = List<File>()
  for id, file in before {
    invariant files.all_distinct(listed => listed.status.id)
    invariant every listed in files { is_true_to(listed, one, two, period) }
    invariant every key: FileId {
      has_id(files, key) == (before.has(key) and not _rest.has(key))
    }

    confirmed = confirm(file, after.get(id), period)
    proof confirmed_is_true(id, file, after.get(id), confirmed, one, two, period)
    files.push(confirmed)
  }

  for id, file in after {
    invariant files.all_distinct(listed => listed.status.id)
    invariant every listed in files { is_true_to(listed, one, two, period) }
    invariant every key: FileId {
      has_id(files, key) == (before.has(key) or (after.has(key) and not _rest.has(key)))
    }

    if not before.has(id) {
      proof appeared_is_true(id, file, one, two, period)
      files.push(File { ..file, disturbance: :appeared })
    }
  }

  prove every seen in one {
    of_file(one, seen.status.id).has(seen) and before.has(seen.status.id)
  }

  prove every seen in two {
    of_file(two, seen.status.id).has(seen) and after.has(seen.status.id)
  }

  files
}

// `again` is what the second walk found of the file.
fn confirm(take file: File, again: read File?, period: Period) -> File {
  claim is_confirmation(result, old file, again, period)

  file.disturbance = file.disturbance else compare(file, again, period)
  if again is some(later) { add_names(edit file, later) }
  file
}

spec fn is_confirmation(confirmed: File, file: File, again: File?, period: Period) -> Bool {
  (confirmed.name, confirmed.status, confirmed.birth) == (file.name, file.status, file.birth)
    and (every name: Name {
      confirmed.has_name(name)
        == (file.has_name(name) or (again is some(later) and later.has_name(name)))
    })
    and (confirmed.disturbance is none)
      == (file.disturbance is none and compare(file, again, period) is none)
}

// Whether this is the one file that these sightings make, or none if there aren't any.
spec fn is_merger(merged: File?, seen: [Sighting]) -> Bool {
  file = merged else return seen.is_empty()
  seen.first() is some(head)
    and (file.name, file.status, file.birth) == (head.name, head.status, head.birth)
    and [file.name] + file.other_names == seen.map(sighting => sighting.name)
    and (file.disturbance is none) == seen.all(sighting => sighting.status == file.status)
}

// Makes one file of the hard links that a walk came across. It may change between two of its names.
fn gather(take sightings: List<Sighting>) -> Map<FileId, File> {
  claim every id: FileId { is_merger(result.get(id), of_file(old sightings, id)) }

  var files = Map<FileId, File>()
  for done, sighting in take sightings {
    invariant every id: FileId {
      is_merger(files.get(id), of_file((old sightings)[..done], id))
    }

    Sighting { name, status, birth } = take sighting
    if edit files.get(status.id) is some(file) {
      file.other_names.push(name)
      if status != file.status { file.disturbance = :differs(status) }
    } else {
      files[status.id] = File { name, status, birth }
    }
  }

  files
}

fn compare(file: File, again: read File?, period: Period) -> Disturbance? {
  // A file goes unmarked just when it was found the same, and hadn't changed since the scan began.
  claim (result is none)
    == (again is some(later)
      and later.disturbance is none
      and (later.status, later.name, later.other_names)
        == (file.status, file.name, file.other_names)
      and not may_be_during(file.status.changed, period))

  later = again else return :vanished
  if later.status != file.status { return :differs(later.status) }
  if later.disturbance is not none { return later.disturbance }
  if later.name != file.name or later.other_names != file.other_names { return :names_differ }
  if may_be_during(file.status.changed, period) { return :changed_after_start }
  none
}

// A disk that stores whole seconds dates a change at the start of its second, which may be before
// the scan, and FAT may round it up to after the scan. The scan has already waited out the clock's
// lag.
fn may_be_during(changed: Instant, period: Period) -> Bool {
  // No change between the first walk and the end of the scan is missed, on any disk.
  claim every moment: i128, grid: Grid, tick: Tick {
    if period.started + 2 * tick.nanos <= moment <= period.ended
        and changed % grid.nanos == 0
        and windows.could_record(grid, tick, moment, changed) {
      result
    }
  }

  // A change that's over two seconds from the scan isn't taken for one.
  claim if result {
    period.started - 2 * times.second < changed <= period.ended + 2 * times.second
  }

  coarsest = clocks.grid_of([changed])
  changed + coarsest.nanos > period.started
    and windows.around(changed, coarsest, :assumed).earliest <= period.ended
}

fn add_names(edit file: File, later: File) {
  claim file == File { ..old file, other_names: file.other_names }
  claim every name: Name {
    file.has_name(name) == ((old file).has_name(name) or later.has_name(name))
  }

  if later.name == file.name and later.other_names == file.other_names { return }

  var known = Set.of(file.other_names)
  known.add(later.name)
  known.extend(later.other_names)
  file.other_names = known.keys().filter(name => name != file.name)
}
