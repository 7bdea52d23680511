import ./evidence { Status }
import ./samples { night }

type Two = Int where 0 <= it <= 1
type Three = Int where 0 <= it <= 2

// What's found under one name. With so few values, names often share a file.
data Entry { device: Two, inode: Two, changed: Three }

// Only an entry whose `changed` is 2 is within it.
const period = Period { started: night + 2, ended: night + 2 }

fn walk(entries: [Entry?; 3]) -> List<Sighting> {
  var sightings = List<Sighting>()
  for index, slot in entries {
    entry = slot else continue
    id = FileId { device: entry.device, inode: entry.inode }
    status = Status {
      id,
      kind: :file,
      size: 0,
      links: 1,
      modified: 0,
      changed: night + entry.changed,
    }

    sightings.push(Sighting { name: "name{index}", status })
  }

  sightings
}

test "each file appears once with all of its names, and is marked just if it changed" (
  entries: [Entry?; 3],
  changes: List<(Three, Entry?)>,
) {
  var later_entries = entries
  for (index, entry) in changes { later_entries[index] = entry }
  (first, second) = (walk(entries), walk(later_entries))

  files = combine(first, second, period)
  ids = files.map(file => file.status.id)
  expect ids == Set.of((first + second).map(sighting => sighting.status.id)).keys()

  for file in files {
    before = first.filter(sighting => sighting.status.id == file.status.id)
    after = second.filter(sighting => sighting.status.id == file.status.id)
    both = before + after
    expect file.status == both[0].status
    expect Set.of(both.map(sighting => sighting.name)).keys() == [file.name] + file.other_names

    is_quiet = before == after and both.all(sighting => sighting.status == file.status)
    expect (file.disturbance is none) == (is_quiet and file.status.changed != night + 2)
  }
}

test "the mark says what happened" {
  quiet = Entry { device: 0, inode: 0, changed: 0 }
  recent = Entry { ..quiet, changed: 2 }
  expect marks([quiet, none, none], [none, none, none]) == [some(:vanished)]
  expect marks([none, none, none], [quiet, none, none]) == [some(:appeared)]
  expect marks([quiet, none, none], [none, quiet, none]) == [some(:names_differ)]
  expect marks([recent, none, none], [recent, none, none]) == [some(:changed_after_start)]
  expect marks([quiet, none, none], [recent, none, none]) is [some(:differs(later))]
    and later.changed == night + 2
}

test "a change in the second that the scan began in may have been during it" {
  whole_second = night - night % times.second - times.second
  expect may_be_during(whole_second, Period { started: whole_second + 999_999_999, ended: night })
  expect not may_be_during(whole_second, Period {
    started: whole_second + times.second,
    ended: night,
  })
}

test "a change that was rounded up to after the scan may have been during it" {
  even = night - night % (2 * times.second)
  scan = Period { started: even + 1_000, ended: even + 500_000_000 }
  expect may_be_during(even + 2 * times.second, scan)
  expect not may_be_during(even + times.second, scan)
  expect not may_be_during(even + 4 * times.second, scan)
}

fn marks(first: [Entry?; 3], second: [Entry?; 3]) -> List<Disturbance?> {
  combine(walk(first), walk(second), period).map(file => file.disturbance)
}
