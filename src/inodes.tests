fn seen(inode: Int, kind: FileKind, birth: Birth, changed: Instant = 9) -> Sighting {
  id = FileId { device: 1, inode }
  Sighting {
    name: "a",
    status: Status { id, kind, size: 0, links: 1, modified: 9, changed },
    birth,
  }
}

fn generations(take sightings: List<Sighting>) -> List<Int> {
  var register = Register(started: 1_000)
  register.identify(edit sightings)
  sightings.map(sighting => sighting.status.id.generation)
}

test "another birth time or another kind means another file" {
  expect generations([
    seen(7, :file, :at(1)),
    seen(7, :file, :at(2)),
    seen(7, :link, :unavailable),
    seen(8, :file, :at(2)),
    seen(7, :file, :at(2)),
  ]) == [0, 1, 2, 0, 1]
}

test "an unknown birth time doesn't split a file, or hide one that was known" {
  unknown = seen(7, :file, each(Birth.unavailable, Birth.not_recorded))
  expect generations([unknown, seen(7, :file, :at(1)), unknown, seen(7, :file, :at(2))])
    == [0, 0, 0, 1]
}

test "a file that was changed before it was born isn't split when its birth time turns up" {
  first = seen(7, :file, :unavailable, changed: 9)
  expect generations([first, seen(7, :file, :at(500), changed: 1_001)]) == [0, 0]
  expect generations([first, seen(7, :file, :at(5_000), changed: each(9, 1_001))]) == [0, 0]
}

test "a file whose change time was rounded down to before its birth isn't split" {
  first = seen(7, :file, :unavailable, changed: 2 * times.second)
  later = seen(7, :file, :at(3 * times.second), changed: 4 * times.second)
  expect generations([first, later]) == [0, 0]
}

// Each list says whether a file's birth time was known at each of its later sightings. It's known
// at the first sighting of every file but the oldest, or nothing would show that it's a new file.
test "files that have an inode in turn get a generation each, though birth times come and go" (
  files: [List<Bool>; 3],
) {
  var sightings = List<Sighting>(), expected = List<Int>(), now: Instant = 1_001
  for generation, later in files {
    born = now
    for is_known in [generation > 0] + later {
      sightings.push(seen(7, :file, if is_known { :at(born) } else { :unavailable }, now))
      expected.push(generation)
      now += 10
    }
  }

  expect generations(sightings) == expected
}
