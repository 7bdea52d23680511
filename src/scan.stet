// Collects the evidence from the disk. It reads no file's contents, and follows no link.
import io
import system { FileTime }
import tasks
import ./births { Births, Reading }
import ./clocks { Tick }
import ./evidence { Evidence, Period }
import ./inodes { Register }
import ./inside
import ./looks
import ./stat_tool
import ./times { Instant }
import ./walks { Look }

const longest_lag = Duration.from_ms(Tick.hz_64.lag().ceil_div(times.millisecond))

// Walks the folder twice, to notice what changes meanwhile. Fails if the folder itself can't be
// read. Trouble further down is recorded in the evidence.
pub fn scan(folder: Path) -> Evidence {
  // Each file is listed once.
  claim if succeeds {
    result.files.all_distinct(file => file.status.id) and look.calls.size == 2
  }

  // It has every name that either walk found it under, and is marked if it didn't hold still.
  claim if succeeds {
    last look_twice returned (earlier, later)
      and looks.hides_nothing(result.files, earlier.sightings, result.period)
      and looks.hides_nothing(result.files, later.sightings, result.period)
  }

  // Nothing is added or marked once the walks have been combined.
  claim if succeeds { last looks.combine returned files and files == result.files }

  // Whatever either walk couldn't read is listed.
  claim if succeeds {
    every look returned seen {
      every unread in seen.unread { result.unread.has(unread) }
    }
  }

  started = now()
  top = io.Folder.open_to_read(folder)

  // Timestamps lag. Without this pause, a change during the first look could be dated before it.
  if tasks.sleep(longest_lag) is not :woke { fail io.error(folder, :canceled) }

  var (first, second) = look_twice(folder, top, started)
  period = Period { started, ended: now() }
  spec (one, two) = (first.sightings, second.sightings)
  files = looks.combine(take first.sightings, take second.sightings, period)
  proof looks.nothing_is_hidden(files, one, two, period)
  Evidence {
    files,
    unread: Set.of(first.unread + second.unread).keys(),
    period,
    is_stat_inside: first.is_stat_inside or second.is_stat_inside,
    real_path: inside.path_of(top.handle),
  }
}

fn now() -> Instant { times.of_file_time(FileTime.of(Clock.now())) }

// `top` is the open `folder`. A birth time that either walk learns may serve both, so the files are
// told apart only after the second.
fn look_twice(folder: Path, top: io.Folder, started: Instant) -> (Look, Look) {
  // Neither walk's findings are lost.
  claim if succeeds {
    every look returned seen {
      evidence.is_faithful(result.0.sightings, seen.sightings)
        or evidence.is_faithful(result.1.sightings, seen.sightings)
    }
  }

  // Sightings that are known to be of different files get different ids.
  claim if succeeds {
    both = result.0.sightings + result.1.sightings
    every one in both, other in both {
      if one.status.id == other.status.id { evidence.could_be_one_file(one, other) }
    }
  }

  var known = Births()
  var first = look(folder, top, edit known)
  var second = look(folder, top, edit known)
  known.fill_in(edit first.sightings)
  known.fill_in(edit second.sightings)

  var register = Register(started)
  register.identify(edit first.sightings)
  register.identify(edit second.sightings)
  (first, second)
}

fn look(folder: Path, top: io.Folder, edit known: Births) -> Look {
  var seen = walks.walk(top)
  for sighting in seen.sightings {
    if sighting.birth is :unavailable { continue }

    reading = Reading { birth: sighting.birth, changed: sighting.status.changed }
    known.record(sighting.status.id, reading)
  }

  seen.is_stat_inside = stat_tool.learn_births(folder, seen.sightings, edit known)
  seen
}
