// Collects the evidence from the disk. It reads no file's contents, and follows no link.
import exec
import io
import system { FileTime }
import tasks
import ./births { Births, Reading }
import ./clocks { Tick }
import ./combining
import ./evidence { Evidence, Period }
import ./inodes { Register }
import ./inside
import ./stat_tool { StatTool }
import ./times { Instant }
import ./walks { Walk }

const longest_lag = Duration.from_ms(Tick.hz_64.lag().ceil_div(times.millisecond))

// Walks the folder twice, to notice what changes meanwhile. Fails if the folder itself can't be
// read. Trouble further down is recorded in the evidence.
pub fn scan(folder: Path) -> Evidence {
  // Looking changes nothing: apart from running `stat`, the scan only reads.
  claim never uses files except [files.read, exec.run]

  // Each file is listed once.
  claim if succeeds {
    result.files.all_distinct(file => file.status.id) and walks.walk.calls.size == 2
  }

  // It has every name that either walk found it under, and is marked if it didn't hold still.
  claim if succeeds {
    last walk_twice returned (earlier, later)
      and combining.hides_nothing(result.files, earlier.sightings, result.period)
      and combining.hides_nothing(result.files, later.sightings, result.period)
  }

  // Nothing is added or marked once the walks have been combined.
  claim if succeeds {
    last combining.combine returned files and files == result.files
  }

  // Whatever either walk couldn't read is listed.
  claim if succeeds {
    every walks.walk returned seen {
      every unread in seen.unread { result.unread.has(unread) }
    }
  }

  started = now()
  top = io.Folder.open_to_read(folder)

  // Timestamps lag. Without this pause, a change during the first walk could be dated before it.
  if tasks.sleep(longest_lag) is not :woke { fail io.error(folder, :canceled) }

  var stat = StatTool(folder)
  var (first, second) = walk_twice(top, started, edit stat)
  period = Period { started, ended: now() }
  spec (one, two) = (first.sightings, second.sightings)
  files = combining.combine(take first.sightings, take second.sightings, period)
  proof combining.nothing_is_hidden(files, one, two, period)
  Evidence {
    files,
    unread: Set.of(first.unread + second.unread).keys(),
    period,
    is_stat_inside: stat.was_inside,
    real_path: inside.path_of(top.handle),
  }
}

fn now() -> Instant { times.of_file_time(FileTime.of(Clock.now())) }

// A birth time that's learned after either walk may serve both, so the files are told apart only
// after the second.
fn walk_twice(top: io.Folder, started: Instant, edit stat: StatTool) -> (Walk, Walk) {
  // Neither walk's findings are lost.
  claim if succeeds {
    every walks.walk returned seen {
      evidence.is_faithful(result.0.sightings, seen.sightings)
        or evidence.is_faithful(result.1.sightings, seen.sightings)
    }
  }

  // Sightings that are known to be of different files get different ids.
  claim if succeeds {
    both = result.0.sightings + result.1.sightings
    every one in both, other in both {
      if one.status.id == other.status.id { evidence.could_be_one_file(one, other) }
    }
  }

  var known = Births()
  var first = walks.walk(top)
  collect_births(first, edit stat, edit known)
  var second = walks.walk(top)
  collect_births(second, edit stat, edit known)
  known.fill_in(edit first.sightings)
  known.fill_in(edit second.sightings)

  var register = Register(started)
  register.identify(edit first.sightings)
  register.identify(edit second.sightings)
  (first, second)
}

// Keeps the birth times that the walk learned, and asks `stat` for the others.
fn collect_births(seen: Walk, edit stat: StatTool, edit known: Births) {
  for sighting in seen.sightings {
    if sighting.birth is :unavailable { continue }

    reading = Reading { birth: sighting.birth, changed: sighting.status.changed }
    known.record(sighting.status.id, reading)
  }

  stat.learn_births(seen.sightings, edit known)
}
