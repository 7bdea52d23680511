// Collects the evidence from the disk. It reads no file's contents, and follows no link.
import io
import system { FileTime }
import tasks
import ./clocks { Tick }
import ./evidence { Evidence, Period, Sighting }
import ./inodes { Register }
import ./looks
import ./stat_tool
import ./times { Instant }
import ./walks { Look }

const longest_lag = Duration.from_ms(Tick.hz_64.lag().ceil_div(times.millisecond))

// Walks the folder twice, to notice what changes meanwhile. Fails if the folder itself can't be
// read. Trouble further down is recorded in the evidence.
pub fn scan(folder: Path) -> Evidence {
  // Each file is listed once.
  claim if succeeds {
    result.files.all_distinct(file => file.status.id) and look.calls.size == 2
  }

  // It has every name that either walk found it under, and is marked if it didn't hold still.
  claim if succeeds {
    every look returned seen {
      looks.hides_nothing(result.files, seen.sightings, result.period)
    }
  }

  // Nothing is added or marked once the walks have been combined.
  claim if succeeds { last looks.combine returned files and files == result.files }

  // Whatever either walk couldn't read is listed.
  claim if succeeds {
    every look returned seen {
      every unread in seen.unread { result.unread.has(unread) }
    }
  }

  started = now()
  top = io.Folder.open_to_read(folder)

  // Timestamps lag. Without this pause, a change during the first look could be dated before it.
  if tasks.sleep(longest_lag) is not :woke { fail io.error(folder, :canceled) }

  var register = Register(started)
  var first = look(folder, top, edit register)
  var second = look(folder, top, edit register)

  period = Period { started, ended: now() }
  spec (one, two) = (first.sightings, second.sightings)
  files = looks.combine(take first.sightings, take second.sightings, period)
  proof looks.nothing_is_hidden(files, one, two, period)
  Evidence { files, unread: Set.of(first.unread + second.unread).keys(), period }
}

fn now() -> Instant { times.of_file_time(FileTime.of(Clock.now())) }

// `top` is the open `folder`.
fn look(folder: Path, top: io.Folder, edit register: Register) -> Look {
  claim if succeeds {
    (every seen in result.sightings { register.has(seen) }) and every seen: Sighting {
      if (old register).has(seen) { register.has(seen) }
    }
  }

  var seen = walks.walk(top)
  for edit sighting in seen.sightings {
    if register.known_birth(sighting.status) is some(birth) { sighting.birth = birth }
  }

  stat_tool.fill_in_births(folder, edit seen.sightings)
  register.identify(edit seen.sightings)
  seen
}
