// Collects the evidence from the disk. It reads no file's contents, and follows no link.
import file_details
import file_trees
import io
import system { FileTime, OpenFile }
import tasks
import unix { FileInfo, Metadata }
import ./clocks { Tick }
import ./evidence { Birth, Evidence, FileId, Period, Sighting, Status, Unread }
import ./inodes { Register }
import ./leases { Leases }
import ./looks
import ./names { Name }
import ./stat_tool
import ./times { Instant }

const longest_lag = Duration.from_ms(Tick.hz_64.lag().ceil_div(times.millisecond))

// What one walk through the folder came across.
data Look { sightings: List<Sighting>, unread: List<Unread> = [] }

// Walks the folder twice, to notice what changes meanwhile. Fails if the folder itself can't be
// read. Trouble further down is recorded in the evidence.
pub fn scan(folder: Path) -> Evidence {
  // Each file is listed once.
  claim if succeeds {
    result.files.all_distinct(file => file.status.id) and look.calls.size == 2
  }

  // It has every name that either walk found it under, and is marked if it didn't hold still.
  claim if succeeds {
    every look returned seen {
      looks.hides_nothing(result.files, seen.sightings, result.period)
    }
  }

  // Nothing is added or marked once the walks have been combined.
  claim if succeeds { last looks.combine returned files and files == result.files }

  // Whatever either walk couldn't read is listed.
  claim if succeeds {
    every look returned seen {
      every unread in seen.unread { result.unread.has(unread) }
    }
  }

  started = now()
  top = io.Folder.open_to_read(folder)

  // Timestamps lag. Without this pause, a change during the first look could be dated before it.
  if tasks.sleep(longest_lag) is not :woke { fail io.error(folder, :canceled) }

  var register = Register()
  var first = look(folder, top, edit register)
  var second = look(folder, top, edit register)

  period = Period { started, ended: now() }
  spec (one, two) = (first.sightings, second.sightings)
  files = looks.combine(take first.sightings, take second.sightings, period)
  proof looks.nothing_is_hidden(files, one, two, period)
  Evidence { files, unread: Set.of(first.unread + second.unread).keys(), period }
}

fn now() -> Instant { times.of_file_time(FileTime.of(Clock.now())) }

// `top` is the open `folder`.
fn look(folder: Path, top: io.Folder, edit register: Register) -> Look {
  claim if succeeds {
    (every seen in result.sightings { register.has(seen) }) and every seen: Sighting {
      if (old register).has(seen) { register.has(seen) }
    }
  }

  status = status_of(file_details.metadata_of(top))
  birth = register.known_birth(status) else birth_of(top.handle)
  var seen = Look { sightings: [Sighting { name: names.top, status, birth }] }
  leased = leases.current()

  file_trees.walk_in(top, entry => {
    name = names.of_path(entry.relative_path)
    match entry.event {
      :found(_) => _ = seen.sightings.push(examine(entry, name, register, leased)) catch e {
        seen.unread.push(Unread { name, reason: e.reason })
      }
      :failed(reason) => seen.unread.push(Unread { name, reason })
      :leaving(_) => {}
    }

    :enter
  })

  stat_tool.fill_in_births(folder, edit seen.sightings)
  register.identify(edit seen.sightings)
  seen
}

fn examine(
  entry: file_trees.WalkEntry,
  name: Name,
  register: Register,
  leased: Leases,
) -> Sighting {
  metadata = file_trees.metadata_of(entry) else fail file_trees.error_at(entry, :missing)
  status = status_of(metadata)
  birth = register.known_birth(status) else birth_by_opening(entry, metadata, leased)
  Sighting { name, status, birth }
}

// The system gives a birth time only for an open file. Opening a folder is harmless, and so is
// opening a regular file that isn't leased. But opening a pipe would wake a waiting writer, and a
// device may do anything.
fn birth_by_opening(entry: file_trees.WalkEntry, metadata: Metadata, leased: Leases) -> Birth {
  if metadata.kind is not :file | :folder { return :unavailable }
  if metadata.kind == :file and leased.may_cover(metadata.inode) { return :unavailable }

  {
    opened = file_trees.open_entry(entry) else return :unavailable
    is_same = file_details.metadata_of(opened).is_same_file(metadata)
    if is_same { birth_of(opened.handle) } else { Birth.unavailable }
  } catch io.Error(_) {
    :unavailable
  }
}

fn birth_of(opened: OpenFile) -> Birth {
  :ok(identity) = FileInfo.id_of(opened) else return :unavailable
  evidence.birth_from(identity.created.map(nanos => Instant(nanos)))
}

fn status_of(metadata: Metadata) -> Status {
  Status {
    id: FileId { device: metadata.device, inode: metadata.inode },
    kind: metadata.kind,
    size: metadata.size,
    links: metadata.links,
    modified: times.of_file_time(metadata.modified),
    changed: times.of_file_time(metadata.changed),
  }
}
