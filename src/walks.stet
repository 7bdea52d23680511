// Walks through a folder. It follows no link, and opens nothing but folders.
//
// Opening a regular file would break a lease on it, and the holder would write what it has cached.
// file_trees can't be used, since it opens whatever has taken a folder's name, where `subfolder`
// has the system refuse that.
import file_details
import io
import system { FsError }
import unix { Entry, FileInfo, Metadata }
import ./evidence { Birth, FileId, Sighting, Status, Unread }
import ./names { Name }
import ./times { Instant }

// A tree may have more levels than a program may have open files.
const max_open_folders = 32

// What one walk through the folder came across.
pub data Walk { sightings: List<Sighting> = [], unread: List<Unread> = [] }

// A folder that the walk is inside. Its next entry is the last of `remaining`.
data Level { name: Name, id: FileId, remaining: List<Entry> }

// A walk in progress. `opened` has the folders of the deepest levels. The top stays open, and isn't
// among them.
type Walker { levels: List<Level> = [], opened: Deque<io.Folder> = Deque(), seen: Walk = Walk {} }

// Visits each folder's names in byte order. Only folders get a birth time, since the system gives
// one only for what's open. Fails if `top` itself can't be listed.
pub fn walk(top: io.Folder) -> Walk {
  var walker = Walker {}
  walker.enter(names.top, top)
  while not walker.levels.is_empty() { walker.step(top) }
  take walker.seen
}

fn Walker.step(edit self, top: io.Folder) {
  depth = @levels.size - 1
  if @opened.is_empty() and not @levels[depth].remaining.is_empty() {
    @reopen(top) catch e {
      @seen.unread.push(Unread { name: @levels[depth].name, reason: e.reason })
      @opened.clear()
      return @give_up(e.reason)
    }
  }

  entry = @levels[depth].remaining.pop() else return @leave()
  name = names.join(@levels[depth].name, entry.text())
  @visit(top, name, entry) catch e { @seen.unread.push(Unread { name, reason: e.reason }) }
}

fn Walker.visit(edit self, top: io.Folder, name: Name, entry: Entry) {
  parent = @opened.last() else top
  metadata = match FileInfo.stat(parent.handle.entry(entry.name), follow: false) {
    :ok(found) => found
    :failed(reason) => fail parent.error(entry.text(), reason)
  }

  unopened = Sighting { name, status: status_of(metadata) }
  if metadata.kind != :folder { return @seen.sightings.push(unopened) }

  folder = parent.subfolder(entry.text()) catch e {
    @seen.sightings.push(unopened)
    fail e
  }

  @enter(name, folder)
  @hold(folder)
}

fn Walker.enter(edit self, name: Name, folder: io.Folder) {
  status = status_of(file_details.metadata_of(folder))
  @seen.sightings.push(Sighting { name, status, birth: birth_of(folder) })

  depth = @levels.size
  @levels.push(Level { name, id: status.id, remaining: [] })
  list_last_first(folder, edit @levels[depth].remaining) catch e {
    @give_up(e.reason)
    fail e
  }
}

fn Walker.leave(edit self) {
  @levels.pop()
  _ = @opened.pop_back()
}

// Leaves the deepest level, whose folder isn't in `opened`, and records each name that it had left
// as unread. The folder's own name is recorded by `step`.
fn Walker.give_up(edit self, reason: FsError) {
  level = @levels.pop() else panic("the walk is inside a folder")
  left = level.remaining.map(entry => Unread { name: names.join(level.name, entry.text()), reason })
  @seen.unread.append(left.sorted_by(unread => unread.name[..]))
}

fn Walker.hold(edit self, take folder: io.Folder) {
  @opened.push_back(folder)
  if @opened.size > max_open_folders { _ = @opened.pop_front() }
}

// Finds the way back down from the top. Fails if a folder on it has been moved.
fn Walker.reopen(edit self, top: io.Folder) {
  for depth in 1..@levels.size {
    level = @levels[depth]
    folder = (@opened.last() else top).subfolder(names.last_part(level.name))
    if status_of(file_details.metadata_of(folder)).id != level.id { fail folder.error("", :busy) }
    @hold(folder)
  }
}

// Unlike `read_folder`, `read_names` can list a folder that may be read but not searched.
fn list_last_first(folder: io.Folder, edit entries: List<Entry>) {
  loop {
    match FileInfo.read_names(folder.handle, start: entries.is_empty()) {
      :ok(more) => if more.is_empty() { break } else { entries.append(more) }
      :failed(reason) => fail folder.error("", reason)
    }
  }

  entries.sort_with((one, other) => one.name > other.name)
}

fn birth_of(folder: io.Folder) -> Birth {
  :ok(identity) = FileInfo.id_of(folder.handle) else return :unavailable
  evidence.birth_from(identity.created.map(nanos => Instant(nanos)))
}

fn status_of(metadata: Metadata) -> Status {
  Status {
    id: evidence.id_of(metadata),
    kind: metadata.kind,
    size: metadata.size,
    links: metadata.links,
    modified: times.of_file_time(metadata.modified),
    changed: times.of_file_time(metadata.changed),
  }
}
