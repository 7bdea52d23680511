// Decides whether saving a file would change the folder under review. A save changes the times of
// the folder that it's made in, and the change time of the file that it replaces.
import file_details
import io
import unix { FileInfo, Metadata }
import ./evidence { Evidence, File, FileId }

// Where a path leads, once its links are followed. `is_within` goes by the path, so it also covers
// what the scan couldn't read. `parent` gives away a folder that's mounted in a second place.
pub data Place { is_within: Bool, parent: Metadata, replaced: Metadata? }

// Opens nothing but a folder. Fails if what's at `path` couldn't hold a report, as a pipe can't.
pub fn locate(path: Path, reviewed: Path) -> Place {
  claim never uses files except [
    file_details.resolve_link,
    FileInfo.open_parent,
    FileInfo.stat,
    FileInfo.stat_of,
    io.is_within,
  ]

  replaced = file_details.metadata(path, follow: true)
  if replaced is some(file) and file.kind != :file {
    fail io.error(path, if file.kind == :folder { :is_folder } else { :not_file })
  }

  target = file_details.resolve_link(path)  // `is_within` wouldn't follow a link to a missing file.
  parent = match FileInfo.open_parent(target, :read) {
    :ok(opened) => file_details.metadata_of(opened)
    :failed(reason) => fail io.error(path, reason)
  }

  Place { is_within: io.is_within(target, reviewed), parent, replaced }
}

pub table Clash | reason: Str {
  inside        | "it's inside the folder under review, whose times a save would change"
  linked        | "it's a hard link to a file under review, whose times a save would change"
  maybe_linked  | "it has another hard link, which may be in what couldn't be read of the folder"
}

spec fn Place.touches(self, id: FileId) -> Bool {
  (id.device, id.inode) == (@parent.device, @parent.inode)
    or (@replaced is some(file) and (id.device, id.inode) == (file.device, file.inode))
}

pub fn Place.clash_with(self, found: Evidence) -> Clash? {
  // Nothing that the scan left in the folder is written in or replaced.
  claim if result is none {
    not @is_within and every file in found.files {
      file.disturbance == :vanished or not @touches(file.status.id)
    }
  }

  // A place that's known to be apart from the folder is never refused.
  claim if result is not none {
    @is_within
      or (any file in found.files { @touches(file.status.id) })
      or (@replaced is some(old_report) and old_report.links > 1 and not found.unread.is_empty())
  }

  if @is_within or found.files.any(file => is_still(file, @parent)) { return :inside }

  replaced = try @replaced
  if replaced.links <= 1 {
    return if found.files.any(file => is_still(file, replaced)) { :inside } else { none }
  }

  if found.files.any(file => had_inode_of(file, replaced)) { return :linked }
  if found.unread.is_empty() { none } else { :maybe_linked }
}

fn had_inode_of(file: File, other: Metadata) -> Bool {
  file.status.id.device == other.device and file.status.id.inode == other.inode
}

// A file that vanished may have left its inode number to one outside the folder.
fn is_still(file: File, other: Metadata) -> Bool {
  had_inode_of(file, other) and file.disturbance is not some(:vanished)
}
