// Decides whether saving a file would change the folder under review. A save changes the times of
// the folder that it's made in, and the change time of the file that it replaces.
import file_details
import io
import system { FileName, OpenFile }
import unix { FileInfo, Metadata }
import ./evidence { Evidence, File, FileId }
import ./names

// A name in an open folder. No link that's switched later can change which folder that is.
pub type Place {
  pub readonly folder: OpenFile,
  pub readonly name: FileName,
  pub readonly site: Site,
}

// What's known of where a place is.
pub data Site {
  parent: Metadata,    // This gives away a folder that's mounted in a second place.
  parent_path: Text?,  // This also covers a folder that the scan didn't reach.
  is_within: Bool,     // This goes by FILE and FOLDER as they were typed, and needs no /proc.
  replaced: Metadata?,
}

// Follows the links in `path`. Opens nothing but a folder. Fails if what's at `path` couldn't hold
// a report, as a pipe can't.
pub fn locate(path: Path, reviewed: Path) -> Place {
  claim never uses files except [
    file_details.resolve_link,
    FileInfo.open_parent,
    FileInfo.real_path_of,
    FileInfo.stat,
    FileInfo.stat_of,
    io.is_within,
  ]

  if file_details.metadata(path, follow: true) is some(file) and file.kind != :file {
    fail io.error(path, if file.kind == :folder { :is_folder } else { :not_file })
  }

  target = file_details.resolve_link(path)
  folder = match FileInfo.open_parent(target, :manage) {
    :ok(opened) => opened
    :failed(reason) => fail io.error(path, reason)
  }

  name = target.name() else fail io.error(path, :invalid)
  if target.display().ends_with("/") { fail io.error(path, :invalid) }

  replaced: Metadata? = match FileInfo.stat(folder.entry(name.bytes), follow: false) {
    :ok(found) => found
    :failed(:missing) => none
    :failed(reason) => fail io.error(path, reason)
  }

  site = Site {
    parent: file_details.metadata_of(folder),
    parent_path: path_of(folder),
    is_within: io.is_within(target, reviewed),
    replaced,
  }

  Place { folder, name, site }
}

// The full path that an open folder has now, with no link in it. Without /proc there's none.
pub fn path_of(folder: OpenFile) -> Text? {
  if FileInfo.real_path_of(folder) is :ok(path) { path } else { none }
}

// Whether `inner` is `outer`, or is beneath it. Both are full paths with no link in them.
pub fn covers(outer: Str, inner: Str) -> Bool { outer == "/" or names.covers(outer, inner) }

pub table Clash | reason: Str {
  inside        | "it's inside the folder under review, whose times a save would change"
  linked        | "it's a hard link to a file under review, whose times a save would change"
  maybe_linked  | "it has another hard link, which may be in what couldn't be read of the folder"
}

spec fn Site.touches(self, id: FileId) -> Bool {
  (id.device, id.inode) == (@parent.device, @parent.inode)
    or (@replaced is some(file) and (id.device, id.inode) == (file.device, file.inode))
}

// Whether its path, by either account, is in the folder.
fn Site.is_beneath(self, found: Evidence) -> Bool {
  if @is_within { return true }

  (some(inner), some(outer)) = (@parent_path, found.real_path) else return false
  covers(outer, inner)
}

pub fn Site.clash_with(self, found: Evidence) -> Clash? {
  // Nothing that the scan left in the folder is written in or replaced.
  claim if result is none {
    not @is_within and not @is_beneath(found) and every file in found.files {
      file.disturbance == :vanished or not @touches(file.status.id)
    }
  }

  // A place that's known to be apart from the folder is never refused.
  claim if result is not none {
    @is_beneath(found)
      or (any file in found.files { @touches(file.status.id) })
      or (@replaced is some(old_report) and old_report.links > 1 and not found.unread.is_empty())
  }

  if @is_beneath(found) or found.files.any(file => is_still(file, @parent)) { return :inside }

  replaced = try @replaced
  if replaced.links <= 1 {
    return if found.files.any(file => is_still(file, replaced)) { :inside } else { none }
  }

  if found.files.any(file => had_inode_of(file, replaced)) { return :linked }
  if found.unread.is_empty() { none } else { :maybe_linked }
}

fn had_inode_of(file: File, other: Metadata) -> Bool {
  file.status.id.device == other.device and file.status.id.inode == other.inode
}

// A file that vanished may have left its inode number to one outside the folder.
fn is_still(file: File, other: Metadata) -> Bool {
  had_inode_of(file, other) and file.disturbance is not some(:vanished)
}
