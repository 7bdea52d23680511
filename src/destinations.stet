// Finds where the report would be saved, and whether that would change the folder under review.
import file_details
import io
import system { FileName, OpenFile }
import unix { FileInfo, Metadata }
import ./evidence { Evidence, File, FileId }
import ./inside { Location }

// A name in an open folder. No link that's switched later can change which folder that is.
pub type Destination {
  pub readonly folder: OpenFile,
  pub readonly name: FileName,
  pub readonly footprint: Footprint,
}

// What a save would change: the times of the folder that it's made in, and the change time of the
// file that it replaces.
pub data Footprint { parent: Location, replaced: Metadata? }

// Follows the links in `path`. Opens nothing but a folder. Fails if what's at `path` couldn't hold
// a report, as a pipe can't.
pub fn locate(path: Path, reviewed: Path) -> Destination {
  claim never uses files except [
    file_details.resolve_link,
    FileInfo.open_parent,
    FileInfo.real_path_of,
    FileInfo.stat,
    FileInfo.stat_of,
    io.is_within,
  ]

  if file_details.metadata(path, follow: true) is some(file) and file.kind != :file {
    fail io.error(path, if file.kind == :folder { :is_folder } else { :not_file })
  }

  target = file_details.resolve_link(path)
  folder = match FileInfo.open_parent(target, :manage) {
    :ok(opened) => opened
    :failed(reason) => fail io.error(path, reason)
  }

  name = target.name() else fail io.error(path, :invalid)
  if target.display().ends_with("/") { fail io.error(path, :invalid) }

  replaced: Metadata? = match FileInfo.stat(folder.entry(name.bytes), follow: false) {
    :ok(found) => found
    :failed(:missing) => none
    :failed(reason) => fail io.error(path, reason)
  }

  parent = Location {
    id: evidence.id_of(file_details.metadata_of(folder)),
    path: inside.path_of(folder),
    is_within: io.is_within(target, reviewed),
  }

  Destination { folder, name, footprint: Footprint { parent, replaced } }
}

pub table Clash | reason: Str {
  inside        | "it's inside the folder under review, whose times a save would change"
  linked        | "it's a hard link to a file under review, whose times a save would change"
  maybe_linked  | "it has another hard link, which may be in what couldn't be read of the folder"
}

spec fn Footprint.touches(self, id: FileId) -> Bool {
  (id.device, id.inode) == (@parent.id.device, @parent.id.inode)
    or (@replaced is some(file) and (id.device, id.inode) == (file.device, file.inode))
}

pub fn Footprint.clash_with(self, found: Evidence) -> Clash? {
  // Nothing that the scan left in the folder is written in or replaced.
  claim if result is none {
    not @parent.is_within
      and not @parent.is_beneath(found.real_path)
      and every file in found.files {
        file.disturbance == :vanished or not @touches(file.status.id)
      }
  }

  // A destination that's known to be apart from the folder is never refused.
  claim if result is not none {
    @parent.is_beneath(found.real_path)
      or (any file in found.files { @touches(file.status.id) })
      or (@replaced is some(old_report) and old_report.links > 1 and not found.unread.is_empty())
  }

  if @parent.is_inside(found.real_path, id => still_has(found, id)) { return :inside }

  replaced = try @replaced
  replaced_id = evidence.id_of(replaced)
  if replaced.links <= 1 {
    return if still_has(found, replaced_id) { :inside } else { none }
  }

  // Here a file that vanished counts too. The second walk may only have missed it as it was moved,
  // so FILE's other name may still be in the folder.
  if found.files.any(file => had_inode(file, replaced_id)) { return :linked }
  if found.unread.is_empty() { none } else { :maybe_linked }
}

// This is for a folder, or a file with just one name, which can't be in two places. So if the one
// that the scan found has vanished, it was moved out, or has left its inode number to another.
fn still_has(found: Evidence, id: FileId) -> Bool {
  found.files.any(file => had_inode(file, id) and file.disturbance is not some(:vanished))
}

fn had_inode(file: File, id: FileId) -> Bool {
  file.status.id.device == id.device and file.status.id.inode == id.inode
}
