// What a scan found, before any conclusion is drawn from it.
import system { FileKind, FsError }
import ./names { Name }
import ./times { Instant }

// Hard links to one file have the same id.
pub data FileId { device: Int, inode: Int }

// What the system said about a file at one moment.
pub data Status { id: FileId, kind: FileKind, links: Int, modified: Instant, changed: Instant }

// A name that the walk came across, and what was there.
pub data Sighting { name: Name, status: Status }

// A file of any kind, including a folder or a symbolic link, under the first name it was found by.
pub data File { name: Name, other_names: List<Name> = [], status: Status }

// A name that couldn't be examined, or a folder that couldn't be listed.
pub data Unread { name: Name, reason: FsError }

pub data Evidence { files: List<File>, unread: List<Unread> }

// Gathers the sightings of each file, in the order that the files were first seen.
pub fn files_from(sightings: [Sighting]) -> List<File> {
  var files = Map<FileId, File>()
  for sighting in sightings {
    if edit files.get(sighting.status.id) is some(file) {
      file.other_names.push(sighting.name)
    } else {
      files[sighting.status.id] = File { name: sighting.name, status: sighting.status }
    }
  }

  files.values()
}
