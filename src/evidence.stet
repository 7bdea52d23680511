// What a scan found, before any conclusion is drawn from it.
import system { FileKind, FsError }
import ./names { Name }
import ./times { Instant, Stamp }

// Hard links to one file have the same id.
pub data FileId { device: Int, inode: Int }

// What the system said about a file at one moment.
pub data Status { id: FileId, kind: FileKind, links: Int, modified: Instant, changed: Instant }

// `not_recorded` means that the system was asked and has none, and `unavailable` that it couldn't
// be asked.
pub type Birth = at(Instant) | not_recorded | unavailable

// A name that the walk came across, and what was there.
pub data Sighting { name: Name, status: Status, birth: Birth = :unavailable }

// A file of any kind, including a folder or a symbolic link, under the first name it was found by.
pub data File { name: Name, other_names: List<Name> = [], status: Status, birth: Birth }

// A name that couldn't be examined, or a folder that couldn't be listed.
pub data Unread { name: Name, reason: FsError }

pub data Evidence { files: List<File>, unread: List<Unread> }

// Tools and disk images write zero where they have no birth time.
pub fn birth_from(reported: Instant?) -> Birth {
  claim (result is :at(_)) == (reported is some(at) and at != 0)
  claim if result is :at(at) { reported == some(at) }

  if reported is some(at) and at != 0 { :at(at) } else { :not_recorded }
}

pub fn File.time(self, stamp: Stamp) -> Instant? {
  match stamp {
    :born => if @birth is :at(at) { at } else { none }
    :modified => @status.modified
    :changed => @status.changed
  }
}

// Gathers the sightings of each file, in the order that the files were first seen.
pub fn files_from(sightings: [Sighting]) -> List<File> {
  var files = Map<FileId, File>()
  for sighting in sightings {
    if edit files.get(sighting.status.id) is some(file) {
      file.other_names.push(sighting.name)
    } else {
      files[sighting.status.id] = File {
        name: sighting.name,
        status: sighting.status,
        birth: sighting.birth,
      }
    }
  }

  files.values()
}
