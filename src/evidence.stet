// What a scan found, before any conclusion is drawn from it.
import system { FileKind, FsError }
import unix { Metadata }
import ./names { Name }
import ./times { Instant, Stamp }

// Hard links to one file have the same id. `generation` counts the other files that the scan found
// with this inode number before it.
pub data FileId { device: Int, inode: Int, generation: Int = 0 }

pub fn id_of(metadata: Metadata) -> FileId {
  FileId { device: metadata.device, inode: metadata.inode }
}

// What the system said about a file at one moment.
pub data Status {
  id: FileId,
  kind: FileKind,
  size: Int,
  links: Int,
  modified: Instant,
  changed: Instant,
}

// `not_recorded` means that the system was asked and has none, and `unavailable` that it couldn't
// be asked.
pub type Birth = at(Instant) | not_recorded | unavailable

// A name that the walk came across, and what was there.
pub data Sighting { name: Name, status: Status, birth: Birth = :unavailable }

pub spec fn differ_only_in_births(one: [Sighting], other: [Sighting]) -> Bool {
  one.size == other.size and every index, seen in one {
    (seen.name, seen.status) == (other[index].name, other[index].status)
  }
}

// Whether `told` is what a walk came across, apart from birth times and generations.
pub spec fn is_faithful(told: [Sighting], walk: [Sighting]) -> Bool {
  told.size == walk.size and every index, seen in walk {
    status = told[index].status
    id = FileId { ..seen.status.id, generation: status.id.generation }
    told[index].name == seen.name and status == Status { ..seen.status, id }
  }
}

// A file keeps its kind and its birth time for life.
pub spec fn could_be_one_file(one: Sighting, other: Sighting) -> Bool {
  one.status.kind == other.status.kind
    and if one.birth is :at(_) and other.birth is :at(_) { one.birth == other.birth }
}

// How a file is known to have changed during the scan.
pub type Disturbance =
  | differs(Status)      // It was seen again, with this status.
  | names_differ         // The two walks found it under different names.
  | appeared             // Only the second walk found it.
  | vanished             // Only the first walk found it.
  | changed_after_start  // Both walks agree, but on a change time that may be within the scan.

// A file of any kind, including a folder or a symbolic link, as it was first seen.
pub data File {
  name: Name,
  other_names: List<Name> = [],
  status: Status,
  birth: Birth,
  disturbance: Disturbance? = none,
}

// A name that couldn't be examined, or a folder that couldn't be listed.
pub data Unread { name: Name, reason: FsError }

// When the scan ran, by this machine's clock.
pub data Period { started: Instant, ended: Instant }

pub data Evidence {
  files: List<File>,
  unread: List<Unread>,
  period: Period,
  is_stat_inside: Bool = false,  // whether `stat` was passed over for being in the folder
  real_path: Text? = none,       // where the folder was as the scan ended, if the system could say
}

// The position of the first file that has this name.
pub fn Evidence.find(self, name: Str) -> Size? {
  @files.find_where(file => file.name == name or file.other_names.has(name))
}

// A name that was listed counts, even if it couldn't be examined.
pub fn Evidence.came_across(self, name: Str) -> Bool {
  @find(name) is not none or @unread.any(unread => unread.name == name)
}

// Tools and disk images write zero where they have no birth time.
pub fn birth_from(reported: Instant?) -> Birth {
  claim (result is :at(_)) == (reported is some(at) and at != 0)
  claim if result is :at(at) { reported == some(at) }

  if reported is some(at) and at != 0 { :at(at) } else { :not_recorded }
}

pub fn File.names(self) -> List<Name> { [@name] + @other_names }

pub spec fn File.has_name(self, name: Str) -> Bool { @name == name or @other_names.has(name) }

pub fn File.time(self, stamp: Stamp) -> Instant? {
  match stamp {
    :born => if @birth is :at(at) { at } else { none }
    :modified => @status.modified
    :changed => @status.changed
  }
}
