// Made-up evidence, for the tests of several modules.
import ./evidence { Birth, Evidence, File, FileId, Status }
import ./review { Review }
import ./times { Instant, second }

// 2027-01-05 02:00:00.123456789
pub const night = 1_799_114_400_123_456_789

pub fn at_second(seconds: Int) -> Instant { i128(seconds) * second + night }

pub fn file(
  name: Str,
  born: Instant?,
  modified: Instant,
  changed: Instant,
  device: Int = 1,
) -> File {
  id = FileId { device, inode: name.bytes.sum(byte => Int(byte)) }
  birth: Birth = if born is some(at) { :at(at) } else { :not_recorded }
  File { name, status: Status { id, kind: :file, links: 1, modified, changed }, birth }
}

pub fn review_of(take files: List<File>) -> Review { Review(Evidence { files, unread: [] }) }
