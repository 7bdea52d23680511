// Made-up evidence, for the tests of several modules.
import cli
import file_details
import system { Disk, FakeDisk, Fs }
import unix { FileControl, FileInfo }
import ./evidence { Birth, Evidence, File, FileId, Period, Status, Unread }
import ./requests { Options, Request }
import ./review { Review }
import ./times { Instant, second }

// 2027-01-05 02:00:00.123456789
pub const night = 1_799_114_400_123_456_789

pub fn at_second(seconds: Int) -> Instant { i128(seconds) * second + night }

// No kernel has this tick, so times within 20 ms are tied: one beat apart, but not two.
pub fn at_beat(beats: Int) -> Instant { i128(beats) * 13_700_001 + night }

pub fn file(
  name: Str,
  born: Instant?,
  modified: Instant,
  changed: Instant,
  device: Int = 1,
) -> File {
  id = FileId { device, inode: name.bytes.sum(byte => Int(byte)) }
  birth: Birth = if born is some(at) { :at(at) } else { :not_recorded }
  File { name, status: Status { id, kind: :file, size: 0, links: 1, modified, changed }, birth }
}

pub fn folder(name: Str, born: Instant?, modified: Instant) -> File {
  var made = file(name, born, modified, modified)
  made.status.kind = :folder
  made
}

// The scan is six hours after `night`, and takes a second.
pub fn review_of(take files: List<File>, take unread: List<Unread> = []) -> Review {
  period = Period { started: at_second(21_600), ended: at_second(21_601) }
  Review(Evidence { files, unread, period })
}

pub fn written(name: Str, at: Instant) -> File { file(name, at, at, at) }

// What these options of `show` ask for.
pub fn request(options: Str) -> Request {
  requests.parse(cli.parse<Options>("show", options.words().list()))
}

// A disk with these empty files, and a `stat` in its usual place.
pub fn disk_with(paths: [Str]) -> FakeDisk {
  var disk = FakeDisk.new()
  for path in paths { disk.files[path] = [] }

  disk.files["/usr/bin/stat"] = []
  with Fs, Disk, FileInfo, FileControl = edit disk {
    file_details.chmod("/usr/bin/stat", 0o755) catch e { panic("{e}") }
  }

  disk
}
