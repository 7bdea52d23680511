// What a scan found, before any conclusion is drawn from it.
import system { FileKind, FsError }
import ./names { Name }
import ./times { Instant }

// What the system said about a file at one moment.
pub data Status { kind: FileKind, modified: Instant, changed: Instant }

// A file of any kind, including a folder or a symbolic link.
pub data File { name: Name, status: Status }

// A name that couldn't be examined, or a folder that couldn't be listed.
pub data Unread { name: Name, reason: FsError }

pub data Evidence { files: List<File>, unread: List<Unread> }
