// Finds the files that another program holds a lease on, as Samba and nfsd do for their clients.
//
// Opening such a file, even to read, signals the holder and waits for it. The holder then writes
// what it has cached, or dies of the signal.
import io

// The devices in the kernel's list aren't always those that a file reports, so only inode numbers
// are kept. `unknown` means that the list couldn't be read.
pub type Leases = on_inodes(Set<Int>) | unknown

pub fn current() -> Leases {
  listed = io.read_text("/proc/locks") catch io.Error(_) { return :unknown }
  :on_inodes(Set.of(listed.lines().filter_map(line => leased_inode(line))))
}

pub fn Leases.may_cover(self, inode: Int) -> Bool {
  match self {
    :on_inodes(inodes) => inodes.has(inode)
    :unknown => true
  }
}

// Reads a line such as "1: LEASE  ACTIVE    WRITE 3484 fe:00:9978073 0 EOF".
fn leased_inode(line: Str) -> Int? {
  [_, "LEASE" | "DELEG", _, _, _, file, ..] = line.words().list() else return none

  // The system's numbers are unsigned, and Metadata keeps their bits in an Int.
  Int.wrap(try (try file.cut_last(':').1).to_u64())
}
