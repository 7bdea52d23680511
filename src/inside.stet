// Tells whether a file or a folder is inside the folder under review. No report is saved there, and
// no `stat` is run from there.
import system { OpenFile }
import unix { FileInfo, Metadata }
import ./evidence { FileId }

// What's known of where something is. Each field gives away a case that the others may miss.
pub data Location {
  id: FileId,               // This is the same under any hard link, or in a second mount.
  path: Text?,              // This is full and has no links. It covers what the scan didn't reach.
  is_within: Bool = false,  // This goes by the paths as they were typed, and needs no /proc.
}

// `top` is the folder's own full path, if that's known. `was_found` says whether the scan found a
// file in the folder.
pub fn Location.is_inside(self, top: Text?, was_found: fn(FileId) -> Bool) -> Bool {
  @is_beneath(top) or was_found(@id)
}

// Whether its path, by either account, is in the folder.
pub fn Location.is_beneath(self, top: Text?) -> Bool {
  if @is_within { return true }

  (some(inner), some(outer)) = (@path, top) else return false
  covers(outer, inner)
}

// Whether the full path `inner` is `outer`, or is beneath it. Only the root ends in a slash.
fn covers(outer: Str, inner: Str) -> Bool {
  claim result == (outer == "/" or inner == outer or inner.bytes.starts_with(outer.bytes + ['/']))

  outer == "/" or inner == outer or inner.starts_with("{outer}/")
}

// The full path that an open folder has now, with no link in it. Without /proc there's none.
pub fn path_of(folder: OpenFile) -> Text? {
  if FileInfo.real_path_of(folder) is :ok(path) { path } else { none }
}
