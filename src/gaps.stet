// Finds signs of events and names that the folder no longer shows.
import ./evidence { File }
import ./names { Name }
import ./review { Event, Review }
import ./windows { Window }

// How many of a file's hard links the scan didn't find. A folder's link count means something else.
pub fn links_elsewhere(file: File) -> Size {
  if file.status.kind == :folder or file.disturbance is not none { return 0 }
  max(file.status.links - file.names().size, 0)
}

// A folder is modified when an entry is added, renamed or removed. The first two also leave a birth
// or a change time on the entry. Returns the folders' modifications that have no such trace.
pub fn unexplained_modifications(review: Review) -> List<Event> {
  var unexplained = Map<Name, Event>()
  for index, file in review.found.files {
    if modification_after_birth(review, index) is some(event) { unexplained[file.name] = event }
  }

  // What couldn't be read may hold the explanation, and is reported as a gap of its own.
  for unread in review.found.unread {
    _ = unexplained.swap_remove(unread.name)
    if names.parent(unread.name) is some(folder) { _ = unexplained.swap_remove(folder) }
  }

  for index, file in review.found.files {
    for name in file.names() {
      folder = names.parent(name) else continue
      modification = unexplained.get(folder) else continue
      if may_explain(review, index, modification.window) { _ = unexplained.swap_remove(folder) }
    }
  }

  unexplained.values().sorted_by(event => event.at)
}

fn modification_after_birth(review: Review, index: Size) -> Event? {
  if review.found.files[index].status.kind != :folder { return none }

  born = try review.event(index, :born)
  modified = try review.event(index, :modified)
  if modified.doubt is none and born.window.precedes(modified.window) { modified } else { none }
}

// An entry whose birth time is unknown may have been born just then.
fn may_explain(review: Review, index: Size, modification: Window) -> Bool {
  [review.event(index, :born), review.event(index, :changed)].any(known => {
    event = known else return true
    not event.window.precedes(modification) and not modification.precedes(event.window)
  })
}
