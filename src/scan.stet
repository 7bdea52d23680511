// Collects the evidence from the disk. It reads no file's contents, and follows no link.
import file_details
import file_trees
import io
import unix { Metadata }
import ./evidence { Evidence, File, Status, Unread }
import ./names
import ./times

// Fails if the folder itself can't be read. Trouble further down is recorded in the evidence.
pub fn scan(folder: Path) -> Evidence {
  top = io.Folder.open_to_read(folder)
  top_file = File { name: names.top, status: status_of(file_details.metadata_of(top)) }
  var found = Evidence { files: [top_file], unread: [] }

  file_trees.walk_in(top, entry => {
    name = names.of_path(entry.relative_path)
    match entry.event {
      :found(_) => _ = found.files.push(File { name, status: examine(entry) }) catch e {
        found.unread.push(Unread { name, reason: e.reason })
      }
      :failed(reason) => found.unread.push(Unread { name, reason })
      :leaving(_) => {}
    }

    :enter
  })

  found
}

fn examine(entry: file_trees.WalkEntry) -> Status {
  status_of(file_trees.metadata_of(entry) else fail file_trees.error_at(entry, :missing))
}

fn status_of(metadata: Metadata) -> Status {
  Status {
    kind: metadata.kind,
    modified: times.of_file_time(metadata.modified),
    changed: times.of_file_time(metadata.changed),
  }
}
