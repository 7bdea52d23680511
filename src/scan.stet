// Collects the evidence from the disk. It reads no file's contents, and follows no link.
import file_details
import file_trees
import io
import unix { Metadata }
import ./evidence { Evidence, FileId, Sighting, Status, Unread }
import ./names
import ./times

// What one walk through the folder came across.
data Look { sightings: List<Sighting>, unread: List<Unread> = [] }

// Fails if the folder itself can't be read. Trouble further down is recorded in the evidence.
pub fn scan(folder: Path) -> Evidence {
  seen = look(io.Folder.open_to_read(folder))
  Evidence { files: evidence.files_from(seen.sightings), unread: seen.unread }
}

fn look(top: io.Folder) -> Look {
  top_status = status_of(file_details.metadata_of(top))
  var seen = Look { sightings: [Sighting { name: names.top, status: top_status }] }

  file_trees.walk_in(top, entry => {
    name = names.of_path(entry.relative_path)
    match entry.event {
      :found(_) => _ = seen.sightings.push(Sighting { name, status: examine(entry) }) catch e {
        seen.unread.push(Unread { name, reason: e.reason })
      }
      :failed(reason) => seen.unread.push(Unread { name, reason })
      :leaving(_) => {}
    }

    :enter
  })

  seen
}

fn examine(entry: file_trees.WalkEntry) -> Status {
  status_of(file_trees.metadata_of(entry) else fail file_trees.error_at(entry, :missing))
}

fn status_of(metadata: Metadata) -> Status {
  Status {
    id: FileId { device: metadata.device, inode: metadata.inode },
    kind: metadata.kind,
    links: metadata.links,
    modified: times.of_file_time(metadata.modified),
    changed: times.of_file_time(metadata.changed),
  }
}
