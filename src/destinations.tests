import system { FileTime }
import ./evidence { Unread }
import ./samples

fn with_inode(inode: Int, links: Int = 1) -> Metadata {
  at = FileTime.of(Moment.from_ms(0))
  Metadata {
    kind: :file,
    size: 0,
    mode: 0,
    user: 0,
    group: 0,
    links,
    device: 1,
    inode,
    blocks: 0,
    modified: at,
    changed: at,
    accessed: at,
  }
}

fn folder_at(inode: Int, take path: Text? = none) -> Location {
  Location { id: FileId { device: 1, inode }, path }
}

const scanned = 7
const other = 8

fn clash(
  parent: Int,
  replaced: Metadata?,
  has_vanished: Bool = false,
  is_partly_read: Bool = false,
) -> Clash? {
  var file = samples.written("log", samples.night)
  file.status.id.inode = scanned
  if has_vanished { file.disturbance = :vanished }
  unread: List<Unread> = if is_partly_read { [Unread { name: "out", reason: :denied }] } else { [] }
  footprint = Footprint { parent: folder_at(parent), replaced }
  footprint.clash_with(samples.review_of([file], unread).found)
}

test "a folder or a file that's also mounted elsewhere is known by its inode" {
  expect clash(scanned, none) == :inside
  expect clash(other, with_inode(scanned)) == :inside
  expect clash(other, Metadata { ..with_inode(scanned), device: 2 }) is none
}

test "a vanished file's inode number may be reused outside the folder" {
  expect clash(scanned, none, has_vanished: true) is none
  expect clash(other, with_inode(scanned), has_vanished: true) is none
  expect clash(other, with_inode(scanned, links: 2), has_vanished: true) == :linked
}

test "a file with several names is refused unless they're all known to be outside" {
  expect clash(other, with_inode(scanned, links: 2)) == :linked
  expect clash(other, with_inode(other, links: 2)) is none
  expect clash(other, with_inode(other, links: 2), is_partly_read: true) == :maybe_linked
  expect clash(other, with_inode(other), is_partly_read: true) is none
}

test "a folder that the scan didn't reach is known by its path" {
  (reviewed, parent_path, is_inside) = each(
    ("/jobs/1", "/jobs/1/new", true),
    ("/jobs/1", "/jobs/1", true),
    ("/jobs/1", "/jobs/12", false),
    ("/jobs/1", "/jobs", false),
    ("/", "/jobs", true),
  )
  footprint = Footprint { parent: folder_at(other, parent_path), replaced: none }
  found = Evidence { ..samples.review_of([]).found, real_path: reviewed }
  expect (footprint.clash_with(found) == :inside) == is_inside
}
