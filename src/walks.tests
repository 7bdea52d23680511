import system { Disk, FakeDisk, Fs }
import unix { FileControl, FileIdentity }

with Fs, Disk, FileInfo, FileControl = FakeDisk.new()

// No two entries have the same last part. `deep` has more levels than the walk keeps open.
fn make_job() -> io.Folder {
  deep = "deep/" + List.filled_by(max_open_folders + 1, level => "d{level}").join("/")
  for path in ["a/b/c", "a/e", "{deep}/f", "deep/g/h", "deep/i", "j", "work/core"] {
    Fs.files["job/{path}"] = []
  }

  io.Folder.open_to_edit("job")
}

// The last part of each name that has been listed, in order.
fn listed_so_far() -> List<Text> {
  FileInfo.read_names.calls.flat_map(call => {
    if call.result is :ok(entries) { entries.map(entry => entry.text()) } else { List<Text>() }
  })
}

fn expect_all_reported(listed: [Text], seen: Walk) {
  reported = seen.sightings.map(sighting => sighting.name) + seen.unread.map(unread => unread.name)
  for entry in listed { expect reported.any(name => names.last_part(name) == entry) }
}

type Fate = removed | renamed | replaced

test "every name that was listed is reported, whatever becomes of it during the walk" {
  (victim, fate, steps) = (
    each("a", "a/b", "deep", "deep/g", "j", "work"),
    each(Fate.all),
    each(0, 1, 2, 3, 5, 8, 41, 74, 77, 79),
  )
  top = make_job()
  var walker = Walker {}
  walker.enter(names.top, top)
  for _ in 0..steps { walker.step(top) }

  listed_early = listed_so_far()
  if fate == :removed { top.remove_tree(victim) } else { top.rename(victim, "moved") }
  if fate == :replaced { top.make_folders(victim) }

  resumed_at = listed_so_far().size  // Removing a tree lists it too.
  while not walker.levels.is_empty() { walker.step(top) }
  expect_all_reported(listed_early + listed_so_far()[resumed_at..], walker.seen)
}

test "every name that was listed is reported, whichever call fails" {
  top = make_job()
  Fs.failing_calls = [each(0..300)]
  seen = walk(top) catch _ { return }  // The top can't be listed, so there's no report.
  expect_all_reported(listed_so_far(), seen)
}

fn another_folder() -> Metadata {
  io.make_folders("elsewhere")
  file_details.metadata_of(io.Folder.open_to_read("elsewhere"))
}

test "a folder that has taken another's name doesn't lend it a birth time" {
  io.make_folders("folders/a")
  replaced = another_folder()
  top = io.Folder.open_to_read("folders")
  FileInfo.stat.answer_next(:ok(replaced))
  for created in [4, 5] {
    FileInfo.id_of.answer_next(:ok(FileIdentity { mount: 1, created }))
  }

  seen = walk(top).sightings[1]
  expect seen.birth == :at(5)
  expect seen.status.id.inode == file_details.metadata_of(top.subfolder("a")).inode
}

test "a file that has taken a folder's name is recorded, and doesn't lend it a birth time" {
  Fs.files["job/logs/run.log"] = []
  replaced = another_folder()
  top = io.Folder.open_to_read("job/logs")
  FileInfo.stat.answer_next(:ok(replaced))
  seen = walk(top)
  expect seen.unread == [Unread { name: "run.log", reason: :not_folder }]
  expect seen.sightings[1].birth == :unavailable
  expect FileInfo.id_of.calls.size == 1
}

test "a deep folder that's another one when the walk comes back to it is recorded" {
  for path in ["a/{"d/".repeat(100)}z", "a/z", "z"] { Fs.files["deep/{path}"] = [] }
  top = io.Folder.open_to_read("deep")

  // At first, the top and `a` seem to be this folder.
  moved = another_folder()
  for _ in 0..3 { FileInfo.stat_of.answer_next(:ok(moved)) }
  seen = walk(top)
  expect seen.unread == [Unread { name: "a", reason: :busy }, Unread { name: "a/z", reason: :busy }]
  expect not seen.sightings.any(sighting => sighting.name == "a/z")
  expect seen.sightings.last()?.name == "z"
}

test "a folder whose listing fails partway is recorded, after the names that it gave" {
  for path in ["out/a", "out/b", "z"] { Fs.files["job/{path}"] = [] }
  top = io.Folder.open_to_read("job")
  in_top = FileInfo.read_names(top.handle, start: true)
  in_out = FileInfo.read_names(top.subfolder("out").handle, start: true)
  for answer in [in_top, :ok([]), in_out, :failed(:missing)] {
    FileInfo.read_names.answer_next(answer)
  }

  seen = walk(top)
  expect seen.unread == ["out/a", "out/b", "out"].map(name => Unread { name, reason: :missing })
  expect seen.sightings.map(sighting => sighting.name) == [".", "out", "z"]
}
