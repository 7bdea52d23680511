import system { Disk, FakeDisk, Fs }
import unix { FileControl }

with Fs, Disk, FileInfo, FileControl = FakeDisk.new()

// No two entries have the same last part. `deep` has more levels than the walk keeps open.
fn make_job() -> io.Folder {
  deep = "deep/" + List.filled_by(max_open_folders + 1, level => "d{level}").join("/")
  for path in ["a/b/c", "a/e", "{deep}/f", "deep/g/h", "deep/i", "j", "work/core"] {
    Fs.files["job/{path}"] = []
  }

  io.Folder.open_to_edit("job")
}

// The last part of each name that has been listed, in order.
fn listed_so_far() -> List<Text> {
  FileInfo.read_names.calls.flat_map(call => {
    if call.result is :ok(entries) { entries.map(entry => entry.text()) } else { List<Text>() }
  })
}

fn expect_all_reported(listed: [Text], seen: Walk) {
  reported = seen.sightings.map(sighting => sighting.name) + seen.unread.map(unread => unread.name)
  for entry in listed { expect reported.any(name => names.last_part(name) == entry) }
}

type Fate = removed | renamed | replaced

test "every name that was listed is reported, whatever becomes of it during the walk" {
  (victim, fate, steps) = (
    each("a", "a/b", "deep", "deep/g", "j", "work"),
    each(Fate.all),
    each(0, 1, 2, 3, 5, 8, 41, 74, 77, 79),
  )
  top = make_job()
  var walker = Walker {}
  walker.enter(names.top, top)
  for _ in 0..steps { walker.step(top) }

  listed_early = listed_so_far()
  if fate == :removed { top.remove_tree(victim) } else { top.rename(victim, "moved") }
  if fate == :replaced { top.make_folders(victim) }

  resumed_at = listed_so_far().size  // Removing a tree lists it too.
  while not walker.levels.is_empty() { walker.step(top) }
  expect_all_reported(listed_early + listed_so_far()[resumed_at..], walker.seen)
}

test "every name that was listed is reported, whichever call fails" {
  top = make_job()
  Fs.failing_calls = [each(0..300)]
  seen = walk(top) catch _ { return }  // The top can't be listed, so there's no report.
  expect_all_reported(listed_so_far(), seen)
}
