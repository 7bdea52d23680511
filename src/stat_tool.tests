import exec { Exec, FakeExec, FakeStreams, Script, Scripts }
import net { Net }
import unix { FakeProcess, FileControl, Process }
import ./evidence { Birth, Status }
import ./samples

with Fs, Disk, FileInfo, FileControl = samples.disk_with(["job/log"]),
  Exec, Scripts = FakeExec.new(),
  Net = FakeStreams.new(),
  Process = FakeProcess.new()

fn link(inode: Int) -> Sighting {
  id = FileId { device: 7, inode }
  Sighting {
    name: "link{inode}",
    status: Status { id, kind: :link, size: 0, links: 1, modified: 9, changed: 9 },
  }
}

fn births_of(take sightings: List<Sighting>, take known: Births = Births()) -> List<Birth> {
  var stat = StatTool("job")
  stat.learn_births(sightings, edit known)
  known.fill_in(edit sightings)
  sightings.map(sighting => sighting.birth)
}

fn answer_with(output: Str, code: Int = 0) {
  Exec.register("stat", Script { code, steps: [:stdout(output)] })
}

test "each answer goes to its own file, even if stat fails for another" {
  answer_with("7:3:0.000000009:0.000000000\n7:1:0.000000009:-1.500000000\n", code: 1)
  expect births_of([link(1), link(2), link(3)])
    == [:at(-1_500_000_000), :unavailable, :not_recorded]
}

test "an answer about a file that has taken the name since is ignored" {
  answer_with("7:1:5.000000000:5.000000000\n7:99:0.000000009:5.000000000\n")
  expect births_of([link(1), link(2)]) == [:unavailable, :unavailable]
}

test "an answer that was cut short is ignored" {
  answer = "7:1:0.000000009:1700000000.123456789"
  answer_with(answer.first_bytes(each(0..answer.size)))
  expect births_of([link(1)]) == [:unavailable]
}

test "births stay unknown if stat is missing or hangs" {
  Exec.register("stat", each(Script { runnable: false }, Script { steps: [:sleep(24h)] }))
  expect births_of([link(1)]) == [:unavailable]
}

test "stat isn't run if the system has answered" {
  var known = Births()
  known.record(link(1).status.id, Reading { birth: :not_recorded, changed: 9 })
  expect births_of([link(1)], known) == [:not_recorded]
  expect Exec.calls.is_empty()
}

test "a long list is asked for in batches, and no name is left out" {
  answer_with("")
  _ = births_of(List.filled_by(5_000, inode => link(inode)))
  expect Exec.calls.size > 1
  expect Exec.calls.sum(call => call.count(word => word.contains("link"))) == 5_000
}

test "a stat that's inside the folder isn't run, even if the walk didn't reach it" {
  answer_with("")
  var stat = StatTool(each("/", "/usr", "/usr/bin/")), known = Births()
  stat.learn_births([link(1)], edit known)
  expect stat.was_inside and Exec.calls.is_empty()
}

test "a stat that can't be examined isn't run" {
  answer_with("")
  Disk.real_path.answer_next(:failed(:denied))
  expect births_of([link(1)]) == [:unavailable]
  expect Exec.calls.is_empty()
}
