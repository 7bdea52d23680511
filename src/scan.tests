import exec { Exec, FakeExec, FakeStreams, Script, Scripts }
import file_details
import net { Net }
import sim
import system { Disk, FakeDisk, Fs }
import unix { FakeProcess, Process, FileControl, FileIdentity, FileInfo }
import ./evidence { Unread }
import ./samples

fn silent_stat() -> FakeExec {
  var programs = FakeExec.new()
  programs.register("stat", Script {})
  programs
}

with Fs, Disk, FileInfo, FileControl =
    samples.disk_with(["job/in.csv", "job/logs/run.log", "elsewhere/secret"]),
  Exec, Scripts = silent_stat(),
  Net = FakeStreams.new(),
  Process = FakeProcess.new()

fn names_in(found: Evidence) -> List<Text> { found.files.map(file => file.name) }

test "times keep their nanoseconds" {
  set = FileTime.from_seconds(1_700_000_000, 123_456_789)
  file_details.set_times("job/in.csv", set, set)
  expect scan("job").files[1].status.modified == 1_700_000_000_123_456_789
}

test "a file's status is the system's" {
  io.save("job/in.csv", "abc")
  file_details.make_hard_link("job/in.csv", "elsewhere/input")
  long_ago = FileTime.from_seconds(5, 0)
  file_details.set_times("job/in.csv", long_ago, long_ago)
  changed = file_details.metadata_of(io.open("job/in.csv")).changed
  status = scan("job").files[1].status
  expect (status.kind, status.size, status.links) == (:file, 3, 2)
  expect (status.modified, status.changed) == (5_000_000_000, times.of_file_time(changed))
  expect status.changed > status.modified
}

test "a link is an entry of its own, and isn't followed" {
  file_details.make_symlink("../elsewhere", "job/out")
  found = scan("job")
  expect names_in(found) == [".", "in.csv", "logs", "logs/run.log", "out"]
  expect found.files[4].status.kind == :link
}

test "a folder that can't be listed is recorded, and the scan goes on" {
  Fs.files["job/out.csv"] = []
  file_details.chmod("job/logs", 0)
  found = scan("job")
  expect names_in(found) == [".", "in.csv", "logs", "out.csv"]
  expect found.unread == [Unread { name: "logs", reason: :denied }]
}

test "a name in a folder that can't be searched is recorded" {
  file_details.chmod("job/logs", 0o400)
  expect scan("job").unread == [Unread { name: "logs/run.log", reason: :denied }]
}

test "hard links are one file" {
  file_details.make_hard_link("job/in.csv", "job/logs/input")
  found = scan("job")
  expect names_in(found) == [".", "in.csv", "logs", "logs/run.log"]
  expect found.files[1].other_names == ["logs/input"]
}

test "a folder's birth time is the system's, or else unknown" {
  io.make_folders("folders/a/b/c")
  for created in [some(5), none, some(0)] {
    FileInfo.id_of.answer_next(:ok(FileIdentity { mount: 1, created }))
  }

  FileInfo.id_of.answer_next(:unsupported)
  expect scan("folders").files.map(file => file.birth)
    == [:at(5), :not_recorded, :not_recorded, :unavailable]
}

test "a tree that's too deep to hold open is walked whole and in order" {
  var path = "d", going_down: List<Text> = ["."], coming_up = List<Text>()
  for _ in 0..100 {
    Fs.files["deep/{path}/z"] = []
    going_down.push(path)
    coming_up.insert(0, "{path}/z")
    path += "/d"
  }

  expect names_in(scan("deep")) == going_down + coming_up
}

test "a pipe is never opened" {
  _ = scan("job")
  opens_without_pipe = Disk.open.calls.size
  file_details.make_pipe("job/pipe", 0o600)
  opens_before = Disk.open.calls.size
  expect names_in(scan("job")).has("pipe")
  expect Disk.open.calls.size - opens_before == opens_without_pipe
}

test "every open asks the system for a folder" {
  _ = scan("job")
  below = Disk.open.calls.filter_map(call => {
    if call.args.at is :below(_, path) and not path.is_empty() { path.utf8_lossy() } else { none }
  })

  expect below == ["logs/", "logs/"]
}

test "files that another program changes during the scan are marked, and no others" {
  Exec.register_once("stat", Script { steps: [:sleep(2s)] })
  Fs.files["job/logs/scratch"] = []
  _ = tasks.sleep(1m)
  var found: Evidence? = none
  _ = tasks.all(
    () => found = scan("job"),
    () => {
      _ = tasks.sleep(1s)
      io.append_lines("job/logs/run.log", "more\n")
      io.save("job/logs/new", "")
      io.remove("job/logs/scratch")
    },
  )

  files = found?.files else panic("the scan has ended")
  expect files.filter(file => file.disturbance is none).map(file => file.name) == [".", "in.csv"]
  expect files.size == 6
}

test "the first walk begins only once the clock's lag has passed" {
  period = scan("job").period
  expect period.ended - period.started >= 2 * 15_625_000
}

test "a write during that pause is already there for the first walk" {
  sim.set_max_delay(0ms)
  _ = tasks.sleep(1m)
  var found: Evidence? = none
  _ = tasks.all(
    () => found = scan("job"),
    () => {
      _ = tasks.sleep(31ms)
      io.append_lines("job/in.csv", "more\n")
    },
  )

  files = found?.files else panic("the scan has ended")
  expect (files[1].status.size, files[1].disturbance) == (5, some(:changed_after_start))
}

test "the period is from the start of the scan to its end, however long that is" {
  Exec.register_once("stat", Script { steps: [:sleep(2s)] })
  started = now()
  period = scan("job").period
  expect period == Period { started, ended: now() }
  expect period.ended - started > 2_000_000_000
}
