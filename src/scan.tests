import exec { Exec, FakeExec, FakeStreams, Script, Scripts }
import net { Net }
import sim
import system { Disk, FakeDisk, Fs }
import unix { FakeProcess, Process, FileControl, FileIdentity, FileInfo }

fn job_disk() -> FakeDisk {
  var disk = FakeDisk.new()
  for path in ["job/in.csv", "job/logs/run.log", "elsewhere/secret", "/proc/locks"] {
    disk.files[path] = []
  }

  disk
}

fn silent_stat() -> FakeExec {
  var programs = FakeExec.new()
  programs.register("stat", Script {})
  programs
}

with Fs, Disk, FileInfo, FileControl = job_disk(),
  Exec, Scripts = silent_stat(),
  Net = FakeStreams.new(),
  Process = FakeProcess.new()

fn names_in(found: Evidence) -> List<Text> { found.files.map(file => file.name) }

test "times keep their nanoseconds" {
  set = FileTime.from_seconds(1_700_000_000, 123_456_789)
  file_details.set_times("job/in.csv", set, set)
  expect scan("job").files[1].status.modified == 1_700_000_000_123_456_789
}

test "a file's status is the system's" {
  io.save("job/in.csv", "abc")
  file_details.make_hard_link("job/in.csv", "elsewhere/input")
  long_ago = FileTime.from_seconds(5, 0)
  file_details.set_times("job/in.csv", long_ago, long_ago)
  changed = file_details.metadata_of(io.open("job/in.csv")).changed
  status = scan("job").files[1].status
  expect (status.kind, status.size, status.links) == (:file, 3, 2)
  expect (status.modified, status.changed) == (5_000_000_000, times.of_file_time(changed))
  expect status.changed > status.modified
}

test "a link is an entry of its own, and isn't followed" {
  file_details.make_symlink("../elsewhere", "job/out")
  found = scan("job")
  expect names_in(found) == [".", "in.csv", "logs", "logs/run.log", "out"]
  expect found.files[4].status.kind == :link
}

test "a folder that can't be listed is recorded, and the scan goes on" {
  Fs.files["job/out.csv"] = []
  file_details.chmod("job/logs", 0)
  found = scan("job")
  expect names_in(found) == [".", "in.csv", "logs", "out.csv"]
  expect found.unread == [Unread { name: "logs", reason: :denied }]
}

test "a name in a folder that can't be searched is recorded" {
  file_details.chmod("job/logs", 0o400)
  expect scan("job").unread == [Unread { name: "logs/run.log", reason: :denied }]
}

test "hard links are one file" {
  file_details.make_hard_link("job/in.csv", "job/logs/input")
  found = scan("job")
  expect names_in(found) == [".", "in.csv", "logs", "logs/run.log"]
  expect found.files[1].other_names == ["logs/input"]
}

test "a birth time is the system's, or else unknown" {
  for created in [some(5), none, some(0)] {
    FileInfo.id_of.answer_next(:ok(FileIdentity { mount: 1, created }))
  }

  FileInfo.id_of.answer_next(:unsupported)
  expect scan("job").files.map(file => file.birth)
    == [:at(5), :not_recorded, :not_recorded, :unavailable]
}

test "a file that has taken another's name doesn't lend it a birth time" {
  examined = file_details.metadata_of(io.open("elsewhere/secret"))
  var births = List<Birth>()
  file_trees.walk_in(io.Folder.open_to_read("job/logs"), entry => {
    if entry.event is :found(_) {
      births.push(birth_by_opening(entry, examined, leases.current()))
    }

    :enter
  })

  expect births == [:unavailable]
  expect FileInfo.id_of never called
}

test "a pipe is never opened" {
  _ = scan("job")
  opens_without_pipe = Disk.open.calls.size
  file_details.make_pipe("job/pipe", 0o600)
  opens_before = Disk.open.calls.size
  expect names_in(scan("job")).has("pipe")
  expect Disk.open.calls.size - opens_before == opens_without_pipe
}

fn was_opened(name: Str) -> Bool {
  Disk.open.calls.any(call => call.args.at is :below(_, path) and path == name.bytes)
}

// What another program holds on a file, and how /proc/locks shows that.
table Hold       | is_lease: Bool | line: Str {
  lease          | true           | "LEASE  ACTIVE    WRITE"
  breaking_lease | true           | "LEASE  BREAKING  READ"
  delegation     | true           | "DELEG  ACTIVE    WRITE"
  record_lock    | false          | "POSIX  ADVISORY  WRITE"
  file_lock      | false          | "FLOCK  ADVISORY  WRITE"
}

test "a file is opened just if nobody has a lease on it" (holds: [List<Hold>; 3]) {
  var locks = ""
  for index, on_file in holds {
    io.save("elsewhere/{index}", "")
    file_details.make_hard_link("elsewhere/{index}", "job/held{index}")
    inode = file_details.metadata_of(io.open("elsewhere/{index}")).inode
    for hold in on_file {
      locks.add("{index + 1}: {hold.line} 77 fe:00:{inode} 0 EOF\n")
    }
  }

  Fs.files["/proc/locks"] = locks.into_bytes()
  _ = scan("job")
  for index, on_file in holds {
    expect was_opened("held{index}") == not on_file.any(hold => hold.is_lease)
  }
}

test "no file is opened if the leases can't be listed" {
  Fs.denied = ["/proc/locks"]
  expect scan("job").unread.is_empty()
  expect not was_opened("in.csv")
}

test "files that another program changes during the scan are marked, and no others" {
  Exec.register_once("stat", Script { steps: [:sleep(2s)] })
  Fs.files["job/logs/scratch"] = []
  _ = tasks.sleep(1m)
  var found: Evidence? = none
  _ = tasks.all(
    () => found = scan("job"),
    () => {
      _ = tasks.sleep(1s)
      io.append_lines("job/logs/run.log", "more\n")
      io.save("job/logs/new", "")
      io.remove("job/logs/scratch")
    },
  )

  files = found?.files else panic("the scan has ended")
  expect files.filter(file => file.disturbance is none).map(file => file.name) == [".", "in.csv"]
  expect files.size == 6
}

test "the first look begins only once the clock's lag has passed" {
  period = scan("job").period
  expect period.ended - period.started >= 2 * 15_625_000
}

test "a write during that pause is already there for the first look" {
  sim.set_max_delay(0ms)
  _ = tasks.sleep(1m)
  var found: Evidence? = none
  _ = tasks.all(
    () => found = scan("job"),
    () => {
      _ = tasks.sleep(31ms)
      io.append_lines("job/in.csv", "more\n")
    },
  )

  files = found?.files else panic("the scan has ended")
  expect (files[1].status.size, files[1].disturbance) == (5, some(:changed_after_start))
}

test "the period is from the start of the scan to its end, however long that is" {
  Exec.register_once("stat", Script { steps: [:sleep(2s)] })
  started = now()
  period = scan("job").period
  expect period == Period { started, ended: now() }
  expect period.ended - started > 2_000_000_000
}
